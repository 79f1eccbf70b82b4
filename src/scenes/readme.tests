// Runs the first session in README.md.
import server/scenarios
import ./fixtures { send, with_server }

with scenarios

const readme: [u8] = embed "../../README.md"

test "the first session in README.md runs as it's shown" {
  (_, some(rest)) = readme.cut_bytes("### Finding one set") else panic("the session has a heading")
  shown =
    rest.cut_bytes("\n## ").0.utf8_lossy().lines().filter_map(line => line.strip_prefix("    "))
  expect shown.has("> BUILD order")

  with_server(() => {
    var transcript = List<Text>()
    for line in shown {
      request = line.strip_prefix("> ") else continue
      transcript.push(line)
      for reply in send("ann", request).lines() { transcript.push(reply) }
    }

    expect transcript.join("\n") == shown.join("\n")
  })
}
