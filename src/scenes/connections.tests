// Scenes of slips, long lines, silence and shutdowns.
import server/scenarios { checkpoint, send_sigterm, wait, write_bytes }
import ./fixtures {
  doublet, draft_c1, load_mismatched_rings, send, set_of_c1, set_of_c2, with_many_lenses,
  with_server, with_workshop,
}

with scenarios

test "a blank line gets no reply" {
  with_server(() => { expect send("ann", "\nPART C1") == "ERR no_part C1" })
}

test "a command in lower case costs neither the draft nor the search" {
  with_many_lenses(() => {
    load_mismatched_rings()
    expect send("ann", "ADD B5 outer d=13\nSEARCH rings\nNEXT").contains("\nSET 1 ")
    expect send("ann", "commit 1 job-1") == "ERR unknown command"
    expect send("ann", "COMMIT 1 job-1\nPART B5\nNEXT") == "OK\nERR assembled B5\nDONE"
  })
}

test "until a request has succeeded, an unknown command hangs up, and no later line is run" {
  (requests, replies) = each(
    ("stock lens\n", "ERR unknown command\n"),
    ("HELLO\nADD C1 crown\n", "ERR unknown command\n"),
    ("PART nosuch\nhello\nREMOVE S2\n", "ERR no_part NOSUCH\nERR unknown command\n"),
    (
      "\nSEARCH triplet\nNEXT\nhello\nREMOVE S2\n",
      "ERR no_design triplet\nERR no_search session\nERR unknown command\n",
    ),
  )

  with_many_lenses(() => {
    reply = write_bytes("stranger", requests, 1s)
    expect reply.bytes() == replies and reply.is_closed()
    expect send("ann", "PART S2\nPART C1") == "OK S2 spacer len=2\nERR no_part C1"
  })
}

test "after any reply but a refusal, an unknown command closes nothing, and a long line does" {
  with_workshop(() => {
    expect send("ann", each("PART C1", "STOCK prism", "ADD P1 prism", "SEARCH doublet"))
      .starts_with("OK")
    expect send("ann", "PART C9\nhello") == "ERR no_part C9\nERR unknown command"

    reply = write_bytes("ann", "PART {"1".repeat(70_000)}\n", 1s)
    expect reply.bytes() == "ERR too_long request\n" and reply.is_closed()
  })
}

// A line that isn't a command, which is made from the request that's due or from any bytes.
type Slip = lower_case | first_letter_lost | noise(List<u8>)
type Slips = List<Slip> where it.size <= 3

fn Slip.line(self, request: Str) -> List<u8> {
  match self {
    :lower_case => concat([request.lower_ascii(), "\n"])
    :first_letter_lost => concat([request[1..], "\n"])
    :noise(bytes) => concat(["?", bytes.filter(byte => byte != '\n'), "\n"])
  }
}

test "unknown commands change no other reply, wherever they come in a search" (slips: [Slips; 6]) {
  dialogue: List<(Text, Text)> = [
    ("NEXT 3", "LIMIT"),
    ("NEXT 1", "SET 1 {set_of_c1}"),
    ("CHECK 2", "ERR no_draft 2"),
    ("NEXT", "SET 2 {set_of_c2}"),
    ("COMMIT 1 job-1", "OK"),
    ("NEXT", "DONE"),
  ]

  with_workshop(() => {
    expect send("ann", "SEARCH doublet") == "OK front=2 gap=2 rear=2"
    for i, (request, reply) in dialogue {
      for slip in slips[i] {
        expect write_bytes("ann", slip.line(request), 1s).bytes() == "ERR unknown command\n"
      }

      expect send("ann", request) == reply
    }
  })
}

test "a line that's too long is refused" {
  with_server(() => {
    expect send("ann", "PART {"1".repeat(70_000)}") == "ERR too_long request"
  })
}

test "a design can be typed by hand, a line every two minutes" {
  with_workshop(() => {
    draft_c1("ann")
    for line in "DESIGN typed\n{doublet}".lines() {
      expect send("ann", line) == ""
      wait(2m, jumps: 2)
    }

    expect send("ann", "END\nCHECK 1") == "OK\nOK"
  })
}

type PieceSize = Size where 1 <= it <= 200
type PieceSizes = List<PieceSize> where it.size <= 3

test "a session ends only after eight hours of silence, wherever it pauses" (sizes: PieceSizes) {
  with_workshop(() => {
    draft_c1("ann")
    var unsent: Text = "CHECK 1\n\nDESIGN typed\n{doublet}\nEND\nCHECK 1\n", replies = List<u8>()
    for size in sizes {
      if size >= unsent.size { continue }
      replies.extend(write_bytes("ann", unsent[..size], 1s).bytes())
      unsent = unsent[size..]
      wait(8h - 1m, jumps: 2)
    }

    replies.extend(write_bytes("ann", unsent, 1s).bytes())
    expect replies == "OK\nOK\nOK\n"

    wait(8h + 1m, jumps: 2)
    expect write_bytes("ann", "", 1s).is_closed()
  })
}

test "a shutdown doesn't wait for an idle client" {
  with_server(() => {
    expect send("ann", "ADD C1 crown") == "OK"
    since = checkpoint()
    send_sigterm()
    expect since.exit_codes() == [0]
    expect checkpoint().at - since.at < 1000
  })
}
