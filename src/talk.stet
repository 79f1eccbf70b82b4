// Handles one connection: it reads each request, and sends the reply.
import error
import net
import server/listener
import ./commands
import ./protocol
import ./rejection { Rejection }
import ./session { Session }

const max_line_size = 64 << 10
const max_body_lines = 100

pub const options: listener.Options = listener.Options {
  // A session's drafts have to outlast a long job at the bench. People type their requests, so
  // there's no shorter limit in the middle of one.
  idle_timeout: 8h,
  shutdown_timeout: 4s,
  files_per_connection: 0,

  // Otherwise a client that connects just as a long LOT begins may have to wait for its end.
  queues_new_callers: false,

  // A session holds up to 80 MB, which is a plan and the sets that it has offered, and nearly as
  // much again while a LOT runs. The listener allows it twice this figure. Making a new plan takes
  // 100 MB more for a moment, but only a few are made at once. See test/memory.py.
  memory_per_connection: 128 << 20,
}

pub fn handle_connection(edit connection: listener.Connection) {
  // **Slips.** It hangs up of its own accord only if no request has succeeded.
  claim if succeeds { commands.run never returned _ }

  var session = Session(), has_succeeded = false
  loop {
    invariant has_succeeded or commands.run never returned _

    connection.mark_idle()  // A shutdown doesn't wait for a connection that is between requests.
    line = read_line(edit connection)
    if line.is_blank() { continue }
    body = if protocol.has_body(line) { read_body(edit connection) } else { [] }
    reply = {
      text = commands.run(edit session, protocol.parse(line, body))
      has_succeeded = true
      text
    } catch e {
      match e {
        Rejection(rejection) => {
          text = "ERR {rejection.reason.name} {rejection.subject}"

          // Until a request has succeeded, the client may be speaking another protocol, so its
          // later lines mustn't be run.
          if rejection.reason is :unknown and not has_succeeded {
            return connection.send("{text}\n")
          }

          text
        }
        error.Error(failure) => {
          Log.line("can't save a change: {failure}")
          if failure.had_no_effect() { "ERR not_saved change" } else { "ERR maybe_saved change" }
        }
      }
    }

    connection.send("{reply}\n")
    connection.flush()  // Otherwise the reply could wait for a long search that was sent after it.
  }
}

fn read_line(edit connection: listener.Connection) -> Text {
  connection.read_line(max_line_size).utf8_lossy()
}

// The whole body is read before any of it is parsed, so a faulty one gets a single reply.
fn read_body(edit connection: listener.Connection) -> List<Text> {
  var body = List<Text>()
  loop {
    line = read_line(edit connection)
    if protocol.ends_body(line) { return body }
    if body.size == max_body_lines { fail listener.EndReason.too_long }
    body.push(line)
  }
}

// The listener calls this whenever a connection ends, unless handle_connection returned normally.
pub fn send_goodbye(socket: net.Conn, reason: listener.EndReason) {
  match reason {
    :full => _ = Net.write(socket, "ERR too_many connections\n")
    :too_long => _ = Net.write(socket, "ERR too_long request\n")
    :draining | :idle | :stopped(_) | :closed | :aborted => {}
  }
}
