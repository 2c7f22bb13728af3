// Handles one connection: it passes each line to the editor's session, and sends the replies.
import json
import net
import tasks
import server/listener
import ./grammar { Grammar }
import ./protocol { CloseReason, Closing, Reply, Request }
import ./session { Session }

const max_line_size = 1 << 20  // This holds about 60,000 names.
const never_woken = tasks.Notify.new()

pub const options: listener.Options = listener.Options {
  idle_timeout: forever,  // A programmer may think for hours between commands.
  read_timeout: 10s,
  shutdown_timeout: 4s,
  limits: tasks.Limits { cpu: :per_slice(10s), memory: 256 << 20 },
  files_per_connection: 0,
  memory_per_connection: 1 << 20,
}

pub fn handle_connection(edit connection: listener.Connection, commands: Grammar) {
  var conversation = Session()
  loop {
    connection.mark_idle()
    if not wait_for_input(edit connection, conversation.next_deadline()) {
      send_all(edit connection, conversation.expire(Clock.monotonic()))
      continue
    }

    // A bad line ends the connection. It may have been an utterance, and then the editor and the
    // server would no longer agree on the numbers.
    request = json.decode_strict<Request>(connection.read_line(max_line_size)) catch json.Error(e) {
      return connection.send(Reply.closing(Closing { reason: :bad_message, detail: "{e}" }).line())
    }

    send_all(edit connection, conversation.receive(commands, request, Clock.monotonic()))
  }
}

// Returns false if the deadline passes first. Input that has already arrived comes before any
// deadline, so the editor isn't blamed for time that the server took.
fn wait_for_input(edit connection: listener.Connection, deadline: MonotonicTime?) -> Bool {
  timeout = if deadline is some(time) { time - Clock.monotonic() } else { forever }
  connection.wait_for_input_or(never_woken, timeout, () => false) is :input
}

fn send_all(edit connection: listener.Connection, replies: [Reply]) {
  for reply in replies { connection.send(reply.line()) }
}

pub fn send_goodbye(socket: net.Conn, end: listener.EndReason) {
  reason: CloseReason = match end {
    :full => :server_full
    :draining => :shutting_down
    :idle => :too_slow
    :too_long => :line_too_long
    :stopped(_) | :closed | :aborted => return
  }

  _ = Net.write(socket, Reply.closing(Closing { reason }).line())
}
