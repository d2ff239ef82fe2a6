// Handles one connection: it reads each line, and sends the session's reply.
import net
import tasks
import server/listener
import ./session { Session }

const max_line_size = 4096

// A client may send this much of a piece before it starts to read the replies.
const max_unread_input = 1 << 20

// The unread input can take three times its size as it grows, and the largest piece about 3 MB.
const max_memory = 8 << 20

pub const options: listener.Options = listener.Options {
  idle_timeout: 10m,  // A member may be typing the bars by hand.
  read_timeout: 60s,
  shutdown_timeout: 4s,
  files_per_connection: 0,
  memory_per_connection: max_memory,
  limits: tasks.Limits { cpu: :per_slice(10s), memory: max_memory },
}

// Rule 7. Whatever a member sends, their connection can't use memory that's meant for the others.
claim options.limits.memory <= options.memory_per_connection

pub fn handle_connection(edit connection: listener.Connection) {
  var conversation = Session()
  loop {
    connection.mark_idle()  // A shutdown doesn't wait for a connection that is between lines.
    line = read_line(edit connection) catch :too_long {
      return send(edit connection, conversation.refuse_next_line("over {max_line_size} bytes"))
    }

    reply = conversation.answer(line else return send(edit connection, conversation.last_words()))
    send(edit connection, reply.text)
    if reply.is_last { return }
  }
}

// Returns none when the client has finished sending. Its last line needs no line ending.
fn read_line(edit connection: listener.Connection) -> List<u8>? {
  connection.read_line(max_line_size) catch :closed {
    if connection.buffered_size() == 0 { return none }

    // Without a line ending, one byte too many gets past the listener's own check.
    if connection.buffered_size() > max_line_size { fail listener.EndReason.too_long }
    connection.read_some(max_line_size)
  }
}

fn send(edit connection: listener.Connection, text: Str) {
  if not text.is_empty() { connection.send_while_reading(text, max_unread_input) }
}

// The listener calls this whenever a connection ends, unless handle_connection returned normally.
pub fn send_goodbye(socket: net.Conn, reason: listener.EndReason) {
  match reason {
    :full => _ = Net.write(socket, "error: the server is full\n")
    :draining => _ = Net.write(socket, "error: the server is stopping\n")
    :idle => _ = Net.write(socket, "error: nothing arrived for too long\n")
    :too_long | :stopped(_) | :closed | :aborted => {}
  }
}
