// Handles one connection: it reads each call, and sends the replies.
import net
import tasks
import server/listener
import ./protocol { Code, Refusal, Reply }
import ./session { Session }

const max_line_size = 16 << 20

pub const options: listener.Options = listener.Options {
  idle_timeout: 30m,  // A technician may think for a while between quick calls.
  read_timeout: 60s,
  request_read_timeout: 5m,
  shutdown_timeout: 4s,
  files_per_connection: 0,
  memory_per_connection: 4 << 20,
  limits: tasks.Limits { cpu: :per_slice(30s), memory: 1 << 30 },
}

pub fn handle_connection(edit connection: listener.Connection) {
  var session = Session()
  loop {
    connection.mark_idle()
    line = connection.read_line(max_line_size)
    replies = session.answer(protocol.parse(line)) catch Refusal(refusal) {
      // Without an id the line isn't a call at all, and the client may speak some other protocol.
      if refusal.id is none { return connection.send(Reply.error(refusal).line()) }
      [Reply.error(refusal)]
    }

    for reply in replies { connection.send(reply.line()) }
    while session.start_job() is some(job) {
      for reply in session.finish_job(job.run()) { connection.send(reply.line()) }
    }
  }
}

pub fn send_goodbye(socket: net.Conn, reason: listener.EndReason) {
  (code, message) = match reason {
    :full => (Code.full, "the server is full")
    :idle => (Code.idle, "the connection was silent for too long")
    :draining => (Code.shutting_down, "the server is shutting down")
    :too_long => (Code.too_long, "a line can have at most {max_line_size} bytes")
    :stopped(_) | :closed | :aborted => return
  }

  _ = Net.write(socket, Reply.error(Refusal { id: none, code, message }).line())
}
