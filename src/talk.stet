// Handles one connection: it answers each call, and sends each cluster's plan when it's ready.
import net
import tasks
import server/listener
import ./lines { Line }
import ./memory
import ./planner
import ./protocol { Code, Refusal, Reply }
import ./search
import ./session { Session }
import ./workers { Bench, Workers }

pub const options: listener.Options = listener.Options {
  idle_timeout: 30m,  // A technician may think for a while between quick calls.
  read_timeout: 60s,
  request_read_timeout: 5m,
  shutdown_timeout: 4s,
  files_per_connection: 0,
  memory_per_connection: 4 << 20,
  limits: tasks.Limits { cpu: :per_slice(30s), memory: 1 << 30 },
}

// A call counts for `has_called` even if it was refused.
type Client { session: Session = Session(), has_called: Bool = false }

pub fn handle_connection(edit connection: listener.Connection) {
  // A shutdown ends a read, but not a `wait_for`. So each of those is short, and follows a check.
  claim before listener.Connection.wait_for(_, _, timeout, _) {
    timeout < 1s and last listener.is_draining() returned false
  }

  with Workers = Bench() {
    tasks.cancel_when(() => converse(edit connection), workers.run)
  }
}

fn converse(edit connection: listener.Connection) {
  // The task that answers calls never searches.
  claim never uses planner.survey
  claim never uses search.solve

  var client = Client {}
  loop {
    line = wait_for_line(edit connection, edit client)
    if not answer(edit connection, edit client, line) { return }
    if line.is_last { return finish_plans(edit connection, edit client.session) }
  }
}

// Keeps the plans going until a line comes. Idle time counts from when this begins, which is after
// the client's last line, or from the end of its last plan if that's later.
fn wait_for_line(edit connection: listener.Connection, edit client: Client) -> Line {
  // The listener counts idle time from the last input, but a client that's waiting for a plan has
  // no reason to speak. One that has never called is left to the listener, so that it can be
  // evicted.
  if client.has_called { connection.idle_timeout = forever }

  var idle_since = Clock.monotonic()
  loop {
    was_planning = client.session.is_planning()
    advance_plans(edit connection, edit client.session)
    if was_planning { idle_since = Clock.monotonic() }

    if client.has_called and not client.session.is_planning() {
      time_left = options.idle_timeout - (Clock.monotonic() - idle_since)
      ending = connection.wait_for_input_or(
        Workers.changed(),
        time_left,
        () => Workers.has_outcome(),
      ) catch :closed {
        return Line { bytes: [], is_last: true }
      }

      if ending is :timed_out { fail listener.EndReason.idle }
    }

    if lines.read(edit connection, Workers.changed(), () => Workers.has_outcome()) is some(line) {
      return line
    }
  }
}

// A client that has closed its sending side, as netcat does, still gets the rest of its replies.
fn finish_plans(edit connection: listener.Connection, edit session: Session) {
  loop {
    advance_plans(edit connection, edit session)
    if not session.is_planning() { return }
    if listener.is_draining() { fail listener.EndReason.draining }
    _ = connection.wait_for(Workers.changed(), 100ms, () => Workers.has_outcome())
  }
}

// Returns false if the client has never called and this line is neither blank nor a call, since it
// may speak some other protocol.
fn answer(edit connection: listener.Connection, edit client: Client, line: Line) -> Bool {
  if line.is_blank() { return true }
  replies = memory.answer(edit client.session, line.bytes) catch Refusal(refusal) {
    if refusal.id is not none { client.has_called = true }
    send(edit connection, Reply.error(refusal).line())
    return client.has_called
  }

  client.has_called = true
  send(edit connection, replies)
  true
}

// Sends what the workers have found, and gives them more to do.
fn advance_plans(edit connection: listener.Connection, edit session: Session) {
  while Workers.next_outcome() is some(outcome) {
    send(edit connection, memory.finish_job(edit session, outcome))
  }

  while Workers.has_room() { Workers.assign(session.start_job() else break) }
  connection.mark_idle()
}

// A client may send a whole district's calls before it reads a reply, so this goes on reading.
fn send(edit connection: listener.Connection, replies: Str) {
  if not replies.is_empty() { connection.send_while_reading(replies, lines.max_size) }
}

pub fn send_goodbye(socket: net.Conn, reason: listener.EndReason) {
  (code, message) = match reason {
    :full => (Code.full, "the server is full")
    :idle => (Code.idle, "the connection was silent for too long")
    :draining => (Code.shutting_down, "the server is shutting down")
    :too_long => (Code.too_long, "a line can have at most {lines.max_size} bytes")
    :stopped(_) | :closed | :aborted => return
  }

  _ = Net.write(socket, Reply.error(Refusal { id: none, code, message }).line())
}
