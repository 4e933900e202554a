// Splits a connection's input into lines.
import tasks
import server/listener

pub const max_size = 16 << 20

// `bytes` has no newline, and no byte-order marks at its start. The last line is whatever was left
// when the client closed its sending side, which may be nothing.
pub data Line { bytes: List<u8>, is_last: Bool = false }

pub fn Line.is_blank(self) -> Bool { @bytes.all(byte => byte is ' ' | '\t' | '\r') }

// Returns none if it stops before it has a whole line, as it does once `should_stop` is true.
// That's asked whenever `wake` is woken.
pub fn read(
  edit connection: listener.Connection,
  wake: tasks.Notify,
  should_stop: concurrent nonblocking fn() -> Bool,
) -> Line? {
  whole = connection.read_line_or(max_size, wake, should_stop) catch reason {
    if reason is not :too_long | :closed { fail reason }

    // The line is still in the buffer, and may fit without its marks.
    marks = size_of_marks(connection.buffered())
    connection.skip(marks)
    if reason is :too_long {
      if marks > 0 { return none } else { fail reason }
    }

    if connection.buffered_size() > max_size { fail listener.EndReason.too_long }
    rest = copy connection.buffered()
    connection.skip(rest.size)
    return Line { bytes: rest, is_last: true }
  }

  var bytes = try whole
  bytes.remove_range(0, size_of_marks(bytes))
  Line { bytes }
}

// The size of any byte-order marks at the start of a line, which some Windows tools put there.
fn size_of_marks(line: [u8]) -> Size {
  var rest = line
  while rest.strip_prefix("\u{feff}") is some(after) { rest = after }
  line.size - rest.size
}
