// A request is one line of text.
import server/listener
import ./rejection { Rejection }

pub const max_size = 256

pub fn read_next(edit connection: listener.Connection) -> Text {
  connection.mark_idle()  // A shutdown doesn't wait for a connection that is between requests.
  connection.read_line(max_size).into_text() else fail Rejection.unknown
}
