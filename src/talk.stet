// Handles one connection. A request that changes anything gets its reply only once that's on disk.
import error
import net
import server/listener
import server/rules
import ./pieces
import ./protocol
import ./records
import ./rejection { Rejection }
import ./state { database }

const max_line_size = 256 << 10

pub const options: listener.Options = listener.Options {
  request_read_timeout: 2m,
  shutdown_timeout: 4s,
  files_per_connection: 0,
  memory_per_connection: 1 << 20,
}

pub fn handle_connection(edit connection: listener.Connection) {
  converse(edit connection) catch e {
    match e {
      listener.EndReason(reason) => fail reason
      Rejection(reason) => connection.send("ERR {reason.name}\n")
      error.Error(failure) => {
        Log.line("the store failed: {failure}")
        connection.send("ERR down\n")
      }
    }
  }
}

fn converse(edit connection: listener.Connection) {
  loop {
    connection.mark_idle()

    // A line that can't be parsed ends the connection, since what follows may not be commands.
    request = protocol.parse(connection.read_line(max_line_size))
    reply = respond(request) catch Rejection(reason) { "ERR {reason.name}" }
    connection.send("{reply}\n")
    if request is :bye { return }
  }
}

fn respond(request: protocol.Request) -> Text {
  match request {
    :record(name, size, digests) => {
      record = database.change(
        rules.no_caller(),
        (state, _) => records.describe(edit state, name, size, digests),
      )
      "OK {pieces.range_text(record.first_piece, record.last_piece())}"
    }
    :bye => "OK"
  }
}

// The protocol has no message for the end of a connection.
pub fn send_goodbye(_socket: net.Conn, _reason: listener.EndReason) {}
