// Handles one connection. A request that changes anything gets its reply only once that's on disk.
import error
import net
import server/auth_throttle
import server/config
import server/listener
import server/rules
import ./phones
import ./pieces
import ./protocol
import ./records
import ./rejection { Rejection }
import ./state { database, State }

const max_hello_size = 1 << 10
const max_line_size = 256 << 10

pub const options: listener.Options = listener.Options {
  request_read_timeout: 2m,
  shutdown_timeout: 4s,
  files_per_connection: 0,
  memory_per_connection: 1 << 20,
}

pub fn handle_connection(edit connection: listener.Connection, tokens: config.Tokens) {
  converse(edit connection, tokens) catch e {
    match e {
      listener.EndReason(reason) => fail reason
      Rejection(reason) => connection.send("ERR {reason.name}\n")
      error.Error(failure) => {
        Log.line("the store failed: {failure}")
        connection.send("ERR down\n")
      }
    }
  }
}

// Returns the caller's name.
fn sign_in(edit connection: listener.Connection, tokens: config.Tokens) -> Text {
  connection.mark_idle()
  line = connection.read_line(max_hello_size)
  token = protocol.parse_hello(line) else fail Rejection.token
  match auth_throttle.verify_token_text(connection.socket, token, tokens) {
    :valid(name) => name
    :invalid => fail Rejection.token
    :try_later => fail Rejection.busy
  }
}

fn converse(edit connection: listener.Connection, tokens: config.Tokens) {
  name = sign_in(edit connection, tokens)
  connection.send("OK {name} {database.state().piece_size}\n")
  loop {
    connection.mark_idle()

    // A line that can't be parsed ends the connection, since what follows may not be commands.
    request = protocol.parse(connection.read_line(max_line_size))
    reply = respond(name, request) catch Rejection(reason) { "ERR {reason.name}" }
    connection.send("{reply}\n")
    if request is :bye { return }
  }
}

fn respond(phone: Str, request: protocol.Request) -> Text {
  match request {
    :record(name, size, digests) => {
      record = change(state => records.describe(edit state, name, size, digests))
      "OK {pieces.range_text(record.first_piece, record.last_piece())}"
    }
    :have(held) => {
      change(state => phones.have(edit state, phone, held))
      "OK"
    }
    :lack(lost) => {
      change(state => phones.lack(edit state, phone, lost))
      "OK"
    }
    :spare(limit) => "OK {change(state => phones.spare(edit state, phone, limit))}"
    :bye => "OK"
  }
}

// Runs `apply` on a draft of the State, and waits until its edits are on disk.
fn change<T: Copy + Owned, E: Copy + Owned>(apply: pure fn(edit State) -> T fails E) -> T {
  database.change(rules.no_caller(), (state, _) => apply(edit state))
}

// The protocol has no message for the end of a connection.
pub fn send_goodbye(_socket: net.Conn, _reason: listener.EndReason) {}
