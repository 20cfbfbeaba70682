// These tests run the real main on a simulated network, disk and clock. A piece is four bytes.
import codec
import sha256
import server/scenarios { checkpoint, power_loss, send_sigterm, start, write_bytes }

with scenarios

fn token_of(name: Str) -> Text { "the-secret-token-of-{name}" }

fn with_server(scenario: fn()) {
  tokens = ["office", "ama", "kofi", "esi"].map(name => "{name}:{token_of(name)}").join(",")
  scenarios.run(
    main,
    settings: ["TOKENS={tokens}", "--listen", "127.0.0.1:8090", "--piece-size", "4"],
    scenario,
  )
}

// Sends a request on the named connection, which stays open. Returns the reply, which is empty if
// there wasn't one.
fn send(connection: Str, request: Str) -> Text {
  write_bytes(connection, "{request}\n", 5s).bytes().utf8_lossy().trim_end()
}

// Opens a new connection, which is named after its caller.
fn sign_in(name: Str) { expect send(name, "HELLO {token_of(name)}") == "OK {name} 4" }

fn record_line(name: Str, photo: Str) -> Text {
  digests = photo.bytes.chunks(4).map(piece => codec.hex(sha256.sha256(piece)))
  "RECORD {name} {photo.size} {digests.join(" ")}"
}

test "a record keeps its pieces' numbers, and its name can't be given to another" {
  with_server(() => {
    sign_in("ama")
    expect send("ama", record_line("a.jpg", "62kg cocoa")) == "OK 0-2"
    expect send("ama", record_line("b.jpg", "7kg")) == "OK 3"

    power_loss()
    start([])
    sign_in("kofi")
    expect send("kofi", record_line("a.jpg", "62kg cocoa")) == "OK 0-2"
    expect send("kofi", record_line("a.jpg", "99kg cocoa")) == "ERR conflict"
    expect send("kofi", "RECORD c.jpg 5") == "ERR digests"
  })
}

test "the size of a piece can't change once there's a record" {
  with_server(() => {
    sign_in("ama")
    expect send("ama", record_line("a.jpg", "62kg")) == "OK 0"
    send_sigterm()
    since = checkpoint()
    start(["--listen", "127.0.0.1:8090", "--piece-size", "8"])
    expect since.exit_codes() == [2]
  })
}

test "a line that isn't a command closes the connection, and the lines after it aren't run" {
  with_server(() => {
    sign_in("ama")
    reply = write_bytes("ama", "DANCE\nBYE\n", 1s)
    expect reply.bytes() == "ERR bad\n" and reply.is_closed()
  })
}

test "a connection has to begin with a valid token" {
  first_line = each("HELLO the-secret-token-of-nobody", "HELLO", "HELLO ", "RECORD a.jpg 1")
  with_server(() => {
    reply = write_bytes("stranger", "{first_line}\nBYE\n", 5s)
    expect reply.bytes() == "ERR token\n" and reply.is_closed()
  })
}

test "a phone says what it holds and what its owner can spare" {
  with_server(() => {
    sign_in("ama")
    expect send("ama", record_line("a.jpg", "62kg cocoa")) == "OK 0-2"
    expect send("ama", "HAVE 0-2\nHAVE 3\nLACK 1\nSPARE 10") == "OK\nERR unknown\nOK\nOK 10"
  })
}
