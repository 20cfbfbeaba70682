// These tests run the real main on a simulated network, disk and clock. A piece is four bytes.
import codec
import sha256
import server/scenarios { checkpoint, power_loss, send_sigterm, start, write_bytes }

with scenarios

const flags: [Str] = ["--listen", "127.0.0.1:8090", "--piece-size", "4"]

fn with_server(scenario: fn()) { scenarios.run(main, settings: flags, scenario) }

// Sends a request on the named connection, which stays open. Returns the reply, which is empty if
// there wasn't one.
fn send(connection: Str, request: Str) -> Text {
  write_bytes(connection, "{request}\n", 5s).bytes().utf8_lossy().trim_end()
}

fn record_line(name: Str, photo: Str) -> Text {
  digests = photo.bytes.chunks(4).map(piece => codec.hex(sha256.sha256(piece)))
  "RECORD {name} {photo.size} {digests.join(" ")}"
}

test "a record keeps its pieces' numbers, and its name can't be given to another" {
  with_server(() => {
    expect send("ama", record_line("a.jpg", "62kg cocoa")) == "OK 0-2"
    expect send("ama", record_line("b.jpg", "7kg")) == "OK 3"

    power_loss()
    start([])
    expect send("kofi", record_line("a.jpg", "62kg cocoa")) == "OK 0-2"
    expect send("kofi", record_line("a.jpg", "99kg cocoa")) == "ERR conflict"
    expect send("kofi", "RECORD c.jpg 5") == "ERR digests"
  })
}

test "the size of a piece can't change once there's a record" {
  with_server(() => {
    expect send("ama", record_line("a.jpg", "62kg")) == "OK 0"
    send_sigterm()
    since = checkpoint()
    start(["--listen", "127.0.0.1:8090", "--piece-size", "8"])
    expect since.exit_codes() == [2]
  })
}

test "a line that isn't a command closes the connection, and the lines after it aren't run" {
  with_server(() => {
    reply = write_bytes("ama", "DANCE\nBYE\n", 1s)
    expect reply.bytes() == "ERR bad\n" and reply.is_closed()
  })
}
