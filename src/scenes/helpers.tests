// What the scenes in this folder share. A scene runs the real main on a simulated network, disk and
// clock. A helper that only one subject uses is at the top of that subject's file.
import codec
import sha256
import server/scenarios { close, write_bytes }
import ../main
import ../pieces { PieceSize }

// The photographs

pub const photo = "62kg cocoa"                     // a.jpg in most scenes, which is pieces 0 to 2.
pub const short_photo = "62kg coc"                 // Just its first two pieces.
pub const long_piece: Text = "62kg".repeat(4_096)  // One piece of the default size.

// Pieces 0 to 2, 3 to 4 and 5 to 6, under `with_receipts`.
const receipts: [(Str, Str)] = [("a.jpg", photo), ("b.jpg", "18kg wet"), ("c.jpg", "40kg dry")]

// Starting the server

pub const clerks: [Str] = ["ama", "kofi", "esi", "yaw"]

pub fn token_of(name: Str) -> Text { "the-secret-token-of-{name}" }

// The setting that gives a token to the office and to each of these phones.
pub fn tokens_for(names: [Str]) -> Text {
  "TOKENS=office:{token_of("office")}" + names.map(name => ",{name}:{token_of(name)}").join("")
}

// A new upload, with pieces of four bytes.
pub fn with_server(scenario: fn()) {
  scenarios.run(
    main.main,
    settings: [tokens_for(clerks), "--listen", "127.0.0.1:8090", "--piece-size", "4"],
    scenario,
  )
}

// The same, once the office has described the three receipts.
pub fn with_receipts(scenario: fn()) {
  with_server(() => {
    for (name, contents) in receipts {
      expect ask_office(record_line(name, contents)).starts_with("OK ")
    }

    scenario()
  })
}

// A new upload, with pieces of the default size.
pub fn with_long_pieces(scenario: fn()) {
  scenarios.run(main.main, settings: [tokens_for(clerks), "--listen", "127.0.0.1:8090"], scenario)
}

// Requests and replies

// Sends a request on the named connection, which stays open. Returns the reply, which is empty if
// there wasn't one.
pub fn send(connection: Str, request: Str) -> Text {
  write_bytes(connection, "{request}\n", 5s).bytes().utf8_lossy().trim_end()
}

pub fn receive(connection: Str, timeout: Duration) -> Text {
  write_bytes(connection, "", timeout).bytes().utf8_lossy().trim_end()
}

// Sends the office's request on a connection of its own, and returns the reply.
pub fn ask_office(request: Str) -> Text {
  sign_in("office")
  reply = send("office", request)
  close("office")
  reply
}

pub fn record_line(name: Str, contents: Str, piece_size: PieceSize = 4) -> Text {
  digests = contents.bytes.chunks(piece_size).map(piece => codec.hex(sha256.sha256(piece)))
  "RECORD {name} {contents.size} {digests.join(" ")}"
}

pub fn listing(lines: [Str]) -> Text { "OK {lines.size}" + lines.map(line => "\n{line}").join("") }

// Signing in

// Opens a new connection, which is named after its caller.
pub fn sign_in(name: Str, piece_size: PieceSize = 4) {
  expect send(name, "HELLO {token_of(name)}") == "OK {name} {piece_size}"
}

// Opens a second connection, which has a name such as "ama again".
pub fn sign_in_again(name: Str) {
  expect send("{name} again", "HELLO {token_of(name)}") == "OK {name} 4"
}

// Signs a phone in, and has it describe a.jpg as `contents`. It then says which of the upload's
// pieces it holds, and what it can spare unless that's none.
pub fn offer(name: Str, held: Str, limit: Int?, contents: Str = photo) {
  sign_in(name)
  expect send(name, record_line("a.jpg", contents) + "\nHAVE {held}")
    == "OK 0-{contents.size.ceil_div(4) - 1}\nOK"
  if limit is some(bytes) { expect send(name, "SPARE {bytes}") == "OK {bytes}" }
}

// Uploading

// Returns the piece of a receipt that this line asks for, or none if it isn't a SEND.
pub fn piece_for(request: Str) -> Text? {
  ["SEND", _, record, offset, _] = request.words().list() else return none
  (_, contents) = receipts.first_where(receipt => receipt.0 == record) else panic("not a receipt")
  contents[offset.to_int() else panic("not an offset")..].first_bytes(4)
}

// Sends the piece that a SEND line asks for, and returns the reply.
pub fn deliver(connection: Str, request: Str) -> Text {
  piece = piece_for(request) else panic("not a SEND: {request}")
  send(connection, "PIECE\n{piece}")
}

pub fn upload_one(connection: Str) -> Text { deliver(connection, send(connection, "NEXT")) }

// Connects again, and uploads until there's nothing left. Returns what remains of the allowance.
pub fn finish_upload(name: Str, limit: Int) -> Int {
  sign_in_again(name)
  connection = "{name} again"
  loop {
    request = send(connection, "NEXT")
    if request == "DONE" { break }
    expect deliver(connection, request).starts_with("OK ")
  }

  send(connection, "SPARE {limit}").trim_prefix("OK ").to_int() else panic("no allowance")
}
