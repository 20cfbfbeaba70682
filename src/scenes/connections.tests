// Signing in, malformed lines, and a connection that's replaced.
import server/scenarios { write_bytes }
import ./helpers { offer, record_line, send, sign_in, sign_in_again, token_of, with_server }

with scenarios

test "a connection has to begin with a valid token" {
  first_line = each("HELLO the-secret-token-of-nobody", "HELLO", "HELLO ", "RECORD a.jpg 1")
  with_server(() => {
    reply = write_bytes("stranger", "{first_line}\nBYE\n", 5s)
    expect reply.bytes() == "ERR token\n" and reply.is_closed()
  })
}

test "a line that isn't a command closes the connection, and the lines after it aren't run" {
  with_server(() => {
    sign_in("ama")
    reply = write_bytes("ama", "DANCE\nBYE\n", 1s)
    expect reply.bytes() == "ERR bad\n" and reply.is_closed()
  })
}

test "a line that's too long is rejected" {
  with_server(() => {
    expect send("stranger", "HELLO {"x".repeat(2_000)}") == "ERR bad"
  })
}

test "the bytes of a piece that wasn't asked for aren't run as commands" {
  with_server(() => {
    sign_in("ama")
    reply = write_bytes("ama", "PIECE\nSPARE 99\n", 1s)
    expect reply.bytes() == "ERR unasked\n" and reply.is_closed()
  })
}

test "lines may end with CR LF, and a piece may look like a command and its line ending" {
  contents = "BYE\n\r\n"
  with_server(() => {
    for (request, reply) in [
      ("HELLO {token_of("ama")}\r\n", "OK ama 4\n"),
      ("\r\n", ""),
      (record_line("a.jpg", contents) + "\r\n", "OK 0-1\n"),
      ("HAVE 0-1\r\nSPARE 8\r\n", "OK\nOK 8\n"),
      ("NEXT\r\n", "SEND 0 a.jpg 0 4\n"),
      ("PIECE\r\nBYE\n", "OK 4\n"),
      ("NEXT\r\n", "SEND 1 a.jpg 4 2\n"),
      ("PIECE\r\n\r\n", "OK 0\n"),
    ] {
      expect write_bytes("ama", request, 5s).bytes() == reply
    }

    sign_in("office")
    expect write_bytes("office", "GET a.jpg\n", 5s).bytes() == "OK 6\n{contents}\n"
  })
}

test "a phone's new connection replaces its old one" {
  with_server(() => {
    offer("ama", "0", 8)
    offer("kofi", "0-1", 8)
    expect send("ama", "NEXT") == "SEND 0 a.jpg 0 4"
    sign_in_again("ama")
    expect send("ama again", "NEXT") == "SEND 0 a.jpg 0 4"
    expect send("ama", "SPARE 999") == "ERR replaced"

    // The end of the old connection doesn't free the new one's piece.
    expect send("kofi", "NEXT") == "SEND 1 a.jpg 4 4"
    expect send("ama again", "PIECE\n62kg") == "OK 0"
  })
}

test "a piece may arrive on a replaced connection, while the new one is sending it too" {
  (bytes, verdict, missing) = each(("62kg", "OK", ""), ("92kg", "DAMAGED", "0 a.jpg sending ama\n"))
  with_server(() => {
    offer("ama", "0", 12)
    expect send("ama", "NEXT") == "SEND 0 a.jpg 0 4"
    sign_in_again("ama")
    expect send("ama again", "NEXT") == "SEND 0 a.jpg 0 4"
    expect send("ama", "PIECE\n{bytes}") == "{verdict} 4"
    expect send("ama again", "MISSING").cut('\n').1 == "{missing}1-2 a.jpg unheld"
    expect send("ama again", "PIECE\n62kg\nMISSING") == "OK 4\nOK 1\n1-2 a.jpg unheld"
  })
}

test "a replaced connection can't get its charge back" {
  with_server(() => {
    offer("ama", "0", 8)
    expect send("ama", "NEXT") == "SEND 0 a.jpg 0 4"
    sign_in_again("ama")
    expect send("ama", "LACK 0") == "ERR replaced"
    expect send("ama again", "LACK 0\nSPARE 8") == "OK\nOK 4"
  })
}
