// Which phone is asked for a piece, and when an idle one hears of work.
import tasks
import server/scenarios { close }
import ./helpers { offer, receive, record_line, send, sign_in, upload_one, with_server }

with scenarios

test "a sole holder's allowance goes to the piece that only it has" {
  with_server(() => {
    offer("ama", "0-2", 4)
    offer("kofi", "0-1", 8)
    expect send("ama", "NEXT") == "SEND 2 a.jpg 8 2"
    expect send("ama", "NEXT") == "ERR owed"
    expect send("ama", "PIECE\noa") == "OK 0"
    expect upload_one("kofi") == "OK 4" and upload_one("kofi") == "OK 0"
    expect send("ama", "NEXT") == "DONE"
  })
}

test "phones that ask at once are given different pieces" {
  with_server(() => {
    names = ["ama", "kofi", "esi"]
    for name in names { offer(name, "0-2", 4) }
    requests = simulate(only: [], () => tasks.map(names, name => send(name, "NEXT")))
    expect requests.sorted() == ["SEND 0 a.jpg 0 4", "SEND 1 a.jpg 4 4", "SEND 2 a.jpg 8 2"]
  })
}

test "a phone that finishes its share takes over part of a slower one's" {
  with_server(() => {
    for name in ["ama", "kofi"] {
      sign_in(name)
      expect send(name, record_line("b.jpg", "62kg".repeat(8))) == "OK 0-7"
      expect send(name, "HAVE 0-7\nSPARE 99\nNEXT").starts_with("OK\nOK 99\nSEND")
    }

    // Kofi is still on his first piece.
    for _ in 0..5 { expect send("ama", "PIECE\n62kg\nNEXT").contains("\nSEND") }
  })
}

test "one piece that moves from an absent phone doesn't leave another with nothing to do" {
  with_server(() => {
    holdings = [("ama", "8"), ("esi", "8"), ("kofi", "0-8"), ("yaw", "0-7")]
    for (name, held) in holdings {
      sign_in(name)
      expect send(name, record_line("b.jpg", "62kg".repeat(9)) + "\nHAVE {held}") == "OK 0-8\nOK"
    }

    // All but Ama become present, before any of them can be given a piece.
    for name in ["esi", "kofi", "yaw"] { expect send(name, "NEXT") == "" }
    for name in ["esi", "kofi", "yaw"] { expect receive(name, 30s) == "AGAIN" }
    for (name, _) in holdings { expect send(name, "SPARE 99") == "OK 99" }

    expect send("yaw", "NEXT").starts_with("SEND")
    expect send("kofi", "NEXT").starts_with("SEND")
  })
}

test "an idle phone waits, and hears at once when another's work comes free" {
  with_server(() => {
    offer("ama", "0", 8)
    offer("kofi", "0", 4)
    expect send("ama", "NEXT") == "SEND 0 a.jpg 0 4"
    expect send("kofi", "NEXT") == ""
    expect receive("kofi", 26s) == "AGAIN"

    expect send("kofi", "NEXT") == ""
    close("ama")
    expect receive("kofi", 2s) == "AGAIN"
    expect send("kofi", "SPARE 4") == "OK 4"
    expect upload_one("kofi") == "OK 0"
  })
}

test "an idle phone hears at once when the upload is complete" {
  with_server(() => {
    offer("ama", "0-2", 12)
    offer("kofi", "0-2", 3)
    expect send("kofi", "NEXT") == ""
    for left in [8, 4, 0] { expect upload_one("ama") == "OK {left}" }
    expect receive("kofi", 200ms) == "AGAIN"
    expect send("kofi", "NEXT") == "DONE"
  })
}
