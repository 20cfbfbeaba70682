// Phones that are slow or disappear, and whose time it is that counts.
import server/scenarios { close, set_disk_fault, wait, write_bytes }
import ./helpers {
  ask_office, deliver, long_piece, offer, photo, receive, record_line, send, sign_in, sign_in_again,
  upload_one, with_long_pieces, with_server,
}

with scenarios

// Where the server keeps a phone waiting, each time for longer than the phone itself may take.
data Holdups { at_next: Bool, at_chat: Bool, at_answer: Bool }

type Thirds = Int where 0 <= it <= 3  // Each is a little over a third of a phone's two minutes.
type Chat = status | have | next | blank

// Sends Ama's request, and waits for as long as the server takes.
fn send_held_up(request: Str, is_held_up: Bool) -> Text {
  if not is_held_up { return send("ama", request) }
  set_disk_fault(:slow(1h))
  expect send("ama", request) == "" and receive("ama", 2m) == ""
  set_disk_fault(:ok)
  receive("ama", 1m)
}

fn dawdle(thirds: Thirds, line: Str) {
  for _ in 0..thirds {
    wait(41s)
    _ = write_bytes("ama", "{line}\n", 200ms)
  }
}

// Ama and Kofi can each pay for d.jpg, which is one long piece. She has just begun to send it.
fn with_piece_begun(scenario: fn()) {
  with_long_pieces(() => {
    for name in ["ama", "kofi"] {
      sign_in(name, 16_384)
      expect send(name, record_line("d.jpg", long_piece, 16_384)) == "OK 0"
      expect send(name, "HAVE 0\nSPARE 16384") == "OK\nOK 16384"
    }

    close("kofi")
    expect send("ama", "NEXT\nPIECE") == "SEND 0 d.jpg 0 16384"
    scenario()
  })
}

test "a phone that disappears partway through a piece pays for it, and another takes over" {
  is_silent = each(false, true)
  with_server(() => {
    offer("ama", "0-2", 12)
    expect send("ama", "NEXT") == "SEND 0 a.jpg 0 4"
    _ = write_bytes("ama", "PIECE\n62", 1s)
    if is_silent { wait(1m) } else { close("ama") }

    offer("kofi", "0-2", 12)
    for left in [8, 4, 0] { expect upload_one("kofi") == "OK {left}" }
    expect send("kofi", "NEXT") == "DONE"
    sign_in_again("ama")
    expect send("ama again", "SPARE 12") == "OK 8"
  })
}

test "a phone that chats without sending loses its piece, but may still deliver it" {
  is_first = each(false, true)
  with_server(() => {
    offer("ama", "0", 4)
    request = send("ama", "NEXT")
    for _ in 0..3 {
      wait(41s)
      expect send("ama", "HAVE 0") == "OK"
    }

    offer("kofi", "0", 4)
    expect send("kofi", "NEXT") == request
    order = if is_first { ["ama", "kofi"] } else { ["kofi", "ama"] }
    for name in order { expect deliver(name, request) == "OK 0" }
  })
}

test "a phone isn't late while its piece waits for the server" {
  with_server(() => {
    offer("ama", "0", 4)
    request = send("ama", "NEXT")
    set_disk_fault(:full)
    expect deliver("ama", request) == ""
    wait(3m)
    expect ask_office("MISSING").lines().has("0 a.jpg sending ama")
    set_disk_fault(:ok)
    expect receive("ama", 30s) == "OK 0"
  })
}

test "a phone is late just if it takes two minutes of its own, to begin an answer or to ask again" (
  holdups: Holdups,
  chat: Chat,
  before_answer: Thirds,
  slow_bytes: Thirds?,
  before_next: Thirds,
) {
  with_server(() => {
    offer("ama", "0-1", 8)
    expect send_held_up("NEXT", holdups.at_next) == "SEND 0 a.jpg 0 4"
    expect send_held_up("SPARE 9", holdups.at_chat) == "OK 5"
    dawdle(before_answer, match chat {
      :status => "STATUS"
      :have => "HAVE 0"
      :next => "NEXT"
      :blank => ""
    })

    if slow_bytes is some(count) {
      _ = write_bytes("ama", "PIECE\n", 200ms)
      for at in 0..count { _ = write_bytes("ama", photo[at..at + 1], 50s) }
    }

    is_in_time = before_answer < 3
    expect ask_office("MISSING").lines().has("0 a.jpg sending ama") == is_in_time
    answer = if slow_bytes is some(count) { photo[count..4] } else { "LACK 0" }
    expect send_held_up(answer, holdups.at_answer).starts_with("OK")
    dawdle(before_next, "STATUS")
    expect ask_office("MISSING").lines().has("1 a.jpg planned ama")
      == (is_in_time and before_next < 3)
  })
}

test "the time that it takes to read a report counts toward two minutes, but a record's doesn't" {
  (request, is_in_time) = each(("GET d.jpg", true), ("MISSING", false))
  with_long_pieces(() => {
    // Each reply is too long to be sent before it's read.
    sign_in("office", 16_384)
    expect send("office", record_line("d.jpg", long_piece.repeat(8), 16_384)) == "OK 0-7"
    for number in 0..1_000 {
      expect send("office", record_line("{number}".pad_start(100, 'x'), "62kg", 16_384))
        .starts_with("OK ")
    }

    expect send("office", "HAVE 0-8\nSPARE 999999") == "OK\nOK 999999"
    for _ in 0..8 {
      expect send("office", "NEXT\nPIECE\n{long_piece}").contains("\nOK ")
    }

    wait(45s)
    expect send("office", "AIM") == "OK pieces"
    wait(45s)
    _ = write_bytes("office", "{request}\n", 0s)
    wait(45s)
    expect receive("office", 5s).size > 100_000
    sign_in("ama", 16_384)
    expect send("ama", "STATUS").contains(" planned=1 ") == is_in_time
  })
}

test "a piece that's still arriving after two minutes isn't given to another phone" {
  with_piece_begun(() => {
    for at in 0..26 {
      expect write_bytes("ama", long_piece[at * 600..(at + 1) * 600], 5s).bytes() == ""
    }

    sign_in("office", 16_384)
    expect send("office", "MISSING") == "OK 1\n0 d.jpg sending ama"
    sign_in("kofi", 16_384)
    expect send("kofi", "NEXT") == ""
    expect send("ama", long_piece[26 * 600..]) == "OK 0"
    expect receive("kofi", 1s) == "AGAIN"
    expect send("kofi", "NEXT\nSPARE 16384") == "DONE\nOK 16384"
  })
}

test "a piece that stops arriving goes to another phone after a minute, and stays paid for" {
  with_piece_begun(() => {
    expect write_bytes("ama", long_piece[..8_192], 5s).bytes() == ""
    sign_in("kofi", 16_384)
    for _ in 0..2 {
      expect send("kofi", "NEXT") == "" and receive("kofi", 26s) == "AGAIN"
    }

    expect send("kofi", "NEXT") == "SEND 0 d.jpg 0 16384"
    expect send("kofi", "PIECE\n{long_piece}") == "OK 0"

    close("ama")
    sign_in("ama", 16_384)
    expect send("ama", "SPARE 16384") == "OK 0"
  })
}

test "a piece that takes over ten minutes is cut off, and is only then planned again" {
  with_piece_begun(() => {
    for _ in 0..11 { expect not write_bytes("ama", "62kg", 54s).is_closed() }
    sign_in("office", 16_384)
    expect send("office", "MISSING") == "OK 1\n0 d.jpg sending ama"
    expect write_bytes("ama", "62kg", 10s).is_closed()
    expect send("office", "MISSING") == "OK 1\n0 d.jpg away kofi"
  })
}
