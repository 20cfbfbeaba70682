// What each attempt costs its owner.
import server/scenarios { power_loss, start }
import ./helpers {
  listing, offer, record_line, send, short_photo, sign_in, sign_in_again, upload_one, with_server,
}

with scenarios

test "a phone says what it holds and what its owner can spare" {
  with_server(() => {
    sign_in("ama")
    expect send("ama", record_line("a.jpg", "62kg cocoa")) == "OK 0-2"
    expect send("ama", "HAVE 0-2\nHAVE 3\nLACK 1\nSPARE 10") == "OK\nERR unknown\nOK\nOK 10"
  })
}

test "a damaged attempt is paid for, and its piece goes to another holder" {
  with_server(() => {
    offer("ama", "0-1", 9)
    offer("kofi", "0-1", 4)
    expect send("ama", "NEXT") == "SEND 0 a.jpg 0 4"
    expect send("ama", "PIECE\n92kg") == "DAMAGED 5"
    expect send("ama", "NEXT") == "SEND 1 a.jpg 4 4"
    expect send("kofi", "NEXT") == "SEND 0 a.jpg 0 4"
  })
}

test "a damaged copy is asked for again once its phone offers it again" {
  with_server(() => {
    offer("ama", "0", 8)
    expect send("ama", "NEXT\nPIECE\n92kg\nHAVE 0") == "SEND 0 a.jpg 0 4\nDAMAGED 4\nOK"
    expect upload_one("ama") == "OK 0"
  })
}

test "a phone that keeps failing is never shut out" {
  with_server(() => {
    sign_in("ama")
    expect send("ama", record_line("a.jpg", "62kg") + "\nHAVE 0\nSPARE 16") == "OK 0\nOK\nOK 16"
    for left in [12, 8, 4] {
      expect send("ama", "NEXT") == "SEND 0 a.jpg 0 4"
      expect send("ama", "PIECE\nxxxx\nHAVE 0") == "DAMAGED {left}\nOK"
    }

    expect upload_one("ama") == "OK 0" and send("ama", "NEXT") == "DONE"
  })
}

test "a phone that has lost the piece it's asked for gets its charge back, once" {
  with_server(() => {
    offer("ama", "0-2", 4)
    expect send("ama", "NEXT") == "SEND 0 a.jpg 0 4"
    expect send("ama", "LACK 2\nLACK 0 7\nSPARE 4\nNEXT") == "OK\nERR unknown\nOK 0\nERR owed"
    expect send("ama", "LACK 0\nLACK 0\nSPARE 4") == "OK\nOK\nOK 4"
    expect send("ama", "NEXT") == "SEND 1 a.jpg 4 4"
  })
}

test "lowering an allowance doesn't undo a SEND" {
  with_server(() => {
    offer("ama", "0-1", 8, contents: short_photo)
    expect send("ama", "NEXT") == "SEND 0 a.jpg 0 4"
    expect send("ama", "SPARE 0") == "OK 0"
    expect send("ama", "PIECE\n62kg") == "OK 0"
    expect send("ama", "MISSING") == listing(["1 a.jpg short ama"])
    expect send("ama", "SPARE 8") == "OK 4"
  })
}

test "a restart keeps the holdings, the charges and the damage, and frees a piece on its way" {
  with_server(() => {
    offer("ama", "0-2", 12)
    expect send("ama", "NEXT\nPIECE\n92kg\nNEXT") == "SEND 0 a.jpg 0 4\nDAMAGED 8\nSEND 1 a.jpg 4 4"

    power_loss()
    start([])
    sign_in("office")
    expect send("office", "MISSING")
      == "OK 3\n0 a.jpg damaged ama\n1 a.jpg away ama\n2 a.jpg short ama"
    sign_in_again("ama")
    expect upload_one("ama again") == "OK 0"
  })
}
