// Setting the aim, and which records `whole` chooses.
import tasks
import server/scenarios { close, power_loss, start, write_bytes }
import ./helpers {
  ask_office, deliver, listing, offer, photo, receive, send, sign_in, sign_in_again, tokens_for,
  upload_one, with_receipts,
}

with scenarios

test "only the office sets the aim, a rejection changes nothing, and a restart keeps it" {
  with_receipts(() => {
    expect ask_office("AIM\nAIM whole c.jpg a.jpg") == "OK pieces\nOK"
    sign_in("ama")
    for request in ["AIM pieces", "AIM whole", "AIM whole x.jpg", "AIM whole b.jpg b.jpg"] {
      expect send("ama", request) == "ERR denied"
    }

    expect ask_office("AIM whole b.jpg x.jpg") == "ERR unknown"
    for request in ["AIM whole b.jpg b.jpg", "AIM whole x.jpg x.jpg", "AIM pieces a.jpg"] {
      expect ask_office(request) == "ERR bad"
    }

    power_loss()
    close("ama")
    start([])
    sign_in("ama")
    expect send("ama", "AIM") == "OK whole c.jpg a.jpg"
  })
}

test "a new aim replaces the earlier names" {
  aim = each("whole b.jpg", "whole a.jpg c.jpg", "whole", "pieces")
  with_receipts(() => {
    expect ask_office("AIM whole c.jpg a.jpg\nAIM {aim}\nAIM") == "OK\nOK\nOK {aim}"
    power_loss()
    start([])
    expect ask_office("AIM") == "OK {aim}"
  })
}

test "the office's replaced connection can't undo its new aim" {
  with_receipts(() => {
    sign_in("office")
    sign_in_again("office")
    expect send("office again", "AIM whole") == "OK"
    expect send("office", "AIM pieces") == "ERR replaced"
    expect send("office again", "AIM") == "OK whole"
  })
}

test "whatever fails, an aim that was confirmed is kept, and none is half saved" {
  with_receipts(() => {
    sign_in("office")
    expect send("office", "AIM whole c.jpg a.jpg") == "OK"
    reply = simulate(() => send("office", "AIM whole b.jpg c.jpg"))
    sign_in("ama")
    aim = send("ama", "AIM")
    expect aim == "OK whole b.jpg c.jpg" or (aim == "OK whole c.jpg a.jpg" and reply != "OK")
  })
}

test "under whole, the records that need the fewest pieces are chosen, and the rest deferred" {
  with_receipts(() => {
    offer("ama", "0-6", 16)
    outlook = listing(["a.jpg 3 short", "b.jpg 2 chosen", "c.jpg 2 chosen"])
    expect send("ama", "OUTLOOK") == outlook
    expect send("ama", "OUTLOOK b.jpg") == listing(["c.jpg 2 chosen"])
    expect send("ama", "AIM") == "OK pieces"

    expect ask_office("AIM whole") == "OK"
    expect ask_office("OUTLOOK") == outlook
    expect ask_office("MISSING")
      == listing(["0-2 a.jpg deferred ama", "3-4 b.jpg away ama", "5-6 c.jpg away ama"])
    expect ask_office("STATUS")
      == "OK received=0 sending=0 planned=0 away=4 short=0 damaged=0 unheld=0 deferred=3"
  })
}

test "a named record is chosen first, and what's left isn't spent on part of another" {
  with_receipts(() => {
    offer("ama", "0-6", 16)
    expect ask_office("AIM whole a.jpg") == "OK"
    for left in [12, 8, 4] { expect upload_one("ama") == "OK {left}" }
    expect ask_office("GET a.jpg") == "OK 10\n{photo}"
    expect send("ama", "NEXT") == "" and receive("ama", 26s) == "AGAIN"
    expect ask_office("OUTLOOK") == listing(["b.jpg 2 short", "c.jpg 2 short"])
    expect send("ama", "SPARE 20") == "OK 8"
    expect ask_office("OUTLOOK") == listing(["b.jpg 2 chosen", "c.jpg 2 short"])
  })
}

test "a named record's pieces move to make room for another, but it isn't given up for one" {
  with_receipts(() => {
    offer("ama", "3-6", 8)
    offer("kofi", "3-4", 8)
    expect ask_office("AIM whole b.jpg") == "OK"
    expect ask_office("MISSING")
      == listing(["0-2 a.jpg unheld", "3-4 b.jpg away kofi", "5-6 c.jpg away ama"])

    start([tokens_for(["ama"])])
    expect ask_office("MISSING")
      == listing(["0-2 a.jpg unheld", "3-4 b.jpg away ama", "5-6 c.jpg deferred ama"])
  })
}

test "a waiting phone hears at once when another brings a record within reach" {
  with_receipts(() => {
    offer("ama", "0-1 3-4", 16)
    expect ask_office("AIM whole a.jpg") == "OK"
    expect ask_office("OUTLOOK") == listing(["a.jpg 3 unheld", "b.jpg 2 chosen", "c.jpg 2 unheld"])
    expect ask_office("MISSING") == listing([
      "0-1 a.jpg deferred ama",
      "2 a.jpg unheld",
      "3-4 b.jpg away ama",
      "5-6 c.jpg unheld",
    ])
    for request in ["SEND 3 b.jpg 0 4", "SEND 4 b.jpg 4 4"] {
      expect send("ama", "NEXT") == request and deliver("ama", request).starts_with("OK ")
    }

    expect send("ama", "NEXT") == ""
    offer("kofi", "2", 4)
    expect receive("ama", 2s) == "AGAIN"
    expect send("ama", "NEXT") == "SEND 0 a.jpg 0 4"
  })
}

test "a waiting phone hears at once when a new aim gives it work" {
  aim = each("pieces", "whole b.jpg")
  with_receipts(() => {
    offer("ama", "3", 4)
    offer("kofi", "4-6", 8)
    expect ask_office("AIM whole c.jpg") == "OK"
    expect send("ama", "NEXT") == ""
    expect ask_office("AIM {aim}") == "OK"
    expect receive("ama", 2s) == "AGAIN"
    expect send("ama", "NEXT") == "SEND 3 b.jpg 0 4"
  })
}

test "a new aim doesn't undo a SEND" {
  with_receipts(() => {
    offer("ama", "0", 8)
    expect send("ama", "NEXT") == "SEND 0 a.jpg 0 4"
    expect ask_office("AIM whole") == "OK"
    expect ask_office("MISSING").starts_with("OK 4\n0 a.jpg sending ama\n1-2 a.jpg unheld\n")
    expect send("ama", "PIECE\n62kg") == "OK 4"
    expect ask_office("AIM pieces\nSTATUS")
      == "OK\nOK received=1 sending=0 planned=0 away=0 short=0 damaged=0 unheld=6"
  })
}

test "phones that upload at once under whole pay for no part of an unfinished record" {
  with_receipts(() => {
    names = ["ama", "kofi", "esi"]
    for name in names { offer(name, "0-6", 8) }
    expect ask_office("AIM whole a.jpg") == "OK"
    _ = simulate(only: [], () => tasks.map(names, name => {
      for _ in 0..3 {
        request = write_bytes(name, "NEXT\n", 31s).bytes().utf8_lossy().trim_end()
        if request != "AGAIN" { expect deliver(name, request).starts_with("OK ") }
      }
    }))

    expect ask_office("LIST") == listing(["a.jpg 10 0", "b.jpg 8 0", "c.jpg 8 2"])
    for name in names { sign_in_again(name) }
    expect names.map(name => send("{name} again", "SPARE 8")).sorted() == ["OK 0", "OK 0", "OK 4"]
  })
}

test "a phone sends the named records' pieces in the office's order, and then its rarest" {
  with_receipts(() => {
    offer("ama", "0-6", 28)
    offer("kofi", "0 2 5", 0)
    expect ask_office("AIM whole c.jpg b.jpg") == "OK"
    for id in [6, 5, 3, 4, 1, 0, 2] {
      request = send("ama", "NEXT")
      expect request.starts_with("SEND {id} ") and deliver("ama", request).starts_with("OK ")
    }

    expect send("ama", "NEXT") == "DONE"
  })
}

test "a damaged copy gives its record's place to the next, until it's offered again" {
  with_receipts(() => {
    offer("ama", "3-6", 16)
    expect ask_office("AIM whole c.jpg b.jpg") == "OK"
    expect send("ama", "NEXT\nPIECE\nXXXX") == "SEND 5 c.jpg 0 4\nDAMAGED 12"
    expect ask_office("OUTLOOK") == listing(["a.jpg 3 unheld", "b.jpg 2 chosen", "c.jpg 2 unheld"])
    expect send("ama", "HAVE 5-6") == "OK"
    expect ask_office("OUTLOOK") == listing(["a.jpg 3 unheld", "b.jpg 2 short", "c.jpg 2 chosen"])
  })
}

test "a record that's nearly finished comes first, and stays chosen while its piece is on its way" {
  with_receipts(() => {
    offer("ama", "0-1", 8)
    expect upload_one("ama") == "OK 4" and upload_one("ama") == "OK 0"
    offer("kofi", "2-6", 8)
    expect ask_office("AIM whole") == "OK"
    outlook = listing(["a.jpg 1 chosen", "b.jpg 2 short", "c.jpg 2 short"])
    expect ask_office("OUTLOOK") == outlook
    expect send("kofi", "NEXT") == "SEND 2 a.jpg 8 2"
    expect ask_office("OUTLOOK") == outlook

    // A named record may already be complete.
    expect send("kofi", "PIECE\noa") == "OK 4"
    expect ask_office("AIM whole a.jpg\nOUTLOOK")
      == "OK\n" + listing(["b.jpg 2 short", "c.jpg 2 short"])
  })
}

test "a look at the outlook leaves the plan for pieces as it is" {
  with_receipts(() => {
    offer("ama", "0-1", 8)
    expect upload_one("ama") == "OK 4"
    expect ask_office("OUTLOOK") == listing(["a.jpg 2 unheld", "b.jpg 2 unheld", "c.jpg 2 unheld"])
    expect upload_one("ama") == "OK 0"
  })
}

test "phones that ask as the aim changes finish one record between them, and not half of each" {
  with_receipts(() => {
    for name in ["ama", "kofi"] { offer(name, "3-6", 4) }
    sign_in("office")
    expect send("office", "AIM whole b.jpg") == "OK"
    replies = simulate(only: [], () => tasks.map(["ama", "office", "kofi"], name => {
      send(name, if name == "office" { "AIM whole c.jpg" } else { "NEXT" })
    }))

    // Once a piece of b.jpg is paid for, there's no room left to finish c.jpg.
    expect replies.sorted() == ["OK", "SEND 3 b.jpg 0 4", "SEND 4 b.jpg 4 4"]
      or replies.sorted() == ["OK", "SEND 5 c.jpg 0 4", "SEND 6 c.jpg 4 4"]
  })
}
