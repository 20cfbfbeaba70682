// Which of the named records' pieces the present phones take.
import tasks
import server/scenarios
import ./helpers { ask_office, deliver, listing, offer, send, with_receipts }

with scenarios

// Asks for work, which has to be one of these two pieces. Returns the SEND line and the other
// piece.
fn ask_for_either(name: Str, first: Int, second: Int) -> (Text, Int) {
  request = send(name, "NEXT")
  expect request.starts_with("SEND {first} ") or request.starts_with("SEND {second} ")
  (request, if request.starts_with("SEND {first} ") { second } else { first })
}

fn upload_piece(name: Str, id: Int) -> Text {
  request = send(name, "NEXT")
  expect request.starts_with("SEND {id} ")
  deliver(name, request)
}

test "a present phone takes the named record, and leaves the other to one that's away" {
  with_receipts(() => {
    for name in ["ama", "kofi"] { offer(name, "3-6", 8) }
    expect ask_office("AIM whole c.jpg") == "OK"
    (request, other) = ask_for_either("ama", 5, 6)
    expect ask_office("MISSING").lines().has("3-4 b.jpg away kofi")
    expect ask_office("STATUS")
      == "OK received=0 sending=1 planned=1 away=2 short=0 damaged=0 unheld=3 deferred=0"
    expect deliver("ama", request) == "OK 4" and upload_piece("ama", other) == "OK 0"
    expect ask_office("GET c.jpg") == "OK 8\n40kg dry"
  })
}

test "between named records, the office's order decides which a present phone takes" {
  (order, first) = each(("c.jpg b.jpg", 5), ("b.jpg c.jpg", 3))
  with_receipts(() => {
    for name in ["ama", "kofi"] { offer(name, "3-6", 8) }
    expect ask_office("AIM whole {order}") == "OK"
    (request, other) = ask_for_either("ama", first, first + 1)
    expect deliver("ama", request) == "OK 4" and upload_piece("ama", other) == "OK 0"
  })
}

test "the shares of several phones that are away change, to make room for a named record" {
  with_receipts(() => {
    offer("ama", "3-6", 8)
    offer("kofi", "0-1 5-6", 8)
    offer("yaw", "0-4", 12)
    expect ask_office("AIM whole c.jpg") == "OK"
    _ = ask_for_either("ama", 5, 6)
    expect ask_office("MISSING").lines()[1..4]
      == ["0-1 a.jpg away kofi", "2 a.jpg away yaw", "3-4 b.jpg away yaw"]
  })
}

test "a present phone that holds part of a named record takes on that part" {
  with_receipts(() => {
    offer("ama", "3-5", 4)
    offer("kofi", "3-6", 12)
    expect ask_office("AIM whole c.jpg") == "OK"
    expect send("ama", "NEXT") == "SEND 5 c.jpg 0 4"
    expect ask_office("MISSING") == listing([
      "0-2 a.jpg unheld",
      "3-4 b.jpg away kofi",
      "5 c.jpg sending ama",
      "6 c.jpg away kofi",
    ])
  })
}

test "naming another record changes a present phone's share, but not the piece it was asked for" {
  with_receipts(() => {
    offer("ama", "3-6", 12)
    offer("kofi", "3-6", 4)
    expect ask_office("AIM whole b.jpg") == "OK"
    (request, other) = ask_for_either("ama", 3, 4)
    expect ask_office("MISSING").lines().has("{other} b.jpg planned ama")

    expect ask_office("AIM whole c.jpg") == "OK"
    missing = ask_office("MISSING")
    expect missing.lines().has("{other} b.jpg away kofi")
    expect missing.ends_with("\n5-6 c.jpg planned ama")
    expect deliver("ama", request) == "OK 8"
    _ = ask_for_either("ama", 5, 6)
  })
}

test "when a phone leaves partway through a named record, the next to arrive finishes it" {
  with_receipts(() => {
    for name in ["ama", "kofi"] { offer(name, "3-6", 8) }
    expect ask_office("AIM whole c.jpg") == "OK"
    (request, other) = ask_for_either("ama", 5, 6)
    expect deliver("ama", request) == "OK 4" and send("ama", "BYE") == "OK"
    expect upload_piece("kofi", other) == "OK 4"
    expect ask_office("GET c.jpg") == "OK 8\n40kg dry"
  })
}

test "a named record that's passed over isn't urgent" {
  with_receipts(() => {
    offer("ama", "0-1 3-4", 8)
    offer("kofi", "0-1", 8)
    expect ask_office("AIM whole a.jpg") == "OK"
    _ = ask_for_either("ama", 3, 4)
    expect ask_office("MISSING").lines()[1..3] == ["0-1 a.jpg deferred ama kofi", "2 a.jpg unheld"]
  })
}

test "phones that arrive at once take the named record between them" {
  with_receipts(() => {
    for name in ["ama", "esi"] { offer(name, "3-6", 4) }
    offer("kofi", "3-6", 8)
    expect ask_office("AIM whole c.jpg") == "OK"
    replies = simulate(only: [], () => tasks.map(["ama", "esi"], name => send(name, "NEXT")))
    expect replies.sorted() == ["SEND 5 c.jpg 0 4", "SEND 6 c.jpg 4 4"]
  })
}
