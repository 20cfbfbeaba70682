// Describing a record, fetching it, and keeping it from other phones.
import codec
import sha256
import server/scenarios { checkpoint, close, power_loss, send_sigterm, start }
import ./helpers {
  ask_office, listing, offer, photo, record_line, send, sign_in, upload_one, with_server,
}

with scenarios

// Uploads these contents as a.jpg, and returns all that a phone without a copy can then find out.
fn seen_by_outsider(contents: Str) -> List<Text> {
  var replies = List<Text>()
  with_server(() => {
    sign_in("ama")
    expect send("ama", record_line("a.jpg", contents) + "\nHAVE 0-1\nSPARE 8") == "OK 0-1\nOK\nOK 8"
    sign_in("kofi")
    for at in [0, 4] {
      expect send("ama", "NEXT") == "SEND {at / 4} a.jpg {at} 4"
      replies.push(send("kofi", "HAVE {at / 4}\nSPARE 0\nLACK {at / 4}"))
      expect send("ama", "PIECE\n{contents[at..at + 4]}") == "OK {4 - at}"
      for request in [
        "STATUS",
        "MISSING",
        "LIST",
        "OUTLOOK",
        "AIM",
        "GET a.jpg",
        "GET b.jpg",
        record_line("a.jpg", "a guess!"),
      ] {
        replies.push(send("kofi", request))
      }
    }

    replies.push(send("kofi", "NEXT"))
    sign_in("office")
    expect send("office", "GET a.jpg") == "OK 8\n{contents}"
  })

  replies
}

test "an upload with no records is complete, until one is described" {
  with_server(() => {
    sign_in("ama")
    expect send("ama", "NEXT") == "DONE"
    expect send("ama", "STATUS")
      == "OK received=0 sending=0 planned=0 away=0 short=0 damaged=0 unheld=0"
    expect send("ama", record_line("a.jpg", "62kg") + "\nHAVE 0\nSPARE 4") == "OK 0\nOK\nOK 4"
    expect send("ama", "NEXT") == "SEND 0 a.jpg 0 4"
    expect send("ama", "PIECE\n62kg") == "OK 0"
    expect send("ama", "NEXT") == "DONE"
  })
}

test "a record keeps its pieces' numbers, and its name can't be given to another" {
  with_server(() => {
    sign_in("ama")
    expect send("ama", record_line("a.jpg", "62kg cocoa")) == "OK 0-2"
    expect send("ama", record_line("b.jpg", "7kg")) == "OK 3"

    power_loss()
    start([])
    sign_in("kofi")
    expect send("kofi", record_line("a.jpg", "62kg cocoa")) == "OK 0-2"
    expect send("kofi", record_line("a.jpg", "99kg cocoa")) == "ERR conflict"
    expect send("kofi", "RECORD c.jpg 5") == "ERR digests"
  })
}

test "a record is known by its name, and not by its contents or how its digests are spelled" {
  with_server(() => {
    sign_in("ama")
    expect send("ama", record_line("a.jpg", "62kg")) == "OK 0"
    expect send("ama", record_line("b.jpg", "62kg")) == "OK 1"
    expect send("ama", "RECORD a.jpg 4 {codec.hex(sha256.sha256("62kg")).upper_ascii()}") == "OK 0"
    expect send("ama", "HAVE 0\nSPARE 8\nNEXT") == "OK\nOK 8\nSEND 0 a.jpg 0 4"
    expect send("ama", "PIECE\n62kg") == "OK 4"
    expect send("ama", "MISSING") == listing(["1 b.jpg unheld"])
    expect send("ama", "LIST a.jpg") == listing(["b.jpg 4 1"])
    expect ask_office("GET b.jpg") == "ERR partial"
  })
}

test "the size of a piece can't change once there's a record" {
  with_server(() => {
    sign_in("ama")
    expect send("ama", record_line("a.jpg", "62kg")) == "OK 0"
    send_sigterm()
    since = checkpoint()
    start(["--listen", "127.0.0.1:8090", "--piece-size", "8"])
    expect since.exit_codes() == [2]
  })
}

test "an upload keeps the size of its pieces through a restart that doesn't give one" {
  with_server(() => {
    sign_in("ama")
    expect send("ama", record_line("a.jpg", "62kg")) == "OK 0"
    close("ama")
    start(["--listen", "127.0.0.1:8090"])
    sign_in("ama", piece_size: 4)
  })
}

test "the office gets a record once it's whole, whatever order its pieces came in" {
  with_server(() => {
    sign_in("office")
    offer("ama", "2", 4)
    expect upload_one("ama") == "OK 0"
    expect send("office", "LIST\nGET a.jpg\nGET b.jpg")
      == "OK 1\na.jpg 10 2\nERR partial\nERR unknown"

    offer("kofi", "0-2", 12)
    expect upload_one("kofi") == "OK 8" and upload_one("kofi") == "OK 4"
    expect send("office", "GET a.jpg\nLIST") == "OK 10\n{photo}\nOK 1\na.jpg 10 0"
    expect send("kofi", "GET a.jpg") == "ERR denied"
  })
}

test "nothing that a phone is told depends on what another's photograph shows" {
  replies = seen_by_outsider("62kg 900")
  expect replies == seen_by_outsider("17kg 250")
  expect replies.count(reply => reply == "ERR denied") == 4 and not replies.has("")
}
