// What MISSING and STATUS say.
import tasks
import server/scenarios
import ./helpers { clerks, offer, send, sign_in, upload_one, with_server }

with scenarios

test "the report follows an assignment as it moves, and explains what's out of reach" {
  with_server(() => {
    sign_in("office")
    offer("ama", "0", 4)
    offer("kofi", "0", 4)
    expect send("office", "MISSING") == "OK 2\n0 a.jpg away ama\n1-2 a.jpg unheld"

    expect send("ama", "HAVE 1-2") == "OK"
    expect send("office", "MISSING")
      == "OK 3\n0 a.jpg away kofi\n1 a.jpg away ama\n2 a.jpg short ama"

    expect send("kofi", "NEXT\nPIECE\n92kg") == "SEND 0 a.jpg 0 4\nDAMAGED 0"
    expect send("ama", "LACK 0\nSPARE 8\nNEXT") == "OK\nOK 8\nSEND 1 a.jpg 4 4"
    expect send("office", "MISSING")
      == "OK 3\n0 a.jpg damaged kofi\n1 a.jpg sending ama\n2 a.jpg planned ama"
    expect send("office", "MISSING 2") == "OK 1\n2 a.jpg planned ama"
    expect send("office", "STATUS")
      == "OK received=0 sending=1 planned=1 away=0 short=0 damaged=1 unheld=0"
  })
}

test "phones that ask for the same report at once each see their own latest change" {
  with_server(() => {
    for name in clerks { offer(name, "0", 0) }
    replies = simulate(
      only: [],
      () => tasks.map(clerks, name => send(name, "MISSING 2\nHAVE 2\nMISSING 2")),
    )
    for at, name in clerks {
      lines = replies[at].lines()
      expect lines.size == 5 and not lines[1].contains(name) and lines[4].contains(name)
    }
  })
}

test "a short piece comes within reach once its holder's limit is a piece above what's spent" {
  with_server(() => {
    offer("ama", "0-2", 8)
    expect upload_one("ama") == "OK 4" and upload_one("ama") == "OK 0"
    for limit in [0, 4, 11] {
      expect send("ama", "SPARE {limit}\nMISSING").ends_with("\nOK 1\n2 a.jpg short ama")
    }

    expect send("ama", "SPARE 12\nMISSING") == "OK 4\nOK 1\n2 a.jpg planned ama"
  })
}
