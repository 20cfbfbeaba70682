// Charges and pieces through a crash, a power cut or a full disk.
import server/scenarios { set_disk_fault, wait }
import ./helpers {
  deliver, finish_upload, offer, photo, receive, send, sign_in, token_of, with_server,
}

with scenarios

// This runs many times, with a crash, a power loss, a full disk or a failed sync at each write.
test "whatever fails, a piece that was asked for stays paid for, and a confirmed one is kept" {
  with_server(() => {
    offer("ama", "0-2", 16)
    (request, reply) = simulate(() => {
      asked = send("ama", "NEXT")
      (asked, if asked.starts_with("SEND") { deliver("ama", asked) } else { "" })
    })

    sign_in("office")
    was_kept = send("office", "STATUS").starts_with("OK received=1 ")
    expect was_kept or reply != "OK 12"

    remaining = finish_upload("ama", 16)
    if was_kept {
      expect remaining == 4
    } else if request.starts_with("SEND") {
      expect remaining == 0
    }

    expect send("office", "GET a.jpg") == "OK 10\n{photo}"
  })
}

test "a full disk doesn't use up an allowance on pieces that can't be saved" {
  with_server(() => {
    offer("ama", "0-2", 40)
    set_disk_fault(:full)
    for attempt in 0..5 {
      expect send("try {attempt}", "HELLO {token_of("ama")}\nNEXT") == "OK ama 4\nERR down"
    }

    set_disk_fault(:ok)
    wait(1m)
    expect finish_upload("ama", 40) == 28
  })
}

test "a piece that's paid for waits for room on the disk, and no other is asked for meanwhile" {
  with_server(() => {
    for name in ["ama", "kofi"] { offer(name, "0-2", 8) }
    request = send("ama", "NEXT")
    set_disk_fault(:full)
    expect deliver("ama", request) == ""

    // From here a charge could be saved, so only the waiting piece holds Kofi back.
    set_disk_fault(:ok)
    expect send("kofi", "NEXT") == "ERR down"
    expect receive("ama", 30s) == "OK 4"
    expect send("ama", "BYE") == "OK"
    wait(5s)
    expect finish_upload("kofi", 8) == 0
  })
}

test "either answer to a SEND outlasts a full disk, and costs no more than it would have" {
  (answer, reply, remaining) =
    each(("PIECE\n62kg", "OK 4", 4), ("PIECE\n92kg", "DAMAGED 4", 4), ("LACK 0", "OK", 8))
  with_server(() => {
    offer("ama", "0-2", 8)
    expect send("ama", "NEXT") == "SEND 0 a.jpg 0 4"
    set_disk_fault(:full)
    expect send("ama", answer) == ""
    wait(3m)
    set_disk_fault(:ok)
    expect receive("ama", 30s) == reply
    expect send("ama", "SPARE 8") == "OK {remaining}"
  })
}
