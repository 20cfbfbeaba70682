// The names in TOKENS, and a token that's taken away or given back.
import server/scenarios { checkpoint, close, power_loss, send_sigterm, set_disk_fault, start, wait }
import ./helpers {
  ask_office, clerks, offer, send, short_photo, sign_in, token_of, tokens_for, upload_one,
  with_server,
}

with scenarios

fn restart_without_ama() { start([tokens_for(["kofi", "yaw"])]) }

test "the server doesn't start if a name in TOKENS is too long" {
  with_server(() => {
    send_sigterm()
    since = checkpoint()
    start([tokens_for(["a".repeat(101)])])
    expect since.exit_codes() == [2]
    expect since.was_logged("a name in TOKENS has to be 1 to 100")
  })
}

test "the work of a phone whose token is taken away goes to those who can do it" {
  with_server(() => {
    for (name, held) in [("ama", "0"), ("kofi", "0-1"), ("yaw", "1")] {
      offer(name, held, 4, contents: short_photo)
      close(name)
    }

    restart_without_ama()
    expect ask_office("MISSING") == "OK 2\n0 a.jpg away kofi\n1 a.jpg away yaw"
    sign_in("kofi")
    expect send("kofi", "NEXT\nPIECE\n62kg") == "SEND 0 a.jpg 0 4\nOK 0"
    sign_in("yaw")
    expect send("yaw", "NEXT\nPIECE\n coc") == "SEND 1 a.jpg 4 4\nOK 0"
    expect ask_office("GET a.jpg") == "OK 8\n62kg coc"
  })
}

test "a piece that only a phone without a token holds is unheld" {
  with_server(() => {
    offer("ama", "0-1", 8, contents: short_photo)
    restart_without_ama()
    expect ask_office("MISSING") == "OK 1\n0-1 a.jpg unheld"
    expect ask_office("STATUS")
      == "OK received=0 sending=0 planned=0 away=0 short=0 damaged=0 unheld=2"
  })
}

test "a phone without a token isn't named among a short piece's holders" {
  with_server(() => {
    offer("ama", "0-1", 8, contents: short_photo)
    offer("kofi", "0-1", none, contents: short_photo)
    restart_without_ama()
    expect ask_office("MISSING") == "OK 1\n0-1 a.jpg short kofi"
  })
}

test "what a phone sent outlasts its token, and with a new one it carries on from where it was" {
  with_server(() => {
    offer("ama", "0", 12, contents: short_photo)
    expect send("ama", "NEXT\nPIECE\n62kg\nHAVE 1") == "SEND 0 a.jpg 0 4\nOK 8\nOK"
    close("ama")
    restart_without_ama()
    expect ask_office("LIST\nMISSING") == "OK 1\na.jpg 8 1\nOK 1\n1 a.jpg unheld"

    start([tokens_for(["kofi", "yaw"]) + ",ama:a-new-secret-token-for-ama"])
    expect ask_office("MISSING") == "OK 1\n1 a.jpg away ama"
    expect send("ama", "HELLO a-new-secret-token-for-ama") == "OK ama 4"
    expect send("ama", "NEXT\nPIECE\n coc") == "SEND 1 a.jpg 4 4\nOK 4"
  })
}

test "a phone's damaged copy is only reported while it has a token, and stays paid for" {
  with_server(() => {
    offer("ama", "0", 8, contents: short_photo)
    expect send("ama", "NEXT\nPIECE\n62kX") == "SEND 0 a.jpg 0 4\nDAMAGED 4"
    close("ama")
    restart_without_ama()
    expect ask_office("MISSING") == "OK 1\n0-1 a.jpg unheld"

    start([tokens_for(clerks)])
    expect ask_office("MISSING") == "OK 2\n0 a.jpg damaged ama\n1 a.jpg unheld"
    sign_in("ama")
    expect send("ama", "SPARE 8") == "OK 4"
  })
}

test "however a token goes and comes back, its owner has spent the same and may spend the same" {
  (answer, remaining) = each(("PIECE\n62kg", 9), ("PIECE\n62kX", 9), ("LACK 0", 13), ("BYE", 9))
  with_server(() => {
    offer("ama", "0-2", 13)
    expect send("ama", "NEXT\n{answer}").starts_with("SEND 0 a.jpg 0 4\n")
    power_loss()
    close("ama")
    restart_without_ama()
    expect send("stranger", "HELLO {token_of("ama")}\nSPARE 99") == "ERR token"
    offer("kofi", "0", 4)

    start([tokens_for(clerks)])
    sign_in("ama")
    expect upload_one("ama") == "OK {remaining - 4}"
    expect send("ama", "SPARE 13") == "OK {remaining - 4}"
  })
}

test "a token can be taken away while the disk is full" {
  with_server(() => {
    offer("ama", "0-1", 8, contents: short_photo)
    set_disk_fault(:full)
    restart_without_ama()
    expect ask_office("MISSING") == "OK 1\n0-1 a.jpg unheld"
  })
}

test "the phones that have tokens still count after the disk has failed a sync" {
  with_server(() => {
    offer("ama", "0-1", 8, contents: short_photo)
    offer("kofi", "0", 4, contents: short_photo)
    restart_without_ama()
    sign_in("yaw")
    set_disk_fault(:error)
    expect send("yaw", "SPARE 4") == "ERR down"
    set_disk_fault(:ok)
    wait(1m)
    expect ask_office("MISSING") == "OK 2\n0 a.jpg away kofi\n1 a.jpg unheld"
  })
}
