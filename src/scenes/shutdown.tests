// What a shutdown waits for, and what it costs.
import tasks
import server/scenarios { checkpoint, send_sigterm, set_disk_fault, start, wait, write_bytes }
import ./helpers {
  deliver, finish_upload, offer, piece_for, receive, send, sign_in, sign_in_again, with_server,
}

with scenarios

type Pause = Int where 0 <= it <= 8  // In tenths of a second.

type Tenths = Int where 0 <= it <= 40

// How a phone goes about its upload.
data Habits { pause: Pause, chats: Bool, splits_piece: Bool, asks_ahead: Bool }

// Uploads until it's no longer asked for a piece.
fn Habits.upload(self, name: Str) {
  var request = send(name, "NEXT")
  while piece_for(request) is some(piece) {
    wait(100ms * @pause)
    if @chats { _ = send(name, "STATUS") }
    if @splits_piece { _ = write_bytes(name, "PIECE\n", 100ms * @pause) }
    rest = if @splits_piece { piece + "\n" } else { "PIECE\n{piece}\n" }
    if not @asks_ahead { _ = send(name, rest) }
    request = send(name, if @asks_ahead { "{rest}NEXT" } else { "NEXT" }).lines().last() else ""
  }
}

// Runs `act`, and sends SIGTERM that long after it begins. Then starts the server again.
fn restart_during(delay: Duration, act: concurrent fn()) {
  since = checkpoint()
  _ = tasks.all(act, () => {
    wait(delay)
    send_sigterm()
  })

  expect since.exit_codes() == [0]
  start([])
}

test "a shutdown doesn't wait for an idle phone" {
  with_server(() => {
    offer("ama", "0", 0)
    expect send("ama", "NEXT") == ""
    since = checkpoint()
    send_sigterm()
    expect since.exit_codes() == [0]
    expect receive("ama", 1s) == "AGAIN"
  })
}

test "a shutdown waits for a piece that's paid for" {
  with_server(() => {
    offer("ama", "0-2", 12)
    request = send("ama", "NEXT")
    restart_during(0s, () => {
      wait(200ms)
      expect deliver("ama", request) == "OK 8"
    })

    expect finish_upload("ama", 12) == 0
  })
}

test "a shutdown gives up on a piece that doesn't come, and its charge stands" {
  with_server(() => {
    offer("ama", "0-2", 16)
    expect send("ama", "NEXT") == "SEND 0 a.jpg 0 4"
    restart_during(0s, () => { expect write_bytes("ama", "", 4s).is_closed() })
    expect finish_upload("ama", 16) == 0
  })
}

test "nobody is asked for a piece during a shutdown" {
  with_server(() => {
    offer("ama", "0-2", 12)
    expect send("ama", "NEXT") == "SEND 0 a.jpg 0 4"
    _ = write_bytes("ama", "PIECE\n62", 100ms)
    restart_during(0s, () => {
      wait(200ms)
      expect send("ama", "kgNEXT") == "OK 8\nAGAIN"
    })

    expect finish_upload("ama", 12) == 0
  })
}

test "a NEXT that's still waiting for the store when a shutdown begins costs nothing" {
  with_server(() => {
    for name in ["ama", "kofi"] { offer(name, "0-2", 12) }
    restart_during(300ms, () => {
      set_disk_fault(:slow(1s))
      _ = tasks.map(["ama", "kofi"], name => write_bytes(name, "NEXT\n", 500ms))
      set_disk_fault(:ok)
      expect tasks.map(["ama", "kofi"], name => receive(name, 30s)) == ["AGAIN", "AGAIN"]
    })

    for name in ["ama", "kofi"] {
      sign_in_again(name)
      expect send("{name} again", "SPARE 12") == "OK 12"
    }
  })
}

test "whenever a shutdown comes, it costs prompt phones nothing" (
  delay: Tenths,
  ama: Habits,
  kofi: Habits,
) {
  with_server(() => {
    offer("ama", "0-1", 8)
    offer("kofi", "2", 4)
    restart_during(100ms * delay, () => {
      _ = tasks.all(() => ama.upload("ama"), () => kofi.upload("kofi"))
    })

    // They had just enough, so any attempt that was wasted leaves a piece short.
    sign_in("office")
    expect send("office", "STATUS").contains(" short=0 ")
  })
}
