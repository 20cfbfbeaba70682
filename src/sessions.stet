// A caller who has signed in, and what the server keeps about their connection.
import uuid
import server/auth_throttle
import server/config
import server/listener
import ./attempts { Attempt }
import ./patience { Patience }
import ./presence { Caller }
import ./protocol
import ./rejection { Rejection }
import ./state { State }
import ./storage

const max_hello_size = 1 << 10

// `attempt` is the piece that this connection has been asked for, and hasn't sent yet.
pub unique type Session { pub readonly caller: Caller, pub attempt: Attempt? = none }
  cleanup sign_out(caller)

// Reads the HELLO, and returns the name that its token belongs to.
pub fn identify(edit connection: listener.Connection, tokens: config.Tokens) -> Text {
  claim if succeeds {
    any auth_throttle.verify_token_text(_, _, _) returned verdict {
      verdict is :valid(name) and name == result
    }
  }

  connection.mark_idle()
  line = connection.read_line(max_hello_size)
  token = protocol.parse_hello(line) else fail Rejection.token
  match auth_throttle.verify_token_text(connection.socket, token, tokens) {
    :valid(name) => name
    :invalid => fail Rejection.token
    :try_later => fail Rejection.busy
  }
}

// Replaces any earlier session of this caller's. Dropping the result signs them out.
pub fn sign_in(name: Str) -> Session {
  claim if succeeds { result.caller.name == name }

  // It's made first, so that its cleanup runs even if the change fails.
  session = Session { caller: Caller { name, session: uuid.v4(Random.bytes(16)) } }
  storage.change(state => presence.sign_in(edit state, session.caller))
  session
}

fn sign_out(caller: Caller) {
  Patience.forget(caller.session)

  // If this fails, the sweep withdraws the phone, since it has no timer.
  storage.change(state => presence.sign_out(edit state, caller)) catch e {
    Log.line("can't sign {caller.name} out: {e}")
  }
}

// Fails with `replaced` if the caller has signed in again since.
pub fn Session.change_if_latest<T: Copy + Owned, E: Copy + Owned>(
  self,
  apply: fn(edit State) -> T fails E,
) -> T {
  storage.change(state => {
    presence.check_latest(state, @caller)
    apply(edit state)
  })
}

// Each request makes the next three calls in this order, though only some make the second.

// 1. A request has been read, so the phone is now waiting for the server.
pub fn Session.pause_timer(self) { Patience.pause(@caller.session, Clock.monotonic()) }

// 2. The request asks for work or answers a SEND, so the phone gets all of its time again. If this
// came before the pause, part of the wait would count, and if it came last, the timer would stay
// paused.
pub fn Session.renew_timer(self) { Patience.renew(@caller.session, Clock.monotonic()) }

// 3. The reply is ready, so the time is the phone's own again.
pub fn Session.resume_timer(self) { Patience.resume(@caller.session, Clock.monotonic()) }
