// Carries out PIECE and LACK, which are the two ways to answer a SEND.
import bitset { BitSet }
import server/listener
import ./attempts
import ./faults { Faults }
import ./phones
import ./rejection { Rejection }
import ./saving
import ./sessions { Session }
import ./state { database }
import ./storage

pub fn receive(edit session: Session, edit connection: listener.Connection) -> Text {
  // Once a phone has begun to send a piece, it's no longer owed, so LACK can't get its charge back.
  claim session.attempt is none

  attempt = session.attempt.take() else fail Rejection.unasked

  // From here, only the listener's timeouts limit how long the bytes may take.
  session.renew_timer()
  bytes = connection.read_exact(attempt.piece.size)
  verdict = saving.keep_trying(
    () => storage.change(state => attempts.finish(edit state, session.caller, attempt, bytes))
  )
  if verdict is :intact { Faults.note_delivered(session.caller.name) }
  remaining = database.state().allowance_of(session.caller.name).remaining()
  match verdict {
    :intact => "OK {remaining}"
    :damaged => "DAMAGED {remaining}"
  }
}

pub fn lack(edit session: Session, lost: BitSet) -> Text {
  // A charge is only given back for the piece that's still owed, and then it's no longer owed.
  claim before attempts.cancel(_, payer) {
    payer.name == old session.caller.name
      and old session.attempt is some(attempt)
      and lost.has(attempt.id)
  }

  claim if succeeds and old session.attempt is some(attempt) and lost.has(attempt.id) {
    session.attempt is none
  }

  if session.attempt is some(attempt) and lost.has(attempt.id) {
    saving.keep_trying(() => session.change_if_latest(state => {
      phones.lack(edit state, session.caller.name, lost)
      attempts.cancel(edit state, session.caller)
    }))

    session.attempt = none
    session.renew_timer()
  } else {
    session.change_if_latest(state => phones.lack(edit state, session.caller.name, lost))
  }

  "OK"
}
