import bitset { BitSet }
import random
import sha256
import uuid
import ./phones

// The model in upload_model.tests has too few phones and pieces for a share to be long.
test "a phone with room is only turned away while those it could help are nearly done" (seed: u64) {
  var rng = random.new(seed), state = State { piece_size: 1 }
  _ = records.describe(edit state, "a.jpg", 60, List.filled(60, sha256.sha256([0])))
  callers = List.filled_by(6, who => Caller { name: "phone-{who}", session: uuid.v4([0; 16]) })
  phones.enroll(edit state, callers.map(caller => caller.name))
  for caller in callers {
    var held = BitSet()
    for _ in 0..3 {
      (start, longest) = (rng.below(60), [1, 30][rng.below(2)])
      _ = held.add_range(start, min(start + 1 + rng.below(longest), 60))
    }

    presence.sign_in(edit state, caller)
    phones.have(edit state, caller.name, held)
    _ = phones.spare(edit state, caller.name, [1, 5, 99, 99][rng.below(4)])
  }

  // The first phone stays away.
  for _ in 0..80 {
    caller = callers[1 + rng.below(5)]
    if begin(edit state, caller.name) is some(attempt) {
      expect finish(edit state, caller, attempt, [0]) is :intact
    } else if state.room_of(caller.name) > 0 {
      held = state.holdings_of(caller.name).held
      for _, share in plan.shares(state) {
        expect share.size <= 1 or not share.any(id => held.has(id))
      }
    }
  }
}
