// The stored data, and the rules that every change to it has to follow.
import bitset { BitSet }
import uuid
import server/saved_state
import server/store
import ./allowance { Allowance }
import ./phones
import ./pieces { Piece, PieceId, PieceSize, Record, RecordName }
import ./plan
import ./records

// `damaged` has the pieces of which this phone has ever sent a damaged copy.
pub data Holdings { held: BitSet = BitSet(), damaged: BitSet = BitSet() }

// A phone is present while it's asking for work.
pub data Presence { sending: PieceId? }

// The work that has gone into plans since startup.
pub data Effort { plans_made: Int = 0, latest_time: Duration = 0s }

// Whether the plan goes for the most pieces, or only for records that it can finish.
pub type Aim = pieces | whole

// A record's position among those that the office has named. Each record has at least one piece.
pub type Rank = Int where 0 <= it < pieces.max_pieces

pub type State {
  pub piece_size: PieceSize = 16 << 10,
  pub piece_count: Size = 0,
  pub records: store.Table<RecordName, Record> = store.Table(),
  pub missing: store.Table<PieceId, Piece> = store.Table(),
  pub received: store.Table<PieceId, List<u8>, store.OnDisk> = store.Table(),
  pub aim: Aim = :pieces,
  pub ranks: store.Table<RecordName, Rank> = store.Table(),

  // One value, which `plan.effort` reads. It's in the State because a change needs it, and can't
  // call a port for it. It's a table because any other field would be saved, and outlast a restart.
  pub effort: store.Table<Int, Effort, store.Unsaved> = store.Table(),

  // The rest are by the phone's name.
  pub allowances: store.Table<Text, Allowance> = store.Table(),
  pub holdings: store.Table<Text, Holdings> = store.Table(),
  pub enrolled: store.Table<Text, (), store.Unsaved> = store.Table(),  // The names in TOKENS.
  pub sessions: store.Table<Text, uuid.Uuid, store.Unsaved> = store.Table(),  // The latest.
  pub present: store.Table<Text, Presence, store.Unsaved> = store.Table(),
  pub shares: store.Table<Text, List<PieceId>, store.Unsaved> = store.Table(),  // The next is last.
}

pub State is store.Tables

pub const database = saved_state.Database<State>.new()

pub State is saved_state.Stored {
  // This runs after every change, and nothing is saved if a rule is broken.
  fn rules(before: State, after: State, edit tx: saved_state.Tx) {
    records_are_fixed = after.records.all_old_rows(before.records, _ => false)
    kept_records_are_fixed =
      tx.keeps_rule("a record's description never changes", records_are_fixed)
    proved require kept_records_are_fixed

    pieces_are_fixed = after.received.all_old_rows(before.received, _ => false)
    kept_pieces_are_fixed =
      tx.keeps_rule("a piece that has arrived is never changed or removed", pieces_are_fixed)
    proved require kept_pieces_are_fixed

    within_limits = after.allowances.all_changes(before.allowances, (_, was, now) => {
      now is some(allowance) and allowance.spent <= max(allowance.limit, was?.spent else 0)
    })

    kept_within_limits = tx.keeps_rule("no charge takes an owner past their limit", within_limits)
    proved require kept_within_limits

    by_single_pieces = after.allowances.all_changes(before.allowances, (_, was, now) => {
      step = (now?.spent else 0) - (was?.spent else 0)
      step == 0 or step == before.piece_size or step == -before.piece_size
    })

    kept_by_single_pieces =
      tx.keeps_rule("what an owner has spent moves by one piece at a time", by_single_pieces)
    proved require kept_by_single_pieces

    size_is_fixed = after.piece_size == before.piece_size or before.records.size() == 0
    kept_size_is_fixed =
      tx.keeps_rule("the size of a piece is fixed once there's a record", size_is_fixed)
    proved require kept_size_is_fixed

    // These are about all of the rows, so they're proved for every change but never run.
    if not tx.skips_proof {
      proved require if records.is_sound(before) { records.is_sound(after) }
      proved require if phones.hold_known_pieces(before) { phones.hold_known_pieces(after) }
      proved require if records.is_sound(before)
          and phones.hold_known_pieces(before)
          and plan.is_never_stale(before) {
        plan.is_never_stale(after)
      }
    }
  }
}

pub fn State.allowance_of(self, phone: Str) -> Allowance { @allowances.get(phone) else Allowance() }
pub fn State.holdings_of(self, phone: Str) -> Holdings { @holdings.get(phone) else Holdings {} }

pub fn State.room_of(self, phone: Str) -> Int {
  claim result == @room_left(phone)

  @allowance_of(phone).room(@piece_size)
}

// What the plan and the report go by. A phone that can't sign in is listed with nothing.
pub fn State.counted_holdings(self) -> List<(Text, Holdings)> {
  claim result.size == @holdings.entries().size
  claim every at, (phone, holdings) in result {
    phone == @holdings.entries()[at].0 and every id: PieceId {
      holdings.held.has(id) == @offers(phone, id)
        and holdings.damaged.has(id) == (@has_token(phone) and @has_damaged(phone, id))
    }
  }

  @holdings.all()
    .to_list()
    .map(((phone, holdings)) => (phone, if @enrolled.has(phone) { holdings } else { Holdings {} }))
}

pub fn State.record_of(self, missing_piece: PieceId) -> RecordName {
  claim @missing.row(missing_piece)?.record == result

  @missing.get(missing_piece)?.record else panic("the piece isn't missing")
}

pub fn State.is_complete(self) -> Bool { @missing.size() == 0 }

// Claims read the rows through these, and not through the code's helpers above.
pub spec fn State.spent_by(self, phone: Str) -> Int { @allowances.row(phone)?.spent else 0 }
pub spec fn State.limit_of(self, phone: Str) -> Int { @allowances.row(phone)?.limit else 0 }

pub spec fn State.holds(self, phone: Str, id: Int) -> Bool {
  @holdings.row(phone) is some(holdings) and holdings.held.has(id)
}

pub spec fn State.has_damaged(self, phone: Str, id: Int) -> Bool {
  @holdings.row(phone) is some(holdings) and holdings.damaged.has(id)
}

pub spec fn State.has_token(self, phone: Str) -> Bool { @enrolled.row(phone) is not none }

// The phone holds the piece, and can sign in to send it.
pub spec fn State.offers(self, phone: Str, id: Int) -> Bool {
  @has_token(phone) and @holds(phone, id)
}

// This phone's owner has spent `bytes` more than in `was`. No other allowance, and no limit,
// differs.
pub spec fn State.has_charged(self, was: State, phone: Str, bytes: Int) -> Bool {
  @spent_by(phone) == was.spent_by(phone) + bytes
    and @limit_of(phone) == was.limit_of(phone)
    and @allowances.differs_only_at(was.allowances, phone)
}

// How many more pieces this phone's owner can pay for.
pub spec fn State.room_left(self, phone: Str) -> Int {
  max(@limit_of(phone) - @spent_by(phone), 0) / @piece_size
}

pub spec fn State.is_present(self, phone: Str) -> Bool { @present.row(phone) is not none }

pub spec fn State.is_sending(self, phone: Str, id: Int) -> Bool {
  @present.row(phone) is some(presence) and presence.sending is some(sending) and sending == id
}

// The piece is missing, and nobody is sending it.
pub spec fn State.is_needed(self, id: PieceId) -> Bool {
  @missing.row(id) is not none and every phone: Text { not @is_sending(phone, id) }
}

// `other` is needed, and belongs to the same record as the missing piece `id`.
pub spec fn State.is_needed_with(self, id: PieceId, other: PieceId) -> Bool {
  @is_needed(other) and @missing.row(other)?.record == @missing.row(id)?.record
}
