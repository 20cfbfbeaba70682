// The records that make up the upload.
import sha256
import server/store
import ./phones
import ./pieces { Digest, Piece, Record, PieceId, RecordName, RecordSize }
import ./plan
import ./rejection { Rejection }
import ./state { State }

// Each piece that has a number belongs to a record, and is either missing or received. Every change
// keeps this true (`State.rules`).
pub spec fn is_sound(state: State) -> Bool {
  opaque
  (every name: RecordName {
    if state.records.row(name) is some(record) { is_accounted_for(state, name, record) }
  })
    and every id: PieceId {
      (id < state.piece_count)
          == (state.missing.row(id) is not none or state.received.row(id) is not none)
        and if state.missing.row(id) is some(piece) {
          state.records.row(piece.record) is some(record) and has_piece(record, id)
        }
    }
}

pub spec fn has_piece(record: Record, id: Int) -> Bool {
  record.first_piece <= id < record.first_piece + record.digests.size
}

// The record's pieces cover it exactly. Each is either missing, with the place and the digest that
// the record gives it, or else has been received with that digest.
spec fn is_accounted_for(state: State, name: Str, record: Record) -> Bool {
  (record.digests.size - 1) * state.piece_size
      < record.size
      <= record.digests.size * state.piece_size
    and record.first_piece + record.digests.size <= min(state.piece_count, pieces.max_pieces)
    and every id: PieceId {
      if has_piece(record, id) {
        index = id - record.first_piece
        offset = index * state.piece_size
        size = min(state.piece_size, record.size - offset)
        match (state.missing.row(id), state.received.row(id)) {
          (some(piece), none) => piece.record == name
            and piece.offset == offset
            and piece.size == size
            and piece.digest == record.digests[index]
          (none, some(bytes)) => pieces.is_copy(bytes, size, record.digests[index])
          else => false
        }
      }
    }
}

pub proof fn new_upload_is_sound() { claim is_sound(State {}) }

// Adds a record to the upload, unless it's there already. Every phone that holds a copy may
// describe it, and only those that agree with the first are told its pieces' numbers.
pub fn describe(
  edit state: State,
  name: RecordName,
  size: RecordSize,
  digests: [Digest],
) -> Record {
  claim identical(state.allowances, old state.allowances)
  claim if succeeds and is_sound(old state) { is_sound(state) }
  claim if succeeds
      and is_sound(old state)
      and phones.hold_known_pieces(old state)
      and plan.is_never_stale(old state) {
    plan.is_never_stale(state)
  }

  claim succeeds
    == ((digests.size - 1) * state.piece_size < size <= digests.size * state.piece_size
      and match (old state).records.row(name) {
        some(known) => known.size == size and known.digests == digests
        none => old state.piece_count + digests.size <= pieces.max_pieces
      })

  claim if succeeds {
    state.records.row(name) == result and result.size == size and result.digests == digests
  }

  if digests.size != size.ceil_div(state.piece_size) { fail Rejection.digests }
  if state.records.get(name) is some(known) {
    if known.size != size or known.digests != digests { fail Rejection.conflict }
    return known
  }

  first_piece = state.piece_count
  if first_piece + digests.size > pieces.max_pieces { fail Rejection.full }
  for index, digest in digests {
    invariant every id: PieceId {
      if first_piece <= id < first_piece + index {
        state.missing.row(id) is some(piece)
          and piece.record == name
          and piece.offset == (id - first_piece) * state.piece_size
          and piece.size == min(state.piece_size, size - piece.offset)
          and piece.digest == digests[id - first_piece]
      } else {
        state.missing.row(id) == (old state).missing.row(id)
      }
    }

    offset = index * state.piece_size
    piece = Piece { record: name, offset, size: min(state.piece_size, size - offset), digest }
    state.missing.insert(first_piece + index, piece)
  }

  state.piece_count += digests.size
  record = Record { size, first_piece, digests }
  state.records.insert(name, record)

  // Nobody holds the new pieces yet, so the plan stands.
  prove if is_sound(old state)
      and phones.hold_known_pieces(old state)
      and plan.is_never_stale(old state) {
    plan.is_never_stale(state)
  } by {
    plan.is_undisturbed(old state, state)
  }

  record
}

// Returns a line for each of the first records whose names come after `after`.
pub fn list(state: State, after: RecordName?, max_lines: Size) -> List<Text> {
  claim never uses store.DiskReads  // Anyone may ask, so it mustn't read a photograph.

  state.records.all()
    .after(after)
    .limit(max_lines)
    .to_list()
    .map(((name, record)) => "{name} {record.size} {missing_count(state, record)}")
}

fn missing_count(state: State, record: Record) -> Size {
  claim (result == 0) == is_whole(state, record)

  state.missing.all().from(record.first_piece).through(record.last_piece()).count()
}

spec fn is_whole(state: State, record: Record) -> Bool {
  every id: PieceId {
    if has_piece(record, id) { state.missing.row(id) is none }
  }
}

// It has the record's size, and cutting it up again gives each of the record's digests.
spec fn is_described_by(record: Record, piece_size: Int, photo: [u8]) -> Bool {
  photo.size == record.size and every index, digest in record.digests {
    (start, end) = (index * piece_size, min((index + 1) * piece_size, photo.size))
    0 <= start < end and sha256.sha256_of(photo[start..end]) == digest[..]
  }
}

pub fn assemble(state: State, name: RecordName) -> List<u8> {
  claim succeeds == (state.records.row(name) is some(record) and is_whole(state, record))
  claim if succeeds and is_sound(state) {
    state.records.row(name) is some(record) and is_described_by(record, state.piece_size, result)
  }

  record = state.records.get(name) else fail Rejection.unknown
  if missing_count(state, record) > 0 { fail Rejection.partial }
  var contents = List<u8>()
  for id in record.first_piece..record.last_piece() + 1 {
    invariant if is_sound(state) {
      contents.size == min((id - record.first_piece) * state.piece_size, record.size)
    }

    invariant if is_sound(state) {
      every index in 0..id - record.first_piece {
        (start, end) = (index * state.piece_size, min((index + 1) * state.piece_size, record.size))
        0 <= start < end <= contents.size
          and sha256.sha256_of(contents[start..end]) == record.digests[index][..]
      }
    }

    contents.append(state.received.get(id) else panic("a piece is neither missing nor received"))
  }

  contents
}
