// The records that make up the upload.
import ./pieces { Digest, Piece, Record, RecordName, RecordSize }
import ./rejection { Rejection }
import ./state { State }

// Adds a record to the upload, unless it's there already. Every phone that holds a copy may
// describe it, and only those that agree with the first are told its pieces' numbers.
pub fn describe(
  edit state: State,
  name: RecordName,
  size: RecordSize,
  digests: [Digest],
) -> Record {
  if digests.size != size.ceil_div(state.piece_size) { fail Rejection.digests }
  if state.records.get(name) is some(known) {
    if known.size != size or known.digests != digests { fail Rejection.conflict }
    return known
  }

  first_piece = state.piece_count
  if first_piece + digests.size > pieces.max_pieces { fail Rejection.full }
  for index, digest in digests {
    offset = index * state.piece_size
    piece = Piece { record: name, offset, size: min(state.piece_size, size - offset), digest }
    state.missing.insert(first_piece + index, piece)
  }

  state.piece_count += digests.size
  record = Record { size, first_piece, digests }
  state.records.insert(name, record)
  record
}
