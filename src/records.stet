// The records that make up the upload.
import ./pieces { Digest, Piece, Record, RecordName, RecordSize }
import ./rejection { Rejection }
import ./state { State }

// Adds a record to the upload, unless it's there already. Every phone that holds a copy may
// describe it, and only those that agree with the first are told its pieces' numbers.
pub fn describe(
  edit state: State,
  name: RecordName,
  size: RecordSize,
  digests: [Digest],
) -> Record {
  if digests.size != size.ceil_div(state.piece_size) { fail Rejection.digests }
  if state.records.get(name) is some(known) {
    if known.size != size or known.digests != digests { fail Rejection.conflict }
    return known
  }

  first_piece = state.piece_count
  if first_piece + digests.size > pieces.max_pieces { fail Rejection.full }
  for index, digest in digests {
    offset = index * state.piece_size
    piece = Piece { record: name, offset, size: min(state.piece_size, size - offset), digest }
    state.missing.insert(first_piece + index, piece)
  }

  state.piece_count += digests.size
  record = Record { size, first_piece, digests }
  state.records.insert(name, record)
  record
}

// Returns a line for each of the first records whose names come after `after`.
pub fn list(state: State, after: RecordName?, max_lines: Size) -> List<Text> {
  state.records.all()
    .after(after)
    .limit(max_lines)
    .to_list()
    .map(((name, record)) => "{name} {record.size} {missing_count(state, record)}")
}

fn missing_count(state: State, record: Record) -> Size {
  state.missing.all().from(record.first_piece).through(record.last_piece()).count()
}

pub fn assemble(state: State, name: RecordName) -> List<u8> {
  record = state.records.get(name) else fail Rejection.unknown
  if missing_count(state, record) > 0 { fail Rejection.partial }
  var contents = List<u8>()
  for id in record.first_piece..=record.last_piece() {
    contents.append(state.received.get(id) else panic("a piece is neither missing nor received"))
  }

  contents
}
