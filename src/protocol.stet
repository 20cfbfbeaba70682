// Parses a line into a request, and writes a listing. README.md lists the commands.
import bitset { BitSet }
import codec
import ./allowance { ByteCount }
import ./pieces { Digest, PieceId, RecordName, RecordSize }
import ./rejection { Rejection }
import ./state { Aim }

pub type Request =
  | record(name: RecordName, size: RecordSize, digests: List<Digest>)
  | have(BitSet)
  | lack(BitSet)
  | spare(ByteCount)
  | next
  | piece
  | status
  | missing(from: PieceId)
  | list(after: RecordName?)
  | get(RecordName)
  | outlook(after: RecordName?)
  | aim
  | set_aim(Aim, List<RecordName>)
  | bye

pub const max_listing_lines = 1_000

pub fn listing(lines: [Text]) -> Text { "OK {lines.size}" + lines.map(line => "\n{line}").join("") }

// Returns the token from a connection's first line.
pub fn parse_hello(line: [u8]) -> Str? { (try line.utf8()).strip_prefix("HELLO ") }

pub fn parse(line: [u8]) -> Request {
  text = line.utf8() else fail Rejection.bad
  words = text.words().list()
  match words[..] {
    ["RECORD", name, size, ..] =>
      :record(parse_name(name), parse_record_size(size), words[3..].map(parse_digest))
    ["HAVE", _, ..] => :have(parse_pieces(words[1..]))
    ["LACK", _, ..] => :lack(parse_pieces(words[1..]))
    ["SPARE", limit] => :spare(parse_number(limit))
    ["NEXT"] => :next
    ["PIECE"] => :piece
    ["STATUS"] => :status
    ["MISSING"] => :missing(0)
    ["MISSING", from] => :missing(parse_piece(from))
    ["LIST"] => :list(none)
    ["LIST", after] => :list(parse_name(after))
    ["GET", name] => :get(parse_name(name))
    ["OUTLOOK"] => :outlook(none)
    ["OUTLOOK", after] => :outlook(parse_name(after))
    ["AIM"] => :aim
    ["AIM", "pieces"] => :set_aim(:pieces, [])
    ["AIM", "whole", ..] => :set_aim(:whole, words[2..].map(parse_name))
    ["BYE"] => :bye
    else => fail Rejection.bad
  }
}

fn parse_number(word: Str) -> Int { word.parse_digits(10) else fail Rejection.bad }
fn parse_name(word: Str) -> RecordName { RecordName.of(word) else fail Rejection.bad }

fn parse_record_size(word: Str) -> RecordSize {
  RecordSize.of(parse_number(word)) else fail Rejection.bad
}

fn parse_digest(word: Str) -> Digest {
  bytes = codec.from_hex(word) else fail Rejection.bad
  if bytes.size != 32 { fail Rejection.bad }
  var digest: Digest = [0; 32]
  for at, byte in bytes { digest[at] = byte }
  digest
}

fn parse_piece(word: Str) -> PieceId { PieceId.of(parse_number(word)) else fail Rejection.bad }

// Each word is a piece, such as "7", or a run of them, such as "7-12".
fn parse_pieces(words: [Str]) -> BitSet {
  var found = BitSet()
  for word in words {
    (start, end) = word.cut('-')
    (first, last) = (parse_piece(start), parse_piece(end else start))
    if last < first { fail Rejection.bad }
    _ = found.add_range(first, last + 1)
  }

  found
}
