// Parses a line into a request. README.md lists the commands.
import arrays
import codec
import ./pieces { Digest, RecordName, RecordSize }
import ./rejection { Rejection }

pub type Request = record(name: RecordName, size: RecordSize, digests: List<Digest>) | bye

// Returns the token from a connection's first line.
pub fn parse_hello(line: [u8]) -> Str? { (try line.utf8()).strip_prefix("HELLO ") }

pub fn parse(line: [u8]) -> Request {
  text = line.utf8() else fail Rejection.bad
  words = text.words().list()
  match words[..] {
    ["RECORD", name, size, ..] =>
      :record(parse_name(name), parse_record_size(size), words[3..].map(parse_digest))
    ["BYE"] => :bye
    else => fail Rejection.bad
  }
}

fn parse_number(word: Str) -> Int { word.parse_digits(10) else fail Rejection.bad }
fn parse_name(word: Str) -> RecordName { RecordName.of(word) else fail Rejection.bad }

fn parse_record_size(word: Str) -> RecordSize {
  RecordSize.of(parse_number(word)) else fail Rejection.bad
}

fn parse_digest(word: Str) -> Digest {
  bytes = codec.from_hex(word) else fail Rejection.bad
  if bytes.size != 32 { fail Rejection.bad }
  arrays.filled_by(i => bytes[i])
}
