// Records, and the equal pieces that they're cut into.
import sha256

pub const max_pieces = 100_000

// Pieces are numbered through the whole upload, in the order that their records were described.
pub type PieceId = Int where 0 <= it < max_pieces
pub type PieceSize = Int where 1 <= it <= 256 << 10
pub type RecordSize = Int where 1 <= it <= 16 << 20
pub type RecordName = Text where is_name(it)
pub type Digest = [u8; 32]  // SHA-256

pub data Record { size: RecordSize, first_piece: PieceId, digests: List<Digest> }

// Where a piece belongs, and how to recognize it. Only a record's last piece can be short.
pub data Piece { record: RecordName, offset: Size, size: PieceSize, digest: Digest }

// A name has to be one word of a line.
pub fn is_name(text: Str) -> Bool {
  1 <= text.size <= 100 and text.bytes.all(c => c is '!'..='~')
}

pub fn Record.last_piece(self) -> PieceId { @first_piece + @digests.size - 1 }

pub fn Piece.matches(self, bytes: [u8]) -> Bool {
  claim result == is_copy(bytes, @size, @digest)

  bytes.size == @size and sha256.sha256(bytes) == @digest
}

pub spec fn is_copy(bytes: [u8], size: Int, digest: Digest) -> Bool {
  bytes.size == size and sha256.sha256_of(bytes) == digest[..]
}

// Writes a run of pieces as the protocol does.
pub fn range_text(first: PieceId, last: PieceId) -> Text {
  if first == last { "{first}" } else { "{first}-{last}" }
}
