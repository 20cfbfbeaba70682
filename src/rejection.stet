// Why a request was rejected. The client gets "ERR" and the case's name.
pub type Rejection =
  | bad       // The line isn't a command, or an argument is malformed, repeated or out of range.
  | token     // The connection didn't begin with HELLO and a valid token.
  | busy      // The server has no room for the connection, or has had too many wrong tokens.
  | replaced  // The phone has signed in again on another connection.
  | digests   // A record doesn't have one digest for each of its pieces.
  | conflict  // A different record already has that name.
  | full      // The upload has no room for that many more pieces.
  | unknown   // There's no such piece or record.
  | owed      // The phone hasn't yet sent the piece that it was last asked for.
  | unasked   // The phone began to send a piece when none was asked for.
  | denied    // Only the office may read a record or set the aim.
  | partial   // Some of the record's pieces are still missing.
  | down      // The server can't save or read its data just now, or a shutdown cut a report short.

// `is_piece_owed` is whether the phone has yet to answer a SEND on this connection. A failure of
// the store also gets "ERR down", but it isn't a Rejection, and it always ends the connection.
pub fn Rejection.ends_connection(self, is_piece_owed: Bool) -> Bool {
  match self {
    // The lines that follow can't be trusted, or may not be commands at all.
    :bad | :token | :busy | :replaced | :unasked => true

    // A report that a shutdown cut short may have a paid-for piece behind it.
    :down => not is_piece_owed
    :digests | :conflict | :full | :unknown | :owed | :denied | :partial => false
  }
}
