# Notes

## Open questions
None.

## Rules that must always hold
1. My phone is never asked for a piece that it lacks.
2. My phone is never asked for more than I have left to spare, even after it reconnects or the server restarts.
3. Every attempt counts against my allowance, even a damaged one.
4. If the phones that can still sign in can cover all the missing pieces between them, the plan covers them all, and it gives nothing to a phone that can't.
5. When someone disappears, their work goes to the others who can do it.
6. An assembled record is exactly the photograph that was described, and a piece that was confirmed is never lost.
7. Every missing piece is either in the plan, or listed with the true reason that it's out of reach.
8. Taking my phone's token away and giving it back never changes what I have spent or may spend.

## Other rules
- Only pieces count against an allowance, and not the protocol's own lines. Describing a record takes 65 bytes a piece, asking for one about 50, and TCP adds its own, so a phone should offer a little less than its owner can spare.
- A record's short last piece costs a whole piece, though only its real bytes are sent. So does an attempt that's cut off.
- Any caller who has signed in may describe a record. The first description of a name stands for good, even if it's wrong, and another photograph needs another name. So one faulty phone can use up all 100,000 pieces, after which a new record gets `ERR full` and nobody gets `DONE`.
- What a phone holds and what its owner has spent are kept while it's away, and through a restart.
- The plan counts on phones that are away, but only for what the present ones can't do. It can't count on one that has never called, so a piece that's already paid for may turn out to have been a poor choice.
- A phone is present from its first `NEXT`. It stops being so when its connection ends, or when two minutes pass without a `NEXT` or an answer to its `SEND`. A minute of silence closes the connection, and so does a piece that takes over ten.
- A late piece is still accepted, even if another phone has been asked for it meanwhile.
- Each phone sends its rarest pieces first. Shared pieces are divided about evenly, so a new plan gives a present phone with room about half as many, at the least, as any other that it could relieve. A phone that finishes early takes over part of the slower ones' shares.
- Any caller who has signed in can see the records' names and sizes, and who holds a missing piece. `RECORD` also tells them whether a photograph that they have is the one with that name, and `PIECE` does the same for a missing piece.
- Lowering an allowance stops new requests at once, but doesn't undo a `SEND`.
- If the store is full or can't be written, the reply to a `PIECE`, or to a `LACK` of the piece that's owed, waits until it's saved. Meanwhile, and for up to five seconds more, `NEXT` gets `ERR down`.
- Once a shutdown begins, `NEXT` gets `AGAIN` at no cost. The pieces that have been asked for get about three seconds to arrive.
