# Notes

## Rules that must always hold
1. My phone is never asked for a piece that it lacks.
2. My phone is never asked for more than I have left to spare, even after it reconnects or the server restarts.
3. Every attempt counts against my allowance, even a damaged one.
4. Under either aim, if the phones that can still sign in can cover all the missing pieces between them, the plan covers them all, and it gives nothing to a phone that can't.
5. When someone disappears, their work goes to the others who can do it.
6. An assembled record is exactly the photograph that was described, and a piece that was confirmed is never lost.
7. Every missing piece is either in the plan, or listed with the true reason that it's out of reach.
8. Taking my phone's token away and giving it back never changes what I have spent or may spend.
9. Under `whole`, my phone is only asked for a piece of a photograph that the plan can finish.
10. A record is never passed over for the sake of one that comes later in the order.
11. No piece of an urgent receipt waits for a phone that's away, if the plan could give it to one that's here without holding up a piece that's at least as urgent.
12. If I answer a `SEND` promptly with the right bytes, my piece is kept and nobody else pays for it, however busy the server is, and even if it's being shut down.
13. Nobody else is asked for a piece that I began sending in time and am still sending.
14. Another phone's bad copies don't turn my upload from seconds into minutes.

## Other rules

### Allowances
- Every attempt costs a whole piece, even one that's cut off, or a record's short last piece. The protocol's own lines cost nothing. Describing a record takes 65 bytes a piece, asking for one about 50, and TCP adds its own, so a phone should offer a little less than its owner can spare.
- What a phone holds and what its owner has spent are kept while it's away, and through a restart.
- Lowering an allowance or changing the aim takes effect at once, but doesn't undo a `SEND`.

### Presence
- A phone is present from its first `NEXT`, until it's late or its connection ends or is replaced. Its share, and any piece that it was sending, are then planned again at once. So a phone that signs in again is no longer "still sending" (13) on its old connection. That piece, like any late one, is still kept if it arrives, even if another phone has been asked for it.
- A phone is late if it takes two minutes to begin its answer to a `SEND`, or to send `NEXT` after that answer's reply or an `AGAIN`. Other lines don't renew that time. Waiting for the server doesn't count, except for the first second of each other line, so a phone that chats without a break is still late. A `PIECE` that's begun in time isn't late for as long as its connection lasts, which a minute of silence ends.
- An attempt fails if its piece is damaged, lacking or cut off. After each of a phone's failures but the first since startup, its `NEXT` waits for the new plan, and then rests for ten times as long as that took, or five seconds at most. Resting phones go on together, and there's no rest if the plan took under a millisecond. A rest costs nothing, and the phone keeps its share.

### The plan
- The plan counts on phones that are away, but only for what the present ones can't do. It can't count on one that has never called, so a piece that's already paid for may turn out to have been a poor choice.
- Each phone sends its pieces of named records first, in the office's order, and otherwise its rarest first. Shared pieces are divided about evenly, so a new plan gives a present phone with room about half as many, at the least, as any other that it could relieve. A phone that finishes early takes over part of the slower ones' shares.
- Under `whole`, a record is chosen afresh after every change, however much has been paid toward it. So if a damaged or lost attempt leaves it out of reach, nobody is asked for the rest of it, even a phone that could take over that one piece.
- A receipt is urgent (11) if the office named it and it's chosen. Present phones take urgent pieces first, in the office's order, and hand others on to phones that are away. That's worked out afresh when a phone comes or goes or the names change. An urgent piece waits if its present holders need their room for chosen pieces that nobody else can bring. If they can take only part of a record, any part will do, even where another would let them take on more urgent pieces.

### Requests
- Any caller who has signed in may describe a record. The first description of a name stands for good, even if it's wrong, and another photograph needs another name. So one faulty phone can use up all 100,000 pieces, after which nobody gets `DONE`.
- Any caller who has signed in can see the records' names and sizes, and who holds a missing piece. `RECORD` also tells them whether a photograph that they have is the one with that name, and `PIECE` does the same for a missing piece.
- `STATUS`, `MISSING` and `OUTLOOK` are worked out one at a time, in the order that they came. Callers who wait for the same report share it, but a reply is never older than its request.
- An `AIM` with several faults is rejected for the first of these: its form (`bad`), its caller (`denied`), a repeated name (`bad`) and an unknown one (`unknown`).

### A full disk, and a shutdown
- If the store is full or can't be written, the reply to a `PIECE`, or to a `LACK` of the piece that's owed, waits until it's saved. Meanwhile, and for up to five seconds more, `NEXT` gets `ERR down`.
- Once a shutdown begins, `NEXT` gets `AGAIN` at no cost, even if it was already waiting its turn, and a `STATUS`, `MISSING` or `OUTLOOK` that takes over a quarter of a second gets `ERR down`. The pieces that have been asked for get about three seconds to arrive, and the server stays until it has saved those that do, however slow the disk is.
