# Sharing Out the Upload

A TCP server that collects a district's receipt photographs from the clerks' phones. Each phone says which pieces it holds and how many bytes its owner can spare. The server shares the pieces out by a maximum flow, plans again when a phone comes, goes or sends a damaged piece, assembles the records, and explains what's still out of reach.

## Running it

    stet build
    TOKENS=office:office-secret-0123456,ama:ama-secret-0123456,kofi:kofi-secret-0123456 \
      tmp/main --listen 127.0.0.1:7070 --piece-size 4

`TOKENS` has a name and a token for each phone, and for `office`, which alone may read the records and set the aim. Use random tokens, and put a TLS proxy or a VPN in front, since nothing is encrypted. `--data` is the folder that holds one upload (`data` by default). `--piece-size` is 16384 by default, and can't change once there's a record. A very slow link needs a smaller piece size, because a piece that takes over ten minutes is cut off, and stays paid for. But a record has at most about 4,000 pieces, so a small piece size limits a photograph's size: at 1024, to about 4 MB.

If a phone is lost, take its name out of `TOKENS` and restart. It then has no part in the plan, and `MISSING` and `STATUS` go by the other phones alone, so a piece that only it held is `unheld`. The records that it described and the pieces that it sent stay. So do what it holds, its damaged copies, its limit and what it has spent. If its name comes back, with the old token or a new one, it counts again from that startup and carries on from where it was.

Here, in bash, Ama holds all three pieces of a tiny record but can spare only one, and Kofi holds the first two:

```bash
call() { (exec 3<>/dev/tcp/127.0.0.1/7070; printf '%s\n' "HELLO $1-secret-0123456" "${@:2}" BYE >&3; cat <&3); }
digest() { printf %s "$1" | sha256sum | cut -c1-64; }
record="RECORD a.jpg 10 $(digest 62kg) $(digest ' coc') $(digest oa)"

call ama "$record" 'HAVE 0-2' 'SPARE 4' MISSING   # 0 a.jpg away ama, 1-2 a.jpg short ama
call kofi "$record" 'HAVE 0-1' 'SPARE 8' MISSING  # 0-1 a.jpg away kofi, 2 a.jpg away ama
call ama NEXT PIECE oa                            # SEND 2 a.jpg 8 2, OK 0
call kofi NEXT PIECE 62kg NEXT PIECE ' coc' NEXT  # DONE
call office 'GET a.jpg'                           # OK 10, 62kg cocoa
```

Piece 0 moves from Ama to Kofi, because only Ama has piece 2. test/client.py is a whole client.

## Choosing an aim

An upload starts with the aim `pieces`, which brings in as many pieces as the allowances can pay for. That serves better when the phones can cover everything, or soon will: if more clerks or more allowance are on the way, no room sits idle meanwhile, and a phone that calls just once gives all that it can.

`whole` serves better when the allowances won't stretch, or the office needs certain receipts first. It only asks for pieces of records that can be finished, even if that leaves allowance unspent. In one trial, 30 clerks could spare half the bytes of 600 photographs, and `pieces` finished 268 where `whole` finished 397. It counts on phones that are away, so a record can still be left unfinished if one of them never returns. `OUTLOOK` shows what it would choose, before the office decides.

A piece is *needed* if it's missing and isn't on its way. Under `whole`, the unfinished records are taken in order: the named ones as given, then those with the fewest needed pieces, with a tie going to the one described first. A record is *chosen* if the phones that have tokens can cover its needed pieces together with those of every record chosen before it. Otherwise it's passed over. The plan has just the chosen records' needed pieces, and a phone sends those of the named records first.

When the present phones can't take on all of those pieces, they take the named records' first, in the office's order, and hand the others on to phones that are away. That goes piece by piece, and is worked out afresh when a phone comes or goes or the names change. The plan still covers every chosen record, so a named piece waits if its present holders need their room for pieces that nobody else can bring.

An upload that was begun before there were aims opens with the aim `pieces`. An earlier release may refuse the folder after that, so keep a copy if you might go back.

## The protocol

A request is a line of words, and gets one reply. After `HELLO`, empty lines are skipped. `pieces` are numbers and runs, as in `0-11 40`.

| Request | Reply | Meaning |
|-|-|-|
| `HELLO token` | `OK name piece-size` | The first line. It replaces the phone's earlier connection. |
| `RECORD name size digest…` | `OK pieces` | Describes a record by each piece's SHA-256 in hex, and gets its pieces' numbers, which never change. |
| `HAVE pieces` | `OK` | Adds to what the phone holds. One long line costs the server less than many short ones. |
| `LACK pieces` | `OK` | Takes away from it. If the phone was just asked for one of them, that ends the attempt at no cost. |
| `SPARE bytes` | `OK remaining` | Sets the total for the whole upload, **including what's already spent**. It starts at 0. |
| `NEXT` | `SEND piece record offset size` | Asks for work. A `SEND` costs one piece of the allowance. |
| | `AGAIN` | There was none. This comes when that changes, or after 30 seconds. Send `NEXT` again, or leave. |
| | `DONE` | No piece is missing. Clerks should still keep their copies until the office has fetched the records, since a piece that the server's disk damages isn't asked for again. |
| `PIECE`, and then `size` bytes | `OK remaining` or `DAMAGED remaining` | Answers a `SEND`. After `OK`, the piece is on disk. |
| `STATUS` | `OK received=2 sending=1 …` | Counts the pieces. Under `whole`, it ends with `deferred=n`. |
| `MISSING [from-piece]` | `OK n`, and n lines of `pieces record standing phone…` | Explains the missing pieces. |
| `LIST [after-name]` | `OK n`, and n lines of `record size pieces-missing` | Lists the records. |
| `AIM pieces`, `AIM whole [name…]` | `OK` | Lets the office set the aim, and replaces any earlier names. It's kept through a restart. |
| `AIM` | `OK pieces` or `OK whole name…` | Shows the aim. |
| `OUTLOOK [after-name]` | `OK n`, and n lines of `record pieces-missing verdict` | Lists the unfinished records. The verdict is `chosen`, or `unheld` if nobody offers one of its needed pieces, or else `short`. Under `pieces`, it's what a bare `AIM whole` would give. |
| `GET name` | `OK size`, the bytes and a newline | Gives the office an assembled record. |
| `BYE` | `OK` | Closes the connection. |

After `DAMAGED`, a phone isn't asked for that piece until it offers it again, even if it's the only holder. So it checks its copy against the piece's digest, and sends `HAVE` if the copy is good.

| Standing | Why the piece is missing | The phones named |
|-|-|-|
| `sending` | It's on its way. | Its sender |
| `planned` | It's in the share of a phone that's asking for work. | That phone |
| `away` | It's in the share of a phone that isn't, and no phone that's here has room to spare for it. | That phone |
| `short` | Under `pieces`, its holders have spent their allowances, or need the rest for other pieces. | Its holders |
| `deferred` | Under `whole`, its record is passed over. | Its holders |
| `damaged` | Nobody offers it now, and a copy came damaged. | Those that sent one |
| `unheld` | Nobody offers it. | |

If any holder of a `short` piece makes room for one piece more, the plan covers one more, though perhaps another that's `short`. It's enough for them to `SPARE` one piece more than their limit, or than what they've spent if that's higher.

A rejection is `ERR word`, and src/rejection.stet explains each word. The connection closes after `bad`, `token`, `busy`, `replaced`, `unasked` or `down`, unless a shutdown turned a report away while a piece is still owed. After `down` or no reply, the request may or may not have taken effect, so connect again and carry on.

An upload has at most 100,000 pieces of up to 256 KiB. A record is at most 16 MiB, and a line 256 KiB, which is about 4,000 digests. A listing stops at 1,000 lines.

## Memory and time

These were measured with 200 phones that each hold most of 100,000 pieces.

One plan takes the server to about 300 MB. Reports are worked out one at a time, so 200 callers of `STATUS`, `MISSING` or `OUTLOOK` took it to 315 MB. With phones uploading too, their plan may be made beside a report's, and it reached 590 MB, or 800 MB with pieces of 256 KiB. **Under `STET_MEMORY=1G`, 200 phones and the office all connect and get their replies.** The limit admits one connection for each 2 MB. A page of `MISSING` that names 200 phones on every line is 2 MB or more, which is held until its caller has read it, so allow for that if many read different pages over slow links.

A plan takes 0.1 to 0.7 seconds, or about two with thousands of records named and half the phones present. The slowest that has been found, with 25,000 records named and very uneven allowances, takes 3.5. A report can cost as much, since it makes a plan unless there's a current one, and just after an `AIM` it may wait for the phones' plan too, which made over 7 seconds. Callers who wait for the same report share it, and different ones take turns.

Each phone that comes or goes, each new `HAVE` and each failed attempt can cause a plan, and other changes wait for it. Phones that arrive together share their plans, so 200 brought in 100,000 one-byte pieces in 13 seconds. A phone that keeps failing waits up to five seconds more for each piece, and another's 500 pieces then took about two seconds. Dozens that fail at scattered times can still keep the server planning.

Spare allowance can slow the end of a large upload, because each phone that finishes early causes a plan, to take over from the others. The last 4,800 pieces under `whole`, with most of the upload passed over, took about 40 seconds. There's no general limit on a phone's pace, so one that keeps sending short `HAVE` lines, `STATUS` or `OUTLOOK` slows the others down.

## What's proved

The numbers are those of the rules in NOTES.md. A *needed* piece is missing and isn't on its way. What's said of "every change" also binds commands that are added later.

The proofs go by what the server has down about who is present and which pieces are on their way. They don't show that it's right about that, or that a plan gets carried out. If it takes a phone to be late, another owner may pay for the same piece, and the allowances may then fall short.

- **What a phone is asked for (1, 2).** It's only asked for a missing piece that the server has it down as holding, and that its owner can still pay for. That's checked on every `NEXT` as well. `HAVE` and `LACK` change just the pieces that they name, and a damaged copy stops counting as held.
- **Charges (2, 3).** Being asked costs exactly one piece, and a damaged piece gets nothing back. A refund is of one piece, and only for a `LACK` of the piece that's still owed, or for a charge that a shutdown overtook, whose `SEND` is then never sent. `SPARE`, signing in and leaving forgive nothing, and no request touches another owner's allowance. The server only asks for a piece after checking that it isn't shutting down, both before the charge and once that's saved. Every change moves what's spent by one piece at most, and never raises it past the limit. That's checked on every save as well.
- **The plan (4).** It gives each phone only needed pieces that it holds and can pay for. It gives no piece to two phones, and nothing to a phone that has no token. If the phones that have tokens can cover all the needed pieces, the plan covers them all. No rearranging would fit in another piece without dropping one, either in the whole plan or in the present phones' shares. Under `whole`, only the chosen records' pieces count for that.
- **Making a plan.** The flow calculation always finishes, without a panic. Choosing the records and moving the urgent pieces always finish too. A present phone with room starts with about half as many pieces, at the least, as any present phone that it could relieve. The other rules about a plan hold for as long as it's in use, since every change either keeps them true or discards it.
- **Whole records (9, 10).** Under `whole`, the plan has all of a record's needed pieces or none. It only passes over a record if no plan could cover it together with the chosen records that come before it in the order. A phone is only asked for a piece if the phones, counting those that are away, can cover that record's other needed pieces.
- **Urgent receipts (11).** A receipt is urgent if it's named and chosen. Its piece is only left to a phone that's away if the present phones can't take it on without holding up a piece that's at least as urgent, or leaving any chosen piece uncovered, even an unnamed record's. So they're given all of the first named record if they can send it with the rest still covered. When they can take only part of a record, it isn't always the largest part, or the one that leaves most room for the next.
- **The aim.** An `AIM` that sets the aim is only carried out for a connection whose token was the office's. It's accepted just if each name is a record's and none is repeated, and those names then come first, in the order given. A rejection changes nothing, and a new aim changes no charge, holding or piece, nor who is sending what.
- **Work is handed out (4, 5).** When a phone with a token and room for a piece asks for work, the plan has some for it, unless each piece that it holds has arrived, is on its way, is in another present phone's share, or belongs to a record that's passed over. `NEXT` still turns it away during a shutdown, or while the store can't save. Signing out, signing in again or being found out of time ends a phone's presence, so its work is planned again.
- **Records (6).** A description that fits on a line, with a digest for each piece, is accepted if its name is free and the upload has room. Every change leaves each of a record's pieces either missing or received, with the digest and size that were described. Intact bytes for a missing piece are saved, and damaged ones never are. A record is assembled only when none of it is missing, and then has the size and all the digests that were described. A description or a saved piece is never changed or removed, which is checked on every save as well.
- **Explanations (7).** `MISSING` works out each piece's true record, standing and phones, and leaves no piece out unless the page is full. It never names a phone that has no token as a holder, as having a share or for a damaged copy, and the standings leave that phone out. The holders of a `short` piece, and the present holders of an `away` one, have no room beyond their shares. A `deferred` piece's record can't be finished without dropping a piece of one that comes before it. Each verdict that `OUTLOOK` works out is true.
- **Tokens (8).** Taking a token away or giving it back changes no limit, charge, holding, damaged copy, record or piece.
- **Privacy.** A record is only assembled for a connection whose token was the office's. `STATUS`, `MISSING`, `LIST` and `OUTLOOK` can't read a photograph.

These assume that Stet's store and its check of a token work as they say, and a digest only identifies a piece as well as SHA-256 does. The proofs about pieces and plans start from an empty upload, and nothing checks the saved rows again at startup. If the disk later damages a piece, `LIST` still calls its record whole, `GET` gets `ERR down`, and no phone is asked for it again. So keep a backup too.

## What's only tested

The proofs stop at the connection. These are only tested:

- Reading a request and writing its reply, including the words of a `SEND`, the lines and pages of a listing, the counts in `STATUS`, the reply to a bare `AIM`, and which records `OUTLOOK` lists, with their counts.
- That a reply waits until its change is on disk, and that charges, pieces and the aim survive a crash, a power cut or a full disk.
- That a prompt piece is kept and paid for once (12), even during a shutdown, that a `NEXT` which a shutdown overtakes costs nothing, and that nobody is asked for more while the store can't save one.
- That the phones which the server has down as having tokens are those in `TOKENS`, from each startup on.
- Noticing that a phone has gone, and waking one that's waiting for work.
- Timing a phone, so that it's late after two minutes of its own, and not while it waits for the server or its piece is arriving (12, 13).
- That a phone which keeps failing doesn't hold the others up for long (14), and isn't shut out.
- How much memory reports take, and that a shared one is never older than its request. The compiler does check that every report goes through their line.
- That a phone sends its share with the named records' pieces first and then the rare ones, that a phone which finishes early helps the others, and that room for one piece more brings a `short` piece into the plan.
- That choosing the records and moving the urgent pieces don't panic, and how long they take.
- That no other reply to a phone gives away what a photograph shows. `RECORD` and `PIECE` do tell it whether a guess is right.

The commands are also compared with a model that tries every assignment, through random steps that include restarts, changes to `TOKENS` and to the aim, and pieces on replaced connections.
