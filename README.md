# Sharing Out the Upload

This TCP server collects a district's receipt photographs from the clerks' phones. Clerks swap copies when they meet, so several phones may hold the same photograph. Each phone says which pieces it holds and how many bytes its owner can spare. The server shares the pieces out, plans again when a phone comes, goes or sends a damaged piece, assembles the photographs, and explains what's still out of reach.

## A first upload

Build the server and start it, with a token for the office and for each phone:

```bash
stet build
TOKENS=office:office-secret-0123456,ama:ama-secret-0123456,kofi:kofi-secret-0123456 \
  tmp/main --listen 127.0.0.1:7070 --piece-size 4
```

It logs that it has no data or backup yet, and prints `listening on 127.0.0.1:7070`. Then run this in another bash shell. It uploads a ten-byte photograph, or *record*, in three pieces. Ama holds all three but can spare only one, and Kofi holds the first two.

```bash
call() (
  exec 3<>/dev/tcp/127.0.0.1/7070
  printf '%s\n' "HELLO $1-secret-0123456" "${@:2}" BYE >&3
  paste -sd '|' <&3
)
digest() { printf %s "$1" | sha256sum | cut -c1-64; }
record="RECORD a.jpg 10 $(digest 62kg) $(digest ' coc') $(digest oa)"

call ama "$record" 'HAVE 0-2' 'SPARE 4' MISSING
call kofi "$record" 'HAVE 0-1' 'SPARE 8' MISSING
call ama NEXT PIECE oa
call kofi NEXT PIECE 62kg NEXT PIECE ' coc' NEXT
call office 'GET a.jpg'
```

Each call prints the server's lines, joined by bars:

```text
OK ama 4|OK 0-2|OK|OK 4|OK 2|0 a.jpg away ama|1-2 a.jpg short ama|OK
OK kofi 4|OK 0-2|OK|OK 8|OK 2|0-1 a.jpg away kofi|2 a.jpg away ama|OK
OK ama 4|SEND 2 a.jpg 8 2|OK 0|OK
OK kofi 4|SEND 0 a.jpg 0 4|OK 4|SEND 1 a.jpg 4 4|OK 0|DONE|OK
OK office 4|OK 10|62kg cocoa|OK
```

At first the plan gives Ama piece 0. Once Kofi has called, that piece moves to him, because only Ama has piece 2. To start again, stop the server and delete the folder `data`.

## Running a real upload

- `TOKENS` gives each caller a name, of 1 to 100 ASCII characters with no spaces, and a token. Use random tokens, and put a TLS proxy or a VPN in front, since nothing is encrypted.
- `--data` names the folder that holds one upload, which is `data` by default.
- `--piece-size` is 16384 for a new upload by default, and can't change once there's a record. A very slow link needs smaller pieces, because one that takes over ten minutes is cut off and stays paid for.

**Keep copies.** Clerks should keep theirs until the office has fetched the records, and the office should back up the folder, especially if it might go back to an earlier release. If the disk damages a saved piece, `LIST` still calls its record whole, `GET` gets `ERR down`, and no phone is asked for it again.

If a phone is lost, take its name out of `TOKENS` and restart. The plan and the reports then leave it out, so a piece that only it held is `unheld`. Its records and the pieces that it sent stay. If its name comes back, with any token, it carries on with the holdings, damaged copies and allowance that it had.

### Choosing an aim

An upload has the aim `pieces` until the office sets another. That aim brings in as many pieces as the allowances can pay for, and serves best when the phones can cover everything, or soon will.

The aim `whole` serves better when the allowances won't stretch, or the office needs certain receipts first. It only asks for pieces of records that can be finished, counting on phones that are away, even if that leaves allowance unspent. When 30 clerks could spare half the bytes of 600 photographs, `pieces` finished 268 and `whole` finished 397.

A piece is *needed* if it's missing and isn't on its way. `whole` takes the named records in the office's order, and then those with the fewest needed pieces, with a tie going to the one described first. A record is *chosen* if the phones that have tokens can cover its needed pieces together with those of the records already chosen. Otherwise it's passed over.

## The protocol

A request is a line of words that ends with LF or CR LF, and it gets one reply. The first must be `HELLO`, and after that empty lines are skipped. `pieces` are numbers and runs, as in `0-11 40`. test/client.py is a sample client, and NOTES.md has the finer rules, such as the two minutes that a phone has to answer.

| Request | Reply | Meaning |
|-|-|-|
| `HELLO token` | `OK name piece-size` | Signs in, and replaces the phone's earlier connection. |
| `RECORD name size digest…` | `OK pieces` | Describes a record by each piece's SHA-256 in hex, and gets its pieces' numbers, which never change. |
| `HAVE pieces` | `OK` | Adds to what the phone holds. One long line costs the server less than many short ones. |
| `LACK pieces` | `OK` | Takes away from it. If the phone was just asked for one of them, that ends the attempt at no cost. |
| `SPARE bytes` | `OK remaining` | Sets the total for the whole upload, **including what's already spent**. It starts at 0. |
| `NEXT` | `SEND piece record offset size` | Asks for work. A `SEND` costs one piece of the allowance. |
| | `AGAIN` | There was none. This comes when that changes, or after 30 seconds. Send `NEXT` again, or leave. |
| | `DONE` | No piece is missing. |
| `PIECE`, and then `size` bytes | `OK remaining` or `DAMAGED remaining` | Answers a `SEND`. After `OK`, the piece is on disk. |
| `STATUS` | `OK received=2 sending=1 …` | Counts the pieces received, and those in each standing. Under `whole`, it ends with `deferred=n`. |
| `MISSING [from-piece]` | `OK n`, and n lines of `pieces record standing phone…` | Explains the missing pieces. |
| `LIST [after-name]` | `OK n`, and n lines of `record size pieces-missing` | Lists the records. |
| `AIM pieces`, `AIM whole [name…]` | `OK` | Lets the office set the aim, and replaces any earlier names. It's kept through a restart. |
| `AIM` | `OK pieces` or `OK whole name…` | Shows the aim. |
| `OUTLOOK [after-name]` | `OK n`, and n lines of `record pieces-missing verdict` | Lists the unfinished records. The verdict is `chosen`, or `unheld` if nobody offers one of its needed pieces, or else `short`. Under `pieces`, it's what a bare `AIM whole` would give. |
| `GET name` | `OK size`, the bytes and a newline | Gives the office an assembled record. |
| `BYE` | `OK` | Closes the connection. |

After `DAMAGED`, a phone isn't asked for that piece until it offers it again. So it should check its copy against the digest, and send `HAVE` if the copy is good.

| Standing | Why the piece is missing | The phones named |
|-|-|-|
| `sending` | It's on its way. | Its sender |
| `planned` | It's in the share of a phone that's asking for work. | That phone |
| `away` | It's in the share of a phone that isn't, and no phone that's here has room to spare for it. | That phone |
| `short` | Under `pieces`, its holders have spent their allowances, or need the rest for other pieces. | Its holders |
| `deferred` | Under `whole`, its record is passed over. | Its holders |
| `damaged` | Nobody offers it now, and a copy came damaged. | Those that sent one |
| `unheld` | Nobody offers it. | |

If a holder of a `short` piece makes room for one piece more, the plan covers one more, though perhaps another. It's enough to `SPARE` one piece more than their limit, or than what they've spent if that's higher.

### Errors

A rejected request gets `ERR` and one of these words.

| Word | What it means | The connection |
|-|-|-|
| `bad` | The line is too long or isn't a command, or an argument is malformed, repeated or out of range. | Closes |
| `token` | The first line wasn't `HELLO` with a valid token. | Closes |
| `busy` | The server has no room for the connection, or has had too many wrong tokens. | Closes |
| `replaced` | This caller has signed in again on another connection. | Closes |
| `unasked` | `PIECE` came when no piece was owed. | Closes |
| `down` | The server can't save or read its data just now, or a shutdown cut a report short. | Closes, unless it was a shutdown's report and a piece is owed |
| `digests` | The record doesn't have one digest for each piece. | Stays open |
| `conflict` | A different record already has that name. | Stays open |
| `full` | The upload has no room for that many more pieces. | Stays open |
| `unknown` | There's no such piece or record. | Stays open |
| `owed` | `NEXT` came before the last `SEND` was answered. | Stays open |
| `denied` | Only the office may `GET` a record or set the aim. | Stays open |
| `partial` | Some of the record's pieces are still missing. | Stays open |

After `down` or no reply, the request may or may not have taken effect, so connect again and carry on.

### Limits

An upload has at most 100,000 pieces of up to 256 KiB, and a record is at most 16 MiB. A line is at most 256 KiB, or about 4,000 digests, so pieces of 1024 bytes limit a record to about 4 MB. A listing stops at 1,000 lines.

## Memory and time

These were measured with 200 phones that each hold most of 100,000 pieces. **Under `STET_MEMORY=1G`, they and the office all connect and get their replies.** That limit admits one connection for each 2 MB.

| Work | Peak memory |
|-|-|
| One plan | About 300 MB |
| 200 callers of `STATUS`, `MISSING` or `OUTLOOK` | 315 MB |
| The same, while phones upload | 590 MB, or 800 MB with pieces of 256 KiB |

A page of `MISSING` can be 2 MB or more, and is held until it's read, so allow for that on slow links.

| Work | Seconds |
|-|-|
| A plan, or a report that has to make one | 0.1 to 0.7 |
| A plan with thousands of records named, and half the phones present | About 2 |
| The slowest plan found, with 25,000 records named and very uneven allowances | 3.5 |
| A report just after an `AIM`, which may also wait for the phones' plan | Over 7 in the worst case found |
| 200 phones that arrive together, and send 100,000 one-byte pieces | 13 |
| One phone's 500 pieces, beside a phone that keeps failing | About 2 |
| The last 4,800 pieces under `whole`, with allowance to spare and most records passed over | About 40 |

A phone that comes, goes, fails an attempt, finishes early or sends a new `HAVE` can cause a plan, and other changes wait for it. There's no general limit on a phone's pace, so one that keeps sending `HAVE`, `STATUS` or `OUTLOOK` slows the others down, as do dozens that keep failing.

## What's proved

`stet prove` checks these. The numbers are those of the rules in NOTES.md.

- **What a phone is asked for (1, 2).** A phone is only asked for a missing piece that the server has it down as holding, and that its owner can pay for. That's checked on every `NEXT` as well. `HAVE` and `LACK` change just the pieces that they name, and a damaged copy stops counting as held.
- **Charges (2, 3, 8).** Being asked costs exactly one piece, even if it comes damaged. That's only refunded for a `LACK` of the piece that's owed, or when a shutdown stops the `SEND`. No charge takes an owner past their limit, and no request touches another's allowance. Neither `SPARE`, reconnecting nor a change of tokens alters what's spent.
- **The plan (4, 5).** It gives each phone only needed pieces that it holds and can pay for, gives no piece to two phones, and gives nothing to a phone without a token. If the phones that have tokens can cover all the needed pieces, the plan does, and under `pieces` no rearranging would ever fit in one more. It only has no work for a phone with a token and room if each needed piece that it holds is in another present phone's share, or is passed over. Every change either keeps all that true or discards the plan. The flow calculation always finishes, without a panic.
- **Whole and urgent records (9, 10, 11).** Under `whole`, the plan has all of a record's needed pieces or none, and only passes over a record that can't be covered along with the chosen ones before it. An urgent piece is only left to a phone that's away if moving it would hold up one that's at least as urgent, or leave a chosen piece uncovered.
- **Records (6).** Intact bytes for a missing piece are saved, and damaged ones never are. A description or a saved piece is never changed. A record is assembled only when it's complete, and then has the size and digests that were described.
- **Explanations (7).** `MISSING` works out each piece's true standing and phones, and leaves none out unless the page is full. Each verdict that `OUTLOOK` works out is true.
- **The office.** A record is only assembled, and the aim only set, for a connection whose token was the office's. `STATUS`, `MISSING`, `LIST` and `OUTLOOK` can't read a photograph.

The proofs go by what the server has down about who has a token, who is present and which pieces are on their way. They don't show that it's right about that, or that a plan gets carried out. If a phone is taken to be late, another owner may pay for the same piece. They also trust SHA-256, Stet's store and its check of a token, and nothing checks the saved data again at startup.

## What's only tested

`stet test --scripts` checks these, and compares the commands with a model that tries every assignment.

- Requests are parsed and replies are written as above, including the counts and the pages. No reply gives a photograph away, though `RECORD` and `PIECE` confirm a guess.
- A reply waits until its change is on disk, and charges, pieces and the aim survive a crash, a power cut or a full disk.
- A prompt piece is kept and paid for once, even during a shutdown (12), and a phone is only late by its own time (13).
- The server goes by `TOKENS`, notices a phone that has gone, and wakes one that's waiting for work.
- A phone that keeps failing doesn't hold the others up for long (14), and isn't shut out.
- A phone sends its share in the right order, one that finishes early helps the others, and more room brings in a `short` piece.
- A shared report is never older than its request, choosing records and moving urgent pieces don't panic, and the largest uploads stay within bounds on memory and time.
