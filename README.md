# Sharing Out the Upload

A TCP server that collects a district's receipt photographs from the clerks' phones. Each phone says which pieces it holds and how many bytes its owner can spare. The server shares the pieces out by a maximum flow, plans again when a phone comes, goes or sends a damaged piece, assembles the records, and explains what's still out of reach.

## Running it

    stet build
    TOKENS=office:office-secret-0123456,ama:ama-secret-0123456,kofi:kofi-secret-0123456 \
      tmp/main --listen 127.0.0.1:7070 --piece-size 4

`TOKENS` has a name and a token for each phone, and for `office`, which alone may read the records. Use random tokens, and put a TLS proxy or a VPN in front, since nothing is encrypted. `--data` is the folder that holds one upload (`data` by default). `--piece-size` is 16384 by default, and can't change once there's a record.

Here, in bash, Ama holds all three pieces of a tiny record but can spare only one, and Kofi holds the first two:

```bash
call() { (exec 3<>/dev/tcp/127.0.0.1/7070; printf '%s\n' "HELLO $1-secret-0123456" "${@:2}" BYE >&3; cat <&3); }
digest() { printf %s "$1" | sha256sum | cut -c1-64; }
record="RECORD a.jpg 10 $(digest 62kg) $(digest ' coc') $(digest oa)"

call ama "$record" 'HAVE 0-2' 'SPARE 4' MISSING   # 0 a.jpg away ama, 1-2 a.jpg short ama
call kofi "$record" 'HAVE 0-1' 'SPARE 8' MISSING  # 0-1 a.jpg away kofi, 2 a.jpg away ama
call ama NEXT PIECE oa                            # SEND 2 a.jpg 8 2, OK 0
call kofi NEXT PIECE 62kg NEXT PIECE ' coc' NEXT  # DONE
call office 'GET a.jpg'                           # OK 10, 62kg cocoa
```

Piece 0 moves from Ama to Kofi, because only Ama has piece 2. `Phone` in test/district.py is a whole client.

## The protocol

A request is a line of words, and gets one reply. Blank lines are skipped. `pieces` are numbers and runs, as in `0-11 40`.

| Request | Reply | Meaning |
|-|-|-|
| `HELLO token` | `OK name piece-size` | The first line. It replaces the phone's earlier connection. |
| `RECORD name size digest…` | `OK pieces` | Describes a record by each piece's SHA-256 in hex, and gets its pieces' numbers, which never change. |
| `HAVE pieces` | `OK` | Adds to what the phone holds. One long line costs the server less than many short ones. |
| `LACK pieces` | `OK` | Takes away from it. If the phone was just asked for one of them, that ends the attempt at no cost. |
| `SPARE bytes` | `OK remaining` | Sets the total for the whole upload, **including what's already spent**. It starts at 0. |
| `NEXT` | `SEND piece record offset size` | Asks for work. A `SEND` costs one piece of the allowance. |
| | `AGAIN` | There was none. This comes when that changes, or after 30 seconds. Send `NEXT` again, or leave. |
| | `DONE` | No piece is missing. |
| `PIECE`, and then `size` bytes | `OK remaining` or `DAMAGED remaining` | Answers a `SEND`. After `OK`, the piece is on disk. |
| `STATUS` | `OK received=2 sending=1 …` | Counts the pieces. |
| `MISSING [from-piece]` | `OK n`, and n lines of `pieces record standing phone…` | Explains the missing pieces. |
| `LIST [after-name]` | `OK n`, and n lines of `record size pieces-missing` | Lists the records. |
| `GET name` | `OK size`, the bytes and a newline | Gives the office an assembled record. |
| `BYE` | `OK` | Closes the connection. |

| Standing | Why the piece is missing | The phones named |
|-|-|-|
| `sending` | It's on its way. | Its sender |
| `planned` | It's in the share of a phone that's asking for work. | That phone |
| `away` | It's in the share of a phone that isn't, and no phone that's here can take it on. | That phone |
| `short` | Its holders have spent their allowances, or need the rest for other pieces. | Its holders |
| `damaged` | Nobody offers it now, and a copy came damaged. | Those that sent one |
| `unheld` | Nobody offers it. | |

If any holder of a `short` piece makes room for one piece more, the plan covers one more, though perhaps another that's `short`. It's enough for them to `SPARE` one piece more than their limit, or than what they've spent if that's higher.

A rejection is `ERR word`, and src/rejection.stet explains each word. The connection closes after `bad`, `token`, `busy`, `replaced`, `unasked` or `down`. After `down` or no reply, the request may or may not have taken effect, so connect again and carry on.

An upload has at most 100,000 pieces of up to 256 KiB. A record is at most 16 MiB, and a line 256 KiB, which is about 4,000 digests. A listing stops at 1,000 lines. With 200 phones that each hold most of 100,000 pieces, the server needs about 300 MB, and each new plan holds other requests up for as much as a second or so.

## What's proved

- **The planner,** for any holdings and allowances that it's given, never assigns a phone a piece that it lacks or more than it has room for. If some assignment covers all the pieces, so does the plan. No assignment covers more, or gives more to the phones that are present.
- **Charges.** Starting an attempt costs its owner exactly one piece, and a damaged piece gets nothing back. No saved change raises what an owner has spent past their limit.
- **Records.** A piece is called intact exactly when it matches the digest that was asked for. A record's description and its saved pieces are never changed or removed.

These assume that Stet's store works as it says. That a phone holds the piece and can pay for it is also checked on every `NEXT`, in case the plan is out of date.

The rest is only tested: that the planner finishes, that it's given the right facts and is run again whenever they change, the explanations, refunds, noticing that a phone has gone, assembling a record, sign-in, the protocol, and surviving crashes and a full disk. The plan and the explanations are compared with a model that tries every assignment.
