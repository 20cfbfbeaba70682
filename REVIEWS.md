# Reviews

## 2027-01-08, at e438f5e

Two bugs, both at the largest size. Everything here was seen on the built server, on a machine with four cores.

### Tried
- 26,000 random steps over real sockets, with aims, damage, replaced connections, kills and changes to `TOKENS`. After each, `MISSING`, `STATUS`, `OUTLOOK`, `LIST` and `GET` agreed with a model written for this review, which also checked rule 11.
- Strangers, malformed lines, the edges of names and numbers, paging, photographs that look like commands, and the same photograph twice.
- A second server on one folder, a folder reached through a link, and each saved file cut short, changed or removed. No wrong bytes were served, and nothing was lost without an error or a line in the log.
- 200 phones sending 100,000 pieces of 16 KiB, through two kills and a shutdown. Every photograph came back intact, and nobody went over an allowance.
- Plans for 100,000 pieces in 18 shapes of holdings, each under six aims. None took over 2.7 seconds.

### Bugs

**1. When many phones arrive at once, some that answer promptly are treated as late. Two owners pay for one piece, and a photograph that could have arrived never does.**

- Input: `--piece-size 1`, and 5,000 records of 20 pieces. Each of 200 phones sends `SPARE 500`, and phone `i` has record `r` unless `(r + i) % 10 == 0`. The office names all 5,000 in `AIM whole`, in a shuffled order, and `STATUS` gives `away=100000`. Then all 200 send `NEXT` at once, and each answers every `SEND` straight away with the right bytes.
- Right: each piece is asked for once, and all 100,000 arrive. No phone left or sent a damaged piece, and NOTES.md only ends a connected phone's presence "when two minutes pass without a `NEXT` or an answer to its `SEND`". README.md warns of a wait here, but not of a cost.
- Seen: phone 0 was asked for piece 93240 at 0.6 s, and sent it at once. At 145 s phone 191 was asked for the same piece, and phone 0 got its `OK` at 154 s. Four pieces were paid for twice. The upload stopped at `received=99980 deferred=20`, so one photograph was out of reach.
- It depends on timing. With each phone holding a random nine tenths of the records, one run paid for three pieces twice and stalled, and another finished. In the runs that failed, the longest wait for an `OK` was over 150 s.

**2. Phones that ask for `STATUS` together take the server to over ten times the memory that README.md says it needs.**

- Input: `--piece-size 1`, and 5,000 records of 20 pieces. Each of 200 phones sends `HAVE 0-99999` and `SPARE 500`, and none has sent `NEXT`. Then each sends one `STATUS`, all at once.
- Right: "about 300 MB", which README.md gives for just this size, and which an owner would choose a machine by. Nothing changes between the requests, so the 200 replies are the same.
- Seen: the replies were right, but memory peaked at 3.4 GB in one run and 4.2 GB in another, and the last reply took about a minute. Four callers took it to 770 MB, and twelve to 1.3 GB. With phones present, the office's one `STATUS` just after an `AIM` took it to 590 MB.

### For the owner to decide
README.md or NOTES.md allows each of these, but it could hurt a user. The records a.jpg, b.jpg and c.jpg are those of the tests, with pieces 0-2, 3-4 and 5-6, of 4 bytes each.

- **Should an unnamed receipt hold up an urgent one?** Ama has 3-6 and Kofi has 5-6, each with `SPARE 8`, under `AIM whole c.jpg`. Ama calls, and her whole allowance goes to b.jpg, which nobody named. c.jpg waits for Kofi, who may never call.
- **Should the plan trade pieces within a record, so that another urgent one arrives?** x.jpg is 0-1, y.jpg is 2 and z.jpg is 3, under `AIM whole x.jpg y.jpg`. Ama has 0 and 2, Kofi 1 and 3, Yaw 2 and 3, and Esi 0 and 1. Each has room for one piece, and Ama and Kofi are present. They're given 0 and 3, which finishes neither urgent receipt. Giving them 2 and 1 would finish y.jpg, and bring as much of x.jpg.
- **Should a piece be late while its bytes are still coming?** Ama sent 16 KiB steadily over 135 s. At 126 s `MISSING` called her record `deferred`. Kofi was then asked for the same piece, and both paid.
- **Should the office be able to take back a description?** After Ama described d.jpg wrongly, Kofi's true description got `ERR conflict`, and her pieces stay missing, so nobody can get `DONE`. Once 100,000 pieces are described, by anyone, a new record gets `ERR full`.
- **Should a piece that the disk damages be asked for again?** With one bit changed in the store, `GET` got `ERR down`, while `STATUS` counted every piece as received and the phone that held it was told `DONE`. Its clerk might then delete the only good copy.
- **Should small pieces limit a photograph's size?** README.md advises a smaller piece size for slow links. At `--piece-size 1024`, describing a 5 MB photograph gets `ERR bad`, since its line is too long, and the size can't change once there's a record.
- **Should a phone's pace be limited?** At the largest size, with no phone present, one phone's 60 `STATUS` lines kept the server busy for 17 s.
