# Reviews

## 2027-01-08, at e438f5e

Two bugs, both at the largest size. Everything here was seen on the built server, on a machine with four cores.

### Tried
- 26,000 random steps over real sockets, with aims, damage, replaced connections, kills and changes to `TOKENS`. After each, `MISSING`, `STATUS`, `OUTLOOK`, `LIST` and `GET` agreed with a model written for this review, which also checked rule 11.
- Strangers, malformed lines, the edges of names and numbers, paging, photographs that look like commands, and the same photograph twice.
- A second server on one folder, a folder reached through a link, and each saved file cut short, changed or removed. No wrong bytes were served, and nothing was lost without an error or a line in the log.
- 200 phones sending 100,000 pieces of 16 KiB, through two kills and a shutdown. Every photograph came back intact, and nobody went over an allowance.
- Plans for 100,000 pieces in 18 shapes of holdings, each under six aims. None took over 2.7 seconds.

### Bugs

**1. When many phones arrive at once, some that answer promptly are treated as late. Two owners pay for one piece, and a photograph that could have arrived never does.**

- Input: `--piece-size 1`, and 5,000 records of 20 pieces. Each of 200 phones sends `SPARE 500`, and phone `i` has record `r` unless `(r + i) % 10 == 0`. The office names all 5,000 in `AIM whole`, in a shuffled order, and `STATUS` gives `away=100000`. Then all 200 send `NEXT` at once, and each answers every `SEND` straight away with the right bytes.
- Right: each piece is asked for once, and all 100,000 arrive. No phone left or sent a damaged piece, and NOTES.md only ends a connected phone's presence "when two minutes pass without a `NEXT` or an answer to its `SEND`". README.md warns of a wait here, but not of a cost.
- Seen: phone 0 was asked for piece 93240 at 0.6 s, and sent it at once. At 145 s phone 191 was asked for the same piece, and phone 0 got its `OK` at 154 s. Four pieces were paid for twice. The upload stopped at `received=99980 deferred=20`, so one photograph was out of reach.
- It depends on timing. With each phone holding a random nine tenths of the records, one run paid for three pieces twice and stalled, and another finished. In the runs that failed, the longest wait for an `OK` was over 150 s.

**2. Phones that ask for `STATUS` together take the server to over ten times the memory that README.md says it needs.**

- Input: `--piece-size 1`, and 5,000 records of 20 pieces. Each of 200 phones sends `HAVE 0-99999` and `SPARE 500`, and none has sent `NEXT`. Then each sends one `STATUS`, all at once.
- Right: "about 300 MB", which README.md gives for just this size, and which an owner would choose a machine by. Nothing changes between the requests, so the 200 replies are the same.
- Seen: the replies were right, but memory peaked at 3.4 GB in one run and 4.2 GB in another, and the last reply took about a minute. Four callers took it to 770 MB, and twelve to 1.3 GB. With phones present, the office's one `STATUS` just after an `AIM` took it to 590 MB.

### For the owner to decide
README.md or NOTES.md allows each of these, but it could hurt a user. The records a.jpg, b.jpg and c.jpg are those of the tests, with pieces 0-2, 3-4 and 5-6, of 4 bytes each.

- **Should an unnamed receipt hold up an urgent one?** Ama has 3-6 and Kofi has 5-6, each with `SPARE 8`, under `AIM whole c.jpg`. Ama calls, and her whole allowance goes to b.jpg, which nobody named. c.jpg waits for Kofi, who may never call.
- **Should the plan trade pieces within a record, so that another urgent one arrives?** x.jpg is 0-1, y.jpg is 2 and z.jpg is 3, under `AIM whole x.jpg y.jpg`. Ama has 0 and 2, Kofi 1 and 3, Yaw 2 and 3, and Esi 0 and 1. Each has room for one piece, and Ama and Kofi are present. They're given 0 and 3, which finishes neither urgent receipt. Giving them 2 and 1 would finish y.jpg, and bring as much of x.jpg.
- **Should a piece be late while its bytes are still coming?** Ama sent 16 KiB steadily over 135 s. At 126 s `MISSING` called her record `deferred`. Kofi was then asked for the same piece, and both paid.
- **Should the office be able to take back a description?** After Ama described d.jpg wrongly, Kofi's true description got `ERR conflict`, and her pieces stay missing, so nobody can get `DONE`. Once 100,000 pieces are described, by anyone, a new record gets `ERR full`.
- **Should a piece that the disk damages be asked for again?** With one bit changed in the store, `GET` got `ERR down`, while `STATUS` counted every piece as received and the phone that held it was told `DONE`. Its clerk might then delete the only good copy.
- **Should small pieces limit a photograph's size?** README.md advises a smaller piece size for slow links. At `--piece-size 1024`, describing a 5 MB photograph gets `ERR bad`, since its line is too long, and the size can't change once there's a record.
- **Should a phone's pace be limited?** At the largest size, with no phone present, one phone's 60 `STATUS` lines kept the server busy for 17 s.

## 2027-01-08, a second review, at aba1d03

Two more bugs, both in large uploads. The code hasn't changed since the review above, so its bugs and questions are still open. Everything here was seen on the built server, on a machine with four cores.

### Tried
- The largest upload in bytes, 100,000 pieces of 256 KiB, from 20 phones. After a kill, every photograph came back intact. Memory stayed under 140 MB.
- An unfinished upload from the release before aims (2064931), after a shutdown and after a kill. It opened with the same reports and charges, and finished. With an aim set, the old release refused the folder and left it unharmed.
- The folder moved, replaced by a copy or deleted while in use. Each got `ERR down`, and the copy had every confirmed piece. Writes that failed for 15 s, under a limit on file size, cost eight busy phones nothing.
- Requests sent without waiting for replies, CRLF, a half-closed connection, pieces made of line endings, and `LACK`, `SPARE` or `BYE` while a piece is owed. A share of 3,000 pieces came in the right order, named and then rarest.
- Shutdowns while busy, a faulty phone among good ones, and the end of an upload with allowance left over.
- Up to 3,000 phones, limits on memory, and plans for 100,000 pieces with uneven allowances. The slowest plans are below.

### Bugs

**1. A shutdown while phones are arriving goes on charging them, and then throws away the pieces that they send. Photographs that were within reach no longer are.**

- Input: the default piece size, and 5,000 records of 20 pieces. Each of 200 phones sends `HAVE 0-99999` and `SPARE 8192000`, which is 500 pieces. Twenty of them send their first `NEXT` together, and answer any `SEND` at once with the right bytes. Half a second later, the server gets SIGTERM. Once it has stopped, start it again and ask for `STATUS`.
- Right: every piece that was paid for and promptly sent is kept, so `short=0`. NOTES.md says "Once a shutdown begins, `NEXT` gets `AGAIN` at no cost. The pieces that have been asked for get about three seconds to arrive." README.md says "That a paid-for piece is waited for during a shutdown".
- Seen: 12 phones were charged and got a `SEND`, 11 of them after the signal, and the last 3.1 s after it. All 12 sent their pieces, and all got `ERR down`, even the one that had sent its piece before the signal. The server exited with 0, and `STATUS` then gave `received=0 … short=12`.
- It showed in three runs of three, losing 11 or 12 pieces, and also with just 12 phones arriving. With 100 phones arriving for 50,000 pieces, 47 were lost. With 100 for 20,000 pieces, each taking a second to answer, 19 were. Nothing was lost with 8 arriving, or once the 20 were uploading steadily.

**2. One phone whose copies are bad or gone turns another's upload from under a second into minutes.**

- Input: `--piece-size 1`, and 5,000 records of 20 pieces. Each of 200 phones sends `HAVE 0-99999` and `SPARE 500`. Two of them ask for work together. One answers each `SEND` with the right byte. The other answers each with a wrong byte, as a phone with a failing memory card would.
- Right: the good phone's 500 pieces take seconds at most. Alone, they take 0.6 s. The faulty phone only answers what it's asked, and each of its pieces has 199 other holders.
- Seen: they took 174 s in one run and 192 s in another. When the faulty phone answered each `SEND` with a `LACK` of that piece, as one whose photographs were deleted would, they took 153 s. A `LACK` is free, so no allowance puts an end to that. No reply was wrong.
- README.md does say that a damaged piece causes a new plan, and that a plan holds other requests up. But it only warns of a phone that keeps sending `HAVE`, `STATUS` or `OUTLOOK`.

### For the owner to decide
- **Should spare allowance slow the end of an upload?** NOTES.md has a phone that finishes early take over from the others. Under `whole`, 200 present phones had 4,800 pieces left to send, with 90,250 more `deferred`. With just enough allowance, they took under a second. With room for 500 more each, they took 38 s, and one waited 15 s for an `OK`.
- **Is three and a half seconds quick enough for a plan?** The ticket allows "a few seconds", but README.md says "up to about two". Take 25,000 records of 4 pieces, all named, last first. Phone `i`, from 0 to 199, has pieces 0 to `250i` and up to 500 more from `50000 + 250i`, with room for `1.41 × 1.04^i`. `STATUS` took 3.2 to 3.5 s. With much the same holdings and half the phones present, it took over 7 s just after an `AIM`.
- **How much memory should README.md ask for?** It says "about 300 MB" for 200 phones. With `STET_MEMORY=384M`, only 192 callers could connect, and the next got `ERR busy`. With 512M, three callers each asking for `OUTLOOK` again a second after the last had 34 of 78 requests end in a reset connection, with no reply. The phones that were uploading lost nothing.
