#!/usr/bin/env python3
"""Runs the built server on real sockets, with many phones at once and at its largest sizes."""
import asyncio
import os
import random
import tempfile
import time

from harness import CLERKS, Phone, check_assembled, run, server, server_on


async def damage_first_piece(phone):
    if (piece := await phone.ask()) is not None:
        await phone.deliver(bytes([piece[0] ^ 1]) + piece[1:], "DAMAGED")
    await phone.upload()


async def vanish_in_first_piece(phone):
    if (piece := await phone.ask()) is not None:
        phone.writer.write(b"PIECE\n" + piece[:-1])
    phone.writer.close()


async def leave_when_spent(phone):
    while phone.remaining >= phone.piece_size and (piece := await phone.ask()) is not None:
        await phone.deliver(piece)
    phone.writer.close()


async def district(photo_count=300):
    """Each photograph is on three neighbors' phones, of which one vanishes and one damages a piece."""
    rng = random.Random(1)
    photos = {f"{n}.jpg": rng.randbytes(rng.randrange(1, 300_000)) for n in range(photo_count)}
    with server(16 << 10):
        phones = [await Phone.sign_in(name) for name in CLERKS[:60]]
        for who, phone in enumerate(phones):
            held = {name: photos[name] for n, name in enumerate(photos) if (n - who) % 60 < 3}
            await phone.offer(held, sum(len(photo) + (16 << 10) for photo in held.values()))
        habits = [Phone.upload, damage_first_piece, vanish_in_first_piece]
        await asyncio.gather(*(habits[who % 3](phone) for who, phone in enumerate(phones)))
        await check_assembled(photos)


async def largest_record():
    photos = {"large.jpg": random.Random(2).randbytes(16 << 20)}
    with server(256 << 10):
        phone = await Phone.sign_in(CLERKS[0])
        await phone.offer(photos, 16 << 20)
        await phone.upload()
        await check_assembled(photos)


async def is_down():
    """Whether a phone that asks for work is told so. This one holds nothing, and doesn't wait."""
    phone = await Phone.sign_in(CLERKS[-1])
    phone.writer.write(b"NEXT\n")
    phone.writer.write_eof()
    reply = await phone.reader.read()
    phone.writer.close()
    return reply == b"ERR down\n"


async def lost_folder():
    """The folder of pieces goes missing for a while. The store can still save a charge meanwhile."""
    rng = random.Random(3)
    photos = {f"{n}.jpg": rng.randbytes(16 << 20) for n in range(3)}
    may_ask = asyncio.Event()
    may_ask.set()

    async def upload_while_allowed(phone):
        while (piece := await phone.ask()) is not None:
            await phone.deliver(piece)
            await may_ask.wait()

    with server(256 << 10) as data:
        phone = await Phone.sign_in(CLERKS[0])
        await phone.offer(photos, 48 << 20)
        os.rename(f"{data}/store", f"{data}/elsewhere")
        upload = asyncio.create_task(upload_while_allowed(phone))

        # The store only notices once it has enough pieces to write a file.
        while not upload.done() and not await is_down():
            await asyncio.sleep(0.1)
        assert not upload.done(), upload.exception()

        may_ask.clear()
        os.rename(f"{data}/elsewhere", f"{data}/store")
        while await is_down():
            await asyncio.sleep(0.1)
        may_ask.set()
        await upload
        await check_assembled(photos)


async def largest_plan():
    """Each of 200 phones holds 500 pieces more than the last, and has room for just 500."""
    with server(1):
        phones = [await Phone.sign_in(name) for name in CLERKS]
        for n in range(25):
            await phones[0].describe(f"{n}.jpg", bytes(4_000))
        assert await phones[0].send(f"RECORD more.jpg 1 {'0' * 64}") == ["ERR", "full"]
        for who, phone in enumerate(phones):
            await phone.ok(f"HAVE 0-{500 * who + 499}")
            await phone.ok("SPARE 500")
        await phones[-1].ok("HAVE" + " 0-99999" * 32_767)  # the longest line
        assert "away=100000" in await phones[-1].ok("STATUS")
        assert (await phones[-1].send("NEXT"))[:2] == ["SEND", "99500"]

        # The longest report has every phone holding every other piece, with nothing to spare.
        for phone in phones:
            await phone.ok("HAVE 0-99999")
            await phone.ok("LACK " + " ".join(map(str, range(1, 2_000, 2))))
            await phone.ok("SPARE 0")
        assert "short=98999" in await phones[0].ok("STATUS")
        assert await phones[0].ok("MISSING") == ["1000"]
        lines = [(await phones[0].reader.readline()).decode().split() for _ in range(1_000)]
        assert lines[-2:] == [["998", "0.jpg", "short", *sorted(CLERKS)], ["999", "0.jpg", "unheld"]]


async def lost_phones():
    """Each of 200 phones holds all 100,000 pieces, and has room for 500. Their tokens go and return."""
    with tempfile.TemporaryDirectory(dir=".") as data:
        with server_on(data, 1, CLERKS):
            phones = [await Phone.sign_in(name) for name in CLERKS]
            for n in range(25):
                await phones[0].describe(f"{n}.jpg", bytes(4_000))
            for phone in phones:
                await phone.ok("HAVE 0-99999")
                await phone.ok("SPARE 500")

        for clerks, counts in [
            (CLERKS[::2], ["away=50000", "short=50000", "damaged=0", "unheld=0"]),
            ([], ["away=0", "short=0", "damaged=0", "unheld=100000"]),
            (CLERKS, ["away=100000", "short=0", "damaged=0", "unheld=0"]),
        ]:
            with server_on(data, 1, clerks):
                office = await Phone.sign_in("office")
                assert (await office.ok("STATUS"))[3:] == counts
                lines = await office.listing("MISSING")
                assert {name for line in lines for name in line[3:]} == set(clerks)


async def half_enough():
    """30 clerks can spare half the bytes of 600 photographs. Just those that were chosen arrive."""
    rng = random.Random(4)
    photos = {f"{n}.jpg": rng.randbytes(rng.randrange(1, 1_000)) for n in range(600)}
    with server(100):
        office = await Phone.sign_in("office")
        phones = [await Phone.sign_in(name) for name in CLERKS[:30]]
        limit = sum(map(len, photos.values())) // 60
        for who, phone in enumerate(phones):
            held = {name: photos[name] for n, name in enumerate(photos) if (n - who) % 30 < 3}
            await phone.offer(held, limit)
        before = await office.listing("OUTLOOK")
        await office.ok("AIM whole")

        uploads = [asyncio.create_task(phone.upload()) for phone in phones]
        while (await office.ok("STATUS"))[1:4] != ["sending=0", "planned=0", "away=0"]:
            assert not any(upload.done() for upload in uploads)
            await asyncio.sleep(0.1)
        for upload in uploads:
            upload.cancel()

        chosen = {name: int(missing) for name, missing, verdict in before if verdict == "chosen"}
        assert len(chosen) > 370
        assert await office.listing("OUTLOOK") == [line for line in before if line[0] not in chosen]
        assert sum(limit - phone.remaining for phone in phones) == 100 * sum(chosen.values())
        await check_assembled({name: photos[name] for name in chosen})


async def largest_choice():
    """Each of 200 phones holds 500 pieces more than the last, and has room for 259. The office
    names all 5,000 records on the longest line, and about half of them are passed over."""
    names = [f"{n:051}" for n in range(5_000)]
    with server(1):
        office = await Phone.sign_in("office")
        for name in names:
            await office.describe(name, bytes(20))
        for who, clerk in enumerate(CLERKS):
            phone = await Phone.sign_in(clerk)
            await phone.ok(f"HAVE 0-{500 * who + 499}")
            await phone.ok("SPARE 259")

        for order in [[], names[::-1], random.Random(5).sample(names, 5_000)]:
            await office.ok(" ".join(["AIM whole", *order]).ljust(256 << 10))
            assert await office.ok("AIM") == ["whole", *order]
            started = time.monotonic()
            outlook = await office.listing("OUTLOOK")
            assert time.monotonic() - started < 5
            while page := await office.listing(f"OUTLOOK {outlook[-1][0]}"):
                outlook += page

            # Records from the nth group of 25 on can only come from the phones from the nth on.
            room, chosen = [259 * (200 - who) for who in range(200)], set()
            for name in order or names:
                groups = int(name) // 25 + 1
                if min(room[:groups]) >= 20:
                    room[:groups] = [left - 20 for left in room[:groups]]
                    chosen.add(name)
            expected = [[name, "20", "chosen" if name in chosen else "short"] for name in names]
            assert outlook == expected
            counts = await office.ok("STATUS")
            assert counts[3] == f"away={20 * len(chosen)}"
            assert counts[-1] == f"deferred={100_000 - 20 * len(chosen)}"


async def urgent_receipts():
    """The office names 20 of 600 photographs, and 10 of the 30 clerks call, one after another.
    Between them they hold every photograph, but can pay for less than half."""
    rng = random.Random(6)
    photos = {f"{n}.jpg": rng.randbytes(rng.randrange(1, 1_000)) for n in range(600)}
    urgent = rng.sample(list(photos), 20)
    with server(100):
        office = await Phone.sign_in("office")
        phones = [await Phone.sign_in(name) for name in CLERKS[:30]]
        for who, phone in enumerate(phones):
            held = {name: photos[name] for n, name in enumerate(photos) if (n - who) % 30 < 3}
            await phone.offer(held, sum(map(len, photos.values())) // 25)
        await office.ok(" ".join(["AIM whole", *urgent]))

        for phone in phones[::3]:
            await leave_when_spent(phone)
        await check_assembled({name: photos[name] for name in urgent})
        assert (await office.ok("STATUS"))[-1] == "deferred=0"


async def largest_urgency():
    """Each of 200 phones holds all 100,000 pieces and has room for 500, and half of them are
    present. The office names thousands of records, and those phones take the first 2,500."""
    names = [f"{n}.jpg" for n in range(4_995)]
    with server(1):
        office = await Phone.sign_in("office")
        phones = [await Phone.sign_in(name) for name in CLERKS]

        # They arrive while a plan is still cheap, and each sends one piece.
        await office.describe("first.jpg", bytes(100))
        for piece, phone in enumerate(phones[::2]):
            await phone.ok(f"HAVE {piece}")
            await phone.ok("SPARE 501")
            assert (await phone.send("NEXT"))[:2] == ["SEND", str(piece)]
            await phone.ok("PIECE", bytes(1))
        for name in names:
            await office.describe(name, bytes(20))
        for phone in phones[1::2]:
            await phone.ok("SPARE 500")
        for phone in phones:
            await phone.ok("HAVE 0-99999")

        for order in [names[::-1], random.Random(7).sample(names, 3_000)]:
            await office.ok(" ".join(["AIM whole", *order]))
            started = time.monotonic()
            counts = await office.ok("STATUS")
            assert time.monotonic() - started < 10  # It may wait for the background's plan too.
            assert counts[2:4] == ["planned=50000", "away=49900"]
            first = set(order[:2_500])
            for piece in range(0, 100_000, 24_750):
                for _, name, standing, _ in await office.listing(f"MISSING {piece}"):
                    assert standing == ("planned" if name in first else "away")
        assert (await phones[0].send("NEXT"))[2] in first
        assert {verdict for _, _, verdict in await office.listing("OUTLOOK")} == {"chosen"}


if __name__ == "__main__":
    run([district, largest_record, lost_folder, largest_plan, lost_phones])
    run([half_enough, largest_choice, urgent_receipts, largest_urgency])
