#!/usr/bin/env python3
"""Has phones upload whole photographs to the built server, and checks what the office gets."""
import asyncio
import os
import random

from harness import CLERKS, Phone, check_assembled, run, server


async def damage_first_piece(phone):
    if (piece := await phone.ask()) is not None:
        await phone.deliver(bytes([piece[0] ^ 1]) + piece[1:], "DAMAGED")
    await phone.upload()


async def vanish_in_first_piece(phone):
    if (piece := await phone.ask()) is not None:
        phone.writer.write(b"PIECE\n" + piece[:-1])
    phone.writer.close()


async def leave_when_spent(phone):
    while phone.remaining >= phone.piece_size and (piece := await phone.ask()) is not None:
        await phone.deliver(piece)
    phone.writer.close()


async def district(photo_count=300):
    """Each photograph is on three neighbors' phones, of which one vanishes and one damages a piece."""
    rng = random.Random(1)
    photos = {f"{n}.jpg": rng.randbytes(rng.randrange(1, 300_000)) for n in range(photo_count)}
    with server(16 << 10):
        phones = [await Phone.sign_in(name) for name in CLERKS[:60]]
        for who, phone in enumerate(phones):
            held = {name: photos[name] for n, name in enumerate(photos) if (n - who) % 60 < 3}
            await phone.offer(held, sum(len(photo) + (16 << 10) for photo in held.values()))
        habits = [Phone.upload, damage_first_piece, vanish_in_first_piece]
        await asyncio.gather(*(habits[who % 3](phone) for who, phone in enumerate(phones)))
        await check_assembled(photos)


async def largest_record():
    photos = {"large.jpg": random.Random(2).randbytes(16 << 20)}
    with server(256 << 10):
        phone = await Phone.sign_in(CLERKS[0])
        await phone.offer(photos, 16 << 20)
        await phone.upload()
        await check_assembled(photos)


async def is_down():
    """Whether a phone that asks for work is told so. This one holds nothing, and doesn't wait."""
    phone = await Phone.sign_in(CLERKS[-1])
    phone.writer.write(b"NEXT\n")
    phone.writer.write_eof()
    reply = await phone.reader.read()
    phone.writer.close()
    return reply == b"ERR down\n"


async def lost_folder():
    """The folder of pieces goes missing for a while. The store can still save a charge meanwhile."""
    rng = random.Random(3)
    photos = {f"{n}.jpg": rng.randbytes(16 << 20) for n in range(3)}
    may_ask = asyncio.Event()
    may_ask.set()

    async def upload_while_allowed(phone):
        while (piece := await phone.ask()) is not None:
            await phone.deliver(piece)
            await may_ask.wait()

    with server(256 << 10) as data:
        phone = await Phone.sign_in(CLERKS[0])
        await phone.offer(photos, 48 << 20)
        os.rename(f"{data}/store", f"{data}/elsewhere")
        upload = asyncio.create_task(upload_while_allowed(phone))

        # The store only notices once it has enough pieces to write a file.
        while not upload.done() and not await is_down():
            await asyncio.sleep(0.1)
        assert not upload.done(), upload.exception()

        may_ask.clear()
        os.rename(f"{data}/elsewhere", f"{data}/store")
        while await is_down():
            await asyncio.sleep(0.1)
        may_ask.set()
        await upload
        await check_assembled(photos)


async def half_enough():
    """30 clerks can spare half the bytes of 600 photographs. Just those that were chosen arrive."""
    rng = random.Random(4)
    photos = {f"{n}.jpg": rng.randbytes(rng.randrange(1, 1_000)) for n in range(600)}
    with server(100):
        office = await Phone.sign_in("office")
        phones = [await Phone.sign_in(name) for name in CLERKS[:30]]
        limit = sum(map(len, photos.values())) // 60
        for who, phone in enumerate(phones):
            held = {name: photos[name] for n, name in enumerate(photos) if (n - who) % 30 < 3}
            await phone.offer(held, limit)
        before = await office.listing("OUTLOOK")
        await office.ok("AIM whole")

        uploads = [asyncio.create_task(phone.upload()) for phone in phones]
        while (counts := await office.status())["sending"] or counts["planned"] or counts["away"]:
            assert not any(upload.done() for upload in uploads)
            await asyncio.sleep(0.1)
        for upload in uploads:
            upload.cancel()

        chosen = {name: int(missing) for name, missing, verdict in before if verdict == "chosen"}
        assert len(chosen) > 370
        assert await office.listing("OUTLOOK") == [line for line in before if line[0] not in chosen]
        assert sum(limit - phone.remaining for phone in phones) == 100 * sum(chosen.values())
        await check_assembled({name: photos[name] for name in chosen})


async def urgent_receipts():
    """The office names 20 of 600 photographs, and 10 of the 30 clerks call, one after another.
    Between them they hold every photograph, but can pay for less than half."""
    rng = random.Random(6)
    photos = {f"{n}.jpg": rng.randbytes(rng.randrange(1, 1_000)) for n in range(600)}
    urgent = rng.sample(list(photos), 20)
    with server(100):
        office = await Phone.sign_in("office")
        phones = [await Phone.sign_in(name) for name in CLERKS[:30]]
        for who, phone in enumerate(phones):
            held = {name: photos[name] for n, name in enumerate(photos) if (n - who) % 30 < 3}
            await phone.offer(held, sum(map(len, photos.values())) // 25)
        await office.ok(" ".join(["AIM whole", *urgent]))

        for phone in phones[::3]:
            await leave_when_spent(phone)
        await check_assembled({name: photos[name] for name in urgent})
        assert (await office.status())["deferred"] == 0


if __name__ == "__main__":
    run([district, largest_record, lost_folder, half_enough, urgent_receipts])
