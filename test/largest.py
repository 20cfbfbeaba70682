#!/usr/bin/env python3
"""Has the built server plan and report on 100,000 pieces, in the shapes that cost it most."""
import random
import time

from harness import CLERKS, Phone, run, server, server_on
from large_upload import describe_records, large_upload, offer_pieces

LONG_RECORDS = [f"{number}.jpg" for number in range(25)]


def more_than_the_last(who):
    return f"0-{500 * who + 499}"


async def largest_plan():
    """Each of 200 phones holds 500 pieces more than the last, and has room for just 500."""
    async with large_upload(names=LONG_RECORDS, held=more_than_the_last) as (_, _, _, phones):
        assert await phones[0].send(f"RECORD more.jpg 1 {'0' * 64}") == ["ERR", "full"]
        await phones[-1].ok("HAVE" + " 0-99999" * 32_767)  # the longest line
        assert (await phones[-1].status())["away"] == 100_000
        assert (await phones[-1].send("NEXT"))[:2] == ["SEND", "99500"]

        # The longest report has every phone holding every other piece, with nothing to spare.
        for phone in phones:
            await phone.ok("HAVE 0-99999")
            await phone.ok("LACK " + " ".join(map(str, range(1, 2_000, 2))))
            await phone.ok("SPARE 0")
        assert (await phones[0].status())["short"] == 98_999
        assert await phones[0].ok("MISSING") == ["1000"]
        lines = [(await phones[0].reader.readline()).decode().split() for _ in range(1_000)]
        assert lines[-2:] == [["998", "0.jpg", "short", *sorted(CLERKS)], ["999", "0.jpg", "unheld"]]


async def lost_phones():
    """Each of 200 phones holds all 100,000 pieces, and has room for 500. Their tokens go and return."""
    async with large_upload(names=LONG_RECORDS) as (process, data, _, _):
        process.terminate()
        process.wait()
        for clerks, away, short, unheld in [
            (CLERKS[::2], 50_000, 50_000, 0),
            ([], 0, 0, 100_000),
            (CLERKS, 100_000, 0, 0),
        ]:
            with server_on(data, 1, clerks):
                office = await Phone.sign_in("office")
                assert await office.status() == dict(
                    received=0, sending=0, planned=0, away=away, short=short, damaged=0, unheld=unheld
                )
                lines = await office.listing("MISSING")
                assert {name for line in lines for name in line[3:]} == set(clerks)


async def largest_choice():
    """Each of 200 phones holds 500 pieces more than the last, and has room for 259. The office
    names all 5,000 records on the longest line, and about half of them are passed over."""
    names = [f"{n:051}" for n in range(5_000)]
    async with large_upload(names=names, held=more_than_the_last, room=259) as (_, _, office, _):
        for order in [[], names[::-1], random.Random(5).sample(names, 5_000)]:
            await office.ok(" ".join(["AIM whole", *order]).ljust(256 << 10))
            assert await office.ok("AIM") == ["whole", *order]
            started = time.monotonic()
            outlook = await office.listing("OUTLOOK")
            assert time.monotonic() - started < 5
            while page := await office.listing(f"OUTLOOK {outlook[-1][0]}"):
                outlook += page

            # Records from the nth group of 25 on can only come from the phones from the nth on.
            room, chosen = [259 * (200 - who) for who in range(200)], set()
            for name in order or names:
                groups = int(name) // 25 + 1
                if min(room[:groups]) >= 20:
                    room[:groups] = [left - 20 for left in room[:groups]]
                    chosen.add(name)
            expected = [[name, "20", "chosen" if name in chosen else "short"] for name in names]
            assert outlook == expected
            counts = await office.status()
            assert counts["away"] == 20 * len(chosen)
            assert counts["deferred"] == 100_000 - 20 * len(chosen)


async def largest_urgency():
    """Each of 200 phones holds all 100,000 pieces and has room for 500, and half of them are
    present. The office names thousands of records, and those phones take the first 2,500."""
    names = [f"{n}.jpg" for n in range(4_995)]
    with server(1):
        office = await Phone.sign_in("office")
        phones = [await Phone.sign_in(name) for name in CLERKS]

        # They arrive while a plan is still cheap, and each sends one piece.
        await office.describe("first.jpg", bytes(100))
        for piece, phone in enumerate(phones[::2]):
            await phone.ok(f"HAVE {piece}")
            await phone.ok("SPARE 501")
            assert (await phone.send("NEXT"))[:2] == ["SEND", str(piece)]
            await phone.ok("PIECE", bytes(1))
        await describe_records(office, names, pieces_each=20)
        await offer_pieces(phones[1::2])
        await offer_pieces(phones[::2], room=501)

        for order in [names[::-1], random.Random(7).sample(names, 3_000)]:
            await office.ok(" ".join(["AIM whole", *order]))
            started = time.monotonic()
            counts = await office.status()
            assert time.monotonic() - started < 10  # It may wait for the background's plan too.
            assert (counts["planned"], counts["away"]) == (50_000, 49_900)
            first = set(order[:2_500])
            for piece in range(0, 100_000, 24_750):
                for _, name, standing, _ in await office.listing(f"MISSING {piece}"):
                    assert standing == ("planned" if name in first else "away")
        assert (await phones[0].send("NEXT"))[2] in first
        assert {verdict for _, _, verdict in await office.listing("OUTLOOK")} == {"chosen"}


if __name__ == "__main__":
    run([largest_plan, lost_phones, largest_choice, largest_urgency])
