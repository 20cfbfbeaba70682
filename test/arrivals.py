#!/usr/bin/env python3
"""Brings in the whole of the large upload."""
import asyncio
import random

from harness import Phone, run
from large_upload import RECORDS, large_upload, spend_allowance


def nine_tenths(who):
    return " ".join(f"{20 * n}-{20 * n + 19}" for n in range(5_000) if (n + who) % 10)


async def all_arrive_at_once():
    """The allowances just cover everything, so a piece that's paid for twice leaves one out."""
    async with large_upload(held=nine_tenths) as (_, _, office, phones):
        await office.ok(" ".join(["AIM whole", *random.Random(1).sample(RECORDS, 5_000)]))
        asked = await asyncio.gather(*map(spend_allowance, phones))
        assert sorted(piece for pieces in asked for piece in pieces) == list(range(100_000))
        office = await Phone.sign_in("office")
        counts = "received=100000 sending=0 planned=0 away=0 short=0 damaged=0 unheld=0 deferred=0"
        assert await office.ok("STATUS") == counts.split()


if __name__ == "__main__":
    run([all_arrive_at_once], seconds=240)
