#!/usr/bin/env python3
"""Reads the built server's peak memory, while many callers ask about the large upload."""
import asyncio
import os
import pathlib
import random
import re
from unittest import mock

from harness import run
from large_upload import RECORDS, large_upload, next_piece


def peak_megabytes(process):
    status = pathlib.Path(f"/proc/{process.pid}/status").read_text()
    return int(re.search(r"VmHWM:\s*(\d+) kB", status)[1]) * 1024 // 1_000_000


async def same_report():
    async with large_upload() as (process, _, _, phones):
        counts = "received=0 sending=0 planned=0 away=100000 short=0 damaged=0 unheld=0".split()
        assert await asyncio.gather(*(phone.ok("STATUS") for phone in phones)) == [counts] * 200
        assert (peak := peak_megabytes(process)) < 600, peak
        for request in ["MISSING", "OUTLOOK"]:
            listings = await asyncio.gather(*(phone.listing(request) for phone in phones))
            assert len(listings[0]) == 1_000 and listings == [listings[0]] * 200
            assert (peak := peak_megabytes(process)) < 600, peak


async def any_requests():
    """Under README.md's limit, everyone draws reports while the plan keeps changing. Most of the
    phones have nothing to spare, so each line of MISSING may name all 200."""
    rng = random.Random(1)
    pages = ["MISSING", "MISSING 50000", "MISSING 70000", "OUTLOOK", "OUTLOOK 2.jpg", "LIST"]

    async def call(phone, uploads):
        for _ in range(3):
            if uploads:
                await next_piece(phone)
                await phone.ok("PIECE", bytes(1))
            if (request := rng.choice([*pages, "STATUS", "AIM"])) in pages:
                assert await phone.ok(request) == ["1000"]
                for _ in range(1_000):
                    assert await phone.reader.readline()
            else:
                await phone.ok(request)

    with mock.patch.dict(os.environ, STET_MEMORY="1G"):
        async with large_upload() as (process, _, office, phones):
            for phone in phones[20:]:
                await phone.ok("SPARE 0")
            await office.ok(" ".join(["AIM whole", *rng.sample(RECORDS, 5_000)]))
            await asyncio.gather(*(call(phone, who < 20) for who, phone in enumerate([*phones, office])))
            assert (peak := peak_megabytes(process)) < 800, peak


if __name__ == "__main__":
    run([same_report, any_requests])
