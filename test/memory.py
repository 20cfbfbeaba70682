#!/usr/bin/env python3
"""Reads the built server's peak memory, while many callers ask about the large upload."""
import asyncio
import pathlib
import re

from district import run
from large_upload import large_upload


def peak_megabytes(process):
    status = pathlib.Path(f"/proc/{process.pid}/status").read_text()
    return int(re.search(r"VmHWM:\s*(\d+) kB", status)[1]) * 1024 // 1_000_000


async def same_report():
    async with large_upload() as (process, _, _, phones):
        counts = "received=0 sending=0 planned=0 away=100000 short=0 damaged=0 unheld=0".split()
        assert await asyncio.gather(*(phone.ok("STATUS") for phone in phones)) == [counts] * 200
        assert (peak := peak_megabytes(process)) < 600, peak
        for request in ["MISSING", "OUTLOOK"]:
            listings = await asyncio.gather(*(phone.listing(request) for phone in phones))
            assert len(listings[0]) == 1_000 and listings == [listings[0]] * 200
            assert (peak := peak_megabytes(process)) < 600, peak


if __name__ == "__main__":
    run([same_report])
