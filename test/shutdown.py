#!/usr/bin/env python3
"""Stops the built server while it's busy with the large upload."""
import asyncio
import contextlib

from district import CLERKS, Phone, run, server_on
from large_upload import large_upload


async def send_until_stopped(phone):
    """Returns how many pieces it was asked for. Each has to get OK."""
    count = 0
    while count < 500:
        reply = []
        with contextlib.suppress(ConnectionError):
            reply = await phone.send("NEXT")
        if reply in ([], ["AGAIN"]):
            break
        assert reply[0] == "SEND", reply
        await phone.ok("PIECE", bytes(phone.piece_size))
        count += 1
    return count


async def stop_during(process, delay, work):
    asyncio.get_running_loop().call_later(delay, process.terminate)
    results = await asyncio.gather(*work)
    assert await asyncio.to_thread(process.wait, 30) == 0
    return results


async def check_nothing_wasted(received):
    """The allowances just cover everything, so a wasted charge leaves a piece short."""
    office = await Phone.sign_in("office")
    rest = f"sending=0 planned=0 away={100_000 - received} short=0 damaged=0 unheld=0"
    assert (counts := await office.ok("STATUS")) == [f"received={received}", *rest.split()], counts


async def while_phones_arrive():
    async with large_upload(16_384) as (process, data, _, phones):
        counts = await stop_during(process, 0.5, map(send_until_stopped, phones[:20]))
        with server_on(data, 16_384, CLERKS):
            await check_nothing_wasted(sum(counts))


if __name__ == "__main__":
    run([while_phones_arrive])
