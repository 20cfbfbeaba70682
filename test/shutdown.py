#!/usr/bin/env python3
"""Stops the built server while it's busy with the large upload."""
import asyncio
import contextlib
import random
import signal

from harness import CLERKS, Phone, run, server_on
from large_upload import large_upload, next_piece


async def send_until_stopped(phone, most=500, upsets_plan=False, report=None):
    """Returns how many pieces it was asked for. Each has to get OK, even behind a report."""
    count = 0
    while count < most:
        reply = []
        with contextlib.suppress(ConnectionError):
            if upsets_plan:
                await phone.send("LACK 99999")
                await phone.send("HAVE 99999")
            reply = await phone.send("NEXT")
        if reply in ([], ["AGAIN"]):
            break
        assert reply[0] == "SEND", reply
        piece = b"PIECE\n" + bytes(phone.piece_size)
        if not report:
            phone.writer.write(piece)
        elif (reply := await phone.send(report, piece)) != ["ERR", "down"]:
            assert reply[:1] == ["OK"], reply
            for _ in range(int(reply[1])):
                await phone.reader.readline()
        assert (reply := await phone.reader.readline()).startswith(b"OK "), reply
        count += 1
    return count


async def stop_during(process, delay, work):
    asyncio.get_running_loop().call_later(delay, process.terminate)
    results = await asyncio.gather(*work)
    assert await asyncio.to_thread(process.wait, 30) == 0
    return results


async def check_nothing_wasted(received):
    """The allowances just cover everything, so a wasted charge leaves a piece short."""
    office = await Phone.sign_in("office")
    rest = f"sending=0 planned=0 away={100_000 - received} short=0 damaged=0 unheld=0"
    assert (counts := await office.ok("STATUS")) == [f"received={received}", *rest.split()], counts


async def while_phones_arrive():
    async with large_upload(16_384) as (process, data, _, phones):
        counts = await stop_during(process, 0.5, map(send_until_stopped, phones[:20]))
        with server_on(data, 16_384, CLERKS):
            await check_nothing_wasted(sum(counts))


async def behind_a_slow_plan():
    """A piece waits behind a plan that outlasts the shutdown's three seconds."""
    async with large_upload() as (process, data, _, (sender, newcomer, *_)):

        async def stretch_plan():
            await asyncio.sleep(0.2)
            process.send_signal(signal.SIGSTOP)
            await asyncio.sleep(5)
            process.send_signal(signal.SIGCONT)

        await next_piece(sender)
        work = [send_until_stopped(newcomer), sender.ok("PIECE", bytes(1)), stretch_plan()]
        count, _, _ = await stop_during(process, 0.1, work)
        with server_on(data, 1, CLERKS):
            await check_nothing_wasted(count + 1)


async def however_busy():
    """Each round draws when the signal comes, and when each phone arrives."""
    rng, received = random.Random(1), 0

    async def arrive(phone, upsets_plan, report):
        await asyncio.sleep(rng.random())
        return await send_until_stopped(phone, 50, upsets_plan, report.format(rng.randrange(5_000)))

    async with large_upload() as (process, data, _, _):
        await stop_during(process, 0, [])
        for upsets_plan in [False, True]:
            for report in ["", "MISSING {}", "OUTLOOK {}.jpg"]:
                with server_on(data, 1, CLERKS) as process:
                    phones = [await Phone.sign_in(name) for name in CLERKS]
                    work = [arrive(phone, upsets_plan, report) for phone in phones]
                    received += sum(await stop_during(process, rng.uniform(1, 3), work))
                with server_on(data, 1, CLERKS):
                    await check_nothing_wasted(received)
    assert received > 0


if __name__ == "__main__":
    run([while_phones_arrive, behind_a_slow_plan, however_busy])
