#!/usr/bin/env python3
"""Times a good phone's part of the large upload, beside phones that keep failing."""
import asyncio

from district import run
from large_upload import large_upload, next_piece, spend_allowance


async def damage(phone, piece):
    assert (await phone.send("PIECE", b"x"))[0] == "DAMAGED"


async def lack(phone, piece):
    await phone.ok(f"LACK {piece}")


async def lack_at_no_cost(phone, piece):
    await lack(phone, piece)
    assert await phone.ok("SPARE 500") == ["500"]


async def keep_answering(phone, answer):
    while True:
        await answer(phone, await next_piece(phone))


async def beside(others, work, seconds):
    """The others go on until the work is done."""
    tasks = [asyncio.create_task(other) for other in others]
    try:
        await asyncio.wait_for(work, seconds)
    finally:
        for task in tasks:
            assert task.cancel(), task.exception()


async def one_faulty_phone():
    for answer in [damage, lack_at_no_cost]:
        async with large_upload() as (_, _, _, (good, faulty, *_)):
            await beside([keep_answering(faulty, answer)], spend_allowance(good), 10)


if __name__ == "__main__":
    run([one_faulty_phone])
