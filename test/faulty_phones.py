#!/usr/bin/env python3
"""Times a good phone's part of the large upload, beside phones that keep failing."""
import asyncio
import random

from harness import CLERKS, Phone, run
from large_upload import large_upload, next_piece, spend_allowance


async def damage(phone, piece):
    assert (await phone.send("PIECE", b"x"))[0] == "DAMAGED"


async def lack(phone, piece):
    await phone.ok(f"LACK {piece}")


async def lack_at_no_cost(phone, piece):
    await lack(phone, piece)
    assert await phone.ok("SPARE 500") == ["500"]


async def keep_answering(phone, answer):
    while True:
        await answer(phone, await next_piece(phone))


async def beside(others, work, seconds):
    """The others go on until the work is done."""
    tasks = [asyncio.create_task(other) for other in others]
    try:
        await asyncio.wait_for(work, seconds)
    finally:
        for task in tasks:
            assert task.cancel(), task.exception()


async def one_faulty_phone():
    for answer in [damage, lack_at_no_cost]:
        async with large_upload() as (_, _, _, (good, faulty, *_)):
            await beside([keep_answering(faulty, answer)], spend_allowance(good), 10)


async def any_faulty_phones():
    """Draws how each attempt ends, and how soon. The good phone joins once they're all at it."""
    rng = random.Random(1)

    async def damage_and_offer(phone, piece):
        await damage(phone, piece)
        await phone.ok(f"HAVE {piece}")

    async def deliver(phone, piece):
        await phone.ok("PIECE", bytes(1))

    async def keep_failing(name, has_failed_often):
        phone, failures = await Phone.sign_in(name), 0
        while True:
            piece = await next_piece(phone)
            await asyncio.sleep(rng.uniform(0, 0.5))
            answer = rng.choice([damage, damage_and_offer, lack, deliver, None])
            if answer:
                await answer(phone, piece)
            else:
                phone.writer.close()
                phone = await Phone.sign_in(name)
            failures += answer is not deliver
            if failures == 3:
                has_failed_often.set()

    async def join(events):
        for event in events:
            await event.wait()  # So none of them is shut out.
        await asyncio.wait_for(spend_allowance(await Phone.sign_in(CLERKS[0])), 20)

    for count in [1, 30]:
        async with large_upload():
            events = [asyncio.Event() for _ in range(count)]
            await beside(map(keep_failing, CLERKS[1:], events), join(events), 80)


if __name__ == "__main__":
    run([one_faulty_phone, any_faulty_phones])
