"""The large upload: 5,000 records of 20 full pieces, and 200 phones that can each spare 500."""
import contextlib
import tempfile

from harness import CLERKS, Phone, server_on

RECORDS = [f"{number}.jpg" for number in range(5_000)]


@contextlib.asynccontextmanager
async def large_upload(piece_size=1, held=lambda who: "0-99999"):
    """Yields the server's process, its folder, the office and the phones."""
    with tempfile.TemporaryDirectory(dir=".") as data, server_on(data, piece_size, CLERKS) as process:
        office = await Phone.sign_in("office")
        for name in RECORDS:
            await office.describe(name, bytes(20 * piece_size))
        phones = [await Phone.sign_in(name) for name in CLERKS]
        for who, phone in enumerate(phones):
            await phone.ok(f"HAVE {held(who)}")
            await phone.ok(f"SPARE {500 * piece_size}")
        yield process, data, office, phones


async def next_piece(phone):
    while (reply := await phone.send("NEXT")) == ["AGAIN"]:
        pass
    assert reply[:1] == ["SEND"], reply
    return int(reply[1])


async def spend_allowance(phone):
    """Answers each SEND at once with the right bytes. Returns the pieces that it was asked for."""
    asked = []
    for left in reversed(range(500)):
        asked.append(await next_piece(phone))
        assert await phone.ok("PIECE", bytes(phone.piece_size)) == [str(left * phone.piece_size)]
    return asked
