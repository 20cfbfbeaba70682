"""Builds an upload of 100,000 pieces and 200 phones. Unless a check gives it another shape, it has
5,000 records of 20 pieces, and each phone holds them all and can spare 500."""
import contextlib
import tempfile

from harness import CLERKS, Phone, server_on

RECORDS = [f"{number}.jpg" for number in range(5_000)]


def all_pieces(who):
    return "0-99999"


async def describe_records(office, names, pieces_each):
    """Every byte is 0, so a phone can send any piece without keeping the records."""
    for name in names:
        await office.describe(name, bytes(pieces_each * office.piece_size))


async def offer_pieces(phones, held=all_pieces, room=500):
    """`held` gives a phone's pieces by its position, and `room` is its allowance, in pieces."""
    for who, phone in enumerate(phones):
        await phone.ok(f"HAVE {held(who)}")
        await phone.ok(f"SPARE {room * phone.piece_size}")


@contextlib.asynccontextmanager
async def large_upload(piece_size=1, names=RECORDS, held=all_pieces, room=500):
    """The records are all one size. Yields the server's process, its folder, the office and the phones."""
    with tempfile.TemporaryDirectory(dir=".") as data, server_on(data, piece_size, CLERKS) as process:
        office = await Phone.sign_in("office")
        await describe_records(office, names, pieces_each=100_000 // len(names))
        phones = [await Phone.sign_in(name) for name in CLERKS]
        await offer_pieces(phones, held, room)
        yield process, data, office, phones


async def next_piece(phone):
    while (reply := await phone.send("NEXT")) == ["AGAIN"]:
        pass
    assert reply[:1] == ["SEND"], reply
    return int(reply[1])


async def spend_allowance(phone):
    """Answers each SEND at once with the right bytes. Returns the pieces that it was asked for."""
    asked = []
    for left in reversed(range(500)):
        asked.append(await next_piece(phone))
        assert await phone.ok("PIECE", bytes(phone.piece_size)) == [str(left * phone.piece_size)]
    return asked
