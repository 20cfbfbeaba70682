"""What the scripts share: the built server, phones that check its replies, and a runner."""
import asyncio
import contextlib
import os
import subprocess
import tempfile
import time

from client import Client

PORT = int(os.environ["PORT"])
CLERKS = [f"clerk-{number}" for number in range(200)]


def token_of(name):
    return f"the-secret-token-of-{name}"


@contextlib.contextmanager
def server_on(data, piece_size, clerks):
    tokens = ",".join(f"{name}:{token_of(name)}" for name in ["office", *clerks])
    flags = ["--listen", f"127.0.0.1:{PORT}", "--data", data, "--piece-size", str(piece_size)]
    process = subprocess.Popen(
        [os.environ["PROGRAM"], *flags], env={**os.environ, "TOKENS": tokens}, stdout=subprocess.PIPE
    )
    try:
        assert process.stdout.readline().startswith(b"listening")
        yield process
    finally:
        process.terminate()
        code = process.wait()
    assert code == 0


@contextlib.contextmanager
def server(piece_size):
    with tempfile.TemporaryDirectory(dir=".") as data, server_on(data, piece_size, CLERKS):
        yield data


class Phone(Client):
    """Keeps its own account of the allowance that it offers, which the server has to match."""

    @classmethod
    async def sign_in(cls, name):
        return await cls.connect("127.0.0.1", PORT, token_of(name))

    async def offer(self, photos, limit):
        self.remaining = limit
        await super().offer(photos, limit)

    async def ask(self):
        if (piece := await super().ask()) is not None:
            self.remaining -= self.piece_size
            assert self.remaining >= 0
        return piece

    async def deliver(self, piece, verdict="OK"):
        assert (reply := await super().deliver(piece)) == [verdict, str(self.remaining)], reply


async def check_assembled(photos):
    office = await Phone.sign_in("office")
    for name, photo in photos.items():
        assert await office.ok(f"GET {name}") == [str(len(photo))]
        assert await office.reader.readexactly(len(photo) + 1) == photo + b"\n"


def run(checks, seconds=120):
    for check in checks:
        started = time.monotonic()
        asyncio.run(asyncio.wait_for(check(), seconds))
        print(f"{check.__name__}: {time.monotonic() - started:.1f} s")
