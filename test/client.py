"""A sample client for the protocol in README.md. The scripts' phones are built on it.

    client = await Client.connect("127.0.0.1", 7070, "ama-secret-0123456")
    await client.offer({"a.jpg": b"62kg cocoa"}, limit=12)
    await client.upload()
"""
import asyncio
import hashlib


class Client:
    @classmethod
    async def connect(cls, host, port, token):
        client = cls()
        client.reader, client.writer = await asyncio.open_connection(host, port, limit=1 << 20)
        client.piece_size = int((await client.ok(f"HELLO {token}"))[1])
        return client

    async def send(self, line, body=b""):
        """Returns the words of the reply's first line."""
        self.writer.write(line.encode() + b"\n" + body)
        return (await self.reader.readline()).decode().split()

    async def ok(self, line, body=b""):
        """Returns the words after OK."""
        reply = await self.send(line, body)
        assert reply[:1] == ["OK"], (line[:40], reply)
        return reply[1:]

    async def listing(self, line):
        [count] = await self.ok(line)
        return [(await self.reader.readline()).decode().split() for _ in range(int(count))]

    async def status(self):
        """Returns each of the counts by its name."""
        pairs = (word.split("=") for word in await self.ok("STATUS"))
        return {name: int(count) for name, count in pairs}

    async def describe(self, name, photo):
        """Returns the numbers of the photograph's pieces, as in "0-2"."""
        pieces = (photo[at : at + self.piece_size] for at in range(0, len(photo), self.piece_size))
        digests = " ".join(hashlib.sha256(piece).hexdigest() for piece in pieces)
        return (await self.ok(f"RECORD {name} {len(photo)} {digests}"))[0]

    async def offer(self, photos, limit):
        """`photos` has each photograph's bytes by its name, and `limit` is the owner's allowance."""
        self.photos = photos
        await self.ok("HAVE " + " ".join([await self.describe(*item) for item in photos.items()]))
        await self.ok(f"SPARE {limit}")

    async def ask(self):
        """Waits for work. Returns the bytes to send, or None once the upload is complete."""
        while (reply := await self.send("NEXT")) == ["AGAIN"]:
            pass
        if reply == ["DONE"]:
            return None
        assert reply[:1] == ["SEND"], reply
        _, _, name, offset, size = reply
        return self.photos[name][int(offset) : int(offset) + int(size)]

    async def deliver(self, piece):
        """The reply is OK or DAMAGED, and what remains of the allowance."""
        return await self.send("PIECE", piece)

    async def upload(self):
        while (piece := await self.ask()) is not None:
            await self.deliver(piece)
        self.writer.close()
