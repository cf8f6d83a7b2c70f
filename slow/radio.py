"""Emulates the link that the phones share, since the loopback has no limit of its own."""
import asyncio
import socket
import time

from harness import Client, Kiosk, add_media

MEGABYTES = [2, 3, 12, 20, 30, 50, 100, 180, 200]  # Each is the size and name of a title.


class Pace:
    """Lets one piece through at a time, in the order that they come."""

    def __init__(self, speed):
        self.speed, self.free_at = speed, 0

    async def carry(self, size):
        now = time.monotonic()
        self.free_at = max(self.free_at, now - 0.02) + size / self.speed  # A timer can be late.
        await asyncio.sleep(self.free_at - now)


class Radio:
    """Reads a connection a packet at a time, so that every line takes its share of the link."""

    def __init__(self, connection, link):
        self.connection, self.link, self.unread = connection, link, b""
        self.packet = 1460 if link.speed <= 1_000_000 else 32 << 10
        self.pace, self.wakes_at = None, 0

    async def read_packet(self):
        await asyncio.sleep(self.wakes_at - time.time())
        size = self.packet if self.pace is None else self.pace.speed // 50
        packet = await asyncio.get_running_loop().sock_recv(self.connection, size)
        assert packet, "it was cut off"
        await asyncio.gather(*(pace.carry(len(packet)) for pace in [self.link, self.pace] if pace))
        self.unread += packet

    async def readexactly(self, size):
        while len(self.unread) < size:
            await self.read_packet()
        wanted, self.unread = self.unread[:size], self.unread[size:]
        return wanted

    async def readline(self):
        while b"\n" not in self.unread:
            await self.read_packet()
        return await self.readexactly(self.unread.index(b"\n") + 1)


class RadioPhone(Client):
    """Reads all the time through a Radio, at any speed that it states, and notes when lines come."""

    def __init__(self, kiosk):
        super().__init__()
        self.kiosk, self.heard, self.times, self.resuming = kiosk, [], [], None
        self.has_heard = asyncio.Event()

    def set_options(self, connection):
        super().set_options(connection)
        connection.setsockopt(socket.SOL_SOCKET, socket.SO_RCVBUF, 32 << 10)

    async def open(self, port):
        await super().open(port)
        self.writer.transport.pause_reading()
        self.reader = Radio(self.writer.get_extra_info("socket").dup(), self.kiosk.link)
        self.task = self.kiosk.meanwhile(self.keep_up())

    async def close(self):
        self.task.cancel()
        await asyncio.wait([self.task])
        self.reader.connection.close()
        self.writer.close()

    def keep_piece(self, words):
        if words[1] != self.resuming:
            super().keep_piece(words)

    def hear(self, words):
        if words[0] == "PROMISED":
            self.version, self.resuming = words[3], None
        if words[0] == "SPEED":
            self.reader.pace = Pace(int(words[1]) * 1000)
        self.heard.append(" ".join(words))
        self.times.append(self.kiosk.now())
        self.has_heard.set()

    async def until(self, *starts, after=0):
        """Returns the first such line, and when it came."""
        while True:
            while after >= len(self.heard):
                self.has_heard.clear()
                await self.has_heard.wait()
            if self.heard[after].startswith(starts):
                return self.heard[after], self.times[after]
            after += 1

    async def expect_done_by(self, seconds):
        line, at = await self.until("DONE", "WITHDRAWN", "REFUSED")
        assert line.startswith("DONE") and at <= seconds, (line, at)
        return f"done at {at:.2f} s"

    async def pause(self, begins, ends):
        await self.kiosk.at(begins)
        self.reader.wakes_at = self.kiosk.started + ends

    def resume(self, edition, count):
        self.resuming, self.received[edition] = edition, count
        self.say(f"RESUME {edition} {self.version} {count}")


class RadioKiosk(Kiosk):
    """Its times are in seconds from the start of the scene."""

    def __init__(self, *arguments):
        super().__init__(*arguments)
        for megabytes in MEGABYTES:
            add_media(megabytes, "hd", megabytes * 1_000_000)
        self.link, self.started = Pace(self.speed), time.time()

    def now(self):
        return time.time() - self.started

    async def at(self, seconds):
        await asyncio.sleep(seconds - self.now())

    async def leave_at(self, flight, seconds):
        await self.set_flight(flight, seconds - self.now())

    async def arrive(self, flight):
        phone = RadioPhone(self)
        await phone.open(self.port)
        phone.say(f"HELLO {flight}")
        return phone

    async def promise(self, flight, leave_at, titles, stated=None):
        if leave_at is not None:
            await self.leave_at(flight, leave_at)
        phone = await self.arrive(flight)
        phone.say(f"SPEED {stated}\nWANT {titles}" if stated else f"WANT {titles}")
        answer, _ = await phone.until("PROMISED", "REFUSED")
        assert answer.startswith("PROMISED"), answer
        return phone
