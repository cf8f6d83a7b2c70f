#!/usr/bin/env python3
"""Runs the built kiosk on real sockets, with a client that shares none of its code.

The test runner sets PROGRAM and PORT, and starts this in an empty folder.
"""
import asyncio
import os
import resource
import socket
import struct
import subprocess
import time
import zlib
from datetime import datetime, timezone

PORT = int(os.environ["PORT"])
TOKEN = os.urandom(16).hex()
LINK_SPEED = 12_500_000  # bytes a second
WALK = 60
MAX_PASSENGERS = 1000
MAX_DOWNLOADS = 10
FLOODERS = 400


class Client:
    @classmethod
    async def connect(cls, greeting):
        client = cls()
        client.reader, client.writer = await asyncio.open_connection("127.0.0.1", PORT)
        client.file = bytearray()
        client.greeted = await client.ask(greeting)
        if client.greeted[0] == "WELCOME":
            assert (await client.next_line())[0] == "BOARDING"
        return client

    def say(self, line):
        self.writer.write(f"{line}\n".encode())

    def reset(self):
        no_linger = struct.pack("ii", 1, 0)
        connection = self.writer.get_extra_info("socket")
        connection.setsockopt(socket.SOL_SOCKET, socket.SO_LINGER, no_linger)
        self.writer.transport.abort()

    async def ask(self, line):
        self.say(line)
        return await self.next_line()

    async def next_message(self):
        words = (await self.reader.readline()).decode().split()
        if words[0] != "PIECE":
            return words, None
        piece = await self.reader.readexactly(int(words[3]))
        assert zlib.crc32(piece) == int(words[4], 16)
        return words, piece

    async def next_line(self):
        """Skips any pieces, without acknowledging them."""
        while True:
            words, piece = await self.next_message()
            if piece is None:
                return words

    async def download(self, size):
        while len(self.file) < size:
            words, piece = await self.next_message()
            if words[0] == "BOARDING":
                continue
            assert piece is not None and int(words[2]) == len(self.file), words
            self.file += piece
            self.say(f"ACK {words[1]} {len(self.file)}")


async def set_flight(desk, flight, seconds_left):
    boarding = datetime.fromtimestamp(time.time() + seconds_left + WALK, timezone.utc)
    assert await desk.ask(f"FLIGHT {flight} A1 {boarding.isoformat()}") == ["OK"]


def open_media(title, edition):
    os.makedirs(f"media/{title}", exist_ok=True)
    return open(f"media/{title}/{edition}", "wb")


async def check_rebooking(desk, passenger, titles):
    """The last in a full line goes to its head with half of their promises, and then loses those."""
    for flight, seconds_left, lost in [("KL9", 590, titles[5:]), ("KL0", -60, titles[:5])]:
        await set_flight(desk, flight, seconds_left)
        started = time.monotonic()
        assert await passenger.ask(f"REBOOK {flight}") == await desk.ask(f"SHOW {flight}")
        for title in lost:
            assert await passenger.next_line() == ["WITHDRAWN", f"{title}/hd", "moved"]
        elapsed = time.monotonic() - started
        print(f"a rebooking beside 9,990 other promises took {elapsed:.3f} s")
        assert elapsed < 2, "they weren't told at once"

    assert await passenger.ask("REBOOK KL2") == await desk.ask("SHOW KL2")
    passenger.say("WANT " + " ".join(titles))
    for _ in titles:
        assert (await passenger.next_line())[0] == "PROMISED"


async def check_full_kiosk(desk):
    """Every passenger has as many promises as they may, and then their flight moves earlier."""
    titles = [f"title{number}" for number in range(MAX_DOWNLOADS)]
    for title in titles:
        with open_media(title, "hd") as file:
            file.truncate(100 * LINK_SPEED)  # It's sparse, so it takes no room on the disk.
    await set_flight(desk, "KL2", 2_000_000)

    started = time.monotonic()
    passengers = [await Client.connect("HELLO KL2") for _ in range(MAX_PASSENGERS)]
    for passenger in passengers:
        passenger.say("WANT " + " ".join(titles))
        for _ in titles:
            assert (await passenger.next_line())[0] == "PROMISED"
    print(f"10,000 promises took {time.monotonic() - started:.2f} s")
    assert (await Client.connect("HELLO KL2")).greeted == ["ERR", "full"]

    # With one slow phone among them, a small change takes the longest search that there can be.
    assert await passengers[-1].ask("SPEED 12499") == ["SPEED", "12499"]
    started = time.monotonic()
    await set_flight(desk, "KL2", 1_999_999)
    for passenger in passengers:
        assert (await passenger.next_line())[0] == "BOARDING"
    elapsed = time.monotonic() - started
    print(f"the longest search was heard of in {elapsed:.2f} s")
    assert elapsed < 2, "they weren't told at once"
    assert await passengers[-1].ask("SPEED 12500") == ["SPEED", "12500"]

    await check_rebooking(desk, passengers[-1], titles)

    # There's time for half of the promises, and the newest are the ones that go.
    kept = MAX_PASSENGERS // 2
    started = time.monotonic()
    await set_flight(desk, "KL2", kept * MAX_DOWNLOADS * 100 + 30)
    for passenger in passengers[kept:]:
        assert (await passenger.next_line())[0] == "BOARDING"
        for _ in titles:
            assert (await passenger.next_line())[::2] == ["WITHDRAWN", "moved"]
    print(f"5,000 withdrawals were heard in {time.monotonic() - started:.2f} s")

    for passenger in passengers[:kept]:
        assert (await passenger.next_line())[0] == "BOARDING"
        assert await passenger.ask("EDITIONS none") == ["END"]

    # They all stall, and the room that's kept for them mustn't use up the later checks' time.
    await set_flight(desk, "KL2", 2_000_000)
    return passengers


async def check_resumed_film(desk):
    film = os.urandom(4 * LINK_SPEED)
    with open_media("film", "hd") as file:
        file.write(film)
    await set_flight(desk, "KL1", 3600)

    started = time.monotonic()
    ann = await Client.connect("HELLO KL1")
    _, edition, _, version = await ann.ask("WANT film")
    await ann.download(len(film) // 2)

    back = await Client.connect(f"HELLO KL1 {ann.greeted[1]}")
    back.file = ann.file
    assert await ann.next_line() == ["BYE", "replaced"]
    assert (await back.ask(f"RESUME {edition} {version} {len(back.file)}"))[0] == "PROMISED"
    await back.download(len(film))
    assert await back.next_line() == ["DONE", edition]
    assert back.file == film

    elapsed = time.monotonic() - started
    print(f"4 s of film took {elapsed:.2f} s")
    assert elapsed >= 3.7, "the link ran faster than its stated speed"


async def check_flood(desk, line):
    """A film is promised with time to spare, and then other passengers ask without a pause."""
    await set_flight(desk, "KL5", 3600)
    flooders = await asyncio.gather(*(Client.connect("HELLO KL5") for _ in range(FLOODERS)))

    # Ann's time only starts once she's answered, since the last flood may still be in line.
    await set_flight(desk, "KL4", 3600)
    ann = await Client.connect("HELLO KL4")
    assert (await ann.ask("WANT short"))[0] == "PROMISED"
    started = time.monotonic()
    await set_flight(desk, "KL4", 8)

    for flooder in flooders:
        flooder.say("\n".join([line] * (48_000 // len(line + "\n"))))
    await ann.download(LINK_SPEED // 2)
    ann.say("CANCEL epic/0")  # This waits its turn, and mustn't hold up her pieces or her ACKs.
    await ann.download(3 * LINK_SPEED)
    elapsed = time.monotonic() - started
    print(f"3 s of film took {elapsed:.2f} s beside a flood of {line.split()[0]}")
    assert elapsed < 8, "the film was late"
    assert await ann.next_line() == ["DONE", "short/hd"]

    for flooder in flooders:
        assert not flooder.writer.is_closing() and not flooder.reader.at_eof(), "it was cut off"
        flooder.reset()
    ann.writer.close()


async def check_floods(desk):
    with open_media("short", "hd") as file:
        file.truncate(3 * LINK_SPEED)
    for edition in range(4):
        with open_media("epic", edition) as file:
            file.truncate(4000 * LINK_SPEED)  # No flooder has time for it.
    for number in range(3000):
        os.mkdir(f"media/empty{number}")

    # There's a line of each kind, and one that isn't a command.
    for line in [
        "WANT" + " epic" * 20,
        "TITLES",
        "EDITIONS epic",
        "RESUME epic/0 stale 1",
        "CANCEL epic/0",
        "SPEED 5",
        "REBOOK KL2\nREBOOK KL5",
        "ACK epic/0 0",
        "NONSENSE",
    ]:
        await check_flood(desk, line)


async def check_odd_files(desk):
    """A link isn't offered, and a file that's cut short is noticed even if its time is put back."""
    with open_media("guide", "pdf") as file:
        file.write(bytes(2000))
    os.symlink(os.path.abspath("media/guide/pdf"), "media/guide/link")
    os.symlink(os.path.abspath("media/guide"), "media/shortcut")
    await set_flight(desk, "KL3", 3600)

    ann = await Client.connect("HELLO KL3")
    assert await ann.ask("WANT guide/link") == ["REFUSED", "guide", "missing"]
    assert await ann.ask("WANT shortcut") == ["REFUSED", "shortcut", "missing"]
    _, edition, _, version = await ann.ask("WANT guide")
    await ann.download(2000)
    assert await ann.next_line() == ["DONE", edition]

    before = os.stat("media/guide/pdf")
    os.truncate("media/guide/pdf", 1500)
    os.utime("media/guide/pdf", ns=(before.st_atime_ns, before.st_mtime_ns))
    assert await ann.ask(f"RESUME {edition} {version} 1000") == ["ERR", "changed"]
    ann.writer.close()


async def check_corrected_file(written_as):
    """A file's last byte changes, but not its size or time. No download goes on from the old one."""
    size = 3 * LINK_SPEED  # It's more than can be sent with no ACK.
    with open_media("map", "pdf") as file:
        file.truncate(size)
    before = os.stat("media/map/pdf")
    ann = await Client.connect("HELLO KL3")
    _, edition, _, version = await ann.ask("WANT map")
    await ann.download(LINK_SPEED // 2)

    with open(os.open(written_as, os.O_WRONLY | os.O_CREAT), "wb") as file:
        file.seek(size - 1)
        file.write(b"!")
    os.utime(written_as, ns=(before.st_atime_ns, before.st_mtime_ns))
    os.rename(written_as, "media/map/pdf")

    words, piece = await ann.next_message()
    while piece is not None:
        ann.say(f"ACK {edition} {int(words[2]) + len(piece)}")
        words, piece = await ann.next_message()
    assert words == ["WITHDRAWN", edition, "changed"], words
    assert await ann.ask(f"RESUME {edition} {version} 1000") == ["ERR", "changed"]
    ann.writer.close()


async def check_lost_media(desk):
    await set_flight(desk, "KL6", 3600)
    ann = await Client.connect("HELLO KL6")
    _, edition, _, version = await ann.ask("WANT film")
    assert await ann.ask(f"CANCEL {edition}") == ["WITHDRAWN", edition, "canceled"]
    resume = f"RESUME {edition} {version} 0"

    os.rename("media", "elsewhere")
    for line in ["TITLES", "EDITIONS film", "WANT film guide", resume]:
        answer = await ann.ask(line)
        assert answer == ["ERR", "down"], (line, answer)
    os.rename("elsewhere", "media")
    assert (await ann.ask(resume))[:2] == ["PROMISED", edition]
    assert await ann.ask("WANT nothing") == ["REFUSED", "nothing", "missing"]
    assert await ann.ask("EDITIONS guide") == ["EDITION", "guide/pdf", "1500"]
    ann.writer.close()


async def check_half_closed():
    """A client that has stopped sending still gets its answers."""
    ann = await Client.connect("HELLO KL3")
    ann.say("WANT opera\nEDITIONS opera")
    ann.writer.write_eof()
    assert await ann.reader.read() == b"REFUSED opera missing\nEND\n"


async def check_all(desk):
    crowd = await check_full_kiosk(desk)
    await check_resumed_film(desk)  # It shares the link with the crowd's 5,000 promises.
    await check_floods(desk)
    await check_odd_files(desk)
    for written_as in ["media/map/pdf", "media/map/.new"]:  # in place, and by a rename
        await check_corrected_file(written_as)
    await check_half_closed()
    await check_lost_media(desk)
    for passenger in crowd:
        passenger.writer.close()


async def open_desk_for(check):
    desk = await Client.connect(f"STAFF {TOKEN}")
    assert await desk.ask(f"GATE A1 {WALK}") == ["OK"]
    await check(desk)


def run_against_server(check):
    _, most_files = resource.getrlimit(resource.RLIMIT_NOFILE)
    resource.setrlimit(resource.RLIMIT_NOFILE, (min(most_files, 8192), most_files))
    os.mkdir("media")
    options = ["--listen", f"127.0.0.1:{PORT}", "--media", "media"]
    options += ["--link-speed", str(LINK_SPEED // 1000)]
    server = subprocess.Popen(
        [os.environ["PROGRAM"], *options],
        env={**os.environ, "STAFF_TOKENS": f"desk:{TOKEN}", "DATA": "data"},
        stdout=subprocess.PIPE,
    )
    try:
        assert server.stdout.readline().startswith(b"listening on")
        asyncio.run(asyncio.wait_for(open_desk_for(check), 240))
        server.terminate()
        assert server.wait(10) == 0
    finally:
        server.kill()


if __name__ == "__main__":
    run_against_server(check_all)
