"""Starts the built kiosk for the scripts in test/ and slow/, and gives them a client for it.

Each script is run as in `stet build && slow/stalls.py`. Names after it choose which scenes are
played, and PROGRAM can name another build. The client shares none of the kiosk's code.
"""
import asyncio
import collections
import multiprocessing
import os
import resource
import socket
import struct
import subprocess
import sys
import tempfile
import time
import traceback
import zlib
from datetime import datetime, timezone

PROGRAM = os.path.abspath(os.environ.get("PROGRAM", f"{os.path.dirname(__file__)}/../tmp/main"))
TOKEN = os.urandom(16).hex()
WALK = 60
HOUR = 3600
MAX_PASSENGERS = 1000
MAX_DOWNLOADS = 10


class Client:
    """One connection. It checks every piece that it reads."""

    read_ahead = 64 << 10

    def __init__(self):
        self.received = collections.Counter()  # the bytes that it has of each edition
        self.tally = collections.Counter()  # the lines that `keep_up` has read, by first word

    def set_options(self, connection):
        connection.setsockopt(socket.IPPROTO_TCP, socket.TCP_NODELAY, 1)

    async def open(self, port):
        connection = socket.socket()
        self.set_options(connection)
        connection.setblocking(False)
        await asyncio.get_running_loop().sock_connect(connection, ("127.0.0.1", port))
        streams = await asyncio.open_connection(sock=connection, limit=self.read_ahead)
        self.reader, self.writer = streams

    def say(self, line):
        self.writer.write(f"{line}\n".encode())

    def reset(self):
        no_linger = struct.pack("ii", 1, 0)
        connection = self.writer.get_extra_info("socket")
        connection.setsockopt(socket.SOL_SOCKET, socket.SO_LINGER, no_linger)
        self.writer.transport.abort()

    async def ask(self, line):
        self.say(line)
        return await self.next_line()

    async def read_piece(self, size):
        return await self.reader.readexactly(size)

    async def next_message(self):
        words = (await self.reader.readline()).decode().split()
        assert words, "it was cut off"
        if words[0] != "PIECE":
            return words, None
        piece = await self.read_piece(int(words[3]))
        assert zlib.crc32(piece) == int(words[4], 16)
        return words, piece

    async def next_line(self):
        """Skips any pieces, without acknowledging them."""
        while True:
            words, piece = await self.next_message()
            if piece is None:
                return words

    def keep_piece(self, words):
        edition, offset, size = words[1], int(words[2]), int(words[3])
        assert offset == self.received[edition], words
        self.received[edition] += size
        self.acknowledge(edition)

    def acknowledge(self, edition):
        self.say(f"ACK {edition} {self.received[edition]}")

    async def download_until_line(self):
        """Keeps any pieces, and returns the next other line."""
        while True:
            words, piece = await self.next_message()
            if piece is None:
                return words
            self.keep_piece(words)

    async def download_up_to(self, edition, size):
        """Returns the bytes that it read. No other line may come but news of the flight."""
        contents = bytearray()
        while self.received[edition] < size:
            words, piece = await self.next_message()
            if words[0] != "BOARDING":
                assert words[:2] == ["PIECE", edition], words
                self.keep_piece(words)
                contents += piece
        return contents

    async def keep_up(self):
        while True:
            self.hear(await self.download_until_line())

    def hear(self, words):
        self.tally[words[0]] += 1


class Kiosk:
    """A running server, with a member of staff at its `desk`."""

    def __init__(self, port, speed, group):
        self.port, self.speed = port, speed
        self.group, self.tasks = group, []

    async def connect(self, greeting):
        client = Client()
        await client.open(self.port)
        client.greeted = await client.ask(greeting)
        if client.greeted[0] == "WELCOME":
            assert (await client.next_line())[0] == "BOARDING"
        return client

    async def set_flight(self, flight, seconds_left):
        """Returns the time to leave."""
        leave_by = time.time() + seconds_left
        boarding = datetime.fromtimestamp(leave_by + WALK, timezone.utc)
        assert await self.desk.ask(f"FLIGHT {flight} A1 {boarding.isoformat()}") == ["OK"]
        return leave_by

    def meanwhile(self, work):
        """Runs it until the scene ends. If it fails, so does the scene."""
        self.tasks.append(self.group.create_task(work))
        return self.tasks[-1]


def open_media(title, edition):
    os.makedirs(f"media/{title}", exist_ok=True)
    return open(f"media/{title}/{edition}", "wb")


def add_media(title, edition, size):
    with open_media(title, edition) as file:
        file.truncate(size)  # It's sparse, so it takes no room on the disk.


async def play(kiosk_type, port, speed, scene, arguments):
    async with asyncio.TaskGroup() as group:
        kiosk = kiosk_type(port, speed, group)
        kiosk.desk = await kiosk.connect(f"STAFF {TOKEN}")
        assert await kiosk.desk.ask(f"GATE A1 {WALK}") == ["OK"]
        outcome = await scene(kiosk, *arguments)
        for task in kiosk.tasks:
            task.cancel()
        return outcome


def passes(kiosk_type, time_limit, speed, scene, *arguments):
    """Plays a scene against a server of its own, in an empty folder."""
    name = " ".join([scene.__name__, *(repr(argument)[:30] for argument in arguments)])
    with tempfile.TemporaryDirectory() as folder, open(f"{folder}/log", "a+") as log:
        os.chdir(folder)
        os.mkdir("media")
        options = ["--listen", "127.0.0.1:0", "--media", "media", "--link-speed", str(speed // 1000)]
        settings = {**os.environ, "STAFF_TOKENS": f"desk:{TOKEN}", "DATA": "data"}
        server = subprocess.Popen([PROGRAM, *options], env=settings, stdout=subprocess.PIPE, stderr=log)
        try:
            line = server.stdout.readline()
            assert line.startswith(b"listening on")
            playing = play(kiosk_type, int(line.split(b":")[-1]), speed, scene, arguments)
            outcome = asyncio.run(asyncio.wait_for(playing, time_limit))
            server.terminate()
            assert server.wait(10) == 0
            print(f"{name} - {outcome or 'passed'}", flush=True)
            return True
        except Exception:
            log.seek(0)
            print(f"{name} - FAILED\n{log.read()}{traceback.format_exc()}", flush=True)
            return False
        finally:
            server.kill()
            server.wait()


def run(scenes, time_limit, kiosk_type=Kiosk):
    """Each scene has the link's speed in bytes a second, a function and any arguments for it."""
    _, most_files = resource.getrlimit(resource.RLIMIT_NOFILE)
    resource.setrlimit(resource.RLIMIT_NOFILE, (min(most_files, 8192), most_files))
    chosen = [scene for scene in scenes if not sys.argv[1:] or scene[1].__name__ in sys.argv[1:]]
    if not chosen:
        sys.exit("there's no such scene")
    with multiprocessing.Pool(maxtasksperchild=1) as pool:
        outcomes = pool.starmap(passes, [(kiosk_type, time_limit, *scene) for scene in chosen], 1)
    sys.exit(0 if all(outcomes) else 1)
