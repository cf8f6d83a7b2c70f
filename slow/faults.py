#!/usr/bin/env python3
"""Plays pauses, floods and resumes on real sockets, where every line takes its share of the link.

Its timings need a quiet machine, so the gate doesn't run it: `stet build && slow/faults.py tmp/main`
Names after the program choose which scenes are played.
"""
import asyncio
import multiprocessing
import os
import socket
import subprocess
import sys
import tempfile
import time
from datetime import datetime, timezone

sys.dont_write_bytecode = True
from stalls import HOUR, Pace

TOKEN = "x" * 20
MEGABYTES = [2, 3, 12, 20, 30, 50, 100, 180, 200]  # Each is the size and name of a title.
REFUSED_LIST = "WANT" + f" {'x' * 64}" * 20


class Phone:
    """Reads all the time, a packet at a time, and acknowledges each piece."""

    def __init__(self, kiosk, connection):
        self.kiosk, self.connection = kiosk, connection
        self.heard, self.times, self.received = [], [], {}
        self.pace, self.acknowledges, self.wakes_at, self.resuming = None, True, 0, None
        self.has_heard = asyncio.Event()
        self.task = asyncio.create_task(self.listen())

    def say(self, line):
        self.connection.sendall(f"{line}\n".encode())

    async def read_packet(self):
        await asyncio.sleep(self.wakes_at - time.time())
        size = self.kiosk.packet if self.pace is None else self.pace.speed // 50
        packet = await asyncio.get_running_loop().sock_recv(self.connection, size)
        assert packet, "it was cut off"
        await asyncio.gather(*(pace.carry(len(packet)) for pace in [self.kiosk.link, self.pace] if pace))
        return packet

    async def listen(self):
        unread = b""
        while True:
            while b"\n" not in unread:
                unread += await self.read_packet()
            line, unread = unread.split(b"\n", 1)
            words = line.decode().split()
            if words[0] != "PIECE":
                self.hear(words)
                continue
            edition, offset, size = words[1], int(words[2]), int(words[3])
            while len(unread) < size:
                unread += await self.read_packet()
            unread = unread[size:]
            if edition != self.resuming:
                assert offset == self.received.get(edition, 0), words
                self.received[edition] = offset + size
                if self.acknowledges:
                    self.say(f"ACK {edition} {offset + size}")

    def hear(self, words):
        if words[0] == "PROMISED":
            self.version, self.resuming = words[3], None
        if words[0] == "SPEED":
            self.pace = Pace(int(words[1]) * 1000)
        self.heard.append(" ".join(words))
        self.times.append(self.kiosk.now())
        self.has_heard.set()

    async def until(self, *starts, after=0):
        """Returns the first such line, and when it came."""
        while True:
            while after >= len(self.heard):
                self.has_heard.clear()
                await self.has_heard.wait()
            if self.heard[after].startswith(starts):
                return self.heard[after], self.times[after]
            after += 1

    async def expect_done_by(self, seconds):
        line, at = await self.until("DONE", "WITHDRAWN", "REFUSED")
        assert line.startswith("DONE") and at <= seconds, (line, at)
        return f"done at {at:.2f} s"

    async def pause(self, begins, ends):
        await self.kiosk.at(begins)
        self.wakes_at = self.kiosk.started + ends

    def resume(self, edition, count):
        self.resuming, self.received[edition] = edition, count
        self.say(f"RESUME {edition} {self.version} {count}")


class Kiosk:
    def __init__(self, port, speed):
        self.port, self.link, self.started = port, Pace(speed * 1000), time.time()
        self.packet = 1460 if speed <= 1000 else 32 << 10
        self.desk = socket.create_connection(("127.0.0.1", port)).makefile("rwb", buffering=0)
        self.tell_desk(f"STAFF {TOKEN}")
        self.tell_desk("GATE A1 0")

    def now(self):
        return time.time() - self.started

    async def at(self, seconds):
        await asyncio.sleep(seconds - self.now())

    def tell_desk(self, line):
        self.desk.write(f"{line}\n".encode())
        assert self.desk.readline() == b"OK\n"

    def set_flight(self, flight, leave_at):
        boarding = datetime.fromtimestamp(self.started + leave_at, timezone.utc).isoformat()
        self.tell_desk(f"FLIGHT {flight} A1 {boarding}")

    def connect(self, flight):
        connection = socket.socket()
        connection.setsockopt(socket.SOL_SOCKET, socket.SO_RCVBUF, 32 << 10)
        connection.setsockopt(socket.IPPROTO_TCP, socket.TCP_NODELAY, 1)
        connection.connect(("127.0.0.1", self.port))
        connection.setblocking(False)
        phone = Phone(self, connection)
        phone.say(f"HELLO {flight}")
        return phone

    async def promise(self, flight, leave_at, titles, stated=None):
        if leave_at is not None:
            self.set_flight(flight, leave_at)
        phone = self.connect(flight)
        phone.say(f"SPEED {stated}\nWANT {titles}" if stated else f"WANT {titles}")
        answer, _ = await phone.until("PROMISED", "REFUSED")
        assert answer.startswith("PROMISED"), answer
        return phone


async def pause_behind_slow_phone(kiosk, length):
    ann, bo = await kiosk.promise("A", 30.5, "30", 1000), await kiosk.promise("B", 35, "100")
    await bo.pause(2, 2 + length)
    return await bo.expect_done_by(13.5 + length), await ann.expect_done_by(30.5)


async def four_pause_together(kiosk):
    ann = await kiosk.promise("A", 32, "30", 1000)
    phones = [await kiosk.promise("B", HOUR, "100") for _ in range(4)]
    await asyncio.gather(*(phone.pause(2, 8) for phone in phones))
    totals = []
    for seconds in [15, 25]:
        await kiosk.at(seconds)
        totals.append(sum(phone.received.get("100/hd", 0) for phone in phones))
    assert totals[1] - totals[0] >= 70_000_000, totals
    outcome = await ann.expect_done_by(32)
    assert not any(line.startswith("WITHDRAWN") for phone in phones for line in phone.heard)
    return outcome


async def pause_beside_stranger(kiosk):
    kiosk.set_flight("GONE", -60)
    eve = await kiosk.promise("E", HOUR, "2")
    eve.acknowledges = False
    await kiosk.at(0.5)
    eve.say("SPEED 1\nREBOOK GONE")

    async def trickle():
        for count in range(0, 2_000_000, 55):
            eve.say(f"ACK 2/hd {count}")
            await asyncio.sleep(0.045)

    eve.trickling = asyncio.create_task(trickle())
    await kiosk.at(1)
    bo = await kiosk.promise("B", 31, "100")
    await bo.pause(5, 6.5)
    return await bo.expect_done_by(15)


async def pester(kiosk, request, lines, reconnects):
    while True:
        eve, due = kiosk.connect("E"), 2
        while not (reconnects and due > 2):
            eve.say(request)
            due += lines
            await eve.until("", after=due - 1)
        eve.task.cancel()
        await asyncio.wait([eve.task])
        eve.connection.close()


async def flood(kiosk, count, request, lines, reconnects=False, head_start=0):
    kiosk.set_flight("E", HOUR)
    strangers = [asyncio.create_task(pester(kiosk, request, lines, reconnects)) for _ in range(count)]
    await kiosk.at(head_start)
    ann = await kiosk.promise("A", head_start + 21, "20")
    await kiosk.at(head_start + 5)
    cy = kiosk.connect("E")
    cy.say("TITLES")
    wait = (await cy.until("END"))[1] - head_start - 5
    assert wait <= 2 or reconnects, f"a newcomer waited {wait:.2f} s"
    outcome = await ann.expect_done_by(head_start + 21)
    assert not any(stranger.done() for stranger in strangers)
    return f"{outcome}, and a newcomer waited {wait:.2f} s"


async def rebook_while_paused(kiosk):
    kiosk.set_flight("LATER", HOUR)
    ann = await kiosk.promise("A", 10, "50")
    await ann.pause(1, 9)
    await kiosk.at(3)
    ann.say("REBOOK LATER")
    return await ann.expect_done_by(15)


async def old_flight_moves(kiosk):
    kiosk.set_flight("LATER", HOUR)
    ann = await kiosk.promise("A", 20, "50")
    await ann.pause(1, 4)
    await kiosk.at(2)
    ann.say("REBOOK LATER")
    await kiosk.at(3.2)
    kiosk.set_flight("A", -60)
    outcome = await ann.expect_done_by(10)
    assert len(ann.heard) == 5, ann.heard
    return outcome


async def earlier_flight_after_lower_speed(kiosk, has_film):
    ann = await kiosk.promise("A", 600, "12 3")
    await kiosk.at(1)
    ann.say("SPEED 100")
    await kiosk.at(2)
    bo = await kiosk.promise("B", 30, "180") if has_film else None
    await kiosk.at(3)
    kiosk.set_flight("A", 35)
    line, at = await ann.until("DONE")
    assert line == "DONE 12/hd" and at <= 35, (line, at)
    assert ann.heard[-3].startswith("BOARDING") and ann.heard[-2] == "WITHDRAWN 3/hd moved", ann.heard
    return f"done at {at:.2f} s", bo and await bo.expect_done_by(30)


async def resume_in_place(kiosk):
    ann, bo = await kiosk.promise("A", 30, "20", 1000), await kiosk.promise("A", None, "200")
    await kiosk.at(2)
    ann.resume("20/hd", ann.received["20/hd"])
    return await ann.expect_done_by(23), await bo.expect_done_by(25)


async def resume_from_the_start(kiosk):
    ann, bo = await kiosk.promise("A", 21, "100"), await kiosk.promise("A", None, "100")
    await kiosk.at(5)
    ann.resume("100/hd", 0)
    assert (await ann.until("PROMISED", "REFUSED", after=3))[0] == "REFUSED 100 time"
    return await bo.expect_done_by(21)


# Each has the link's speed in kB a second, a scene and its arguments.
SCENES = [
    *[(10_000, pause_behind_slow_phone, length) for length in [1, 3]],
    (10_000, four_pause_together),
    (10_000, pause_beside_stranger),
    *[(1000, flood, count, "TITLES", 100) for count in [1, 5, 200]],
    (1000, flood, 5, REFUSED_LIST, 20),
    (1000, flood, 5, "TITLES", 100, True),
    (1000, flood, 20, "\n".join(["TITLES"] * 50), 5000, False, 3),
    (1000, flood, 50, "\n".join(["REBOOK E"] * 50), 50),
    (10_000, rebook_while_paused),
    (10_000, old_flight_moves),
    *[(10_000, earlier_flight_after_lower_speed, has_film) for has_film in [True, False]],
    (10_000, resume_in_place),
    (10_000, resume_from_the_start),
]


async def play(speed, scene, *arguments):
    name = " ".join([scene.__name__, *(repr(argument)[:20] for argument in arguments)])
    with tempfile.TemporaryDirectory() as folder:
        for number in range(99 - len(MEGABYTES)):
            os.makedirs(f"{folder}/media/city-guide-{number:03}")
        for megabytes in MEGABYTES:
            os.makedirs(f"{folder}/media/{megabytes}")
            with open(f"{folder}/media/{megabytes}/hd", "wb") as file:
                file.truncate(megabytes * 1_000_000)
        options = ["--listen", "127.0.0.1:0", "--media", "media", "--link-speed", str(speed)]
        server = subprocess.Popen(
            [os.path.abspath(sys.argv[1]), *options],
            cwd=folder,
            env={**os.environ, "STAFF_TOKENS": f"desk:{TOKEN}", "DATA": "data"},
            stdout=subprocess.PIPE,
            stderr=subprocess.DEVNULL,
        )
        try:
            kiosk = Kiosk(int(server.stdout.readline().split(b":")[-1]), speed)
            print(name, "-", await asyncio.wait_for(scene(kiosk, *arguments), 60), flush=True)
            return True
        except (AssertionError, TimeoutError) as failure:
            print(name, "- FAILED", repr(failure), flush=True)
            return False
        finally:
            for task in asyncio.all_tasks() - {asyncio.current_task()}:
                task.cancel()
            server.kill()
            server.wait()


def passes(scene):
    return asyncio.run(play(*scene))


if __name__ == "__main__":
    chosen = [scene for scene in SCENES if not sys.argv[2:] or scene[1].__name__ in sys.argv[2:]]
    with multiprocessing.Pool() as pool:  # Each scene has a kiosk and a link of its own.
        sys.exit(0 if all(pool.map(passes, chosen, chunksize=1)) else 1)
