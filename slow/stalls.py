#!/usr/bin/env python3
"""Stalls and wakes phones on real sockets, behind a link that they share evenly.

Its timings need a quiet machine, so the gate doesn't run it.
"""
import asyncio
import os
import socket
import sys
import time

sys.dont_write_bytecode = True
sys.path.append(f"{os.path.dirname(__file__)}/../test")
from harness import HOUR, Client, Kiosk, add_media, run
from radio import Pace

SPEED = 10_000_000  # bytes a second
MEGABYTES = {"film": 500, "guide": 50, "map": 20, "leaflet": 18}
MEGABYTES |= {f"{size}MB": size for size in [0.5, 10, 15, 40, 60, 100, 120, 150, 180, 200]}


class Phone(Client):
    """Wants one file, and only reads while it's downloading. Only its pieces take the link's time."""

    read_ahead = 32 << 10

    def __init__(self, kiosk, speed):
        super().__init__()
        self.kiosk, self.heard = kiosk, []
        self.paces = [kiosk.link] if speed is None else [kiosk.link, Pace(speed)]
        self.pauses = []  # when each begins, in seconds after the promise, and how long it lasts

    def set_options(self, connection):
        """It leaves out TCP_NODELAY, so that its ACKs may come in bursts."""
        connection.setsockopt(socket.SOL_SOCKET, socket.SO_RCVBUF, self.kiosk.buffer)

    async def read_piece(self, size):
        if self.pauses and time.time() >= self.asked_at + self.pauses[0][0]:
            await asyncio.sleep(self.pauses.pop(0)[1])
        for pace in self.paces:
            await pace.carry(size)
        return await super().read_piece(size)

    async def download(self):
        """Reads until the last word on the file, and returns it."""
        while (words := await self.download_until_line())[0] == "BOARDING":
            pass
        self.heard, self.spare = words, self.leave_by - time.time()
        return words

    def wake(self):
        self.task = self.kiosk.meanwhile(self.download())

    async def expect_done_in_time(self):
        assert (await self.download())[0] == "DONE" and self.spare >= 0, (self.heard, self.spare)
        return f"done with {self.spare:.2f} s to spare"

    async def expect_done_within(self, seconds):
        await self.expect_done_in_time()
        took = time.time() - self.asked_at
        assert took <= seconds, f"it took {took:.2f} s"
        return f"done in {took:.2f} s"


class PacedKiosk(Kiosk):
    def __init__(self, *arguments):
        super().__init__(*arguments)
        self.link, self.phones = Pace(self.speed), []
        self.buffer = 32 << 10  # The server's buffer grows to match the phone's.
        for title, megabytes in MEGABYTES.items():
            add_media(title, "pdf", int(megabytes * 1_000_000))

    async def move(self, phone, seconds_left):
        phone.leave_by = await self.set_flight(f"KL{id(phone)}", seconds_left)

    async def ask(self, title, seconds_left, speed=None, stated=None):
        phone = Phone(self, speed)
        self.phones.append(phone)
        await self.move(phone, seconds_left)
        lines = [f"SPEED {stated}", f"WANT {title}"] if stated else [f"WANT {title}"]
        await phone.open(self.port)
        phone.say("\n".join([f"HELLO KL{id(phone)}", *lines]))
        phone.answer = [await phone.next_line() for _ in range(2 + len(lines))][-1]
        phone.asked_at = time.time()
        return phone

    async def films_asleep(self, count):
        phones = [await self.ask("film", HOUR) for _ in range(count)]
        await asyncio.sleep(count + 5)
        return phones


async def wish_after_stalls(kiosk, count, seconds_left, may_refuse=False):
    sleepers = await kiosk.films_asleep(count)
    eve = await kiosk.ask("guide", seconds_left)
    if may_refuse and eve.answer == ["REFUSED", "guide", "time"]:
        return "refused"
    assert eve.answer[0] == "PROMISED", eve.answer
    for phone in sleepers:
        phone.wake()
    outcome = await eve.expect_done_in_time()
    assert not any(phone.task.done() for phone in sleepers), "a film was withdrawn"
    return outcome


async def wish_with_large_buffers(kiosk):
    """Room to write then comes over a megabyte at a time, and ACKs mustn't wait for it."""
    kiosk.buffer = 2 << 20
    return await wish_after_stalls(kiosk, 4, 9.5)


async def wish_before_stalls(kiosk):
    sleepers = [await kiosk.ask("map", 15.5) for _ in range(4)]
    eve = await kiosk.ask("guide", 16)
    for phone in sleepers:
        asyncio.get_running_loop().call_later(8, phone.wake)
    outcome = await eve.expect_done_in_time()
    await asyncio.sleep(1)
    for phone in sleepers:
        assert await phone.task in [["DONE", "map/pdf"], ["WITHDRAWN", "map/pdf", "behind"]]
    return f"{outcome}, and {sum(phone.heard[0] == 'DONE' for phone in sleepers)} maps"


async def moved_after_stalls(kiosk):
    """The guide fits its new time beside what's been written for the sleepers, but not the rest."""
    sleepers = await kiosk.films_asleep(4)
    eve = await kiosk.ask("guide", 60)
    await kiosk.move(eve, 7.5)
    await asyncio.sleep(0.1)
    for phone in sleepers:
        phone.wake()
    return await eve.expect_done_in_time()


async def canceled_while_asleep(kiosk):
    """Room is kept for the pieces in a connection until they've been read, with no ACK."""
    sleepers = await kiosk.films_asleep(10)  # One connection holds less than the guide can spare.
    for phone in sleepers:
        phone.say("CANCEL film/pdf")
        phone.acknowledge = lambda _: None
    await asyncio.sleep(0.2)
    assert (await kiosk.ask("guide", 5.1)).answer == ["REFUSED", "guide", "time"]
    for phone in sleepers:
        assert await phone.download() == ["WITHDRAWN", "film/pdf", "canceled"]
    await asyncio.sleep(0.2)
    assert (await kiosk.ask("guide", 5.1)).answer[0] == "PROMISED"
    return "refused, then promised"


async def too_slow(kiosk):
    ann = await kiosk.ask("leaflet", 3, speed=2_000_000)
    assert await ann.download() == ["WITHDRAWN", "leaflet/pdf", "behind"], ann.heard
    assert ann.received.total() < 18_000_000
    return f"withdrawn at {ann.received.total() / 1e6:.1f} MB"


async def slow_with_time(kiosk):
    ann = await kiosk.ask("leaflet", 60, speed=2_000_000)
    outcome = await ann.expect_done_in_time()
    assert ann.spare > 50
    return outcome


async def pauses_beside_films(kiosk, count, pauses):
    ann = await kiosk.ask("200MB", 30)
    ann.pauses = list(pauses)
    films = [await kiosk.ask("film", HOUR) for _ in range(count)]
    for phone in films:
        phone.wake()
    outcome = await ann.expect_done_within(20 + sum(length + 2 for _, length in pauses))
    assert not any(phone.task.done() for phone in films), "a film was withdrawn"
    return outcome


async def pause_before_next(kiosk):
    ann, bo = await kiosk.ask("150MB", 20), await kiosk.ask("150MB", 35)
    ann.pauses = [(2, 1.5)]
    return await asyncio.gather(ann.expect_done_in_time(), bo.expect_done_in_time())


async def slow_beside_fast(kiosk):
    ann, bo = await kiosk.ask("40MB", 60, speed=2_000_000), await kiosk.ask("120MB", HOUR)
    return await asyncio.gather(ann.expect_done_within(22), bo.expect_done_within(22))


async def too_slow_beside_fast(kiosk):
    ann, bo = await kiosk.ask("100MB", 15, speed=2_000_000), await kiosk.ask("100MB", 22)
    ann.wake()
    outcome = await bo.expect_done_in_time()
    assert ann.heard == ["WITHDRAWN", "100MB/pdf", "behind"], ann.heard
    return outcome


async def stated_and_could_read_faster(kiosk):
    ann = await kiosk.ask("15MB", 20, stated=1000)
    outcome = await ann.expect_done_within(16)
    assert time.time() - ann.asked_at >= 14
    return outcome


async def stated_beside_fast(kiosk):
    ann = await kiosk.ask("15MB", 20, speed=1_000_000, stated=1000)
    assert (await kiosk.ask("60MB", 10)).answer == ["REFUSED", "60MB", "time"]
    cy = await kiosk.ask("180MB", 21)
    return await asyncio.gather(ann.expect_done_in_time(), cy.expect_done_in_time())


async def delayed_beside_fast(kiosk, delay, pauses, seconds):
    ann = await kiosk.ask("15MB", 20, speed=1_000_000, stated=1000)
    bo = await kiosk.ask("180MB", 21)
    ann.pauses = list(pauses)
    both = asyncio.gather(ann.expect_done_within(seconds), bo.expect_done_in_time())
    await asyncio.sleep(0.5)
    await kiosk.move(ann, ann.leave_by + delay - time.time())
    return await both


async def stated_crowd(kiosk):
    for _ in range(200):
        (await kiosk.ask("0.5MB", 30, speed=50_000, stated=50)).wake()
    for phone in kiosk.phones:
        assert (await phone.task)[0] == "DONE", phone.heard
    took = time.time() - kiosk.phones[-1].asked_at
    assert took <= 12, f"it took {took:.2f} s"
    return f"done in {took:.2f} s"


async def stated_pause_beside_film(kiosk, megabytes, stated):
    ann = await kiosk.ask(f"{megabytes}MB", 60, speed=stated * 1000, stated=stated)
    ann.pauses = [(2, 2)]
    film = await kiosk.ask("film", HOUR)
    film.wake()
    outcome = await ann.expect_done_within(megabytes * 1000 / stated + 4)
    assert not film.task.done(), "the film was withdrawn"
    idle = time.time() - ann.asked_at - (ann.received.total() + film.received.total()) / SPEED
    assert idle <= 1.2, f"the link was idle for {idle:.2f} s"
    return f"{outcome}, with the link idle for {idle:.2f} s"


async def slower_than_stated(kiosk, speed, stated):
    ann = await kiosk.ask("100MB", 24, speed=speed * 1000, stated=stated)
    bo = await kiosk.ask("150MB", 26.5)
    ann.wake()
    return await bo.expect_done_in_time()


SCENES = [
    (wish_after_stalls, 4, 15),
    (wish_after_stalls, 4, 6, True),
    *[(wish_after_stalls, 4, seconds_left) for seconds_left in [9.5, 10, 12] for _ in range(20)],
    (wish_after_stalls, 20, 25.5),
    (wish_with_large_buffers,),
    (wish_before_stalls,),
    (moved_after_stalls,),
    (canceled_while_asleep,),
    (too_slow,),
    (slow_with_time,),
    *[(pauses_beside_films, 1, [(2, length)]) for length in [1, 1.5, 2.5, 4]],
    (pauses_beside_films, 3, [(2, 2)]),
    (pauses_beside_films, 1, [(2, 1), (8, 1), (14, 1)]),
    (pause_before_next,),
    (slow_beside_fast,),
    (too_slow_beside_fast,),
    (stated_and_could_read_faster,),
    (stated_beside_fast,),
    (delayed_beside_fast, 2, [], 16),
    (delayed_beside_fast, 10, [(2, 7)], 25),
    (stated_crowd,),
    *[(stated_pause_beside_film, *case) for case in [(15, 1000), (150, 5500), (200, 8000)]],
    *[(slower_than_stated, *case) for case in [(2000, 5000), (5000, 5700), (7000, 9000)]],
]


if __name__ == "__main__":
    run([(SPEED, *scene) for scene in SCENES], time_limit=90, kiosk_type=PacedKiosk)
