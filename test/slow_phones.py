#!/usr/bin/env python3
"""Fills the built kiosk with phones that have each stated a low speed."""
import asyncio
import sys
import time

sys.dont_write_bytecode = True
from harness import MAX_DOWNLOADS, MAX_PASSENGERS, add_media, run

LINK_SPEED = 12_500_000  # bytes a second
PHONE_SPEED = 10_000  # Together they take 80% of the link.
TITLES = [f"small{number}" for number in range(MAX_DOWNLOADS)]
REQUEST = f"SPEED {PHONE_SPEED // 1000}\nWANT " + " ".join(TITLES)


def add_titles():
    for title in TITLES:
        add_media(title, "sd", PHONE_SPEED * 1000)


async def promise_in_turn(passengers):
    """They acknowledge nothing yet, since the server is slow to list media while a crowd downloads."""
    for passenger in passengers:
        passenger.say(REQUEST)
        while passenger.tally["PROMISED"] < MAX_DOWNLOADS:
            words, piece = await passenger.next_message()
            assert piece is None, words
            passenger.hear(words)


async def until_heard(passengers, word, count):
    while sum(passenger.tally[word] for passenger in passengers) < count:
        await asyncio.sleep(0.02)


async def check_slow_crowd(kiosk, askers):
    """A full kiosk of slow phones all download at once, and then their flight moves earlier.

    The last `askers` of them ask while the others download.
    """
    add_titles()
    await kiosk.set_flight("KL7", 2_000_000)

    passengers = [await kiosk.connect("HELLO KL7") for _ in range(MAX_PASSENGERS)]
    started = time.monotonic()
    await promise_in_turn(passengers[:-askers])
    readers = [kiosk.meanwhile(passenger.keep_up()) for passenger in passengers]
    for passenger in passengers[-askers:]:
        passenger.say(REQUEST)
    await until_heard(passengers, "PROMISED", MAX_PASSENGERS * MAX_DOWNLOADS)
    print(f"10,000 promises to slow phones took {time.monotonic() - started:.2f} s")

    before = [passenger.received.total() for passenger in passengers]
    await asyncio.sleep(4)
    for passenger, had in zip(passengers, before):
        assert passenger.received.total() - had >= 3 * PHONE_SPEED, "a phone was kept waiting"
        assert passenger.received.total() <= (time.monotonic() - started + 0.25) * PHONE_SPEED

    # A phone takes 1,000 s over each of its downloads, after 0.8 s for each one ahead of them. So the
    # first 938 have time for all ten, as do a few more by now, and the rest have time for nine. What
    # has been downloaded comes off the time, or on a slow machine there might be enough for them all.
    downloaded = sum(passenger.received.total() for passenger in passengers)
    started = time.monotonic()
    await kiosk.set_flight("KL7", 17_500 - downloaded / LINK_SPEED)
    await until_heard(passengers, "BOARDING", MAX_PASSENGERS)
    elapsed = time.monotonic() - started
    print(f"1,000 slow phones heard of their flight in {elapsed:.2f} s")
    assert elapsed < 2, "they weren't told at once"
    await until_heard(passengers, "WITHDRAWN", 1)
    losses = [passenger.tally["WITHDRAWN"] for passenger in passengers]
    assert max(losses) == 1 and sum(losses) <= 62, sum(losses)

    for passenger, reader in zip(passengers, readers):
        reader.cancel()
        passenger.reset()


if __name__ == "__main__":
    run([(LINK_SPEED, check_slow_crowd, 5)], time_limit=240)
