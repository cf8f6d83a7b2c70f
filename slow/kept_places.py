#!/usr/bin/env python3
"""Delays a full kiosk of slow phones, so that all of them keep their places.

With test/slow_phones.py it would take over a minute, so the gate doesn't run it:
`stet build && PORT=9000 PROGRAM=$PWD/tmp/main slow/kept_places.py`
"""
import asyncio
import os
import sys
import tempfile
import time

sys.dont_write_bytecode = True
sys.path.insert(0, os.path.join(os.path.dirname(os.path.abspath(__file__)), "..", "test"))
from kiosk import MAX_DOWNLOADS, MAX_PASSENGERS, Client, open_media, run_against_server, set_flight
from slow_phones import keep_up, read_promises, until_heard


async def check_kept_places(desk):
    """The crowd can't wait for the two large downloads after it."""
    titles = [f"small{number}" for number in range(MAX_DOWNLOADS)]
    for title in titles:
        with open_media(title, "sd") as file:
            file.truncate(10_000_000)
    for title in ["epic", "saga"]:
        with open_media(title, "hd") as file:
            file.truncate(10_000_000_000)
    await set_flight(desk, "KL7", 18_100)
    await set_flight(desk, "KL8", 18_110)
    crowd = [await Client.connect("HELLO KL7") for _ in range(MAX_PASSENGERS - 1)]
    passengers = crowd + [await Client.connect("HELLO KL8")]
    for passenger in passengers:
        passenger.heard = []
    for passenger in crowd:
        passenger.say("SPEED 10\nWANT " + " ".join(titles))
        await read_promises(passenger)
    readers = [asyncio.create_task(keep_up(passenger)) for passenger in passengers]
    passengers[-1].say("WANT epic saga")
    await until_heard(passengers[-1:], "PROMISED", 2)

    started = time.monotonic()
    await set_flight(desk, "KL7", 18_120)
    await until_heard(crowd, "BOARDING", len(crowd))
    elapsed = time.monotonic() - started
    print(f"999 slow phones heard of their delay in {elapsed:.2f} s")
    assert elapsed < 2, "they weren't told at once"

    # While places are kept, a change to any flight is a chance to give them up.
    started = time.monotonic()
    for number in range(50):
        await set_flight(desk, f"AF{number}", 3600)
    print(f"50 other flights were added in {time.monotonic() - started:.2f} s")
    assert not any("WITHDRAWN" in passenger.heard for passenger in passengers)

    # Going first would leave the last slow phone time for only half of its downloads.
    await set_flight(desk, "KL9", 5_500)
    started = time.monotonic()
    crowd[-1].say("REBOOK KL9")
    await until_heard(crowd[-1:], "WITHDRAWN", 5)
    print(f"a rebooking among kept places took {time.monotonic() - started:.2f} s")
    assert sum(passenger.heard.count("WITHDRAWN") for passenger in passengers) == 5
    crowd[-1].heard.clear()

    # Neither line has time for either large download, so both lines are searched.
    started = time.monotonic()
    await set_flight(desk, "KL8", 1_000)
    await until_heard(passengers[-1:], "WITHDRAWN", 2)
    elapsed = time.monotonic() - started
    print(f"an earlier flight among kept places withdrew two downloads in {elapsed:.2f} s")
    assert elapsed < 2, "they weren't told at once"
    assert not any("WITHDRAWN" in passenger.heard for passenger in crowd)

    for passenger, reader in zip(passengers, readers):
        reader.cancel()
        passenger.reset()


with tempfile.TemporaryDirectory() as folder:
    os.chdir(folder)
    run_against_server(check_kept_places)
