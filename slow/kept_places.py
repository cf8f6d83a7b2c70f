#!/usr/bin/env python3
"""Delays a full kiosk of slow phones, so that all of them keep their places.

Its timings need a quiet machine, so the gate doesn't run it.
"""
import os
import sys
import time

sys.dont_write_bytecode = True
sys.path.append(f"{os.path.dirname(__file__)}/../test")
from harness import MAX_PASSENGERS, add_media, run
from slow_phones import LINK_SPEED, add_titles, promise_in_turn, until_heard


async def check_kept_places(kiosk):
    """The crowd can't wait for the two large downloads after it."""
    add_titles()
    for title in ["epic", "saga"]:
        add_media(title, "hd", 10_000_000_000)
    await kiosk.set_flight("KL7", 18_100)
    await kiosk.set_flight("KL8", 18_110)
    crowd = [await kiosk.connect("HELLO KL7") for _ in range(MAX_PASSENGERS - 1)]
    passengers = crowd + [await kiosk.connect("HELLO KL8")]
    await promise_in_turn(crowd)
    readers = [kiosk.meanwhile(passenger.keep_up()) for passenger in passengers]
    passengers[-1].say("WANT epic saga")
    await until_heard(passengers[-1:], "PROMISED", 2)

    started = time.monotonic()
    await kiosk.set_flight("KL7", 18_120)
    await until_heard(crowd, "BOARDING", len(crowd))
    elapsed = time.monotonic() - started
    print(f"999 slow phones heard of their delay in {elapsed:.2f} s")
    assert elapsed < 2, "they weren't told at once"

    # While places are kept, a change to any flight is a chance to give them up.
    started = time.monotonic()
    for number in range(50):
        await kiosk.set_flight(f"AF{number}", 3600)
    print(f"50 other flights were added in {time.monotonic() - started:.2f} s")
    assert not any(passenger.tally["WITHDRAWN"] for passenger in passengers)

    # Going first would leave the last slow phone time for only half of its downloads.
    await kiosk.set_flight("KL9", 5_500)
    started = time.monotonic()
    crowd[-1].say("REBOOK KL9")
    await until_heard(crowd[-1:], "WITHDRAWN", 5)
    print(f"a rebooking among kept places took {time.monotonic() - started:.2f} s")
    assert sum(passenger.tally["WITHDRAWN"] for passenger in passengers) == 5
    crowd[-1].tally.clear()

    # Neither line has time for either large download, so both lines are searched.
    started = time.monotonic()
    await kiosk.set_flight("KL8", 1_000)
    await until_heard(passengers[-1:], "WITHDRAWN", 2)
    elapsed = time.monotonic() - started
    print(f"an earlier flight among kept places withdrew two downloads in {elapsed:.2f} s")
    assert elapsed < 2, "they weren't told at once"
    assert not any(passenger.tally["WITHDRAWN"] for passenger in crowd)

    for passenger, reader in zip(passengers, readers):
        reader.cancel()
        passenger.reset()


if __name__ == "__main__":
    run([(LINK_SPEED, check_kept_places)], time_limit=240)
