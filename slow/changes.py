#!/usr/bin/env python3
"""Checks that a rebooking, a lower speed or a RESUME counts rightly in the middle of a download.

Its timings need a quiet machine, so the gate doesn't run it.
"""
import os
import sys

sys.dont_write_bytecode = True
sys.path.append(f"{os.path.dirname(__file__)}/../test")
from harness import HOUR, run
from radio import RadioKiosk

SPEED = 10_000_000  # bytes a second


async def rebook_while_paused(kiosk):
    await kiosk.leave_at("LATER", HOUR)
    ann = await kiosk.promise("A", 10, "50")
    await ann.pause(1, 9)
    await kiosk.at(3)
    ann.say("REBOOK LATER")
    return await ann.expect_done_by(15)


async def old_flight_moves(kiosk):
    await kiosk.leave_at("LATER", HOUR)
    ann = await kiosk.promise("A", 20, "50")
    await ann.pause(1, 4)
    await kiosk.at(2)
    ann.say("REBOOK LATER")
    await kiosk.at(3.2)
    await kiosk.leave_at("A", -60)
    outcome = await ann.expect_done_by(10)
    assert len(ann.heard) == 5, ann.heard
    return outcome


async def earlier_flight_after_lower_speed(kiosk, has_film):
    ann = await kiosk.promise("A", 600, "12 3")
    await kiosk.at(1)
    ann.say("SPEED 100")
    await kiosk.at(2)
    bo = await kiosk.promise("B", 30, "180") if has_film else None
    await kiosk.at(3)
    await kiosk.leave_at("A", 35)
    line, at = await ann.until("DONE")
    assert line == "DONE 12/hd" and at <= 35, (line, at)
    assert ann.heard[-3].startswith("BOARDING") and ann.heard[-2] == "WITHDRAWN 3/hd moved", ann.heard
    return f"done at {at:.2f} s", bo and await bo.expect_done_by(30)


async def resume_in_place(kiosk):
    ann, bo = await kiosk.promise("A", 30, "20", 1000), await kiosk.promise("A", None, "200")
    await kiosk.at(2)
    ann.resume("20/hd", ann.received["20/hd"])
    return await ann.expect_done_by(23), await bo.expect_done_by(25)


async def resume_from_the_start(kiosk):
    ann, bo = await kiosk.promise("A", 21, "100"), await kiosk.promise("A", None, "100")
    await kiosk.at(5)
    ann.resume("100/hd", 0)
    assert (await ann.until("PROMISED", "REFUSED", after=3))[0] == "REFUSED 100 time"
    return await bo.expect_done_by(21)


SCENES = [
    (SPEED, rebook_while_paused),
    (SPEED, old_flight_moves),
    *[(SPEED, earlier_flight_after_lower_speed, has_film) for has_film in [True, False]],
    (SPEED, resume_in_place),
    (SPEED, resume_from_the_start),
]

if __name__ == "__main__":
    run(SCENES, time_limit=60, kiosk_type=RadioKiosk)
