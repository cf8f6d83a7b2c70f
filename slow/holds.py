#!/usr/bin/env python3
"""Checks that a phone carries on after a pause, though someone ahead of it has little to spare.

Its timings need a quiet machine, so the gate doesn't run it.
"""
import asyncio
import os
import sys

sys.dont_write_bytecode = True
sys.path.append(f"{os.path.dirname(__file__)}/../test")
from harness import HOUR, run
from radio import RadioKiosk

SPEED = 10_000_000  # bytes a second


async def pause_behind_slow_phone(kiosk, length):
    ann, bo = await kiosk.promise("A", 30.5, "30", 1000), await kiosk.promise("B", 35, "100")
    await bo.pause(2, 2 + length)
    return await bo.expect_done_by(13.5 + length), await ann.expect_done_by(30.5)


async def four_pause_together(kiosk):
    ann = await kiosk.promise("A", 32, "30", 1000)
    phones = [await kiosk.promise("B", HOUR, "100") for _ in range(4)]
    await asyncio.gather(*(phone.pause(2, 8) for phone in phones))
    totals = []
    for seconds in [15, 25]:
        await kiosk.at(seconds)
        totals.append(sum(phone.received["100/hd"] for phone in phones))
    assert totals[1] - totals[0] >= 70_000_000, totals
    outcome = await ann.expect_done_by(32)
    assert not any(line.startswith("WITHDRAWN") for phone in phones for line in phone.heard)
    return outcome


async def pause_beside_stranger(kiosk):
    await kiosk.leave_at("GONE", -60)
    eve = await kiosk.promise("E", HOUR, "2")
    eve.acknowledge = lambda _: None
    await kiosk.at(0.5)
    eve.say("SPEED 1\nREBOOK GONE")

    async def trickle():
        for count in range(0, 2_000_000, 55):
            eve.say(f"ACK 2/hd {count}")
            await asyncio.sleep(0.045)

    kiosk.meanwhile(trickle())
    await kiosk.at(1)
    bo = await kiosk.promise("B", 31, "100")
    await bo.pause(5, 6.5)
    return await bo.expect_done_by(15)


SCENES = [
    *[(SPEED, pause_behind_slow_phone, length) for length in [1, 3]],
    (SPEED, four_pause_together),
    (SPEED, pause_beside_stranger),
]

if __name__ == "__main__":
    run(SCENES, time_limit=60, kiosk_type=RadioKiosk)
