#!/usr/bin/env python3
"""Checks that the answers to a flood of requests leave a tight promise and a newcomer their time.

Its timings need a quiet machine, so the gate doesn't run it.
"""
import os
import sys

sys.dont_write_bytecode = True
sys.path.append(f"{os.path.dirname(__file__)}/../test")
from harness import HOUR, run
from radio import MEGABYTES, RadioKiosk

SPEED = 1_000_000  # bytes a second
REFUSED_LIST = "WANT" + f" {'x' * 64}" * 20


async def pester(kiosk, request, lines, reconnects):
    while True:
        eve, due = await kiosk.arrive("E"), 2
        while not (reconnects and due > 2):
            eve.say(request)
            due += lines
            await eve.until("", after=due - 1)
        await eve.close()


async def flood(kiosk, count, request, lines, reconnects=False, head_start=0):
    for number in range(99 - len(MEGABYTES)):
        os.mkdir(f"media/city-guide-{number:03}")
    await kiosk.leave_at("E", HOUR)
    strangers = [kiosk.meanwhile(pester(kiosk, request, lines, reconnects)) for _ in range(count)]
    await kiosk.at(head_start)
    ann = await kiosk.promise("A", head_start + 21, "20")
    await kiosk.at(head_start + 5)
    cy = await kiosk.arrive("E")
    cy.say("TITLES")
    wait = (await cy.until("END"))[1] - head_start - 5
    assert wait <= 2 or reconnects, f"a newcomer waited {wait:.2f} s"
    outcome = await ann.expect_done_by(head_start + 21)
    assert not any(stranger.done() for stranger in strangers)
    return f"{outcome}, and a newcomer waited {wait:.2f} s"


SCENES = [
    *[(SPEED, flood, count, "TITLES", 100) for count in [1, 5, 200]],
    (SPEED, flood, 5, REFUSED_LIST, 20),
    (SPEED, flood, 5, "TITLES", 100, True),
    (SPEED, flood, 20, "\n".join(["TITLES"] * 50), 5000, False, 3),
    (SPEED, flood, 50, "\n".join(["REBOOK E"] * 50), 50),
]

if __name__ == "__main__":
    run(SCENES, time_limit=60, kiosk_type=RadioKiosk)
