#!/usr/bin/env python3
"""Fills the built kiosk with phones that have each stated a low speed."""
import asyncio
import sys
import time

sys.dont_write_bytecode = True
from kiosk import MAX_DOWNLOADS, MAX_PASSENGERS, Client, open_media, run_against_server, set_flight


async def read_promises(passenger):
    """It acknowledges nothing yet, since the server is slow to list media while a crowd downloads."""
    while passenger.heard.count("PROMISED") < MAX_DOWNLOADS:
        words, piece = await passenger.next_message()
        assert piece is None, words
        passenger.heard.append(words[0])


async def keep_up(passenger):
    while True:
        words, piece = await passenger.next_message()
        if piece is None:
            passenger.heard.append(words[0])
        else:
            passenger.received = int(words[2]) + len(piece)
            passenger.say(f"ACK {words[1]} {passenger.received}")


async def until_heard(passengers, word, count):
    while sum(passenger.heard.count(word) for passenger in passengers) < count:
        await asyncio.sleep(0.02)


async def check_slow_crowd(desk):
    """A full kiosk of slow phones all download at once, and then their flight moves earlier."""
    speed, seconds = 10_000, 1000  # Together they take 80% of the link.
    titles = [f"small{number}" for number in range(MAX_DOWNLOADS)]
    for title in titles:
        with open_media(title, "sd") as file:
            file.truncate(speed * seconds)
    await set_flight(desk, "KL7", 2_000_000)

    passengers = [await Client.connect("HELLO KL7") for _ in range(MAX_PASSENGERS)]
    started = time.monotonic()
    for passenger in passengers:
        passenger.heard, passenger.received = [], 0
    request = f"SPEED {speed // 1000}\nWANT " + " ".join(titles)
    for passenger in passengers[:-5]:
        passenger.say(request)
        await read_promises(passenger)

    # The last few ask while the rest download.
    readers = [asyncio.create_task(keep_up(passenger)) for passenger in passengers]
    for passenger in passengers[-5:]:
        passenger.say(request)
    await until_heard(passengers, "PROMISED", MAX_PASSENGERS * MAX_DOWNLOADS)
    print(f"10,000 promises to slow phones took {time.monotonic() - started:.2f} s")

    before = [passenger.received for passenger in passengers]
    await asyncio.sleep(4)
    for passenger, had in zip(passengers, before):
        assert passenger.received - had >= 3 * speed, "a phone was kept waiting"
        assert passenger.received <= (time.monotonic() - started + 0.25) * speed

    # A phone takes 1,000 s over each of its downloads, after 0.8 s for each one ahead of them. So the
    # first 938 have time for all ten, as do a few more by now, and the rest have time for nine.
    started = time.monotonic()
    await set_flight(desk, "KL7", 17_500)
    await until_heard(passengers, "BOARDING", MAX_PASSENGERS)
    elapsed = time.monotonic() - started
    print(f"1,000 slow phones heard of their flight in {elapsed:.2f} s")
    assert elapsed < 2, "they weren't told at once"
    await until_heard(passengers, "WITHDRAWN", 1)
    losses = [passenger.heard.count("WITHDRAWN") for passenger in passengers]
    assert max(losses) == 1 and sum(losses) <= 62, sum(losses)

    for passenger, reader in zip(passengers, readers):
        reader.cancel()
        passenger.reset()


if __name__ == "__main__":
    run_against_server(check_slow_crowd)
