#!/usr/bin/env python3
"""Checks the built kiosk on real sockets: when it's full, under floods, and as its media change."""
import asyncio
import os
import sys
import time

sys.dont_write_bytecode = True
from harness import MAX_DOWNLOADS, MAX_PASSENGERS, add_media, open_media, run

LINK_SPEED = 12_500_000  # bytes a second
FLOODERS = 400


async def check_rebooking(kiosk, passenger, titles):
    """The last in a full line goes to its head with half of their promises, and then loses those."""
    for flight, seconds_left, lost in [("KL9", 590, titles[5:]), ("KL0", -60, titles[:5])]:
        await kiosk.set_flight(flight, seconds_left)
        started = time.monotonic()
        assert await passenger.ask(f"REBOOK {flight}") == await kiosk.desk.ask(f"SHOW {flight}")
        for title in lost:
            assert await passenger.next_line() == ["WITHDRAWN", f"{title}/hd", "moved"]
        elapsed = time.monotonic() - started
        print(f"a rebooking beside 9,990 other promises took {elapsed:.3f} s")
        assert elapsed < 2, "they weren't told at once"

    assert await passenger.ask("REBOOK KL2") == await kiosk.desk.ask("SHOW KL2")
    passenger.say("WANT " + " ".join(titles))
    for _ in titles:
        assert (await passenger.next_line())[0] == "PROMISED"


async def check_full_kiosk(kiosk):
    """Every passenger has as many promises as they may, and then their flight moves earlier."""
    titles = [f"title{number}" for number in range(MAX_DOWNLOADS)]
    for title in titles:
        add_media(title, "hd", 100 * LINK_SPEED)
    await kiosk.set_flight("KL2", 2_000_000)

    started = time.monotonic()
    passengers = [await kiosk.connect("HELLO KL2") for _ in range(MAX_PASSENGERS)]
    for passenger in passengers:
        passenger.say("WANT " + " ".join(titles))
        for _ in titles:
            assert (await passenger.next_line())[0] == "PROMISED"
    print(f"10,000 promises took {time.monotonic() - started:.2f} s")
    assert (await kiosk.connect("HELLO KL2")).greeted == ["ERR", "full"]

    # With one slow phone among them, a small change takes the longest search that there can be.
    assert await passengers[-1].ask("SPEED 12499") == ["SPEED", "12499"]
    started = time.monotonic()
    await kiosk.set_flight("KL2", 1_999_999)
    for passenger in passengers:
        assert (await passenger.next_line())[0] == "BOARDING"
    elapsed = time.monotonic() - started
    print(f"the longest search was heard of in {elapsed:.2f} s")
    assert elapsed < 2, "they weren't told at once"
    assert await passengers[-1].ask("SPEED 12500") == ["SPEED", "12500"]

    await check_rebooking(kiosk, passengers[-1], titles)

    # There's time for half of the promises, and the newest are the ones that go.
    kept = MAX_PASSENGERS // 2
    started = time.monotonic()
    await kiosk.set_flight("KL2", kept * MAX_DOWNLOADS * 100 + 30)
    for passenger in passengers[kept:]:
        assert (await passenger.next_line())[0] == "BOARDING"
        for _ in titles:
            assert (await passenger.next_line())[::2] == ["WITHDRAWN", "moved"]
    print(f"5,000 withdrawals were heard in {time.monotonic() - started:.2f} s")

    for passenger in passengers[:kept]:
        assert (await passenger.next_line())[0] == "BOARDING"
        assert await passenger.ask("EDITIONS none") == ["END"]

    # They all stall, and the room that's kept for them mustn't use up the later checks' time.
    await kiosk.set_flight("KL2", 2_000_000)
    return passengers


async def check_resumed_film(kiosk):
    film = os.urandom(4 * LINK_SPEED)
    with open_media("film", "hd") as file:
        file.write(film)
    await kiosk.set_flight("KL1", 3600)

    started = time.monotonic()
    ann = await kiosk.connect("HELLO KL1")
    _, edition, _, version = await ann.ask("WANT film")
    first_half = await ann.download_up_to(edition, len(film) // 2)

    back = await kiosk.connect(f"HELLO KL1 {ann.greeted[1]}")
    back.received = ann.received
    assert await ann.next_line() == ["BYE", "replaced"]
    assert (await back.ask(f"RESUME {edition} {version} {len(first_half)}"))[0] == "PROMISED"
    rest = await back.download_up_to(edition, len(film))
    assert await back.next_line() == ["DONE", edition]
    assert first_half + rest == film

    elapsed = time.monotonic() - started
    print(f"4 s of film took {elapsed:.2f} s")
    assert elapsed >= 3.7, "the link ran faster than its stated speed"


async def check_flood(kiosk, line):
    """A film is promised with time to spare, and then other passengers ask without a pause."""
    await kiosk.set_flight("KL5", 3600)
    flooders = await asyncio.gather(*(kiosk.connect("HELLO KL5") for _ in range(FLOODERS)))

    # Ann's time only starts once she's answered, since the last flood may still be in line.
    await kiosk.set_flight("KL4", 3600)
    ann = await kiosk.connect("HELLO KL4")
    assert (await ann.ask("WANT short"))[0] == "PROMISED"
    started = time.monotonic()
    await kiosk.set_flight("KL4", 8)

    for flooder in flooders:
        flooder.say("\n".join([line] * (48_000 // len(line + "\n"))))
    await ann.download_up_to("short/hd", LINK_SPEED // 2)
    ann.say("CANCEL epic/0")  # This waits its turn, and mustn't hold up her pieces or her ACKs.
    await ann.download_up_to("short/hd", 3 * LINK_SPEED)
    elapsed = time.monotonic() - started
    print(f"3 s of film took {elapsed:.2f} s beside a flood of {line.split()[0]}")
    assert elapsed < 8, "the film was late"
    assert await ann.next_line() == ["DONE", "short/hd"]

    for flooder in flooders:
        assert not flooder.writer.is_closing() and not flooder.reader.at_eof(), "it was cut off"
        flooder.reset()
    ann.writer.close()


async def check_floods(kiosk):
    add_media("short", "hd", 3 * LINK_SPEED)
    for edition in range(4):
        add_media("epic", edition, 4000 * LINK_SPEED)  # No flooder has time for it.
    for number in range(3000):
        os.mkdir(f"media/empty{number}")

    # There's a line of each kind, and one that isn't a command.
    for line in [
        "WANT" + " epic" * 20,
        "TITLES",
        "EDITIONS epic",
        "RESUME epic/0 stale 1",
        "CANCEL epic/0",
        "SPEED 5",
        "REBOOK KL2\nREBOOK KL5",
        "ACK epic/0 0",
        "NONSENSE",
    ]:
        await check_flood(kiosk, line)


async def check_odd_files(kiosk):
    """A link isn't offered, and a file that's cut short is noticed even if its time is put back."""
    with open_media("guide", "pdf") as file:
        file.write(bytes(2000))
    os.symlink(os.path.abspath("media/guide/pdf"), "media/guide/link")
    os.symlink(os.path.abspath("media/guide"), "media/shortcut")
    await kiosk.set_flight("KL3", 3600)

    ann = await kiosk.connect("HELLO KL3")
    assert await ann.ask("WANT guide/link") == ["REFUSED", "guide", "missing"]
    assert await ann.ask("WANT shortcut") == ["REFUSED", "shortcut", "missing"]
    _, edition, _, version = await ann.ask("WANT guide")
    await ann.download_up_to(edition, 2000)
    assert await ann.next_line() == ["DONE", edition]

    before = os.stat("media/guide/pdf")
    os.truncate("media/guide/pdf", 1500)
    os.utime("media/guide/pdf", ns=(before.st_atime_ns, before.st_mtime_ns))
    assert await ann.ask(f"RESUME {edition} {version} 1000") == ["ERR", "changed"]
    ann.writer.close()


async def check_corrected_file(kiosk, written_as):
    """A file's last byte changes, but not its size or time. No download goes on from the old one."""
    size = 3 * LINK_SPEED  # It's more than can be sent with no ACK.
    add_media("map", "pdf", size)
    before = os.stat("media/map/pdf")
    ann = await kiosk.connect("HELLO KL3")
    _, edition, _, version = await ann.ask("WANT map")
    await ann.download_up_to(edition, LINK_SPEED // 2)

    with open(os.open(written_as, os.O_WRONLY | os.O_CREAT), "wb") as file:
        file.seek(size - 1)
        file.write(b"!")
    os.utime(written_as, ns=(before.st_atime_ns, before.st_mtime_ns))
    os.rename(written_as, "media/map/pdf")

    words = await ann.download_until_line()
    assert words == ["WITHDRAWN", edition, "changed"], words
    assert await ann.ask(f"RESUME {edition} {version} 1000") == ["ERR", "changed"]
    ann.writer.close()


async def check_lost_media(kiosk):
    await kiosk.set_flight("KL6", 3600)
    ann = await kiosk.connect("HELLO KL6")
    _, edition, _, version = await ann.ask("WANT film")
    assert await ann.ask(f"CANCEL {edition}") == ["WITHDRAWN", edition, "canceled"]
    resume = f"RESUME {edition} {version} 0"

    os.rename("media", "elsewhere")
    for line in ["TITLES", "EDITIONS film", "WANT film guide", resume]:
        answer = await ann.ask(line)
        assert answer == ["ERR", "down"], (line, answer)
    os.rename("elsewhere", "media")
    assert (await ann.ask(resume))[:2] == ["PROMISED", edition]
    assert await ann.ask("WANT nothing") == ["REFUSED", "nothing", "missing"]
    assert await ann.ask("EDITIONS guide") == ["EDITION", "guide/pdf", "1500"]
    ann.writer.close()


async def check_half_closed(kiosk):
    """A client that has stopped sending still gets its answers."""
    ann = await kiosk.connect("HELLO KL3")
    ann.say("WANT opera\nEDITIONS opera")
    ann.writer.write_eof()
    assert await ann.reader.read() == b"REFUSED opera missing\nEND\n"


async def check_all(kiosk):
    crowd = await check_full_kiosk(kiosk)
    await check_resumed_film(kiosk)  # It shares the link with the crowd's 5,000 promises.
    await check_floods(kiosk)
    await check_odd_files(kiosk)
    for written_as in ["media/map/pdf", "media/map/.new"]:  # in place, and by a rename
        await check_corrected_file(kiosk, written_as)
    await check_half_closed(kiosk)
    await check_lost_media(kiosk)
    for passenger in crowd:
        passenger.writer.close()


if __name__ == "__main__":
    run([(LINK_SPEED, check_all)], time_limit=240)
