"""Emulates the link that the phones share, since the loopback has no limit of its own."""
import asyncio
import time


class Pace:
    """Lets one piece through at a time, in the order that they come."""

    def __init__(self, speed):
        self.speed, self.free_at = speed, 0

    async def carry(self, size):
        now = time.monotonic()
        self.free_at = max(self.free_at, now - 0.02) + size / self.speed  # A timer can be late.
        await asyncio.sleep(self.free_at - now)
