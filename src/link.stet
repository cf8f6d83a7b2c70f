// The one link that all passengers share.
must only panic explicitly

import ./departure { Departure, Millis }

pub const max_speed = 1_250_000  // 10 Gbit/s

// Bytes per millisecond, which is the same as kB per second.
pub type Speed = Int where 1 <= it <= max_speed

// The link is handed its bytes a little early, so that it doesn't go idle when a timer is late. Its
// backlog is refilled to the first of these once it has fallen to the second, and so is a slow
// phone's.
pub const full_backlog_ms = 250
pub const low_backlog_ms = 200

pub type BacklogMs = Int where 0 <= it <= full_backlog_ms

// `backlog` is the bytes that have been handed to the link, and that it has yet to carry at `now`.
// `elapsed` is the milliseconds that have passed, which don't go back when the clock does.
pub data Link { speed: Speed, now: Millis, backlog: Size = 0, elapsed: Size = 0 }

// How many more bytes the link can carry before a passenger has to leave. It's negative if the link
// is busy until later than that.
pub fn Link.room_before(self, departure: Departure) -> i128 {
  claim result + @backlog == (departure.boarding - departure.walk_seconds * 1_000 - @now) * @speed

  i128(departure.leave_by() - @now) * @speed - @backlog
}

// The link as it would be if passengers drew all that's outstanding for them. The backlog is the
// newest part of that, so it isn't counted again.
pub fn Link.at_worst(self, outstanding: Size) -> Link {
  claim result == Link { ..self, backlog: max(@backlog, outstanding) }

  if outstanding <= @backlog { self } else { Link { ..self, backlog: outstanding } }
}

// Whether the backlog lasts until then, so that none of the link's time is lost.
pub fn Link.is_busy_until(self, now: Millis) -> Bool {
  claim result == (now <= @now + @backlog / @speed)

  i128(now - @now) * @speed <= @backlog
}

// The link as it is at another time. If the clock has been set back, no time counts as passed.
pub fn Link.at(self, now: Millis) -> Link {
  claim result.now == now and result.speed == @speed
  claim result.backlog == max(@backlog - max(now - @now, 0) * @speed, 0)
  claim result.elapsed == @elapsed + max(now - @now, 0)

  if now <= @now { return Link { ..self, now } }
  elapsed = Size.of(@elapsed + (now - @now)) else panic("that's two million years")
  if not @is_busy_until(now) { return Link { ..self, now, elapsed, backlog: 0 } }
  Link { ..self, now, elapsed, backlog: @backlog - Size(i128(now - @now) * @speed) }
}

test "the backlog drains at the link's speed, and stays as it is if the clock goes back" {
  link = Link { speed: 10, now: 1_000, backlog: 500 }
  expect [1_020, 2_000, 0].map(now => link.at(now).backlog) == [300, 0, 500]
}

test "the walk and the backlog both come out of the room" {
  link = Link { speed: 10, now: 1_000, backlog: 500 }
  expect link.room_before(Departure { boarding: 9_000, walk_seconds: 5 }) == 29_500
  expect link.room_before(Departure { boarding: 9_000, walk_seconds: 9 }) == -10_500
}
