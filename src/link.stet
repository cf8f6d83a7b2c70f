// The one link that all passengers share.
must only panic explicitly

import ./departure { Departure, Millis }

// Bytes per millisecond, which is the same as kB per second. The most is 10 Gbit/s.
pub type Speed = Int where 1 <= it <= 1_250_000

// `backlog` is the bytes that have been handed to the link, and that it has yet to carry at `now`.
pub data Link { speed: Speed, now: Millis, backlog: Size = 0 }

// How many more bytes the link can carry before a passenger has to leave. It's negative if the link
// is busy until later than that.
pub fn Link.room_before(self, departure: Departure) -> i128 {
  claim result + @backlog == (departure.boarding - departure.walk_seconds * 1_000 - @now) * @speed

  i128(departure.leave_by() - @now) * @speed - @backlog
}

test "the walk and the backlog both come out of the room" {
  link = Link { speed: 10, now: 1_000, backlog: 500 }
  expect link.room_before(Departure { boarding: 9_000, walk_seconds: 5 }) == 29_500
  expect link.room_before(Departure { boarding: 9_000, walk_seconds: 9 }) == -10_500
}
