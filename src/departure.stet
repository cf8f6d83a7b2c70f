// When a passenger has to leave the kiosk.
must not panic

pub type WalkSeconds = Int where 0 <= it <= 86_400

// A Moment's milliseconds since 1970. Whole milliseconds keep the sums about the link exact.
pub type Millis = Int where -(1 << 53) <= it <= 1 << 53

// The time that a passenger stands in line by, in those milliseconds. It's never an index, and many
// passengers can have the same one.
pub type Place = Int

pub data Departure { boarding: Millis, walk_seconds: WalkSeconds }

pub fn Departure.leave_by(self) -> Int {
  // Whoever leaves then reaches the gate just as boarding begins.
  claim result + @walk_seconds * 1_000 == @boarding

  @boarding - @walk_seconds * 1_000
}

// It's the time to leave, unless the passenger has kept an earlier one after a delay.
pub fn Departure.place(self, kept_place: Place?) -> Place {
  min(@leave_by(), kept_place else @leave_by())
}

// What a passenger keeps of the place that they had before they were given this departure.
pub fn Departure.keep(self, place: Place) -> Place? {
  if place < @leave_by() { place } else { none }
}

expect Departure { boarding: 600_000, walk_seconds: 240 }.leave_by() == 360_000
