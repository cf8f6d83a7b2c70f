// What phones really draw on the link, as their ACKs show it. The plan only knows what they've been
// given. conduct.stet judges them by this.
import ./departure { Millis }
import ./link { Link }

// The link counts as full while it carries more than this much of its stated speed.
const full_percent = 90

// ACKs come in bursts, so a link that has been full for long counts as full for this much longer.
const max_surplus_ms = 250

// A passenger's pace is what they've drawn in about this long.
const pace_ms = 500

// Bursts can make this much difference between the paces of phones that share the link evenly.
const burst_ms = 150

// A longer gap between a phone's ACKs is a pause.
const pause_ms = 250

pub type Meter {
  read_at: Millis,
  drawn: Size = 0,      // since then
  last_step: Size = 0,  // what the last ACK was for, which is a lot of a slow link's time
  full_for_ms: Int = 0,
  surplus: Size = 0,  // what has been drawn beyond `full_percent` in that time
}

// What the link did between two readings.
pub data Reading {
  ms: Int,
  unused: i128,  // what it could have carried as well, which is negative after a burst of ACKs
  full_for_ms: Int,
}

pub fn Meter.new(now: Millis) -> Meter { Meter { read_at: now } }

pub fn Meter.count(edit self, bytes: Size) {
  @drawn += bytes
  @last_step = bytes
}

pub fn Meter.take_reading(edit self, link: Link) -> Reading {
  ms = max(link.now - replace(edit @read_at, link.now), 0)  // The clock can be set back.
  drawn = replace(edit @drawn, 0)
  capacity = i128(ms) * link.speed
  surplus = @surplus + drawn - capacity * full_percent / 100
  @surplus = Size(min(max(surplus, 0), max_surplus_ms * link.speed + @last_step))
  @full_for_ms = if @surplus > 0 { @full_for_ms + ms } else { 0 }
  Reading { ms, unused: capacity - drawn, full_for_ms: @full_for_ms }
}

// Whether a slow phone is drawing all that it said it could. That's read as a full link is.
pub type Speedometer { meter: Meter, pub readonly is_at_speed: Bool = false }

pub fn Speedometer.new(now: Millis) -> Speedometer { Speedometer { meter: Meter(now) } }

// Takes the phone at its word, until it has had time to acknowledge a piece of that size.
pub fn Speedometer.trusting(own_link: Link, piece: Size) -> Speedometer {
  surplus = max_surplus_ms * own_link.speed + piece
  Speedometer {
    meter: Meter { read_at: own_link.now, last_step: piece, surplus },
    is_at_speed: true,
  }
}

pub fn Speedometer.count(edit self, bytes: Size) { @meter.count(bytes) }

pub fn Speedometer.take_reading(edit self, own_link: Link) {
  @is_at_speed = @meter.take_reading(own_link).full_for_ms > if @is_at_speed { 0 } else { burst_ms }
}

// How one passenger has used the link.
pub type Pace {
  pub readonly drawn: Size = 0,  // lately
  last_step: Size = 0,           // what their last ACK was for

  // What the link could have carried as well, since they began to fall behind.
  pub readonly unused: i128 = 0,
  pub readonly unused_outside_pauses: i128 = 0,

  // The gap since they last drew, which may yet turn out to be a pause.
  gap_ms: Int = 0,
  unused_in_gap: i128 = 0,
}

pub fn Pace.new() -> Pace { Pace {} }

pub fn Pace.count(edit self, bytes: Size) {
  @drawn += bytes
  @last_step = bytes
  unused = replace(edit @unused_in_gap, 0)
  if replace(edit @gap_ms, 0) <= pause_ms {
    @unused_outside_pauses = max(@unused_outside_pauses + unused, 0)
  }
}

pub fn Pace.note_lagging(edit self, reading: Reading) {
  least = min(@drawn, 1)
  @pass_time(reading)

  // In a large crowd their pieces are far apart, so only room on the link shows that they've
  // stopped.
  @drawn = if reading.full_for_ms == 0 { 0 } else { max(@drawn, least) }
}

// `overdue` is what they have outstanding beyond the link's backlog.
pub fn Pace.note_keeping_up(edit self, reading: Reading, overdue: Size) {
  @pass_time(reading)
  @unused = min(@unused, overdue)
  @unused_outside_pauses = min(@unused_outside_pauses, overdue)
}

// A slow phone never makes up for a pause, so that's forgiven once it's keeping up again.
pub fn Pace.forget_pauses(edit self) { @unused = min(@unused, @unused_outside_pauses) }

fn Pace.pass_time(edit self, reading: Reading) {
  @drawn = @drawn * max(pace_ms - reading.ms, 0) / pace_ms
  @unused = max(@unused + reading.unused, 0)
  @gap_ms += reading.ms
  @unused_in_gap += reading.unused
}

// Whether the difference is more than bursts could make.
pub fn Pace.is_clearly_below(self, other: Pace, link: Link) -> Bool {
  other.drawn - @drawn > burst_ms * link.speed + other.last_step
}
