// Judges how a passenger's phone is keeping up, from what meter.stet measures. A phone that keeps
// up is in none of these states, and one that doesn't may be in several. Each has a section below,
// which says what begins and ends it.
//
//   State      The phone                              So the kiosk
//   lagging    has been too long over its bytes       asks whether it's crowded or at fault
//   crowded    may only be short of the link's time   gives those after it no turns
//   at fault   lags, and can't blame others           may withdraw its downloads for a later one's
//   held back  lags behind someone who can't wait     gives it no turns or pieces
//   draining   is slow, and at speed but far behind   gives it no turns, and keeps its share for it
part of passenger

pub type Conduct {
  // These states last. Lagging and being at fault are worked out afresh each time.
  pub readonly is_crowded: Bool = false,
  pub readonly is_held_back: Bool = false,
  pub readonly is_draining: Bool = false,

  // The phone is judged by these readings.
  pub readonly pace: Pace = Pace(),
  speedometer: Speedometer? = none,  // for a slow phone
  pub readonly last_turn: Millis = 0,
  kept_up_at: Millis = 0,  // its last turn that didn't find it lagging
}

pub fn Conduct.new() -> Conduct { Conduct {} }

// What's known of all the phones together, at one reading.
pub data Survey {
  reading: Reading,
  fastest: Pace,
  drawing: Size,    // all that's outstanding for those who are drawing on the link
  may_retry: Bool,  // Everyone who isn't at fault has `spare_to_retry_ms`.
}

// Begins and ends crowding and draining.
pub fn Passenger.note_reading(edit self, survey: Survey, link: Link) {
  own_link = @own_link(link)
  if edit @conduct.speedometer is some(speedometer) { speedometer.take_reading(own_link) }

  stays_draining = @conduct.is_draining and not @has_drained(own_link)
  if @is_at_speed() {
    begins_draining = @begins_draining(own_link)
    is_squeezed = begins_draining and @others_have_old_bytes(survey, link)
    @conduct.is_draining = begins_draining or stays_draining
    @conduct.is_crowded =
      (@conduct.is_crowded or is_squeezed) and @conduct.is_draining and @may_be_fast(survey, link)
  } else {
    @conduct.is_crowded = (@conduct.is_crowded or @is_lagging(link)) and @may_be_fast(survey, link)
    @conduct.is_draining = stays_draining and @conduct.is_crowded
  }

  @note_pace(survey.reading, link)
}

// ## Lagging

// A phone lags for just as long as it's overdue, and isn't at its stated speed. A slow phone can't
// draw faster to make up for lost time, so it only has to keep to that speed.
pub fn Passenger.is_lagging(self, link: Link) -> Bool { @is_overdue(link) and not @is_at_speed() }

// How soon bytes are acknowledged by a passenger who keeps up. It allows for the link's backlog.
const keeping_up_ms = 750

// Whether more is outstanding than someone who keeps up could have, this long after their last
// turn.
fn Passenger.is_overdue(self, link: Link) -> Bool {
  ms_allowed = (keeping_up_ms - (link.now - @conduct.last_turn)).clamp(0, keeping_up_ms)
  @outstanding() > ms_allowed * @receiver.speed_on(link)
}

// Only a slow phone can be.
fn Passenger.is_at_speed(self) -> Bool { @conduct.speedometer?.is_at_speed else false }

// A crowded link can make a good phone lag, or miss its turns, for up to this long.
const lately_ms = 2_000

pub fn Passenger.has_kept_up_lately(self, link: Link) -> Bool {
  not @is_lagging(link) or @conduct.is_crowded or link.now - @conduct.kept_up_at <= lately_ms
}

// ## Crowded

// A phone becomes crowded when it lags, or when it begins draining while others have old bytes. It
// stops once it can't be taken to be fast, or is at its stated speed and isn't draining.

// Phones that draw each turn as it comes have less than this of the link's time outstanding.
const between_turns_ms = 100

// A phone has proved slow once it has left this much of the link's time unused without pausing.
const proved_slow_ms = 500

// It's tried again once the link has been full for this long.
const retry_after_ms = 1_000

// That wastes a little of the link's time, so it's only done while everyone who isn't at fault has
// this much to spare. That covers the end that other downloads may compete with.
pub const spare_to_retry_ms = 750

// Once the link has been full for this long, a crowded passenger is left to catch up.
pub const catch_up_after_ms = 2_000

// A phone that's only a little slow would fall a window behind again, so that needs more time.
pub const spare_to_catch_up_ms = spare_to_retry_ms + window_ms

// Whether it may be only the link that holds them up. That's shared evenly, so it isn't if it has
// room, or if someone else draws faster.
fn Passenger.may_be_fast(self, survey: Survey, link: Link) -> Bool {
  survey.reading.full_for_ms > 0
    and @is_drawing()
    and not @conduct.pace.is_clearly_below(survey.fastest, link)
    and (not @has_proved_slow(link) or @may_be_retried(survey, link))
}

fn Passenger.has_proved_slow(self, link: Link) -> Bool {
  @conduct.pace.unused_outside_pauses > proved_slow_ms * link.speed
}

// A phone that's slower than it said isn't tried again, since that would use up others' time.
fn Passenger.may_be_retried(self, survey: Survey, link: Link) -> Bool {
  survey.may_retry and survey.reading.full_for_ms > retry_after_ms and not @receiver.is_slow(link)
}

// Those can crowd a slow phone so little that it stays at speed, and only falls slowly behind.
fn Passenger.others_have_old_bytes(self, survey: Survey, link: Link) -> Bool {
  survey.drawing - @outstanding() > between_turns_ms * link.speed
}

// A fast phone that was given turns as fast as it drew would lag for ever. It needs none while it
// has more than the link's backlog still to receive.
pub fn Passenger.needs_to_catch_up(self, link: Link) -> Bool {
  @conduct.is_crowded and @undelivered() > full_backlog_ms * link.speed
}

// Whether others have crowded the passenger, and left them more to draw than a full backlog.
pub fn Passenger.keeps_link_busy(self, link: Link) -> Bool {
  @conduct.is_crowded and not @is_at_fault(link) and @outstanding() > full_backlog_ms * link.speed
}

// ## At fault

// A phone that falls behind by itself leaves more than this of the link's time unused before it
// lags.
const own_fault_ms = 250

// A phone is at fault for as long as it lags, and not just because others have crowded the link.
pub fn Passenger.is_at_fault(self, link: Link) -> Bool {
  @is_lagging(link)
    and (not @conduct.is_crowded or @conduct.pace.unused > own_fault_ms * link.speed)
}

// ## Held back

// Each check on everyone's progress holds back those who have to wait, and frees the rest. A turn
// that doesn't find a phone lagging frees it too.

// `due` is the earliest place of those who can't wait.
pub fn Passenger.has_to_wait_for(self, due: Place?, link: Link) -> Bool {
  due is some(place) and place < @place() and @is_lagging(link)
}

pub fn Passenger.set_held_back(edit self, is_held_back: Bool) {
  @conduct.is_held_back = is_held_back
}

// Whether they've drawn all that they were sent, and only lag by what's being held back.
pub fn Passenger.is_kept_waiting(self) -> Bool {
  @conduct.is_held_back and @outstanding() == @waiting()
}

// ## Draining

// After a pause, turns at a slow phone's full speed would leave it a window behind for good. So it
// begins draining when it's back at that speed. It stops once it has drained, or is neither at
// speed nor crowded, or states a speed that it isn't at.

// A slow phone with this much outstanding can have a full turn, and still not be overdue.
const drained_ms = 400

// If it's only the ACKs that are late, there's nothing in the connection to drain. A phone that's a
// little slower than it said would fall behind again and again, and use up others' time.
fn Passenger.begins_draining(self, own_link: Link) -> Bool {
  not @conduct.is_draining
    and @outstanding() > keeping_up_ms * own_link.speed
    and @undelivered() > drained_ms * own_link.speed
    and not @is_slower_than_stated(own_link)
}

fn Passenger.has_drained(self, own_link: Link) -> Bool {
  @outstanding() <= drained_ms * own_link.speed
}

// Whether that's the main reason that they've fallen behind, and not a pause or a crowd.
fn Passenger.is_slower_than_stated(self, own_link: Link) -> Bool {
  pace = @conduct.pace
  pace.unused_outside_pauses > max(pace.unused / 2, own_fault_ms * own_link.speed)
}

// Whether they're drawing at their stated speed, though they get no turns.
pub fn Passenger.is_coasting(self) -> Bool {
  @is_at_speed() and (@conduct.is_draining or @downloads.all(download => download.ungranted() == 0))
}

// ## Turns

// A passenger who has this much outstanding, at their own speed, is passed over. It's the most that
// one stall can leave to cross the link later, and it has to cover the backlog and a late ACK.
const window_ms = 1_000

// The most that they may be given now, if bytes are handed over up to `ms` early.
pub fn Passenger.largest_turn(self, link: Link, ms: BacklogMs) -> Int {
  if @conduct.is_held_back and @is_lagging(link) { return 0 }
  window_left = window_ms * @receiver.speed_on(link) - @outstanding()
  if not @receiver.is_slow(link) { return window_left }
  if @conduct.is_draining { return 0 }
  min(window_left, ms * @receiver.speed - Size(@receiver.backlog(link)))
}

pub fn Passenger.note_turn(edit self, link: Link) {
  if not @is_lagging(link) {
    @conduct.kept_up_at = link.now
    @conduct.is_held_back = false
  }

  @conduct.last_turn = link.now
}

// ## Measuring

pub fn Passenger.is_drawing(self) -> Bool { @conduct.pace.drawn > 0 }

// A reading passes over everyone else.
pub fn Passenger.is_active(self, link: Link) -> Bool {
  @is_drawing()
    or @conduct.is_crowded
    or @is_at_speed()
    or link.now - @conduct.last_turn <= lately_ms
}

pub fn Passenger.count_drawn(edit self, bytes: Size) {
  @conduct.pace.count(bytes)
  if edit @conduct.speedometer is some(speedometer) { speedometer.count(bytes) }
}

fn Passenger.note_pace(edit self, reading: Reading, link: Link) {
  own_link = @own_link(link)
  if not @is_overdue(link) {
    own_backlog = link.backlog * own_link.speed / link.speed
    @conduct.pace.note_keeping_up(reading, max(@outstanding() - own_backlog, 0))
    if @is_at_speed() { @conduct.pace.forget_pauses() }
  } else if @is_at_speed() and not @is_slower_than_stated(own_link) {
    // It never claimed the rest of the link.
    @conduct.pace.note_lagging(Reading { ..reading, unused: 0 })
  } else {
    @conduct.pace.note_lagging(reading)
  }
}

pub fn Passenger.set_receiver(edit self, receiver: Receiver, link: Link) {
  @conduct.speedometer = @speedometer_for(receiver, link)
  @receiver = receiver
  if not @is_at_speed() { @conduct.is_draining = false }
}

// What's outstanding may be many seconds at a lower speed, but that isn't falling behind. A phone
// that had already fallen behind gains nothing by stating one.
fn Passenger.speedometer_for(self, receiver: Receiver, link: Link) -> Speedometer? {
  if not receiver.is_slow(link) { return none }
  if receiver.speed > @receiver.speed { return Speedometer(link.now) }
  if receiver.speed == @receiver.speed or @is_overdue(link) {
    return @conduct.speedometer else Speedometer(link.now)
  }

  Speedometer.trusting(Link { ..link, speed: receiver.speed }, min(@outstanding(), max_piece_size))
}
