// One passenger's booking and downloads, and what they have yet to be told.
import ./departure { Departure, Millis, Place }
import ./download { Download, max_piece_size }
import ./library { EditionId }
import ./link { Link }
import ./meter { Pace, Reading, Speedometer }
import ./name { Name }
import ./notice { Notice }
import ./promise { DownloadId }
import ./receiver { Receiver }
import ./salvage
import ./timetable { Boarding }

// How soon bytes are acknowledged by a passenger who keeps up. It allows for the link's backlog.
const keeping_up_ms = 750

// A slow phone with this much outstanding can have a full turn, and still be within that time.
const caught_up_ms = 400

// Phones that draw each turn as it comes have less than this of the link's time outstanding.
const between_turns_ms = 100

// A crowded link can make a good phone lag, or miss its turns, for up to this long.
const stalled_ms = 2_000

// A slow phone takes no longer than this over a piece.
const piece_ms = 250

pub data Passenger {
  pass: Text,  // a secret by which a new connection can replace this one
  flight: Name,
  boarding: Boarding,
  kept_place: Place? = none,  // an earlier time to leave, which they still stand in line by
  receiver: Receiver = Receiver {},
  downloads: List<Download> = [],
  notices: List<Notice> = [],  // what they have yet to be told
  queued: Size = 0,  // the most that their connection may still hold of the pieces it was given
  last_turn: Millis = 0,
  kept_up_at: Millis = 0,  // their last turn that didn't find them lagging
  pace: Pace = Pace(),
  speedometer: Speedometer? = none,  // for a slow phone
  is_draining: Bool = false,  // They get no turns until they've drawn most of what they have.
  is_crowded: Bool = false,  // They've lagged, but for all that the kiosk can tell, they're fast.
  is_held_back: Bool = false,  // They're given no turns or pieces, for someone else's sake.
}

pub fn Passenger.leave_by(self) -> Int { @boarding.departure.leave_by() }

pub fn Passenger.place(self) -> Place { @boarding.departure.place(@kept_place) }

// Someone with no download isn't in the line, and has no place to keep.
pub fn Passenger.place_to_keep(self, departure: Departure) -> Place? {
  if @downloads.is_empty() { none } else { departure.keep(@place()) }
}

// As much of the link as their phone can take.
pub fn Passenger.own_link(self, link: Link) -> Link {
  Link { ..link, speed: @receiver.speed_on(link) }
}

// The bytes that have had their turn, and that the passenger could still draw on the link.
pub fn Passenger.outstanding(self) -> Size { @waiting() + max(@unacknowledged(), @queued) }

fn Passenger.unacknowledged(self) -> Size {
  @downloads.sum(download => download.written - download.acknowledged)
}

// Whether their speed leaves time for that. The plan can't tell for a download that has had its
// last turn.
pub fn Passenger.can_take_outstanding(self, link: Link) -> Bool {
  @outstanding() <= @room_by(@boarding.departure, link)
}

// Whether the connection may hold pieces of a download that has ended. No ACK will come for those.
pub fn Passenger.has_leftovers(self) -> Bool { @queued > @unacknowledged() }

// The part of what's outstanding that has yet to be written, and so can be held back.
pub fn Passenger.waiting(self) -> Size {
  @downloads.sum(download => download.granted - download.written)
}

// Whether they've drawn all that they were sent, and only lag by what's being held back.
pub fn Passenger.is_kept_waiting(self) -> Bool { @is_held_back and @outstanding() == @waiting() }

// Whether more is outstanding than someone who keeps up could have, this long after their last
// turn.
fn Passenger.is_overdue(self, link: Link) -> Bool {
  ms_allowed = (keeping_up_ms - (link.now - @last_turn)).clamp(0, keeping_up_ms)
  @outstanding() > ms_allowed * @receiver.speed_on(link)
}

// A slow phone can't draw faster to make up for lost time, so it only has to keep to its speed.
pub fn Passenger.is_lagging(self, link: Link) -> Bool { @is_overdue(link) and not @is_at_speed() }

pub fn Passenger.is_at_speed(self) -> Bool { @speedometer?.is_at_speed else false }

// Whether they lag, and not just because others have crowded the link.
pub fn Passenger.is_at_fault(self, link: Link) -> Bool {
  @is_lagging(link) and (not @is_crowded or @pace.has_wasted_time(link))
}

pub fn Passenger.has_kept_up_lately(self, link: Link) -> Bool {
  not @is_lagging(link) or @is_crowded or link.now - @kept_up_at <= stalled_ms
}

// Whether one of their downloads has had its last turn, and is still on its way.
pub fn Passenger.is_finishing(self) -> Bool {
  @downloads.any(download => download.ungranted() == 0)
}

// Whether they're drawing at their stated speed, though they get no turns.
pub fn Passenger.is_coasting(self) -> Bool {
  @is_at_speed() and (@is_draining or @downloads.all(download => download.ungranted() == 0))
}

// A reading passes over everyone else.
pub fn Passenger.is_active(self, link: Link) -> Bool {
  @pace.drawn > 0 or @is_crowded or @is_at_speed() or link.now - @last_turn <= stalled_ms
}

// `drawing` is all that's outstanding for those who are drawing on the link.
pub fn Passenger.note_reading(
  edit self,
  reading: Reading,
  fastest: Pace,
  drawing: Size,
  may_retry: Bool,
  link: Link,
) {
  own_link = @own_link(link)
  has_just_fallen_behind = @note_speed(own_link)

  // Others' old bytes can crowd a slow phone so little that it stays at speed, and only falls
  // slowly behind. One that's slower than it said isn't tried again, since that would use up
  // others' time.
  is_squeezed = has_just_fallen_behind and drawing - @outstanding() > between_turns_ms * link.speed
  @is_crowded = (@is_crowded or @is_lagging(link) or is_squeezed)
    and (@is_draining or not @is_at_speed())
    and @pace.may_be_fast(reading, fastest, link)
    and ((may_retry and not @receiver.is_slow(link)) or not @pace.has_proved_slow(link))
  if not @is_at_speed() and not @is_crowded { @is_draining = false }

  if not @is_overdue(link) {
    own_backlog = link.backlog * own_link.speed / link.speed
    @pace.note_keeping_up(reading, max(@outstanding() - own_backlog, 0))
    if @is_at_speed() { @pace.forget_pauses() }
  } else if @is_at_speed() and not @pace.falls_short_of(own_link) {
    @pace.note_lagging(Reading { ..reading, unused: 0 })  // It never claimed the rest of the link.
  } else {
    @pace.note_lagging(reading)
  }
}

// After a pause, turns at a phone's full speed would leave it a window behind for good, so it's
// left to drain. Returns whether that has just begun.
fn Passenger.note_speed(edit self, own_link: Link) -> Bool {
  if edit @speedometer is some(speedometer) { speedometer.take_reading(own_link) }
  caught_up = caught_up_ms * own_link.speed

  // If it's only the ACKs that are late, there's nothing in the connection to drain. A phone that's
  // a little slower than it said would fall behind again and again, and use up others' time.
  begins = @is_at_speed()
    and not @is_draining
    and @outstanding() > keeping_up_ms * own_link.speed
    and @waiting() + @queued > caught_up
    and not @pace.falls_short_of(own_link)

  @is_draining = begins or (@is_draining and @outstanding() > caught_up)
  begins
}

pub fn Passenger.count_drawn(edit self, bytes: Size) {
  @pace.count(bytes)
  if edit @speedometer is some(speedometer) { speedometer.count(bytes) }
}

// What's outstanding may be many seconds at a lower speed, but that isn't falling behind. A phone
// that had already fallen behind gains nothing by stating one.
pub fn Passenger.speedometer_for(self, receiver: Receiver, link: Link) -> Speedometer? {
  if not receiver.is_slow(link) { return none }
  if receiver.speed > @receiver.speed { return Speedometer(link.now) }
  if receiver.speed == @receiver.speed or @is_overdue(link) {
    return @speedometer else Speedometer(link.now)
  }

  Speedometer.trusting(Link { ..link, speed: receiver.speed }, min(@outstanding(), max_piece_size))
}

pub fn Passenger.note_turn(edit self, link: Link) {
  if not @is_lagging(link) {
    @kept_up_at = link.now
    @is_held_back = false
  }

  @last_turn = link.now
}

// When the kiosk is full, the first of these to have come gives way to a newcomer.
pub fn Passenger.is_idle(self, now: Millis) -> Bool {
  @downloads.is_empty() or @boarding.departure.leave_by() < now
}

pub fn Passenger.find(self, edition: EditionId) -> Size? {
  @downloads.find_where(download => download.edition.id == edition)
}

pub fn Passenger.first_stranded(self, link: Link) -> Download? {
  copy @downloads.first_where(
    download => download.is_stranded(@own_link(link), @boarding.departure)
  )
}

// Whether a slow phone has more outstanding than the plan knows of, as after a lower speed, and
// couldn't take that and the rest of its downloads by then.
pub fn Passenger.is_overloaded(self, link: Link, departure: Departure) -> Bool {
  @receiver.is_slow(link)
    and @outstanding() > @receiver.backlog(link)
    and @outstanding() + @downloads.sum(download => download.ungranted())
      > @room_by(departure, link)
}

// What their phone could take by then, if it had the link to itself.
fn Passenger.room_by(self, departure: Departure, link: Link) -> i128 {
  @own_link(link).room_before(departure) + link.backlog
}

// The downloads that they'd lose by leaving then, whatever became of anyone else's. Those are the
// stranded ones, or as many as an overloaded phone has to give up.
pub fn Passenger.out_of_reach_at(self, departure: Departure, link: Link) -> List<Download> {
  if not @is_overloaded(link, departure) {
    return @downloads.filter(download => download.is_stranded(@own_link(link), departure))
  }

  written = @outstanding() - @waiting()
  kept = salvage.most_that_fit_alone(@downloads, @room_by(departure, link) - written)
  @downloads.filter(download => download.unwritten() > 0 and not kept.has(download))
}

pub fn Passenger.first_unwritten_but(self, kept: [Download]) -> Download? {
  copy @downloads.first_where(download => download.unwritten() > 0 and not kept.has(download))
}

// `untold` has the editions whose promises the passenger has yet to be sent.
pub fn Passenger.next_to_send(self, untold: [EditionId]) -> Size? {
  if @is_held_back { return none }
  @downloads.find_where(download => download.has_piece() and not untold.has(download.edition.id))
}

// Turns that were given before a lower speed are cut up too, or the phone's ACKs would be so far
// apart that it seemed to have stalled.
pub fn Passenger.piece_size(self, link: Link) -> Size {
  if @receiver.is_slow(link) {
    min(piece_ms * @receiver.speed, max_piece_size)
  } else {
    max_piece_size
  }
}

pub fn Passenger.index_of(self, id: DownloadId) -> Size {
  @downloads.find_where(download => download.id == id) else panic("each promise has a download")
}
