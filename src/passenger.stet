// One passenger's booking and downloads, and what they have yet to be told.
part conduct

import ./departure { Departure, Millis, Place }
import ./download { Download, max_piece_size }
import ./library { EditionId }
import ./link { BacklogMs, Link, full_backlog_ms }
import ./meter { Pace, Reading, Speedometer }
import ./name { Name }
import ./notice { Notice }
import ./promise { DownloadId }
import ./receiver { Receiver }
import ./salvage
import ./timetable { Boarding }

// A slow phone takes no longer than this over a piece.
const piece_ms = 250

pub data Passenger {
  pass: Text,  // a secret by which a new connection can replace this one
  flight: Name,
  boarding: Boarding,
  kept_place: Place? = none,  // an earlier time to leave, which they still stand in line by
  receiver: Receiver = Receiver {},
  downloads: List<Download> = [],
  notices: List<Notice> = [],  // what they have yet to be told
  queued: Size = 0,  // the most that their connection may still hold of the pieces it was given
  conduct: Conduct = Conduct(),
}

pub fn Passenger.leave_by(self) -> Int { @boarding.departure.leave_by() }

pub fn Passenger.place(self) -> Place { @boarding.departure.place(@kept_place) }

// Someone with no download isn't in the line, and has no place to keep.
pub fn Passenger.place_to_keep(self, departure: Departure) -> Place? {
  if @downloads.is_empty() { none } else { departure.keep(@place()) }
}

// As much of the link as their phone can take.
pub fn Passenger.own_link(self, link: Link) -> Link {
  Link { ..link, speed: @receiver.speed_on(link) }
}

// The bytes that have had their turn, and that the passenger could still draw on the link.
pub fn Passenger.outstanding(self) -> Size { @waiting() + max(@unacknowledged(), @queued) }

fn Passenger.unacknowledged(self) -> Size {
  @downloads.sum(download => download.written - download.acknowledged)
}

// Whether their speed leaves time for that. The plan can't tell for a download that has had its
// last turn.
pub fn Passenger.can_take_outstanding(self, link: Link) -> Bool {
  @outstanding() <= @room_by(@boarding.departure, link)
}

// Whether the connection may hold pieces of a download that has ended. No ACK will come for those.
pub fn Passenger.has_leftovers(self) -> Bool { @queued > @unacknowledged() }

// The part of what's outstanding that has yet to be written, and so can be held back.
pub fn Passenger.waiting(self) -> Size {
  @downloads.sum(download => download.granted - download.written)
}

// The bytes that have had their turn, and may not have reached the phone. No late ACK adds to it.
pub fn Passenger.undelivered(self) -> Size { @waiting() + @queued }

// Whether one of their downloads has had its last turn, and is still on its way.
pub fn Passenger.is_finishing(self) -> Bool {
  @downloads.any(download => download.ungranted() == 0)
}

// When the kiosk is full, the first of these to have come gives way to a newcomer.
pub fn Passenger.is_idle(self, now: Millis) -> Bool {
  @downloads.is_empty() or @boarding.departure.leave_by() < now
}

pub fn Passenger.find(self, edition: EditionId) -> Size? {
  @downloads.find_where(download => download.edition.id == edition)
}

pub fn Passenger.first_stranded(self, link: Link) -> Download? {
  copy @downloads.first_where(
    download => download.is_stranded(@own_link(link), @boarding.departure)
  )
}

// Whether a slow phone has more outstanding than the plan knows of, as after a lower speed, and
// couldn't take that and the rest of its downloads by then.
pub fn Passenger.is_overloaded(self, link: Link, departure: Departure) -> Bool {
  @receiver.is_slow(link)
    and @outstanding() > @receiver.backlog(link)
    and @outstanding() + @downloads.sum(download => download.ungranted())
      > @room_by(departure, link)
}

// What their phone could take by then, if it had the link to itself.
fn Passenger.room_by(self, departure: Departure, link: Link) -> i128 {
  @own_link(link).room_before(departure) + link.backlog
}

// The downloads that they'd lose by leaving then, whatever became of anyone else's. Those are the
// stranded ones, or as many as an overloaded phone has to give up.
pub fn Passenger.out_of_reach_at(self, departure: Departure, link: Link) -> List<Download> {
  if not @is_overloaded(link, departure) {
    return @downloads.filter(download => download.is_stranded(@own_link(link), departure))
  }

  written = @outstanding() - @waiting()
  kept = salvage.most_that_fit_alone(@downloads, @room_by(departure, link) - written)
  @downloads.filter(download => download.unwritten() > 0 and not kept.has(download))
}

pub fn Passenger.first_unwritten_but(self, kept: [Download]) -> Download? {
  copy @downloads.first_where(download => download.unwritten() > 0 and not kept.has(download))
}

pub fn Passenger.next_to_send(self, is_wanted: fn(EditionId) -> Bool) -> Size? {
  if @conduct.is_held_back { return none }
  @downloads.find_where(download => download.has_piece() and is_wanted(download.edition.id))
}

// Turns that were given before a lower speed are cut up too, or the phone's ACKs would be so far
// apart that it seemed to have stalled.
pub fn Passenger.piece_size(self, link: Link) -> Size {
  if @receiver.is_slow(link) {
    min(piece_ms * @receiver.speed, max_piece_size)
  } else {
    max_piece_size
  }
}

pub fn Passenger.index_of(self, id: DownloadId) -> Size {
  @downloads.find_where(download => download.id == id) else panic("each promise has a download")
}
