// Keeps the link's plan in step with the passengers in the lounge. Nothing here waits or reads the
// clock, and hub.stet shares it among the connections. Each of its jobs has a part in kiosk/, and
// this file has the state and the steps that they share.
part kiosk/wishes, kiosk/resuming, kiosk/speed, kiosk/rebooking, kiosk/replan
part kiosk/turns, kiosk/laggards, kiosk/answers, kiosk/output
part proofs/kiosk

import shared_state { Visitor }
import ./departure { Departure, Millis, Place }
import ./download { Download }
import ./fewest
import ./library { Edition, EditionId, Piece }
import ./line { placed }
import ./link { BacklogMs, Link, Speed, full_backlog_ms, low_backlog_ms }
import ./lounge { Lounge }
import ./meter { Meter }
import ./name { Name }
import ./notice { Answer, Notice, Refusal, Withdrawal }
import ./passenger { Passenger, catch_up_after_ms, spare_to_catch_up_ms, spare_to_retry_ms }
import ./plan { Outstanding, Plan, Replan }
import ./promise { DownloadId, PassengerId, Promise, withdrawals_spare_the_rest }
import ./receiver { Receiver }
import ./rejection { Rejection }
import ./salvage
import ./timetable { Boarding }
import ./timing { has_no_slow_phone }

const max_passengers = 1_000

pub type Kiosk {
  plan: Plan,
  lounge: Lounge = Lounge(),
  meter: Meter,
  may_catch_up: Bool = false,  // At the last reading, there was time for crowded phones to do that.
  paced_ms: BacklogMs = 0,     // how much longer the slow phones' latest turns will last them
  has_new_work: Bool = false,  // There's been a promise or a new speed since the link was filled.
  answered: Size = 0,          // bytes of answers that the link's backlog has yet to make way for
}
  // The plan has a promise for each download that needs the link, and has no others.
  claim every promise: Promise { @plan.queue.has(promise) == @lounge.is_owed(promise) }

pub fn Kiosk.new(speed: Speed, now: Millis) -> Kiosk {
  Kiosk { plan: Plan.new(speed, now), meter: Meter(now) }
}

pub fn Kiosk.visit_tables(edit self, edit visitor: Visitor) { @lounge.visit_tables(edit visitor) }

// ## Coming and going

pub fn Kiosk.has(self, id: PassengerId) -> Bool { @lounge.passengers.has(id) }

// A device that loses its signal comes back before its old connection is seen to be dead. That one
// has to go, or its promises would count against the downloads that are being resumed.
pub fn Kiosk.dismiss_holder_of(edit self, pass: Str) {
  for id in @lounge.passengers.keys_where((_, passenger) => passenger.pass == pass) { @leave(id) }
}

pub fn Kiosk.join(edit self, pass: Text, flight: Name, boarding: Boarding) -> PassengerId {
  // A newcomer costs nobody a promise, even when the kiosk is full.
  claim every promise in old @plan.queue { @plan.queue.has(promise) }
  claim if succeeds {
    @lounge.passengers.get(result) is some(added) and added.boarding == boarding
  }

  if @lounge.passengers.size() >= max_passengers {
    // Someone who should already have left has no promise, since it would be late.
    idle = @lounge.idle_passengers(@plan.link.now)
    earliest = idle.min_by(id => Int(id)) else fail Rejection.full
    @leave(earliest)
  }

  @lounge.add(pass, flight, boarding)
}

// Frees the passenger's share of the link.
pub fn Kiosk.leave(edit self, id: PassengerId) {
  claim not @has(id)
  claim every promise: Promise {
    @plan.queue.has(promise) == ((old @plan.queue).has(promise) and promise.passenger != id)
  }

  passenger = @lounge.passengers.get(id) else return
  for at, download in passenger.downloads {
    invariant every promise: Promise {
      @plan.queue.has(promise)
        == ((old @plan.queue).has(promise)
          and every ended in passenger.downloads[..at] { ended.id != promise.download })
    }

    @plan.release(download.id)
  }

  @lounge.remove(id)
}

// ## Time

pub fn Kiosk.has_promises(self) -> Bool { not @plan.queue.is_empty() }

// Whether anything can happen just because time passes.
pub fn Kiosk.is_busy(self) -> Bool {
  @has_promises() or @lounge.passengers.any((_, passenger) => passenger.outstanding() > 0)
}

pub fn Kiosk.advance(edit self, now: Millis) {
  claim @plan.link == old @plan.link.at(now)
  claim lounge.tells_of_losses(@lounge, old @lounge, :behind)
  claim if old @plan.link.is_busy_until(now) { @plan.queue == old @plan.queue }

  @paced_ms = max(@paced_ms - max(now - @plan.link.now, 0), 0)
  withdrawn = @plan.advance(now)
  proof withdrawals_spare_the_rest(@plan.queue, withdrawn)
  @lounge.report_withdrawn(withdrawn, :behind)
}

// ## What the plan is told

fn Kiosk.promise_of(self, id: PassengerId, download: Download) -> Promise {
  passenger = @lounge.passengers.at(id)
  download.promise(id, passenger.boarding.departure, passenger.receiver, passenger.kept_place)
}

fn outstanding_in(room: Lounge, link: Link) -> Outstanding {
  Outstanding { total: room.outstanding(), of_slow_phones: room.outstanding_of_slow_phones(link) }
}

// ## Ending a download

// There's no answer if the download has already ended.
pub fn Kiosk.cancel(edit self, id: PassengerId, edition: EditionId) {
  claim every promise in old @plan.queue {
    (old self).is_for(promise, id, edition) or @plan.queue.has(promise)
  }

  if @end_edition(id, edition) { @lounge.tell(id, :answer(:canceled(edition))) }
}

// Withdraws a download that can't go on, unless it has already ended.
pub fn Kiosk.withdraw(edit self, id: PassengerId, edition: EditionId, reason: Withdrawal) {
  claim every promise in old @plan.queue {
    (old self).is_for(promise, id, edition) or @plan.queue.has(promise)
  }

  if @end_edition(id, edition) { @lounge.tell(id, :news(:withdrawn(edition, reason))) }
}

// Whether the promise is for this passenger's download of that edition.
spec fn Kiosk.is_for(self, promise: Promise, id: PassengerId, edition: EditionId) -> Bool {
  promise.passenger == id and @lounge.is_sending(id, promise.download, edition)
}

// Withdraws each download whose unwritten bytes the passenger's speed couldn't send in time.
fn Kiosk.withdraw_stranded(edit self, id: PassengerId) {
  claim @plan.link == old @plan.link
  claim lounge.keeps_informed(@lounge, old @lounge, :behind)
  claim lounge.keeps_flights(@lounge, old @lounge)
  claim every promise in old @plan.queue { promise.passenger == id or @plan.queue.has(promise) }
  claim @lounge.passengers.get(id) is some(passenger) and every download in passenger.downloads {
    not download.is_stranded(passenger.own_link(@plan.link), passenger.boarding.departure)
  }

  while @lounge.passengers.at(id).first_stranded(@plan.link) is some(download) {
    @withdraw_download(id, download, :behind)
  }
}

fn Kiosk.withdraw_download(edit self, id: PassengerId, download: Download, reason: Withdrawal) {
  proved require @lounge.passengers.get(id) is some(passenger) and passenger.downloads.has(download)
  claim @plan.link == old @plan.link
  claim lounge.keeps_informed(@lounge, old @lounge, reason)
  claim lounge.keeps_flights(@lounge, old @lounge)
  claim lounge.leaves_others_alone(@lounge, old @lounge, id)
  claim lounge.carries_on(@lounge, old @lounge, id)
  claim every promise in old @plan.queue { promise.passenger == id or @plan.queue.has(promise) }

  @plan.release(download.id)
  edition = @lounge.end_download(id, download.id)
  @lounge.tell(id, :news(:withdrawn(edition, reason)))
}

// Returns false if the passenger has no such download.
fn Kiosk.end_edition(edit self, id: PassengerId, edition: EditionId) -> Bool {
  passenger = @lounge.passengers.at(id)
  at = passenger.find(edition) else return false
  download = passenger.downloads[at].id
  @end_download(id, download)
  true
}

fn Kiosk.end_download(edit self, id: PassengerId, download: DownloadId) {
  claim @plan.link == old @plan.link
  claim every promise in old @plan.queue {
    (promise.passenger == id and promise.download == download) or @plan.queue.has(promise)
  }

  _ = @lounge.end_download(id, download)
  @plan.release(download)
}
