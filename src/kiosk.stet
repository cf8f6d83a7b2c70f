// The passengers who are connected, and what each has been promised. Nothing here waits or reads
// the clock, and hub.stet shares it among the connections.
import shared_state { Table, Visitor }
import ./departure { Departure, Millis }
import ./download { Download }
import ./library { Edition, EditionId, Piece }
import ./link { Speed }
import ./name { Name }
import ./notice { Notice, Refusal, Withdrawal }
import ./plan { Plan }
import ./promise { DownloadId, PassengerId, Promise }
import ./rejection { Rejection }
import ./timetable { Boarding }

const max_passengers = 1_000
const max_downloads_each = 10

// The link is handed its bytes a little early, so that it doesn't go idle when a timer is late. Its
// backlog is refilled to the first of these once it has fallen to the second.
const full_backlog_ms = 250
const low_backlog_ms = 200

// A passenger who has this much of the link's time unacknowledged is passed over.
const window_ms = 2_000

data Passenger {
  pass: Text,  // a secret by which a new connection can replace this one
  flight: Name,
  boarding: Boarding,
  downloads: List<Download> = [],
  notices: List<Notice> = [],  // what they have yet to be told
}

fn Passenger.unacknowledged(self) -> Int {
  @downloads.sum(download => download.granted - download.acknowledged)
}

// When the kiosk is full, the first of these to have come gives way to a newcomer.
fn Passenger.is_idle(self, now: Millis) -> Bool {
  @downloads.is_empty() or @boarding.departure.leave_by() < now
}

fn Passenger.place_of(self, id: DownloadId) -> Size {
  @downloads.find_where(download => download.id == id) else panic("each promise has a download")
}

pub type Kiosk {
  plan: Plan,
  passengers: Table<PassengerId, Passenger> = Table(),
  last_id: Int = 0,
  to_wake: List<PassengerId> = [],  // who has been given something to send in this change
}
  claim every promise in @plan.queue { Int(promise.download) <= @last_id }

pub fn Kiosk.new(speed: Speed, now: Millis) -> Kiosk { Kiosk { plan: Plan.new(speed, now) } }

pub fn Kiosk.visit_tables(edit self, edit visitor: Visitor) { @passengers.visit(edit visitor) }

fn Kiosk.new_id(edit self) -> Int {
  @last_id += 1
  @last_id
}

// ## Coming and going

pub fn Kiosk.has(self, id: PassengerId) -> Bool { @passengers.has(id) }

// A device that loses its signal comes back before its old connection is seen to be dead. That one
// has to go, or its promises would count against the downloads that are being resumed.
pub fn Kiosk.dismiss_holder_of(edit self, pass: Str) {
  for id in @passengers.keys_where((_, passenger) => passenger.pass == pass) { @leave(id) }
}

pub fn Kiosk.join(edit self, pass: Text, flight: Name, boarding: Boarding) -> PassengerId {
  if @passengers.size() >= max_passengers {
    now = @plan.link.now
    idle = @passengers.keys_where((_, passenger) => passenger.is_idle(now))
    @leave(idle.min_by(id => Int(id)) else fail Rejection.full)
  }

  id = PassengerId(@new_id())
  @passengers.put(id, Passenger { pass, flight, boarding })
  @tell(id, :welcome(pass))
  @tell(id, :boarding(boarding))
  id
}

// Frees the passenger's share of the link.
pub fn Kiosk.leave(edit self, id: PassengerId) {
  passenger = @passengers.get(id) else return
  for download in passenger.downloads { @plan.release(download.id) }
  @passengers.remove(id)
  @to_wake.push(id)
}

// ## Requests

// `editions` has the one that's wanted, and then the smaller ones from the largest down. The
// passenger already has the first `acknowledged` bytes of the one that's wanted.
pub data Wish { title: Name, editions: List<Edition>, acknowledged: Size = 0 }

// Answers each wish with one notice. Earlier wishes get the first pick of the link's time.
pub fn Kiosk.request(edit self, id: PassengerId, wishes: [Wish]) {
  // An offer holds its room until the end of the list, so that all of them can be accepted.
  var offers = List<Download>()
  for wish in wishes {
    answer = @answer(id, wish, edit offers) catch reason { Notice.refused(wish.title, reason) }
    @tell(id, answer)
  }

  for offer in offers { @plan.release(offer.id) }
}

// Decides afresh on the rest of an edition. If it's still being sent, as when a piece has failed
// its check, the old promise gives way first.
pub fn Kiosk.resume(edit self, id: PassengerId, wish: Wish) {
  edition = wish.editions[0]
  _ = @end_download(id, edition.id)
  if wish.acknowledged == edition.size {
    @tell(id, :done(edition.id))
  } else {
    @request(id, [wish])
  }
}

fn Kiosk.answer(edit self, id: PassengerId, wish: Wish, edit offers: List<Download>) -> Notice {
  if wish.editions.is_empty() { fail Refusal.missing }
  taken = @passengers.at(id).downloads + offers
  if taken.any(download => download.edition.id.title == wish.title) { fail Refusal.duplicate }
  if taken.size >= max_downloads_each { fail Refusal.many }

  if @reserve(id, wish.editions[0], wish.acknowledged) is some(download) {
    @passengers.at_to_edit(id).downloads.push(download)
    return :promised(download.edition)
  }

  for smaller in wish.editions[1..] {
    offers.push(@reserve(id, smaller, 0) else continue)
    return :offer(smaller)
  }

  fail Refusal.time
}

// Returns none if the download doesn't fit in the plan.
fn Kiosk.reserve(edit self, id: PassengerId, edition: Edition, acknowledged: Size) -> Download? {
  download = Download.new(DownloadId(@new_id()), edition, acknowledged)
  promise = download.promise(id, @passengers.at(id).boarding.departure)
  if @plan.admit(promise) { download } else { none }
}

// ## Changes to the timetable

// Tells each passenger whose gate or time has changed, and replans once for all of them. Whoever
// has a flight that's been forgotten keeps its last details.
pub fn Kiosk.follow_timetable(edit self, boarding_of: fn(Name) -> Boarding?) {
  var departures = Map<PassengerId, Departure>()
  for id in @passengers.keys() {
    boarding = boarding_of(@passengers.at(id).flight) else continue
    if boarding == @passengers.at(id).boarding { continue }
    @passengers.at_to_edit(id).boarding = boarding
    @tell(id, :boarding(boarding))
    departures[id] = boarding.departure
  }

  if not departures.is_empty() { @report_withdrawn(@plan.reschedule(departures), :moved) }
}

// ## Sending

pub fn Kiosk.has_promises(self) -> Bool { not @plan.queue.is_empty() }

pub fn Kiosk.advance(edit self, now: Millis) { @report_withdrawn(@plan.advance(now), :behind) }

// Gives the link its next bytes, from the first promises whose passengers are keeping up.
pub fn Kiosk.fill_link(edit self) {
  speed = @plan.link.speed
  if @plan.link.backlog > low_backlog_ms * speed { return }

  while @plan.link.backlog < full_backlog_ms * speed {
    at = @plan.queue.find_where(promise => @window_left(promise.passenger) > 0) else return
    promise = @plan.queue[at]
    backlog_left = full_backlog_ms * speed - @plan.link.backlog
    bytes = min(promise.unsent, min(backlog_left, @window_left(promise.passenger)))

    edit passenger = @passengers.at_to_edit(promise.passenger)
    passenger.downloads[passenger.place_of(promise.download)].grant(bytes)
    @to_wake.push(promise.passenger)
    @report_withdrawn(@plan.hand_over(at, bytes), :behind)
  }
}

fn Kiosk.window_left(self, id: PassengerId) -> Int {
  window_ms * @plan.link.speed - @passengers.at(id).unacknowledged()
}

pub fn Kiosk.acknowledge(edit self, id: PassengerId, edition: EditionId, bytes: Size) {
  edit downloads = @passengers.at_to_edit(id).downloads

  // The acknowledgment may have crossed with a withdrawal, so this isn't an error.
  at = downloads.find_where(download => download.edition.id == edition) else return
  if not downloads[at].acknowledge(bytes) { fail Rejection.unsent }
  if downloads[at].is_done() {
    _ = downloads.remove(at)
    @tell(id, :done(edition))
  }
}

// Withdraws a download that can't go on, unless it has already ended.
pub fn Kiosk.withdraw(edit self, id: PassengerId, edition: EditionId, reason: Withdrawal) {
  if @end_download(id, edition) { @tell(id, :withdrawn(edition, reason)) }
}

// Returns false if the passenger has no such download.
fn Kiosk.end_download(edit self, id: PassengerId, edition: EditionId) -> Bool {
  edit downloads = @passengers.at_to_edit(id).downloads
  at = downloads.find_where(download => download.edition.id == edition) else return false
  ended = downloads.remove(at)
  @plan.release(ended.id)
  true
}

// Ends the downloads whose promises the plan has withdrawn, and tells their passengers.
fn Kiosk.report_withdrawn(edit self, promises: [Promise], reason: Withdrawal) {
  for promise in promises {
    edit passenger = @passengers.at_to_edit(promise.passenger)
    download = passenger.downloads.remove(passenger.place_of(promise.download))
    @tell(promise.passenger, :withdrawn(download.edition.id, reason))
  }
}

// ## Output

fn Kiosk.tell(edit self, id: PassengerId, notice: Notice) {
  @passengers.at_to_edit(id).notices.push(notice)
  @to_wake.push(id)
}

pub fn Kiosk.take_to_wake(edit self) -> List<PassengerId> { replace(edit @to_wake, []) }

pub fn Kiosk.has_output(self, id: PassengerId) -> Bool {
  passenger = @passengers.at(id)
  not passenger.notices.is_empty() or passenger.downloads.any(download => download.has_piece())
}

// There's one piece at most, so that a notice never waits behind more than that.
pub data Output { notices: List<Notice>, piece: Piece? }

pub fn Kiosk.take_output(edit self, id: PassengerId) -> Output {
  edit passenger = @passengers.at_to_edit(id)
  notices = replace(edit passenger.notices, [])
  at = passenger.downloads.find_where(download => download.has_piece())
    else return Output { notices, piece: none }
  Output { notices, piece: passenger.downloads[at].take_piece() }
}
