// The passengers who are connected, their downloads, and what each has yet to be told.
import shared_state { Table, Visitor }
import ./departure { Departure, Millis }
import ./download { Download }
import ./library { EditionId, Piece }
import ./name { Name }
import ./notice { Notice, Withdrawal }
import ./promise { DownloadId, PassengerId, Promise }
import ./rejection { Rejection }
import ./timetable { Boarding }

pub data Passenger {
  pass: Text,  // a secret by which a new connection can replace this one
  flight: Name,
  boarding: Boarding,
  downloads: List<Download> = [],
  notices: List<Notice> = [],  // what they have yet to be told
}

pub fn Passenger.unacknowledged(self) -> Int {
  @downloads.sum(download => download.granted - download.acknowledged)
}

// When the kiosk is full, the first of these to have come gives way to a newcomer.
pub fn Passenger.is_idle(self, now: Millis) -> Bool {
  @downloads.is_empty() or @boarding.departure.leave_by() < now
}

pub fn Passenger.find(self, edition: EditionId) -> Size? {
  @downloads.find_where(download => download.edition.id == edition)
}

fn Passenger.place_of(self, id: DownloadId) -> Size {
  @downloads.find_where(download => download.id == id) else panic("each promise has a download")
}

pub type Lounge {
  pub readonly passengers: Table<PassengerId, Passenger> = Table(),
  pub readonly last_id: Int = 0,

  // Who has been given something to send in this change.
  pub readonly to_wake: List<PassengerId> = [],
}

pub fn Lounge.new() -> Lounge { Lounge {} }

pub fn Lounge.visit_tables(edit self, edit visitor: Visitor) { @passengers.visit(edit visitor) }

// ## Passengers

pub fn Lounge.add(edit self, pass: Text, flight: Name, boarding: Boarding) -> PassengerId {
  @last_id += 1
  id = PassengerId(@last_id)
  @passengers.put(id, Passenger { pass, flight, boarding })
  @tell(id, :welcome(pass))
  @tell(id, :boarding(boarding))
  id
}

pub fn Lounge.remove(edit self, id: PassengerId) {
  @passengers.remove(id)
  @to_wake.push(id)
}

// Tells each passenger whose gate or time has changed, and returns their new departures. Whoever
// has a flight that's been forgotten keeps its last details.
pub fn Lounge.follow_timetable(
  edit self,
  boarding_of: fn(Name) -> Boarding?,
) -> Map<PassengerId, Departure> {
  var departures = Map<PassengerId, Departure>()
  for id in @passengers.keys() {
    boarding = boarding_of(@passengers.at(id).flight) else continue
    if boarding == @passengers.at(id).boarding { continue }
    @passengers.at_to_edit(id).boarding = boarding
    @tell(id, :boarding(boarding))
    departures[id] = boarding.departure
  }

  departures
}

// ## Downloads

pub fn Lounge.next_download_id(self) -> DownloadId { DownloadId(@last_id + 1) }

pub fn Lounge.start_download(edit self, id: PassengerId, download: Download) {
  require download.id == @next_download_id()

  @last_id += 1
  @passengers.at_to_edit(id).downloads.push(download)
}

pub fn Lounge.end_download(edit self, id: PassengerId, download: DownloadId) -> EditionId {
  edit passenger = @passengers.at_to_edit(id)
  passenger.downloads.remove(passenger.place_of(download)).edition.id
}

// Gives some of a promise's bytes their turn.
pub fn Lounge.grant(edit self, promise: Promise, bytes: Size) {
  edit passenger = @passengers.at_to_edit(promise.passenger)
  passenger.downloads[passenger.place_of(promise.download)].grant(bytes)
  @to_wake.push(promise.passenger)
}

pub fn Lounge.acknowledge(edit self, id: PassengerId, edition: EditionId, bytes: Size) {
  edit passenger = @passengers.at_to_edit(id)

  // The acknowledgment may have crossed with a withdrawal, so this isn't an error.
  at = passenger.find(edition) else return
  if not passenger.downloads[at].acknowledge(bytes) { fail Rejection.unsent }
  if passenger.downloads[at].is_done() {
    _ = passenger.downloads.remove(at)
    @tell(id, :done(edition))
  }
}

// Ends the downloads whose promises the plan has withdrawn, and tells their passengers.
pub fn Lounge.report_withdrawn(edit self, promises: [Promise], reason: Withdrawal) {
  for promise in promises {
    edition = @end_download(promise.passenger, promise.download)
    @tell(promise.passenger, :withdrawn(edition, reason))
  }
}

// ## Output

pub fn Lounge.tell(edit self, id: PassengerId, notice: Notice) {
  @passengers.at_to_edit(id).notices.push(notice)
  @to_wake.push(id)
}

pub fn Lounge.take_to_wake(edit self) -> List<PassengerId> { replace(edit @to_wake, []) }

pub fn Lounge.has_output(self, id: PassengerId) -> Bool {
  passenger = @passengers.at(id)
  not passenger.notices.is_empty() or passenger.downloads.any(download => download.has_piece())
}

// There's one piece at most, so that a notice never waits behind more than that.
pub data Output { notices: List<Notice>, piece: Piece? }

pub fn Lounge.take_output(edit self, id: PassengerId) -> Output {
  edit passenger = @passengers.at_to_edit(id)
  notices = replace(edit passenger.notices, [])
  at = passenger.downloads.find_where(download => download.has_piece())
    else return Output { notices, piece: none }
  Output { notices, piece: passenger.downloads[at].take_piece() }
}
