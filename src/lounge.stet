// The passengers who are connected, their downloads, and what each has yet to be told.
import shared_state { Table, Visitor }
import ./departure { Departure, Millis, Place }
import ./download { Download }
import ./library { EditionId, Piece }
import ./link { Link }
import ./meter { Reading }
import ./name { Name }
import ./notice { Notice, Withdrawal }
import ./passenger { Passenger, Survey }
import ./promise { DownloadId, PassengerId, Promise }
import ./receiver { Receiver }
import ./rejection { Rejection }
import ./timetable { Boarding }

pub type Lounge {
  pub readonly passengers: Table<PassengerId, Passenger> = Table(),
  pub readonly last_id: Size = 0,

  // Who has been given something to send in this change.
  pub readonly to_wake: List<PassengerId> = [],
}
  // No id is used twice.
  claim every id: PassengerId {
    if @passengers.get(id) is some(passenger) {
      Int(id) <= @last_id and has_distinct_ids(passenger.downloads, @last_id)
    }
  }
  claim every one: PassengerId {
    every other: PassengerId {
      if @passengers.get(one) is some(a) and @passengers.get(other) is some(b) {
        one == other or share_no_id(a.downloads, b.downloads)
      }
    }
  }

spec fn has_distinct_ids(downloads: [Download], last_id: Int) -> Bool {
  every j in 0..downloads.size {
    Int(downloads[j].id) <= last_id and every i in 0..j { downloads[i].id != downloads[j].id }
  }
}

spec fn share_no_id(mine: [Download], theirs: [Download]) -> Bool {
  every a in mine {
    every b in theirs { a.id != b.id }
  }
}

// Whether a passenger needs just this promise. It's for all the bytes of a download of theirs that
// have yet to have their turn, and it has their present boarding time, walk and place.
pub spec fn Lounge.is_owed(self, promise: Promise) -> Bool {
  @passengers.get(promise.passenger) is some(passenger)
    and promise.departure == passenger.boarding.departure
    and promise.kept_place == passenger.kept_place
    and promise.receiver == passenger.receiver
    and promise.ungranted > 0
    and any download in passenger.downloads {
      download.id == promise.download
        and download.granted + promise.ungranted == download.edition.size
    }
}

pub spec fn owe_the_same(after: Lounge, before: Lounge) -> Bool {
  every promise: Promise { after.is_owed(promise) == before.is_owed(promise) }
}

// Nobody has gone, and whoever was to be told something or woken still is.
pub spec fn keeps_notices(after: Lounge, before: Lounge) -> Bool {
  before.to_wake.all(id => after.to_wake.has(id)) and every id: PassengerId {
    if before.passengers.get(id) is some(was) {
      after.passengers.get(id) is some(now) and was.notices.all(notice => now.notices.has(notice))
    }
  }
}

pub spec fn keeps_flights(after: Lounge, before: Lounge) -> Bool {
  every id: PassengerId {
    if before.passengers.get(id) is some(was) {
      after.passengers.get(id) is some(now)
        and now.flight == was.flight
        and now.boarding == was.boarding
        and now.kept_place == was.kept_place
    }
  }
}

pub spec fn keeps_downloads(after: Lounge, before: Lounge) -> Bool {
  every id: PassengerId {
    if before.passengers.get(id) is some(was) {
      after.passengers.get(id) is some(now) and now.downloads == was.downloads
    }
  }
}

// Whether the passenger's connection will be woken to send this notice.
pub spec fn Lounge.will_tell(self, id: PassengerId, notice: Notice) -> Bool {
  @passengers.get(id) is some(passenger) and passenger.notices.has(notice) and @to_wake.has(id)
}

pub spec fn Lounge.is_sending(
  self,
  id: PassengerId,
  download: DownloadId,
  edition: EditionId,
) -> Bool {
  @passengers.get(id) is some(passenger)
    and any each in passenger.downloads { each.id == download and each.edition.id == edition }
}

// Each download either goes on, or its passenger will be told that it was withdrawn.
pub spec fn tells_of_losses(after: Lounge, before: Lounge, reason: Withdrawal) -> Bool {
  every id: PassengerId {
    if before.passengers.get(id) is some(was) {
      every download in was.downloads {
        after.is_sending(id, download.id, download.edition.id)
          or after.will_tell(id, :news(:withdrawn(download.edition.id, reason)))
      }
    }
  }
}

// Nobody misses anything: no notice is lost, and each download that ends gets one.
pub spec fn keeps_informed(after: Lounge, before: Lounge, reason: Withdrawal) -> Bool {
  keeps_notices(after, before) and tells_of_losses(after, before, reason)
}

pub proof fn losses_add_up(first: Lounge, second: Lounge, third: Lounge, reason: Withdrawal) {
  require tells_of_losses(second, first, reason) and keeps_informed(third, second, reason)
  claim tells_of_losses(third, first, reason)
}

pub fn Lounge.new() -> Lounge { Lounge {} }

pub fn Lounge.visit_tables(edit self, edit visitor: Visitor) {
  claim owe_the_same(self, old self)

  @passengers.visit(edit visitor)
}

// ## Passengers

pub fn Lounge.add(edit self, pass: Text, flight: Name, boarding: Boarding) -> PassengerId {
  claim owe_the_same(self, old self)
  claim @passengers.get(result) is some(added) and added.boarding == boarding

  @last_id += 1
  id = PassengerId(@last_id)
  @passengers.put(id, Passenger { pass, flight, boarding })
  @tell(id, :answer(:welcome(pass)))
  @tell(id, :answer(:boarding(boarding)))
  id
}

fn Lounge.ids(self) -> List<PassengerId> {
  claim every id: PassengerId {
    if @passengers.has(id) { result.has(id) }
  }

  @passengers.keys()
}

pub fn Lounge.total(self, bytes_of: fn(Passenger) -> Size) -> Size {
  @ids().sum(id => bytes_of(@passengers.at(id)))
}

pub fn Lounge.outstanding(self) -> Size { @total(passenger => passenger.outstanding()) }

pub fn Lounge.outstanding_of_slow_phones(self, link: Link) -> Map<PassengerId, Size> {
  slow = @passengers.keys_where((_, each) => each.receiver.is_slow(link))
  Map.of(slow, id => (id, @passengers.at(id).outstanding()))
}

pub fn Lounge.set_receiver(edit self, id: PassengerId, receiver: Receiver, link: Link) {
  claim keeps_informed(self, old self, :behind)
  claim @passengers.get(id) is some(changed) and changed.receiver == receiver
  spec was = (old @passengers).at(id).receiver
  claim every promise: Promise {
    @is_owed(promise)
      == ((old self).is_owed(promise.with_receiver(id, was))
        and promise == promise.with_receiver(id, receiver))
  }

  @passengers.at_to_edit(id).set_receiver(receiver, link)
}

pub fn Lounge.rebook(
  edit self,
  id: PassengerId,
  flight: Name,
  boarding: Boarding,
  kept_place: Place?,
) {
  spec was = (old @passengers).at(id)
  claim has_rebooked(self, old self, id, flight, boarding)
  claim every promise: Promise {
    @is_owed(promise)
      == ((old self).is_owed(promise.rebooked(id, was.boarding.departure, was.kept_place))
        and promise == promise.rebooked(id, boarding.departure, kept_place))
  }

  edit passenger = @passengers.at_to_edit(id)
  passenger.flight = flight
  passenger.boarding = boarding
  passenger.kept_place = kept_place
}

// The passenger is on that flight, and nothing else has changed but their place.
pub spec fn has_rebooked(
  after: Lounge,
  before: Lounge,
  id: PassengerId,
  flight: Name,
  boarding: Boarding,
) -> Bool {
  after.to_wake == before.to_wake
    and leaves_others_alone(after, before, id)
    and before.passengers.get(id) is some(was)
    and after.passengers.get(id) is some(now)
    and identical(now, Passenger { ..was, flight, boarding, kept_place: now.kept_place })
}

pub spec fn leaves_others_alone(after: Lounge, before: Lounge, id: PassengerId) -> Bool {
  every other: PassengerId {
    other == id or identical(after.passengers.get(other), before.passengers.get(other))
  }
}

// The passenger has the same pass and phone, and each download that's left is where it was.
pub spec fn carries_on(after: Lounge, before: Lounge, id: PassengerId) -> Bool {
  before.passengers.get(id) is some(was)
    and after.passengers.get(id) is some(now)
    and now.pass == was.pass
    and now.receiver == was.receiver
    and every download in now.downloads { was.downloads.has(download) }
}

pub fn Lounge.count_drawn(edit self, id: PassengerId, bytes: Size) {
  claim owe_the_same(self, old self)

  @passengers.at_to_edit(id).count_drawn(bytes)
}

// Decides who is crowded or draining, until the next reading.
pub fn Lounge.note_reading(edit self, reading: Reading, may_retry: Bool, link: Link) {
  claim owe_the_same(self, old self)
  claim keeps_informed(self, old self, :behind)

  active = @passengers.keys_where((_, each) => each.is_active(link))
  paces = active.map(id => @passengers.at(id).conduct.pace)
  fastest = paces.max_by(pace => pace.drawn) else return
  drawing = @total(each => if each.is_drawing() { each.outstanding() } else { 0 })
  survey = Survey { reading, fastest, drawing, may_retry }
  for id in active {
    invariant owe_the_same(self, old self)
    invariant keeps_informed(self, old self, :behind)

    @passengers.at_to_edit(id).note_reading(survey, link)
  }
}

// Holds back just those who lag and whose places are after `due`.
pub fn Lounge.hold_back(edit self, link: Link, due: Place?) {
  claim owe_the_same(self, old self)
  claim keeps_informed(self, old self, :behind)
  claim every id: PassengerId { @is_fair_to(id, link) }

  ids = @ids()
  for at, id in ids {
    invariant owe_the_same(self, old self)
    invariant keeps_informed(self, old self, :behind)
    invariant every other: PassengerId { ids[at..].has(other) or @is_fair_to(other, link) }

    passenger = @passengers.at(id)
    has_to_wait = passenger.has_to_wait_for(due, link)
    if has_to_wait == passenger.conduct.is_held_back { continue }
    @passengers.at_to_edit(id).set_held_back(has_to_wait)
    @to_wake.push(id)
  }
}

// A passenger who keeps up isn't held back.
pub spec fn Lounge.is_fair_to(self, id: PassengerId, link: Link) -> Bool {
  passenger = @passengers.get(id) else return true
  not passenger.conduct.is_held_back or passenger.is_lagging(link)
}

// Those who are at fault, stand no later than `due`, and have bytes that can still be taken back.
pub fn Lounge.laggards(self, link: Link, due: Place) -> List<PassengerId> {
  claim every id in result {
    @passengers.get(id) is some(passenger) and passenger.is_at_fault(link)
  }

  @ids().filter(id => {
    passenger = @passengers.at(id)
    passenger.is_at_fault(link)
      and passenger.place() <= due
      and passenger.downloads.any(download => download.unwritten() > 0)
  })
}

pub fn Lounge.idle_passengers(self, now: Millis) -> List<PassengerId> {
  claim every id in result {
    @passengers.get(id) is some(passenger) and passenger.is_idle(now)
  }

  @ids().filter(id => @passengers.at(id).is_idle(now))
}

pub fn Lounge.remove(edit self, id: PassengerId) {
  claim every promise: Promise {
    @is_owed(promise) == ((old self).is_owed(promise) and promise.passenger != id)
  }

  @passengers.remove(id)
  @to_wake.push(id)
}

// Tells each passenger whose gate or time has changed, and returns their new departures. Whoever
// is delayed keeps their place, and whoever has a flight that's been forgotten keeps its last
// details.
pub fn Lounge.follow_timetable(
  edit self,
  boarding_of: fn(Name) -> Boarding?,
) -> Map<PassengerId, Departure> {
  claim has_moved(self, old self, result)
  claim keeps_notices(self, old self)
  claim every id: PassengerId { follows(self, old self, id, boarding_of) }

  var departures = Map<PassengerId, Departure>()
  ids = @ids()
  for at, id in ids {
    invariant has_moved(self, old self, departures)
    invariant keeps_notices(self, old self)
    invariant every other: PassengerId {
      if ids[..at].has(other) {
        follows(self, old self, other, boarding_of)
      } else {
        identical(@passengers.get(other), (old @passengers).get(other))
      }
    }

    boarding = boarding_of(@passengers.at(id).flight) else continue
    if boarding == @passengers.at(id).boarding { continue }
    edit passenger = @passengers.at_to_edit(id)
    passenger.kept_place = passenger.place_to_keep(boarding.departure)
    passenger.boarding = boarding
    @tell(id, :news(:boarding(boarding)))
    departures[id] = boarding.departure
  }

  departures
}

pub fn Lounge.has_kept_places(self) -> Bool {
  claim result or every id: PassengerId { @passengers.get(id)?.kept_place is none }

  @ids().any(id => @passengers.at(id).kept_place is not none)
}

// Those passengers go back to their own times to leave.
pub fn Lounge.give_up_places(edit self, is_such: fn(PassengerId) -> Bool) {
  claim has_given_up(self, old self, is_such)

  ids = @ids()
  for at, id in ids {
    invariant has_given_up(self, old self, other => ids[..at].has(other) and is_such(other))

    if is_such(id) and @passengers.at(id).kept_place is not none {
      @passengers.at_to_edit(id).kept_place = none
    }
  }
}

// Those passengers keep no places, and nothing else has changed.
pub spec fn has_given_up(after: Lounge, before: Lounge, is_such: fn(PassengerId) -> Bool) -> Bool {
  after.to_wake == before.to_wake and every id: PassengerId {
    if before.passengers.get(id) is some(was) {
      after.passengers.get(id) is some(now)
        and identical(now, Passenger { ..was, kept_place: now.kept_place })
        and now.kept_place == if is_such(id) { none } else { was.kept_place }
    } else {
      not after.passengers.has(id)
    }
  }
}

// The promises of the downloads that an earlier time to leave would put out of reach.
pub fn Lounge.out_of_reach_by(
  self,
  boarding_of: fn(Name) -> Boarding?,
  link: Link,
) -> List<Promise> {
  claim every promise in result { @may_be_out_of_reach(promise, boarding_of, link) }
  claim if @hurries_nobody(boarding_of) { result.is_empty() }

  var lost = List<Promise>()
  for id in @ids() {
    passenger = @passengers.at(id)
    departure = boarding_of(passenger.flight)?.departure else continue
    if departure.leave_by() >= passenger.boarding.departure.leave_by() { continue }
    for download in passenger.out_of_reach_at(departure, link) {
      lost.push(download.promise(id, departure, passenger.receiver, passenger.kept_place))
    }
  }

  lost
}

pub spec fn Lounge.may_be_out_of_reach(
  self,
  promise: Promise,
  boarding_of: fn(Name) -> Boarding?,
  link: Link,
) -> Bool {
  @passengers.get(promise.passenger) is some(passenger)
    and boarding_of(passenger.flight) is some(boarding)
    and any download in passenger.downloads {
      download.id == promise.download
        and (download.is_stranded(passenger.own_link(link), boarding.departure)
          or passenger.is_overloaded(link, boarding.departure))
    }
}

// By this timetable, no passenger has to leave earlier than they do now.
pub spec fn Lounge.hurries_nobody(self, boarding_of: fn(Name) -> Boarding?) -> Bool {
  every id: PassengerId {
    if @passengers.get(id) is some(passenger) and boarding_of(passenger.flight) is some(boarding) {
      boarding.departure.leave_by() >= passenger.leave_by()
    }
  }
}

// The passenger has what the timetable says of their flight, and will be told if that's new.
pub spec fn follows(
  after: Lounge,
  before: Lounge,
  id: PassengerId,
  boarding_of: fn(Name) -> Boarding?,
) -> Bool {
  was = before.passengers.get(id) else return true
  boarding = boarding_of(was.flight) else was.boarding
  after.passengers.get(id) is some(now)
    and now.flight == was.flight
    and now.boarding == boarding
    and (boarding == was.boarding or after.will_tell(id, :news(:boarding(boarding))))
}

// Everyone has the same downloads, and only these passengers have new departures.
pub spec fn has_moved(
  after: Lounge,
  before: Lounge,
  departures: Map<PassengerId, Departure>,
) -> Bool {
  every id: PassengerId {
    if before.passengers.get(id) is some(was) {
      after.passengers.get(id) is some(now)
        and now.downloads == was.downloads
        and now.receiver == was.receiver
        and now.boarding.departure == (departures.get(id) else was.boarding.departure)
        and now.kept_place
          == if departures.get(id) is some(new) { was.place_to_keep(new) } else { was.kept_place }
    } else {
      not after.passengers.has(id)
    }
  }
}

// ## Downloads

pub fn Lounge.next_download_id(self) -> DownloadId { DownloadId(@last_id + 1) }

pub fn Lounge.start_download(edit self, id: PassengerId, download: Download) {
  require download.id == @next_download_id() and download.ungranted() > 0
  spec passenger = (old @passengers).at(id)
  claim every promise: Promise {
    @is_owed(promise)
      == ((old self).is_owed(promise)
        or promise == download.promise(
          id, passenger.boarding.departure, passenger.receiver, passenger.kept_place,
        ))
  }

  claim @last_id == old @last_id + 1
  claim @passengers.get(id) is some(now) and now.downloads.has(download)

  @last_id += 1
  @passengers.at_to_edit(id).downloads.push(download)
}

// Puts this download in place of the passenger's one with the same id, and returns that one.
pub fn Lounge.replace_download(edit self, id: PassengerId, download: Download) -> Download {
  spec passenger = (old @passengers).at(id)
  claim every promise: Promise {
    @is_owed(promise)
      == if promise.download == download.id {
        download.ungranted() > 0
          and promise == download.promise(
            id, passenger.boarding.departure, passenger.receiver, passenger.kept_place,
          )
      } else {
        (old self).is_owed(promise)
      }
  }

  edit owner = @passengers.at_to_edit(id)
  at = owner.index_of(download.id)
  replace(edit owner.downloads[at], download)
}

pub fn Lounge.end_download(edit self, id: PassengerId, download: DownloadId) -> EditionId {
  claim every promise: Promise {
    @is_owed(promise) == ((old self).is_owed(promise) and promise.download != download)
  }

  edit passenger = @passengers.at_to_edit(id)
  passenger.downloads.remove(passenger.index_of(download)).edition.id
}

// Gives some of a promise's bytes their turn.
pub fn Lounge.grant(edit self, promise: Promise, bytes: Size, link: Link) {
  proved require @is_owed(promise) and bytes <= promise.ungranted
  claim keeps_informed(self, old self, :behind)
  spec phone = promise.receiver.after_turn(bytes, link)
  claim every other: Promise {
    @is_owed(other)
      == if other.download == promise.download {
        bytes < promise.ungranted
          and other == Promise { ..promise, ungranted: promise.ungranted - bytes, receiver: phone }
      } else {
        other == other.with_receiver(promise.passenger, phone)
          and (old self).is_owed(other.with_receiver(promise.passenger, promise.receiver))
      }
  }

  edit passenger = @passengers.at_to_edit(promise.passenger)
  passenger.note_turn(link)
  passenger.receiver = passenger.receiver.after_turn(bytes, link)
  passenger.downloads[passenger.index_of(promise.download)].grant(bytes)
  @to_wake.push(promise.passenger)
}

pub fn Lounge.acknowledge(edit self, id: PassengerId, edition: EditionId, bytes: Size) {
  claim owe_the_same(self, old self)

  edit passenger = @passengers.at_to_edit(id)

  // The acknowledgment may have crossed with a withdrawal, so this isn't an error.
  at = passenger.find(edition) else return
  if not passenger.downloads[at].acknowledge(bytes) { fail Rejection.unsent }
  if passenger.downloads[at].is_done() {
    _ = passenger.downloads.remove(at)
    if passenger.downloads.is_empty() { passenger.kept_place = none }
    @tell(id, :news(:done(edition)))
  }
}

// Ends the downloads whose promises the plan has withdrawn, and tells their passengers.
pub fn Lounge.report_withdrawn(edit self, promises: [Promise], reason: Withdrawal) {
  claim keeps_informed(self, old self, reason)
  claim keeps_flights(self, old self)
  claim if promises.is_empty() { identical(self, old self) }
  claim every promise: Promise {
    @is_owed(promise)
      == ((old self).is_owed(promise)
        and every gone in promises { gone.download != promise.download })
  }

  for promise in promises {
    invariant keeps_informed(self, old self, reason)
    invariant keeps_flights(self, old self)

    spec before = self
    edition = @end_download(promise.passenger, promise.download)
    @tell(promise.passenger, :news(:withdrawn(edition, reason)))
    proof losses_add_up(old self, before, self, reason)
  }
}

// ## Output

pub fn Lounge.tell(edit self, id: PassengerId, notice: Notice) {
  claim owe_the_same(self, old self)

  @passengers.at_to_edit(id).notices.push(notice)
  @to_wake.push(id)
}

pub fn Lounge.take_to_wake(edit self) -> List<PassengerId> { replace(edit @to_wake, []) }

pub fn Lounge.take_notices(edit self, id: PassengerId) -> List<Notice> {
  claim owe_the_same(self, old self)

  replace(edit @passengers.at_to_edit(id).notices, [])
}

// `at` is an index among the passenger's downloads.
pub fn Lounge.take_piece(edit self, id: PassengerId, at: Size, link: Link) -> Piece {
  claim owe_the_same(self, old self)

  edit passenger = @passengers.at_to_edit(id)
  piece = passenger.downloads[at].take_piece(passenger.piece_size(link))
  passenger.queued += piece.size
  piece
}

// The connection holds no more than this.
pub fn Lounge.note_queue(edit self, id: PassengerId, bytes: Size) {
  claim owe_the_same(self, old self)

  edit passenger = @passengers.at_to_edit(id)
  passenger.queued = min(passenger.queued, bytes)
}

// Nothing wakes a connection as its queue drains, so it has to be asked to look.
pub fn Lounge.wake_for_leftovers(edit self) {
  claim owe_the_same(self, old self)
  claim identical(@passengers, old @passengers) and (old @to_wake).all(id => @to_wake.has(id))

  @to_wake.extend(@passengers.keys_where((_, passenger) => passenger.has_leftovers()))
}
