// Keeps the link's plan in step with the passengers in the lounge. Nothing here waits or reads the
// clock, and hub.stet shares it among the connections.
import shared_state { Visitor }
import ./departure { Departure, Millis, Place }
import ./download { Download }
import ./fewest
import ./library { Edition, EditionId }
import ./line { placed }
import ./link { Link, Speed }
import ./lounge { Lounge, Output, Passenger }
import ./meter { Meter }
import ./name { Name }
import ./notice { Notice, Refusal, Withdrawal }
import ./plan { Outstanding, Plan, Replan }
import ./promise { DownloadId, PassengerId, Promise, withdrawals_spare_the_rest }
import ./receiver { Receiver }
import ./rejection { Rejection }
import ./salvage
import ./timetable { Boarding }
import ./timing { has_no_slow_phone }

const max_passengers = 1_000
const max_downloads_each = 10

// The link is handed its bytes a little early, so that it doesn't go idle when a timer is late. Its
// backlog is refilled to the first of these once it has fallen to the second, and so is a slow
// phone's.
const full_backlog_ms = 250
const low_backlog_ms = 200

// A passenger who has this much outstanding, at their own speed, is passed over. It's the most that
// one stall can leave to cross the link later, and it has to cover the backlog and a late ACK.
const window_ms = 1_000

// Trying a slow phone again wastes a little of the link's time, so it's only done while everyone
// who keeps up has this much to spare. That covers the end that other downloads may compete with.
const spare_to_retry_ms = 750

// Once the link has been full for this long, a crowded passenger is left to catch up.
const catch_up_after_ms = 2_000

// Answers may always have the first of these shares of the link, and the second while everyone has
// this much to spare, which covers the longest pause.
const least_percent_for_answers = 1
const easy_percent_for_answers = 10
const spare_to_be_easy_ms = 60_000

type BacklogMs = Int where 0 <= it <= full_backlog_ms

pub type Kiosk {
  plan: Plan,
  lounge: Lounge = Lounge(),
  meter: Meter,
  may_catch_up: Bool = false,
  paced_ms: BacklogMs = 0,     // how much longer the slow phones' latest turns will last them
  has_new_work: Bool = false,  // There's been a promise or a new speed since the link was filled.
  answered: Size = 0,          // bytes of answers that the link's backlog has yet to make way for
}
  // The plan has a promise for each download that needs the link, and has no others.
  claim every promise: Promise { @plan.queue.has(promise) == @lounge.is_owed(promise) }

pub fn Kiosk.new(speed: Speed, now: Millis) -> Kiosk {
  Kiosk { plan: Plan.new(speed, now), meter: Meter(now) }
}

pub fn Kiosk.visit_tables(edit self, edit visitor: Visitor) { @lounge.visit_tables(edit visitor) }

// ## Coming and going

pub fn Kiosk.has(self, id: PassengerId) -> Bool { @lounge.passengers.has(id) }

// A device that loses its signal comes back before its old connection is seen to be dead. That one
// has to go, or its promises would count against the downloads that are being resumed.
pub fn Kiosk.dismiss_holder_of(edit self, pass: Str) {
  for id in @lounge.passengers.keys_where((_, passenger) => passenger.pass == pass) { @leave(id) }
}

pub fn Kiosk.join(edit self, pass: Text, flight: Name, boarding: Boarding) -> PassengerId {
  // A newcomer costs nobody a promise, even when the kiosk is full.
  claim every promise in old @plan.queue { @plan.queue.has(promise) }
  claim if succeeds {
    @lounge.passengers.get(result) is some(added) and added.boarding == boarding
  }

  if @lounge.passengers.size() >= max_passengers {
    // Someone who should already have left has no promise, since it would be late.
    idle = @lounge.idle_passengers(@plan.link.now)
    earliest = idle.min_by(id => Int(id)) else fail Rejection.full
    @leave(earliest)
  }

  @lounge.add(pass, flight, boarding)
}

// Frees the passenger's share of the link.
pub fn Kiosk.leave(edit self, id: PassengerId) {
  claim not @has(id)
  claim every promise: Promise {
    @plan.queue.has(promise) == ((old @plan.queue).has(promise) and promise.passenger != id)
  }

  passenger = @lounge.passengers.get(id) else return
  for at, download in passenger.downloads {
    invariant every promise: Promise {
      @plan.queue.has(promise)
        == ((old @plan.queue).has(promise)
          and every ended in passenger.downloads[..at] { ended.id != promise.download })
    }

    @plan.release(download.id)
  }

  @lounge.remove(id)
}

// ## Requests

// `editions` has the one that's wanted, and then the smaller ones from the largest down. The
// passenger already has the first `acknowledged` bytes of the one that's wanted.
pub data Wish { title: Name, editions: List<Edition>, acknowledged: Size = 0 }

// Answers each wish with one notice. Earlier wishes get the first pick of the link's time.
pub fn Kiosk.request(edit self, id: PassengerId, wishes: [Wish]) {
  // Every promise that had been made still stands.
  claim @plan.link == old @plan.link
  claim every promise in old @plan.queue { @plan.queue.has(promise) }

  // An offer counts as a download until the end of the list, so that all of them can be accepted.
  var offers = List<DownloadId>()
  before = @plan
  outstanding = outstanding_in(@lounge, @plan.link)
  for wish in wishes {
    invariant @plan.link == old @plan.link and @lounge.last_id >= old @lounge.last_id
    invariant every offer in offers { Int(offer) > old @lounge.last_id }
    invariant every promise in old @plan.queue { @plan.queue.has(promise) }

    answer = @answer_afresh(id, wish, outstanding, edit offers) catch reason {
      Notice.refused(wish.title, reason)
    }

    @lounge.tell(id, answer)
  }

  for offer in offers {
    invariant every promise in old @plan.queue { @plan.queue.has(promise) }

    @end_download(id, offer)
  }

  // A slow phone's downloads moved back to join its offers, and only a promise may leave them
  // there.
  if @plan.queue.size == before.queue.size {
    proof promise.nothing_was_added(before.queue, @plan.queue)
    @plan = before
  }
}

fn outstanding_in(room: Lounge, link: Link) -> Outstanding {
  Outstanding { total: room.outstanding(), of_slow_phones: room.outstanding_of_slow_phones(link) }
}

// Asks for the rest of an edition. If it's still being sent, as when a piece has failed its check,
// it keeps its place if the rest fits there. Otherwise the old promise gives way to a new request.
pub fn Kiosk.resume(edit self, id: PassengerId, wish: Wish) {
  // No other promise gives way, whether it's this passenger's or anyone else's.
  claim @plan.link == old @plan.link
  claim every promise in old @plan.queue {
    (old self).is_for(promise, id, wish.editions[0].id) or @plan.queue.has(promise)
  }

  edition = wish.editions[0]
  if wish.acknowledged < edition.size and @resume_in_place(id, edition, wish.acknowledged) {
    return @lounge.tell(id, :promised(edition))
  }

  _ = @end_edition(id, edition.id)
  if wish.acknowledged == edition.size {
    @lounge.tell(id, :complete(edition.id))
  } else {
    @request(id, [wish])
  }
}

fn Kiosk.resume_in_place(edit self, id: PassengerId, edition: Edition, acknowledged: Size) -> Bool {
  proved require acknowledged < edition.size
  claim @plan.link == old @plan.link
  claim if result {
    @is_getting(id, edition, acknowledged)
  } else {
    @plan == old @plan
      and @lounge.passengers.at(id).downloads == (old @lounge).passengers.at(id).downloads
  }

  claim every promise in old @plan.queue {
    (old self).is_for(promise, id, edition.id) or @plan.queue.has(promise)
  }

  passenger = @lounge.passengers.at(id)
  at = passenger.find(edition.id) else return false
  download = Download.new(passenger.downloads[at].id, edition, acknowledged)
  promise = @promise_of(id, download)
  was = @lounge.replace_download(id, download)
  if not @plan.renew(promise, outstanding_in(@lounge, @plan.link)) {
    _ = @lounge.replace_download(id, was)
    return false
  }

  @has_new_work = true
  true
}

// Whether the promise is for this passenger's download of that edition.
spec fn Kiosk.is_for(self, promise: Promise, id: PassengerId, edition: EditionId) -> Bool {
  promise.passenger == id and @lounge.is_sending(id, promise.download, edition)
}

// Whether there's time to send this passenger the rest of an edition, beside all that's promised
// and all that's outstanding.
spec fn Kiosk.has_time_for(
  self,
  id: PassengerId,
  edition: Edition,
  acknowledged: Size,
  outstanding: Outstanding,
) -> Bool {
  @lounge.passengers.get(id) is some(passenger)
    and acknowledged <= edition.size
    and @plan.has_room_for(
      Promise {
        passenger: id,
        download: DownloadId(@lounge.last_id + 1),
        ungranted: edition.size - acknowledged,
        departure: passenger.boarding.departure,
        receiver: passenger.receiver,
        kept_place: passenger.kept_place,
      },
      outstanding,
    )
}

// Whether the passenger has a download of that edition, for all but the acknowledged bytes.
spec fn Kiosk.is_getting(self, id: PassengerId, edition: Edition, acknowledged: Size) -> Bool {
  @lounge.passengers.get(id) is some(passenger) and any download in passenger.downloads {
    download.edition == edition
      and download.written == acknowledged
      and download.granted == acknowledged
  }
}

// Answers as if no edition of the title had been offered. If it's refused, that offer still stands.
fn Kiosk.answer_afresh(
  edit self,
  id: PassengerId,
  wish: Wish,
  outstanding: Outstanding,
  edit offers: List<DownloadId>,
) -> Notice {
  claim @plan.link == old @plan.link and @lounge.last_id >= old @lounge.last_id
  claim every offer in offers { (old offers).has(offer) or Int(offer) > old @lounge.last_id }
  claim every promise in old @plan.queue {
    (old offers).has(promise.download) or @plan.queue.has(promise)
  }

  taken = @lounge.passengers.at(id).downloads
  earlier = taken.first_where(each => offers.has(each.id) and each.edition.id.title == wish.title)
    else return @answer(id, wish, outstanding, edit offers)

  @end_download(id, earlier.id)
  offers.retain(offer => offer != earlier.id)
  @answer(id, wish, outstanding, edit offers) catch reason {
    offers.push(
      @reserve(id, earlier.edition, 0, outstanding) else panic("nothing has taken its room")
    )
    fail reason
  }
}

fn Kiosk.answer(
  edit self,
  id: PassengerId,
  wish: Wish,
  outstanding: Outstanding,
  edit offers: List<DownloadId>,
) -> Notice {
  spec before = old self
  spec fallback =
    wish.editions[1..].first_where(smaller => before.has_time_for(id, smaller, 0, outstanding))

  // The wanted edition is promised if its unacknowledged bytes fit. Otherwise the first of the
  // smaller ones that fits is offered, and only if none does is the wish refused for lack of time.
  claim if succeeds or fails Refusal.time {
    if before.has_time_for(id, wish.editions[0], wish.acknowledged, outstanding) {
      succeeds and result == :promised(wish.editions[0])
    } else if fallback is some(smaller) {
      succeeds and result == :offer(smaller)
    } else {
      fails
    }
  }

  claim if succeeds and result is :promised(edition) {
    @is_getting(id, edition, wish.acknowledged) and offers == old offers
  }

  // There are only three other reasons to refuse.
  spec under_way = before.lounge.passengers.at(id).downloads
  claim if fails Refusal.missing { wish.editions.is_empty() }
  claim if fails Refusal.duplicate { under_way.any(each => each.edition.id.title == wish.title) }
  claim if fails Refusal.many { under_way.size >= 10 }

  claim @plan.link == old @plan.link and @lounge.last_id >= old @lounge.last_id
  claim every promise in old @plan.queue { @plan.queue.has(promise) }
  claim every offer in offers { (old offers).has(offer) or Int(offer) > old @lounge.last_id }

  if wish.editions.is_empty() { fail Refusal.missing }
  taken = @lounge.passengers.at(id).downloads
  if taken.any(download => download.edition.id.title == wish.title) { fail Refusal.duplicate }
  if taken.size >= max_downloads_each { fail Refusal.many }

  wanted = wish.editions[0]
  if @reserve(id, wanted, wish.acknowledged, outstanding) is not none { return :promised(wanted) }

  for at, smaller in wish.editions[1..] {
    invariant identical(self, old self) and offers == old offers
    invariant every i in 0..at {
      not before.has_time_for(id, wish.editions[1..][i], 0, outstanding)
    }

    offers.push(@reserve(id, smaller, 0, outstanding) else continue)
    return :offer(smaller)
  }

  fail Refusal.time
}

// Starts a download, or returns none if it doesn't fit in the plan.
fn Kiosk.reserve(
  edit self,
  id: PassengerId,
  edition: Edition,
  acknowledged: Size,
  outstanding: Outstanding,
) -> DownloadId? {
  claim (result is not none) == (old self).has_time_for(id, edition, acknowledged, outstanding)
  claim if result is some(started) {
    @is_getting(id, edition, acknowledged)
      and Int(started) == @lounge.last_id
      and @lounge.last_id > old @lounge.last_id
  } else {
    identical(self, old self)
  }

  claim @plan.link == old @plan.link
  claim every promise in old @plan.queue { @plan.queue.has(promise) }

  download = Download.new(@lounge.next_download_id(), edition, acknowledged)
  promise = @promise_of(id, download)
  if not @plan.admit(promise, outstanding) { return none }
  @lounge.start_download(id, download)
  @has_new_work = true
  download.id
}

fn Kiosk.promise_of(self, id: PassengerId, download: Download) -> Promise {
  passenger = @lounge.passengers.at(id)
  download.promise(id, passenger.boarding.departure, passenger.receiver, passenger.kept_place)
}

// ## A phone's own speed

pub fn Kiosk.set_speed(edit self, id: PassengerId, speed: Speed) {
  claim @lounge.passengers.get(id) is some(passenger) and passenger.receiver.speed == speed
  claim @plan.link == old @plan.link and lounge.tells_of_losses(@lounge, old @lounge, :behind)

  // Nobody else's promise suffers for it, and a higher speed costs the passenger none either.
  claim every promise in old @plan.queue { promise.passenger == id or @plan.queue.has(promise) }
  claim every promise in old @plan.queue {
    if promise.passenger == id and speed >= min(promise.receiver.speed, @plan.link.speed) {
      now = @lounge.passengers.at(id)
      @plan.queue.has(Promise { ..promise, receiver: now.receiver, kept_place: now.kept_place })
    }
  }

  link = @plan.link
  was = @lounge.passengers.at(id).receiver
  receiver = was.at_speed(speed, link)
  @lounge.tell(id, :speed(receiver.speed_on(link)))
  @has_new_work = true
  if speed >= was.speed_on(link) {
    @speed_up(id, receiver)
    if was.is_slow(link) and not receiver.is_slow(link) { @give_up_place(id) }
    return
  }

  while not @slow_down(id, receiver) {
    invariant @plan.link == link and lounge.tells_of_losses(@lounge, old @lounge, :behind)

    largest = @lounge.passengers.at(id).downloads.max_by(each => (each.unwritten(), Int(each.id)))
    @withdraw_download(id, largest else panic("one of them is late"), :behind)
  }
}

fn Kiosk.speed_up(edit self, id: PassengerId, receiver: Receiver) {
  proved require @lounge.passengers.get(id) is some(passenger)
    and receiver.is_no_worse_than(passenger.receiver, @plan.link)
  claim @has_taken(old self, id, receiver)

  @plan.speed_up(id, receiver)
  @lounge.set_receiver(id, receiver, @plan.link)
  proof promise.new_receiver_is_undone(
    old @plan.queue,
    id,
    (old @lounge).passengers.at(id).receiver,
    receiver,
  )
}

// The passenger goes back to their own time to leave, if everything is then in time.
fn Kiosk.give_up_place(edit self, id: PassengerId) {
  claim @plan.link == old @plan.link
  claim identical(self, old self)
    or (lounge.has_given_up(@lounge, old @lounge, other => other == id)
      and every promise in old @plan.queue { @plan.queue.has(promise.without_place_for(id)) })

  if @lounge.passengers.at(id).kept_place is none or not @plan.give_up_place(id) { return }
  @lounge.give_up_places(other => other == id)
  proof giving_up_keeps_the_tie(old @plan.queue, old @lounge, @lounge, other => other == id)
}

// Returns false if one of the passenger's downloads would be late.
fn Kiosk.slow_down(edit self, id: PassengerId, receiver: Receiver) -> Bool {
  claim if result { @has_taken(old self, id, receiver) } else { identical(self, old self) }

  if not @plan.slow_down(id, receiver, @lounge.passengers.at(id).outstanding()) { return false }
  @lounge.set_receiver(id, receiver, @plan.link)
  proof promise.new_receiver_is_undone(
    old @plan.queue,
    id,
    (old @lounge).passengers.at(id).receiver,
    receiver,
  )
  true
}

// Whether the passenger now has that receiver, and every promise still stands.
spec fn Kiosk.has_taken(self, before: Kiosk, id: PassengerId, receiver: Receiver) -> Bool {
  @plan.link == before.plan.link
    and @lounge.passengers.get(id) is some(passenger)
    and passenger.receiver == receiver
    and lounge.keeps_informed(@lounge, before.lounge, :behind)
    and every promise in before.plan.queue { @plan.queue.has(promise.with_receiver(id, receiver)) }
}

// ## Changes to the timetable

// Downloads that are out of reach go first, so that the replan withdraws no other promise to save
// one of those.
pub fn Kiosk.follow_timetable(edit self, boarding_of: fn(Name) -> Boarding?) {
  claim @plan.link == old @plan.link
  claim every id: PassengerId { lounge.follows(@lounge, old @lounge, id, boarding_of) }
  claim lounge.tells_of_losses(@lounge, old @lounge, :moved)

  // A later boarding time, a nearer gate or a shorter walk costs nobody a download.
  claim if (old @lounge).hurries_nobody(boarding_of) {
    lounge.keeps_downloads(@lounge, old @lounge)
  }

  @withdraw_out_of_reach(boarding_of)
  @replan(boarding_of)
}

fn Kiosk.withdraw_out_of_reach(edit self, boarding_of: fn(Name) -> Boarding?) {
  claim @plan.link == old @plan.link
  claim lounge.keeps_flights(@lounge, old @lounge)
  claim lounge.tells_of_losses(@lounge, old @lounge, :moved)
  claim if (old @lounge).hurries_nobody(boarding_of) { identical(@lounge, old @lounge) }

  // No promise goes that could have been kept.
  claim every promise in old @plan.queue {
    @plan.queue.has(promise) or (old @lounge).may_be_out_of_reach(promise, boarding_of, @plan.link)
  }

  lost = @lounge.out_of_reach_by(boarding_of, @plan.link)
  for at, promise in lost {
    invariant every other: Promise {
      @plan.queue.has(other)
        == ((old @plan.queue).has(other)
          and every gone in lost[..at] { gone.download != other.download })
    }

    @plan.release(promise.download)
  }

  @lounge.report_withdrawn(lost, :moved)
}

// Tells each passenger whose gate or time has changed, and replans once for all of them.
fn Kiosk.replan(edit self, boarding_of: fn(Name) -> Boarding?) {
  claim @plan.link == old @plan.link
  claim every id: PassengerId { lounge.follows(@lounge, old @lounge, id, boarding_of) }
  claim lounge.keeps_informed(@lounge, old @lounge, :moved)

  claim if (old @lounge).hurries_nobody(boarding_of) {
    lounge.keeps_downloads(@lounge, old @lounge)
  }

  // Now that everyone has moved, no choice of withdrawals would have kept more promises, even from
  // the line by time to leave.
  claim fewest.is_best_of(@plan.link, up_to_date(old @plan.queue, @lounge), @plan.queue)
  claim fewest.none_keeps_more(
    @plan.link,
    placed(up_to_date(old @plan.queue, @lounge), false),
    @plan.queue.size,
  )

  departures = @lounge.follow_timetable(boarding_of)
  if departures.is_empty() and not @lounge.has_kept_places() {
    prove up_to_date(@plan.queue, @lounge) == @plan.queue
    proof fewest.all_is_best(@plan.link, @plan.queue, @plan.queue)
    return
  }

  spec moved = @plan.queue.map(promise => promise.moved(departures))
  spec told = @lounge
  proof same_moves_keep_the_tie(@plan.queue, old @lounge, @lounge, departures)
  prove every promise: Promise { moved.has(promise) == @lounge.is_owed(promise) }
  prove if (old @lounge).hurries_nobody(boarding_of) {
    @plan.queue.all(promise => not promise.is_hurried(departures))
  }

  Replan { withdrawn, keeps_places } = @plan.reschedule(departures)
  if not keeps_places {
    @lounge.give_up_places(_ => true)
    proof giving_up_keeps_the_tie(moved, told, @lounge, _ => true)
  }

  prove every promise: Promise {
    (@plan.queue.value + withdrawn).has(promise) == @lounge.is_owed(promise)
  }

  prove up_to_date(old @plan.queue, @lounge) == placed(moved, keeps_places)
  proof withdrawals_spare_the_rest(@plan.queue, withdrawn)
  @lounge.report_withdrawn(withdrawn, :moved)
  prove up_to_date(old @plan.queue, @lounge) == placed(moved, keeps_places)
  prove placed(placed(moved, keeps_places), false) == placed(moved, false)
}

// The same promises, each with its passenger's present departure and place.
spec fn up_to_date(promises: [Promise], now: Lounge) -> [Promise] {
  promises.map(promise => if now.passengers.get(promise.passenger) is some(passenger) {
    Promise { ..promise, departure: passenger.boarding.departure, kept_place: passenger.kept_place }
  } else {
    promise
  })
}

proof fn giving_up_keeps_the_tie(
  queue: [Promise],
  before: Lounge,
  after: Lounge,
  is_such: fn(PassengerId) -> Bool,
) {
  require every promise: Promise { queue.has(promise) == before.is_owed(promise) }
  require lounge.has_given_up(after, before, is_such)

  spec now = queue.map(each => if is_such(each.passenger) { each.without_place() } else { each })
  claim every promise in now { after.is_owed(promise) }
  claim every promise: Promise {
    if after.is_owed(promise) { now.has(promise) }
  } by {
    if before.passengers.get(promise.passenger) is some(passenger) {
      spec was = Promise { ..promise, kept_place: passenger.kept_place }
      prove if after.is_owed(promise) { before.is_owed(was) and queue.has(was) }
    }
  }
}

proof fn same_moves_keep_the_tie(
  queue: [Promise],
  before: Lounge,
  after: Lounge,
  departures: Map<PassengerId, Departure>,
) {
  require every promise: Promise { queue.has(promise) == before.is_owed(promise) }
  require lounge.has_moved(after, before, departures)
  claim every promise in queue { after.is_owed(promise.moved(departures)) }
  claim every promise: Promise {
    if after.is_owed(promise) {
      any was in queue { promise == was.moved(departures) }
    }
  } by {
    if before.passengers.get(promise.passenger) is some(passenger) {
      spec was = Promise {
        ..promise,
        departure: passenger.boarding.departure,
        kept_place: passenger.kept_place,
      }

      prove if after.is_owed(promise) { before.is_owed(was) and was.moved(departures) == promise }
    }
  }
}

// ## Rebooking

// Nobody checks a passenger's flight, so unlike a change to the timetable, this can only cost that
// passenger a download.
pub fn Kiosk.rebook(edit self, id: PassengerId, flight: Name, boarding: Boarding) {
  spec before = (old @lounge).passengers.at(id)
  claim @plan.link == old @plan.link and lounge.tells_of_losses(@lounge, old @lounge, :moved)
  claim lounge.carries_on(@lounge, old @lounge, id)
  claim @lounge.passengers.get(id) is some(now)
    and now.flight == flight
    and now.boarding == (if flight == before.flight { before.boarding } else { boarding })
    and @lounge.will_tell(id, :booked(now.boarding))

  // Nobody else loses a promise, a place or a download.
  claim every promise in old @plan.queue { promise.passenger == id or @plan.queue.has(promise) }
  claim lounge.leaves_others_alone(@lounge, old @lounge, id)

  // A flight that's no earlier costs nothing, and the same one changes nothing.
  claim if flight == before.flight or boarding.departure.leave_by() >= before.leave_by() {
    lounge.keeps_downloads(@lounge, old @lounge)
  }

  claim if flight == before.flight {
    @plan == old @plan and lounge.keeps_flights(@lounge, old @lounge)
  }

  was = copy @lounge.passengers.at(id)
  if flight == was.flight { return @lounge.tell(id, :booked(was.boarding)) }

  @lounge.tell(id, :booked(boarding))
  if boarding.departure.leave_by() >= was.leave_by() {
    if not @change_flight(id, flight, boarding, none) { @postpone(id, flight, boarding) }
    return
  }

  kept_place = was.place_to_keep(boarding.departure)
  @withdraw_all_but(id, salvage.most_that_fit_in_line(was.downloads, kept => {
    var trial = copy self
    trial.withdraw_all_but(id, kept)
    trial.change_flight(id, flight, boarding, kept_place)
      and trial.lounge.passengers.at(id).can_take_outstanding(@plan.link)
  }))

  if not @change_flight(id, flight, boarding, kept_place) { panic("the rest were found to fit") }
}

// Returns false if there's no time for the passenger's promises at that place.
fn Kiosk.change_flight(
  edit self,
  id: PassengerId,
  flight: Name,
  boarding: Boarding,
  kept_place: Place?,
) -> Bool {
  proved require @has(id)
  claim if result {
    @has_rebooked(old self, id, flight, boarding)
  } else {
    identical(self, old self)
  }

  outstanding = outstanding_in(@lounge, @plan.link)
  if not @plan.rebook(id, boarding.departure, kept_place, outstanding) { return false }
  @lounge.rebook(id, flight, boarding, kept_place)
  proof promise.rebooking_is_undone(
    old @plan.queue,
    id,
    (old @lounge).passengers.at(id).boarding.departure,
    (old @lounge).passengers.at(id).kept_place,
    boarding.departure,
    kept_place,
  )
  true
}

// The passenger keeps their place, on a flight that's no earlier.
fn Kiosk.postpone(edit self, id: PassengerId, flight: Name, boarding: Boarding) {
  proved require @lounge.passengers.get(id) is some(passenger)
    and passenger.leave_by() <= boarding.departure.leave_by()
  claim @has_rebooked(old self, id, flight, boarding)

  kept_place = boarding.departure.keep(@lounge.passengers.at(id).place())
  @plan.postpone(id, boarding.departure)
  @lounge.rebook(id, flight, boarding, kept_place)
  prove @plan.queue
    == (old @plan.queue).map(each => each.rebooked(id, boarding.departure, kept_place))
  proof promise.rebooking_is_undone(
    old @plan.queue,
    id,
    (old @lounge).passengers.at(id).boarding.departure,
    (old @lounge).passengers.at(id).kept_place,
    boarding.departure,
    kept_place,
  )
}

// The passenger is on that flight, and everyone else's promises stand.
spec fn Kiosk.has_rebooked(
  self,
  before: Kiosk,
  id: PassengerId,
  flight: Name,
  boarding: Boarding,
) -> Bool {
  @plan.link == before.plan.link
    and lounge.has_rebooked(@lounge, before.lounge, id, flight, boarding)
    and every promise in before.plan.queue { promise.passenger == id or @plan.queue.has(promise) }
}

// It's too late to withdraw a download whose last piece has been written.
fn Kiosk.withdraw_all_but(edit self, id: PassengerId, kept: [Download]) {
  proved require @has(id)
  claim @has_only_withdrawn(old self, id)

  while @lounge.passengers.at(id).first_unwritten_but(kept) is some(download) {
    invariant @has_only_withdrawn(old self, id)

    @withdraw_download(id, download, :moved)
  }
}

// Only this passenger has lost any downloads, and they'll be told.
spec fn Kiosk.has_only_withdrawn(self, before: Kiosk, id: PassengerId) -> Bool {
  @plan.link == before.plan.link
    and lounge.keeps_informed(@lounge, before.lounge, :moved)
    and lounge.leaves_others_alone(@lounge, before.lounge, id)
    and lounge.carries_on(@lounge, before.lounge, id)
    and every promise in before.plan.queue { promise.passenger == id or @plan.queue.has(promise) }
}

// ## Sending

pub fn Kiosk.has_promises(self) -> Bool { not @plan.queue.is_empty() }

// Whether anything can happen just because time passes.
pub fn Kiosk.is_busy(self) -> Bool {
  @has_promises() or @lounge.passengers.any((_, passenger) => passenger.outstanding() > 0)
}

pub fn Kiosk.advance(edit self, now: Millis) {
  claim @plan.link == old @plan.link.at(now)
  claim lounge.tells_of_losses(@lounge, old @lounge, :behind)
  claim if old @plan.link.is_busy_until(now) { @plan.queue == old @plan.queue }

  @paced_ms = max(@paced_ms - max(now - @plan.link.now, 0), 0)
  withdrawn = @plan.advance(now)
  proof withdrawals_spare_the_rest(@plan.queue, withdrawn)
  @lounge.report_withdrawn(withdrawn, :behind)
}

// Deals with the passengers who aren't keeping up. It looks at everyone, so it's called on a timer
// and not at every change.
pub fn Kiosk.check_progress(edit self) {
  claim @plan.link == Link { ..old @plan.link, backlog: @plan.link.backlog }
  claim lounge.tells_of_losses(@lounge, old @lounge, :behind)

  link = @plan.link
  for id in @lounge.passengers.keys_where((_, each) => each.first_stranded(link) is not none) {
    @withdraw_stranded(id)
  }

  @find_crowded()
  @take_back_turns()
  spec before_holding = @lounge
  @hold_back_laggards()
  proof lounge.losses_add_up(old @lounge, before_holding, @lounge, :behind)
  @withdraw_laggard()
  @lounge.wake_for_leftovers()
}

fn Kiosk.find_crowded(edit self) {
  claim @plan == old @plan
  claim lounge.keeps_informed(@lounge, old @lounge, :behind)

  link = @plan.link
  reading = @meter.take_reading(link)
  @lounge.note_reading(reading, @can_spare(spare_to_retry_ms), link)

  // A phone that's only a little slow would fall a window behind again, so that needs more time.
  @may_catch_up =
    reading.full_for_ms > catch_up_after_ms and @can_spare(spare_to_retry_ms + window_ms)
}

// Whether everyone who isn't at fault could wait this long, after all that's outstanding.
fn Kiosk.can_spare(self, ms: Size) -> Bool {
  @plan.at_risk(@lounge.outstanding() + ms * @plan.link.speed)
    .all(promise => @lounge.passengers.at(promise.passenger).is_at_fault(@plan.link))
}

// Nobody can catch up with bytes that are being held back. So once a passenger has drawn the rest,
// those go back in line for new turns, if every promise is then in time.
fn Kiosk.take_back_turns(edit self) {
  claim @plan.link == old @plan.link
  claim lounge.keeps_informed(@lounge, old @lounge, :behind)

  for id in @lounge.passengers.keys_where((_, each) => each.is_kept_waiting()) {
    invariant lounge.keeps_informed(@lounge, old @lounge, :behind)

    for at in reverse 0..@lounge.passengers.at(id).downloads.size {
      download = copy @lounge.passengers.at(id).downloads[at]
      if not download.has_piece() { continue }
      spec before = @lounge
      @put_back_in_line(id, download)
      proof lounge.losses_add_up(old @lounge, before, @lounge, :behind)
    }
  }
}

fn Kiosk.put_back_in_line(edit self, id: PassengerId, download: Download) {
  proved require @lounge.passengers.get(id) is some(passenger) and passenger.downloads.has(download)
  proved require download.has_piece()
  claim @plan.link == old @plan.link
  claim lounge.keeps_informed(@lounge, old @lounge, :behind)

  waiting = download.without_turns()
  if not @plan.renew(@promise_of(id, waiting), Outstanding {}) { return }
  _ = @lounge.replace_download(id, waiting)
  @has_new_work = true
}

// A passenger who lags has to wait, while someone with an earlier place can't spare the time for
// all that's outstanding.
fn Kiosk.hold_back_laggards(edit self) {
  claim @plan == old @plan
  claim lounge.keeps_informed(@lounge, old @lounge, :behind)
  claim every id: PassengerId { @lounge.is_fair_to(id, @plan.link) }

  link = @plan.link
  due = @passengers_at_risk(@lounge.outstanding())
    .filter(id => @lounge.passengers.at(id).has_kept_up_lately(link))
    .map(id => @lounge.passengers.at(id).place())
    .min()

  @lounge.hold_back(link, due)
}

// That includes those who have had their last turn, and whose last pieces are on their way, until
// their time is up.
fn Kiosk.passengers_at_risk(self, outstanding: Size) -> List<PassengerId> {
  link = @plan.link.at_worst(outstanding)
  finishing = @lounge.passengers.keys_where((_, each) => {
    each.outstanding() > 0
      and each.leave_by() >= link.now
      and link.room_before(each.boarding.departure) < 0
  })

  finishing + @plan.at_risk(outstanding).map(promise => promise.passenger)
}

// If a passenger who keeps up still can't spare the time, it has to come from one who is at fault
// and has no later place. That frees the rest of one download, and the next call looks again.
fn Kiosk.withdraw_laggard(edit self) {
  claim @plan.link == old @plan.link
  claim lounge.keeps_informed(@lounge, old @lounge, :behind)

  // Nobody pays for it who keeps up, or who has only been crowded.
  claim every promise in old @plan.queue {
    @plan.queue.has(promise)
      or (old @lounge).passengers.at(promise.passenger).is_at_fault(@plan.link)
  }

  link = @plan.link
  withheld = @lounge.total(each => if each.is_held_back { each.waiting() } else { 0 })
  at_risk = @plan.at_risk(@lounge.outstanding() - withheld)
  last = at_risk.last_where(
    promise => not @lounge.passengers.at(promise.passenger).is_at_fault(link)
  ) else return

  laggards = @lounge.laggards(link, last.place())
  id = laggards.min_by(id => @lounge.passengers.at(id).last_turn) else return
  largest = @lounge.passengers.at(id).downloads.max_by(download => download.unwritten())
  @withdraw_download(id, largest else panic("it has one"), :behind)
}

// Withdraws each download whose unwritten bytes the passenger's speed couldn't send in time.
fn Kiosk.withdraw_stranded(edit self, id: PassengerId) {
  claim @plan.link == old @plan.link
  claim lounge.keeps_informed(@lounge, old @lounge, :behind)
  claim lounge.keeps_flights(@lounge, old @lounge)
  claim every promise in old @plan.queue { promise.passenger == id or @plan.queue.has(promise) }
  claim @lounge.passengers.get(id) is some(passenger) and every download in passenger.downloads {
    not download.is_stranded(passenger.own_link(@plan.link), passenger.boarding.departure)
  }

  while @lounge.passengers.at(id).first_stranded(@plan.link) is some(download) {
    @withdraw_download(id, download, :behind)
  }
}

fn Kiosk.withdraw_download(edit self, id: PassengerId, download: Download, reason: Withdrawal) {
  proved require @lounge.passengers.get(id) is some(passenger) and passenger.downloads.has(download)
  claim @plan.link == old @plan.link
  claim lounge.keeps_informed(@lounge, old @lounge, reason)
  claim lounge.keeps_flights(@lounge, old @lounge)
  claim lounge.leaves_others_alone(@lounge, old @lounge, id)
  claim lounge.carries_on(@lounge, old @lounge, id)
  claim every promise in old @plan.queue { promise.passenger == id or @plan.queue.has(promise) }

  @plan.release(download.id)
  edition = @lounge.end_download(id, download.id)
  @lounge.tell(id, :withdrawn(edition, reason))
}

// Gives the link its next bytes, from the first promises whose passengers are keeping up.
pub fn Kiosk.fill_link(edit self) {
  claim lounge.tells_of_losses(@lounge, old @lounge, :behind)

  // The link gets no more than a quarter of a second's work. It's left with over a fifth of a
  // second's, unless nobody who's waiting can take more, a crowded passenger has more than that to
  // draw already, or slow phones have had their turns in the last 50 ms.
  claim @plan.link == Link { ..old @plan.link, backlog: @plan.link.backlog }
  claim @plan.link.backlog <= max(old @plan.link.backlog, 250 * @plan.link.speed)
  claim @plan.link.backlog > 200 * @plan.link.speed
    or @is_link_crowded()
    or @paced_ms > 200
    or every promise in @plan.queue {
      cannot_take_more(@lounge.passengers.at(promise.passenger), @plan.link)
    }

  // Only a slow phone's turn puts off the next filling.
  claim (old self).has_slow_phone() or @paced_ms == old @paced_ms

  speed = @plan.link.speed
  if @plan.link.backlog > low_backlog_ms * speed { return }

  // Slow phones may never fill the link, and to top them up at every change would make their pieces
  // tiny. So until they run low, only new work gets a turn, and only for as long as theirs last.
  is_early = @paced_ms > low_backlog_ms
  if is_early and not @has_new_work { return }
  ms = if is_early { @paced_ms } else { full_backlog_ms }
  @has_new_work = false
  @make_way_for_answers(ms)
  @keep_shares(ms)

  while @plan.link.backlog < ms * speed {
    invariant @has_filled(old self, ms)

    at = @plan.queue.find_where(promise => allowance(@passenger_of(promise), @plan.link, ms) > 0)
      else return

    // Whoever competed with a crowded passenger would make them look slow, and so keep their turn.
    is_in_the_way =
      @comes_after(at, other => other.is_crowded) or @is_catching_up(@plan.queue[at].passenger)
    if is_in_the_way {
      @plan.make_way_for(ms * speed - @plan.link.backlog)
      if @plan.link.backlog == ms * speed { return }

      // Some promise can't wait, but that isn't for someone to pay who has only been crowded.
      if @comes_after(at, other => keeps_link_busy(other, @plan.link)) { return }
    }

    count = @round_size(at, other => if is_in_the_way {
      keeps_link_busy(other, @plan.link)
    } else {
      other.is_crowded
    })

    @give_turns(at, count, ms)
  }
}

// Phones would seem to be falling behind if they were also given the time that answers have taken.
fn Kiosk.make_way_for_answers(edit self, ms: BacklogMs) {
  claim @has_filled(old self, ms)

  bytes = min(@answered, ms * @plan.link.speed - @plan.link.backlog)
  if bytes <= 0 { return }
  @answered -= bytes
  @plan.make_way_for(bytes)
}

// A slow phone that misses turns may still be drawing older bytes at its full speed. If its share
// of the link were lent then, the borrower would crowd it for good.
fn Kiosk.keep_shares(edit self, ms: BacklogMs) {
  claim @has_filled(old self, ms)

  link = @plan.link
  room = Size.of(ms * link.speed - link.backlog) else return
  bytes = @lounge.total(each => {
    if not each.is_coasting() { return 0 }
    speed = each.receiver.speed
    overdue = max(each.outstanding() - full_backlog_ms * speed, each.waiting() + each.queued)
    Size(min(each.receiver.missed(link), min(room * speed / link.speed, overdue)))
  })

  if bytes > 0 { @plan.make_way_for(min(bytes, room)) }
}

fn Kiosk.passenger_of(self, promise: Promise) -> read Passenger {
  @lounge.passengers.at(promise.passenger)
}

// What a slow phone leaves goes down the queue in the same round. That stops short of such a
// passenger, and of any promise that may come after their last turn.
fn Kiosk.round_size(self, first: Size, is_such: fn(Passenger) -> Bool) -> Size {
  promise = @plan.queue[first]
  if not promise.receiver.is_slow(@plan.link) or is_such(@passenger_of(promise)) { return 1 }

  such = Set.of(@lounge.passengers.keys_where((_, other) => is_such(other)))
  due = such
    .filter(id => @lounge.passengers.at(id).is_finishing())
    .map(id => @lounge.passengers.at(id).place())
    .min()

  rest = @plan.queue[first + 1..]
  end = rest.find_where(next => {
    such.has(next.passenger) or (due is some(time) and time <= next.place())
  })

  1 + (end else rest.size)
}

// Offers `count` promises a turn each, until the link has work for `ms`.
fn Kiosk.give_turns(edit self, first: Size, count: Size, ms: BacklogMs) {
  claim @has_filled(old self, ms)

  var round = @plan.start_round(first)
  for _ in 0..count {
    // Each turn takes the same bytes from a promise and from its download.
    invariant every promise: Promise { round.queue.has(promise) == @lounge.is_owed(promise) }
    invariant lounge.keeps_informed(@lounge, old @lounge, :behind)
    invariant round.link == Link { ..@plan.link, backlog: round.link.backlog }
    invariant if has_no_slow_phone(@plan.link, @plan.queue) {
      has_no_slow_phone(@plan.link, round.queue) and @paced_ms == old @paced_ms
    }

    (link, promise) = (round.link, round.queue[round.at])
    room = ms * link.speed - link.backlog
    if room <= 0 { break }

    bytes = min(
      promise.ungranted,
      min(room, allowance(@lounge.passengers.at(promise.passenger), link, ms)),
    )
    if bytes > 0 {
      spec before = @lounge
      @lounge.grant(promise, bytes, link)
      proof lounge.losses_add_up(old @lounge, before, @lounge, :behind)
      round.hand_over(bytes)
      if promise.receiver.is_slow(link) { @paced_ms = ms }
    }

    if bytes < promise.ungranted { round.move_on() }
  }

  withdrawn = @plan.end_round(round)

  prove every other in @plan.queue { round.queue.has(other) }
  proof withdrawals_spare_the_rest(@plan.queue, withdrawn)
  @lounge.report_withdrawn(withdrawn, :behind)
}

// What each part of filling the link to `ms` may have done.
spec fn Kiosk.has_filled(self, before: Kiosk, ms: Int) -> Bool {
  @plan.link == Link { ..before.plan.link, backlog: @plan.link.backlog }
    and @plan.link.backlog <= max(before.plan.link.backlog, ms * @plan.link.speed)
    and lounge.keeps_informed(@lounge, before.lounge, :behind)
    and (before.has_slow_phone() or (not @has_slow_phone() and @paced_ms == before.paced_ms))
}

spec fn Kiosk.has_slow_phone(self) -> Bool { not has_no_slow_phone(@plan.link, @plan.queue) }

// Whether the promise at `at` comes after a download of such a passenger, even one that has had its
// last turn.
fn Kiosk.comes_after(self, at: Size, is_such: fn(Passenger) -> Bool) -> Bool {
  claim if result {
    any id: PassengerId { @lounge.passengers.get(id) is some(other) and is_such(other) }
  }

  promise = @plan.queue[at]
  @plan.queue[..at].any(earlier => is_such(@lounge.passengers.at(earlier.passenger)))
    or @lounge.passengers.any((id, other) => {
      is_such(other)
        and other.is_finishing()
        and id != promise.passenger
        and other.place() <= promise.place()
    })
}

// Whether others have crowded the passenger, and left them more to draw than a full backlog.
fn keeps_link_busy(passenger: Passenger, link: Link) -> Bool {
  passenger.is_crowded
    and not passenger.is_at_fault(link)
    and passenger.outstanding() > full_backlog_ms * link.speed
}

// A fast phone that was given turns as fast as it drew would lag for ever. It needs none while it
// has more than the link's backlog still to receive.
fn Kiosk.is_catching_up(self, id: PassengerId) -> Bool {
  passenger = @lounge.passengers.at(id)
  passenger.is_crowded
    and @may_catch_up
    and passenger.waiting() + passenger.queued > full_backlog_ms * @plan.link.speed
}

spec fn Kiosk.is_link_crowded(self) -> Bool {
  any id: PassengerId {
    @lounge.passengers.get(id) is some(passenger)
      and passenger.is_crowded
      and passenger.outstanding() > 250 * @plan.link.speed
  }
}

// They've stalled or are held back, or their phone is slow and has enough in hand.
spec fn cannot_take_more(passenger: Passenger, link: Link) -> Bool {
  speed = min(passenger.receiver.speed, link.speed)
  passenger.outstanding() >= 1_000 * speed
    or (passenger.is_held_back and passenger.is_lagging(link))
    or (speed < link.speed
      and (passenger.is_draining or passenger.receiver.backlog(link) > 200 * speed))
}

// The most that a passenger may be given now, if bytes are handed over up to `ms` early.
fn allowance(passenger: Passenger, link: Link, ms: BacklogMs) -> Int {
  if passenger.is_held_back and passenger.is_lagging(link) { return 0 }
  receiver = passenger.receiver
  window_left = window_ms * receiver.speed_on(link) - passenger.outstanding()
  if not receiver.is_slow(link) { return window_left }
  if passenger.is_draining { return 0 }
  min(window_left, ms * receiver.speed - Size(receiver.backlog(link)))
}

pub fn Kiosk.acknowledge(edit self, id: PassengerId, edition: EditionId, bytes: Size) {
  outstanding = @lounge.passengers.at(id).outstanding()
  @lounge.acknowledge(id, edition, bytes)
  @count_drawn(id, outstanding)
}

pub fn Kiosk.queued(self, id: PassengerId) -> Size { @lounge.passengers.at(id).queued }

// The passenger's connection holds no more than this many bytes.
pub fn Kiosk.note_queue(edit self, id: PassengerId, bytes: Size) {
  outstanding = @lounge.passengers.at(id).outstanding()
  @lounge.note_queue(id, bytes)
  @count_drawn(id, outstanding)
}

fn Kiosk.count_drawn(edit self, id: PassengerId, was_outstanding: Size) {
  bytes = was_outstanding - @lounge.passengers.at(id).outstanding()
  if bytes == 0 { return }
  @meter.count(bytes)
  @lounge.count_drawn(id, bytes)
}

// Withdraws a download that can't go on, unless it has already ended.
pub fn Kiosk.withdraw(edit self, id: PassengerId, edition: EditionId, reason: Withdrawal) {
  claim every promise in old @plan.queue {
    (old self).is_for(promise, id, edition) or @plan.queue.has(promise)
  }

  if @end_edition(id, edition) { @lounge.tell(id, :withdrawn(edition, reason)) }
}

// Returns false if the passenger has no such download.
fn Kiosk.end_edition(edit self, id: PassengerId, edition: EditionId) -> Bool {
  passenger = @lounge.passengers.at(id)
  at = passenger.find(edition) else return false
  download = passenger.downloads[at].id
  @end_download(id, download)
  true
}

fn Kiosk.end_download(edit self, id: PassengerId, download: DownloadId) {
  claim @plan.link == old @plan.link
  claim every promise in old @plan.queue {
    (promise.passenger == id and promise.download == download) or @plan.queue.has(promise)
  }

  _ = @lounge.end_download(id, download)
  @plan.release(download)
}

// ## Output

// Answers have taken this much of the link.
pub fn Kiosk.note_answers(edit self, bytes: Size) {
  @answered = if @has_promises() { @answered + bytes } else { 0 }
}

// The share of the link that answers may have for now. They only get half of what the phones leave,
// or they'd pile up on a link that's a little slower than it's said to be.
pub fn Kiosk.percent_for_answers(self) -> Size {
  link = @plan.link
  wanted =
    @lounge.total(each => if each.is_idle(link.now) { 0 } else { each.receiver.speed_on(link) })
  is_easy = @passengers_at_risk(@lounge.outstanding() + spare_to_be_easy_ms * link.speed).is_empty()
  least = if is_easy { easy_percent_for_answers } else { least_percent_for_answers }
  max(least, 50 * (link.speed - wanted) / link.speed)
}

pub fn Kiosk.tell(edit self, id: PassengerId, notice: Notice) { @lounge.tell(id, notice) }

pub fn Kiosk.take_to_wake(edit self) -> List<PassengerId> { @lounge.take_to_wake() }

pub fn Kiosk.has_notices(self, id: PassengerId) -> Bool {
  not @lounge.passengers.at(id).notices.is_empty()
}

pub fn Kiosk.has_promise_to_tell(self, id: PassengerId) -> Bool {
  @lounge.passengers.at(id).notices.any(notice => notice is :promised(_))
}

pub fn Kiosk.take_notices(edit self, id: PassengerId) -> List<Notice> { @lounge.take_notices(id) }

pub fn Kiosk.has_output(self, id: PassengerId, untold: [EditionId] = []) -> Bool {
  @lounge.has_output(id, untold)
}

// It gives no piece of the editions in `untold`.
pub fn Kiosk.take_output(edit self, id: PassengerId, untold: [EditionId] = []) -> Output {
  // No piece is sent unless the link and the phone are both fast enough for it and the rest of its
  // file in time.
  claim if result.piece is some(piece) {
    @lounge.passengers.get(id) is some(passenger)
      and piece.edition.size - piece.offset
        <= (passenger.boarding.departure.leave_by() - @plan.link.now)
          * min(@plan.link.speed, passenger.receiver.speed)
  }

  // Nobody else's promise suffers for it.
  claim every promise in old @plan.queue { promise.passenger == id or @plan.queue.has(promise) }

  @withdraw_stranded(id)
  @lounge.take_output(id, untold, @plan.link)
}
