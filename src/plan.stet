// The order in which the link will send what has been promised. No other module can change it, so
// the claims on Plan hold for the whole server.
part proofs/plan

import ./departure { Departure, Millis, Place }
import ./fewest
import ./line { placed }
import ./link { Link, Speed }
import ./promise { DownloadId, PassengerId, Promise, has_no_repeats, total_bytes }
import ./receiver { Receiver }
import ./round { Round }
import ./timing {
  Tally, agree, bytes_for, ends_in_time, is_grouped, is_lined_up, is_on_time, spare_after,
}
import ./triage { Triage }

// Each change to the kiosk works on a copy of it, and most leave the queue alone, so that's shared.
pub type Plan { pub readonly link: Link, pub readonly queue: Frozen<List<Promise>> = Frozen.of([]) }
  // At the stated speeds, every promise is kept before its passenger has to start walking.
  claim is_on_time(@link, @queue)
  claim is_lined_up(@link, @queue)
  claim has_no_repeats(@queue)

pub fn Plan.new(speed: Speed, now: Millis) -> Plan { Plan { link: Link { speed, now } } }

// The bytes that have had their turn, and that passengers could still draw on the link.
pub data Outstanding { total: Size = 0, of_slow_phones: Map<PassengerId, Size> = Map() }

fn Outstanding.of(self, id: PassengerId) -> Size { @of_slow_phones.get(id) else 0 }

// A new promise goes after those whose places are no later, and a slow phone's others move back to
// stand just before it. At a kept place, it goes just after its passenger's last.
spec fn with_promise(link: Link, queue: [Promise], promise: Promise) -> [Promise] {
  at = index_for(queue, promise)
  left_ahead(link, queue, promise)
    + queue[..at].filter(other => goes_with(link, other, promise))
    + [promise]
    + queue[at..]
}

spec fn left_ahead(link: Link, queue: [Promise], promise: Promise) -> [Promise] {
  queue[..index_for(queue, promise)].filter(other => not goes_with(link, other, promise))
}

fn goes_with(link: Link, other: Promise, promise: Promise) -> Bool {
  other.passenger == promise.passenger and promise.receiver.is_slow(link)
}

// Whether this promise, those that go with it and each one that it goes before would be on time,
// even if passengers first drew all that's outstanding. It makes no difference to the others.
pub spec fn Plan.has_room_for(self, promise: Promise, outstanding: Outstanding) -> Bool {
  is_on_time_from(
    @link,
    with_promise(@link, @queue, promise),
    left_ahead(@link, @queue, promise).size,
    outstanding,
  )
}

spec fn is_on_time_from(
  link: Link,
  queue: [Promise],
  first: Int,
  outstanding: Outstanding,
) -> Bool {
  every at in 0..queue.size { at < first or can_wait(link, queue, at, outstanding) }
}

spec fn can_wait(link: Link, queue: [Promise], at: Int, outstanding: Outstanding) -> Bool {
  worst = link.at_worst(outstanding.total)
  0 <= at < queue.size
    and spare_after(worst, queue[..at], queue[at], outstanding.of(queue[at].passenger)) >= 0
}

fn index_for(queue: [Promise], promise: Promise) -> Size {
  claim result <= queue.size

  if promise.kept_place is not none
      and queue.find_last_where(other => other.passenger == promise.passenger) is some(last) {
    return last + 1
  }

  queue.find_where(other => other.place() > promise.place()) else queue.size
}

// Puts a passenger's promises after the others, and returns where they begin.
fn move_to_back(edit queue: List<Promise>, id: PassengerId) -> Size {
  spec others = (old queue).filter(promise => promise.passenger != id)
  claim queue == others + (old queue).filter(promise => promise.passenger == id)
  claim result == others.size and is_permutation(queue, old queue)

  own = queue.filter(promise => promise.passenger == id)
  queue.retain(promise => promise.passenger != id)
  queue.extend(own)
  queue.size - own.size
}

fn check_on_time_from(link: Link, queue: [Promise], first: Size, outstanding: Outstanding) -> Bool {
  proved require is_grouped(link, queue)
  claim result == is_on_time_from(link, queue, first, outstanding)

  check_on_time_where(link, queue, outstanding, (at, _) => at >= first)
}

fn check_on_time_where(
  link: Link,
  queue: [Promise],
  outstanding: Outstanding,
  matters: fn(Int, Promise) -> Bool,
) -> Bool {
  proved require is_grouped(link, queue)
  claim result == every at in 0..queue.size {
    not matters(at, queue[at]) or can_wait(link, queue, at, outstanding)
  }

  worst = link.at_worst(outstanding.total)
  var tally = Tally {}
  for at, promise in queue {
    spec before = tally
    tally = tally.plus(promise)
    proof timing.tally_is_right(worst, queue[..at], promise, before, tally)
    if matters(at, promise) and tally.spare(worst, promise, outstanding.of(promise.passenger)) < 0 {
      return false
    }
  }

  true
}

// Returns whether the promise was made.
pub fn Plan.admit(edit self, promise: Promise, outstanding: Outstanding) -> Bool {
  proved require every other in @queue {
    other.download != promise.download and agree(other, promise)
  }

  // It's refused only if it would be late, or would make another promise late.
  claim result == (old self).has_room_for(promise, outstanding)

  // While nothing is outstanding beyond the backlog, or for a slow phone, no room is kept back.
  claim if outstanding.total <= @link.backlog and outstanding.of_slow_phones.is_empty() {
    result == is_on_time(@link, with_promise(@link, old @queue, promise))
  }

  // The promises that were already made stay as they were.
  claim @queue == if result { with_promise(@link, old @queue, promise) } else { old @queue }
  claim if result { is_permutation(@queue, old @queue.value + [promise]) }
  claim @link == old @link

  index = index_for(@queue, promise)
  var queue = List<Promise>(), first = index
  queue.reserve(@queue.size + 1)
  queue.extend(@queue[..index])
  if promise.receiver.is_slow(@link) { first = move_to_back(edit queue, promise.passenger) }
  spec front = left_ahead(@link, @queue, promise)
  prove first == front.size
    and queue == front + @queue[..index].filter(other => goes_with(@link, other, promise))
  queue.push(promise)
  queue.extend(@queue[index..])

  prove queue == with_promise(@link, @queue, promise) and queue[..first] == front
  prove is_permutation(queue, @queue.value + [promise])
  prove @queue.count(other => other.download == promise.download) == 0
  prove has_no_repeats(@queue.value + [promise])
  prove has_no_repeats(queue)
  proof index_is_right(@link, @queue, promise, index)
  proof admission_is_lined_up(@link, @queue, promise, index)
  proof timing.part_is_on_time(
    @link,
    @queue[..index],
    other => not goes_with(@link, other, promise),
  )
  proof checking_the_rest_is_enough(@link, queue, first, outstanding)
  if not check_on_time_from(@link, queue, first, outstanding) { return false }
  @queue = Frozen.of(queue)
  true
}

// Where a download that's under way stands. If it has had its last turn, that's just ahead of a
// slow phone's others, or else ahead of those with its place that were promised after it.
fn index_held_by(link: Link, queue: [Promise], promise: Promise) -> Size {
  proved require is_lined_up(link, queue) and every other in queue { agree(other, promise) }
  claim result <= queue.size
  claim (result < queue.size and queue[result].download == promise.download)
    or can_go_before(link, queue, promise, result)

  if queue.find_where(other => other.download == promise.download) is some(at) { return at }
  if queue.find_where(other => goes_with(link, other, promise)) is some(at) { return at }
  next = queue.find_where(other => {
    (other.place(), Int(other.download)) > (promise.place(), Int(promise.download))
  }) else return queue.size

  queue[..next].find_where(other => goes_with(link, other, queue[next])) else next
}

// Changes how much a download that's under way needs of the link, and leaves it where it stands.
// Returns false if it, or a promise after it, then couldn't wait for all that's outstanding.
pub fn Plan.renew(edit self, promise: Promise, outstanding: Outstanding) -> Bool {
  proved require every other in @queue {
    agree(other, promise)
      and (other.download != promise.download or other.passenger == promise.passenger)
  }

  spec index = index_held_by(old @link, old @queue, promise)
  spec others = (old @queue).filter(other => other.download != promise.download)
  spec renewed = others[..index] + [promise] + others[index..]
  claim result == is_on_time_from(@link, renewed, index, outstanding)
  claim @queue == if result { renewed } else { old @queue }
  claim @link == old @link

  at = index_held_by(@link, @queue, promise)
  var queue = @queue.filter(other => other.download != promise.download)
  proof renewal_is_lined_up(@link, @queue, promise, at)
  queue.insert(at, promise)
  prove queue == renewed and queue[..at] == @queue[..at]
  prove queue.count(other => other.download == promise.download) == 1
  prove has_no_repeats(queue)
  proof timing.front_is_on_time(@link, @queue[..at], @queue[at..])
  proof checking_the_rest_is_enough(@link, queue, at, outstanding)
  if not check_on_time_from(@link, queue, at, outstanding) { return false }
  @queue = Frozen.of(queue)
  true
}

// Ends a download's promise, if it has one.
pub fn Plan.release(edit self, download: DownloadId) {
  claim @link == old @link
  claim every promise in old @queue { promise.download == download or @queue.has(promise) }

  // That promise is gone, and the others stay as they were.
  claim @queue == (old @queue).filter(promise => promise.download != download)

  at = @queue.find_where(promise => promise.download == download) else return
  proof removing_the_only_promise(@queue, at)
  proof timing.part_is_on_time(@link, @queue, promise => promise.download != download)
  @queue.edit_value(queue => { _ = queue.remove(at) })
}

proof fn removing_the_only_promise(queue: [Promise], at: Int) {
  require has_no_repeats(queue) and 0 <= at < queue.size
  claim queue.without(at) == queue.filter(promise => promise.download != queue[at].download)

  spec download = queue[at].download
  prove queue[..at].count(promise => promise.download == download) == 0
}

// Nobody changes place, so nobody else can be made late.
pub fn Plan.speed_up(edit self, id: PassengerId, receiver: Receiver) {
  proved require every promise in @queue {
    promise.passenger != id or receiver.is_no_worse_than(promise.receiver, @link)
  }

  claim @link == old @link
  claim @queue == (old @queue).map(promise => promise.with_receiver(id, receiver))

  proof speed_keeps_promises(@link, @queue, id, receiver)
  @queue = Frozen.of(@queue.map(promise => promise.with_receiver(id, receiver)))
}

// Moves a passenger's promises back to the last of them, at a lower speed. Returns false if they'd
// be late, after the bytes that are `outstanding` for that passenger.
pub fn Plan.slow_down(edit self, id: PassengerId, receiver: Receiver, outstanding: Size) -> Bool {
  spec slowed = (old @queue).map(promise => promise.with_receiver(id, receiver))
  claim if result { is_permutation(@queue, slowed) } else { @queue == old @queue }
  claim @link == old @link

  prove if @queue.all(promise => promise.passenger != id) { slowed == @queue }
  last = @queue.find_last_where(promise => promise.passenger == id) else return true
  var queue = @queue[..=last].map(promise => promise.with_receiver(id, receiver))
  prove queue + @queue[last + 1..] == slowed
  first = move_to_back(edit queue, id)
  proof slowing_is_lined_up(@link, @queue, last, id, receiver)
  own = Outstanding { total: outstanding, of_slow_phones: Map.of_pairs([(id, outstanding)]) }
  if not check_on_time_from(@link, queue, first, own) { return false }
  proof checking_the_rest_is_enough(@link, queue, first, own)
  proof back_is_unchanged(@link, @queue[..=last], queue, @queue[last + 1..])
  prove is_permutation(queue + @queue[last + 1..], slowed) and has_no_repeats(slowed)
  @queue = Frozen.of(queue + @queue[last + 1..])
  true
}

// Moves to a new time, and returns the promises that had to be withdrawn.
pub fn Plan.advance(edit self, now: Millis) -> List<Promise> {
  claim @link == old @link.at(now)
  claim is_permutation(@queue.value + result, old @queue)
  claim has_no_repeats(@queue.value + result)

  // Time alone costs nobody a promise, as long as the link has had something to carry.
  claim if old @link.is_busy_until(now) { @queue == old @queue and result.is_empty() }

  link = @link.at(now)
  if @link.is_busy_until(now) or check_on_time_from(link, @queue, 0, Outstanding {}) {
    prove if @link.is_busy_until(now) { is_on_time(link, @queue) } by {
      timing.time_keeps_promises(@link, link, @queue)
    }

    @link = link
    return []
  }

  Triage { kept, withdrawn } = triage.withdraw_late(link, @queue)
  self = Plan { link, queue: Frozen.of(kept) }
  withdrawn
}

// The promises that would be late if passengers first drew all that's outstanding.
pub fn Plan.at_risk(self, outstanding: Size) -> List<Promise> {
  link = @link.at_worst(outstanding)
  var late = List<Promise>(), tally = Tally {}
  for promise in @queue {
    tally = tally.plus(promise)
    if tally.spare(link, promise) < 0 { late.push(promise) }
  }

  late
}

// Adds bytes that cross the link out of turn to its backlog, as far as every promise can wait.
pub fn Plan.make_way_for(edit self, bytes: Size) {
  claim @queue == old @queue
  claim @link == Link { ..old @link, backlog: @link.backlog }
  claim old @link.backlog <= @link.backlog <= old @link.backlog + bytes

  // Whatever a promise would be short by, after all of them, has to be left out.
  link = Link { ..@link, backlog: @link.backlog + bytes }
  var spare = i128(bytes), tally = Tally {}
  for at, promise in @queue {
    invariant tally.is_of(@queue[..at]) and spare <= bytes
    invariant every done in 0..at {
      spare <= bytes + spare_after(link, @queue[..done], @queue[done], 0)
    }

    spec before = tally
    tally = tally.plus(promise)
    proof timing.tally_is_right(link, @queue[..at], promise, before, tally)
    spare = min(spare, bytes + tally.spare(link, promise))
  }

  @link = Link { ..@link, backlog: @link.backlog + Size(spare) }
  proof spare_time_can_be_used(old @link, @link, link, @queue)
}

// The round passes over the promises before `first`.
pub fn Plan.start_round(self, first: Size) -> Round { Round.new(@link, @queue, first) }

// Returns the promises that had to be withdrawn.
pub fn Plan.end_round(edit self, round: Round) -> List<Promise> {
  claim @link == round.link

  // Only a promise that was passed over can suffer for it.
  claim if round.at == 0 { result.is_empty() }
  claim every later in round.at..round.queue.size { @queue.has(round.queue[later]) }

  // Each one is either kept or returned.
  claim is_permutation(@queue.value + result, round.queue)
  claim has_no_repeats(@queue.value + result)

  Triage { kept, withdrawn } = triage.withdraw_late(round.link, round.queue)
  self = Plan { link: round.link, queue: Frozen.of(kept) }
  withdrawn
}

// ## Changes to the timetable

pub data Replan { withdrawn: List<Promise>, keeps_places: Bool }

// Gives some passengers new departures.
pub fn Plan.reschedule(edit self, departures: Map<PassengerId, Departure>) -> Replan {
  spec moved = (old @queue).map(promise => promise.moved(departures))
  claim @link == old @link

  // No promise is lost or changes size, and all go by the new departures.
  claim is_permutation(@queue.value + result.withdrawn, placed(moved, result.keeps_places))
  claim has_no_repeats(@queue.value + result.withdrawn)

  // No other choice of promises to withdraw would have kept more, or as many with fewer bytes. Nor
  // would the other line have kept more.
  claim fewest.is_best_of(@link, placed(moved, result.keeps_places), @queue)
  claim fewest.none_keeps_more(@link, placed(moved, false), @queue.size)
  claim if timing.has_no_slow_phone(@link, moved) {
    not result.keeps_places
  } else {
    fewest.none_keeps_more(@link, moved, @queue.size)
  }

  // If everything is in time by time to leave, that's the line.
  claim every by_time: List<Promise> {
    if timing.is_line_of(by_time, placed(moved, false)) and is_on_time(@link, by_time) {
      @queue == by_time and not result.keeps_places
    }
  }

  // Nothing is withdrawn unless someone has to leave earlier.
  claim if (old @queue).all(promise => not promise.is_hurried(departures)) {
    result.withdrawn.is_empty()
  }

  with_places = @queue.map(promise => promise.moved(departures))
  proof delays_keep_the_line(@link, @queue, departures)
  (Triage { kept, withdrawn }, keeps_places) = line.choose(@link, with_places)
  proof promise.same_downloads_have_no_repeats(@queue, placed(with_places, keeps_places))
  prove has_no_repeats(placed(with_places, keeps_places))
  prove has_no_repeats(kept + withdrawn)
  @queue = Frozen.of(kept)
  Replan { withdrawn, keeps_places }
}

// Moves a passenger back to their own time to leave. Returns false if a promise would be late.
pub fn Plan.give_up_place(edit self, id: PassengerId) -> Bool {
  spec moved = (old @queue).map(promise => promise.without_place_for(id))
  claim if result { is_permutation(@queue, moved) } else { @queue == old @queue }
  claim @link == old @link

  promises = @queue.map(promise => promise.without_place_for(id))
  queue = line.line_if_in_time(@link, promises) else return false
  @queue = Frozen.of(queue)
  true
}

// ## Rebooking

// Moves one passenger's promises to a new departure and place. Like a wish, that's refused unless
// they, and each promise that they go ahead of, could wait for all that's outstanding.
pub fn Plan.rebook(
  edit self,
  id: PassengerId,
  departure: Departure,
  kept_place: Place?,
  outstanding: Outstanding,
) -> Bool {
  spec moved = (old @queue).map(promise => promise.rebooked(id, departure, kept_place))
  claim if result { is_permutation(@queue, moved) } else { @queue == old @queue }
  claim @link == old @link

  last = @queue.find_last_where(promise => promise.passenger == id) else return true
  promises = @queue.map(promise => promise.rebooked(id, departure, kept_place))
  proof promise.same_downloads_have_no_repeats(@queue, promises)
  queue = line.line_if_in_time(@link, promises) else return false

  // Those that they've gone ahead of now have a later place, and stand up to where their last did.
  place = departure.place(kept_place)
  has_room = check_on_time_where(
    @link,
    queue,
    outstanding,
    (at, promise) => promise.passenger == id or (at <= last and promise.place() > place),
  )

  if has_room { @queue = Frozen.of(queue) }
  has_room
}

// Gives one passenger a departure that's no earlier, and leaves their promises where they stand.
pub fn Plan.postpone(edit self, id: PassengerId, departure: Departure) {
  proved require every promise in @queue {
    promise.passenger != id or promise.departure.leave_by() <= departure.leave_by()
  }

  claim @link == old @link
  claim @queue
    == (old @queue).map(promise => promise.rebooked(id, departure, departure.keep(promise.place())))

  departures = Map.of_pairs([(id, departure)])
  proof delays_keep_the_line(@link, @queue, departures)
  queue = @queue.map(promise => promise.moved(departures))
  proof promise.same_downloads_have_no_repeats(@queue, queue)
  @queue = Frozen.of(queue)
}
