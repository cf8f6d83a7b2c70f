// A promised download, and what it means for a queue of them to fit on the link.
import ./departure { Departure, Place }
import ./link { Link }
import ./receiver { Receiver }

pub type PassengerId = distinct Int
pub type DownloadId = distinct Int

pub data Promise {
  passenger: PassengerId,
  download: DownloadId,
  ungranted: Size,  // the bytes that still need their turn on the link
  departure: Departure,
  receiver: Receiver = Receiver {},
  kept_place: Place? = none,  // an earlier time to leave, which only settles the order
}

pub fn Promise.place(self) -> Place { @departure.place(@kept_place) }

// The same promise, with its passenger's new departure if they have one. A delay leaves it at the
// same place.
pub fn Promise.moved(self, departures: Map<PassengerId, Departure>) -> Promise {
  departure = departures.get(@passenger) else return self
  Promise { ..self, departure, kept_place: departure.keep(@place()) }
}

pub spec fn Promise.is_hurried(self, departures: Map<PassengerId, Departure>) -> Bool {
  departures.get(@passenger) is some(departure) and departure.leave_by() < @departure.leave_by()
}

pub fn Promise.without_place(self) -> Promise { Promise { ..self, kept_place: none } }

pub fn Promise.without_place_for(self, id: PassengerId) -> Promise {
  if @passenger == id { @without_place() } else { self }
}

// The same promise, with that departure and place if it's to that passenger.
pub fn Promise.rebooked(
  self,
  id: PassengerId,
  departure: Departure,
  kept_place: Place?,
) -> Promise {
  if @passenger == id { Promise { ..self, departure, kept_place } } else { self }
}

// The same promise, with that receiver if it's to that passenger.
pub fn Promise.with_receiver(self, id: PassengerId, receiver: Receiver) -> Promise {
  Promise { ..self, receiver: if @passenger == id { receiver } else { @receiver } }
}

// To tell whether a promise is among those with the new receiver, give it the old one back.
pub proof fn new_receiver_is_undone(
  queue: [Promise],
  id: PassengerId,
  was: Receiver,
  now: Receiver,
) {
  require every each in queue { each.passenger != id or each.receiver == was }

  spec after = queue.map(each => each.with_receiver(id, now))
  claim every promise: Promise {
    after.has(promise)
      == (queue.has(promise.with_receiver(id, was)) and promise == promise.with_receiver(id, now))
  }
}

// The same, for a new departure and place.
pub proof fn rebooking_is_undone(
  queue: [Promise],
  id: PassengerId,
  was: Departure,
  had_place: Place?,
  now: Departure,
  has_place: Place?,
) {
  require every each in queue { each == each.rebooked(id, was, had_place) }

  spec after = queue.map(each => each.rebooked(id, now, has_place))
  claim every promise: Promise {
    after.has(promise)
      == (queue.has(promise.rebooked(id, was, had_place))
        and promise == promise.rebooked(id, now, has_place))
  }
}

pub spec fn total_bytes(queue: [Promise]) -> Int {
  claim result >= 0

  queue.sum(promise => promise.ungranted)
}

// No download has two promises.
pub spec fn has_no_repeats(queue: [Promise]) -> Bool {
  every download: DownloadId { queue.count(promise => promise.download == download) <= 1 }
}

pub proof fn same_downloads_have_no_repeats(before: [Promise], after: [Promise]) {
  require after.size == before.size
  require every at in 0..after.size { after[at].download == before[at].download }
  claim every download: DownloadId {
    after.count(each => each.download == download)
      == before.count(each => each.download == download)
  }

  if after.size > 0 {
    same_downloads_have_no_repeats(before[..before.size - 1], after[..after.size - 1])
  }
}

pub proof fn each_is_once(queue: [Promise], at: Int) {
  require has_no_repeats(queue) and 0 <= at < queue.size
  claim every other in 0..queue.size { other == at or queue[other].download != queue[at].download }

  spec download = queue[at].download
  prove queue[..at].count(promise => promise.download == download) == 0
  prove queue[at + 1..].count(promise => promise.download == download) == 0
}

pub proof fn nothing_was_added(before: [Promise], after: [Promise]) {
  require has_no_repeats(before) and after.size == before.size
  require every promise in before { after.has(promise) }
  claim every promise in after { before.has(promise) }

  if before.last() is some(last) and after.find(last) is some(at) {
    each_is_once(before, before.size - 1)
    nothing_was_added(before[..before.size - 1], after.without(at))
  }
}

// So to end the downloads of the promises that are withdrawn is to end just those promises.
pub proof fn withdrawals_spare_the_rest(kept: [Promise], withdrawn: [Promise]) {
  require has_no_repeats(kept + withdrawn)
  claim every promise in kept {
    every gone in withdrawn { gone.download != promise.download }
  } by {
    prove kept.count(other => other.download == promise.download) > 0
  }
}

// If these are sent one after another, the link has carried the one at `at` before its passenger
// has to leave.
pub spec fn is_carried_in_time(link: Link, queue: [Promise], at: Int) -> Bool {
  0 <= at < queue.size and total_bytes(queue[..at + 1]) <= link.room_before(queue[at].departure)
}

pub spec fn fits_link(link: Link, queue: [Promise]) -> Bool {
  every at in 0..queue.size { is_carried_in_time(link, queue, at) }
}

pub spec fn is_by_place(queue: [Promise]) -> Bool {
  every j in 0..queue.size {
    every i in 0..j { queue[i].place() <= queue[j].place() }
  }
}

// Whoever leaves first is served first.
pub spec fn is_in_order(queue: [Promise]) -> Bool {
  every j in 0..queue.size {
    every i in 0..j {
      queue[i].departure.leave_by() <= queue[j].departure.leave_by()
    }
  }
}

// If that order is late, so is every other, so no refusal or withdrawal is the order's fault.
pub proof fn leaving_order_is_best(link: Link, queue: [Promise], other_order: [Promise]) {
  require is_in_order(queue) and is_permutation(queue, other_order)
  claim if fits_link(link, other_order) { fits_link(link, queue) }

  if fits_link(link, other_order) {
    prove every at in 0..queue.size { is_carried_in_time(link, queue, at) } by {
      spec due = queue[at].departure
      due_bytes_fit(link, other_order, due)
      prove bytes_due_by(queue[..at + 1], due) <= bytes_due_by(queue, due)
    }
  }
}

spec fn bytes_due_by(queue: [Promise], due: Departure) -> Int {
  queue.sum(promise => if promise.departure.leave_by() <= due.leave_by() {
    promise.ungranted
  } else {
    0
  })
}

// The last of the promises that are due by some time ends after all the rest of them.
proof fn due_bytes_fit(link: Link, queue: [Promise], due: Departure) {
  require fits_link(link, queue)
  require any promise in queue { promise.departure.leave_by() <= due.leave_by() }
  claim bytes_due_by(queue, due) <= link.room_before(due)

  spec last = queue.size - 1
  if queue[last].departure.leave_by() > due.leave_by() { due_bytes_fit(link, queue[..last], due) }
}
