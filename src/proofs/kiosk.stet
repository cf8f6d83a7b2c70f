// Why the plan still has just the promises that are owed, after a change to the timetable.
part of kiosk

proof fn giving_up_keeps_the_tie(
  queue: [Promise],
  before: Lounge,
  after: Lounge,
  is_such: fn(PassengerId) -> Bool,
) {
  require every promise: Promise { queue.has(promise) == before.is_owed(promise) }
  require lounge.has_given_up(after, before, is_such)

  spec now = queue.map(each => if is_such(each.passenger) { each.without_place() } else { each })
  claim every promise in now { after.is_owed(promise) }
  claim every promise: Promise {
    if after.is_owed(promise) { now.has(promise) }
  } by {
    if before.passengers.get(promise.passenger) is some(passenger) {
      spec was = Promise { ..promise, kept_place: passenger.kept_place }
      prove if after.is_owed(promise) { before.is_owed(was) and queue.has(was) }
    }
  }
}

proof fn same_moves_keep_the_tie(
  queue: [Promise],
  before: Lounge,
  after: Lounge,
  departures: Map<PassengerId, Departure>,
) {
  require every promise: Promise { queue.has(promise) == before.is_owed(promise) }
  require lounge.has_moved(after, before, departures)
  claim every promise in queue { after.is_owed(promise.moved(departures)) }
  claim every promise: Promise {
    if after.is_owed(promise) {
      any was in queue { promise == was.moved(departures) }
    }
  } by {
    if before.passengers.get(promise.passenger) is some(passenger) {
      spec was = Promise {
        ..promise,
        departure: passenger.boarding.departure,
        kept_place: passenger.kept_place,
      }

      prove if after.is_owed(promise) { before.is_owed(was) and was.moved(departures) == promise }
    }
  }
}
