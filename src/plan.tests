import ./departure { Departure }
import ./model { Crowd, Flight, Member, Request, jobs_for, most_that_fit, some_order_fits }
import ./receiver { Receiver }

const nothing = Outstanding {}

// This is a round with just one turn.
fn Plan.hand_over(edit self, at: Size, bytes: Size) -> List<Promise> {
  var round = @start_round(at)
  round.hand_over(bytes)
  @end_round(round)
}

test "a download that ends just as the walk begins fits, and one more byte doesn't" {
  var plan = Plan.new(1, 0)
  exact = Request { kilobytes: 5, boarding: 8, walk: 3 }.promise(1)
  expect not plan.admit(Promise { ..exact, ungranted: 5_001 }, nothing)
  expect plan.admit(exact, nothing)
}

test "an urgent request goes first if the others can wait, and is refused if they can't" {
  var plan = Plan.new(1, 0)
  expect plan.admit(Request { kilobytes: 6, boarding: 8, walk: 0 }.promise(1), nothing)
  expect not plan.admit(Request { kilobytes: 3, boarding: 4, walk: 0 }.promise(2), nothing)
  expect plan.admit(Request { kilobytes: 2, boarding: 4, walk: 0 }.promise(3), nothing)
  expect downloads(plan.queue) == [3, 1]

  plan.release(DownloadId(1))
  expect plan.admit(Request { kilobytes: 6, boarding: 8, walk: 0 }.promise(4), nothing)
}

test "room is kept for what's outstanding, of which the backlog is a part" {
  var plan = Plan.new(1, 0)
  expect plan.admit(Request { kilobytes: 1, boarding: 1, walk: 0 }.promise(1), nothing)
  expect plan.hand_over(0, 250).is_empty()

  // The first promise would be late if all that were drawn, but that isn't this one's doing.
  later = Request { kilobytes: 5, boarding: 8, walk: 0 }.promise(2)
  expect not plan.admit(later, Outstanding { total: 2_251 })
  expect plan.admit(later, Outstanding { total: 2_250 })
}

test "the largest file fits before a flight in the year 9999, and not before one in the year 0" {
  var plan = Plan.new(1_250_000, 1_800_000_000_000)
  huge = Promise { ..Request { kilobytes: 1, boarding: 0, walk: 0 }.promise(1), ungranted: 1 << 56 }
  for (boarding, fits) in [(253_402_300_799_000, true), (-62_167_219_200_000, false)] {
    expect plan.admit(
      Promise { ..huge, departure: Departure { boarding, walk_seconds: 0 } },
      nothing,
    ) == fits
  }
}

test "a request is admitted exactly when some order would keep every promise" (
  requests: List<Request>,
) {
  var plan = Plan.new(1, 0), admitted = List<Request>()
  for id, request in requests {
    fits = some_order_fits(jobs_for(admitted + [request]))
    expect plan.admit(request.promise(id), nothing) == fits
    if fits { admitted.push(request) }
  }
}

fn downloads(promises: [Promise]) -> List<Int> { promises.map(promise => Int(promise.download)) }

test "served in order, each promise is carried before its passenger leaves" (
  requests: List<Request>,
) {
  var plan = Plan.new(1, 0), now = 0
  for id, request in requests { _ = plan.admit(request.promise(id), nothing) }
  while plan.queue.first() is some(next) {
    leave_by = next.departure.leave_by()
    expect plan.hand_over(0, 500).is_empty()
    now += 500
    expect now <= leave_by
    expect plan.advance(now).is_empty()
  }
}

test "a promise that's passed over uses up its slack, and then only that one is withdrawn" {
  var plan = Plan.new(1, 0)
  expect plan.admit(Request { kilobytes: 2, boarding: 3, walk: 0 }.promise(1), nothing)
  expect plan.admit(Request { kilobytes: 6, boarding: 8, walk: 0 }.promise(2), nothing)
  expect plan.hand_over(1, 1_000).is_empty()
  expect downloads(plan.hand_over(1, 1)) == [1]
  expect downloads(plan.queue) == [2]
}

test "bytes that cross out of turn delay promises, but only as far as all of them can wait" {
  var plan = Plan.new(1, 0)
  expect plan.admit(Request { kilobytes: 2, boarding: 5, walk: 0 }.promise(1), nothing)
  expect plan.admit(Request { kilobytes: 4, boarding: 8, walk: 0 }.promise(2), nothing)
  plan.make_way_for(1_500)
  expect plan.link.backlog == 1_500
  plan.make_way_for(1_500)
  expect plan.link.backlog == 2_000
}

test "time that the link spends idle is lost" {
  var plan = Plan.new(1, 0)
  expect plan.admit(Request { kilobytes: 2, boarding: 3, walk: 0 }.promise(1), nothing)
  expect plan.admit(Request { kilobytes: 6, boarding: 8, walk: 0 }.promise(2), nothing)
  expect downloads(plan.advance(1_500)) == [1]
  expect plan.advance(2_000).is_empty()
  expect downloads(plan.advance(2_001)) == [2]
}

// Promises these requests with plenty of time, and then moves each to its own departure.
fn moved_earlier(requests: [Request]) -> (Plan, List<Promise>) {
  var plan = Plan.new(1, 0), departures = Map<PassengerId, Departure>()
  for id, request in requests {
    far_off = Departure { boarding: 1_000_000, walk_seconds: 0 }
    expect plan.admit(Promise { ..request.promise(id), departure: far_off }, nothing)
    departures[PassengerId(id)] = request.departure()
  }

  withdrawn = plan.reschedule(departures).withdrawn
  (plan, withdrawn)
}

test "one large promise is withdrawn to save two small ones, and of equals the newest goes" {
  large = Request { kilobytes: 5, boarding: 5, walk: 0 }
  small = Request { kilobytes: 2, boarding: 6, walk: 0 }
  expect downloads(moved_earlier([large, small, small]).1) == [0]
  expect downloads(moved_earlier([small, small, small, small]).1) == [3]
}

type FewRequests = List<Request> where it.size <= 9

test "no choice or order would keep more promises" (requests: FewRequests) {
  (plan, withdrawn) = moved_earlier(requests)
  expect plan.queue.size == most_that_fit(jobs_for(requests))
  expect some_order_fits(jobs_for(downloads(plan.queue).map(id => requests[id])))
  expect (downloads(plan.queue) + downloads(withdrawn)).sorted()
    == List.filled_by(requests.size, id => id)
}

// ## Slow phones

// These are for a link that carries 10 bytes a millisecond.
fn promise_to(who: Int, speed: Speed, download: Int, ungranted: Size, leave_by: Millis) -> Promise {
  Promise {
    passenger: PassengerId(who),
    download: DownloadId(download),
    ungranted,
    departure: Departure { boarding: leave_by, walk_seconds: 0 },
    receiver: Receiver { speed },
  }
}

test "others' bytes count at the link's speed, and a slow phone's own at its speed" {
  var plan = Plan.new(10, 0)
  expect plan.admit(promise_to(1, 10, 1, 4_000, 500), nothing)
  expect not plan.admit(promise_to(2, 3, 2, 1_801, 1_000), nothing)
  expect plan.admit(promise_to(2, 3, 2, 1_500, 1_000), nothing)

  // She has 100 ms to spare, and those after her only wait for the link.
  expect not plan.admit(promise_to(3, 10, 3, 1_001, 999), nothing)
  expect plan.admit(promise_to(3, 10, 3, 1_000, 999), nothing)
  expect not plan.admit(promise_to(4, 10, 4, 3_501, 1_000), nothing)
  expect plan.admit(promise_to(4, 10, 4, 3_500, 1_000), nothing)
}

test "a slow phone's downloads stand together, at the place of the last" {
  (speed, order) = each((9, [2, 1, 3]), (10, [1, 2, 3]))
  var plan = Plan.new(10, 0)
  for at, who in [1, 2, 1] {
    expect plan.admit(promise_to(who, speed, at + 1, 9, 1_000), nothing)
  }

  expect downloads(plan.queue) == order
}

test "what a slow phone has in hand or outstanding counts at its own speed" {
  var plan = Plan.new(10, 0)
  (handed, own, total, most) =
    each((200, 0, 0, 1_800), (200, 600, 600, 1_400), (0, 600, 1_600, 1_200))
  outstanding = Outstanding { total, of_slow_phones: Map.of_pairs([(PassengerId(1), Size(own))]) }
  promise = Promise { ..promise_to(1, 2, 1, most, 1_000), receiver: Receiver { speed: 2, handed } }
  expect not plan.admit(Promise { ..promise, ungranted: most + 1 }, outstanding)
  expect plan.admit(promise, outstanding)
}

test "whatever the speeds, a request is admitted exactly when the whole line is in time" (
  crowd: Crowd,
) {
  var plan = Plan.new(model.fast, 0), line = List<Promise>()
  for promise in crowd.promises() {
    longer = model.lined_up(line + [promise])
    expect plan.admit(promise, nothing) == model.is_in_time(longer)
    if model.is_in_time(longer) { line = longer }
    expect plan.queue.value == line
  }
}

test "whatever the speeds, no choice would keep more promises, or as many with fewer bytes" (
  crowd: Crowd,
  earlier_flights: [Flight; 4],
) {
  var plan = Plan.new(model.fast, 0), departures = Map<PassengerId, Departure>()
  for promise in crowd.promises() {
    boarding = earlier_flights[Int(promise.passenger)] * 100_000
    expect plan.admit(
      Promise { ..promise, departure: Departure { boarding, walk_seconds: 0 } },
      nothing,
    )
    departures[promise.passenger] = promise.departure
  }

  line = model.lined_up(downloads(plan.queue).map(id => crowd.promises()[id]))
  withdrawn = plan.reschedule(departures).withdrawn
  expect plan.queue.value == line.filter(promise => not withdrawn.has(promise))
  expect model.is_in_time(plan.queue)
  expect model.score(plan.queue) == model.best_score(line)
}

test "of slow phones' equal promises, the newest go" {
  var plan = Plan.new(10, 0)
  for at, who in [1, 1, 2, 2] {
    expect plan.admit(promise_to(who, 5, at, 500, 9_000), nothing)
  }

  soon = Departure { boarding: 200, walk_seconds: 0 }
  expect downloads(plan.reschedule(Map.of([1, 2], who => (PassengerId(who), soon))).withdrawn)
    == [3]
}

// ## Delays

type Shift = Int where -2 <= it <= 4  // seconds
data Change { shifts: [Shift; 4], then_wants: Member? }
type Changes = List<Change> where it.size <= 4

// Makes the promise as large as the model allows, up to four times its size.
fn Plan.admit_the_most(edit self, promise: Promise) {
  for ungranted in reverse 1_000..=promise.ungranted * 4 by 1_000 {
    longer = model.with_wish(@queue, Promise { ..promise, ungranted })
    expect @admit(Promise { ..promise, ungranted }, nothing) == model.is_in_time(longer)
    if model.is_in_time(longer) {
      expect @queue.value == longer
      return
    }
  }
}

test "through delays and earlier flights, the line and its withdrawals are the model's" (
  crowd: Crowd,
  changes: Changes,
) {
  var plan = Plan.new(model.fast, 0)
  var times = List<Millis>.filled_by(4, who => crowd.flights[who] * 2_000)
  for promise in crowd.promises() { plan.admit_the_most(promise) }
  for number, change in changes {
    for who, shift in change.shifts { times[who] += shift * 1_000 }
    departures = Map.of(
      [0, 1, 2, 3],
      who => (PassengerId(who), Departure { boarding: times[who], walk_seconds: 0 }),
    )

    line = model.after_change(plan.queue, times)
    gone = downloads(plan.reschedule(departures).withdrawn)
    expect plan.queue.value == line.filter(promise => not gone.has(Int(promise.download)))
    expect model.is_in_time(plan.queue) and model.score(plan.queue) == model.best_score(line)

    who = change.then_wants else continue
    kept_place = plan.queue.first_where(each => Int(each.passenger) == who)?.kept_place
    wanted = promise_to(who, crowd.speeds[who], 100 + number, 1_000, times[who])
    plan.admit_the_most(Promise { ..wanted, kept_place })
  }
}

// ## Rebooking

fn leaving_by(boarding: Millis) -> Departure { Departure { boarding, walk_seconds: 0 } }

test "a rebooking goes ahead of a promise only if that can wait, even for what's outstanding" {
  var plan = Plan.new(10, 0)
  (size, total, fits) =
    each((4_000, 0, true), (4_001, 0, false), (3_000, 1_000, true), (3_000, 1_001, false))
  expect plan.admit(promise_to(1, 10, 1, 6_000, 1_000), nothing)
  expect plan.admit(promise_to(2, 10, 2, size, 9_000), nothing)
  expect plan.rebook(PassengerId(2), leaving_by(900), none, Outstanding { total }) == fits
  expect downloads(plan.queue) == if fits { [2, 1] } else { [1, 2] }
}

test "a rebooking isn't refused for a promise whose place in the line doesn't change" {
  var plan = Plan.new(10, 0)
  for who, (size, leave_by) in [(1_000, 100), (1_000, 900), (1_000, 950), (7_000, 1_000)] {
    expect plan.admit(promise_to(who, 10, who, size, leave_by), nothing)
  }

  expect plan.rebook(PassengerId(2), leaving_by(500), none, Outstanding { total: 2_000 })
  expect downloads(plan.queue) == [0, 2, 1, 3]
}

test "a slow phone that would be late further back can be postponed where it stands" {
  var plan = Plan.new(10, 0)
  expect plan.admit(promise_to(1, 1, 1, 900, 1_000), nothing)
  expect plan.admit(promise_to(2, 10, 2, 9_000, 1_100), nothing)
  expect not plan.rebook(PassengerId(1), leaving_by(1_200), none, nothing)

  plan.postpone(PassengerId(1), leaving_by(1_200))
  expect plan.queue[0] == Promise { ..promise_to(1, 1, 1, 900, 1_200), kept_place: 1_000 }
}
