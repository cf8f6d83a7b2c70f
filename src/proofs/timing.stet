// What keeps a queue on time and in line. Nothing here runs.
part of timing

// This is the rule in the owner's words, with both sides multiplied by the two speeds. The first of
// the times begins once the link's backlog and the phone's own have both ended.
pub proof fn in_time_means(link: Link, queue: [Promise], at: Int) {
  require 0 <= at < queue.size

  spec promise = queue[at]
  spec speed = min(promise.receiver.speed, link.speed)
  spec own = bytes_for(queue[..at], promise.passenger) + promise.ungranted
  spec others = total_bytes(queue[..at]) + promise.ungranted - own
  spec ms = promise.departure.boarding - promise.departure.walk_seconds * 1_000 - link.now
  spec wait = max(link.backlog * speed, promise.receiver.backlog(link) * link.speed)
  claim ends_in_time(link, queue, at)
    == (wait + others * speed + own * link.speed <= ms * link.speed * speed)

  spec time = ms * link.speed - link.backlog - others
  receiver.delay_is_exact(promise.receiver, link, own, time)
}

pub proof fn only_the_link_matters(link: Link, queue: [Promise]) {
  require has_no_slow_phone(link, queue)
  claim is_on_time(link, queue) == fits_link(link, queue)
}

// `next` is the tally once the promise has been added.
pub proof fn tally_is_right(
  link: Link,
  ahead: [Promise],
  promise: Promise,
  tally: Tally,
  next: Tally,
) {
  require is_grouped(link, ahead + [promise]) and tally.is_of(ahead)
  require next.total == tally.total + promise.ungranted and next.passenger == promise.passenger
  require next.own
    == promise.ungranted + if tally.passenger == promise.passenger { tally.own } else { 0 }
  claim next.is_of(ahead + [promise])
  claim if promise.receiver.is_slow(link) {
    next.own == bytes_for(ahead, promise.passenger) + promise.ungranted
  }

  spec all = ahead + [promise]
  if promise.receiver.is_slow(link) { run_is_all(all, promise.passenger) }
}

proof fn run_is_all(queue: [Promise], id: PassengerId) {
  require every j in 0..queue.size {
    every i in 0..j { queue[i].passenger != id or queue[j].passenger == id }
  }

  claim bytes_for(queue, id)
    == if queue.last()?.passenger == id { last_run_bytes(queue) } else { 0 }

  if queue.size > 0 { run_is_all(queue[..queue.size - 1], id) }
}

pub proof fn less_ahead_is_no_later(
  link: Link,
  less: [Promise],
  more: [Promise],
  promise: Promise,
) {
  require total_bytes(less) <= total_bytes(more)
  require bytes_for(less, promise.passenger) <= bytes_for(more, promise.passenger)
  claim spare_after(link, less, promise, 0) >= spare_after(link, more, promise, 0)

  receiver.delay_grows(
    promise.receiver,
    link,
    bytes_for(less, promise.passenger) + promise.ungranted,
    bytes_for(more, promise.passenger) + promise.ungranted,
  )
}

pub proof fn part_is_on_time(link: Link, queue: [Promise], keeps: fn(Promise) -> Bool) {
  require is_on_time(link, queue)
  claim is_on_time(link, queue.filter(keeps))

  if queue.last() is some(last) {
    spec ahead = queue[..queue.size - 1]
    part_is_on_time(link, ahead, keeps)
    less_ahead_is_no_later(link, ahead.filter(keeps), ahead, last)
  }
}

pub proof fn part_is_lined_up(link: Link, queue: [Promise], keeps: fn(Promise) -> Bool) {
  require is_lined_up(link, queue)
  claim is_lined_up(link, queue.filter(keeps))
}

pub proof fn sorting_keeps_groups(link: Link, sorted: [Promise], queue: [Promise]) {
  require is_grouped(link, queue) and is_consistent(queue) and is_line_of(sorted, queue)
  claim is_grouped(link, sorted)
}

pub proof fn time_keeps_promises(link: Link, later: Link, queue: [Promise]) {
  require is_on_time(link, queue) and link.is_busy_until(later.now)
  require later.speed == link.speed and later.elapsed == link.elapsed + max(later.now - link.now, 0)
  require later.backlog == link.backlog - (later.elapsed - link.elapsed) * link.speed
  claim is_on_time(later, queue)

  prove every at in 0..queue.size { ends_in_time(later, queue, at) } by {
    spec promise = queue[at]
    receiver.time_adds_no_delay(
      promise.receiver,
      link,
      later,
      bytes_for(queue[..at], promise.passenger) + promise.ungranted,
    )
  }
}

// A promise that's in time at the worst is in time as things are.
pub proof fn backlog_takes_spare(
  link: Link,
  fuller: Link,
  ahead: [Promise],
  promise: Promise,
  outstanding: Int,
) {
  require fuller == Link { ..link, backlog: fuller.backlog } and link.backlog <= fuller.backlog
  require outstanding >= 0

  spec spare = spare_after(link, ahead, promise, 0)
  claim spare_after(fuller, ahead, promise, outstanding) <= spare

  receiver.backlog_hides_delay(
    promise.receiver,
    link,
    fuller,
    bytes_for(ahead, promise.passenger) + promise.ungranted,
    outstanding,
  )
}

pub proof fn front_is_on_time(link: Link, front: [Promise], back: [Promise]) {
  require is_on_time(link, front + back)
  claim is_on_time(link, front)
}

pub proof fn there_is_one_line(one: [Promise], other: [Promise], promises: [Promise]) {
  require is_line_of(one, promises) and is_line_of(other, promises)
  claim one == other

  stable_sorts_agree(one, other, promises, (a, b) => a.place() < b.place())
}

// The same bytes go to the same phones, and nobody leaves earlier.
pub spec fn has_more_time(after: [Promise], before: [Promise]) -> Bool {
  after.size == before.size and every at in 0..after.size {
    after[at].passenger == before[at].passenger
      and after[at].ungranted == before[at].ungranted
      and after[at].receiver == before[at].receiver
      and after[at].departure.leave_by() >= before[at].departure.leave_by()
  }
}

pub proof fn more_time_is_in_time(link: Link, before: [Promise], after: [Promise]) {
  claim if has_more_time(after, before) and is_on_time(link, before) { is_on_time(link, after) }

  if has_more_time(after, before) and is_on_time(link, before) {
    prove every at in 0..after.size { ends_in_time(link, after, at) } by {
      prove ends_in_time(link, before, at)
    }
  }
}
