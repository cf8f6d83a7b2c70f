// Why the plan's changes keep it on time and in line. Nothing here runs.
part of plan

// One passenger's promises can go between two parts of a queue that share no slow phone.
proof fn insertion_is_lined_up(
  link: Link,
  front: [Promise],
  own: [Promise],
  back: [Promise],
  like: Promise,
) {
  require is_lined_up(link, front + back)
  require every each in own { each.passenger == like.passenger and agree(each, like) }
  require every each in front + back { agree(each, like) and not goes_with(link, each, like) }
  require every each in front { each.place() <= like.place() }
  require every each in back { like.place() <= each.place() }
  require every a in front {
    every b in back { not goes_with(link, a, b) }
  }

  claim is_lined_up(link, front + own + back) and is_grouped(link, front + own)
}

// That's in order, parts no other slow phone's promises, and has none of a slow phone's own behind.
spec fn can_go_at(link: Link, queue: [Promise], promise: Promise, index: Int) -> Bool {
  0 <= index <= queue.size
    and (every each in queue[..index] { each.place() <= promise.place() })
    and (every each in queue[index..] {
      promise.place() <= each.place() and each.passenger != promise.passenger
    })
    and every a in queue[..index] {
      every b in queue[index..] { not goes_with(link, a, b) }
    }
}

proof fn index_is_right(link: Link, queue: [Promise], promise: Promise, index: Int) {
  require is_lined_up(link, queue) and every other in queue { agree(other, promise) }
  require 0 <= index <= queue.size
  require (every at in 0..queue.size { (at < index) == (queue[at].place() <= promise.place()) })
    or (index > 0
      and queue[index - 1].passenger == promise.passenger
      and every at in index..queue.size { queue[at].passenger != promise.passenger })
  claim can_go_at(link, queue, promise, index)
}

proof fn admission_is_lined_up(link: Link, queue: [Promise], promise: Promise, index: Int) {
  require is_lined_up(link, queue) and 0 <= index <= queue.size
  require every other in queue { agree(other, promise) }
  require can_go_at(link, queue, promise, index)

  spec front = queue[..index].filter(other => not goes_with(link, other, promise))
  spec own = queue[..index].filter(other => goes_with(link, other, promise)) + [promise]
  claim is_lined_up(link, front + own + queue[index..])

  filter_all(queue[index..], other => not goes_with(link, other, promise))
  timing.part_is_lined_up(link, queue, other => not goes_with(link, other, promise))
  insertion_is_lined_up(link, front, own, queue[index..], promise)
}

// The download has no promise. A new one at `at` is in order, parts no slow phone's promises, and
// stands just ahead of any others of its own slow phone's.
spec fn can_go_before(link: Link, queue: [Promise], promise: Promise, at: Int) -> Bool {
  0 <= at <= queue.size
    and (every each in queue { each.download != promise.download })
    and (every i in 0..at {
      queue[i].place() <= promise.place() and not goes_with(link, queue[i], promise)
    })
    and (every k in at..queue.size { promise.place() <= queue[k].place() })
    and (every k in at..queue.size {
      not goes_with(link, queue[k], promise) or goes_with(link, queue[at], promise)
    })
    and every k in at..queue.size {
      every i in 0..at { not goes_with(link, queue[i], queue[k]) }
    }
}

proof fn renewal_is_lined_up(link: Link, queue: [Promise], promise: Promise, at: Int) {
  require is_lined_up(link, queue) and has_no_repeats(queue) and 0 <= at <= queue.size
  require every other in queue {
    agree(other, promise)
      and (other.download != promise.download or other.passenger == promise.passenger)
  }

  require (at < queue.size and queue[at].download == promise.download)
    or can_go_before(link, queue, promise, at)

  spec others = queue.filter(other => other.download != promise.download)
  claim at <= others.size and others[..at] == queue[..at]
  claim is_lined_up(link, others[..at] + [promise] + others[at..])

  if at < queue.size and queue[at].download == promise.download {
    removing_the_only_promise(queue, at)
  } else {
    filter_all(queue, other => other.download != promise.download)
  }
}

// If the front of a queue is on time, only the rest has to be checked.
proof fn checking_the_rest_is_enough(
  link: Link,
  queue: [Promise],
  first: Int,
  outstanding: Outstanding,
) {
  require 0 <= first <= queue.size and is_on_time(link, queue[..first])
  claim if is_on_time_from(link, queue, first, outstanding) { is_on_time(link, queue) }

  if is_on_time_from(link, queue, first, outstanding) {
    prove every at in 0..queue.size { ends_in_time(link, queue, at) } by {
      if at < first {} else {
        spec own = outstanding.of(queue[at].passenger)
        timing.backlog_takes_spare(
          link,
          link.at_worst(outstanding.total),
          queue[..at],
          queue[at],
          own,
        )
      }
    }
  }
}

// Whatever a passenger's speed, and wherever theirs stand, the promises after them end as they did.
proof fn back_is_unchanged(link: Link, front: [Promise], new_front: [Promise], back: [Promise]) {
  require is_on_time(link, front + back) and is_on_time(link, new_front)
  require total_bytes(new_front) == total_bytes(front)
  require every id: PassengerId { bytes_for(new_front, id) == bytes_for(front, id) }
  claim is_on_time(link, new_front + back)

  if back.last() is some(last) {
    spec rest = back[..back.size - 1]
    back_is_unchanged(link, front, new_front, rest)
  }
}

proof fn slowing_is_lined_up(
  link: Link,
  queue: [Promise],
  last: Int,
  id: PassengerId,
  receiver: Receiver,
) {
  require is_lined_up(link, queue) and is_on_time(link, queue) and 0 <= last < queue.size

  require id == queue[last].passenger

  spec back = queue[last + 1..]

  require every each in back { each.passenger != id }

  spec slowed = queue[..last + 1].map(each => each.with_receiver(id, receiver))
  spec front = slowed.filter(each => each.passenger != id)
  spec own = slowed.filter(each => each.passenger == id)
  claim is_lined_up(link, front + own + back) and is_grouped(link, front + own)
  claim is_on_time(link, front)

  others_are_unchanged(queue[..last + 1], id, receiver)
  filter_all(back, each => each.passenger != id)
  prove front + back == queue.filter(each => each.passenger != id)
  timing.part_is_lined_up(link, queue, each => each.passenger != id)
  timing.part_is_on_time(link, queue, each => each.passenger != id)
  prove every a in queue[..last + 1] {
    every b in back { not goes_with(link, a, b) }
  }

  insertion_is_lined_up(link, front, own, back, queue[last].with_receiver(id, receiver))
}

proof fn others_are_unchanged(queue: [Promise], id: PassengerId, receiver: Receiver) {
  claim queue.map(each => each.with_receiver(id, receiver)).filter(each => each.passenger != id)
    == queue.filter(each => each.passenger != id)

  if queue.size > 0 { others_are_unchanged(queue[..queue.size - 1], id, receiver) }
}

proof fn speed_keeps_promises(link: Link, queue: [Promise], id: PassengerId, faster: Receiver) {
  require is_on_time(link, queue) and is_lined_up(link, queue)
  require every each in queue {
    each.passenger != id or faster.is_no_worse_than(each.receiver, link)
  }

  spec after = queue.map(each => each.with_receiver(id, faster))
  claim is_on_time(link, after) and is_lined_up(link, after)

  prove every at in 0..queue.size { ends_in_time(link, after, at) } by {
    spec was = queue[at]
    if was.passenger == id {
      receiver.speed_adds_no_delay(
        was.receiver,
        faster,
        link,
        bytes_for(queue[..at], id) + was.ungranted,
      )
    }
  }
}

proof fn spare_time_can_be_used(link: Link, fuller: Link, fullest: Link, queue: [Promise]) {
  require is_on_time(link, queue) and link.backlog <= fuller.backlog <= fullest.backlog
  require fuller == Link { ..link, backlog: fuller.backlog }
    and fullest == Link { ..link, backlog: fullest.backlog }
  require every at in 0..queue.size {
    fuller.backlog <= fullest.backlog + spare_after(fullest, queue[..at], queue[at], 0)
  }

  claim is_on_time(fuller, queue)

  prove every at in 0..queue.size { ends_in_time(fuller, queue, at) } by {
    prove ends_in_time(link, queue, at)
  }
}

// A delay leaves each promise where it stood, and with no less time.
proof fn delays_keep_the_line(
  link: Link,
  queue: [Promise],
  departures: Map<PassengerId, Departure>,
) {
  require is_lined_up(link, queue) and is_on_time(link, queue)

  spec moved = queue.map(promise => promise.moved(departures))
  claim timing.is_consistent(moved) and is_grouped(link, moved)
  claim if queue.all(promise => not promise.is_hurried(departures)) {
    promise.is_by_place(moved) and is_on_time(link, moved)
  }

  timing.more_time_is_in_time(link, queue, moved)
}
