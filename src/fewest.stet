// What it means to withdraw the fewest, and why triage.withdraw_largest does. Nothing here runs.
//
// Think of a rival who keeps some other choice of the promises. As both go through the queue, we
// stay ahead: we've kept at least as many, and ours are no larger.
import ./link { Link }
import ./promise {
  DownloadId, Promise, is_carried_in_time, is_in_order, fits_link, leaving_order_is_best,
  total_bytes,
}
import ./timing { has_no_slow_phone, is_on_time }

pub spec fn chosen(queue: [Promise], choice: Set<DownloadId>) -> [Promise] {
  queue.filter(promise => choice.has(promise.download))
}

// No choice of these promises that's on time has more than `count` of them, or as many with fewer
// bytes.
pub spec fn none_is_better(link: Link, queue: [Promise], count: Int, bytes: Int) -> Bool {
  every choice: Set<DownloadId> {
    rival = chosen(queue, choice)
    if is_on_time(link, rival) {
      rival.size < count or (rival.size == count and total_bytes(rival) >= bytes)
    }
  }
}

// No choice of these promises that fits on the link has more than `count` of them.
pub spec fn no_more_fit(link: Link, queue: [Promise], count: Int) -> Bool {
  every choice: Set<DownloadId> {
    if fits_link(link, chosen(queue, choice)) { chosen(queue, choice).size <= count }
  }
}

// The same, for promises in no particular order, however the ones that are chosen are sent.
pub spec fn no_more_fit_in_any_order(link: Link, promises: [Promise], count: Int) -> Bool {
  every choice: Set<DownloadId> {
    every order: List<Promise> {
      if is_permutation(order, chosen(promises, choice)) and fits_link(link, order) {
        order.size <= count
      }
    }
  }
}

// No choice from the line of these promises is better than `kept`. If no phone is slow, no other
// order would keep more either.
pub spec fn is_best_of(link: Link, promises: [Promise], kept: [Promise]) -> Bool {
  (not has_no_slow_phone(link, promises) or no_more_fit_in_any_order(link, promises, kept.size))
    and every line: List<Promise> {
      if timing.is_line_of(line, promises) {
        none_is_better(link, line, kept.size, total_bytes(kept))
      }
    }
}

// No choice from the line of these promises has more than `count` of them in time.
pub spec fn none_keeps_more(link: Link, promises: [Promise], count: Int) -> Bool {
  every line: List<Promise> {
    every choice: Set<DownloadId> {
      if timing.is_line_of(line, promises) and is_on_time(link, chosen(line, choice)) {
        chosen(line, choice).size <= count
      }
    }
  }
}

pub proof fn all_is_best(link: Link, promises: [Promise], kept: [Promise]) {
  require is_permutation(kept, promises)
  claim is_best_of(link, promises, kept)

  prove every line: List<Promise> {
    if is_permutation(line, promises) { none_is_better(link, line, kept.size, total_bytes(kept)) }
  }
}

pub proof fn best_of_line(link: Link, queue: [Promise], promises: [Promise], kept: [Promise]) {
  require timing.is_line_of(queue, promises)
    and none_is_better(link, queue, kept.size, total_bytes(kept))
  require not has_no_slow_phone(link, queue)
    or (is_in_order(queue) and no_more_fit(link, queue, kept.size))
  claim is_best_of(link, promises, kept)

  if has_no_slow_phone(link, promises) { no_order_fits_more(link, queue, promises, kept.size) }
  prove every line: List<Promise> {
    if timing.is_line_of(line, promises) { line == queue }
  } by {
    timing.there_is_one_line(line, queue, promises)
  }
}

pub proof fn no_order_fits_more(link: Link, queue: [Promise], promises: [Promise], count: Int) {
  require is_in_order(queue) and is_permutation(queue, promises) and no_more_fit(link, queue, count)
  claim no_more_fit_in_any_order(link, promises, count)

  prove every choice: Set<DownloadId> {
    every order: List<Promise> {
      if is_permutation(order, chosen(promises, choice)) and fits_link(link, order) {
        order.size <= count
      }
    }
  } by {
    if is_permutation(order, chosen(promises, choice)) {
      leaving_order_is_best(link, chosen(queue, choice), order)
    }
  }
}

// How far the promises fall short of a size, in all. More promises, or smaller ones, give more.
spec fn shortfall(queue: [Promise], size: Int) -> Int {
  queue.sum(promise => max(size - promise.ungranted, 0))
}

pub spec fn is_ahead(kept: [Promise], rival: [Promise]) -> Bool {
  rival.size <= kept.size and every size: Int {
    size * rival.size - total_bytes(rival) <= shortfall(kept, size)
  }
}

pub spec fn is_ahead_of_all(link: Link, kept: [Promise], queue: [Promise]) -> Bool {
  every choice: Set<DownloadId> {
    if fits_link(link, chosen(queue, choice)) { is_ahead(kept, chosen(queue, choice)) }
  }
}

proof fn shortfall_of_small(queue: [Promise], size: Int) {
  require every promise in queue { promise.ungranted <= size }
  claim shortfall(queue, size) == size * queue.size - total_bytes(queue)

  if queue.size > 0 { shortfall_of_small(queue[..queue.size - 1], size) }
}

// While only the link's speed matters, to be ahead of every rival is to be the best.
pub proof fn ahead_is_best(link: Link, kept: [Promise], queue: [Promise]) {
  require has_no_slow_phone(link, queue) and is_ahead_of_all(link, kept, queue)
  claim none_is_better(link, queue, kept.size, total_bytes(kept))

  shortfall_of_small(kept, 1 << 56)
}

// No part of a queue has fewer bytes than as many of its smallest.
pub proof fn smallest_are_least(queue: [Promise], sorted: [Promise], choice: Set<DownloadId>) {
  require is_permutation(sorted, queue)
  require every j in 0..sorted.size {
    every i in 0..j { sorted[i].ungranted <= sorted[j].ungranted }
  }

  spec rival = chosen(queue, choice)
  claim rival.size <= sorted.size and total_bytes(sorted[..rival.size]) <= total_bytes(rival)

  if rival.size > 0 {
    spec size = sorted[rival.size - 1].ungranted
    shortfall_of_small(sorted[..rival.size], size)
    prove shortfall(sorted[rival.size..], size) == 0
    prove shortfall(rival, size) <= shortfall(queue, size)
    shortfall_of_any(rival, size)
  }
}

proof fn shortfall_of_any(queue: [Promise], size: Int) {
  claim shortfall(queue, size) >= size * queue.size - total_bytes(queue)

  if queue.size > 0 { shortfall_of_any(queue[..queue.size - 1], size) }
}

// Keeping the next promise leaves us ahead, whether or not the rival keeps it too.
pub proof fn keeping_stays_ahead(link: Link, kept: [Promise], queue: [Promise], next: Promise) {
  require is_ahead_of_all(link, kept, queue)
  claim is_ahead_of_all(link, kept + [next], queue + [next])

  prove every choice: Set<DownloadId> {
    if fits_link(link, chosen(queue + [next], choice)) {
      is_ahead(kept + [next], chosen(queue + [next], choice))
    }
  }
}

// If all of ours are too many bytes, the rival can't have as many, so we can spare our largest.
pub proof fn withdrawing_stays_ahead(link: Link, kept: [Promise], queue: [Promise], index: Int) {
  require is_ahead_of_all(link, kept, queue)
  require 0 <= index < kept.size
    and every promise in kept { promise.ungranted <= kept[index].ungranted }
  require every promise in queue { link.room_before(promise.departure) < total_bytes(kept) }
  claim is_ahead_of_all(link, kept.without(index), queue)

  prove every choice: Set<DownloadId> {
    if fits_link(link, chosen(queue, choice)) {
      is_ahead(kept.without(index), chosen(queue, choice))
    }
  } by {
    spec rival = chosen(queue, choice)
    if fits_link(link, rival) {
      if rival.size > 0 { prove is_carried_in_time(link, rival, rival.size - 1) }

      largest_can_go(kept, rival, index)
    }
  }
}

proof fn largest_can_go(kept: [Promise], rival: [Promise], index: Int) {
  require is_ahead(kept, rival) and (rival.size == 0 or total_bytes(rival) < total_bytes(kept))
  require 0 <= index < kept.size
    and every promise in kept { promise.ungranted <= kept[index].ungranted }
  claim is_ahead(kept.without(index), rival)

  spec largest = kept[index].ungranted
  spec rest = kept.without(index)
  shortfall_of_small(kept, largest)

  // A rival with as many promises would have at least as many bytes.
  prove rival.size < kept.size
  prove total_bytes(rest) == total_bytes(kept) - largest
}
