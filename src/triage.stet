// Chooses which promises to withdraw when a queue no longer fits on the link.
import ./fewest
import ./link { Link }
import ./promise { Promise, is_by_place, is_carried_in_time, is_in_order, fits_link, total_bytes }
import ./search
import ./timing { Tally, ends_in_time, is_lined_up, is_on_time }

pub data Triage { kept: List<Promise> = [], withdrawn: List<Promise> = [] }

// Withdraws each promise that would end too late in its turn. This is for when link time has been
// lost or lent out, and it leaves alone any passenger whose own promise is still on time.
pub fn withdraw_late(link: Link, queue: [Promise]) -> Triage {
  proved require is_lined_up(link, queue)
  claim is_on_time(link, result.kept) and is_lined_up(link, result.kept)
  claim is_permutation(result.kept + result.withdrawn, queue)
  claim every at in 0..queue.size {
    if ends_in_time(link, queue, at) { result.kept.has(queue[at]) }
  }

  claim if is_on_time(link, queue) { result.kept == queue and result.withdrawn.is_empty() }

  var kept = List<Promise>(), withdrawn = List<Promise>(), tally = Tally {}
  for at, promise in queue {
    invariant is_lined_up(link, kept + queue[at..])
    invariant is_permutation(kept + withdrawn, queue[..at])
    invariant every done in 0..at {
      if ends_in_time(link, queue, done) { kept.has(queue[done]) }
    }

    invariant if is_on_time(link, queue) { kept == queue[..at] and withdrawn.is_empty() }

    next = tally.plus(promise)
    proof timing.tally_is_right(link, kept, promise, tally, next)
    prove total_bytes(kept + withdrawn) == total_bytes(queue[..at])
    prove timing.bytes_for(kept + withdrawn, promise.passenger)
      == timing.bytes_for(queue[..at], promise.passenger)
    proof timing.less_ahead_is_no_later(link, kept, queue[..at], promise)
    spare = next.spare(link, promise)
    if spare >= 0 {
      kept.push(promise)
      tally = next
    } else {
      withdrawn.push(promise)
    }
  }

  Triage { kept, withdrawn }
}

// Withdraws as few promises as it can, and of equally few, those that leave the fewest bytes.
pub fn withdraw_fewest(link: Link, queue: [Promise]) -> Triage {
  proved require is_lined_up(link, queue)
  proved require is_in_order(queue) or not timing.has_no_slow_phone(link, queue)
  claim is_on_time(link, result.kept) and is_lined_up(link, result.kept)
  claim is_permutation(result.kept + result.withdrawn, queue)
  claim fewest.none_is_better(link, queue, result.kept.size, total_bytes(result.kept))
  claim if timing.has_no_slow_phone(link, queue) {
    fewest.no_more_fit(link, queue, result.kept.size)
  }

  if not queue.any(promise => promise.receiver.is_slow(link)) {
    triage = withdraw_largest(link, queue)
    prove every promise in triage.kept { queue.has(promise) }
    prove is_lined_up(link, triage.kept)
    proof timing.only_the_link_matters(link, triage.kept)
    proof fewest.ahead_is_best(link, triage.kept, queue)
    return triage
  }

  // It's proved that no choice beats the search's figures, but only checked that its own meets
  // them.
  best = search.best_choice(link, queue)
  chosen = queue.filter(promise => best.choice.has(promise.download))
  proof timing.part_is_lined_up(link, queue, promise => best.choice.has(promise.download))
  Triage { kept, withdrawn } = withdraw_late(link, chosen)
  if kept.size != best.count or kept.sum(promise => i128(promise.ungranted)) != best.bytes {
    panic("the search's choice isn't as good as it said")
  }

  Triage {
    kept,
    withdrawn: withdrawn + queue.filter(promise => not best.choice.has(promise.download)),
  }
}

// If only the link's speed matters, Moore and Hodgson's rule is enough: go through the queue, and
// whenever a promise would be late, withdraw the largest so far. Of equals, the newest goes.
fn withdraw_largest(link: Link, queue: [Promise]) -> Triage {
  proved require is_in_order(queue)
  claim fits_link(link, result.kept) and is_in_order(result.kept)
  claim if is_by_place(queue) { is_by_place(result.kept) }
  claim is_permutation(result.kept + result.withdrawn, queue)
  claim fewest.no_more_fit(link, queue, result.kept.size)
  claim fewest.is_ahead_of_all(link, result.kept, queue)

  var kept = List<Promise>(), withdrawn = List<Promise>(), total: i128 = 0
  for at, promise in queue {
    invariant total == total_bytes(kept)
    invariant fits_link(link, kept) and is_in_order(kept)
    invariant if is_by_place(queue) { is_by_place(kept) }
    invariant is_permutation(kept + withdrawn, queue[..at])

    // This is why the result is the best, as fewest.stet explains.
    invariant fewest.is_ahead_of_all(link, kept, queue[..at])

    spec before = kept
    proof fewest.keeping_stays_ahead(link, kept, queue[..at], promise)
    prove queue[..at] + [promise] == queue[..at + 1]
    kept.push(promise)
    total += promise.ungranted
    if total > link.room_before(promise.departure) {
      index = find_largest(kept)
      proof one_withdrawal_is_enough(link, before, promise, index)
      proof fewest.withdrawing_stays_ahead(link, kept, queue[..at + 1], index)
      largest = kept.remove(index)
      total -= largest.ungranted
      withdrawn.push(largest)
    }
  }

  Triage { kept, withdrawn }
}

fn find_largest(queue: [Promise]) -> Size {
  require not queue.is_empty()
  claim result < queue.size
  claim every promise in queue { promise.ungranted <= queue[result].ungranted }

  queue.find_max_by(promise => (promise.ungranted, Int(promise.download)))
    else panic("it isn't empty")
}

// Without a promise that's at least as large, the new one ends no later than the queue did before.
proof fn one_withdrawal_is_enough(link: Link, kept: [Promise], promise: Promise, index: Int) {
  spec all = kept + [promise]

  require fits_link(link, kept) and is_in_order(all)
  require 0 <= index < all.size and promise.ungranted <= all[index].ungranted

  claim fits_link(link, all.without(index))

  spec rest = all.without(index)
  prove every at in 0..rest.size { is_carried_in_time(link, rest, at) } by {
    prove is_carried_in_time(link, kept, at)
    if at >= index {
      prove rest[..at + 1] == all[..at + 2].without(index)
      prove total_bytes(rest[..at + 1]) == total_bytes(all[..at + 2]) - all[index].ungranted
      if at + 1 == kept.size {
        prove all[at].departure.leave_by() <= all[at + 1].departure.leave_by()
      }
    }
  }
}
