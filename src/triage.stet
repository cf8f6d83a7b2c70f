// Chooses which promises to withdraw when a queue no longer fits on the link.
import ./link { Link }
import ./promise { Promise, ends_in_time, is_in_order, is_on_time, total_bytes }

pub data Triage { kept: List<Promise> = [], withdrawn: List<Promise> = [] }

// Withdraws each promise that would end too late in its turn. This is for when link time has been
// lost or lent out, and it leaves alone any passenger whose own promise is still on time.
pub fn withdraw_late(link: Link, queue: [Promise]) -> Triage {
  proved require is_in_order(queue)
  claim is_on_time(link, result.kept) and is_in_order(result.kept)
  claim is_permutation(result.kept + result.withdrawn, queue)
  claim every at in 0..queue.size {
    if ends_in_time(link, queue, at) { result.kept.has(queue[at]) }
  }

  claim if is_on_time(link, queue) { result.kept == queue and result.withdrawn.is_empty() }

  var kept = List<Promise>(), withdrawn = List<Promise>(), total: i128 = 0
  for at, promise in queue {
    invariant total == total_bytes(kept) and total <= total_bytes(queue[..at])
    invariant is_on_time(link, kept) and is_in_order(kept)
    invariant every earlier in kept { queue[..at].has(earlier) }
    invariant is_permutation(kept + withdrawn, queue[..at])
    invariant every i in 0..at {
      if ends_in_time(link, queue, i) { kept.has(queue[i]) }
    }

    invariant if is_on_time(link, queue) { kept == queue[..at] and withdrawn.is_empty() }

    if total + promise.unsent <= link.room_before(promise.departure) {
      kept.push(promise)
      total += promise.unsent
    } else {
      withdrawn.push(promise)
    }
  }

  Triage { kept, withdrawn }
}
