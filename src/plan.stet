// The order in which the link will send what has been promised. No other module can change it, so
// the claims on Plan hold for the whole server.
import ./departure { Millis }
import ./link { Link, Speed }
import ./promise { DownloadId, Promise, is_in_order, is_on_time, total_bytes }

pub type Plan { pub readonly link: Link, pub readonly queue: List<Promise> = [] }
  // At the stated speed, every promise is kept before its passenger has to start walking.
  claim is_on_time(@link, @queue)
  claim is_in_order(@queue)

pub fn Plan.new(speed: Speed, now: Millis) -> Plan { Plan { link: Link { speed, now } } }

// A new promise goes after those whose passengers leave no later.
spec fn with_promise(queue: [Promise], promise: Promise) -> [Promise] {
  at = place_for(queue, promise)
  queue[..at] + [promise] + queue[at..]
}

fn place_for(queue: [Promise], promise: Promise) -> Size {
  claim result <= queue.size

  queue.find_where(other => other.departure.leave_by() > promise.departure.leave_by())
    else queue.size
}

fn check_on_time(link: Link, queue: [Promise]) -> Bool {
  claim result == is_on_time(link, queue)

  var total: i128 = 0
  for at, promise in queue {
    invariant total == total_bytes(queue[..at])
    invariant is_on_time(link, queue[..at])

    total += promise.unsent
    if total > link.room_before(promise.departure) { return false }
  }

  true
}

// Returns whether the promise was made.
pub fn Plan.admit(edit self, promise: Promise) -> Bool {
  // It's refused only if it would be late, or would make another promise late.
  claim result == is_on_time(@link, with_promise(old @queue, promise))

  // The promises that were already made stay as they were.
  claim @queue == if result { with_promise(old @queue, promise) } else { old @queue }
  claim @link == old @link

  var queue = @queue
  queue.insert(place_for(@queue, promise), promise)
  if not check_on_time(@link, queue) { return false }
  @queue = queue
  true
}

// Ends a download's promise, if it has one.
pub fn Plan.release(edit self, download: DownloadId) {
  claim @link == old @link
  claim every promise in old @queue { promise.download == download or @queue.has(promise) }

  at = @queue.find_where(promise => promise.download == download) else return
  _ = @queue.remove(at)
}
