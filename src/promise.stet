// A promised download, and what it means for a queue of them to be on time.
import ./departure { Departure }
import ./link { Link }

pub type PassengerId = distinct Int
pub type DownloadId = distinct Int

pub data Promise {
  passenger: PassengerId,
  download: DownloadId,
  unsent: Size,  // the bytes that still need their turn on the link
  departure: Departure,
}

pub spec fn total_bytes(queue: [Promise]) -> Int {
  claim result >= 0

  queue.sum(promise => promise.unsent)
}

// If these are sent one after another, the one at `at` ends before its passenger has to leave.
pub spec fn ends_in_time(link: Link, queue: [Promise], at: Int) -> Bool {
  0 <= at < queue.size and total_bytes(queue[..at + 1]) <= link.room_before(queue[at].departure)
}

pub spec fn is_on_time(link: Link, queue: [Promise]) -> Bool {
  every at in 0..queue.size { ends_in_time(link, queue, at) }
}

// Whoever leaves first is served first. If that order is late, so is every other.
pub spec fn is_in_order(queue: [Promise]) -> Bool {
  every j in 0..queue.size {
    every i in 0..j {
      queue[i].departure.leave_by() <= queue[j].departure.leave_by()
    }
  }
}
