// What it means for a queue of promises to be on time, when some phones are slower than the link.
part proofs/timing

import ./link { Link }
import ./promise { PassengerId, Promise, fits_link, is_by_place, is_carried_in_time, total_bytes }
import ./receiver

pub spec fn bytes_for(queue: [Promise], id: PassengerId) -> Int {
  claim result >= 0

  queue.sum(promise => if promise.passenger == id { promise.ungranted } else { 0 })
}

// How many more bytes could go before a promise that has these ahead of it. It's negative if the
// promise is late.
pub spec fn spare_after(link: Link, ahead: [Promise], promise: Promise, outstanding: Int) -> Int {
  own = bytes_for(ahead, promise.passenger) + promise.ungranted
  link.room_before(promise.departure)
    - total_bytes(ahead)
    - promise.ungranted
    - promise.receiver.delay(link, own, outstanding)
}

// Others' bytes ahead of it at the link's speed, and then its passenger's at their own, end before
// the passenger has to leave.
pub spec fn ends_in_time(link: Link, queue: [Promise], at: Int) -> Bool {
  0 <= at < queue.size and spare_after(link, queue[..at], queue[at], 0) >= 0
}

pub spec fn is_on_time(link: Link, queue: [Promise]) -> Bool {
  every at in 0..queue.size { ends_in_time(link, queue, at) }
}

pub spec fn has_no_slow_phone(link: Link, queue: [Promise]) -> Bool {
  every promise in queue { promise.receiver.speed >= link.speed }
}

// Nobody comes between two promises to a slow phone.
pub spec fn is_grouped(link: Link, queue: [Promise]) -> Bool {
  every k in 0..queue.size {
    every j in 0..k {
      every i in 0..j {
        if queue[i].passenger == queue[k].passenger and queue[k].receiver.is_slow(link) {
          queue[j].passenger == queue[k].passenger
        }
      }
    }
  }
}

// A passenger's promises all have the same time to leave, place and phone.
pub spec fn is_consistent(queue: [Promise]) -> Bool {
  every a in queue {
    every b in queue { agree(a, b) }
  }
}

pub spec fn agree(a: Promise, b: Promise) -> Bool {
  a.passenger != b.passenger
    or (a.departure == b.departure and a.kept_place == b.kept_place and a.receiver == b.receiver)
}

pub spec fn is_lined_up(link: Link, queue: [Promise]) -> Bool {
  is_by_place(queue) and is_consistent(queue) and is_grouped(link, queue)
}

// The same promises by place, and otherwise in the order that they had.
pub spec fn is_line_of(line: [Promise], promises: [Promise]) -> Bool {
  is_by_place(line) and keeps_ties(line, promises, (a, b) => a.place() < b.place())
}

// The bytes so far, on the way through a queue that's grouped.
pub data Tally {
  total: i128 = 0,
  passenger: PassengerId? = none,  // who the last promise was for
  own: i128 = 0,                   // their bytes, since anyone else's
}

// Whether it has been through just these promises.
pub spec fn Tally.is_of(self, ahead: [Promise]) -> Bool {
  @total == total_bytes(ahead)
    and @own == last_run_bytes(ahead)
    and @passenger == ahead.last()?.passenger
}

spec fn last_run_bytes(queue: [Promise]) -> Int {
  last = queue.last() else return 0
  ahead = queue[..queue.size - 1]
  last.ungranted + if ahead.last()?.passenger == last.passenger { last_run_bytes(ahead) } else { 0 }
}

pub fn Tally.plus(self, promise: Promise) -> Tally {
  Tally {
    total: @total + promise.ungranted,
    passenger: promise.passenger,
    own: (if @passenger == promise.passenger { @own } else { 0 }) + promise.ungranted,
  }
}

// This is `spare_after`, for the last promise that was added.
pub fn Tally.spare(self, link: Link, promise: Promise, outstanding: Size = 0) -> i128 {
  link.room_before(promise.departure)
    - @total
    - promise.receiver.find_delay(link, @own, outstanding)
}
