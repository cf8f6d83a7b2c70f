// What it means for a queue of promises to be on time, when some phones are slower than the link.
import ./link { Link }
import ./promise { PassengerId, Promise, total_bytes }

pub spec fn bytes_for(queue: [Promise], id: PassengerId) -> Int {
  claim result >= 0

  queue.sum(promise => if promise.passenger == id { promise.unsent } else { 0 })
}

// How many more bytes could go before a promise that has these ahead of it. It's negative if the
// promise is late.
pub spec fn spare_after(link: Link, ahead: [Promise], promise: Promise, outstanding: Int) -> Int {
  own = bytes_for(ahead, promise.passenger) + promise.unsent
  link.room_before(promise.departure)
    - total_bytes(ahead)
    - promise.unsent
    - promise.receiver.delay(link, own, outstanding)
}

// Others' bytes ahead of it at the link's speed, and then its passenger's at their own, end before
// the passenger has to leave.
pub spec fn ends_in_time(link: Link, queue: [Promise], at: Int) -> Bool {
  0 <= at < queue.size and spare_after(link, queue[..at], queue[at], 0) >= 0
}

pub spec fn is_on_time(link: Link, queue: [Promise]) -> Bool {
  every at in 0..queue.size { ends_in_time(link, queue, at) }
}

// Nobody comes between two promises to a slow phone.
pub spec fn is_grouped(link: Link, queue: [Promise]) -> Bool {
  every k in 0..queue.size {
    every j in 0..k {
      every i in 0..j {
        if queue[i].passenger == queue[k].passenger and queue[k].receiver.is_slow(link) {
          queue[j].passenger == queue[k].passenger
        }
      }
    }
  }
}

// The bytes so far, on the way through a queue that's grouped.
pub data Tally {
  total: i128 = 0,
  passenger: PassengerId? = none,  // who the last promise was for
  own: i128 = 0,                   // their bytes, since anyone else's
}

pub fn Tally.plus(self, promise: Promise) -> Tally {
  Tally {
    total: @total + promise.unsent,
    passenger: promise.passenger,
    own: (if @passenger == promise.passenger { @own } else { 0 }) + promise.unsent,
  }
}

// This is `spare_after`, for the last promise that was added.
pub fn Tally.spare(self, link: Link, promise: Promise, outstanding: Size = 0) -> i128 {
  link.room_before(promise.departure)
    - @total
    - promise.receiver.find_delay(link, @own, outstanding)
}
