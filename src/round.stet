// One pass down the plan's queue, which gives promises their turns. Those that are passed over are
// only checked at the end, so a turn takes the same time however long the queue is.
part proofs/round

import ./link { Link }
import ./promise { PassengerId, Promise, has_no_repeats, total_bytes }
import ./receiver { Receiver }
import ./timing { bytes_for, ends_in_time, is_grouped, is_lined_up, is_on_time }

pub type Round {
  pub readonly link: Link,
  pub readonly queue: List<Promise>,
  pub readonly at: Size,  // whose turn it is
}
  // Only a promise that has been passed over can be late.
  claim every later in @at..@queue.size { ends_in_time(@link, @queue, later) }
  claim is_lined_up(@link, @queue)
  claim has_no_repeats(@queue)

pub fn Round.new(link: Link, queue: [Promise], at: Size) -> Round {
  proved require is_on_time(link, queue) and is_lined_up(link, queue) and has_no_repeats(queue)

  Round { link, queue, at }
}

pub fn Round.move_on(edit self) { @at += 1 }

// Hands some bytes of a promise to the link. It leaves the queue with its last byte.
pub fn Round.hand_over(edit self, bytes: Size) {
  require @at < @queue.size and bytes <= @queue[@at].ungranted
  claim @link == Link { ..old @link, backlog: old @link.backlog + bytes }
  spec served = old @queue[@at]
  spec phone = served.receiver.after_turn(bytes, old @link)

  // The link will have carried these bytes before their passenger has to leave.
  claim @link.room_before(served.departure) >= 0

  // Only the promise that's served shrinks.
  claim every other: Promise {
    @queue.has(other)
      == if other.download == served.download {
        bytes < served.ungranted
          and other == Promise { ..served, ungranted: served.ungranted - bytes, receiver: phone }
      } else {
        other == other.with_receiver(served.passenger, phone)
          and (old @queue).has(other.with_receiver(served.passenger, served.receiver))
      }
  }

  proof promise.each_is_once(@queue, @at)
  link = Link { ..@link, backlog: @link.backlog + bytes }
  after = @queue[@at].receiver.after_turn(bytes, @link)
  set_receiver(edit @queue, @at, after, @link)
  @queue[@at].ungranted -= bytes
  proof turn_keeps_the_rest(@link, link, old @queue, @queue, @at, bytes, after)
  if @queue[@at].ungranted == 0 {
    proof empty_promise_can_go(link, @queue, @at)
    _ = @queue.remove(@at)
  }

  @link = link
}

// Only a slow phone's receiver changes. Its promises stand together, and get their turns in order.
fn set_receiver(edit queue: List<Promise>, first: Size, receiver: Receiver, link: Link) {
  require first < queue.size
  require first == 0 or queue[first - 1].passenger != queue[first].passenger
  proved require is_lined_up(link, queue)
  proved require queue[first].receiver.is_slow(link) or receiver == queue[first].receiver
  claim queue.size == old queue.size
  claim every i in 0..queue.size {
    queue[i] == (old queue[i]).with_receiver(old queue[first].passenger, receiver)
  }

  if not queue[first].receiver.is_slow(link) { return }
  id = queue[first].passenger
  var at = first
  while at < queue.size and queue[at].passenger == id {
    queue[at].receiver = receiver
    at += 1
  }
}

// A promise as it is once `served` has had a turn, which leaves its phone as `receiver`.
pub spec fn after_turn(
  promise: Promise,
  served: Promise,
  bytes: Size,
  receiver: Receiver,
) -> Promise {
  ungranted = if promise == served and bytes <= served.ungranted {
    served.ungranted - bytes
  } else {
    promise.ungranted
  }

  Promise { ..promise.with_receiver(served.passenger, receiver), ungranted }
}
