// One pass down the plan's queue, which gives promises their turns. Those that are passed over are
// only checked at the end, so a turn takes the same time however long the queue is.
import ./link { Link }
import ./promise { Promise }
import ./receiver { Receiver }

pub type Round {
  pub readonly link: Link,
  pub readonly queue: List<Promise>,
  pub readonly at: Size,  // whose turn it is
}

pub fn Round.new(link: Link, queue: [Promise], at: Size) -> Round { Round { link, queue, at } }

pub fn Round.move_on(edit self) { @at += 1 }

// Hands some bytes of a promise to the link. It leaves the queue with its last byte.
pub fn Round.hand_over(edit self, bytes: Size) {
  require @at < @queue.size and bytes <= @queue[@at].unsent
  claim @link == Link { ..old @link, backlog: old @link.backlog + bytes }
  spec served = old @queue[@at]

  // The link will have carried these bytes before their passenger has to leave.
  claim @link.room_before(served.departure) >= 0

  // Only the promise that's served shrinks.
  claim @queue == after_sending(old @queue, @at, bytes)

  promise = @queue[@at]
  if promise.receiver.is_slow(@link) {
    set_receiver(edit @queue, @at, promise.receiver.after_turn(bytes, @link))
  }

  if bytes == @queue[@at].unsent { _ = @queue.remove(@at) } else { @queue[@at].unsent -= bytes }
  @link = Link { ..@link, backlog: @link.backlog + bytes }
}

// A slow phone's promises stand together, and the first of them is at `first`.
fn set_receiver(edit queue: List<Promise>, first: Size, receiver: Receiver) {
  id = queue[first].passenger
  var at = first
  while at < queue.size and queue[at].passenger == id {
    queue[at].receiver = receiver
    at += 1
  }
}

spec fn after_sending(queue: [Promise], at: Size, bytes: Size) -> [Promise] {
  served = queue.get(at) else return queue
  if bytes >= served.unsent { return queue.without(at) }
  queue.with_item_at(at, Promise { ..served, unsent: served.unsent - bytes })
}
