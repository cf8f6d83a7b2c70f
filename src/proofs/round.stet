// Why a turn makes no later promise late. Nothing here runs.
part of round

proof fn turn_keeps_the_rest(
  link: Link,
  fuller: Link,
  before: [Promise],
  after: [Promise],
  at: Int,
  bytes: Size,
  phone: Receiver,
) {
  require 0 <= at < before.size and bytes <= before[at].ungranted and after.size == before.size
  require fuller == Link { ..link, backlog: fuller.backlog }
    and fuller.backlog == link.backlog + bytes
  require before[at].receiver.after_turn(bytes, link) returns _
  require before[at].receiver.after_turn(bytes, link) == phone
  require every i in 0..after.size { after[i] == after_turn(before[i], before[at], bytes, phone) }
  require is_lined_up(link, before) and has_no_repeats(before)
  require every later in at..before.size { ends_in_time(link, before, later) }
  claim is_lined_up(fuller, after) and has_no_repeats(after)
  claim every later in at..after.size { ends_in_time(fuller, after, later) }

  spec served = before[at]
  promise.each_is_once(before, at)
  prove every later in at..after.size { ends_in_time(fuller, after, later) } by {
    spec was = before[later]
    spec own = bytes_for(before[..later], was.passenger) + was.ungranted
    sums_after_turn(before, after, at, bytes, later, was.passenger)
    if was.passenger == served.passenger {
      receiver.turn_adds_no_delay(was.receiver, link, fuller, own, bytes)
    } else {
      receiver.backlog_hides_delay(was.receiver, link, fuller, own, 0)
    }
  }
}

proof fn sums_after_turn(
  before: [Promise],
  after: [Promise],
  at: Int,
  bytes: Int,
  end: Int,
  id: PassengerId,
) {
  require 0 <= at < before.size and 0 <= end <= before.size and after.size == before.size
  require every i in 0..after.size {
    after[i].passenger == before[i].passenger
      and after[i].ungranted == before[i].ungranted - if i == at { bytes } else { 0 }
  }

  spec gone = if at < end { bytes } else { 0 }
  claim total_bytes(after[..end]) == total_bytes(before[..end]) - gone
  claim bytes_for(after[..end], id)
    == bytes_for(before[..end], id) - if before[at].passenger == id { gone } else { 0 }

  if end > 0 { sums_after_turn(before, after, at, bytes, end - 1, id) }
}

proof fn empty_promise_can_go(link: Link, queue: [Promise], at: Int) {
  require 0 <= at < queue.size and queue[at].ungranted == 0 and is_lined_up(link, queue)
  require every later in at..queue.size { ends_in_time(link, queue, later) }

  spec rest = queue.without(at)
  claim is_lined_up(link, rest)
  claim every later in at..rest.size { ends_in_time(link, rest, later) } by {
    empty_adds_nothing(queue[..later + 1], at, rest[later].passenger)
  }
}

proof fn empty_adds_nothing(queue: [Promise], at: Int, id: PassengerId) {
  require 0 <= at < queue.size and queue[at].ungranted == 0
  claim total_bytes(queue.without(at)) == total_bytes(queue)
  claim bytes_for(queue.without(at), id) == bytes_for(queue, id)
}
