// Why no choice of promises beats the search. Nothing here runs.
part of search

// Every choice that's on time is in the table, with at least the bytes that it gives.
spec fn is_least(link: Link, queue: [Promise], least: [i128]) -> Bool {
  every choice: Set<DownloadId> {
    if is_on_time(link, chosen(queue, choice)) { covers(least, chosen(queue, choice)) }
  }
}

spec fn covers(least: [i128], rival: [Promise]) -> Bool {
  rival.size < least.size and least[rival.size] <= total_bytes(rival)
}

spec fn is_group(group: [Promise]) -> Bool {
  every a in group {
    every b in group { a.passenger == b.passenger and timing.agree(a, b) }
  }
}

spec fn is_option_for(link: Link, sorted: [Promise], at: Int, option: Option) -> Bool {
  0 <= at < sorted.size
    and option.bytes == total_bytes(sorted[..at + 1])
    and option.room == spare_after(link, sorted[..at], sorted[at], 0)
}

spec fn are_options_for(link: Link, sorted: [Promise], options: [Option]) -> Bool {
  options.size == sorted.size
    and every at in 0..options.size { is_option_for(link, sorted, at, options[at]) }
}

spec fn improves_on(least: [i128], before: [i128]) -> Bool {
  before.size <= least.size and every count in 0..before.size { least[count] <= before[count] }
}

spec fn has_tried(least: [i128], before: [i128], pick: Int, option: Option) -> Bool {
  pick >= 0 and every ahead in 0..before.size {
    if before[ahead] <= option.room {
      ahead + pick < least.size and least[ahead + pick] <= before[ahead] + option.bytes
    }
  }
}

// A rival does no better ahead of the group than the table did, or within it than its smallest do.
proof fn group_keeps_least(
  link: Link,
  ahead: [Promise],
  group: [Promise],
  sorted: [Promise],
  options: [Option],
  before: [i128],
  least: [i128],
) {
  require is_least(link, ahead, before) and is_group(group)
  require is_permutation(sorted, group) and are_options_for(link, sorted, options)
  require every j in 0..sorted.size {
    every i in 0..j { sorted[i].ungranted <= sorted[j].ungranted }
  }

  require improves_on(least, before)
  require every at in 0..options.size { has_tried(least, before, at + 1, options[at]) }
  claim is_least(link, ahead + group, least)

  prove every choice: Set<DownloadId> {
    if is_on_time(link, chosen(ahead + group, choice)) {
      covers(least, chosen(ahead + group, choice))
    }
  } by {
    spec others = chosen(ahead, choice)
    spec own = chosen(group, choice)
    timing.front_is_on_time(link, others, own)
    if own.size > 0 {
      fewest.smallest_are_least(group, sorted, choice)
      smaller_fit_too(link, others, own, sorted[..own.size])
    }
  }
}

proof fn smaller_fit_too(link: Link, others: [Promise], own: [Promise], smaller: [Promise]) {
  require is_on_time(link, others + own) and is_group(own + smaller)
  require 0 < own.size and smaller.size == own.size and total_bytes(smaller) <= total_bytes(own)

  spec last = own.size - 1
  claim total_bytes(others) <= spare_after(link, smaller[..last], smaller[last], 0)

  spec promise = own[last]
  prove every each in own + smaller { each.passenger == promise.passenger }
  prove bytes_for(own[..last], promise.passenger) == total_bytes(own[..last])
  prove bytes_for(smaller[..last], promise.passenger) == total_bytes(smaller[..last])
  receiver.delay_grows(
    promise.receiver,
    link,
    total_bytes(smaller),
    bytes_for(others + own[..last], promise.passenger) + promise.ungranted,
  )
}
