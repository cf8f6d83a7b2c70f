// The arithmetic of a slow phone's delay. Nothing here runs.
part of receiver

// The delay leaves the phone all the time that it needs, and is rounded up by less than a byte.
pub proof fn delay_is_exact(receiver: Receiver, link: Link, own: Int, time: Int) {
  require own >= 0

  spec speed = receiver.speed_on(link)
  claim (own + receiver.delay(link, own, 0) <= time)
    == (own * link.speed <= time * speed
      and (receiver.backlog(link) + own) * link.speed <= (link.backlog + time) * speed)

  extra_time_is_exact(receiver, link, own, time)
  extra_time_is_exact(receiver, link, own + receiver.backlog(link), link.backlog + time)
}

proof fn extra_time_is_exact(receiver: Receiver, link: Link, bytes: Int, time: Int) {
  require bytes >= 0
  claim (bytes + receiver.extra_time(link, bytes) <= time)
    == (bytes * link.speed <= time * receiver.speed_on(link))
}

// How long the phone takes over some bytes, in all.
spec fn whole_time(receiver: Receiver, link: Link, bytes: Int) -> Int {
  claim if bytes >= 0 { bytes * link.speed <= result * receiver.speed_on(link) }

  bytes + receiver.extra_time(link, bytes)
}

proof fn extra_time_grows(receiver: Receiver, link: Link, less: Int, more: Int) {
  require 0 <= less <= more
  claim receiver.extra_time(link, less) <= receiver.extra_time(link, more)
}

pub proof fn delay_grows(receiver: Receiver, link: Link, less: Int, more: Int) {
  require 0 <= less <= more
  claim receiver.delay(link, less, 0) <= receiver.delay(link, more, 0)

  extra_time_grows(receiver, link, less, more)
  extra_time_grows(receiver, link, less + receiver.backlog(link), more + receiver.backlog(link))
}

// More on the link, or more outstanding, never makes a download end sooner.
pub proof fn backlog_hides_delay(
  receiver: Receiver,
  link: Link,
  fuller: Link,
  own: Int,
  outstanding: Int,
) {
  require own >= 0 and outstanding >= 0
  require fuller == Link { ..link, backlog: fuller.backlog } and link.backlog <= fuller.backlog
  claim receiver.delay(fuller, own, 0) <= receiver.delay(link, own, 0)
  claim link.backlog + receiver.delay(link, own, 0)
    <= fuller.backlog + receiver.delay(fuller, own, outstanding)

  extra_time_grows(receiver, link, own, own + outstanding)
}

pub proof fn time_adds_no_delay(receiver: Receiver, link: Link, later: Link, own: Int) {
  spec ms = later.elapsed - link.elapsed

  require own >= 0 and ms >= 0
  require later.speed == link.speed and later.backlog == link.backlog - ms * link.speed

  claim receiver.delay(later, own, 0) <= receiver.delay(link, own, 0)

  spec was = whole_time(receiver, link, own + receiver.backlog(link))
  if receiver.backlog(later) > 0 {
    prove receiver.backlog(later) == receiver.backlog(link) - ms * receiver.speed
    prove (own + receiver.backlog(later)) * link.speed <= (was - ms * link.speed) * receiver.speed
    extra_time_is_exact(receiver, later, own + receiver.backlog(later), was - ms * link.speed)
  }
}

pub proof fn turn_adds_no_delay(
  receiver: Receiver,
  link: Link,
  fuller: Link,
  own: Int,
  bytes: Size,
) {
  require bytes <= own
  require fuller == Link { ..link, backlog: fuller.backlog }
    and fuller.backlog == link.backlog + bytes
  claim if receiver.after_turn(bytes, link) returns after {
    after.delay(fuller, own - bytes, 0) <= receiver.delay(link, own, 0)
  }

  extra_time_grows(receiver, link, own - bytes, own)
  spec behind_link = fuller.backlog * receiver.speed / link.speed
  spec time = whole_time(receiver, link, own - bytes) + fuller.backlog
  extra_time_is_exact(receiver, link, own - bytes + behind_link, time)
  if receiver.is_slow(link) {
    prove whole_time(receiver, link, own - bytes + behind_link) <= time
  }
}

pub proof fn speed_adds_no_delay(receiver: Receiver, faster: Receiver, link: Link, own: Int) {
  require own >= 0 and faster.is_no_worse_than(receiver, link)
  claim faster.delay(link, own, 0) <= receiver.delay(link, own, 0)

  faster_is_quicker(receiver, faster, link, own)
}

proof fn faster_is_quicker(receiver: Receiver, faster: Receiver, link: Link, bytes: Int) {
  require bytes >= 0 and faster.speed_on(link) >= receiver.speed_on(link)
  claim faster.extra_time(link, bytes) <= receiver.extra_time(link, bytes)
}
