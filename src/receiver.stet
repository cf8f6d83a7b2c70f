// A passenger's phone, as the plan sees it: how fast it takes bytes, and how many it has in hand.
part proofs/receiver

import ./link { Link, Speed, max_speed }

pub data Receiver {
  speed: Speed = max_speed,  // as stated, so it may be above the link's
  handed: Size = 0,          // what it had yet to take, just after its last turn
  handed_at: Size = 0,       // the link's `elapsed` then
}

pub fn Receiver.is_slow(self, link: Link) -> Bool { @speed < link.speed }

pub fn Receiver.speed_on(self, link: Link) -> Speed { min(@speed, link.speed) }

// What it has been handed, and has yet to take at its stated speed. The link's own backlog covers
// that for a phone that isn't slow.
pub fn Receiver.backlog(self, link: Link) -> i128 {
  if @is_slow(link) { max(@handed - @could_have_taken(link), 0) } else { 0 }
}

// What it could have taken since its backlog ran out.
pub fn Receiver.missed(self, link: Link) -> i128 { max(@could_have_taken(link) - @handed, 0) }

fn Receiver.could_have_taken(self, link: Link) -> i128 { i128(link.elapsed - @handed_at) * @speed }

// It can't have taken these bytes before the link has carried them.
pub fn Receiver.after_turn(self, bytes: Size, link: Link) -> Receiver {
  if not @is_slow(link) { return self }
  behind_link = i128(link.backlog + bytes) * @speed / link.speed
  Receiver {
    ..self,
    handed: Size(max(@backlog(link) + bytes, behind_link)),
    handed_at: link.elapsed,
  }
}

// At a lower speed, its backlog still ends when it would have.
pub fn Receiver.at_speed(self, speed: Speed, link: Link) -> Receiver {
  handed = Size(@backlog(link) * min(speed, @speed) / @speed)
  Receiver { speed, handed, handed_at: link.elapsed }
}

pub spec fn Receiver.is_no_worse_than(self, other: Receiver, link: Link) -> Bool {
  @speed_on(link) >= other.speed_on(link) and @backlog(link) <= other.backlog(link)
}

// How much longer it takes over some bytes than the link does. Like all of the plan's times, that's
// given as the bytes that the link could carry meanwhile.
pub spec fn Receiver.extra_time(self, link: Link, bytes: Int) -> Int {
  claim if bytes >= 0 { result >= 0 }

  if @is_slow(link) { (bytes * link.speed + @speed - 1) / @speed - bytes } else { 0 }
}

// How long it's still taking `own` bytes after the link could have carried them. It may have its
// backlog to take first, or else bytes of the link's backlog that are `outstanding` for it.
pub spec fn Receiver.delay(self, link: Link, own: Int, outstanding: Int) -> Int {
  opaque

  claim if own + outstanding >= 0 { result >= 0 }
  claim @is_slow(link) or result == 0

  in_hand = @backlog(link)
  max(
    @extra_time(link, own + outstanding),
    @extra_time(link, own + in_hand) + in_hand - link.backlog,
  )
}

pub fn Receiver.find_delay(self, link: Link, own: i128, outstanding: Size) -> i128 {
  claim result == @delay(link, own, outstanding)

  if not @is_slow(link) { return 0 }
  in_hand = @backlog(link)
  after_link = @time_for(link, own + outstanding) - outstanding
  after_itself = @time_for(link, own + in_hand) - link.backlog
  max(after_link, after_itself) - own
}

fn Receiver.time_for(self, link: Link, bytes: i128) -> i128 {
  (bytes * link.speed + @speed - 1) / @speed
}

test "a slow phone's backlog drains at its own speed, and stays as it is if the clock goes back" {
  link = Link { speed: 10, now: 1_000 }
  receiver = Receiver { speed: 2, handed: 500 }
  expect [1_020, 2_000, 0].map(now => receiver.backlog(link.at(now))) == [460, 0, 500]
  expect receiver.backlog(link.at(0).at(20)) == 460
}
