// A passenger's phone, as the plan sees it: how fast it takes bytes, and how many it has in hand.
import ./link { Link, Speed, max_speed }

pub data Receiver {
  speed: Speed = max_speed,  // as stated, so it may be above the link's
  handed: Size = 0,          // what it had yet to take, just after its last turn
  handed_at: Size = 0,       // the link's `elapsed` then
}

pub fn Receiver.is_slow(self, link: Link) -> Bool { @speed < link.speed }

pub fn Receiver.speed_on(self, link: Link) -> Speed { min(@speed, link.speed) }

// What it has been handed, and has yet to take at its stated speed. The link's own backlog covers
// that for a phone that isn't slow.
pub fn Receiver.backlog(self, link: Link) -> Size {
  taken = i128(link.elapsed - @handed_at) * @speed
  if not @is_slow(link) or taken >= @handed { 0 } else { Size(@handed - taken) }
}

// What it could have taken since its backlog ran out.
pub fn Receiver.missed(self, link: Link) -> i128 {
  max(i128(link.elapsed - @handed_at) * @speed - @handed, 0)
}

// It can't have taken these bytes before the link has carried them.
pub fn Receiver.after_turn(self, bytes: Size, link: Link) -> Receiver {
  if not @is_slow(link) { return self }
  behind_link = Size(i128(link.backlog + bytes) * @speed / link.speed)
  Receiver { ..self, handed: max(@backlog(link) + bytes, behind_link), handed_at: link.elapsed }
}

// At a lower speed, its backlog still ends when it would have.
pub fn Receiver.at_speed(self, speed: Speed, link: Link) -> Receiver {
  handed = Size(i128(@backlog(link)) * min(speed, @speed) / @speed)
  Receiver { speed, handed, handed_at: link.elapsed }
}

// How much longer it takes over some bytes than the link does. Like all of the plan's times, that's
// given as the bytes that the link could carry meanwhile.
pub spec fn Receiver.extra_time(self, link: Link, bytes: Int) -> Int {
  if @is_slow(link) { (bytes * link.speed + @speed - 1) / @speed - bytes } else { 0 }
}

// How long it's still taking `own` bytes after the link could have carried them. It may have its
// backlog to take first, or else bytes of the link's backlog that are `outstanding` for it.
pub spec fn Receiver.delay(self, link: Link, own: Int, outstanding: Int) -> Int {
  in_hand = @backlog(link)
  max(
    @extra_time(link, own + outstanding),
    @extra_time(link, own + in_hand) + in_hand - link.backlog,
  )
}

pub fn Receiver.find_delay(self, link: Link, own: i128, outstanding: Size) -> i128 {
  claim result == @delay(link, own, outstanding)

  if not @is_slow(link) { return 0 }
  in_hand = @backlog(link)
  after_link = @time_for(link, own + outstanding) - outstanding
  after_itself = @time_for(link, own + in_hand) - link.backlog
  max(after_link, after_itself) - own
}

fn Receiver.time_for(self, link: Link, bytes: i128) -> i128 {
  (bytes * link.speed + @speed - 1) / @speed
}

test "a slow phone's backlog drains at its own speed, and stays as it is if the clock goes back" {
  link = Link { speed: 10, now: 1_000 }
  receiver = Receiver { speed: 2, handed: 500 }
  expect [1_020, 2_000, 0].map(now => receiver.backlog(link.at(now))) == [460, 0, 500]
  expect receiver.backlog(link.at(0).at(20)) == 460
}
