import ../model { Seconds }
import ../outbox { Outbox }

test "wishes and offers go by the phone's speed, which covers all of its downloads" {
  var kiosk = Kiosk.new(10_000, 0)
  ann = kiosk.arrive_with_speed(20, 1_000)
  expect kiosk.ask(ann, [film]) == ["OFFER film/15000 15000000"]
  expect kiosk.ask(ann, [small_film, city_guide])
    == ["PROMISED film/15000 15000000 v", "REFUSED guide time"]
}

test "a resume goes by the phone's speed, which ends with the connection" {
  var kiosk = Kiosk.new(10_000, 0)
  ann = kiosk.arrive_with_speed(20, 1_000)
  expect kiosk.ask_for_rest(ann, film, 30_000_000) == ["OFFER film/15000 15000000"]
  expect kiosk.ask_for_rest(ann, film, 45_000_000) == ["PROMISED film/60000 60000000 v"]
  kiosk.dismiss_holder_of("pass 0")
  expect kiosk.ask(kiosk.arrive(20), [film]) == ["PROMISED film/60000 60000000 v"]
}

test "an offer doesn't cost a slow phone its place in the line" {
  var kiosk = Kiosk.new(10_000, 0)
  ann = kiosk.arrive_with_speed(20, 1_000)
  kiosk.expect_promised(ann, [city_guide])
  kiosk.expect_promised(kiosk.arrive(20), [film])
  expect kiosk.ask(ann, [wish("map", [9_000, 1])]) == ["OFFER map/1 1000"]
  kiosk.expect_promised(kiosk.arrive(10), [wish("epic", [100_000])])
}

test "two large downloads go to keep two or three slow ones, but not to keep one" {
  var kiosk = Kiosk.new(10_000, 0)
  fast = List.filled_by(2, _ => kiosk.arrive(100))
  slow = List.filled_by(each(1..=3), _ => kiosk.arrive_with_speed(3_600, 100))
  for id in fast { kiosk.expect_promised(id, [wish("epic", [400_000])]) }
  for id in slow { kiosk.expect_promised(id, [city_guide]) }
  kiosk.fill_link()

  kiosk.move([(slow[0], 120)])
  expect kiosk.withdrawals(fast + slow)
    == if slow.size == 1 {
      ["WITHDRAWN guide/10000 moved"]
    } else {
      List<Text>.filled(2, "WITHDRAWN epic/400000 moved")
    }
}

test "a lower speed withdraws the largest, and the newest of equals, until the rest are in time" {
  var kiosk = Kiosk.new(10_000, 0)
  ann = kiosk.arrive(10)
  kiosk.expect_promised(ann, [wish("a", [20]), wish("b", [30]), wish("c", [20]), wish("d", [10])])
  (speed, count) = each((8, 0), (7, 1), (5, 1), (4, 2), (1, 3))
  gone = ["b/30", "c/20", "a/20"][..count].map(edition => "WITHDRAWN {edition} behind")
  expect kiosk.state_speed(ann, speed) == ["SPEED {speed}"] + gone
}

test "a lower speed costs a phone its film, and its guide and the next download finish in time" {
  var kiosk = Kiosk.new(10_000, 0)
  (ann, bo) = (kiosk.arrive_with_speed(30, 5_000), kiosk.arrive(32))
  kiosk.expect_promised(ann, [film, city_guide])
  kiosk.fill_link()
  kiosk.expect_promised(bo, [wish("epic", [200_000])])
  expect kiosk.state_speed(ann, 1_000) == ["SPEED 1000", "WITHDRAWN film/60000 behind"]
  expect kiosk.run_until(32, [ann, bo]) == ["10000 DONE guide/10000", "20900 DONE epic/200000"]
}

test "a lower speed has to allow for the passenger's own outstanding bytes, and nobody else's" {
  var kiosk = Kiosk.new(10_000, 0)
  kiosk.expect_promised(kiosk.arrive(3_600), [film])
  _ = kiosk.run_until(5, [])
  ann = kiosk.arrive(15)
  kiosk.expect_promised(ann, [city_guide])
  kiosk.fill_link()
  expect kiosk.state_speed(ann, 1_000) == ["SPEED 1000"]
  expect kiosk.state_speed(ann, 999) == ["SPEED 999", "WITHDRAWN guide/10000 behind"]
}

test "once a lower speed has cost the last download, the rest are judged at their own place" {
  var kiosk = Kiosk.new(10_000, 0)
  ann = kiosk.arrive(12)
  kiosk.expect_promised(ann, [city_guide])
  kiosk.expect_promised(kiosk.arrive(12), [film])
  kiosk.expect_promised(ann, [small_film])
  expect kiosk.state_speed(ann, 1_000) == ["SPEED 1000", "WITHDRAWN film/15000 behind"]
}

// Bo has no time to spare once he has slowed down, so Ann's first can't go back ahead of him.
test "neither a higher speed nor a cancellation takes back a place in the line" {
  var kiosk = Kiosk.new(10_000, 0)
  (ann, bo) = (kiosk.arrive_with_speed(10, 5_000), kiosk.arrive(10))
  for id in [ann, bo] { kiosk.expect_promised(id, [city_guide]) }
  kiosk.expect_promised(ann, [small_film])
  expect kiosk.state_speed(bo, 1_000) == ["SPEED 1000"]

  if each(false, true) { kiosk.cancel(ann, small_film.editions[0].id) }
  expect kiosk.state_speed(ann, 50_000).last() == "SPEED 10000"
  expect kiosk.plan.queue[0].passenger == bo
}

test "a slow phone is sent its speed and 250 ms, for all its downloads, however often it's stated" {
  var kiosk = Kiosk.new(10_000, 0)
  ann = kiosk.arrive_with_speed(25, 1_000)
  kiosk.expect_promised(ann, [city_guide, small_film])
  for second in 0..5 {
    _ = kiosk.run_until(second, [ann])
    _ = kiosk.state_speed(ann, 1_000)
  }

  expect kiosk.run_until(25, [ann]) == ["9750 DONE guide/10000", "24750 DONE film/15000"]
}

test "a slow phone's pieces aren't made tiny, and a newcomer doesn't wait for its next turn" {
  var kiosk = Kiosk.new(10_000, 0), sizes = List<Int>()
  ann = kiosk.arrive_with_speed(3_600, 10)
  kiosk.expect_promised(ann, [city_guide])
  for now in 0..=100 {
    kiosk.advance(now)
    bo = kiosk.arrive_with_speed(7_200, 1)
    kiosk.expect_promised(bo, [wish("map", [1])])
    kiosk.fill_link()
    expect has_output(kiosk, bo)
    if deliver(edit kiosk, ann).piece is some(piece) { sizes.push(piece.size) }
  }

  expect sizes == [2_500, 500, 500]
}

// ## An earlier flight after a lower speed

// Returns each reader's lines, with the times that they came.
fn Kiosk.run_readers(edit self, edit readers: List<Reader>, end: Int) -> List<List<(Int, Text)>> {
  var heard = List.filled(readers.size, List<(Int, Text)>())
  for now in @plan.link.now + 50..=end * 1_000 by 50 {
    @fill_link()
    @advance(now)
    @check_progress()
    for who in 0..readers.size {
      for output in readers[who].read(edit self) {
        heard[who].extend(lines_of(output.notices).map(line => (now, line)))
      }
    }
  }

  heard
}

// After a second at the link's speed, a phone with ten minutes to go states and keeps to a lower
// one.
fn Kiosk.slow_down_midway(edit self, wishes: [Wish], speed: Speed) -> List<Reader> {
  var readers: List<Reader> = [Reader { id: @arrive(600), speed: 10_000 }]
  @expect_promised(readers[0].id, wishes)
  _ = @run_readers(edit readers, 1)
  @fill_link()
  @set_speed(readers[0].id, speed)
  readers[0].speed = speed
  readers[0].credit = 0
  _ = @run_readers(edit readers, 2)
  readers
}

// The times to leave are in seconds. Returns what's withdrawn, which has to be at the change.
fn Kiosk.hurry_first(edit self, edit readers: List<Reader>, times: [Int]) -> List<Text> {
  _ = @run_readers(edit readers, 3)
  @move([(readers[0].id, times[0])])
  var outbox = Outbox()
  outbox.add(@lounge.passengers.at(readers[0].id).notices)
  expect outbox.take_out(0).starts_with("BOARDING")
  notices = readers.flat_map(reader => @lounge.passengers.at(reader.id).notices)
  lost = lines_of(notices).filter(line => line.starts_with("WITHDRAWN"))

  // Her phone has time for all that she keeps. A promise has no margin, so it takes half a second
  // more to be sure of finishing.
  unwritten = @lounge.passengers.at(readers[0].id).downloads.sum(each => each.unwritten())
  spare_ms =
    (times[0] - 3) * 1_000 - (unwritten + (readers[0].piece?.size else 0)) / readers[0].speed
  expect spare_ms >= 0 or unwritten == 0
  if spare_ms < 500 { return lost }

  for who, heard in @run_readers(edit readers, (times.max() else 0) + 1) {
    expect @lounge.passengers.at(readers[who].id).downloads.is_empty()
    for (at, line) in heard {
      expect not line.ends_with("behind") and at <= max(times[who] * 1_000, 3_000) + 100
    }
  }

  lost
}

test "after a lower speed, an earlier flight withdraws the one download that can't finish" {
  var kiosk = Kiosk.new(10_000, 0), times: List<Int> = [35]
  var readers =
    kiosk.slow_down_midway([wish("guide", [each(11_500, 12_000)]), wish("map", [3_000])], 100)
  if each(true, false) {
    times.push(30)
    readers.push(Reader { id: kiosk.arrive(30), speed: 10_000 })
    kiosk.expect_promised(readers[1].id, [wish("film", [180_000])])
  }

  expect kiosk.hurry_first(edit readers, times) == ["WITHDRAWN map/3000 moved"]
}

// The guide is the larger, but it has had its last turn, and the map would have to wait for the
// film.
test "of two downloads that a slowed phone has no time for together, the one that waits goes" {
  var kiosk = Kiosk.new(10_000, 0)
  var readers = kiosk.slow_down_midway([wish("guide", [12_450]), wish("map", [1_500])], 100)
  readers.push(Reader { id: kiosk.arrive(20), speed: 10_000 })
  kiosk.expect_promised(readers[1].id, [wish("film", [170_000])])
  expect kiosk.hurry_first(edit readers, [30, 20]) == ["WITHDRAWN map/1500 moved"]
}

test "a slowed phone isn't taken to have stalled over bytes that had their turn before" {
  var kiosk = Kiosk.new(10_000, 0)
  var readers = kiosk.slow_down_midway([wish("guide", [10_100]), wish("map", [450])], 70)
  for (leave_at, size) in [(13, 69_500), (11, 39_500)] {
    readers.push(Reader { id: kiosk.arrive(leave_at), speed: 10_000 })
    kiosk.expect_promised(readers[readers.size - 1].id, [wish("film", [size])])
  }

  expect kiosk.hurry_first(edit readers, [10, 13, 11]).is_empty()
}

type OneToThirty = Int where 1 <= it <= 30
type Extras = List<OneToThirty> where it.size <= 4
type Rivals = List<(OneToThirty, Seconds)> where it.size <= 3

// The most downloads that README.md's sums have time for, with half a second to spare. It tries
// every choice of them, and counts all that the phones have yet to read.
fn Kiosk.most_in_time(self, readers: [Reader], times: [Int]) -> Int {
  line = List
    .filled_by(readers.size, who => who)
    .sorted_by(who => (times[who], -who))
    .flat_map(
      who => @lounge.passengers.at(readers[who].id).downloads.map(each => (who, each.unwritten()))
    )

  var most = 0
  for choice in 0..1 << line.size {
    var count = 0, bytes = List.filled(readers.size, 0), is_in_time = true
    for at, (who, unwritten) in line {
      if (choice >> at) % 2 == 0 { continue }
      count += 1
      bytes[who] += unwritten
      own = bytes[who] + (readers[who].piece?.size else 0)
      ms = (bytes.sum() - bytes[who]) / 10_000 + own / readers[who].speed
      if unwritten > 0 and @plan.link.now + ms + 500 > times[who] * 1_000 { is_in_time = false }
    }

    if is_in_time { most = max(most, count) }
  }

  most
}

test "whatever a phone had in hand when it slowed, the fewest go, and the rest are done in time" (
  first: OneToThirty,
  extras: Extras,
  speed: OneToThirty,
  rivals: Rivals,
  leave_at: OneToThirty,
) {
  var kiosk = Kiosk.new(10_000, 0), times: List<Int> = [3 + leave_at]
  sizes = [10_000 + first * 100] + extras.map(extra => extra * 50)
  var readers = kiosk.slow_down_midway(
    List.filled_by(sizes.size, at => wish("t{at}", [sizes[at]])),
    50 + speed * 10,
  )
  for (seconds, spare) in rivals {
    times.push(4 + seconds / 2 + spare + times.size)
    readers.push(Reader {
      id: kiosk.join("pass", "AF{times.size}", leaving_at(times[times.size - 1])),
      speed: 10_000,
    })

    kiosk.request(readers[readers.size - 1].id, [wish("film", [seconds * 5_000 - 500])])
  }

  _ = kiosk.run_readers(edit readers, 3)
  count = readers.sum(reader => kiosk.lounge.passengers.at(reader.id).downloads.size)
  most = kiosk.most_in_time(readers, times)
  expect kiosk.hurry_first(edit readers, times).size <= count - most
}
