import ../model { Crowd, Kilobytes, Seconds, ShortWalk }

// If Ann moved alone, Cy's film would go to save hers, and then hers would go to save Bo's guide.
test "a change that moves several passengers withdraws the fewest for all of them together" {
  var kiosk = Kiosk.new(1, 0)
  ids = [kiosk.arrive(100), kiosk.arrive(101), kiosk.arrive(7)]
  (ann, bo) = each((ids[0], ids[1]), (ids[1], ids[0]))
  _ = kiosk.ask(ann, [wish("ann", [4])])
  _ = kiosk.ask(bo, [wish("bo", [1])])
  _ = kiosk.ask(ids[2], [wish("cy", [5])])

  kiosk.move([(ann, 4), (bo, 4)])
  expect kiosk.withdrawals(ids) == ["WITHDRAWN ann/4 moved"]
}

test "two passengers whose flights trade times both keep their promises" {
  var kiosk = Kiosk.new(1, 0)
  (first, second) = each((5, 10), (10, 5))
  ann = kiosk.arrive(first)
  bo = kiosk.arrive(second)
  _ = kiosk.ask(ann, [wish("a", [5])])
  _ = kiosk.ask(bo, [wish("b", [5])])

  kiosk.move([(ann, second), (bo, first)])
  expect kiosk.withdrawals([ann, bo]).is_empty()
}

test "after a delay, the promises that were already made can wait for a new request" {
  var kiosk = Kiosk.new(1, 0)
  ann = kiosk.arrive(5)
  bo = kiosk.arrive(6)
  _ = kiosk.ask(ann, [wish("a", [5])])
  expect kiosk.ask(bo, [wish("b", [6])]) == ["REFUSED b time"]

  kiosk.move([(ann, 11)])
  expect kiosk.withdrawals([ann, bo]).is_empty()
  expect kiosk.ask(bo, [wish("b", [6])]) == ["PROMISED b/6 6000 v"]
  expect kiosk.run_until(11, [ann, bo]) == ["5750 DONE b/6", "10750 DONE a/5"]
}

test "a slow device whose flight moves too early is told, though all its bytes have had their turn" {
  var kiosk = Kiosk.new(1, 0)
  ann = kiosk.arrive(100)
  _ = kiosk.ask(ann, [wish("a", [1])])
  _ = kiosk.run_until(5, [])

  kiosk.move([(ann, 4)])
  expect kiosk.withdrawals([ann]) == ["WITHDRAWN a/1 moved"]
}

test "an earlier flight withdraws a download exactly when what's left can't be sent in time" (
  size: Kilobytes,
  takes_pieces_for: ShortWalk,
  leave_at: Seconds,
) {
  var kiosk = Kiosk.new(1, 0), received = 0
  ann = kiosk.arrive(100)
  _ = kiosk.ask(ann, [wish("a", [size])])
  for second in 0..takes_pieces_for {
    _ = kiosk.run_until(second, [])
    while take_output(edit kiosk, ann).piece is some(piece) { received += piece.size }
  }

  _ = kiosk.run_until(5, [])
  kiosk.move([(ann, leave_at)])
  left = size * 1_000 - received
  is_too_late = left > 0 and left > (leave_at - 5) * 1_000
  expect kiosk.withdrawals([ann]).size == if is_too_late { 1 } else { 0 }
}

test "a slow device loses nothing by a delay, or by a change to someone else's flight" {
  var kiosk = Kiosk.new(1, 0)
  ann = kiosk.arrive(7)
  bo = kiosk.arrive(100)
  _ = kiosk.ask(ann, [wish("a", [2])])
  _ = kiosk.run_until(5, [])

  kiosk.move([(ann, each(7, 8)), (bo, 50)])
  expect kiosk.withdrawals([ann]).is_empty()
}

// Ann's last two kilobytes would fit by themselves, but not with the one that she has yet to take.
test "a download that can't be sent in time doesn't cost anyone else theirs" {
  var kiosk = Kiosk.new(1, 0)
  ann = kiosk.arrive(100)
  bo = kiosk.arrive(8)
  _ = kiosk.ask(ann, [wish("a", [3])])
  _ = kiosk.run_until(5, [])
  expect kiosk.ask(bo, [wish("b", [2])]) == ["PROMISED b/2 2000 v"]

  kiosk.move([(ann, 7)])
  expect kiosk.withdrawals([ann, bo]) == ["WITHDRAWN a/3 moved"]
}

test "a new gate is announced, even if the time to leave is the same" {
  var kiosk = Kiosk.new(1, 0)
  ann = kiosk.arrive(10)
  moved = Boarding { ..leaving_at(10), gate: "B2" }
  kiosk.follow_timetable(_ => moved)
  expect take_output(edit kiosk, ann).notices == [:news(:boarding(moved))]
}

// ## Delays

test "a further wish joins the downloads at a kept place, and goes by the new time to leave" {
  var kiosk = Kiosk.new(10_000, 0)
  (ann, bo) = kiosk.promise_guide_and_film()
  _ = kiosk.run_until(each(0, 1), [ann, bo])
  kiosk.move([(ann, 30)])
  _ = kiosk.listen(ann)
  kiosk.expect_promised(ann, [wish("map", [5_000])])
  expect kiosk.run_until(21, [ann, bo])
    == ["14750 DONE guide/15000", "19750 DONE map/5000", "19750 DONE film/180000"]
}

test "a wish doesn't move a kept place behind someone who leaves at just that time" {
  var kiosk = Kiosk.new(10_000, 0)
  (ann, bo) = (kiosk.arrive_with_speed(20, 1_000), kiosk.join("bo", "AF1", leaving_at(20)))
  kiosk.expect_promised(ann, [long_guide])
  kiosk.request(bo, [long_film])
  kiosk.move([(ann, 30)])
  _ = kiosk.listen(ann)
  kiosk.expect_promised(ann, [wish("map", [5_000])])
  expect kiosk.line() == [ann, ann, bo]
}

test "going back for a bad piece, or changing to another edition, doesn't lose a kept place" {
  var kiosk = Kiosk.new(10_000, 0)
  (ann, bo) = kiosk.promise_guide_and_film()
  kiosk.move([(ann, 22)])
  _ = kiosk.run_until(1, [ann, bo])
  expect kiosk.ask_for_rest(ann, long_guide, 500_000) == ["PROMISED guide/15000 15000000 v"]

  kiosk.cancel(ann, long_guide.editions[0].id)
  _ = kiosk.listen(ann)
  kiosk.expect_promised(ann, [city_guide])
  expect kiosk.line() == [ann, bo]
}

test "a passenger who had no download, or whose last is done, wishes by their own time to leave" {
  var kiosk = Kiosk.new(10_000, 0)
  (ann, bo) = kiosk.promise_guide_and_film()
  cy = kiosk.arrive(19)
  kiosk.move([(ann, 30), (cy, 3_600)])
  _ = kiosk.run_until(15, [ann, bo, cy])
  kiosk.expect_promised(ann, [wish("map", [1_000])])
  kiosk.expect_promised(cy, [long_film])
  expect kiosk.line() == [bo, ann, cy]
}

test "a fast phone keeps its place too, if it would be late behind one that has been kept" {
  var kiosk = Kiosk.new(10_000, 0)
  (ann, bo, cy) = (kiosk.arrive_with_speed(20, 1_000), kiosk.arrive(21), kiosk.arrive(1))
  kiosk.expect_promised(ann, [long_guide])
  kiosk.expect_promised(bo, [long_film])
  kiosk.expect_promised(cy, [city_guide])
  kiosk.move([(ann, 22)])
  kiosk.move([(cy, 21)])
  expect kiosk.withdrawals([ann, bo, cy]).is_empty()
  expect kiosk.line() == [cy, ann, bo]
}

test "a kept place is given up at any change to the timetable, once everything is in time" {
  var kiosk = Kiosk.new(10_000, 0)
  (ann, bo) = kiosk.promise_guide_and_film()
  kiosk.move([(ann, 30)])
  _ = kiosk.run_until(2, [ann, bo])
  kiosk.move([])
  expect kiosk.line() == [ann, bo]

  _ = kiosk.run_until(4, [ann, bo])
  expect kiosk.line() == [ann, bo]
  kiosk.move([])
  expect kiosk.line() == [bo, ann]
}

test "a phone that stalls at a kept place loses its download if the next in line can't wait" {
  var kiosk = Kiosk.new(10_000, 0)
  (ann, bo) = (kiosk.arrive_with_speed(20, 5_000), kiosk.arrive(21))
  kiosk.expect_promised(ann, [wish("guide", [50_000])])
  kiosk.expect_promised(bo, [wish("film", [160_000])])
  kiosk.move([(ann, 25)])
  _ = kiosk.run_until(3, [bo])
  expect kiosk.withdrawals([ann]) == ["WITHDRAWN guide/50000 behind"]
}

test "a phone that stalls behind a kept place is held back, and not withdrawn, for its sake" {
  var kiosk = Kiosk.new(10_000, 0)
  (ann, bo) = (kiosk.arrive_with_speed(20, 1_000), kiosk.arrive(21))
  kiosk.expect_promised(ann, [long_guide])
  kiosk.expect_promised(bo, [wish("film", [100_000])])
  kiosk.move([(ann, 22)])
  _ = kiosk.listen(ann)
  kiosk.expect_promised(ann, [wish("map", [7_000])])
  _ = kiosk.run_until(3, [ann])
  expect kiosk.lounge.passengers.at(bo).conduct.is_held_back
  expect kiosk.withdrawals([ann, bo]).is_empty()
}

test "a phone that's no longer slow gives up its kept place, and any other speed leaves it" {
  var kiosk = Kiosk.new(10_000, 0)
  (ann, bo) = kiosk.promise_guide_and_film()
  kiosk.move([(ann, 30)])
  speed = each(500, 1_000, 9_999, 10_000)
  expect kiosk.state_speed(ann, speed).last() == "SPEED {speed}"
  expect kiosk.line() == if speed == 10_000 { [bo, ann] } else { [ann, bo] }
  expect kiosk.ask(kiosk.arrive(21), [wish("map", [20_000])])[0].starts_with("PROMISED")
    == (speed == 10_000)
}

test "a phone that's no longer slow keeps its place if it would be late behind another" {
  var kiosk = Kiosk.new(10_000, 0)
  (ann, bo) = kiosk.promise_guide_and_film()
  cy = kiosk.arrive(22)
  kiosk.expect_promised(cy, [city_guide])
  kiosk.move([(ann, 23), (cy, 60)])
  kiosk.leave(bo)
  _ = kiosk.listen(cy)
  kiosk.expect_promised(cy, [wish("epic", [300_000])])
  _ = kiosk.state_speed(ann, 10_000)
  expect kiosk.line() == [ann, cy, cy]
}

test "an earlier flight leaves kept places alone, unless fewer would be withdrawn without them" {
  var kiosk = Kiosk.new(10_000, 0)
  (ann, bo) = kiosk.promise_guide_and_film()
  (cy, di) = (kiosk.arrive(40), kiosk.arrive(100))
  count = each(1, 4)
  kiosk.expect_promised(cy, List.filled_by(4, at => wish("t{at}", [50_000])))
  kiosk.expect_promised(di, List.filled_by(count, at => wish("t{at}", [100_000])))
  kiosk.move([(ann, 22), (cy, 3_600)])

  kiosk.move([(di, 45)])
  expect kiosk.withdrawals([ann, bo, cy, di]) == ["WITHDRAWN film/180000 moved"]
  expect kiosk.line().last() == if count == 1 { di } else { cy }
}

type Delays = List<Delay> where it.size <= 5

test "whatever the speeds, delays withdraw nothing, and every download ends by its new time" (
  crowd: Crowd,
  delays: Delays,
) {
  var kiosk = Kiosk.new(model.fast, 0), times = List<Int>(), ids = List<PassengerId>()
  for who, speed in crowd.speeds {
    times.push(crowd.flights[who] + 3)
    ids.push(kiosk.join("pass {who}", "KL{who}", leaving_at(times[who])))
    kiosk.set_speed(ids[who], speed)
  }

  for delay in [Delay { seconds: [0; 4], wants: crowd.wants }] + delays {
    for who, seconds in delay.seconds { times[who] += seconds }
    kiosk.move(List.filled_by(4, who => (ids[who], times[who])))
    expect kiosk.withdrawals(ids).is_empty()
    for (who, size) in delay.wants { kiosk.take_the_most(ids[who], size * 4) }
    if delay.speeds_up is some(who) { kiosk.set_speed(ids[who], model.fast) }
    if delay.lasts > 0 { kiosk.expect_in_time_for(delay.lasts, ids, times) }
  }

  kiosk.expect_in_time_for(22, ids, times)
}
