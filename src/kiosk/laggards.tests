import ../model { Kilobytes, ShortWalk }

test "a passenger who stalls loses their own promise, and nobody else's" {
  var kiosk = Kiosk.new(1, 0)
  ann = kiosk.arrive(10)
  bo = kiosk.arrive(4)
  _ = kiosk.ask(ann, [wish("a", [6])])
  _ = kiosk.ask(bo, [wish("b", [4])])
  expect kiosk.run_until(10, [ann]) == ["6000 DONE a/6"]
  expect kiosk.listen(bo) == ["WITHDRAWN b/4 behind"]
}

test "a passenger who stalls and has time to spare carries on" {
  var kiosk = Kiosk.new(1, 0)
  ann = kiosk.arrive(11)
  _ = kiosk.ask(ann, [wish("a", [6])])
  _ = kiosk.run_until(5, [])
  expect kiosk.run_until(10, [ann]) == ["9800 DONE a/6"]
}

test "a slow device's download is withdrawn just when what's unwritten can't be sent in time" (
  size: Kilobytes,
  takes_pieces_for: ShortWalk,
  spare_seconds: ShortWalk,
) {
  var kiosk = Kiosk.new(1, 0), written = 0
  leave_at = size + spare_seconds + 4
  ann = kiosk.arrive(leave_at)
  _ = kiosk.ask(ann, [wish("a", [size])])
  for second in 0..takes_pieces_for {
    _ = kiosk.run_until(second, [])
    while take_output(edit kiosk, ann).piece is some(piece) { written += piece.size }
  }

  // Her connection is blocked from here on, so nothing asks for her output.
  left = size * 1_000 - written
  for second in takes_pieces_for..=leave_at + 1 {
    _ = kiosk.run_until(second, [])
    is_told =
      kiosk.lounge.passengers.at(ann).notices.any(notice => notice is :news(:withdrawn(_, :behind)))
    expect is_told == (left > 0 and left > (leave_at - second) * 1_000)
    expect is_told or kiosk.is_busy()
  }
}

// Bo's download fits with the time that his flight has moved to, but not beside Ann's last second.
test "a stalled passenger's unwritten pieces wait for someone who can't spare the time" {
  var kiosk = Kiosk.new(1, 0)
  ann = kiosk.arrive(100)
  bo = kiosk.arrive(50)
  _ = kiosk.ask(ann, [wish("a", [1])])
  _ = kiosk.run_until(5, [])
  _ = kiosk.ask(bo, [wish("b", [3])])
  kiosk.move([(bo, 8)])
  _ = kiosk.listen(bo)
  expect kiosk.run_until(9, [ann, bo]) == ["7750 DONE b/3", "8750 DONE a/1"]
}

test "downloads that were held back go back in line in the order that they had" {
  var kiosk = Kiosk.new(10, 0)
  ann = kiosk.arrive(100)
  bo = kiosk.arrive(50)
  kiosk.expect_promised(ann, [wish("a", [4]), wish("c", [6])])
  _ = kiosk.run_until(5, [])
  kiosk.expect_promised(bo, [wish("b", [25])])
  kiosk.move([(bo, 8)])
  _ = kiosk.run_until(6, [bo])
  expect kiosk.plan.queue[1..].map(promise => promise.ungranted) == [4_000, 6_000]
}

test "a laggard's download goes when the next passenger can't spare the time, and no sooner" {
  var kiosk = Kiosk.new(1, 0)
  spare = each(0, 1)
  ann = kiosk.arrive(10)
  bo = kiosk.arrive(10 + spare)
  _ = kiosk.ask(ann, [wish("a", [4])])
  _ = kiosk.ask(bo, [wish("b", [6])])
  _ = kiosk.run_until(2, [bo])
  expect kiosk.withdrawals([ann]) == if spare == 0 { ["WITHDRAWN a/4 behind"] } else { [] }
}
