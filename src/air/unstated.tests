// Slow phones that state no speed, on the link of air.tests, which carries 10,000 kB a second.
import ../air { Air, Buffer, Percent, Tenths, uneven_air }

test "a slow phone that can't finish is told before the last piece" {
  var air = Air {}
  ann = air.ask(18, 3_000)
  air.devices[ann].pace = 2_000
  air.run(10_000)
  expect air.devices[ann].heard == "withdrawn behind"
  expect air.devices[ann].received < 18_000_000
}

test "a slow phone with time to spare finishes at its own pace" {
  var air = Air {}
  ann = air.ask(18, 60_000)
  air.devices[ann].pace = 2_000
  air.run(10_000)
  expect air.devices[ann].heard == "done"
  expect 8_900 <= air.devices[ann].heard_at <= 9_100
}

// ## Beside a fast phone

test "a fast phone gets the link's time that a slow one can't use" {
  var air = Air { buffer: each(200_000, 4_000_000) }
  (ann, bo) = (air.ask(40, 60_000), air.ask(120, 3_600_000))
  air.devices[ann].pace = 2_000
  air.expect_done_by(bo, 22_000)
  air.expect_done_by(ann, 22_000)
}

test "a phone that's too slow is withdrawn, and the fast one after it finishes in time" {
  var air = Air { buffer: each(200_000, 4_000_000) }
  (ann, bo) = (air.ask(100, 15_000), air.ask(100, 22_000))
  air.devices[ann].pace = 2_000
  air.expect_done_by(bo, 22_000)
  expect air.devices[ann].heard == "withdrawn behind"
}

test "a slow phone with time to spare and a fast one with little both finish" {
  var air = Air { buffer: each(200_000, 4_000_000) }
  pace = each(2..=5)
  ann = air.ask(20 * pace, 25_000)
  bo = air.ask(300 - 20 * pace, 31_500)
  air.devices[ann].pace = pace * 1_000
  air.expect_done_by(ann, 25_000)
  air.expect_done_by(bo, 31_500)
}

test "however slow a phone is, it and the fast one after it both finish if there's time" (
  percent: Percent,
  spare: Tenths,
  buffer: Buffer,
  seed: u8,
) {
  expect_both_done(uneven_air(buffer, seed), percent, spare)
}

test "trying a phone that's a little slow doesn't use up the next passenger's time" {
  expect_both_done(uneven_air(2, 0), 83, 2)
  expect_both_done(uneven_air(5, 220), 78, 16)
}

fn expect_both_done(take air: Air, percent: Percent, spare: Tenths) {
  (ann, bo) = (air.ask(percent * 2, 45_000), air.ask(500 - percent * 2, 51_500 + spare * 100))
  _ = air.ask(500, 3_600_000)
  air.devices[ann].pace = percent * 100

  // Little of the link is left idle, and none once she's plainly the slower.
  air.run(3_000)
  before = air.devices.sum(device => device.received)
  air.run(10_000)
  used_percent = (air.devices.sum(device => device.received) - before) / 1_000_000
  expect used_percent >= if percent <= 25 { 99 } else { 80 }

  air.expect_done_by(ann, 45_000)
  air.expect_done_by(bo, air.devices[bo].leave_by)
}
