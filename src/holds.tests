// Phones that pause while someone ahead of them has little to spare, on the link of air.tests,
// which carries 10,000 kB a second.
import ./air { Air, file }

test "a phone that pauses behind a slow one with little to spare carries on when it wakes" {
  var air = Air { buffer: each(200_000, 4_000_000) }
  (ann, bo) = (air.ask(30, 30_500, stated: 1_000), air.ask(100, 35_000))
  ms = each(1_000, 3_000)
  air.pause(bo, 2_000, ms)
  air.expect_done_by(bo, 13_500 + ms)
  air.expect_done_by(ann, 30_500)
}

test "four phones that wake together have the link's time that a slow one leaves" {
  var air = Air { buffer: each(200_000, 4_000_000) }
  ann = air.ask(30, 32_000, stated: 1_000)
  for _ in 0..4 { _ = air.ask(100, 3_600_000) }
  air.run(2_000)
  for edit device in air.devices[1..] { device.is_awake = false }
  air.run(6_000)
  air.wake_all()
  air.run(7_000)

  before = air.devices[1..].sum(device => device.received)
  air.run(10_000)
  expect air.devices[1..].sum(device => device.received) - before >= 70_000_000
  air.expect_done_by(ann, 32_000)
  expect air.devices.all(device => device.heard != "withdrawn behind")
}

// She has read a map without acknowledging it, and then stated the lowest speed.
fn add_stranger(edit air: Air, leave_by: Int) -> Size {
  eve = air.ask(2, 3_600_000)
  air.devices[eve].ack_delay_ms = 3_600_000
  air.run(250)
  air.kiosk.set_speed(air.devices[eve].id, 1)
  air.rebook(eve, leave_by)
  eve
}

// The stranger acknowledges just enough to keep to her speed.
fn run_with_stranger(edit air: Air, eve: Size, until: Int) {
  while air.now < until {
    air.run(50)
    air.kiosk.acknowledge(air.devices[eve].id, file, air.now * 11 / 10)
  }
}

test "a stranger who should have left doesn't keep a phone waiting after its pause" {
  var air = Air { buffer: each(200_000, 4_000_000) }
  eve = add_stranger(edit air, -60_000)
  run_with_stranger(edit air, eve, 1_000)
  bo = air.ask(100, 30_000)
  run_with_stranger(edit air, eve, 5_000)
  air.devices[bo].is_awake = false
  run_with_stranger(edit air, eve, 6_500)
  air.wake_all()
  run_with_stranger(edit air, eve, 14_500)
  expect air.devices[bo].heard == "done"
}
