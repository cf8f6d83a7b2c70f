// Phones that state their speeds, on the link of air.tests, which carries 10,000 kB a second.
import ./air { Air }

test "a phone is sent its stated speed, even if it could read faster" {
  var air = Air {}
  ann = air.ask(15, 20_000, stated: 1_000)
  air.devices[ann].pace = each(1_000, 10_000)
  air.expect_done_by(ann, 15_000)
  expect air.now >= 14_750
}

test "a wish can't go before a slow phone that can't wait, but can have the rest of the link" {
  var air = Air {}
  ann = air.ask(15, 20_000, stated: 1_000)
  air.run(10)
  (bo, cy) = (air.ask(60, 10_000), air.ask(180, 21_000))
  expect air.devices[bo].heard == "refused time"
  air.expect_done_by(ann, 15_100)
  air.expect_done_by(cy, 19_600)
}

test "two hundred slow phones download at once" {
  var air = Air { megabyte: 1_000, max_burst: 1 }
  for _ in 0..200 { _ = air.ask(500, 30_000, stated: 50) }
  air.run(10_500)
  expect air.devices.all(device => device.heard == "done")
}

test "a slow phone that pauses beside a film carries on" {
  var air = Air { buffer: each(200_000, 4_000_000) }
  (ann, bo) = (air.ask(15, 20_000, stated: 1_000), air.ask(500, 3_600_000))
  air.pause(ann, 2_000, 2_000)
  air.expect_done_by(ann, 19_000)
  expect air.devices[bo].heard == "promised"
}

test "a slow phone that stops acknowledging gets a second more, and goes when its time runs out" {
  var air = Air { max_burst: 1 }
  (ann, bo) = (air.ask(15, 20_000, stated: 1_000), air.ask(500, 3_600_000))
  while air.devices[ann].received < 2_000_000 { air.run(10) }
  air.devices[ann].ack_delay_ms = 3_600_000
  air.run(18_000)
  expect air.devices[ann].received == 3_000_000
  expect air.devices[ann].heard == "withdrawn behind"
  expect 7_700 <= air.devices[ann].heard_at <= 8_100
  expect air.devices[bo].heard == "promised"
}
