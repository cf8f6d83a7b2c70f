// Delays and later flights, on the link of air.tests, which carries 10,000 kB a second.
import ../air { Air, Buffer, Percent, Stall, uneven_air }

const ann = 0
const bo = 1

// Ann's phone is slow, and she would be late if she had to wait for Bo's film.
fn guide_and_film(take air: Air = Air {}) -> Air {
  _ = air.ask(15, 20_000, stated: 1_000)
  _ = air.ask(180, 21_000)
  air.run(500)
  air
}

test "a slow phone's short delay costs neither it nor the next passenger a download" {
  var air = guide_and_film()
  air.move(ann, 22_000)
  air.expect_done_by(ann, 16_000)
  expect air.now >= 14_000
  air.expect_done_by(bo, 21_000)
}

fn expect_all_done(edit air: Air) {
  while air.devices.any(device => device.heard == "promised") { air.run(100) }
  expect air.devices.all(device => device.is_done_in_time() or device.heard == "refused time")
}

test "a kept place lasts through further delays, and through earlier flights that it can bear" {
  var air = guide_and_film()
  for leave_by in [22_000, 26_000, 22_000] { air.move(ann, leave_by) }
  cy = air.ask(5, 3_600_000)
  expect air.devices[cy].heard == "promised"
  air.move(cy, air.devices[cy].leave_by - 600_000)
  expect_all_done(edit air)
}

test "however much later a slow phone's new flight is, it and the next passenger finish in time" {
  var air = guide_and_film(Air { buffer: each(200_000, 4_000_000) })
  air.rebook(ann, each(20_001, 22_000, 32_000, 33_000, 33_250, 33_500, 80_000))
  expect_all_done(edit air)
}

test "a long delay frees room for others" {
  var air = guide_and_film()
  air.move(ann, 80_000)
  cy = air.ask(20, 20_500)
  expect air.devices[cy].heard == "promised"
  expect_all_done(edit air)
}

test "a wish has to wait for the bytes at a kept place" {
  var air = guide_and_film()
  air.move(ann, 22_000)
  (cy, di) = (air.ask(20, 20_500), air.ask(5, 20_500))
  expect air.devices[cy].heard == "refused time" and air.devices[di].heard == "promised"
  expect_all_done(edit air)
}

test "a phone that pauses at a kept place has until its new time to leave" {
  var air = guide_and_film(Air { buffer: each(200_000, 4_000_000) })
  air.move(ann, 30_000)
  air.pause(ann, each(2_000, 2_500), 7_000)
  air.expect_done_by(bo, 21_000)
  air.expect_done_by(ann, 25_000)
}

// Ann now leaves just after Bo, but has to go first. He has `spare_ms`, and a film comes after him.
fn with_place_kept(take air: Air, percent: Percent, spare_ms: Int) -> Air {
  air.megabyte = 100_000
  _ = air.ask(percent * 20, 20_000, stated: percent * 100)
  _ = air.ask(2_000, 20_000 + percent * 200 + spare_ms)
  _ = air.ask(50_000, 360_000_000)
  air.move(ann, air.devices[bo].leave_by + 100)
  air
}

test "a phone that stalls at a kept place gives way to the next in line, who leaves earlier" {
  var air = with_place_kept(Air { buffer: each(200_000, 4_000_000) }, 50, each(0, 200))
  air.pause(ann, 2_000, each(1_500, 3_000))
  air.expect_done_by(bo, air.devices[bo].leave_by)
}

test "a phone that pauses at a kept place costs the next in line a second at most" (
  percent: Percent,
  stall: Stall,
  buffer: Buffer,
  seed: u8,
) {
  var air = with_place_kept(uneven_air(buffer, seed), percent, 1_510)
  air.pause_each([stall])
  air.run_until(12_100)
  air.expect_done_by(bo, air.devices[bo].leave_by)
}
