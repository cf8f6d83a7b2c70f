// Phones that state their speeds, on the link of air.tests, which carries 10,000 kB a second.
import ../air { Air, Buffer, Megabytes, Pause, Pauses, Percent, Stall, Stalls, Tenths, uneven_air }

test "a phone is sent its stated speed, even if it could read faster" {
  var air = Air {}
  ann = air.ask(15, 20_000, stated: 1_000)
  air.devices[ann].pace = each(1_000, 10_000)
  air.expect_done_by(ann, 15_000)
  expect air.now >= 14_750
}

test "a wish can't go before a slow phone that can't wait, but can have the rest of the link" {
  var air = Air {}
  ann = air.ask(15, 20_000, stated: 1_000)
  air.run(10)
  (bo, cy) = (air.ask(60, 10_000), air.ask(180, 21_000))
  expect air.devices[bo].heard == "refused time"
  air.expect_done_by(ann, 15_100)
  air.expect_done_by(cy, 19_600)
}

test "two hundred slow phones download at once" {
  var air = Air { megabyte: 1_000, max_burst: 1 }
  for _ in 0..200 { _ = air.ask(500, 30_000, stated: 50) }
  air.run(10_500)
  expect air.devices.all(device => device.heard == "done")
}

test "a slow phone that pauses beside a film carries on" {
  var air = Air { buffer: each(200_000, 4_000_000) }
  (ann, bo) = (air.ask(15, 20_000, stated: 1_000), air.ask(500, 3_600_000))
  air.pause(ann, 2_000, 2_000)
  air.expect_done_by(ann, 19_000)
  expect air.devices[bo].heard == "promised"
}

test "a slow phone that stops acknowledging gets a second more, and goes when its time runs out" {
  var air = Air { max_burst: 1 }
  (ann, bo) = (air.ask(15, 20_000, stated: 1_000), air.ask(500, 3_600_000))
  while air.devices[ann].received < 2_000_000 { air.run(10) }
  air.devices[ann].ack_delay_ms = 3_600_000
  air.run(18_000)
  expect air.devices[ann].received == 3_000_000
  expect air.devices[ann].heard == "withdrawn behind"
  expect 7_700 <= air.devices[ann].heard_at <= 8_100
  expect air.devices[bo].heard == "promised"
}

// ## Keeping up

// How much of the link's time is used, over that long.
fn used_percent(edit air: Air, ms: Int) -> Int {
  before = air.devices.sum(device => device.received)
  air.run(ms)
  (air.devices.sum(device => device.received) - before) / (ms * 100)
}

test "after a pause, a phone that keeps to its speed isn't tried, or withdrawn for another's sake" (
  percent: Percent,
  pause: Tenths,
  buffer: Buffer,
  seed: u8,
) {
  expect_pause_forgiven(uneven_air(buffer, seed), percent, pause)
}

test "an old pause isn't held against a phone when the next download crowds its last pieces" {
  expect_pause_forgiven(uneven_air(2, 252), 90, 47)
}

test "a phone that's only just behind after a pause isn't tried later on" {
  expect_pause_forgiven(uneven_air(4, 0), 39, 7)
}

fn expect_pause_forgiven(take air: Air, percent: Percent, pause: Tenths) {
  ann = air.ask(percent * 3, 40_000, stated: percent * 100)
  _ = air.ask(500, 3_600_000)
  air.pause(ann, 2_000, pause * 100)
  air.run_until(6_000 + pause * 100)
  expect used_percent(edit air, 10_000) >= 98

  _ = air.ask(300, max(air.least_ms_for(300), 40_000 - air.now))
  air.expect_done_by(ann, 32_000 + pause * 100)
}

test "a phone that has just lowered its speed isn't withdrawn for what it was already sent" {
  var air = Air { max_burst: 1 }
  ann = air.ask(4, 60_000)
  air.run(50)
  speed = each(70, 500, 2_000)
  air.kiosk.set_speed(air.devices[ann].id, speed)
  air.devices[ann].pace = speed
  air.run(each(0, 1_000))
  _ = air.ask(600, air.least_ms_for(600))
  air.expect_done_by(ann, 60_000)
}

test "a film doesn't go on crowding a phone of just over half the link's speed after a pause" {
  var air = uneven_air(each(2, 40), 3)
  percent = each(55, 58, 65)
  ann = air.ask(percent * 10, 1_800_000, stated: percent * 100)
  for _ in 0..2 { _ = air.ask(5_000, 3_600_000) }
  air.pause(ann, 2_000, 1_000)
  air.expect_done_by(ann, 102_000)
}

// Each wants a film.
type Neighbors = List<Percent?> where it.size <= 5

test "each pause delays a phone that can take its speed by no more than its length and two seconds" (
  percent: Percent,
  pauses: Pauses,
  neighbors: Neighbors,
  buffer: Buffer,
  seed: u8,
) {
  var air = uneven_air(buffer, seed)
  ann = air.ask(percent * 5, 1_800_000, stated: percent * 100)
  for each in neighbors {
    _ = air.ask(500, 360_000_000, stated: each.map(share => share * 100))
  }

  // Even with no pause, the neighbors compete with her last 250 ms.
  var unpaused = copy air
  unpaused.expect_done_by(ann, 51_000)
  var due = unpaused.now
  for Pause { after, lasts } in pauses {
    air.pause(ann, air.now + after * 100, lasts * 100)
    air.run((after + lasts) * 100)
    due += lasts * 100 + 2_000
  }

  air.expect_done_by(ann, due)
  expect air.devices.all(device => device.heard != "withdrawn behind")
}

data Visitor { percent: Percent?, seconds: Tenths, comes_after: Tenths }
type Visitors = List<Visitor> where it.size <= 6

test "phones that keep to their speeds all finish, with no more to spare than README.md asks" (
  visitors: Visitors,
  has_film: Bool,
  buffer: Buffer,
  seed: u8,
) {
  var air = Air { ..uneven_air(buffer, seed), megabyte: 10_000 }
  if has_film { _ = air.ask(100_000, 3_600_000) }
  first = air.devices.size
  for visitor in visitors {
    air.run(visitor.comes_after * 100)
    (percent, stated) = (visitor.percent else 100, visitor.percent.map(share => share * 100))
    size = (visitor.seconds + 1) * percent
    _ = air.ask(size, air.least_ms_for(size + 750, stated), stated: stated)
  }

  for who in first..air.devices.size { air.expect_done_by(who, air.devices[who].leave_by) }
}

test "a film that wakes costs a second at most, even if it hardly slows the phone" {
  var air = Air { ..uneven_air(2, 0), megabyte: 100_000 }
  _ = air.ask(5_000, 3_600_000, is_awake: false)
  _ = air.ask(5_000, 3_600_000)
  air.run(each(600, 2_000))
  (percent, seconds) = each((84, 4), (55, 30), (60, 10))
  eve = air.ask(percent * seconds, seconds * 1_000 + 1_500, stated: percent * 100)
  air.wake_all()
  air.expect_done_by(eve, air.devices[eve].leave_by)
}

test "a crowd of slow phones competes with an earlier download's end for a second at most" {
  var air = uneven_air(each(2, 40), 0)
  eve = air.ask(30, 7_000, stated: each(10_000, 5_000))
  count = each(4, 20, 200)
  for _ in 0..count { _ = air.ask(100, 7_200_000, stated: 10_000 / count) }
  air.expect_done_by(eve, 30_000_000 / air.devices[eve].pace + 1_000)
}

test "a stalled phone can't hold on to the link by stating one speed after another" {
  var air = Air {}
  ann = air.ask(each(5, 100), 60_000, is_awake: false, stated: 9_000)
  bo = air.ask(100, 3_600_000)
  change = each(-1, 0, 1)
  for step in 0..110 {
    air.kiosk.set_speed(air.devices[ann].id, 9_000 + step * change)
    air.run(100)
  }

  expect air.devices[bo].heard == "done"
}

// What another phone states, and what it really reads.
type Claims = [(Percent?, Percent?); 8]

test "phones that leave later cost a second at most for each stall or false speed" (
  stalls: Stalls,
  claims: Claims,
  percent: Percent?,
  seconds: Megabytes,
  asks_at: Tenths,
  buffer: Buffer,
  seed: u8,
) {
  expect_little_cost(uneven_air(buffer, seed), stalls, claims, percent, seconds, asks_at)
}

test "a phone keeps to its speed while three others' pieces come in bursts" {
  stalls = List.filled(2, Stall { begins: 4, lasts: 4 })
  expect_little_cost(uneven_air(29, 0), stalls, [(58, 4), (42, 4)], 58, 36, 3)
}

test "a phone that's crowded as it begins to drain doesn't have to begin again and again" {
  expect_little_cost(uneven_air(25, 28), [Stall { begins: 2, lasts: 13 }], [(none, none)], 98, 5, 7)
}

fn expect_little_cost(
  take air: Air,
  stalls: [Stall],
  claims: [(Percent?, Percent?)],
  percent: Percent?,
  seconds: Int,
  asks_at: Tenths,
) {
  air.megabyte = 100_000
  for who, (stated, real) in claims[..stalls.size] {
    _ = air.ask(5_000, 360_000_000, stated: stated.map(share => share * 100))
    air.devices[who].pace = (real else 100) * 100
  }

  _ = air.ask(5_000, 360_000_000)
  air.pause_each(stalls)
  air.run_until(asks_at * 100)

  // A phone that falls behind, and later stalls, can cost a second each time.
  slower = claims[..stalls.size].count(((stated, real)) => (real else 100) < (stated else 100))
  ms = seconds * 1_000 + 510 + (stalls.size + slower) * 1_000
  eve = air.ask(seconds * (percent else 100), ms, stated: percent.map(share => share * 100))
  air.run_until(air.now + ms)
  expect air.devices[eve].is_done_in_time()
  expect air.devices[..eve].all(device => device.heard != "withdrawn behind")
}

test "phones that go first cost a second at most for each stall or false speed" (
  stalls: Stalls,
  claims: Claims,
  percent: Percent?,
  seconds: Megabytes,
  buffer: Buffer,
  seed: u8,
) {
  expect_a_second_a_fault(uneven_air(buffer, seed), stalls, claims[..stalls.size], percent, seconds)
}

test "phones that are a little slower than they said don't use up the next passenger's time" {
  claims: List<(Percent?, Percent?)> =
    each([(46, 42), (85, 78)], [(95, 78), (58, 49)], [(57, 50), (1, 1)])
  stalls = List.filled(2, Stall { begins: 0, lasts: 0 })
  expect_a_second_a_fault(uneven_air(each(4, 20), each(0, 1, 2)), stalls, claims, none, 33)
}

fn expect_a_second_a_fault(
  take air: Air,
  stalls: [Stall],
  claims: [(Percent?, Percent?)],
  percent: Percent?,
  seconds: Int,
) {
  air.megabyte = 100_000
  for who, (stated, real) in claims {
    _ = air.ask(seconds * (stated else 100), 1_000_000, stated: stated.map(share => share * 100))

    // A slow phone that states nothing is tried again and again, which README.md says can cost
    // more.
    if stated is not none { air.devices[who].pace = (real else 100) * 100 }
  }

  eve = air.ask(seconds * (percent else 100), 1_000_000, stated: percent.map(share => share * 100))
  ahead_ms = claims.sum(((stated, _)) => seconds * (stated else 100) * 10)
  faults = stalls.count(stall => stall.lasts > 0)
    + claims.count(((stated, real)) => stated is some(share) and (real else 100) < share)
  air.move_all(ahead_ms + seconds * 1_000 + 510 + faults * 1_000)
  _ = air.ask(50_000, 360_000_000)
  air.pause_each(stalls)
  while air.devices[eve].heard == "promised" { air.run_until(air.now + 100) }
  expect air.devices[eve].is_done_in_time()
}
