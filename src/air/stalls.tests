// What phones that stall cost others, on the link of air.tests, which carries 10,000 kB a second.
import random
import ../air { Air, Buffer, Megabytes, Stall, Stalls, Tenths, step_ms, uneven_air }
import ../kiosk { Kiosk }

// Four phones with an hour to go are each promised a film, and read nothing for nine seconds.
fn with_four_asleep(buffer: Size = 4_000_000) -> Air {
  var air = Air { buffer }
  for _ in 0..4 { _ = air.ask(500, 3_600_000, is_awake: false) }
  air.run(9_000)
  air
}

test "phones that wake together don't cost a later promise its download, or lose their own" {
  var air = with_four_asleep()
  eve = air.ask(50, 15_000)
  air.wake_all()
  air.run(15_000)
  expect air.devices[eve].is_done_in_time()
  expect air.devices[..4].all(device => device.heard == "promised")
}

test "four phones that wake cost a guide no more than four seconds, on every try" {
  var air = with_four_asleep(buffer: 500_000)
  air.jitter = random.new(each(0..20))
  eve = air.ask(50, each(9_500, 10_000, 12_000))
  air.wake_all()
  air.expect_done_by(eve, air.now + 9_500)
  expect air.devices[..4].all(device => device.heard == "promised")
}

test "a wish is refused if phones that are asleep could make it late" {
  var air = with_four_asleep()
  eve = air.ask(50, 6_000)
  air.wake_all()
  air.run(7_000)
  expect air.devices[eve].heard == "refused time" or air.devices[eve].is_done_in_time()
}

test "a rebooking doesn't take the room that's kept for phones that are asleep" {
  var air = with_four_asleep(buffer: each(500_000, 4_000_000))
  eve = air.ask(50, 12_000)
  megabytes = each(20, 60)
  flo = air.ask(megabytes, 60_000)
  air.rebook(flo, air.now + 11_000)
  air.wake_all()
  air.run(12_000)
  expect air.devices[eve].is_done_in_time()
  expect air.devices[flo].is_done_in_time() == (megabytes == 20)
  expect megabytes == 20 or air.devices[flo].heard == "withdrawn moved"
  expect air.devices[..4].all(device => device.heard == "promised")
}

test "phones that stall ahead of a promise pay for the time that they lose" {
  var air = Air {}
  for _ in 0..4 { _ = air.ask(20, 15_500, is_awake: false) }
  eve = air.ask(50, 16_000)
  air.run(8_000)
  air.wake_all()
  air.run(10_000)
  expect air.devices[eve].is_done_in_time()
  expect air.devices[..4].all(device => ["done", "withdrawn behind"].has(device.heard))
}

type Seconds = Int where 0 <= it <= 6
type Pace = Int where 1 <= it <= 10  // MB a second
type Spare = Int where 0 <= it <= 8

// It has an hour to go, unless it has only `spare` seconds more than it and those before it need.
data Sleeper {
  megabytes: Megabytes,
  spare: Spare?,
  sleeps_at: Seconds,
  sleeps_for: Seconds,
  pace: Pace?,
}

type Sleepers = List<Sleeper> where it.size <= 5

fn Air.add_sleepers(edit self, sleepers: [Sleeper]) {
  for who, sleeper in sleepers {
    needs_ms = sleepers[..=who].sum(each => each.megabytes) * 100
    _ = @ask(sleeper.megabytes, sleeper.spare.map(spare => needs_ms + spare * 1_000) else 3_600_000)
    @devices[who].pace = (sleeper.pace else 10) * 1_000
    @pause(who, sleeper.sleeps_at * 1_000, sleeper.sleeps_for * 1_000)
  }
}

// A promise has no margin, so other downloads may compete with its last quarter of a second. If
// the connection can't hold all of that, what's left of it may be withdrawn as too late.
fn Air.expect_kept(edit self, who: Size, megabytes: Int) {
  @run_until(@devices[who].leave_by)
  expect @devices[who].received >= megabytes * 1_000_000 - 250 * @speed
  @run_until(@now + 250 * @devices.size)
  heard = @devices[who].heard
  expect heard == "done" or (heard == "withdrawn behind" and @buffer < 250 * @speed)
}

test "whoever stalls or wakes, a phone that keeps up loses no more than README.md allows" (
  sleepers: Sleepers,
  asks_at: Seconds,
  megabytes: Megabytes,
  next_megabytes: Megabytes?,
  has_bystander: Bool,
  has_small_buffers: Bool,
) {
  var air = Air { buffer: if has_small_buffers { 200_000 } else { 20_000_000 } }
  air.add_sleepers(sleepers)
  if has_bystander { _ = air.ask(500, 3_600_000) }
  air.run_until(asks_at * 1_000)

  // Each phone that goes first may fall behind after the promise, and cost it a second. Any that
  // falls behind too little to count as lagging can add 500 ms to the part that's competed with.
  going_first = sleepers.count(sleeper => sleeper.spare is not none)
  falls_behind = sleepers.any(sleeper => sleeper.sleeps_for > 0 or sleeper.pace is not none)
  spare_ms = going_first * 1_000 + (if falls_behind { 500 } else { 0 })
  sizes = [megabytes, next_megabytes].filter_map(size => size)
  first = air.devices.size
  for size in sizes {
    _ = air.ask(size, air.least_ms_for(size + spare_ms * air.speed / 1_000_000))
  }

  for at, size in sizes {
    var outcome = copy air
    outcome.expect_kept(first + at, size)
    expect outcome.devices.all(
      device => device.leave_by < 3_600_000 or device.heard != "withdrawn behind"
    )
  }
}

test "a phone that stalls with enough left to give up costs the next promise nothing" {
  var air = Air { buffer: each(200_000, 20_000_000) }
  (sleeps_at, sleeps_for) = (each(0, 1), each(1..=4))
  sleepers = [Sleeper { megabytes: 40, spare: 3, sleeps_at, sleeps_for, pace: none }]
  air.add_sleepers(sleepers)
  eve = air.ask(30, 7_000)
  air.expect_kept(eve, 30)
}

test "slow phones that don't fill the link between them each keep their own pace" {
  var air = Air {}
  for who in 0..4 {
    _ = air.ask(40, 60_000)
    air.devices[who].pace = 2_000
  }

  // Each starts once the one before it has a second in hand.
  air.run(10_000)
  before = air.devices.map(device => device.received)
  air.run(5_000)
  for who, device in air.devices { expect device.received - before[who] >= 9_900_000 }
}

test "slow phones that go first don't use up the next passenger's spare time" {
  var air = Air { buffer: 20_000_000 }
  sleepers = [(29, 8, 5, 3), (29, 6, 0, 0), (27, 6, 3, 5), (29, 5, 0, 0)].map(
    ((megabytes, spare, sleeps_at, sleeps_for)) => Sleeper {
      megabytes,
      spare,
      sleeps_at,
      sleeps_for,
      pace: 3,
    }
  )

  air.add_sleepers(sleepers)
  air.run_until(1_000)
  eve = air.ask(9, air.least_ms_for(54))
  air.expect_kept(eve, 9)
}

test "a phone that pauses with time to spare gets the link back from the one that it was lent to" {
  var air = Air { buffer: each(200_000, 4_000_000, 20_000_000) }
  sleepers = [Sleeper { megabytes: 40, spare: 5, sleeps_at: 0, sleeps_for: 4, pace: none }]
  air.add_sleepers(sleepers)
  _ = air.ask(500, 3_600_000)
  air.run_until(9_000)
  expect air.devices[0].is_done_in_time()
}

// The sleepers' outstanding bytes soon put Ann at risk, but Bo's waiting wouldn't help her.
test "a slow phone doesn't wait for another that's too slow to finish" {
  var air = with_four_asleep()
  (ann, bo) = (air.ask(40, 9_000), air.ask(40, 60_000))
  for who in [ann, bo] { air.devices[who].pace = 2_000 }
  air.run(4_000)
  before = air.devices[bo].received
  air.run(3_000)
  expect air.devices[bo].received - before >= 5_900_000
}

test "slow phones that fall behind again and again leave the next two passengers their time" {
  var air = Air { buffer: 20_000_000 }
  sleepers = [(35, 0, 1), (36, 1, 1), (36, 2, 1), (33, 0, 0)].map(
    ((megabytes, sleeps_at, sleeps_for)) => Sleeper {
      megabytes,
      spare: 8,
      sleeps_at,
      sleeps_for,
      pace: 2,
    }
  )

  air.add_sleepers(sleepers)
  air.run_until(1_000)
  eve = air.ask(26, air.least_ms_for(26 + 45))
  fay = air.ask(10, air.least_ms_for(10 + 45))
  (who, megabytes) = each((eve, 26), (fay, 10))
  air.expect_kept(who, megabytes)
}

test "whenever others stall and wake, each costs a fast phone no more than a second" (
  stalls: Stalls,
  asks_at: Tenths,
  megabytes: Megabytes,
  next_megabytes: Megabytes?,
  buffer: Buffer,
  seed: u8,
) {
  expect_a_second_each(uneven_air(buffer, seed), stalls, asks_at, megabytes, next_megabytes)
}

test "a next passenger who has run out of time doesn't compete with a crowded phone's last pieces" {
  stalls = [Stall { begins: 2, lasts: 54 }, Stall { begins: 0, lasts: 54 }]
  expect_a_second_each(uneven_air(37, 0), stalls, 44, 27, 6)
}

fn expect_a_second_each(
  take air: Air,
  stalls: [Stall],
  asks_at: Tenths,
  megabytes: Megabytes,
  next_megabytes: Megabytes?,
) {
  for _ in 0..=stalls.size { _ = air.ask(500, 3_600_000) }
  air.pause_each(stalls)
  air.run_until(asks_at * 100)

  // Even with no stall, a film shares the link with her first and last 250 ms.
  ms = megabytes * 100 + 500 + stalls.size * 1_000 + step_ms
  eve = air.ask(megabytes, ms)

  // She mustn't be made to pay for the next passenger, who has no time to spare.
  if next_megabytes is some(size) { _ = air.ask(size, max(air.least_ms_for(size), ms)) }
  air.run_until(air.now + ms)
  expect air.devices[eve].is_done_in_time()
  expect air.devices[..eve].all(device => device.heard == "promised")
}

test "a phone that lags only because another woke isn't withdrawn for the next passenger" {
  var air = uneven_air(2, 16)
  ann = air.ask(500, 3_600_000)
  air.pause(ann, 0, 1_300)
  air.run(800)
  eve = air.ask(19, 3_400)
  _ = air.ask(5, 3_400)
  air.run_until(4_200)
  expect air.devices[eve].is_done_in_time()
}

test "a crowd that wakes costs a second each, even when it makes pieces seconds apart" {
  link_speed = each(100, 200, 1_000)
  var air = Air { speed: link_speed, kiosk: Kiosk.new(link_speed, 0), buffer: 70_000, max_burst: 1 }
  for _ in 0..100 { _ = air.ask(50, 360_000_000, is_awake: false) }
  air.run(103_000)
  eve = air.ask(link_speed / 100, 110_500)
  air.wake_all()
  air.expect_done_by(eve, air.devices[eve].leave_by)
}
