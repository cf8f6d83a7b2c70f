// The kiosk with a real link in front of it. Each connection holds some of what's written to it,
// and the phones that are awake take turns to read, a piece at a time.
import random
import ./departure { Departure }
import ./kiosk { Kiosk, Wish, has_output, take_output }
import ./library { Edition, EditionId, Piece }
import ./link { Speed }
import ./notice { Notice }
import ./promise { PassengerId }
import ./timetable { Boarding }

const speed = 10_000  // bytes a millisecond
const step_ms = 10
const tick_ms = 50
pub const file = EditionId { title: "file", name: "hd" }

type Message = notice(Notice) | piece(Piece)

// Each wants one file.
pub data Device {
  id: PassengerId,
  leave_by: Int,
  pauses: List<(Int, Int)> = [],  // when each begins and ends
  pace: Int = speed,              // the most that it reads in a millisecond
  stated: Speed? = none,
  busy_until_us: Int = 0,
  unread: Deque<Message> = Deque(),
  written: Size = 0,
  received: Size = 0,
  acknowledged: Size = 0,
  ack_delay_ms: Int = 0,
  acks: Deque<(Int, Size)> = Deque(),  // when each will arrive, and its count
  heard: Text = "",                    // the last word on its file
  heard_at: Int = 0,
}

pub fn Device.is_done_in_time(self) -> Bool { @heard == "done" and @heard_at <= @leave_by }

pub data Air {
  speed: Int = speed,
  buffer: Size = 4_000_000,    // what a connection holds
  max_burst: Size = 170_000,   // what a phone may read before its ACKs arrive
  megabyte: Size = 1_000_000,  // A test of small files can make it less.
  kiosk: Kiosk = Kiosk.new(speed, 0),
  devices: List<Device> = [],
  now: Int = 0,
  free_at_us: Int = 0,  // when the link will have carried the last piece that it began
  turn: Size = 0,
  next_tick: Int = tick_ms,
  jitter: random.Rng? = none,  // This makes the timer as uneven as a real one.
}

// A new passenger asks for a file, and reads at any speed that they've stated. Returns their index
// in `devices`. One who isn't awake reads nothing until `wake_all`.
pub fn Air.ask(
  edit self,
  megabytes: Int,
  ms_left: Int,
  is_awake: Bool = true,
  stated: Speed? = none,
) -> Size {
  who = @devices.size
  departure = Departure { boarding: @now + ms_left, walk_seconds: 0 }
  id = @kiosk.join("pass {who}", "KL{who}", Boarding { gate: "A1", departure })
  if stated is some(pace) { @kiosk.set_speed(id, pace) }
  size = megabytes * @megabyte
  edition = Edition { id: file, size, version: "v" }
  @kiosk.request(id, [Wish { title: "file", editions: [edition] }])

  var device = Device {
    id,
    leave_by: departure.leave_by(),
    pauses: if is_awake { [] } else { [(@now, Int.max_value())] },
    stated,
    pace: stated else speed,
  }

  for notice in take_output(edit @kiosk, id).notices { device.hear(notice, @now) }
  @devices.push(device)
  who
}

fn Device.hear(edit self, notice: Notice, now: Int) {
  @heard = match notice {
    :answer(:promised(_)) => "promised"
    :news(:done(_)) => "done"
    :answer(:refused(_, reason)) => "refused {reason.name}"
    :news(:withdrawn(_, reason)) => "withdrawn {reason.name}"
    else => return
  }

  @heard_at = now
}

pub fn Air.move_all(edit self, leave_by: Int) {
  departure = Departure { boarding: leave_by, walk_seconds: 0 }
  @kiosk.follow_timetable(_ => Boarding { gate: "A1", departure })
  for edit device in @devices { device.leave_by = leave_by }
}

// Each passenger has a flight of their own.
pub fn Air.move(edit self, who: Size, leave_by: Int) {
  boarding = Boarding { gate: "A1", departure: Departure { boarding: leave_by, walk_seconds: 0 } }
  @kiosk.follow_timetable(flight => if flight == "KL{who}" { copy boarding } else { none })
  @devices[who].leave_by = leave_by
}

pub fn Air.rebook(edit self, who: Size, leave_by: Int) {
  boarding = Boarding { gate: "A1", departure: Departure { boarding: leave_by, walk_seconds: 0 } }
  @kiosk.rebook(@devices[who].id, "AF{leave_by}", boarding)
  @devices[who].leave_by = leave_by
}

// The phone will read nothing from that time on, for that long.
pub fn Air.pause(edit self, who: Size, at: Int, ms: Int) {
  @devices[who].pauses.push((at, at + ms))
}

// The first phone will have the first stall, and so on.
pub fn Air.pause_each(edit self, stalls: [Stall]) {
  for who, stall in stalls { @pause(who, stall.begins * 100, stall.lasts * 100) }
}

pub fn Air.wake_all(edit self) {
  for edit device in @devices { device.pauses.clear() }
}

pub fn Air.run(edit self, ms: Int) {
  for _ in 0..ms / step_ms {
    @kiosk.fill_link()
    for who in 0..@devices.size { @write_to(who) }
    @carry()
    for who in 0..@devices.size { @read_acks(who) }
    @now += step_ms
    @kiosk.advance(@now)
    if @now >= @next_tick { @tick() }
  }
}

// Runs for whole tenths of a second.
pub fn Air.run_until(edit self, time: Int) {
  while @now < time { @run(100) }
}

fn Air.tick(edit self) {
  @kiosk.check_progress()
  @next_tick += if edit @jitter is some(rng) { step_ms * (1 + rng.below(9)) } else { tick_ms }
}

fn Air.write_to(edit self, who: Size) {
  edit device = @devices[who]
  while device.written - device.received < @buffer and has_output(@kiosk, device.id) {
    output = take_output(edit @kiosk, device.id)
    for notice in output.notices { device.unread.push_back(:notice(notice)) }
    piece = output.piece else continue
    device.unread.push_back(:piece(piece))
    device.written += piece.size
  }
}

// While a phone has more to read, its ACKs come in bursts, of up to 100 ms at a stated speed.
fn Air.read_acks(edit self, who: Size) {
  edit device = @devices[who]
  queued = device.written - device.received
  burst = device.received - device.acknowledged
  most = min(@max_burst, device.stated.map(stated => stated * 100) else @max_burst)
  if burst > 0 and (queued == 0 or burst >= min(@buffer / 3, most)) {
    device.acknowledged = device.received
    device.acks.push_back((@now + device.ack_delay_ms, device.received))
    @kiosk.note_queue(device.id, queued)
  }

  while device.acks.first() is some((due, count)) and due <= @now {
    @kiosk.acknowledge(device.id, file, count)
    _ = device.acks.pop_front()
  }
}

// Gives the phones their turns, until the link is busy for this step or none of them can read.
fn Air.carry(edit self) {
  @free_at_us = max(@free_at_us, @now * 1_000)
  var passed = 0
  while passed < @devices.size and @free_at_us < (@now + step_ms) * 1_000 {
    @turn = (@turn + 1) % @devices.size
    passed = if @read_next(@turn) { 0 } else { passed + 1 }
  }
}

fn Air.read_next(edit self, who: Size) -> Bool {
  edit device = @devices[who]

  // Others' pieces come in bursts, so to keep to a speed a phone has to be able to get ahead of it.
  ahead_ms = if device.stated is none { 0 } else { 100 }
  is_paused = device.pauses.any(((begins, ends)) => begins <= @now < ends)
  if is_paused or device.busy_until_us >= (@now + step_ms + ahead_ms) * 1_000 { return false }

  match device.unread.pop_front() else return false {
    :notice(notice) => device.hear(notice, @now)
    :piece(piece) => {
      @free_at_us += piece.size * 1_000 / @speed
      device.busy_until_us =
        max(device.busy_until_us, @now * 1_000) + piece.size * 1_000 / device.pace
      device.received += piece.size
    }
  }

  true
}

// ## A slow phone

test "a slow phone that can't finish is told before the last piece" {
  var air = Air {}
  ann = air.ask(18, 3_000)
  air.devices[ann].pace = 2_000
  air.run(10_000)
  expect air.devices[ann].heard == "withdrawn behind"
  expect air.devices[ann].received < 18_000_000
}

test "a slow phone with time to spare finishes at its own pace" {
  var air = Air {}
  ann = air.ask(18, 60_000)
  air.devices[ann].pace = 2_000
  air.run(10_000)
  expect air.devices[ann].heard == "done"
  expect 8_900 <= air.devices[ann].heard_at <= 9_100
}

// ## Phones that stall and wake

// Four phones with an hour to go are each promised a film, and read nothing for nine seconds.
fn with_four_asleep(buffer: Size = 4_000_000) -> Air {
  var air = Air { buffer }
  for _ in 0..4 { _ = air.ask(500, 3_600_000, is_awake: false) }
  air.run(9_000)
  air
}

test "phones that wake together don't cost a later promise its download, or lose their own" {
  var air = with_four_asleep()
  eve = air.ask(50, 15_000)
  air.wake_all()
  air.run(15_000)
  expect air.devices[eve].is_done_in_time()
  expect air.devices[..4].all(device => device.heard == "promised")
}

test "four phones that wake cost a guide no more than four seconds, on every try" {
  var air = with_four_asleep(buffer: 500_000)
  air.jitter = random.new(each(0..20))
  eve = air.ask(50, each(9_500, 10_000, 12_000))
  air.wake_all()
  air.expect_done_by(eve, air.now + 9_500)
  expect air.devices[..4].all(device => device.heard == "promised")
}

test "a wish is refused if phones that are asleep could make it late" {
  var air = with_four_asleep()
  eve = air.ask(50, 6_000)
  air.wake_all()
  air.run(7_000)
  expect air.devices[eve].heard == "refused time" or air.devices[eve].is_done_in_time()
}

test "a rebooking doesn't take the room that's kept for phones that are asleep" {
  var air = with_four_asleep(buffer: each(500_000, 4_000_000))
  eve = air.ask(50, 12_000)
  megabytes = each(20, 60)
  flo = air.ask(megabytes, 60_000)
  air.rebook(flo, air.now + 11_000)
  air.wake_all()
  air.run(12_000)
  expect air.devices[eve].is_done_in_time()
  expect air.devices[flo].is_done_in_time() == (megabytes == 20)
  expect megabytes == 20 or air.devices[flo].heard == "withdrawn moved"
  expect air.devices[..4].all(device => device.heard == "promised")
}

test "phones that stall ahead of a promise pay for the time that they lose" {
  var air = Air {}
  for _ in 0..4 { _ = air.ask(20, 15_500, is_awake: false) }
  eve = air.ask(50, 16_000)
  air.run(8_000)
  air.wake_all()
  air.run(10_000)
  expect air.devices[eve].is_done_in_time()
  expect air.devices[..4].all(device => ["done", "withdrawn behind"].has(device.heard))
}

type Seconds = Int where 0 <= it <= 6
pub type Megabytes = Int where 1 <= it <= 40
type Pace = Int where 1 <= it <= 10  // MB a second
type Spare = Int where 0 <= it <= 8

// It has an hour to go, unless it has only `spare` seconds more than it and those before it need.
data Sleeper {
  megabytes: Megabytes,
  spare: Spare?,
  sleeps_at: Seconds,
  sleeps_for: Seconds,
  pace: Pace?,
}

type Sleepers = List<Sleeper> where it.size <= 5

fn Air.add_sleepers(edit self, sleepers: [Sleeper]) {
  for who, sleeper in sleepers {
    needs_ms = sleepers[..=who].sum(each => each.megabytes) * 100
    _ = @ask(sleeper.megabytes, sleeper.spare.map(spare => needs_ms + spare * 1_000) else 3_600_000)
    @devices[who].pace = (sleeper.pace else 10) * 1_000
    @pause(who, sleeper.sleeps_at * 1_000, sleeper.sleeps_for * 1_000)
  }
}

// The least time for which the kiosk would promise this, to a tenth of a second.
pub fn Air.least_ms_for(self, megabytes: Int, stated: Speed? = none) -> Int {
  var ms = megabytes * @megabyte / (stated else speed)
  loop {
    var trial = copy self
    who = trial.ask(megabytes, ms, stated: stated)
    if trial.devices[who].heard == "promised" { return ms }
    ms += 100
  }
}

// A promise has no margin, so other downloads may compete with its last quarter of a second. If
// the connection can't hold all of that, what's left of it may be withdrawn as too late.
fn Air.expect_kept(edit self, who: Size, megabytes: Int) {
  @run_until(@devices[who].leave_by)
  expect @devices[who].received >= megabytes * 1_000_000 - 250 * speed
  @run_until(@now + 250 * @devices.size)
  heard = @devices[who].heard
  expect heard == "done" or (heard == "withdrawn behind" and @buffer < 250 * speed)
}

test "whoever stalls or wakes, a phone that keeps up loses no more than README.md allows" (
  sleepers: Sleepers,
  asks_at: Seconds,
  megabytes: Megabytes,
  next_megabytes: Megabytes?,
  has_bystander: Bool,
  has_small_buffers: Bool,
) {
  var air = Air { buffer: if has_small_buffers { 200_000 } else { 20_000_000 } }
  air.add_sleepers(sleepers)
  if has_bystander { _ = air.ask(500, 3_600_000) }
  air.run_until(asks_at * 1_000)

  // Each phone that goes first may fall behind after the promise, and cost it a second. Any that
  // falls behind too little to count as lagging can add 500 ms to the part that's competed with.
  going_first = sleepers.count(sleeper => sleeper.spare is not none)
  falls_behind = sleepers.any(sleeper => sleeper.sleeps_for > 0 or sleeper.pace is not none)
  spare_ms = going_first * 1_000 + (if falls_behind { 500 } else { 0 })
  sizes = [megabytes, next_megabytes].filter_map(size => size)
  first = air.devices.size
  for size in sizes {
    _ = air.ask(size, air.least_ms_for(size + spare_ms * speed / 1_000_000))
  }

  for at, size in sizes {
    var outcome = copy air
    outcome.expect_kept(first + at, size)
    expect outcome.devices.all(
      device => device.leave_by < 3_600_000 or device.heard != "withdrawn behind"
    )
  }
}

test "a phone that stalls with enough left to give up costs the next promise nothing" {
  var air = Air { buffer: each(200_000, 20_000_000) }
  (sleeps_at, sleeps_for) = (each(0, 1), each(1..=4))
  sleepers = [Sleeper { megabytes: 40, spare: 3, sleeps_at, sleeps_for, pace: none }]
  air.add_sleepers(sleepers)
  eve = air.ask(30, 7_000)
  air.expect_kept(eve, 30)
}

test "slow phones that don't fill the link between them each keep their own pace" {
  var air = Air {}
  for who in 0..4 {
    _ = air.ask(40, 60_000)
    air.devices[who].pace = 2_000
  }

  // Each starts once the one before it has a second in hand.
  air.run(10_000)
  before = air.devices.map(device => device.received)
  air.run(5_000)
  for who, device in air.devices { expect device.received - before[who] >= 9_900_000 }
}

test "slow phones that go first don't use up the next passenger's spare time" {
  var air = Air { buffer: 20_000_000 }
  sleepers = [(29, 8, 5, 3), (29, 6, 0, 0), (27, 6, 3, 5), (29, 5, 0, 0)].map(
    ((megabytes, spare, sleeps_at, sleeps_for)) => Sleeper {
      megabytes,
      spare,
      sleeps_at,
      sleeps_for,
      pace: 3,
    }
  )

  air.add_sleepers(sleepers)
  air.run_until(1_000)
  eve = air.ask(9, air.least_ms_for(54))
  air.expect_kept(eve, 9)
}

test "a phone that pauses with time to spare gets the link back from the one that it was lent to" {
  var air = Air { buffer: each(200_000, 4_000_000, 20_000_000) }
  sleepers = [Sleeper { megabytes: 40, spare: 5, sleeps_at: 0, sleeps_for: 4, pace: none }]
  air.add_sleepers(sleepers)
  _ = air.ask(500, 3_600_000)
  air.run_until(9_000)
  expect air.devices[0].is_done_in_time()
}

// The sleepers' outstanding bytes soon put Ann at risk, but Bo's waiting wouldn't help her.
test "a slow phone doesn't wait for another that's too slow to finish" {
  var air = with_four_asleep()
  (ann, bo) = (air.ask(40, 9_000), air.ask(40, 60_000))
  for who in [ann, bo] { air.devices[who].pace = 2_000 }
  air.run(4_000)
  before = air.devices[bo].received
  air.run(3_000)
  expect air.devices[bo].received - before >= 5_900_000
}

test "slow phones that fall behind again and again leave the next two passengers their time" {
  var air = Air { buffer: 20_000_000 }
  sleepers = [(35, 0, 1), (36, 1, 1), (36, 2, 1), (33, 0, 0)].map(
    ((megabytes, sleeps_at, sleeps_for)) => Sleeper {
      megabytes,
      spare: 8,
      sleeps_at,
      sleeps_for,
      pace: 2,
    }
  )

  air.add_sleepers(sleepers)
  air.run_until(1_000)
  eve = air.ask(26, air.least_ms_for(26 + 45))
  fay = air.ask(10, air.least_ms_for(10 + 45))
  (who, megabytes) = each((eve, 26), (fay, 10))
  air.expect_kept(who, megabytes)
}

pub type Tenths = Int where 0 <= it <= 60  // of a second
pub type Buffer = Int where 2 <= it <= 40  // in units of 100 kB

pub fn uneven_air(buffer: Buffer, seed: u8) -> Air {
  Air { buffer: buffer * 100_000, jitter: random.new(seed) }
}

pub data Stall { begins: Tenths, lasts: Tenths }
pub type Stalls = List<Stall> where it.size <= 8

test "whenever others stall and wake, each costs a fast phone no more than a second" (
  stalls: Stalls,
  asks_at: Tenths,
  megabytes: Megabytes,
  next_megabytes: Megabytes?,
  buffer: Buffer,
  seed: u8,
) {
  expect_a_second_each(uneven_air(buffer, seed), stalls, asks_at, megabytes, next_megabytes)
}

test "a next passenger who has run out of time doesn't compete with a crowded phone's last pieces" {
  stalls = [Stall { begins: 2, lasts: 54 }, Stall { begins: 0, lasts: 54 }]
  expect_a_second_each(uneven_air(37, 0), stalls, 44, 27, 6)
}

fn expect_a_second_each(
  take air: Air,
  stalls: [Stall],
  asks_at: Tenths,
  megabytes: Megabytes,
  next_megabytes: Megabytes?,
) {
  for _ in 0..=stalls.size { _ = air.ask(500, 3_600_000) }
  air.pause_each(stalls)
  air.run_until(asks_at * 100)

  // Even with no stall, a film shares the link with her first and last 250 ms.
  ms = megabytes * 100 + 500 + stalls.size * 1_000 + step_ms
  eve = air.ask(megabytes, ms)

  // She mustn't be made to pay for the next passenger, who has no time to spare.
  if next_megabytes is some(size) { _ = air.ask(size, max(air.least_ms_for(size), ms)) }
  air.run_until(air.now + ms)
  expect air.devices[eve].is_done_in_time()
  expect air.devices[..eve].all(device => device.heard == "promised")
}

test "a phone that lags only because another woke isn't withdrawn for the next passenger" {
  var air = uneven_air(2, 16)
  ann = air.ask(500, 3_600_000)
  air.pause(ann, 0, 1_300)
  air.run(800)
  eve = air.ask(19, 3_400)
  _ = air.ask(5, 3_400)
  air.run_until(4_200)
  expect air.devices[eve].is_done_in_time()
}

test "a crowd that wakes costs a second each, even when it makes pieces seconds apart" {
  link_speed = each(100, 200, 1_000)
  var air = Air { speed: link_speed, kiosk: Kiosk.new(link_speed, 0), buffer: 70_000, max_burst: 1 }
  for _ in 0..100 { _ = air.ask(50, 360_000_000, is_awake: false) }
  air.run(103_000)
  eve = air.ask(link_speed / 100, 110_500)
  air.wake_all()
  air.expect_done_by(eve, air.devices[eve].leave_by)
}

// ## A fast phone that pauses

pub fn Air.expect_done_by(edit self, who: Size, time: Int) {
  while @devices[who].heard == "promised" and @now <= time { @run(step_ms) }
  expect @devices[who].heard == "done"
  expect @devices[who].heard_at <= time
}

fn expect_guide_beside_films(films: Int, pauses: [(Int, Int)], done_by: Int) {
  var air = Air { buffer: each(200_000, 4_000_000) }
  ann = air.ask(200, 30_000)
  for _ in 0..films { _ = air.ask(500, 3_600_000) }
  for (at, ms) in pauses { air.pause(ann, at, ms) }
  air.expect_done_by(ann, done_by)
  expect air.devices[1..].all(device => device.heard == "promised")
}

test "a pause delays a guide beside a film by no more than its length and two seconds" {
  ms = each(1_000, 1_500, 2_500, 4_000)
  expect_guide_beside_films(1, [(2_000, ms)], 22_000 + ms)
}

test "a pause costs no more beside three films" {
  expect_guide_beside_films(3, [(2_000, 2_000)], 24_000)
}

test "each of three pauses costs no more than the first" {
  expect_guide_beside_films(1, [(2_000, 1_000), (8_000, 1_000), (14_000, 1_000)], 29_000)
}

test "a phone that pauses and the next in line both finish, when there's time for both" {
  var air = Air { buffer: each(200_000, 4_000_000) }
  (ann, bo) = (air.ask(150, 20_000), air.ask(150, 35_000))
  air.pause(ann, 2_000, 1_500)
  air.expect_done_by(ann, 20_000)
  air.expect_done_by(bo, 35_000)
}

test "repeated pauses aren't taken for slowness, even when the next in line has little to spare" {
  var air = Air { buffer: each(200_000, 4_000_000) }
  (ann, bo) = (air.ask(150, 22_000), air.ask(150, 31_600))
  for at in [2_000, 5_000, 8_000] { air.pause(ann, at, 1_000) }
  air.expect_done_by(ann, 22_000)
  air.expect_done_by(bo, 31_600)
}

test "a few seconds after a pause, the next wish fits as well as ever, and can't cost the download" {
  var air = Air { buffer: each(200_000, 20_000_000) }
  ann = air.ask(200, 30_000)
  if each(false, true) { _ = air.ask(500, 3_600_000) }
  ms = each(1_000, 4_000)
  air.pause(ann, 2_000, ms)
  air.run_until(6_000 + ms)
  expect air.least_ms_for(10) <= 1_300

  _ = air.ask(100, air.least_ms_for(100))
  air.expect_done_by(ann, 30_000)
}

test "a fast phone whose ACKs are late still gets the whole link" {
  var air = Air {}
  ann = air.ask(200, 30_000)
  _ = air.ask(500, 3_600_000)
  delay = each(300, 600, 700)
  air.devices[ann].ack_delay_ms = delay
  air.expect_done_by(ann, 20_300 + delay)
}

// This is added to some pauses. None lasts a minute.
type LongTenths = Int where 0 <= it <= 530

// It begins that long after the one before has ended.
pub data Pause { after: Tenths, lasts: Tenths }
pub type Pauses = List<Pause> where it.size <= 4

// Each wants a film, unless it has a size.
data Neighbor { megabytes: Megabytes?, is_on_same_flight: Bool }
type Neighbors = List<Neighbor> where it.size <= 6

test "each pause delays a fast phone by no more than its length and two seconds" (
  pauses: Pauses,
  and_longer: [LongTenths?; 4],
  neighbors: Neighbors,
  size: Megabytes,
  buffer: Buffer,
  seed: u8,
) {
  var air = uneven_air(buffer, seed)
  ann = air.ask(size * 5, 1_800_000)
  for each in neighbors {
    _ = air.ask(each.megabytes else 500, if each.is_on_same_flight { 1_800_000 } else { 3_600_000 })
  }

  var unpaused = copy air
  unpaused.expect_done_by(ann, 1_800_000)
  var due = unpaused.now
  for at, Pause { after, lasts } in pauses {
    ms = (lasts + (and_longer[at] else 0)) * 100
    air.pause(ann, air.now + after * 100, ms)
    air.run(after * 100 + ms)
    due += ms + 2_000
  }

  air.expect_done_by(ann, due)
  expect air.devices.all(device => device.heard != "withdrawn behind")
}

// ## A slow phone beside a fast one

test "a fast phone gets the link's time that a slow one can't use" {
  var air = Air { buffer: each(200_000, 4_000_000) }
  (ann, bo) = (air.ask(40, 60_000), air.ask(120, 3_600_000))
  air.devices[ann].pace = 2_000
  air.expect_done_by(bo, 22_000)
  air.expect_done_by(ann, 22_000)
}

test "a phone that's too slow is withdrawn, and the fast one after it finishes in time" {
  var air = Air { buffer: each(200_000, 4_000_000) }
  (ann, bo) = (air.ask(100, 15_000), air.ask(100, 22_000))
  air.devices[ann].pace = 2_000
  air.expect_done_by(bo, 22_000)
  expect air.devices[ann].heard == "withdrawn behind"
}

test "a slow phone with time to spare and a fast one with little both finish" {
  var air = Air { buffer: each(200_000, 4_000_000) }
  pace = each(2..=5)
  ann = air.ask(20 * pace, 25_000)
  bo = air.ask(300 - 20 * pace, 31_500)
  air.devices[ann].pace = pace * 1_000
  air.expect_done_by(ann, 25_000)
  air.expect_done_by(bo, 31_500)
}

pub type Percent = Int where 1 <= it <= 99

test "however slow a phone is, it and the fast one after it both finish if there's time" (
  percent: Percent,
  spare: Tenths,
  buffer: Buffer,
  seed: u8,
) {
  expect_both_done(uneven_air(buffer, seed), percent, spare)
}

test "trying a phone that's a little slow doesn't use up the next passenger's time" {
  expect_both_done(uneven_air(2, 0), 83, 2)
  expect_both_done(uneven_air(5, 220), 78, 16)
}

fn expect_both_done(take air: Air, percent: Percent, spare: Tenths) {
  (ann, bo) = (air.ask(percent * 2, 45_000), air.ask(500 - percent * 2, 51_500 + spare * 100))
  _ = air.ask(500, 3_600_000)
  air.devices[ann].pace = percent * 100

  // Little of the link is left idle, and none once she's plainly the slower.
  air.run(3_000)
  before = air.devices.sum(device => device.received)
  air.run(10_000)
  used_percent = (air.devices.sum(device => device.received) - before) / 1_000_000
  expect used_percent >= if percent <= 25 { 99 } else { 80 }

  air.expect_done_by(ann, 45_000)
  air.expect_done_by(bo, air.devices[bo].leave_by)
}
