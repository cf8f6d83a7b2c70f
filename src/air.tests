// The kiosk behind an emulated link, for the tests in air/. Each connection holds some of what's
// written to it, and the phones that are awake take turns to read, a piece at a time.
import random
import ./departure { Departure }
import ./kiosk { Kiosk, Wish, has_output, take_output }
import ./library { Edition, EditionId, Piece }
import ./link { Speed }
import ./notice { Notice }
import ./promise { PassengerId }
import ./timetable { Boarding }

const speed = 10_000  // bytes a millisecond
pub const step_ms = 10
const tick_ms = 50
pub const file = EditionId { title: "file", name: "hd" }

type Message = notice(Notice) | piece(Piece)

// Each wants one file.
pub data Device {
  id: PassengerId,
  leave_by: Int,
  pauses: List<(Int, Int)> = [],  // when each begins and ends
  pace: Int = speed,              // the most that it reads in a millisecond
  stated: Speed? = none,
  busy_until_us: Int = 0,
  unread: Deque<Message> = Deque(),
  written: Size = 0,
  received: Size = 0,
  acknowledged: Size = 0,
  ack_delay_ms: Int = 0,
  acks: Deque<(Int, Size)> = Deque(),  // when each will arrive, and its count
  heard: Text = "",                    // the last word on its file
  heard_at: Int = 0,
}

pub fn Device.is_done_in_time(self) -> Bool { @heard == "done" and @heard_at <= @leave_by }

pub data Air {
  speed: Int = speed,
  buffer: Size = 4_000_000,    // what a connection holds
  max_burst: Size = 170_000,   // what a phone may read before its ACKs arrive
  megabyte: Size = 1_000_000,  // A test of small files can make it less.
  kiosk: Kiosk = Kiosk.new(speed, 0),
  devices: List<Device> = [],
  now: Int = 0,
  free_at_us: Int = 0,  // when the link will have carried the last piece that it began
  turn: Size = 0,
  next_tick: Int = tick_ms,
  jitter: random.Rng? = none,  // This makes the timer as uneven as a real one.
}

// A new passenger asks for a file, and reads at any speed that they've stated. Returns their index
// in `devices`. One who isn't awake reads nothing until `wake_all`.
pub fn Air.ask(
  edit self,
  megabytes: Int,
  ms_left: Int,
  is_awake: Bool = true,
  stated: Speed? = none,
) -> Size {
  who = @devices.size
  departure = Departure { boarding: @now + ms_left, walk_seconds: 0 }
  id = @kiosk.join("pass {who}", "KL{who}", Boarding { gate: "A1", departure })
  if stated is some(pace) { @kiosk.set_speed(id, pace) }
  size = megabytes * @megabyte
  edition = Edition { id: file, size, version: "v" }
  @kiosk.request(id, [Wish { title: "file", editions: [edition] }])

  var device = Device {
    id,
    leave_by: departure.leave_by(),
    pauses: if is_awake { [] } else { [(@now, Int.max_value())] },
    stated,
    pace: stated else speed,
  }

  for notice in take_output(edit @kiosk, id).notices { device.hear(notice, @now) }
  @devices.push(device)
  who
}

fn Device.hear(edit self, notice: Notice, now: Int) {
  @heard = match notice {
    :answer(:promised(_)) => "promised"
    :news(:done(_)) => "done"
    :answer(:refused(_, reason)) => "refused {reason.name}"
    :news(:withdrawn(_, reason)) => "withdrawn {reason.name}"
    else => return
  }

  @heard_at = now
}

pub fn Air.move_all(edit self, leave_by: Int) {
  departure = Departure { boarding: leave_by, walk_seconds: 0 }
  @kiosk.follow_timetable(_ => Boarding { gate: "A1", departure })
  for edit device in @devices { device.leave_by = leave_by }
}

// Each passenger has a flight of their own.
pub fn Air.move(edit self, who: Size, leave_by: Int) {
  boarding = Boarding { gate: "A1", departure: Departure { boarding: leave_by, walk_seconds: 0 } }
  @kiosk.follow_timetable(flight => if flight == "KL{who}" { copy boarding } else { none })
  @devices[who].leave_by = leave_by
}

pub fn Air.rebook(edit self, who: Size, leave_by: Int) {
  boarding = Boarding { gate: "A1", departure: Departure { boarding: leave_by, walk_seconds: 0 } }
  @kiosk.rebook(@devices[who].id, "AF{leave_by}", boarding)
  @devices[who].leave_by = leave_by
}

// The phone will read nothing from that time on, for that long.
pub fn Air.pause(edit self, who: Size, at: Int, ms: Int) {
  @devices[who].pauses.push((at, at + ms))
}

// The first phone will have the first stall, and so on.
pub fn Air.pause_each(edit self, stalls: [Stall]) {
  for who, stall in stalls { @pause(who, stall.begins * 100, stall.lasts * 100) }
}

pub fn Air.wake_all(edit self) {
  for edit device in @devices { device.pauses.clear() }
}

pub fn Air.run(edit self, ms: Int) {
  for _ in 0..ms / step_ms {
    @kiosk.fill_link()
    for who in 0..@devices.size { @write_to(who) }
    @carry()
    for who in 0..@devices.size { @read_acks(who) }
    @now += step_ms
    @kiosk.advance(@now)
    if @now >= @next_tick { @tick() }
  }
}

// Runs for whole tenths of a second.
pub fn Air.run_until(edit self, time: Int) {
  while @now < time { @run(100) }
}

fn Air.tick(edit self) {
  @kiosk.check_progress()
  @next_tick += if edit @jitter is some(rng) { step_ms * (1 + rng.below(9)) } else { tick_ms }
}

fn Air.write_to(edit self, who: Size) {
  edit device = @devices[who]
  while device.written - device.received < @buffer and has_output(@kiosk, device.id) {
    output = take_output(edit @kiosk, device.id)
    for notice in output.notices { device.unread.push_back(:notice(notice)) }
    piece = output.piece else continue
    device.unread.push_back(:piece(piece))
    device.written += piece.size
  }
}

// While a phone has more to read, its ACKs come in bursts, of up to 100 ms at a stated speed.
fn Air.read_acks(edit self, who: Size) {
  edit device = @devices[who]
  queued = device.written - device.received
  burst = device.received - device.acknowledged
  most = min(@max_burst, device.stated.map(stated => stated * 100) else @max_burst)
  if burst > 0 and (queued == 0 or burst >= min(@buffer / 3, most)) {
    device.acknowledged = device.received
    device.acks.push_back((@now + device.ack_delay_ms, device.received))
    @kiosk.note_queue(device.id, queued)
  }

  while device.acks.first() is some((due, count)) and due <= @now {
    @kiosk.acknowledge(device.id, file, count)
    _ = device.acks.pop_front()
  }
}

// Gives the phones their turns, until the link is busy for this step or none of them can read.
fn Air.carry(edit self) {
  @free_at_us = max(@free_at_us, @now * 1_000)
  var passed = 0
  while passed < @devices.size and @free_at_us < (@now + step_ms) * 1_000 {
    @turn = (@turn + 1) % @devices.size
    passed = if @read_next(@turn) { 0 } else { passed + 1 }
  }
}

fn Air.read_next(edit self, who: Size) -> Bool {
  edit device = @devices[who]

  // Others' pieces come in bursts, so to keep to a speed a phone has to be able to get ahead of it.
  ahead_ms = if device.stated is none { 0 } else { 100 }
  is_paused = device.pauses.any(((begins, ends)) => begins <= @now < ends)
  if is_paused or device.busy_until_us >= (@now + step_ms + ahead_ms) * 1_000 { return false }

  match device.unread.pop_front() else return false {
    :notice(notice) => device.hear(notice, @now)
    :piece(piece) => {
      @free_at_us += piece.size * 1_000 / @speed
      device.busy_until_us =
        max(device.busy_until_us, @now * 1_000) + piece.size * 1_000 / device.pace
      device.received += piece.size
    }
  }

  true
}

// The least time for which the kiosk would promise this, to a tenth of a second.
pub fn Air.least_ms_for(self, megabytes: Int, stated: Speed? = none) -> Int {
  var ms = megabytes * @megabyte / (stated else speed)
  loop {
    var trial = copy self
    who = trial.ask(megabytes, ms, stated: stated)
    if trial.devices[who].heard == "promised" { return ms }
    ms += 100
  }
}

pub fn Air.expect_done_by(edit self, who: Size, time: Int) {
  while @devices[who].heard == "promised" and @now <= time { @run(step_ms) }
  expect @devices[who].heard == "done"
  expect @devices[who].heard_at <= time
}

// ## What the tests draw

pub type Megabytes = Int where 1 <= it <= 40
pub type Percent = Int where 1 <= it <= 99
pub type Tenths = Int where 0 <= it <= 60  // of a second
pub type Buffer = Int where 2 <= it <= 40  // in units of 100 kB

pub fn uneven_air(buffer: Buffer, seed: u8) -> Air {
  Air { buffer: buffer * 100_000, jitter: random.new(seed) }
}

// Each of several phones has one of these, timed from the start of the test.
pub data Stall { begins: Tenths, lasts: Tenths }
pub type Stalls = List<Stall> where it.size <= 8

// One phone has several of these, each timed from the end of the one before.
pub data Pause { after: Tenths, lasts: Tenths }
pub type Pauses = List<Pause> where it.size <= 4
