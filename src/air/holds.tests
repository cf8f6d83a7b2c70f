// Phones that pause while someone ahead of them has little to spare, on the link of air.tests,
// which carries 10,000 kB a second.
import ../air { Air, Buffer, Pause, Pauses, Percent, Tenths, file, uneven_air }

test "a phone that pauses behind a slow one with little to spare carries on when it wakes" {
  var air = Air { buffer: each(200_000, 4_000_000) }
  (ann, bo) = (air.ask(30, 30_500, stated: 1_000), air.ask(100, 35_000))
  ms = each(1_000, 3_000)
  air.pause(bo, 2_000, ms)
  air.expect_done_by(bo, 13_500 + ms)
  air.expect_done_by(ann, 30_500)
}

test "four phones that wake together have the link's time that a slow one leaves" {
  var air = Air { buffer: each(200_000, 4_000_000) }
  ann = air.ask(30, 32_000, stated: 1_000)
  for _ in 0..4 { _ = air.ask(100, 3_600_000) }
  for who in 1..=4 { air.pause(who, 2_000, 6_000) }
  air.run(15_000)

  before = air.devices[1..].sum(device => device.received)
  air.run(10_000)
  expect air.devices[1..].sum(device => device.received) - before >= 70_000_000
  air.expect_done_by(ann, 32_000)
  expect air.devices.all(device => device.heard != "withdrawn behind")
}

// She has read a map without acknowledging it, and then stated the lowest speed.
fn add_stranger(edit air: Air, leave_by: Int) -> Size {
  eve = air.ask(2, 3_600_000)
  air.devices[eve].ack_delay_ms = 3_600_000
  air.run(250)
  air.kiosk.set_speed(air.devices[eve].id, 1)
  air.rebook(eve, leave_by)
  eve
}

// Any stranger acknowledges just enough to keep to her speed.
fn run_beside(edit air: Air, stranger: Size?, ms: Int) {
  for _ in 0..ms / 50 {
    air.run(50)
    if stranger is some(eve) {
      air.kiosk.acknowledge(air.devices[eve].id, file, air.now * 11 / 10)
    }
  }
}

test "a stranger who should have left doesn't keep a phone waiting after its pause" {
  var air = Air { buffer: each(200_000, 4_000_000) }
  eve = add_stranger(edit air, -60_000)
  run_beside(edit air, eve, 750)
  bo = air.ask(100, 30_000)
  air.pause(bo, air.now + 4_000, 1_500)
  run_beside(edit air, eve, 13_500)
  expect air.devices[bo].heard == "done"
}

// Each states a speed and keeps to it, and has that much more time than the kiosk asks for.
data Leader { percent: Percent, spare: Tenths }
type Leaders = List<Leader> where it.size <= 3
type Few = Int where 0 <= it <= 3

test "whoever is ahead, each pause delays a phone by no more than its length and two seconds" (
  leaders: Leaders,
  stranger_leaves_by: Tenths?,
  percent: Percent?,
  first: Pause,
  later: Pauses,
  films: Few,
  buffer: Buffer,
  seed: u8,
) {
  var air = uneven_air(buffer, seed)
  eve = stranger_leaves_by.map(tenths => add_stranger(edit air, tenths * 200 - 1_000))
  air.megabyte = 10_000
  for leader in leaders {
    stated = leader.percent * 90 / leaders.size
    _ = air.ask(
      stated * 3,
      air.least_ms_for(stated * 3, stated) + leader.spare * 30,
      stated: stated,
    )
  }

  bo = air.ask((percent else 100) * 150, 1_800_000, stated: percent.map(share => share * 100))
  for _ in 0..films { _ = air.ask(50_000, 3_600_000) }

  // A leader with nothing to spare can be withdrawn by chance, which would flatter this run.
  var unpaused = copy air
  for who in bo - leaders.size..bo { unpaused.move(who, 1_000_000) }
  while unpaused.devices[bo].heard == "promised" { run_beside(edit unpaused, eve, 100) }
  var due = unpaused.now
  for Pause { after, lasts } in [first] + later {
    air.pause(bo, air.now + after * 100, lasts * 100)
    run_beside(edit air, eve, (after + lasts) * 100)
    due += lasts * 100 + 2_000
  }

  run_beside(edit air, eve, due - air.now)
  expect air.devices[bo].heard == "done"
}
