// What a fast phone's own pauses cost it, on the link of air.tests, which carries 10,000 kB a
// second.
import ../air { Air, Buffer, Megabytes, Pause, Pauses, uneven_air }

fn expect_guide_beside_films(films: Int, pauses: [(Int, Int)], done_by: Int) {
  var air = Air { buffer: each(200_000, 4_000_000) }
  ann = air.ask(200, 30_000)
  for _ in 0..films { _ = air.ask(500, 3_600_000) }
  for (at, ms) in pauses { air.pause(ann, at, ms) }
  air.expect_done_by(ann, done_by)
  expect air.devices[1..].all(device => device.heard == "promised")
}

test "a pause delays a guide beside a film by no more than its length and two seconds" {
  ms = each(1_000, 1_500, 2_500, 4_000)
  expect_guide_beside_films(1, [(2_000, ms)], 22_000 + ms)
}

test "a pause costs no more beside three films" {
  expect_guide_beside_films(3, [(2_000, 2_000)], 24_000)
}

test "each of three pauses costs no more than the first" {
  expect_guide_beside_films(1, [(2_000, 1_000), (8_000, 1_000), (14_000, 1_000)], 29_000)
}

test "a phone that pauses and the next in line both finish, when there's time for both" {
  var air = Air { buffer: each(200_000, 4_000_000) }
  (ann, bo) = (air.ask(150, 20_000), air.ask(150, 35_000))
  air.pause(ann, 2_000, 1_500)
  air.expect_done_by(ann, 20_000)
  air.expect_done_by(bo, 35_000)
}

test "repeated pauses aren't taken for slowness, even when the next in line has little to spare" {
  var air = Air { buffer: each(200_000, 4_000_000) }
  (ann, bo) = (air.ask(150, 22_000), air.ask(150, 31_600))
  for at in [2_000, 5_000, 8_000] { air.pause(ann, at, 1_000) }
  air.expect_done_by(ann, 22_000)
  air.expect_done_by(bo, 31_600)
}

test "a few seconds after a pause, the next wish fits as well as ever, and can't cost the download" {
  var air = Air { buffer: each(200_000, 20_000_000) }
  ann = air.ask(200, 30_000)
  if each(false, true) { _ = air.ask(500, 3_600_000) }
  ms = each(1_000, 4_000)
  air.pause(ann, 2_000, ms)
  air.run_until(6_000 + ms)
  expect air.least_ms_for(10) <= 1_300

  _ = air.ask(100, air.least_ms_for(100))
  air.expect_done_by(ann, 30_000)
}

test "a fast phone whose ACKs are late still gets the whole link" {
  var air = Air {}
  ann = air.ask(200, 30_000)
  _ = air.ask(500, 3_600_000)
  delay = each(300, 600, 700)
  air.devices[ann].ack_delay_ms = delay
  air.expect_done_by(ann, 20_300 + delay)
}

// This is added to some pauses. None lasts a minute.
type LongTenths = Int where 0 <= it <= 530

// Each wants a film, unless it has a size.
data Neighbor { megabytes: Megabytes?, is_on_same_flight: Bool }
type Neighbors = List<Neighbor> where it.size <= 6

test "each pause delays a fast phone by no more than its length and two seconds" (
  pauses: Pauses,
  and_longer: [LongTenths?; 4],
  neighbors: Neighbors,
  size: Megabytes,
  buffer: Buffer,
  seed: u8,
) {
  var air = uneven_air(buffer, seed)
  ann = air.ask(size * 5, 1_800_000)
  for each in neighbors {
    _ = air.ask(each.megabytes else 500, if each.is_on_same_flight { 1_800_000 } else { 3_600_000 })
  }

  var unpaused = copy air
  unpaused.expect_done_by(ann, 1_800_000)
  var due = unpaused.now
  for at, Pause { after, lasts } in pauses {
    ms = (lasts + (and_longer[at] else 0)) * 100
    air.pause(ann, air.now + after * 100, ms)
    air.run(after * 100 + ms)
    due += ms + 2_000
  }

  air.expect_done_by(ann, due)
  expect air.devices.all(device => device.heard != "withdrawn behind")
}
