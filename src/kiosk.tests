// In these tests the link carries 1,000 bytes a second, and every walk takes a minute.
import ./departure { Departure }
import ./library { EditionId, Piece }
import ./ledger { Ledger, Who }
import ./link { max_speed }
import ./model {
  Crowd, Kilobytes, Member, PhoneSpeed, Seconds, ShortWalk, most_that_fit, some_order_fits,
}
import ./outbox { Outbox }
import ./protocol

fn leaving_at(seconds: Int) -> Boarding {
  Boarding {
    gate: "A1",
    departure: Departure { boarding: (seconds + 60) * 1_000, walk_seconds: 60 },
  }
}

// Each edition is named after its size in kB.
fn wish(title: Name, kilobytes: [Int]) -> Wish {
  editions = kilobytes.map(size => {
    Edition { id: EditionId { title, name: "{size}" }, size: size * 1_000, version: "v" }
  })

  Wish { title, editions }
}

pub data Output { notices: List<Notice>, piece: Piece? }

// Takes all of the notices and the next piece, for a connection whose answers never have to wait.
pub fn take_output(edit kiosk: Kiosk, id: PassengerId) -> Output {
  earlier = kiosk.take_notices(id)
  piece = kiosk.take_piece(id, _ => true)
  Output { notices: earlier + kiosk.take_notices(id), piece }
}

pub fn has_output(kiosk: Kiosk, id: PassengerId) -> Bool {
  not kiosk.lounge.passengers.at(id).notices.is_empty() or kiosk.has_piece(id, _ => true)
}

fn Kiosk.arrive(edit self, leave_at: Int) -> PassengerId {
  id = @join("pass {@lounge.last_id}", "KL{leave_at}", leaving_at(leave_at))
  _ = take_output(edit self, id)
  id
}

fn lines_of(notices: [Notice]) -> List<Text> {
  notices.map(notice => copy protocol.notice_line(notice).trim_end())
}

// The lines that the passenger had yet to be sent.
fn Kiosk.listen(edit self, id: PassengerId) -> List<Text> {
  lines_of(take_output(edit self, id).notices)
}

fn Kiosk.ask(edit self, id: PassengerId, wishes: [Wish]) -> List<Text> {
  @request(id, wishes)
  @listen(id)
}

test "each wish is promised, offered smaller or refused, and all the offers can be accepted" {
  var kiosk = Kiosk.new(1, 0)
  ann = kiosk.arrive(10)
  wishes = [wish("a", [4, 1]), wish("b", [9, 7, 3, 1]), wish("c", [6, 3]), wish("d", [2, 1])]
  expect kiosk.ask(ann, wishes)
    == ["PROMISED a/4 4000 v", "OFFER b/3 3000", "OFFER c/3 3000", "REFUSED d time"]
  expect kiosk.ask(ann, [wish("b", [3]), wish("c", [3])])
    == ["PROMISED b/3 3000 v", "PROMISED c/3 3000 v"]
}

test "an offer keeps no room from other passengers" {
  var kiosk = Kiosk.new(1, 0)
  ann = kiosk.arrive(10)
  bo = kiosk.arrive(10)
  expect kiosk.ask(ann, [wish("a", [20, 9])]) == ["OFFER a/9 9000"]
  expect kiosk.ask(bo, [wish("b", [10])]) == ["PROMISED b/10 10000 v"]
  expect kiosk.ask(ann, [wish("a", [9])]) == ["REFUSED a time"]
}

// The answers to the only passenger, who has 100 s at 1,000 kB/s.
fn first_answers(wishes: [Wish]) -> List<Text> {
  var kiosk = Kiosk.new(1_000, 0)
  kiosk.ask(kiosk.arrive(100), wishes)
}

test "a later wish for a title that was only offered is answered afresh" {
  hd = wish("film", [900_000, 90_000, 9_000])
  sd = wish("film", [90_000, 9_000])
  low = wish("film", [9_000])
  guide = wish("guide", [30_000])

  offer = "OFFER film/90000 90000000"
  promise = "PROMISED film/90000 90000000 v"
  expect first_answers([hd, sd]) == [offer, promise]
  expect first_answers([hd, low, guide])
    == [offer, "PROMISED film/9000 9000000 v", "PROMISED guide/30000 30000000 v"]
  expect first_answers([hd, wish("film", []), guide])
    == [offer, "REFUSED film missing", "REFUSED guide time"]
  expect first_answers([sd, low]) == [promise, "REFUSED film duplicate"]
}

test "a passenger gets one edition of a title, and ten titles at once" {
  var kiosk = Kiosk.new(1, 0)
  ann = kiosk.arrive(100)
  expect kiosk.ask(ann, [wish("a", [2]), wish("a", [1])])[1] == "REFUSED a duplicate"
  answers = kiosk.ask(ann, List.filled_by(10, i => wish("t{i}", [1])))
  expect answers[8..] == ["PROMISED t8/1 1000 v", "REFUSED t9 many"]
}

test "an offer that's replaced doesn't count among the ten" {
  nine = List.filled_by(9, i => wish("t{i}", [1]))
  expect first_answers(nine + [wish("a", [900_000, 2]), wish("a", [1]), wish("b", [1])])[9..]
    == ["OFFER a/2 2000", "PROMISED a/1 1000 v", "REFUSED b many"]
}

// Takes the output to a connection that's left with none of it.
fn Kiosk.deliver(edit self, id: PassengerId) -> Output {
  output = take_output(edit self, id)
  @note_queue(id, 0)
  output
}

// A phone that keeps up. It has one piece at a time, and acknowledges it once it has read it at its
// speed. The default is so fast that this takes no time.
data Reader { id: PassengerId, speed: Speed = max_speed, piece: Piece? = none, credit: Int = 0 }

// Returns what it was sent in 50 ms.
fn Reader.read(edit self, edit kiosk: Kiosk) -> List<Output> {
  var outputs = List<Output>()
  @credit += 50 * @speed
  loop {
    if @piece is some(piece) {
      if @credit < piece.size { return outputs }
      @credit -= piece.size
      kiosk.note_queue(@id, 0)
      kiosk.acknowledge(@id, piece.edition.id, piece.offset + piece.size)
      @piece = none
    }

    if not has_output(kiosk, @id) { break }
    output = take_output(edit kiosk, @id)
    if output.piece is none { kiosk.note_queue(@id, 0) }
    @piece = output.piece
    outputs.push(output)
  }

  @credit = 0
  outputs
}

// Takes all that there is, and acknowledges each piece at once.
pub fn keep_up(edit kiosk: Kiosk, id: PassengerId) -> List<Output> {
  var reader = Reader { id }
  reader.read(edit kiosk)
}

// Runs the link in steps of 50 ms until the time `end`. Those who aren't in `keeping_up` take
// nothing. Returns the lines that the others were sent, each after the time in milliseconds.
fn Kiosk.run_until(edit self, end: Int, keeping_up: [PassengerId]) -> List<Text> {
  var heard = List<Text>()
  for now in @plan.link.now..=end * 1_000 by 50 {
    @advance(now)
    @check_progress()
    @fill_link()
    for id in keeping_up {
      for output in keep_up(edit self, id) {
        heard.extend(lines_of(output.notices).map(line => "{now} {line}"))
      }
    }
  }

  heard
}

test "a link that's promised to the last byte keeps every promise, and runs no faster than stated" {
  var kiosk = Kiosk.new(1, 0)
  ann = kiosk.arrive(10)
  bo = kiosk.arrive(4)
  expect kiosk.ask(ann, [wish("a", [6])]) == ["PROMISED a/6 6000 v"]
  expect kiosk.ask(bo, [wish("b", [4])]) == ["PROMISED b/4 4000 v"]
  expect kiosk.run_until(10, [ann, bo]) == ["3750 DONE b/4", "9750 DONE a/6"]
  expect not kiosk.has_promises()
}

test "a passenger who stalls loses their own promise, and nobody else's" {
  var kiosk = Kiosk.new(1, 0)
  ann = kiosk.arrive(10)
  bo = kiosk.arrive(4)
  _ = kiosk.ask(ann, [wish("a", [6])])
  _ = kiosk.ask(bo, [wish("b", [4])])
  expect kiosk.run_until(10, [ann]) == ["6000 DONE a/6"]
  expect kiosk.listen(bo) == ["WITHDRAWN b/4 behind"]
}

test "a passenger who stalls and has time to spare carries on" {
  var kiosk = Kiosk.new(1, 0)
  ann = kiosk.arrive(11)
  _ = kiosk.ask(ann, [wish("a", [6])])
  _ = kiosk.run_until(5, [])
  expect kiosk.run_until(10, [ann]) == ["9800 DONE a/6"]
}

test "a slow device's download is withdrawn just when what's unwritten can't be sent in time" (
  size: Kilobytes,
  takes_pieces_for: ShortWalk,
  spare_seconds: ShortWalk,
) {
  var kiosk = Kiosk.new(1, 0), written = 0
  leave_at = size + spare_seconds + 4
  ann = kiosk.arrive(leave_at)
  _ = kiosk.ask(ann, [wish("a", [size])])
  for second in 0..takes_pieces_for {
    _ = kiosk.run_until(second, [])
    while take_output(edit kiosk, ann).piece is some(piece) { written += piece.size }
  }

  // Her connection is blocked from here on, so nothing asks for her output.
  left = size * 1_000 - written
  for second in takes_pieces_for..=leave_at + 1 {
    _ = kiosk.run_until(second, [])
    is_told =
      kiosk.lounge.passengers.at(ann).notices.any(notice => notice is :news(:withdrawn(_, :behind)))
    expect is_told == (left > 0 and left > (leave_at - second) * 1_000)
    expect is_told or kiosk.is_busy()
  }
}

test "a wish leaves room for exactly what a stalled passenger could still draw" {
  var kiosk = Kiosk.new(1, 0)
  ann = kiosk.arrive(100)
  bo = kiosk.arrive(10)
  _ = kiosk.ask(ann, [wish("a", [9])])
  _ = kiosk.run_until(5, [])
  expect kiosk.ask_for_rest(bo, wish("b", [5]), 999) == ["REFUSED b time"]
  expect kiosk.ask_for_rest(bo, wish("b", [5]), 1_000) == ["PROMISED b/5 5000 v"]
}

// Bo's download fits with the time that his flight has moved to, but not beside Ann's last second.
test "a stalled passenger's unwritten pieces wait for someone who can't spare the time" {
  var kiosk = Kiosk.new(1, 0)
  ann = kiosk.arrive(100)
  bo = kiosk.arrive(50)
  _ = kiosk.ask(ann, [wish("a", [1])])
  _ = kiosk.run_until(5, [])
  _ = kiosk.ask(bo, [wish("b", [3])])
  kiosk.move([(bo, 8)])
  _ = kiosk.listen(bo)
  expect kiosk.run_until(9, [ann, bo]) == ["7750 DONE b/3", "8750 DONE a/1"]
}

test "downloads that were held back go back in line in the order that they had" {
  var kiosk = Kiosk.new(10, 0)
  ann = kiosk.arrive(100)
  bo = kiosk.arrive(50)
  kiosk.expect_promised(ann, [wish("a", [4]), wish("c", [6])])
  _ = kiosk.run_until(5, [])
  kiosk.expect_promised(bo, [wish("b", [25])])
  kiosk.move([(bo, 8)])
  _ = kiosk.run_until(6, [bo])
  expect kiosk.plan.queue[1..].map(promise => promise.ungranted) == [4_000, 6_000]
}

test "a laggard's download goes when the next passenger can't spare the time, and no sooner" {
  var kiosk = Kiosk.new(1, 0)
  spare = each(0, 1)
  ann = kiosk.arrive(10)
  bo = kiosk.arrive(10 + spare)
  _ = kiosk.ask(ann, [wish("a", [4])])
  _ = kiosk.ask(bo, [wish("b", [6])])
  _ = kiosk.run_until(2, [bo])
  expect kiosk.withdrawals([ann]) == if spare == 0 { ["WITHDRAWN a/4 behind"] } else { [] }
}

test "room is kept for the written pieces of a download that has ended, until they've gone" {
  var kiosk = Kiosk.new(1, 0)
  ann = kiosk.arrive(100)
  bo = kiosk.arrive(10)
  _ = kiosk.ask(ann, [wish("a", [9])])
  _ = kiosk.run_until(4, [])
  edition = take_output(edit kiosk, ann).piece?.edition.id else panic("there's a piece")
  if each(false, true) { kiosk.cancel(ann, edition) } else { kiosk.withdraw(ann, edition, :behind) }
  _ = kiosk.take_to_wake()
  _ = kiosk.run_until(5, [])
  expect kiosk.is_busy() and kiosk.take_to_wake().has(ann)

  left = each(1_000, 400, 0)
  kiosk.note_queue(ann, left)
  expect kiosk.ask_for_rest(bo, wish("b", [6]), 999 + left) == ["REFUSED b time"]
  expect kiosk.ask_for_rest(bo, wish("b", [6]), 1_000 + left) == ["PROMISED b/6 6000 v"]
}

test "bytes that haven't been sent can't be acknowledged" {
  var kiosk = Kiosk.new(1, 0)
  ann = kiosk.arrive(10)
  _ = kiosk.ask(ann, [wish("a", [6])])
  kiosk.fill_link()
  edition = EditionId { title: "a", name: "6" }
  expect kiosk.acknowledge(ann, edition, 250) fails :unsent
  expect take_output(edit kiosk, ann).piece?.size == 250
  expect kiosk.acknowledge(ann, edition, 251) fails :unsent
  kiosk.acknowledge(ann, edition, 250)
}

test "an acknowledgment for another edition of the title is ignored" {
  var kiosk = Kiosk.new(1, 0)
  ann = kiosk.arrive(10)
  _ = kiosk.ask(ann, [wish("a", [6])])
  kiosk.acknowledge(ann, EditionId { title: "a", name: "9" }, 250)
  expect not has_output(kiosk, ann)
}

test "one window covers all of a passenger's downloads, and a piece is 64 KiB at most" {
  var kiosk = Kiosk.new(1_000, 0)
  ann = kiosk.arrive(100)
  _ = kiosk.ask(ann, [wish("a", [510]), wish("b", [9_000])])
  _ = kiosk.run_until(5, [])

  var pieces = List<Piece>()
  while take_output(edit kiosk, ann).piece is some(piece) { pieces.push(piece) }
  expect pieces.sum(piece => piece.size) == 1_000_000
  expect pieces.map(piece => piece.size).max() == 65_536
  expect pieces.map(piece => piece.edition.id.title).is_sorted()
}

test "a window that's partly open lets only that much through" {
  var kiosk = Kiosk.new(1, 0)
  ann = kiosk.arrive(100)
  _ = kiosk.ask(ann, [wish("a", [9])])
  _ = kiosk.run_until(5, [])
  expect kiosk.deliver(ann).piece?.size == 1_000

  kiosk.acknowledge(ann, EditionId { title: "a", name: "9" }, 7)
  kiosk.fill_link()
  expect take_output(edit kiosk, ann).piece?.size == 7
}

// ## Resuming

fn Kiosk.ask_for_rest(edit self, id: PassengerId, wish: Wish, acknowledged: Size) -> List<Text> {
  @resume(id, Wish { ..wish, acknowledged })
  @listen(id)
}

test "a resumed download fits exactly when its unacknowledged bytes do" {
  var kiosk = Kiosk.new(1, 0)
  ann = kiosk.arrive(3)
  expect kiosk.ask_for_rest(ann, wish("a", [9]), 5_999) == ["REFUSED a time"]
  expect kiosk.ask_for_rest(ann, wish("a", [9, 4, 2]), 5_999) == ["OFFER a/2 2000"]
  expect kiosk.ask_for_rest(ann, wish("a", [9]), 6_000) == ["PROMISED a/9 9000 v"]
  expect kiosk.run_until(3, [ann]) == ["2750 DONE a/9"]
  expect kiosk.ask_for_rest(ann, wish("a", [9]), 9_000) == ["DONE a/9"]
}

test "going back for a bad piece counts it again, and can't take another passenger's time" {
  var kiosk = Kiosk.new(1, 0)
  ann = kiosk.arrive(5)
  bo = kiosk.arrive(9)
  _ = kiosk.ask(ann, [wish("a", [4])])
  _ = kiosk.ask(bo, [wish("b", [5])])
  _ = kiosk.run_until(1, [ann])
  expect kiosk.ask_for_rest(ann, wish("a", [4]), 1_250) == ["PROMISED a/4 4000 v"]
  expect kiosk.ask_for_rest(ann, wish("a", [4]), 1_249) == ["REFUSED a time"]
  expect kiosk.run_until(9, [ann, bo]) == ["6000 DONE b/5"]
}

test "a slow phone that goes back for a bad piece keeps its place, even for its last piece" {
  var kiosk = Kiosk.new(10_000, 0)
  (ann, bo) = (kiosk.arrive_with_speed(30, 1_000), kiosk.arrive(30))
  guide = wish("guide", [20_000])
  kiosk.expect_promised(ann, [guide])
  kiosk.expect_promised(bo, [wish("film", [200_000])])
  second = each(2, 19)
  _ = kiosk.run_until(second, [ann, bo])
  _ = kiosk.run_until(second + 1, [bo])

  acknowledged = second * 1_000_000 + 250_000
  expect kiosk.ask_for_rest(ann, guide, acknowledged) == ["PROMISED guide/20000 20000000 v"]
  expect kiosk.line() == [ann, bo]
  _ = kiosk.run_until(second + 2, [bo])
  expect kiosk.deliver(ann).piece?.offset == acknowledged
  expect kiosk.run_until(23, [ann, bo]).count(line => line.contains("DONE")) == 2
}

test "a download that's resumed from its start can't keep a place that would make another late" {
  var kiosk = Kiosk.new(10_000, 0)
  leave_at = each(21, 25)
  (ann, bo) = (kiosk.arrive(leave_at), kiosk.arrive(leave_at))
  guide = wish("guide", [100_000])
  kiosk.expect_promised(ann, [guide])
  kiosk.expect_promised(bo, [wish("film", [100_000])])
  _ = kiosk.run_until(5, [ann, bo])
  expect kiosk.ask_for_rest(ann, guide, 0) == ["REFUSED guide time"]
  expect kiosk.run_until(21, [ann, bo]) == ["15000 DONE film/100000"]
}

// Each of the crowd's downloads is for the end of a file, so that it can go back for more.
fn Kiosk.admit_crowd(edit self, crowd: Crowd) -> List<PassengerId> {
  ids = List.filled_by(4, who => @arrive_with_speed(crowd.flights[who] * 2, crowd.speeds[who]))
  for at, (who, size) in crowd.wants {
    _ = @ask_for_rest(ids[who], wish("t{at}", [6]), (6 - size) * 1_000)
  }

  ids
}

fn Kiosk.go_back(edit self, id: PassengerId, download: Download, acknowledged: Size) -> List<Text> {
  edition = download.edition
  @ask_for_rest(id, Wish { title: edition.id.title, editions: [edition] }, acknowledged)
}

fn bytes_in(line: [Promise]) -> List<(PassengerId, Size)> {
  line.map(promise => (promise.passenger, promise.ungranted))
}

test "whatever the speeds, a download that's resumed stands where the model has it" (
  crowd: Crowd,
  left: Kilobytes,
) {
  var kiosk = Kiosk.new(model.fast, 0)
  _ = kiosk.admit_crowd(crowd)
  for at, promise in kiosk.plan.queue {
    id = promise.passenger
    download =
      kiosk.lounge.passengers.at(id).downloads.first_where(each => { each.id == promise.download })

    var trial = copy kiosk
    _ = trial.go_back(id, download else panic("it has one"), (6 - left) * 1_000)
    expect bytes_in(trial.plan.queue)
      == bytes_in(model.after_resuming(kiosk.line_for_model(), at, left * 1_000))
  }
}

test "resuming with no piece lost changes nothing for anyone, at any time" (
  crowd: Crowd,
  second: ShortWalk,
) {
  var kiosk = Kiosk.new(model.fast, 0)
  ids = kiosk.admit_crowd(crowd)
  _ = kiosk.run_until(second, ids)
  for id in ids {
    for download in kiosk.lounge.passengers.at(id).downloads {
      var trial = copy kiosk
      expect trial.go_back(id, download, download.acknowledged)[0].starts_with("PROMISED")
      expect bytes_in(trial.plan.queue) == bytes_in(kiosk.plan.queue)
    }
  }
}

// ## Leaving

test "a passenger who leaves, or is replaced, frees the time of all their downloads" {
  var kiosk = Kiosk.new(1, 0)
  ann = kiosk.arrive(10)
  bo = kiosk.arrive(10)
  _ = kiosk.ask(ann, [wish("a", [2]), wish("b", [3]), wish("c", [4])])
  _ = kiosk.ask(bo, [wish("d", [1])])
  if each(false, true) { kiosk.leave(ann) } else { kiosk.dismiss_holder_of("pass 0") }

  expect kiosk.ask(bo, [wish("e", [10, 9])]) == ["OFFER e/9 9000"]
  expect kiosk.run_until(10, [bo]) == ["750 DONE d/1"]
}

test "only the whole of a pass replaces its holder" {
  var kiosk = Kiosk.new(1, 0)
  ann = kiosk.arrive(10)
  kiosk.dismiss_holder_of(each("", "pass", "0", "pass 00", "PASS 0"))
  expect kiosk.has(ann)
}

// ## Changes to the timetable

// Makes one change, which gives each of these passengers a new time to leave.
fn Kiosk.move(edit self, moves: [(PassengerId, Int)]) {
  times = Map.of(moves, ((id, leave_at)) => (@lounge.passengers.at(id).flight, leave_at))
  @follow_timetable(flight => leaving_at(try times.get(flight)))
}

fn Kiosk.withdrawals(edit self, ids: [PassengerId]) -> List<Text> {
  ids.flat_map(id => @listen(id)).filter(line => line.starts_with("WITHDRAWN"))
}

// If Ann moved alone, Cy's film would go to save hers, and then hers would go to save Bo's guide.
test "a change that moves several passengers withdraws the fewest for all of them together" {
  var kiosk = Kiosk.new(1, 0)
  ids = [kiosk.arrive(100), kiosk.arrive(101), kiosk.arrive(7)]
  (ann, bo) = each((ids[0], ids[1]), (ids[1], ids[0]))
  _ = kiosk.ask(ann, [wish("ann", [4])])
  _ = kiosk.ask(bo, [wish("bo", [1])])
  _ = kiosk.ask(ids[2], [wish("cy", [5])])

  kiosk.move([(ann, 4), (bo, 4)])
  expect kiosk.withdrawals(ids) == ["WITHDRAWN ann/4 moved"]
}

test "two passengers whose flights trade times both keep their promises" {
  var kiosk = Kiosk.new(1, 0)
  (first, second) = each((5, 10), (10, 5))
  ann = kiosk.arrive(first)
  bo = kiosk.arrive(second)
  _ = kiosk.ask(ann, [wish("a", [5])])
  _ = kiosk.ask(bo, [wish("b", [5])])

  kiosk.move([(ann, second), (bo, first)])
  expect kiosk.withdrawals([ann, bo]).is_empty()
}

test "after a delay, the promises that were already made can wait for a new request" {
  var kiosk = Kiosk.new(1, 0)
  ann = kiosk.arrive(5)
  bo = kiosk.arrive(6)
  _ = kiosk.ask(ann, [wish("a", [5])])
  expect kiosk.ask(bo, [wish("b", [6])]) == ["REFUSED b time"]

  kiosk.move([(ann, 11)])
  expect kiosk.withdrawals([ann, bo]).is_empty()
  expect kiosk.ask(bo, [wish("b", [6])]) == ["PROMISED b/6 6000 v"]
  expect kiosk.run_until(11, [ann, bo]) == ["5750 DONE b/6", "10750 DONE a/5"]
}

test "a slow device whose flight moves too early is told, though all its bytes have had their turn" {
  var kiosk = Kiosk.new(1, 0)
  ann = kiosk.arrive(100)
  _ = kiosk.ask(ann, [wish("a", [1])])
  _ = kiosk.run_until(5, [])

  kiosk.move([(ann, 4)])
  expect kiosk.withdrawals([ann]) == ["WITHDRAWN a/1 moved"]
}

test "an earlier flight withdraws a download exactly when what's left can't be sent in time" (
  size: Kilobytes,
  takes_pieces_for: ShortWalk,
  leave_at: Seconds,
) {
  var kiosk = Kiosk.new(1, 0), received = 0
  ann = kiosk.arrive(100)
  _ = kiosk.ask(ann, [wish("a", [size])])
  for second in 0..takes_pieces_for {
    _ = kiosk.run_until(second, [])
    while take_output(edit kiosk, ann).piece is some(piece) { received += piece.size }
  }

  _ = kiosk.run_until(5, [])
  kiosk.move([(ann, leave_at)])
  left = size * 1_000 - received
  is_too_late = left > 0 and left > (leave_at - 5) * 1_000
  expect kiosk.withdrawals([ann]).size == if is_too_late { 1 } else { 0 }
}

test "a slow device loses nothing by a delay, or by a change to someone else's flight" {
  var kiosk = Kiosk.new(1, 0)
  ann = kiosk.arrive(7)
  bo = kiosk.arrive(100)
  _ = kiosk.ask(ann, [wish("a", [2])])
  _ = kiosk.run_until(5, [])

  kiosk.move([(ann, each(7, 8)), (bo, 50)])
  expect kiosk.withdrawals([ann]).is_empty()
}

// Ann's last two kilobytes would fit by themselves, but not with the one that she has yet to take.
test "a download that can't be sent in time doesn't cost anyone else theirs" {
  var kiosk = Kiosk.new(1, 0)
  ann = kiosk.arrive(100)
  bo = kiosk.arrive(8)
  _ = kiosk.ask(ann, [wish("a", [3])])
  _ = kiosk.run_until(5, [])
  expect kiosk.ask(bo, [wish("b", [2])]) == ["PROMISED b/2 2000 v"]

  kiosk.move([(ann, 7)])
  expect kiosk.withdrawals([ann, bo]) == ["WITHDRAWN a/3 moved"]
}

test "a new gate is announced, even if the time to leave is the same" {
  var kiosk = Kiosk.new(1, 0)
  ann = kiosk.arrive(10)
  moved = Boarding { ..leaving_at(10), gate: "B2" }
  kiosk.follow_timetable(_ => moved)
  expect take_output(edit kiosk, ann).notices == [:news(:boarding(moved))]
}

// ## A phone's own speed

// Here the link carries 10,000 kB a second.
const film = wish("film", [60_000, 15_000])
const small_film = wish("film", [15_000])
const city_guide = wish("guide", [10_000])

fn Kiosk.state_speed(edit self, id: PassengerId, speed: Speed) -> List<Text> {
  @set_speed(id, speed)
  @listen(id)
}

fn Kiosk.arrive_with_speed(edit self, leave_at: Int, speed: Speed) -> PassengerId {
  id = @arrive(leave_at)
  expect @state_speed(id, speed) == ["SPEED {speed}"]
  id
}

fn Kiosk.expect_promised(edit self, id: PassengerId, wishes: [Wish]) {
  expect @ask(id, wishes).all(line => line.starts_with("PROMISED"))
}

test "wishes and offers go by the phone's speed, which covers all of its downloads" {
  var kiosk = Kiosk.new(10_000, 0)
  ann = kiosk.arrive_with_speed(20, 1_000)
  expect kiosk.ask(ann, [film]) == ["OFFER film/15000 15000000"]
  expect kiosk.ask(ann, [small_film, city_guide])
    == ["PROMISED film/15000 15000000 v", "REFUSED guide time"]
}

test "a resume goes by the phone's speed, which ends with the connection" {
  var kiosk = Kiosk.new(10_000, 0)
  ann = kiosk.arrive_with_speed(20, 1_000)
  expect kiosk.ask_for_rest(ann, film, 30_000_000) == ["OFFER film/15000 15000000"]
  expect kiosk.ask_for_rest(ann, film, 45_000_000) == ["PROMISED film/60000 60000000 v"]
  kiosk.dismiss_holder_of("pass 0")
  expect kiosk.ask(kiosk.arrive(20), [film]) == ["PROMISED film/60000 60000000 v"]
}

test "an offer doesn't cost a slow phone its place in the line" {
  var kiosk = Kiosk.new(10_000, 0)
  ann = kiosk.arrive_with_speed(20, 1_000)
  kiosk.expect_promised(ann, [city_guide])
  kiosk.expect_promised(kiosk.arrive(20), [film])
  expect kiosk.ask(ann, [wish("map", [9_000, 1])]) == ["OFFER map/1 1000"]
  kiosk.expect_promised(kiosk.arrive(10), [wish("epic", [100_000])])
}

test "two large downloads go to keep two or three slow ones, but not to keep one" {
  var kiosk = Kiosk.new(10_000, 0)
  fast = List.filled_by(2, _ => kiosk.arrive(100))
  slow = List.filled_by(each(1..=3), _ => kiosk.arrive_with_speed(3_600, 100))
  for id in fast { kiosk.expect_promised(id, [wish("epic", [400_000])]) }
  for id in slow { kiosk.expect_promised(id, [city_guide]) }
  kiosk.fill_link()

  kiosk.move([(slow[0], 120)])
  expect kiosk.withdrawals(fast + slow)
    == if slow.size == 1 {
      ["WITHDRAWN guide/10000 moved"]
    } else {
      List<Text>.filled(2, "WITHDRAWN epic/400000 moved")
    }
}

test "a lower speed withdraws the largest, and the newest of equals, until the rest are in time" {
  var kiosk = Kiosk.new(10_000, 0)
  ann = kiosk.arrive(10)
  kiosk.expect_promised(ann, [wish("a", [20]), wish("b", [30]), wish("c", [20]), wish("d", [10])])
  (speed, count) = each((8, 0), (7, 1), (5, 1), (4, 2), (1, 3))
  gone = ["b/30", "c/20", "a/20"][..count].map(edition => "WITHDRAWN {edition} behind")
  expect kiosk.state_speed(ann, speed) == ["SPEED {speed}"] + gone
}

test "a lower speed costs a phone its film, and its guide and the next download finish in time" {
  var kiosk = Kiosk.new(10_000, 0)
  (ann, bo) = (kiosk.arrive_with_speed(30, 5_000), kiosk.arrive(32))
  kiosk.expect_promised(ann, [film, city_guide])
  kiosk.fill_link()
  kiosk.expect_promised(bo, [wish("epic", [200_000])])
  expect kiosk.state_speed(ann, 1_000) == ["SPEED 1000", "WITHDRAWN film/60000 behind"]
  expect kiosk.run_until(32, [ann, bo]) == ["10000 DONE guide/10000", "20900 DONE epic/200000"]
}

test "a lower speed has to allow for the passenger's own outstanding bytes, and nobody else's" {
  var kiosk = Kiosk.new(10_000, 0)
  kiosk.expect_promised(kiosk.arrive(3_600), [film])
  _ = kiosk.run_until(5, [])
  ann = kiosk.arrive(15)
  kiosk.expect_promised(ann, [city_guide])
  kiosk.fill_link()
  expect kiosk.state_speed(ann, 1_000) == ["SPEED 1000"]
  expect kiosk.state_speed(ann, 999) == ["SPEED 999", "WITHDRAWN guide/10000 behind"]
}

test "once a lower speed has cost the last download, the rest are judged at their own place" {
  var kiosk = Kiosk.new(10_000, 0)
  ann = kiosk.arrive(12)
  kiosk.expect_promised(ann, [city_guide])
  kiosk.expect_promised(kiosk.arrive(12), [film])
  kiosk.expect_promised(ann, [small_film])
  expect kiosk.state_speed(ann, 1_000) == ["SPEED 1000", "WITHDRAWN film/15000 behind"]
}

// Bo has no time to spare once he has slowed down, so Ann's first can't go back ahead of him.
test "neither a higher speed nor a cancellation takes back a place in the line" {
  var kiosk = Kiosk.new(10_000, 0)
  (ann, bo) = (kiosk.arrive_with_speed(10, 5_000), kiosk.arrive(10))
  for id in [ann, bo] { kiosk.expect_promised(id, [city_guide]) }
  kiosk.expect_promised(ann, [small_film])
  expect kiosk.state_speed(bo, 1_000) == ["SPEED 1000"]

  if each(false, true) { kiosk.cancel(ann, small_film.editions[0].id) }
  expect kiosk.state_speed(ann, 50_000).last() == "SPEED 10000"
  expect kiosk.plan.queue[0].passenger == bo
}

test "a slow phone is sent its speed and 250 ms, for all its downloads, however often it's stated" {
  var kiosk = Kiosk.new(10_000, 0)
  ann = kiosk.arrive_with_speed(25, 1_000)
  kiosk.expect_promised(ann, [city_guide, small_film])
  for second in 0..5 {
    _ = kiosk.run_until(second, [ann])
    _ = kiosk.state_speed(ann, 1_000)
  }

  expect kiosk.run_until(25, [ann]) == ["9750 DONE guide/10000", "24750 DONE film/15000"]
}

test "a slow phone's pieces aren't made tiny, and a newcomer doesn't wait for its next turn" {
  var kiosk = Kiosk.new(10_000, 0), sizes = List<Int>()
  ann = kiosk.arrive_with_speed(3_600, 10)
  kiosk.expect_promised(ann, [city_guide])
  for now in 0..=100 {
    kiosk.advance(now)
    bo = kiosk.arrive_with_speed(7_200, 1)
    kiosk.expect_promised(bo, [wish("map", [1])])
    kiosk.fill_link()
    expect has_output(kiosk, bo)
    if kiosk.deliver(ann).piece is some(piece) { sizes.push(piece.size) }
  }

  expect sizes == [2_500, 500, 500]
}

// ## An earlier flight after a lower speed

// Returns each reader's lines, with the times that they came.
fn Kiosk.run_readers(edit self, edit readers: List<Reader>, end: Int) -> List<List<(Int, Text)>> {
  var heard = List.filled(readers.size, List<(Int, Text)>())
  for now in @plan.link.now + 50..=end * 1_000 by 50 {
    @fill_link()
    @advance(now)
    @check_progress()
    for who in 0..readers.size {
      for output in readers[who].read(edit self) {
        heard[who].extend(lines_of(output.notices).map(line => (now, line)))
      }
    }
  }

  heard
}

// After a second at the link's speed, a phone with ten minutes to go states and keeps to a lower
// one.
fn Kiosk.slow_down_midway(edit self, wishes: [Wish], speed: Speed) -> List<Reader> {
  var readers: List<Reader> = [Reader { id: @arrive(600), speed: 10_000 }]
  @expect_promised(readers[0].id, wishes)
  _ = @run_readers(edit readers, 1)
  @fill_link()
  @set_speed(readers[0].id, speed)
  readers[0].speed = speed
  readers[0].credit = 0
  _ = @run_readers(edit readers, 2)
  readers
}

// The times to leave are in seconds. Returns what's withdrawn, which has to be at the change.
fn Kiosk.hurry_first(edit self, edit readers: List<Reader>, times: [Int]) -> List<Text> {
  _ = @run_readers(edit readers, 3)
  @move([(readers[0].id, times[0])])
  var outbox = Outbox()
  outbox.add(@lounge.passengers.at(readers[0].id).notices)
  expect outbox.take_out(0).starts_with("BOARDING")
  notices = readers.flat_map(reader => @lounge.passengers.at(reader.id).notices)
  lost = lines_of(notices).filter(line => line.starts_with("WITHDRAWN"))

  // Her phone has time for all that she keeps. A promise has no margin, so it takes half a second
  // more to be sure of finishing.
  unwritten = @lounge.passengers.at(readers[0].id).downloads.sum(each => each.unwritten())
  spare_ms =
    (times[0] - 3) * 1_000 - (unwritten + (readers[0].piece?.size else 0)) / readers[0].speed
  expect spare_ms >= 0 or unwritten == 0
  if spare_ms < 500 { return lost }

  for who, heard in @run_readers(edit readers, (times.max() else 0) + 1) {
    expect @lounge.passengers.at(readers[who].id).downloads.is_empty()
    for (at, line) in heard {
      expect not line.ends_with("behind") and at <= max(times[who] * 1_000, 3_000) + 100
    }
  }

  lost
}

test "after a lower speed, an earlier flight withdraws the one download that can't finish" {
  var kiosk = Kiosk.new(10_000, 0), times: List<Int> = [35]
  var readers =
    kiosk.slow_down_midway([wish("guide", [each(11_500, 12_000)]), wish("map", [3_000])], 100)
  if each(true, false) {
    times.push(30)
    readers.push(Reader { id: kiosk.arrive(30), speed: 10_000 })
    kiosk.expect_promised(readers[1].id, [wish("film", [180_000])])
  }

  expect kiosk.hurry_first(edit readers, times) == ["WITHDRAWN map/3000 moved"]
}

// The guide is the larger, but it has had its last turn, and the map would have to wait for the
// film.
test "of two downloads that a slowed phone has no time for together, the one that waits goes" {
  var kiosk = Kiosk.new(10_000, 0)
  var readers = kiosk.slow_down_midway([wish("guide", [12_450]), wish("map", [1_500])], 100)
  readers.push(Reader { id: kiosk.arrive(20), speed: 10_000 })
  kiosk.expect_promised(readers[1].id, [wish("film", [170_000])])
  expect kiosk.hurry_first(edit readers, [30, 20]) == ["WITHDRAWN map/1500 moved"]
}

test "a slowed phone isn't taken to have stalled over bytes that had their turn before" {
  var kiosk = Kiosk.new(10_000, 0)
  var readers = kiosk.slow_down_midway([wish("guide", [10_100]), wish("map", [450])], 70)
  for (leave_at, size) in [(13, 69_500), (11, 39_500)] {
    readers.push(Reader { id: kiosk.arrive(leave_at), speed: 10_000 })
    kiosk.expect_promised(readers[readers.size - 1].id, [wish("film", [size])])
  }

  expect kiosk.hurry_first(edit readers, [10, 13, 11]).is_empty()
}

type OneToThirty = Int where 1 <= it <= 30
type Extras = List<OneToThirty> where it.size <= 4
type Rivals = List<(OneToThirty, Seconds)> where it.size <= 3

// The most downloads that README.md's sums have time for, with half a second to spare. It tries
// every choice of them, and counts all that the phones have yet to read.
fn Kiosk.most_in_time(self, readers: [Reader], times: [Int]) -> Int {
  line = List
    .filled_by(readers.size, who => who)
    .sorted_by(who => (times[who], -who))
    .flat_map(
      who => @lounge.passengers.at(readers[who].id).downloads.map(each => (who, each.unwritten()))
    )

  var most = 0
  for choice in 0..1 << line.size {
    var count = 0, bytes = List.filled(readers.size, 0), is_in_time = true
    for at, (who, unwritten) in line {
      if (choice >> at) % 2 == 0 { continue }
      count += 1
      bytes[who] += unwritten
      own = bytes[who] + (readers[who].piece?.size else 0)
      ms = (bytes.sum() - bytes[who]) / 10_000 + own / readers[who].speed
      if unwritten > 0 and @plan.link.now + ms + 500 > times[who] * 1_000 { is_in_time = false }
    }

    if is_in_time { most = max(most, count) }
  }

  most
}

test "whatever a phone had in hand when it slowed, the fewest go, and the rest are done in time" (
  first: OneToThirty,
  extras: Extras,
  speed: OneToThirty,
  rivals: Rivals,
  leave_at: OneToThirty,
) {
  var kiosk = Kiosk.new(10_000, 0), times: List<Int> = [3 + leave_at]
  sizes = [10_000 + first * 100] + extras.map(extra => extra * 50)
  var readers = kiosk.slow_down_midway(
    List.filled_by(sizes.size, at => wish("t{at}", [sizes[at]])),
    50 + speed * 10,
  )
  for (seconds, spare) in rivals {
    times.push(4 + seconds / 2 + spare + times.size)
    readers.push(Reader {
      id: kiosk.join("pass", "AF{times.size}", leaving_at(times[times.size - 1])),
      speed: 10_000,
    })

    kiosk.request(readers[readers.size - 1].id, [wish("film", [seconds * 5_000 - 500])])
  }

  _ = kiosk.run_readers(edit readers, 3)
  count = readers.sum(reader => kiosk.lounge.passengers.at(reader.id).downloads.size)
  most = kiosk.most_in_time(readers, times)
  expect kiosk.hurry_first(edit readers, times).size <= count - most
}

// ## Delays

const long_guide = wish("guide", [15_000])
const long_film = wish("film", [180_000])

// Ann's phone is slow, and she would be late if she had to wait for Bo's film.
fn Kiosk.promise_guide_and_film(edit self) -> (PassengerId, PassengerId) {
  (ann, bo) = (@arrive_with_speed(20, 1_000), @arrive(21))
  @expect_promised(ann, [long_guide])
  @expect_promised(bo, [long_film])
  (ann, bo)
}

fn Kiosk.line(self) -> List<PassengerId> { @plan.queue.map(promise => promise.passenger) }

test "a further wish joins the downloads at a kept place, and goes by the new time to leave" {
  var kiosk = Kiosk.new(10_000, 0)
  (ann, bo) = kiosk.promise_guide_and_film()
  _ = kiosk.run_until(each(0, 1), [ann, bo])
  kiosk.move([(ann, 30)])
  _ = kiosk.listen(ann)
  kiosk.expect_promised(ann, [wish("map", [5_000])])
  expect kiosk.run_until(21, [ann, bo])
    == ["14750 DONE guide/15000", "19750 DONE map/5000", "19750 DONE film/180000"]
}

test "a wish doesn't move a kept place behind someone who leaves at just that time" {
  var kiosk = Kiosk.new(10_000, 0)
  (ann, bo) = (kiosk.arrive_with_speed(20, 1_000), kiosk.join("bo", "AF1", leaving_at(20)))
  kiosk.expect_promised(ann, [long_guide])
  kiosk.request(bo, [long_film])
  kiosk.move([(ann, 30)])
  _ = kiosk.listen(ann)
  kiosk.expect_promised(ann, [wish("map", [5_000])])
  expect kiosk.line() == [ann, ann, bo]
}

test "going back for a bad piece, or changing to another edition, doesn't lose a kept place" {
  var kiosk = Kiosk.new(10_000, 0)
  (ann, bo) = kiosk.promise_guide_and_film()
  kiosk.move([(ann, 22)])
  _ = kiosk.run_until(1, [ann, bo])
  expect kiosk.ask_for_rest(ann, long_guide, 500_000) == ["PROMISED guide/15000 15000000 v"]

  kiosk.cancel(ann, long_guide.editions[0].id)
  _ = kiosk.listen(ann)
  kiosk.expect_promised(ann, [city_guide])
  expect kiosk.line() == [ann, bo]
}

test "a passenger who had no download, or whose last is done, wishes by their own time to leave" {
  var kiosk = Kiosk.new(10_000, 0)
  (ann, bo) = kiosk.promise_guide_and_film()
  cy = kiosk.arrive(19)
  kiosk.move([(ann, 30), (cy, 3_600)])
  _ = kiosk.run_until(15, [ann, bo, cy])
  kiosk.expect_promised(ann, [wish("map", [1_000])])
  kiosk.expect_promised(cy, [long_film])
  expect kiosk.line() == [bo, ann, cy]
}

test "a fast phone keeps its place too, if it would be late behind one that has been kept" {
  var kiosk = Kiosk.new(10_000, 0)
  (ann, bo, cy) = (kiosk.arrive_with_speed(20, 1_000), kiosk.arrive(21), kiosk.arrive(1))
  kiosk.expect_promised(ann, [long_guide])
  kiosk.expect_promised(bo, [long_film])
  kiosk.expect_promised(cy, [city_guide])
  kiosk.move([(ann, 22)])
  kiosk.move([(cy, 21)])
  expect kiosk.withdrawals([ann, bo, cy]).is_empty()
  expect kiosk.line() == [cy, ann, bo]
}

test "a kept place is given up at any change to the timetable, once everything is in time" {
  var kiosk = Kiosk.new(10_000, 0)
  (ann, bo) = kiosk.promise_guide_and_film()
  kiosk.move([(ann, 30)])
  _ = kiosk.run_until(2, [ann, bo])
  kiosk.move([])
  expect kiosk.line() == [ann, bo]

  _ = kiosk.run_until(4, [ann, bo])
  expect kiosk.line() == [ann, bo]
  kiosk.move([])
  expect kiosk.line() == [bo, ann]
}

test "a phone that stalls at a kept place loses its download if the next in line can't wait" {
  var kiosk = Kiosk.new(10_000, 0)
  (ann, bo) = (kiosk.arrive_with_speed(20, 5_000), kiosk.arrive(21))
  kiosk.expect_promised(ann, [wish("guide", [50_000])])
  kiosk.expect_promised(bo, [wish("film", [160_000])])
  kiosk.move([(ann, 25)])
  _ = kiosk.run_until(3, [bo])
  expect kiosk.withdrawals([ann]) == ["WITHDRAWN guide/50000 behind"]
}

test "a phone that stalls behind a kept place is held back, and not withdrawn, for its sake" {
  var kiosk = Kiosk.new(10_000, 0)
  (ann, bo) = (kiosk.arrive_with_speed(20, 1_000), kiosk.arrive(21))
  kiosk.expect_promised(ann, [long_guide])
  kiosk.expect_promised(bo, [wish("film", [100_000])])
  kiosk.move([(ann, 22)])
  _ = kiosk.listen(ann)
  kiosk.expect_promised(ann, [wish("map", [7_000])])
  _ = kiosk.run_until(3, [ann])
  expect kiosk.lounge.passengers.at(bo).conduct.is_held_back
  expect kiosk.withdrawals([ann, bo]).is_empty()
}

test "a phone that's no longer slow gives up its kept place, and any other speed leaves it" {
  var kiosk = Kiosk.new(10_000, 0)
  (ann, bo) = kiosk.promise_guide_and_film()
  kiosk.move([(ann, 30)])
  speed = each(500, 1_000, 9_999, 10_000)
  expect kiosk.state_speed(ann, speed).last() == "SPEED {speed}"
  expect kiosk.line() == if speed == 10_000 { [bo, ann] } else { [ann, bo] }
  expect kiosk.ask(kiosk.arrive(21), [wish("map", [20_000])])[0].starts_with("PROMISED")
    == (speed == 10_000)
}

test "a phone that's no longer slow keeps its place if it would be late behind another" {
  var kiosk = Kiosk.new(10_000, 0)
  (ann, bo) = kiosk.promise_guide_and_film()
  cy = kiosk.arrive(22)
  kiosk.expect_promised(cy, [city_guide])
  kiosk.move([(ann, 23), (cy, 60)])
  kiosk.leave(bo)
  _ = kiosk.listen(cy)
  kiosk.expect_promised(cy, [wish("epic", [300_000])])
  _ = kiosk.state_speed(ann, 10_000)
  expect kiosk.line() == [ann, cy, cy]
}

test "an earlier flight leaves kept places alone, unless fewer would be withdrawn without them" {
  var kiosk = Kiosk.new(10_000, 0)
  (ann, bo) = kiosk.promise_guide_and_film()
  (cy, di) = (kiosk.arrive(40), kiosk.arrive(100))
  count = each(1, 4)
  kiosk.expect_promised(cy, List.filled_by(4, at => wish("t{at}", [50_000])))
  kiosk.expect_promised(di, List.filled_by(count, at => wish("t{at}", [100_000])))
  kiosk.move([(ann, 22), (cy, 3_600)])

  kiosk.move([(di, 45)])
  expect kiosk.withdrawals([ann, bo, cy, di]) == ["WITHDRAWN film/180000 moved"]
  expect kiosk.line().last() == if count == 1 { di } else { cy }
}

// Takes the largest download that fits, up to that many kB, so that there's often no time to spare.
fn Kiosk.take_the_most(edit self, id: PassengerId, most: Int) {
  for size in reverse 1..=most {
    if @ask(id, [wish("t{@lounge.last_id}", [size])])[0].starts_with("PROMISED") { return }
  }
}

// Each of four passengers is delayed by that many seconds. Then some ask for more, a phone may
// become fast, and time passes.
data Delay {
  seconds: [ShortWalk; 4],
  wants: List<(Member, Kilobytes)>,
  speeds_up: Member? = none,
  lasts: ShortWalk = 0,
}

type Delays = List<Delay> where it.size <= 5

test "whatever the speeds, delays withdraw nothing, and every download ends by its new time" (
  crowd: Crowd,
  delays: Delays,
) {
  var kiosk = Kiosk.new(model.fast, 0), times = List<Int>(), ids = List<PassengerId>()
  for who, speed in crowd.speeds {
    times.push(crowd.flights[who] + 3)
    ids.push(kiosk.join("pass {who}", "KL{who}", leaving_at(times[who])))
    kiosk.set_speed(ids[who], speed)
  }

  for delay in [Delay { seconds: [0; 4], wants: crowd.wants }] + delays {
    for who, seconds in delay.seconds { times[who] += seconds }
    kiosk.move(List.filled_by(4, who => (ids[who], times[who])))
    expect kiosk.withdrawals(ids).is_empty()
    for (who, size) in delay.wants { kiosk.take_the_most(ids[who], size * 4) }
    if delay.speeds_up is some(who) { kiosk.set_speed(ids[who], model.fast) }
    if delay.lasts > 0 { kiosk.expect_in_time_for(delay.lasts, ids, times) }
  }

  kiosk.expect_in_time_for(22, ids, times)
}

fn Kiosk.expect_in_time_for(edit self, seconds: Int, ids: [PassengerId], times: [Int]) {
  start = @plan.link.now / 1_000
  for second in start..=start + seconds {
    expect not @run_until(second, ids).any(line => line.contains("WITHDRAWN"))
    for who, id in ids {
      expect second < times[who] or @lounge.passengers.at(id).downloads.is_empty()
    }
  }
}

// ## Rebooking

// Returns what's said after the passenger has been told of their new flight.
fn Kiosk.rebook_for(edit self, id: PassengerId, leave_at: Int) -> List<Text> {
  @rebook(id, "AF{leave_at}", leaving_at(leave_at))
  lines = @listen(id)
  expect lines[0] == protocol.boarding_line(leaving_at(leave_at)).trim_end()
  lines[1..]
}

test "a rebooking keeps as many as there's time for, and the largest and newest go" {
  var kiosk = Kiosk.new(1, 0)
  ann = kiosk.arrive(100)
  kiosk.expect_promised(ann, [wish("a", [2]), wish("b", [3]), wish("c", [2]), wish("d", [1])])
  (leave_at, count) = each((8, 0), (7, 1), (5, 1), (4, 2), (1, 3), (0, 4), (-60, 4))
  gone = ["b/3", "c/2", "a/2", "d/1"][..count].sorted()
  expect kiosk.rebook_for(ann, leave_at) == gone.map(edition => "WITHDRAWN {edition} moved")
}

// If staff had moved Ann's flight, Bo's film would have gone to save her three.
test "a rebooking takes nobody else's promise, even to save several of its own" {
  var kiosk = Kiosk.new(1, 0)
  (ann, bo) = (kiosk.arrive(100), kiosk.arrive(10))
  kiosk.expect_promised(bo, [wish("film", [9])])
  kiosk.expect_promised(ann, ["a", "b", "c"].map(title => wish(title, [1])))
  expect kiosk.rebook_for(ann, each(5, 10)) == ["WITHDRAWN b/1 moved", "WITHDRAWN c/1 moved"]
  expect kiosk.run_until(10, [ann, bo]).map(line => line.contains("DONE")) == [true, true]
}

test "a rebooking leaves room for what a stalled passenger could still draw" {
  var kiosk = Kiosk.new(1, 0)
  (ann, bo, stalled) = (kiosk.arrive(200), kiosk.arrive(15), kiosk.arrive(100))
  kiosk.expect_promised(stalled, [wish("epic", [9])])
  _ = kiosk.run_until(5, [])
  kiosk.expect_promised(bo, [wish("film", [6])])
  size = each(3, 4)
  kiosk.expect_promised(ann, [wish("a", [size])])
  expect kiosk.rebook_for(ann, each(14, 15)).is_empty() == (size == 3)
}

test "a rebooking counts the passenger's own pieces that are waiting, but not once they've gone" {
  var kiosk = Kiosk.new(1, 0)
  ann = kiosk.arrive(100)
  kiosk.expect_promised(ann, [wish("a", [3]), wish("b", [2])])
  _ = kiosk.run_until(5, [])
  expect kiosk.rebook_for(ann, each(7, 9)) == ["WITHDRAWN a/3 moved"]
}

test "a rebooking withdraws a download that has had its last turn, unless it's all written" {
  var kiosk = Kiosk.new(1, 0)
  ann = kiosk.arrive(100)
  kiosk.expect_promised(ann, [wish("a", [1])])
  _ = kiosk.run_until(5, [])
  (is_written, leave_at) = (each(false, true), each(5, 6))
  if is_written { expect take_output(edit kiosk, ann).piece?.size == 1_000 }
  expect kiosk.rebook_for(ann, leave_at).is_empty() == (is_written or leave_at == 6)
}

test "a slow phone that rebooks to a later flight keeps its place only if it needs it" {
  var kiosk = Kiosk.new(10_000, 0)
  (ann, bo) = kiosk.promise_guide_and_film()
  leave_at = each(20, 22, 32, 33)
  expect kiosk.rebook_for(ann, leave_at).is_empty()
  expect kiosk.line() == if leave_at < 33 { [ann, bo] } else { [bo, ann] }
  expect kiosk.run_until(leave_at, [ann, bo]).count(line => line.contains("DONE")) == 2
}

test "a rebooking doesn't move a passenger back to where a stalled phone could make them late" {
  var kiosk = Kiosk.new(10_000, 0)
  stalled = kiosk.arrive(3_600)
  kiosk.expect_promised(stalled, [film])
  _ = kiosk.run_until(2, [])
  (ann, bo) = (kiosk.arrive_with_speed(20, 1_000), kiosk.arrive(21))
  kiosk.expect_promised(ann, [long_guide])
  kiosk.expect_promised(bo, [wish("film", [100_000])])
  leave_at = each(27, 28)
  expect kiosk.rebook_for(ann, leave_at).is_empty()
  expect kiosk.line()[0] == if leave_at == 27 { ann } else { bo }
}

test "naming the present flight, or someone else's rebooking, leaves a kept place alone" {
  var kiosk = Kiosk.new(10_000, 0)
  (ann, bo) = kiosk.promise_guide_and_film()
  kiosk.move([(ann, 30)])
  _ = kiosk.run_until(4, [ann, bo])  // She would now be in time behind the film.
  if each(false, true) {
    kiosk.rebook(ann, "KL20", leaving_at(30))
    expect take_output(edit kiosk, ann).notices == [:answer(:boarding(leaving_at(30)))]
  } else {
    expect kiosk.rebook_for(bo, each(20, 22)).is_empty()
  }

  expect kiosk.line() == [ann, bo]
}

test "at a kept place, a rebooking keeps a larger download if the smaller would have to wait" {
  var kiosk = Kiosk.new(10_000, 0)
  (ann, bo) = kiosk.promise_guide_and_film()
  (cy, di) = (kiosk.arrive(25), kiosk.arrive(25))  // They share a flight.
  for (id, title, size) in [(cy, "a", 20_000), (di, "b", 20_000), (cy, "c", 10_000)] {
    kiosk.expect_promised(id, [wish(title, [size])])
  }

  kiosk.move([(ann, 22), (cy, 100)])
  for id in [cy, di] { _ = kiosk.listen(id) }
  kiosk.expect_promised(di, [wish("d", [100_000])])
  expect kiosk.line() == [ann, bo, cy, di, di, cy]
  expect kiosk.rebook_for(cy, 25) == ["WITHDRAWN c/10000 moved"]
}

// Another flight than the one that they're on, and one that nobody else has.
fn Kiosk.other_flight(self, id: PassengerId) -> Name {
  if @lounge.passengers.at(id).flight == "A{Int(id)}" { "B{Int(id)}" } else { "A{Int(id)}" }
}

// The model knows nothing of walks.
fn Kiosk.line_for_model(self) -> List<Promise> {
  @plan.queue.map(promise => {
    departure = Departure { boarding: promise.departure.leave_by(), walk_seconds: 0 }
    Promise { ..promise, departure }
  })
}

data Rebooking { after: Delay, who: Member, leave_at: Seconds }
type Rebookings = List<Rebooking> where it.size <= 4

test "whatever the speeds and places, a rebooking keeps what the model does, and that's in time" (
  crowd: Crowd,
  rebookings: Rebookings,
) {
  var kiosk = Kiosk.new(model.fast, 0), times = List<Int>(), ids = List<PassengerId>()
  for who, speed in crowd.speeds {
    times.push(crowd.flights[who] + 3)
    ids.push(kiosk.join("pass {who}", "KL{who}", leaving_at(times[who])))
    kiosk.set_speed(ids[who], speed)
    _ = kiosk.listen(ids[who])
  }

  for (who, size) in crowd.wants { kiosk.take_the_most(ids[who], size * 2) }
  for Rebooking { after, who, leave_at } in rebookings {
    for each_one, seconds in after.seconds { times[each_one] += seconds }
    kiosk.move(List.filled_by(4, each_one => (ids[each_one], times[each_one])))
    expect kiosk.withdrawals(ids).is_empty()
    for (asker, size) in after.wants.first_items(4) { kiosk.take_the_most(ids[asker], size) }

    id = ids[who]
    line = model.after_rebooking(kiosk.line_for_model(), id, leave_at * 1_000)
    kiosk.rebook(id, kiosk.other_flight(id), leaving_at(leave_at))
    kept = kiosk.line_for_model()
    expect kept == line.filter(promise => promise.passenger != id or kept.has(promise))
    expect model.is_in_time(kept) and model.score(kept) == model.best_score_for(id, line)
    expect kiosk.withdrawals([id]).size == line.size - kept.size
    expect leave_at < times[who] or kept.size == line.size
    times[who] = leave_at
  }

  kiosk.expect_in_time_for(times.max() else 0, ids, times)
}

// ## Answers

test "answers have half of what phones leave of the link, and otherwise a small share" {
  var kiosk = Kiosk.new(10_000, 0)
  (leave_at, speed, percent) =
    each((62, 10_000, 10), (60, 10_000, 1), (20, 1_000, 45), (20, 9_900, 1))
  ann = kiosk.arrive_with_speed(leave_at, speed)
  expect kiosk.percent_for_answers() == 50
  kiosk.expect_promised(ann, [city_guide])
  expect kiosk.percent_for_answers() == percent
}

test "the time that answers take comes out of what a promise can spare, and never withdraws it" {
  var kiosk = Kiosk.new(1, 0)
  ann = kiosk.arrive(5)
  kiosk.note_answers(9_000)  // These had the link to themselves.
  kiosk.expect_promised(ann, [wish("a", [4])])
  (bytes, done_at) = each((500, 4_250), (3_000, 4_750))
  kiosk.note_answers(bytes)
  expect kiosk.run_until(5, [ann]) == ["{done_at} DONE a/4"]
}

// ## A full kiosk

test "a newcomer replaces a passenger who is idle or should have left, and never one who's waiting" {
  var kiosk = Kiosk.new(1, 0)
  ids = List.filled_by(max_passengers, i => kiosk.arrive(if i == 7 { 1 } else { 5_000 }))
  for id in ids[..999] { _ = kiosk.ask(id, [wish("a", [1])]) }

  _ = kiosk.ask(kiosk.arrive(5_000), [wish("a", [1])])
  expect ids.filter(id => not kiosk.has(id)) == [ids[999]]
  expect kiosk.arrive(5_000) fails :full

  _ = kiosk.run_until(2, [])
  _ = kiosk.arrive(5_000)
  expect ids.filter(id => not kiosk.has(id)) == [ids[7], ids[999]]
}

test "the earliest idle passenger gives way, and their connection is woken to close" {
  var kiosk = Kiosk.new(1, 0)
  ids = List.filled_by(max_passengers, i => kiosk.arrive(if i == 0 { 2 } else { 5_000 }))
  _ = kiosk.ask(ids[0], [wish("a", [1])])
  _ = kiosk.run_until(1, [])
  expect take_output(edit kiosk, ids[0]).piece?.size == 1_000
  _ = kiosk.run_until(2, [])

  // The first passenger has to leave just now, and so isn't yet overdue.
  _ = kiosk.arrive(5_000)
  expect ids.filter(id => not kiosk.has(id)) == [ids[1]]

  _ = kiosk.run_until(3, [])
  _ = kiosk.take_to_wake()
  _ = kiosk.arrive(5_000)
  expect ids.filter(id => not kiosk.has(id)) == [ids[0], ids[1]]
  expect kiosk.take_to_wake().has(ids[0])
}

// ## Any mix of events

type Step =
  | want(Who, Kilobytes)
  | cancel(Who)
  | move(Who, Seconds)
  | rebook(Who, Seconds)
  | stall(Who)
  | wake(Who)
  | speed(Who, PhoneSpeed)
  | pass_a_moment(Seconds)  // in units of 5 ms
  | pass_time

// What one passenger has seen. Each edition's title is used only once.
data Traveler {
  id: PassengerId,
  leave_at: Int,
  is_stalled: Bool = false,
  has_stalled: Bool = false,
  speed: Int,
  // when a slow phone will have taken its pieces, in twelfths of a millisecond
  busy_until: Int = 0,
  received: Map<EditionId, Int> = Map(),  // for each promise that they're waiting on
}

fn Traveler.listen(edit self, edit kiosk: Kiosk, step: Step) {
  if @is_stalled { return }
  for Output { notices, piece } in keep_up(edit kiosk, @id) {
    for notice in notices { @hear(notice, step) }
    got = piece else continue
    expect @received.get(got.edition.id) == got.offset
    @received[got.edition.id] = got.offset + got.size
    if @speed < kiosk.plan.link.speed and not @has_stalled {
      @take_slowly(got, kiosk.plan.link.now)
    }
  }
}

// At the stated speed, each piece is taken within 250 ms, and before the time to leave.
fn Traveler.take_slowly(edit self, piece: Piece, now: Int) {
  @busy_until = max(@busy_until, now * 12) + piece.size * 12 / @speed
  expect @busy_until <= min(now + 250, @leave_at * 1_000) * 12
}

fn Traveler.change_speed(edit self, edit kiosk: Kiosk, stated: PhoneSpeed) {
  link = kiosk.plan.link
  speed = min(stated, link.speed)
  bytes_left = max(@busy_until - link.now * 12, 0) * min(speed, @speed) / 12
  @busy_until = if speed < link.speed { link.now * 12 + bytes_left * 12 / speed } else { 0 }

  kiosk.set_speed(@id, stated)
  if speed < replace(edit @speed, speed) and not @is_stalled {
    for notice in kiosk.deliver(@id).notices {
      if notice is :news(:withdrawn(edition, :behind)) { @received.swap_remove(edition) }
    }
  }
}

// An earlier flight may cost this passenger a download, as a change of gate may, but nobody else.
fn Traveler.rebook(edit self, edit kiosk: Kiosk, leave_at: Seconds) {
  kiosk.rebook(@id, kiosk.other_flight(@id), leaving_at(leave_at))
  if leave_at < replace(edit @leave_at, leave_at) { @listen(edit kiosk, :move(0, leave_at)) }
}

fn Traveler.hear(edit self, notice: Notice, step: Step) {
  match notice {
    :answer(:promised(edition)) => @received[edition.id] = 0
    :news(:done(edition)) =>
      expect @received.swap_remove(edition) == (edition.name.to_int() else 0) * 1_000
    :news(:withdrawn(edition, reason)) => {
      expect @received.swap_remove(edition) is not none

      // Someone who keeps up only loses a promise by canceling it or by a change of gate.
      expect @has_stalled or (reason is :moved and step is :move(_, _))
    }
    :answer(:canceled(edition)) => expect @received.swap_remove(edition) is not none
    :news(:boarding(_)) => {}
    :answer(:welcome(_) | :boarding(_) | :done(_) | :speed(_) | :offer(_) | :refused(_, _)) => {}
    :answer(:titles(_) | :editions(_) | :rejected(_)) => panic("only the clerk says that")
  }
}

fn take_step(edit kiosk: Kiosk, edit travelers: List<Traveler>, step: Step) {
  match step {
    :want(who, size) => kiosk.request(travelers[who].id, [wish("t{kiosk.lounge.last_id}", [size])])
    :cancel(who) => if travelers[who].received.keys().first() is some(edition) {
      kiosk.cancel(travelers[who].id, edition)
    }
    :move(who, leave_at) => {
      travelers[who].leave_at = leave_at
      flight = kiosk.lounge.passengers.at(travelers[who].id).flight
      kiosk.follow_timetable(name => if name == flight { leaving_at(leave_at) } else { none })
    }
    :rebook(who, leave_at) => travelers[who].rebook(edit kiosk, leave_at)
    :stall(who) => travelers[who] = Traveler {
      ..travelers[who],
      is_stalled: true,
      has_stalled: true,
    }
    :wake(who) => travelers[who].is_stalled = false
    :speed(who, speed) => travelers[who].change_speed(edit kiosk, speed)
    :pass_a_moment(length) => kiosk.advance(kiosk.plan.link.now + length * 5)
    :pass_time => {
      kiosk.advance(kiosk.plan.link.now + 200)
      kiosk.check_progress()
    }
  }

  kiosk.fill_link()
  for edit traveler in travelers { traveler.listen(edit kiosk, step) }
}

test "whatever the others do, a passenger who keeps up has each download in time" (
  steps: List<Step>,
) {
  expect_promises_kept(1, steps)
}

test "whatever the speeds, a phone that keeps up is paced, and has each download in time" (
  speeds: [PhoneSpeed; 3],
  steps: List<Step>,
) {
  expect_promises_kept(model.fast, List.filled_by(3, who => Step.speed(who, speeds[who])) + steps)
}

fn expect_promises_kept(speed: Speed, steps: [Step]) {
  var kiosk = Kiosk.new(speed, 0), travelers = List<Traveler>()
  for leave_at in [5, 9, 14] {
    travelers.push(Traveler { id: kiosk.arrive(leave_at), leave_at, speed })
  }

  // A wait is long enough to run out a stalled passenger's window.
  for step in steps {
    take_step(edit kiosk, edit travelers, step)
    for _ in 0..(if step is :pass_time { 10 } else { 0 }) { tick(edit kiosk, edit travelers) }
  }

  while kiosk.plan.link.now <= 16_000 { tick(edit kiosk, edit travelers) }
  expect not kiosk.has_promises()
  for who in 0..3 { take_step(edit kiosk, edit travelers, :wake(who)) }
  expect travelers.all(traveler => traveler.received.is_empty())
}

fn tick(edit kiosk: Kiosk, edit travelers: List<Traveler>) {
  take_step(edit kiosk, edit travelers, :pass_time)
  for traveler in travelers {
    is_waiting = not traveler.is_stalled and not traveler.received.is_empty()
    expect not is_waiting or kiosk.plan.link.now <= traveler.leave_at * 1_000
  }
}

// ## Against a ledger

type Choice = Int where 0 <= it <= 5
type ShortList = List<Choice> where it.size <= 4
data Move { boards_in: Seconds, walk: ShortWalk }

type Event =
  | want(Who, ShortList)
  | resume(Who, Choice, acknowledged: Kilobytes)
  | cancel(Who, Choice)
  | reconnect(Who)
  | move([Move?; 3])
  | stall_or_wake(Who)
  | pass_a_second

// There are few titles, so that a wish often names one that's under way.
fn wish_for(choice: Choice) -> Wish {
  match choice {
    0..=2 => wish("film", [6, 3, 1][choice..])
    3 | 4 => wish("guide", [4, 2][choice - 3..])
    else => wish("map", [1])
  }
}

// A kiosk with three passengers, and the ledger of what they've been told.
data Trial {
  kiosk: Kiosk = Kiosk.new(1, 0),
  ids: List<PassengerId> = [],
  ledger: Ledger = Ledger {},
}

fn Trial.join(edit self, who: Who) -> PassengerId {
  @kiosk.join("pass {who}", "KL{who}", @ledger.boardings[who])
}

// Like the hub, this only sends to those that the kiosk wakes. Returns what each was told.
fn Trial.deliver(edit self) -> List<List<Notice>> {
  var heard = List.filled(3, List<Notice>())
  for id in @kiosk.take_to_wake() {
    who = @ids.find(id) else continue
    while has_output(@kiosk, id) {
      Output { notices, piece } = @kiosk.deliver(id)
      for notice in notices { @ledger.hear(who, notice) }
      heard[who].extend(notices)
      if piece is some(got) { @ledger.receive(who, got) }
    }
  }

  expect not @ids.any(id => has_output(@kiosk, id))
  @ledger.now = @kiosk.plan.link.now
  @ledger.link_free_at = @kiosk.plan.link.now + @kiosk.plan.link.backlog
  heard
}

fn Trial.expect_told(edit self, who: Who, expected: [Notice]) {
  for listener, notices in @deliver() {
    expect notices == if listener == who { expected } else { [] }
  }
}

// Runs the link, and has everyone who isn't stalled acknowledge what they have.
fn Trial.settle(edit self) {
  @acknowledge_all()
  @kiosk.fill_link()
  for who, notices in @deliver() {
    expect notices.all(notice => notice is :news(:done(_)) or @ledger.is_stalled[who])
  }

  @acknowledge_all()
  _ = @deliver()
  expect some_order_fits(@ledger.jobs())
  expect @ledger.owed.all(owed => owed.left() > 0 or @ledger.is_stalled[owed.who])
}

fn Trial.acknowledge_all(edit self) {
  for edit owed in @ledger.owed {
    if @ledger.is_stalled[owed.who] { continue }
    owed.acknowledged = owed.received
    @kiosk.acknowledge(@ids[owed.who], owed.edition.id, owed.received)
  }
}

fn Trial.move(edit self, moves: [Move?]) {
  before = @ledger.boardings
  for who, move in moves {
    Move { boards_in, walk } = move else continue
    boarding = @kiosk.plan.link.now + boards_in * 1_000
    @ledger.boardings[who].departure = Departure { boarding, walk_seconds: walk }
  }

  most = most_that_fit(@ledger.jobs())
  boardings = Map.of(List.filled_by(3, who => who), who => ("KL{who}", @ledger.boardings[who]))
  @kiosk.follow_timetable(flight => copy boardings.get(flight))
  for who, notices in @deliver() {
    after = @ledger.boardings[who]
    expect notices.filter(notice => notice is not :news(:withdrawn(_, :moved)))
      == if after == before[who] { [] } else { [Notice.news(:boarding(after))] }
  }

  expect @ledger.jobs().size == most
}

fn Trial.play(edit self, event: Event) {
  match event {
    :want(who, choices) => {
      wishes = choices.map(wish_for)
      expected = @ledger.answers(who, wishes)
      @kiosk.request(@ids[who], wishes)
      @expect_told(who, expected)
    }
    :resume(who, choice, kilobytes) => {
      var rest = wish_for(choice)
      edition = copy rest.editions[0]
      rest.acknowledged = min(kilobytes * 1_000, edition.size)
      @ledger.give_up(who, edition.id)
      expected = @ledger.answers(who, [rest])
      @ledger.resumes_at = rest.acknowledged
      @kiosk.resume(@ids[who], rest)
      @expect_told(who, expected)
      @ledger.resumes_at = 0
    }
    :cancel(who, choice) => {
      edition = wish_for(choice).editions[0].id
      is_owed = @ledger.find(who, edition) is not none
      @kiosk.cancel(@ids[who], edition)
      @expect_told(who, if is_owed { [Notice.answer(:canceled(edition))] } else { [] })
    }
    :reconnect(who) => {
      @ledger.owed.retain(owed => owed.who != who)
      @kiosk.dismiss_holder_of("pass {who}")
      @ids[who] = @join(who)
      @expect_told(who, [
        :answer(:welcome("pass {who}")),
        :answer(:boarding(@ledger.boardings[who])),
      ])
    }
    :move(moves) => @move(moves)
    :stall_or_wake(who) => @ledger.is_stalled[who] = not @ledger.is_stalled[who]
    :pass_a_second => for _ in 0..5 {
      @kiosk.advance(@kiosk.plan.link.now + 200)
      @kiosk.check_progress()
      @settle()
    }
  }

  @settle()
}

test "every answer and withdrawal agrees with a ledger of what passengers have seen" (
  events: List<Event>,
) {
  expect_ledger_agrees(events)
}

test "a passenger who was held back, and has caught up, keeps a promise with no time to spare" {
  expect_ledger_agrees([
    :stall_or_wake(1),
    :pass_a_second,
    :pass_a_second,
    :resume(0, 3, 1),
    :pass_a_second,
    :resume(1, 3, 1),
    :pass_a_second,
    :stall_or_wake(0),
    :pass_a_second,
    :pass_a_second,
    :stall_or_wake(0),
    :stall_or_wake(1),
    :resume(1, 3, 1),
    :pass_a_second,
  ])
}

fn expect_ledger_agrees(events: [Event]) {
  var trial = Trial {}
  trial.ledger.boardings = [5, 9, 14].map(leaving_at)
  for who in 0..3 { trial.ids.push(trial.join(who)) }
  _ = trial.deliver()

  for event in events { trial.play(event) }
}

test "every list of four wishes agrees with the ledger, however much time there is" {
  choices = List.filled_by(5, choice => wish_for(choice)) + [wish("film", [])]
  leave_at = each(1..=8)
  for number in 0..choices.size.pow(4) {
    wishes = List.filled_by(4, at => copy choices[number / choices.size.pow(at) % choices.size])
    var kiosk = Kiosk.new(1, 0)
    ann = kiosk.arrive(leave_at)
    kiosk.request(ann, wishes)
    expect take_output(edit kiosk, ann).notices
      == Ledger { boardings: [leaving_at(leave_at)] }.answers(0, wishes)
  }
}
