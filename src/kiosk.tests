// The helpers that the kiosk's tests share, and the tests of coming and going. Each part of the
// kiosk has its own tests beside it. Times to leave are in seconds, and every walk takes a minute.
import ./link { max_speed }
import ./model { Kilobytes, Member, ShortWalk }
import ./protocol

// ## Flights and wishes

pub fn leaving_at(seconds: Int) -> Boarding {
  Boarding {
    gate: "A1",
    departure: Departure { boarding: (seconds + 60) * 1_000, walk_seconds: 60 },
  }
}

// Each edition is named after its size in kB.
pub fn wish(title: Name, kilobytes: [Int]) -> Wish {
  editions = kilobytes.map(size => {
    Edition { id: EditionId { title, name: "{size}" }, size: size * 1_000, version: "v" }
  })

  Wish { title, editions }
}

// These suit a link that carries 10,000 kB a second.
const film = wish("film", [60_000, 15_000])
const small_film = wish("film", [15_000])
const city_guide = wish("guide", [10_000])

const long_guide = wish("guide", [15_000])
const long_film = wish("film", [180_000])

// ## What a passenger is sent

pub data Output { notices: List<Notice>, piece: Piece? }

// Takes all of the notices and the next piece, for a connection whose answers never have to wait.
pub fn take_output(edit kiosk: Kiosk, id: PassengerId) -> Output {
  earlier = kiosk.take_notices(id)
  piece = kiosk.take_piece(id, _ => true)
  Output { notices: earlier + kiosk.take_notices(id), piece }
}

pub fn has_output(kiosk: Kiosk, id: PassengerId) -> Bool {
  not kiosk.lounge.passengers.at(id).notices.is_empty() or kiosk.has_piece(id, _ => true)
}

// Takes the output to a connection that's left with none of it.
pub fn deliver(edit kiosk: Kiosk, id: PassengerId) -> Output {
  output = take_output(edit kiosk, id)
  kiosk.note_queue(id, 0)
  output
}

fn lines_of(notices: [Notice]) -> List<Text> {
  notices.map(notice => copy protocol.notice_line(notice).trim_end())
}

// The lines that the passenger had yet to be sent.
fn Kiosk.listen(edit self, id: PassengerId) -> List<Text> {
  lines_of(take_output(edit self, id).notices)
}

fn Kiosk.withdrawals(edit self, ids: [PassengerId]) -> List<Text> {
  ids.flat_map(id => @listen(id)).filter(line => line.starts_with("WITHDRAWN"))
}

// ## What passengers and staff do

fn Kiosk.arrive(edit self, leave_at: Int) -> PassengerId {
  id = @join("pass {@lounge.last_id}", "KL{leave_at}", leaving_at(leave_at))
  _ = take_output(edit self, id)
  id
}

fn Kiosk.state_speed(edit self, id: PassengerId, speed: Speed) -> List<Text> {
  @set_speed(id, speed)
  @listen(id)
}

fn Kiosk.arrive_with_speed(edit self, leave_at: Int, speed: Speed) -> PassengerId {
  id = @arrive(leave_at)
  expect @state_speed(id, speed) == ["SPEED {speed}"]
  id
}

fn Kiosk.ask(edit self, id: PassengerId, wishes: [Wish]) -> List<Text> {
  @request(id, wishes)
  @listen(id)
}

fn Kiosk.ask_for_rest(edit self, id: PassengerId, wish: Wish, acknowledged: Size) -> List<Text> {
  @resume(id, Wish { ..wish, acknowledged })
  @listen(id)
}

fn Kiosk.expect_promised(edit self, id: PassengerId, wishes: [Wish]) {
  expect @ask(id, wishes).all(line => line.starts_with("PROMISED"))
}

// Ann's phone is slow, and she would be late if she had to wait for Bo's film.
fn Kiosk.promise_guide_and_film(edit self) -> (PassengerId, PassengerId) {
  (ann, bo) = (@arrive_with_speed(20, 1_000), @arrive(21))
  @expect_promised(ann, [long_guide])
  @expect_promised(bo, [long_film])
  (ann, bo)
}

// Takes the largest download that fits, up to that many kB, so that there's often no time to spare.
fn Kiosk.take_the_most(edit self, id: PassengerId, most: Int) {
  for size in reverse 1..=most {
    if @ask(id, [wish(new_title(self), [size])])[0].starts_with("PROMISED") { return }
  }
}

// Makes one change, which gives each of these passengers a new time to leave.
fn Kiosk.move(edit self, moves: [(PassengerId, Int)]) {
  times = Map.of(moves, ((id, leave_at)) => (@lounge.passengers.at(id).flight, leave_at))
  @follow_timetable(flight => leaving_at(try times.get(flight)))
}

// Each of four passengers is delayed by that many seconds. Then some ask for more, a phone may
// become fast, and time passes.
data Delay {
  seconds: [ShortWalk; 4],
  wants: List<(Member, Kilobytes)>,
  speeds_up: Member? = none,
  lasts: ShortWalk = 0,
}

// Another flight than the one that they're on, and one that nobody else has.
pub fn other_flight(kiosk: Kiosk, id: PassengerId) -> Name {
  if flight_of(kiosk, id) == "A{Int(id)}" { "B{Int(id)}" } else { "A{Int(id)}" }
}

// ## Running the link

// A phone that keeps up. It has one piece at a time, and acknowledges it once it has read it at its
// speed. The default is so fast that this takes no time.
data Reader { id: PassengerId, speed: Speed = max_speed, piece: Piece? = none, credit: Int = 0 }

// Returns what it was sent in 50 ms.
fn Reader.read(edit self, edit kiosk: Kiosk) -> List<Output> {
  var outputs = List<Output>()
  @credit += 50 * @speed
  loop {
    if @piece is some(piece) {
      if @credit < piece.size { return outputs }
      @credit -= piece.size
      kiosk.note_queue(@id, 0)
      kiosk.acknowledge(@id, piece.edition.id, piece.offset + piece.size)
      @piece = none
    }

    if not has_output(kiosk, @id) { break }
    output = take_output(edit kiosk, @id)
    if output.piece is none { kiosk.note_queue(@id, 0) }
    @piece = output.piece
    outputs.push(output)
  }

  @credit = 0
  outputs
}

// Takes all that there is, and acknowledges each piece at once.
pub fn keep_up(edit kiosk: Kiosk, id: PassengerId) -> List<Output> {
  var reader = Reader { id }
  reader.read(edit kiosk)
}

// Runs the link in steps of 50 ms until the time `end`. Those who aren't in `keeping_up` take
// nothing. Returns the lines that the others were sent, each after the time in milliseconds.
fn Kiosk.run_until(edit self, end: Int, keeping_up: [PassengerId]) -> List<Text> {
  var heard = List<Text>()
  for now in @plan.link.now..=end * 1_000 by 50 {
    @advance(now)
    @check_progress()
    @fill_link()
    for id in keeping_up {
      for output in keep_up(edit self, id) {
        heard.extend(lines_of(output.notices).map(line => "{now} {line}"))
      }
    }
  }

  heard
}

fn Kiosk.expect_in_time_for(edit self, seconds: Int, ids: [PassengerId], times: [Int]) {
  start = @plan.link.now / 1_000
  for second in start..=start + seconds {
    expect not @run_until(second, ids).any(line => line.contains("WITHDRAWN"))
    for who, id in ids {
      expect second < times[who] or @lounge.passengers.at(id).downloads.is_empty()
    }
  }
}

// ## Looking inside

pub fn link_of(kiosk: Kiosk) -> Link { kiosk.plan.link }

pub fn flight_of(kiosk: Kiosk, id: PassengerId) -> Name { kiosk.lounge.passengers.at(id).flight }

// No download has had this title.
pub fn new_title(kiosk: Kiosk) -> Name { "t{kiosk.lounge.last_id}" }

fn Kiosk.line(self) -> List<PassengerId> { @plan.queue.map(promise => promise.passenger) }

// The model knows nothing of walks.
fn Kiosk.line_for_model(self) -> List<Promise> {
  @plan.queue.map(promise => {
    departure = Departure { boarding: promise.departure.leave_by(), walk_seconds: 0 }
    Promise { ..promise, departure }
  })
}

// ## Coming and going

test "a passenger who leaves, or is replaced, frees the time of all their downloads" {
  var kiosk = Kiosk.new(1, 0)
  ann = kiosk.arrive(10)
  bo = kiosk.arrive(10)
  _ = kiosk.ask(ann, [wish("a", [2]), wish("b", [3]), wish("c", [4])])
  _ = kiosk.ask(bo, [wish("d", [1])])
  if each(false, true) { kiosk.leave(ann) } else { kiosk.dismiss_holder_of("pass 0") }

  expect kiosk.ask(bo, [wish("e", [10, 9])]) == ["OFFER e/9 9000"]
  expect kiosk.run_until(10, [bo]) == ["750 DONE d/1"]
}

test "only the whole of a pass replaces its holder" {
  var kiosk = Kiosk.new(1, 0)
  ann = kiosk.arrive(10)
  kiosk.dismiss_holder_of(each("", "pass", "0", "pass 00", "PASS 0"))
  expect kiosk.has(ann)
}

test "a newcomer replaces a passenger who is idle or should have left, and never one who's waiting" {
  var kiosk = Kiosk.new(1, 0)
  ids = List.filled_by(max_passengers, i => kiosk.arrive(if i == 7 { 1 } else { 5_000 }))
  for id in ids[..999] { _ = kiosk.ask(id, [wish("a", [1])]) }

  _ = kiosk.ask(kiosk.arrive(5_000), [wish("a", [1])])
  expect ids.filter(id => not kiosk.has(id)) == [ids[999]]
  expect kiosk.arrive(5_000) fails :full

  _ = kiosk.run_until(2, [])
  _ = kiosk.arrive(5_000)
  expect ids.filter(id => not kiosk.has(id)) == [ids[7], ids[999]]
}

test "the earliest idle passenger gives way, and their connection is woken to close" {
  var kiosk = Kiosk.new(1, 0)
  ids = List.filled_by(max_passengers, i => kiosk.arrive(if i == 0 { 2 } else { 5_000 }))
  _ = kiosk.ask(ids[0], [wish("a", [1])])
  _ = kiosk.run_until(1, [])
  expect take_output(edit kiosk, ids[0]).piece?.size == 1_000
  _ = kiosk.run_until(2, [])

  // The first passenger has to leave just now, and so isn't yet overdue.
  _ = kiosk.arrive(5_000)
  expect ids.filter(id => not kiosk.has(id)) == [ids[1]]

  _ = kiosk.run_until(3, [])
  _ = kiosk.take_to_wake()
  _ = kiosk.arrive(5_000)
  expect ids.filter(id => not kiosk.has(id)) == [ids[0], ids[1]]
  expect kiosk.take_to_wake().has(ids[0])
}
