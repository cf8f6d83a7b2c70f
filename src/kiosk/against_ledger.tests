// Compares all that the kiosk says with what ledger.tests expects it to.
import ../departure { Departure }
import ../kiosk { Kiosk, Output, Wish, deliver, has_output, leaving_at, link_of, take_output, wish }
import ../ledger { Ledger, Who }
import ../model { Kilobytes, Seconds, ShortWalk, most_that_fit, some_order_fits }
import ../notice { Notice }
import ../promise { PassengerId }

type Choice = Int where 0 <= it <= 5
type ShortList = List<Choice> where it.size <= 4
data Move { boards_in: Seconds, walk: ShortWalk }

type Event =
  | want(Who, ShortList)
  | resume(Who, Choice, acknowledged: Kilobytes)
  | cancel(Who, Choice)
  | reconnect(Who)
  | move([Move?; 3])
  | stall_or_wake(Who)
  | pass_a_second

// There are few titles, so that a wish often names one that's under way.
fn wish_for(choice: Choice) -> Wish {
  match choice {
    0..=2 => wish("film", [6, 3, 1][choice..])
    3 | 4 => wish("guide", [4, 2][choice - 3..])
    else => wish("map", [1])
  }
}

// A kiosk with three passengers, and the ledger of what they've been told.
data Trial {
  kiosk: Kiosk = Kiosk.new(1, 0),
  ids: List<PassengerId> = [],
  ledger: Ledger = Ledger {},
}

fn Trial.join(edit self, who: Who) -> PassengerId {
  @kiosk.join("pass {who}", "KL{who}", @ledger.boardings[who])
}

// Like the hub, this only sends to those that the kiosk wakes. Returns what each was told.
fn Trial.deliver(edit self) -> List<List<Notice>> {
  var heard = List.filled(3, List<Notice>())
  for id in @kiosk.take_to_wake() {
    who = @ids.find(id) else continue
    while has_output(@kiosk, id) {
      Output { notices, piece } = deliver(edit @kiosk, id)
      for notice in notices { @ledger.hear(who, notice) }
      heard[who].extend(notices)
      if piece is some(got) { @ledger.receive(who, got) }
    }
  }

  expect not @ids.any(id => has_output(@kiosk, id))
  @ledger.now = link_of(@kiosk).now
  @ledger.link_free_at = link_of(@kiosk).now + link_of(@kiosk).backlog
  heard
}

fn Trial.expect_told(edit self, who: Who, expected: [Notice]) {
  for listener, notices in @deliver() {
    expect notices == if listener == who { expected } else { [] }
  }
}

// Runs the link, and has everyone who isn't stalled acknowledge what they have.
fn Trial.settle(edit self) {
  @acknowledge_all()
  @kiosk.fill_link()
  for who, notices in @deliver() {
    expect notices.all(notice => notice is :news(:done(_)) or @ledger.is_stalled[who])
  }

  @acknowledge_all()
  _ = @deliver()
  expect some_order_fits(@ledger.jobs())
  expect @ledger.owed.all(owed => owed.left() > 0 or @ledger.is_stalled[owed.who])
}

fn Trial.acknowledge_all(edit self) {
  for edit owed in @ledger.owed {
    if @ledger.is_stalled[owed.who] { continue }
    owed.acknowledged = owed.received
    @kiosk.acknowledge(@ids[owed.who], owed.edition.id, owed.received)
  }
}

fn Trial.move(edit self, moves: [Move?]) {
  before = @ledger.boardings
  for who, move in moves {
    Move { boards_in, walk } = move else continue
    boarding = link_of(@kiosk).now + boards_in * 1_000
    @ledger.boardings[who].departure = Departure { boarding, walk_seconds: walk }
  }

  most = most_that_fit(@ledger.jobs())
  boardings = Map.of(List.filled_by(3, who => who), who => ("KL{who}", @ledger.boardings[who]))
  @kiosk.follow_timetable(flight => copy boardings.get(flight))
  for who, notices in @deliver() {
    after = @ledger.boardings[who]
    expect notices.filter(notice => notice is not :news(:withdrawn(_, :moved)))
      == if after == before[who] { [] } else { [Notice.news(:boarding(after))] }
  }

  expect @ledger.jobs().size == most
}

fn Trial.play(edit self, event: Event) {
  match event {
    :want(who, choices) => {
      wishes = choices.map(wish_for)
      expected = @ledger.answers(who, wishes)
      @kiosk.request(@ids[who], wishes)
      @expect_told(who, expected)
    }
    :resume(who, choice, kilobytes) => {
      var rest = wish_for(choice)
      edition = copy rest.editions[0]
      rest.acknowledged = min(kilobytes * 1_000, edition.size)
      @ledger.give_up(who, edition.id)
      expected = @ledger.answers(who, [rest])
      @ledger.resumes_at = rest.acknowledged
      @kiosk.resume(@ids[who], rest)
      @expect_told(who, expected)
      @ledger.resumes_at = 0
    }
    :cancel(who, choice) => {
      edition = wish_for(choice).editions[0].id
      is_owed = @ledger.find(who, edition) is not none
      @kiosk.cancel(@ids[who], edition)
      @expect_told(who, if is_owed { [Notice.answer(:canceled(edition))] } else { [] })
    }
    :reconnect(who) => {
      @ledger.owed.retain(owed => owed.who != who)
      @kiosk.dismiss_holder_of("pass {who}")
      @ids[who] = @join(who)
      @expect_told(who, [
        :answer(:welcome("pass {who}")),
        :answer(:boarding(@ledger.boardings[who])),
      ])
    }
    :move(moves) => @move(moves)
    :stall_or_wake(who) => @ledger.is_stalled[who] = not @ledger.is_stalled[who]
    :pass_a_second => for _ in 0..5 {
      @kiosk.advance(link_of(@kiosk).now + 200)
      @kiosk.check_progress()
      @settle()
    }
  }

  @settle()
}

test "every answer and withdrawal agrees with a ledger of what passengers have seen" (
  events: List<Event>,
) {
  expect_ledger_agrees(events)
}

test "a passenger who was held back, and has caught up, keeps a promise with no time to spare" {
  expect_ledger_agrees([
    :stall_or_wake(1),
    :pass_a_second,
    :pass_a_second,
    :resume(0, 3, 1),
    :pass_a_second,
    :resume(1, 3, 1),
    :pass_a_second,
    :stall_or_wake(0),
    :pass_a_second,
    :pass_a_second,
    :stall_or_wake(0),
    :stall_or_wake(1),
    :resume(1, 3, 1),
    :pass_a_second,
  ])
}

fn expect_ledger_agrees(events: [Event]) {
  var trial = Trial {}
  trial.ledger.boardings = [5, 9, 14].map(leaving_at)
  for who in 0..3 { trial.ids.push(trial.join(who)) }
  _ = trial.deliver()

  for event in events { trial.play(event) }
}

test "every list of four wishes agrees with the ledger, however much time there is" {
  choices = List.filled_by(5, choice => wish_for(choice)) + [wish("film", [])]
  leave_at = each(1..=8)
  for number in 0..choices.size.pow(4) {
    wishes = List.filled_by(4, at => copy choices[number / choices.size.pow(at) % choices.size])
    var kiosk = Kiosk.new(1, 0)
    ann = kiosk.join("pass", "KL1", leaving_at(leave_at))
    _ = kiosk.take_notices(ann)
    kiosk.request(ann, wishes)
    expect take_output(edit kiosk, ann).notices
      == Ledger { boardings: [leaving_at(leave_at)] }.answers(0, wishes)
  }
}
