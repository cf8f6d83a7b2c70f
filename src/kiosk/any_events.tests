// Plays any mix of events, and checks what each passenger sees.
import ../kiosk {
  Kiosk, Output, deliver, flight_of, keep_up, leaving_at, link_of, new_title, other_flight, wish,
}
import ../ledger { Who }
import ../library { EditionId, Piece }
import ../link { Speed }
import ../model { Kilobytes, PhoneSpeed, Seconds }
import ../notice { Notice }
import ../promise { PassengerId }

type Step =
  | want(Who, Kilobytes)
  | cancel(Who)
  | move(Who, Seconds)
  | rebook(Who, Seconds)
  | stall(Who)
  | wake(Who)
  | speed(Who, PhoneSpeed)
  | pass_a_moment(Seconds)  // in units of 5 ms
  | pass_time

// What one passenger has seen. Each edition's title is used only once.
data Traveler {
  id: PassengerId,
  leave_at: Int,
  is_stalled: Bool = false,
  has_stalled: Bool = false,
  speed: Int,
  // when a slow phone will have taken its pieces, in twelfths of a millisecond
  busy_until: Int = 0,
  received: Map<EditionId, Int> = Map(),  // for each promise that they're waiting on
}

fn Traveler.listen(edit self, edit kiosk: Kiosk, step: Step) {
  if @is_stalled { return }
  for Output { notices, piece } in keep_up(edit kiosk, @id) {
    for notice in notices { @hear(notice, step) }
    got = piece else continue
    expect @received.get(got.edition.id) == got.offset
    @received[got.edition.id] = got.offset + got.size
    if @speed < link_of(kiosk).speed and not @has_stalled { @take_slowly(got, link_of(kiosk).now) }
  }
}

// At the stated speed, each piece is taken within 250 ms, and before the time to leave.
fn Traveler.take_slowly(edit self, piece: Piece, now: Int) {
  @busy_until = max(@busy_until, now * 12) + piece.size * 12 / @speed
  expect @busy_until <= min(now + 250, @leave_at * 1_000) * 12
}

fn Traveler.change_speed(edit self, edit kiosk: Kiosk, stated: PhoneSpeed) {
  link = link_of(kiosk)
  speed = min(stated, link.speed)
  bytes_left = max(@busy_until - link.now * 12, 0) * min(speed, @speed) / 12
  @busy_until = if speed < link.speed { link.now * 12 + bytes_left * 12 / speed } else { 0 }

  kiosk.set_speed(@id, stated)
  if speed < replace(edit @speed, speed) and not @is_stalled {
    for notice in deliver(edit kiosk, @id).notices {
      if notice is :news(:withdrawn(edition, :behind)) { @received.swap_remove(edition) }
    }
  }
}

// An earlier flight may cost this passenger a download, as a change of gate may, but nobody else.
fn Traveler.rebook(edit self, edit kiosk: Kiosk, leave_at: Seconds) {
  kiosk.rebook(@id, other_flight(kiosk, @id), leaving_at(leave_at))
  if leave_at < replace(edit @leave_at, leave_at) { @listen(edit kiosk, :move(0, leave_at)) }
}

fn Traveler.hear(edit self, notice: Notice, step: Step) {
  match notice {
    :answer(:promised(edition)) => @received[edition.id] = 0
    :news(:done(edition)) =>
      expect @received.swap_remove(edition) == (edition.name.to_int() else 0) * 1_000
    :news(:withdrawn(edition, reason)) => {
      expect @received.swap_remove(edition) is not none

      // Someone who keeps up only loses a promise by canceling it or by a change of gate.
      expect @has_stalled or (reason is :moved and step is :move(_, _))
    }
    :answer(:canceled(edition)) => expect @received.swap_remove(edition) is not none
    :news(:boarding(_)) => {}
    :answer(:welcome(_) | :boarding(_) | :done(_) | :speed(_) | :offer(_) | :refused(_, _)) => {}
    :answer(:titles(_) | :editions(_) | :rejected(_)) => panic("only the clerk says that")
  }
}

fn take_step(edit kiosk: Kiosk, edit travelers: List<Traveler>, step: Step) {
  match step {
    :want(who, size) => kiosk.request(travelers[who].id, [wish(new_title(kiosk), [size])])
    :cancel(who) => if travelers[who].received.keys().first() is some(edition) {
      kiosk.cancel(travelers[who].id, edition)
    }
    :move(who, leave_at) => {
      travelers[who].leave_at = leave_at
      flight = flight_of(kiosk, travelers[who].id)
      kiosk.follow_timetable(name => if name == flight { leaving_at(leave_at) } else { none })
    }
    :rebook(who, leave_at) => travelers[who].rebook(edit kiosk, leave_at)
    :stall(who) => travelers[who] = Traveler {
      ..travelers[who],
      is_stalled: true,
      has_stalled: true,
    }
    :wake(who) => travelers[who].is_stalled = false
    :speed(who, speed) => travelers[who].change_speed(edit kiosk, speed)
    :pass_a_moment(length) => kiosk.advance(link_of(kiosk).now + length * 5)
    :pass_time => {
      kiosk.advance(link_of(kiosk).now + 200)
      kiosk.check_progress()
    }
  }

  kiosk.fill_link()
  for edit traveler in travelers { traveler.listen(edit kiosk, step) }
}

test "whatever the others do, a passenger who keeps up has each download in time" (
  steps: List<Step>,
) {
  expect_promises_kept(1, steps)
}

test "whatever the speeds, a phone that keeps up is paced, and has each download in time" (
  speeds: [PhoneSpeed; 3],
  steps: List<Step>,
) {
  expect_promises_kept(model.fast, List.filled_by(3, who => Step.speed(who, speeds[who])) + steps)
}

fn expect_promises_kept(speed: Speed, steps: [Step]) {
  var kiosk = Kiosk.new(speed, 0), travelers = List<Traveler>()
  for leave_at in [5, 9, 14] {
    id = kiosk.join("pass {leave_at}", "KL{leave_at}", leaving_at(leave_at))
    travelers.push(Traveler { id, leave_at, speed })
  }

  // A wait is long enough to run out a stalled passenger's window.
  for step in steps {
    take_step(edit kiosk, edit travelers, step)
    for _ in 0..(if step is :pass_time { 10 } else { 0 }) { tick(edit kiosk, edit travelers) }
  }

  while link_of(kiosk).now <= 16_000 { tick(edit kiosk, edit travelers) }
  expect not kiosk.has_promises()
  for who in 0..3 { take_step(edit kiosk, edit travelers, :wake(who)) }
  expect travelers.all(traveler => traveler.received.is_empty())
}

fn tick(edit kiosk: Kiosk, edit travelers: List<Traveler>) {
  take_step(edit kiosk, edit travelers, :pass_time)
  for traveler in travelers {
    is_waiting = not traveler.is_stalled and not traveler.received.is_empty()
    expect not is_waiting or link_of(kiosk).now <= traveler.leave_at * 1_000
  }
}
