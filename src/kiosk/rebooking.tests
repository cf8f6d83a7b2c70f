import ../model { Crowd, Member, Seconds }
import ../protocol

// Returns what's said after the passenger has been told of their new flight.
fn Kiosk.rebook_for(edit self, id: PassengerId, leave_at: Int) -> List<Text> {
  @rebook(id, "AF{leave_at}", leaving_at(leave_at))
  lines = @listen(id)
  expect lines[0] == protocol.boarding_line(leaving_at(leave_at)).trim_end()
  lines[1..]
}

test "a rebooking keeps as many as there's time for, and the largest and newest go" {
  var kiosk = Kiosk.new(1, 0)
  ann = kiosk.arrive(100)
  kiosk.expect_promised(ann, [wish("a", [2]), wish("b", [3]), wish("c", [2]), wish("d", [1])])
  (leave_at, count) = each((8, 0), (7, 1), (5, 1), (4, 2), (1, 3), (0, 4), (-60, 4))
  gone = ["b/3", "c/2", "a/2", "d/1"][..count].sorted()
  expect kiosk.rebook_for(ann, leave_at) == gone.map(edition => "WITHDRAWN {edition} moved")
}

// If staff had moved Ann's flight, Bo's film would have gone to save her three.
test "a rebooking takes nobody else's promise, even to save several of its own" {
  var kiosk = Kiosk.new(1, 0)
  (ann, bo) = (kiosk.arrive(100), kiosk.arrive(10))
  kiosk.expect_promised(bo, [wish("film", [9])])
  kiosk.expect_promised(ann, ["a", "b", "c"].map(title => wish(title, [1])))
  expect kiosk.rebook_for(ann, each(5, 10)) == ["WITHDRAWN b/1 moved", "WITHDRAWN c/1 moved"]
  expect kiosk.run_until(10, [ann, bo]).map(line => line.contains("DONE")) == [true, true]
}

test "a rebooking leaves room for what a stalled passenger could still draw" {
  var kiosk = Kiosk.new(1, 0)
  (ann, bo, stalled) = (kiosk.arrive(200), kiosk.arrive(15), kiosk.arrive(100))
  kiosk.expect_promised(stalled, [wish("epic", [9])])
  _ = kiosk.run_until(5, [])
  kiosk.expect_promised(bo, [wish("film", [6])])
  size = each(3, 4)
  kiosk.expect_promised(ann, [wish("a", [size])])
  expect kiosk.rebook_for(ann, each(14, 15)).is_empty() == (size == 3)
}

test "a rebooking counts the passenger's own pieces that are waiting, but not once they've gone" {
  var kiosk = Kiosk.new(1, 0)
  ann = kiosk.arrive(100)
  kiosk.expect_promised(ann, [wish("a", [3]), wish("b", [2])])
  _ = kiosk.run_until(5, [])
  expect kiosk.rebook_for(ann, each(7, 9)) == ["WITHDRAWN a/3 moved"]
}

test "a rebooking withdraws a download that has had its last turn, unless it's all written" {
  var kiosk = Kiosk.new(1, 0)
  ann = kiosk.arrive(100)
  kiosk.expect_promised(ann, [wish("a", [1])])
  _ = kiosk.run_until(5, [])
  (is_written, leave_at) = (each(false, true), each(5, 6))
  if is_written { expect take_output(edit kiosk, ann).piece?.size == 1_000 }
  expect kiosk.rebook_for(ann, leave_at).is_empty() == (is_written or leave_at == 6)
}

test "a slow phone that rebooks to a later flight keeps its place only if it needs it" {
  var kiosk = Kiosk.new(10_000, 0)
  (ann, bo) = kiosk.promise_guide_and_film()
  leave_at = each(20, 22, 32, 33)
  expect kiosk.rebook_for(ann, leave_at).is_empty()
  expect kiosk.line() == if leave_at < 33 { [ann, bo] } else { [bo, ann] }
  expect kiosk.run_until(leave_at, [ann, bo]).count(line => line.contains("DONE")) == 2
}

test "a rebooking doesn't move a passenger back to where a stalled phone could make them late" {
  var kiosk = Kiosk.new(10_000, 0)
  stalled = kiosk.arrive(3_600)
  kiosk.expect_promised(stalled, [film])
  _ = kiosk.run_until(2, [])
  (ann, bo) = (kiosk.arrive_with_speed(20, 1_000), kiosk.arrive(21))
  kiosk.expect_promised(ann, [long_guide])
  kiosk.expect_promised(bo, [wish("film", [100_000])])
  leave_at = each(27, 28)
  expect kiosk.rebook_for(ann, leave_at).is_empty()
  expect kiosk.line()[0] == if leave_at == 27 { ann } else { bo }
}

test "naming the present flight, or someone else's rebooking, leaves a kept place alone" {
  var kiosk = Kiosk.new(10_000, 0)
  (ann, bo) = kiosk.promise_guide_and_film()
  kiosk.move([(ann, 30)])
  _ = kiosk.run_until(4, [ann, bo])  // She would now be in time behind the film.
  if each(false, true) {
    kiosk.rebook(ann, "KL20", leaving_at(30))
    expect take_output(edit kiosk, ann).notices == [:answer(:boarding(leaving_at(30)))]
  } else {
    expect kiosk.rebook_for(bo, each(20, 22)).is_empty()
  }

  expect kiosk.line() == [ann, bo]
}

test "at a kept place, a rebooking keeps a larger download if the smaller would have to wait" {
  var kiosk = Kiosk.new(10_000, 0)
  (ann, bo) = kiosk.promise_guide_and_film()
  (cy, di) = (kiosk.arrive(25), kiosk.arrive(25))  // They share a flight.
  for (id, title, size) in [(cy, "a", 20_000), (di, "b", 20_000), (cy, "c", 10_000)] {
    kiosk.expect_promised(id, [wish(title, [size])])
  }

  kiosk.move([(ann, 22), (cy, 100)])
  for id in [cy, di] { _ = kiosk.listen(id) }
  kiosk.expect_promised(di, [wish("d", [100_000])])
  expect kiosk.line() == [ann, bo, cy, di, di, cy]
  expect kiosk.rebook_for(cy, 25) == ["WITHDRAWN c/10000 moved"]
}

data Rebooking { after: Delay, who: Member, leave_at: Seconds }
type Rebookings = List<Rebooking> where it.size <= 4

test "whatever the speeds and places, a rebooking keeps what the model does, and that's in time" (
  crowd: Crowd,
  rebookings: Rebookings,
) {
  var kiosk = Kiosk.new(model.fast, 0), times = List<Int>(), ids = List<PassengerId>()
  for who, speed in crowd.speeds {
    times.push(crowd.flights[who] + 3)
    ids.push(kiosk.join("pass {who}", "KL{who}", leaving_at(times[who])))
    kiosk.set_speed(ids[who], speed)
    _ = kiosk.listen(ids[who])
  }

  for (who, size) in crowd.wants { kiosk.take_the_most(ids[who], size * 2) }
  for Rebooking { after, who, leave_at } in rebookings {
    for each_one, seconds in after.seconds { times[each_one] += seconds }
    kiosk.move(List.filled_by(4, each_one => (ids[each_one], times[each_one])))
    expect kiosk.withdrawals(ids).is_empty()
    for (asker, size) in after.wants.first_items(4) { kiosk.take_the_most(ids[asker], size) }

    id = ids[who]
    line = model.after_rebooking(kiosk.line_for_model(), id, leave_at * 1_000)
    kiosk.rebook(id, other_flight(kiosk, id), leaving_at(leave_at))
    kept = kiosk.line_for_model()
    expect kept == line.filter(promise => promise.passenger != id or kept.has(promise))
    expect model.is_in_time(kept) and model.score(kept) == model.best_score_for(id, line)
    expect kiosk.withdrawals([id]).size == line.size - kept.size
    expect leave_at < times[who] or kept.size == line.size
    times[who] = leave_at
  }

  kiosk.expect_in_time_for(times.max() else 0, ids, times)
}
