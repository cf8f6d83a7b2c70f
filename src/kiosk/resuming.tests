import ../model { Crowd, Kilobytes, ShortWalk }

test "a resumed download fits exactly when its unacknowledged bytes do" {
  var kiosk = Kiosk.new(1, 0)
  ann = kiosk.arrive(3)
  expect kiosk.ask_for_rest(ann, wish("a", [9]), 5_999) == ["REFUSED a time"]
  expect kiosk.ask_for_rest(ann, wish("a", [9, 4, 2]), 5_999) == ["OFFER a/2 2000"]
  expect kiosk.ask_for_rest(ann, wish("a", [9]), 6_000) == ["PROMISED a/9 9000 v"]
  expect kiosk.run_until(3, [ann]) == ["2750 DONE a/9"]
  expect kiosk.ask_for_rest(ann, wish("a", [9]), 9_000) == ["DONE a/9"]
}

test "going back for a bad piece counts it again, and can't take another passenger's time" {
  var kiosk = Kiosk.new(1, 0)
  ann = kiosk.arrive(5)
  bo = kiosk.arrive(9)
  _ = kiosk.ask(ann, [wish("a", [4])])
  _ = kiosk.ask(bo, [wish("b", [5])])
  _ = kiosk.run_until(1, [ann])
  expect kiosk.ask_for_rest(ann, wish("a", [4]), 1_250) == ["PROMISED a/4 4000 v"]
  expect kiosk.ask_for_rest(ann, wish("a", [4]), 1_249) == ["REFUSED a time"]
  expect kiosk.run_until(9, [ann, bo]) == ["6000 DONE b/5"]
}

test "a slow phone that goes back for a bad piece keeps its place, even for its last piece" {
  var kiosk = Kiosk.new(10_000, 0)
  (ann, bo) = (kiosk.arrive_with_speed(30, 1_000), kiosk.arrive(30))
  guide = wish("guide", [20_000])
  kiosk.expect_promised(ann, [guide])
  kiosk.expect_promised(bo, [wish("film", [200_000])])
  second = each(2, 19)
  _ = kiosk.run_until(second, [ann, bo])
  _ = kiosk.run_until(second + 1, [bo])

  acknowledged = second * 1_000_000 + 250_000
  expect kiosk.ask_for_rest(ann, guide, acknowledged) == ["PROMISED guide/20000 20000000 v"]
  expect kiosk.line() == [ann, bo]
  _ = kiosk.run_until(second + 2, [bo])
  expect deliver(edit kiosk, ann).piece?.offset == acknowledged
  expect kiosk.run_until(23, [ann, bo]).count(line => line.contains("DONE")) == 2
}

test "a download that's resumed from its start can't keep a place that would make another late" {
  var kiosk = Kiosk.new(10_000, 0)
  leave_at = each(21, 25)
  (ann, bo) = (kiosk.arrive(leave_at), kiosk.arrive(leave_at))
  guide = wish("guide", [100_000])
  kiosk.expect_promised(ann, [guide])
  kiosk.expect_promised(bo, [wish("film", [100_000])])
  _ = kiosk.run_until(5, [ann, bo])
  expect kiosk.ask_for_rest(ann, guide, 0) == ["REFUSED guide time"]
  expect kiosk.run_until(21, [ann, bo]) == ["15000 DONE film/100000"]
}

// Each of the crowd's downloads is for the end of a file, so that it can go back for more.
fn Kiosk.admit_crowd(edit self, crowd: Crowd) -> List<PassengerId> {
  ids = List.filled_by(4, who => @arrive_with_speed(crowd.flights[who] * 2, crowd.speeds[who]))
  for at, (who, size) in crowd.wants {
    _ = @ask_for_rest(ids[who], wish("t{at}", [6]), (6 - size) * 1_000)
  }

  ids
}

fn Kiosk.go_back(edit self, id: PassengerId, download: Download, acknowledged: Size) -> List<Text> {
  edition = download.edition
  @ask_for_rest(id, Wish { title: edition.id.title, editions: [edition] }, acknowledged)
}

fn bytes_in(line: [Promise]) -> List<(PassengerId, Size)> {
  line.map(promise => (promise.passenger, promise.ungranted))
}

test "whatever the speeds, a download that's resumed stands where the model has it" (
  crowd: Crowd,
  left: Kilobytes,
) {
  var kiosk = Kiosk.new(model.fast, 0)
  _ = kiosk.admit_crowd(crowd)
  for at, promise in kiosk.plan.queue {
    id = promise.passenger
    download =
      kiosk.lounge.passengers.at(id).downloads.first_where(each => { each.id == promise.download })

    var trial = copy kiosk
    _ = trial.go_back(id, download else panic("it has one"), (6 - left) * 1_000)
    expect bytes_in(trial.plan.queue)
      == bytes_in(model.after_resuming(kiosk.line_for_model(), at, left * 1_000))
  }
}

test "resuming with no piece lost changes nothing for anyone, at any time" (
  crowd: Crowd,
  second: ShortWalk,
) {
  var kiosk = Kiosk.new(model.fast, 0)
  ids = kiosk.admit_crowd(crowd)
  _ = kiosk.run_until(second, ids)
  for id in ids {
    for download in kiosk.lounge.passengers.at(id).downloads {
      var trial = copy kiosk
      expect trial.go_back(id, download, download.acknowledged)[0].starts_with("PROMISED")
      expect bytes_in(trial.plan.queue) == bytes_in(kiosk.plan.queue)
    }
  }
}
