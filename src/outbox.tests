import ./departure { Departure }
import ./library { Edition }
import ./notice { Withdrawal }
import ./timetable { Boarding }

const guide = Edition { id: EditionId { title: "guide", name: "pdf" }, size: 9, version: "v" }

fn at_gate(gate: Str) -> Boarding {
  Boarding { gate, departure: Departure { boarding: 0, walk_seconds: 0 } }
}

// The first two words of each line.
fn Outbox.say(edit self, airtime: Size) -> List<Text> {
  @take_out(airtime).lines().map(line => line.words().list().first_items(2).join(" "))
}

test "answers go in whole lines and in order, as far as the airtime lasts" {
  var outbox = Outbox()
  outbox.add([:answer(:titles(["film", "guide"])), :answer(:speed(5))])
  expect [10, 11, 22, 27, 99].map(most => outbox.next_portion(most)) == [0, 11, 11, 27, 35]
  expect outbox.say(22) == ["TITLE film"]
  expect outbox.say(99) == ["TITLE guide", "END", "SPEED 5"]
}

test "news of a download waits for its promise, and for nothing else" {
  var outbox = Outbox()
  other = EditionId { title: "film", name: "hd" }
  outbox.add([:answer(:promised(guide)), :news(:withdrawn(guide.id, :moved)), :news(:done(other))])
  expect outbox.has_promise_of(guide.id) and not outbox.has_promise_of(other)
  expect outbox.say(0) == ["DONE film/hd"]
  expect outbox.say(outbox.next_portion(99)) == ["PROMISED guide/pdf", "WITHDRAWN guide/pdf"]
}

test "news of a flight doesn't wait for a rebooking's reply, and is still the last word" {
  var outbox = Outbox()
  outbox.add([:answer(:boarding(at_gate("A1"))), :news(:boarding(at_gate("B2")))])
  if each(false, true) { expect outbox.say(0) == ["BOARDING B2"] }
  expect outbox.say(999) == ["BOARDING A1", "BOARDING B2"]
}

test "news of a flight goes ahead of the withdrawals that it caused, and of no others" {
  var outbox = Outbox()
  outbox.add([:news(:withdrawn(EditionId { title: "map", name: "hd" }, :moved))])
  (reason, at) = each((Withdrawal.moved, 1), (Withdrawal.behind, 2))
  outbox.add([:news(:withdrawn(guide.id, reason)), :news(:boarding(at_gate("B2")))])
  expect outbox.say(0).find("BOARDING B2") == at
}

test "nothing comes before the welcome" {
  var outbox = Outbox()
  outbox.add([
    :answer(:welcome("pass")),
    :answer(:boarding(at_gate("A1"))),
    :news(:boarding(at_gate("B2"))),
  ])
  expect outbox.say(0).is_empty()
  expect outbox.say(999) == ["WELCOME pass", "BOARDING A1", "BOARDING B2"]
}
