test "each wish is promised, offered smaller or refused, and all the offers can be accepted" {
  var kiosk = Kiosk.new(1, 0)
  ann = kiosk.arrive(10)
  wishes = [wish("a", [4, 1]), wish("b", [9, 7, 3, 1]), wish("c", [6, 3]), wish("d", [2, 1])]
  expect kiosk.ask(ann, wishes)
    == ["PROMISED a/4 4000 v", "OFFER b/3 3000", "OFFER c/3 3000", "REFUSED d time"]
  expect kiosk.ask(ann, [wish("b", [3]), wish("c", [3])])
    == ["PROMISED b/3 3000 v", "PROMISED c/3 3000 v"]
}

test "an offer keeps no room from other passengers" {
  var kiosk = Kiosk.new(1, 0)
  ann = kiosk.arrive(10)
  bo = kiosk.arrive(10)
  expect kiosk.ask(ann, [wish("a", [20, 9])]) == ["OFFER a/9 9000"]
  expect kiosk.ask(bo, [wish("b", [10])]) == ["PROMISED b/10 10000 v"]
  expect kiosk.ask(ann, [wish("a", [9])]) == ["REFUSED a time"]
}

// The answers to the only passenger, who has 100 s at 1,000 kB/s.
fn first_answers(wishes: [Wish]) -> List<Text> {
  var kiosk = Kiosk.new(1_000, 0)
  kiosk.ask(kiosk.arrive(100), wishes)
}

test "a later wish for a title that was only offered is answered afresh" {
  hd = wish("film", [900_000, 90_000, 9_000])
  sd = wish("film", [90_000, 9_000])
  low = wish("film", [9_000])
  guide = wish("guide", [30_000])

  offer = "OFFER film/90000 90000000"
  promise = "PROMISED film/90000 90000000 v"
  expect first_answers([hd, sd]) == [offer, promise]
  expect first_answers([hd, low, guide])
    == [offer, "PROMISED film/9000 9000000 v", "PROMISED guide/30000 30000000 v"]
  expect first_answers([hd, wish("film", []), guide])
    == [offer, "REFUSED film missing", "REFUSED guide time"]
  expect first_answers([sd, low]) == [promise, "REFUSED film duplicate"]
}

test "a passenger gets one edition of a title, and ten titles at once" {
  var kiosk = Kiosk.new(1, 0)
  ann = kiosk.arrive(100)
  expect kiosk.ask(ann, [wish("a", [2]), wish("a", [1])])[1] == "REFUSED a duplicate"
  answers = kiosk.ask(ann, List.filled_by(10, i => wish("t{i}", [1])))
  expect answers[8..] == ["PROMISED t8/1 1000 v", "REFUSED t9 many"]
}

test "an offer that's replaced doesn't count among the ten" {
  nine = List.filled_by(9, i => wish("t{i}", [1]))
  expect first_answers(nine + [wish("a", [900_000, 2]), wish("a", [1]), wish("b", [1])])[9..]
    == ["OFFER a/2 2000", "PROMISED a/1 1000 v", "REFUSED b many"]
}

test "a wish leaves room for exactly what a stalled passenger could still draw" {
  var kiosk = Kiosk.new(1, 0)
  ann = kiosk.arrive(100)
  bo = kiosk.arrive(10)
  _ = kiosk.ask(ann, [wish("a", [9])])
  _ = kiosk.run_until(5, [])
  expect kiosk.ask_for_rest(bo, wish("b", [5]), 999) == ["REFUSED b time"]
  expect kiosk.ask_for_rest(bo, wish("b", [5]), 1_000) == ["PROMISED b/5 5000 v"]
}
