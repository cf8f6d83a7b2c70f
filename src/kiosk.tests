// In these tests the link carries 1,000 bytes a second, and every walk takes a minute.
import ./departure { Departure }
import ./library { EditionId }
import ./protocol

fn leaving_at(seconds: Int) -> Boarding {
  Boarding {
    gate: "A1",
    departure: Departure { boarding: (seconds + 60) * 1_000, walk_seconds: 60 },
  }
}

// Each edition is named after its size in kB.
fn wish(title: Name, kilobytes: [Int]) -> Wish {
  editions = kilobytes.map(size => {
    Edition { id: EditionId { title, name: "{size}" }, size: size * 1_000, version: "v" }
  })

  Wish { title, editions }
}

fn Kiosk.arrive(edit self, leave_at: Int) -> PassengerId {
  id = @join("KL{leave_at}", leaving_at(leave_at))
  _ = @take_output(id)
  id
}

fn Kiosk.news(edit self, id: PassengerId) -> List<Text> {
  @take_output(id).map(notice => copy protocol.notice_line(notice).trim_end())
}

fn Kiosk.ask(edit self, id: PassengerId, wishes: [Wish]) -> List<Text> {
  @request(id, wishes)
  @news(id)
}

test "each wish is promised, offered smaller or refused, and all the offers can be accepted" {
  var kiosk = Kiosk.new(1, 0)
  ann = kiosk.arrive(10)
  wishes = [wish("a", [4, 1]), wish("b", [9, 7, 3, 1]), wish("c", [6, 3]), wish("d", [2, 1])]
  expect kiosk.ask(ann, wishes)
    == ["PROMISED a/4 4000 v", "OFFER b/3 3000", "OFFER c/3 3000", "REFUSED d time"]
  expect kiosk.ask(ann, [wish("b", [3]), wish("c", [3])])
    == ["PROMISED b/3 3000 v", "PROMISED c/3 3000 v"]
}

test "an offer keeps no room from other passengers" {
  var kiosk = Kiosk.new(1, 0)
  ann = kiosk.arrive(10)
  bo = kiosk.arrive(10)
  expect kiosk.ask(ann, [wish("a", [20, 9])]) == ["OFFER a/9 9000"]
  expect kiosk.ask(bo, [wish("b", [10])]) == ["PROMISED b/10 10000 v"]
  expect kiosk.ask(ann, [wish("a", [9])]) == ["REFUSED a time"]
}

test "a passenger gets one edition of a title, and ten titles at once" {
  var kiosk = Kiosk.new(1, 0)
  ann = kiosk.arrive(100)
  expect kiosk.ask(ann, [wish("a", [2]), wish("a", [1])])[1] == "REFUSED a duplicate"
  answers = kiosk.ask(ann, List.filled_by(10, i => wish("t{i}", [1])))
  expect answers[8..] == ["PROMISED t8/1 1000 v", "REFUSED t9 many"]
}
