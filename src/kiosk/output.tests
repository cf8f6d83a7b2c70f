test "room is kept for the written pieces of a download that has ended, until they've gone" {
  var kiosk = Kiosk.new(1, 0)
  ann = kiosk.arrive(100)
  bo = kiosk.arrive(10)
  _ = kiosk.ask(ann, [wish("a", [9])])
  _ = kiosk.run_until(4, [])
  edition = take_output(edit kiosk, ann).piece?.edition.id else panic("there's a piece")
  if each(false, true) { kiosk.cancel(ann, edition) } else { kiosk.withdraw(ann, edition, :behind) }
  _ = kiosk.take_to_wake()
  _ = kiosk.run_until(5, [])
  expect kiosk.is_busy() and kiosk.take_to_wake().has(ann)

  left = each(1_000, 400, 0)
  kiosk.note_queue(ann, left)
  expect kiosk.ask_for_rest(bo, wish("b", [6]), 999 + left) == ["REFUSED b time"]
  expect kiosk.ask_for_rest(bo, wish("b", [6]), 1_000 + left) == ["PROMISED b/6 6000 v"]
}

test "bytes that haven't been sent can't be acknowledged" {
  var kiosk = Kiosk.new(1, 0)
  ann = kiosk.arrive(10)
  _ = kiosk.ask(ann, [wish("a", [6])])
  kiosk.fill_link()
  edition = EditionId { title: "a", name: "6" }
  expect kiosk.acknowledge(ann, edition, 250) fails :unsent
  expect take_output(edit kiosk, ann).piece?.size == 250
  expect kiosk.acknowledge(ann, edition, 251) fails :unsent
  kiosk.acknowledge(ann, edition, 250)
}

test "an acknowledgment for another edition of the title is ignored" {
  var kiosk = Kiosk.new(1, 0)
  ann = kiosk.arrive(10)
  _ = kiosk.ask(ann, [wish("a", [6])])
  kiosk.acknowledge(ann, EditionId { title: "a", name: "9" }, 250)
  expect not has_output(kiosk, ann)
}
