test "a link that's promised to the last byte keeps every promise, and runs no faster than stated" {
  var kiosk = Kiosk.new(1, 0)
  ann = kiosk.arrive(10)
  bo = kiosk.arrive(4)
  expect kiosk.ask(ann, [wish("a", [6])]) == ["PROMISED a/6 6000 v"]
  expect kiosk.ask(bo, [wish("b", [4])]) == ["PROMISED b/4 4000 v"]
  expect kiosk.run_until(10, [ann, bo]) == ["3750 DONE b/4", "9750 DONE a/6"]
  expect not kiosk.has_promises()
}

test "one window covers all of a passenger's downloads, and a piece is 64 KiB at most" {
  var kiosk = Kiosk.new(1_000, 0)
  ann = kiosk.arrive(100)
  _ = kiosk.ask(ann, [wish("a", [510]), wish("b", [9_000])])
  _ = kiosk.run_until(5, [])

  var pieces = List<Piece>()
  while take_output(edit kiosk, ann).piece is some(piece) { pieces.push(piece) }
  expect pieces.sum(piece => piece.size) == 1_000_000
  expect pieces.map(piece => piece.size).max() == 65_536
  expect pieces.map(piece => piece.edition.id.title).is_sorted()
}

test "a window that's partly open lets only that much through" {
  var kiosk = Kiosk.new(1, 0)
  ann = kiosk.arrive(100)
  _ = kiosk.ask(ann, [wish("a", [9])])
  _ = kiosk.run_until(5, [])
  expect deliver(edit kiosk, ann).piece?.size == 1_000

  kiosk.acknowledge(ann, EditionId { title: "a", name: "9" }, 7)
  kiosk.fill_link()
  expect take_output(edit kiosk, ann).piece?.size == 7
}
