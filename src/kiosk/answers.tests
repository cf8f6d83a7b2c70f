test "answers have half of what phones leave of the link, and otherwise a small share" {
  var kiosk = Kiosk.new(10_000, 0)
  (leave_at, speed, percent) =
    each((62, 10_000, 10), (60, 10_000, 1), (20, 1_000, 45), (20, 9_900, 1))
  ann = kiosk.arrive_with_speed(leave_at, speed)
  expect kiosk.percent_for_answers() == 50
  kiosk.expect_promised(ann, [city_guide])
  expect kiosk.percent_for_answers() == percent
}

test "the time that answers take comes out of what a promise can spare, and never withdraws it" {
  var kiosk = Kiosk.new(1, 0)
  ann = kiosk.arrive(5)
  kiosk.note_answers(9_000)  // These had the link to themselves.
  kiosk.expect_promised(ann, [wish("a", [4])])
  (bytes, done_at) = each((500, 4_250), (3_000, 4_750))
  kiosk.note_answers(bytes)
  expect kiosk.run_until(5, [ann]) == ["{done_at} DONE a/4"]
}
