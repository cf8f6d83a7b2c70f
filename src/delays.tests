// Flights that are delayed, on the link of air.tests, which carries 10,000 kB a second.
import ./air { Air }

const ann = 0
const bo = 1

// Ann's phone is slow, and she would be late if she had to wait for Bo's film.
fn guide_and_film(take air: Air = Air {}) -> Air {
  _ = air.ask(15, 20_000, stated: 1_000)
  _ = air.ask(180, 21_000)
  air.run(500)
  air
}

test "a slow phone's short delay costs neither it nor the next passenger a download" {
  var air = guide_and_film()
  air.move(ann, 22_000)
  air.expect_done_by(ann, 16_000)
  expect air.now >= 14_000
  air.expect_done_by(bo, 21_000)
}
