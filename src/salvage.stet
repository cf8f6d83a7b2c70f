// Chooses which downloads one passenger keeps when they have to leave earlier. There are two rules,
// because of who may have to give way.
// - At a rebooking nobody else does, so the downloads have to fit where they stand in the line.
//   Only the plan can tell whether they do.
// - When staff move a flight anyone may, so at first the downloads only have to fit the phone's own
//   time. The replan then chooses among everyone's that are left.
import ./download { Download }

// The most downloads that fit together, and of equally many, those with the least left to write.
// Others' can stand between them, so a small one may be late where a larger, earlier one isn't.
pub fn most_that_fit_in_line(
  downloads: [Download],
  fits: fn([Download]) -> Bool,
) -> List<Download> {
  in_line = downloads.filter(download => download.unwritten() > 0)
  if fits(in_line) { return in_line }

  var best = List<Download>()
  for end in reverse 1..=in_line.size {
    smallest = in_line[..end].sorted_by(download => download.unwritten())
    while best.size < end and fits(smallest[..=best.size]) { best = smallest[..=best.size] }
  }

  best
}

// The most downloads whose unwritten bytes fit in `room` together. Of equally many, it prefers
// those that have had their last turn, since they wait for nobody, and then the smallest and
// oldest.
pub fn most_that_fit_alone(downloads: [Download], room: i128) -> List<Download> {
  smallest = downloads.filter(each => each.unwritten() > 0).sorted_by(each => each.unwritten())
  granted = smallest.filter(each => each.ungranted() == 0)
  in_line = smallest.filter(each => each.ungranted() > 0)
  var best = List<Download>()
  for count in reverse 0..=granted.size {
    var kept = granted[..count] + in_line
    while kept.size > best.size and kept.sum(each => each.unwritten()) > room { _ = kept.pop() }
    if kept.size > best.size { best = kept }
  }

  best
}
