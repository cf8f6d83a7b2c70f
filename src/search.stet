// Finds the fewest promises to withdraw when some phones are slow.
//
// Withdrawing the largest isn't always best then, since a small download to a slow phone can be the
// hardest to keep. But all that a later promise needs to know of those ahead is their bytes. So
// this goes through the queue, and finds the least bytes with which each number of promises can be
// kept.
import ./link { Link }
import ./promise { DownloadId, Promise }
import ./timing { Tally }

// A way to keep some of a group, which is in time if no more than `room` bytes are ahead of it.
data Option { bytes: i128, room: i128 }

// A slow phone's promises, or just one of anyone else's. `picks[n]` is how many of them to keep, in
// order to keep n of these and the ones ahead.
data Group { smallest_first: List<Promise>, picks: List<u8> }

// Returns the downloads to keep.
pub fn best_choice(link: Link, queue: [Promise]) -> Set<DownloadId> {
  var least: List<i128> = [0], groups = List<Group>(), start = 0
  while start < queue.size {
    end = end_of_group(link, queue, start)
    smallest_first = queue[start..end].sorted_by(promise => promise.unsent)
    picks = add_group(edit least, options_for(link, smallest_first))
    groups.push(Group { smallest_first, picks })
    start = end
  }

  trace_back(groups, least.size - 1)
}

fn end_of_group(link: Link, queue: [Promise], start: Size) -> Size {
  first = queue[start]
  var end = start + 1
  while end < queue.size
      and queue[end].passenger == first.passenger
      and first.receiver.is_slow(link) {
    end += 1
  }

  end
}

// The first keeps the smallest promise, the next the smallest two, and so on.
fn options_for(link: Link, smallest_first: [Promise]) -> List<Option> {
  var options = List<Option>(), tally = Tally {}
  for promise in smallest_first {
    tally = tally.plus(promise)
    options.push(Option { bytes: tally.total, room: tally.spare(link, promise) })
  }

  options
}

// `least[n]` is the least bytes with which n promises can be kept. Returns the group's picks.
fn add_group(edit least: List<i128>, options: [Option]) -> List<u8> {
  before = copy least
  var picks = List.filled(least.size + options.size, u8(0))
  for at, option in options {
    pick = u8(at + 1)
    for ahead, bytes in before {
      if bytes > option.room { continue }
      count = ahead + pick
      if count == least.size {
        least.push(bytes + option.bytes)
      } else if bytes + option.bytes < least[count] {
        least[count] = bytes + option.bytes
      } else {
        continue
      }

      picks[count] = pick
    }
  }

  picks
}

fn trace_back(groups: [Group], count: Size) -> Set<DownloadId> {
  var choice = Set<DownloadId>(), left = count
  for group in reverse groups {
    pick = group.picks[left]
    for promise in group.smallest_first[..pick] { choice.add(promise.download) }
    left -= pick
  }

  choice
}
