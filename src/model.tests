// A slow, plain account of what fits on the link, to compare the plan with. It's written from the
// spec, and calls none of the server's code.
import ./departure { Departure, Millis }
import ./promise { DownloadId, PassengerId, Promise }
import ./receiver { Receiver }

pub type Kilobytes = Int where 1 <= it <= 6
pub type Seconds = Int where 0 <= it <= 16
pub type ShortWalk = Int where 0 <= it <= 3

// The numbers are small, so that ties and exact fits are common. The link carries 1 kB a second.
pub data Request { kilobytes: Kilobytes, boarding: Seconds, walk: ShortWalk }

pub fn Request.departure(self) -> Departure {
  Departure { boarding: @boarding * 1_000, walk_seconds: @walk }
}

pub fn Request.promise(self, id: Int) -> Promise {
  Promise {
    passenger: PassengerId(id),
    download: DownloadId(id),
    ungranted: @kilobytes * 1_000,
    departure: @departure(),
  }
}

// The link's time that a download needs, and the time that there is for it, in milliseconds.
pub data Job { needs: Int, has: Int }

pub fn jobs_for(requests: [Request]) -> List<Job> {
  requests.map(request => Job {
    needs: request.kilobytes * 1_000,
    has: (request.boarding - request.walk) * 1_000,
  })
}

// Some job has to be able to wait for all the rest. Any that can will do as the last, since taking
// it out of an order only makes the others earlier.
pub fn some_order_fits(jobs: [Job]) -> Bool {
  end = jobs.sum(job => job.needs)
  last = jobs.find_where(job => end <= job.has) else return jobs.is_empty()
  some_order_fits(jobs[..last] + jobs[last + 1..])
}

// Tries every choice of jobs to withdraw.
pub fn most_that_fit(jobs: [Job], chosen: [Job] = []) -> Int {
  first = jobs.first() else return chosen.size
  without = most_that_fit(jobs[1..], chosen)
  if not some_order_fits(chosen + [first]) { return without }
  max(without, most_that_fit(jobs[1..], chosen + [first]))
}

// ## Phones with speeds of their own

pub const fast = 4  // The link now carries this many kB a second.

pub type PhoneSpeed = Int where 1 <= it <= fast
pub type Member = Int where 0 <= it <= 3
pub type Flight = Int where 1 <= it <= 4  // They're two seconds apart.
type Wants = List<(Member, Kilobytes)> where it.size <= 9

pub data Crowd { speeds: [PhoneSpeed; 4], flights: [Flight; 4], wants: Wants }

pub fn Crowd.promises(self) -> List<Promise> {
  List.filled_by(@wants.size, id => {
    (who, kilobytes) = @wants[id]
    Promise {
      passenger: PassengerId(who),
      download: DownloadId(id),
      ungranted: kilobytes * 1_000,
      departure: Departure { boarding: @flights[who] * 2_000, walk_seconds: 0 },
      receiver: Receiver { speed: @speeds[who] },
    }
  })
}

// They go by kept place or time to leave, and each slow phone's are at the place of its last.
pub fn lined_up(promises: [Promise]) -> List<Promise> {
  promises.sorted_by(promise => {
    index = promises.find_last_where(other => {
      other == promise or (other.passenger == promise.passenger and promise.receiver.speed < fast)
    })

    (promise.kept_place else promise.departure.boarding, index else panic("it's there"))
  })
}

// A wish joins its passenger's downloads if they've kept a place.
pub fn with_wish(line: [Promise], wish: Promise) -> List<Promise> {
  last = line.find_last_where(
    each => each.passenger == wish.passenger and each.kept_place is not none
  ) else return lined_up(line + [wish])
  line[..=last] + [wish] + line[last + 1..]
}

// A download that's resumed stays where it is if everything is then in time. Otherwise it's a wish.
pub fn after_resuming(line: [Promise], at: Size, ungranted: Size) -> List<Promise> {
  resumed = Promise { ..line[at], ungranted }
  others = line[..at] + line[at + 1..]
  lines = [line[..at] + [resumed] + line[at + 1..], with_wish(others, resumed)]
  lines.first_where(each => is_in_time(each)) else others
}

// In twelfths of a millisecond, every time is a whole number.
pub fn is_in_time(line: [Promise]) -> Bool {
  last = line.last() else return true
  twelfths = line.sum(each => {
    each.ungranted * 12
      / (if each.passenger == last.passenger { last.receiver.speed } else { fast })
  })

  twelfths <= last.departure.boarding * 12 and is_in_time(line[..line.size - 1])
}

// More promises are better, and then fewer bytes.
pub fn score(line: [Promise]) -> (Int, Int) { (line.size, -line.sum(promise => promise.ungranted)) }

// Tries every choice of promises to withdraw.
pub fn best_score(line: [Promise], kept: [Promise] = []) -> (Int, Int) {
  first = line.first() else return score(kept)
  without = best_score(line[1..], kept)
  if not is_in_time(kept + [first]) { return without }
  with_it = best_score(line[1..], kept + [first])
  if without < with_it { with_it } else { without }
}

// ## Delays

// The line from which withdrawals are chosen, once each passenger has to leave at these times.
pub fn after_change(line: [Promise], times: [Millis]) -> List<Promise> {
  by_place = lined_up(line.map(promise => {
    (was, boarding) =
      (promise.kept_place else promise.departure.boarding, times[Int(promise.passenger)])
    kept_place: Int? = if was < boarding { was } else { none }
    Promise { ..promise, departure: Departure { boarding, walk_seconds: 0 }, kept_place }
  }))

  by_time = lined_up(line.map(promise => Promise {
    ..promise,
    departure: Departure { boarding: times[Int(promise.passenger)], walk_seconds: 0 },
    kept_place: none,
  }))

  keeps_places = not is_in_time(by_time)
    and line.any(promise => promise.receiver.speed < fast)
    and best_score(by_place).0 >= best_score(by_time).0
  if keeps_places { by_place } else { by_time }
}

// ## Rebooking

// The line once one passenger has to leave at that time, if nothing of theirs were withdrawn.
pub fn after_rebooking(line: [Promise], id: PassengerId, boarding: Millis) -> List<Promise> {
  own = line.first_where(promise => promise.passenger == id) else return line
  departure = Departure { boarding, walk_seconds: 0 }
  by_time = line_with(line, id, departure, none)
  was = own.kept_place else own.departure.boarding
  is_later = boarding >= own.departure.boarding
  if was >= boarding or (is_later and is_in_time(by_time)) { return by_time }
  line_with(line, id, departure, was)
}

fn line_with(
  line: [Promise],
  id: PassengerId,
  departure: Departure,
  kept_place: Int?,
) -> List<Promise> {
  lined_up(line.map(each => if each.passenger == id {
    Promise { ..each, departure, kept_place }
  } else {
    each
  }))
}

// Tries every choice of that passenger's promises to withdraw. It's none if the others are late.
pub fn best_score_for(id: PassengerId, line: [Promise], kept: [Promise] = []) -> (Int, Int)? {
  if not is_in_time(kept) { return none }
  first = line.first() else return score(kept)
  with_it = best_score_for(id, line[1..], kept + [first])
  if first.passenger != id { return with_it }
  [with_it, best_score_for(id, line[1..], kept)].filter_map(best => best).max()
}
