// Lines the promises up again after a change to the timetable, and decides whether delayed
// passengers keep their places. Either all of them do, or nobody does.
import ./fewest { is_best_of, none_keeps_more }
import ./link { Link }
import ./promise { Promise, is_by_place, is_in_order }
import ./timing {
  has_no_slow_phone, is_consistent, is_grouped, is_line_of, is_lined_up, is_on_time,
}
import ./triage { Triage }

pub spec fn placed(promises: [Promise], keeps_places: Bool) -> [Promise] {
  if keeps_places { promises } else { promises.map(promise => promise.without_place()) }
}

// Returns the new line, and whether places are kept in it.
pub fn choose(link: Link, with_places: [Promise]) -> (Triage, Bool) {
  proved require is_consistent(with_places) and is_grouped(link, with_places)
  claim is_best(link, placed(with_places, result.1), result.0)

  // If everything is in time by time to leave, that's the line.
  claim every by_time: List<Promise> {
    if is_line_of(by_time, placed(with_places, false)) and is_on_time(link, by_time) {
      result.0.kept == by_time and not result.1
    }
  }

  // If it's in time as it stands, nothing is withdrawn.
  claim if is_by_place(with_places) and is_on_time(link, with_places) {
    result.0.withdrawn.is_empty()
  }

  // The other line would keep no more. Without a slow phone, nor would any order.
  claim none_keeps_more(link, placed(with_places, false), result.0.kept.size)
  claim if has_no_slow_phone(link, with_places) {
    not result.1
  } else {
    none_keeps_more(link, with_places, result.0.kept.size)
  }

  without_places = with_places.map(promise => promise.without_place())
  if line_if_in_time(link, without_places) is some(kept) { return (Triage { kept }, false) }

  // A place can only help beside a slow phone.
  if not with_places.any(promise => promise.receiver.is_slow(link)) {
    proof timing.more_time_is_in_time(link, with_places, without_places)
    return (withdraw_fewest(link, without_places), false)
  }

  if line_if_in_time(link, with_places) is some(kept) { return (Triage { kept }, true) }

  // Someone has to leave earlier, and the fewest withdrawals come before anyone's place.
  if with_places == without_places { return (withdraw_fewest(link, without_places), false) }
  keeping = withdraw_fewest(link, with_places)

  // A search is slow in a full kiosk, and the other line would lose at least one too.
  if keeping.withdrawn.size == 1 { return (keeping, true) }
  giving_up = withdraw_fewest(link, without_places)
  if giving_up.kept.size > keeping.kept.size { (giving_up, false) } else { (keeping, true) }
}

// Each promise is either kept in time or withdrawn, and no choice from their line is better.
pub spec fn is_best(link: Link, promises: [Promise], triage: Triage) -> Bool {
  is_on_time(link, triage.kept)
    and is_lined_up(link, triage.kept)
    and is_permutation(triage.kept + triage.withdrawn, promises)
    and is_best_of(link, promises, triage.kept)
}

pub fn line_if_in_time(link: Link, promises: [Promise]) -> List<Promise>? {
  proved require is_consistent(promises) and is_grouped(link, promises)
  claim if result is some(kept) { is_best(link, promises, Triage { kept }) }
  claim every line: List<Promise> {
    if is_line_of(line, promises) and is_on_time(link, line) { result == line }
  }

  claim if is_by_place(promises) and is_on_time(link, promises) { result is not none }
  claim if has_no_slow_phone(link, promises)
      and is_on_time(link, promises)
      and promises.all(promise => promise.kept_place is none) {
    result is not none
  }

  queue = line_up(link, promises)
  proof order_of_leaving_is_in_time(link, queue, promises)
  Triage { kept, withdrawn } = triage.withdraw_late(link, queue)
  if not withdrawn.is_empty() { return none }
  kept
}

fn withdraw_fewest(link: Link, promises: [Promise]) -> Triage {
  proved require is_consistent(promises) and is_grouped(link, promises)
  proved require not has_no_slow_phone(link, promises)
    or promises.all(promise => promise.kept_place is none)
  claim is_best(link, promises, result)

  queue = line_up(link, promises)
  best = triage.withdraw_fewest(link, queue)
  proof fewest.best_of_line(link, queue, promises, best.kept)
  best
}

fn line_up(link: Link, promises: [Promise]) -> List<Promise> {
  proved require is_consistent(promises) and is_grouped(link, promises)
  claim is_line_of(result, promises) and is_lined_up(link, result)
  claim every line: List<Promise> {
    if is_line_of(line, promises) { line == result }
  } by {
    if is_line_of(line, promises) { timing.there_is_one_line(line, result, promises) }
  }

  claim if is_by_place(promises) { result == promises }

  queue = promises.sorted_by(promise => promise.place())
  proof timing.sorting_keeps_groups(link, queue, promises)
  queue
}

proof fn order_of_leaving_is_in_time(link: Link, line: [Promise], promises: [Promise]) {
  require is_by_place(line) and is_permutation(line, promises)
  claim if has_no_slow_phone(link, promises)
      and is_on_time(link, promises)
      and promises.all(promise => promise.kept_place is none) {
    is_on_time(link, line)
  }

  if has_no_slow_phone(link, promises) and is_in_order(line) {
    timing.only_the_link_matters(link, promises)
    promise.leaving_order_is_best(link, line, promises)
  }
}
