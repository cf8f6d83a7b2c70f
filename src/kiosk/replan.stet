// Follows a change that staff have made to the timetable.
part of kiosk

// Downloads that are out of reach go first, so that the replan withdraws no other promise to save
// one of those.
pub fn Kiosk.follow_timetable(edit self, boarding_of: fn(Name) -> Boarding?) {
  claim @plan.link == old @plan.link
  claim every id: PassengerId { lounge.follows(@lounge, old @lounge, id, boarding_of) }
  claim lounge.tells_of_losses(@lounge, old @lounge, :moved)

  // A later boarding time, a nearer gate or a shorter walk costs nobody a download.
  claim if (old @lounge).hurries_nobody(boarding_of) {
    lounge.keeps_downloads(@lounge, old @lounge)
  }

  @withdraw_out_of_reach(boarding_of)
  @replan(boarding_of)
}

fn Kiosk.withdraw_out_of_reach(edit self, boarding_of: fn(Name) -> Boarding?) {
  claim @plan.link == old @plan.link
  claim lounge.keeps_flights(@lounge, old @lounge)
  claim lounge.tells_of_losses(@lounge, old @lounge, :moved)
  claim if (old @lounge).hurries_nobody(boarding_of) { identical(@lounge, old @lounge) }

  // No promise goes that could have been kept.
  claim every promise in old @plan.queue {
    @plan.queue.has(promise) or (old @lounge).may_be_out_of_reach(promise, boarding_of, @plan.link)
  }

  lost = @lounge.out_of_reach_by(boarding_of, @plan.link)
  for at, promise in lost {
    invariant every other: Promise {
      @plan.queue.has(other)
        == ((old @plan.queue).has(other)
          and every gone in lost[..at] { gone.download != other.download })
    }

    @plan.release(promise.download)
  }

  @lounge.report_withdrawn(lost, :moved)
}

// Tells each passenger whose gate or time has changed, and replans once for all of them.
fn Kiosk.replan(edit self, boarding_of: fn(Name) -> Boarding?) {
  claim @plan.link == old @plan.link
  claim every id: PassengerId { lounge.follows(@lounge, old @lounge, id, boarding_of) }
  claim lounge.keeps_informed(@lounge, old @lounge, :moved)

  claim if (old @lounge).hurries_nobody(boarding_of) {
    lounge.keeps_downloads(@lounge, old @lounge)
  }

  // Now that everyone has moved, no choice of withdrawals would have kept more promises, even from
  // the line by time to leave.
  claim fewest.is_best_of(@plan.link, up_to_date(old @plan.queue, @lounge), @plan.queue)
  claim fewest.none_keeps_more(
    @plan.link,
    placed(up_to_date(old @plan.queue, @lounge), false),
    @plan.queue.size,
  )

  departures = @lounge.follow_timetable(boarding_of)
  if departures.is_empty() and not @lounge.has_kept_places() {
    prove up_to_date(@plan.queue, @lounge) == @plan.queue
    proof fewest.all_is_best(@plan.link, @plan.queue, @plan.queue)
    return
  }

  spec moved = @plan.queue.map(promise => promise.moved(departures))
  spec told = @lounge
  proof same_moves_keep_the_tie(@plan.queue, old @lounge, @lounge, departures)
  prove every promise: Promise { moved.has(promise) == @lounge.is_owed(promise) }
  prove if (old @lounge).hurries_nobody(boarding_of) {
    @plan.queue.all(promise => not promise.is_hurried(departures))
  }

  Replan { withdrawn, keeps_places } = @plan.reschedule(departures)
  if not keeps_places {
    @lounge.give_up_places(_ => true)
    proof giving_up_keeps_the_tie(moved, told, @lounge, _ => true)
  }

  prove every promise: Promise {
    (@plan.queue.value + withdrawn).has(promise) == @lounge.is_owed(promise)
  }

  prove up_to_date(old @plan.queue, @lounge) == placed(moved, keeps_places)
  proof withdrawals_spare_the_rest(@plan.queue, withdrawn)
  @lounge.report_withdrawn(withdrawn, :moved)
  prove up_to_date(old @plan.queue, @lounge) == placed(moved, keeps_places)
  prove placed(placed(moved, keeps_places), false) == placed(moved, false)
}

// The same promises, each with its passenger's present departure and place.
spec fn up_to_date(promises: [Promise], now: Lounge) -> [Promise] {
  promises.map(promise => if now.passengers.get(promise.passenger) is some(passenger) {
    Promise { ..promise, departure: passenger.boarding.departure, kept_place: passenger.kept_place }
  } else {
    promise
  })
}
