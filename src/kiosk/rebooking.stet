// Moves a passenger to another flight, at their own request.
part of kiosk

// Nobody checks a passenger's flight, so unlike a change to the timetable, this can only cost that
// passenger a download.
pub fn Kiosk.rebook(edit self, id: PassengerId, flight: Name, boarding: Boarding) {
  spec before = (old @lounge).passengers.at(id)
  claim @plan.link == old @plan.link and lounge.tells_of_losses(@lounge, old @lounge, :moved)
  claim lounge.carries_on(@lounge, old @lounge, id)
  claim @lounge.passengers.get(id) is some(now)
    and now.flight == flight
    and now.boarding == (if flight == before.flight { before.boarding } else { boarding })
    and @lounge.will_tell(id, :answer(:boarding(now.boarding)))

  // Nobody else loses a promise, a place or a download.
  claim every promise in old @plan.queue { promise.passenger == id or @plan.queue.has(promise) }
  claim lounge.leaves_others_alone(@lounge, old @lounge, id)

  // A flight that's no earlier costs nothing, and the same one changes nothing.
  claim if flight == before.flight or boarding.departure.leave_by() >= before.leave_by() {
    lounge.keeps_downloads(@lounge, old @lounge)
  }

  claim if flight == before.flight {
    @plan == old @plan and lounge.keeps_flights(@lounge, old @lounge)
  }

  was = copy @lounge.passengers.at(id)
  if flight == was.flight { return @lounge.tell(id, :answer(:boarding(was.boarding))) }

  @lounge.tell(id, :answer(:boarding(boarding)))
  if boarding.departure.leave_by() >= was.leave_by() {
    if not @change_flight(id, flight, boarding, none) { @postpone(id, flight, boarding) }
    return
  }

  kept_place = was.place_to_keep(boarding.departure)
  @withdraw_all_but(id, salvage.most_that_fit_in_line(was.downloads, kept => {
    var trial = copy self
    trial.withdraw_all_but(id, kept)
    trial.change_flight(id, flight, boarding, kept_place)
      and trial.lounge.passengers.at(id).can_take_outstanding(@plan.link)
  }))

  if not @change_flight(id, flight, boarding, kept_place) { panic("the rest were found to fit") }
}

// Returns false if there's no time for the passenger's promises at that place.
fn Kiosk.change_flight(
  edit self,
  id: PassengerId,
  flight: Name,
  boarding: Boarding,
  kept_place: Place?,
) -> Bool {
  proved require @has(id)
  claim if result {
    @has_rebooked(old self, id, flight, boarding)
  } else {
    identical(self, old self)
  }

  outstanding = outstanding_in(@lounge, @plan.link)
  if not @plan.rebook(id, boarding.departure, kept_place, outstanding) { return false }
  @lounge.rebook(id, flight, boarding, kept_place)
  proof promise.rebooking_is_undone(
    old @plan.queue,
    id,
    (old @lounge).passengers.at(id).boarding.departure,
    (old @lounge).passengers.at(id).kept_place,
    boarding.departure,
    kept_place,
  )
  true
}

// The passenger keeps their place, on a flight that's no earlier.
fn Kiosk.postpone(edit self, id: PassengerId, flight: Name, boarding: Boarding) {
  proved require @lounge.passengers.get(id) is some(passenger)
    and passenger.leave_by() <= boarding.departure.leave_by()
  claim @has_rebooked(old self, id, flight, boarding)

  kept_place = boarding.departure.keep(@lounge.passengers.at(id).place())
  @plan.postpone(id, boarding.departure)
  @lounge.rebook(id, flight, boarding, kept_place)
  prove @plan.queue
    == (old @plan.queue).map(each => each.rebooked(id, boarding.departure, kept_place))
  proof promise.rebooking_is_undone(
    old @plan.queue,
    id,
    (old @lounge).passengers.at(id).boarding.departure,
    (old @lounge).passengers.at(id).kept_place,
    boarding.departure,
    kept_place,
  )
}

// The passenger is on that flight, and everyone else's promises stand.
spec fn Kiosk.has_rebooked(
  self,
  before: Kiosk,
  id: PassengerId,
  flight: Name,
  boarding: Boarding,
) -> Bool {
  @plan.link == before.plan.link
    and lounge.has_rebooked(@lounge, before.lounge, id, flight, boarding)
    and every promise in before.plan.queue { promise.passenger == id or @plan.queue.has(promise) }
}

// It's too late to withdraw a download whose last piece has been written.
fn Kiosk.withdraw_all_but(edit self, id: PassengerId, kept: [Download]) {
  proved require @has(id)
  claim @has_only_withdrawn(old self, id)

  while @lounge.passengers.at(id).first_unwritten_but(kept) is some(download) {
    invariant @has_only_withdrawn(old self, id)

    @withdraw_download(id, download, :moved)
  }
}

// Only this passenger has lost any downloads, and they'll be told.
spec fn Kiosk.has_only_withdrawn(self, before: Kiosk, id: PassengerId) -> Bool {
  @plan.link == before.plan.link
    and lounge.keeps_informed(@lounge, before.lounge, :moved)
    and lounge.leaves_others_alone(@lounge, before.lounge, id)
    and lounge.carries_on(@lounge, before.lounge, id)
    and every promise in before.plan.queue { promise.passenger == id or @plan.queue.has(promise) }
}
