// Fills the link, by giving the promises at the front of the line their turns.
part of kiosk

// Gives the link its next bytes, from the first promises whose passengers are keeping up.
pub fn Kiosk.fill_link(edit self) {
  claim lounge.tells_of_losses(@lounge, old @lounge, :behind)

  // The link gets no more than a quarter of a second's work. It's left with over a fifth of a
  // second's, unless nobody who's waiting can take more, a crowded passenger has more than that to
  // draw already, or slow phones have had their turns in the last 50 ms.
  claim @plan.link == Link { ..old @plan.link, backlog: @plan.link.backlog }
  claim @plan.link.backlog <= max(old @plan.link.backlog, 250 * @plan.link.speed)
  claim @plan.link.backlog > 200 * @plan.link.speed
    or @is_link_crowded()
    or @paced_ms > 200
    or every promise in @plan.queue {
      cannot_take_more(@lounge.passengers.at(promise.passenger), @plan.link)
    }

  // Only a slow phone's turn puts off the next filling.
  claim (old self).has_slow_phone() or @paced_ms == old @paced_ms

  speed = @plan.link.speed
  if @plan.link.backlog > low_backlog_ms * speed { return }

  // Slow phones may never fill the link, and to top them up at every change would make their pieces
  // tiny. So until they run low, only new work gets a turn, and only for as long as theirs last.
  is_early = @paced_ms > low_backlog_ms
  if is_early and not @has_new_work { return }
  ms = if is_early { @paced_ms } else { full_backlog_ms }
  @has_new_work = false
  @make_way_for_answers(ms)
  @keep_shares(ms)

  while @plan.link.backlog < ms * speed {
    invariant @has_filled(old self, ms)

    at = @plan.queue.find_where(promise => @passenger_of(promise).largest_turn(@plan.link, ms) > 0)
      else return

    if not @should_wait_for_crowded(at) {
      @give_turns(at, @round_size(at, other => other.conduct.is_crowded), ms)
      continue
    }

    // The link is left to those who are crowded, as far as every promise can wait.
    @plan.make_way_for(ms * speed - @plan.link.backlog)
    if @plan.link.backlog == ms * speed { return }

    // Some promise can't wait, but that isn't for someone to pay who has only been crowded.
    if @comes_after(at, other => other.keeps_link_busy(@plan.link)) { return }
    @give_turns(at, @round_size(at, other => other.keeps_link_busy(@plan.link)), ms)
  }
}

// A turn at `at` would keep a crowded phone looking slow, if that phone comes earlier, or if it's
// that phone's own turn and it has yet to catch up.
fn Kiosk.should_wait_for_crowded(self, at: Size) -> Bool {
  @comes_after(at, other => other.conduct.is_crowded)
    or (@may_catch_up and @passenger_of(@plan.queue[at]).needs_to_catch_up(@plan.link))
}

// A slow phone that misses turns may still be drawing older bytes at its full speed. If its share
// of the link were lent then, the borrower would crowd it for good.
fn Kiosk.keep_shares(edit self, ms: BacklogMs) {
  claim @has_filled(old self, ms)

  link = @plan.link
  room = Size.of(ms * link.speed - link.backlog) else return
  bytes = @lounge.total(each => {
    if not each.is_coasting() { return 0 }
    speed = each.receiver.speed
    overdue = max(each.outstanding() - full_backlog_ms * speed, each.undelivered())
    Size(min(each.receiver.missed(link), min(room * speed / link.speed, overdue)))
  })

  if bytes > 0 { @plan.make_way_for(min(bytes, room)) }
}

fn Kiosk.passenger_of(self, promise: Promise) -> read Passenger {
  @lounge.passengers.at(promise.passenger)
}

// What a slow phone leaves goes down the queue in the same round. That stops short of such a
// passenger, and of any promise that may come after their last turn.
fn Kiosk.round_size(self, first: Size, is_such: fn(Passenger) -> Bool) -> Size {
  promise = @plan.queue[first]
  if not promise.receiver.is_slow(@plan.link) or is_such(@passenger_of(promise)) { return 1 }

  such = Set.of(@lounge.passengers.keys_where((_, other) => is_such(other)))
  due = such
    .filter(id => @lounge.passengers.at(id).is_finishing())
    .map(id => @lounge.passengers.at(id).place())
    .min()

  rest = @plan.queue[first + 1..]
  end = rest.find_where(next => {
    such.has(next.passenger) or (due is some(time) and time <= next.place())
  })

  1 + (end else rest.size)
}

// Offers `count` promises a turn each, until the link has work for `ms`.
fn Kiosk.give_turns(edit self, first: Size, count: Size, ms: BacklogMs) {
  claim @has_filled(old self, ms)

  var round = @plan.start_round(first)
  for _ in 0..count {
    // Each turn takes the same bytes from a promise and from its download.
    invariant every promise: Promise { round.queue.has(promise) == @lounge.is_owed(promise) }
    invariant lounge.keeps_informed(@lounge, old @lounge, :behind)
    invariant round.link == Link { ..@plan.link, backlog: round.link.backlog }
    invariant if has_no_slow_phone(@plan.link, @plan.queue) {
      has_no_slow_phone(@plan.link, round.queue) and @paced_ms == old @paced_ms
    }

    (link, promise) = (round.link, round.queue[round.at])
    room = ms * link.speed - link.backlog
    if room <= 0 { break }

    most = @lounge.passengers.at(promise.passenger).largest_turn(link, ms)
    bytes = min(promise.ungranted, min(room, most))
    if bytes > 0 {
      spec before = @lounge
      @lounge.grant(promise, bytes, link)
      proof lounge.losses_add_up(old @lounge, before, @lounge, :behind)
      round.hand_over(bytes)
      if promise.receiver.is_slow(link) { @paced_ms = ms }
    }

    if bytes < promise.ungranted { round.move_on() }
  }

  withdrawn = @plan.end_round(round)

  prove every other in @plan.queue { round.queue.has(other) }
  proof withdrawals_spare_the_rest(@plan.queue, withdrawn)
  @lounge.report_withdrawn(withdrawn, :behind)
}

// What each part of filling the link to `ms` may have done.
spec fn Kiosk.has_filled(self, before: Kiosk, ms: Int) -> Bool {
  @plan.link == Link { ..before.plan.link, backlog: @plan.link.backlog }
    and @plan.link.backlog <= max(before.plan.link.backlog, ms * @plan.link.speed)
    and lounge.keeps_informed(@lounge, before.lounge, :behind)
    and (before.has_slow_phone() or (not @has_slow_phone() and @paced_ms == before.paced_ms))
}

spec fn Kiosk.has_slow_phone(self) -> Bool { not has_no_slow_phone(@plan.link, @plan.queue) }

// Whether the promise at `at` comes after a download of such a passenger, even one that has had its
// last turn.
fn Kiosk.comes_after(self, at: Size, is_such: fn(Passenger) -> Bool) -> Bool {
  claim if result {
    any id: PassengerId { @lounge.passengers.get(id) is some(other) and is_such(other) }
  }

  promise = @plan.queue[at]
  @plan.queue[..at].any(earlier => is_such(@lounge.passengers.at(earlier.passenger)))
    or @lounge.passengers.any((id, other) => {
      is_such(other)
        and other.is_finishing()
        and id != promise.passenger
        and other.place() <= promise.place()
    })
}

spec fn Kiosk.is_link_crowded(self) -> Bool {
  any id: PassengerId {
    @lounge.passengers.get(id) is some(passenger)
      and passenger.conduct.is_crowded
      and passenger.outstanding() > 250 * @plan.link.speed
  }
}

// They've stalled or are held back, or their phone is slow and has enough in hand.
spec fn cannot_take_more(passenger: Passenger, link: Link) -> Bool {
  speed = min(passenger.receiver.speed, link.speed)
  passenger.outstanding() >= 1_000 * speed
    or (passenger.conduct.is_held_back and passenger.is_lagging(link))
    or (speed < link.speed
      and (passenger.conduct.is_draining or passenger.receiver.backlog(link) > 200 * speed))
}
