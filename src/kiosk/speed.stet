// Changes a phone's stated speed.
part of kiosk

pub fn Kiosk.set_speed(edit self, id: PassengerId, speed: Speed) {
  claim @lounge.passengers.get(id) is some(passenger) and passenger.receiver.speed == speed
  claim @plan.link == old @plan.link and lounge.tells_of_losses(@lounge, old @lounge, :behind)

  // Nobody else's promise suffers for it, and a higher speed costs the passenger none either.
  claim every promise in old @plan.queue { promise.passenger == id or @plan.queue.has(promise) }
  claim every promise in old @plan.queue {
    if promise.passenger == id and speed >= min(promise.receiver.speed, @plan.link.speed) {
      now = @lounge.passengers.at(id)
      @plan.queue.has(Promise { ..promise, receiver: now.receiver, kept_place: now.kept_place })
    }
  }

  link = @plan.link
  was = @lounge.passengers.at(id).receiver
  receiver = was.at_speed(speed, link)
  @lounge.tell(id, :answer(:speed(receiver.speed_on(link))))
  @has_new_work = true
  if speed >= was.speed_on(link) {
    @speed_up(id, receiver)
    if was.is_slow(link) and not receiver.is_slow(link) { @give_up_place(id) }
    return
  }

  while not @slow_down(id, receiver) {
    invariant @plan.link == link and lounge.tells_of_losses(@lounge, old @lounge, :behind)

    largest = @lounge.passengers.at(id).downloads.max_by(each => (each.unwritten(), Int(each.id)))
    @withdraw_download(id, largest else panic("one of them is late"), :behind)
  }
}

fn Kiosk.speed_up(edit self, id: PassengerId, receiver: Receiver) {
  proved require @lounge.passengers.get(id) is some(passenger)
    and receiver.is_no_worse_than(passenger.receiver, @plan.link)
  claim @has_taken(old self, id, receiver)

  @plan.speed_up(id, receiver)
  @lounge.set_receiver(id, receiver, @plan.link)
  proof promise.new_receiver_is_undone(
    old @plan.queue,
    id,
    (old @lounge).passengers.at(id).receiver,
    receiver,
  )
}

// The passenger goes back to their own time to leave, if everything is then in time.
fn Kiosk.give_up_place(edit self, id: PassengerId) {
  claim @plan.link == old @plan.link
  claim identical(self, old self)
    or (lounge.has_given_up(@lounge, old @lounge, other => other == id)
      and every promise in old @plan.queue { @plan.queue.has(promise.without_place_for(id)) })

  if @lounge.passengers.at(id).kept_place is none or not @plan.give_up_place(id) { return }
  @lounge.give_up_places(other => other == id)
  proof giving_up_keeps_the_tie(old @plan.queue, old @lounge, @lounge, other => other == id)
}

// Returns false if one of the passenger's downloads would be late.
fn Kiosk.slow_down(edit self, id: PassengerId, receiver: Receiver) -> Bool {
  claim if result { @has_taken(old self, id, receiver) } else { identical(self, old self) }

  if not @plan.slow_down(id, receiver, @lounge.passengers.at(id).outstanding()) { return false }
  @lounge.set_receiver(id, receiver, @plan.link)
  proof promise.new_receiver_is_undone(
    old @plan.queue,
    id,
    (old @lounge).passengers.at(id).receiver,
    receiver,
  )
  true
}

// Whether the passenger now has that receiver, and every promise still stands.
spec fn Kiosk.has_taken(self, before: Kiosk, id: PassengerId, receiver: Receiver) -> Bool {
  @plan.link == before.plan.link
    and @lounge.passengers.get(id) is some(passenger)
    and passenger.receiver == receiver
    and lounge.keeps_informed(@lounge, before.lounge, :behind)
    and every promise in before.plan.queue { @plan.queue.has(promise.with_receiver(id, receiver)) }
}
