// Hands a passenger's connection what it has to send, and hears how much has arrived.
part of kiosk

pub fn Kiosk.tell(edit self, id: PassengerId, notice: Notice) { @lounge.tell(id, notice) }

pub fn Kiosk.take_to_wake(edit self) -> List<PassengerId> { @lounge.take_to_wake() }

// Whether a connection that holds `queued` bytes has been replaced, has notices to take, or holds
// less than the kiosk is keeping room for.
pub fn Kiosk.needs_to_hear_from(self, id: PassengerId, queued: Size) -> Bool {
  passenger = @lounge.passengers.get(id) else return true
  not passenger.notices.is_empty() or queued < passenger.queued
}

pub fn Kiosk.take_notices(edit self, id: PassengerId) -> List<Notice> { @lounge.take_notices(id) }

pub fn Kiosk.has_piece(self, id: PassengerId, is_wanted: fn(EditionId) -> Bool) -> Bool {
  @lounge.passengers.at(id).next_to_send(is_wanted) is not none
}

// There's none until the connection has taken every promise, since it may have to wait for one.
pub fn Kiosk.take_piece(edit self, id: PassengerId, is_wanted: fn(EditionId) -> Bool) -> Piece? {
  // No piece is sent unless the link and the phone are both fast enough for it and the rest of its
  // file in time.
  claim if result is some(piece) {
    @lounge.passengers.get(id) is some(passenger)
      and piece.edition.size - piece.offset
        <= (passenger.boarding.departure.leave_by() - @plan.link.now)
          * min(@plan.link.speed, passenger.receiver.speed)
  }

  // Nobody else's promise suffers for it.
  claim every promise in old @plan.queue { promise.passenger == id or @plan.queue.has(promise) }

  if @lounge.passengers.at(id).notices.any(notice => notice is :answer(:promised(_))) {
    return none
  }

  @withdraw_stranded(id)
  at = try @lounge.passengers.at(id).next_to_send(is_wanted)
  @lounge.take_piece(id, at, @plan.link)
}

// ## What has arrived

pub fn Kiosk.acknowledge(edit self, id: PassengerId, edition: EditionId, bytes: Size) {
  outstanding = @lounge.passengers.at(id).outstanding()
  @lounge.acknowledge(id, edition, bytes)
  @count_drawn(id, outstanding)
}

// The passenger's connection holds no more than this many bytes.
pub fn Kiosk.note_queue(edit self, id: PassengerId, bytes: Size) {
  outstanding = @lounge.passengers.at(id).outstanding()
  @lounge.note_queue(id, bytes)
  @count_drawn(id, outstanding)
}

fn Kiosk.count_drawn(edit self, id: PassengerId, was_outstanding: Size) {
  bytes = was_outstanding - @lounge.passengers.at(id).outstanding()
  if bytes == 0 { return }
  @meter.count(bytes)
  @lounge.count_drawn(id, bytes)
}
