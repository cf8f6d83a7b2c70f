// Hands a passenger's connection what it has to send, and hears how much has arrived.
part of kiosk

pub fn Kiosk.tell(edit self, id: PassengerId, notice: Notice) { @lounge.tell(id, notice) }

pub fn Kiosk.take_to_wake(edit self) -> List<PassengerId> { @lounge.take_to_wake() }

pub fn Kiosk.has_notices(self, id: PassengerId) -> Bool {
  not @lounge.passengers.at(id).notices.is_empty()
}

pub fn Kiosk.has_promise_to_tell(self, id: PassengerId) -> Bool {
  @lounge.passengers.at(id).notices.any(notice => notice is :answer(:promised(_)))
}

pub fn Kiosk.take_notices(edit self, id: PassengerId) -> List<Notice> { @lounge.take_notices(id) }

pub fn Kiosk.has_output(self, id: PassengerId, untold: [EditionId] = []) -> Bool {
  @lounge.has_output(id, untold)
}

// It gives no piece of the editions in `untold`.
pub fn Kiosk.take_output(edit self, id: PassengerId, untold: [EditionId] = []) -> Output {
  // No piece is sent unless the link and the phone are both fast enough for it and the rest of its
  // file in time.
  claim if result.piece is some(piece) {
    @lounge.passengers.get(id) is some(passenger)
      and piece.edition.size - piece.offset
        <= (passenger.boarding.departure.leave_by() - @plan.link.now)
          * min(@plan.link.speed, passenger.receiver.speed)
  }

  // Nobody else's promise suffers for it.
  claim every promise in old @plan.queue { promise.passenger == id or @plan.queue.has(promise) }

  @withdraw_stranded(id)
  @lounge.take_output(id, untold, @plan.link)
}

// ## What has arrived

pub fn Kiosk.acknowledge(edit self, id: PassengerId, edition: EditionId, bytes: Size) {
  outstanding = @lounge.passengers.at(id).outstanding()
  @lounge.acknowledge(id, edition, bytes)
  @count_drawn(id, outstanding)
}

pub fn Kiosk.queued(self, id: PassengerId) -> Size { @lounge.passengers.at(id).queued }

// The passenger's connection holds no more than this many bytes.
pub fn Kiosk.note_queue(edit self, id: PassengerId, bytes: Size) {
  outstanding = @lounge.passengers.at(id).outstanding()
  @lounge.note_queue(id, bytes)
  @count_drawn(id, outstanding)
}

fn Kiosk.count_drawn(edit self, id: PassengerId, was_outstanding: Size) {
  bytes = was_outstanding - @lounge.passengers.at(id).outstanding()
  if bytes == 0 { return }
  @meter.count(bytes)
  @lounge.count_drawn(id, bytes)
}
