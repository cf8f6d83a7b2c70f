// Answers a request for the rest of a download.
part of kiosk

// Asks for the rest of an edition. If it's still being sent, as when a piece has failed its check,
// it keeps its place if the rest fits there. Otherwise the old promise gives way to a new request.
pub fn Kiosk.resume(edit self, id: PassengerId, wish: Wish) {
  // No other promise gives way, whether it's this passenger's or anyone else's.
  claim @plan.link == old @plan.link
  claim every promise in old @plan.queue {
    (old self).is_for(promise, id, wish.editions[0].id) or @plan.queue.has(promise)
  }

  edition = wish.editions[0]
  if wish.acknowledged < edition.size and @resume_in_place(id, edition, wish.acknowledged) {
    return @lounge.tell(id, :answer(:promised(edition)))
  }

  _ = @end_edition(id, edition.id)
  if wish.acknowledged == edition.size {
    @lounge.tell(id, :answer(:done(edition.id)))
  } else {
    @request(id, [wish])
  }
}

fn Kiosk.resume_in_place(edit self, id: PassengerId, edition: Edition, acknowledged: Size) -> Bool {
  proved require acknowledged < edition.size
  claim @plan.link == old @plan.link
  claim if result {
    @is_getting(id, edition, acknowledged)
  } else {
    @plan == old @plan
      and @lounge.passengers.at(id).downloads == (old @lounge).passengers.at(id).downloads
  }

  claim every promise in old @plan.queue {
    (old self).is_for(promise, id, edition.id) or @plan.queue.has(promise)
  }

  passenger = @lounge.passengers.at(id)
  at = passenger.find(edition.id) else return false
  download = Download.new(passenger.downloads[at].id, edition, acknowledged)
  promise = @promise_of(id, download)
  was = @lounge.replace_download(id, download)
  if not @plan.renew(promise, outstanding_in(@lounge, @plan.link)) {
    _ = @lounge.replace_download(id, was)
    return false
  }

  @has_new_work = true
  true
}
