// Answers each wish in a list with a promise, an offer or a refusal.
part of kiosk

const max_downloads_each = 10

// `editions` has the one that's wanted, and then the smaller ones from the largest down. The
// passenger already has the first `acknowledged` bytes of the one that's wanted.
pub data Wish { title: Name, editions: List<Edition>, acknowledged: Size = 0 }

// Each wish gets one answer. Earlier wishes get the first pick of the link's time.
pub fn Kiosk.request(edit self, id: PassengerId, wishes: [Wish]) {
  // Every promise that had been made still stands.
  claim @plan.link == old @plan.link
  claim every promise in old @plan.queue { @plan.queue.has(promise) }

  // An offer counts as a download until the end of the list, so that all of them can be accepted.
  var offers = List<DownloadId>()
  before = @plan
  outstanding = outstanding_in(@lounge, @plan.link)
  for wish in wishes {
    invariant @plan.link == old @plan.link and @lounge.last_id >= old @lounge.last_id
    invariant every offer in offers { Int(offer) > old @lounge.last_id }
    invariant every promise in old @plan.queue { @plan.queue.has(promise) }

    answer = @answer_afresh(id, wish, outstanding, edit offers) catch reason {
      Answer.refused(wish.title, reason)
    }

    @lounge.tell(id, :answer(answer))
  }

  for offer in offers {
    invariant every promise in old @plan.queue { @plan.queue.has(promise) }

    @end_download(id, offer)
  }

  // A slow phone's downloads moved back to join its offers, and only a promise may leave them
  // there.
  if @plan.queue.size == before.queue.size {
    proof promise.nothing_was_added(before.queue, @plan.queue)
    @plan = before
  }
}

// Whether there's time to send this passenger the rest of an edition, beside all that's promised
// and all that's outstanding.
spec fn Kiosk.has_time_for(
  self,
  id: PassengerId,
  edition: Edition,
  acknowledged: Size,
  outstanding: Outstanding,
) -> Bool {
  @lounge.passengers.get(id) is some(passenger)
    and acknowledged <= edition.size
    and @plan.has_room_for(
      Promise {
        passenger: id,
        download: DownloadId(@lounge.last_id + 1),
        ungranted: edition.size - acknowledged,
        departure: passenger.boarding.departure,
        receiver: passenger.receiver,
        kept_place: passenger.kept_place,
      },
      outstanding,
    )
}

// Whether the passenger has a download of that edition, for all but the acknowledged bytes.
spec fn Kiosk.is_getting(self, id: PassengerId, edition: Edition, acknowledged: Size) -> Bool {
  @lounge.passengers.get(id) is some(passenger) and any download in passenger.downloads {
    download.edition == edition
      and download.written == acknowledged
      and download.granted == acknowledged
  }
}

// Answers as if no edition of the title had been offered. If it's refused, that offer still stands.
fn Kiosk.answer_afresh(
  edit self,
  id: PassengerId,
  wish: Wish,
  outstanding: Outstanding,
  edit offers: List<DownloadId>,
) -> Answer {
  claim @plan.link == old @plan.link and @lounge.last_id >= old @lounge.last_id
  claim every offer in offers { (old offers).has(offer) or Int(offer) > old @lounge.last_id }
  claim every promise in old @plan.queue {
    (old offers).has(promise.download) or @plan.queue.has(promise)
  }

  taken = @lounge.passengers.at(id).downloads
  earlier = taken.first_where(each => offers.has(each.id) and each.edition.id.title == wish.title)
    else return @answer(id, wish, outstanding, edit offers)

  @end_download(id, earlier.id)
  offers.retain(offer => offer != earlier.id)
  @answer(id, wish, outstanding, edit offers) catch reason {
    offers.push(
      @reserve(id, earlier.edition, 0, outstanding) else panic("nothing has taken its room")
    )
    fail reason
  }
}

fn Kiosk.answer(
  edit self,
  id: PassengerId,
  wish: Wish,
  outstanding: Outstanding,
  edit offers: List<DownloadId>,
) -> Answer {
  spec before = old self
  spec fallback =
    wish.editions[1..].first_where(smaller => before.has_time_for(id, smaller, 0, outstanding))

  // The wanted edition is promised if its unacknowledged bytes fit. Otherwise the first of the
  // smaller ones that fits is offered, and only if none does is the wish refused for lack of time.
  claim if succeeds or fails Refusal.time {
    if before.has_time_for(id, wish.editions[0], wish.acknowledged, outstanding) {
      succeeds and result == :promised(wish.editions[0])
    } else if fallback is some(smaller) {
      succeeds and result == :offer(smaller)
    } else {
      fails
    }
  }

  claim if succeeds and result is :promised(edition) {
    @is_getting(id, edition, wish.acknowledged) and offers == old offers
  }

  // There are only three other reasons to refuse.
  spec under_way = before.lounge.passengers.at(id).downloads
  claim if fails Refusal.missing { wish.editions.is_empty() }
  claim if fails Refusal.duplicate { under_way.any(each => each.edition.id.title == wish.title) }
  claim if fails Refusal.many { under_way.size >= 10 }

  claim @plan.link == old @plan.link and @lounge.last_id >= old @lounge.last_id
  claim every promise in old @plan.queue { @plan.queue.has(promise) }
  claim every offer in offers { (old offers).has(offer) or Int(offer) > old @lounge.last_id }

  if wish.editions.is_empty() { fail Refusal.missing }
  taken = @lounge.passengers.at(id).downloads
  if taken.any(download => download.edition.id.title == wish.title) { fail Refusal.duplicate }
  if taken.size >= max_downloads_each { fail Refusal.many }

  wanted = wish.editions[0]
  if @reserve(id, wanted, wish.acknowledged, outstanding) is not none { return :promised(wanted) }

  for at, smaller in wish.editions[1..] {
    invariant identical(self, old self) and offers == old offers
    invariant every i in 0..at {
      not before.has_time_for(id, wish.editions[1..][i], 0, outstanding)
    }

    offers.push(@reserve(id, smaller, 0, outstanding) else continue)
    return :offer(smaller)
  }

  fail Refusal.time
}

// Starts a download, or returns none if it doesn't fit in the plan.
fn Kiosk.reserve(
  edit self,
  id: PassengerId,
  edition: Edition,
  acknowledged: Size,
  outstanding: Outstanding,
) -> DownloadId? {
  claim (result is not none) == (old self).has_time_for(id, edition, acknowledged, outstanding)
  claim if result is some(started) {
    @is_getting(id, edition, acknowledged)
      and Int(started) == @lounge.last_id
      and @lounge.last_id > old @lounge.last_id
  } else {
    identical(self, old self)
  }

  claim @plan.link == old @plan.link
  claim every promise in old @plan.queue { @plan.queue.has(promise) }

  download = Download.new(@lounge.next_download_id(), edition, acknowledged)
  promise = @promise_of(id, download)
  if not @plan.admit(promise, outstanding) { return none }
  @lounge.start_download(id, download)
  @has_new_work = true
  download.id
}
