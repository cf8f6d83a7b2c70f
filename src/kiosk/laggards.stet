// Keeps phones that fall behind from costing other passengers their downloads. conduct.stet says
// what it is to lag, or to be crowded, at fault or held back.
part of kiosk

// Deals with the passengers who aren't keeping up. It looks at everyone, so it's called on a timer
// and not at every change.
pub fn Kiosk.check_progress(edit self) {
  claim @plan.link == Link { ..old @plan.link, backlog: @plan.link.backlog }
  claim lounge.tells_of_losses(@lounge, old @lounge, :behind)

  link = @plan.link
  for id in @lounge.passengers.keys_where((_, each) => each.first_stranded(link) is not none) {
    @withdraw_stranded(id)
  }

  @judge_phones()
  @take_back_turns()
  spec before_holding = @lounge
  @hold_back_laggards()
  proof lounge.losses_add_up(old @lounge, before_holding, @lounge, :behind)
  @withdraw_laggard()
  @lounge.wake_for_leftovers()
}

fn Kiosk.judge_phones(edit self) {
  claim @plan == old @plan
  claim lounge.keeps_informed(@lounge, old @lounge, :behind)

  link = @plan.link
  reading = @meter.take_reading(link)
  @lounge.note_reading(reading, @can_spare(spare_to_retry_ms), link)
  @may_catch_up = reading.full_for_ms > catch_up_after_ms and @can_spare(spare_to_catch_up_ms)
}

// Whether everyone who isn't at fault could wait this long, after all that's outstanding.
fn Kiosk.can_spare(self, ms: Size) -> Bool {
  @plan.at_risk(@lounge.outstanding() + ms * @plan.link.speed)
    .all(promise => @lounge.passengers.at(promise.passenger).is_at_fault(@plan.link))
}

// Nobody can catch up with bytes that are being held back. So once a passenger has drawn the rest,
// those go back in line for new turns, if every promise is then in time.
fn Kiosk.take_back_turns(edit self) {
  claim @plan.link == old @plan.link
  claim lounge.keeps_informed(@lounge, old @lounge, :behind)

  for id in @lounge.passengers.keys_where((_, each) => each.is_kept_waiting()) {
    invariant lounge.keeps_informed(@lounge, old @lounge, :behind)

    for at in reverse 0..@lounge.passengers.at(id).downloads.size {
      download = copy @lounge.passengers.at(id).downloads[at]
      if not download.has_piece() { continue }
      spec before = @lounge
      @put_back_in_line(id, download)
      proof lounge.losses_add_up(old @lounge, before, @lounge, :behind)
    }
  }
}

fn Kiosk.put_back_in_line(edit self, id: PassengerId, download: Download) {
  proved require @lounge.passengers.get(id) is some(passenger) and passenger.downloads.has(download)
  proved require download.has_piece()
  claim @plan.link == old @plan.link
  claim lounge.keeps_informed(@lounge, old @lounge, :behind)

  waiting = download.without_turns()
  if not @plan.renew(@promise_of(id, waiting), Outstanding {}) { return }
  _ = @lounge.replace_download(id, waiting)
  @has_new_work = true
}

// A passenger who lags has to wait, while someone with an earlier place can't spare the time for
// all that's outstanding.
fn Kiosk.hold_back_laggards(edit self) {
  claim @plan == old @plan
  claim lounge.keeps_informed(@lounge, old @lounge, :behind)
  claim every id: PassengerId { @lounge.is_fair_to(id, @plan.link) }

  link = @plan.link
  due = @passengers_at_risk(@lounge.outstanding())
    .filter(id => @lounge.passengers.at(id).has_kept_up_lately(link))
    .map(id => @lounge.passengers.at(id).place())
    .min()

  @lounge.hold_back(link, due)
}

// That includes those who have had their last turn, and whose last pieces are on their way, until
// their time is up.
fn Kiosk.passengers_at_risk(self, outstanding: Size) -> List<PassengerId> {
  link = @plan.link.at_worst(outstanding)
  finishing = @lounge.passengers.keys_where((_, each) => {
    each.outstanding() > 0
      and each.leave_by() >= link.now
      and link.room_before(each.boarding.departure) < 0
  })

  finishing + @plan.at_risk(outstanding).map(promise => promise.passenger)
}

// If a passenger who keeps up still can't spare the time, it has to come from one who is at fault
// and has no later place. That frees the rest of one download, and the next call looks again.
fn Kiosk.withdraw_laggard(edit self) {
  claim @plan.link == old @plan.link
  claim lounge.keeps_informed(@lounge, old @lounge, :behind)

  // Nobody pays for it who keeps up, or who has only been crowded.
  claim every promise in old @plan.queue {
    @plan.queue.has(promise)
      or (old @lounge).passengers.at(promise.passenger).is_at_fault(@plan.link)
  }

  link = @plan.link
  withheld = @lounge.total(each => if each.conduct.is_held_back { each.waiting() } else { 0 })
  at_risk = @plan.at_risk(@lounge.outstanding() - withheld)
  last = at_risk.last_where(
    promise => not @lounge.passengers.at(promise.passenger).is_at_fault(link)
  ) else return

  laggards = @lounge.laggards(link, last.place())
  id = laggards.min_by(id => @lounge.passengers.at(id).conduct.last_turn) else return
  largest = @lounge.passengers.at(id).downloads.max_by(download => download.unwritten())
  @withdraw_download(id, largest else panic("it has one"), :behind)
}
