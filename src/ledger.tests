// What three passengers are owed, going only by what they've been sent. From that and the spec, it
// works out what the kiosk should say next. The link carries a byte each millisecond.
import ./kiosk { Wish }
import ./library { Edition, EditionId, Piece }
import ./model { Job, some_order_fits }
import ./notice { Answer, Notice }
import ./timetable { Boarding }

pub type Who = Int where 0 <= it <= 2

pub data Owed { who: Who, edition: Edition, received: Size, acknowledged: Size = 0 }

pub fn Owed.left(self) -> Int { @edition.size - @received }

pub data Ledger {
  boardings: List<Boarding> = [],
  is_stalled: [Bool; 3] = [false; 3],  // Such a passenger takes pieces, and acknowledges none.
  owed: List<Owed> = [],
  resumes_at: Size = 0,  // where the next download that's promised will begin
  now: Int = 0,
  link_free_at: Int = 0,
}

pub fn Ledger.find(self, who: Who, edition: EditionId) -> Size? {
  @owed.find_where(owed => owed.who == who and owed.edition.id == edition)
}

pub fn Ledger.give_up(edit self, who: Who, edition: EditionId) {
  if @find(who, edition) is some(at) { _ = @owed.remove(at) }
}

pub fn Ledger.hear(edit self, who: Who, notice: Notice) {
  match notice {
    :answer(:promised(edition)) =>
      @owed.push(Owed { who, edition, received: @resumes_at, acknowledged: @resumes_at })
    :news(:done(edition)) => if @find(who, edition) is some(at) {
      expect @owed.remove(at).left() == 0
    }
    :answer(:canceled(edition)) | :news(:withdrawn(edition, _)) =>
      _ = @owed.remove(@find(who, edition) else panic("it isn't owed"))
    :news(:boarding(_)) => {}
    :answer(:welcome(_) | :boarding(_) | :done(_) | :speed(_) | :offer(_) | :refused(_, _)) => {}
    :answer(:titles(_) | :editions(_) | :rejected(_)) => panic("only the clerk says that")
  }
}

pub fn Ledger.receive(edit self, who: Who, piece: Piece) {
  edit owed = @owed[@find(who, piece.edition.id) else panic("it isn't owed")]
  expect piece.offset == owed.received and piece.size <= owed.left()
  owed.received += piece.size
}

fn Ledger.leave_by(self, who: Who) -> Int {
  @boardings[who].departure.boarding - @boardings[who].departure.walk_seconds * 1_000
}

pub fn Ledger.jobs(self) -> List<Job> {
  @owed
    .filter(owed => owed.left() > 0)
    .map(owed => Job { needs: owed.left(), has: @leave_by(owed.who) - @link_free_at })
}

// Whether this passenger and all who leave later would be on time, if every byte that nobody has
// acknowledged had yet to cross the link.
fn Ledger.survives_waking(self, who: Who) -> Bool {
  unacknowledged = @owed.sum(owed => owed.received - owed.acknowledged)
  @owed.all(owed => {
    due = @leave_by(owed.who)
    needs = @owed.filter(each => @leave_by(each.who) <= due).sum(each => each.left())
    owed.left() == 0 or due < @leave_by(who) or @now + unacknowledged + needs <= due
  })
}

// Each wish is answered as if the latest offer of each other title had been accepted.
pub fn Ledger.answers(self, who: Who, wishes: [Wish]) -> List<Notice> {
  var promised = copy @owed, offers = Map<Text, Owed>(), answers = List<Notice>()
  for wish in wishes {
    others = offers.values().filter(offer => offer.edition.id.title != wish.title)
    var draft = Ledger { ..self, owed: promised + others }
    answer = draft.answer(who, wish)
    if answer is :offer(edition) { offers[wish.title] = Owed { who, edition, received: 0 } }
    if answer is :promised(edition) {
      promised.push(Owed {
        who,
        edition,
        received: wish.acknowledged,
        acknowledged: wish.acknowledged,
      })

      offers.swap_remove(wish.title)
    }

    answers.push(:answer(answer))
  }

  answers
}

fn Ledger.answer(edit self, who: Who, wish: Wish) -> Answer {
  wanted = wish.editions.first() else return :refused(wish.title, :missing)
  if wish.acknowledged == wanted.size { return :done(wanted.id) }
  if @owed.any(owed => owed.who == who and owed.edition.id.title == wish.title) {
    return :refused(wish.title, :duplicate)
  }

  for edition in wish.editions {
    received = if edition == wanted { wish.acknowledged } else { 0 }
    @owed.push(Owed { who, edition, received, acknowledged: received })
    if some_order_fits(@jobs()) and @survives_waking(who) {
      return if edition == wanted { :promised(edition) } else { :offer(edition) }
    }

    _ = @owed.pop()
  }

  :refused(wish.title, :time)
}
