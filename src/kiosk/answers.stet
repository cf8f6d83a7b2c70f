// Decides how much of the link answers may have, which airtime.stet then shares out.
part of kiosk

// Answers may always have the first of these shares of the link, and the second while everyone has
// this much to spare, which covers the longest pause.
const least_percent_for_answers = 1
const easy_percent_for_answers = 10
const spare_to_be_easy_ms = 60_000

// The share of the link that answers may have for now. They only get half of what the phones leave,
// or they'd pile up on a link that's a little slower than it's said to be.
pub fn Kiosk.percent_for_answers(self) -> Size {
  link = @plan.link
  wanted =
    @lounge.total(each => if each.is_idle(link.now) { 0 } else { each.receiver.speed_on(link) })
  is_easy = @passengers_at_risk(@lounge.outstanding() + spare_to_be_easy_ms * link.speed).is_empty()
  least = if is_easy { easy_percent_for_answers } else { least_percent_for_answers }
  max(least, 50 * (link.speed - wanted) / link.speed)
}

// Answers have taken this much of the link.
pub fn Kiosk.note_answers(edit self, bytes: Size) {
  @answered = if @has_promises() { @answered + bytes } else { 0 }
}

// Phones would seem to be falling behind if they were also given the time that answers have taken.
fn Kiosk.make_way_for_answers(edit self, ms: BacklogMs) {
  claim @has_filled(old self, ms)

  bytes = min(@answered, ms * @plan.link.speed - @plan.link.backlog)
  if bytes <= 0 { return }
  @answered -= bytes
  @plan.make_way_for(bytes)
}
