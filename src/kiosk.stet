// The passengers who are connected, and what each has been promised. Nothing here waits or reads
// the clock, and hub.stet shares it among the connections.
import shared_state { Table, Visitor }
import ./departure { Millis }
import ./download { Download }
import ./library { Edition }
import ./link { Speed }
import ./name { Name }
import ./notice { Notice, Refusal }
import ./plan { Plan }
import ./promise { DownloadId, PassengerId }
import ./rejection { Rejection }
import ./timetable { Boarding }

const max_passengers = 1_000
const max_downloads_each = 10

data Passenger {
  flight: Name,
  boarding: Boarding,
  downloads: List<Download> = [],
  notices: List<Notice> = [],  // what they have yet to be told
}

pub type Kiosk {
  plan: Plan,
  passengers: Table<PassengerId, Passenger> = Table(),
  last_id: Int = 0,
  to_wake: List<PassengerId> = [],  // who has been given something to send in this change
}

pub fn Kiosk.new(speed: Speed, now: Millis) -> Kiosk { Kiosk { plan: Plan.new(speed, now) } }

pub fn Kiosk.visit_tables(edit self, edit visitor: Visitor) { @passengers.visit(edit visitor) }

fn Kiosk.new_id(edit self) -> Int {
  @last_id += 1
  @last_id
}

// ## Coming and going

pub fn Kiosk.join(edit self, flight: Name, boarding: Boarding) -> PassengerId {
  if @passengers.size() >= max_passengers { fail Rejection.full }
  id = PassengerId(@new_id())
  @passengers.put(id, Passenger { flight, boarding })
  @tell(id, :boarding(boarding))
  id
}

// Frees the passenger's share of the link.
pub fn Kiosk.leave(edit self, id: PassengerId) {
  passenger = @passengers.get(id) else return
  for download in passenger.downloads { @plan.release(download.id) }
  @passengers.remove(id)
}

// ## Requests

// `editions` has the one that's wanted, and then the smaller ones from the largest down.
pub data Wish { title: Name, editions: List<Edition> }

// Answers each wish with one notice. Earlier wishes get the first pick of the link's time.
pub fn Kiosk.request(edit self, id: PassengerId, wishes: [Wish]) {
  // An offer holds its room until the end of the list, so that all of them can be accepted.
  var offers = List<Download>()
  for wish in wishes {
    answer = @answer(id, wish, edit offers) catch reason { Notice.refused(wish.title, reason) }
    @tell(id, answer)
  }

  for offer in offers { @plan.release(offer.id) }
}

fn Kiosk.answer(edit self, id: PassengerId, wish: Wish, edit offers: List<Download>) -> Notice {
  if wish.editions.is_empty() { fail Refusal.missing }
  taken = @passengers.at(id).downloads + offers
  if taken.any(download => download.edition.id.title == wish.title) { fail Refusal.duplicate }
  if taken.size >= max_downloads_each { fail Refusal.many }

  if @reserve(id, wish.editions[0]) is some(download) {
    @passengers.at_to_edit(id).downloads.push(download)
    return :promised(download.edition)
  }

  for smaller in wish.editions[1..] {
    offers.push(@reserve(id, smaller) else continue)
    return :offer(smaller)
  }

  fail Refusal.time
}

// Returns none if the download doesn't fit in the plan.
fn Kiosk.reserve(edit self, id: PassengerId, edition: Edition) -> Download? {
  download = Download.new(DownloadId(@new_id()), edition)
  promise = download.promise(id, @passengers.at(id).boarding.departure)
  if @plan.admit(promise) { download } else { none }
}

// ## Output

fn Kiosk.tell(edit self, id: PassengerId, notice: Notice) {
  @passengers.at_to_edit(id).notices.push(notice)
  @to_wake.push(id)
}

pub fn Kiosk.take_to_wake(edit self) -> List<PassengerId> { replace(edit @to_wake, []) }

pub fn Kiosk.has_output(self, id: PassengerId) -> Bool { not @passengers.at(id).notices.is_empty() }

pub fn Kiosk.take_output(edit self, id: PassengerId) -> List<Notice> {
  replace(edit @passengers.at_to_edit(id).notices, [])
}
