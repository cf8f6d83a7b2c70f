// Answers passengers' requests in the order that they came. Those about media have a line of their
// own, so that the rest never wait for the disk. However many there are, that leaves the server
// half of its time for sending what has been promised.
import cores
import io
import tasks
import ./hub
import ./kiosk { Wish }
import ./library { Edition, EditionId, Library }
import ./promise { PassengerId }
import ./protocol { PassengerCommand, Wanted }
import ./rejection { Rejection }
import ./timetable { database }

// A request that took longer than this was waiting for the disk, and not keeping the server busy.
const longest_rest = 100ms

// `command` is none for a line that isn't one.
pub data Request { passenger: PassengerId, command: PassengerCommand? }

pub shared port Requests = Line { add, first, has, remove, rest_after }

// A request stays in line until it has been answered.
pub type Line { waiting: List<Request> = [], rested_at: MonotonicTime }

const request_added = tasks.Notify.new()

pub fn Line.new() -> Line { Line { rested_at: Clock.monotonic() } }

pub fn Line.add(edit self, take request: Request) {
  @waiting.push(request)
  request_added.wake_all()
}

pub fn Line.first(self, is_about_media: Bool) -> Request? {
  copy @waiting.first_where(request => protocol.is_about_media(request.command) == is_about_media)
}

pub fn Line.has(self, id: PassengerId) -> Bool { @waiting.any(request => request.passenger == id) }

pub fn Line.remove(edit self, id: PassengerId) {
  @waiting.retain(request => request.passenger != id)
  hub.output_key(id).wake_all()
}

// How long to rest after this much work, so that both lines together work for half of the time.
pub fn Line.rest_after(edit self, work: Duration, now: MonotonicTime) -> Duration {
  @rested_at = max(@rested_at, now - work) + work * 2
  @rested_at - now
}

// Runs until this task is canceled.
pub fn run(library: Library) {
  _ = tasks.map([true, false], is_about_media => serve_line(library, is_about_media))
}

fn serve_line(library: Library, is_about_media: Bool) {
  while request_added.wait_for_item(() => Requests.first(is_about_media)) is :ok(request) {
    started = Clock.monotonic()
    tasks.isolated(() => answer(library, request)) catch stop {
      Log.line("can't answer a request: {stop}")
      reject(request.passenger, :down)
    }

    Requests.remove(request.passenger)
    now = Clock.monotonic()
    _ = tasks.sleep(Requests.rest_after(min(now - started, longest_rest), now))
  }
}

// The answer waits its turn among the passenger's other notices.
fn answer(library: Library, request: Request) {
  command = request.command else return reject(request.passenger, :bad)
  carry_out(library, request.passenger, command) catch e {
    match e {
      hub.Gone(_) | cores.Interrupted(_) => {}  // The passenger or the server is going.
      Rejection(reason) => reject(request.passenger, reason)
      io.Error(failure) => {
        Log.line("can't list the media: {failure}")
        reject(request.passenger, :down)
      }
    }
  }
}

fn reject(id: PassengerId, reason: Rejection) {
  hub.change(kiosk => if kiosk.has(id) { kiosk.tell(id, :answer(:rejected(reason))) })
}

fn carry_out(library: Library, id: PassengerId, command: PassengerCommand) {
  match command {
    :speed(speed) => hub.change_for(id, kiosk => kiosk.set_speed(id, speed))
    :rebook(flight) => {
      boarding = database.state().boarding(flight) else fail Rejection.missing
      hub.change_for(id, kiosk => kiosk.rebook(id, flight, boarding))
    }
    :titles => {
      titles = library.titles()
      hub.change_for(id, kiosk => kiosk.tell(id, :answer(:titles(titles))))
    }
    :editions(title) => {
      editions = library.editions(title)
      hub.change_for(id, kiosk => kiosk.tell(id, :answer(:editions(editions))))
    }
    :want(list) => {
      wishes = look_up(library, list)
      hub.change_for(id, kiosk => kiosk.request(id, wishes))
    }
    :resume(edition, version, acknowledged) => {
      wish = look_up_rest(library, edition, version, acknowledged)
      hub.change_for(id, kiosk => kiosk.resume(id, wish))
    }
    :cancel(edition) => hub.change_for(id, kiosk => kiosk.cancel(id, edition))
    :acknowledge(edition, bytes) =>
      hub.change_for(id, kiosk => kiosk.acknowledge(id, edition, bytes))
  }
}

fn look_up(library: Library, list: [Wanted]) -> List<Wish> {
  editions = library.editions_of_each(list.map(wanted => wanted.title))
  List.filled_by(list.size, at => wish_for(list[at], editions[at]))
}

fn wish_for(wanted: Wanted, editions: [Edition]) -> Wish {
  name = wanted.edition else return Wish { title: wanted.title, editions }
  first = editions.find_where(edition => edition.id.name == name) else editions.size
  Wish { title: wanted.title, editions: editions[first..] }
}

fn look_up_rest(library: Library, id: EditionId, version: Str, acknowledged: Size) -> Wish {
  wish = wish_for(Wanted { title: id.title, edition: id.name }, library.editions(id.title))
  edition = wish.editions.first() else fail Rejection.missing
  if edition.version != version { fail Rejection.changed }
  if acknowledged > edition.size { fail Rejection.bad }
  Wish { ..wish, acknowledged }
}
