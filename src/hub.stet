// Shares the kiosk among the connections, and keeps it in step with the clock and the timetable.
import shared_state { SharedState }
import tasks
import ./kiosk { Kiosk }
import ./link { Speed }
import ./promise { PassengerId }
import ./timetable { database }

pub shared port Hub = SharedState<Kiosk>

const tick = 50ms  // well within the time that the link's backlog lasts

const output_added = tasks.Notify.new()
const promise_made = tasks.Notify.new()

pub fn new(speed: Speed) -> SharedState<Kiosk> {
  shared_state.new(Kiosk.new(speed, Clock.now().ms()), Kiosk.visit_tables)
}

pub fn read<R: Owned>(look: pure fn(Kiosk) -> R uses nothing) -> R {
  shared_state.read(Hub, kiosk => look(kiosk))
}

// Every change is made at the present time, and leaves the link with work if there is any. If
// `apply` fails, nothing changes.
pub fn change<R: Owned, E>(apply: pure fn(edit Kiosk) -> R fails E uses nothing) -> R fails E {
  shared_state.change(Hub, (kiosk, tx) => {
    kiosk.advance(Clock.now().ms())
    was_idle = not kiosk.has_promises()
    value = apply(edit kiosk)
    if was_idle and kiosk.has_promises() { tx.wake_all(promise_made) }
    kiosk.fill_link()

    for id in kiosk.take_to_wake() { tx.wake_all(output_key(id)) }
    value
  })
}

// The passenger has left, or another connection has taken their place.
pub data Gone {}

pub fn change_for<R: Owned, E>(
  id: PassengerId,
  apply: pure fn(edit Kiosk) -> R fails E | Gone uses nothing,
) -> R fails E | Gone {
  change(kiosk => if kiosk.has(id) { apply(edit kiosk) } else { fail Gone {} })
}

pub fn output_key(id: PassengerId) -> tasks.Notify { output_added.derive(Int(id)) }

// Runs until this task is canceled.
pub fn run_background() { _ = tasks.all(feed_link, follow_timetable) }

fn feed_link() {
  while promise_made.wait_until(forever, () => read(kiosk => kiosk.is_busy())) {
    if tasks.sleep(tick) is not :woke { return }
    tasks.isolated(() => change(kiosk => kiosk.check_progress())) catch stop {
      Log.line("can't feed the link: {stop}")
    }
  }
}

// This isn't left to the connection that made the change, which can end after its change is saved.
fn follow_timetable() {
  loop {
    latest = database.state()
    change(kiosk => kiosk.follow_timetable(flight => latest.boarding(flight)))

    revision = latest.revision
    news = database.watch(timetable => timetable.revision != revision) catch _ {
      if tasks.is_canceled() { return }
      panic("can't watch the timetable, so no promise can be trusted")
    }

    if not news.key.wait_until(forever, () => news.is_due()) { return }
  }
}
