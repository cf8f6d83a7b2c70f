// Shares the kiosk among the connections.
import shared_state { SharedState }
import tasks
import ./kiosk { Kiosk }
import ./link { Speed }
import ./promise { PassengerId }

pub shared port Hub = SharedState<Kiosk>

const output_added = tasks.Notify.new()

pub fn new(speed: Speed) -> SharedState<Kiosk> {
  shared_state.new(Kiosk.new(speed, Clock.now().ms()), Kiosk.visit_tables)
}

// If `apply` fails, nothing changes.
pub fn change<R: Owned, E>(apply: pure fn(edit Kiosk) -> R fails E uses nothing) -> R fails E {
  shared_state.change(Hub, (kiosk, tx) => {
    value = apply(edit kiosk)
    for id in kiosk.take_to_wake() { tx.wake_all(output_key(id)) }
    value
  })
}

pub fn output_key(id: PassengerId) -> tasks.Notify { output_added.derive(Int(id)) }

pub fn has_output(id: PassengerId) -> Bool { shared_state.read(Hub, kiosk => kiosk.has_output(id)) }
