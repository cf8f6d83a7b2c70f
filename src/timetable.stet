// The walk to each gate. This is all that the server saves.
import server/saved_state
import server/store
import ./name { Name }
import ./rejection { Rejection }

const max_gates = 10_000

pub type WalkSeconds = Int where 0 <= it <= 86_400

data Gate { walk_seconds: WalkSeconds }

pub type Timetable { gates: store.Table<Name, Gate> = store.Table() }

pub Timetable is store.Tables

pub Timetable is saved_state.Stored {
  fn rules(_before: Timetable, _after: Timetable, edit _tx: saved_state.Tx) {}
}

pub const database = saved_state.Database<Timetable>.new()

pub fn Timetable.set_gate(edit self, gate: Name, walk_seconds: WalkSeconds) {
  if @gates.size() >= max_gates and not @gates.has(gate) { fail Rejection.full }
  @gates.put(gate, Gate { walk_seconds })
}

test "a full timetable takes no new gate, but a walk can still change" {
  var timetable = Timetable {}
  for number in 0..max_gates { timetable.set_gate("A{number}", 60) }
  expect timetable.set_gate("B1", 60) fails :full
  timetable.set_gate("A0", 90)
  expect timetable.gates.get("A0")?.walk_seconds == 90
}
