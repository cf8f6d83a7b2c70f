// Each flight's gate and boarding time, and the walk to each gate. This is all that's saved.
import server/saved_state
import server/store
import ./departure { Departure, WalkSeconds }
import ./name { Name }
import ./rejection { Rejection }

const max_gates = 10_000
const max_flights = 100_000
const keep_flights_for = 24h

data Gate { walk_seconds: WalkSeconds }
data Flight { gate: Name, boarding: Moment }
data FlightIndexes { boarding: store.Index<Moment> }

FlightIndexes is store.Indexes<Name, Flight> {
  fn add_keys(edit self, _name: Name, flight: Flight) { @boarding.add(flight.boarding) }
}

pub type Timetable {
  gates: store.Table<Name, Gate> = store.Table(),
  flights: store.Table<Name, Flight, store.InMemory, FlightIndexes> = store.Table(),
  pub readonly revision: Int = 0,  // goes up with every change
}

pub Timetable is store.Tables

pub Timetable is saved_state.Stored {
  fn add_to_change(_before: Timetable, edit after: Timetable, edit _tx: saved_state.Tx) {
    after.revision += 1
  }

  fn rules(before: Timetable, after: Timetable, edit tx: saved_state.Tx) {
    gates_exist = after.flights.all_new_values(
      before.flights,
      flight => flight.gate,
      gate => after.gates.has(gate),
    )
    tx.guard_rule("a flight is only given a gate whose walk is known", gates_exist)
  }
}

pub const database = saved_state.Database<Timetable>.new()

// What a passenger needs to know about their flight.
pub data Boarding { gate: Name, departure: Departure }

pub fn Timetable.boarding(self, name: Name) -> Boarding? {
  // The time is the flight's own, and the walk is the one to its present gate.
  claim if @flights.get(name) is some(flight) {
    result is some(found)
      and found.gate == flight.gate
      and found.departure.boarding == flight.boarding.ms()
      and @gates.get(flight.gate)?.walk_seconds == found.departure.walk_seconds
  } else {
    result is none
  }

  flight = try @flights.get(name)
  gate = @gates.get(flight.gate) else panic("a gate is never removed")
  departure = Departure { boarding: flight.boarding.ms(), walk_seconds: gate.walk_seconds }
  Boarding { gate: flight.gate, departure }
}

pub fn Timetable.set_gate(edit self, gate: Name, walk_seconds: WalkSeconds) {
  if @gates.size() >= max_gates and not @gates.has(gate) { fail Rejection.full }
  @gates.put(gate, Gate { walk_seconds })
}

pub fn Timetable.set_flight(edit self, name: Name, gate: Name, boarding: Moment) {
  if not @gates.has(gate) { fail Rejection.missing }
  if @flights.size() >= max_flights and not @flights.has(name) { fail Rejection.full }
  @flights.put(name, Flight { gate, boarding })
}

pub fn Timetable.forget_old_flights(edit self, now: Moment) {
  for name in @flights.all_by(it => it.boarding).before(now - keep_flights_for).keys() {
    @flights.remove(name)
  }
}

test "a full timetable takes no new gate, but a walk can still change" {
  var timetable = Timetable {}
  for number in 0..max_gates { timetable.set_gate("A{number}", 60) }
  expect timetable.set_gate("B1", 60) fails :full
  timetable.set_gate("A0", 90)
  expect timetable.gates.get("A0")?.walk_seconds == 90
}

test "a full timetable takes no new flight, but one that it has can still move" {
  var timetable = Timetable {}
  timetable.set_gate("A1", 60)
  for number in 0..max_flights {
    timetable.set_flight("KL{number}", "A1", Moment.epoch() + 2h)
  }

  expect timetable.set_flight("AF1", "A1", Moment.epoch()) fails :full
  timetable.set_flight("KL0", "A1", Moment.epoch() + 1h)
  expect timetable.boarding("KL0")?.departure.boarding == 3_600_000
}

test "a flight is forgotten a day after it boards" {
  var timetable = Timetable {}
  timetable.set_gate("A1", 60)
  timetable.set_flight("early", "A1", Moment.epoch())
  timetable.set_flight("late", "A1", Moment.epoch() + 2h)
  timetable.forget_old_flights(Moment.epoch() + 25h)
  expect timetable.boarding("early") is none
  expect timetable.boarding("late") is not none
}
