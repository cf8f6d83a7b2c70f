// Serves a member of staff, or a feed of flight data, who keeps the timetable up to date.
import error
import server/listener
import server/rules
import ./protocol
import ./rejection { Rejection }
import ./timetable { database, Timetable }

pub fn serve(edit connection: listener.Connection) {
  connection.idle_timeout = forever  // A feed may have no news all night.
  connection.send("OK\n")
  loop {
    connection.mark_idle()
    line = connection.read_line(protocol.max_line_size)
    connection.send(respond(line) catch reason { protocol.rejection_line(reason) })
  }
}

fn respond(line: [u8]) -> Text {
  match protocol.parse_staff_command(line) else fail Rejection.bad {
    :set_gate(gate, walk_seconds) =>
      change((timetable, _) => timetable.set_gate(gate, walk_seconds))
    :set_flight(flight, gate, boarding) => change((timetable, now) => {
      timetable.forget_old_flights(now)
      timetable.set_flight(flight, gate, boarding)
    })
    :show(flight) =>
      protocol.boarding_line(database.state().boarding(flight) else fail Rejection.missing)
  }
}

// Returns the reply, once the change is on disk. hub.follow_timetable takes it from there.
fn change(apply: pure fn(edit Timetable, Moment) fails Rejection uses nothing) -> Text {
  database.change(
    rules.no_caller(),
    (timetable, tx) => apply(edit timetable, tx.now),
  ) catch error.Error(failure) {
    Log.line("can't save the timetable: {failure}")
    fail Rejection.down
  }

  "OK\n"
}
