// Serves a member of staff, or a feed of flight data, who keeps the timetable up to date.
import error
import server/listener
import server/rules
import ./protocol { StaffCommand }
import ./rejection { Rejection }
import ./timetable { database, Timetable }

pub fn serve(edit connection: listener.Connection) {
  connection.idle_timeout = forever  // A feed may have no news all night.
  connection.send("OK\n")
  loop {
    connection.mark_idle()
    line = connection.read_line(protocol.max_line_size)
    respond(line) catch reason {
      connection.send("ERR {reason.name}\n")
      continue
    }

    connection.send("OK\n")
  }
}

fn respond(line: [u8]) {
  command = protocol.parse_staff_command(line) else fail Rejection.bad
  database.change(
    rules.no_caller(),
    (timetable, _) => apply(edit timetable, command),
  ) catch error.Error(failure) {
    Log.line("can't save the timetable: {failure}")
    fail Rejection.down
  }
}

fn apply(edit timetable: Timetable, command: StaffCommand) {
  match command {
    :set_gate(gate, walk_seconds) => timetable.set_gate(gate, walk_seconds)
  }
}
