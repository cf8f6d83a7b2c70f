// Serves one passenger's connection.
import io
import server/listener
import ./library { Library }
import ./name { Name }
import ./protocol
import ./rejection { Rejection }
import ./timetable { database }

pub fn serve(edit connection: listener.Connection, library: Library, flight: Name) {
  boarding = database.state().boarding(flight) else fail Rejection.missing
  connection.send(protocol.boarding_line(boarding))
  loop {
    connection.mark_idle()
    line = connection.read_line(protocol.max_line_size)
    reply = respond(library, line) catch e {
      match e {
        Rejection(reason) => protocol.rejection_line(reason)
        io.Error(failure) => {
          Log.line("can't list the media: {failure}")
          protocol.rejection_line(:down)
        }
      }
    }

    connection.send(reply)
  }
}

fn respond(library: Library, line: [u8]) -> Text {
  match protocol.parse_passenger_command(line) else fail Rejection.bad {
    :titles => protocol.titles_reply(library.titles())
    :editions(title) => protocol.editions_reply(library.editions(title))
  }
}
