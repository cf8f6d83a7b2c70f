// Reads a connection's first line, and hands the connection to the code for that kind of caller.
import net
import server/auth_throttle
import server/config
import server/listener
import ./library { Library }
import ./protocol
import ./rejection { Rejection }
import ./session
import ./staff
import ./writer

pub const options: listener.Options = listener.Options {
  read_timeout: 60s,
  write_timeout: writer.longest_pause,
  shutdown_timeout: 4s,
  memory_per_connection: 160 << 10,  // A piece is held twice while it's being sent.
}

pub data Setup { library: Library, staff_tokens: config.Tokens }

pub fn handle_connection(edit connection: listener.Connection, setup: Setup) {
  connection.mark_idle()
  line = connection.read_line(protocol.max_line_size)

  // A rejected greeting closes the connection, since the client may be speaking another protocol.
  dispatch(edit connection, line, setup) catch Rejection(reason) {
    connection.send(protocol.rejection_line(reason))
  }
}

fn dispatch(edit connection: listener.Connection, line: [u8], setup: Setup) {
  match protocol.parse_greeting(line) else fail Rejection.bad {
    :staff(token) => {
      outcome = auth_throttle.verify_token_text(connection.socket, token, setup.staff_tokens)
      if outcome is not :valid(_) { fail Rejection.denied }
      staff.serve(edit connection)
    }
    :passenger(flight, pass) => session.serve(edit connection, setup.library, flight, pass)
  }
}

pub fn send_goodbye(socket: net.Conn, reason: listener.EndReason) {
  match reason {
    :full => _ = Net.write(socket, protocol.rejection_line(:full))
    :too_long => _ = Net.write(socket, protocol.rejection_line(:bad))
    :draining => _ = Net.write(socket, "BYE shutdown\n")
    :idle | :stopped(_) | :closed | :aborted => {}
  }
}
