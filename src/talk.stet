// Reads a connection's first line, and hands the connection to the code for that kind of caller.
import net
import server/auth_throttle
import server/config
import server/listener
import ./protocol
import ./rejection { Rejection }
import ./staff

pub const options: listener.Options = listener.Options { read_timeout: 60s, shutdown_timeout: 4s }

pub fn handle_connection(edit connection: listener.Connection, staff_tokens: config.Tokens) {
  connection.mark_idle()
  line = connection.read_line(protocol.max_line_size)

  // A rejected greeting closes the connection, since the client may be speaking another protocol.
  dispatch(edit connection, line, staff_tokens) catch Rejection(reason) {
    connection.send("ERR {reason.name}\n")
  }
}

fn dispatch(edit connection: listener.Connection, line: [u8], staff_tokens: config.Tokens) {
  match protocol.parse_greeting(line) else fail Rejection.bad {
    :staff(token) => {
      outcome = auth_throttle.verify_token_text(connection.socket, token, staff_tokens)
      if outcome is not :valid(_) { fail Rejection.denied }
      staff.serve(edit connection)
    }
  }
}

pub fn send_goodbye(socket: net.Conn, reason: listener.EndReason) {
  match reason {
    :full => _ = Net.write(socket, "ERR full\n")
    :too_long => _ = Net.write(socket, "ERR bad\n")
    :draining => _ = Net.write(socket, "BYE shutdown\n")
    :idle | :stopped(_) | :closed | :aborted => {}
  }
}
