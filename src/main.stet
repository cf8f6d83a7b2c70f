// kiosk --listen HOST:PORT
//
// An airport media kiosk that promises only the downloads that it can finish before a passenger has
// to leave for the gate. README.md describes the protocol.
import cli
import net
import system
import tasks
import server/config
import server/listener
import server/saved_state
import ./talk
import ./timetable { database }

data Options is cli.Cli {
  listen: net.Address,  // where passengers and staff connect
}

fn run_listener(address: net.Address, staff_tokens: config.Tokens) {
  has_listened = listener.serve(
    address.host,
    address.port,
    talk.options,
    port => Console.line("listening on {address.line_with_port(port)}"),
    connection => talk.handle_connection(edit connection, staff_tokens),
    talk.send_goodbye,
  )
  if not has_listened { tasks.quit(1) }
}

fn main() {
  system.private_file_modes()
  options = cli.read<Options>("kiosk")
  staff_tokens = config.tokens_from_env("STAFF_TOKENS")
  with saved_state.Store = database.open() {
    database.upkeep().run(() => run_listener(options.listen, staff_tokens))
  }
}
