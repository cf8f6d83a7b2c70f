// kiosk --listen HOST:PORT --media FOLDER --link-speed KB_PER_SECOND
//
// An airport media kiosk that promises only the downloads that it can finish before a passenger has
// to leave for the gate. README.md describes the protocol.
import cli
import net
import system
import tasks
import server/config
import server/listener
import server/saved_state
import ./airtime { Answers }
import ./clerk { Requests }
import ./hub { Hub }
import ./library { Library }
import ./link { Speed }
import ./talk
import ./timetable { database }

data Options is cli.Cli {
  listen: net.Address,  // where passengers and staff connect
  media: cli.File,      // the folder that has a folder for each title
  link_speed: Speed,    // what the shared link carries, in kB (1,000 bytes) per second
}

fn run_listener(address: net.Address, setup: talk.Setup) {
  has_listened = listener.serve(
    address.host,
    address.port,
    talk.options,
    port => Console.line("listening on {address.line_with_port(port)}"),
    connection => talk.handle_connection(edit connection, setup),
    talk.send_goodbye,
    background: () => {
      _ = tasks.all(hub.run_background, airtime.run, () => clerk.run(setup.library))
    },
  )
  if not has_listened { tasks.quit(1) }
}

fn main() {
  system.private_file_modes()
  options = cli.read<Options>("kiosk")
  library = Library { folder: options.media.path() }
  setup = talk.Setup { library, staff_tokens: config.tokens_from_env("STAFF_TOKENS") }
  Log.line("found {library.titles().size} titles")  // A mistyped folder stops the server here.

  with saved_state.Store = database.open(),
      Hub = hub.new(options.link_speed),
      Answers = airtime.Airtime(options.link_speed),
      Requests = clerk.Line() {
    database.upkeep().run(() => run_listener(options.listen, setup))
  }
}
