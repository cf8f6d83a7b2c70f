// Serves one passenger's connection. Only this task writes to it, so a slow passenger delays nobody
// else.
import codec
import io
import server/listener
import ./hub
import ./kiosk { Kiosk, Wish }
import ./library { EditionId, Library, Piece }
import ./name { Name }
import ./promise { PassengerId }
import ./protocol { Wanted }
import ./rejection { Rejection }
import ./timetable { database }

// However the connection ends, this is dropped, and the passenger's promises end with it.
unique type Visit { id: PassengerId } cleanup leave(id)

fn leave(id: PassengerId) { hub.change(kiosk => kiosk.leave(id)) }

// Another connection has taken this one's place.
data Replaced {}

fn change<R: Owned>(
  id: PassengerId,
  apply: pure fn(edit Kiosk) -> R fails Rejection uses nothing,
) -> R {
  hub.change(kiosk => if kiosk.has(id) { apply(edit kiosk) } else { fail Replaced {} })
}

pub fn serve(
  edit connection: listener.Connection,
  library: Library,
  flight: Name,
  old_pass: Text?,
) {
  // A connection does none of a request's costly work, or enough of them could crowd out the one
  // that has pieces to send.
  claim never uses files except [Library.read]
  claim Kiosk.request never called

  boarding = database.state().boarding(flight) else fail Rejection.missing
  pass = codec.hex(Random.bytes(16))
  id = hub.change(kiosk => {
    if old_pass is some(held) { kiosk.dismiss_holder_of(held) }
    kiosk.join(pass, flight, boarding)
  })

  visit = Visit { id }
  connection.idle_timeout = forever  // A passenger has nothing to say until their turn comes.
  loop {
    take_turn(edit connection, library, visit.id) catch e {
      match e {
        Replaced(_) => return connection.send("BYE replaced\n")
        Rejection(reason) => connection.send(protocol.rejection_line(reason))
        io.Error(failure) => {
          Log.line("can't list the media: {failure}")
          connection.send(protocol.rejection_line(:down))
        }
        listener.EndReason(reason) => fail reason
      }
    }
  }
}

// Sends what's waiting, and then takes a command unless there's more to send first.
fn take_turn(edit connection: listener.Connection, library: Library, id: PassengerId) {
  output = change(id, kiosk => kiosk.take_output(id))
  connection.send(output.notices.map(protocol.notice_line).join(""))
  if output.piece is some(piece) { send_piece(edit connection, library, id, piece) }

  connection.mark_idle()
  line = connection.read_line_or(protocol.max_line_size, hub.output_key(id), () => hub.has_news(id))
    else return
  respond(edit connection, library, id, line)
}

fn send_piece(
  edit connection: listener.Connection,
  library: Library,
  id: PassengerId,
  piece: Piece,
) {
  edition = piece.edition.id
  bytes = library.read(piece) catch failure {
    Log.line("can't read a piece: {failure}")
    return change(id, kiosk => kiosk.withdraw(id, edition, :unreadable))
  }

  unchanged = bytes else return change(id, kiosk => kiosk.withdraw(id, edition, :changed))
  connection.send(protocol.piece_message(piece, unchanged))
}

// The kiosk's answers aren't sent here. They wait their turn among the passenger's other notices.
fn respond(edit connection: listener.Connection, library: Library, id: PassengerId, line: [u8]) {
  match protocol.parse_passenger_command(line) else fail Rejection.bad {
    :titles => connection.send(protocol.titles_reply(library.titles()))
    :editions(title) => connection.send(protocol.editions_reply(library.editions(title)))
    :want(list) => {
      wishes = list.map(wanted => look_up(library, wanted))
      change(id, kiosk => kiosk.request(id, wishes))
    }
    :resume(edition, version, acknowledged) => {
      wish = look_up_rest(library, edition, version, acknowledged)
      change(id, kiosk => kiosk.resume(id, wish))
    }
    :cancel(edition) => change(id, kiosk => kiosk.withdraw(id, edition, :canceled))
    :acknowledge(edition, bytes) => change(id, kiosk => kiosk.acknowledge(id, edition, bytes))
  }
}

fn look_up(library: Library, wanted: Wanted) -> Wish {
  editions = library.editions(wanted.title)
  name = wanted.edition else return Wish { title: wanted.title, editions }
  first = editions.find_where(edition => edition.id.name == name) else editions.size
  Wish { title: wanted.title, editions: editions[first..] }
}

fn look_up_rest(library: Library, id: EditionId, version: Str, acknowledged: Size) -> Wish {
  wish = look_up(library, Wanted { title: id.title, edition: id.name })
  edition = wish.editions.first() else fail Rejection.missing
  if edition.version != version { fail Rejection.changed }
  if acknowledged > edition.size { fail Rejection.bad }
  Wish { ..wish, acknowledged }
}
