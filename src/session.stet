// Serves one passenger's connection. Only this task writes to it, so a slow passenger delays nobody
// else. Requests go to clerk.stet, whether or not the passenger is reading, and pieces and notices
// keep flowing while one waits there.
import codec
import net
import tasks
import server/listener
import ./clerk { Request, Requests }
import ./hub
import ./kiosk { Kiosk }
import ./library { Library, Piece }
import ./lounge { Output }
import ./name { Name }
import ./outbox { Outbox }
import ./promise { PassengerId }
import ./protocol
import ./rejection { Rejection }
import ./timetable { database }

// A passenger who reads nothing for this long, while there's something to send, is disconnected.
pub const longest_pause = 60s

// However the connection ends, this is dropped, and the passenger's promises end with it.
unique type Visit {
  id: PassengerId,
  socket: net.ConnId,
  acks_due: Size = 0,     // Each piece earns one ACK that doesn't have to wait for the clerk.
  next: Request? = none,  // It has been read, and can't join the line yet.
  has_stopped_sending: Bool = false,
  outbox: Outbox = Outbox(),
  message: List<u8> = [],   // what's being written
  written: Size = 0,        // of that
  moved_at: MonotonicTime,  // when some of it last was
} cleanup leave(id)

fn leave(id: PassengerId) {
  Requests.remove(id)
  hub.change(kiosk => kiosk.leave(id))
}

pub fn serve(
  edit connection: listener.Connection,
  library: Library,
  flight: Name,
  old_pass: Text?,
) {
  // A connection does none of a request's costly work, or enough of them could crowd out the one
  // that has pieces to send.
  claim never uses files except [Library.read]
  claim Kiosk.request never called

  boarding = database.state().boarding(flight) else fail Rejection.missing
  pass = codec.hex(Random.bytes(16))
  id = hub.change(kiosk => {
    if old_pass is some(held) { kiosk.dismiss_holder_of(held) }
    kiosk.join(pass, flight, boarding)
  })

  var visit = Visit { id, socket: connection.socket, moved_at: Clock.monotonic() }
  connection.idle_timeout = forever  // A passenger has nothing to say until their turn comes.
  loop {
    take_turn(edit connection, library, edit visit) catch e {
      match e {
        hub.Gone(_) => return connection.send(concat([visit.unwritten(), "BYE replaced\n"]))
        listener.EndReason(reason) => fail reason
      }
    }
  }
}

// Writes what the connection has room for, and then takes a line unless there's more to send first.
fn take_turn(edit connection: listener.Connection, library: Library, edit visit: Visit) {
  id = visit.id
  send_output(edit connection, library, edit visit)

  // A passenger has one place in the line, however many requests they've sent.
  if visit.next is some(request) {
    if Requests.has(id) or not visit.outbox.has_room_for(request.command) {
      return wait(edit connection, visit, reads: false)
    }

    Requests.add(request)
    visit.next = none
  }

  input = read_line(edit connection, edit visit) catch reason {
    // The passenger may still be listening for the answer to their last request.
    if reason is :closed | :too_long | :draining {
      send_until_answered(edit connection, library, edit visit)
    }

    fail reason
  }

  command = protocol.parse_passenger_command(input else return)
  if command is some(:acknowledge(edition, bytes)) and visit.acks_due > 0 {
    visit.acks_due -= 1
    hub.change_for(id, kiosk => kiosk.acknowledge(id, edition, bytes)) catch Rejection(reason) {
      clerk.reject(id, reason)
    }
  } else {
    visit.next = Request { passenger: id, command }
  }
}

// Returns none if there may be something else to do first.
fn read_line(edit connection: listener.Connection, edit visit: Visit) -> List<u8>? {
  (key, watch) = (hub.output_key(visit.id), visit.watch())
  if not visit.is_full() {
    return connection.read_line_or(protocol.max_line_size, key, () => watch.is_due())
  }

  // Any other end of the input, or a line that's too long, is left until there's room to write.
  if connection.wait_for(key, 0s, () => false) is :peer_closed { visit.has_stopped_sending = true }
  if connection.buffered().first_items(protocol.max_line_size + 1).has('\n') {
    return connection.read_line(protocol.max_line_size)
  }

  may_send_more =
    connection.buffered_size() <= protocol.max_line_size and not visit.has_stopped_sending
  wait(edit connection, visit, reads: may_send_more)
  none
}

// Returns once the passenger has no request in line, and has been sent the answer to the last.
fn send_until_answered(edit connection: listener.Connection, library: Library, edit visit: Visit) {
  loop {
    is_answered = not Requests.has(visit.id)
    send_output(edit connection, library, edit visit)
    if is_answered and visit.outbox.is_empty() and not visit.is_full() { return }
    if is_answered or Requests.has(visit.id) { wait(edit connection, visit, reads: false) }
  }
}

// ## Waiting

// What a connection waits for, apart from its socket.
data Watch { id: PassengerId, socket: net.ConnId, unwritten: Size }

fn Visit.watch(self) -> Watch {
  Watch { id: @id, socket: @socket, unwritten: @unwritten().size }
}

fn Watch.is_due(self) -> Bool {
  hub.has_news(@id, queued_in(@socket) + @unwritten, wants_piece: @unwritten == 0)
}

fn Watch.is_due_or_answered(self, was_in_line: Bool) -> Bool {
  @is_due() or (was_in_line and not Requests.has(@id))
}

fn wait(edit connection: listener.Connection, visit: Visit, reads: Bool) {
  (key, watch, socket) = (hub.output_key(visit.id), visit.watch(), visit.socket)
  was_in_line = Requests.has(watch.id)
  if not visit.is_full() {
    _ = connection.wait_for(key, forever, () => watch.is_due_or_answered(was_in_line))
    return
  }

  // A little room doesn't end this wait, so the write is tried each second.
  to_read: List<net.ConnId> = if reads { [socket] } else { [] }
  tasks.limit_waits(1s, () => if was_in_line {
    _ = tasks.race(
      () => Net.wait_for_any(to_read, [socket]),
      () => key.wait_until(forever, () => watch.is_due_or_answered(true)),
    )
  } else {
    _ = Net.wait_for_any(to_read, [socket])
  })

  if tasks.is_canceled() { fail listener.EndReason.aborted }
}

// ## Writing

fn Visit.unwritten(self) -> [u8] { @message[@written..] }

fn Visit.is_full(self) -> Bool { @written < @message.size }

// `Connection.send` would read nothing while it waited for room, which can be as long as a pause.
fn Visit.write(edit self) {
  if not @is_full() { return }
  :sent(count) = Net.write_some(@socket, @unwritten()) else fail listener.EndReason.aborted
  @written += count
  if count > 0 { @moved_at = Clock.monotonic() }
  if Clock.monotonic() - @moved_at >= longest_pause { fail listener.EndReason.aborted }
  if not @is_full() { @begin([]) }
}

fn Visit.begin(edit self, take message: List<u8>) {
  @message = message
  @written = 0
  @moved_at = Clock.monotonic()
}

fn send_output(edit connection: listener.Connection, library: Library, edit visit: Visit) {
  id = visit.id
  visit.write()
  (queued, is_full) = (queued_in(visit.socket) + visit.unwritten().size, visit.is_full())
  var piece = List<u8>()
  if hub.has_news(id, queued, wants_piece: not is_full) {
    output = hub.change_for(id, kiosk => {
      kiosk.note_queue(id, queued)
      if is_full {
        Output { notices: kiosk.take_notices(id), piece: none }
      } else {
        kiosk.take_output(id)
      }
    })

    visit.outbox.add(output.notices)
    if output.piece is some(next) {
      piece = read_piece(library, id, next) else []
      visit.acks_due += 1
    }
  }

  if is_full { return }
  visit.begin(concat([visit.outbox.take_all(), piece]))
  visit.write()
  if not visit.is_full() { connection.mark_idle() }
}

// Returns none if the download had to be withdrawn.
fn read_piece(library: Library, id: PassengerId, piece: Piece) -> List<u8>? {
  edition = piece.edition.id
  bytes = library.read(piece) catch failure {
    Log.line("can't read a piece: {failure}")
    hub.change_for(id, kiosk => kiosk.withdraw(id, edition, :unreadable))
    return none
  }

  if bytes is none {
    hub.change_for(id, kiosk => kiosk.withdraw(id, edition, :changed))
  }

  protocol.piece_message(piece, try bytes)
}

// The bytes that have been written, and that the system has yet to get across the link.
fn queued_in(socket: net.ConnId) -> Size { Net.unacked_bytes(socket) }
