// Serves one passenger's connection. Only this task writes to it, so a slow passenger delays nobody
// else. Requests go to clerk.stet, and pieces and notices keep flowing while one waits there.
import codec
import net
import tasks
import server/listener
import ./clerk { Request, Requests }
import ./hub
import ./kiosk { Kiosk }
import ./library { Library, Piece }
import ./name { Name }
import ./promise { PassengerId }
import ./protocol
import ./rejection { Rejection }
import ./timetable { database }

// A passenger who reads nothing for this long, while there's something to send, is disconnected.
pub const longest_pause = 60s

// However the connection ends, this is dropped, and the passenger's promises end with it.
unique type Visit {
  id: PassengerId,
  acks_due: Size = 0,  // Each piece earns one ACK that doesn't have to wait for the clerk.
} cleanup leave(id)

fn leave(id: PassengerId) {
  Requests.remove(id)
  hub.change(kiosk => kiosk.leave(id))
}

pub fn serve(
  edit connection: listener.Connection,
  library: Library,
  flight: Name,
  old_pass: Text?,
) {
  // A connection does none of a request's costly work, or enough of them could crowd out the one
  // that has pieces to send.
  claim never uses files except [Library.read]
  claim Kiosk.request never called

  boarding = database.state().boarding(flight) else fail Rejection.missing
  pass = codec.hex(Random.bytes(16))
  id = hub.change(kiosk => {
    if old_pass is some(held) { kiosk.dismiss_holder_of(held) }
    kiosk.join(pass, flight, boarding)
  })

  var visit = Visit { id }
  connection.idle_timeout = forever  // A passenger has nothing to say until their turn comes.
  loop {
    take_turn(edit connection, library, edit visit) catch e {
      match e {
        hub.Gone(_) => return connection.send("BYE replaced\n")
        Rejection(reason) => connection.send(protocol.rejection_line(reason))
        listener.EndReason(reason) => fail reason
      }
    }
  }
}

// Sends what's waiting, and then takes a line unless there's more to send first.
fn take_turn(edit connection: listener.Connection, library: Library, edit visit: Visit) {
  (id, socket) = (visit.id, connection.socket)
  send_output(edit connection, library, edit visit)
  input = connection.read_line_or(
    protocol.max_line_size,
    hub.output_key(id),
    () => hub.has_news(id, queued_in(socket)),
  ) catch reason {
    // The passenger may still be listening for the answer to their last request.
    if reason is :closed | :too_long | :draining {
      send_until_answered(edit connection, library, edit visit)
    }

    fail reason
  }

  command = protocol.parse_passenger_command(input else return)
  if command is some(:acknowledge(edition, bytes)) and visit.acks_due > 0 {
    visit.acks_due -= 1
    return hub.change_for(id, kiosk => kiosk.acknowledge(id, edition, bytes))
  }

  // A passenger has one place in the line, however many requests they've sent.
  send_until_answered(edit connection, library, edit visit)
  Requests.add(Request { passenger: id, command })
}

// Returns once the passenger has no request in line, and has been sent the answer to the last.
fn send_until_answered(edit connection: listener.Connection, library: Library, edit visit: Visit) {
  (id, socket) = (visit.id, connection.socket)
  loop {
    is_answered = not Requests.has(id)
    send_output(edit connection, library, edit visit)
    connection.flush()
    if is_answered { return }
    _ = connection.wait_for(
      hub.output_key(id),
      forever,
      () => hub.has_news(id, queued_in(socket)) or not Requests.has(id),
    )
  }
}

fn send_output(edit connection: listener.Connection, library: Library, edit visit: Visit) {
  id = visit.id
  queued = queued_in(connection.socket)
  if hub.has_news(id, queued) {
    output = hub.change_for(id, kiosk => {
      kiosk.note_queue(id, queued)
      kiosk.take_output(id)
    })

    connection.send(output.notices.map(protocol.notice_line).join(""))
    if output.piece is some(piece) {
      send_piece(edit connection, library, edit visit, piece)
      visit.acks_due += 1
    }
  }

  connection.mark_idle()
}

fn send_piece(
  edit connection: listener.Connection,
  library: Library,
  edit visit: Visit,
  piece: Piece,
) {
  (id, edition) = (visit.id, piece.edition.id)
  bytes = library.read(piece) catch failure {
    Log.line("can't read a piece: {failure}")
    return hub.change_for(id, kiosk => kiosk.withdraw(id, edition, :unreadable))
  }

  unchanged = bytes else return hub.change_for(id, kiosk => kiosk.withdraw(id, edition, :changed))
  send_taking_acks(edit connection, edit visit, protocol.piece_message(piece, unchanged))
}

// `Connection.send` reads nothing while it waits for room, which can come megabytes at a time. The
// ACKs that lay unread meanwhile would make the phone look slow, and the link idle.
fn send_taking_acks(edit connection: listener.Connection, edit visit: Visit, bytes: [u8]) {
  connection.flush()
  socket = connection.socket
  var sent = 0, moved_at = Clock.monotonic()
  var to_read: List<net.ConnId> = [socket]
  loop {
    :sent(count) = Net.write_some(socket, bytes[sent..]) else fail listener.EndReason.aborted
    sent += count
    if sent == bytes.size { return }
    if count > 0 { moved_at = Clock.monotonic() }
    if Clock.monotonic() - moved_at >= longest_pause { fail listener.EndReason.aborted }

    // A little room doesn't end this wait, so the write is tried each second.
    outcome = tasks.limit_waits(1s, () => Net.wait_for_any(to_read, [socket]))
    if outcome is :canceled | :malformed { fail listener.EndReason.aborted }
    if not to_read.is_empty() and not take_acks(edit connection, edit visit, bytes.size - sent) {
      to_read.clear()
    }
  }
}

// Takes the ACKs that have arrived. Returns false if it comes to anything else, or to one that's
// rejected, and leaves that for `take_turn`.
fn take_acks(edit connection: listener.Connection, edit visit: Visit, unsent: Size) -> Bool {
  id = visit.id
  if connection.wait_for(hub.output_key(id), 0s, () => false) is :peer_closed { return false }

  queued = queued_in(connection.socket) + unsent
  while connection.buffered().first_items(protocol.max_line_size).find('\n') is some(end) {
    command = protocol.parse_passenger_command(connection.buffered()[..end])
    some(:acknowledge(edition, bytes)) = command else return false
    if visit.acks_due == 0 { return false }
    hub.change_for(id, kiosk => {
      kiosk.acknowledge(id, edition, bytes)
      kiosk.note_queue(id, queued)
    }) catch _ {
      return false
    }

    visit.acks_due -= 1
    connection.skip(end + 1)
  }

  connection.buffered_size() < protocol.max_line_size
}

// The bytes that have been written, and that the system has yet to get across the link.
fn queued_in(socket: net.ConnId) -> Size { Net.unacked_bytes(socket) }
