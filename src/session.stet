// Serves one passenger's connection. Only this task writes to it, so a slow passenger delays nobody
// else. Requests go to clerk.stet, whether or not the passenger is reading, and pieces and notices
// keep flowing while one waits there.
import codec
import net
import tasks
import server/listener
import ./airtime { Asker }
import ./clerk { Request, Requests }
import ./hub
import ./kiosk { Kiosk }
import ./library { EditionId, Library, Piece }
import ./lounge { Output }
import ./name { Name }
import ./outbox { Outbox }
import ./promise { PassengerId }
import ./protocol
import ./rejection { Rejection }
import ./timetable { database }
import ./writer { Writer }

// This many requests are read ahead, up to that many bytes, so that ACKs aren't stuck behind them.
const max_read_ahead = 256
const max_bytes_ahead = 16_000

// However the connection ends, this is dropped, and the passenger's promises end with it.
unique type Visit {
  id: PassengerId,
  acks_due: Size = 0,  // Each piece earns one ACK that doesn't have to wait for the clerk.
  read_ahead: List<(Request, Size)> = [],  // These have yet to join the line. Each has its size.
  has_stopped_sending: Bool = false,
  outbox: Outbox = Outbox(),
  asker: Asker,
  writer: Writer,
} cleanup leave(id)

fn leave(id: PassengerId) {
  Requests.remove(id)
  hub.change(kiosk => kiosk.leave(id))
}

pub fn serve(
  edit connection: listener.Connection,
  library: Library,
  flight: Name,
  old_pass: Text?,
) {
  // A connection does none of a request's costly work, or enough of them could crowd out the one
  // that has pieces to send.
  claim never uses files except [Library.read]
  claim Kiosk.request never called

  boarding = database.state().boarding(flight) else fail Rejection.missing
  pass = codec.hex(Random.bytes(16))
  id = hub.change(kiosk => {
    if old_pass is some(held) { kiosk.dismiss_holder_of(held) }
    kiosk.join(pass, flight, boarding)
  })

  var visit = Visit { id, asker: Asker(hub.output_key(id)), writer: Writer(connection.socket) }
  connection.idle_timeout = forever  // A passenger has nothing to say until their turn comes.
  loop {
    take_turn(edit connection, library, edit visit) catch e {
      match e {
        hub.Gone(_) => return connection.send(concat([visit.writer.unwritten(), "BYE replaced\n"]))
        listener.EndReason(reason) => fail reason
      }
    }
  }
}

// Writes what the connection has room for, and then takes a line unless there's more to send first.
fn take_turn(edit connection: listener.Connection, library: Library, edit visit: Visit) {
  id = visit.id
  send_output(edit connection, library, edit visit)
  visit.pass_on_request()
  if not visit.may_read_ahead() { return wait(edit connection, visit, reads: false) }

  input = read_line(edit connection, edit visit) catch reason {
    // The passenger may still be listening for the answer to their last request.
    if reason is :closed | :too_long | :draining {
      send_until_answered(edit connection, library, edit visit)
    }

    fail reason
  }

  line = input else return
  command = protocol.parse_passenger_command(line)
  if command is some(:acknowledge(edition, bytes)) and visit.acks_due > 0 {
    visit.acks_due -= 1
    if try_acknowledge(id, edition, bytes) { return }
  }

  visit.read_ahead.push((Request { passenger: id, command }, line.size))
}

// An ACK that's rejected has to wait its turn for the answer.
fn try_acknowledge(id: PassengerId, edition: EditionId, bytes: Size) -> Bool {
  hub.change_for(id, kiosk => kiosk.acknowledge(id, edition, bytes)) catch Rejection(_) {
    return false
  }

  true
}

fn Visit.may_read_ahead(self) -> Bool {
  @read_ahead.size < max_read_ahead and @read_ahead.sum(((_, size)) => size) < max_bytes_ahead
}

// A passenger has one request in the clerk's line, however many they've sent.
fn Visit.can_pass_on_request(self) -> Bool {
  @read_ahead.first() is some((request, _))
    and @outbox.has_room_for(request.command)
    and not Requests.has(@id)
}

fn Visit.pass_on_request(edit self) {
  if @can_pass_on_request() { Requests.add(@read_ahead.remove(0).0) }
}

// Returns none if there may be something else to do first.
fn read_line(edit connection: listener.Connection, edit visit: Visit) -> List<u8>? {
  key = hub.output_key(visit.id)
  if not visit.writer.is_full() {
    if visit.is_backed_up() {
      timeout = visit.writer.time_to_retry()
      if connection.wait_for_input_or(key, timeout, () => visit.is_due()) is not :input {
        return none
      }
    }

    return connection.read_line_or(protocol.max_line_size, key, () => visit.is_due())
  }

  // Any other end of the input, or a line that's too long, is left until there's room to write.
  if connection.wait_for(key, 0s, () => false) is :peer_closed { visit.has_stopped_sending = true }
  if connection.buffered().first_items(protocol.max_line_size + 1).has('\n') {
    return connection.read_line(protocol.max_line_size)
  }

  may_send_more =
    connection.buffered_size() <= protocol.max_line_size and not visit.has_stopped_sending
  wait(edit connection, visit, reads: may_send_more)
  none
}

// Returns once the passenger has been sent the answer to their last request.
fn send_until_answered(edit connection: listener.Connection, library: Library, edit visit: Visit) {
  loop {
    is_answered = visit.read_ahead.is_empty() and not Requests.has(visit.id)
    send_output(edit connection, library, edit visit)
    visit.pass_on_request()
    if is_answered and visit.outbox.is_empty() and not visit.writer.is_full() { return }
    if is_answered or not visit.read_ahead.is_empty() or Requests.has(visit.id) {
      wait(edit connection, visit, reads: false)
    }
  }
}

// ## Waiting

// Whether there's something to do, apart from reading a line or writing more of a message.
fn Visit.is_due(self) -> Bool {
  is_full = @writer.is_full()
  hub.has_news(@id, @writer.queued(), not is_full, @outbox.untold())
    or @can_pass_on_request()
    or (not is_full
      and (if @asker.is_waiting { @asker.is_granted() } else { @may_ask_for_airtime() }))
}

fn Visit.may_ask_for_airtime(self) -> Bool {
  not @outbox.is_empty() and @writer.has_room_for_answers()
}

// Whether answers are waiting for the passenger to read earlier ones.
fn Visit.is_backed_up(self) -> Bool {
  not @outbox.is_empty() and not @writer.has_room_for_answers()
}

fn wait(edit connection: listener.Connection, visit: Visit, reads: Bool) {
  (id, key, socket) = (visit.id, hub.output_key(visit.id), connection.socket)
  was_in_line = Requests.has(id)
  if not visit.writer.is_full() {
    timeout = if visit.is_backed_up() { visit.writer.time_to_retry() } else { forever }
    _ = connection.wait_for(
      key,
      timeout,
      () => visit.is_due() or (was_in_line and not Requests.has(id)),
    )
    return
  }

  if visit.can_pass_on_request() { return }
  to_read: List<net.ConnId> = if reads { [socket] } else { [] }
  tasks.limit_waits(visit.writer.time_to_retry(), () => if was_in_line {
    _ = tasks.race(
      () => Net.wait_for_any(to_read, [socket]),
      () => key.wait_until(forever, () => not Requests.has(id)),
    )
  } else {
    _ = Net.wait_for_any(to_read, [socket])
  })

  if tasks.is_canceled() { fail listener.EndReason.aborted }
}

// ## Writing

fn send_output(edit connection: listener.Connection, library: Library, edit visit: Visit) {
  visit.writer.write()
  piece = take_output(library, edit visit) else []
  if visit.writer.is_full() { return }

  portion = if visit.may_ask_for_airtime() {
    visit.outbox.next_portion(airtime.max_portion)
  } else {
    0
  }

  granted = visit.asker.draw(portion)
  lines = visit.outbox.take_out(granted)
  visit.writer.begin(concat([lines, piece]), min(granted, lines.size))
  if not visit.writer.is_full() { connection.mark_idle() }
}

// Moves the kiosk's notices to the outbox, and returns the next piece if it can be written.
fn take_output(library: Library, edit visit: Visit) -> List<u8>? {
  (id, queued, is_full) = (visit.id, visit.writer.queued(), visit.writer.is_full())
  untold = visit.outbox.untold()
  if not hub.has_news(id, queued, not is_full, untold) { return none }
  output = hub.change_for(id, kiosk => {
    kiosk.note_queue(id, queued)
    if is_full or kiosk.has_promise_to_tell(id) {
      Output { notices: kiosk.take_notices(id), piece: none }
    } else {
      kiosk.take_output(id, untold)
    }
  })

  visit.outbox.add(output.notices)
  message = try read_piece(library, id, try output.piece)
  visit.acks_due += 1
  message
}

// Returns none if the download had to be withdrawn.
fn read_piece(library: Library, id: PassengerId, piece: Piece) -> List<u8>? {
  edition = piece.edition.id
  bytes = library.read(piece) catch failure {
    Log.line("can't read a piece: {failure}")
    hub.change_for(id, kiosk => kiosk.withdraw(id, edition, :unreadable))
    return none
  }

  if bytes is none {
    hub.change_for(id, kiosk => kiosk.withdraw(id, edition, :changed))
  }

  protocol.piece_message(piece, try bytes)
}
