// Serves one passenger's connection. Only this task writes to it, so a slow passenger delays nobody
// else. Requests go to clerk.stet, whether or not the passenger is reading, and pieces and notices
// keep flowing while one waits there.
import codec
import net
import tasks
import server/listener
import ./clerk { Request, Requests }
import ./hub
import ./kiosk { Kiosk }
import ./library { EditionId, Library }
import ./name { Name }
import ./promise { PassengerId }
import ./protocol
import ./rejection { Rejection }
import ./sender { Sender }
import ./timetable { database }

// This many requests are read ahead, up to that many bytes, so that ACKs aren't stuck behind them.
const max_read_ahead = 256
const max_bytes_ahead = 16_000

// However the connection ends, this is dropped, and the passenger's promises end with it.
unique type Visit {
  id: PassengerId,
  quick_acks: Size = 0,  // Each piece earns one ACK that doesn't have to wait for the clerk.
  read_ahead: List<(Request, Size)> = [],  // These have yet to join the line. Each has its size.
  has_stopped_sending: Bool = false,
  sender: Sender,
} cleanup leave(id)

fn leave(id: PassengerId) {
  Requests.remove(id)
  hub.change(kiosk => kiosk.leave(id))
}

pub fn serve(
  edit connection: listener.Connection,
  library: Library,
  flight: Name,
  old_pass: Text?,
) {
  // A connection does none of a request's costly work, or enough of them could crowd out the one
  // that has pieces to send.
  claim never uses files except [Library.read]
  claim Kiosk.request never called

  boarding = database.state().boarding(flight) else fail Rejection.missing
  pass = codec.hex(Random.bytes(16))
  id = hub.change(kiosk => {
    if old_pass is some(held) { kiosk.dismiss_holder_of(held) }
    kiosk.join(pass, flight, boarding)
  })

  var visit = Visit { id, sender: Sender(id, connection.socket) }
  connection.idle_timeout = forever  // A passenger has nothing to say until their turn comes.
  loop {
    take_turn(edit connection, library, edit visit) catch e {
      match e {
        hub.Gone(_) =>
          return connection.send(concat([visit.sender.writer.unwritten(), "BYE replaced\n"]))
        listener.EndReason(reason) => fail reason
      }
    }
  }
}

// Sends what it can, and then takes a line unless there's more to send first.
fn take_turn(edit connection: listener.Connection, library: Library, edit visit: Visit) {
  send_and_pass_on(edit connection, library, edit visit)
  if not visit.may_read_ahead() {
    _ = wait(edit connection, edit visit, may_read: false)
    return
  }

  input = wait(edit connection, edit visit, may_read: true) catch reason {
    // The passenger may still be listening for the answer to their last request.
    if reason is :closed | :too_long | :draining {
      send_until_answered(edit connection, library, edit visit)
    }

    fail reason
  }

  if input is some(line) { visit.take_line(line) }
}

// Does all that needs no waiting.
fn send_and_pass_on(edit connection: listener.Connection, library: Library, edit visit: Visit) {
  if visit.sender.send(library) { connection.mark_idle() }
  if visit.can_pass_on_request() { Requests.add(visit.read_ahead.remove(0).0) }
}

// Returns once the passenger has been sent the answer to their last request.
fn send_until_answered(edit connection: listener.Connection, library: Library, edit visit: Visit) {
  loop {
    is_answered = not visit.has_requests()
    send_and_pass_on(edit connection, library, edit visit)
    if is_answered and visit.sender.has_sent_all() { return }
    if is_answered or visit.has_requests() {
      _ = wait(edit connection, edit visit, may_read: false)
    }
  }
}

// ## Requests

fn Visit.take_line(edit self, line: [u8]) {
  command = protocol.parse_passenger_command(line)
  if command is some(:acknowledge(edition, bytes)) and @quick_acks < @sender.pieces_sent {
    @quick_acks += 1
    if try_acknowledge(@id, edition, bytes) { return }
  }

  @read_ahead.push((Request { passenger: @id, command }, line.size))
}

// An ACK that's rejected has to wait its turn for the answer.
fn try_acknowledge(id: PassengerId, edition: EditionId, bytes: Size) -> Bool {
  hub.change_for(id, kiosk => kiosk.acknowledge(id, edition, bytes)) catch Rejection(_) {
    return false
  }

  true
}

fn Visit.may_read_ahead(self) -> Bool {
  @read_ahead.size < max_read_ahead and @read_ahead.sum(((_, size)) => size) < max_bytes_ahead
}

// A passenger has one request in the clerk's line, however many they've sent.
fn Visit.can_pass_on_request(self) -> Bool {
  @read_ahead.first() is some((request, _))
    and @sender.outbox.has_room_for(request.command)
    and not Requests.has(@id)
}

fn Visit.has_requests(self) -> Bool { not @read_ahead.is_empty() or Requests.has(@id) }

// ## Waiting

// Waits until there may be something to do. If that's to take a line, it returns the line.
fn wait(edit connection: listener.Connection, edit visit: Visit, may_read: Bool) -> List<u8>? {
  if visit.sender.writer.is_full() {
    if may_read { return wait_for_line_or_room(edit connection, edit visit) }
    wait_for_room(connection.socket, visit, or_input: false)
  } else {
    if may_read { return wait_for_line_or_work(edit connection, visit) }
    wait_for_work(edit connection, visit)
  }

  none
}

// ## While the connection has room

fn Visit.has_work(self) -> Bool { @sender.is_due() or @can_pass_on_request() }

fn wait_for_line_or_work(edit connection: listener.Connection, visit: Visit) -> List<u8>? {
  key = hub.output_key(visit.id)
  if visit.sender.is_backed_up() {
    timeout = visit.sender.writer.time_to_retry()
    if connection.wait_for_input_or(key, timeout, () => visit.has_work()) is not :input {
      return none
    }
  }

  connection.read_line_or(protocol.max_line_size, key, () => visit.has_work())
}

fn wait_for_work(edit connection: listener.Connection, visit: Visit) {
  was_in_line = Requests.has(visit.id)
  timeout = if visit.sender.is_backed_up() { visit.sender.writer.time_to_retry() } else { forever }
  _ = connection.wait_for(
    hub.output_key(visit.id),
    timeout,
    () => visit.has_work() or (was_in_line and not Requests.has(visit.id)),
  )
}

// ## While it's full

fn wait_for_line_or_room(edit connection: listener.Connection, edit visit: Visit) -> List<u8>? {
  // Any other end of the input, or a line that's too long, is left until there's room to write.
  key = hub.output_key(visit.id)
  if connection.wait_for(key, 0s, () => false) is :peer_closed { visit.has_stopped_sending = true }
  if connection.buffered().first_items(protocol.max_line_size + 1).has('\n') {
    return connection.read_line(protocol.max_line_size)
  }

  may_send_more =
    connection.buffered_size() <= protocol.max_line_size and not visit.has_stopped_sending
  wait_for_room(connection.socket, visit, or_input: may_send_more)
  none
}

fn wait_for_room(socket: net.ConnId, visit: Visit, or_input: Bool) {
  if visit.can_pass_on_request() { return }
  to_read: List<net.ConnId> = if or_input { [socket] } else { [] }
  tasks.limit_waits(visit.sender.writer.time_to_retry(), () => if Requests.has(visit.id) {
    _ = tasks.race(
      () => Net.wait_for_any(to_read, [socket]),
      () => hub.output_key(visit.id).wait_until(forever, () => not Requests.has(visit.id)),
    )
  } else {
    _ = Net.wait_for_any(to_read, [socket])
  })

  if tasks.is_canceled() { fail listener.EndReason.aborted }
}
