// The sending side of a passenger's connection. Notices go from the kiosk to the outbox, and from
// there to the writer. Pieces go straight to the writer, one at a time, so that a notice never
// waits behind more than one.
import net
import ./airtime { Asker }
import ./hub
import ./library { EditionId, Library, Piece }
import ./outbox { Outbox }
import ./promise { PassengerId }
import ./protocol
import ./writer { Writer }

pub unique type Sender {
  id: PassengerId,
  asker: Asker,
  pub readonly outbox: Outbox = Outbox(),
  pub readonly writer: Writer,
  pub readonly pieces_sent: Size = 0,
}

pub fn Sender.new(id: PassengerId, socket: net.ConnId) -> Sender {
  Sender { id, asker: Asker(hub.output_key(id)), writer: Writer(socket) }
}

// Writes what the connection has room for. Returns whether that ended with a whole message.
pub fn Sender.send(edit self, library: Library) -> Bool {
  @writer.write()
  if @writer.is_full() { @collect_notices() } else { @begin_message(library) }
  not @writer.is_full()
}

pub fn Sender.has_sent_all(self) -> Bool { @outbox.is_empty() and not @writer.is_full() }

// ## While the connection is full

// Notices still go to the outbox, since what's waiting there limits further requests.
fn Sender.collect_notices(edit self) {
  queued = @writer.queued()
  if not hub.read(kiosk => kiosk.needs_to_hear_from(@id, queued)) { return }
  @outbox.add(hub.change_for(@id, kiosk => {
    kiosk.note_queue(@id, queued)
    kiosk.take_notices(@id)
  }))
}

// ## While it has room

// Whether `send` has anything to do.
pub fn Sender.is_due(self) -> Bool {
  @has_output_to_collect(@writer.queued())
    or (if @asker.is_waiting { @asker.is_granted() } else { @may_ask_for_airtime() })
}

// Whether answers are waiting for the passenger to read earlier ones.
pub fn Sender.is_backed_up(self) -> Bool {
  not @outbox.is_empty() and not @writer.has_room_for_answers()
}

fn Sender.may_ask_for_airtime(self) -> Bool {
  not @outbox.is_empty() and @writer.has_room_for_answers()
}

// A message has the lines that may go now, and then any piece.
fn Sender.begin_message(edit self, library: Library) {
  piece = @next_piece(library) else []
  portion = if @may_ask_for_airtime() { @outbox.next_portion(airtime.max_portion) } else { 0 }
  granted = @asker.draw(portion)
  lines = @outbox.take_out(granted)
  @writer.begin(concat([lines, piece]), min(granted, lines.size))
}

fn Sender.next_piece(edit self, library: Library) -> List<u8>? {
  message = try read_piece(library, @id, try @collect_output())
  @pieces_sent += 1
  message
}

// Moves the kiosk's notices to the outbox, and returns its next piece.
fn Sender.collect_output(edit self) -> Piece? {
  queued = @writer.queued()
  if not @has_output_to_collect(queued) { return none }
  (piece, notices) = hub.change_for(@id, kiosk => {
    kiosk.note_queue(@id, queued)
    (kiosk.take_piece(@id, edition => @may_send(edition)), kiosk.take_notices(@id))
  })

  @outbox.add(notices)
  piece
}

fn Sender.has_output_to_collect(self, queued: Size) -> Bool {
  hub.read(kiosk => {
    kiosk.needs_to_hear_from(@id, queued) or kiosk.has_piece(@id, edition => @may_send(edition))
  })
}

// No piece goes ahead of its promise.
fn Sender.may_send(self, edition: EditionId) -> Bool { not @outbox.has_promise_of(edition) }

// Returns none if the download had to be withdrawn.
fn read_piece(library: Library, id: PassengerId, piece: Piece) -> List<u8>? {
  edition = piece.edition.id
  bytes = library.read(piece) catch failure {
    Log.line("can't read a piece: {failure}")
    hub.change_for(id, kiosk => kiosk.withdraw(id, edition, :unreadable))
    return none
  }

  if bytes is none {
    hub.change_for(id, kiosk => kiosk.withdraw(id, edition, :changed))
  }

  protocol.piece_message(piece, try bytes)
}
