// How far one download has got.
import ./departure { Departure, Place }
import ./library { Edition, Piece }
import ./link { Link }
import ./promise { DownloadId, PassengerId, Promise }
import ./receiver { Receiver }

pub const max_piece_size = 64 << 10

// Each count is of bytes from the start of the file.
pub type Download {
  pub readonly id: DownloadId,
  pub readonly edition: Edition,
  pub readonly acknowledged: Size,  // The passenger has checked and kept these.
  pub readonly written: Size,       // These have been given to the passenger's connection.
  pub readonly granted: Size,       // These have had their turn on the link.
}
  claim @acknowledged <= @written <= @granted <= @edition.size

// Whatever was sent before and wasn't acknowledged is sent again.
pub fn Download.new(id: DownloadId, edition: Edition, acknowledged: Size) -> Download {
  require acknowledged <= edition.size
  claim result.edition == edition
  claim result.acknowledged == acknowledged and result.written == acknowledged

  // It asks the link for the unacknowledged bytes, and no others.
  claim result.ungranted() == edition.size - acknowledged

  Download { id, edition, acknowledged, written: acknowledged, granted: acknowledged }
}

pub fn Download.ungranted(self) -> Size { @edition.size - @granted }

pub fn Download.unwritten(self) -> Size { @edition.size - @written }

pub fn Download.promise(
  self,
  passenger: PassengerId,
  departure: Departure,
  receiver: Receiver,
  kept_place: Place?,
) -> Promise {
  claim result.ungranted == @ungranted()
  claim result.departure == departure

  Promise { passenger, download: @id, ungranted: @ungranted(), departure, receiver, kept_place }
}

pub fn Download.grant(edit self, bytes: Size) {
  require bytes <= @ungranted()

  @granted += bytes
}

// The same download, as if the bytes that have yet to be written had had no turn.
pub fn Download.without_turns(self) -> Download { Download { ..self, granted: @written } }

pub fn Download.has_piece(self) -> Bool { @written < @granted }

// Whether pieces are waiting for the passenger, and all of that link couldn't send them and the
// rest in time. The plan can't tell, since it takes those pieces as sent.
pub fn Download.is_stranded(self, link: Link, departure: Departure) -> Bool {
  claim result
    == (@written < @granted
      and @edition.size - @written
        > (departure.boarding - departure.walk_seconds * 1_000 - link.now) * link.speed)

  @has_piece() and @edition.size - @written > link.room_before(departure) + link.backlog
}

pub fn Download.take_piece(edit self, most: Size) -> Piece {
  require @has_piece() and most > 0

  // Each piece begins where the last one ended.
  claim result.edition == @edition and result.offset == old @written
  claim result.size > 0 and @written == result.offset + result.size

  piece = Piece { edition: @edition, offset: @written, size: min(@granted - @written, most) }
  @written += piece.size
  piece
}

// Returns false if the passenger can't have that many bytes yet.
pub fn Download.acknowledge(edit self, bytes: Size) -> Bool {
  claim result == (bytes <= @written)
  claim @acknowledged == if result { max(bytes, old @acknowledged) } else { old @acknowledged }

  if bytes > @written { return false }
  @acknowledged = max(bytes, @acknowledged)
  true
}

pub fn Download.is_done(self) -> Bool { @acknowledged == @edition.size }
