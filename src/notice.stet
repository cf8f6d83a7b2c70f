// What the kiosk tells a passenger.
import ./library { Edition, EditionId }
import ./link { Speed }
import ./name { Name }
import ./rejection { Rejection }
import ./timetable { Boarding }

pub type Refusal =
  | time       // No edition can be sent before the passenger has to leave.
  | missing    // There's no such title or edition.
  | duplicate  // The passenger is already getting that title.
  | many       // The passenger has too many downloads at once.

pub type Withdrawal =
  | moved       // After a change of flight, time or gate, there's no longer time for everything.
  | behind      // The passenger, or the server, didn't keep up, or their new speed is too low.
  | canceled    // The passenger asked for that.
  | changed     // The file was changed.
  | unreadable  // The file was removed, or the disk failed.

pub type Notice =
  | welcome(pass: Text)
  | booked(Boarding)    // the answer to HELLO or REBOOK
  | boarding(Boarding)  // news of a change
  | speed(Speed)
  | titles(List<Name>)
  | editions(List<Edition>)
  | rejected(Rejection)
  | promised(Edition)
  | offer(Edition)
  | refused(title: Name, reason: Refusal)
  | complete(EditionId)  // the answer to a RESUME that needs nothing more
  | done(EditionId)
  | withdrawn(edition: EditionId, reason: Withdrawal)
