// What the kiosk tells a passenger.
import ./library { Edition, EditionId }
import ./link { Speed }
import ./name { Name }
import ./rejection { Rejection }
import ./timetable { Boarding }

pub type Refusal =
  | time       // No edition can be sent before the passenger has to leave.
  | missing    // There's no such title or edition.
  | duplicate  // The passenger is already getting that title.
  | many       // The passenger has too many downloads at once.

pub type Withdrawal =
  | moved       // After a change of flight, time or gate, there's no longer time for everything.
  | behind      // The passenger, or the server, didn't keep up, or their new speed is too low.
  | changed     // The file was changed.
  | unreadable  // The file was removed, or the disk failed.

// An answer is the reply to a request, and waits for its share of the link. News can't be had just
// by asking for it, and goes at once.
pub type Notice = answer(Answer) | news(News)

pub type Answer =
  | welcome(pass: Text)
  | boarding(Boarding)  // to HELLO or REBOOK
  | speed(Speed)
  | titles(List<Name>)
  | editions(List<Edition>)
  | promised(Edition)
  | offer(Edition)
  | refused(title: Name, reason: Refusal)
  | done(EditionId)  // to a RESUME that needs nothing more
  | canceled(EditionId)
  | rejected(Rejection)

pub type News =
  | boarding(Boarding)
  | done(EditionId)
  | withdrawn(edition: EditionId, reason: Withdrawal)
