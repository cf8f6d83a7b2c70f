// Why a line was rejected. The client gets "ERR" and the case's name.
pub type Rejection =
  | bad      // It isn't a command, or an argument is malformed or out of range.
  | denied   // The staff token wasn't accepted.
  | missing  // There's no such gate, flight or edition.
  | changed  // The edition's file isn't the one that the passenger has a part of.
  | unsent   // The acknowledgment is for bytes that haven't been sent.
  | full     // The kiosk has no room for another of these.
  | down     // The disk failed. A change to the timetable may or may not have been saved.
