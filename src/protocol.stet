// Parses the lines that clients send, and writes the server's. README.md describes them.
import time
import ./departure { WalkSeconds }
import ./library { Edition }
import ./name { Name }
import ./rejection { Rejection }
import ./timetable { Boarding }

pub const max_line_size = 1_024

// A connection's first line, which says who is calling.
pub type Greeting = staff(token: Text) | passenger(flight: Name)

pub type StaffCommand =
  | set_gate(gate: Name, walk_seconds: WalkSeconds)
  | set_flight(flight: Name, gate: Name, boarding: Moment)
  | show(flight: Name)

pub type PassengerCommand = titles | editions(title: Name)

// ## Reading

pub fn parse_greeting(line: [u8]) -> Greeting? {
  match (try line.utf8()).words().list() {
    ["STAFF", token] => :staff(token)
    ["HELLO", flight] => :passenger(try Name.of(flight))
    else => none
  }
}

pub fn parse_staff_command(line: [u8]) -> StaffCommand? {
  match (try line.utf8()).words().list() {
    ["GATE", gate, walk] =>
      :set_gate(try Name.of(gate), try WalkSeconds.of(try walk.parse_digits(10)))
    ["FLIGHT", flight, gate, boarding] =>
      :set_flight(try Name.of(flight), try Name.of(gate), try time.parse(boarding))
    ["SHOW", flight] => :show(try Name.of(flight))
    else => none
  }
}

pub fn parse_passenger_command(line: [u8]) -> PassengerCommand? {
  match (try line.utf8()).words().list() {
    ["TITLES"] => :titles
    ["EDITIONS", title] => :editions(try Name.of(title))
    else => none
  }
}

// ## Writing

pub fn rejection_line(reason: Rejection) -> Text { "ERR {reason.name}\n" }

pub fn titles_reply(titles: [Name]) -> Text {
  titles.map(title => "TITLE {title}\n").join("") + "END\n"
}

pub fn editions_reply(editions: [Edition]) -> Text {
  editions.map(edition => "EDITION {edition.id} {edition.size}\n").join("") + "END\n"
}

pub fn boarding_line(boarding: Boarding) -> Text {
  starts = Moment.from_ms(boarding.departure.boarding)
  leave_by = Moment.from_ms(boarding.departure.leave_by())
  "BOARDING {boarding.gate} {starts} {leave_by}\n"
}
