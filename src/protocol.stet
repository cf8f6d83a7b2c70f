// Parses the lines that clients send. README.md describes them.
import ./name { Name }
import ./timetable { WalkSeconds }

pub const max_line_size = 1_024

// A connection's first line, which says who is calling.
pub type Greeting = staff(token: Text)

pub type StaffCommand = set_gate(gate: Name, walk_seconds: WalkSeconds)

pub fn parse_greeting(line: [u8]) -> Greeting? {
  match (try line.utf8()).words().list() {
    ["STAFF", token] => :staff(token)
    else => none
  }
}

pub fn parse_staff_command(line: [u8]) -> StaffCommand? {
  match (try line.utf8()).words().list() {
    ["GATE", gate, walk] =>
      :set_gate(try Name.of(gate), try WalkSeconds.of(try walk.parse_digits(10)))
    else => none
  }
}
