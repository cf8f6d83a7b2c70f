// Parses the lines that clients send, and writes the server's. README.md describes them.
import crc
import time
import ./departure { WalkSeconds }
import ./library { Edition, EditionId, Piece }
import ./link { Speed }
import ./name { Name }
import ./notice { Answer, Notice }
import ./rejection { Rejection }
import ./timetable { Boarding }

pub const max_line_size = 4_096
const max_wishes = 20

// A connection's first line, which says who is calling.
pub type Greeting = staff(token: Text) | passenger(flight: Name, pass: Text?)

pub type StaffCommand =
  | set_gate(gate: Name, walk_seconds: WalkSeconds)
  | set_flight(flight: Name, gate: Name, boarding: Moment)
  | show(flight: Name)

// Without an edition, it's the largest that's wanted.
pub data Wanted { title: Name, edition: Name? }

pub type PassengerCommand =
  | speed(Speed)
  | rebook(flight: Name)
  | titles
  | editions(title: Name)
  | want(List<Wanted>)
  | resume(edition: EditionId, version: Text, acknowledged: Size)
  | acknowledge(edition: EditionId, bytes: Size)
  | cancel(edition: EditionId)

// Whether the answer has to come from the media folder. `command` is none for a line that isn't
// one.
pub fn is_about_media(command: PassengerCommand?) -> Bool {
  command is some(:titles | :editions(_) | :want(_) | :resume(_, _, _))
}

// ## Reading

pub fn parse_greeting(line: [u8]) -> Greeting? {
  match (try line.utf8()).words().list() {
    ["STAFF", token] => :staff(token)
    ["HELLO", flight] => :passenger(try Name.of(flight), none)
    ["HELLO", flight, pass] => :passenger(try Name.of(flight), pass)
    else => none
  }
}

pub fn parse_staff_command(line: [u8]) -> StaffCommand? {
  match (try line.utf8()).words().list() {
    ["GATE", gate, walk] =>
      :set_gate(try Name.of(gate), try WalkSeconds.of(try walk.parse_digits(10)))
    ["FLIGHT", flight, gate, boarding] =>
      :set_flight(try Name.of(flight), try Name.of(gate), try time.parse(boarding))
    ["SHOW", flight] => :show(try Name.of(flight))
    else => none
  }
}

pub fn parse_passenger_command(line: [u8]) -> PassengerCommand? {
  words = (try line.utf8()).words().list()
  match words {
    ["SPEED", speed] => :speed(try Speed.of(try speed.parse_digits(10)))
    ["REBOOK", flight] => :rebook(try Name.of(flight))
    ["TITLES"] => :titles
    ["EDITIONS", title] => :editions(try Name.of(title))
    ["WANT", _, ..] => :want(try parse_wish_list(words[1..]))
    ["RESUME", edition, version, bytes] =>
      :resume(try parse_edition(edition), version, try parse_size(bytes))
    ["CANCEL", edition] => :cancel(try parse_edition(edition))
    ["ACK", edition, bytes] => :acknowledge(try parse_edition(edition), try parse_size(bytes))
    else => none
  }
}

fn parse_wish_list(words: [Str]) -> List<Wanted>? {
  if words.size > max_wishes { return none }
  var list = List<Wanted>()
  for word in words { list.push(try parse_wanted(word)) }
  list
}

fn parse_wanted(word: Str) -> Wanted? {
  (title, rest) = word.cut('/')
  edition = rest else return Wanted { title: try Name.of(title), edition: none }
  Wanted { title: try Name.of(title), edition: try Name.of(edition) }
}

fn parse_edition(word: Str) -> EditionId? {
  wanted = try parse_wanted(word)
  EditionId { title: wanted.title, name: try wanted.edition }
}

fn parse_size(word: Str) -> Size? { Size.of(try word.parse_digits(10)) }

// ## Writing

pub fn rejection_line(reason: Rejection) -> Text { "ERR {reason.name}\n" }

fn titles_reply(titles: [Name]) -> Text {
  titles.map(title => "TITLE {title}\n").join("") + "END\n"
}

fn editions_reply(editions: [Edition]) -> Text {
  editions.map(edition => "EDITION {edition.id} {edition.size}\n").join("") + "END\n"
}

pub fn boarding_line(boarding: Boarding) -> Text {
  starts = Moment.from_ms(boarding.departure.boarding)
  leave_by = Moment.from_ms(boarding.departure.leave_by())
  "BOARDING {boarding.gate} {starts} {leave_by}\n"
}

fn done_line(edition: EditionId) -> Text { "DONE {edition}\n" }

pub fn notice_line(notice: Notice) -> Text {
  match notice {
    :answer(answer) => answer_lines(answer)
    :news(:boarding(boarding)) => boarding_line(boarding)
    :news(:done(edition)) => done_line(edition)
    :news(:withdrawn(edition, reason)) => "WITHDRAWN {edition} {reason.name}\n"
  }
}

fn answer_lines(answer: Answer) -> Text {
  match answer {
    :welcome(pass) => "WELCOME {pass}\n"
    :boarding(boarding) => boarding_line(boarding)
    :speed(speed) => "SPEED {speed}\n"
    :titles(titles) => titles_reply(titles)
    :editions(editions) => editions_reply(editions)
    :promised(edition) => "PROMISED {edition.id} {edition.size} {edition.version}\n"
    :offer(edition) => "OFFER {edition.id} {edition.size}\n"
    :refused(title, reason) => "REFUSED {title} {reason.name}\n"
    :done(edition) => done_line(edition)
    :canceled(edition) => "WITHDRAWN {edition} canceled\n"
    :rejected(reason) => rejection_line(reason)
  }
}

pub fn piece_message(piece: Piece, bytes: [u8]) -> List<u8> {
  checksum = crc.crc32(0, bytes).hex(8)
  concat(["PIECE {piece.edition.id} {piece.offset} {bytes.size} {checksum}\n", bytes])
}
