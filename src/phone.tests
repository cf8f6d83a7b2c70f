// A passenger's device, for the tests in main.tests. It checks every piece that it's sent.
import crc
import net
import tasks
import time
import server/scenarios { write_bytes_until }

pub data Phone {
  connection: Text,
  socket: net.ConnId? = none,  // It's used in place of that connection, if it's given.
  input: List<u8> = [],        // what has arrived of the next message
  heard: List<Text> = [],      // every line, apart from those of pieces
  answer: Text = "",           // the first two words of the answer to the last `ask`
  files: Map<Text, List<u8>> = Map(),
  unacknowledged: Set<Text> = Set(),  // the editions that have grown since their last ACK
  kept: Map<Text, List<u8>> = Map(),  // what a file goes on from, once its RESUME is promised
  is_cut_off: Bool = false,
}

pub fn Phone.file(self, edition: Str) -> List<u8> { @files.get(edition) else [] }

pub fn Phone.has_heard(self, start: Str) -> Bool { @heard.any(line => line.starts_with(start)) }

// Returns a word of the latest line that begins with `start`.
pub fn Phone.word(self, start: Str, at: Int) -> Text {
  line = @heard.last_where(line => line.starts_with(start)) else panic("no such line")
  line.words().list()[at]
}

pub fn Phone.leave_by(self) -> Moment {
  time.parse(@word("BOARDING", 3)) else panic("that isn't a time")
}

// Whether the last word on an edition was a promise.
fn Phone.is_promised(self, edition: Str) -> Bool {
  line = @heard.last_where(line => line.words().get(1) == edition) else return false
  line.starts_with("PROMISED")
}

// Sends some text, and takes in whatever arrives first.
fn Phone.exchange(edit self, text: Str) {
  if @socket is some(socket) {
    expect Net.write(socket, text) is :sent
    outcome = tasks.limit_waits(100ms, () => Net.read(socket, edit @input, 64 << 10))
    @is_cut_off = outcome is :closed | :malformed
  } else {
    reply = write_bytes_until(@connection, text, 100ms, reply => not reply.bytes().is_empty())
    @input.extend(reply.bytes())
    @is_cut_off = reply.is_closed()
  }

  while @take_message() {}
}

// Returns false if there isn't a whole message yet.
fn Phone.take_message(edit self) -> Bool {
  line_end = @input.find('\n') else return false
  line = @input[..line_end].utf8_lossy()
  var end = line_end + 1
  if line.words().list() is ["PIECE", edition, offset, size, checksum] {
    end += size.to_int() else panic("that isn't a size")
    bytes = @input.slice(line_end + 1, end) else return false
    expect @is_promised(edition)
    expect crc.crc32(0, bytes).hex(8) == checksum
    expect offset.to_int() == @file(edition).size
    @files.get_or_insert(edition, []).extend(bytes)
    @unacknowledged.add(edition)
  } else {
    if line.words().list() is ["PROMISED", edition, ..]
        and @kept.swap_remove(edition) is some(bytes) {
      @files[edition] = bytes
    }

    @heard.push(line)
  }

  @input.remove_range(0, end)
  true
}

pub fn Phone.say(edit self, line: Str) { @exchange("{line}\n") }

// Sends a line, and reads nothing.
pub fn Phone.say_unheeding(self, line: Str) {
  expect Net.write(@socket else panic("a scene's connection always reads"), "{line}\n") is :sent
}

pub fn Phone.listen(edit self) { @exchange("") }

pub fn Phone.ask(edit self, line: Str) -> Text {
  before = @heard.size
  @say(line)
  while @heard.size == before { @exchange("") }
  @answer = @heard[before].words().list().first_items(2).join(" ")
  @answer
}

// Acknowledges nothing. Returns whether a line that begins with `start` came in time.
pub fn Phone.listen_until(edit self, start: Str, limit: Duration) -> Bool {
  deadline = Clock.monotonic() + limit
  while not @has_heard(start) and not @is_cut_off and Clock.monotonic() < deadline { @exchange("") }
  @has_heard(start)
}

fn Phone.acknowledge_and_listen(edit self) {
  editions = replace(edit @unacknowledged, Set())
  @exchange(editions.map(edition => "ACK {edition} {@file(edition).size}\n").join(""))
}

// Acknowledges each piece. Returns whether a line that begins with `start` came in time.
pub fn Phone.download_until(edit self, start: Str, limit: Duration) -> Bool {
  deadline = Clock.monotonic() + limit
  while not @has_heard(start) and Clock.monotonic() < deadline { @acknowledge_and_listen() }
  @has_heard(start)
}

// Returns once at least that many bytes have been acknowledged.
pub fn Phone.download_part(edit self, edition: Str, bytes: Size) {
  while @file(edition).size < bytes { @acknowledge_and_listen() }
  @acknowledge_and_listen()
}

// Asks for the rest of an edition, after the bytes that the phone has.
pub fn Phone.resume(edit self, edition: Str) -> Text {
  @ask("RESUME {edition} {@word("PROMISED {edition}", 3)} {@file(edition).size}")
}

// The same, after bytes that it has from an earlier visit.
pub fn Phone.resume_after(edit self, edition: Str, bytes: [u8]) -> Text {
  @kept[edition] = bytes
  @ask("RESUME {edition} {@word("PROMISED {edition}", 3)} {bytes.size}")
}

// Comes back on another connection, and leaves the old one as it is.
pub fn Phone.reconnect(edit self, greeting: Str) {
  @connection += " again"
  @input.clear()
  @unacknowledged = Set()
  expect @ask(greeting).starts_with("WELCOME")
}
