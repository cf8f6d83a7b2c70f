// Writes to a passenger's socket without waiting. `Connection.send` would read nothing while it
// waited for room, which can be as long as a pause.
import net
import server/listener

// A passenger who reads nothing for this long, while there's something to send, is disconnected.
pub const longest_pause = 60s

// Answers that pile up in a connection would all cross the link together when it woke.
const max_undelivered_answers = 8_000

pub type Writer {
  socket: net.ConnId,
  message: List<u8> = [],
  written: Size = 0,        // of that
  moved_at: MonotonicTime,  // when anything last was
  answers: Size = 0,        // what was undelivered of those, just after the latest
  since_answers: Size = 0,  // the bytes that have followed them
}

pub fn Writer.new(socket: net.ConnId) -> Writer { Writer { socket, moved_at: Clock.monotonic() } }

pub fn Writer.unwritten(self) -> [u8] { @message[@written..] }

pub fn Writer.is_full(self) -> Bool { @written < @message.size }

// The bytes that it has been given, and that the system has yet to get across the link.
pub fn Writer.queued(self) -> Size { Net.unacked_bytes(@socket) + @unwritten().size }

fn Writer.undelivered_answers(self) -> Size {
  if @answers == 0 { 0 } else { min(@answers, max(@queued() - @since_answers, 0)) }
}

pub fn Writer.has_room_for_answers(self) -> Bool {
  @answers < max_undelivered_answers or @undelivered_answers() < max_undelivered_answers
}

// The message begins with about that many bytes of answers.
pub fn Writer.begin(edit self, take message: List<u8>, answers: Size) {
  require not @is_full() and answers <= message.size

  if message.is_empty() { return }
  if answers > 0 {
    @answers = @undelivered_answers() + answers
    @since_answers = 0
  }

  @since_answers += message.size - answers
  @message = message
  @moved_at = Clock.monotonic()
  @write()
}

// Writes as much as there's room for.
pub fn Writer.write(edit self) {
  if not @is_full() { return }
  :sent(count) = Net.write_some(@socket, @unwritten()) else fail listener.EndReason.aborted
  @written += count
  if count > 0 { @moved_at = Clock.monotonic() }
  if @is_full() { return }
  @message = []
  @written = 0
}

// A little room wakes nobody, so whoever is waiting for some has to look again after this long. It
// fails once the pause is too long.
pub fn Writer.time_to_retry(self) -> Duration {
  pause = Clock.monotonic() - @moved_at
  if pause >= longest_pause { fail listener.EndReason.aborted }
  if @is_full() { 1s } else { min(max(pause, 1ms), 1s) }
}
