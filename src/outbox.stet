// What a passenger has yet to be told. The kiosk gives its notices in the order that it made them,
// and only this file changes that:
// - Answers stay in order and wait for airtime, and news goes ahead of them.
// - Nothing goes ahead of the welcome, and no news of a download goes ahead of its promise.
// - News of a flight that overtakes a rebooking's answer is repeated after it.
// - News of a flight goes ahead of the withdrawals that it caused.
import ./library { EditionId }
import ./notice { Notice }
import ./protocol { PassengerCommand }

// A passenger's requests are carried out ahead of their reading, until this much is waiting. The
// answers about media can be long, so those stop first.
const max_bytes_for_media = 32_000
const max_notices = 256

type Kind =
  | welcome
  | booking
  | promise(EditionId)
  | other_answer
  | flight_news
  | download_news(EditionId)

fn kind_of(notice: Notice) -> Kind {
  match notice {
    :answer(:welcome(_)) => :welcome
    :answer(:boarding(_)) => :booking
    :answer(:promised(edition)) => :promise(edition.id)
    :answer(_) => :other_answer
    :news(:boarding(_)) => :flight_news
    :news(:done(edition) | :withdrawn(edition, _)) => :download_news(edition)
  }
}

data Entry { kind: Kind, text: Text }

fn Entry.is_answer(self) -> Bool { @kind is not :flight_news | :download_news(_) }

// The size of as many of its first lines as fit in that many bytes.
fn Entry.lines_within(self, bytes: Size) -> Size {
  @text.bytes.first_items(bytes).find_last('\n').map(end => end + 1) else 0
}

pub type Outbox { entries: List<Entry> = [] }

pub fn Outbox.new() -> Outbox { Outbox {} }

pub fn Outbox.is_empty(self) -> Bool { @entries.is_empty() }

pub fn Outbox.add(edit self, notices: [Notice]) {
  // The kiosk withdraws what's out of reach before it gives a passenger their new time.
  var withdrawals = 0
  for notice in notices {
    at = @entries.size - if notice is :news(:boarding(_)) { withdrawals } else { 0 }
    @entries.insert(at, Entry { kind: kind_of(notice), text: protocol.notice_line(notice) })
    match notice {
      :news(:withdrawn(_, :moved)) => withdrawals += 1
      :news(:boarding(_)) => {}
      else => withdrawals = 0
    }
  }
}

pub fn Outbox.has_room_for(self, command: PassengerCommand?) -> Bool {
  @entries.size < max_notices
    and not (protocol.is_about_media(command)
      and @entries.sum(entry => entry.text.size) >= max_bytes_for_media)
}

pub fn Outbox.has_promise_of(self, edition: EditionId) -> Bool {
  @entries.any(entry => entry.kind is :promise(promised) and promised == edition)
}

// The size of the next lines of answers, up to `most`.
pub fn Outbox.next_portion(self, most: Size) -> Size {
  var bytes: Size = 0
  for entry in @entries {
    if not entry.is_answer() { continue }
    size = entry.lines_within(most - bytes)
    bytes += size
    if size < entry.text.size { break }
  }

  bytes
}

// Returns the answers that this much airtime pays for, and the news.
pub fn Outbox.take_out(edit self, airtime: Size) -> Text {
  // What has to wait is put back, so the outbox holds just what's waiting ahead of each entry.
  var text = "", left = airtime
  for entry in replace(edit @entries, []) {
    match entry.kind {
      :welcome | :booking | :promise(_) | :other_answer => {
        size = if @is_empty() { entry.lines_within(left) } else { 0 }
        text.add(entry.text[..size])
        left -= size
        if size < entry.text.size {
          @entries.push(Entry { kind: entry.kind, text: entry.text[size..] })
        }
      }
      :download_news(edition) => if @has_promise_of(edition) {
        @entries.push(entry)
      } else {
        text.add(entry.text)
      }
      :flight_news => {
        if not @has(:welcome) { text.add(entry.text) }

        // An older time that's waiting mustn't be the last word.
        if @has(:booking) { @entries.push(Entry { kind: :booking, text: entry.text }) }
      }
    }
  }

  text
}

fn Outbox.has(self, kind: Kind) -> Bool { @entries.any(entry => entry.kind == kind) }
