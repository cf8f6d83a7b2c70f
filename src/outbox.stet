// What a passenger has yet to be told, while their connection can't take it.
import ./notice { Notice }
import ./protocol { PassengerCommand }

// A passenger's requests are carried out ahead of their reading, until this much is waiting. The
// answers about media can be long, so those stop first.
const max_bytes_for_media = 32_000
const max_notices = 256

pub type Outbox { texts: List<Text> = [] }

pub fn Outbox.new() -> Outbox { Outbox {} }

pub fn Outbox.is_empty(self) -> Bool { @texts.is_empty() }

pub fn Outbox.add(edit self, notices: [Notice]) { @texts.extend(notices.map(protocol.notice_line)) }

pub fn Outbox.has_room_for(self, command: PassengerCommand?) -> Bool {
  @texts.size < max_notices
    and not (protocol.is_about_media(command)
      and @texts.sum(text => text.size) >= max_bytes_for_media)
}

pub fn Outbox.take_all(edit self) -> Text { replace(edit @texts, []).join("") }
