// These tests run the real main on a simulated network, disk and clock.
import io
import net
import server/scenarios {
  checkpoint, close, main_host, move_clock, power_loss, remove_file, send_sigterm, set_disk_fault,
  start, wait, write_bytes, write_file,
}

import ./phone { Phone }

with scenarios

const staff_token = "0123456789abcdef0123"

// Each file's bytes depend on its size and on their place in it, and include line endings.
fn contents(size: Int) -> List<u8> { List.filled_by(size, at => u8((at + size / 100) % 251)) }

const film_hd = contents(20_000)
const film_sd = contents(8_000)
const film_audio = contents(2_000)
const guide = contents(3_000)

// The link usually carries 1,000 bytes a second, so the film's editions take 20, 8 and 2 seconds.
fn with_server(scene: fn(), link_speed: Int = 1) {
  scenarios.run(
    main,
    settings: [
      "--listen",
      "127.0.0.1:8090",
      "--media",
      "media",
      "--link-speed",
      "{link_speed}",
      "STAFF_TOKENS=desk:{staff_token}",
    ],
    files: [
      ("media/film/hd", film_hd),
      ("media/film/sd", film_sd),
      ("media/film/audio", film_audio),
      ("media/film/.partial", guide),
      ("media/film/empty", []),
      ("media/guide/pdf", guide),
      ("media/readme", guide),
    ],
    scene,
  )
}

// Sends a line on the named connection, which stays open, and returns what comes back.
fn send(connection: Str, line: Str) -> Text {
  write_bytes(connection, "{line}\n", 5s).bytes().utf8_lossy().trim_end()
}

fn sign_in_staff(connection: Str) { expect send(connection, "STAFF {staff_token}") == "OK" }

// Has a flight board this long from now, at a gate that's a minute's walk away.
fn set_flight(flight: Str, boards_in: Duration, gate: Str = "A1") {
  boarding = Moment.from_ms(checkpoint().at) + boards_in
  expect send("desk", "FLIGHT {flight} {gate} {boarding}") == "OK"
}

fn with_airport(scene: fn(), link_speed: Int = 1) {
  with_server(link_speed: link_speed, () => {
    sign_in_staff("desk")
    expect send("desk", "GATE A1 60") == "OK"
    scene()
  })
}

// The link carries a MB a second, and the scene writes the film's editions itself.
fn with_no_film(scene: fn()) {
  with_airport(link_speed: 1_000, () => {
    for name in ["hd", "sd", "audio", ".partial", "empty"] { remove_file("media/film/{name}") }
    scene()
  })
}

// Connects a passenger who has this long before they have to leave, on a flight of the same name.
fn arrive(passenger: Str, time_left: Duration) -> Phone {
  set_flight(passenger, time_left + 1m)
  var phone = Phone { connection: passenger }
  phone.say("HELLO {passenger}")
  expect phone.listen_until("BOARDING A1", 1s)
  phone
}

fn dial() -> net.Conn {
  net.connect("127.0.0.1", 8090) catch e { panic("can't connect: {e}") }
}

// ## Staff

test "staff set the walk to a gate" {
  with_server(() => {
    sign_in_staff("desk")
    for line in ["GATE A1", "GATE A1 -1", "GATE A1 86401", "GATE A/1 60", "", "OPEN A1"] {
      expect send("desk", line) == "ERR bad"
    }

    expect send("desk", "GATE A1 60") == "OK"
    set_disk_fault(:full)
    expect send("desk", "GATE A1 90") == "ERR down"
  })
}

test "the time to leave follows the flight's gate and the walk to it, and survives a power failure" {
  with_server(() => {
    sign_in_staff("desk")
    expect send("desk", "FLIGHT KL1 A1 2027-03-01T10:00:00Z") == "ERR missing"
    expect send("desk", "SHOW KL1") == "ERR missing"
    expect send("desk", "GATE A1 60") == "OK"
    expect send("desk", "FLIGHT KL1 A1 10:00") == "ERR bad"
    expect send("desk", "FLIGHT KL1 A1 2027-03-01T11:00:00+01:00") == "OK"
    expect send("desk", "SHOW KL1")
      == "BOARDING A1 2027-03-01T10:00:00.000Z 2027-03-01T09:59:00.000Z"
    expect send("desk", "GATE A1 600") == "OK"

    power_loss()
    start([])
    sign_in_staff("again")
    expect send("again", "SHOW KL1")
      == "BOARDING A1 2027-03-01T10:00:00.000Z 2027-03-01T09:50:00.000Z"
  })
}

test "a flight is forgotten at the first FLIGHT a day after it boards, however quiet the night" {
  with_airport(() => {
    set_flight("KL1", 1h)
    wait(26h)
    expect send("desk", "SHOW KL1").starts_with("BOARDING")
    set_flight("KL2", 1h)
    expect send("desk", "SHOW KL1") == "ERR missing"
  })
}

test "without a token, the connection is closed and the next line isn't run" {
  with_server(() => {
    for (greeting, expected) in [("STAFF guess", "ERR denied\n"), ("GATE A1 60", "ERR bad\n")] {
      reply = write_bytes(greeting, "{greeting}\nGATE A1 60\n", 1s)
      expect reply.bytes() == expected
      expect reply.is_closed()
    }
  })
}

test "a shutdown doesn't wait for an idle client" {
  with_server(() => {
    sign_in_staff("desk")
    since = checkpoint()
    send_sigterm()
    expect since.exit_codes() == [0]
    expect checkpoint().at - since.at < 1000
    expect write_bytes("desk", "", 1s).bytes() == "BYE shutdown\n"
  })
}

// ## Passengers

test "a passenger names a flight, and can list the titles and their editions" {
  with_airport(() => {
    expect send("lost", "HELLO KL1") == "ERR missing"
    set_flight("KL1", 1h)
    expect send("ann", "HELLO KL1").contains(send("desk", "SHOW KL1"))
    expect send("ann", "TITLES") == "TITLE film\nTITLE guide\nEND"
    expect send("ann", "EDITIONS film")
      == "EDITION film/hd 20000\nEDITION film/sd 8000\nEDITION film/audio 2000\nEND"
    for title in ["opera", "readme"] { expect send("ann", "EDITIONS {title}") == "END" }
    for line in ["EDITIONS ..", "EDITIONS ../data", "GATE A1 0"] {
      expect send("ann", line) == "ERR bad"
    }
  })
}

test "the walk comes out of the time, and a smaller edition is offered if the largest won't fit" {
  with_airport(() => {
    var ann = arrive("ann", 10s)
    expect send("ann", "WANT film") == "OFFER film/sd 8000"
    expect send("ann", "WANT opera film/4k") == "REFUSED opera missing\nREFUSED film missing"
    for line in ["WANT", "WANT film/", "WANT film/../x", "WANT{" film".repeat(21)}"] {
      expect send("ann", line) == "ERR bad"
    }

    expect ann.ask("WANT film/sd") == "PROMISED film/sd"
  })
}

test "a list may have 20 wishes, and a line 4,096 bytes" {
  with_airport(() => {
    _ = arrive("ann", 1h)
    expect send("ann", "WANT{" opera".repeat(20)}").count("REFUSED opera missing") == 20
    expect send("ann", "WANT opera".pad_end(4_096)) == "REFUSED opera missing"

    reply = write_bytes("ann", "WANT opera".pad_end(4_097) + "\n", 1s)
    expect reply.bytes() == "ERR bad\n" and reply.is_closed()
  })
}

test "lines that are sent together are answered in order, even if the last is too long" {
  with_airport(() => {
    _ = arrive("ann", 10s)
    lines = "WANT film\nTITLES\nOPEN\nEDITIONS guide\nWANT opera\n"
    answers = """
      OFFER film/sd 8000
      TITLE film
      TITLE guide
      END
      ERR bad
      EDITION guide/pdf 3000
      END
      REFUSED opera missing
      """
    expect send("ann", lines.trim_end()) == answers
    expect send("ann", lines + "x".repeat(5_000)) == answers + "\nERR bad"
  })
}

test "a line may have extra spaces and a carriage return, but upper and lower case differ" {
  with_no_film(() => {
    write_file("media/film/hd", contents(1_000_000))
    _ = arrive("ann", 1h)
    expect send("desk", "GATE  B  90\r") == "OK"
    expect send("ann", "EDITIONS  film\r") == "EDITION film/hd 1000000\nEND"
    expect send("ann", "titles") == "ERR bad"
    expect send("ann", "WANT FILM") == "REFUSED FILM missing"
  })
}

test "a passenger may wait in silence, and the time that they've waited no longer counts" {
  with_airport(() => {
    var ann = arrive("ann", 3h + 10s)
    wait(3h)
    expect ann.ask("WANT film") == "OFFER film/sd"
  })
}

test "of passengers who ask at once for the last of the room, one gets it" {
  with_airport(() => {
    var phones = ["ann", "bo", "cy"].map(name => arrive(name, 25s))
    simulate(only: [], () => tasks.each(edit phones, (_, phone) => { _ = phone.ask("WANT film") }))
    expect phones.map(phone => phone.answer).sorted()
      == ["OFFER film/audio", "OFFER film/audio", "PROMISED film/hd"]
  })
}

test "a passenger who disconnects frees the link" {
  with_airport(() => {
    var ann = arrive("ann", 25s), bo = arrive("bo", 25s)
    expect ann.ask("WANT film") == "PROMISED film/hd"
    close("ann")
    expect bo.ask("WANT film") == "PROMISED film/hd"
  })
}

test "a phone states its speed, and anything else after SPEED changes nothing" {
  with_airport(link_speed: 10_000, () => {
    _ = arrive("ann", 10s)
    expect send("ann", "SPEED 2500") == "SPEED 2500"
    for speed in [50_000, 1_250_000] { expect send("ann", "SPEED {speed}") == "SPEED 10000" }
    expect send("ann", "SPEED 1") == "SPEED 1"
    for rest in [" 0", " 1250001", " 2.5", "", " -5", " +5", " 5 5", " {"9".repeat(30)}"] {
      expect send("ann", "SPEED{rest}") == "ERR bad"
    }

    expect send("ann", "WANT film") == "OFFER film/sd 8000"
  })
}

// ## Downloads

test "a wish list arrives whole, at the link's speed" {
  with_airport(() => {
    var ann = arrive("ann", 12s)
    start_ms = checkpoint().at
    expect ann.ask("WANT guide film/sd") == "PROMISED guide/pdf"
    expect ann.download_until("DONE film/sd", 12s)
    expect ann.has_heard("DONE guide/pdf")
    expect ann.file("guide/pdf") == guide and ann.file("film/sd") == film_sd
    promises_ms = ann.heard[2..4].sum(line => line.size + 1)  // They share the link.
    expect 10_700 <= checkpoint().at - start_ms - promises_ms <= 11_000
  })
}

test "an urgent request takes only the time that an earlier promise can spare" {
  with_airport(() => {
    var phones = [arrive("ann", 12s), arrive("bo", 10s)]
    expect phones[0].ask("WANT film/sd") == "PROMISED film/sd"
    expect phones[1].ask("WANT film/sd") == "OFFER film/audio"
    expect phones[1].ask("WANT film/audio") == "PROMISED film/audio"

    tasks.each(edit phones, (_, phone) => {
      expect phone.download_until("DONE", 12s)
      expect Moment.from_ms(checkpoint().at) <= phone.leave_by()
    })

    expect phones[0].file("film/sd") == film_sd and phones[1].file("film/audio") == film_audio
  })
}

test "a passenger who stops acknowledging is told, and the next one finishes in time" {
  with_airport(() => {
    var stalled = arrive("ann", 9s), bo = arrive("bo", 12s)
    expect stalled.ask("WANT film/sd") == "PROMISED film/sd"
    expect bo.ask("WANT guide") == "PROMISED guide/pdf"
    expect bo.download_until("DONE guide/pdf", 11s)
    expect stalled.listen_until("WITHDRAWN film/sd behind", 1s)
  })
}

test "a passenger who reads nothing for a minute, while there's something to send, is disconnected" {
  with_airport(link_speed: 100, () => {
    var ann = arrive("ann", 1h)

    // The answers are more than her connection holds.
    ann.say("EDITIONS film\n".repeat(3_000) + "WANT opera")
    pause = each(55s, 70s)
    wait(pause)
    expect ann.listen_until("REFUSED opera", 1m) == (pause < 1m)
    expect ann.is_cut_off == (pause > 1m)
  })
}

// A second of this link is several times what a connection holds.
fn with_full_connection(scene: fn(edit Phone)) {
  with_airport(link_speed: 300, () => {
    write_file("media/film/long", contents(600_000))
    var ann = arrive("ann", 1h)
    expect ann.ask("WANT film/long") == "PROMISED film/long"
    wait(1s)
    scene(edit ann)
  })
}

test "a pause in the middle of a piece ends the connection only if it lasts a minute" {
  with_full_connection(ann => {
    pause = each(58s, 62s)
    wait(pause)
    _ = ann.listen_until("BYE", 1s)
    expect ann.is_cut_off == (pause > 1m)
    if not ann.is_cut_off { expect ann.download_until("DONE film/long", 10s) }
  })
}

test "lines that come in the middle of a piece are answered after it, in order" {
  with_full_connection(ann => {
    ann.say("ACK film/long 1\nACK film/long 600000\nWANT opera\nACK film/long 2\nNONSENSE")
    expect ann.download_until("DONE film/long", 10s)
    expect ann.heard[3..] == ["ERR unsent", "REFUSED opera missing", "ERR bad", "DONE film/long"]
    expect ann.file("film/long") == contents(600_000)
  })
}

test "a download is withdrawn if its file is changed or removed" {
  with_airport(() => {
    var ann = arrive("ann", 1h)
    expect ann.ask("WANT film/sd guide") == "PROMISED film/sd"
    write_file("media/film/sd", film_hd)
    remove_file("media/guide/pdf")
    expect ann.download_until("WITHDRAWN film/sd changed", 1s)
    expect film_sd.starts_with(ann.file("film/sd"))
    expect ann.download_until("WITHDRAWN guide/pdf unreadable", 1s)
  })
}

test "a file that's copied in under a name with a leading dot is only offered once it's renamed" {
  with_no_film(() => {
    film = contents(2_000_000)
    write_file("media/film/.hd", film[..1_000_000])
    var ann = arrive("ann", 1h)
    expect send("ann", "WANT film") == "REFUSED film missing"

    write_file("media/film/.hd", film)
    main_host().run_function(() => io.rename("media/film/.hd", "media/film/hd"))
    expect ann.ask("WANT film") == "PROMISED film/hd" and ann.word("PROMISED", 2) == "2000000"
    expect ann.download_until("DONE film/hd", 3s)
    expect ann.file("film/hd") == film
  })
}

test "nothing is sent from a new file of the same size" {
  with_airport(() => {
    var ann = arrive("ann", 1h)
    expect ann.ask("WANT film/sd") == "PROMISED film/sd"
    wait(1s)
    write_file("media/film/sd", film_sd.reversed())
    expect ann.download_until("WITHDRAWN film/sd changed", 1s)
    expect film_sd.starts_with(ann.file("film/sd"))
  })
}

test "a download carries on when the clock is set back" {
  with_airport(() => {
    var ann = arrive("ann", 1h)
    expect ann.ask("WANT guide") == "PROMISED guide/pdf"
    move_clock(-1h)
    expect ann.download_until("DONE guide/pdf", 4s)
  })
}

// ## Resuming

test "a download resumes when the whole file would no longer fit, even after a restart" {
  with_airport(() => {
    var ann = arrive("ann", 25s)
    expect ann.ask("WANT film") == "PROMISED film/hd"
    expect not ann.download_until("DONE", 15s)
    if each(false, true) {
      power_loss()
      start([])
    } else {
      close("ann")
    }

    ann.reconnect("HELLO ann")
    expect ann.ask("WANT film/hd") == "OFFER film/sd"
    expect ann.resume("film/hd") == "PROMISED film/hd"
    expect ann.download_until("DONE film/hd", 6s)
    expect ann.file("film/hd") == film_hd
  })
}

test "a resumed download that has every byte is done, even with no time left" {
  with_airport(() => {
    var ann = arrive("ann", 4s)
    expect ann.ask("WANT guide") == "PROMISED guide/pdf"
    expect ann.download_until("DONE guide/pdf", 4s)
    wait(1m)
    ann.reconnect("HELLO ann")
    expect ann.resume("guide/pdf") == "DONE guide/pdf"
  })
}

test "a canceled download frees the link, and resumes only if its file is the same" {
  with_airport(() => {
    var ann = arrive("ann", 25s), bo = arrive("bo", 25s)
    expect ann.ask("WANT film") == "PROMISED film/hd"
    expect ann.ask("ACK film/hd 19000") == "ERR unsent"
    expect ann.ask("CANCEL film/hd") == "WITHDRAWN film/hd"
    expect bo.ask("WANT film") == "PROMISED film/hd"
    expect ann.resume("film/hd") == "OFFER film/audio"

    expect ann.ask("RESUME film/hd {ann.word("PROMISED", 3)} 20001") == "ERR bad"
    write_file("media/film/hd", film_hd.reversed())
    expect ann.resume("film/hd") == "ERR changed"
    remove_file("media/film/hd")
    expect ann.resume("film/hd") == "ERR missing"
  })
}

// Only its last MB is worth comparing.
fn long_film() -> List<u8> { List.filled(19_000_000, u8(0)) + contents(1_000_000) }

test "a download that's under way can be resumed from further on" {
  with_no_film(() => {
    film = long_film()
    write_file("media/film/hd", film)
    var ann = arrive("ann", 1h)
    expect ann.ask("WANT film") == "PROMISED film/hd"
    ann.download_part("film/hd", 1_000_000)
    expect ann.resume_after("film/hd", film[..19_000_000]) == "PROMISED film/hd"
    expect ann.download_until("DONE film/hd", 2s)
    expect ann.heard[3..] == [ann.heard[2], "DONE film/hd"] and ann.file("film/hd") == film
  })
}

test "a download that's resumed from its end is done at once, and frees the link" {
  with_no_film(() => {
    film = long_film()
    write_file("media/film/hd", film)
    var ann = arrive("ann", 25s), bo = arrive("bo", 25s)
    expect ann.ask("WANT film") == "PROMISED film/hd"
    expect bo.ask("WANT film") == "REFUSED film" and bo.word("REFUSED", 2) == "time"
    expect ann.resume_after("film/hd", film) == "DONE film/hd"
    expect bo.ask("WANT film") == "PROMISED film/hd"
    _ = ann.download_until("BYE", 30s)
    expect ann.heard[3..] == ["DONE film/hd"]
  })
}

// The film's editions take 3 s and 1 s. Once the scene is over, the larger has to arrive whole, and
// its DONE has to be the next line.
fn expect_film_carries_on(scene: fn(edit Phone)) {
  with_no_film(() => {
    film = contents(3_000_000)
    write_file("media/film/hd", film)
    write_file("media/film/sd", contents(1_000_000))
    var ann = arrive("ann", 1h)
    scene(edit ann)

    before = ann.heard.size
    expect ann.download_until("DONE film/hd", 4s)
    expect ann.heard[before..] == ["DONE film/hd"] and ann.file("film/hd") == film
  })
}

test "a RESUME that's refused or rejected leaves a download as it is" {
  expect_film_carries_on(ann => {
    expect ann.ask("WANT film/sd") == "PROMISED film/sd"
    expect ann.download_until("DONE film/sd", 2s)
    expect ann.ask("WANT film/hd") == "PROMISED film/hd"
    expect ann.ask("RESUME film/sd {ann.word("PROMISED film/sd", 3)} 1000") == "REFUSED film"
    expect ann.word("REFUSED", 2) == "duplicate"
    expect ann.ask("RESUME film/hd stale 0") == "ERR changed"
    expect ann.ask("RESUME film/hd {ann.word("PROMISED film/hd", 3)} 3000001") == "ERR bad"
  })
}

test "an old ACK, or a CANCEL of something that isn't under way, gets no reply and changes nothing" {
  expect_film_carries_on(ann => {
    expect ann.ask("WANT film") == "PROMISED film/hd"
    ann.download_part("film/hd", 1_000_000)
    ann.say("ACK film/hd 1\nCANCEL film/sd\nCANCEL opera/hd")
    expect ann.heard.size == 3
  })
}

test "a pass only works once, and not with a flight that's missing" {
  with_no_film(() => {
    write_file("media/film/hd", contents(3_000_000))
    var first = arrive("KL1", 1h), second = Phone { connection: "second" }
    first_pass = first.word("WELCOME", 1)
    second.say("HELLO KL1 {first_pass}")
    expect first.listen_until("BYE replaced", 1s) and second.listen_until("BOARDING", 1s)
    expect second.ask("WANT film") == "PROMISED film/hd"
    second_pass = second.word("WELCOME", 1)

    var third = Phone { connection: "third" }
    expect third.ask("HELLO KL1 {first_pass}").starts_with("WELCOME")
    expect not [first_pass, second_pass].has(third.word("WELCOME", 1))
    expect send("fourth", "HELLO ZZ9 {second_pass}") == "ERR missing"
    expect second.download_until("DONE film/hd", 4s)
    expect second.heard[3..] == ["DONE film/hd"] and not second.is_cut_off
  })
}

test "a pass replaces the old connection, so that its promise doesn't block the resumed one" {
  with_airport(() => {
    var ann = arrive("ann", 25s)
    expect ann.ask("WANT film") == "PROMISED film/hd"
    expect not ann.download_until("DONE", 5s)

    var stranger = Phone { connection: "stranger" }
    stranger.say("HELLO ann 00000000000000000000000000000000")
    expect stranger.ask("WANT film") == "OFFER film/audio"

    var back = copy ann
    back.reconnect("HELLO ann {ann.word("WELCOME", 1)}")
    expect back.resume("film/hd") == "PROMISED film/hd"
    expect ann.listen_until("BYE replaced", 1s)
    expect back.download_until("DONE film/hd", 16s)
    expect back.file("film/hd") == film_hd
  })
}

test "passengers on one flight each get a pass of their own, and hear nothing of the others'" {
  with_airport(() => {
    var ann = arrive("ann", 1h), bo = Phone { connection: "bo" }
    expect bo.ask("HELLO ann").starts_with("WELCOME")
    pass = ann.word("WELCOME", 1)
    expect pass.size == 32

    expect ann.ask("WANT film") == "PROMISED film/hd"
    expect bo.ask("WANT film") == "PROMISED film/hd"
    set_flight("ann", 1m + 25s)
    expect bo.listen_until("WITHDRAWN film/hd moved", 1ms)
    expect not bo.heard.any(line => line.contains(pass))
  })
}

// ## A lost media folder

type Loss = renamed | replaced_by_a_file | denied

fn without_media(loss: Loss, scene: fn()) {
  if loss is :denied {
    main_host().edit_disk(disk => disk.denied.push("media"))
    scene()
    return main_host().edit_disk(disk => disk.denied.clear())
  }

  main_host().run_function(() => io.rename("media", "elsewhere"))
  if loss is :replaced_by_a_file { write_file("media", guide) }
  scene()
  if loss is :replaced_by_a_file { remove_file("media") }
  main_host().run_function(() => io.rename("elsewhere", "media"))
}

test "however the media folder is lost, a request about it gets one ERR down and changes nothing" {
  with_airport(() => {
    var ann = arrive("ann", 1h)
    expect ann.ask("WANT film/sd") == "PROMISED film/sd"
    wait(3s)  // Nothing more is read from the file until she acknowledges some of it.
    _ = ann.listen_until("DONE", 1s)

    without_media(each(Loss.all), () => {
      expect send("ann", "TITLES") == "ERR down"
      for title in ["film", "guide", "opera", "readme"] {
        for line in [
          "EDITIONS {title}",
          "WANT {title}",
          "WANT guide {title}/sd opera",
          "RESUME {title}/sd {ann.word("PROMISED", 3)} 0",
        ] {
          expect send("ann", line) == "ERR down"
        }
      }
    })

    expect ann.download_until("DONE film/sd", 8s)
    expect ann.ask("WANT guide") == "PROMISED guide/pdf"
  })
}

// ## Gate changes

test "when a flight moves earlier, one promise is withdrawn and its passenger is told at once" {
  with_airport(() => {
    var ann = arrive("ann", 1h), bo = arrive("bo", 1h)
    expect ann.ask("WANT film guide") == "PROMISED film/hd"
    expect bo.ask("WANT film/sd") == "PROMISED film/sd"

    set_flight("ann", 1m + 10s)
    expect ann.listen_until("WITHDRAWN film/hd moved", 1ms)
    expect ann.has_heard(send("desk", "SHOW ann"))
    expect ann.download_until("DONE guide/pdf", 10s)
    expect bo.download_until("DONE film/sd", 10s)
    expect not bo.has_heard("WITHDRAWN")

    // The flight is delayed after all, and the film goes on from where it stopped.
    set_flight("ann", 1h)
    expect ann.listen_until(send("desk", "SHOW ann"), 1ms)
    expect ann.resume("film/hd") == "PROMISED film/hd"
    expect ann.download_until("DONE film/hd", 20s)
    expect ann.file("film/hd") == film_hd
  })
}

test "a longer walk withdraws a promise, whether the gate or the way to it changed" {
  with_airport(() => {
    var ann = arrive("ann", 10m)
    expect ann.ask("WANT film") == "PROMISED film/hd"
    gate = each("A1", "Z9")
    expect send("desk", "GATE {gate} 650") == "OK"
    if gate == "Z9" {
      expect send("desk", "FLIGHT ann Z9 {ann.word("BOARDING", 2)}") == "OK"
    }

    expect ann.listen_until("WITHDRAWN film/hd moved", 1ms)
    expect ann.word("BOARDING", 1) == gate
    expect ann.ask("WANT film") == "OFFER film/sd"
  })
}

test "a delay or a shorter walk lets an earlier promise wait for someone else's request" {
  with_airport(() => {
    var ann = arrive("ann", 21s)
    expect send("desk", "GATE B2 60") == "OK"
    set_flight("bo", 1m + 22s, gate: "B2")
    var bo = Phone { connection: "bo" }
    bo.say("HELLO bo")
    expect bo.listen_until("BOARDING B2", 1s)
    expect ann.ask("WANT film") == "PROMISED film/hd"
    expect bo.ask("WANT film") == "REFUSED film"

    if each(false, true) { set_flight("ann", 1h) } else { expect send("desk", "GATE A1 0") == "OK" }
    expect bo.ask("WANT film") == "PROMISED film/hd"
  })
}

type Respite = later_boarding | shorter_walk | nearer_gate

test "two more seconds for a slow phone are announced at once, and cost nobody a download" {
  with_airport(link_speed: 10, () => {
    write_file("media/guide/long", contents(15_000))
    write_file("media/film/long", contents(180_000))
    for line in ["GATE B2 60", "GATE C3 58"] { expect send("desk", line) == "OK" }
    var phones = [arrive("ann", 20s), arrive("bo", 21s)]
    boarding = phones[0].word("BOARDING", 2)
    expect send("desk", "FLIGHT ann B2 {boarding}") == "OK"
    expect phones[0].listen_until("BOARDING B2", 1ms)
    expect phones[0].ask("SPEED 1") == "SPEED 1"
    expect phones[0].ask("WANT guide") == "PROMISED guide/long"
    expect phones[1].ask("WANT film") == "PROMISED film/long"
    start_ms = checkpoint().at
    tasks.each(edit phones, (_, phone) => { _ = phone.download_until("DONE", 500ms) })

    leave_by = phones[0].leave_by() + 2s
    change = match each(Respite.all) {
      :later_boarding => "FLIGHT ann B2 {leave_by + 1m}"
      :shorter_walk => "GATE B2 58"
      :nearer_gate => "FLIGHT ann C3 {boarding}"
    }

    expect send("desk", change) == "OK"
    expect phones[0].listen_until(send("desk", "SHOW ann"), 1ms)
    expect phones[0].leave_by() == leave_by
    tasks.each(edit phones, (who, phone) => {
      expect phone.download_until("DONE", 21s)
      took = checkpoint().at - start_ms
      expect if who == 0 { 14_000 <= took <= 16_000 } else { took <= 21_000 }
    })
  })
}

test "a request that races with a gate change never keeps a promise that can't be met" {
  with_airport(() => {
    var phones = [arrive("ann", 1h)]
    simulate(only: [], () => {
      _ = tasks.all(
        () => tasks.each(edit phones, (_, phone) => { _ = phone.ask("WANT film") }),
        () => set_flight("ann", 1m + 10s),
      )
    })

    edit ann = phones[0]
    expect ann.has_heard("OFFER film/sd") or ann.listen_until("WITHDRAWN film/hd moved", 1ms)
  })
}

test "whatever fails, a confirmed change is kept, and passengers hear of any that is saved" {
  with_airport(() => {
    var ann = arrive("ann", 1h)
    before = send("desk", "SHOW ann")
    reply = simulate(() => send("desk", "GATE A1 600"))

    sign_in_staff("again")
    after = send("again", "SHOW ann")
    expect reply != "OK" or after != before
    expect ann.listen_until(after, 1s) or ann.is_cut_off
  })
}

test "a stalled disk delays a gate change, but no download" {
  with_airport(() => {
    var ann = arrive("ann", 1h)
    set_disk_fault(:slow(5m))
    expect send("desk", "GATE A1 600") == ""
    close("desk")
    expect ann.ask("WANT guide") == "PROMISED guide/pdf"
    expect ann.download_until("DONE guide/pdf", 3s)

    set_disk_fault(:ok)
    wait(6m)
    expect ann.listen_until("BOARDING A1 {ann.word("BOARDING", 2)} {ann.leave_by() - 9m}", 1s)
  })
}

test "a request that waits for the disk holds up no pieces and no news, even of those behind it" {
  with_airport(() => {
    var ann = arrive("ann", 1h), bo = arrive("bo", 1h)
    expect ann.ask("WANT film/sd") == "PROMISED film/sd"
    set_disk_fault(:stalled("media/guide"))
    bo.say(each("EDITIONS guide", "WANT guide", "RESUME guide/pdf stale 1"))
    ann.say("WANT opera")

    set_flight("ann", 2h)
    expect ann.listen_until(send("desk", "SHOW ann"), 1ms)
    expect ann.download_until("DONE film/sd", 8s)
    expect not ann.has_heard("REFUSED")

    set_disk_fault(:ok)
    expect ann.listen_until("REFUSED opera missing", 1s)
  })
}

// If Bo's request were still in line, it would hang on the film's disk, with Cy's behind it.
test "a passenger who has gone leaves no request in line to delay the next" {
  with_airport(() => {
    var ann = arrive("ann", 1h), bo = arrive("bo", 1h), cy = arrive("cy", 1h)
    set_disk_fault(:stalled("media/guide"))
    ann.say("EDITIONS guide")
    bo.say("EDITIONS film")
    cy.say("WANT opera")

    var back = copy bo
    back.reconnect("HELLO bo {bo.word("WELCOME", 1)}")
    expect bo.listen_until("BYE replaced", 1s)
    expect not cy.has_heard("REFUSED")

    set_disk_fault(:stalled("media/film"), optional: true)
    expect ann.listen_until("END", 1s)
    expect cy.listen_until("REFUSED opera missing", 1s)
  })
}

test "a shutdown doesn't wait long for a request whose disk has hung" {
  with_airport(() => {
    var ann = arrive("ann", 1h), bo = arrive("bo", 1h)
    expect ann.ask("WANT film") == "PROMISED film/hd"
    set_disk_fault(:stalled("media/guide"))
    bo.say("WANT guide")
    since = checkpoint()
    send_sigterm()
    expect since.exit_codes() == [0]
    expect checkpoint().at - since.at < 5_000
  })
}

test "a shutdown doesn't wait for a download" {
  with_airport(() => {
    var ann = arrive("ann", 1h)
    expect ann.ask("WANT film") == "PROMISED film/hd"
    since = checkpoint()
    send_sigterm()
    expect since.exit_codes() == [0]
    expect checkpoint().at - since.at < 1000
    expect ann.listen_until("BYE shutdown", 1s)
  })
}

// ## Rebooking

// The link carries 10 kB a second, so the sizes are a thousandth of a real kiosk's. Ann is on that
// flight, and has to leave for KL1 in 20 s, for KL2 in 60 s and for KL3 in 15 s.
fn with_connections(flight: Str, scene: fn(edit Phone)) {
  with_airport(link_speed: 10, () => {
    for (path, kilobytes) in [
      ("movie/hd", 300),
      ("movie/sd", 50),
      ("city/a", 40),
      ("atlas/a", 100),
    ] {
      write_file("media/{path}", contents(kilobytes * 1_000))
    }

    for (name, time_left) in [("KL1", 20s), ("KL2", 60s), ("KL3", 15s)] {
      expect send("desk", "GATE to-{name} 60") == "OK"
      set_flight(name, time_left + 1m, gate: "to-{name}")
    }

    var ann = Phone { connection: "ann" }
    ann.say("HELLO {flight}")
    expect ann.listen_until("BOARDING", 1s)
    scene(edit ann)
  })
}

fn expect_rebooked(edit phone: Phone, flight: Str, withdrawn: [Text] = []) {
  before = phone.heard.size
  _ = phone.ask("REBOOK {flight}")
  expect phone.heard[before..] == [send("desk", "SHOW {flight}")] + withdrawn
}

// A Phone checks that each piece begins where the last one ended.
test "a download carries on through a rebooking to a later flight" {
  with_connections("KL1", ann => {
    expect ann.ask("WANT movie/sd") == "PROMISED movie/sd"
    expect not ann.download_until("DONE", 1s)
    expect_rebooked(edit ann, "KL2")
    expect ann.download_until("DONE movie/sd", 5s)
    expect ann.heard.size == 5 and ann.file("movie/sd") == contents(50_000)
  })
}

test "wishes go by the new flight after a rebooking" {
  with_connections("KL1", ann => {
    expect ann.ask("WANT movie") == "OFFER movie/sd"
    expect_rebooked(edit ann, "KL2")
    expect ann.ask("WANT movie") == "PROMISED movie/hd"
  })
}

test "a rebooking to an earlier flight withdraws nothing if there's still time" {
  with_connections("KL2", ann => {
    expect ann.ask("WANT movie/sd city") == "PROMISED movie/sd"
    expect not ann.download_until("DONE", 1s)
    expect_rebooked(edit ann, "KL1")
    expect ann.download_until("DONE city/a", 9s)
    expect ann.heard[5..] == ["DONE movie/sd", "DONE city/a"]
  })
}

test "a rebooking withdraws what there's no time for, and a smaller edition is then offered" {
  with_connections("KL2", ann => {
    expect ann.ask("WANT movie city") == "PROMISED movie/hd"
    expect not ann.download_until("DONE", 1s)
    expect_rebooked(edit ann, "KL3", ["WITHDRAWN movie/hd moved"])
    expect ann.ask("WANT movie") == "OFFER movie/sd"
    expect ann.download_until("DONE city/a", 14s)
    expect Moment.from_ms(checkpoint().at) <= ann.leave_by()
  })
}

test "a passenger who has rebooked hears of the new flight, and not of the old one" {
  with_connections("KL1", ann => {
    expect ann.ask("WANT movie/sd") == "PROMISED movie/sd"
    expect_rebooked(edit ann, "KL2")
    set_flight("KL1", -1m, gate: "to-KL1")
    set_flight("KL2", 3m, gate: "to-KL2")
    expect ann.download_until("DONE movie/sd", 7s)
    expect ann.heard[4..] == [send("desk", "SHOW KL2"), "DONE movie/sd"]
  })
}

test "rebooking to an unknown flight or the present one, or with a bad line, changes nothing" {
  with_connections("KL1", ann => {
    expect ann.ask("WANT movie/sd") == "PROMISED movie/sd"
    expect ann.ask("REBOOK ZZ9") == "ERR missing"
    for line in ["REBOOK", "REBOOK KL2 KL3", "REBOOK KL/2"] { expect ann.ask(line) == "ERR bad" }
    expect_rebooked(edit ann, "KL1")
    expect ann.heard.last() == ann.heard[1]
    expect ann.download_until("DONE movie/sd", 6s)
    expect send("desk", "REBOOK KL2") == "ERR bad"
  })
}

test "a stated speed and a pass outlast a rebooking" {
  with_connections("KL1", ann => {
    expect ann.ask("SPEED 1") == "SPEED 1"
    expect send("ann", "WANT city") == "REFUSED city time"
    expect_rebooked(edit ann, "KL2")
    expect send("ann", "WANT atlas") == "REFUSED atlas time"
    expect ann.ask("WANT city") == "PROMISED city/a"

    var back = copy ann
    back.reconnect("HELLO KL2 {ann.word("WELCOME", 1)}")
    expect ann.listen_until("BYE replaced", 1s)
  })
}

test "a flight that has gone can be rebooked to, and what that withdraws can be resumed" {
  with_connections("KL2", ann => {
    set_flight("KL0", -1m)
    expect ann.ask("WANT movie") == "PROMISED movie/hd"
    expect_rebooked(edit ann, "KL0", ["WITHDRAWN movie/hd moved"])
    expect_rebooked(edit ann, "KL2")
    expect ann.resume("movie/hd") == "PROMISED movie/hd"
  })
}

test "of passengers who rebook at once for the last of the room, one keeps a download" {
  with_airport(() => {
    var phones = ["ann", "bo", "cy"].map(name => arrive(name, 1h)), di = arrive("di", 30s)
    expect di.ask("WANT film") == "PROMISED film/hd"
    for edit phone in phones { expect phone.ask("WANT film/sd") == "PROMISED film/sd" }
    set_flight("KL1", 1m + 25s)
    simulate(only: [], () => tasks.each(edit phones, (_, phone) => { _ = phone.ask("REBOOK KL1") }))
    expect phones.count(phone => phone.has_heard("WITHDRAWN film/sd moved")) == 2
    expect not di.listen_until("WITHDRAWN", 1ms)
  })
}

test "a rebooking that races with a change to its flight ends with the flight's new time" {
  with_airport(() => {
    var phones = [arrive("ann", 1h)]
    expect phones[0].ask("WANT film") == "PROMISED film/hd"
    set_flight("KL1", 2h)
    simulate(only: [], () => {
      _ = tasks.all(
        () => tasks.each(edit phones, (_, phone) => { _ = phone.ask("REBOOK KL1") }),
        () => set_flight("KL1", 1m + 10s),
      )
    })

    edit ann = phones[0]
    expect ann.listen_until("WITHDRAWN film/hd moved", 1ms)
    expect ann.heard[ann.heard.size - 2] == send("desk", "SHOW KL1")
  })
}

// ## Requests from a phone that has paused

// Ann has that long for a film that takes 5 s. She reads for the first of them, and then pauses.
// The scene begins a second later, when her connection is full.
fn with_paused_phone(time_left: Duration, scene: fn(edit Phone)) {
  with_airport(link_speed: 100, () => {
    write_file("media/film/long", contents(500_000))
    set_flight("KL2", 1h)
    set_flight("ann", time_left + 1m)
    socket = dial()
    var ann = Phone { connection: "ann", socket: socket.id() }
    _ = ann.ask("HELLO ann")
    expect ann.ask("WANT film/long") == "PROMISED film/long"
    expect not ann.download_until("DONE", 1s)
    wait(1s)
    scene(edit ann)
  })
}

test "a rebooking counts while the phone has paused, before the old flight's time runs out" {
  with_paused_phone(10s, ann => {
    wait(1s)
    ann.say_unheeding("REBOOK KL2")
    wait(6s)
    expect ann.download_until("DONE film/long", 6s)
    expect ann.heard[3..] == [send("desk", "SHOW KL2"), "DONE film/long"]
  })
}

test "a phone that rebooked while it was paused hears nothing of its old flight" {
  with_paused_phone(20s, ann => {
    ann.say_unheeding("REBOOK KL2")
    wait(1.2s)
    set_flight("ann", 0s)
    wait(700ms)
    expect ann.download_until("DONE film/long", 6s)
    expect ann.heard[3..] == [send("desk", "SHOW KL2"), "DONE film/long"]
  })
}

// These leave Ann's film as it is.
table Chatter | line: Str        | reply: Str {
  same_flight | "REBOOK ann"     | "BOARDING"
  no_flight   | "REBOOK ZZ9"     | "ERR missing"
  full_speed  | "SPEED 500"      | "SPEED 100"
  editions    | "EDITIONS opera" | "END"
  wish        | "WANT opera"     | "REFUSED opera"
  nonsense    | "NONSENSE"       | "ERR bad"
}

// Each of these frees the film's time.
table Change   | line: Str          | reply: Str {
  later_flight | "REBOOK KL2"       | "BOARDING"
  low_speed    | "SPEED 1"          | "SPEED 1"
  cancel       | "CANCEL film/long" | "WITHDRAWN film/long canceled"
}

// README.md gives the limit.
type Chatters = List<Chatter> where it.size < 256

test "whatever a paused phone sent before, a change counts within a second, and replies are in order" (
  chatter: Chatters,
  change: Change,
) {
  with_paused_phone(9s, ann => {
    write_file("media/map/hd", contents(400_000))
    var bo = arrive("bo", 6.5s)
    for each in chatter { ann.say_unheeding(each.line) }
    ann.say_unheeding(change.line)
    wait(900ms)
    expect bo.ask("WANT map") == "PROMISED map/hd"

    // News goes ahead of any replies that have to wait.
    news: List<Text> = if change is :low_speed { ["WITHDRAWN film/long behind"] } else { [] }
    replies = chatter.map(each => each.reply) + [change.reply]
    while ann.heard.size < 3 + replies.size + news.size { _ = ann.listen_until("BYE", 100ms) }
    heard = ann.heard[3..].filter(line => not news.has(line))
    expect heard.size == replies.size
    for at, reply in replies { expect heard[at].starts_with(reply) }
  })
}

test "a change counts while someone else's request waits for the disk" {
  with_paused_phone(9s, ann => {
    var cy = arrive("cy", 1h)
    set_disk_fault(:stalled("media/guide"))
    cy.say("EDITIONS guide")
    change = each(Change.all)
    ann.say(change.line)
    _ = ann.listen_until("BYE", 1s)
    expect ann.heard.get(3)?.starts_with(change.reply) == true
  })
}

test "256 replies can wait for a paused phone, and later requests count once it reads again" {
  with_paused_phone(10s, ann => {
    before = each(255, 256)
    ann.say_unheeding("SPEED 100\n".repeat(before) + "REBOOK KL2")
    wait(7s)
    expect ann.download_until(if before == 255 { "DONE film/long" } else { "WITHDRAWN" }, 6s)
    expect ann.listen_until(send("desk", "SHOW KL2"), 1s)
    expect ann.heard.count(line => line == "SPEED 100") == before
  })
}

// ## Answers share the link

// The link carries 200 kB a second, and the kiosk has a hundred titles. Ann has 6 s to go for a
// film that takes 5 s. Strangers are on a flight with an hour to go.
fn with_tight_film(scene: fn(edit Phone)) {
  with_airport(link_speed: 200, () => {
    write_file("media/film/long", contents(1_000_000))
    for number in 0..98 {
      write_file("media/city-guide-{number.zero_pad(3)}/pdf", "guide")
    }

    set_flight("KL2", 1h)
    var ann = arrive("ann", 6s)
    expect ann.ask("WANT film/long") == "PROMISED film/long"
    scene(edit ann)
  })
}

// What README.md lets answers take of that link, in that long.
fn allowance(ms: Int) -> Int { 20_000 + 2 * ms }

const refused_list = "WANT" + " {"x".repeat(64)}".repeat(20)

// A stranger sends `batch` copies of a request, and again whenever all of their `lines` have come.
data Stranger { request: Text, lines: Int, batch: Int = 1, reconnects: Bool = false }

// Returns the bytes that she had been sent by `end`. She then waits for the rest of her answers.
fn Stranger.pester(self, end: MonotonicTime) -> Int {
  var bytes = 0
  while Clock.monotonic() < end {
    socket = dial()
    var eve = Phone { connection: "eve", socket: socket.id() }, due = 2
    eve.say_unheeding("HELLO KL2")
    while Clock.monotonic() < end and not (@reconnects and due > 2) {
      eve.say_unheeding("{@request}\n".repeat(@batch).trim_end())
      due += @lines * @batch
      while eve.heard.size < due {
        before = eve.heard.size
        eve.listen()
        expect not eve.is_cut_off and Clock.monotonic() < end + 1m
        if Clock.monotonic() < end { bytes += eve.heard[before..].sum(line => line.size + 1) }
      }

      _ = tasks.sleep(10ms)
    }
  }

  bytes
}

fn expect_within_allowance(edit ann: Phone, strangers: [Stranger], meanwhile: concurrent fn()) {
  end = Clock.monotonic() + 4s  // The film is still under way then.
  (_, sent, _) = tasks.all(
    () => {
      expect ann.download_until("DONE film/long", 6s)
      expect Moment.from_ms(checkpoint().at) <= ann.leave_by()
    },
    () => tasks.map(strangers, stranger => stranger.pester(end)),
    () => meanwhile(),
  )

  expect sent.sum() <= allowance(4_000)
}

test "strangers who keep asking take little of the link, and a newcomer is answered promptly" {
  with_tight_film(ann => {
    (request, lines) = each(("TITLES", 101), (refused_list, 20))
    expect_within_allowance(edit ann, List.filled(each(1, 5), Stranger { request, lines }), () => {
      _ = tasks.sleep(3s)
      var cy = Phone { connection: "cy" }
      cy.say("HELLO KL2\nTITLES")
      expect cy.listen_until("END", 500ms) and cy.heard.size == 103
    })
  })
}

// There's one for each kind of answer that can be had again and again. VERSION stands for the
// guide's.
table Question       | line: Str                       | lines: Int {
  titles             | "TITLES"                        | 101
  editions           | "EDITIONS film"                 | 5
  refused            | "WANT opera ballet"             | 2
  promise_and_cancel | "WANT guide\nCANCEL guide/pdf"  | 2
  all_acknowledged   | "RESUME guide/pdf VERSION 3000" | 1
  speed              | "SPEED 1"                       | 1
  rebook             | "REBOOK KL2"                    | 1
  nonsense           | "NONSENSE"                      | 1
}

type Batch = Int where 1 <= it <= 30
type Questions = List<(Question, Batch, Bool)> where 1 <= it.size <= 6

test "whatever strangers ask, their answers keep to the allowance, and none is dropped" (
  questions: Questions,
) {
  set_time_limit(120s)
  with_tight_film(ann => {
    var bo = arrive("bo", 1h)
    expect bo.ask("WANT guide") == "PROMISED guide/pdf"
    close("bo")
    strangers = questions.map(((question, batch, reconnects)) => Stranger {
      request: question.line.replace("VERSION", bo.word("PROMISED", 3)),
      lines: question.lines,
      batch,
      reconnects,
    })

    expect_within_allowance(edit ann, strangers, () => {})
  })
}

// Eve has asked for so much that her answers have been waiting for two seconds.
fn with_answers_waiting(scene: fn(edit Phone, edit Phone)) {
  with_tight_film(ann => {
    socket = dial()
    var phones = [copy ann, Phone { connection: "eve", socket: socket.id() }]
    set_flight("eve", 1h)
    phones[1].say("HELLO eve\nWANT guide\n" + "TITLES\n".repeat(20).trim_end())
    tasks.each(edit phones, (_, phone) => { _ = phone.download_until("BYE", 2s) })
    expect phones[1].heard.count(line => line == "END") < 15
    phones.edit_two(0, 1, (first, second) => scene(edit first, edit second))
  })
}

test "news goes ahead of answers that are waiting, and those all follow once the link is free" {
  with_answers_waiting((ann, eve) => {
    set_flight("eve", 0s)
    expect eve.listen_until("WITHDRAWN guide/pdf moved", 1ms)
    expect eve.heard[eve.heard.size - 2..].has(send("desk", "SHOW eve"))

    expect ann.download_until("DONE film/long", 4s)
    _ = eve.listen_until("BYE", 500ms)
    expect eve.heard.count(line => line == "END") == 20
    expect eve.heard.count(line => line.starts_with("TITLE")) == 2_000
  })
}

test "a change counts at once behind answers that are waiting, and its reply keeps its order" {
  with_answers_waiting((ann, eve) => {
    eve.say("REBOOK KL2")
    set_flight("eve", 0s)
    expect ann.download_until("DONE film/long", 4s)
    expect eve.download_until("DONE guide/pdf", 1s)
    expect eve.listen_until(send("desk", "SHOW KL2"), 1s)
    expect eve.heard.count(line => line == "END") == 20 and not eve.has_heard("WITHDRAWN")
  })
}

test "no piece comes before its promise, however long that has to wait" {
  with_answers_waiting((ann, eve) => {
    eve.say("WANT film/audio")
    expect ann.ask("CANCEL film/long") == "WITHDRAWN film/long"
    expect eve.download_until("DONE film/audio", 3s)
  })
}

test "a passenger's own waiting answers don't hold up their ACKs" {
  with_tight_film(ann => {
    ann.say("TITLES\n".repeat(100).trim_end())
    expect ann.download_until("DONE film/long", 6s)
    expect Moment.from_ms(checkpoint().at) <= ann.leave_by()
  })
}
