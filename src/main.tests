// These tests run the real main on a simulated network, disk and clock.
import server/scenarios {
  checkpoint, close, power_loss, send_sigterm, set_disk_fault, start, write_bytes,
}

with scenarios

const staff_token = "0123456789abcdef0123"

// Each file's bytes depend on its size and on their place in it, and include line endings.
fn contents(size: Int) -> List<u8> { List.filled_by(size, at => u8((at + size / 100) % 251)) }

const film_hd = contents(20_000)
const film_sd = contents(8_000)
const film_audio = contents(2_000)
const guide = contents(3_000)

// The link carries 1,000 bytes a second, so the film's editions take 20, 8 and 2 seconds.
fn with_server(scene: fn()) {
  scenarios.run(
    main,
    settings: [
      "--listen",
      "127.0.0.1:8090",
      "--media",
      "media",
      "--link-speed",
      "1",
      "STAFF_TOKENS=desk:{staff_token}",
    ],
    files: [
      ("media/film/hd", film_hd),
      ("media/film/sd", film_sd),
      ("media/film/audio", film_audio),
      ("media/film/.partial", guide),
      ("media/film/empty", []),
      ("media/guide/pdf", guide),
      ("media/readme", guide),
    ],
    scene,
  )
}

// Sends a line on the named connection, which stays open, and returns what comes back.
fn send(connection: Str, line: Str) -> Text {
  write_bytes(connection, "{line}\n", 5s).bytes().utf8_lossy().trim_end()
}

fn sign_in_staff(connection: Str) { expect send(connection, "STAFF {staff_token}") == "OK" }

// Has a flight board this long from now, at a gate that's a minute's walk away.
fn set_flight(flight: Str, boards_in: Duration, gate: Str = "A1") {
  boarding = Moment.from_ms(checkpoint().at) + boards_in
  expect send("desk", "FLIGHT {flight} {gate} {boarding}") == "OK"
}

fn with_airport(scene: fn()) {
  with_server(() => {
    sign_in_staff("desk")
    expect send("desk", "GATE A1 60") == "OK"
    scene()
  })
}

// Connects a passenger who has this long before they have to leave, on a flight of the same name.
fn arrive(passenger: Str, time_left: Duration) {
  set_flight(passenger, time_left + 1m)
  expect send(passenger, "HELLO {passenger}").contains("BOARDING A1")
}

// Returns the first two words of the reply.
fn ask(passenger: Str, line: Str) -> Text {
  send(passenger, line).words().list().first_items(2).join(" ")
}

// ## Staff

test "staff set the walk to a gate" {
  with_server(() => {
    sign_in_staff("desk")
    for line in ["GATE A1", "GATE A1 -1", "GATE A1 86401", "GATE A/1 60", "", "OPEN A1"] {
      expect send("desk", line) == "ERR bad"
    }

    expect send("desk", "GATE A1 60") == "OK"
    set_disk_fault(:full)
    expect send("desk", "GATE A1 90") == "ERR down"
  })
}

test "the time to leave follows the flight's gate and the walk to it, and survives a power failure" {
  with_server(() => {
    sign_in_staff("desk")
    expect send("desk", "FLIGHT KL1 A1 2027-03-01T10:00:00Z") == "ERR missing"
    expect send("desk", "SHOW KL1") == "ERR missing"
    expect send("desk", "GATE A1 60") == "OK"
    expect send("desk", "FLIGHT KL1 A1 10:00") == "ERR bad"
    expect send("desk", "FLIGHT KL1 A1 2027-03-01T11:00:00+01:00") == "OK"
    expect send("desk", "SHOW KL1")
      == "BOARDING A1 2027-03-01T10:00:00.000Z 2027-03-01T09:59:00.000Z"
    expect send("desk", "GATE A1 600") == "OK"

    power_loss()
    start([])
    sign_in_staff("again")
    expect send("again", "SHOW KL1")
      == "BOARDING A1 2027-03-01T10:00:00.000Z 2027-03-01T09:50:00.000Z"
  })
}

test "without a token, the connection is closed and the next line isn't run" {
  with_server(() => {
    for (greeting, expected) in [("STAFF guess", "ERR denied\n"), ("GATE A1 60", "ERR bad\n")] {
      reply = write_bytes(greeting, "{greeting}\nGATE A1 60\n", 1s)
      expect reply.bytes() == expected
      expect reply.is_closed()
    }
  })
}

test "a shutdown doesn't wait for an idle client" {
  with_server(() => {
    sign_in_staff("desk")
    since = checkpoint()
    send_sigterm()
    expect since.exit_codes() == [0]
    expect checkpoint().at - since.at < 1000
    expect write_bytes("desk", "", 1s).bytes() == "BYE shutdown\n"
  })
}

// ## Passengers

test "a passenger names a flight, and can list the titles and their editions" {
  with_airport(() => {
    expect send("lost", "HELLO KL1") == "ERR missing"
    set_flight("KL1", 1h)
    expect send("ann", "HELLO KL1").contains(send("desk", "SHOW KL1"))
    expect send("ann", "TITLES") == "TITLE film\nTITLE guide\nEND"
    expect send("ann", "EDITIONS film")
      == "EDITION film/hd 20000\nEDITION film/sd 8000\nEDITION film/audio 2000\nEND"
    for title in ["opera", "readme"] { expect send("ann", "EDITIONS {title}") == "END" }
    for line in ["EDITIONS ..", "EDITIONS ../data", "GATE A1 0"] {
      expect send("ann", line) == "ERR bad"
    }
  })
}

test "the walk comes out of the time, and a smaller edition is offered if the largest won't fit" {
  with_airport(() => {
    arrive("ann", 10s)
    expect send("ann", "WANT film") == "OFFER film/sd 8000"
    expect send("ann", "WANT opera film/4k") == "REFUSED opera missing\nREFUSED film missing"
    for line in ["WANT", "WANT film/", "WANT film/../x", "WANT{" film".repeat(21)}"] {
      expect send("ann", line) == "ERR bad"
    }

    expect ask("ann", "WANT film/sd") == "PROMISED film/sd"
  })
}

test "of passengers who ask at once for the last of the room, one gets it" {
  with_airport(() => {
    names = ["ann", "bo", "cy"]
    for name in names { arrive(name, 25s) }
    answers = simulate(only: [], () => tasks.map(names, name => ask(name, "WANT film")))
    expect answers.sorted() == ["OFFER film/audio", "OFFER film/audio", "PROMISED film/hd"]
  })
}

test "a passenger who disconnects frees the link" {
  with_airport(() => {
    for name in ["ann", "bo"] { arrive(name, 25s) }
    expect ask("ann", "WANT film") == "PROMISED film/hd"
    close("ann")
    expect ask("bo", "WANT film") == "PROMISED film/hd"
  })
}
