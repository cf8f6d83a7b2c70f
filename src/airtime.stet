// Shares out the part of the link's time that answers may have. Half of it is reserved for those
// who only ask now and then, and the rest goes to everyone in turn.
import tasks
import ./hub
import ./link { Speed }

// The most that a connection asks for at once.
pub const max_portion = 4_000

// Each half can be saved up for this much of the link's time, or for one portion if that's more.
const saved_ms = 50

// A connection asks now and then, until it has spent this much longer waiting than not.
const patience = 1s

const tick = 50ms

pub shared port Answers = Airtime {
  join,
  ask,
  is_granted,
  collect,
  leave,
  is_settled,
  take_spent,
  refill,
}

type Ticket = distinct Int

data Ask { ticket: Ticket, bytes: Size, is_occasional_until: MonotonicTime, key: tasks.Notify }

// The credits are in hundredths of a byte, so that a slow link's aren't rounded away.
pub type Airtime {
  speed: Speed,
  reserved: Size,
  common: Size,
  line: List<Ask> = [],
  granted: Map<Ticket, Size> = Map(),
  spent: Size = 0,  // since the kiosk was last told
  last_ticket: Size = 0,
}

const credit_spent = tasks.Notify.new()

fn most_saved(speed: Speed) -> Size { 100 * max(saved_ms * speed, max_portion) }

pub fn Airtime.new(speed: Speed) -> Airtime {
  Airtime { speed, reserved: most_saved(speed), common: most_saved(speed) }
}

fn Airtime.join(edit self) -> Ticket {
  @last_ticket += 1
  Ticket(@last_ticket)
}

fn Airtime.ask(edit self, take ask: Ask, now: MonotonicTime) {
  credit_spent.wake_all()
  if (@line.is_empty() and spend(edit @common, ask))
      or (now < ask.is_occasional_until and spend(edit @reserved, ask)) {
    @grant(ask)
  } else {
    @line.push(ask)
  }
}

fn spend(edit credit: Size, ask: Ask) -> Bool {
  credit = Size.of(credit - 100 * ask.bytes) else return false
  true
}

fn Airtime.grant(edit self, ask: Ask) {
  @granted[ask.ticket] = ask.bytes
  @spent += ask.bytes
  ask.key.wake_all()
}

fn Airtime.is_granted(self, ticket: Ticket) -> Bool { @granted.has(ticket) }

fn Airtime.collect(edit self, ticket: Ticket) -> Size? { @granted.swap_remove(ticket) }

fn Airtime.leave(edit self, ticket: Ticket) {
  @line.retain(ask => ask.ticket != ticket)
  @granted.swap_remove(ticket)
}

fn Airtime.is_settled(self) -> Bool {
  @spent == 0 and @line.is_empty() and min(@reserved, @common) == most_saved(@speed)
}

fn Airtime.take_spent(edit self) -> Size { replace(edit @spent, 0) }

// Adds `percent` of the link's time for that long, and grants what that pays for.
fn Airtime.refill(edit self, ms: Size, percent: Size, now: MonotonicTime) {
  (gain, most) = (ms * percent * @speed, most_saved(@speed))
  to_reserve = min(gain / 2, most - @reserved)
  @reserved += to_reserve
  @common = min(@common + gain - to_reserve, most)

  // The shortest go first, so that no list of titles keeps a promise waiting.
  for ask in @line.filter(each => now < each.is_occasional_until).sorted_by(each => each.bytes) {
    if not spend(edit @reserved, ask) { break }
    @grant(ask)
  }

  for ask in @line.filter(each => not @granted.has(each.ticket)) {
    if not spend(edit @common, ask) { break }
    @grant(ask)
  }

  @line = @line.filter(each => not @granted.has(each.ticket))
}

// Runs until this task is canceled.
pub fn run() {
  while credit_spent.wait_until(forever, () => not Answers.is_settled()) {
    started = Clock.monotonic()
    if tasks.sleep(tick) is not :woke { return }
    spent = Answers.take_spent()
    percent = tasks.isolated(() => hub.change(kiosk => {
      kiosk.note_answers(spent)
      kiosk.percent_for_answers()
    })) catch stop {
      Log.line("can't make time for answers: {stop}")
      continue
    }

    now = Clock.monotonic()
    Answers.refill((now - started).ms(), percent, now)
  }
}

// One connection's dealings with the airtime. `key` is woken when it has been granted some.
pub unique type Asker {
  ticket: Ticket,
  key: tasks.Notify,
  pub readonly is_waiting: Bool = false,
  since: MonotonicTime,
  waited: Duration = 0s,  // before then, less the time that it wasn't waiting
} cleanup Answers.leave(ticket)

pub fn Asker.new(key: tasks.Notify) -> Asker {
  Asker { ticket: Answers.join(), key, since: Clock.monotonic() }
}

pub fn Asker.is_granted(self) -> Bool { Answers.is_granted(@ticket) }

// Asks for that many bytes, unless it's already waiting for some. Returns how many may be sent now.
pub fn Asker.draw(edit self, bytes: Size) -> Size {
  require bytes <= max_portion

  now = Clock.monotonic()
  if not @is_waiting {
    if bytes == 0 { return 0 }
    @waited = max(@waited - (now - @since), 0s)
    @since = now
    @is_waiting = true
    is_occasional_until = now + patience - @waited
    Answers.ask(Ask { ticket: @ticket, bytes, is_occasional_until, key: @key }, now)
  }

  granted = Answers.collect(@ticket) else return 0
  @waited = min(@waited + (now - @since), patience * 2)
  @since = now
  @is_waiting = false
  granted
}
