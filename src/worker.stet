// Runs a broadcast. Each encoder is polled by a task of its own, so one that hangs holds up
// neither the other nor the task that publishes.
import system
import tasks
import ./clock_lead { ClockGauge }
import ./control { Control }
import ./feed { Feed, Problem }
import ./liveness { Liveness }
import ./messages { Messages }
import ./observation { Observation }
import ./offers { Offer }
import ./orders { Order }
import ./outlet as output { Home, News, Outlet }
import ./pace { Pace }
import ./planner { Move }
import ./policy { Policy }
import ./situation { Situation }
import ./stall_timer { StallTimer }
import ./switch_log
import ./timeline { Content, Encoder, Stretch, Timeline }
import ./uptime { Uptime, Watch }
import ./worker/setbacks { Setbacks, Step }

const polls_per_segment = 4

// A fetch is given up this long before an entry has to be out, so that the card can be written.
const time_to_write = 200ms

// How long the encoders have to answer a last poll, before an overdue segment is given up on.
const last_poll_limit = 200ms

const order_interval = 100ms

pub data Sources {
  primary: Feed,
  backup: Feed,
  cards: List<List<u8>>,  // the holding card in each quality
}

fn Sources.feed(self, encoder: Encoder) -> read Feed {
  match encoder {
    :primary => @primary
    :backup => @backup
  }
}

const posted = tasks.Notify.new()
const asked = tasks.Notify.new()

shared port Board = Reports {
  post,
  latest,
  post_count,
  ask_again,
  ask_count,
  is_answered,
  take_order,
  note_card,
  note_lists,
  stop_counting,
  control,
}

type Reports {
  standing: Control,
  by_encoder: Map<Encoder, Observation> = Map(),
  posts: Int = 0,
  asks: Int = 0,
}

fn Reports.post(edit self, encoder: Encoder, take observation: Observation) {
  @by_encoder[encoder] = observation
  @posts += 1
  posted.wake_all()
}

fn Reports.latest(self, encoder: Encoder) -> Observation {
  @by_encoder.get(encoder) else Observation {}
}

fn Reports.post_count(self) -> Int { @posts }

fn Reports.ask_again(edit self) {
  @asks += 1
  asked.wake_all()
}

fn Reports.ask_count(self) -> Int { @asks }

fn Reports.is_answered(self) -> Bool {
  Encoder.all.all(encoder => @by_encoder.get(encoder)?.asks == @asks)
}

// The encoders are polled at once, since what they list from now on isn't covered by the card.
fn Reports.take_order(edit self, order: Order) {
  if not @standing.take_order(order) { return }

  @ask_again()
  @posts += 1
  posted.wake_all()
}

fn Reports.note_lists(edit self, encoder: Encoder, span: Stretch, asked_under: Order) {
  @standing.note_lists(encoder, span, asked_under)
}

fn Reports.stop_counting(edit self, latest_footage: (Moment, Moment)?, now: Moment) {
  @standing.stop_counting(latest_footage, now)
}

fn Reports.note_card(edit self) { @standing.note_card() }

fn Reports.control(self) -> Control { @standing }

// Publishes until it's canceled, or fails because the output can't be written.
pub fn run(policy: Policy, sources: Sources, order: Order, edit outlet: Outlet) {
  claim never uses Feed.fetch except [fetch]

  // Files are only changed through the folder that this worker opened.
  claim never uses files except [files.read, Home.save_once, Home.reopen]

  // `Log` blocks every task until standard error is read. The HTTP client is told not to use it.
  claim never uses Log except [Http]

  (home, standing) = (outlet.home.reopen(), Control.resume(outlet.cover, order))
  with Board = Reports { standing }, Uptime = Watch.new() {
    tasks.cancel_when(
      () => keep_publishing(policy, sources, edit outlet),
      () => {
        _ = tasks.all(
          () => uptime.keep_watching(),
          () => tasks.map(Encoder.all, encoder => keep_polling(policy, sources.feed(encoder))),
          () => keep_reporting(policy, home),
          () => keep_reading_orders(home),
        )
      },
    )
  }
}

fn poll_interval(policy: Policy) -> Duration { policy.ladder.target() / polls_per_segment }

// The news is renewed even if it's the same, since only its age shows that this worker is paused.
fn keep_reporting(policy: Policy, home: Home) {
  while not tasks.is_canceled() {
    conditions = conditions_now(policy)
    good_for = policy.ladder.target() * 3
    output.write_news(home, News { conditions, written_at: Clock.now(), good_for })
    _ = posted.wait_until(poll_interval(policy), () => conditions_now(policy) != conditions)
  }
}

fn conditions_now(policy: Policy) -> Map<Encoder, Text> {
  Map.of_pairs(Encoder.all.filter_map(each => (each, try Board.latest(each).condition(policy))))
}

fn keep_reading_orders(home: Home) {
  var was_lost = false
  while uptime.sleep_until(uptime.now() + order_interval) {
    known = Board.control().order
    found = output.peek_at_order(home)
    if tasks.is_canceled() { return }

    if found is some(order) {
      // The task that publishes may have read a later one meanwhile.
      if Board.control().order == known { Board.take_order(order) }
    } else if not was_lost {
      log("the order can't be read, so it's still {known.choice}")
    }

    was_lost = found is none
  }
}

// Segments may follow each other too quickly for `keep_reading_orders`, so this comes before each.
fn has_new_order(home: Home) -> Bool {
  known = Board.control().order
  Board.take_order(home.read_order()) catch _ {}
  Board.control().order != known
}

// Also logs when a list is lost or comes back, so that a dead standby is noticed before it's
// needed.
fn keep_polling(policy: Policy, source: Feed) {
  var was_lost = false, clock = ClockGauge.new(), liveness = Liveness.new()
  var stall_timer = StallTimer.new(uptime.now())
  loop {
    (asks, began, order) = (Board.ask_count(), uptime.now(), Board.control().order)
    paused = uptime.paused()
    report = source.poll(edit clock)
    if tasks.is_canceled() { return }

    if report is :no_list(why) {
      if not was_lost { log("{source.encoder}'s list is lost ({why})") }
    } else if was_lost {
      log("{source.encoder}'s list is back")
    }

    was_lost = report is :no_list(_)

    liveness.note(report.span())
    stall_timer.note(report, clock.is_fast(), uptime.now())
    if report.reach(Clock.now()) is some(span) { Board.note_lists(source.encoder, span, order) }

    Board.post(source.encoder, Observation {
      report,
      lead: clock.lead(),
      is_live: liveness.is_live,
      quiet_for: began - stall_timer.grew_at,
      asks,
      paused,
    })

    if policy.is_long(uptime.paused() - paused) { continue }  // The news is already old.

    _ = asked.wait_until(poll_interval(policy), () => Board.ask_count() != asks)
  }
}

fn keep_publishing(policy: Policy, sources: Sources, edit outlet: Outlet) {
  // An entry goes out with its own files: the card's, or those that were fetched for its footage.
  claim before Outlet.publish(_, content, _, files, _) {
    match content {
      :card(length) => length == policy.card_length and files == sources.cards
      :footage(footage) => any Feed.fetch(_, offer, _) returned fetched {
        offer.footage() == footage and fetched == files
      }
    }
  }

  // Footage only goes out if the last look at the order found no new one.
  claim before Outlet.publish(_, content, _, _, _) {
    content is :card(_) or last has_new_order returned false
  }

  var pace = Pace.new(uptime.now(), policy.max_lag()), spent_on_cards = 0s
  var setbacks = Setbacks.new(), spare: Fetch? = none
  while not tasks.is_canceled() {
    invariant if spare is some(kept) { is_genuine(kept) }

    Board.stop_counting(outlet.published.latest_footage(), Clock.now())
    (seen, fetched_early) = (Board.post_count(), spare.take())
    move = decide(policy, outlet.published, pace, setbacks, spent_on_cards)
    if move is not :card(_) { spent_on_cards = 0s }

    step: Step = match move {
      :wait => {
        until_due = policy.max_wait(Board.control()) - pace.lag(uptime.now())
        _ = posted.wait_until(until_due, () => Board.post_count() != seen)
        :waited
      }
      :card(reason) => {
        shown = Step.showed_card(outlet.published.on_air() is not none, spent_on_cards)
        spent_on_cards += show_card(policy, sources, edit outlet, edit pace, reason)
        shown
      }
      :footage(offer, reason) => {
        fetched = obtain(policy, sources, outlet, pace, setbacks, offer, fetched_early)
        match take fetched {
          none => :interrupted
          some((Fetch { outcome: :files(files), .. }, _)) => {
            publish(edit outlet, edit pace, :footage(offer.footage()), reason, files)
            pace.catch_up(offer.stretch().end, uptime.now(), uptime.paused())
            :showed_footage
          }
          some((Fetch { outcome: :problem(problem), .. }, other)) => {
            spare = other
            :failed(offer, problem)
          }
        }
      }
    }

    setbacks.note(step, policy, outlet.published, situation(pace))
  }
}

// Returns how long the card took to write.
fn show_card(
  policy: Policy,
  sources: Sources,
  edit outlet: Outlet,
  edit pace: Pace,
  reason: Str,
) -> Duration {
  Board.note_card()
  (started, paused) = (Clock.monotonic(), uptime.paused())
  publish(edit outlet, edit pace, :card(policy.card_length), reason, sources.cards)
  taken = Clock.monotonic() - started

  // A disk that blocks looks like a pause, but the cards have to keep real time. No disk can if it
  // blocks for as long as the card plays, so that's left as a pause.
  blocked = uptime.paused() - paused
  if blocked < policy.card_length { pace.fall_behind(blocked) }
  taken
}

// Fetches an offer, unless it was the last step's spare, and returns that with any new spare.
// Returns none if an order has come meanwhile that calls for a new decision.
fn obtain(
  policy: Policy,
  sources: Sources,
  outlet: Outlet,
  pace: Pace,
  setbacks: Setbacks,
  offer: Offer,
  take fetched_early: Fetch?,
) -> (Fetch, Fetch?)? {
  if has_new_order(outlet.home) { return none }

  match take fetched_early {
    some(early) if early.offer == offer => (early, none)
    else => unless_card_is_ordered(() => {
      fetch_with_spare(policy, sources, outlet.published, pace, setbacks, offer)
    })
  }
}

// A fetch may take longer than an ordered card can wait. Returns none if it's cut short.
fn unless_card_is_ordered(work: fn() -> (Fetch, Fetch?)) -> (Fetch, Fetch?)? {
  tasks.cancel_when(
    () => {
      done = work()
      if tasks.is_canceled() { none } else { done }
    },
    () => {
      _ = posted.wait_until(forever, () => Board.control().wants_card())
    },
  )
}

// The latest polls may be from before the segment was due, so the encoder on air is only left for
// being late after both have been asked again. After a pause they may be from before that.
fn decide(
  policy: Policy,
  published: Timeline,
  pace: Pace,
  setbacks: Setbacks,
  spent_on_cards: Duration,
) -> Move {
  known = Situation { ..setbacks.narrow(situation(pace)), spent_on_cards }
  move = planner.next_move(policy, published, known)
  on_air = published.on_air() else return move
  is_kept = move is :footage(offer, _) and offer.encoder == on_air.encoder
  if is_kept { return move }

  if known.lag >= policy.max_lag() {
    Board.ask_again()
    _ = uptime.limit(min(last_poll_limit, time_left(policy, pace)), () => {
      posted.wait_until(forever, () => Board.is_answered())
    })
  } else if move is :card(_) and is_awaited(policy, situation(pace)) {
    // The other encoder may still have the segment, but the lists move on meanwhile.
    _ = uptime.limit(policy.ladder.target() / 2, () => {
      posted.wait_until(forever, () => not is_awaited(policy, situation(pace)))
    })
  } else {
    return move
  }

  planner.next_move(policy, published, setbacks.narrow(situation(pace)))
}

// Whether an encoder that may be used has yet to answer after a pause. A list that was lost before
// that may well hang, so it isn't waited for.
fn is_awaited(policy: Policy, known: Situation) -> Bool {
  not known.control.wants_card() and Encoder.all.any(encoder => {
    known.control.order.choice.allows(encoder)
      and not known.is_heard_since_pause(policy, encoder)
      and known.of(encoder).report is not :no_list(_)
  })
}

fn situation(pace: Pace) -> Situation {
  Situation {
    primary: Board.latest(:primary),
    backup: Board.latest(:backup),
    lag: pace.lag(uptime.now()),
    paused: uptime.paused(),
    behind: pace.behind(uptime.paused()),
    now: Clock.now(),
    control: Board.control(),
  }
}

data Fetch { offer: Offer, outcome: Outcome }

type Outcome = files(List<List<u8>>) | problem(Problem)

spec fn is_genuine(done: Fetch) -> Bool {
  if done.outcome is :files(files) {
    any Feed.fetch(_, offer, _) returned fetched { offer == done.offer and fetched == files }
  } else {
    true
  }
}

// Once a segment is overdue there's no time for one fetch after another. So if this one is still
// running then, whatever would be chosen in its place is fetched beside it, as a spare.
fn fetch_with_spare(
  policy: Policy,
  sources: Sources,
  published: Timeline,
  pace: Pace,
  setbacks: Setbacks,
  offer: Offer,
) -> (Fetch, Fetch?) {
  claim result.0.offer == offer and is_genuine(result.0)
  claim if result.1 is some(spare) { is_genuine(spare) }

  tasks.all(
    () => {
      chosen = fetch(policy, sources, pace, offer)
      if chosen.outcome is :files(_) or uptime.now() < pace.deadline() { tasks.cancel_siblings() }

      chosen
    },
    () => fetch_spare(policy, sources, published, pace, setbacks, offer),
  )
}

fn fetch_spare(
  policy: Policy,
  sources: Sources,
  published: Timeline,
  pace: Pace,
  setbacks: Setbacks,
  slow: Offer,
) -> Fetch? {
  keeps_up_until = uptime.now() + slow.stretch().length() - time_to_write
  if not uptime.sleep_until(pace.deadline()) { return none }

  known = setbacks.without(slow.encoder).narrow(situation(pace))
  move = planner.next_move(policy, published, known)
  :footage(offer, _) = move else return none
  spare = fetch(policy, sources, pace, offer)

  // An encoder whose segments take longer to publish than to play would never catch up.
  if spare.outcome is :files(_) {
    _ = uptime.sleep_until(keeps_up_until)
    tasks.cancel_siblings()
  }

  spare
}

fn fetch(policy: Policy, sources: Sources, pace: Pace, offer: Offer) -> Fetch {
  claim before Feed.fetch(_, _, allowed) { last time_left(policy, pace) returned allowed }

  files = sources.feed(offer.encoder).fetch(offer, time_left(policy, pace)) catch problem {
    return Fetch { offer, outcome: :problem(problem) }
  }

  Fetch { offer, outcome: :files(files) }
}

fn time_left(policy: Policy, pace: Pace) -> Duration {
  // However many fetches came before it, a fetch is given no time past the longest standstill.
  claim last uptime.now returned now and result <= pace.grew_at + policy.max_standstill() - now

  pace.grew_at + policy.max_standstill() - time_to_write - uptime.now()
}

fn publish(edit outlet: Outlet, edit pace: Pace, content: Content, reason: Str, files: [List<u8>]) {
  sequence = outlet.published.entries.size
  outlet.publish(content, reason, files, Board.control().cover)
  pace.record(outlet.published.entries[sequence], uptime.now())
  if switch_log.line(outlet.published.entries, sequence) is some(line) {
    Messages.add(system.unquoted_line(line))
  }
}

fn log(message: Str) {
  Messages.add("{Clock.now()} {system.unquoted_line(message)}")
}
