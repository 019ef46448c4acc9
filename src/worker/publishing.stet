// The task that publishes. It asks the planner what's next, and does that, one step at a time.
import system
import tasks
import /src/feed { Feed }
import /src/folder/outlet { Outlet }
import /src/messages { Messages }
import /src/offers { Offer }
import /src/pace { Pace }
import /src/planner { Move }
import /src/policy { Policy }
import /src/situation { Situation }
import /src/switch_log
import /src/timeline { Content, Encoder, Timeline }
import /src/uptime
import ./board { Board, posted }
import ./fetching { Fetch, Sources, fetch_with_spare, is_genuine, time_left }
import ./operator { has_new_order }
import ./setbacks { Setbacks, Step }

// How long the encoders have to answer a last poll, before an overdue segment is given up on.
const last_poll_limit = 200ms

pub fn keep_publishing(policy: Policy, sources: Sources, edit outlet: Outlet) {
  // An entry goes out with its own files: the card's, or those that were fetched for its footage.
  claim before Outlet.publish(_, content, _, files, _) {
    match content {
      :card(length) => length == policy.card_length and files == sources.cards
      :footage(footage) => any Feed.fetch(_, offer, _) returned fetched {
        offer.footage() == footage and fetched == files
      }
    }
  }

  // Footage only goes out if the last look at the order found no new one.
  claim before Outlet.publish(_, content, _, _, _) {
    content is :card(_) or last has_new_order returned false
  }

  var pace = Pace.new(uptime.now(), policy.max_lag()), spent_on_cards = 0s
  var setbacks = Setbacks.new(), spare: Fetch? = none
  while not tasks.is_canceled() {
    invariant if spare is some(kept) { is_genuine(kept) }

    Board.stop_counting(outlet.published.latest_footage(), Clock.now())
    (seen, fetched_early) = (Board.post_count(), spare.take())
    move = decide(policy, outlet.published, pace, setbacks, spent_on_cards)
    if move is not :card(_) { spent_on_cards = 0s }

    step: Step = match move {
      :wait => {
        until_due = policy.max_wait(Board.control()) - pace.lag(uptime.now())
        _ = posted.wait_until(until_due, () => Board.post_count() != seen)
        :waited
      }
      :card(reason) => {
        shown = Step.showed_card(outlet.published.on_air() is not none, spent_on_cards)
        spent_on_cards += show_card(policy, sources, edit outlet, edit pace, reason)
        shown
      }
      :footage(offer, reason) => {
        fetched = obtain(policy, sources, outlet, pace, setbacks, offer, fetched_early)
        match take fetched {
          none => :interrupted
          some((Fetch { outcome: :files(files), .. }, _)) => {
            publish(edit outlet, edit pace, :footage(offer.footage()), reason, files)
            pace.catch_up(offer.stretch().end, uptime.now(), uptime.paused())
            :showed_footage
          }
          some((Fetch { outcome: :problem(problem), .. }, other)) => {
            spare = other
            :failed(offer, problem)
          }
        }
      }
    }

    setbacks.note(step, policy, outlet.published, board.situation(pace))
  }
}

// The latest polls may be from before the segment was due, so the encoder on air is only left for
// being late after both have been asked again. After a pause they may be from before that.
fn decide(
  policy: Policy,
  published: Timeline,
  pace: Pace,
  setbacks: Setbacks,
  spent_on_cards: Duration,
) -> Move {
  known = Situation { ..setbacks.narrow(board.situation(pace)), spent_on_cards }
  move = planner.next_move(policy, published, known)
  on_air = published.on_air() else return move
  is_kept = move is :footage(offer, _) and offer.encoder == on_air.encoder
  if is_kept { return move }

  if known.lag >= policy.max_lag() {
    Board.ask_again()
    _ = uptime.limit(min(last_poll_limit, time_left(policy, pace)), () => {
      posted.wait_until(forever, () => Board.is_answered())
    })
  } else if move is :card(_) and is_awaited(policy, board.situation(pace)) {
    // The other encoder may still have the segment, but the lists move on meanwhile.
    _ = uptime.limit(policy.ladder.target() / 2, () => {
      posted.wait_until(forever, () => not is_awaited(policy, board.situation(pace)))
    })
  } else {
    return move
  }

  planner.next_move(policy, published, setbacks.narrow(board.situation(pace)))
}

// Whether an encoder that may be used has yet to answer after a pause. A list that was lost before
// that may well hang, so it isn't waited for.
fn is_awaited(policy: Policy, known: Situation) -> Bool {
  not known.control.wants_card() and Encoder.all.any(encoder => {
    known.control.order.choice.allows(encoder)
      and not known.is_heard_since_pause(policy, encoder)
      and known.of(encoder).report is not :no_list(_)
  })
}

// Returns how long the card took to write.
fn show_card(
  policy: Policy,
  sources: Sources,
  edit outlet: Outlet,
  edit pace: Pace,
  reason: Str,
) -> Duration {
  Board.note_card()
  (started, paused) = (Clock.monotonic(), uptime.paused())
  publish(edit outlet, edit pace, :card(policy.card_length), reason, sources.cards)
  taken = Clock.monotonic() - started

  // A disk that blocks looks like a pause, but the cards have to keep real time. No disk can if it
  // blocks for as long as the card plays, so that's left as a pause.
  blocked = uptime.paused() - paused
  if blocked < policy.card_length { pace.fall_behind(blocked) }
  taken
}

// Fetches an offer, unless it was the last step's spare, and returns that with any new spare.
// Returns none if an order has come meanwhile that calls for a new decision.
fn obtain(
  policy: Policy,
  sources: Sources,
  outlet: Outlet,
  pace: Pace,
  setbacks: Setbacks,
  offer: Offer,
  take fetched_early: Fetch?,
) -> (Fetch, Fetch?)? {
  if has_new_order(outlet.home) { return none }

  match take fetched_early {
    some(early) if early.offer == offer => (early, none)
    else => unless_card_is_ordered(() => {
      fetch_with_spare(policy, sources, outlet.published, pace, setbacks, offer)
    })
  }
}

// A fetch may take longer than an ordered card can wait. Returns none if it's cut short.
fn unless_card_is_ordered(work: fn() -> (Fetch, Fetch?)) -> (Fetch, Fetch?)? {
  tasks.cancel_when(
    () => {
      done = work()
      if tasks.is_canceled() { none } else { done }
    },
    () => {
      _ = posted.wait_until(forever, () => Board.control().wants_card())
    },
  )
}

fn publish(edit outlet: Outlet, edit pace: Pace, content: Content, reason: Str, files: [List<u8>]) {
  sequence = outlet.published.entries.size
  outlet.publish(content, reason, files, Board.control().cover)
  pace.record(outlet.published.entries[sequence], uptime.now())
  if switch_log.line(outlet.published.entries, sequence) is some(line) {
    Messages.add(system.unquoted_line(line))
  }
}
