// Fetches a segment's files in the time that's left, with a spare beside one that's slow.
import tasks
import /src/feed { Feed, Problem }
import /src/offers { Offer }
import /src/pace { Pace }
import /src/planner
import /src/policy { Policy }
import /src/timeline { Encoder, Timeline }
import /src/uptime
import ./board
import ./setbacks { Setbacks }

// A fetch is given up this long before an entry has to be out, so that the card can be written.
const time_to_write = 200ms

pub data Sources {
  primary: Feed,
  backup: Feed,
  cards: List<List<u8>>,  // the holding card in each quality
}

pub fn Sources.feed(self, encoder: Encoder) -> read Feed {
  match encoder {
    :primary => @primary
    :backup => @backup
  }
}

pub data Fetch { offer: Offer, outcome: Outcome }

pub type Outcome = files(List<List<u8>>) | problem(Problem)

pub spec fn is_genuine(done: Fetch) -> Bool {
  if done.outcome is :files(files) {
    any Feed.fetch(_, offer, _) returned fetched { offer == done.offer and fetched == files }
  } else {
    true
  }
}

// Once a segment is overdue there's no time for one fetch after another. So if this one is still
// running then, whatever would be chosen in its place is fetched beside it, as a spare.
pub fn fetch_with_spare(
  policy: Policy,
  sources: Sources,
  published: Timeline,
  pace: Pace,
  setbacks: Setbacks,
  offer: Offer,
) -> (Fetch, Fetch?) {
  claim result.0.offer == offer and is_genuine(result.0)
  claim if result.1 is some(spare) { is_genuine(spare) }

  tasks.all(
    () => {
      chosen = fetch(policy, sources, pace, offer)
      if chosen.outcome is :files(_) or uptime.now() < pace.deadline() { tasks.cancel_siblings() }

      chosen
    },
    () => fetch_spare(policy, sources, published, pace, setbacks, offer),
  )
}

fn fetch_spare(
  policy: Policy,
  sources: Sources,
  published: Timeline,
  pace: Pace,
  setbacks: Setbacks,
  slow: Offer,
) -> Fetch? {
  keeps_up_until = uptime.now() + slow.stretch().length() - time_to_write
  if not uptime.sleep_until(pace.deadline()) { return none }

  others = setbacks.without(slow.encoder)
  move = planner.next_move(policy, published, others.narrow(board.situation(pace)))
  :footage(offer, _) = move else return none
  spare = fetch(policy, sources, pace, offer)

  // An encoder whose segments take longer to publish than to play would never catch up.
  if spare.outcome is :files(_) {
    _ = uptime.sleep_until(keeps_up_until)
    tasks.cancel_siblings()
  }

  spare
}

fn fetch(policy: Policy, sources: Sources, pace: Pace, offer: Offer) -> Fetch {
  claim before Feed.fetch(_, _, allowed) { last time_left(policy, pace) returned allowed }

  files = sources.feed(offer.encoder).fetch(offer, time_left(policy, pace)) catch problem {
    return Fetch { offer, outcome: :problem(problem) }
  }

  Fetch { offer, outcome: :files(files) }
}

pub fn time_left(policy: Policy, pace: Pace) -> Duration {
  // However many fetches came before it, a fetch is given no time past the longest standstill.
  claim last uptime.now returned now and result <= pace.grew_at + policy.max_standstill() - now

  pace.grew_at + policy.max_standstill() - time_to_write - uptime.now()
}
