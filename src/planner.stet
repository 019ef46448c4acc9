// Decides what to publish next, and why.
import ./ladder { Ladder }
import ./offers { Offer }
import ./timeline { Encoder, Footage, Timeline, is_same_moment, tolerance }

// How far an encoder's clock may run ahead of this machine's.
const max_clock_lead = 5s

pub data Policy {
  ladder: Ladder,
  card_length: Duration,
  patience: Duration,  // how late a segment may be
}

// The latest news of an encoder.
pub type Report =
  | unheard
  | no_list(Text)
  | no_file(Text)
  | listed(offers: Frozen<List<Offer>>, has_ended: Bool)

pub data Situation {
  primary: Report,
  backup: Report,
  lag: Duration,  // how far the published list has fallen behind real time
  now: Moment,
}

pub type Move = wait | card(reason: Text) | footage(Offer, reason: Text)

// Whether an encoder has a segment that can go out next.
type Finding = ready(Offer) | trouble(Trouble)

type Trouble =
  | unheard
  | no_list(Text)
  | no_file(Text)
  | stalled
  | ended
  | skipped(Duration)
  | too_long(Duration)
  | clock_ahead(Duration)

table Trouble.text(self) -> Text {
  :unheard           => "hasn't answered yet"
  :no_list(why)      => "has no usable list ({why})"
  :no_file(why)      => "has a file that can't be fetched ({why})"
  :stalled           => "stalled"
  :ended             => "ended its list"
  :skipped(gap)      => "skipped {gap} past the boundary"
  :too_long(length)  => "has a segment of {length}, which is over the target"
  :clock_ahead(lead) => "lists footage from {lead} in the future"
}

// A switch costs viewers a break, so trouble that often passes is given until the deadline.
table Trouble.may_pass(self) -> Bool {
  :unheard or :no_list(_) or :stalled                                     => true
  :no_file(_) or :ended or :skipped(_) or :too_long(_) or :clock_ahead(_) => false
}

// The lag at which the next segment is overdue: it takes its own length to make, and may be late.
pub fn Policy.max_lag(self) -> Duration { @ladder.target() + @patience }

// An encoder that takes longer to send a segment than to play it can't keep up.
pub fn Policy.fetch_limit(self) -> Duration { max(@ladder.target(), @patience) }

// The longest that viewers wait for an entry: until it's overdue, and then for one fetch.
pub fn Policy.max_standstill(self) -> Duration {
  // A player holds three segments, and runs dry only if the operator asks for more patience.
  claim if @patience <= @ladder.target() { result <= @ladder.target() * 3 }

  @max_lag() + @fetch_limit()
}

fn Situation.report(self, encoder: Encoder) -> read Report {
  match encoder {
    :primary => @primary
    :backup => @backup
  }
}

pub fn next_move(policy: Policy, published: Timeline, situation: Situation) -> Move {
  // There's no more waiting once the segment is overdue.
  claim if situation.lag >= policy.max_lag() { result is not :wait }

  // The timeline takes whatever footage is chosen.
  claim if result is :footage(offer, _) { published.accepts(:footage(offer.footage())) }

  on_air = published.on_air() else return join(policy, published, situation)
  carry_on(policy, published, situation, on_air)
}

// Stays with the active encoder for as long as it works, even if that's the backup.
fn carry_on(policy: Policy, published: Timeline, situation: Situation, on_air: Footage) -> Move {
  (active, edge) = (on_air.encoder, on_air.stretch.end)
  trouble = match find(policy, published, situation, active, edge) {
    :ready(offer) => return :footage(offer, "{active} restarted or marked a discontinuity")
    :trouble(found) => found
  }

  is_overdue = situation.lag >= policy.max_lag()
  if trouble.may_pass() and not is_overdue { return :wait }

  standby: Encoder = if active is :primary { :backup } else { :primary }
  reason = "{active} {trouble.text()}"
  match find(policy, published, situation, standby, edge) {
    :ready(offer) => :footage(offer, reason)
    :trouble(other) if is_overdue => :card("{reason}, and {standby} {other.text()}")
    :trouble(_) => :wait
  }
}

// Finds a way into the match, at the start of the broadcast or from the card.
fn join(policy: Policy, published: Timeline, situation: Situation) -> Move {
  is_overdue = situation.lag >= policy.max_lag()
  if not is_overdue and (situation.primary is :unheard or situation.backup is :unheard) {
    return :wait
  }

  // The card stands in for the match, so viewers come back no further behind than they were.
  edge = published.shown_until
  wanted = if edge is some(end) { end + published.time_on_card() } else { situation.now }
  primary = find(policy, published, situation, :primary, wanted)
  backup = find(policy, published, situation, :backup, wanted)

  // At the start either may have just listed a segment, so it takes more to pass over the primary.
  margin = if edge is none { policy.max_lag() } else { tolerance }
  offer = match (primary, backup) {
    (:ready(a), :ready(b)) => if distance(b, wanted) + margin < distance(a, wanted) { b } else { a }
    (:ready(only), _) | (_, :ready(only)) => only
    (:trouble(a), :trouble(b)) => {
      return if is_overdue { :card("primary {a.text()}, and backup {b.text()}") } else { :wait }
    }
  }

  if edge is none { return :footage(offer, "{offer.encoder} is live") }

  // Cards that are owed go out before a fetch is tried, or files that hang would hold up the list.
  hole = offer.stretch().start - wanted
  card_fits = hole + tolerance >= policy.card_length and situation.lag >= policy.card_length
  if is_overdue or card_fits { return :card("no encoder has this stretch") }
  :footage(offer, "{offer.encoder} has new footage")
}

fn distance(offer: Offer, moment: Moment) -> Duration { (offer.stretch().start - moment).abs() }

// Looks for an encoder's first segment from `wanted` on. After a card, if the encoder hasn't got
// that far, its newest will do, or one that came back with more delay would never catch up.
fn find(
  policy: Policy,
  published: Timeline,
  situation: Situation,
  encoder: Encoder,
  wanted: Moment,
) -> Finding {
  claim if result is :ready(offer) { published.accepts(:footage(offer.footage())) }

  (offered, has_ended) = match situation.report(encoder) {
    :unheard => return :trouble(:unheard)
    :no_list(why) => return :trouble(:no_list(why))
    :no_file(why) => return :trouble(:no_file(why))
    :listed(all, is_over) => (all, is_over)
  }

  nothing_new: Finding = :trouble(if has_ended { :ended } else { :stalled })
  newest = offered.last() else return nothing_new

  // After a card there's no reason to be far behind, and the oldest files may already be gone.
  recent = newest.stretch().end - policy.max_lag() * 2
  from = if published.on_air() is none { max(wanted, recent) } else { wanted }
  offer = offered.first_where(each => each.stretch().is_after(from)) else newest
  stretch = offer.stretch()

  if published.shown_until is some(edge) {
    if not stretch.is_after(edge) { return nothing_new }
    if published.on_air() is not none and not is_same_moment(stretch.start, edge) {
      return :trouble(:skipped(stretch.start - edge))
    }
  } else if has_ended {
    return nothing_new  // The list is left over from an earlier broadcast.
  }

  // An encoder whose clock is ahead stamps old footage as new. Joining it would repeat that, and
  // then shut out the other encoder until real time caught up.
  lead = newest.stretch().end - situation.now
  if lead > max_clock_lead and published.on_air()?.encoder != encoder {
    return :trouble(:clock_ahead(lead))
  }

  if not policy.ladder.allows(stretch.length()) { return :trouble(:too_long(stretch.length())) }
  :ready(offer)
}
