// Decides what to publish next, and why.
import ./ladder { Ladder }
import ./offers { Offer }
import ./timeline { Encoder, Timeline, is_same_moment }

pub data Policy {
  ladder: Ladder,
  card_length: Duration,
  patience: Duration,  // how late a segment may be
}

// The latest news of an encoder.
pub type Report =
  | unheard
  | no_list(Text)
  | no_file(Text)
  | listed(offers: Frozen<List<Offer>>, has_ended: Bool)

pub data Situation {
  primary: Report,
  backup: Report,
  lag: Duration,  // how far the published list has fallen behind real time
  now: Moment,
}

pub type Move = wait | card(reason: Text) | footage(Offer, reason: Text)

// Whether an encoder has a segment that can go out next.
type Finding = ready(Offer) | trouble(Trouble)

type Trouble =
  | unheard
  | no_list(Text)
  | no_file(Text)
  | stalled
  | ended
  | skipped(Duration)
  | too_long(Duration)

table Trouble.text(self) -> Text {
  :unheard          => "hasn't answered yet"
  :no_list(why)     => "has no usable list ({why})"
  :no_file(why)     => "has a file that can't be fetched ({why})"
  :stalled          => "stalled"
  :ended            => "ended its list"
  :skipped(gap)     => "skipped {gap} past the boundary"
  :too_long(length) => "has a segment of {length}, which is over the target"
}

// A switch costs viewers a break, so trouble that often passes is given until the deadline.
table Trouble.may_pass(self) -> Bool {
  :unheard or :no_list(_) or :stalled                  => true
  :no_file(_) or :ended or :skipped(_) or :too_long(_) => false
}

// The lag at which the next segment is overdue: it takes its own length to make, and may be late.
pub fn Policy.max_lag(self) -> Duration { @ladder.target() + @patience }

fn Situation.report(self, encoder: Encoder) -> read Report {
  match encoder {
    :primary => @primary
    :backup => @backup
  }
}

pub fn next_move(policy: Policy, published: Timeline, situation: Situation) -> Move {
  // The list never stands still past its deadline.
  claim if situation.lag >= policy.max_lag() { result is not :wait }

  // The timeline takes whatever footage is chosen.
  claim if result is :footage(offer, _) { published.accepts(:footage(offer.footage())) }

  on_air = published.on_air() else return :card("nothing is on air")
  carry_on(policy, situation, on_air.encoder, on_air.stretch.end)
}

// Stays with the active encoder for as long as it works, even if that's the backup.
fn carry_on(policy: Policy, situation: Situation, active: Encoder, edge: Moment) -> Move {
  trouble = match find_match(policy, situation.report(active), edge) {
    :ready(offer) => return :footage(offer, "{active} restarted or marked a discontinuity")
    :trouble(found) => found
  }

  is_overdue = situation.lag >= policy.max_lag()
  if trouble.may_pass() and not is_overdue { return :wait }

  standby: Encoder = if active is :primary { :backup } else { :primary }
  reason = "{active} {trouble.text()}"
  match find_match(policy, situation.report(standby), edge) {
    :ready(offer) => :footage(offer, reason)
    :trouble(other) if is_overdue => :card("{reason}, and {standby} {other.text()}")
    :trouble(_) => :wait
  }
}

// Looks for the segment that starts where the published footage ends.
fn find_match(policy: Policy, report: Report, edge: Moment) -> Finding {
  (offered, has_ended) = match report {
    :unheard => return :trouble(:unheard)
    :no_list(why) => return :trouble(:no_list(why))
    :no_file(why) => return :trouble(:no_file(why))
    :listed(all, is_over) => (all, is_over)
  }

  offer = offered.first_where(each => each.stretch().is_after(edge))
    else return :trouble(if has_ended { :ended } else { :stalled })
  stretch = offer.stretch()
  if not is_same_moment(stretch.start, edge) { return :trouble(:skipped(stretch.start - edge)) }
  if not policy.ladder.allows(stretch.length()) { return :trouble(:too_long(stretch.length())) }
  :ready(offer)
}
