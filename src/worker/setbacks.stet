// What's tried next after a fetch has failed, and when that's forgotten.
import /src/feed { Cause, Problem }
import /src/offers { Offer }
import /src/policy { Policy }
import /src/situation { Situation }
import /src/timeline { Encoder, Stretch, Timeline }

// A failed fetch is held against its encoder until the other encoder has had its turn.
pub type Setbacks { by_encoder: Map<Encoder, Retry> = Map() }

// What may still be tried of an encoder. Each further failure leaves it less.
type Retry =
  | later(than: Moment, stride: Duration)  // what follows the footage that a pause has cost
  | newest                                 // Nothing has to match a card, so this is worth a try.
  | nothing(why: Text)

// How a step of publishing ended.
pub type Step =
  | waited
  | showed_card(followed_footage: Bool, spent_on_earlier: Duration)
  | showed_footage
  | failed(Offer, Problem)
  | interrupted  // by an order

// Whether a fetch failed because its segment left the list while viewers were behind for a pause.
type Departure = certain | likely | possible | no

pub fn Setbacks.new() -> Setbacks { Setbacks {} }

// Leaves the planner only the footage that may still be tried.
pub fn Setbacks.narrow(self, take situation: Situation) -> Situation {
  for encoder, retry in @by_encoder {
    edit known = situation.of(encoder)
    known.report = match retry {
      :later(than, _) => known.report.since(than)
      :newest => known.report.only_newest()
      :nothing(why) => :no_file(why)
    }
  }

  situation
}

// Returns these setbacks, with nothing left to try of an encoder whose fetch is still running.
pub fn Setbacks.without(take self, slow: Encoder) -> Setbacks {
  @by_encoder[slow] = :nothing("it's taking too long")
  self
}

// This is the only way in which a setback is added or forgotten. It's given the timeline and the
// situation as they are after the step, with nothing left out of the lists.
pub fn Setbacks.note(
  edit self,
  step: Step,
  policy: Policy,
  published: Timeline,
  situation: Situation,
) {
  match step {
    :waited | :showed_footage => @by_encoder.clear()

    // The first card takes the place of the segment that failed. After that, a slow disk may leave
    // no time for a wait.
    :showed_card(followed_footage, spent) => if followed_footage
        or spent >= policy.max_spent_on_cards() {
      @by_encoder.clear()
    }
    :failed(offer, problem) => @note_failure(offer, problem, policy, published, situation)
    :interrupted => {}
  }

  // A segment that left the list after a pause won't be tried again, so it isn't waited for.
  if published.on_air() is some(shown) and policy.is_long(situation.behind) {
    @by_encoder.retain((encoder, _) => not situation.of(encoder).report.is_past(shown.stretch.end))
  }
}

fn Setbacks.note_failure(
  edit self,
  offer: Offer,
  problem: Problem,
  policy: Policy,
  published: Timeline,
  situation: Situation,
) {
  (encoder, stretch) = (offer.encoder, offer.stretch())
  left = departure(offer, problem.cause, policy, situation)
  retry = if situation.of(encoder).report.newest() == offer {
    Retry.nothing(problem.text)
  } else if published.on_air() is not none {
    retry_in_match(stretch, left, problem.text)
  } else {
    retry_from_card(@by_encoder.get(encoder), stretch, left, problem.text)
  }

  @by_encoder[encoder] = retry

  // The other list has most likely moved on too, and another fetch in vain would cost a segment.
  if left is :certain
      and published.on_air() is none
      and situation.of(encoder.other()).report.oldest() is some(oldest) {
    @pass_over(encoder.other(), max(stretch.end, oldest.stretch().end))
  }
}

fn departure(offer: Offer, cause: Cause, policy: Policy, situation: Situation) -> Departure {
  if not policy.is_long(situation.behind) { return :no }

  was_oldest = not situation.is_heard_since_pause(policy, offer.encoder)
    or (situation.of(offer.encoder).report.oldest() is some(oldest)
      and oldest.stretch().start >= offer.stretch().start)
  match cause {
    :too_slow => :no
    :unlisted => :certain
    :other => if was_oldest { :likely } else { :possible }
  }
}

// While footage is on air, no other segment can take the place of the one that failed. But a list
// that starts after it shows that the pause has cost it, which brings the card at once.
fn retry_in_match(failed: Stretch, left: Departure, why: Str) -> Retry {
  if left is :certain { :later(failed.end, 0s) } else { :nothing(why) }
}

// From the card, or at the start, the next segment is tried if this one left the list, and
// otherwise the newest. `earlier` is what the last failure left.
fn retry_from_card(earlier: Retry?, failed: Stretch, left: Departure, why: Str) -> Retry {
  match earlier {
    none => if left is :certain | :likely { :later(failed.end, 0s) } else { :newest }

    // A list that moves on faster than its oldest files can be tried would be chased for ever, so
    // more is passed over each time. That comes to a whole segment at the fifth failure.
    some(:later(than, stride)) => if left is not :no and than < failed.end {
      :later(failed.end + stride, stride * 2 + failed.length() / 4)
    } else {
      :newest
    }
    some(:newest | :nothing(_)) => :nothing(why)
  }
}

// Leaves out an encoder's footage up to this moment, unless it has been left with less already.
fn Setbacks.pass_over(edit self, encoder: Encoder, until: Moment) {
  edit retry = @by_encoder.get_or_insert(encoder, :later(until, 0s))
  if retry is :later(than, stride) { retry = :later(max(than, until), stride) }
}
