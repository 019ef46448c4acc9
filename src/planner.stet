// Decides what to publish next, and why.
import ./clock_lead
import ./cover { Cover, Covered }
import ./offers { Offer }
import ./policy { Policy }
import ./report { Report }
import ./situation { Situation }
import ./timeline { Encoder, Footage, Stretch, Timeline, is_same_moment, tolerance }
import ./trouble { Trouble }

// How old footage may be and still open a broadcast, if its encoder hasn't been seen to be live.
const max_opening_age = 60s

pub type Move = wait | card(reason: Text) | footage(Offer, reason: Text)

// Whether an encoder has a segment that can go out next.
type Finding = ready(Offer) | trouble(Trouble)

spec fn offers_in(report: Report) -> [Offer] {
  if report is :listed(offered, _, _) { offered } else { [] }
}

spec fn fits_target(policy: Policy, offer: Offer) -> Bool {
  offer.stretch().end - offer.stretch().start < policy.ladder.target() + 500ms
}

spec fn is_new(offer: Offer, edge: Moment) -> Bool {
  edge - offer.stretch().start <= 50ms and offer.stretch().end - edge > 50ms
}

// Whether an encoder lists a playable segment that starts at this boundary.
spec fn has_match(policy: Policy, report: Report, edge: Moment) -> Bool {
  any offer in offers_in(report) {
    is_new(offer, edge) and offer.stretch().start - edge <= 50ms and fits_target(policy, offer)
  }
}

spec fn has_sound_clock(situation: Situation, encoder: Encoder) -> Bool {
  situation.of(encoder).lead <= 5s and every offer in offers_in(situation.of(encoder).report) {
    offer.stretch().end - situation.now <= 5s
  }
}

spec fn may_open(situation: Situation, encoder: Encoder, offer: Offer) -> Bool {
  situation.now - offer.stretch().end <= 60s or situation.of(encoder).is_live
}

spec fn is_allowed(situation: Situation, encoder: Encoder) -> Bool {
  choice = situation.control.order.choice
  choice is :auto or if encoder is :primary { choice is :primary } else { choice is :backup }
}

spec fn is_card_ordered(situation: Situation) -> Bool {
  situation.control.order.choice is :card
    or situation.control.order.card_ordered_at != situation.control.cover.shown_for
}

spec fn covered_in(situation: Situation, encoder: Encoder) -> Covered {
  cover = situation.control.cover
  if encoder is :primary { cover.primary.covered } else { cover.backup.covered }
}

spec fn is_uncovered(situation: Situation, encoder: Encoder, offer: Offer) -> Bool {
  covered = covered_in(situation, encoder)
  by_time = situation.control.cover.by_time
  (covered is :nothing or (covered is :until(end) and is_new(offer, end)))
    and (by_time is :nothing or (by_time is :over_by(last) and offer.stretch().end - last > 50ms))
}

// Whether the operator's orders leave all of an encoder's footage from this boundary on.
spec fn is_free_from(situation: Situation, encoder: Encoder, edge: Moment) -> Bool {
  covered = covered_in(situation, encoder)
  by_time = situation.control.cover.by_time
  not is_card_ordered(situation)
    and is_allowed(situation, encoder)
    and (covered is :nothing or (covered is :until(end) and end <= edge))
    and (by_time is :nothing or (by_time is :over_by(last) and last <= edge))
}

// Whether an encoder is working and may be used, and has got past what viewers have seen.
spec fn can_join(
  policy: Policy,
  published: Timeline,
  situation: Situation,
  encoder: Encoder,
) -> Bool {
  report = situation.of(encoder).report
  offers_in(report).last() is some(newest)
    and not is_card_ordered(situation)
    and is_allowed(situation, encoder)
    and is_uncovered(situation, encoder, newest)
    and has_sound_clock(situation, encoder)
    and (every offer in offers_in(report) { fits_target(policy, offer) })
    and if published.shown_until is some(edge) {
      is_new(newest, edge) and published.time_on_card() >= 0s
    } else {
      report is :listed(_, false, _) and may_open(situation, encoder, newest)
    }
}

// Whether a pause has lasted a segment, and an encoder has since dropped the one at this boundary.
spec fn is_dropped_in_pause(policy: Policy, situation: Situation, edge: Moment) -> Bool {
  situation.behind >= policy.ladder.target() and any encoder: Encoder {
    is_allowed(situation, encoder)
      and situation.of(encoder).lead <= 5s
      and offers_in(situation.of(encoder).report).first() is some(oldest)
      and oldest.stretch().start - edge > 50ms
  }
}

pub fn next_move(policy: Policy, published: Timeline, situation: Situation) -> Move {
  // There's no more waiting once the segment is overdue.
  claim if situation.lag >= policy.max_lag() { result is not :wait }

  // The timeline takes whatever footage is chosen.
  claim if result is :footage(offer, _) { published.accepts(:footage(offer.footage())) }

  // Footage is only ever what an encoder lists, and isn't too long for the viewers' lists.
  claim if result is :footage(offer, _) {
    fits_target(policy, offer)
      and (offers_in(situation.primary.report).has(offer)
        or offers_in(situation.backup.report).has(offer))
  }

  // No switch is made to an encoder whose clock is known to be ahead.
  claim if result is :footage(offer, _) {
    any encoder: Encoder {
      offers_in(situation.of(encoder).report).has(offer)
        and (published.on_air()?.encoder == encoder or situation.of(encoder).lead <= 5s)
    }
  }

  // Footage from over a minute ago only opens the broadcast if its encoder is live.
  claim if published.shown_until is none and result is :footage(offer, _) {
    any encoder: Encoder {
      offers_in(situation.of(encoder).report).has(offer) and may_open(situation, encoder, offer)
    }
  }

  // Footage is never from an encoder that's ruled out, or part of what an ordered card covered.
  claim if result is :footage(offer, _) {
    not is_card_ordered(situation) and any encoder: Encoder {
      offers_in(situation.of(encoder).report).has(offer)
        and is_allowed(situation, encoder)
        and is_uncovered(situation, encoder, offer)
    }
  }

  // An ordered card replaces footage with no wait, and follows another card as soon as one is due.
  claim if is_card_ordered(situation) {
    (result is :card(_))
      == (published.entries.is_empty()
        or published.on_air() is not none
        or situation.lag >= min(policy.card_length, policy.max_lag()))
  }

  // The ordered encoder takes over, with no wait, whenever it has the matching segment.
  claim if published.on_air() is some(shown) and not is_allowed(situation, shown.encoder) {
    every encoder: Encoder {
      if is_free_from(situation, encoder, shown.stretch.end)
          and has_match(policy, situation.of(encoder).report, shown.stretch.end)
          and has_sound_clock(situation, encoder) {
        result is :footage(offer, _) and offers_in(situation.of(encoder).report).has(offer)
      }
    }
  }

  // The encoder on air is kept, with no wait, whenever it has the matching segment.
  claim if published.on_air() is some(shown)
      and is_free_from(situation, shown.encoder, shown.stretch.end)
      and has_match(policy, situation.of(shown.encoder).report, shown.stretch.end) {
    result is :footage(offer, _) and offers_in(situation.of(shown.encoder).report).has(offer)
  }

  // The card never cuts into the match while an encoder that may be used has that segment. After a
  // bad file or an ended list, there's no wait for it either.
  claim every encoder: Encoder {
    if published.on_air() is some(shown)
        and is_free_from(situation, encoder, shown.stretch.end)
        and has_match(policy, situation.of(encoder).report, shown.stretch.end)
        and has_sound_clock(situation, encoder) {
      if situation.of(shown.encoder).report is :no_file(_) | :listed(_, true, _) {
        result is :footage(_, _)
      } else {
        result is not :card(_)
      }
    }
  }

  // A working encoder is joined at the start, and from the card as soon as no card is owed, or the
  // owed ones have taken a segment to write.
  claim every encoder: Encoder {
    if published.on_air() is none
        and can_join(policy, published, situation, encoder)
        and (situation.primary.report is not :unheard or not is_allowed(situation, :primary))
        and (situation.backup.report is not :unheard or not is_allowed(situation, :backup))
        and (published.shown_until is none
          or situation.lag < min(policy.card_length, policy.max_lag())
          or situation.spent_on_cards >= policy.ladder.target()) {
      result is :footage(_, _)
    }
  }

  // The card never cuts into the match before a segment is overdue, unless it's ordered or a pause
  // has cost that segment.
  claim if published.on_air() is some(shown) and result is :card(_) {
    situation.lag >= policy.max_lag()
      or is_card_ordered(situation)
      or is_dropped_in_pause(policy, situation, shown.stretch.end)
  }

  // If both have since listed later footage, there's then no wait in which they'd drop more.
  claim if published.on_air() is some(shown)
      and is_dropped_in_pause(policy, situation, shown.stretch.end)
      and every encoder: Encoder {
        situation.paused - situation.of(encoder).paused < policy.ladder.target()
          and offers_in(situation.of(encoder).report).last() is some(newest)
          and is_new(newest, shown.stretch.end)
      } {
    result is not :wait
  }

  // After that card, no working encoder's oldest footage is passed over, unless it's covered.
  claim every encoder: Encoder {
    if published.on_air() is none
        and published.shown_until is some(edge)
        and is_dropped_in_pause(policy, situation, edge)
        and situation.behind >= published.time_on_card()
        and can_join(policy, published, situation, encoder)
        and is_free_from(situation, encoder, edge)
        and offers_in(situation.of(encoder).report).first() is some(oldest)
        and is_new(oldest, edge)
        and result is :footage(offer, _) {
      offer.stretch().start - max(oldest.stretch().start, edge) <= 100ms
    }
  }

  if situation.control.wants_card() {
    is_first = not (published.entries.last()?.content is some(:card(_)))
    is_due = situation.lag >= policy.max_wait(situation.control)
    return if is_first or is_due { :card("the operator chose the card") } else { :wait }
  }

  on_air = published.on_air() else return join(policy, published, situation)
  carry_on(policy, published, situation, on_air)
}

// Stays with the active encoder for as long as it works, even if that's the backup. That's the one
// on air, unless the operator has chosen the other.
fn carry_on(policy: Policy, published: Timeline, situation: Situation, on_air: Footage) -> Move {
  (shown, edge) = (on_air.encoder, on_air.stretch.end)
  active = if situation.control.order.choice.allows(shown) { shown } else { shown.other() }
  trouble = match find(policy, published, situation, active, edge) {
    :ready(offer) if active != shown => return :footage(offer, "the operator chose {active}")
    :ready(offer) => return :footage(offer, "{active} restarted or marked a discontinuity")
    :trouble(found) => found
  }

  is_overdue = situation.lag >= policy.max_lag()
  if trouble.may_pass()
      and not is_overdue
      and not has_stalled_through_pause(policy, situation, active, trouble, edge) {
    return :wait
  }

  other = match find(policy, published, situation, active.other(), edge) {
    :ready(offer) => return :footage(offer, "{active} {trouble.text()}")
    :trouble(found) => found
  }

  if is_missed_in_pause(policy, situation, active, trouble, other, edge) {
    return :card("the next segment left the lists while the worker was paused")
  }

  if is_overdue { :card(both(active, trouble, other)) } else { :wait }
}

// A stall that has outlasted a pause isn't waited out again if the other list would move on.
fn has_stalled_through_pause(
  policy: Policy,
  situation: Situation,
  active: Encoder,
  trouble: Trouble,
  edge: Moment,
) -> Bool {
  trouble is :stalled
    and situation.is_heard_since_pause(policy, active)
    and situation.behind >= policy.max_lag()
    and situation.of(active.other()).report.is_past(edge - policy.max_lag())
}

// Whether there's no point in waiting for a segment that neither encoder has ready. One whose fetch
// failed may still be had.
fn is_missed_in_pause(
  policy: Policy,
  situation: Situation,
  active: Encoder,
  trouble: Trouble,
  other: Trouble,
  edge: Moment,
) -> Bool {
  trouble is not :no_file(_)
    and other is not :no_file(_)
    and situation.is_heard_since_pause(policy, active)
    and has_list_moved_on_in_pause(policy, situation, edge)
}

fn has_list_moved_on_in_pause(policy: Policy, situation: Situation, edge: Moment) -> Bool {
  claim result == is_dropped_in_pause(policy, situation, edge)

  policy.is_long(situation.behind) and Encoder.all.any(encoder => {
    situation.control.order.choice.allows(encoder)
      and situation.of(encoder).lead <= clock_lead.max_lead
      and situation.of(encoder).report.is_past(edge)
  })
}

// Whether the cards are down to a pause more than to the encoders. They then stand in for nothing
// that's still listed.
fn is_catching_up_on_pause(policy: Policy, published: Timeline, situation: Situation) -> Bool {
  published.shown_until is some(edge)
    and has_list_moved_on_in_pause(policy, situation, edge)
    and situation.behind >= published.time_on_card()
}

// Finds a way into the match, at the start of the broadcast or from the card.
fn join(policy: Policy, published: Timeline, situation: Situation) -> Move {
  is_overdue = situation.lag >= policy.max_lag()

  // The card stands in for the match, so viewers come back no further behind than they were.
  edge = published.shown_until
  catches_up = is_catching_up_on_pause(policy, published, situation)
  stood_in_for = if catches_up { 0s } else { published.time_on_card() }
  wanted = if edge is some(end) { end + stood_in_for } else { situation.now }
  primary = find(policy, published, situation, :primary, wanted)
  backup = find(policy, published, situation, :backup, wanted)
  if not is_overdue and (primary is :trouble(:unheard) or backup is :trouble(:unheard)) {
    return :wait
  }

  // At the start either may have just listed a segment, so it takes more to pass over the primary.
  margin = if edge is none { policy.max_lag() } else { tolerance }
  offer = match (primary, backup) {
    (:ready(a), :ready(b)) => if distance(b, wanted) + margin < distance(a, wanted) { b } else { a }
    (:ready(only), _) | (_, :ready(only)) => only
    (:trouble(a), :trouble(b)) => return if is_overdue {
      :card(both(:primary, a, b))
    } else {
      :wait
    }
  }

  if edge is none { return :footage(offer, "{offer.encoder} is live") }

  // Cards that are owed go out before a fetch is tried, or files that hang would hold up the list.
  hole = offer.stretch().start - wanted
  card_fits = not catches_up
    and hole + tolerance >= policy.card_length
    and situation.lag >= policy.card_length
  if (is_overdue or card_fits) and situation.spent_on_cards < policy.max_spent_on_cards() {
    return :card("no encoder has this stretch")
  }

  :footage(offer, "{offer.encoder} has new footage")
}

// The reason for a card, given the trouble with one encoder and with the other.
table both(one: Encoder, trouble: Trouble, other: Trouble) -> Text {
  _ | :ruled_out | _          => "{one.other()} {other.text()}, and the operator ruled out {one}"
  _ | _          | :ruled_out => "{one} {trouble.text()}, and the operator ruled out {one.other()}"
  _ | _          | _          => "{one} {trouble.text()}, and {one.other()} {other.text()}"
}

fn distance(offer: Offer, moment: Moment) -> Duration { (offer.stretch().start - moment).abs() }

// Looks for an encoder's segment from `wanted` on, and says why there's none that can go out.
fn find(
  policy: Policy,
  published: Timeline,
  situation: Situation,
  encoder: Encoder,
  wanted: Moment,
) -> Finding {
  claim if result is :ready(offer) { published.accepts(:footage(offer.footage())) }
  claim if result is :ready(offer) {
    fits_target(policy, offer) and offers_in(situation.of(encoder).report).has(offer)
  }

  claim if result is :ready(offer) {
    is_allowed(situation, encoder) and is_uncovered(situation, encoder, offer)
  }

  claim if result is :trouble(:unheard) {
    is_allowed(situation, encoder) and situation.of(encoder).report is :unheard
  }

  claim if result is :ready(_) {
    published.on_air()?.encoder == encoder or situation.of(encoder).lead <= 5s
  }

  claim if result is :ready(offer) and published.shown_until is none and wanted >= situation.now {
    may_open(situation, encoder, offer)
  }

  claim if published.on_air() is some(shown)
      and has_match(policy, situation.of(encoder).report, wanted)
      and wanted == shown.stretch.end
      and is_free_from(situation, encoder, wanted)
      and (encoder == shown.encoder or has_sound_clock(situation, encoder)) {
    result is :ready(_)
  }

  claim if published.on_air() is none
      and can_join(policy, published, situation, encoder)
      and wanted >= (published.shown_until else wanted) {
    result is :ready(_)
  }

  claim if result is :ready(offer)
      and published.shown_until == wanted
      and is_dropped_in_pause(policy, situation, wanted)
      and situation.behind >= published.time_on_card()
      and is_free_from(situation, encoder, wanted)
      and offers_in(situation.of(encoder).report).first() is some(oldest)
      and is_new(oldest, wanted) {
    offer.stretch() == oldest.stretch() or offer.stretch().start - wanted <= 50ms
  }

  if not situation.control.order.choice.allows(encoder) { return :trouble(:ruled_out) }

  (offered, has_ended) = match situation.of(encoder).report {
    :unheard => return :trouble(:unheard)
    :no_list(why) => return :trouble(:no_list(why))
    :no_file(why) => return :trouble(:no_file(why))
    :listed(all, is_over, _) => (all, is_over)
  }

  newest = offered.last() else return :trouble(nothing_new(has_ended))
  from = where_to_look(policy, published, situation, encoder, wanted, newest.stretch())

  // If the encoder hasn't got that far, its newest may do, or one that came back from an outage
  // with more delay would never catch up.
  offer = choose(policy, offered, from, situation.control.cover) else newest
  (stretch, last) = (offer.stretch(), newest.stretch())
  misfit = match published.shown_until {
    some(edge) => refusal_to_follow(published, edge, stretch, has_ended)
    none => refusal_to_open(situation, encoder, last, has_ended)
  }

  refusal = misfit else refusal_to_show(policy, published, situation, encoder, stretch, last)
  if refusal is some(trouble) { :trouble(trouble) } else { :ready(offer) }
}

// Footage on air has to be followed at its boundary. Otherwise the search may start later.
fn where_to_look(
  policy: Policy,
  published: Timeline,
  situation: Situation,
  encoder: Encoder,
  wanted: Moment,
  newest: Stretch,
) -> Moment {
  if published.on_air() is not none { return wanted }

  // After a card there's no reason to be far behind, and the oldest files may already be gone.
  // But a pause puts the cards that much further behind, and mustn't cost viewers any of the match.
  recent = if is_catching_up_on_pause(policy, published, situation) {
    wanted
  } else {
    max(wanted, newest.end - policy.max_lag() * 2 - situation.paused)
  }

  situation.control.cover.past_listed(encoder, recent)
}

// Returns the first segment from this moment on that wasn't over under the card. An encoder that
// restarted may list one boundary twice, and an overlong segment mustn't hide a good one.
fn choose(policy: Policy, offered: [Offer], from: Moment, cover: Cover) -> Offer? {
  for each in offered {
    if can_follow(policy, each.stretch(), from) and not cover.was_over(each.stretch()) {
      return each
    }
  }

  offered.first_where(each => each.stretch().is_after(from) and not cover.was_over(each.stretch()))
}

fn can_follow(policy: Policy, stretch: Stretch, edge: Moment) -> Bool {
  is_same_moment(stretch.start, edge)
    and stretch.is_after(edge)
    and policy.ladder.allows(stretch.length())
}

fn nothing_new(has_ended: Bool) -> Trouble {
  if has_ended { :ended } else { :stalled }
}

// Why a segment can't come after the footage that viewers have seen, which ends at `edge`.
fn refusal_to_follow(
  published: Timeline,
  edge: Moment,
  stretch: Stretch,
  has_ended: Bool,
) -> Trouble? {
  if not stretch.is_after(edge) { return nothing_new(has_ended) }
  if published.on_air() is not none and not is_same_moment(stretch.start, edge) {
    return :skipped(stretch.start - edge)
  }

  none
}

// Why an encoder can't give a broadcast its first footage: its list is left over from another.
fn refusal_to_open(
  situation: Situation,
  encoder: Encoder,
  newest: Stretch,
  has_ended: Bool,
) -> Trouble? {
  if has_ended { return :ended }
  if situation.now - newest.end > max_opening_age and not situation.of(encoder).is_live {
    return :old_footage
  }

  none
}

// Why a segment that fits the timeline still mustn't go out.
fn refusal_to_show(
  policy: Policy,
  published: Timeline,
  situation: Situation,
  encoder: Encoder,
  stretch: Stretch,
  newest: Stretch,
) -> Trouble? {
  // An encoder whose clock is ahead stamps old footage as new. Joining it would repeat that, and
  // then shut out the other encoder until real time caught up.
  lead = max(newest.end - situation.now, situation.of(encoder).lead)
  if lead > clock_lead.max_lead and published.on_air()?.encoder != encoder {
    return :clock_ahead(lead)
  }

  if not policy.ladder.allows(stretch.length()) { return :too_long(stretch.length()) }
  if situation.control.cover.hides(encoder, stretch) { return :covered }
  none
}
