import /src/listing { Listing, Segment }
import /src/observation { Observation }
import /src/samples { at, footage, stretch, timeline_of, two_qualities }

fn policy() -> Policy {
  Policy { ladder: two_qualities(), card_length: 2s, patience: 2s }
}

// Slot N is the 2 s that start 2N s after kick-off.
fn offers_of(encoder: Encoder, slots: [Int]) -> List<Offer> {
  segments = slots.map(slot => {
    Segment {
      number: 0,
      stretch: stretch(2000 * slot, 2000 * slot + 2000),
      uri: "",
      is_marked: false,
    }
  })

  offers.common(encoder, [Listing { segments, has_ended: false }])
}

// Both encoders list slots 1 to 9, and viewers are this far behind for a pause.
fn situation(behind: Duration) -> Situation {
  [primary, backup] = [Encoder.primary, Encoder.backup].map(encoder => {
    offered = offers_of(encoder, List.filled_by(9, i => 1 + i))
    Observation { report: :listed(Frozen.of(offered), false, none) }
  }) else panic("there are two")

  Situation { primary, backup, lag: 0s, now: at(20_000), behind }
}

fn failed(slot: Int, cause: Cause = :other) -> Step {
  :failed(offers_of(:primary, [slot])[0], Problem { text: "a reason", cause })
}

// The first slot that's left to try on each encoder after these steps. Slot 0 has been shown.
fn left_after(steps: [Step], behind: Duration = 0s, is_on_card: Bool = true) -> List<Int?> {
  var published = timeline_of([footage(:primary, 0, 0, 2000)]), setbacks = Setbacks.new()
  if is_on_card { expect published.add(:card(2s), "a reason", at(0)) }
  for step in steps { setbacks.note(step, policy(), published, situation(behind)) }

  narrowed = setbacks.narrow(situation(behind))
  Encoder.all.map(encoder => {
    narrowed.of(encoder).report.span().map(span => (span.start - at(0)).ms() / 2000)
  })
}

test "while footage is on air, a failure leaves just the other encoder" {
  expect left_after([failed(1)], each(0s, 30s), is_on_card: false) == [none, 1]
}

test "from the card, the newest is tried next, and then nothing" {
  expect left_after([failed(1)]) == [9, 1]
  expect left_after([failed(1), failed(9)]) == [none, 1]
  expect left_after([each(failed(1, :too_slow), failed(2))], behind: 30s) == [9, 1]
}

test "after a pause the oldest gives way to the next, and from the fifth failure to more" {
  steps = List.filled_by(5, i => failed(1 + i))
  expect left_after(steps[..1], behind: 30s) == [2, 1]
  expect left_after(steps[..4], behind: 30s) == [5, 1]
  expect left_after(steps, behind: 30s) == [7, 1]
}

test "a segment that has left its list is passed over in the other's too, but only from the card" {
  expect left_after([failed(1, :unlisted)], behind: 30s) == [2, 2]
  expect left_after([failed(1, :unlisted)], behind: 30s, is_on_card: false) == [2, 1]
}

test "a failure is forgotten at the next wait or entry, but not for an order or an owed card" {
  forgets =
    each(Step.waited, Step.showed_footage, Step.showed_card(true, 0s), Step.showed_card(false, 2s))
  expect left_after([failed(9), forgets]) == [1, 1]
  expect left_after([failed(9), each(Step.interrupted, Step.showed_card(false, 1999ms))])
    == [none, 1]
}
