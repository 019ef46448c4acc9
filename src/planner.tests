import ./listing { Listing, Segment }
import ./observation { Observation }
import ./samples { at, footage, stretch, timeline_of, two_qualities }

fn policy() -> Policy {
  Policy { ladder: two_qualities(), card_length: 2s, patience: 2s }
}

// An encoder's list, with a segment of 2 s at each of these times.
fn listed(encoder: Encoder, starts: [Int], has_ended: Bool = false, length: Int = 2000) -> Report {
  segments = starts.map(start => {
    Segment { number: 0, stretch: stretch(start, start + length), uri: "", is_marked: false }
  })

  :listed(Frozen.of(offers.common(encoder, [Listing { segments, has_ended }])), has_ended, none)
}

// Describes the next move, a minute after kick-off.
fn decide(published: Timeline, lag: Duration, primary: Report, backup: Report) -> Text {
  situation = Situation {
    primary: Observation { report: primary },
    backup: Observation { report: backup },
    lag,
    now: at(60_000),
  }

  match next_move(policy(), published, situation) {
    :wait => "wait"
    :card(reason) => "card: {reason}"
    :footage(offer, reason) => "{offer.encoder} {(offer.stretch().start - at(0)).ms()}: {reason}"
  }
}

fn playing(encoder: Encoder) -> Timeline { timeline_of([footage(encoder, 0, 0, 2000)]) }

test "the active encoder is kept while it works" {
  active = each(Encoder.all)
  move = decide(
    playing(active),
    each(0s, 1m),
    listed(:primary, [0, 2000, 4000]),
    listed(:backup, [0, 2000]),
  )
  expect move.starts_with("{active} 2000")
}

test "a stall or a lost list is given until the deadline" {
  backup = listed(:backup, [10, 2010, 4010])
  stalled = listed(:primary, [0])
  expect decide(
    playing(:primary),
    3999ms,
    each(stalled, Report.no_list("404"), Report.unheard),
    backup,
  ) == "wait"
  expect decide(playing(:primary), 4s, stalled, backup) == "backup 2010: primary stalled"
  expect decide(playing(:primary), 4s, :no_list("404"), backup)
    == "backup 2010: primary has no usable list (404)"
}

test "trouble that won't pass brings a switch at once" {
  backup = listed(:backup, [0, 2000])
  expect decide(playing(:primary), 0s, listed(:primary, [0, 4000]), backup)
    == "backup 2000: primary skipped 2s past the boundary"
  expect decide(playing(:primary), 0s, listed(:primary, [0], has_ended: true), backup)
    == "backup 2000: primary ended its list"
  expect decide(playing(:primary), 0s, :no_file("404"), backup)
    == "backup 2000: primary has a file that can't be fetched (404)"
  expect decide(playing(:primary), 0s, listed(:primary, [2000], length: 6000), backup)
    == "backup 2000: primary has a segment of 6s, which is over the target"
}

test "an overlong segment doesn't hide a good one at the same boundary" {
  segments = [8000, 4000].map(end => {
    Segment { number: 0, stretch: stretch(2000, end), uri: "", is_marked: false }
  })

  offered = offers.common(:primary, [Listing { segments, has_ended: false }])
  expect decide(
    playing(each(Encoder.all)),
    4s,
    :listed(Frozen.of(offered), false, none),
    :no_list("404"),
  ).starts_with("primary 2000")
}

test "with no matching boundary, the card goes out at the deadline" {
  (primary, backup) = (listed(:primary, [700, 2700]), listed(:backup, [0]))
  expect decide(playing(:backup), 3999ms, primary, backup) == "wait"
  expect decide(playing(:backup), 4s, primary, backup)
    == "card: backup stalled, and primary skipped 700ms past the boundary"
}

test "a broadcast starts at the primary's newest segment, once both encoders have answered" {
  primary = listed(:primary, [52_000, 54_000])
  expect decide(Timeline.new(), 0s, primary, :unheard) == "wait"
  expect decide(Timeline.new(), 4s, primary, :unheard) == "primary 54000: primary is live"
  expect decide(Timeline.new(), 0s, primary, listed(:backup, [54_000, 56_000]))
    == "primary 54000: primary is live"
}

test "a broadcast starts on the backup if the primary is down, stale or over" {
  primary =
    each(Report.no_list("404"), listed(:primary, [0]), listed(:primary, [56_000], has_ended: true))
  expect decide(Timeline.new(), 0s, primary, listed(:backup, [56_000]))
    == "backup 56000: backup is live"
}

test "a broadcast starts with the card if neither encoder has anything" {
  expect decide(Timeline.new(), 3999ms, :no_list("404"), listed(:backup, [])) == "wait"
  expect decide(Timeline.new(), 4s, :no_list("404"), listed(:backup, []))
    == "card: primary has no usable list (404), and backup stalled"
}

test "footage opens the broadcast until it's a minute old, even after cards" {
  published = each(Timeline.new(), timeline_of([:card(2s)]))
  expect decide(published, 4s, listed(:primary, [-2000]), :no_list("404"))
    == "primary -2000: primary is live"
  expect decide(published, 4s, listed(:primary, [-2001]), listed(:backup, [-9000], has_ended: true))
    == "card: primary lists only old footage, and backup ended its list"
}

test "once footage has been shown, its age doesn't matter" {
  published = timeline_of([footage(:primary, 0, -94_000, -92_000), :card(2s)])
  expect decide(published, 0s, listed(:primary, [-94_000]), listed(:backup, [-90_000]))
    == "backup -90000: backup has new footage"
}

// The footage ends at 2 s, and the cards cover up to 6 s.
fn holding() -> Timeline {
  timeline_of([footage(:primary, 0, 0, 2000), :card(2s), :card(2s)])
}

test "footage comes back where the card ends, from the encoder that's nearest" {
  backup = listed(:backup, [2000, 4000, 6000, 8000])
  expect decide(holding(), 2s, listed(:primary, [6040, 8040]), backup)
    == "primary 6040: primary has new footage"
  expect decide(holding(), 2s, listed(:primary, [each(2000, 8000)]), backup)
    == "backup 6000: backup has new footage"
}

test "an encoder that's behind the card comes back, but not with what was shown" {
  expect decide(holding(), 2s, listed(:primary, [0, 2000, 4000]), :no_list(""))
    == "primary 4000: primary has new footage"
  expect decide(holding(), 2s, listed(:primary, [-2000, 0, 1000]), :no_list("")) == "wait"
}

test "a hole is filled with cards, but never ahead of real time" {
  primary = listed(:primary, [8000])
  expect decide(holding(), 2s, primary, :no_list("")) == "card: no encoder has this stretch"
  expect decide(holding(), 1999ms, primary, :no_list("")) == "primary 8000: primary has new footage"
}

test "a card that's overdue goes out before any fetch" {
  expect decide(holding(), 4s, listed(:primary, [6000]), :no_list("")).starts_with("card")
}

test "an encoder whose clock is ahead isn't joined, even at a boundary that seems to match" {
  ahead = listed(:backup, [2000, 6000, 64_000])
  expect decide(each(Timeline.new(), playing(:primary), holding()), 4s, listed(:primary, []), ahead)
    == "card: primary stalled, and backup lists footage from 6s in the future"
}

test "the active encoder carries on if this machine's clock is set back" {
  expect decide(playing(:primary), 0s, listed(:primary, [2000, 64_000]), :unheard)
    .starts_with("primary 2000")
}
