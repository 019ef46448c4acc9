import ./samples { stretch }

fn listing_of(first_number: Size, times: [(Int, Int)]) -> Listing {
  var segments = List<Segment>()
  for index, (start, end) in times {
    number = first_number + index
    segments.push(Segment {
      number,
      stretch: stretch(start, end),
      uri: "{number}.ts",
      is_marked: false,
    })
  }

  Listing { segments, has_ended: false }
}

test "qualities are matched by time, whatever their numbers" {
  high = listing_of(10, [(0, 2000), (2000, 4000), (4000, 6000), (6000, 8000)])
  low = listing_of(50, [(2010, 4010), (4010, 5000), (6000, 8000), (8000, 10_000)])
  expect common(:backup, [high, low]).map(offer => offer.footage()) == [
    Footage { encoder: :backup, stretch: stretch(2000, 4000), numbers: [11, 50], is_marked: false },
    Footage { encoder: :backup, stretch: stretch(6000, 8000), numbers: [13, 52], is_marked: false },
  ]
}

test "a break in one quality is a break in all" {
  high = listing_of(0, [(0, 2000)])
  var low = listing_of(0, [(0, 2000)])
  low.segments[0].is_marked = true
  expect common(:primary, [high, low])[0].footage().is_marked
}

type Tick = Int where 0 <= it <= 8  // in steps of half the tolerance

test "matches a plain search, in lists that aren't in order" (
  high: List<(Tick, Tick)>,
  low: List<(Tick, Tick)>,
) {
  listings = [high, low].map(ticks => listing_of(0, ticks.map(((a, b)) => (25 * a, 2000 + 25 * b))))
  expected = high
    .filter(((a, b)) => low.any(((c, d)) => (a - c).abs() <= 2 and (b - d).abs() <= 2))
    .sorted_by(((a, _)) => a)
    .map(((a, b)) => stretch(25 * a, 2000 + 25 * b))

  found = common(:primary, listings)
  expect found.map(offer => offer.stretch()) == expected
  for offer in found {
    other = offer.segments[1].stretch
    expect (other.start - offer.stretch().start).abs() <= 50ms
    expect (other.end - offer.stretch().end).abs() <= 50ms
  }
}
