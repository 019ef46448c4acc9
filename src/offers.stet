// Lines up one encoder's lists. A stretch of the match is only on offer once every quality has it,
// so if one quality stalls or skips, they all do.
import ./listing { Listing, Segment }
import ./timeline { Encoder, Footage, Stretch, is_same_moment, tolerance }

// `segments` has one for each quality. The first one's times are those that get published.
pub data Offer { encoder: Encoder, segments: List<Segment> } where not segments.is_empty()

pub fn Offer.stretch(self) -> Stretch { @segments[0].stretch }

pub fn Offer.footage(self) -> Footage {
  Footage {
    encoder: @encoder,
    stretch: @stretch(),
    numbers: @segments.map(segment => segment.number),
    is_marked: @segments.any(segment => segment.is_marked),
  }
}

// Returns what all the lists have in common, earliest first.
pub fn common(encoder: Encoder, listings: [Listing]) -> List<Offer> {
  require not listings.is_empty()

  by_time = listings.map(each => each.segments.sorted_by(segment => segment.stretch.start))
  by_time[0].filter_map(first => {
    var segments: List<Segment> = [first]
    for others in by_time[1..] { segments.push(try counterpart(others, first.stretch)) }
    Offer { encoder, segments }
  })
}

// Finds the segment that has the same boundaries, in a list that's sorted by time.
fn counterpart(segments: [Segment], wanted: Stretch) -> Segment? {
  from = segments.partition_point(segment => wanted.start - segment.stretch.start > tolerance)
  for segment in segments[from..] {
    if not is_same_moment(segment.stretch.start, wanted.start) { break }
    if is_same_moment(segment.stretch.end, wanted.end) { return segment }
  }

  none
}
