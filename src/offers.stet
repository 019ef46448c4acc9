// Lines up one encoder's lists. A stretch of the match is only on offer once every quality has it,
// so if one quality stalls or skips, they all do.
import ./listing { Listing, Segment }
import ./timeline { Encoder, Footage, Stretch, is_same_moment, tolerance }

// `segments` has one for each quality. The first one's times are those that get published.
pub type Offer { pub readonly encoder: Encoder, pub readonly segments: List<Segment> }
  where not segments.is_empty()
  // Every quality's file is listed for the stretch that gets published.
  claim every segment in @segments { is_same_stretch(segment.stretch, @segments[0].stretch) }

pub spec fn is_same_stretch(a: Stretch, b: Stretch) -> Bool {
  -50ms <= a.start - b.start <= 50ms and -50ms <= a.end - b.end <= 50ms
}

spec fn has_stretch(segments: [Segment], wanted: Stretch) -> Bool {
  any segment in segments { is_same_stretch(segment.stretch, wanted) }
}

spec fn is_by_time(segments: [Segment]) -> Bool {
  every later in 0..segments.size {
    every earlier in 0..later {
      segments[earlier].stretch.start <= segments[later].stretch.start
    }
  }
}

pub fn Offer.stretch(self) -> Stretch { @segments[0].stretch }

pub fn Offer.footage(self) -> Footage {
  claim result.encoder == @encoder
  claim every segment in @segments { is_same_stretch(segment.stretch, result.stretch) }

  // A mark or a new numbering in any quality is passed on.
  claim result.is_marked == any segment in @segments { segment.is_marked }
  claim result.numbers == @segments.map(segment => segment.number)

  Footage {
    encoder: @encoder,
    stretch: @stretch(),
    numbers: @segments.map(segment => segment.number),
    is_marked: @segments.any(segment => segment.is_marked),
  }
}

// Returns what all the lists have in common, earliest first.
pub fn common(encoder: Encoder, listings: [Listing]) -> List<Offer> {
  require not listings.is_empty()

  // An offer has one segment for each quality, from that quality's own list.
  claim every offer in result {
    offer.encoder == encoder
      and offer.segments.size == listings.size
      and every quality, segment in offer.segments { listings[quality].segments.has(segment) }
  }

  // Nothing that every quality has is left out.
  claim every first in listings[0].segments {
    if every quality in 1..listings.size {
      has_stretch(listings[quality].segments, first.stretch)
    } {
      any offer in result { offer.segments[0] == first }
    }
  }

  by_time = listings.map(each => each.segments.sorted_by(segment => segment.stretch.start))
  prove every quality in 0..listings.size {
    every segment in by_time[quality] { listings[quality].segments.has(segment) }
  }

  prove every quality in 0..listings.size {
    every segment in listings[quality].segments { by_time[quality].has(segment) }
  }

  by_time[0].filter_map(first => line_up(encoder, first, by_time))
}

// Joins one of the first quality's segments with its counterpart in each of the others.
fn line_up(encoder: Encoder, first: Segment, by_time: [List<Segment>]) -> Offer? {
  require not by_time.is_empty()
  proved require every segments in by_time { is_by_time(segments) }
  claim if every quality in 1..by_time.size { has_stretch(by_time[quality], first.stretch) } {
    result is not none
  }

  claim if result is some(offer) {
    offer.encoder == encoder
      and offer.segments.size == by_time.size
      and offer.segments[0] == first
      and every quality in 1..by_time.size { by_time[quality].has(offer.segments[quality]) }
  }

  var segments: List<Segment> = [first]
  for quality in 1..by_time.size {
    segments.push(try counterpart(by_time[quality], first.stretch))
  }

  Offer { encoder, segments }
}

// Finds the segment that has the same boundaries, in a list that's sorted by time.
fn counterpart(segments: [Segment], wanted: Stretch) -> Segment? {
  proved require is_by_time(segments)
  claim if has_stretch(segments, wanted) { result is not none }
  claim if result is some(found) {
    segments.has(found) and is_same_stretch(found.stretch, wanted)
  }

  from = segments.partition_point(segment => wanted.start - segment.stretch.start > tolerance)
  for segment in segments[from..] {
    if not is_same_moment(segment.stretch.start, wanted.start) { break }
    if is_same_moment(segment.stretch.end, wanted.end) { return segment }
  }

  none
}
