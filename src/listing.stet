// Reads an encoder's HLS media playlist for one quality.
import time
import ./ladder { Ladder }
import ./timeline { Stretch, is_same_moment, tolerance }

pub data Segment {
  number: Size,
  stretch: Stretch,
  uri: Text,
  is_marked: Bool,  // whether it follows a discontinuity, or may do
}

// Segments with no known time, and those that are marked as gaps, are left out.
pub data Listing { segments: List<Segment>, has_ended: Bool }

pub table Unusable | message: Str {
  not_a_playlist   | "isn't an HLS playlist"
  master           | "lists qualities, not segments"
  bad_number       | "has a bad sequence number"
  bad_length       | "has a segment with a bad or missing length"
  bad_time         | "has a bad time stamp"
  no_times         | "has no EXT-X-PROGRAM-DATE-TIME"
  unsupported      | "uses encryption, byte ranges or fragmented MP4"
}

// What the tags since the last segment say about the next one.
data Pending {
  length: Duration? = none,
  start: Moment? = none,
  is_marked: Bool = false,
  is_gap: Bool = false,
}

pub fn parse(body: [u8]) -> Listing {
  lines = (body.utf8() else fail Unusable.not_a_playlist).lines()
  if lines.first()?.trim() != "#EXTM3U" { fail Unusable.not_a_playlist }

  var listing = Listing { segments: [], has_ended: false }, pending = Pending {}
  var number: Size = 0, previous_end: Moment? = none, has_times = false, has_files = false
  for raw_line in lines {
    line = raw_line.trim()
    if line.is_empty() { continue }

    if line.starts_with("#") {
      (tag, rest) = line.cut(':')
      value = rest else ""
      match tag {
        "#EXTINF" => pending.length = parse_length(value) else fail Unusable.bad_length
        "#EXT-X-PROGRAM-DATE-TIME" => {
          pending.start = time.parse(value) else fail Unusable.bad_time
          has_times = true
        }
        "#EXT-X-DISCONTINUITY" => pending.is_marked = true
        "#EXT-X-DISCONTINUITY-SEQUENCE" if not has_files => {
          // This counts the breaks above the list, and the last may be just before its first
          // segment.
          if parse_number(value) != 0 { pending.is_marked = true }
        }
        "#EXT-X-GAP" => pending.is_gap = true
        "#EXT-X-MEDIA-SEQUENCE" => number = parse_number(value) else fail Unusable.bad_number
        "#EXT-X-ENDLIST" => listing.has_ended = true
        "#EXT-X-STREAM-INF" => fail Unusable.master
        "#EXT-X-MAP" | "#EXT-X-BYTERANGE" => fail Unusable.unsupported
        "#EXT-X-KEY" if value != "METHOD=NONE" => fail Unusable.unsupported
        else => {}
      }

      continue
    }

    length = pending.length else fail Unusable.bad_length

    // Time doesn't carry across a discontinuity, since nothing says how long the encoder was away.
    if pending.is_marked { previous_end = none }
    if (pending.start else previous_end) is some(start) {
      stretch = Stretch { start, end: start + length }
      previous_end = stretch.end
      if not pending.is_gap {
        listing.segments.push(Segment { number, stretch, uri: line, is_marked: pending.is_marked })
      }
    }

    has_files = true
    number = Size.of(number + 1) else fail Unusable.bad_number
    pending = Pending {}
  }

  if has_files and not has_times { fail Unusable.no_times }
  listing
}

spec fn is_in_order(earlier: Segment, later: Segment, ladder: Ladder) -> Bool {
  earlier.stretch.end - later.stretch.start <= 50ms
    or later.stretch.end - later.stretch.start >= ladder.target() + 500ms
}

// Where a list's stamps go back, the later entries are trusted, and those that run past their start
// are left out. Stamps after `future` can't be right yet.
pub fn trusted(segments: [Segment], ladder: Ladder, future: Moment) -> List<Segment> {
  claim result.last() == segments.last() and every segment in result { segments.has(segment) }
  claim every later in 0..result.size {
    every earlier in 0..later { is_in_order(result[earlier], result[later], ladder) }
  }

  last = segments.last()?.stretch else return []
  var kept = Kept {}, count_back = CountBack { last, end: last.end }
  for at, segment in reverse segments {
    invariant kept.backward.first() == segments[at..].last()
    invariant if kept.backward.is_empty() { kept.start is none }
    invariant every later in kept.backward {
      if ladder.allows(later.stretch.length()) {
        kept.start is some(start) and start <= later.stretch.start
      }
    }

    invariant every earlier in 0..kept.backward.size {
      every later in 0..earlier {
        is_in_order(kept.backward[earlier], kept.backward[later], ladder)
      }
    }

    is_borne_out = count_back.step(segment.stretch, future)
    if is_borne_out { kept.drop_stamped_behind(segment) }
    if not kept.is_overrun_by(segment) { kept.add(segment, ladder) }
  }

  kept.backward.reverse()
  take kept.backward
}

// The entries that are trusted so far, going back from the last.
data Kept {
  backward: List<Segment> = [],
  start: Moment? = none,  // which an earlier one mustn't run past
}

fn Kept.is_overrun_by(self, earlier: Segment) -> Bool {
  @start is some(start) and earlier.stretch.end - start > tolerance
}

// An entry that's too long to go out mustn't hide a good one, so it doesn't move the start.
fn Kept.add(edit self, earlier: Segment, ladder: Ladder) {
  start = earlier.stretch.start
  if ladder.allows(earlier.stretch.length()) { @start = min(start, @start else start) }
  @backward.push(earlier)
}

// The exception to trusting later entries. If one that's borne out runs past them, it's they that
// were stamped behind.
fn Kept.drop_stamped_behind(edit self, earlier: Segment) {
  if not @is_overrun_by(earlier) { return }

  end = earlier.stretch.end
  @backward.retain(later => end - later.stretch.start <= tolerance)
  @start = end - tolerance
}

// Goes back through a list, and works out from its last entry where each should end.
data CountBack { last: Stretch, end: Moment }

// Takes the next entry back, and returns whether the last one bears out its stamp, given the
// lengths in between. A last entry from the future bears out nothing.
fn CountBack.step(edit self, earlier: Stretch, future: Moment) -> Bool {
  counted = @end
  @end -= earlier.length()
  is_same_moment(earlier.end, counted)
    and earlier.end - @last.start <= tolerance
    and @last.end <= future
}

fn parse_number(digits: Str) -> Size? { Size.of(try digits.parse_digits(10)) }

// Reads the seconds in "2.002,a title".
fn parse_length(value: Str) -> Duration? {
  length = try Duration.from_float_seconds(try value.cut(',').0.trim().to_float())
  if length >= 0s { length } else { none }
}
