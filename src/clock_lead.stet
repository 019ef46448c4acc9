// Answers "how far is this encoder's clock ahead of this machine's?", for a switch to it.
import ./listing { Listing, Segment }
import ./timeline { Stretch, is_same_moment, tolerance }

// How far an encoder's clock may run ahead of this machine's.
pub const max_lead = 5s

// An encoder decides how long its lists are and how often they change, so only the newest segments
// of each are remembered, and only so many in all.
const remembered_per_list = 100
const max_remembered = 100_000

pub type ClockGauge {
  qualities: List<History> = [],
  paused: Duration? = none,  // by when the latest poll began, unless that found no lists
}

// What one quality's lists have shown.
type History {
  lead: Duration = 0s,
  newest: Segment? = none,  // in the latest list

  // How far ahead each segment was when it was first seen, by its number and the tick of its end.
  leads: Map<(Size, Int), Duration> = Map(),
  ticks: Set<Int> = Set(),  // the same, under any number
}

// The total time that the worker had spent paused, at each end of a poll.
pub data Pauses { before: Duration, after: Duration }

pub fn ClockGauge.new() -> ClockGauge { ClockGauge {} }

pub fn ClockGauge.lead(self) -> Duration {
  claim every history in @qualities { result >= history.lead }

  @qualities.map(history => history.lead).max() else 0s
}

// The last entry in a quality's latest list.
spec fn ClockGauge.last_listed(self, quality: Int) -> Stretch? {
  @qualities.get(quality)?.newest?.stretch
}

pub fn ClockGauge.is_fast(self) -> Bool { @lead() > max_lead }

pub fn ClockGauge.note_lost_list(edit self) {
  claim identical(@qualities, old @qualities) and @paused is none

  @paused = none
}

// Notes a poll's lists, and returns their segments that were stamped by a clock that has since been
// put right. Those mustn't go out when their time comes.
pub fn ClockGauge.note(
  edit self,
  listings: [Listing],
  now: Moment,
  paused: Pauses,
) -> List<Segment> {
  // The lead is at least how far any quality's last entry is ahead.
  claim every listed in listings {
    if listed.segments.last() is some(newest) { @lead() >= newest.stretch.end - now }
  }

  // Lists that are empty, or end as they did in the poll before, don't lower it.
  claim if every quality, listed in listings {
    listed.segments.is_empty() or listed.segments.last()?.stretch == (old self).last_listed(quality)
  } {
    @lead() >= (old self).lead()
  }

  // These lists are what the next poll's are compared with.
  claim every quality, listed in listings {
    @last_listed(quality) == listed.segments.last()?.stretch
  }

  // A segment that's first seen after a pause or a lost list may be old by now.
  is_watched = replace(edit @paused, paused.before) == paused.after
  @qualities.grow_to(listings.size, History {})

  var misstamped = List<Segment>()
  for quality, listed in listings {
    invariant every done in 0..quality {
      @qualities[done].newest == listings[done].segments.last()
        and if @qualities[done].newest is some(newest) {
          @qualities[done].lead >= newest.stretch.end - now
        }
    }

    edit history = @qualities[quality]
    history.note(listed.segments, now, is_watched)
    misstamped.append(history.misstamped(listed.segments))
  }

  misstamped
}

// Stamps fall into the past while an encoder is stalled, so only a new segment can show that its
// clock is right.
fn History.note(edit self, segments: [Segment], now: Moment, is_watched: Bool) {
  claim @newest == segments.last()
  claim if segments.last() is some(newest) { @lead >= newest.stretch.end - now }
  claim if not is_watched or segments.is_empty() or old @newest is none { @lead >= old @lead }
  claim if segments.last()?.stretch == (old @newest)?.stretch { @lead >= old @lead }

  // A segment that's remembered never shows that the clock is right.
  claim if segments.last() is some(newest) and (old self).first_lead(newest) is not none {
    @lead >= old @lead
  }

  if segments.last() is some(newest) {
    lead = newest.stretch.end - now
    @lead = if is_watched and @ends_with_just_made(segments) { lead } else { max(@lead, lead) }
  }

  @newest = segments.last()
  if @leads.size > max_remembered { (@leads, @ticks) = (Map(), Set()) }
  for segment in segments.last_items(remembered_per_list) {
    if @first_lead(segment) is not none { continue }

    @leads[(segment.number, tick(segment))] = segment.stretch.end - now
    @ticks.add(tick(segment))
  }
}

// Whether a list's last segment has been made since the list before.
fn History.ends_with_just_made(self, segments: [Segment]) -> Bool {
  (some(before), some(newest)) = (@newest, segments.last()) else return false
  if @first_lead(newest) is not none or is_same_moment(before.stretch.end, newest.stretch.end) {
    return false
  }

  // A clock that's been put right may reuse its stamps, so a list that has grown needs no new ones.
  if newest.number - before.number == 1 or segments.last_items(remembered_per_list).has(before) {
    return true
  }

  // Otherwise this may be a copy from before the first poll, or old footage under new numbers.
  is_older = newest.number < before.number and newest.stretch.end < before.stretch.end
  not is_older and not near(tick(newest)).any(each => @ticks.has(each))
}

// A clock that's still as far ahead, as that of the encoder on air may be, hasn't been put right.
fn History.misstamped(self, segments: [Segment]) -> List<Segment> {
  segments.last_items(remembered_per_list).filter(segment => {
    @first_lead(segment) is some(lead) and lead > max(@lead, 0s) + max_lead
  })
}

// Returns none if this segment hasn't been seen.
fn History.first_lead(self, segment: Segment) -> Duration? {
  near(tick(segment)).filter_map(each => @leads.get((segment.number, each))).max()
}

fn tick(segment: Segment) -> Int { segment.stretch.end.ms().floor_div(tolerance.ms()) }

// The same moment may be stamped a little differently in the next list.
fn near(at: Int) -> [Int; 3] { [at - 1, at, at + 1] }
