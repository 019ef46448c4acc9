// Answers "how long is it since this encoder listed anything new?", for `status`.
import ./report { Report }
import ./timeline { is_same_moment }

pub type StallTimer {
  pub readonly grew_at: MonotonicTime,
  ends: List<Moment> = [],       // of the segments in the list that it had then
  was_clock_fast: Bool = false,  // at the poll before
}

pub fn StallTimer.new(now: MonotonicTime) -> StallTimer { StallTimer { grew_at: now } }

// A list may shrink and come back, or its clock may be put back, so a segment counts as new if that
// list didn't have it, and not if it's later than some other.
pub fn StallTimer.note(edit self, report: Report, is_clock_fast: Bool, now: MonotonicTime) {
  // A clock that's been put right may give new footage the stamps that it gave before.
  if @was_clock_fast and not is_clock_fast { self = StallTimer.new(now) }
  @was_clock_fast = is_clock_fast

  :listed(offered, _, _) = report else return
  newest = offered.last() else return
  if @ends.any(end => is_same_moment(end, newest.stretch().end)) { return }

  (@grew_at, @ends) = (now, offered.map(offer => offer.stretch().end))
}
