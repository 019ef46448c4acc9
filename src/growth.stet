// Keeps the time at which an encoder last listed something new.
import ./offers { Offer }
import ./timeline { is_same_moment }

pub type Growth {
  pub readonly grew_at: MonotonicTime,
  ends: List<Moment> = [],  // of the segments in the list that it had then
}

pub fn Growth.new(now: MonotonicTime) -> Growth { Growth { grew_at: now } }

// A list may shrink and come back, or its clock may be put back, so a segment counts as new if that
// list didn't have it, and not if it's later than some other.
pub fn Growth.note(edit self, offered: [Offer], now: MonotonicTime) {
  newest = offered.last() else return
  if @ends.any(end => is_same_moment(end, newest.stretch().end)) { return }

  (@grew_at, @ends) = (now, offered.map(offer => offer.stretch().end))
}
