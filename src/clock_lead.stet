// Measures how far an encoder's clock is ahead of this machine's.
import ./timeline { is_same_moment }

pub type Gauge {
  pub readonly lead: Duration = 0s,
  newest_end: Moment? = none,  // in the latest poll
}

pub fn Gauge.new() -> Gauge { Gauge {} }

// Notes where the footage in a poll ends, if it has any. Stamps fall into the past while an encoder
// is stalled, so only a segment that's new since the poll before can show that its clock is right.
pub fn Gauge.note(edit self, newest_end: Moment?, now: Moment) {
  claim if newest_end is some(end) { @lead >= end - now }
  claim if newest_end is none or old @newest_end is none or newest_end == old @newest_end {
    @lead >= old @lead
  }

  if newest_end is some(end) {
    is_new = @newest_end is some(before) and not is_same_moment(before, end)
    @lead = if is_new { end - now } else { max(@lead, end - now) }
  }

  @newest_end = newest_end
}
