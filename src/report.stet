// What a poll found in an encoder's lists.
import ./clock_lead
import ./offers { Offer }
import ./timeline { Stretch, tolerance }

// `listed_until` goes past the offers if one quality is ahead. No poll finds `no_file`, which takes
// the place of the lists after a fetch that failed.
pub type Report =
  | unheard
  | no_list(Text)
  | no_file(Text)
  | listed(offers: Frozen<List<Offer>>, has_ended: Bool, listed_until: Moment?)

pub fn Report.newest(self) -> Offer? {
  if self is :listed(offered, _, _) { offered.last() } else { none }
}

pub fn Report.oldest(self) -> Offer? {
  if self is :listed(offered, _, _) { offered.first() } else { none }
}

// From the start of the oldest footage to the end of the newest.
pub fn Report.span(self) -> Stretch? {
  :listed(offered, _, _) = self else return none
  Stretch { start: (try offered.first()).stretch().start, end: (try offered.last()).stretch().end }
}

// The span, up to the end of the quality that's furthest on. An empty list may get its footage
// back, and stamps from the future say nothing of those after the clock is put right, so neither
// has one.
pub fn Report.reach(self, now: Moment) -> Stretch? {
  :listed(_, _, some(end)) = self else return none
  if end - now > clock_lead.max_lead { none } else { Stretch { start: (try @span()).start, end } }
}

pub fn Report.only_newest(self) -> Report {
  :listed(offered, has_ended, listed_until) = self else return self
  :listed(Frozen.of(copy offered.last_items(1)), has_ended, listed_until)
}

// Leaves out the footage that ends by this moment, unless it's the newest.
pub fn Report.since(self, edge: Moment) -> Report {
  :listed(offered, has_ended, listed_until) = self else return self
  first =
    offered.find_where(each => each.stretch().end - edge > tolerance) else return @only_newest()
  :listed(Frozen.of(copy offered[first..]), has_ended, listed_until)
}

// Whether the list has moved on so far that it has dropped whatever started at this moment.
pub fn Report.is_past(self, edge: Moment) -> Bool {
  @span() is some(listed) and listed.start - edge > tolerance
}
