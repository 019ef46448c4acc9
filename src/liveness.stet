// Answers "is this encoder making footage, or is its list left over?", for the start of a
// broadcast. It doesn't trust the encoder's clock.
import ./timeline { Stretch, tolerance }

pub type Liveness {
  pub readonly is_live: Bool = false,
  first_list: Stretch? = none,
  newest_end: Moment? = none,  // in the latest list that had any footage
}

pub fn Liveness.new() -> Liveness { Liveness {} }

// Notes what a poll's footage covers, if it has any. An encoder's clock may be set back as it goes
// live, so a new segment needn't be later than the whole first list, but it can't be part of it.
pub fn Liveness.note(edit self, listed: Stretch?) {
  // A list that's lost changes nothing, and the first list is always the one that was found first.
  claim if listed is none { self == old self }
  claim @first_list == (old @first_list else listed)
  claim if listed is some(span) { @newest_end == span.end }

  // It takes a later segment than the last list had, and not one that came back.
  claim if @is_live and not old @is_live {
    listed is some(span) and old @newest_end is some(before) and span.end - before > 50ms
  }

  claim if listed is some(span) and @first_list is some(first) and first.start < span.end {
    if span.end <= first.end { not @is_live }
  }

  span = listed else return
  first = @first_list else span
  is_later = @newest_end is some(before) and span.end - before > tolerance
  was_there = first.start < span.end <= first.end + tolerance
  @is_live = (@is_live or is_later) and not was_there
  (@first_list, @newest_end) = (first, span.end)
}
