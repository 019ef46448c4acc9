// The one record of what has been published. Every quality's list is written from it, and an
// entry's position is its sequence number.

// Encoders round their time stamps, so two that are this close mean the same boundary.
pub const tolerance = 50ms

pub type Encoder = primary | backup

pub fn Encoder.other(self) -> Encoder {
  if self is :primary { :backup } else { :primary }
}

// A stretch of the match, by the encoders' time stamps.
pub data Stretch { start: Moment, end: Moment }

// One segment from an encoder, in all qualities.
pub data Footage {
  encoder: Encoder,
  stretch: Stretch,
  numbers: List<Size>,  // the encoder's own sequence number in each quality
  is_marked: Bool,      // whether the encoder marked a discontinuity before it
}

pub type Content = footage(Footage) | card(Duration)

// `reason` says why this entry doesn't carry on from the one before it.
pub data Entry { content: Content, reason: Text?, published_at: Moment }

pub type Timeline {
  pub readonly entries: List<Entry> = [],
  pub readonly shown_until: Moment? = none,  // where the latest footage ends
}
  // Nothing that has been published is changed, removed or renumbered.
  claim every method { @entries.starts_with(old @entries) }

  // No stretch of the match is published twice, however far apart the two entries are.
  claim every later in 0..@entries.size {
    every earlier in 0..later {
      is_in_order(@entries[earlier].content, @entries[later].content)
    }
  }

  // Where no card comes between two pieces of footage, their boundaries match.
  claim every i in 1..@entries.size { has_no_jump(@entries[i - 1].content, @entries[i].content) }

  // Every switch has a reason.
  claim every i in 1..@entries.size {
    if source(@entries[i - 1].content) != source(@entries[i].content) {
      @entries[i].reason is not none
    }
  }

  // So has every other break, such as a restart, unless it's between two cards.
  claim every i in 1..@entries.size {
    if is_break(@entries[i - 1].content, @entries[i].content)
        and @entries[i].content is :footage(_) {
      @entries[i].reason is not none
    }
  }

  claim every entry in @entries {
    if entry.content is :footage(footage) {
      @shown_until is some(edge) and footage.stretch.end <= edge
    }
  }
  claim if @entries.last() is some(entry) and entry.content is :footage(footage) {
    @shown_until == footage.stretch.end
  }

spec fn is_in_order(earlier: Content, later: Content) -> Bool {
  if earlier is :footage(a) and later is :footage(b) {
    a.stretch.end - b.stretch.start <= 50ms and b.stretch.end - a.stretch.end > 50ms
  } else {
    true
  }
}

spec fn has_no_jump(before: Content, after: Content) -> Bool {
  if before is :footage(a) and after is :footage(b) {
    -50ms <= b.stretch.start - a.stretch.end <= 50ms
  } else {
    true
  }
}

spec fn source(content: Content) -> Encoder? {
  if content is :footage(footage) { footage.encoder } else { none }
}

// There's a break between two entries unless one encoder carries straight on, with the next number
// in every quality and no mark of its own.
pub spec fn is_break(before: Content, after: Content) -> Bool {
  if before is :footage(a) and after is :footage(b) {
    a.encoder != b.encoder
      or b.is_marked
      or a.numbers.size != b.numbers.size
      or any quality in 0..a.numbers.size { b.numbers[quality] - a.numbers[quality] != 1 }
  } else {
    true
  }
}

pub fn is_same_moment(a: Moment, b: Moment) -> Bool { (a - b).abs() <= tolerance }

pub fn Stretch.length(self) -> Duration { @end - @start }

// Whether none of this stretch comes before `edge`. The second test keeps out a segment so short
// that all of it is within the tolerance, which could otherwise be published again and again.
pub fn Stretch.is_after(self, edge: Moment) -> Bool {
  edge - @start <= tolerance and @end - edge > tolerance
}

pub fn Content.length(self) -> Duration {
  match self {
    :footage(footage) => footage.stretch.length()
    :card(length) => length
  }
}

// Whether a player can go from `previous` to this without resetting its decoder. A card repeats its
// own time stamps, so there's a break even between two cards.
pub fn Content.continues(self, previous: Content) -> Bool {
  claim result == not is_break(previous, self)

  (:footage(before), :footage(after)) = (previous, self) else return false
  after.encoder == before.encoder
    and not after.is_marked
    and after.numbers == before.numbers.map(number => number + 1)
}

// The footage that's on air, or none if the card is, or nothing has been published.
pub fn Timeline.on_air(self) -> Footage? {
  entry = try @entries.last()
  if entry.content is :footage(footage) { footage } else { none }
}

// Where a piece of footage ends by its stamps, and when it went out by this machine's clock.
pub data Aired { end: Moment, went_out_at: Moment }

pub fn Timeline.latest_footage(self) -> Aired? {
  entry = try @entries.last_where(each => each.content is :footage(_))
  Aired { end: try @shown_until, went_out_at: entry.published_at }
}

// How long the card has run since the latest footage.
pub fn Timeline.time_on_card(self) -> Duration {
  var total = 0s
  for entry in reverse @entries {
    :card(length) = entry.content else break
    total += length
  }

  total
}

pub fn Timeline.accepts(self, content: Content) -> Bool {
  // The card is always allowed, and so is a real segment that starts where the footage ended.
  claim if content is :card(_) { result }
  claim if content is :footage(next) and @shown_until == next.stretch.start {
    if next.stretch.end - next.stretch.start > 50ms { result }
  }

  :footage(footage) = content else return true
  edge = @shown_until else return true
  footage.stretch.is_after(edge)
    and (@on_air() is none or is_same_moment(footage.stretch.start, edge))
}

// Adds an entry, unless it would repeat or jump over part of the match. The reason is kept unless
// the entry is just more of the same.
pub fn Timeline.add(edit self, take content: Content, reason: Str, now: Moment) -> Bool {
  claim result == (old self).accepts(content)
  claim @entries.size == (old @entries).size + if result { 1 } else { 0 }
  claim if result { @entries[@entries.size - 1].content == content }

  if not @accepts(content) { return false }

  is_more_of_the_same = @entries.last() is some(last)
    and (content.continues(last.content) or (content is :card(_) and last.content is :card(_)))
  if content is :footage(footage) { @shown_until = footage.stretch.end }
  @entries.push(Entry {
    content,
    reason: if is_more_of_the_same { none } else { reason },
    published_at: now,
  })

  true
}

pub fn Timeline.new() -> Timeline { Timeline {} }

// Rebuilds a timeline from its saved entries, or returns none if they break one of its rules.
pub fn Timeline.restore(entries: [Entry]) -> Timeline? {
  claim if result is some(restored) { restored.entries == entries }

  var restored = Timeline.new()
  for entry in entries {
    if not restored.add(entry.content, entry.reason else "", entry.published_at) { return none }
  }

  if restored.entries == entries { restored } else { none }
}
