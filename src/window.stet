// Decides which segments the short lists have. They run from some entry to the timeline's end.
import ./ladder { Ladder }
import ./timeline { Entry }

pub fn default_for(ladder: Ladder) -> Duration { ladder.target() * 10 }

// HLS doesn't let a live list be cut to less (RFC 8216, section 6.2.2).
pub fn least_for(ladder: Ladder) -> Duration { ladder.target() * 3 }

// Returns where the fewest of the newest entries that fill the window start, but never a place
// before `earlier`, where the lists started until now. HLS doesn't let a list get a segment back,
// so a window that has been made longer has to wait for new ones.
pub fn start(entries: [Entry], window: Duration, earlier: Size) -> Size {
  require earlier <= entries.size
  claim is_start(result, entries, window, earlier)

  // Viewers always have the newest segment, however long that one is.
  claim if earlier < entries.size and window > 0s { result < entries.size }

  var first = entries.size, filled = 0
  while first > earlier and filled < window.micros() {
    first -= 1
    filled += entries[first].content.length().micros()
  }

  first
}

// No segment comes back, none leaves unless the rest fill the window, and no fewer would fill it.
pub spec fn is_start(first: Int, entries: [Entry], window: Duration, earlier: Int) -> Bool {
  earlier <= first <= entries.size
    and (first == earlier or micros_from(entries, first) >= window.micros())
    and every later in first + 1..=entries.size { micros_from(entries, later) < window.micros() }
}

// How long the entries from `first` on play.
spec fn micros_from(entries: [Entry], first: Int) -> Int {
  decreases entries.size - first

  entry = entries.get(first) else return 0
  entry.content.length().micros() + micros_from(entries, first + 1)
}
