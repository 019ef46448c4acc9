// Decides which segments the short lists have. They run from some entry to the timeline's end.
import ./ladder { Ladder }
import ./timeline { Entry }

pub fn default_for(ladder: Ladder) -> Duration { ladder.target() * 10 }

// HLS doesn't let a live list be cut to less (RFC 8216, section 6.2.2).
pub fn least_for(ladder: Ladder) -> Duration { ladder.target() * 3 }

// Returns where the fewest of the newest entries that fill the window start, but never a place
// before `earlier`, where the lists started until now. HLS doesn't let a list get a segment back,
// so a window that has been made longer has to wait for new ones.
pub fn start(entries: [Entry], window: Duration, earlier: Size) -> Size {
  require earlier <= entries.size

  var first = entries.size, unfilled = window
  while first > earlier and unfilled > 0s {
    first -= 1
    unfilled -= entries[first].content.length()
  }

  first
}
