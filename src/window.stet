// Decides which segments the short lists have. They run from some entry to the timeline's end.
import ./timeline { Entry }

// Returns where the fewest of the newest entries that fill the window start, but never a place
// before `earlier`, where the lists started until now. HLS doesn't let a list get a segment back,
// so a window that has been made longer has to wait for new ones.
pub fn start(entries: [Entry], window: Duration, earlier: Size) -> Size {
  require earlier <= entries.size

  var first = entries.size, unfilled = window
  while first > earlier and unfilled > 0s {
    first -= 1
    unfilled -= entries[first].content.length()
  }

  first
}
