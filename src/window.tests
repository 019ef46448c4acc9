import ./samples { footage, timeline_of }

fn cards(lengths: [Duration]) -> List<Entry> {
  timeline_of(lengths.map(length => :card(length))).entries
}

test "a window takes the fewest of the newest segments that fill it, or else all of them" {
  ten = cards(List.filled(10, 2s))
  expect start(ten, 6s, 0) == 7
  expect start(ten, each(6s + 1us, 7s, 8s), 0) == 6
  expect start(ten, each(19s, 20s, 21s, forever), 0) == 0
  expect start([], 6s, 0) == 0
}

test "footage and cards count by their own lengths" {
  published = timeline_of([
    footage(:primary, 0, 0, 2400),
    footage(:primary, 1, 2400, 4800),
    :card(500ms),
    :card(500ms),
    footage(:backup, 7, 6000, 7000),
    footage(:backup, 8, 7000, 8999),
  ])
  expect start(published.entries, each(6s, 6399ms), 0) == 1
  expect start(published.entries, 6400ms, 0) == 0
}

test "a longer window brings no segment back, and a shorter one cuts at once" {
  ten = cards(List.filled(10, 2s))
  expect start(ten, 20s, 7) == 7
  expect start(ten, 6s, 2) == 7
}

type Length = Int where 1 <= it <= 2499  // in milliseconds
type Seconds = Int where 6 <= it <= 20

test "a list has its new length once a further window's worth has been published" (
  before: List<Length>,
  after: List<Length>,
  windows: (Seconds, Seconds),
) {
  entries = cards((before + after).map(length => 1ms * length))
  var first = start(entries[..before.size], 1s * windows.0, 0)
  for size in before.size..=entries.size {
    first = start(entries[..size], 1s * windows.1, first)
    if after[..size - before.size].sum() >= 1000 * windows.1 {
      listed = (before + after)[first..size]
      expect listed[1..].sum() < 1000 * windows.1 <= listed.sum()
    }
  }
}
