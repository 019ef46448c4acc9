import ./samples { footage, kick_off, stretch, timeline_of }

test "footage follows footage only at a matching boundary" {
  published = timeline_of([footage(:primary, 7, 0, 2000)])
  expect published.accepts(footage(each(Encoder.all), 8, each(1950, 2000, 2050), 4000))
  expect not published.accepts(footage(:backup, 8, each(0, 1949, 2051, 3000), 4000))
}

test "after a card, footage may start later but not earlier" {
  published = timeline_of([footage(:primary, 7, 0, 2000), :card(2s)])
  expect published.accepts(footage(:backup, 0, each(2000, 2700, 60_000), 62_000))
  expect not published.accepts(footage(:backup, 0, each(0, 1949), 4000))
}

test "a segment that's shorter than the tolerance isn't published twice" {
  blink = footage(:primary, 0, 0, 40)
  expect not timeline_of([blink]).accepts(blink)
}

test "a refused entry changes nothing" {
  var published = timeline_of([footage(:primary, 7, 0, 2000)])
  expect not published.add(footage(:primary, 0, 0, 2000), "a restart", kick_off)
  expect published == timeline_of([footage(:primary, 7, 0, 2000)])
}

test "only the same encoder's next unmarked segment continues" {
  before = footage(:primary, 7, 0, 2000)
  expect footage(:primary, 8, 2000, 4000).continues(before)
  expect not footage(:primary, each(0, 7, 9), 2000, 4000).continues(before)
  expect not footage(:backup, 8, 2000, 4000).continues(before)
  expect not Content.card(2s).continues(each(before, Content.card(2s)))

  marked = Footage {
    encoder: :primary,
    stretch: stretch(2000, 4000),
    numbers: [8],
    is_marked: true,
  }

  expect not Content.footage(marked).continues(before)
}

test "the reason is kept at the start, at a switch and at a restart" {
  published = timeline_of([
    footage(:primary, 7, 0, 2000),
    footage(:primary, 8, 2000, 4000),
    footage(:backup, 9, 4000, 6000),
    footage(:backup, 0, 6000, 8000),
    :card(2s),
    :card(2s),
    footage(:backup, 1, 12_000, 14_000),
  ])
  expect published.entries.map(entry => entry.reason is not none)
    == [true, false, true, true, true, false, true]
}

test "saved entries are restored, unless they repeat footage or lack a reason" {
  published = timeline_of([footage(:primary, 7, 0, 2000), :card(2s), :card(2s)])
  expect Timeline.restore(published.entries) == published
  expect Timeline.restore(published.entries + published.entries) is none
  expect Timeline.restore(published.entries.map(entry => Entry { ..entry, reason: none })) is none
}
