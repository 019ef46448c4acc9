import ./samples { footage, kick_off }

fn after(time: Duration) -> MonotonicTime { MonotonicTime.distant_past() + 1h + time }

fn segment(reason: Text? = none) -> Entry {
  Entry { content: footage(:primary, 0, 0, 2000), reason, published_at: kick_off }
}

fn card(reason: Text? = none) -> Entry {
  Entry { content: :card(2s), reason, published_at: kick_off }
}

test "lateness adds up, and a switch clears it" {
  var pace = Pace.new(after(0s), 4s)
  pace.record(segment(), after(2500ms))
  pace.record(segment(), after(5s))
  expect pace.lag(after(5s)) == 1s and pace.deadline() == after(8s)

  pace.record(segment("a switch"), after(8s))
  expect pace.lag(after(8s)) == 0s
}

test "a burst of segments doesn't put off the next deadline" {
  var pace = Pace.new(after(0s), 4s)
  for _ in 0..10 { pace.record(segment(), after(1s)) }
  expect pace.deadline() == after(5s)
}

test "cards keep real time, even if one goes out late" {
  var pace = Pace.new(after(0s), 4s)
  pace.record(card("both failed"), after(4300ms))
  expect pace.deadline() == after(6s)
}

test "a long holdup is followed by only a few cards" {
  var pace = Pace.new(after(0s), 4s), cards = 0
  while pace.deadline() <= after(10m) {
    pace.record(card(), after(10m))
    cards += 1
  }

  expect cards == 3
}
