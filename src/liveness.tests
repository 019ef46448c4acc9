import ./samples { stretch }

// Whether the encoder counts as live after polls whose lists, of 6 s each, end at these times.
fn is_live_after(ends: [Int?]) -> Bool {
  var liveness = Liveness.new()
  for poll in ends { liveness.note(poll.map(end => stretch(end - 6000, end))) }
  liveness.is_live
}

test "a later segment shows that an encoder is live, even across a lost list or a stall" {
  expect is_live_after([0, 2000]) and is_live_after([0, none, 2000, 2000])
}

test "a list that comes back, or is stamped a little differently, shows nothing new" {
  expect not is_live_after([none, 0, none, 0]) and not is_live_after([0, 50])
  expect not is_live_after([0, -4000, -2000]) and not is_live_after([0, -60_000, 0])
  expect not is_live_after([0, 2000, 0])
}

test "an encoder whose clock was set back is live once it moves on from there" {
  expect not is_live_after([0, -60_000]) and is_live_after([0, -60_000, -58_000])
}
