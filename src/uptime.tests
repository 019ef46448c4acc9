fn after(time: Duration) -> MonotonicTime { MonotonicTime.distant_past() + 1h + time }

test "long gaps add up as pauses, and short ones don't" {
  var watch = Watch.new()
  looks = [0ms, 50ms, 150ms, 3200ms, 3250ms, 4300ms]
  expect looks.map(time => watch.look(after(time))) == [0s, 0s, 0s, 3s, 3s, 4s]
}
