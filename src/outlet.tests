import system { FakeDisk }
import ./samples { footage, two_qualities }

with Fs, Disk, FileInfo, FileControl = FakeDisk.new()

fn files(label: Str) -> List<List<u8>> { [concat(["high ", label]), concat(["low ", label])] }

fn publish_two() {
  var outlet = Outlet.open("out", two_qualities(), 20s)
  outlet.publish(footage(:primary, 7, 0, 2000), "primary is live", files("first"), Cover {})
  outlet.publish(:card(2s), "both stalled", files("card"), Cover {})
}

test "each quality gets its own files and the same list" {
  publish_two()
  expect io.read_text("out/public/high/0.ts") == "high first"
  expect io.read_text("out/public/low/1.ts") == "low card"
  expect io.read_text("out/public/index.m3u8") == playlists.master(two_qualities(), :whole)

  list = io.read_text("out/public/high/index.m3u8")
  expect list.ends_with("\n1.ts\n") and io.read_text("out/public/low/index.m3u8") == list
  expect io.read_text("out/switches.log").ends_with("segment 1: primary -> card: both stalled\n")
}

test "the next run carries on, and mends a list and a log that were left behind" {
  publish_two()
  (list, log) = (io.read_text("out/public/low/index.m3u8"), io.read_text("out/switches.log"))
  io.remove("out/public/low/index.m3u8")
  io.remove("out/switches.log")

  outlet = Outlet.open("out", two_qualities(), 20s)
  expect outlet.published.entries.size == 2
  expect not outlet.published.accepts(footage(:backup, 0, 0, 2000))
  expect io.read_text("out/public/low/index.m3u8") == list
    and io.read_text("out/switches.log") == log
}

test "a folder that can't be carried on is refused" {
  publish_two()
  other = Ladder { ..two_qualities(), target_seconds: 6 }
  expect Outlet.open("out", other, 20s) fails Refusal.other_ladder

  state = load("out") else panic("two entries were published")
  io.save("out/state", bytes.encode(State { ..state, entries: state.entries + state.entries }))
  expect Outlet.open("out", two_qualities(), 20s) fails Refusal.damaged

  io.save("out/state", "nonsense")
  expect Outlet.open("out", two_qualities(), 20s) fails Refusal.damaged

  io.remove("out/state")
  expect Outlet.open("out", two_qualities(), 20s) fails Refusal.no_state
}

test "a state that's older than the lists is refused" {
  publish_two()
  list = io.read_text("out/public/low/index.m3u8")
  state = load("out") else panic("two entries were published")
  io.save("out/state", bytes.encode(State { ..state, entries: state.entries[..1] }))

  expect Outlet.open("out", two_qualities(), 20s) fails Refusal.damaged
  expect end("out") fails Refusal.damaged
  expect io.read_text("out/public/low/index.m3u8") == list
}

test "no damage to the state changes a list" (position: u16, new_byte: u8) {
  publish_two()
  list = io.read_text("out/public/low/index.m3u8")
  var state = io.read("out/state")
  state[Int(position) % state.size] = new_byte
  io.save("out/state", state)

  _ = Outlet.open("out", two_qualities(), 20s) catch _ {}
  expect io.read_text("out/public/low/index.m3u8") == list
}

test "a folder has one worker at a time" {
  _first = Outlet.open("out", two_qualities(), 20s)
  expect Outlet.open("out", two_qualities(), 20s) fails Refusal.busy
}
