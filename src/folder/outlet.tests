import codec
import system { FakeDisk }
import /src/cover { Extent }
import /src/orders { Order }
import /src/samples { at, footage, stretch, two_qualities }
import ./order_file
import ./sighting { inspect }

with Fs, Disk, FileInfo, FileControl = FakeDisk.new()

fn files(label: Str) -> List<List<u8>> { [concat(["high ", label]), concat(["low ", label])] }

fn publish_two() {
  var outlet = Outlet.open("out", two_qualities(), 20s)
  outlet.publish(footage(:primary, 7, 0, 2000), "primary is live", files("first"), Cover {})
  outlet.publish(:card(2s), "both stalled", files("card"), Cover {})
}

test "each quality gets its own files and the same list" {
  publish_two()
  expect io.read_text("out/public/high/0.ts") == "high first"
  expect io.read_text("out/public/low/1.ts") == "low card"
  expect io.read_text("out/public/index.m3u8") == playlists.master(two_qualities(), :whole)

  list = io.read_text("out/public/high/index.m3u8")
  expect list.ends_with("\n1.ts\n") and io.read_text("out/public/low/index.m3u8") == list
  expect io.read_text("out/switches.log").ends_with("segment 1: primary -> card: both stalled\n")
}

test "the next run carries on, and mends a list and a log that were left behind" {
  publish_two()
  (list, log) = (io.read_text("out/public/low/index.m3u8"), io.read_text("out/switches.log"))
  io.remove("out/public/low/index.m3u8")
  io.remove("out/switches.log")

  outlet = Outlet.open("out", two_qualities(), 20s)
  expect outlet.published.entries.size == 2
  expect not outlet.published.accepts(footage(:backup, 0, 0, 2000))
  expect io.read_text("out/public/low/index.m3u8") == list
    and io.read_text("out/switches.log") == log
}

test "a folder that can't be carried on is refused" {
  publish_two()
  other = Ladder { ..two_qualities(), target_seconds: 6 }
  expect Outlet.open("out", other, 20s) fails Refusal.other_ladder

  state = load("out") else panic("two entries were published")
  io.save("out/state", bytes.encode(State { ..state, entries: state.entries + state.entries }))
  expect Outlet.open("out", two_qualities(), 20s) fails Refusal.damaged

  io.save("out/state", "nonsense")
  expect Outlet.open("out", two_qualities(), 20s) fails Refusal.damaged

  io.remove("out/state")
  expect Outlet.open("out", two_qualities(), 20s) fails Refusal.no_state
}

test "a state that's older than the lists is refused" {
  publish_two()
  list = io.read_text("out/public/low/index.m3u8")
  state = load("out") else panic("two entries were published")
  io.save("out/state", bytes.encode(State { ..state, entries: state.entries[..1] }))

  expect Outlet.open("out", two_qualities(), 20s) fails Refusal.damaged
  expect end("out") fails Refusal.damaged
  expect io.read_text("out/public/low/index.m3u8") == list
}

test "no damage to the state changes a list" (position: u16, new_byte: u8) {
  publish_two()
  list = io.read_text("out/public/low/index.m3u8")
  var state = io.read("out/state")
  state[Int(position) % state.size] = new_byte
  io.save("out/state", state)

  _ = Outlet.open("out", two_qualities(), 20s) catch _ {}
  expect io.read_text("out/public/low/index.m3u8") == list
}

test "a folder has one worker at a time" {
  _first = Outlet.open("out", two_qualities(), 20s)
  expect Outlet.open("out", two_qualities(), 20s) fails Refusal.busy
}

// As the program saved it before there were short lists: 2 s of footage, and eleven cards of 2 s.
const old_state: Text =
  "84d967c9bb4dbeabed00825e470d60a2030106df30ae411ac0c62d44686967686219000519d0021a00350c43"
    + "6c6f77e00283f70570947df282b47023c1c0f7fce082b47023c1c0f7fce0e0ac037c53a497baa6c1726a8400"
    + "0db534ba39dd8782241ff4611e8088263ea168061e0004083ea16806c0f7054107001eecd7083ea168064377"
    + "6879c178d11a80841e1eac35093ea1680643776879c178d11a80841e1e6c93093ea16806e0c178d11a80841e"
    + "1ebcd9093ea16806e0c178d11a80841e1e0c200a3ea16806e0c178d11a80841e1e5c660a3ea16806e0c178d1"
    + "1a80841e1eacac0a3ea16806e0c178d11a80841e1efcf20a3ea16806e0c178d11a80841e1e4c390b3ea16806"
    + "e0c178d11a80841e1e9c7f0b3ea16806e0c178d11a80841e1eecc50b3ea16806e0c178d11a80841e1e3c0c0c"
    + "3ea16806e0"

fn make_old_broadcast() {
  io.make_folders("out")
  io.save("out/state", codec.from_hex(old_state) else panic("it's hex"))
}

// Whether both qualities' short lists have the saved entries from `first` on.
fn starts_at(first: Size, has_ended: Bool = false) -> Bool {
  state = load("out") else panic("there's a broadcast")
  expected = playlists.short(two_qualities(), state.entries, first, has_ended)
  ["high", "low"].all(quality => io.read_text("out/public/{quality}/live.m3u8") == expected)
}

test "an older broadcast gains short lists at its next run" {
  (window_length, first) = each((6s, 9), (22s, 1))
  make_old_broadcast()
  _outlet = Outlet.open("out", two_qualities(), window_length)
  expect starts_at(first)
  expect io.read_text("out/public/live.m3u8") == playlists.master(two_qualities(), :short)
}

test "an older broadcast gains short lists of ten segments at its end, even a second one" {
  make_old_broadcast()
  state = load("out") else panic("there's a broadcast")
  io.save("out/state", bytes.encode(State { ..state, has_ended: each(false, true) }))

  end("out")
  expect starts_at(2, has_ended: true)
  expect io.read_text("out/public/live.m3u8") == playlists.master(two_qualities(), :short)
}

test "short lists that were lost or left behind are mended, and keep their start" {
  make_old_broadcast()
  _ = Outlet.open("out", two_qualities(), 20s)
  behind = io.read("out/public/low/live.m3u8")
  _ = Outlet.open("out", two_qualities(), 6s)
  io.save("out/public/low/live.m3u8", behind)
  io.remove("out/public/high/live.m3u8")

  _ = Outlet.open("out", two_qualities(), 20s)
  expect starts_at(9)
}

test "a state that would give the short lists a segment back, or cut them too far, is refused" {
  make_old_broadcast()
  _ = Outlet.open("out", two_qualities(), 8s)
  list = io.read_text("out/public/low/live.m3u8")
  state = load("out") else panic("there's a broadcast")
  expect state.short_start == 8

  short_start = each<Size?>(none, 0, 7, 10, 12, 13)
  io.save("out/state", bytes.encode(State { ..state, short_start }))
  expect Outlet.open("out", two_qualities(), 20s) fails Refusal.damaged
  expect end("out") fails Refusal.damaged
  expect inspect("out") fails Refusal.damaged
  expect io.read_text("out/public/low/live.m3u8") == list
}

// A crash can leave them a segment ahead of the whole lists.
test "a state that's older than just the short lists is refused" {
  publish_two()
  state = load("out") else panic("two entries were published")
  io.save("out/state", bytes.encode(State { ..state, entries: state.entries[..1] }))
  for quality in ["high", "low"] {
    io.save("out/public/{quality}/index.m3u8", playlists.media(state.ladder, state.entries[..1]))
  }

  expect Outlet.open("out", two_qualities(), 20s) fails Refusal.damaged
}

test "a file that has a short list's name but no numbers is replaced" {
  publish_two()
  io.save("out/public/low/live.m3u8", each("", "#EXTM3U\n", "nonsense"))
  _ = Outlet.open("out", two_qualities(), 20s)
  expect starts_at(0)
}

// As an earlier program saved them, with 2 s of footage. The card was ordered at 3 s, and then the
// backup at 9 s.
const state_under_card: Text =
  "85d967ac91c9bb4dbeabed0000825e470d60a2030106df30ae411ac0c62d44686967686219000519d0021a00"
    + "350c436c6f77e00284f705aa8d70947df282b47023c1c0229782241ff4611e000d453ea168061e0004083ea1"
    + "6806c0167382b47023c1c02297e01ec0ca353ea16806a1037c53a497baa6c1726a84000db534ba39dd878224"
    + "1ff4611e8088263ea168061e0004083ea16806c0f7054107001e8ce7083ea168064f7072696d617279206973"
    + "206c697665"

const state_after_card: Text =
  "85d967ac91c9bb4dbeabed0000825e470d60a2030106df30ae411ac0c62d44686967686219000519d0021a00"
    + "350c436c6f77e00284f705aa8d70947df282b47023c1c1fa9b1e8091633ea1680682241ff4611e8091633ea1"
    + "68061e0004083ea16806c1fa9b1ea0d18f3ea1680682b47023c1c02297e01ec0ca353ea16806a1037c53a497"
    + "baa6c1726a84000db534ba39dd8782241ff4611e8088263ea168061e0004083ea16806c0f7054107001e8ce7"
    + "083ea168064f7072696d617279206973206c697665"

const order_after_card = "b6ef01e58305c8a1cc25d51ec0ca353ea168061e4058913ea16806c07094"

// Opens a folder that has this state, and returns its cover. The state is saved again as it was.
fn cover_in(state: Str) -> Cover {
  io.make_folders("out")
  io.save("out/state", codec.from_hex(state) else panic("it's hex"))
  outlet = Outlet.open("out", two_qualities(), 20s)
  expect codec.hex(io.read("out/state")) == state
  outlet.cover
}

test "a folder that was left under an ordered card opens with its cover" {
  expect cover_in(state_under_card) == Cover {
    shown_for: at(3000),
    primary: Extent { listed: stretch(0, 4000), covered: :everything },
    backup: Extent { covered: :everything },
    by_time: :counting,
  }
}

test "a folder whose card had been replaced opens with its cover and its order" {
  expect cover_in(state_after_card) == Cover {
    shown_for: at(3000),
    primary: Extent { listed: stretch(0, 6000), covered: :until(at(6000)) },
    backup: Extent { covered: :everything },
    by_time: :over_by(at(8900)),
  }

  io.save("out/order", codec.from_hex(order_after_card) else panic("it's hex"))
  expect order_file.read("out")
    == Order { choice: :backup, card_ordered_at: at(3000), card_replaced_at: at(9000) }
}
