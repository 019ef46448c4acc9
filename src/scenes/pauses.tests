// The real worker, paused for a moment or for longer than the encoders' lists last.
import server/scenarios { Peers, set_disk_fault, start_command, wait }
import ./commands { run_arguments, wait_until, with_cards }
import ./draws { Setup, Slowness }
import ./studio { Fault, Incident, Rig, Studio, down, faulty, stalling }
import ./viewer { follow, player_buffer, slots, slots_after_card, story, switches, watch }

with scenarios, Peers = Studio {}

test "a machine that's paused between segments doesn't blame the encoders" {
  with_cards(() => {
    _ = start_command(run_arguments())
    wait(5300ms)
    scenarios.main_host().pause(each(3s, 4500ms, 10s))
    wait(15_700ms)
    expect story() == "primary -1 0 1 2 3 4 5 6 7 8 9"
  })
}

test "a pause in the middle of a fetch doesn't blame the encoders" {
  with_cards(() => {
    (Peers.primary, Peers.backup) = (Rig { window: 10, file_time: 400 }, Rig { window: 10 })
    _ = start_command(run_arguments())
    wait(6400ms)
    scenarios.main_host().pause(each(3s, 6s))
    wait(15s)
    expect story() == "primary -1 0 1 2 3 4 5 6 7 8 9"
    expect switches().size == 1
  })
}

type RunningTime = Int where 0 <= it <= 60  // in steps of 50 ms
type PauseLength = Int where 0 <= it <= 60  // in steps of 200 ms

data Pause { after: RunningTime, length: PauseLength }

type Pauses = List<Pause> where 1 <= it.size <= 3

// Takes up to 3 s and then a pause of up to 12 s, for each. Returns the time spent paused.
fn pause(pauses: [Pause]) -> Duration {
  var total = 0s
  for each in pauses {
    length = 200ms * each.length
    wait(50ms * each.after)
    scenarios.main_host().pause(length)
    wait(length)
    total += length
  }

  total
}

test "no pause counts against a healthy encoder, wherever it falls" (
  pauses: Pauses,
  list_time: Slowness,
  file_time: Slowness,
  backup: Setup,
) {
  set_time_limit(120s)
  with_cards(() => {
    Peers.primary = Rig { window: 30, list_time: 30 * list_time, file_time: 50 * file_time }
    Peers.backup = down()
    process = start_command(run_arguments())
    wait(500ms)
    Peers.backup = backup.rig()
    paused = pause(pauses)
    wait(20s)
    expect switches() == ["segment 0: start -> primary: primary is live"]
    expect not process.stderr().contains("primary's list is lost")
    expect 2s * watch().size >= min(paused, 16s) + 18s
  })
}

test "a pause during an outage loses none of the footage that follows it" (pauses: Pauses) {
  set_time_limit(120s)
  with_cards(() => {
    Peers.primary = Rig { ..stalling(from: 1, until: 4), window: 30 }
    Peers.backup = down()
    _ = start_command(run_arguments())
    wait(7s)
    _ = pause(pauses)
    wait(10s)
    expect slots().starts_with([-1, 0, 4, 5, 6])
  })
}

test "a pause while a card is being written loses no footage either" {
  with_cards(() => {
    Peers.primary = Rig { ..stalling(from: 1, until: 4), window: 30 }
    Peers.backup = down()
    _ = start_command(run_arguments())
    wait(5s)
    set_disk_fault(:slow(20ms))
    Peers.primary.list_time = 400
    wait(3s + 60ms * each(0..5))
    scenarios.main_host().pause(each(1900ms, 8s))
    wait(12s)
    expect slots().starts_with([-1, 0, 4, 5, 6])
  })
}

test "files that hang are given no more time for a pause than it lasts" (pauses: Pauses) {
  set_time_limit(120s)
  hanging = Rig { ..faulty([:files_hang]), window: 30 }
  (backup, next) = each((Rig { window: 30 }, "backup"), (hanging, "card"))
  with_cards(() => {
    (Peers.primary, Peers.backup) = (hanging, backup)
    _ = start_command(run_arguments())
    wait(1s)
    _ = pause(pauses)

    // Without a pause, the switch is made 4 s after the start, and the card goes out 2 s later.
    running = 1s + 50ms * pauses.sum(each => each.after)
    wait(max((if next == "card" { 6100ms } else { 4400ms }) - running, 100ms))
    expect watch().get(1)?.source == next
  })
}

// It lists 15 segments, and may delete each file as that leaves the list.
fn answering_in(ms: Int, purges: Bool) -> Rig {
  Rig {
    window: 15,
    kept_slots: 15,
    delay: 100,
    list_time: ms,
    file_time: ms,
    purged_time: ms,
    incidents: if purges { [Incident { fault: :purges }] } else { [] },
  }
}

// Runs a worker until `resumed_at`, with a pause from `paused_at`.
fn run_with_pause(paused_at: Duration, resumed_at: Duration, options: Str = "") {
  process = start_command("{run_arguments()} {options}")
  wait_until(paused_at)
  process.signal(:stop)
  wait_until(resumed_at)
  process.signal(:cont)
}

fn has_no_hole(shown: [Int]) -> Bool { shown == List.filled_by(shown.size, i => shown[0] + i) }

test "a pause that costs one segment brings one card, and then all the rest" {
  rig = answering_in(20, purges: each(false, true))
  with_cards(() => {
    (Peers.primary, Peers.backup) = (rig, rig)
    run_with_pause(7s, 38_300ms)
    wait_until(45s)
    expect story().starts_with("primary -2 -1 0 1 2 | card | primary 4 5 6 ")
    expect slots_after_card() == List.filled_by(18, i => 4 + i) and switches().size == 3
  })
}

test "a segment that leaves the list while it's fetched gives way to the next" {
  set_time_limit(120s)
  (rig, resumed_at) = (answering_in(300, purges: each(false, true)), 38_200ms + 100ms * each(0..18))
  with_cards(() => {
    (Peers.primary, Peers.backup) = (rig, rig)
    run_with_pause(7500ms, resumed_at)
    wait_until(61s)
    shown = slots_after_card()
    expect shown[0] <= 6 and has_no_hole(shown) and shown.has(28)
  })
}

test "the card stands in for nothing that's still listed, even if it's longer than what was lost" {
  rig = Rig { ..answering_in(20, purges: false), length: 1000 }
  with_cards(() => {
    (Peers.primary, Peers.backup) = (rig, rig)
    run_with_pause(6900ms, 22_300ms)
    wait(3s)
    expect story().contains("4 5 | card | primary 7 8 9 ")
  })
}

test "a pause on the card is followed by the oldest footage too" {
  set_time_limit(120s)
  rig = answering_in(300, purges: true)
  outage = Rig {
    ..rig,
    incidents: rig.incidents + [Incident { fault: :is_down, from: 2, until: 6 }],
  }

  resumed_at = 50s + 200ms * each(0..10)
  with_cards(() => {
    (Peers.primary, Peers.backup) = (outage, outage)
    run_with_pause(11s, resumed_at)
    wait(10s)
    expect slots_after_card()[0] <= 12 and has_no_hole(slots_after_card())
  })
}

test "no card goes out after a pause while a slower backup still lists the next segment" {
  with_cards(() => {
    (Peers.primary, Peers.backup) = (Rig { window: 3 }, Rig { window: 30, list_time: 900 })
    run_with_pause(7s, 21s)
    wait(6s)
    expect story().starts_with("primary -1 0 1 2 | backup 3 4 5 ")
  })
}

test "a backup that's down or hangs doesn't hold up the card until more has left the list" {
  incident = Incident { fault: each(Fault.is_down, Fault.lists_hang), from: each(0, 9) }
  rig = answering_in(20, purges: false)
  with_cards(() => {
    (Peers.primary, Peers.backup) = (rig, Rig { ..rig, incidents: [incident] })
    run_with_pause(7s, 38_300ms)
    wait(4s)
    expect story().contains("1 2 | card | primary 4 5 6 ")
  })
}

test "lists of different lengths aren't chased by turns" {
  rig = answering_in(400, purges: false)
  with_cards(() => {
    (Peers.primary, Peers.backup) = (Rig { ..rig, window: 10 }, Rig { ..rig, window: 11 })
    run_with_pause(6s, 28s)
    wait(8s)
    expect slots_after_card()[0] <= 4 and has_no_hole(slots_after_card())
  })
}

test "a backup that has moved on doesn't bring a card while the primary has what was missed" {
  (fault, clock_error) =
    (each(Fault.healthy, Fault.is_down, Fault.low_files_missing), each(0, -60_000))
  with_cards(() => {
    Peers.primary = Rig { window: 30, clock_error }
    Peers.backup = down()
    process = start_command(run_arguments())
    wait_until(5s)
    Peers.backup = Rig { window: 3 }
    wait_until(7s)
    process.signal(:stop)
    wait_until(21s)
    Peers.primary.incidents = [Incident { fault }]
    process.signal(:cont)
    wait(1s)
    Peers.primary.incidents = []
    wait(9s)
    expect switches().size == 1 and watch().last()?.slot == 14
  })
}

test "footage comes back after a pause, even if the oldest files are never to be had" {
  purged_time = each(0, 1500, 20_000)
  rig = Rig { ..answering_in(20, purges: true), kept_slots: 3, purged_time }
  with_cards(() => {
    (Peers.primary, Peers.backup) = (rig, rig)
    run_with_pause(7s, 200s)
    expect follow(30s) <= player_buffer
    expect watch().last()?.slot == 113
  })
}

// The disk's calls have a time limit of 30 s, which a pause counts toward.
test "a long pause at any step of publishing doesn't stop the worker" {
  set_time_limit(120s)
  paused_at = 2090ms + 1ms * each(0..70)
  with_cards(() => {
    (Peers.primary, Peers.backup) = (Rig { window: 30 }, Rig { window: 30 })
    run_with_pause(paused_at, 43s)
    wait(2s)
    expect switches().size == 1 and watch().last()?.slot == 21
  })
}

type Window = Int where 3 <= it <= 12
type PauseStart = Int where 0 <= it <= 60  // in steps of 30 ms

// how long a pause outlasts the lists, in tenths of a second
type Overstay = Int where 0 <= it <= 60
type Speed = Int where 0 <= it <= 7  // in tenths of a second for each request
type Other = healthy | down | lists_hang | stalled | stalled_on_air

test "after any pause, viewers get all that stays listed for long enough to be fetched" (
  windows: (Window, Window),
  other: Other,
  speed: Speed,
  purges: Bool,
  pause_start: PauseStart,
  overstay: Overstay,
  is_card_short: Bool,
  is_patient: Bool,
) {
  set_time_limit(120s)
  working = Rig { ..answering_in(100 * speed, purges), window: windows.0, kept_slots: windows.0 }
  incidents: List<Incident> = match other {
    :healthy => []
    :down => [Incident { fault: :is_down, from: 1 }]
    :lists_hang => [Incident { fault: :lists_hang, from: 2 }]
    :stalled | :stalled_on_air => [Incident { fault: :stalls, from: 3 }]
  }

  second = Rig { ..working, window: windows.1, kept_slots: windows.1, incidents }
  longest = if other is :healthy { max(windows.0, windows.1) } else { windows.0 }
  paused_at = 6s + 30ms * pause_start

  // A stall on air is waited out, unless the pause has already outlasted the patience.
  is_waited_out = is_patient and other is :stalled | :stalled_on_air
  resumed_at = 6s + 2s * longest + 100ms * overstay + if is_waited_out { 10s } else { 0s }
  options = "--card-length {if is_card_short { 500ms } else { 2s }}"
    + " --patience {if is_patient { 10s } else { 2s }}"
  with_cards(() => {
    (Peers.primary, Peers.backup) = if other is :stalled_on_air {
      (second, working)
    } else {
      (working, second)
    }

    run_with_pause(paused_at, resumed_at, options)
    wait(40s)

    // It takes a poll, a card and a fetch, and one fetch from each encoder may be in vain. Slow
    // ones gain on a moving list by only what's left of a segment each time.
    fetching = 100ms * max(8 * speed, 60 * speed / (10 - speed))

    // A list that hangs is given half a segment, and if it does come, a fetch may hang too.
    hanging = if other is not :lists_hang { 0s } else if is_patient { 11s } else { 3s }
    in_time = resumed_at + 300ms + fetching + hanging
    first = (in_time - 100ms).ms() / 2000 - longest
    shown = slots().filter(slot => slot >= first)
    expect shown.first() == first and shown.size >= 8 and has_no_hole(shown)
  })
}
