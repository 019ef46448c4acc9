// The real worker, paused for longer than the fake encoders' lists last.
import server/scenarios { Peers, start_command, wait }
import ./main { switches, with_cards }
import ./studio { Incident, Rig, Studio, run_arguments, story, wait_until, watch }

with scenarios, Peers = Studio {}

// It lists 15 segments, and may delete each file as that leaves the list.
fn answering_in(ms: Int, purges: Bool) -> Rig {
  Rig {
    window: 15,
    kept_slots: 15,
    delay: 100,
    list_time: ms,
    file_time: ms,
    purged_time: ms,
    incidents: if purges { [Incident { fault: :purges }] } else { [] },
  }
}

// Runs a worker until `resumed_at`, with a pause from `paused_at`.
fn run_with_pause(paused_at: Duration, resumed_at: Duration, options: Str = "") {
  process = start_command("{run_arguments()} {options}")
  wait_until(paused_at)
  process.signal(:stop)
  wait_until(resumed_at)
  process.signal(:cont)
}

fn slots_after_card() -> List<Int> {
  seen = watch()
  seen[seen.find_where(each => each.source == "card") else seen.size..].filter_map(
    each => each.slot
  )
}

fn has_no_hole(slots: [Int]) -> Bool { slots == List.filled_by(slots.size, i => slots[0] + i) }

test "a pause that costs one segment brings one card, and then all the rest" {
  rig = answering_in(20, purges: each(false, true))
  with_cards(() => {
    (Peers.primary, Peers.backup) = (rig, rig)
    run_with_pause(7s, 38_300ms)
    wait_until(45s)
    expect story().starts_with("primary -2 -1 0 1 2 | card | primary 4 5 6 ")
    expect slots_after_card() == List.filled_by(18, i => 4 + i) and switches().size == 3
  })
}

test "a segment that leaves the list while it's fetched gives way to the next" {
  set_time_limit(120s)
  (rig, resumed_at) = (answering_in(300, purges: each(false, true)), 38_200ms + 100ms * each(0..18))
  with_cards(() => {
    (Peers.primary, Peers.backup) = (rig, rig)
    run_with_pause(7500ms, resumed_at)
    wait_until(61s)
    slots = slots_after_card()
    expect slots[0] <= 6 and has_no_hole(slots) and slots.has(28)
  })
}

type Window = Int where 3 <= it <= 12
type Tenths = Int where 0 <= it <= 60
type Speed = Int where 0 <= it <= 7  // in tenths of a second for each request
type Other = healthy | down | lists_hang | stalled | stalled_on_air

test "after any pause, viewers get all that stays listed for long enough to be fetched" (
  windows: (Window, Window),
  other: Other,
  speed: Speed,
  purges: Bool,
  pause: (Tenths, Tenths),
  is_card_short: Bool,
  is_patient: Bool,
) {
  set_time_limit(120s)
  working = Rig { ..answering_in(100 * speed, purges), window: windows.0, kept_slots: windows.0 }
  incidents: List<Incident> = match other {
    :healthy => []
    :down => [Incident { fault: :is_down, from: 1 }]
    :lists_hang => [Incident { fault: :lists_hang, from: 0 }]
    :stalled | :stalled_on_air => [Incident { fault: :stalls, from: 3 }]
  }

  second = Rig { ..working, window: windows.1, kept_slots: windows.1, incidents }
  longest = if other is :healthy { max(windows.0, windows.1) } else { windows.0 }
  paused_at = 6s + 30ms * pause.0

  // A stall on air is waited out, unless it has lasted for as long as a segment may take.
  resumed_at = 6s + 2s * longest + 100ms * pause.1 + if other is :stalled_on_air { 8s } else { 0s }
  options = "--card-length {if is_card_short { 500ms } else { 2s }}"
    + " --patience {if is_patient { 10s } else { 2s }}"
  with_cards(() => {
    (Peers.primary, Peers.backup) = if other is :stalled_on_air {
      (second, working)
    } else {
      (working, second)
    }

    run_with_pause(paused_at, resumed_at, options)
    wait(20s)

    // It takes a poll, a card and a fetch, and one fetch from each encoder may be in vain.
    in_time = resumed_at + 300ms + 100ms * speed * 8
    first = (in_time - 100ms).ms() / 2000 - longest
    slots = watch().filter_map(segment => segment.slot).filter(slot => slot >= first)
    expect slots.first() == first and slots.size >= 8 and has_no_hole(slots)
  })
}
