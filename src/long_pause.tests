// The real worker, paused for longer than the fake encoders' lists last.
import server/scenarios { Peers, start_command, wait }
import ./main { switches, with_cards }
import ./studio { Incident, Rig, Studio, run_arguments, story, wait_until, watch }

with scenarios, Peers = Studio {}

// It lists 15 segments, and may delete each file as that leaves the list.
fn answering_in(ms: Int, purges: Bool) -> Rig {
  Rig {
    window: 15,
    kept_slots: 15,
    delay: 100,
    list_time: ms,
    file_time: ms,
    purged_time: ms,
    incidents: if purges { [Incident { fault: :purges }] } else { [] },
  }
}

// Runs a worker until `resumed_at`, with a pause from `paused_at`.
fn run_with_pause(paused_at: Duration, resumed_at: Duration, options: Str = "") {
  process = start_command("{run_arguments()} {options}")
  wait_until(paused_at)
  process.signal(:stop)
  wait_until(resumed_at)
  process.signal(:cont)
}

fn slots_after_card() -> List<Int> {
  seen = watch()
  seen[seen.find_where(each => each.source == "card") else seen.size..].filter_map(
    each => each.slot
  )
}

fn has_no_hole(slots: [Int]) -> Bool { slots == List.filled_by(slots.size, i => slots[0] + i) }

test "a pause that costs one segment brings one card, and then all the rest" {
  rig = answering_in(20, purges: each(false, true))
  with_cards(() => {
    (Peers.primary, Peers.backup) = (rig, rig)
    run_with_pause(7s, 38_300ms)
    wait_until(45s)
    expect story().starts_with("primary -2 -1 0 1 2 | card | primary 4 5 6 ")
    expect slots_after_card() == List.filled_by(18, i => 4 + i) and switches().size == 3
  })
}

test "a segment that leaves the list while it's fetched gives way to the next" {
  set_time_limit(120s)
  (rig, resumed_at) = (answering_in(300, purges: each(false, true)), 38_200ms + 100ms * each(0..18))
  with_cards(() => {
    (Peers.primary, Peers.backup) = (rig, rig)
    run_with_pause(7500ms, resumed_at)
    wait_until(61s)
    slots = slots_after_card()
    expect slots[0] <= 6 and has_no_hole(slots) and slots.has(28)
  })
}
