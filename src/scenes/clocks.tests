// The real worker, with fake encoders whose clocks or stamps are wrong.
import server/scenarios { Peers, start_command, wait }
import ./commands { encoders, order, run_arguments, wait_until, with_cards }
import ./draws { Few, Slot, Troubles }
import ./studio { Incident, Misstamp, Rig, Studio, down, stalling }
import ./viewer { slots, story, watch }

with scenarios, Peers = Studio {}

fn misstamped(from: Int, until: Int, error: Int) -> Rig {
  Rig { keeps_all: true, misstamps: [Misstamp { from, until, error }] }
}

test "a backup whose first stamp was an hour ahead takes over with no card" {
  with_cards(() => {
    (Peers.primary, Peers.backup) = (stalling(from: 4), misstamped(-8, -7, 3_600_000))
    _ = start_command(run_arguments())
    wait(15s)
    expect story() == "primary -1 0 1 2 3 | backup 4 5 6"
    expect encoders()[1] == "backup: listing new footage"
  })
}

test "footage comes back after three stamps that were ahead, and those three never go out" {
  with_cards(() => {
    (Peers.primary, Peers.backup) = (misstamped(4, 7, 24_000), down())
    _ = start_command(run_arguments())
    wait_until(21s)
    expect story() == "primary -1 0 1 2 3 | card | card | card | primary 7 8 9"
    wait_until(51s)
    expect slots()[5..] == List.filled_by(18, i => 7 + i) and watch().size == 26
  })
}

test "a stamp that was ahead doesn't keep an ordered card on air" {
  with_cards(() => {
    (Peers.primary, Peers.backup) = (misstamped(-8, -7, 3_600_000), down())
    _ = start_command(run_arguments())
    wait(3s)
    _ = order("card")
    wait(4s)
    _ = order("primary")
    wait(4s)
    expect slots() == [-1, 0, 3, 4]
  })
}

test "a stamp that was behind doesn't cost a paused worker the footage before it" {
  with_cards(() => {
    (Peers.primary, Peers.backup) = (misstamped(5, 6, -3_600_000), down())
    _ = start_command(run_arguments())
    wait(3s)
    scenarios.main_host().pause(12s)
    wait(18s)
    expect slots().starts_with([-1, 0, 1, 2, 3, 4]) and not slots().has(5) and slots().has(9)
  })
}

type Slots = Int where 1 <= it <= 12
type Lead = Int where 6 <= it <= 30  // in seconds

// The other encoder has stalled by the time that the stamps are right again. The run of wrong ones
// may be longer than their error, so that no later entry has the same time as its first.
test "whatever was stamped ahead never goes out, and what's stamped right after it does" (
  from: Slot,
  length: Slots,
  lead: Lead?,
  is_on_air: Bool,
  keeps_all: Bool,
  stalls_before: Few,
) {
  set_time_limit(120s)
  until = from + length
  wrong = Rig { ..misstamped(from, until, 1000 * (lead else 3600)), keeps_all, window: 20 }
  stalled = stalling(from: max(until - stalls_before, 1))
  name = if is_on_air { "primary" } else { "backup" }
  with_cards(() => {
    (Peers.primary, Peers.backup) = if is_on_air { (wrong, stalled) } else { (stalled, wrong) }
    _ = start_command(run_arguments())
    wait_until(2s * until + 1s)
    expect encoders().any(line => line.starts_with("{name}: lists footage from"))
    for _ in 0..16 {
      wait(2s)
      expect encoders().has("{name}: listing new footage")
    }

    expect not watch().any(segment => {
      segment.source == name and segment.slot is some(slot) and from <= slot < until
    })

    expect slots().ends_with(List.filled_by(15, i => until + 1 + i))
  })
}

// It stalls at 7 s.
fn fast(error: Int) -> Rig { Rig { ..stalling(from: 3), clock_error: error } }

test "a fast backup isn't switched to for losing its newest segment, or for getting it back" {
  (was_lost, comes_back) = (each(true, false), each(false, true))
  with_cards(() => {
    (Peers.primary, Peers.backup) = (stalling(from: 11), fast(20_000))
    if was_lost {
      Peers.backup.incidents.push(Incident { fault: :is_down, from: 1, until: 10 })
    }

    _ = start_command(run_arguments())
    wait_until(22s)
    Peers.backup.lost = (1, 1)
    wait_until(24s)
    if comes_back { Peers.backup.lost = (0, 0) }
    wait_until(31s)
    expect story().ends_with("9 10 | card | card | card")
    expect encoders()[1].starts_with("backup: lists footage from")
  })
}

// What a stalled encoder serves for a second: an older copy of each list, or all under new numbers.
type Serving = older(high_lacks: Few, low_lacks: Few) | renumbered(Slots)

type Servings = List<Serving> where it.size <= 6

test "only new footage shows that a clock is right, whatever its lists did before" (
  lead: Lead,
  window: Slots,
  servings: Servings,
  restarts_numbers: Bool,
) {
  set_time_limit(120s)
  stalled = Rig { ..fast(1000 * lead), window, first_number: 50 }
  with_cards(() => {
    Peers.backup = stalled
    _ = start_command(run_arguments())

    // By now none of its stamps is over 5 s in the future.
    wait_until(max(7s, 1s * lead + 1500ms))
    for serving in servings {
      Peers.backup = match serving {
        :older(high, low) => Rig { ..stalled, lost: (high, low) }
        :renumbered(shift) => Rig { ..stalled, first_number: 10 * shift }
      }

      wait(1s)
      expect encoders()[1].starts_with("backup: lists footage from")
    }

    // Its clock is put right, and its new footage may have stamps that it has listed before.
    Peers.backup = stalled
    wait(1s)
    slot = scenarios.now() / 2000
    hole = Incident { fault: :stalls, from: if restarts_numbers { -99 } else { 3 }, until: slot }
    Peers.backup = Rig {
      incidents: [hole],
      window,
      first_number: if restarts_numbers { 0 } else { 50 },
      misstamps: [Misstamp { from: -99, until: 3, error: 1000 * lead }],
    }

    // Until the list has grown again, a new numbering looks like an older copy, and a segment with
    // the stamp of the one before it like a repeat.
    is_unclear = restarts_numbers or 2 * (slot + 1) == 6 + lead
    wait_until(2s * (slot + if is_unclear { 2 } else { 1 }) + 700ms)
    expect encoders()[1] == "backup: listing new footage"
    _ = order("backup")
    wait(4s)
    expect story().ends_with("backup {scenarios.now() / 2000 - 2} {scenarios.now() / 2000 - 1}")
    expect not story().contains("card")
  })
}

test "a pause doesn't hide that a backup's clock is ahead" {
  stalled = stalling(from: 3)
  with_cards(() => {
    (Peers.primary, Peers.backup) =
      (stalled, Rig { ..stalled, clock_error: 10_000, list_time: 300 })
    _ = start_command(run_arguments())
    wait(5400ms + 200ms * each(0..6))
    scenarios.main_host().pause(8s)
    wait(18s)
    expect watch().all(segment => segment.source != "backup")
  })
}

test "a backup whose clock is ahead isn't joined once it has stalled" {
  with_cards(() => {
    Peers.primary = stalling(from: 3)
    Peers.backup = Rig { ..stalling(from: 3), clock_error: 10_000 }
    _ = start_command(run_arguments())
    wait(17s)
    expect story() == "primary -1 0 1 2 | card | card | card | card"
  })
}

type ExtraLead = Int where 0 <= it <= 60  // in tenths of a second

test "a backup whose clock is well ahead repeats nothing, whatever else goes wrong with it" (
  troubles: Troubles,
  error: ExtraLead,
  stalls_from: Slot,
) {
  set_time_limit(120s)
  incidents = troubles.map(trouble => trouble.incident())
  with_cards(() => {
    Peers.primary = stalling(from: 3)
    Peers.backup = Rig { clock_error: 8000 + 100 * error }
    _ = start_command(run_arguments())
    wait(1s)
    Peers.backup.incidents = incidents + [Incident { fault: :stalls, from: stalls_from }]
    wait(29s)
    expect watch().all(segment => segment.source != "backup") and watch().size >= 14
  })
}

test "an encoder is joined once its clock has been put right" {
  with_cards(() => {
    Peers.primary = Rig { clock_error: 3_600_000 }
    Peers.backup = down()
    _ = start_command(run_arguments())
    wait(5s)
    Peers.primary = Rig {}
    wait(4s)
    expect story() == "card | primary 1 2 3"
  })
}
