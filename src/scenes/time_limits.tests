// How long the real worker gives an encoder that's late or slow, and how long viewers wait.
import server/scenarios { Peers, start_command, wait }
import ./commands { run_arguments, with_cards }
import ./draws { Patience, Setup, Slowness }
import ./studio { Fault, Incident, Rig, Studio, down, faulty, stalling }
import ./viewer { follow, player_buffer, story, switches, watch }

with scenarios, Peers = Studio {}

fn in_slot_3(faults: [Fault]) -> Rig { faulty(faults, from: 3, until: 4) }

test "a stall is given a segment and the patience, and no more" {
  (option, patience) = each(("", 2s), ("--patience 700ms", 700ms), ("--patience 5s", 5s))
  with_cards(() => {
    Peers.primary = stalling(from: 3)
    _ = start_command("{run_arguments()} {option}")
    expect (follow(15s) - (2s + patience)).abs() <= 100ms
    expect story() == "primary -1 0 1 2 | backup 3 4 5 6"
  })
}

test "a patience that's shorter than the time between polls doesn't bring a card" {
  with_cards(() => {
    (Peers.primary, Peers.backup) = (Rig { length: 2020 }, Rig { length: 2020 })
    _ = start_command("{run_arguments()} --patience 200ms")
    wait(21s)
    expect story() == "primary -1 0 1 2 3 4 5 6 7 8 9"
  })
}

type ShortPatience = Int where 1 <= it <= 6  // in tenths of a second
type Overrun = Int where -50 <= it <= 50     // in milliseconds
type TinyDelay = Int where 0 <= it <= 13     // in steps of 10 ms

test "an encoder that lists every segment in time is never left" (
  patience: ShortPatience,
  overrun: Overrun,
  delay: TinyDelay,
  backup: Setup,
) {
  set_time_limit(120s)
  with_cards(() => {
    Peers.primary = Rig { length: 2000 + overrun, delay: 10 * delay }
    Peers.backup = down()
    _ = start_command("{run_arguments()} --patience {100 * patience}ms")
    wait(1s)
    Peers.backup = backup.rig()
    wait(40s)
    expect switches() == ["segment 0: start -> primary: primary is live"]
    expect watch().size >= 20
  })
}

test "a fetch is given a segment or the patience, whichever is longer" {
  (options, length, rest) = each(
    ("--segment 2 --patience 1s", 2000, "3 4"),
    ("--segment 1 --patience 2s", 1000, "3 4 5 6 7 8 9"),
  )
  (fault, switch) = each((Fault.files_slow, ""), (Fault.files_hang, "| backup "))
  with_cards(() => {
    (Peers.primary, Peers.backup) = (Rig { ..in_slot_3([fault]), length }, Rig { length })
    _ = start_command("{run_arguments()} {options}")
    expect follow(10_900ms) <= 1ms * length + 2100ms
    expect story() == "primary -1 0 1 2 {switch}{rest}"
  })
}

test "a file and the list that's read after it share one time limit" {
  with_cards(() => {
    _ = start_command(run_arguments())
    wait(1s)

    // Each request is within the limit.
    Peers.primary = Rig { list_time: 600, file_time: 1600 }
    Peers.backup = down()
    wait(4500ms)
    expect story() == "primary -1 | card"
  })
}

test "a failed fetch isn't held against an encoder's next segment" {
  with_cards(() => {
    Peers.primary = in_slot_3([:files_hang])
    Peers.backup.incidents = [Incident { fault: :files_hang, from: 4 }]
    _ = start_command(run_arguments())
    wait(12_500ms)
    expect story() == "primary -1 0 1 2 | backup 3 | primary 4 5"
  })
}

test "a segment that's listed just before it's overdue can't hold up the list" {
  (primary, backup, expected) = each(
    (Fault.files_hang, Fault.files_hang, "| card | primary 4 5 6"),
    (Fault.files_hang, Fault.healthy, "| backup 3 4 5 6"),
    (Fault.files_hang, Fault.files_slow, "| backup 3 4 5 6"),
    (Fault.files_slow, Fault.files_hang, "3 4 5 6"),
    (Fault.files_slow, Fault.files_slow, "3 4 5 6"),
    (Fault.files_slow, Fault.healthy, "3 4 5 6"),
  )
  with_cards(() => {
    Peers.primary = in_slot_3([:runs_late, primary])
    Peers.backup = in_slot_3([backup])
    _ = start_command(run_arguments())
    expect follow(15s) <= player_buffer
    expect story() == "primary -1 0 1 2 {expected}"
  })
}

test "a segment that the backup lists after it's overdue can't hold up the list" {
  with_cards(() => {
    Peers.primary = in_slot_3([:runs_late, :files_hang])
    Peers.backup = Rig { ..in_slot_3([:files_hang]), delay: 2800 }
    _ = start_command(run_arguments())
    expect follow(15s) <= player_buffer
    expect story() == "primary -1 0 1 2 | card | primary 4 5 6"
  })
}

test "a segment goes out as soon as it's known which encoder's files to use" {
  (primary, backup, standstill) = each(
    (Rig {}, Rig {}, 2s),
    (in_slot_3([:low_files_missing]), Rig {}, 2s),
    (in_slot_3([:ends]), Rig {}, 2s),
    (in_slot_3([:files_hang]), Rig {}, 4s),
    (in_slot_3([:runs_late, :files_slow]), in_slot_3([:files_hang]), 5s),
  )
  with_cards(() => {
    (Peers.primary, Peers.backup) = (primary, backup)
    _ = start_command(run_arguments())
    expect (follow(13s) - standstill).abs() <= 100ms
  })
}

test "an encoder that sends each file more slowly than it plays is left for the other" {
  with_cards(() => {
    Peers.primary = Rig { ..faulty([:files_slow]), length: 1000 }
    Peers.backup = Rig { length: 1000 }
    _ = start_command(run_arguments())
    wait(15_800ms)
    expect story() == "primary -1 0 1 2 | backup 3 4 5 6 7 8 9 10 11 12 13 14"
  })
}

type FileTime = Int where 0 <= it <= 60  // in steps of 70 ms

test "however slowly the primary answers, a healthy backup keeps viewers close to live" (
  list_time: Slowness,
  file_time: FileTime,
  patience: Patience,
  is_short: Bool,
) {
  set_time_limit(120s)
  length = if is_short { 1000 } else { 2000 }
  with_cards(() => {
    Peers.primary = Rig { length }
    Peers.backup = Rig { length }
    _ = start_command("{run_arguments()} --patience {patience}s")
    wait(1s)
    Peers.primary = Rig { length, list_time: 30 * list_time, file_time: 70 * file_time }
    wait(39s)

    // Viewers are no further behind than one overdue segment and its fetch.
    seen = watch()
    expect seen.all(segment => segment.source != "card")
    expect seen[seen.size - 1].slot is some(slot)
      and 40_000 - (slot + 1) * length <= 2000 + 1000 * patience + length
  })
}
