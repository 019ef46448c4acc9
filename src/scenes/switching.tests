// How the real worker switches between encoders that fail.
import server/scenarios { Peers, read_file, start_command, wait }
import ./commands { run_arguments, with_cards }
import ./draws { Setup, ShortDelay, Trouble, Troubles }
import ./studio { Fault, Incident, Rig, Studio, faulty }
import ./viewer { check_log, follow, player_buffer, story, switches, watch }

with scenarios, Peers = Studio {}

// Runs the worker until slot 9 is out, and returns what it logged.
fn broadcast(primary: Incident, backup: Incident = Incident {}) -> Text {
  Peers.primary.incidents = [primary]
  Peers.backup.incidents = [backup]
  process = start_command(run_arguments())
  wait(21s)
  expect process.exit_code() is none
  process.stderr()
}

test "while the primary works there's no break, whatever happens to the backup" {
  with_cards(() => {
    _ = broadcast(Incident {}, Incident { fault: each(Fault.all), from: 3, until: 6 })
    expect story() == "primary -1 0 1 2 3 4 5 6 7 8 9"
    expect switches() == ["segment 0: start -> primary: primary is live"]
  })
}

test "when the primary fails, the backup takes over at the same moment and stays on" {
  (fault, reason) = each(
    (Fault.stalls, "stalled"),
    (Fault.low_stalls, "stalled"),
    (Fault.ends, "ended its list"),
    (Fault.low_files_missing, "has a file that can't be fetched (low: HTTP status 404)"),
    (Fault.files_hang, "has a file that can't be fetched (high: it took too long)"),
  )
  with_cards(() => {
    log = broadcast(Incident { fault, from: 3, until: 6 })
    expect story() == "primary -1 0 1 2 | backup 3 4 5 6 7 8 9"
    expect switches()[1..] == ["segment 4: primary -> backup: primary {reason}"]
    expect log == read_file("out/switches.log")
  })
}

test "a lost list is logged once, and brings a switch" {
  (fault, why) = each((Fault.is_down, "HTTP status 503"), (Fault.lists_hang, "it took too long"))
  with_cards(() => {
    log = broadcast(Incident { fault, from: 4, until: 7 })
    expect story() == "primary -1 0 1 2 | backup 3 4 5 6 7 8 9"
    expect switches()[1..]
      == ["segment 4: primary -> backup: primary has no usable list (high: {why})"]
    expect log.count("primary's list is lost") == 1 and log.count("primary's list is back") == 1
  })
}

test "when both fail, the card fills the hole" {
  fault = each(Fault.stalls, Fault.low_stalls, Fault.low_files_missing)
  with_cards(() => {
    _ = broadcast(Incident { fault, from: 3, until: 6 }, Incident { fault, from: 2 })
    expect story() == "primary -1 0 1 2 | card | card | card | primary 6 7 8 9"
    expect switches()[2..] == ["segment 7: card -> primary: primary has new footage"]
  })
}

test "an encoder that restarts its numbering and repeats itself is joined after what was shown" {
  with_cards(() => {
    _ = broadcast(Incident { fault: :restarts, from: 4, until: 4 }, Incident { fault: :is_down })
    expect story() == "primary -1 0 1 2 | primary 3 4 5 6 7 8 9"
    expect switches()[1..]
      == ["segment 4: primary -> primary: primary restarted or marked a discontinuity"]
  })
}

test "a backup with its own clock and delay takes over at the same moment" {
  with_cards(() => {
    Peers.backup = Rig { clock_error: each(-50, 50), delay: 900 }
    _ = broadcast(Incident { fault: each(Fault.stalls, Fault.low_files_missing), from: 3 })
    wait(200ms)
    expect story() == "primary -1 0 1 2 | backup 3 4 5 6 7 8 9"
  })
}

test "a backup that's ahead of the primary takes over with nothing left out" {
  with_cards(() => {
    Peers.primary = Rig { delay: 3800 }
    _ = broadcast(Incident { fault: :stalls, from: 3 })
    expect story() == "primary -3 -2 -1 0 1 2 | backup 3 4 5 6 7 8 9"
  })
}

test "a backup with shorter segments takes over at a boundary that both have" {
  with_cards(() => {
    Peers.backup = Rig { length: 1000, delay: 200 }
    _ = broadcast(Incident { fault: :stalls, from: 7 })
    expect story() == "primary -1 0 1 2 3 4 5 6 | backup 14 15 16 17 18 19"
  })
}

test "a card goes between encoders whose boundaries, clocks or delays are too far apart" {
  (backup, expected) = each(
    (Rig { offset: 300 }, "card | backup 3 4 5 6 7 8 9"),
    (Rig { offset: -300 }, "card | backup 4 5 6 7 8 9"),
    (Rig { clock_error: 51 }, "card | backup 4 5 6 7 8 9"),
    (Rig { delay: 4200 }, "card | card | backup 3 4 5 6 7"),
  )
  with_cards(() => {
    Peers.backup = backup
    _ = broadcast(Incident { fault: :stalls, from: 3 })
    expect story() == "primary -1 0 1 2 | {expected}"
  })
}

test "a primary that never recovers doesn't keep an unlike backup off the air" {
  set_time_limit(120s)
  fault = each(Fault.is_down, Fault.ends, Fault.low_files_missing, Fault.files_hang)
  backup = each(Rig { offset: 700 }, Rig { delay: 5000 }, Rig { offset: 700, delay: 9000 })
  with_cards(() => {
    (Peers.primary, Peers.backup) = (faulty([fault], from: 3), backup)
    _ = start_command("{run_arguments()} --card-length {each("2s", "500ms")}")
    expect follow(30s) <= player_buffer
    expect watch().last_items(4).all(segment => segment.source == "backup")
  })
}

test "whatever the encoders do, the list keeps growing and gets back to the match" (
  primary: Trouble,
  backup: Trouble,
) {
  set_time_limit(120s)
  with_cards(() => {
    Peers.primary.incidents = [primary.incident()]
    Peers.backup.incidents = [backup.incident()]
    _ = start_command(run_arguments())

    expect follow(36s) <= player_buffer
    seen = watch()

    // By now both have recovered, and slot 16 is out. The list is as long as the time that's
    // passed.
    expect seen[seen.size - 1].slot == 16
    expect 16 <= seen.size <= 20
    check_log(seen)
  })
}

test "encoders that differ in every way, each with several faults, keep the list growing" (
  first: Setup,
  second: Setup,
) {
  set_time_limit(120s)
  (primary, backup) = (first.rig(), second.rig())
  with_cards(() => {
    (Peers.primary, Peers.backup) = (primary, backup)
    _ = start_command(run_arguments())
    expect follow(46s) <= player_buffer

    // Both have recovered, and viewers are within a segment and a poll of the one that's on air.
    seen = watch()
    last = seen[seen.size - 1]
    on_air = if last.source == "primary" { primary } else { backup }
    expect last.slot is some(slot) and on_air.start(slot + 2) + on_air.delay + 600 >= 46_000
    expect 38_000 <= seen.sum(segment => segment.length) <= 54_000
    check_log(seen)
  })
}

type SmallError = Int where -50 <= it <= 50  // in milliseconds

test "the card is never shown while the backup has each matching segment in time" (
  troubles: Troubles,
  delays: (ShortDelay, ShortDelay),
  clock_error: SmallError,
) {
  set_time_limit(120s)
  troubled = Setup { cut: :even, stamps: :exact, delay: delays.0, troubles }.rig()
  healthy = Rig { clock_error, delay: 100 * delays.1 }
  with_cards(() => {
    (Peers.primary, Peers.backup) = (troubled, healthy)
    _ = start_command(run_arguments())
    expect follow(30s) <= player_buffer

    seen = watch()
    expect seen.all(segment => segment.source != "card") and seen[seen.size - 1].slot == 13
    check_log(seen)
  })
}
