// These tests run the real main against the fake encoders in scenes/studio.tests.
import unix
import server/scenarios {
  CommandResult, Peers, read_file, run_command, set_disk_fault, start_command, wait, write_file,
}
import ./scenes/commands { run_arguments, with_cards }
import ./scenes/draws { Few, Patience, Setup, ShortDelay, Slot, Slowness, Trouble, Troubles }
import ./scenes/studio { Fault, Incident, Rig, Studio, down, faulty, left_over, stalling }
import ./scenes/viewer { Seen, check_log, follow, player_buffer, slots, story, switches, watch }

with scenarios, Peers = Studio {}

// Runs the worker until slot 9 is out, and returns what it logged.
fn broadcast(primary: Incident, backup: Incident = Incident {}) -> Text {
  Peers.primary.incidents = [primary]
  Peers.backup.incidents = [backup]
  process = start_command(run_arguments())
  wait(21s)
  expect process.exit_code() is none
  process.stderr()
}

test "while the primary works there's no break, whatever happens to the backup" {
  with_cards(() => {
    _ = broadcast(Incident {}, Incident { fault: each(Fault.all), from: 3, until: 6 })
    expect story() == "primary -1 0 1 2 3 4 5 6 7 8 9"
    expect switches() == ["segment 0: start -> primary: primary is live"]
  })
}

test "when the primary fails, the backup takes over at the same moment and stays on" {
  (fault, reason) = each(
    (Fault.stalls, "stalled"),
    (Fault.low_stalls, "stalled"),
    (Fault.ends, "ended its list"),
    (Fault.low_files_missing, "has a file that can't be fetched (low: HTTP status 404)"),
    (Fault.files_hang, "has a file that can't be fetched (high: it took too long)"),
  )
  with_cards(() => {
    log = broadcast(Incident { fault, from: 3, until: 6 })
    expect story() == "primary -1 0 1 2 | backup 3 4 5 6 7 8 9"
    expect switches()[1..] == ["segment 4: primary -> backup: primary {reason}"]
    expect log == read_file("out/switches.log")
  })
}

test "a lost list is logged once, and brings a switch" {
  (fault, why) = each((Fault.is_down, "HTTP status 503"), (Fault.lists_hang, "it took too long"))
  with_cards(() => {
    log = broadcast(Incident { fault, from: 4, until: 7 })
    expect story() == "primary -1 0 1 2 | backup 3 4 5 6 7 8 9"
    expect switches()[1..]
      == ["segment 4: primary -> backup: primary has no usable list (high: {why})"]
    expect log.count("primary's list is lost") == 1 and log.count("primary's list is back") == 1
  })
}

test "when both fail, the card fills the hole" {
  fault = each(Fault.stalls, Fault.low_stalls, Fault.low_files_missing)
  with_cards(() => {
    _ = broadcast(Incident { fault, from: 3, until: 6 }, Incident { fault, from: 2 })
    expect story() == "primary -1 0 1 2 | card | card | card | primary 6 7 8 9"
    expect switches()[2..] == ["segment 7: card -> primary: primary has new footage"]
  })
}

test "an encoder that restarts its numbering and repeats itself is joined after what was shown" {
  with_cards(() => {
    _ = broadcast(Incident { fault: :restarts, from: 4, until: 4 }, Incident { fault: :is_down })
    expect story() == "primary -1 0 1 2 | primary 3 4 5 6 7 8 9"
    expect switches()[1..]
      == ["segment 4: primary -> primary: primary restarted or marked a discontinuity"]
  })
}

test "a backup with its own clock and delay takes over at the same moment" {
  with_cards(() => {
    Peers.backup = Rig { clock_error: each(-50, 50), delay: 900 }
    _ = broadcast(Incident { fault: each(Fault.stalls, Fault.low_files_missing), from: 3 })
    wait(200ms)
    expect story() == "primary -1 0 1 2 | backup 3 4 5 6 7 8 9"
  })
}

test "a backup that's ahead of the primary takes over with nothing left out" {
  with_cards(() => {
    Peers.primary = Rig { delay: 3800 }
    _ = broadcast(Incident { fault: :stalls, from: 3 })
    expect story() == "primary -3 -2 -1 0 1 2 | backup 3 4 5 6 7 8 9"
  })
}

test "a backup with shorter segments takes over at a boundary that both have" {
  with_cards(() => {
    Peers.backup = Rig { length: 1000, delay: 200 }
    _ = broadcast(Incident { fault: :stalls, from: 7 })
    expect story() == "primary -1 0 1 2 3 4 5 6 | backup 14 15 16 17 18 19"
  })
}

test "a card goes between encoders whose boundaries, clocks or delays are too far apart" {
  (backup, expected) = each(
    (Rig { offset: 300 }, "card | backup 3 4 5 6 7 8 9"),
    (Rig { offset: -300 }, "card | backup 4 5 6 7 8 9"),
    (Rig { clock_error: 51 }, "card | backup 4 5 6 7 8 9"),
    (Rig { delay: 4200 }, "card | card | backup 3 4 5 6 7"),
  )
  with_cards(() => {
    Peers.backup = backup
    _ = broadcast(Incident { fault: :stalls, from: 3 })
    expect story() == "primary -1 0 1 2 | {expected}"
  })
}

test "a primary that never recovers doesn't keep an unlike backup off the air" {
  set_time_limit(120s)
  fault = each(Fault.is_down, Fault.ends, Fault.low_files_missing, Fault.files_hang)
  backup = each(Rig { offset: 700 }, Rig { delay: 5000 }, Rig { offset: 700, delay: 9000 })
  with_cards(() => {
    (Peers.primary, Peers.backup) = (faulty([fault], from: 3), backup)
    _ = start_command("{run_arguments()} --card-length {each("2s", "500ms")}")
    expect follow(30s) <= player_buffer
    expect watch().last_items(4).all(segment => segment.source == "backup")
  })
}

fn in_slot_3(faults: [Fault]) -> Rig { faulty(faults, from: 3, until: 4) }

test "a segment that's listed just before it's overdue can't hold up the list" {
  (primary, backup, expected) = each(
    (Fault.files_hang, Fault.files_hang, "| card | primary 4 5 6"),
    (Fault.files_hang, Fault.healthy, "| backup 3 4 5 6"),
    (Fault.files_hang, Fault.files_slow, "| backup 3 4 5 6"),
    (Fault.files_slow, Fault.files_hang, "3 4 5 6"),
    (Fault.files_slow, Fault.files_slow, "3 4 5 6"),
    (Fault.files_slow, Fault.healthy, "3 4 5 6"),
  )
  with_cards(() => {
    Peers.primary = in_slot_3([:runs_late, primary])
    Peers.backup = in_slot_3([backup])
    _ = start_command(run_arguments())
    expect follow(15s) <= player_buffer
    expect story() == "primary -1 0 1 2 {expected}"
  })
}

test "a segment that the backup lists after it's overdue can't hold up the list" {
  with_cards(() => {
    Peers.primary = in_slot_3([:runs_late, :files_hang])
    Peers.backup = Rig { ..in_slot_3([:files_hang]), delay: 2800 }
    _ = start_command(run_arguments())
    expect follow(15s) <= player_buffer
    expect story() == "primary -1 0 1 2 | card | primary 4 5 6"
  })
}

test "a segment goes out as soon as it's known which encoder's files to use" {
  (primary, backup, standstill) = each(
    (Rig {}, Rig {}, 2s),
    (in_slot_3([:low_files_missing]), Rig {}, 2s),
    (in_slot_3([:ends]), Rig {}, 2s),
    (in_slot_3([:files_hang]), Rig {}, 4s),
    (in_slot_3([:runs_late, :files_slow]), in_slot_3([:files_hang]), 5s),
  )
  with_cards(() => {
    (Peers.primary, Peers.backup) = (primary, backup)
    _ = start_command(run_arguments())
    expect (follow(13s) - standstill).abs() <= 100ms
  })
}

test "an encoder that sends each file more slowly than it plays is left for the other" {
  with_cards(() => {
    Peers.primary = Rig { ..faulty([:files_slow]), length: 1000 }
    Peers.backup = Rig { length: 1000 }
    _ = start_command(run_arguments())
    wait(15_800ms)
    expect story() == "primary -1 0 1 2 | backup 3 4 5 6 7 8 9 10 11 12 13 14"
  })
}

test "whatever the encoders do, the list keeps growing and gets back to the match" (
  primary: Trouble,
  backup: Trouble,
) {
  set_time_limit(120s)
  with_cards(() => {
    Peers.primary.incidents = [primary.incident()]
    Peers.backup.incidents = [backup.incident()]
    _ = start_command(run_arguments())

    expect follow(36s) <= player_buffer
    seen = watch()

    // By now both have recovered, and slot 16 is out. The list is as long as the time that's
    // passed.
    expect seen[seen.size - 1].slot == 16
    expect 16 <= seen.size <= 20
    check_log(seen)
  })
}

test "encoders that differ in every way, each with several faults, keep the list growing" (
  first: Setup,
  second: Setup,
) {
  set_time_limit(120s)
  (primary, backup) = (first.rig(), second.rig())
  with_cards(() => {
    (Peers.primary, Peers.backup) = (primary, backup)
    _ = start_command(run_arguments())
    expect follow(46s) <= player_buffer

    // Both have recovered, and viewers are within a segment and a poll of the one that's on air.
    seen = watch()
    last = seen[seen.size - 1]
    on_air = if last.source == "primary" { primary } else { backup }
    expect last.slot is some(slot) and on_air.start(slot + 2) + on_air.delay + 600 >= 46_000
    expect 38_000 <= seen.sum(segment => segment.length) <= 54_000
    check_log(seen)
  })
}

type SmallError = Int where -50 <= it <= 50  // in milliseconds

test "the card is never shown while the backup has each matching segment in time" (
  troubles: Troubles,
  delays: (ShortDelay, ShortDelay),
  clock_error: SmallError,
) {
  set_time_limit(120s)
  troubled = Setup { cut: :even, stamps: :exact, delay: delays.0, troubles }.rig()
  healthy = Rig { clock_error, delay: 100 * delays.1 }
  with_cards(() => {
    (Peers.primary, Peers.backup) = (troubled, healthy)
    _ = start_command(run_arguments())
    expect follow(30s) <= player_buffer

    seen = watch()
    expect seen.all(segment => segment.source != "card") and seen[seen.size - 1].slot == 13
    check_log(seen)
  })
}

type FileTime = Int where 0 <= it <= 60  // in steps of 70 ms

test "however slowly the primary answers, a healthy backup keeps viewers close to live" (
  list_time: Slowness,
  file_time: FileTime,
  patience: Patience,
  is_short: Bool,
) {
  set_time_limit(120s)
  length = if is_short { 1000 } else { 2000 }
  with_cards(() => {
    Peers.primary = Rig { length }
    Peers.backup = Rig { length }
    _ = start_command("{run_arguments()} --patience {patience}s")
    wait(1s)
    Peers.primary = Rig { length, list_time: 30 * list_time, file_time: 70 * file_time }
    wait(39s)

    // Viewers are no further behind than one overdue segment and its fetch.
    seen = watch()
    expect seen.all(segment => segment.source != "card")
    expect seen[seen.size - 1].slot is some(slot)
      and 40_000 - (slot + 1) * length <= 2000 + 1000 * patience + length
  })
}

test "a patience that's shorter than the time between polls doesn't bring a card" {
  with_cards(() => {
    (Peers.primary, Peers.backup) = (Rig { length: 2020 }, Rig { length: 2020 })
    _ = start_command("{run_arguments()} --patience 200ms")
    wait(21s)
    expect story() == "primary -1 0 1 2 3 4 5 6 7 8 9"
  })
}

test "a machine that's paused between segments doesn't blame the encoders" {
  with_cards(() => {
    _ = start_command(run_arguments())
    wait(5300ms)
    scenarios.main_host().pause(each(3s, 4500ms, 10s))
    wait(15_700ms)
    expect story() == "primary -1 0 1 2 3 4 5 6 7 8 9"
  })
}

test "a pause in the middle of a fetch doesn't blame the encoders" {
  with_cards(() => {
    (Peers.primary, Peers.backup) = (Rig { window: 10, file_time: 400 }, Rig { window: 10 })
    _ = start_command(run_arguments())
    wait(6400ms)
    scenarios.main_host().pause(each(3s, 6s))
    wait(15s)
    expect story() == "primary -1 0 1 2 3 4 5 6 7 8 9"
    expect switches().size == 1
  })
}

type RunningTime = Int where 0 <= it <= 60  // in steps of 50 ms
type PauseLength = Int where 0 <= it <= 60  // in steps of 200 ms

data Pause { after: RunningTime, length: PauseLength }

type Pauses = List<Pause> where 1 <= it.size <= 3

// Takes up to 3 s and then a pause of up to 12 s, for each. Returns the time spent paused.
fn pause(pauses: [Pause]) -> Duration {
  var total = 0s
  for each in pauses {
    length = 200ms * each.length
    wait(50ms * each.after)
    scenarios.main_host().pause(length)
    wait(length)
    total += length
  }

  total
}

test "no pause counts against a healthy encoder, wherever it falls" (
  pauses: Pauses,
  list_time: Slowness,
  file_time: Slowness,
  backup: Setup,
) {
  set_time_limit(120s)
  with_cards(() => {
    Peers.primary = Rig { window: 30, list_time: 30 * list_time, file_time: 50 * file_time }
    Peers.backup = down()
    process = start_command(run_arguments())
    wait(500ms)
    Peers.backup = backup.rig()
    paused = pause(pauses)
    wait(20s)
    expect switches() == ["segment 0: start -> primary: primary is live"]
    expect not process.stderr().contains("primary's list is lost")
    expect 2s * watch().size >= min(paused, 16s) + 18s
  })
}

test "a pause during an outage loses none of the footage that follows it" (pauses: Pauses) {
  set_time_limit(120s)
  with_cards(() => {
    Peers.primary = Rig { ..stalling(from: 1, until: 4), window: 30 }
    Peers.backup = down()
    _ = start_command(run_arguments())
    wait(7s)
    _ = pause(pauses)
    wait(10s)
    expect slots().starts_with([-1, 0, 4, 5, 6])
  })
}

test "a pause while a card is being written loses no footage either" {
  with_cards(() => {
    Peers.primary = Rig { ..stalling(from: 1, until: 4), window: 30 }
    Peers.backup = down()
    _ = start_command(run_arguments())
    wait(5s)
    set_disk_fault(:slow(20ms))
    Peers.primary.list_time = 400
    wait(3s + 60ms * each(0..5))
    scenarios.main_host().pause(each(1900ms, 8s))
    wait(12s)
    expect slots().starts_with([-1, 0, 4, 5, 6])
  })
}

test "files that hang are given no more time for a pause than it lasts" (pauses: Pauses) {
  set_time_limit(120s)
  hanging = Rig { ..faulty([:files_hang]), window: 30 }
  (backup, next) = each((Rig { window: 30 }, "backup"), (hanging, "card"))
  with_cards(() => {
    (Peers.primary, Peers.backup) = (hanging, backup)
    _ = start_command(run_arguments())
    wait(1s)
    _ = pause(pauses)

    // Without a pause, the switch is made 4 s after the start, and the card goes out 2 s later.
    running = 1s + 50ms * pauses.sum(each => each.after)
    wait(max((if next == "card" { 6100ms } else { 4400ms }) - running, 100ms))
    expect watch().get(1)?.source == next
  })
}

test "a pause doesn't hide that a backup's clock is ahead" {
  stalled = stalling(from: 3)
  with_cards(() => {
    (Peers.primary, Peers.backup) =
      (stalled, Rig { ..stalled, clock_error: 10_000, list_time: 300 })
    _ = start_command(run_arguments())
    wait(5400ms + 200ms * each(0..6))
    scenarios.main_host().pause(8s)
    wait(18s)
    expect watch().all(segment => segment.source != "backup")
  })
}

test "a disk that blocks isn't taken for a pause, so cards keep real time" {
  with_cards(() => {
    (Peers.primary, Peers.backup) = (down(), down())
    _ = start_command(run_arguments())
    wait(1s)
    set_disk_fault(:stalled("out"))

    // The first card is due at 4 s, and the second at 6 s.
    wait(3700ms)
    set_disk_fault(:ok)
    wait(1600ms)
    expect watch().size == 2

    set_disk_fault(:slow(150ms))
    wait(35_700ms)
    expect watch().size == 19
  })
}

type ShortPatience = Int where 1 <= it <= 6  // in tenths of a second
type Overrun = Int where -50 <= it <= 50     // in milliseconds
type TinyDelay = Int where 0 <= it <= 13     // in steps of 10 ms

test "an encoder that lists every segment in time is never left" (
  patience: ShortPatience,
  overrun: Overrun,
  delay: TinyDelay,
  backup: Setup,
) {
  set_time_limit(120s)
  with_cards(() => {
    Peers.primary = Rig { length: 2000 + overrun, delay: 10 * delay }
    Peers.backup = down()
    _ = start_command("{run_arguments()} --patience {100 * patience}ms")
    wait(1s)
    Peers.backup = backup.rig()
    wait(40s)
    expect switches() == ["segment 0: start -> primary: primary is live"]
    expect watch().size >= 20
  })
}

test "a backup whose clock is ahead isn't joined once it has stalled" {
  with_cards(() => {
    Peers.primary = stalling(from: 3)
    Peers.backup = Rig { ..stalling(from: 3), clock_error: 10_000 }
    _ = start_command(run_arguments())
    wait(17s)
    expect story() == "primary -1 0 1 2 | card | card | card | card"
  })
}

type ExtraLead = Int where 0 <= it <= 60  // in tenths of a second

test "a backup whose clock is well ahead repeats nothing, whatever else goes wrong with it" (
  troubles: Troubles,
  error: ExtraLead,
  stalls_from: Slot,
) {
  set_time_limit(120s)
  incidents = troubles.map(trouble => trouble.incident())
  with_cards(() => {
    Peers.primary = stalling(from: 3)
    Peers.backup = Rig { clock_error: 8000 + 100 * error }
    _ = start_command(run_arguments())
    wait(1s)
    Peers.backup.incidents = incidents + [Incident { fault: :stalls, from: stalls_from }]
    wait(29s)
    expect watch().all(segment => segment.source != "backup") and watch().size >= 14
  })
}

test "an encoder is joined once its clock has been put right" {
  with_cards(() => {
    Peers.primary = Rig { clock_error: 3_600_000 }
    Peers.backup = down()
    _ = start_command(run_arguments())
    wait(5s)
    Peers.primary = Rig {}
    wait(4s)
    expect story() == "card | primary 1 2 3"
  })
}

test "lists that are left over from a rehearsal don't open the broadcast" {
  is_restarted = each(false, true)
  with_cards(() => {
    (Peers.primary, Peers.backup) = (left_over(1h), left_over(1h))
    first = start_command(run_arguments())
    wait(7s)
    if is_restarted {
      first.signal(:kill)
      _ = start_command(run_arguments())
    }

    wait(5500ms)
    (Peers.primary, Peers.backup) = (Rig {}, Rig { list_time: 100 })
    wait(4500ms)
    expect story()
      == "card | card | card | {if is_restarted { "" } else { "card | card | " }}primary 5 6 7"
    expect switches()[0]
      == "segment 0: start -> card: "
        + "primary lists only old footage, and backup lists only old footage"
  })
}

test "an encoder whose clock is slow opens the broadcast with its first new segment" {
  slow = Rig { clock_error: -3_600_000 }
  (primary, backup, expected) = each(
    (slow, Rig { ..slow, delay: 1000 }, "backup -1 0 1 2"),
    (slow, Rig { ..slow, list_time: 100 }, "primary 0 1 2 3"),
    (slow, left_over(1h), "primary 0 1 2 3"),
    (left_over(1h), slow, "backup 0 1 2 3"),
  )
  with_cards(() => {
    (Peers.primary, Peers.backup) = (primary, backup)
    _ = start_command(run_arguments())
    wait(8800ms)
    expect story() == expected and switches().size == 1
  })
}

test "a stalled list opens the broadcast only if it's under a minute old" {
  (age, source) = each((50s, "primary"), (70s, "card"))
  with_cards(() => {
    Peers.primary = left_over(age)
    Peers.backup = down()
    _ = start_command(run_arguments())
    wait(5s)
    expect watch()[0].source == source
  })
}

// What goes wrong with a leftover list for a second. It may lose any number of its last segments.
data Glitch { fault: Fault, slots: Few }

type Glitches = List<Glitch> where it.size <= 5
type ExtraAge = Int where 0 <= it <= 60  // in steps of 3 s
type ClockLag = Int where 0 <= it <= 6   // in steps of ten minutes

test "whatever happens to leftover lists, the first footage is from an encoder that has gone live" (
  age: ExtraAge,
  glitches: (Glitches, Glitches),
  is_primary_live: Bool,
  slowness: ClockLag,
) {
  set_time_limit(120s)
  stale = left_over(60_100ms + 3s * age)
  with_cards(() => {
    (Peers.primary, Peers.backup) = (stale, stale)
    _ = start_command(run_arguments())
    for second in 0..8 {
      wait(1s)
      Peers.primary = with_glitch(stale, glitches.0.get(second))
      Peers.backup = with_glitch(stale, glitches.1.get(second))
    }

    expect watch().all(segment => segment.source == "card")

    // Its stamps may now be earlier than the leftover ones.
    live = Rig { clock_error: -600_000 * slowness }
    if is_primary_live { Peers.primary = live } else { Peers.backup = live }
    wait(4800ms)
    footage = watch().filter(segment => segment.source != "card")
    expect footage.map(segment => segment.slot).ends_with([4, 5])
    expect footage.all(segment => (segment.source == "primary") == is_primary_live)
  })
}

fn with_glitch(rig: Rig, glitch: Glitch?) -> Rig {
  Glitch { fault, slots } = glitch else return rig
  Rig { ..rig, incidents: rig.incidents + [Incident { fault, from: -2 * slots }] }
}

test "a worker that's killed carries on where it was, with no break" {
  with_cards(() => {
    first = start_command(run_arguments())
    wait(7s)
    expect run_command(run_arguments())
      == CommandResult { exit_code: 1, stderr: "failover: another worker is using this folder\n" }

    first.signal(each(unix.SignalKind.kill, unix.SignalKind.term))
    wait(6s)
    _ = start_command(run_arguments())
    wait(8s)
    expect story() == "primary -1 0 1 2 3 4 5 6 7 8 9"
  })
}

test "a worker that was away for too long shows the card, and then joins close to live" {
  with_cards(() => {
    Peers.primary.incidents = [Incident { fault: each(Fault.purges, Fault.healthy) }]
    Peers.backup = down()
    first = start_command(run_arguments())
    wait(3s)
    first.signal(:kill)
    wait(24s)
    _ = start_command(run_arguments())
    wait(6s)
    expect story() == "primary -1 0 | card | card | primary 11 12 13 14 15"
  })
}

test "old files that have been deleted don't keep the card on air" {
  with_cards(() => {
    Peers.primary.incidents = [
      Incident { fault: :purges },
      Incident { fault: :is_down, from: 3, until: 12 },
    ]
    Peers.backup = down()
    _ = start_command("{run_arguments()} --patience 12s")
    wait(31s)
    expect story().ends_with("card | primary 11 12 13 14")
  })
}

test "the card gives way to any encoder whose newest files can be fetched" (
  older_files: Few,
  do_purged_files_hang: Bool,
  patience: Patience,
) {
  set_time_limit(120s)
  fault = each(Fault.is_down, Fault.low_files_missing, Fault.files_hang)
  with_cards(() => {
    // While the worker is away, the place where the cards will end falls far behind live.
    first = start_command(run_arguments())
    wait(1s)
    first.signal(:kill)
    wait(24s)

    Peers.primary.incidents = [Incident { fault }]
    Peers.backup = Rig {
      ..faulty([:purges]),
      kept_slots: 1 + older_files,
      purged_time: if do_purged_files_hang { 20_000 } else { 0 },
    }

    _ = start_command("{run_arguments()} --patience {patience}s")
    wait(36s)
    expect watch().last_items(2).all(segment => segment.source == "backup")
  })
}

// Whether footage is back on air, a while after an outage. An entry takes at least six syncs.
fn comes_back(card_length: Duration, sync_time: Duration, faults: (Fault, Fault)) -> Bool {
  Peers.primary.incidents = [Incident { fault: faults.0, from: 1 }]
  Peers.backup.incidents = [Incident { fault: faults.1, from: 1, until: 5 }]
  _ = start_command("{run_arguments()} --card-length {card_length}")
  wait(1s)
  set_disk_fault(:slow(sync_time))
  wait(28s)
  watch().last_items(2).all(segment => segment.source == "backup")
}

test "a card that takes longer to write than to play doesn't stay on air" {
  with_cards(() => { expect comes_back(200ms, 30ms, (:stalls, :stalls)) })
}

type CardLength = Int where 1 <= it <= 6  // in tenths of a second
type SyncTime = Int where 1 <= it <= 6    // in steps of 10 ms

test "footage comes back, whatever the card's length and the disk's speed" (
  card_length: CardLength,
  sync_time: SyncTime,
) {
  set_time_limit(120s)
  faults = each((Fault.is_down, Fault.low_files_missing), (Fault.files_hang, Fault.files_hang))
  with_cards(() => {
    expect comes_back(100ms * card_length, 10ms * sync_time, faults)
  })
}

test "a disk that fills up stops the worker, and the next run carries on" {
  with_cards(() => {
    first = start_command(run_arguments())
    wait(3s)
    set_disk_fault(:full)
    expect first.wait_for_exit(3s) == 1 and story() == "primary -1 0"

    set_disk_fault(:ok)
    _ = start_command(run_arguments())
    wait(3s)
    expect story() == "primary -1 0 1 2"
  })
}

test "no crash, power cut or lost call changes what a viewer has seen" {
  set_time_limit(120s)
  with_cards(() => {
    var seen = List<Seen>()
    simulate(() => {
      first = start_command(run_arguments())
      for _ in 0..5 {
        wait(500ms)
        later = watch()
        expect later.starts_with(seen)
        seen = later
      }

      first.signal(:kill)
    })

    // The next run has other footage for any number that it wrongly takes to be free.
    Peers.primary = down()
    _ = start_command(run_arguments())
    wait(7s)
    later = watch()
    expect later.starts_with(seen) and later.size > seen.size
    expect read_file("out/public/high/index.m3u8") == read_file("out/public/low/index.m3u8")
  })
}

test "a broadcast is ended once its worker has stopped, and can't be taken up again" {
  with_cards(() => {
    expect run_command("end --out cards")
      == CommandResult { exit_code: 1, stderr: "failover: this folder has no broadcast\n" }

    process = start_command(run_arguments())
    wait(3s)
    expect run_command("end --out out").exit_code == 1
    process.signal(:term)
    wait(1s)

    list = read_file("out/public/low/index.m3u8") else panic("the worker has run")
    _ = simulate(() => run_command("end --out out"))
    expect run_command("end --out out") == CommandResult {}
    expect run_command(run_arguments())
      == CommandResult { exit_code: 1, stderr: "failover: this folder's broadcast has ended\n" }
    for quality in ["high", "low"] {
      expect read_file("out/public/{quality}/index.m3u8") == list + "#EXT-X-ENDLIST\n"
    }
  })
}

test "a stall is given a segment and the patience, and no more" {
  (option, patience) = each(("", 2s), ("--patience 700ms", 700ms), ("--patience 5s", 5s))
  with_cards(() => {
    Peers.primary = stalling(from: 3)
    _ = start_command("{run_arguments()} {option}")
    expect (follow(15s) - (2s + patience)).abs() <= 100ms
    expect story() == "primary -1 0 1 2 | backup 3 4 5 6"
  })
}

test "a fetch is given a segment or the patience, whichever is longer" {
  (options, length, rest) = each(
    ("--segment 2 --patience 1s", 2000, "3 4"),
    ("--segment 1 --patience 2s", 1000, "3 4 5 6 7 8 9"),
  )
  (fault, switch) = each((Fault.files_slow, ""), (Fault.files_hang, "| backup "))
  with_cards(() => {
    (Peers.primary, Peers.backup) = (Rig { ..in_slot_3([fault]), length }, Rig { length })
    _ = start_command("{run_arguments()} {options}")
    expect follow(10_900ms) <= 1ms * length + 2100ms
    expect story() == "primary -1 0 1 2 {switch}{rest}"
  })
}

test "a file and the list that's read after it share one time limit" {
  with_cards(() => {
    _ = start_command(run_arguments())
    wait(1s)

    // Each request is within the limit.
    Peers.primary = Rig { list_time: 600, file_time: 1600 }
    Peers.backup = down()
    wait(4500ms)
    expect story() == "primary -1 | card"
  })
}

test "a failed fetch isn't held against an encoder's next segment" {
  with_cards(() => {
    Peers.primary = in_slot_3([:files_hang])
    Peers.backup.incidents = [Incident { fault: :files_hang, from: 4 }]
    _ = start_command(run_arguments())
    wait(12_500ms)
    expect story() == "primary -1 0 1 2 | backup 3 | primary 4 5"
  })
}

test "cards are listed with their own length, and go out at that pace" {
  (option, length) = each(("", 2000), ("--card-length 500ms", 500), ("--card-length 1.5s", 1500))
  with_cards(() => {
    stalled = stalling(from: 1)
    (Peers.primary, Peers.backup) = (stalled, stalled)
    _ = start_command("{run_arguments()} {option}")
    wait(6400ms)
    expect story() == "primary -1 0 | card"

    expect follow(6s) <= 1ms * length + 100ms
    expect watch()[2..].map(card => card.length) == List.filled(1 + 6000 / length, length)
  })
}

test "a card that would be overdue before it had played is refused" {
  with_cards(() => {
    process = start_command("{run_arguments()} --card-length 2.4s --patience 100ms")
    expect process.wait_for_exit(1s) == 2
    expect process.stderr() == "failover: --card-length can't be over a segment plus the patience\n"
  })
}

test "no settings make the cards run ahead of real time" {
  set_time_limit(120s)
  (overrun, patience) = (each(0, 3, 6), each(1, 4, 10))
  length = 2000 + 80 * overrun
  with_cards(() => {
    (Peers.primary, Peers.backup) = (down(), down())
    process =
      start_command("{run_arguments()} --card-length {length}ms --patience {50 * patience}ms")
    wait(40s)
    if process.exit_code() is none {
      expect (watch().sum(card => card.length) - 40_000).abs() <= length + 50 * patience
    } else {
      expect process.exit_code() == 2 and 80 * overrun > 50 * patience
    }
  })
}

test "a card that isn't whole MPEG-TS is refused before anything is written" {
  quality = each("high", "low")
  with_cards(() => {
    write_file("cards/{quality}.ts", each("", "x".repeat(188), "G".repeat(187)))
    process = start_command(run_arguments())
    expect process.wait_for_exit(1s) == 2
    expect process.stderr() == "failover: the card {quality}.ts isn't a whole MPEG-TS file\n"
    expect read_file("out/state") is none
  })
}

test "a bad setting is refused before anything is written" {
  (from, to, message) = each(
    ("low:800000", "low", "--quality low isn't like"),
    ("low:800000", "HIGH:1", "two qualities have the same name"),
    ("low:800000", "medium:1", "medium.ts"),
    ("QUALITY", "high", "--primary has to be an http or https URL"),
    ("--out out", "--out out --card-length 3s", "--card-length has to be"),
    ("--out out", "--out out --patience 0s", "--patience has to be"),
    ("--out out", "--out out --segment 0", "--segment"),
  )
  with_cards(() => {
    result = run_command(run_arguments().replace(from, to))
    expect result.exit_code == 2 and result.stderr.contains(message)
    expect read_file("out/state") is none
  })
}
