// The pace of the cards in an outage, and how footage comes back after them.
import server/scenarios { Peers, set_disk_fault, start_command, wait }
import ./commands { run_arguments, with_cards }
import ./draws { Few, Patience }
import ./studio { Fault, Incident, Rig, Studio, down, faulty, stalling }
import ./viewer { follow, story, watch }

with scenarios, Peers = Studio {}

test "cards are listed with their own length, and go out at that pace" {
  (option, length) = each(("", 2000), ("--card-length 500ms", 500), ("--card-length 1.5s", 1500))
  with_cards(() => {
    stalled = stalling(from: 1)
    (Peers.primary, Peers.backup) = (stalled, stalled)
    _ = start_command("{run_arguments()} {option}")
    wait(6400ms)
    expect story() == "primary -1 0 | card"

    expect follow(6s) <= 1ms * length + 100ms
    expect watch()[2..].map(card => card.length) == List.filled(1 + 6000 / length, length)
  })
}

test "no settings make the cards run ahead of real time" {
  set_time_limit(120s)
  (overrun, patience) = (each(0, 3, 6), each(1, 4, 10))
  length = 2000 + 80 * overrun
  with_cards(() => {
    (Peers.primary, Peers.backup) = (down(), down())
    process =
      start_command("{run_arguments()} --card-length {length}ms --patience {50 * patience}ms")
    wait(40s)
    if process.exit_code() is none {
      expect (watch().sum(card => card.length) - 40_000).abs() <= length + 50 * patience
    } else {
      expect process.exit_code() == 2 and 80 * overrun > 50 * patience
    }
  })
}

test "a disk that blocks isn't taken for a pause, so cards keep real time" {
  with_cards(() => {
    (Peers.primary, Peers.backup) = (down(), down())
    _ = start_command(run_arguments())
    wait(1s)
    set_disk_fault(:stalled("out"))

    // The first card is due at 4 s, and the second at 6 s.
    wait(3700ms)
    set_disk_fault(:ok)
    wait(1600ms)
    expect watch().size == 2

    set_disk_fault(:slow(150ms))
    wait(35_700ms)
    expect watch().size == 19
  })
}

test "old files that have been deleted don't keep the card on air" {
  with_cards(() => {
    Peers.primary.incidents = [
      Incident { fault: :purges },
      Incident { fault: :is_down, from: 3, until: 12 },
    ]
    Peers.backup = down()
    _ = start_command("{run_arguments()} --patience 12s")
    wait(31s)
    expect story().ends_with("card | primary 11 12 13 14")
  })
}

test "the card gives way to any encoder whose newest files can be fetched" (
  older_files: Few,
  do_purged_files_hang: Bool,
  patience: Patience,
) {
  set_time_limit(120s)
  fault = each(Fault.is_down, Fault.low_files_missing, Fault.files_hang)
  with_cards(() => {
    // While the worker is away, the place where the cards will end falls far behind live.
    first = start_command(run_arguments())
    wait(1s)
    first.signal(:kill)
    wait(24s)

    Peers.primary.incidents = [Incident { fault }]
    Peers.backup = Rig {
      ..faulty([:purges]),
      kept_slots: 1 + older_files,
      purged_time: if do_purged_files_hang { 20_000 } else { 0 },
    }

    _ = start_command("{run_arguments()} --patience {patience}s")
    wait(36s)
    expect watch().last_items(2).all(segment => segment.source == "backup")
  })
}

// Whether footage is back on air, a while after an outage. An entry takes at least six syncs.
fn comes_back(card_length: Duration, sync_time: Duration, faults: (Fault, Fault)) -> Bool {
  Peers.primary.incidents = [Incident { fault: faults.0, from: 1 }]
  Peers.backup.incidents = [Incident { fault: faults.1, from: 1, until: 5 }]
  _ = start_command("{run_arguments()} --card-length {card_length}")
  wait(1s)
  set_disk_fault(:slow(sync_time))
  wait(28s)
  watch().last_items(2).all(segment => segment.source == "backup")
}

test "a card that takes longer to write than to play doesn't stay on air" {
  with_cards(() => { expect comes_back(200ms, 30ms, (:stalls, :stalls)) })
}

type CardLength = Int where 1 <= it <= 6  // in tenths of a second
type SyncTime = Int where 1 <= it <= 6    // in steps of 10 ms

test "footage comes back, whatever the card's length and the disk's speed" (
  card_length: CardLength,
  sync_time: SyncTime,
) {
  set_time_limit(120s)
  faults = each((Fault.is_down, Fault.low_files_missing), (Fault.files_hang, Fault.files_hang))
  with_cards(() => {
    expect comes_back(100ms * card_length, 10ms * sync_time, faults)
  })
}
