// How the operator's orders are saved, and what the real worker does about them.
import server/scenarios {
  CommandResult, Peers, read_file, run_command, start_command, wait, write_file,
}
import ./commands { encoders, is_refused, order, run_arguments, status, wait_until, with_cards }
import ./studio { Rig, Studio, down, left_over, stalling }
import ./viewer { cards, follow, story, switches, watch }

with scenarios, Peers = Studio {}

test "an order is saved before the broadcast, and a refusal leaves it as it was" {
  with_cards(() => {
    write_file("out/rota.txt", "kick-off at eight\n")
    expect order("card") == "worker: stopped"
    expect is_refused("order --out out studio", 2, "studio")
    expect is_refused("order --out finale backup", 1, "finale")
    expect is_refused("end --out out", 1, "no broadcast")
    expect status() == [
      "order: card", "worker: stopped", "on air: nothing", "primary: unknown", "backup: unknown",
    ]
  })
}

test "no order is taken after the end" {
  with_cards(() => {
    process = start_command(run_arguments())
    wait(1s)
    expect order("primary") == "worker: running"
    process.signal(:kill)
    expect run_command("end --out out") == CommandResult {}
    expect is_refused("order --out out card", 1, "broadcast has ended")
    expect status()[0] == "order: primary"
  })
}

test "an order is saved whole or not at all, and outlasts a power cut" {
  with_cards(() => {
    write_file("out/rota.txt", "")
    _ = order("primary")
    scenarios.check_all_or_nothing("order --out out backup", reads: ["status --out out"])
  })
}

test "orders that are given at once take turns" {
  with_cards(() => {
    write_file("out/rota.txt", "")
    scenarios.check_concurrent("order --out out primary", "order --out out backup", reads: [
      "status --out out",
    ])
  })
}

test "a damaged order is refused until it's replaced" {
  with_cards(() => {
    write_file("out/order", each("", "backup\n"))
    expect is_refused("status --out out", 1, "order file is damaged")
    expect is_refused(run_arguments(), 1, "order file is damaged")
      and read_file("out/state") is none
    _ = order("auto")
    expect status()[0] == "order: auto"
  })
}

test "an order that was written by hand is damaged, and the command replaces it" {
  with_cards(() => {
    write_file("final/order", "backup\n")
    expect is_refused("status --out final", 1, "damaged")
    expect run_command("order --out final backup")
      == CommandResult { stdout: "order: backup\nworker: stopped\n" }
    expect run_command("status --out final") == CommandResult {
      stdout: "order: backup\nworker: stopped\non air: nothing\nprimary: unknown\nbackup: unknown\n",
    }
  })
}

test "an ordered encoder takes over at the next boundary, and auto doesn't go back" {
  with_cards(() => {
    (Peers.primary, Peers.backup) = (Rig { window: 10 }, Rig { window: 10, delay: 500 })
    _ = start_command(run_arguments())
    wait(9s)
    expect order("backup") == "worker: running"
    wait_until(15s)
    _ = order("auto")
    wait_until(21s)
    Peers.backup.incidents = down().incidents
    wait_until(28s)
    expect story() == "primary -1 0 1 2 3 | backup 4 5 6 7 8 9 | primary 10 11 12"
    expect switches()[1] == "segment 5: primary -> backup: the operator chose backup"

    Peers.backup.incidents = []
    _ = order("backup")
    wait_until(32s)
    _ = order("primary")
    wait_until(35s)
    expect switches()[4..] == ["segment 16: backup -> primary: the operator chose primary"]
  })
}

test "the card goes out when the ordered encoder stalls, even after a restart" {
  with_cards(() => {
    Peers.backup = stalling(from: 3)
    first = start_command(run_arguments())
    wait(1s)
    _ = order("backup")
    wait_until(13s)
    expect switches()[2..]
      == ["segment 4: backup -> card: backup stalled, and the operator ruled out primary"]
    expect encoders() == ["primary: listing new footage", "backup: stalled"]

    first.signal(:kill)
    _ = start_command(run_arguments())
    wait_until(20s)
    expect story() == "primary -1 | backup 0 1 2 | card | card | card | card"
    _ = order("auto")
    wait(3s)
    expect switches()[3..] == ["segment 8: card -> primary: primary has new footage"]
  })
}

test "a card goes before an ordered encoder whose boundaries differ" {
  with_cards(() => {
    Peers.backup = Rig { offset: 700 }
    _ = start_command(run_arguments())
    wait(3s)
    _ = order("backup")
    wait(6500ms)
    expect story() == "primary -1 0 | card | backup 1 2 3"
    expect switches()[1]
      == "segment 2: primary -> card: "
        + "backup skipped 700ms past the boundary, and the operator ruled out primary"
  })
}

test "an ordered encoder whose clock is fast brings cards until the order is replaced" {
  with_cards(() => {
    Peers.backup = Rig { clock_error: 60_000 }
    _ = start_command(run_arguments())
    wait(3s)
    _ = order("backup")
    expect follow(70s) <= 4s
    expect watch()[2..].all(segment => segment.source == "card")
    _ = order("auto")
    wait(3s)
    expect watch().last()?.source == "primary"
  })
}

test "a broadcast starts on the ordered encoder or the card, and doesn't wait for the other" {
  (backup, after, expected) = each(
    (Rig {}, 500ms, "backup: backup is live"),
    (
      left_over(1h),
      4500ms,
      "card: backup lists only old footage, and the operator ruled out primary",
    ),
  )
  with_cards(() => {
    (Peers.primary, Peers.backup) = (Rig { list_time: 1500 }, backup)
    write_file("out/rota.txt", "")
    _ = order("backup")
    _ = start_command(run_arguments())
    wait(after)
    expect switches() == ["segment 0: start -> {expected}"]
  })
}

test "a worker that's catching up gives viewers at most one more segment that's ruled out" {
  with_cards(() => {
    (Peers.primary, Peers.backup) = (Rig { window: 30 }, Rig { window: 30 })
    first = start_command(run_arguments())
    wait(1s)
    first.signal(:kill)
    wait(50s)
    _ = start_command(run_arguments())
    wait(100ms + 23ms * each(0..5))
    _ = order("backup")
    before = watch().size
    wait(5s)
    expect before < 20 and watch()[before + 1..].all(segment => segment.source == "backup")
  })
}

test "a running worker keeps its last order if that's damaged, and says so once" {
  with_cards(() => {
    Peers.backup = stalling(from: 2)
    process = start_command(run_arguments())
    wait(1s)
    _ = order("backup")
    wait(2s)
    write_file("out/order", "auto\n")
    wait(8s)
    expect story() == "primary -1 | backup 0 1 | card | card"
    expect process.stderr().count("the order can't be read, so it's still backup") == 1
    _ = order("primary")
    wait(3s)
    expect watch().last()?.source == "primary"
  })
}

test "the ordered card goes out at once, and the rest keep real time" {
  // The last footage went out at about 8 s, so two of the short cards are due at once.
  (option, length, at_once) =
    each(("", 2000, 1), ("--card-length 500ms", 500, 2), ("--card-length 2.4s", 2400, 1))
  with_cards(() => {
    _ = start_command("{run_arguments()} {option}")
    wait(9s)
    _ = order("card")
    wait(200ms)
    expect story() == "primary -1 0 1 2 3" + " | card".repeat(at_once)
    expect follow(24s) <= 1ms * length + 100ms
    expect cards() == at_once + 24_000 / length and watch().size == 5 + cards()
    expect switches()[1..] == ["segment 5: primary -> card: the operator chose the card"]
  })
}

test "the ordered card doesn't wait for a fetch, which isn't held against its encoder" {
  with_cards(() => {
    _ = start_command("{run_arguments()} --patience 10s")
    wait(1s)
    (Peers.primary, Peers.backup) = (Rig { file_time: 8000 }, Rig { delay: 1000 })
    wait(2s)
    _ = order("card")
    _ = order("auto")
    Peers.primary = Rig {}
    wait(200ms)
    expect story().starts_with("primary -1 | card")
    wait(1500ms)
    expect watch().last()?.source == "primary"
  })
}

test "an order for the card puts out one, even if it's replaced while the worker is stopped" {
  with_cards(() => {
    var process = start_command(run_arguments())
    for round in 1..=2 {
      wait(9s)
      process.signal(:kill)
      _ = order("card")
      _ = order("auto")
      process = start_command(run_arguments())
      wait(5s)
      expect cards() == round and watch().last()?.slot is not none
    }

    // Neither a restart nor a damaged order brings it back.
    process.signal(:kill)
    process = start_command(run_arguments())
    wait(3s)
    write_file("out/order", "")
    _ = order("auto")
    wait(3s)
    expect cards() == 2
    _ = order("card")
    _ = order("auto")
    wait(1s)
    expect cards() == 3
  })
}

test "a broadcast starts with the ordered card" {
  with_cards(() => {
    write_file("out/rota.txt", "")
    _ = order("card")
    _ = start_command(run_arguments())
    wait(5s)
    expect switches() == ["segment 0: start -> card: the operator chose the card"] and cards() == 3
    _ = order("backup")
    wait(2s)
    expect switches()[1..] == ["segment 3: card -> backup: backup is live"]
  })
}

test "neither a stream of orders nor of restarts makes the cards run ahead of real time" {
  with_cards(() => {
    var process = start_command(run_arguments())
    wait(1s)
    for round in 0..40 {
      _ = order("auto")
      _ = order("card")
      wait(200ms)
      if round % 20 == 0 {
        process.signal(:kill)
        process = start_command(run_arguments())
      }
    }

    expect 2000 * cards() <= scenarios.now() + 1000 and switches().size == 2
  })
}
