// The operator's commands, run beside the real worker and the fake encoders in studio.tests.
import tasks
import server/scenarios {
  CommandResult, Peers, read_file, remove_file, run_command, start_command, wait, write_file,
}
import /src/orders { Choice }
import ./commands { encoders, is_refused, order, run_arguments, status, wait_until, with_cards }
import ./draws { Setup }
import ./studio { Holdup, Rig, Studio, down, faulty, left_over, stalling }
import ./viewer {
  Seen, cards, check_log, follow, from_first_card, player_buffer, slots_after_card, story, switches,
  watch,
}

with scenarios, Peers = Studio {}

const unknown: List<Text> = ["primary: unknown", "backup: unknown"]
const healthy: List<Text> = ["primary: listing new footage", "backup: listing new footage"]

test "the status of a folder with no broadcast" {
  with_cards(() => {
    write_file("final/rota.txt", "kick-off at eight\n")
    expect run_command("status --out final") == CommandResult {
      stdout: "order: auto\nworker: stopped\non air: nothing\nprimary: unknown\nbackup: unknown\n",
    }
  })
}

test "the status follows a broadcast from its start to its end" {
  with_cards(() => {
    Peers.primary = stalling(from: 1)
    Peers.backup = stalling(from: 3)
    process = start_command(run_arguments())
    wait(3s)
    expect status()[1..3] == ["worker: running", "on air: primary, segment 1"]
    wait(4s)
    expect status()[1..3] == ["worker: running", "on air: backup, segment 3"]
    wait(4s)
    process.signal(:kill)
    expect status()[1..3] == ["worker: stopped", "on air: card, segment 4"]
    expect run_command("end --out out") == CommandResult {}
    expect status()[1..3] == ["worker: stopped", "on air: ended"]
  })
}

test "a folder that's missing or can't be carried on is refused" {
  command = each("status --out out", "order --out out backup")
  with_cards(() => {
    expect is_refused(command, 1, "out")
    expect is_refused("status --out out", 1, "out")  // It wasn't made.
    expect is_refused(command.replace(" out", " cards/high.ts"), 1, "cards/high.ts")

    process = start_command(run_arguments())
    wait(1s)
    older = scenarios.read_file_bytes("out/state") else panic("the worker has run")
    wait(2s)
    process.signal(:kill)
    for state in [older, concat(["not a state\n"])] {
      write_file("out/state", state)
      expect is_refused(command, 1, "damaged")
    }

    remove_file("out/state")
    expect is_refused(command, 1, "no state") and read_file("out/order") is none
  })
}

test "wherever a worker's start falls in a command, neither is refused" {
  command = each("status --out out", "order --out out backup")
  with_cards(() => {
    write_file("out/rota.txt", "")
    simulate(only: [], () => {
      (asking, worker) = (start_command(command), start_command(run_arguments()))
      expect asking.wait_for_exit(1m) == 0 and worker.exit_code() is none
    })
  })
}

test "an encoder's line is the first of its lists' troubles that applies" {
  (backup, expected) = each(
    (Rig {}, "listing new footage"),
    (faulty([:files_hang], from: 1), "listing new footage"),
    (Rig { clock_error: -3_600_000 }, "listing new footage"),
    (faulty([:low_stalls], from: 1), "stalled"),
    (stalling(from: -8), "stalled"),
    (Rig { ..faulty([:ends], from: 1), clock_error: 8000 }, "ended its list"),
    (faulty([:ends, :is_down], from: 1), "has no usable list (high: HTTP status 503)"),
  )
  with_cards(() => {
    Peers.backup = backup
    _ = start_command(run_arguments())
    wait(7s)
    expect encoders() == [healthy[0], "backup: {expected}"]
  })
}

test "a clock that's ahead is reported in place of a stall" {
  with_cards(() => {
    Peers.backup = Rig { ..stalling(from: 1), clock_error: 8000 }
    _ = start_command(run_arguments())
    wait(7s)

    // The lead is seen less the time that a poll takes.
    line = encoders()[1]
    expect line.starts_with("backup: lists footage from 7.") and line.ends_with("s in the future")
  })
}

test "an encoder is stalled after a segment and the patience, until it lists something new" {
  with_cards(() => {
    Peers.backup = stalling(from: 1, until: 6)
    _ = start_command("{run_arguments()} --patience 3s")
    wait(6900ms)
    expect encoders() == healthy

    // A list that loses some footage and gets it back has nothing new.
    for from in [-2, 1, -8, 1] {
      Peers.backup.incidents[0].from = from
      wait(700ms)
      expect encoders()[1] == "backup: stalled"
    }

    wait(5s)
    expect encoders() == healthy
  })
}

test "an encoder that's in time is never stalled, even if its clock is put right" {
  with_cards(() => {
    (Peers.primary, Peers.backup) = (Rig { length: 2020 }, Rig { clock_error: 3_600_000 })
    _ = start_command("{run_arguments()} --patience 100ms")
    wait(1s)
    Peers.backup = Rig {}
    wait(1s)
    for _ in 0..60 {
      wait(130ms)
      expect encoders() == healthy
    }
  })
}

test "the encoders are unknown unless this worker has heard from them" {
  with_cards(() => {
    first = start_command(run_arguments())
    wait(1s)
    first.signal(:kill)
    expect encoders() == unknown

    Peers.backup.list_time = 1500
    _ = start_command(run_arguments())
    wait(1s)
    expect encoders() == [healthy[0], unknown[1]]
  })
}

test "a worker that's suspended is running, but its news lasts only for three segments" {
  with_cards(() => {
    process = start_command(run_arguments())
    wait(3s)
    process.signal(:stop)
    wait(5400ms)
    expect encoders() == healthy
    wait(700ms)
    expect encoders() == unknown and status().has("worker: running")
    process.signal(:cont)
    wait(100ms)
    expect encoders() == healthy
  })
}

test "an order is saved before the broadcast, and a refusal leaves it as it was" {
  with_cards(() => {
    write_file("out/rota.txt", "kick-off at eight\n")
    expect order("card") == "worker: stopped"
    expect is_refused("order --out out studio", 2, "studio")
    expect is_refused("order --out finale backup", 1, "finale")
    expect is_refused("end --out out", 1, "no broadcast")
    expect status() == ["order: card", "worker: stopped", "on air: nothing"] + unknown
  })
}

test "no order is taken after the end" {
  with_cards(() => {
    process = start_command(run_arguments())
    wait(1s)
    expect order("primary") == "worker: running"
    process.signal(:kill)
    expect run_command("end --out out") == CommandResult {}
    expect is_refused("order --out out card", 1, "broadcast has ended")
    expect status()[0] == "order: primary"
  })
}

test "an order is saved whole or not at all, and outlasts a power cut" {
  with_cards(() => {
    write_file("out/rota.txt", "")
    _ = order("primary")
    scenarios.check_all_or_nothing("order --out out backup", reads: ["status --out out"])
  })
}

test "orders that are given at once take turns" {
  with_cards(() => {
    write_file("out/rota.txt", "")
    scenarios.check_concurrent("order --out out primary", "order --out out backup", reads: [
      "status --out out",
    ])
  })
}

test "a damaged order is refused until it's replaced" {
  with_cards(() => {
    write_file("out/order", each("", "backup\n"))
    expect is_refused("status --out out", 1, "order file is damaged")
    expect is_refused(run_arguments(), 1, "order file is damaged")
      and read_file("out/state") is none
    _ = order("auto")
    expect status()[0] == "order: auto"
  })
}

test "an ordered encoder takes over at the next boundary, and auto doesn't go back" {
  with_cards(() => {
    (Peers.primary, Peers.backup) = (Rig { window: 10 }, Rig { window: 10, delay: 500 })
    _ = start_command(run_arguments())
    wait(9s)
    expect order("backup") == "worker: running"
    wait_until(15s)
    _ = order("auto")
    wait_until(21s)
    Peers.backup.incidents = down().incidents
    wait_until(28s)
    expect story() == "primary -1 0 1 2 3 | backup 4 5 6 7 8 9 | primary 10 11 12"
    expect switches()[1] == "segment 5: primary -> backup: the operator chose backup"

    Peers.backup.incidents = []
    _ = order("backup")
    wait_until(32s)
    _ = order("primary")
    wait_until(35s)
    expect switches()[4..] == ["segment 16: backup -> primary: the operator chose primary"]
  })
}

test "the card goes out when the ordered encoder stalls, even after a restart" {
  with_cards(() => {
    Peers.backup = stalling(from: 3)
    first = start_command(run_arguments())
    wait(1s)
    _ = order("backup")
    wait_until(13s)
    expect switches()[2..]
      == ["segment 4: backup -> card: backup stalled, and the operator ruled out primary"]
    expect encoders() == [healthy[0], "backup: stalled"]

    first.signal(:kill)
    _ = start_command(run_arguments())
    wait_until(20s)
    expect story() == "primary -1 | backup 0 1 2 | card | card | card | card"
    _ = order("auto")
    wait(3s)
    expect switches()[3..] == ["segment 8: card -> primary: primary has new footage"]
  })
}

test "a card goes before an ordered encoder whose boundaries differ" {
  with_cards(() => {
    Peers.backup = Rig { offset: 700 }
    _ = start_command(run_arguments())
    wait(3s)
    _ = order("backup")
    wait(6500ms)
    expect story() == "primary -1 0 | card | backup 1 2 3"
    expect switches()[1]
      == "segment 2: primary -> card: "
        + "backup skipped 700ms past the boundary, and the operator ruled out primary"
  })
}

test "an ordered encoder whose clock is fast brings cards until the order is replaced" {
  with_cards(() => {
    Peers.backup = Rig { clock_error: 60_000 }
    _ = start_command(run_arguments())
    wait(3s)
    _ = order("backup")
    expect follow(70s) <= 4s
    expect watch()[2..].all(segment => segment.source == "card")
    _ = order("auto")
    wait(3s)
    expect watch().last()?.source == "primary"
  })
}

test "a broadcast starts on the ordered encoder or the card, and doesn't wait for the other" {
  (backup, after, expected) = each(
    (Rig {}, 500ms, "backup: backup is live"),
    (
      left_over(1h),
      4500ms,
      "card: backup lists only old footage, and the operator ruled out primary",
    ),
  )
  with_cards(() => {
    (Peers.primary, Peers.backup) = (Rig { list_time: 1500 }, backup)
    write_file("out/rota.txt", "")
    _ = order("backup")
    _ = start_command(run_arguments())
    wait(after)
    expect switches() == ["segment 0: start -> {expected}"]
  })
}

test "a worker that's catching up gives viewers at most one more segment that's ruled out" {
  with_cards(() => {
    (Peers.primary, Peers.backup) = (Rig { window: 30 }, Rig { window: 30 })
    first = start_command(run_arguments())
    wait(1s)
    first.signal(:kill)
    wait(50s)
    _ = start_command(run_arguments())
    wait(100ms + 23ms * each(0..5))
    _ = order("backup")
    before = watch().size
    wait(5s)
    expect before < 20 and watch()[before + 1..].all(segment => segment.source == "backup")
  })
}

test "a running worker keeps its last order if that's damaged, and says so once" {
  with_cards(() => {
    Peers.backup = stalling(from: 2)
    process = start_command(run_arguments())
    wait(1s)
    _ = order("backup")
    wait(2s)
    write_file("out/order", "auto\n")
    wait(8s)
    expect story() == "primary -1 | backup 0 1 | card | card"
    expect process.stderr().count("the order can't be read, so it's still backup") == 1
    _ = order("primary")
    wait(3s)
    expect watch().last()?.source == "primary"
  })
}

test "the ordered card goes out at once, and the rest keep real time" {
  // The last footage went out at about 8 s, so two of the short cards are due at once.
  (option, length, at_once) =
    each(("", 2000, 1), ("--card-length 500ms", 500, 2), ("--card-length 2.4s", 2400, 1))
  with_cards(() => {
    _ = start_command("{run_arguments()} {option}")
    wait(9s)
    _ = order("card")
    wait(200ms)
    expect story() == "primary -1 0 1 2 3" + " | card".repeat(at_once)
    expect follow(24s) <= 1ms * length + 100ms
    expect cards() == at_once + 24_000 / length and watch().size == 5 + cards()
    expect switches()[1..] == ["segment 5: primary -> card: the operator chose the card"]
  })
}

test "the ordered card doesn't wait for a fetch, which isn't held against its encoder" {
  with_cards(() => {
    _ = start_command("{run_arguments()} --patience 10s")
    wait(1s)
    (Peers.primary, Peers.backup) = (Rig { file_time: 8000 }, Rig { delay: 1000 })
    wait(2s)
    _ = order("card")
    _ = order("auto")
    Peers.primary = Rig {}
    wait(200ms)
    expect story().starts_with("primary -1 | card")
    wait(1500ms)
    expect watch().last()?.source == "primary"
  })
}

test "an order for the card puts out one, even if it's replaced while the worker is stopped" {
  with_cards(() => {
    var process = start_command(run_arguments())
    for round in 1..=2 {
      wait(9s)
      process.signal(:kill)
      _ = order("card")
      _ = order("auto")
      process = start_command(run_arguments())
      wait(5s)
      expect cards() == round and watch().last()?.slot is not none
    }

    // Neither a restart nor a damaged order brings it back.
    process.signal(:kill)
    process = start_command(run_arguments())
    wait(3s)
    write_file("out/order", "")
    _ = order("auto")
    wait(3s)
    expect cards() == 2
    _ = order("card")
    _ = order("auto")
    wait(1s)
    expect cards() == 3
  })
}

test "a broadcast starts with the ordered card" {
  with_cards(() => {
    write_file("out/rota.txt", "")
    _ = order("card")
    _ = start_command(run_arguments())
    wait(5s)
    expect switches() == ["segment 0: start -> card: the operator chose the card"] and cards() == 3
    _ = order("backup")
    wait(2s)
    expect switches()[1..] == ["segment 3: card -> backup: backup is live"]
  })
}

test "neither a stream of orders nor of restarts makes the cards run ahead of real time" {
  with_cards(() => {
    var process = start_command(run_arguments())
    wait(1s)
    for round in 0..40 {
      _ = order("auto")
      _ = order("card")
      wait(200ms)
      if round % 20 == 0 {
        process.signal(:kill)
        process = start_command(run_arguments())
      }
    }

    expect 2000 * cards() <= scenarios.now() + 1000 and switches().size == 2
  })
}

// When each piece of footage was first listed by its encoder.
fn listing_times_of(seen: [Seen]) -> List<Duration> {
  seen.filter_map(segment => {
    rig = if segment.source == "primary" { Peers.primary } else { Peers.backup }
    rig.listed_at(try segment.slot)
  })
}

fn listing_times() -> List<Duration> { listing_times_of(from_first_card(watch())) }

type Mishap = nothing | suspended | killed | lists_lost | lists_empty | lists_slow

test "footage comes back only with what was listed after the card's order was replaced" {
  (mishap, first_listed) = each(
    (Mishap.nothing, 22s),
    (Mishap.suspended, 26s),
    (Mishap.killed, 22s),
    (Mishap.lists_lost, 26s),
    (Mishap.lists_empty, 26s),
    (Mishap.lists_slow, 24s),
  )
  with_cards(() => {
    process = start_command(run_arguments())
    wait(9s)
    _ = order("card")
    wait_until(12s)
    if mishap is :suspended { process.signal(:stop) }
    rig = match mishap {
      :lists_lost => down(from: 1)
      :lists_empty => stalling(from: -8)
      :lists_slow => Rig { list_time: 1700 }
      else => Rig {}
    }

    (Peers.primary, Peers.backup) = (rig, rig)
    wait_until(21s)
    _ = order("auto")
    if mishap is :killed {
      process.signal(:kill)
      _ = start_command(run_arguments())
    }

    wait_until(24s)
    if mishap is :suspended { process.signal(:cont) }
    (Peers.primary, Peers.backup) = (Rig {}, Rig {})
    wait_until(27s)
    expect switches()[1] == "segment 5: primary -> card: the operator chose the card"
    expect listing_times().first() == first_listed
  })
}

test "a card that's ordered and replaced while the worker is stopped covers up to its start" {
  with_cards(() => {
    first = start_command(run_arguments())
    wait(9s)
    first.signal(:kill)
    _ = order("card")
    _ = order("auto")
    wait_until(13s)
    _ = start_command(run_arguments())
    wait(4s)
    expect story().starts_with("primary -1 0 1 2 3 | card") and listing_times() == [14s, 16s]
  })
}

test "footage that one quality had listed, or that a list lost and got back, stays covered" {
  (before, after) = each(
    (faulty([:low_stalls], from: 2), faulty([:low_stalls], from: 2)),
    (Rig {}, stalling(from: 2)),
  )
  with_cards(() => {
    (Peers.primary, Peers.backup) = (before, down())
    _ = start_command(run_arguments())
    wait(3s)
    _ = order("card")
    wait(9500ms)
    Peers.primary = after
    _ = order("auto")
    wait(500ms)
    Peers.primary = Rig {}
    wait(2s)
    expect listing_times() == [14s]
  })
}

test "what the backup had listed stays covered once a later primary is back, even after a restart" {
  is_restarted = each(false, true)
  with_cards(() => {
    Peers.primary = Rig { ..faulty([:ends], from: 4), delay: 5500 }

    // The time under the card counts from the primary's footage, so it ends before the backup's.
    write_file("out/rota.txt", "")
    _ = order("primary")
    first = start_command(run_arguments())
    wait(1s)
    _ = order("card")
    wait(11_200ms)
    _ = order("primary")
    wait(2s)
    expect story().ends_with("card | primary 3")
    if is_restarted {
      first.signal(:kill)
      _ = start_command(run_arguments())
    }

    _ = order("auto")
    wait(8s)
    expect switches()[3].ends_with("ended its list, and backup has footage that the card covered")
    expect listing_times().all(time => time > 12_200ms) and watch().last()?.source == "backup"
  })
}

test "a restart after footage has come back loses none of it" {
  with_cards(() => {
    first = start_command(run_arguments())
    wait(1s)
    _ = order("card")
    _ = order("primary")
    wait(4s)
    first.signal(:kill)
    wait(6s)
    Peers.primary = faulty([:ends], from: 3)
    _ = order("auto")
    _ = start_command(run_arguments())
    wait(2s)
    expect story() == "primary -1 | card | primary 0 1 2 | backup 3 4 5"
  })
}

test "a clock that was ahead while the card was ordered doesn't keep its encoder off the air" {
  with_cards(() => {
    Peers.backup = Rig { clock_error: 3_600_000 }
    _ = start_command(run_arguments())
    wait(1s)
    _ = order("card")
    wait(4s)
    _ = order("backup")
    wait(1300ms)
    Peers.backup = Rig {}
    wait(4700ms)
    expect listing_times() == [8s, 10s]
  })
}

test "a leftover list doesn't cover an encoder that then goes live with a slow clock" {
  with_cards(() => {
    (Peers.primary, Peers.backup) = (left_over(2m), down())
    _ = start_command(run_arguments())
    wait(1s)
    _ = order("card")
    Peers.primary = Rig { clock_error: -3_600_000 }
    wait(4s)
    _ = order("auto")
    wait(4s)
    expect listing_times() == [6s, 8s]
  })
}

const held_up = Rig { window: 30, holdup: Holdup { from: 9000, until: 39_200 } }

test "a backup that stood still under the card doesn't air what that covered as it catches up" {
  with_cards(() => {
    Peers.backup = held_up
    _ = start_command(run_arguments())
    wait_until(9s)
    _ = order("card")
    wait_until(39s)
    _ = order("auto")
    wait_until(43s)
    expect slots_after_card() == [19, 20] and watch().last()?.source == "primary"
  })
}

test "the card stays on until an ordered encoder has caught up with it, even after a restart" {
  restart_at = each<Duration?>(none, 25s, 41s)
  with_cards(() => {
    Peers.primary = held_up
    process = start_command(run_arguments())
    for second in 1..=45 {
      wait_until(1s * second)
      if second == 9 { _ = order("card") }
      if second == 39 { _ = order("primary") }
      if restart_at == 1s * second {
        process.signal(:kill)
        _ = start_command(run_arguments())
      }
    }

    expect slots_after_card().is_empty()

    // It has listed 38 to 40, and nothing later.
    Peers.primary = Rig { holdup: Holdup { from: 40_000, until: 99_000 } }
    wait(1s)
    expect slots_after_card() == [19]
  })
}

test "the card covers no more for clocks that are slow" {
  with_cards(() => {
    slow = Rig { clock_error: -3_600_000 }
    (Peers.primary, Peers.backup) = (slow, slow)
    _ = start_command(run_arguments())
    wait_until(9s)
    _ = order("card")
    wait_until(21s)
    _ = order("auto")
    wait_until(25s)
    expect slots_after_card() == [10, 11]
  })
}

// An order, with the time just before it was given, and the number of segments on each side of
// that.
data Given { source: Text, time: Duration, before: Size, after: Size }

// A power cut just as a list is replaced puts the old one back until the worker has started again,
// so what viewers had by the order before is counted too.
fn give(edit given: List<Given>, choice: Choice) {
  (time, before) = (1ms * scenarios.now(), max(watch().size, given.last()?.after else 0))
  _ = order(choice.name)
  given.push(Given { source: choice.name, time, before, after: max(watch().size, before) })
}

// Checks what viewers got against the rules that must always hold.
fn check_orders(given: [Given]) {
  seen = watch()
  check_log(seen)
  for index, this in given {
    next = given.get(index + 1)
    ruled_out = seen[this.after..(next?.before else seen.size)].count(segment => {
      this.source != "auto" and segment.source != "card" and segment.source != this.source
    })

    expect ruled_out <= 1
    if this.source == "card" and next is some(replacement) {
      // A card that went out while the command ran may not be the ordered one, and then one more
      // piece of footage may come before that.
      is_unsure = seen[this.before..this.after].any(segment => segment.source == "card")
      later = if is_unsure { seen[this.after + 1..] } else { from_first_card(seen[this.after..]) }
      expect listing_times_of(later).all(time => time > replacement.time)
    }
  }
}

type Upset = nothing | kill | suspension | power_cut
type Wait = Int where 0 <= it <= 50  // in tenths of a second

// The order is given while the worker is upset, which lasts for `away`.
data Step { after: Wait, choice: Choice, upset: Upset, away: Wait }

type Steps = List<Step> where it.size <= 6

test "orders are obeyed, whatever happens to the encoders and the worker" (
  first: Setup,
  second: Setup,
  steps: Steps,
) {
  set_time_limit(120s)
  with_cards(() => {
    (Peers.primary, Peers.backup) = (first.rig(), second.rig())
    var process = start_command(run_arguments()), given = List<Given>()
    wait(500ms)
    for step in steps {
      wait(100ms * step.after)
      match step.upset {
        :nothing => {}
        :kill | :power_cut => process.signal(:kill)
        :suspension => process.signal(:stop)
      }

      give(edit given, step.choice)
      if step.upset is :power_cut { scenarios.power_loss() }
      wait(100ms * step.away)
      match step.upset {
        :nothing => {}
        :kill | :power_cut => process = start_command(run_arguments())
        :suspension => process.signal(:cont)
      }
    }

    give(edit given, :auto)
    wait(46s)
    check_orders(given)
    expect watch().last_items(2).all(segment => segment.source != "card")
  })
}

test "no orders make the list stand still for longer than a player can bear" (
  first: Setup,
  second: Setup,
  steps: Steps,
) {
  set_time_limit(120s)
  with_cards(() => {
    (Peers.primary, Peers.backup) = (first.rig(), second.rig())
    _ = start_command(run_arguments())
    (standstill, _) = tasks.all(
      () => follow(40s),
      () => {
        wait(500ms)
        for step in steps {
          wait(100ms * step.after)
          _ = order(step.choice.name)
        }
      },
    )

    expect standstill <= player_buffer
  })
}

test "no crash or power cut loses an ordered card, or lets out what it covered" {
  set_time_limit(120s)
  with_cards(() => {
    first = start_command(run_arguments())
    wait(1s)
    first.signal(:kill)
    wait(2s)
    var given = List<Given>()
    give(edit given, :card)
    give(edit given, :auto)
    simulate(only: [:crash, :power_loss, :error], () => {
      second = start_command(run_arguments())
      wait(1500ms)
      second.signal(:kill)
    })

    _ = start_command(run_arguments())
    wait(9s)
    check_orders(given)
    expect watch().last()?.slot is not none
  })
}

type Lifting = auto | primary | backup | deleted | damaged
type Seconds = Int where 0 <= it <= 20

// An encoder's lists stand still from `after` the card is ordered, for `length`.
data Stall { after: Wait, length: Seconds }

fn Stall.rig(self, ordered_at: Int, clock_error: Int) -> Rig {
  from = ordered_at + 100 * @after
  Rig { window: 30, clock_error, holdup: Holdup { from, until: from + 1000 * @length } }
}

// The pictures say when they were taken, so this goes by neither the stamps nor the lists.
test "nothing that was over while the card stood goes out, however late it's listed" (
  stalls: (Stall, Stall),
  is_slow: Bool,
  covered_for: Seconds,
  lifting: Lifting,
  is_stopped_first: Bool,
  restarts: (Wait, Wait),
) {
  set_time_limit(120s)
  (ordered_at, clock_error) = (5000, if is_slow { -3_600_000 } else { 0 })
  with_cards(() => {
    Peers.primary = stalls.0.rig(ordered_at, clock_error)
    Peers.backup = stalls.1.rig(ordered_at, clock_error)
    var process = start_command(run_arguments())
    wait_until(1ms * ordered_at)
    _ = order("card")
    wait(500ms + 1s * covered_for)
    if is_stopped_first { process.signal(:kill) }

    replaced_at = scenarios.now()
    match lifting {
      :auto | :primary | :backup => _ = order(lifting.name)
      :deleted => remove_file("out/order")
      :damaged => {
        write_file("out/order", "")
        _ = order("auto")
      }
    }

    for after in [restarts.0, restarts.1] {
      wait(100ms * after)
      process.signal(:kill)
      process = start_command(run_arguments())
    }

    // The last footage before the card took up to 700 ms to go out.
    wait_until(44s)
    expect slots_after_card().all(slot => 2000 * (slot + 1) > replaced_at - 700)
    expect slots_after_card().has(20)
  })
}
