// What an ordered card keeps off the air, and drawn runs of orders that are held to that too.
import tasks
import server/scenarios { Peers, remove_file, start_command, wait, write_file }
import /src/orders { Choice }
import ./commands { order, run_arguments, wait_until, with_cards }
import ./draws { Setup, Wait }
import ./studio { Holdup, Rig, Studio, down, faulty, left_over, stalling }
import ./viewer {
  Seen, check_log, follow, from_first_card, player_buffer, slots_after_card, story, switches, watch,
}

with scenarios, Peers = Studio {}

// When each piece of footage was first listed by its encoder.
fn listing_times_of(seen: [Seen]) -> List<Duration> {
  seen.filter_map(segment => {
    rig = if segment.source == "primary" { Peers.primary } else { Peers.backup }
    rig.listed_at(try segment.slot)
  })
}

fn listing_times() -> List<Duration> { listing_times_of(from_first_card(watch())) }

type Mishap = nothing | suspended | killed | lists_lost | lists_empty | lists_slow

test "footage comes back only with what was listed after the card's order was replaced" {
  (mishap, first_listed) = each(
    (Mishap.nothing, 22s),
    (Mishap.suspended, 26s),
    (Mishap.killed, 22s),
    (Mishap.lists_lost, 26s),
    (Mishap.lists_empty, 26s),
    (Mishap.lists_slow, 24s),
  )
  with_cards(() => {
    process = start_command(run_arguments())
    wait(9s)
    _ = order("card")
    wait_until(12s)
    if mishap is :suspended { process.signal(:stop) }
    rig = match mishap {
      :lists_lost => down(from: 1)
      :lists_empty => stalling(from: -8)
      :lists_slow => Rig { list_time: 1700 }
      else => Rig {}
    }

    (Peers.primary, Peers.backup) = (rig, rig)
    wait_until(21s)
    _ = order("auto")
    if mishap is :killed {
      process.signal(:kill)
      _ = start_command(run_arguments())
    }

    wait_until(24s)
    if mishap is :suspended { process.signal(:cont) }
    (Peers.primary, Peers.backup) = (Rig {}, Rig {})
    wait_until(27s)
    expect switches()[1] == "segment 5: primary -> card: the operator chose the card"
    expect listing_times().first() == first_listed
  })
}

test "a card that's ordered and replaced while the worker is stopped covers up to its start" {
  with_cards(() => {
    first = start_command(run_arguments())
    wait(9s)
    first.signal(:kill)
    _ = order("card")
    _ = order("auto")
    wait_until(13s)
    _ = start_command(run_arguments())
    wait(4s)
    expect story().starts_with("primary -1 0 1 2 3 | card") and listing_times() == [14s, 16s]
  })
}

test "footage that one quality had listed, or that a list lost and got back, stays covered" {
  (before, after) = each(
    (faulty([:low_stalls], from: 2), faulty([:low_stalls], from: 2)),
    (Rig {}, stalling(from: 2)),
  )
  with_cards(() => {
    (Peers.primary, Peers.backup) = (before, down())
    _ = start_command(run_arguments())
    wait(3s)
    _ = order("card")
    wait(9500ms)
    Peers.primary = after
    _ = order("auto")
    wait(500ms)
    Peers.primary = Rig {}
    wait(2s)
    expect listing_times() == [14s]
  })
}

test "what the backup had listed stays covered once a later primary is back, even after a restart" {
  is_restarted = each(false, true)
  with_cards(() => {
    Peers.primary = Rig { ..faulty([:ends], from: 4), delay: 5500 }

    // The time under the card counts from the primary's footage, so it ends before the backup's.
    write_file("out/rota.txt", "")
    _ = order("primary")
    first = start_command(run_arguments())
    wait(1s)
    _ = order("card")
    wait(11_200ms)
    _ = order("primary")
    wait(2s)
    expect story().ends_with("card | primary 3")
    if is_restarted {
      first.signal(:kill)
      _ = start_command(run_arguments())
    }

    _ = order("auto")
    wait(8s)
    expect switches()[3].ends_with("ended its list, and backup has footage that the card covered")
    expect listing_times().all(time => time > 12_200ms) and watch().last()?.source == "backup"
  })
}

test "a restart after footage has come back loses none of it" {
  with_cards(() => {
    first = start_command(run_arguments())
    wait(1s)
    _ = order("card")
    _ = order("primary")
    wait(4s)
    first.signal(:kill)
    wait(6s)
    Peers.primary = faulty([:ends], from: 3)
    _ = order("auto")
    _ = start_command(run_arguments())
    wait(2s)
    expect story() == "primary -1 | card | primary 0 1 2 | backup 3 4 5"
  })
}

test "a clock that was ahead while the card was ordered doesn't keep its encoder off the air" {
  with_cards(() => {
    Peers.backup = Rig { clock_error: 3_600_000 }
    _ = start_command(run_arguments())
    wait(1s)
    _ = order("card")
    wait(4s)
    _ = order("backup")
    wait(1300ms)
    Peers.backup = Rig {}
    wait(4700ms)
    expect listing_times() == [8s, 10s]
  })
}

test "a leftover list doesn't cover an encoder that then goes live with a slow clock" {
  with_cards(() => {
    (Peers.primary, Peers.backup) = (left_over(2m), down())
    _ = start_command(run_arguments())
    wait(1s)
    _ = order("card")
    Peers.primary = Rig { clock_error: -3_600_000 }
    wait(4s)
    _ = order("auto")
    wait(4s)
    expect listing_times() == [6s, 8s]
  })
}

const held_up = Rig { window: 30, holdup: Holdup { from: 9000, until: 39_200 } }

test "a backup that stood still under the card doesn't air what that covered as it catches up" {
  with_cards(() => {
    Peers.backup = held_up
    _ = start_command(run_arguments())
    wait_until(9s)
    _ = order("card")
    wait_until(39s)
    _ = order("auto")
    wait_until(43s)
    expect slots_after_card() == [19, 20] and watch().last()?.source == "primary"
  })
}

test "the card stays on until an ordered encoder has caught up with it, even after a restart" {
  restart_at = each<Duration?>(none, 25s, 41s)
  with_cards(() => {
    Peers.primary = held_up
    process = start_command(run_arguments())
    for second in 1..=45 {
      wait_until(1s * second)
      if second == 9 { _ = order("card") }
      if second == 39 { _ = order("primary") }
      if restart_at == 1s * second {
        process.signal(:kill)
        _ = start_command(run_arguments())
      }
    }

    expect slots_after_card().is_empty()

    // It has listed 38 to 40, and nothing later.
    Peers.primary = Rig { holdup: Holdup { from: 40_000, until: 99_000 } }
    wait(1s)
    expect slots_after_card() == [19]
  })
}

test "the card covers no more for clocks that are slow" {
  with_cards(() => {
    slow = Rig { clock_error: -3_600_000 }
    (Peers.primary, Peers.backup) = (slow, slow)
    _ = start_command(run_arguments())
    wait_until(9s)
    _ = order("card")
    wait_until(21s)
    _ = order("auto")
    wait_until(25s)
    expect slots_after_card() == [10, 11]
  })
}

type Lifting = auto | primary | backup | deleted | damaged
type Seconds = Int where 0 <= it <= 20

// An encoder's lists stand still from `after` the card is ordered, for `length`.
data Stall { after: Wait, length: Seconds }

fn Stall.rig(self, ordered_at: Int, clock_error: Int) -> Rig {
  from = ordered_at + 100 * @after
  Rig { window: 30, clock_error, holdup: Holdup { from, until: from + 1000 * @length } }
}

// The pictures say when they were taken, so this goes by neither the stamps nor the lists.
test "nothing that was over while the card stood goes out, however late it's listed" (
  stalls: (Stall, Stall),
  is_slow: Bool,
  covered_for: Seconds,
  lifting: Lifting,
  is_stopped_first: Bool,
  restarts: (Wait, Wait),
) {
  set_time_limit(120s)
  (ordered_at, clock_error) = (5000, if is_slow { -3_600_000 } else { 0 })
  with_cards(() => {
    Peers.primary = stalls.0.rig(ordered_at, clock_error)
    Peers.backup = stalls.1.rig(ordered_at, clock_error)
    var process = start_command(run_arguments())
    wait_until(1ms * ordered_at)
    _ = order("card")
    wait(500ms + 1s * covered_for)
    if is_stopped_first { process.signal(:kill) }

    replaced_at = scenarios.now()
    match lifting {
      :auto | :primary | :backup => _ = order(lifting.name)
      :deleted => remove_file("out/order")
      :damaged => {
        write_file("out/order", "")
        _ = order("auto")
      }
    }

    for after in [restarts.0, restarts.1] {
      wait(100ms * after)
      process.signal(:kill)
      process = start_command(run_arguments())
    }

    // The last footage before the card took up to 700 ms to go out.
    wait_until(44s)
    expect slots_after_card().all(slot => 2000 * (slot + 1) > replaced_at - 700)
    expect slots_after_card().has(20)
  })
}

// An order, with the time just before it was given, and the number of segments on each side of
// that.
data Given { source: Text, time: Duration, before: Size, after: Size }

// A power cut just as a list is replaced puts the old one back until the worker has started again,
// so what viewers had by the order before is counted too.
fn give(edit given: List<Given>, choice: Choice) {
  (time, before) = (1ms * scenarios.now(), max(watch().size, given.last()?.after else 0))
  _ = order(choice.name)
  given.push(Given { source: choice.name, time, before, after: max(watch().size, before) })
}

// Checks what viewers got against the rules that must always hold.
fn check_orders(given: [Given]) {
  seen = watch()
  check_log(seen)
  for index, this in given {
    next = given.get(index + 1)
    ruled_out = seen[this.after..(next?.before else seen.size)].count(segment => {
      this.source != "auto" and segment.source != "card" and segment.source != this.source
    })

    expect ruled_out <= 1
    if this.source == "card" and next is some(replacement) {
      // A card that went out while the command ran may not be the ordered one, and then one more
      // piece of footage may come before that.
      is_unsure = seen[this.before..this.after].any(segment => segment.source == "card")
      later = if is_unsure { seen[this.after + 1..] } else { from_first_card(seen[this.after..]) }
      expect listing_times_of(later).all(time => time > replacement.time)
    }
  }
}

type Upset = nothing | kill | suspension | power_cut

// The order is given while the worker is upset, which lasts for `away`.
data Step { after: Wait, choice: Choice, upset: Upset, away: Wait }

type Steps = List<Step> where it.size <= 6

test "orders are obeyed, whatever happens to the encoders and the worker" (
  first: Setup,
  second: Setup,
  steps: Steps,
) {
  set_time_limit(120s)
  with_cards(() => {
    (Peers.primary, Peers.backup) = (first.rig(), second.rig())
    var process = start_command(run_arguments()), given = List<Given>()
    wait(500ms)
    for step in steps {
      wait(100ms * step.after)
      match step.upset {
        :nothing => {}
        :kill | :power_cut => process.signal(:kill)
        :suspension => process.signal(:stop)
      }

      give(edit given, step.choice)
      if step.upset is :power_cut { scenarios.power_loss() }
      wait(100ms * step.away)
      match step.upset {
        :nothing => {}
        :kill | :power_cut => process = start_command(run_arguments())
        :suspension => process.signal(:cont)
      }
    }

    give(edit given, :auto)
    wait(46s)
    check_orders(given)
    expect watch().last_items(2).all(segment => segment.source != "card")
  })
}

test "no orders make the list stand still for longer than a player can bear" (
  first: Setup,
  second: Setup,
  steps: Steps,
) {
  set_time_limit(120s)
  with_cards(() => {
    (Peers.primary, Peers.backup) = (first.rig(), second.rig())
    _ = start_command(run_arguments())
    (standstill, _) = tasks.all(
      () => follow(40s),
      () => {
        wait(500ms)
        for step in steps {
          wait(100ms * step.after)
          _ = order(step.choice.name)
        }
      },
    )

    expect standstill <= player_buffer
  })
}

test "no crash or power cut loses an ordered card, or lets out what it covered" {
  set_time_limit(120s)
  with_cards(() => {
    first = start_command(run_arguments())
    wait(1s)
    first.signal(:kill)
    wait(2s)
    var given = List<Given>()
    give(edit given, :card)
    give(edit given, :auto)
    simulate(only: [:crash, :power_loss, :error], () => {
      second = start_command(run_arguments())
      wait(1500ms)
      second.signal(:kill)
    })

    _ = start_command(run_arguments())
    wait(9s)
    check_orders(given)
    expect watch().last()?.slot is not none
  })
}
