// Which footage opens a broadcast, when lists may be left over from a rehearsal.
import server/scenarios { Peers, start_command, wait }
import ./commands { run_arguments, with_cards }
import ./draws { Few }
import ./studio { Fault, Incident, Rig, Studio, down, left_over }
import ./viewer { story, switches, watch }

with scenarios, Peers = Studio {}

test "lists that are left over from a rehearsal don't open the broadcast" {
  is_restarted = each(false, true)
  with_cards(() => {
    (Peers.primary, Peers.backup) = (left_over(1h), left_over(1h))
    first = start_command(run_arguments())
    wait(7s)
    if is_restarted {
      first.signal(:kill)
      _ = start_command(run_arguments())
    }

    wait(5500ms)
    (Peers.primary, Peers.backup) = (Rig {}, Rig { list_time: 100 })
    wait(4500ms)
    expect story()
      == "card | card | card | {if is_restarted { "" } else { "card | card | " }}primary 5 6 7"
    expect switches()[0]
      == "segment 0: start -> card: "
        + "primary lists only old footage, and backup lists only old footage"
  })
}

test "an encoder whose clock is slow opens the broadcast with its first new segment" {
  slow = Rig { clock_error: -3_600_000 }
  (primary, backup, expected) = each(
    (slow, Rig { ..slow, delay: 1000 }, "backup -1 0 1 2"),
    (slow, Rig { ..slow, list_time: 100 }, "primary 0 1 2 3"),
    (slow, left_over(1h), "primary 0 1 2 3"),
    (left_over(1h), slow, "backup 0 1 2 3"),
  )
  with_cards(() => {
    (Peers.primary, Peers.backup) = (primary, backup)
    _ = start_command(run_arguments())
    wait(8800ms)
    expect story() == expected and switches().size == 1
  })
}

test "a stalled list opens the broadcast only if it's under a minute old" {
  (age, source) = each((50s, "primary"), (70s, "card"))
  with_cards(() => {
    Peers.primary = left_over(age)
    Peers.backup = down()
    _ = start_command(run_arguments())
    wait(5s)
    expect watch()[0].source == source
  })
}

// What goes wrong with a leftover list for a second. It may lose any number of its last segments.
data Glitch { fault: Fault, slots: Few }

type Glitches = List<Glitch> where it.size <= 5
type ExtraAge = Int where 0 <= it <= 60  // in steps of 3 s
type ClockLag = Int where 0 <= it <= 6   // in steps of ten minutes

test "whatever happens to leftover lists, the first footage is from an encoder that has gone live" (
  age: ExtraAge,
  glitches: (Glitches, Glitches),
  is_primary_live: Bool,
  slowness: ClockLag,
) {
  set_time_limit(120s)
  stale = left_over(60_100ms + 3s * age)
  with_cards(() => {
    (Peers.primary, Peers.backup) = (stale, stale)
    _ = start_command(run_arguments())
    for second in 0..8 {
      wait(1s)
      Peers.primary = with_glitch(stale, glitches.0.get(second))
      Peers.backup = with_glitch(stale, glitches.1.get(second))
    }

    expect watch().all(segment => segment.source == "card")

    // Its stamps may now be earlier than the leftover ones.
    live = Rig { clock_error: -600_000 * slowness }
    if is_primary_live { Peers.primary = live } else { Peers.backup = live }
    wait(4800ms)
    footage = watch().filter(segment => segment.source != "card")
    expect footage.map(segment => segment.slot).ends_with([4, 5])
    expect footage.all(segment => (segment.source == "primary") == is_primary_live)
  })
}

fn with_glitch(rig: Rig, glitch: Glitch?) -> Rig {
  Glitch { fault, slots } = glitch else return rig
  Rig { ..rig, incidents: rig.incidents + [Incident { fault, from: -2 * slots }] }
}
