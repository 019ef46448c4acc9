// What `status` prints, beside the real worker and the fake encoders.
import server/scenarios {
  CommandResult, Peers, read_file, remove_file, run_command, start_command, wait, write_file,
}
import ./commands { encoders, is_refused, run_arguments, status, with_cards }
import ./studio { Rig, Studio, faulty, stalling }

with scenarios, Peers = Studio {}

const unknown: List<Text> = ["primary: unknown", "backup: unknown"]
const healthy: List<Text> = ["primary: listing new footage", "backup: listing new footage"]

test "the status of a folder with no broadcast" {
  with_cards(() => {
    write_file("final/rota.txt", "kick-off at eight\n")
    expect run_command("status --out final") == CommandResult {
      stdout: "order: auto\nworker: stopped\non air: nothing\nprimary: unknown\nbackup: unknown\n",
    }
  })
}

test "the status follows a broadcast from its start to its end" {
  with_cards(() => {
    Peers.primary = stalling(from: 1)
    Peers.backup = stalling(from: 3)
    process = start_command(run_arguments())
    wait(3s)
    expect status()[1..3] == ["worker: running", "on air: primary, segment 1"]
    wait(4s)
    expect status()[1..3] == ["worker: running", "on air: backup, segment 3"]
    wait(4s)
    process.signal(:kill)
    expect status()[1..3] == ["worker: stopped", "on air: card, segment 4"]
    expect run_command("end --out out") == CommandResult {}
    expect status()[1..3] == ["worker: stopped", "on air: ended"]
  })
}

test "a folder that's missing or can't be carried on is refused" {
  command = each("status --out out", "order --out out backup")
  with_cards(() => {
    expect is_refused(command, 1, "out")
    expect is_refused("status --out out", 1, "out")  // It wasn't made.
    expect is_refused(command.replace(" out", " cards/high.ts"), 1, "cards/high.ts")

    process = start_command(run_arguments())
    wait(1s)
    older = scenarios.read_file_bytes("out/state") else panic("the worker has run")
    wait(2s)
    process.signal(:kill)
    for state in [older, concat(["not a state\n"])] {
      write_file("out/state", state)
      expect is_refused(command, 1, "damaged")
    }

    remove_file("out/state")
    expect is_refused(command, 1, "no state") and read_file("out/order") is none
  })
}

test "wherever a worker's start falls in a command, neither is refused" {
  command = each("status --out out", "order --out out backup")
  with_cards(() => {
    write_file("out/rota.txt", "")
    simulate(only: [], () => {
      (asking, worker) = (start_command(command), start_command(run_arguments()))
      expect asking.wait_for_exit(1m) == 0 and worker.exit_code() is none
    })
  })
}

test "an encoder's line is the first of its lists' troubles that applies" {
  (backup, expected) = each(
    (Rig {}, "listing new footage"),
    (faulty([:files_hang], from: 1), "listing new footage"),
    (Rig { clock_error: -3_600_000 }, "listing new footage"),
    (faulty([:low_stalls], from: 1), "stalled"),
    (stalling(from: -8), "stalled"),
    (Rig { ..faulty([:ends], from: 1), clock_error: 8000 }, "ended its list"),
    (faulty([:ends, :is_down], from: 1), "has no usable list (high: HTTP status 503)"),
  )
  with_cards(() => {
    Peers.backup = backup
    _ = start_command(run_arguments())
    wait(7s)
    expect encoders() == [healthy[0], "backup: {expected}"]
  })
}

test "a clock that's ahead is reported in place of a stall" {
  with_cards(() => {
    Peers.backup = Rig { ..stalling(from: 1), clock_error: 8000 }
    _ = start_command(run_arguments())
    wait(7s)

    // The lead is seen less the time that a poll takes.
    line = encoders()[1]
    expect line.starts_with("backup: lists footage from 7.") and line.ends_with("s in the future")
  })
}

test "an encoder is stalled after a segment and the patience, until it lists something new" {
  with_cards(() => {
    Peers.backup = stalling(from: 1, until: 6)
    _ = start_command("{run_arguments()} --patience 3s")
    wait(6900ms)
    expect encoders() == healthy

    // A list that loses some footage and gets it back has nothing new.
    for from in [-2, 1, -8, 1] {
      Peers.backup.incidents[0].from = from
      wait(700ms)
      expect encoders()[1] == "backup: stalled"
    }

    wait(5s)
    expect encoders() == healthy
  })
}

test "an encoder that's in time is never stalled, even if its clock is put right" {
  with_cards(() => {
    (Peers.primary, Peers.backup) = (Rig { length: 2020 }, Rig { clock_error: 3_600_000 })
    _ = start_command("{run_arguments()} --patience 100ms")
    wait(1s)
    Peers.backup = Rig {}
    wait(1s)
    for _ in 0..60 {
      wait(130ms)
      expect encoders() == healthy
    }
  })
}

test "the encoders are unknown unless this worker has heard from them" {
  with_cards(() => {
    first = start_command(run_arguments())
    wait(1s)
    first.signal(:kill)
    expect encoders() == unknown

    Peers.backup.list_time = 1500
    _ = start_command(run_arguments())
    wait(1s)
    expect encoders() == [healthy[0], unknown[1]]
  })
}

test "a worker that's suspended is running, but its news lasts only for three segments" {
  with_cards(() => {
    process = start_command(run_arguments())
    wait(3s)
    process.signal(:stop)
    wait(5400ms)
    expect encoders() == healthy
    wait(700ms)
    expect encoders() == unknown and status().has("worker: running")
    process.signal(:cont)
    wait(100ms)
    expect encoders() == healthy
  })
}
