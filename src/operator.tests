// The operator's commands, run beside the real worker and the fake encoders in studio.tests.
import server/scenarios {
  CommandResult, Peers, read_file, remove_file, run_command, start_command, wait, write_file,
}
import ./main { with_cards }
import ./studio { Incident, Rig, Studio, run_arguments }

with scenarios, Peers = Studio {}

fn status() -> List<Text> {
  result = run_command("status --out out")
  expect result.exit_code == 0 and result.stderr == ""
  result.stdout.lines().map(line => copy line)
}

fn is_refused(command: Str, exit_code: Int, words: Str) -> Bool {
  result = run_command(command)
  result.exit_code == exit_code and result.stdout == "" and result.stderr.contains(words)
}

test "the status of a folder with no broadcast" {
  with_cards(() => {
    write_file("final/rota.txt", "kick-off at eight\n")
    expect run_command("status --out final")
      == CommandResult { stdout: "worker: stopped\non air: nothing\n" }
  })
}

test "the status follows a broadcast from its start to its end" {
  with_cards(() => {
    Peers.primary.incidents = [Incident { fault: :stalls, from: 1 }]
    Peers.backup.incidents = [Incident { fault: :stalls, from: 3 }]
    process = start_command(run_arguments())
    wait(3s)
    expect status() == ["worker: running", "on air: primary, segment 1"]
    wait(4s)
    expect status() == ["worker: running", "on air: backup, segment 3"]
    wait(4s)
    process.signal(:kill)
    expect status() == ["worker: stopped", "on air: card, segment 4"]
    expect run_command("end --out out") == CommandResult {}
    expect status() == ["worker: stopped", "on air: ended"]
  })
}

test "a folder that's missing or can't be carried on is refused" {
  command = "status --out out"
  with_cards(() => {
    expect is_refused(command, 1, "out")
    expect is_refused(command.replace(" out", " cards/high.ts"), 1, "cards/high.ts")

    process = start_command(run_arguments())
    wait(1s)
    older = scenarios.read_file_bytes("out/state") else panic("the worker has run")
    wait(2s)
    process.signal(:kill)
    for state in [older, concat(["not a state\n"])] {
      write_file("out/state", state)
      expect is_refused(command, 1, "damaged")
    }

    remove_file("out/state")
    expect is_refused(command, 1, "no state")
  })
}

test "wherever a worker's start falls in a command, neither is refused" {
  command = "status --out out"
  with_cards(() => {
    write_file("out/rota.txt", "")
    simulate(only: [], () => {
      (asking, worker) = (start_command(command), start_command(run_arguments()))
      expect asking.wait_for_exit(1m) == 0 and worker.exit_code() is none
    })
  })
}
