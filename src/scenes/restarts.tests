// A broadcast that outlasts its worker: kills, power cuts, a full disk and the end.
import unix
import server/scenarios {
  CommandResult, Peers, read_file, run_command, set_disk_fault, start_command, wait,
}
import ./commands { run_arguments, with_cards }
import ./studio { Fault, Incident, Studio, down }
import ./viewer { Seen, story, watch }

with scenarios, Peers = Studio {}

test "a worker that's killed carries on where it was, with no break" {
  with_cards(() => {
    first = start_command(run_arguments())
    wait(7s)
    expect run_command(run_arguments())
      == CommandResult { exit_code: 1, stderr: "failover: another worker is using this folder\n" }

    first.signal(each(unix.SignalKind.kill, unix.SignalKind.term))
    wait(6s)
    _ = start_command(run_arguments())
    wait(8s)
    expect story() == "primary -1 0 1 2 3 4 5 6 7 8 9"
  })
}

test "a worker that was away for too long shows the card, and then joins close to live" {
  with_cards(() => {
    Peers.primary.incidents = [Incident { fault: each(Fault.purges, Fault.healthy) }]
    Peers.backup = down()
    first = start_command(run_arguments())
    wait(3s)
    first.signal(:kill)
    wait(24s)
    _ = start_command(run_arguments())
    wait(6s)
    expect story() == "primary -1 0 | card | card | primary 11 12 13 14 15"
  })
}

test "a disk that fills up stops the worker, and the next run carries on" {
  with_cards(() => {
    first = start_command(run_arguments())
    wait(3s)
    set_disk_fault(:full)
    expect first.wait_for_exit(3s) == 1 and story() == "primary -1 0"

    set_disk_fault(:ok)
    _ = start_command(run_arguments())
    wait(3s)
    expect story() == "primary -1 0 1 2"
  })
}

test "no crash, power cut or lost call changes what a viewer has seen" {
  set_time_limit(120s)
  with_cards(() => {
    var seen = List<Seen>()
    simulate(() => {
      first = start_command(run_arguments())
      for _ in 0..5 {
        wait(500ms)
        later = watch()
        expect later.starts_with(seen)
        seen = later
      }

      first.signal(:kill)
    })

    // The next run has other footage for any number that it wrongly takes to be free.
    Peers.primary = down()
    _ = start_command(run_arguments())
    wait(7s)
    later = watch()
    expect later.starts_with(seen) and later.size > seen.size
    expect read_file("out/public/high/index.m3u8") == read_file("out/public/low/index.m3u8")
  })
}

test "a broadcast is ended once its worker has stopped, and can't be taken up again" {
  with_cards(() => {
    expect run_command("end --out cards")
      == CommandResult { exit_code: 1, stderr: "failover: this folder has no broadcast\n" }

    process = start_command(run_arguments())
    wait(3s)
    expect run_command("end --out out").exit_code == 1
    process.signal(:term)
    wait(1s)

    list = read_file("out/public/low/index.m3u8") else panic("the worker has run")
    _ = simulate(() => run_command("end --out out"))
    expect run_command("end --out out") == CommandResult {}
    expect run_command(run_arguments())
      == CommandResult { exit_code: 1, stderr: "failover: this folder's broadcast has ended\n" }
    for quality in ["high", "low"] {
      expect read_file("out/public/{quality}/index.m3u8") == list + "#EXT-X-ENDLIST\n"
    }
  })
}
