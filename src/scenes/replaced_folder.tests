// What the real worker does when --out comes to lead to another folder.
import file_details
import io
import server/scenarios {
  CommandResult, Peers, main_host, run_command, set_disk_fault, start_command, wait,
}
import ./commands { run_arguments, wait_until, with_cards }
import ./studio { Studio }
import ./viewer { story }

with scenarios, Peers = Studio {}

const complaint = "failover: this worker's folder was replaced, moved or deleted\n"

// Changes the machine's files, as an operator would from a shell.
fn by_hand(change: fn() fails io.Error) {
  main_host().run_function(() => change() catch e { panic("{e}") })
}

// Every file below a folder, with its contents.
fn files_in(folder: Str) -> List<(Text, List<u8>)> {
  main_host()
    .edit_disk(disk => disk.files.map((path, contents) => (path, contents)))
    .filter(((path, _)) => path.starts_with("{folder}/"))
    .sorted_by(((path, _)) => path)
}

fn make_ended_broadcast(folder: Str) {
  process = start_command(run_arguments().replace("--out out", "--out {folder}"))
  wait(3s)
  process.signal(:kill)
  expect run_command("end --out {folder}") == CommandResult {}
}

fn point_link(at: Path, to: Path) {
  file_details.make_symlink(to, "new_link")
  io.rename("new_link", at)
}

test "a worker whose folder is deleted or moved leaves the new one to the next worker" {
  is_moved = each(false, true)
  with_cards(() => {
    first = start_command(run_arguments())
    wait_until(11s)
    by_hand(() => if is_moved { io.rename("out", "rehearsal") } else { io.remove_tree("out") })
    second = start_command(run_arguments())
    wait_until(13s)
    expect first.exit_code() == 1 and first.stderr().ends_with(complaint)

    wait_until(21s)
    expect second.exit_code() is none and story() == "primary 4 5 6 7 8 9"
    if is_moved {
      expect run_command("end --out rehearsal") == CommandResult {}
    }
  })
}

test "an ended broadcast is left as it was when a worker's link is pointed at it" {
  with_cards(() => {
    make_ended_broadcast("ended")
    before = files_in("ended")
    by_hand(() => {
      io.make_folders("own")
      point_link("out", "own")
    })

    process = start_command(run_arguments())
    wait_until(7s)
    by_hand(() => point_link("out", "ended"))
    wait_until(9s)
    expect before.size > 10 and files_in("ended") == before
    expect process.exit_code() == 1 and process.stderr().ends_with(complaint)
  })
}

type Replacement = moved | deleted | relinked

type Instant = Int where 0 <= it <= 150  // in steps of 20 ms

// The disk is slow, so that many of these fall in the middle of a start or of publishing.
test "whenever and however its folder is replaced, a worker changes nothing there, and stops" (
  replacement: Replacement,
  instant: Instant,
  is_on_card: Bool,
) {
  set_time_limit(120s)
  with_cards(() => {
    make_ended_broadcast("other")
    before = files_in("other").map(((_, contents)) => contents)
    by_hand(() => {
      io.make_folders(if replacement is :relinked { "own" } else { "out" })
      if replacement is :relinked { point_link("out", "own") }
    })

    if is_on_card { _ = run_command("order --out out card") }
    set_disk_fault(:slow(30ms), optional: true)
    process = start_command(run_arguments())
    wait(100ms + 20ms * instant)
    process.signal(:stop)
    by_hand(() => {
      match replacement {
        :moved => io.rename("out", "rehearsal")
        :deleted => io.remove_tree("out")
        :relinked => return point_link("out", "other")
      }

      io.rename("other", "out")
    })

    process.signal(:cont)
    wait(4s)
    after = files_in(if replacement is :relinked { "other" } else { "out" })
    expect after.map(((_, contents)) => contents) == before
    expect process.exit_code() == 1 and process.stderr().ends_with(complaint)
  })
}

test "a worker whose folder is deleted at any step of its start says so" {
  set_time_limit(120s)
  deleted_at = 100ms + 15ms * each(0..50)
  with_cards(() => {
    by_hand(() => io.make_folders("out"))
    set_disk_fault(:slow(30ms), optional: true)
    process = start_command(run_arguments())
    wait(deleted_at)
    process.signal(:stop)
    by_hand(() => io.remove_tree("out"))
    process.signal(:cont)
    expect process.wait_for_exit(4s) == 1 and process.stderr().ends_with(complaint)
  })
}

test "links that stay inside the folder are followed" {
  with_cards(() => {
    first = start_command(run_arguments())
    wait(1s)
    first.signal(:kill)
    by_hand(() => {
      io.rename("out/public", "out/site")
      point_link("out/public", "site")
      point_link("out/switches.log", "site/log.txt")
    })

    _ = start_command(run_arguments())
    wait(4s)
    expect scenarios.read_file("out/site/log.txt") is not none
    expect scenarios.read_file("out/site/low/2.ts") is not none
  })
}
