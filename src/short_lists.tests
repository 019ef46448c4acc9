// The short lists, as the real main publishes them from the fake encoders in studio.tests.
import server/scenarios {
  CommandResult, Peers, read_file, run_command, start_command, wait, write_file,
}
import ./main { with_cards }
import ./studio { Studio, run_arguments, short_text, watch }

with scenarios, Peers = Studio {}

fn wait_for_file(number: Int) {
  while read_file("out/public/high/{number}.ts") is none { wait(500ms) }
  wait(100ms)
}

// Whether both short lists have just these files.
fn has_files(first: Int, last: Int) -> Bool {
  files = short_text("high").lines().filter_map(line => line.trim_suffix(".ts").to_int())
  files == List.filled_by(last + 1 - first, i => first + i)
    and short_text("low") == short_text("high")
}

test "by default the short lists grow to ten segments, and then keep the newest" {
  with_cards(() => {
    _ = start_command(run_arguments())
    wait_for_file(3)
    expect has_files(0, 3)
    expect read_file("out/public/live.m3u8") == """
      #EXTM3U
      #EXT-X-STREAM-INF:BANDWIDTH=3000000,RESOLUTION=1280x720
      high/live.m3u8
      #EXT-X-STREAM-INF:BANDWIDTH=800000
      low/live.m3u8

      """

    wait_for_file(14)
    expect has_files(5, 14) and watch().size == 15
    expect not short_text("high").contains("PLAYLIST-TYPE")
      and not short_text("high").contains("ENDLIST")
  })
}

test "the window sets their length, and end leaves them the segments that they have" {
  (window, first) = each(("7s", 6), ("6s", 7), ("24s", 0))
  last = if first == 0 { 11 } else { 9 }
  with_cards(() => {
    process = start_command("{run_arguments()} --window {window}")
    wait_for_file(last)
    expect has_files(first, last)

    process.signal(:term)
    wait(1s)
    before = short_text("high")
    for _ in 0..2 {
      expect run_command("end --out out") == CommandResult {}
      expect has_files(first, last) and short_text("high") == before + "#EXT-X-ENDLIST\n"
    }
  })
}

test "a longer window is grown into, and a shorter one cuts the lists at once" {
  with_cards(() => {
    first = start_command("{run_arguments()} --window 6s")
    wait_for_file(9)
    first.signal(:kill)

    second = start_command(run_arguments())
    wait(100ms)
    expect has_files(7, 9)
    for last in 10..=18 {
      wait_for_file(last)
      expect has_files(max(7, last - 9), last)
    }

    second.signal(:kill)
    _ = start_command("{run_arguments()} --window 8s")
    wait(100ms)
    expect has_files(15, 18)
  })
}

test "a window of under three segments is refused before the folder is made" {
  options = each("--window 5999ms", "--segment 4 --window 11s", "--window soon", "--window 0s")
  with_cards(() => {
    result = run_command("{run_arguments()} {options}")
    expect result.exit_code == 2 and result.stdout == "" and result.stderr.contains("--window")
    expect run_command("status --out out").exit_code == 1
  })
}

test "three segments are enough, and so is the default, however long a segment is" {
  options = each("--window 6s", "--segment 4 --window 12s", "--segment 10")
  with_cards(() => {
    write_file("out/state", "not a state\n")
    result = run_command("{run_arguments()} {options}")
    expect result.exit_code == 1 and result.stdout == "" and result.stderr.contains("damaged")
  })
}

test "end takes no window" {
  with_cards(() => {
    write_file("out/rota.txt", "kick-off at eight\n")
    result = run_command("end --out out --window 20s")
    expect result.exit_code == 2 and result.stdout == "" and result.stderr.contains("--window")
  })
}
