// The short lists, as the real main publishes them from the fake encoders in studio.tests.
import server/scenarios {
  CommandResult, Peers, read_file, run_command, start_command, wait, write_file,
}
import ./commands { run_arguments, with_cards }
import ./draws { Setup }
import ./studio { Studio, stalling }
import ./viewer { number_in, short_text, switches, watch }

with scenarios, Peers = Studio {}

fn wait_for_file(number: Int) {
  while read_file("out/public/high/{number}.ts") is none { wait(500ms) }
  wait(100ms)
}

// Whether both short lists have just these files.
fn has_files(first: Int, last: Int) -> Bool {
  files = short_text("high").lines().filter_map(line => line.trim_suffix(".ts").to_int())
  files == List.filled_by(last + 1 - first, i => first + i)
    and short_text("low") == short_text("high")
}

test "by default the short lists grow to ten segments, and then keep the newest" {
  with_cards(() => {
    _ = start_command(run_arguments())
    wait_for_file(3)
    expect has_files(0, 3)
    expect read_file("out/public/live.m3u8") == """
      #EXTM3U
      #EXT-X-STREAM-INF:BANDWIDTH=3000000,RESOLUTION=1280x720
      high/live.m3u8
      #EXT-X-STREAM-INF:BANDWIDTH=800000
      low/live.m3u8

      """

    wait_for_file(14)
    expect has_files(5, 14) and watch().size == 15
    expect not short_text("high").contains("PLAYLIST-TYPE")
      and not short_text("high").contains("ENDLIST")
  })
}

test "the window sets their length, and end leaves them the segments that they have" {
  (window, first) = each(("7s", 6), ("6s", 7), ("24s", 0))
  last = if first == 0 { 11 } else { 9 }
  with_cards(() => {
    process = start_command("{run_arguments()} --window {window}")
    wait_for_file(last)
    expect has_files(first, last)

    process.signal(:term)
    wait(1s)
    before = short_text("high")
    for _ in 0..2 {
      expect run_command("end --out out") == CommandResult {}
      expect has_files(first, last) and short_text("high") == before + "#EXT-X-ENDLIST\n"
    }
  })
}

test "a longer window is grown into, and a shorter one cuts the lists at once" {
  with_cards(() => {
    first = start_command("{run_arguments()} --window 6s")
    wait_for_file(9)
    first.signal(:kill)

    second = start_command(run_arguments())
    wait(100ms)
    expect has_files(7, 9)
    for last in 10..=18 {
      wait_for_file(last)
      expect has_files(max(7, last - 9), last)
    }

    second.signal(:kill)
    _ = start_command("{run_arguments()} --window 8s")
    wait(100ms)
    expect has_files(15, 18)
  })
}

test "a window of under three segments is refused before the folder is made" {
  options = each("--window 5999ms", "--segment 4 --window 11s", "--window soon", "--window 0s")
  with_cards(() => {
    result = run_command("{run_arguments()} {options}")
    expect result.exit_code == 2 and result.stdout == "" and result.stderr.contains("--window")
    expect run_command("status --out out").exit_code == 1
  })
}

test "three segments are enough, and so is the default, however long a segment is" {
  options = each("--window 6s", "--segment 4 --window 12s", "--segment 10")
  with_cards(() => {
    write_file("out/state", "not a state\n")
    result = run_command("{run_arguments()} {options}")
    expect result.exit_code == 1 and result.stdout == "" and result.stderr.contains("damaged")
  })
}

test "end takes no window" {
  with_cards(() => {
    write_file("out/rota.txt", "kick-off at eight\n")
    result = run_command("end --out out --window 20s")
    expect result.exit_code == 2 and result.stdout == "" and result.stderr.contains("--window")
  })
}

// A segment as a player knows it. `breaks` is its discontinuity sequence number.
data Known { number: Int, breaks: Int, stamp: Text, micros: Int }

fn read_as_player(quality: Str, name: Str) -> List<Known> {
  var known = List<Known>(), next = Known { number: 0, breaks: 0, stamp: "", micros: 0 }
  for line in (read_file("out/public/{quality}/{name}") else "").lines() {
    (tag, rest) = line.cut(':')
    value = rest else ""
    match tag {
      "#EXT-X-MEDIA-SEQUENCE" => next.number = number_in(value)
      "#EXT-X-DISCONTINUITY-SEQUENCE" => next.breaks = number_in(value)
      "#EXT-X-DISCONTINUITY" => next.breaks += 1
      "#EXT-X-PROGRAM-DATE-TIME" => next.stamp = value
      "#EXTINF" => next.micros = number_in(value.trim_suffix(",").replace(".", ""))
      else => {}
    }

    if line.starts_with("#") { continue }

    expect line == "{next.number}.ts" and read_file("out/public/{quality}/{line}") is not none
    known.push(next)
    next = Known { ..next, number: next.number + 1, stamp: "", micros: 0 }
  }

  known
}

fn playing_time(known: [Known]) -> Duration { 1us * known.sum(segment => segment.micros) }

// Reads a short list again. It may only have lost segments from its start, and gained some at its
// end.
fn reload(edit known: List<Known>, quality: Str) {
  later = read_as_player(quality, "live.m3u8")
  if known.first() is some(oldest) {
    first = later[0].number
    expect first >= oldest.number and later.starts_with(known.filter(each => each.number >= first))
  }

  known = later
}

// For when no entry is being written.
fn is_end_of_whole_lists(known: [Known]) -> Bool {
  ["high", "low"].all(quality => {
    read_as_player(quality, "index.m3u8").ends_with(known)
      and short_text(quality) == short_text("low")
  })
}

type ExtraWindow = Int where 0 <= it <= 150  // in tenths of a second
type RunLength = Int where 0 <= it <= 150    // in steps of about 200 ms

// The window is 6 s and `extra`. The run ends with a kill, and maybe a power cut.
data Run { extra: ExtraWindow, lasts: RunLength, has_short_cards: Bool, loses_power: Bool }

type Runs = List<Run> where 1 <= it.size <= 4

test "through faults, restarts and changes of window, a short list stays short and can be followed" (
  first: Setup,
  second: Setup,
  runs: Runs,
) {
  set_time_limit(120s)
  with_cards(() => {
    (Peers.primary, Peers.backup) = (first.rig(), second.rig())
    var known = List<Known>()
    for run in runs {
      (window, card_length) = (6s + 100ms * run.extra, if run.has_short_cards { 300ms } else { 2s })
      (began_at, published) = (known.first()?.number else 0, watch().size)
      process = start_command("{run_arguments()} --window {window} --card-length {card_length}")
      for _ in 0..=run.lasts / 2 {
        wait(410ms)
        reload(edit known, "low")
        if known.is_empty() { continue }

        expect playing_time(known[1..]) < window
        if known[0].number > began_at { expect playing_time(known) >= window }
        if known[0].number > 0 { expect playing_time(known) >= 6s }
      }

      process.signal(:kill)
      if run.loses_power { scenarios.power_loss() }
      if playing_time(read_as_player("low", "index.m3u8")[published..]) >= window {
        expect playing_time(known) >= window
      }
    }

    expect run_command("end --out out") == CommandResult {}
    reload(edit known, "low")
    expect is_end_of_whole_lists(known) and known.is_empty() == watch().is_empty()
  })
}

test "no crash or power cut as the window is cut lets a longer one bring a segment back" {
  set_time_limit(120s)
  with_cards(() => {
    first = start_command("{run_arguments()} --window 8s")
    wait_for_file(4)
    first.signal(:kill)
    wait(2s)

    simulate(only: [:crash, :power_loss, :error], () => {
      second = start_command("{run_arguments()} --window 6s")
      wait(300ms)
      second.signal(:kill)
    })

    var high = read_as_player("high", "live.m3u8"), low = read_as_player("low", "live.m3u8")
    _ = start_command(run_arguments())
    wait_for_file(7)
    reload(edit high, "high")
    reload(edit low, "low")
    expect is_end_of_whole_lists(low) and low.last()?.number == watch().size - 1
  })
}

test "the window makes no difference to the whole lists, the files or the log" {
  with_cards(() => {
    Peers.primary = stalling(from: 3, until: 8)
    Peers.backup = stalling(from: 5)
    _ = start_command("{run_arguments()} --window 6s")
    _ = start_command("{run_arguments().replace("--out out", "--out other")} --window 1h")
    wait(25s)

    expect has_files(10, 12) and watch().any(segment => segment.source == "card")
    names: List<Text> = ["index.m3u8", "high/index.m3u8", "low/index.m3u8"]
    for name in List.filled_by(13, number => "low/{number}.ts") + names {
      expect read_file("out/public/{name}") == read_file("other/public/{name}")
    }

    expect switches("out") == switches("other")
  })
}
