// A viewer who checks what's published, by the pictures in the files and not by their stamps. It
// shares nothing with the code that writes the lists. Times are in milliseconds.
import time
import server/scenarios { read_file, wait }
import /src/samples { at }

const qualities: List<Text> = ["high", "low"]

// A player holds three segments, so it mustn't wait longer than that for the next.
pub const player_buffer = 6s

// One segment as a viewer gets it. `source` is an encoder's name or "card".
pub data Seen { source: Text, slot: Int?, length: Int, follows_break: Bool }

fn list_text(quality: Str) -> Text { read_file("out/public/{quality}/index.m3u8") else "" }

pub fn number_in(word: Str) -> Int { word.to_int() else panic("{word} isn't a number") }

// Plays one quality's list, and checks the rules that concern it.
fn play(quality: Str) -> List<Seen> {
  var seen = List<Seen>(), shown_until: Int? = none
  var follows_break = false, stamp: Moment? = none, length = 0
  for line in list_text(quality).lines() {
    if line == "#EXT-X-DISCONTINUITY" { follows_break = true }
    if line.strip_prefix("#EXT-X-PROGRAM-DATE-TIME:") is some(text) { stamp = time.parse(text) }
    if line.strip_prefix("#EXTINF:") is some(text) {
      length = number_in(text.trim_suffix("000,").replace(".", ""))
    }

    if line.starts_with("#") { continue }

    expect line == "{seen.size}.ts"
    words =
      (read_file("out/public/{quality}/{line}") else panic("{line} is missing")).words().list()
    expect words[0] == "G{quality}"

    segment = Seen { source: words[1], slot: words.get(2)?.to_int(), length, follows_break }
    if segment.slot is not none {
      start = number_in(words[3])
      expect length == number_in(words[4]) and stamp == at(start + number_in(words[5]))
      if shown_until is some(edge) { expect start >= edge }
      if seen.last()?.slot is not none { expect start == shown_until }
      shown_until = start + length
    } else {
      expect stamp is none
    }

    if seen.last() is some(previous)
        and (previous.source != segment.source or segment.slot is none) {
      expect follows_break
    }

    seen.push(segment)
    (follows_break, stamp, length) = (false, none, 0)
  }

  seen
}

pub fn short_text(quality: Str) -> Text { read_file("out/public/{quality}/live.m3u8") else "" }

// Plays every quality. Their lists are replaced one by one, so one may be a segment ahead.
pub fn watch() -> List<Seen> {
  (high, low) = (play(qualities[0]), play(qualities[1]))
  expect high.starts_with(low) or low.starts_with(high)
  expect (high.size - low.size).abs() <= 1
  if high.size > low.size { high } else { low }
}

// Follows the broadcast for a while, and returns the longest time for which any quality's list
// stood still, to within 20 ms. What a viewer has been given mustn't change meanwhile.
pub fn follow(duration: Duration) -> Duration {
  started = scenarios.now()
  var seen = watch(), longest = 0
  var lists = qualities.map(quality => (list_text(quality), started))
  while scenarios.now() - started < duration.ms() {
    wait(20ms)
    for index, quality in qualities {
      (earlier, grew_at) = lists[index]
      longest = max(longest, scenarios.now() - grew_at)
      text = list_text(quality)
      if text == earlier { continue }

      later = watch()
      expect text.starts_with(earlier) and later.starts_with(seen)
      seen = later
      lists[index] = (text, scenarios.now())
    }
  }

  1ms * longest
}

// Sums up a broadcast as in "primary 0 1 | backup 2 | card", with a bar at each break.
pub fn story() -> Text {
  var text = ""
  for index, segment in watch() {
    if segment.follows_break { text.add(" | ") }
    if segment.follows_break or index == 0 { text.add(segment.source) }
    if segment.slot is some(slot) { text.add(" {slot}") }
  }

  text
}

pub fn slots() -> List<Int> { watch().filter_map(segment => segment.slot) }

pub fn cards() -> Int { watch().count(segment => segment.source == "card") }

pub fn from_first_card(seen: [Seen]) -> [Seen] {
  seen[seen.find_where(segment => segment.source == "card") else panic("there's no card")..]
}

// The slots that viewers got after the first card.
pub fn slots_after_card() -> List<Int> {
  from_first_card(watch()).filter_map(segment => segment.slot)
}

// The log without its times.
pub fn switches(folder: Str = "out") -> List<Text> {
  (read_file("{folder}/switches.log") else "").lines().map(line => copy (line.cut(' ').1 else ""))
}

// The log has a line for the start and for each break that isn't between cards, and no other.
pub fn check_log(seen: [Seen]) {
  var expected: List<Text> = ["segment 0: start -> {seen[0].source}: "]
  for i in 1..seen.size {
    (from, to) = (seen[i - 1].source, seen[i].source)
    if seen[i].follows_break and not (from == "card" and to == "card") {
      expected.push("segment {i}: {from} -> {to}: ")
    }
  }

  lines = switches()
  expect lines.size == expected.size
  for i, line in lines {
    expect line.starts_with(expected[i]) and line.size > expected[i].size
  }
}
