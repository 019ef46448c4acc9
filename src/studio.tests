// Two fake encoders, and a viewer who checks what's published. The match is cut into slots of 2 s,
// with slot 0 at kick-off, which is when a scene starts. Each file says what it's a picture of.
import time
import server/scenarios { FakeResponse, PeerRequest, Peers, peer_address, read_file }
import ./samples { at, kick_off }

const qualities: List<Text> = ["high", "low"]
const window = 8  // how many segments an encoder lists

pub type Fault =
  | healthy
  | stalls      // makes nothing, and later carries on with a hole in its list
  | low_stalls  // the same, in one quality
  | is_down
  | lists_hang
  | low_files_missing
  | files_hang
  | purges    // deletes each file 10 s after it's made, but goes on listing it
  | restarts  // is down, and then starts its numbers and names over, three slots back

// The fault lasts from the start of slot `from` to the start of slot `until`.
pub data Incident { fault: Fault = :healthy, from: Int = 0, until: Int = 1000 }

pub shared type Studio { pub primary: Incident = Incident {}, pub backup: Incident = Incident {} }

pub Studio is Peers {
  fn respond(edit self, request: PeerRequest) -> FakeResponse {
    ["GET", quality, name] = request.route else return FakeResponse { status: 404 }
    Incident { fault, from, until } = if request.peer == "primary" { @primary } else { @backup }
    now = (request.at - kick_off) / 2s
    is_during = from <= now < until
    if is_during and fault is :is_down | :restarts { return FakeResponse { status: 503 } }

    has_restarted = fault is :restarts and now >= until
    has_hole = fault is :stalls or (fault is :low_stalls and quality == "low")
    var slots = List<Int>()
    for slot in (if has_restarted { until - 3 } else { -window })..now {
      if not (has_hole and from <= slot < until) { slots.push(slot) }
    }

    if name == "list.m3u8" {
      delay_ms = if is_during and fault is :lists_hang { 20_000 } else { 0 }
      return FakeResponse { body: list_of(slots), delay_ms }
    }

    slot = slots.get(name.trim_suffix(".ts").to_int() else -1)
      else return FakeResponse { status: 404 }
    if from <= slot < until and fault is :low_files_missing and quality == "low" {
      return FakeResponse { status: 404 }
    }

    if fault is :purges and slot < now - 5 { return FakeResponse { status: 404 } }

    delay_ms = if from <= slot < until and fault is :files_hang { 20_000 } else { 0 }
    FakeResponse { body: picture("{request.peer} {slot}", quality), delay_ms }
  }
}

fn list_of(slots: [Int]) -> Text {
  first = max(slots.size - window, 0)
  var text = "#EXTM3U\n#EXT-X-TARGETDURATION:2\n#EXT-X-MEDIA-SEQUENCE:{first}\n"
  for number in first..slots.size {
    text.add("#EXT-X-PROGRAM-DATE-TIME:{at(2000 * slots[number])}\n#EXTINF:2.0,\n{number}.ts\n")
  }

  text
}

pub fn picture(subject: Str, quality: Str) -> Text { "G{quality} {subject}".pad_end(188) }

pub fn run_arguments() -> Text {
  "run --out out --cards cards --quality high:3000000:1280x720 --quality low:800000"
    + " --primary {peer_address("primary")}/QUALITY/list.m3u8"
    + " --backup {peer_address("backup")}/QUALITY/list.m3u8"
}

// One segment as a viewer gets it. `source` is an encoder's name or "card".
pub data Seen { source: Text, slot: Int?, follows_break: Bool }

// Plays one quality's list, and checks the rules that concern it.
fn play(quality: Str) -> List<Seen> {
  var seen = List<Seen>(), follows_break = false, stamp: Moment? = none, latest: Int? = none
  for line in (read_file("out/public/{quality}/index.m3u8") else "").lines() {
    if line == "#EXT-X-DISCONTINUITY" { follows_break = true }
    if line.strip_prefix("#EXT-X-PROGRAM-DATE-TIME:") is some(text) { stamp = time.parse(text) }
    if line.starts_with("#") { continue }

    expect line == "{seen.size}.ts"
    words =
      (read_file("out/public/{quality}/{line}") else panic("{line} is missing")).words().list()
    expect words[0] == "G{quality}"

    segment = Seen { source: words[1], slot: words.get(2)?.to_int(), follows_break }
    if segment.slot is some(slot) {
      expect stamp == at(2000 * slot)
      if latest is some(shown) { expect slot > shown }
      if seen.last()?.slot is some(previous) { expect slot == previous + 1 }
      latest = slot
    }

    if seen.last() is some(previous)
        and (previous.source != segment.source or segment.slot is none) {
      expect follows_break
    }

    seen.push(segment)
    follows_break = false
  }

  seen
}

// Plays every quality. Their lists are replaced one by one, so one may be a segment ahead.
pub fn watch() -> List<Seen> {
  (high, low) = (play(qualities[0]), play(qualities[1]))
  expect high.starts_with(low) or low.starts_with(high)
  if high.size > low.size { high } else { low }
}

// Sums up a broadcast as in "primary 0 1 | backup 2 | card", with a bar at each break.
pub fn story() -> Text {
  var text = ""
  for index, segment in watch() {
    if segment.follows_break { text.add(" | ") }
    if segment.follows_break or index == 0 { text.add(segment.source) }
    if segment.slot is some(slot) { text.add(" {slot}") }
  }

  text
}
