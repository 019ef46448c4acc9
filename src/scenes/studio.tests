// Two fake encoders. Each cuts the match into slots, by default of 2 s with slot 0 at kick-off,
// which is when a scene starts. Each file says what it's a picture of, so a viewer needn't trust
// the stamps. Times are in milliseconds.
import server/scenarios { FakeResponse, PeerRequest, Peers }
import /src/samples { at, kick_off }

pub type Fault =
  | healthy
  | stalls      // makes nothing, and later carries on with a hole in its list
  | low_stalls  // the same, in one quality
  | runs_late   // lists each segment 1.4 s late
  | ends        // ends its list and makes nothing, and later carries on with a hole
  | is_down
  | lists_hang
  | low_files_missing
  | files_hang
  | files_slow  // takes 1.5 s to send each file
  | purges      // deletes its old files, but goes on listing them
  | restarts    // is down, and then starts its numbers and names over, three slots back

// The fault lasts from the start of slot `from` to the start of slot `until`.
pub data Incident { fault: Fault = :healthy, from: Int = 0, until: Int = 1000 }

// Its lists stand still for this time, and then catch up at five times real time.
pub data Holdup { from: Int, until: Int }

// The slots from `from` up to `until` are stamped this much later.
pub data Misstamp { from: Int, until: Int, error: Int }

// One encoder. Its incidents may overlap.
pub data Rig {
  incidents: List<Incident> = [],
  length: Int = 2000,    // of a slot
  offset: Int = 0,       // when its slot 0 starts
  clock_error: Int = 0,  // what it adds to each time stamp
  delay: Int = 0,        // from the end of a slot until it's listed
  window: Int = 8,       // how many segments it lists
  list_time: Int = 0,    // how long it takes to send a list
  file_time: Int = 0,    // and a file
  kept_slots: Int = 5,   // how long it keeps a file, if it purges them
  purged_time: Int = 0,  // how long it takes to say that one has gone
  holdup: Holdup? = none,
  misstamps: List<Misstamp> = [],
  keeps_all: Bool = false,  // whether its list grows, from a first one of `window` segments
  // how many of the newest segments each quality's list lacks, as in a cache
  lost: (Int, Int) = (0, 0),
  first_number: Int = 0,
}

// An encoder that has these faults from the start of slot `from` to the start of slot `until`.
pub fn faulty(faults: [Fault], from: Int = 0, until: Int = 1000) -> Rig {
  Rig { incidents: faults.map(fault => Incident { fault, from, until }) }
}

pub fn down(from: Int = 0) -> Rig { faulty([:is_down], from) }

pub fn stalling(from: Int, until: Int = 1000) -> Rig { faulty([:stalls], from, until) }

// An encoder whose list was never ended. Its newest segment, slot -1, ended this long before the
// scene starts.
pub fn left_over(age: Duration) -> Rig { Rig { ..stalling(from: 0), clock_error: -age.ms() } }

pub fn Rig.start(self, slot: Int) -> Int { @offset + slot * @length }

// When a slot is first listed, if it ever is. One that's late holds back the next.
pub fn Rig.listed_at(self, slot: Int) -> Duration {
  ready =
    [slot - 1, slot].map(made => @start(made + 1) + if @has(:runs_late, made) { 1400 } else { 0 })
  1ms * (max(ready[0], ready[1]) + @delay)
}

fn Rig.error(self, slot: Int) -> Int {
  @clock_error + @misstamps.filter(each => each.from <= slot < each.until).sum(each => each.error)
}

// How far it has got with the match.
fn Rig.made_until(self, time: Int) -> Int {
  Holdup { from, until } = @holdup else return time - @delay
  min(time, from + 5 * max(time - until, 0)) - @delay
}

fn Rig.has(self, fault: Fault, slot: Int) -> Bool {
  @incidents.any(incident => incident.fault == fault and incident.from <= slot < incident.until)
}

pub shared type Studio { pub primary: Rig = Rig {}, pub backup: Rig = Rig {} }

pub Studio is Peers {
  fn respond(edit self, request: PeerRequest) -> FakeResponse {
    ["GET", quality, name] = request.route else return FakeResponse { status: 404 }
    rig = if request.peer == "primary" { @primary } else { @backup }
    made_until = rig.made_until((request.at - kick_off).ms())
    now = (made_until - rig.offset).floor_div(rig.length)
    if rig.has(:is_down, now) or rig.has(:restarts, now) { return FakeResponse { status: 503 } }

    restarts = rig.incidents.filter(each => each.fault is :restarts and now >= each.until)
    var slots = List<Int>()
    for slot in (restarts.map(restart => restart.until - 3).max() else -rig.window)..now {
      if rig.has(:runs_late, slot) and made_until < rig.start(slot + 1) + 1400 { break }
      has_hole = rig.has(:stalls, slot)
        or rig.has(:ends, slot)
        or (rig.has(:low_stalls, slot) and quality == "low")
      if not has_hole { slots.push(slot) }
    }

    if name == "list.m3u8" {
      delay_ms = if rig.has(:lists_hang, now) { 20_000 } else { rig.list_time }
      end = if rig.has(:ends, now) { "#EXT-X-ENDLIST\n" } else { "" }
      lost = if quality == "high" { rig.lost.0 } else { rig.lost.1 }
      return FakeResponse {
        body: rig.list_of(slots.first_items(max(slots.size - lost, 0))) + end,
        delay_ms,
      }
    }

    slot = slots.get((name.trim_suffix(".ts").to_int() else -1) - rig.first_number)
      else return FakeResponse { status: 404 }
    if rig.has(:low_files_missing, slot) and quality == "low" {
      return FakeResponse { status: 404 }
    }

    if rig.incidents.any(each => each.fault is :purges) and slot < now - rig.kept_slots {
      return FakeResponse { status: 404, delay_ms: rig.purged_time }
    }

    delay_ms = if rig.has(:files_hang, slot) {
      100_000
    } else if rig.has(:files_slow, slot) {
      1500
    } else {
      rig.file_time
    }

    subject = "{request.peer} {slot} {rig.start(slot)} {rig.length} {rig.error(slot)}"
    FakeResponse { body: picture(subject, quality), delay_ms }
  }
}

fn Rig.list_of(self, slots: [Int]) -> Text {
  first = if @keeps_all { 0 } else { max(slots.size - @window, 0) }
  var text = "#EXTM3U\n#EXT-X-TARGETDURATION:2\n#EXT-X-MEDIA-SEQUENCE:{@first_number + first}\n"
  for number in first..slots.size {
    text.add("#EXT-X-PROGRAM-DATE-TIME:{at(@start(slots[number]) + @error(slots[number]))}\n")
    text.add("#EXTINF:{F64(@length) / 1000.0},\n{@first_number + number}.ts\n")
  }

  text
}

pub fn picture(subject: Str, quality: Str) -> Text { "G{quality} {subject}".pad_end(188) }
