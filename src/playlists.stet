// Writes the HLS playlists that viewers get.
import time
import ./ladder { Ladder }
import ./player { Listed, Reading, has_whole_lines, no_tags, reading }
import ./timeline { Entry, is_break }

// A list of qualities and the lists that it points to have the same name.
pub table Kind | file_name: Str {
  whole        | "index.m3u8"
  short        | "live.m3u8"
}

// The list of qualities, which is the address that a player is given.
pub fn master(ladder: Ladder, kind: Kind) -> Text {
  var text = "#EXTM3U\n"
  for quality in ladder.qualities {
    text.add("#EXT-X-STREAM-INF:BANDWIDTH={quality.bandwidth}")
    if quality.resolution is some((width, height)) { text.add(",RESOLUTION={width}x{height}") }
    text.add("\n{quality.name}/{kind.file_name}\n")
  }

  text
}

// The list of segments. Each quality has a folder of its own, so they all get this same text.
pub fn media(ladder: Ladder, entries: [Entry], has_ended: Bool = false) -> Text {
  claim lists(result, entries)

  var text = header(ladder)
  for sequence in 0..entries.size {
    invariant reading(text).first_number == "0" and reading(text).segments.size == sequence
    invariant every i in 0..sequence { describes(reading(text).segments[i], entries, i) }

    add_entry(edit text, entries, sequence)
  }

  if has_ended { add_line(edit text, "#EXT-X-ENDLIST") }
  text
}

// The list of the segments from `first` on.
pub fn short(ladder: Ladder, entries: [Entry], first: Size, has_ended: Bool = false) -> Text {
  require first <= entries.size
  claim lists_from(result, entries, first)

  var text = short_header(ladder, first, count_marks(entries, first))
  for sequence in first..entries.size {
    invariant reading(text).segments.size == sequence - first
    invariant every i in 0..sequence - first {
      describes(reading(text).segments[i], entries, first + i)
    }

    add_entry(edit text, entries, sequence)
  }

  if has_ended { add_line(edit text, "#EXT-X-ENDLIST") }
  text
}

// Reads back where a list starts.
pub fn first_number(text: [u8]) -> Size? {
  digits = try text.cut_bytes("#EXT-X-MEDIA-SEQUENCE:").1
  Size.of(try digits.cut('\n').0.parse_digits(10))
}

// Whether a player finds just these entries in this text, numbered 0, 1, 2 and so on.
pub spec fn lists(text: [u8], entries: [Entry]) -> Bool {
  reading(text).first_number == "0"
    and reading(text).segments.size == entries.size
    and every i in 0..entries.size { describes(reading(text).segments[i], entries, i) }
}

// Whether a player finds just the entries from `first` on, each under its own number, and is told
// of every break that a whole list marks before them.
pub spec fn lists_from(text: [u8], entries: [Entry], first: Int) -> Bool {
  reading(text).first_number == signed_decimal(first)
    and reading(text).marks_before == signed_decimal(breaks_before(entries, first))
    and reading(text).segments.size == entries.size - first
    and every i in 0..entries.size - first {
      describes(reading(text).segments[i], entries, first + i)
    }
}

spec fn breaks_before(entries: [Entry], end: Int) -> Int {
  if not (2 <= end <= entries.size) { return 0 }

  breaks_before(entries, end - 1)
    + if is_break(entries[end - 2].content, entries[end - 1].content) { 1 } else { 0 }
}

// Segment N is the file N.ts, has its entry's stamp and length, and is marked just if it follows a
// break. None of that depends on a later entry, so it's the same in every later list.
spec fn describes(listed: Listed, entries: [Entry], sequence: Int) -> Bool {
  entries.get(sequence) is some(entry)
    and listed.file == signed_decimal(sequence) + ".ts"
    and listed.tags.is_marked
      == (sequence > 0 and is_break(entries[sequence - 1].content, entry.content))
    and listed.tags.length == seconds(entry.content.length()) + ","
    and match entry.content {
      :footage(footage) => listed.tags.stamp == time.format(footage.stretch.start)
      :card(_) => listed.tags.stamp == ""
    }
}

fn header(ladder: Ladder) -> Text {
  claim has_whole_lines(result)
  claim reading(result)
    == Reading { first_number: "0".bytes, marks_before: [], segments: [], pending: no_tags() }

  var text = ""
  add_line(edit text, "#EXTM3U")
  add_line(edit text, "#EXT-X-VERSION:3")
  add_line(edit text, "#EXT-X-PLAYLIST-TYPE:EVENT")
  add_line(edit text, "#EXT-X-TARGETDURATION:{ladder.target_seconds}")
  add_line(edit text, "#EXT-X-MEDIA-SEQUENCE:0")
  text
}

// A player matches up the qualities, and one read of a list with the next, by counting breaks. So
// it has to be told how many marks have left the list.
fn short_header(ladder: Ladder, first: Size, marks_before: Int) -> Text {
  claim has_whole_lines(result)
  claim reading(result) == Reading {
    first_number: signed_decimal(first),
    marks_before: signed_decimal(marks_before),
    segments: [],
    pending: no_tags(),
  }

  var text = ""
  add_line(edit text, "#EXTM3U")
  add_line(edit text, "#EXT-X-VERSION:3")
  add_line(edit text, "#EXT-X-TARGETDURATION:{ladder.target_seconds}")
  add_line(edit text, "#EXT-X-MEDIA-SEQUENCE:{first}")
  add_line(edit text, "#EXT-X-DISCONTINUITY-SEQUENCE:{marks_before}")
  text
}

fn is_marked(entries: [Entry], sequence: Size) -> Bool {
  require sequence < entries.size

  sequence > 0 and not entries[sequence].content.continues(entries[sequence - 1].content)
}

// Counts those of the entries before `end`.
fn count_marks(entries: [Entry], end: Size) -> Int {
  require end <= entries.size
  claim result == breaks_before(entries, end)

  var marks = 0
  for sequence in 0..end {
    if is_marked(entries, sequence) { marks += 1 }
  }

  marks
}

fn add_entry(edit text: Text, entries: [Entry], sequence: Size) {
  require sequence < entries.size
  proved require has_whole_lines(text) and reading(text).pending == no_tags()
  claim has_whole_lines(text)
  claim reading(text).segments.last() is some(listed)
    and describes(listed, entries, sequence)
    and reading(text)
      == Reading { ..reading(old text), segments: reading(old text).segments + [listed] }

  content = entries[sequence].content
  if is_marked(entries, sequence) { add_line(edit text, "#EXT-X-DISCONTINUITY") }
  if content is :footage(footage) {
    add_line(edit text, "#EXT-X-PROGRAM-DATE-TIME:{time.format(footage.stretch.start)}")
  }

  add_line(edit text, "#EXTINF:{seconds(content.length())},")
  add_line(edit text, "{sequence}.ts")
}

fn add_line(edit text: Text, line: Str) {
  proved require has_whole_lines(text) and not line.has('\n')
  claim has_whole_lines(text) and reading(text) == player.after_line(reading(old text), line)

  proof player.reads_next_line(text, line)
  text.add(line)
  text.push('\n')
}

fn seconds(length: Duration) -> Text {
  claim not result.has('\n')

  "{length.micros() / 1_000_000}.{(length.micros() % 1_000_000).zero_pad(6)}"
}
