// How an HLS player reads a list of segments (RFC 8216, section 4). Only claims use this, so that
// they're about the text that viewers get. It shares nothing with the code that writes that text.

// What the tags before a file's line say about it.
pub spec data Tags { is_marked: Bool, stamp: List<u8>, length: List<u8> }

pub spec data Listed { file: List<u8>, tags: Tags }

// A segment's sequence number is `first_number` plus its position. Its discontinuity sequence
// number is `marks_before`, if that's given, plus the marks up to and including its own.
pub spec data Reading {
  first_number: List<u8>,
  marks_before: List<u8>,
  segments: List<Listed>,
  pending: Tags,
}

pub spec fn no_tags() -> Tags { Tags { is_marked: false, stamp: [], length: [] } }

pub spec fn reading(text: [u8]) -> Reading { after_lines(text.parts('\n')) }

spec fn after_lines(lines: [List<u8>]) -> Reading {
  line = lines.last()
    else return Reading { first_number: [], marks_before: [], segments: [], pending: no_tags() }
  after_line(after_lines(lines[..lines.size - 1]), line)
}

pub spec fn after_line(so_far: Reading, line: [u8]) -> Reading {
  if line == "#EXT-X-DISCONTINUITY" {
    Reading { ..so_far, pending: Tags { ..so_far.pending, is_marked: true } }
  } else if line.strip_prefix("#EXT-X-PROGRAM-DATE-TIME:") is some(stamp) {
    Reading { ..so_far, pending: Tags { ..so_far.pending, stamp } }
  } else if line.strip_prefix("#EXTINF:") is some(length) {
    Reading { ..so_far, pending: Tags { ..so_far.pending, length } }
  } else if line.strip_prefix("#EXT-X-MEDIA-SEQUENCE:") is some(first_number) {
    Reading { ..so_far, first_number }
  } else if line.strip_prefix("#EXT-X-DISCONTINUITY-SEQUENCE:") is some(marks_before) {
    Reading { ..so_far, marks_before }
  } else if line.size == 0 or line[0] == '#' {
    so_far
  } else {
    listed = Listed { file: line, tags: so_far.pending }
    Reading { ..so_far, segments: so_far.segments + [listed], pending: no_tags() }
  }
}

pub spec fn has_whole_lines(text: [u8]) -> Bool { text.size == 0 or text[text.size - 1] == '\n' }

pub proof fn reads_next_line(text: [u8], line: [u8]) {
  require has_whole_lines(text), not line.has('\n')
  claim reading(text + line + ['\n']) == after_line(reading(text), line)

  parts_join(text + line, '\n', [])
  prove reading(text + line + ['\n']) == reading(text + line)
  if text.size == 0 {
    parts_one(line, '\n')
    prove text + line == line
  } else {
    body = text[..text.size - 1]
    prove text == body + ['\n'] + []
    prove text + line == body + ['\n'] + line
    parts_join(body, '\n', [])
    parts_join(body, '\n', line)
    prove reading(text) == reading(body)
  }
}
