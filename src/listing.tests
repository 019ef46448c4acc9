import ./samples { at, stretch, two_qualities }

const sample = """
  #EXTM3U
  #EXT-X-VERSION:3
  #EXT-X-TARGETDURATION:2
  #EXT-X-MEDIA-SEQUENCE:41
  #EXT-X-KEY:METHOD=NONE
  #EXTINF:2.002,
  #EXT-X-PROGRAM-DATE-TIME:2027-03-01T10:00:00.000+0100
  a41.ts

  # A comment
  #EXTINF:2,with a title
  a42.ts
  #EXT-X-GAP
  #EXTINF:2,
  a43.ts
  #EXTINF:2,
  a44.ts
  #EXT-X-DISCONTINUITY
  #EXTINF:2,
  a45.ts
  #EXTINF:2,
  a46.ts
  #EXT-X-PROGRAM-DATE-TIME:2027-03-01T09:01:00Z
  #EXT-X-DISCONTINUITY
  #EXTINF:1.5,
  /elsewhere/a47.ts?v=2
  #EXT-X-ENDLIST
  """

test "time carries on from the last stamp, but not across a discontinuity" {
  expect parse(sample.replace("\n", each("\n", "\r\n"))) == Listing {
    segments: [
      Segment { number: 41, stretch: stretch(0, 2002), uri: "a41.ts", is_marked: false },
      Segment { number: 42, stretch: stretch(2002, 4002), uri: "a42.ts", is_marked: false },
      Segment { number: 44, stretch: stretch(6002, 8002), uri: "a44.ts", is_marked: false },
      Segment {
        number: 47,
        stretch: stretch(60_000, 61_500),
        uri: "/elsewhere/a47.ts?v=2",
        is_marked: true,
      },
    ],
    has_ended: true,
  }
}

test "a break whose tag has been taken off the top of the list is still marked" {
  list = "#EXTM3U\n#EXT-X-MEDIA-SEQUENCE:42\n#EXT-X-DISCONTINUITY-SEQUENCE:1\n"
    + "#EXT-X-PROGRAM-DATE-TIME:2027-03-01T09:00:00Z\n#EXTINF:2,\n42.ts\n#EXTINF:2,\n43.ts\n"
  expect parse(list).segments.map(segment => segment.is_marked) == [true, false]
}

test "no break is lost, wherever the list starts" (
  breaks: List<Bool>,
  dropped: u8,
  keeps_top_tag: Bool,
) {
  first = Int(dropped) % (breaks.size + 1)
  tags_from = if keeps_top_tag { first } else { first + 1 }
  var list = "#EXTM3U\n#EXT-X-MEDIA-SEQUENCE:{first}\n"
  list.add("#EXT-X-DISCONTINUITY-SEQUENCE:{breaks.first_items(tags_from).count(each => each)}\n")
  for number in first..breaks.size {
    if breaks[number] and number >= tags_from { list.add("#EXT-X-DISCONTINUITY\n") }
    list.add("#EXT-X-PROGRAM-DATE-TIME:{at(2000 * number)}\n#EXTINF:2,\n{number}.ts\n")
  }

  segments = parse(list).segments
  expect segments.size == breaks.size - first
  for segment in segments {
    if breaks[segment.number] {
      expect segment.is_marked
    } else if segment.number > first or not breaks[..first].has(true) {
      expect not segment.is_marked
    }
  }
}

expect parse("#EXTM3U\n") == Listing { segments: [], has_ended: false }
expect parse(each("", "<html>")) fails :not_a_playlist
expect parse("#EXTM3U\n#EXT-X-STREAM-INF:BANDWIDTH=1\nlow.m3u8") fails :master

expect parse(
  "#EXTM3U\n#EXT-X-MEDIA-SEQUENCE:{each("", "-1", "99999999999999999999")}"
) fails :bad_number

expect parse(
  "#EXTM3U\n{each("a.ts", "#EXTINF:-1,", "#EXTINF:nan,", "#EXTINF:1e300,")}"
) fails :bad_length

expect parse("#EXTM3U\n#EXT-X-PROGRAM-DATE-TIME:noon") fails :bad_time
expect parse("#EXTM3U\n#EXTINF:2,\na.ts") fails :no_times

expect parse(
  "#EXTM3U\n#EXT-X-{each("MAP:URI=\"a\"", "BYTERANGE:1@0", "KEY:METHOD=AES-128")}"
) fails :unsupported

test "a damaged list is read or refused, without a panic" (position: u16, new_byte: u8?) {
  var damaged = copy sample.bytes
  index = Int(position) % damaged.size
  if new_byte is some(byte) { damaged[index] = byte } else { damaged.truncate(index) }
  listing = parse(damaged) catch _ { return }
  expect listing.segments.all(segment => segment.stretch.start <= segment.stretch.end)
}

// The positions of those that are trusted, among entries with these times.
fn trusted_of(times: [(Int, Int)]) -> List<Size> {
  segments = List.filled_by(times.size, number => {
    Segment {
      number,
      stretch: stretch(times[number].0, times[number].1),
      uri: "",
      is_marked: false,
    }
  })

  trusted(segments, two_qualities(), at(15_000)).map(segment => segment.number)
}

test "where stamps go back, the later entries are trusted, and so is what comes before them" {
  expect trusted_of([(0, 2000), (9000, 11_000), (11_000, 13_000), (6000, 8000)]) == [0, 3]
  expect trusted_of([(0, 2000), (4000, 6000), (4000, 6000)]) == [0, 2]
  expect trusted_of([(0, 2050), (2000, 4000), (9000, 11_000)]) == [0, 1, 2]
}

test "an entry that was stamped behind doesn't cost the ones before it, once the list goes on" {
  expect trusted_of([(0, 2000), (2000, 4000), (-9000, -7000), (6000, 8000)]) == [0, 1, 3]

  // These are two stamps that were ahead, and the last of them bears out nothing.
  expect trusted_of([(20_000, 22_000), (2000, 4000), (24_000, 26_000)]) == [1, 2]
}

test "an overlong entry doesn't hide a good one, whichever comes first" {
  expect trusted_of([(0, 2000), (0, 6000)]).has(0) and trusted_of([(0, 6000), (0, 2000)]).has(1)
}
