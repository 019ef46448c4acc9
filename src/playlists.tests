import ./samples { footage, timeline_of, two_qualities }

test "the master list names each quality's list" {
  (kind, name) = each((Kind.whole, "index"), (Kind.short, "live"))
  expect master(two_qualities(), kind) == """
    #EXTM3U
    #EXT-X-STREAM-INF:BANDWIDTH=3000000,RESOLUTION=1280x720
    high/{name}.m3u8
    #EXT-X-STREAM-INF:BANDWIDTH=800000
    low/{name}.m3u8

    """
}

fn eventful() -> List<Entry> {
  timeline_of([
    footage(:primary, 70, 0, 2002),
    footage(:primary, 71, 2002, 4004),
    footage(:backup, 72, 4004, 6006),
    :card(1500ms),
    :card(1500ms),
    footage(:backup, 73, 10_000, 12_000),
    footage(:backup, 0, 12_000, 14_000),
  ]).entries
}

test "a switch, each card and a restart are marked as breaks" {
  expect media(two_qualities(), eventful()) == """
    #EXTM3U
    #EXT-X-VERSION:3
    #EXT-X-PLAYLIST-TYPE:EVENT
    #EXT-X-TARGETDURATION:2
    #EXT-X-MEDIA-SEQUENCE:0
    #EXT-X-PROGRAM-DATE-TIME:2027-03-01T09:00:00.000Z
    #EXTINF:2.002000,
    0.ts
    #EXT-X-PROGRAM-DATE-TIME:2027-03-01T09:00:02.002Z
    #EXTINF:2.002000,
    1.ts
    #EXT-X-DISCONTINUITY
    #EXT-X-PROGRAM-DATE-TIME:2027-03-01T09:00:04.004Z
    #EXTINF:2.002000,
    2.ts
    #EXT-X-DISCONTINUITY
    #EXTINF:1.500000,
    3.ts
    #EXT-X-DISCONTINUITY
    #EXTINF:1.500000,
    4.ts
    #EXT-X-DISCONTINUITY
    #EXT-X-PROGRAM-DATE-TIME:2027-03-01T09:00:10.000Z
    #EXTINF:2.000000,
    5.ts
    #EXT-X-DISCONTINUITY
    #EXT-X-PROGRAM-DATE-TIME:2027-03-01T09:00:12.000Z
    #EXTINF:2.000000,
    6.ts

    """
}

test "a new entry only adds to the end of the list" (entries: List<Entry>, next: Entry) {
  expect media(two_qualities(), entries + [next]).starts_with(media(two_qualities(), entries))
}

test "a short list isn't an event, and says how many segments and marks have left it" {
  expect short(two_qualities(), eventful(), 4) == """
    #EXTM3U
    #EXT-X-VERSION:3
    #EXT-X-TARGETDURATION:2
    #EXT-X-MEDIA-SEQUENCE:4
    #EXT-X-DISCONTINUITY-SEQUENCE:2
    #EXT-X-DISCONTINUITY
    #EXTINF:1.500000,
    4.ts
    #EXT-X-DISCONTINUITY
    #EXT-X-PROGRAM-DATE-TIME:2027-03-01T09:00:10.000Z
    #EXTINF:2.000000,
    5.ts
    #EXT-X-DISCONTINUITY
    #EXT-X-PROGRAM-DATE-TIME:2027-03-01T09:00:12.000Z
    #EXTINF:2.000000,
    6.ts

    """
}

test "wherever a short list starts, it's the end of the whole list with the other marks counted" {
  (first, has_ended) = (each(0..=7), each(false, true))
  whole = media(two_qualities(), eventful(), has_ended)
  gone = media(two_qualities(), eventful()[..first])
  marks = gone.count("#EXT-X-DISCONTINUITY\n")
  expect short(two_qualities(), eventful(), first, has_ended)
    .ends_with("SEQUENCE:{first}\n#EXT-X-DISCONTINUITY-SEQUENCE:{marks}\n{whole.trim_prefix(gone)}")
}
