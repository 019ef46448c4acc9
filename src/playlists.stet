// Writes the HLS playlists that viewers get.
import time
import ./ladder { Ladder }
import ./timeline { Entry }

// The list of qualities, which is the address that a player is given.
pub fn master(ladder: Ladder) -> Text {
  var text = "#EXTM3U\n"
  for quality in ladder.qualities {
    text.add("#EXT-X-STREAM-INF:BANDWIDTH={quality.bandwidth}")
    if quality.resolution is some((width, height)) { text.add(",RESOLUTION={width}x{height}") }
    text.add("\n{quality.name}/index.m3u8\n")
  }

  text
}

// The list of segments. Each quality has a folder of its own, so they all get this same text.
pub fn media(ladder: Ladder, entries: [Entry], has_ended: Bool = false) -> Text {
  var text = """
    #EXTM3U
    #EXT-X-VERSION:3
    #EXT-X-PLAYLIST-TYPE:EVENT
    #EXT-X-TARGETDURATION:{ladder.target_seconds}
    #EXT-X-MEDIA-SEQUENCE:0

    """
  for sequence, entry in entries {
    if sequence > 0 and not entry.content.continues(entries[sequence - 1].content) {
      text.add("#EXT-X-DISCONTINUITY\n")
    }

    if entry.content is :footage(footage) {
      text.add("#EXT-X-PROGRAM-DATE-TIME:{time.format(footage.stretch.start)}\n")
    }

    text.add("#EXTINF:{entry.content.length().float_seconds().to_fixed(6)},\n{sequence}.ts\n")
  }

  if has_ended { text.add("#EXT-X-ENDLIST\n") }
  text
}
