// Values that several modules' tests use. Times are milliseconds after kick-off.
import ./ladder { Ladder, Quality }
import ./timeline { Content, Encoder, Footage, Stretch, Timeline }

pub const kick_off = Moment.from_seconds(1_803_891_600)  // 2027-03-01T09:00:00Z

pub fn at(ms: Int) -> Moment { kick_off + 1ms * ms }

pub fn stretch(start: Int, end: Int) -> Stretch { Stretch { start: at(start), end: at(end) } }

pub fn footage(encoder: Encoder, number: Size, start: Int, end: Int) -> Content {
  :footage(Footage { encoder, stretch: stretch(start, end), numbers: [number], is_marked: false })
}

pub fn timeline_of(contents: [Content]) -> Timeline {
  var published = Timeline.new()
  for content in contents { expect published.add(content, "a reason", kick_off) }
  published
}

pub fn two_qualities() -> Ladder {
  Ladder {
    qualities: [
      Quality { name: "high", bandwidth: 3_000_000, resolution: (1280, 720) },
      Quality { name: "low", bandwidth: 800_000, resolution: none },
    ],
    target_seconds: 2,
  }
}
