expect Quality.parse("low:800000") == Quality { name: "low", bandwidth: 800_000, resolution: none }

expect Quality.parse("720p:3000000:1280x720")
  == Quality { name: "720p", bandwidth: 3_000_000, resolution: (1280, 720) }

test "a quality that's incomplete, or whose name could leave its folder, is refused" {
  bad = each(
    "",
    "low",
    "low:",
    ":1",
    "low:0",
    "low:-1",
    "low:1:",
    "low:1:2",
    "low:1:0x2",
    "..:1",
    "a/b:1",
  )
  expect Quality.parse(bad) is none
}

test "a segment may be as long as rounds to the target" {
  ladder = Ladder { qualities: [], target_seconds: 2 }
  expect ladder.allows(2499ms) and not ladder.allows(2500ms)
}
