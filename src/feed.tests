import ./samples { at, stretch, two_qualities }
import ./uptime { Uptime, Watch }

with Uptime = Watch.new()

fn one_quality() -> Feed {
  ladder = Ladder { ..two_qualities(), qualities: two_qualities().qualities[..1] }
  Feed.new(:primary, "https://a.example/live/QUALITY.m3u8?token=t", ladder, 2s)
    else panic("it's valid")
}

fn Feed.first_poll(self) -> Report {
  var clock = ClockGauge.new()
  @poll(edit clock)
}

fn entry(second: Int, uri: Str) -> Text {
  "#EXT-X-PROGRAM-DATE-TIME:2027-03-01T09:00:{second.zero_pad(2)}Z\n#EXTINF:2,\n{uri}\n"
}

fn offer_of(uri: Str) -> Offer {
  segment = Segment { number: 0, stretch: stretch(0, 2000), uri, is_marked: false }
  offers.common(:primary, [Listing { segments: [segment], has_ended: false }])[0]
}

const video = "G".repeat(188)

// Fetches the segment that starts at kick-off, and says what went wrong.
fn fetch_problem(uri: Str, replies: [web.SendResult]) -> Text? {
  with Http = web.FakeHttp { replies } {
    _ = one_quality().fetch(offer_of(uri), 2s) catch problem { return problem.text }
  }

  none
}

test "a poll and a fetch go to the list, and to the file beside it" {
  list = web.reply(200, "#EXTM3U\n{entry(0, "high/0.ts")}")
  var http = web.FakeHttp { replies: [list, web.reply(200, video), list] }
  with Http = edit http {
    :listed(offered, false, _) = one_quality().first_poll() else panic("the list is fine")
    expect one_quality().fetch(offered[0], 2s) == [concat([video])]
  }

  expect http.sent.map(request => request.url)[..2]
    == ["https://a.example/live/high.m3u8?token=t", "https://a.example/live/high/0.ts"]
}

test "a poll says what's wrong with a list" {
  with Http = web.FakeHttp { replies: [web.reply(503), web.reply(200, "<html>"), :timed_out] } {
    expect one_quality().first_poll() == :no_list("high: HTTP status 503")
    expect one_quality().first_poll() == :no_list("high: it isn't an HLS playlist")
    expect one_quality().first_poll() == :no_list("high: it took too long")
  }
}

test "a list that's over the limit is lost, and an error page that is keeps its status" {
  with Http = web.FakeHttp { replies: [:too_large(200, :body), :too_large(503, :body)] } {
    expect one_quality().first_poll() == :no_list("high: it's too large")
    expect one_quality().first_poll() == :no_list("high: HTTP status 503")
  }
}

test "a poll says that the list has ended if any quality's has" {
  ended = [each(false, true), each(false, true)]
  replies = ended.map(is_over => {
    web.reply(200, "#EXTM3U\n{entry(0, "0.ts")}{if is_over { "#EXT-X-ENDLIST" } else { "" }}")
  })

  source = Feed.new(:primary, "https://a.example/QUALITY.m3u8", two_qualities(), 2s)
    else panic("it's valid")
  with Http = web.FakeHttp { replies } {
    expect source.first_poll() is :listed(_, has_ended, _) and has_ended == (ended[0] or ended[1])
  }
}

test "footage that a list has gone back on isn't offered, but was listed if its time has come" {
  _ = tasks.sleep(at(20_000) - Clock.now())
  entries = [0, 2, 4, 40, 2].map(second => entry(second, "{second}.ts")).join("")
  with Http = web.FakeHttp { replies: [web.reply(200, "#EXTM3U\n{entries}")] } {
    report = one_quality().first_poll()
    expect report.span() == stretch(0, 4000) and report.reach(Clock.now()) == stretch(0, 6000)
  }
}

test "a file that's missing, broken or elsewhere is refused" {
  expect fetch_problem("0.ts", [web.reply(404)]) == "high: HTTP status 404"
  expect fetch_problem("0.ts", [web.reply(200, "Gone")]) == "high: it isn't a whole MPEG-TS file"
  expect fetch_problem("https://b.example/0.ts", []) == "high: it's on another host"
}

test "a file that stops partway is said to take too long" {
  cause = each(web.Truncation.timed_out, web.Truncation.stalled, web.Truncation.out_of_time)
  expect fetch_problem("0.ts", [:truncated(200, cause)]) == "high: it took too long"
}

test "a connection that isn't made in time is said to take too long" {
  expect fetch_problem("0.ts", [:not_sent(:timed_out)]) == "high: it took too long"
}

type Mishap = not_sent(web.NotSent) | lost(web.Lost) | truncated(web.Truncation)

test "whatever the client puts down to time is said to take too long, and nothing else is" (
  mishap: Mishap,
) {
  reply: web.SendResult = match mishap {
    :not_sent(cause) => :not_sent(cause)
    :lost(cause) => :lost(cause)
    :truncated(cause) => :truncated(200, cause)
  }

  words = reply.describe()
  is_late = ["time", "stall"].any(word => words.contains(word))
  expect fetch_problem("0.ts", [reply])
    == "high: {if is_late { "it took too long" } else { words }}"
}

test "a file whose name has been given to other footage is refused" {
  entries = each(
    entry(30, "0.ts"),
    entry(0, "0.ts") + entry(30, "0.ts"),
    entry(0, "1.ts"),
    entry(0, "0.ts").replace("EXTINF:2", "EXTINF:1"),
  )
  expect fetch_problem("0.ts", [web.reply(200, video), web.reply(200, "#EXTM3U\n{entries}")])
    == "high: its name is no longer listed for that moment"
}

expect Feed.new(:primary, "https://a.example/live.m3u8", two_qualities(), 2s) is none
expect Feed.new(:primary, "https://QUALITY.example/live.m3u8", two_qualities(), 2s) is none
