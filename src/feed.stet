// Talks to one encoder over HTTP.
import cores
import tasks
import url
import web
import ./clock_lead { ClockGauge, Pauses }
import ./ladder { Ladder }
import ./listing { Listing, Segment }
import ./offers { Offer }
import ./report { Report }
import ./timeline { Encoder, is_same_moment }
import ./transport_stream
import ./uptime

// In an encoder's address, this stands for each quality's name.
pub const placeholder = "QUALITY"

// These keep a broken encoder from using up our memory. A list takes many times its size to read,
// and a week's is about 20 MB.
const max_list_size = 32 << 20
const max_file_size = 256 << 20

pub type Feed {
  pub readonly encoder: Encoder,
  client: web.Client,
  ladder: Ladder,
  lists: List<ListAddress>,  // one for each quality
  time_limit: Duration,
}

data ListAddress { quality: Text, address: Text }

// This goes in the log, so it holds no address, which may have a token in it.
pub data Problem { text: Text, cause: Cause }

pub type Cause = too_slow | unlisted | other

// Returns none unless the address is an HTTP one that names a different list for each quality.
pub fn Feed.new(encoder: Encoder, template: Url, ladder: Ladder, time_limit: Duration) -> Feed? {
  if ladder.qualities.size > 1 and not template.contains(placeholder) { return none }

  site = web.origin_site(template) catch _ { return none }
  lists = ladder.qualities.map(quality => {
    ListAddress { quality: quality.name, address: template.replace(placeholder, quality.name) }
  })

  if lists.any(list => site.path_to(list.address) is none) { return none }

  // The client's own timeout would count a pause.
  Feed { encoder, client: web.Client { site, timeout: forever }, ladder, lists, time_limit }
}

pub fn Feed.uses_tls(self) -> Bool {
  @lists.any(list => list.address.lower_ascii().starts_with("https:"))
}

// Reads the lists of all qualities at once, and shows them to the gauge of this encoder's clock.
pub fn Feed.poll(self, edit clock: ClockGauge) -> Report {
  paused = uptime.paused()
  listings = tasks.map(@lists, list => @read_list(list)) catch problem {
    clock.note_lost_list()
    return :no_list(problem.text)
  }

  now = Clock.now()
  misstamped = clock.note(listings, now, Pauses { before: paused, after: uptime.paused() })
  on_other_core(@time_limit, () => line_up(@encoder, @ladder, listings, misstamped, now))
    else :no_list("its qualities took too long to line up")
}

fn line_up(
  encoder: Encoder,
  ladder: Ladder,
  listings: [Listing],
  misstamped: [Segment],
  now: Moment,
) -> Report {
  usable = listings.map(each => {
    var segments = listing.trusted(each.segments, ladder, now + clock_lead.max_lead)
    segments.retain(segment => not misstamped.has(segment))
    Listing { segments, has_ended: each.has_ended }
  })

  // What an encoder has gone back on was still listed, unless its time hasn't come.
  ends = ends_in(usable) + ends_in(listings).filter(end => end <= now)
  has_ended = listings.any(each => each.has_ended)
  :listed(Frozen.of(offers.common(encoder, usable)), has_ended, ends.max())
}

fn ends_in(listings: [Listing]) -> List<Moment> {
  listings.flat_map(each => each.segments.map(segment => segment.stretch.end))
}

// Returns the offer's file in every quality, or fails if any one of them can't be had in time.
pub fn Feed.fetch(self, offer: Offer, time_left: Duration) -> List<List<u8>> {
  // Each quality's file is the one that was fetched for its own segment of the offer.
  claim if succeeds {
    result.size == @lists.size and every index, file in result {
      any Feed.fetch_file(_, list, segment) returned fetched {
        list == @lists[index] and offer.segments.get(index) == segment and fetched == file
      }
    }
  }

  uptime.limit(min(@time_limit, time_left), () => {
    tasks.map_index(@lists.size, index => @fetch_file(@lists[index], offer.segments[index]))
  })
}

fn Feed.fetch_file(self, list: ListAddress, segment: Segment) -> List<u8> {
  // The file is what was sent for the segment's own address.
  claim if succeeds {
    any Feed.get(_, _, asked_for, _) returned body {
      url.resolve(list.address, segment.uri) == asked_for and body == result
    }
  }

  // A file is only used if a list that's read after it still gives it the same stretch.
  claim before Feed.read_list(_, _) { Feed.get returned _ }
  claim if succeeds {
    last Feed.read_list(_, list) returned reread and any found in reread.segments {
      found.uri == segment.uri and offers.is_same_stretch(found.stretch, segment.stretch)
    }
  }

  address = url.resolve(list.address, segment.uri) else fail list.problem("its address is invalid")
  file = @get(list, address, max_file_size)
  if not transport_stream.is_whole(file) { fail list.problem("it isn't a whole MPEG-TS file") }

  // If the encoder has restarted since it was polled, the same name may now hold other footage.
  listed = @read_list(list)
  latest = listed.segments.last_where(each => each.uri == segment.uri)
  if not (latest is some(found)
      and is_same_moment(found.stretch.start, segment.stretch.start)
      and is_same_moment(found.stretch.end, segment.stretch.end)) {
    fail list.problem("its name is no longer listed for that moment", :unlisted)
  }

  file
}

fn Feed.read_list(self, list: ListAddress) -> Listing {
  // No more than 32 MiB of a list is read.
  claim before web.Client.send(_, _, request) { request.max_body == 33_554_432 }

  body = @get(list, list.address, max_list_size)
  parsed = on_other_core(@time_limit, () => listing.parse(body)) catch unusable {
    fail list.problem("it {unusable.message}")
  }

  parsed else fail list.problem("it took too long", :too_slow)
}

fn Feed.get(self, list: ListAddress, address: Str, max_body: Size) -> List<u8> {
  path = @client.site.path_to(address) else fail list.problem("it's on another host")
  request = web.Request { headers: [("cache-control", "no-cache")], max_body }
  match uptime.limit(@time_limit, () => @send(path, request)) {
    :response(response) if response.status == 200 => take response.body
    :response(response) => fail list.problem("HTTP status {response.status}")
    :too_large(200, _) => fail list.problem("it's too large")
    :too_large(status, _) => fail list.problem("HTTP status {status}")
    other if is_out_of_time(other) => fail list.problem("it took too long", :too_slow)
    other => fail list.problem(other.describe())
  }
}

// The client's own words for these name settings that this program doesn't have.
fn is_out_of_time(reply: web.SendResult) -> Bool {
  match reply {
    :timed_out | :canceled(_) => true
    :not_sent(cause) | :lost(:redirect_not_sent(cause)) =>
      cause is :timed_out | :no_turn(:timed_out)
    :truncated(_, cause) => cause is :timed_out | :stalled | :out_of_time
    :response(_) | :too_large(_, _) | :invalid(_) | :lost(_) => false
  }
}

// An encoder may give up on a request while this process is paused, so that one is made again.
fn Feed.send(self, path: Url, request: web.Request) -> web.SendResult {
  loop {
    paused = uptime.paused()
    reply = @client.send(path, request)
    is_good = reply is :response(response) and response.status == 200
    if is_good or uptime.paused() == paused or tasks.is_canceled() { return reply }
  }
}

fn ListAddress.problem(self, what: Str, cause: Cause = :other) -> Problem {
  Problem { text: "{@quality}: {what}", cause }
}

// Tasks share one core, so work whose size is up to an encoder is kept off it. Returns none if the
// time runs out.
pub fn on_other_core<R: Copy + Owned, E: Copy>(
  time_limit: Duration,
  work: pure fn() -> R fails E,
) -> R? fails E {
  uptime.limit(time_limit, () => cores.compute(work))
}
