// The output folder. Only public/ is meant to be served.
//
//   state                     the timeline, from which the lists and the log are written
//   order                     the operator's latest, which a worker only reads
//   running                   empty, and locked for as long as a worker runs
//   news                      what that worker has heard from the encoders
//   switches.log
//   public/index.m3u8
//   public/live.m3u8
//   public/QUALITY/index.m3u8 the whole list
//   public/QUALITY/live.m3u8  the short list
//   public/QUALITY/N.ts       our own copy of segment N, since an encoder may reuse its file names
import bytes { Bytes }
import cores
import io
import tasks
import ./cover { Cover }
import ./ladder { Ladder, Quality }
import ./orders { Choice, Order }
import ./playlists { Kind }
import ./switch_log
import ./timeline { Content, Encoder, Entry, Timeline }
import ./uptime
import ./window

const long_pause = 10s

data State {
  ladder: Ladder,
  entries: List<Entry>,
  has_ended: Bool,
  cover: Cover = Cover {},
  short_start: Size? = none,  // the short lists' first entry, unless it's from before they existed
}

State is Bytes { is_saved = true }

// `conditions` leaves out an encoder that hasn't been heard from.
pub data News { conditions: Map<Encoder, Text>, written_at: Moment, good_for: Duration }

pub News is Bytes

// A broadcast's folder, held open. Its path may come to lead to another broadcast, so every change
// goes through this.
pub type Home { path: Path, opened: io.Folder }

// A file that's saved in that folder.
type Place = state | news | log | master(Kind) | list(Quality, Kind) | segment(Quality, Size)

table Place.path(self) -> Text {
  :state                      => "state"
  :news                       => "news"
  :log                        => "switches.log"
  :master(kind)               => "public/{kind.file_name}"
  :list(quality, kind)        => "public/{quality.name}/{kind.file_name}"
  :segment(quality, sequence) => "public/{quality.name}/{sequence}.ts"
}

// A path only follows a link at its end if that name is written out.
table Place.path_in(self, folder: Path) -> Path {
  :state | _ => "{folder}/state"
  :log   | _ => "{folder}/switches.log"
  _      | _ => folder.inside(@path()) else panic("a quality's name is plain")
}

pub type Outlet {
  pub readonly home: Home,
  ladder: Ladder,
  pub readonly published: Timeline,
  pub readonly cover: Cover,
  has_ended: Bool,
  window_length: Duration,
  short_start: Size,
  _lock: io.Lock,
  _running: io.File? = none,
}

// A broadcast as another process finds it.
pub data Sighting { published: Timeline, has_ended: Bool, is_running: Bool, news: News? = none }

pub table Refusal | message: LogLine {
  busy            | "another worker is using this folder"
  replaced        | "this worker's folder was replaced, moved or deleted"
  damaged         | "the state file is damaged, or doesn't match the lists in public/"
  damaged_order   | "the order file is damaged, so give a new order"
  no_state        | "this folder has public/ but no state file, so it can't be carried on"
  no_broadcast    | "this folder has no broadcast"
  ended           | "this folder's broadcast has ended"
  other_ladder    | "this folder's broadcast has other qualities or another segment length"
}

fn Home.open(path: Path) -> Home { Home { path, opened: io.Folder.open_to_edit(path) } }

// The same folder, for tasks that run beside the one that publishes.
pub fn Home.reopen(self) -> Home {
  @check()
  again = Home.open(@path)
  if not @is_at(again.opened.stat()) { fail Refusal.replaced }
  again
}

fn Home.is_at(self, found: io.Stat?) -> Bool {
  found is some(other) and @opened.stat() is some(own) and own.is_same_file(other)
}

fn Home.lock(self) -> io.Lock {
  @opened.lock(0s) catch io.Error { reason: :busy, .. } { fail Refusal.busy }
}

// Fails unless the path still leads to this folder.
pub fn Home.check(self) {
  if not @is_at(io.stat(@path)) { fail Refusal.replaced }
}

// An open folder follows no links, so what's behind one has to be reached by its whole path. This
// passes on any other failure, unless that's because the folder has gone.
fn Home.check_for_link(self, failure: io.Error) {
  @check()
  if failure.reason is not :link { fail failure }
}

// The disk's own time limit of 30 s counts a pause, so a save that fails across one is made again.
fn Home.save(self, place: Place, contents: [u8]) {
  claim before Home.save_once(_, where_to, saved, durable) {
    where_to == place and saved == contents and durable
  }

  claim if succeeds { Home.save_once returned _ }

  paused = uptime.paused()
  @save_once(place, contents, durable: true) catch io.Error(e) {
    if uptime.paused() - paused < long_pause { fail e }
    @save_once(place, contents, durable: true)
  }
}

fn Home.save_once(self, place: Place, contents: [u8], durable: Bool) {
  // The right contents go under the right name, in this folder.
  claim before io.Folder.save(folder, text, saved, _, is_synced) {
    folder.handle == @opened.handle
      and text == place.path()
      and saved == contents
      and is_synced == durable
  }

  claim before io.save(_, saved, is_synced) {
    Home.check returned _ and saved == contents and is_synced == durable
  }

  claim if succeeds { io.Folder.save returned _ or io.save returned _ }

  @opened.save(place.path(), contents, durable: durable) catch io.Error(e) {
    @check_for_link(e)
    io.save(place.path_in(@path), contents, durable)
  }
}

fn Home.make_folder(self, quality: Quality) {
  claim before io.make_folders(_, _) { Home.check returned _ }

  @opened.make_folders("public/{quality.name}") catch io.Error(e) {
    @check_for_link(e)
    io.make_folders("{@path}/public/{quality.name}")
  }
}

// Begins a broadcast, or takes up the one that's in the folder.
pub fn Outlet.open(folder: Path, ladder: Ladder, window_length: Duration) -> Outlet {
  io.make_folders(folder)
  home = Home.open(folder)
  lock = home.lock()
  state = load(folder) else State { ladder, entries: [], has_ended: false }
  if state.has_ended { fail Refusal.ended }
  if state.ladder != ladder { fail Refusal.other_ladder }
  var outlet = restore(home, state, window_length, lock)
  outlet._running = announce(outlet.home) catch e {
    outlet.home.check()
    fail e
  }

  outlet
}

// The folder's own lock can only be tested by taking it, which would keep a worker from starting.
// This kind can be asked about. It's shared, so that taking it never depends on anyone else.
fn announce(home: Home) -> io.File {
  home.opened.remove("news", durable: false)  // It would pass for this worker's.
  file = home.opened.open_to_write("running", durable: false)
  if Disk.lock(file.handle, 0, 1, :shared) is :failed(reason) { fail file.error(reason) }
  file
}

fn is_running(folder: Path) -> Bool {
  file = io.open("{folder}/running") catch io.Error { reason: :missing, .. } { return false }
  match Disk.is_locked(file.handle, 0, 1) {
    :locked => true
    :unlocked => false
    :failed(reason) => fail file.error(reason)
  }
}

// The broadcast matters more than its news, so this neither blocks it nor fails.
pub fn write_news(home: Home, news: News) {
  cores.without_blocking(() => home.save_once(:news, bytes.encode(news), durable: false)) catch _ {}
}

fn read_news(folder: Path) -> News? {
  saved = io.read("{folder}/news") catch io.Error { reason: :missing, .. } { return none }
  bytes.try_decode<News>(saved)
}

// Takes no lock, so a worker may publish meanwhile. That saves the state before the lists, so the
// state that they're checked against is read after them.
pub fn inspect(folder: Path) -> Sighting {
  claim never uses files except [files.read]

  _ = io.open("{folder}/")
  var seen = Sighting {
    published: Timeline.new(),
    has_ended: false,
    is_running: is_running(folder),
  }

  earlier = load(folder) else return seen
  lists = read_lists(folder, earlier.ladder)
  state = load(folder) else fail Refusal.no_state
  (seen.published, seen.has_ended) = (verify(state, lists), state.has_ended)
  if seen.is_running { seen.news = read_news(folder) }
  seen
}

// Tells players that nothing more is coming. It's safe to do again.
pub fn end(folder: Path) {
  home = Home.open(folder)
  lock = home.lock()
  state = load(folder) else fail Refusal.no_broadcast

  // Short lists that are already there keep all that they have.
  window_length = if state.short_start is none { window.default_for(state.ladder) } else { forever }
  _ended = restore(home, State { ..state, has_ended: true }, window_length, lock)
}

// Writes everything out, since the last run may have been cut off before its state was synced or
// its lists were written.
fn restore(take home: Home, state: State, window_length: Duration, take lock: io.Lock) -> Outlet {
  claim before Outlet.save_state(_) { verify returned _ and Home.check returned _ }
  claim never uses files except [files.read, Home.save, Home.make_folder]
  claim before Outlet.write_lists(_) { Outlet.save_state returned _ }

  // The short lists carry on from where the last run left them.
  claim before Outlet.write_lists(listed) {
    window.is_start(listed.short_start, state.entries, window_length, state.short_start else 0)
      and listed.published.entries == state.entries
      and any Outlet.save_state(saved) returned _ { saved.short_start == listed.short_start }
  }

  claim if succeeds {
    result.window_length == window_length
      and any Outlet.write_lists(listed) returned _ { listed.short_start == result.short_start }
  }

  // The state and the lists were read by their paths, so they may be another folder's.
  lists = read_lists(home.path, state.ladder)
  home.check()
  published = verify(state, lists)
  outlet = Outlet {
    home,
    ladder: state.ladder,
    published,
    cover: state.cover,
    has_ended: state.has_ended,
    window_length,
    short_start: window.start(published.entries, window_length, state.short_start else 0),
    _lock: lock,
  }

  outlet.save_state()
  for quality in state.ladder.qualities { outlet.home.make_folder(quality) }
  outlet.write_lists()
  outlet.write_log()
  for kind in Kind.all {
    outlet.home.save(:master(kind), playlists.master(state.ladder, kind))
  }

  outlet
}

// Publishes the next entry, given its file in each quality. After a failure it's unknown how much
// was saved, so the outlet has to be opened again.
pub fn Outlet.publish(edit self, content: Content, reason: Str, files: [List<u8>], cover: Cover) {
  require @published.accepts(content), files.size == @ladder.qualities.size

  // Nothing is published once the path leads to another folder.
  claim before Outlet.write_files(_, _, _) { Home.check returned _ }

  // Only the next number's files are written, so a published file is never replaced.
  claim before Outlet.write_files(_, sequence, _) { sequence == (old self).published.entries.size }

  // Viewers hear of a segment only once its files and its entry would outlast a crash.
  claim before Outlet.save_state(_) { Outlet.write_files returned _ }
  claim before Outlet.write_lists(_) { Outlet.save_state returned _ }

  claim @published.entries.starts_with((old self).published.entries)
  claim if succeeds {
    @published.entries.size == (old self).published.entries.size + 1
  }

  claim never uses files except [
    Home.check,
    Outlet.write_files,
    Outlet.save_state,
    Outlet.write_lists,
    Outlet.write_log,
  ]

  // What's written is what was given, and the lists have it.
  claim before Outlet.save_state(saved) { saved.cover == cover }
  claim before Outlet.write_files(_, _, written) { written == files }
  claim if succeeds {
    @published.entries.last()?.content == content
      and any Outlet.write_lists(listed) returned _ {
        listed.published.entries == @published.entries
      }
  }

  // The short lists move on with the window, and their new start is saved before it's shown.
  claim @window_length == old @window_length
  claim before Outlet.write_lists(listed) {
    window.is_start(
      listed.short_start,
      listed.published.entries,
      old @window_length,
      old @short_start,
    ) and any Outlet.save_state(saved) returned _ { saved.short_start == listed.short_start }
  }

  claim if succeeds {
    any Outlet.write_lists(listed) returned _ { listed.short_start == @short_start }
  }

  @home.check()
  sequence = @published.entries.size
  @write_files(sequence, files)
  if not @published.add(content, reason, Clock.now()) { panic("the timeline accepts this") }
  @cover = cover
  @short_start = window.start(@published.entries, @window_length, @short_start)
  @save_state()
  @write_lists()
  if @published.entries[sequence].reason is not none { @write_log() }
}

// Replaces the order, even if that's damaged, and returns the broadcast as it was just before.
pub fn give_order(folder: Path, choice: Choice) -> Sighting {
  // A refusal leaves the order as it was, and there's no other change.
  claim before io.update(_, _, _, _) { last inspect returned found and not found.has_ended }
  claim never uses files except [files.read, io.update]

  seen = inspect(folder)
  if seen.has_ended { fail Refusal.ended }

  io.update("{folder}/order", saved => {
    previous = Order.decode(saved else []) else Order {}
    previous.replaced_by(choice, Clock.now()).encode()
  })

  seen
}

pub fn read_order(folder: Path) -> Order {
  saved = io.read("{folder}/order") catch io.Error { reason: :missing, .. } { return Order {} }
  Order.decode(saved) else fail Refusal.damaged_order
}

pub fn Home.read_order(self) -> Order {
  saved = @opened.read("order") catch e {
    if e.reason is :missing { return Order {} }

    @check_for_link(e)
    return read_order(@path)
  }

  Order.decode(saved) else fail Refusal.damaged_order
}

// For a task that runs beside the broadcast, which a disk that blocks mustn't hold up. Returns none
// if the order can't be read.
pub fn peek_at_order(home: Home) -> Order? {
  cores.without_blocking(() => home.read_order()) catch _ { return none }
}

fn load(folder: Path) -> State? {
  // This is asked first, since a worker that's starting makes it just after the state.
  has_lists = io.exists("{folder}/public")
  saved = io.read("{folder}/state") catch io.Error { reason: :missing, .. } {
    // Starting again from 0 would replace what viewers have been given.
    if has_lists { fail Refusal.no_state }
    return none
  }

  bytes.try_decode<State>(saved) else fail Refusal.damaged
}

// The lists that viewers have been given.
data Lists { whole: List<List<u8>>, short: List<List<u8>> }

fn read_lists(folder: Path, ladder: Ladder) -> Lists {
  Lists { whole: read_kind(folder, ladder, :whole), short: read_kind(folder, ladder, :short) }
}

fn read_kind(folder: Path, ladder: Ladder, kind: Kind) -> List<List<u8>> {
  ladder.qualities.filter_map(quality => {
    io.read(Place.list(quality, kind).path_in(folder)) catch io.Error { reason: :missing, .. } {
      return none
    }
  })
}

// A state that's damaged, or put back from an older copy, may differ from what viewers were given.
fn verify(state: State, lists: Lists) -> Timeline {
  published = Timeline.restore(state.entries) else fail Refusal.damaged
  text = playlists.media(state.ladder, published.entries, state.has_ended)
  if not lists.whole.all(given => text.bytes.starts_with(given)) { fail Refusal.damaged }

  // No window cuts the short lists further than the least one.
  short_start = state.short_start else 0
  furthest = window.start(published.entries, window.least_for(state.ladder), 0)
  if short_start > furthest { fail Refusal.damaged }

  for given in lists.short {
    first = playlists.first_number(given) else continue  // No player could follow it.
    if first > short_start { fail Refusal.damaged }
    short = playlists.short(state.ladder, published.entries, first, state.has_ended)
    if not short.bytes.starts_with(given) { fail Refusal.damaged }
  }

  published
}

fn Outlet.write_files(self, sequence: Size, files: [List<u8>]) {
  require files.size == @ladder.qualities.size

  // Each quality gets its own file under this number, and nothing else is saved.
  claim before Home.save(_, place, contents) {
    any index, quality in @ladder.qualities {
      place == :segment(quality, sequence) and contents == files[index]
    }
  }

  claim if succeeds {
    every index, quality in @ladder.qualities {
      any Home.save(_, place, contents) returned _ {
        place == :segment(quality, sequence) and contents == files[index]
      }
    }
  }

  tasks.each_index(files.size, index => {
    @home.save(:segment(@ladder.qualities[index], sequence), files[index])
  })
}

fn Outlet.save_state(self) {
  // The whole timeline is saved with the cover and the short lists' start, so that they outlast a
  // power cut.
  claim if succeeds {
    any Home.save(_, _, contents) returned _ {
      bytes.try_decode<State>(contents) is some(saved)
        and saved.entries == @published.entries
        and saved.cover == @cover
        and saved.short_start == @short_start
    }
  }

  @home.save(:state, bytes.encode(State {
    ladder: @ladder,
    entries: @published.entries,
    has_ended: @has_ended,
    cover: @cover,
    short_start: @short_start,
  }))
}

// The two kinds wait for the disk together, so that the short lists don't slow the broadcast.
fn Outlet.write_lists(self) {
  claim never uses files except [Outlet.write_whole_lists, Outlet.write_short_lists]
  claim before Outlet.write_whole_lists(listed) { listed.published.entries == @published.entries }
  claim before Outlet.write_short_lists(listed) {
    listed.published.entries == @published.entries and listed.short_start == @short_start
  }

  claim if succeeds {
    Outlet.write_whole_lists returned _ and Outlet.write_short_lists returned _
  }

  _ = tasks.all(() => @write_whole_lists(), () => @write_short_lists())
}

fn Outlet.write_whole_lists(self) {
  // Every quality's list has the whole timeline, so they all switch at the same segment.
  claim before Home.save(_, _, contents) { playlists.lists(contents, @published.entries) }
  claim if succeeds {
    every quality in @ladder.qualities {
      any Home.save(_, place, _) returned _ { place == :list(quality, :whole) }
    }
  }

  text = playlists.media(@ladder, @published.entries, @has_ended)
  _ = tasks.map(@ladder.qualities, quality => @home.save(:list(quality, :whole), text))
}

fn Outlet.write_short_lists(self) {
  // Every quality's short list has the same end of the timeline, and nothing else is saved.
  claim before Home.save(_, place, contents) {
    playlists.lists_from(contents, @published.entries, @short_start)
      and any quality in @ladder.qualities { place == :list(quality, :short) }
  }

  claim if succeeds {
    every quality in @ladder.qualities {
      any Home.save(_, place, _) returned _ { place == :list(quality, :short) }
    }
  }

  text = playlists.short(@ladder, @published.entries, @short_start, @has_ended)
  _ = tasks.map(@ladder.qualities, quality => @home.save(:list(quality, :short), text))
}

fn Outlet.write_log(self) { @home.save(:log, switch_log.whole(@published.entries)) }
