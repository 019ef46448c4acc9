// Publishes a broadcast to its folder, in an order that a crash can't turn against viewers.
import bytes
import io
import tasks
import /src/cover { Cover }
import /src/ladder { Ladder }
import /src/playlists { Kind }
import /src/switch_log
import /src/timeline { Content, Timeline }
import /src/window
import ./home { Home }
import ./news
import ./refusal { Refusal }
import ./state { State, load, read_lists, verify }

pub type Outlet {
  pub readonly home: Home,
  ladder: Ladder,
  pub readonly published: Timeline,
  pub readonly cover: Cover,
  has_ended: Bool,
  window_length: Duration,
  short_start: Size,
  _lock: io.Lock,
  _running: io.File? = none,
}

// Begins a broadcast, or takes up the one that's in the folder.
pub fn Outlet.open(folder: Path, ladder: Ladder, window_length: Duration) -> Outlet {
  io.make_folders(folder)
  home = Home.open(folder)
  lock = home.lock()
  state = load(folder) else State { ladder, entries: [], has_ended: false }
  if state.has_ended { fail Refusal.ended }
  if state.ladder != ladder { fail Refusal.other_ladder }
  var outlet = restore(home, state, window_length, lock)
  outlet._running = news.announce(outlet.home) catch e {
    outlet.home.check()
    fail e
  }

  outlet
}

// Tells players that nothing more is coming. It's safe to do again.
pub fn end(folder: Path) {
  home = Home.open(folder)
  lock = home.lock()
  state = load(folder) else fail Refusal.no_broadcast

  // Short lists that are already there keep all that they have.
  window_length = if state.short_start is none { window.default_for(state.ladder) } else { forever }
  _ended = restore(home, State { ..state, has_ended: true }, window_length, lock)
}

// Writes everything out, since the last run may have been cut off before its state was synced or
// its lists were written.
fn restore(take home: Home, state: State, window_length: Duration, take lock: io.Lock) -> Outlet {
  claim before Outlet.save_state(_) { verify returned _ and Home.check returned _ }
  claim never uses files except [files.read, Home.save, Home.make_folder]
  claim before Outlet.write_lists(_) { Outlet.save_state returned _ }

  // The short lists carry on from where the last run left them.
  claim before Outlet.write_lists(listed) {
    window.is_start(listed.short_start, state.entries, window_length, state.short_start else 0)
      and listed.published.entries == state.entries
      and any Outlet.save_state(saved) returned _ { saved.short_start == listed.short_start }
  }

  claim if succeeds {
    result.window_length == window_length
      and any Outlet.write_lists(listed) returned _ { listed.short_start == result.short_start }
  }

  // The state and the lists were read by their paths, so they may be another folder's.
  lists = read_lists(home.path, state.ladder)
  home.check()
  published = verify(state, lists)
  outlet = Outlet {
    home,
    ladder: state.ladder,
    published,
    cover: state.cover,
    has_ended: state.has_ended,
    window_length,
    short_start: window.start(published.entries, window_length, state.short_start else 0),
    _lock: lock,
  }

  outlet.save_state()
  for quality in state.ladder.qualities { outlet.home.make_folder(quality) }
  outlet.write_lists()
  outlet.write_log()
  for kind in Kind.all {
    outlet.home.save(:master(kind), playlists.master(state.ladder, kind))
  }

  outlet
}

// Publishes the next entry, given its file in each quality. After a failure it's unknown how much
// was saved, so the outlet has to be opened again.
pub fn Outlet.publish(edit self, content: Content, reason: Str, files: [List<u8>], cover: Cover) {
  require @published.accepts(content), files.size == @ladder.qualities.size

  // Nothing is published once the path leads to another folder.
  claim before Outlet.write_files(_, _, _) { Home.check returned _ }

  // Only the next number's files are written, so a published file is never replaced.
  claim before Outlet.write_files(_, sequence, _) { sequence == (old self).published.entries.size }

  // Viewers hear of a segment only once its files and its entry would outlast a crash.
  claim before Outlet.save_state(_) { Outlet.write_files returned _ }
  claim before Outlet.write_lists(_) { Outlet.save_state returned _ }

  claim @published.entries.starts_with((old self).published.entries)
  claim if succeeds {
    @published.entries.size == (old self).published.entries.size + 1
  }

  claim never uses files except [
    Home.check,
    Outlet.write_files,
    Outlet.save_state,
    Outlet.write_lists,
    Outlet.write_log,
  ]

  // What's written is what was given, and the lists have it.
  claim before Outlet.save_state(saved) { saved.cover == cover }
  claim before Outlet.write_files(_, _, written) { written == files }
  claim if succeeds {
    @published.entries.last()?.content == content
      and any Outlet.write_lists(listed) returned _ {
        listed.published.entries == @published.entries
      }
  }

  // The short lists move on with the window, and their new start is saved before it's shown.
  claim @window_length == old @window_length
  claim before Outlet.write_lists(listed) {
    window.is_start(
      listed.short_start,
      listed.published.entries,
      old @window_length,
      old @short_start,
    ) and any Outlet.save_state(saved) returned _ { saved.short_start == listed.short_start }
  }

  claim if succeeds {
    any Outlet.write_lists(listed) returned _ { listed.short_start == @short_start }
  }

  @home.check()
  sequence = @published.entries.size
  @write_files(sequence, files)
  if not @published.add(content, reason, Clock.now()) { panic("the timeline accepts this") }
  @cover = cover
  @short_start = window.start(@published.entries, @window_length, @short_start)
  @save_state()
  @write_lists()
  if @published.entries[sequence].reason is not none { @write_log() }
}

fn Outlet.write_files(self, sequence: Size, files: [List<u8>]) {
  require files.size == @ladder.qualities.size

  // Each quality gets its own file under this number, and nothing else is saved.
  claim before Home.save(_, place, contents) {
    any index, quality in @ladder.qualities {
      place == :segment(quality, sequence) and contents == files[index]
    }
  }

  claim if succeeds {
    every index, quality in @ladder.qualities {
      any Home.save(_, place, contents) returned _ {
        place == :segment(quality, sequence) and contents == files[index]
      }
    }
  }

  tasks.each_index(files.size, index => {
    @home.save(:segment(@ladder.qualities[index], sequence), files[index])
  })
}

fn Outlet.save_state(self) {
  // The whole timeline is saved with the cover and the short lists' start, so that they outlast a
  // power cut.
  claim if succeeds {
    any Home.save(_, _, contents) returned _ {
      bytes.try_decode<State>(contents) is some(saved)
        and saved.entries == @published.entries
        and saved.cover == @cover
        and saved.short_start == @short_start
    }
  }

  @home.save(
    :top(:state),
    bytes.encode(State {
      ladder: @ladder,
      entries: @published.entries,
      has_ended: @has_ended,
      cover: @cover,
      short_start: @short_start,
    }),
  )
}

// The two kinds wait for the disk together, so that the short lists don't slow the broadcast.
fn Outlet.write_lists(self) {
  claim never uses files except [Outlet.write_whole_lists, Outlet.write_short_lists]
  claim before Outlet.write_whole_lists(listed) { listed.published.entries == @published.entries }
  claim before Outlet.write_short_lists(listed) {
    listed.published.entries == @published.entries and listed.short_start == @short_start
  }

  claim if succeeds {
    Outlet.write_whole_lists returned _ and Outlet.write_short_lists returned _
  }

  _ = tasks.all(() => @write_whole_lists(), () => @write_short_lists())
}

fn Outlet.write_whole_lists(self) {
  // Every quality's list has the whole timeline, so they all switch at the same segment.
  claim before Home.save(_, _, contents) { playlists.lists(contents, @published.entries) }
  claim if succeeds {
    every quality in @ladder.qualities {
      any Home.save(_, place, _) returned _ { place == :list(quality, :whole) }
    }
  }

  text = playlists.media(@ladder, @published.entries, @has_ended)
  _ = tasks.map(@ladder.qualities, quality => @home.save(:list(quality, :whole), text))
}

fn Outlet.write_short_lists(self) {
  // Every quality's short list has the same end of the timeline, and nothing else is saved.
  claim before Home.save(_, place, contents) {
    playlists.lists_from(contents, @published.entries, @short_start)
      and any quality in @ladder.qualities { place == :list(quality, :short) }
  }

  claim if succeeds {
    every quality in @ladder.qualities {
      any Home.save(_, place, _) returned _ { place == :list(quality, :short) }
    }
  }

  text = playlists.short(@ladder, @published.entries, @short_start, @has_ended)
  _ = tasks.map(@ladder.qualities, quality => @home.save(:list(quality, :short), text))
}

fn Outlet.write_log(self) { @home.save(:top(:log), switch_log.whole(@published.entries)) }
