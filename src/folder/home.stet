// A broadcast's folder, held open. Its path may come to lead to another broadcast, so every change
// that a worker makes goes through this.
import io
import /src/ladder { Quality }
import /src/uptime
import ./layout { Item, Place }
import ./refusal { Refusal }

const long_pause = 10s

pub type Home { internal path: Path, internal opened: io.Folder }

internal fn Home.open(path: Path) -> Home { Home { path, opened: io.Folder.open_to_edit(path) } }

// The same folder, for tasks that run beside the one that publishes.
pub fn Home.reopen(self) -> Home {
  @check()
  again = Home.open(@path)
  if not @is_at(again.opened.stat()) { fail Refusal.replaced }
  again
}

fn Home.is_at(self, found: io.Stat?) -> Bool {
  found is some(other) and @opened.stat() is some(own) and own.is_same_file(other)
}

internal fn Home.lock(self) -> io.Lock {
  @opened.lock(0s) catch io.Error { reason: :busy, .. } { fail Refusal.busy }
}

// Fails unless the path still leads to this folder.
internal fn Home.check(self) {
  if not @is_at(io.stat(@path)) { fail Refusal.replaced }
}

// An open folder follows no links, so what's behind one has to be reached by its whole path. This
// passes on any other failure, unless that's because the folder has gone.
fn Home.check_for_link(self, failure: io.Error) {
  @check()
  if failure.reason is not :link { fail failure }
}

internal fn Home.read_if_there(self, item: Item) -> List<u8>? {
  @opened.read(item.name_in(@path)) catch e {
    if e.reason is :missing { return none }

    @check_for_link(e)
    return layout.read_if_there(item.path_in(@path))
  }
}

// The disk's own time limit of 30 s counts a pause, so a save that fails across one is made again.
internal fn Home.save(self, place: Place, contents: [u8]) {
  claim before Home.save_once(_, where_to, saved, durable) {
    where_to == place and saved == contents and durable
  }

  claim if succeeds { Home.save_once returned _ }

  paused = uptime.paused()
  @save_once(place, contents, durable: true) catch io.Error(e) {
    if uptime.paused() - paused < long_pause { fail e }
    @save_once(place, contents, durable: true)
  }
}

internal fn Home.save_once(self, place: Place, contents: [u8], durable: Bool) {
  // The right contents go under the right name, in this folder.
  claim before io.Folder.save(folder, text, saved, _, is_synced) {
    folder.handle == @opened.handle
      and text == place.name_in(@path)
      and saved == contents
      and is_synced == durable
  }

  claim before io.save(_, saved, is_synced) {
    Home.check returned _ and saved == contents and is_synced == durable
  }

  claim if succeeds { io.Folder.save returned _ or io.save returned _ }

  @opened.save(place.name_in(@path), contents, durable: durable) catch io.Error(e) {
    @check_for_link(e)
    io.save(place.path_in(@path), contents, durable)
  }
}

internal fn Home.make_folder(self, quality: Quality) {
  claim before io.make_folders(_, _) { Home.check returned _ }

  @opened.make_folders("{Item.public.name_in(@path)}/{quality.name}") catch io.Error(e) {
    @check_for_link(e)
    io.make_folders("{Item.public.path_in(@path)}/{quality.name}")
  }
}
