// How a worker tells other processes that it's running, and how the encoders are doing.
import bytes { Bytes }
import cores
import io
import /src/timeline { Encoder }
import ./home { Home }
import ./layout { Item }

// `conditions` leaves out an encoder that hasn't been heard from.
pub data News { conditions: Map<Encoder, Text>, written_at: Moment, good_for: Duration }

pub News is Bytes

// The folder's own lock can only be tested by taking it, which would keep a worker from starting.
// This kind can be asked about. It's shared, so that taking it never depends on anyone else.
internal fn announce(home: Home) -> io.File {
  // An earlier worker's news would pass for this one's.
  home.opened.remove(Item.news.name_in(home.path), durable: false)
  file = home.opened.open_to_write(Item.running.name_in(home.path), durable: false)
  if Disk.lock(file.handle, 0, 1, :shared) is :failed(reason) { fail file.error(reason) }
  file
}

internal fn is_running(folder: Path) -> Bool {
  file = io.open(Item.running.path_in(folder)) catch io.Error { reason: :missing, .. } {
    return false
  }

  match Disk.is_locked(file.handle, 0, 1) {
    :locked => true
    :unlocked => false
    :failed(reason) => fail file.error(reason)
  }
}

// The broadcast matters more than its news, so this neither blocks it nor fails.
pub fn write(home: Home, news: News) {
  cores.without_blocking(
    () => home.save_once(:top(:news), bytes.encode(news), durable: false)
  ) catch _ {}
}

internal fn read(folder: Path) -> News? {
  bytes.try_decode<News>(try layout.read_if_there(Item.news.path_in(folder)))
}
