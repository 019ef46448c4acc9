// A broadcast as another process finds it, for `status` and `order`.
import io
import /src/timeline { Timeline }
import ./news { News }
import ./refusal { Refusal }
import ./state { load, read_lists, verify }

pub data Sighting { published: Timeline, has_ended: Bool, is_running: Bool, news: News? = none }

// Takes no lock, so a worker may publish meanwhile. That saves the state before the lists, so the
// state that they're checked against is read after them.
pub fn inspect(folder: Path) -> Sighting {
  claim never uses files except [files.read]

  _ = io.open("{folder}/")
  var seen = Sighting {
    published: Timeline.new(),
    has_ended: false,
    is_running: news.is_running(folder),
  }

  earlier = load(folder) else return seen
  lists = read_lists(folder, earlier.ladder)
  state = load(folder) else fail Refusal.no_state
  (seen.published, seen.has_ended) = (verify(state, lists), state.has_ended)
  if seen.is_running { seen.news = news.read(folder) }
  seen
}
