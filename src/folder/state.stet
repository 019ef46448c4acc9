// The saved state of a broadcast, and its check against the lists that viewers have been given.
import bytes { Bytes }
import io
import /src/cover { Cover }
import /src/ladder { Ladder }
import /src/playlists { Kind }
import /src/timeline { Entry, Timeline }
import /src/window
import ./layout { Item, Place, read_if_there }
import ./refusal { Refusal }

internal data State {
  ladder: Ladder,
  entries: List<Entry>,
  has_ended: Bool,
  cover: Cover = Cover {},
  short_start: Size? = none,  // the short lists' first entry, unless it's from before they existed
}

pub State is Bytes { is_saved = true }

internal fn load(folder: Path) -> State? {
  // This is asked first, since a worker that's starting makes it just after the state.
  has_lists = io.exists(Item.public.path_in(folder))
  saved = read_if_there(Item.state.path_in(folder)) else {
    // Starting again from 0 would replace what viewers have been given.
    if has_lists { fail Refusal.no_state }
    return none
  }

  bytes.try_decode<State>(saved) else fail Refusal.damaged
}

// The lists that viewers have been given.
internal data Lists { whole: List<List<u8>>, short: List<List<u8>> }

internal fn read_lists(folder: Path, ladder: Ladder) -> Lists {
  Lists { whole: read_kind(folder, ladder, :whole), short: read_kind(folder, ladder, :short) }
}

fn read_kind(folder: Path, ladder: Ladder, kind: Kind) -> List<List<u8>> {
  ladder.qualities.filter_map(quality => read_if_there(Place.list(quality, kind).path_in(folder)))
}

// A state that's damaged, or put back from an older copy, may differ from what viewers were given.
internal fn verify(state: State, lists: Lists) -> Timeline {
  published = Timeline.restore(state.entries) else fail Refusal.damaged
  text = playlists.media(state.ladder, published.entries, state.has_ended)
  if not lists.whole.all(given => text.bytes.starts_with(given)) { fail Refusal.damaged }

  // No window cuts the short lists further than the least one.
  short_start = state.short_start else 0
  furthest = window.start(published.entries, window.least_for(state.ladder), 0)
  if short_start > furthest { fail Refusal.damaged }

  for given in lists.short {
    first = playlists.first_number(given) else continue  // No player could follow it.
    if first > short_start { fail Refusal.damaged }
    short = playlists.short(state.ladder, published.entries, first, state.has_ended)
    if not short.bytes.starts_with(given) { fail Refusal.damaged }
  }

  published
}
