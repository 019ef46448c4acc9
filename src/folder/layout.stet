// The name of each file in a broadcast's folder. Only public/ is meant to be served.
import io
import /src/ladder { Quality }
import /src/playlists { Kind }

// What's at the top of the folder.
internal type Item =
  | state    // the timeline, from which the lists and the log are written
  | order    // the operator's latest, which a worker only reads
  | running  // empty, and locked for as long as a worker runs
  | news     // what that worker has heard from the encoders
  | log
  | public

// A path only follows a link at its end if that name is written out, so this is where the names
// are.
internal table Item.path_in(self, folder: Path) -> Path {
  :state   | _ => "{folder}/state"
  :order   | _ => "{folder}/order"
  :running | _ => "{folder}/running"
  :news    | _ => "{folder}/news"
  :log     | _ => "{folder}/switches.log"
  :public  | _ => "{folder}/public"
}

// Just the name, which is what a folder that's held open takes.
internal fn Item.name_in(self, folder: Path) -> Text {
  "{@path_in(folder).name() else panic("each path ends with a name")}"
}

// A file that a worker saves.
internal type Place =
  | top(Item)
  | master(Kind)
  | list(Quality, Kind)
  | segment(Quality, Size)  // our own copy, since an encoder may reuse its file names

// Its path from the top of the folder.
internal fn Place.name_in(self, folder: Path) -> Text {
  public = Item.public.name_in(folder)
  match self {
    :top(item) => item.name_in(folder)
    :master(kind) => "{public}/{kind.file_name}"
    :list(quality, kind) => "{public}/{quality.name}/{kind.file_name}"
    :segment(quality, sequence) => "{public}/{quality.name}/{sequence}.ts"
  }
}

// Only the state and the log are saved through a link that has their own name.
internal fn Place.path_in(self, folder: Path) -> Path {
  if self is :top(item) and item is :state | :log { return item.path_in(folder) }
  folder.inside(@name_in(folder)) else panic("a quality's name is plain")
}

internal fn read_if_there(path: Path) -> List<u8>? {
  io.read(path) catch io.Error { reason: :missing, .. } { return none }
}
