// Why a folder can't be used. Each of these ends a command with exit code 1.

pub table Refusal | message: LogLine {
  busy            | "another worker is using this folder"
  replaced        | "this worker's folder was replaced, moved or deleted"
  damaged         | "the state file is damaged, or doesn't match the lists in public/"
  damaged_order   | "the order file is damaged, so give a new order"
  no_state        | "this folder has public/ but no state file, so it can't be carried on"
  no_broadcast    | "this folder has no broadcast"
  ended           | "this folder's broadcast has ended"
  other_ladder    | "this folder's broadcast has other qualities or another segment length"
}
