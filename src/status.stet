// Words what the operator is told about a broadcast.
import ./outlet { Sighting }
import ./switch_log

pub fn describe(seen: Sighting) -> Text {
  "worker: {if seen.is_running { "running" } else { "stopped" }}\non air: {on_air(seen)}"
}

fn on_air(seen: Sighting) -> Text {
  if seen.has_ended { return "ended" }

  newest = seen.published.entries.last() else return "nothing"
  "{switch_log.source_name(newest.content)}, segment {seen.published.entries.size - 1}"
}
