// Words what the operator is told about a broadcast.
import system
import ./folder/sighting { Sighting }
import ./orders { Choice }
import ./switch_log
import ./timeline { Encoder }

pub fn heading(choice: Choice, seen: Sighting) -> Text {
  "order: {choice}\nworker: {if seen.is_running { "running" } else { "stopped" }}"
}

pub fn describe(choice: Choice, seen: Sighting, now: Moment) -> Text {
  """
    {heading(choice, seen)}
    on air: {on_air(seen)}
    primary: {system.unquoted_line(condition(seen, :primary, now) else "unknown")}
    backup: {system.unquoted_line(condition(seen, :backup, now) else "unknown")}
    """
}

fn on_air(seen: Sighting) -> Text {
  if seen.has_ended { return "ended" }

  newest = seen.published.entries.last() else return "nothing"
  "{switch_log.source_name(newest.content)}, segment {seen.published.entries.size - 1}"
}

fn condition(seen: Sighting, encoder: Encoder, now: Moment) -> Text? {
  news = try seen.news
  if (now - news.written_at).abs() > news.good_for { return none }
  news.conditions.get(encoder)
}
