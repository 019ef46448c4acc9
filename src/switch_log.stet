// Words the log of switches. It's made from the timeline, so a crash can't lose a line of it.
import ./timeline { Content, Entry }

// Returns the line for an entry, or none if that's just more of what came before it.
pub fn line(entries: [Entry], sequence: Size) -> Text? {
  require sequence < entries.size
  claim (result is none) == (entries[sequence].reason is none)

  entry = entries[sequence]
  reason = try entry.reason
  from = if sequence == 0 { "start" } else { source_name(entries[sequence - 1].content) }
  "{entry.published_at} segment {sequence}: {from} -> {source_name(entry.content)}: {reason}"
}

pub fn whole(entries: [Entry]) -> Text {
  var text = ""
  for sequence in 0..entries.size {
    if line(entries, sequence) is some(found) { text.add("{found}\n") }
  }

  text
}

pub table source_name(content: Content) -> Str {
  :footage(footage) => footage.encoder.name
  :card(_)          => "card"
}
