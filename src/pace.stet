// Measures how far the published list has fallen behind real time.
import ./timeline { Entry }

pub type Pace {
  pub readonly grew_at: MonotonicTime,  // when the list last grew or this run began, plus any pause
  level_at: MonotonicTime,              // when the end of the list was, or would have been, live
  max_lag: Duration,
}
  claim @level_at <= @grew_at

pub fn Pace.new(now: MonotonicTime, max_lag: Duration) -> Pace {
  Pace { grew_at: now, level_at: now, max_lag }
}

pub fn Pace.lag(self, now: MonotonicTime) -> Duration {
  // No run of early segments buys time for the list to stand still.
  claim result >= now - @grew_at

  now - @level_at
}

// When the next entry is overdue.
pub fn Pace.deadline(self) -> MonotonicTime {
  claim result <= @grew_at + @max_lag

  @level_at + @max_lag
}

// Notes the end of a wait for the deadline. If this process was paused past it, the fetch that
// follows isn't charged for that time.
pub fn Pace.note_wake(edit self, now: MonotonicTime) {
  claim if now <= (old self).deadline() {
    self == old self
  } else {
    @grew_at - old @grew_at <= now - (old self).deadline()
  }

  claim @deadline() == (old self).deadline()

  @grew_at += max(now - @deadline(), 0s)
}

// Notes an entry that has just been published. An entry only makes up for its own length, so an
// encoder that's a little late every time misses the deadline in the end.
pub fn Pace.record(edit self, entry: Entry, now: MonotonicTime) {
  claim @grew_at == now

  @grew_at = now

  // Each encoder has its own delay, so the measure starts over at a switch.
  if entry.content is :footage(_) and entry.reason is not none {
    @level_at = now
    return
  }

  // Time that this process spent paused is written off, and not paid back as a flood of cards.
  owed_from = max(@level_at, now - @max_lag * 2)
  @level_at = min(owed_from + entry.content.length(), now)
}
