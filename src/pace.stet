// Measures how far the published list has fallen behind real time. Its times are those of
// src/uptime.stet, which leave out any pause.
import ./timeline { Entry }

pub type Pace {
  pub readonly grew_at: MonotonicTime,  // when the list last grew or this run began
  level_at: MonotonicTime,              // when the end of the list was, or would have been, live
  max_lag: Duration,
  made_up: Duration = 0s,                    // the time spent paused that viewers have caught up on
  footage: (Moment, MonotonicTime)? = none,  // where this run's footage ends, and when it went out
}
  claim @level_at <= @grew_at

pub fn Pace.new(now: MonotonicTime, max_lag: Duration) -> Pace {
  Pace { grew_at: now, level_at: now, max_lag }
}

pub fn Pace.lag(self, now: MonotonicTime) -> Duration {
  // No run of early segments buys time for the list to stand still.
  claim result >= now - @grew_at

  now - @level_at
}

// When the next entry is overdue.
pub fn Pace.deadline(self) -> MonotonicTime {
  claim result <= @grew_at + @max_lag

  @level_at + @max_lag
}

// Adds time that has passed for viewers, though the clock left it out.
pub fn Pace.fall_behind(edit self, time: Duration) {
  claim @grew_at == old @grew_at and @deadline() <= (old self).deadline()

  @level_at -= max(time, 0s)
}

// Notes an entry that has just been published. An entry only makes up for its own length, so an
// encoder that's a little late every time misses the deadline in the end.
pub fn Pace.record(edit self, entry: Entry, now: MonotonicTime) {
  claim @grew_at == now

  @grew_at = now

  // Each encoder has its own delay, so the measure starts over at a switch.
  if entry.content is :footage(_) and entry.reason is not none {
    @level_at = now
    return
  }

  // A long holdup, as by the disk, is written off, and not paid back as a flood of cards.
  owed_from = max(@level_at, now - @max_lag * 2)
  @level_at = min(owed_from + entry.content.length(), now)
}

// How much of this run's time spent paused viewers have still to catch up on.
pub fn Pace.behind(self, paused: Duration) -> Duration { paused - @made_up }

// Notes footage that has just gone out. It makes up for a pause by as much as the match has moved
// on by more than this clock.
pub fn Pace.catch_up(edit self, end: Moment, now: MonotonicTime, paused: Duration) {
  @made_up = match @footage {
    some((earlier_end, then)) => min(@made_up + max((end - earlier_end) - (now - then), 0s), paused)
    none => paused
  }

  @footage = (end, now)
}
