// A run's settings, and the time limits that follow from them.
import ./control { Control }
import ./ladder { Ladder }

const polls_per_segment = 4

pub data Policy {
  ladder: Ladder,
  card_length: Duration,
  patience: Duration,  // how late a segment may be
}

// The lag at which the next segment is overdue: it takes its own length to make, and may be late.
pub fn Policy.max_lag(self) -> Duration { @ladder.target() + @patience }

// The lag at which waiting ends. An ordered card has no late segment to wait for.
pub fn Policy.max_wait(self, control: Control) -> Duration {
  if control.wants_card() { min(@card_length, @max_lag()) } else { @max_lag() }
}

// An encoder that takes longer to send a segment than to play it can't keep up.
pub fn Policy.fetch_limit(self) -> Duration { max(@ladder.target(), @patience) }

// The longest that viewers wait for an entry: until it's overdue, and then for one fetch.
pub fn Policy.max_standstill(self) -> Duration {
  // A player holds three segments, and runs dry only if the operator asks for more patience.
  claim if @patience <= @ladder.target() { result <= @ladder.target() * 3 }

  @max_lag() + @fetch_limit()
}

// Cards that are owed go first, but only for so long, since a slow disk may never catch up.
pub fn Policy.max_spent_on_cards(self) -> Duration { @ladder.target() }

// Whether a pause is long enough for an encoder's list to move on meanwhile.
pub fn Policy.is_long(self, pause: Duration) -> Bool { pause >= @ladder.target() }

pub fn Policy.poll_interval(self) -> Duration { @ladder.target() / polls_per_segment }
