// What the worker knows at the moment of a decision, apart from what it has published.
import ./control { Control }
import ./observation { Observation }
import ./policy { Policy }
import ./timeline { Encoder }

pub data Situation {
  primary: Observation,
  backup: Observation,
  lag: Duration,  // how far the published list has fallen behind real time
  now: Moment,
  paused: Duration = 0s,          // how long this run has spent paused
  behind: Duration = 0s,          // the part of that which viewers have yet to catch up on
  spent_on_cards: Duration = 0s,  // in writing them, since the last wait or fetch
  control: Control = Control {},
}

pub fn Situation.of(self, encoder: Encoder) -> edit Observation {
  if encoder is :primary { @primary } else { @backup }
}

// Whether an encoder's lists were asked for after the last pause that they could have moved on in.
pub fn Situation.is_heard_since_pause(self, policy: Policy, encoder: Encoder) -> Bool {
  not policy.is_long(@paused - @of(encoder).paused)
}
