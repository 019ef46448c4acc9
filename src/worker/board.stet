// What the worker's tasks share: the latest poll of each encoder, and the order that stands.
import tasks
import /src/control { Control }
import /src/observation { Observation }
import /src/orders { Order }
import /src/pace { Pace }
import /src/situation { Situation }
import /src/timeline { Aired, Encoder, Stretch }
import /src/uptime

// Wakes whoever waits for a poll or an order.
pub const posted = tasks.Notify.new()

// Wakes the tasks that poll, before their time.
pub const asked = tasks.Notify.new()

pub shared port Board = Posts {
  post,
  latest,
  post_count,
  ask_again,
  ask_count,
  is_answered,
  take_order,
  note_card,
  note_lists,
  stop_counting,
  control,
}

pub type Posts {
  standing: Control,
  by_encoder: Map<Encoder, Observation> = Map(),
  posts: Int = 0,
  asks: Int = 0,
}

pub fn Posts.new(standing: Control) -> Posts { Posts { standing } }

pub fn Posts.post(edit self, encoder: Encoder, take observation: Observation) {
  @by_encoder[encoder] = observation
  @posts += 1
  posted.wake_all()
}

pub fn Posts.latest(self, encoder: Encoder) -> Observation {
  @by_encoder.get(encoder) else Observation {}
}

pub fn Posts.post_count(self) -> Int { @posts }

pub fn Posts.ask_again(edit self) {
  @asks += 1
  asked.wake_all()
}

pub fn Posts.ask_count(self) -> Int { @asks }

pub fn Posts.is_answered(self) -> Bool {
  Encoder.all.all(encoder => @by_encoder.get(encoder)?.asks == @asks)
}

// The encoders are polled at once, since what they list from now on isn't covered by the card.
pub fn Posts.take_order(edit self, order: Order) {
  if not @standing.take_order(order) { return }

  @ask_again()
  @posts += 1
  posted.wake_all()
}

pub fn Posts.note_lists(edit self, encoder: Encoder, span: Stretch, asked_under: Order) {
  @standing.note_lists(encoder, span, asked_under)
}

pub fn Posts.stop_counting(edit self, latest_footage: Aired?, now: Moment) {
  @standing.stop_counting(latest_footage, now)
}

pub fn Posts.note_card(edit self) { @standing.note_card() }

pub fn Posts.control(self) -> Control { @standing }

pub fn situation(pace: Pace) -> Situation {
  Situation {
    primary: Board.latest(:primary),
    backup: Board.latest(:backup),
    lag: pace.lag(uptime.now()),
    paused: uptime.paused(),
    behind: pace.behind(uptime.paused()),
    now: Clock.now(),
    control: Board.control(),
  }
}
