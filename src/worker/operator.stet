// The worker's side of `order` and `status`: it reads the orders, and writes its news.
import tasks
import /src/folder/home { Home }
import /src/folder/news { News }
import /src/folder/order_file
import /src/messages
import /src/policy { Policy }
import /src/timeline { Encoder }
import /src/uptime
import ./board { Board, posted }

const order_interval = 100ms

pub fn keep_reading_orders(home: Home) {
  var was_lost = false
  while uptime.sleep_until(uptime.now() + order_interval) {
    known = Board.control().order
    found = order_file.peek(home)
    if tasks.is_canceled() { return }

    if found is some(order) {
      // The task that publishes may have read a later one meanwhile.
      if Board.control().order == known { Board.take_order(order) }
    } else if not was_lost {
      messages.log("the order can't be read, so it's still {known.choice}")
    }

    was_lost = found is none
  }
}

// Segments may follow each other too quickly for `keep_reading_orders`, so this comes before each.
pub fn has_new_order(home: Home) -> Bool {
  known = Board.control().order
  Board.take_order(order_file.reread(home)) catch _ {}
  Board.control().order != known
}

// The news is renewed even if it's the same, since only its age shows that this worker is paused.
pub fn keep_reporting(policy: Policy, home: Home) {
  while not tasks.is_canceled() {
    conditions = conditions_now(policy)
    good_for = policy.ladder.target() * 3
    news.write(home, News { conditions, written_at: Clock.now(), good_for })
    _ = posted.wait_until(policy.poll_interval(), () => conditions_now(policy) != conditions)
  }
}

fn conditions_now(policy: Policy) -> Map<Encoder, Text> {
  Map.of_pairs(Encoder.all.filter_map(each => (each, try Board.latest(each).condition(policy))))
}
