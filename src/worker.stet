// Runs a broadcast. Each encoder is polled by a task of its own, so one that hangs holds up
// neither the other nor the task that publishes.
import system
import tasks
import ./feed { Feed }
import ./outlet { Outlet }
import ./pace { Pace }
import ./planner { Policy, Report, Situation }
import ./switch_log
import ./timeline { Content, Encoder }

const polls_per_segment = 4

pub data Sources {
  primary: Feed,
  backup: Feed,
  cards: List<List<u8>>,  // the holding card in each quality
}

fn Sources.feed(self, encoder: Encoder) -> read Feed {
  match encoder {
    :primary => @primary
    :backup => @backup
  }
}

const posted = tasks.Notify.new()

shared port Board = Reports { post, latest, post_count }

type Reports { by_encoder: Map<Encoder, Report> = Map(), posts: Int = 0 }

fn Reports.post(edit self, encoder: Encoder, take report: Report) {
  @by_encoder[encoder] = report
  @posts += 1
  posted.wake_all()
}

fn Reports.latest(self, encoder: Encoder) -> Report { @by_encoder.get(encoder) else :unheard }

fn Reports.post_count(self) -> Int { @posts }

// Publishes until it's canceled, or fails because the output can't be written.
pub fn run(policy: Policy, sources: Sources, edit outlet: Outlet) {
  interval = policy.ladder.target() / polls_per_segment
  with Board = Reports {} {
    tasks.cancel_when(
      () => keep_publishing(policy, sources, edit outlet),
      () => {
        _ = tasks.map(Encoder.all, encoder => keep_polling(sources.feed(encoder), interval))
      },
    )
  }
}

// Also logs when a list is lost or comes back, so that a dead standby is noticed before it's
// needed.
fn keep_polling(source: Feed, interval: Duration) {
  var was_lost = false
  loop {
    report = source.poll()
    if tasks.is_canceled() { return }

    if report is :no_list(why) {
      if not was_lost { log("{source.encoder}'s list is lost ({why})") }
    } else if was_lost {
      log("{source.encoder}'s list is back")
    }

    was_lost = report is :no_list(_)
    Board.post(source.encoder, report)
    if tasks.sleep(interval) is not :woke { return }
  }
}

fn keep_publishing(policy: Policy, sources: Sources, edit outlet: Outlet) {
  var pace = Pace.new(Clock.monotonic(), policy.max_lag())

  // A failed fetch stands in for its encoder's report until the other encoder has had its turn.
  var failed_fetches = Map<Encoder, Report>()
  while not tasks.is_canceled() {
    seen = Board.post_count()
    situation = Situation {
      primary: failed_fetches.get(:primary) else Board.latest(:primary),
      backup: failed_fetches.get(:backup) else Board.latest(:backup),
      lag: pace.lag(Clock.monotonic()),
      now: Clock.now(),
    }

    match planner.next_move(policy, outlet.published, situation) {
      :wait => {
        _ = posted.wait_until(pace.deadline() - Clock.monotonic(), () => Board.post_count() != seen)
        failed_fetches.clear()
      }
      :card(reason) =>
        publish(edit outlet, edit pace, :card(policy.card_length), reason, sources.cards)
      :footage(offer, reason) => {
        files = sources.feed(offer.encoder).fetch(offer) catch problem {
          failed_fetches[offer.encoder] = :no_file(problem.text)
          continue
        }

        publish(edit outlet, edit pace, :footage(offer.footage()), reason, files)
        failed_fetches.clear()
      }
    }
  }
}

fn publish(edit outlet: Outlet, edit pace: Pace, content: Content, reason: Str, files: [List<u8>]) {
  sequence = outlet.published.entries.size
  outlet.publish(content, reason, files)
  pace.record(outlet.published.entries[sequence], Clock.monotonic())
  if switch_log.line(outlet.published.entries, sequence) is some(line) {
    Log.line(system.unquoted_line(line))
  }
}

fn log(message: Str) { Log.line("{Clock.now()} {system.unquoted_line(message)}") }
