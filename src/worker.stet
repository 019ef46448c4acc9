// Runs a broadcast, as the tasks in worker/. Each encoder is polled by a task of its own, so one
// that hangs holds up neither the other nor the task that publishes.
import tasks
import ./control { Control }
import ./feed { Feed }
import ./folder/home { Home }
import ./folder/outlet { Outlet }
import ./orders { Order }
import ./policy { Policy }
import ./timeline { Encoder }
import ./uptime { Uptime, Watch }
import ./worker/board { Board, Posts }
import ./worker/fetching { Sources }
import ./worker/operator
import ./worker/polling
import ./worker/publishing

// Publishes until it's canceled, or fails because the output can't be written.
pub fn run(policy: Policy, sources: Sources, order: Order, edit outlet: Outlet) {
  claim never uses Feed.fetch except [fetching.fetch]

  // Files are only changed through the folder that this worker opened.
  claim never uses files except [files.read, Home.save_once, Home.reopen]

  // `Log` blocks every task until standard error is read. The HTTP client is told not to use it.
  claim never uses Log except [Http]

  (home, standing) = (outlet.home.reopen(), Control.resume(outlet.cover, order))
  with Board = Posts.new(standing), Uptime = Watch.new() {
    tasks.cancel_when(
      () => publishing.keep_publishing(policy, sources, edit outlet),
      () => {
        _ = tasks.all(
          () => uptime.keep_watching(),
          () => tasks.map(
            Encoder.all,
            encoder => polling.keep_polling(policy, sources.feed(encoder)),
          ),
          () => operator.keep_reporting(policy, home),
          () => operator.keep_reading_orders(home),
        )
      },
    )
  }
}
