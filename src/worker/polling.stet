// Polls one encoder, and posts what's known of it on the board.
import tasks
import /src/clock_lead { ClockGauge }
import /src/feed { Feed }
import /src/liveness { Liveness }
import /src/messages
import /src/observation { Observation }
import /src/policy { Policy }
import /src/stall_timer { StallTimer }
import /src/uptime
import ./board { Board, asked }

// Also logs when a list is lost or comes back, so that a dead standby is noticed before it's
// needed.
pub fn keep_polling(policy: Policy, source: Feed) {
  var was_lost = false, clock = ClockGauge.new(), liveness = Liveness.new()
  var stall_timer = StallTimer.new(uptime.now())
  loop {
    (asks, began, order) = (Board.ask_count(), uptime.now(), Board.control().order)
    paused = uptime.paused()
    report = source.poll(edit clock)
    if tasks.is_canceled() { return }

    if report is :no_list(why) {
      if not was_lost { messages.log("{source.encoder}'s list is lost ({why})") }
    } else if was_lost {
      messages.log("{source.encoder}'s list is back")
    }

    was_lost = report is :no_list(_)

    liveness.note(report.span())
    stall_timer.note(report, clock.is_fast(), uptime.now())
    if report.reach(Clock.now()) is some(span) { Board.note_lists(source.encoder, span, order) }

    Board.post(source.encoder, Observation {
      report,
      lead: clock.lead(),
      is_live: liveness.is_live,
      quiet_for: began - stall_timer.grew_at,
      asks,
      paused,
    })

    if policy.is_long(uptime.paused() - paused) { continue }  // The news is already old.

    _ = asked.wait_until(policy.poll_interval(), () => Board.ask_count() != asks)
  }
}
