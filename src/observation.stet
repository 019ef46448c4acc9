// All that's known of one encoder, as of its latest poll.
import ./clock_lead
import ./policy { Policy }
import ./report { Report }
import ./trouble { Trouble }

pub data Observation {
  report: Report = :unheard,
  lead: Duration = 0s,       // how far ahead its clock is, by its ClockGauge
  is_live: Bool = false,     // whether it's been seen to make footage, by its Liveness
  quiet_for: Duration = 0s,  // since it listed anything new, by its StallTimer
  asks: Int = 0,             // how often news had been asked for when the poll began
  paused: Duration = 0s,     // and how long this run had spent paused
}

// Says how the encoder is doing, by its lists alone, unless it hasn't been heard from.
pub fn Observation.condition(self, policy: Policy) -> Text? {
  trouble: Trouble = match @report {
    :unheard => return none
    :no_list(why) => :no_list(why)
    :listed(_, true, _) => :ended
    _ if @lead > clock_lead.max_lead => :clock_ahead(@lead)
    _ if @quiet_for >= policy.max_lag() => :stalled
    else => return "listing new footage"
  }

  trouble.text()
}
