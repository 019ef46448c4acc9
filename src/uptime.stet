// A clock that stops while this process is paused. Every time limit on an encoder goes by it.
import tasks

// Nothing tells a process that it was paused, so it looks at the clock this often, and takes a gap
// of over twice that for a pause.
const beat = 50ms

pub shared port Uptime = Watch { look }

// Outside a run nothing keeps watching, so any long wait counts as a pause.
default Uptime = Watch.new()

pub type Watch { last_look: MonotonicTime? = none, paused: Duration = 0s }

pub fn Watch.new() -> Watch { Watch {} }

// Returns the time spent paused so far. Every reading comes through here, since any task may be the
// first to run after a pause.
pub fn Watch.look(edit self, now: MonotonicTime) -> Duration {
  claim result == @paused and @last_look == now

  // No more than 100 ms of a long gap is counted as running time, and all of a short one is.
  claim if old @last_look is some(before) and now - before > 100ms {
    old @paused + (now - before - 100ms) <= result <= old @paused + (now - before)
  } else {
    result == old @paused
  }

  gap = now - (@last_look else now)
  if gap > beat * 2 { @paused += gap - beat }
  @last_look = now
  @paused
}

// This has to run beside whatever uses the clock, or a long wait would look like a pause.
pub fn keep_watching() {
  while tasks.sleep(beat) is :woke { _ = paused() }
}

pub fn paused() -> Duration { Uptime.look(Clock.monotonic()) }

pub fn now() -> MonotonicTime {
  real = Clock.monotonic()
  real - Uptime.look(real)
}

// Returns false if the task is canceled first.
pub fn sleep_until(time: MonotonicTime) -> Bool {
  while tasks.sleep(time - now()) is :woke {
    if now() >= time { return true }
  }

  false
}

// Cancels the work's waits once it has had this long.
pub fn limit<R: Any, E>(allowed: Duration, work: fn() -> R fails E) -> R fails E {
  deadline = now() + allowed
  tasks.cancel_when(work, () => { _ = sleep_until(deadline) })
}
