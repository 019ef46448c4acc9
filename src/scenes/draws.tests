// What the drawn tests of several files choose from.
import ./studio { Fault, Incident, Rig }

pub type Slot = Int where 0 <= it <= 6
pub type Few = Int where 0 <= it <= 6  // a number of slots or segments

pub data Trouble { fault: Fault, from: Slot, slots: Few }

pub fn Trouble.incident(self) -> Incident {
  Incident { fault: @fault, from: @from, until: @from + @slots }
}

pub type Troubles = List<Trouble> where it.size <= 3

pub table Cut | length: Int | offset: Int {
  even        | 2000        | 0
  odd         | 2000        | 1000
  short       | 1000        | 0
  shifted     | 2000        | 700
}

// The clocks differ by less than the cuts do. Otherwise one could hide the other, and the stamps
// would call old footage new, which the worker can't see (NOTES.md).
pub table Stamps | error: Int {
  exact          | 0
  fast           | 30
  slow           | -20
  wrong          | 200
}

pub type Delay = Int where 0 <= it <= 60  // in tenths of a second

// With a poll, this many tenths of a second are still within the patience.
pub type ShortDelay = Int where 0 <= it <= 13

// How slowly an encoder answers, if it's still in time. Each test gives the size of a step.
pub type Slowness = Int where 0 <= it <= 13

pub type Patience = Int where 1 <= it <= 4  // in seconds

pub data Setup { cut: Cut, stamps: Stamps, delay: Delay, troubles: Troubles }

pub fn Setup.rig(self) -> Rig {
  Rig {
    incidents: @troubles.map(trouble => trouble.incident()),
    length: @cut.length,
    offset: @cut.offset,
    clock_error: @stamps.error,
    delay: 100 * @delay,
  }
}

pub type Wait = Int where 0 <= it <= 50  // in tenths of a second
