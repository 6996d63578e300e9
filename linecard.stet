// A driver for a card of 32 analog phone lines. Call `Driver.tick` once a millisecond.

pub module

import ./card { Card }
import ./driver/events
import ./driver/hooks { Hooks }
import ./driver/lines { has }
import ./driver/timing

pub const line_count = lines.line_count

pub type Line = lines.Line
pub type Lines = lines.Lines
pub type Event = events.Event
pub type Events = events.Events
pub type Ticks = timing.Ticks
pub type Timing = timing.Timing

pub type Driver { hooks: Hooks }

pub fn Driver.new(timings: Timing = Timing {}) -> Driver { Driver { hooks: Hooks.new(timings) } }

pub fn Driver.is_off_hook(self, line: Line) -> Bool { has(@hooks.off_hook, line) }

// The timer routine.
pub fn Driver.tick(edit self) -> Events uses Card {
  changes = @hooks.step(Card.current())
  Events { lifted: changes.lifted, flashed: changes.flashed, hung_up: changes.hung_up }
}
