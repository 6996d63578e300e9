// A driver for a card of 32 analog phone lines. Call `Driver.tick` once a millisecond.

pub module

import ./card { Card }
import ./driver/events
import ./driver/hooks { Hooks }
import ./driver/lines { has }
import ./driver/shorts { Shorts }
import ./driver/timing

pub const line_count = lines.line_count

pub type Line = lines.Line
pub type Lines = lines.Lines
pub type Event = events.Event
pub type Events = events.Events
pub type Ticks = timing.Ticks
pub type Timing = timing.Timing

pub type Driver { hooks: Hooks, shorts: Shorts }

pub fn Driver.new(timings: Timing = Timing {}) -> Driver {
  Driver { hooks: Hooks.new(timings), shorts: Shorts.new() }
}

pub fn Driver.is_off_hook(self, line: Line) -> Bool { has(@hooks.off_hook, line) }

pub fn Driver.is_shorted(self, line: Line) -> Bool { has(@shorts.shorted, line) }

// The timer routine.
pub fn Driver.tick(edit self) -> Events uses Card {
  current = Card.current()
  overcurrent = Card.overcurrent()
  wiring = @shorts.step(overcurrent, @hooks.timing)

  // A line stays out of service for the tick of its repair, so that it has only that one event.
  hook = @hooks.step(current, overcurrent, @shorts.shorted | wiring.repaired)
  Card.set_power(~@shorts.cut)

  Events {
    lifted: hook.lifted,
    flashed: hook.flashed,
    hung_up: hook.hung_up,
    shorted: wiring.shorted,
    repaired: wiring.repaired,
  }
}
