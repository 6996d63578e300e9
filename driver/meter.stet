// Shares the card's one load meter among the lines, in rotation.

import ../card { Card, meter_ticks }
import ./generator { Load }
import ./lines { Line, Lines, has, lowest, only }

pub data Reading { line: Line, load: Load }

pub type TicksLeft = Int where 0 <= it <= meter_ticks

// The meter is free when it has no ticks left, and `line` is then the last one that it was on.
pub type Meter { pub readonly line: Line = 31, pub readonly ticks_left: TicksLeft = 0 }

pub fn Meter.new() -> Meter { Meter {} }

// Takes the lines that need measuring and are fit for it: on hook, powered and not ringing. If a
// line drops out of those, its measurement is spoiled, and the meter moves on.
pub fn Meter.step(edit self, wanted: Lines) -> Reading? {
  claim if result is some(reading) { has(wanted, reading.line) }
  claim if @ticks_left > 0 { has(wanted, @line) }

  if @ticks_left == 0 or not has(wanted, @line) {
    @start_next(wanted)
    return none
  }

  @ticks_left -= 1
  if @ticks_left > 0 { return none }
  reading = Reading { line: @line, load: Card.read_meter() }
  @start_next(wanted & ~only(@line))
  reading
}

fn Meter.start_next(edit self, wanted: Lines) {
  claim @ticks_left == if wanted == 0 { 0 } else { meter_ticks }
  claim wanted == 0 or has(wanted, @line)

  @ticks_left = 0
  if wanted == 0 { return }
  later = wanted & ~(only(@line) | (only(@line) - 1))
  @line = lowest(if later != 0 { later } else { wanted })
  @ticks_left = meter_ticks
  Card.start_meter(@line)
}
