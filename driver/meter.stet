// Shares the card's one load meter among the lines, in rotation.

import ../card { Card, meter_ticks }
import ./bit_sets { has, lowest, only }
import ./generator { Load }
import ./lines { Line, Lines, line_count }

pub data Reading { line: Line, load: Load }

pub type TicksLeft = Int where 0 <= it <= meter_ticks

// The meter is free when it has no ticks left, and `line` is then the last one that it was on.
pub type Meter {
  // It sits out the first tick. An earlier driver may have left a line without power, and until
  // that tick has restored it, the line looks idle even if it's lifted or shorted.
  pub readonly is_ready: Bool = false,
  pub readonly line: Line = 31,
  pub readonly ticks_left: TicksLeft = 0,
  // The line whose reading the last tick threw away, if there is one.
  pub readonly spoiled: ProofOnly<Line?> = proof_only(none),
}
  claim @is_ready or @ticks_left == 0

pub fn Meter.new() -> Meter { Meter {} }

// The most ticks that a line can still have to wait for its reading.
pub spec fn Meter.ticks_until_read(self, line: Line) -> Int {
  claim 1 <= result <= longest_wait_ticks

  if not @is_ready { return longest_wait_ticks }
  if @ticks_left == 0 {
    longest_wait_ticks - 1
  } else {
    @ticks_left + meter_ticks * distance(@line, line)
  }
}

// One tick to get ready, one to start, and then a measurement of each line.
pub const longest_wait_ticks = 2 + meter_ticks * line_count

spec fn distance(from: Line, to: Line) -> Int {
  if to >= from { to - from } else { to + line_count - from }
}

// A tick has brought a line closer to its reading, or found that reading spoiled.
pub spec fn moves_on(was: Meter, now: Meter, line: Line) -> Bool {
  now.ticks_until_read(line) < was.ticks_until_read(line) or now.spoiled == line
}

// Takes the lines that need measuring and are fit for it: on hook, powered and not ringing. If a
// line drops out of those, its measurement is spoiled, and the meter moves on.
pub fn Meter.step(edit self, wanted: Lines) -> Reading? {
  claim if result is some(reading) { has(wanted, reading.line) }
  claim if @ticks_left > 0 { has(wanted, @line) }
  claim @is_ready

  // Each tick brings every wanted line closer to its reading, unless that turns out to be spoiled.
  claim every line in 0..line_count {
    if has(wanted, line) {
      (result is some(reading) and reading.line == line) or moves_on(old self, self, line)
    }
  }

  @spoiled = proof_only(none)
  if not replace(edit @is_ready, true) { return none }
  if @ticks_left == 0 or not has(wanted, @line) {
    @start_next(wanted)
    return none
  }

  @ticks_left -= 1
  if @ticks_left > 0 { return none }
  reading = Reading { line: @line, load: Card.read_meter() }

  // The line may have been lifted or shorted since this tick began, even just before the meter was
  // read. So this check has to come afterward.
  is_spoiled = has(Card.current() | Card.overcurrent(), @line)
  if is_spoiled { @spoiled = proof_only(@line) }
  @start_next(wanted & ~only(@line))
  if is_spoiled { none } else { reading }
}

fn Meter.start_next(edit self, wanted: Lines) {
  proved require @is_ready
  claim @ticks_left == if wanted == 0 { 0 } else { meter_ticks }
  claim wanted == 0 or has(wanted, @line)
  claim every line in 0..line_count {
    if has(wanted, line) and line != old @line { distance(@line, line) < distance(old @line, line) }
  }

  @ticks_left = 0
  if wanted == 0 { return }
  later = wanted & ~(only(@line) | (only(@line) - 1))
  @line = lowest(if later != 0 { later } else { wanted })
  @ticks_left = meter_ticks
  Card.start_meter(@line)
}
