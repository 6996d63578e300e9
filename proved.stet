// Laws about whole runs of the driver. This file is only here for its proofs, and the package's
// users can't import it.

part laws/loads

import ./card { Card }
import ./driver/lines { has, line_count }
import ./linecard { Driver, Events, Line, Lines, Load, Rating, Rhythm, Timing }
import ./simulator { SimulatedCard, load_of_phones }

// Whatever the card might show on one tick.
pub data Reading { closed: Lines, overloaded: Lines, load: Load }

Reading is Card {
  fn current(self) -> Lines { @closed }
  fn overcurrent(self) -> Lines { @overloaded }
  fn set_power(self, _lines: Lines) {}
  fn set_ringing(self, _lines: Lines) {}
  fn start_meter(self, _line: Line) {}
  fn read_meter(self) -> Load { @load }
}

pub type Step = tick(Reading) | ring(Line, Rhythm) | stop_ringing(Line)

// Watches one line from outside, and counts the flashes and hang-ups that are reported for each of
// its breaks. A new break begins only when current that has been steady stops.
pub fn no_break_has_two_events(rating: Rating, timing: Timing, steps: [Step], line: Line) -> Bool {
  claim result

  var driver = Driver.new(rating, timing), ticks_of_current = 0, events_in_break = 0
  for step in steps {
    invariant driver.hooks.timing == timing
    invariant driver.hooks.current_ticks(line) <= ticks_of_current
    invariant 0 <= events_in_break <= 1
    invariant if events_in_break == 1 and driver.is_off_hook(line) {
      driver.hooks.break_length(line) == 0 and ticks_of_current >= timing.settle
    }

    match step {
      :ring(other, rhythm) => driver.ring(other, rhythm) catch _ { continue }
      :stop_ringing(other) => driver.stop_ringing(other)
      :tick(reading) => {
        if has(reading.closed & ~reading.overloaded, line) {
          ticks_of_current += 1
        } else {
          if ticks_of_current >= timing.settle { events_in_break = 0 }
          ticks_of_current = 0
        }

        events = with Card = reading { driver.tick() }
        events_in_break += Int(has(events.flashed, line)) + Int(has(events.hung_up, line))
        if events_in_break > 1 { return false }
      }
    }
  }

  true
}

// Whatever the card shows, the timer routine finishes, and stays off the heap.
pub fn tick_is_safe_in_an_interrupt(edit driver: Driver, reading: Reading) -> Events {
  claim never panics
  claim terminates
  claim never allocates
  claim never frees

  with Card = reading { driver.tick() }
}
