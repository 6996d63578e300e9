// What one tick found. It's a set of lines for each kind of event, so there's no queue to overflow.

import ./bit_sets { has, lowest, without_lowest }
import ./lines { Line, Lines }
import ./reports { Reports }

// Any event on a called line ends its ringing.
pub type Event =
  | answered   // A called phone was picked up after it had rung.
  | lifted     // Any other phone was picked up.
  | flashed    // The hook was tapped, to transfer the call.
  | hung_up    // The current stopped for long enough to end the call.
  | shorted    // The line has lost its power, and any call that was on it.
  | repaired   // A shorted line works again.
  | too_heavy  // A called line has more load than the generator could ring even by itself.
  | missed     // A member of an offer has had all of its rings, and the pause after the last.

// A line is in at most one of these sets.
pub data Events {
  answered: Lines = 0,
  lifted: Lines = 0,
  flashed: Lines = 0,
  hung_up: Lines = 0,
  shorted: Lines = 0,
  repaired: Lines = 0,
  too_heavy: Lines = 0,
  missed: Lines = 0,
  // These are about offers and not lines, so `lines`, `on` and `each` leave them out.
  reports: Reports = Reports {},
}

// The lines that have an event.
pub fn Events.lines(self) -> Lines {
  @answered | @lifted | @flashed | @hung_up | @shorted | @repaired | @too_heavy | @missed
}

pub spec fn Events.count_on(self, line: Line) -> Int {
  Int(has(@answered, line))
    + Int(has(@lifted, line))
    + Int(has(@flashed, line))
    + Int(has(@hung_up, line))
    + Int(has(@shorted, line))
    + Int(has(@repaired, line))
    + Int(has(@too_heavy, line))
    + Int(has(@missed, line))
}

pub fn Events.on(self, line: Line) -> Event? {
  if has(@answered, line) { return :answered }
  if has(@lifted, line) { return :lifted }
  if has(@flashed, line) { return :flashed }
  if has(@hung_up, line) { return :hung_up }
  if has(@shorted, line) { return :shorted }
  if has(@repaired, line) { return :repaired }
  if has(@too_heavy, line) { return :too_heavy }
  if has(@missed, line) { return :missed }
  none
}

// Visits the events in order of line.
pub fn Events.each<E>(self, visit: fn(Line, Event) fails E) fails E {
  var left = @lines()
  while left != 0 {
    decreases left

    line = lowest(left)
    left = without_lowest(left)
    visit(line, @on(line) else panic("each of these lines has an event"))
  }
}
