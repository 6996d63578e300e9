// The invented line card, as the driver sees it. Provide this port with code that reads and writes
// the card's registers, or with the simulator.

pub module

import ./driver/generator
import ./driver/lines as line_sets

pub type Line = line_sets.Line
pub type Lines = line_sets.Lines
pub type Load = generator.Load

// The ticks that the load meter takes to settle.
pub const meter_ticks = 16

// The driver asks for `overcurrent` on each side of `current`, to tell a short from a phone, and
// for both again after it reads the meter, to see whether the reading was spoiled. So they have to
// show the lines as they are now, and not as the tick began. No operation is `readonly`, since a
// card on a bus is read by sending it a command.
pub port Card {
  // The lines that draw loop current, as a lifted phone does. The card filters out the ringing
  // voltage, so a lift shows at once even in the middle of a ring.
  current() -> Lines

  // The lines that draw more current than any phone could.
  overcurrent() -> Lines

  // Powers these lines and no others. They all have power at first. Stop ringing a line before
  // cutting its power.
  set_power(lines: Lines)

  // Connects these lines and no others to the ringing generator, all in one step.
  set_ringing(lines: Lines)

  // Moves the card's one load meter to a line, which has to stay powered, on hook and silent until
  // it's read, or the reading means nothing. A line can be lifted or shorted just before either
  // call. The driver may give a measurement up, and ring the line or move the meter instead.
  // The meter has a small signal of its own, and takes nothing from the generator.
  start_meter(line: Line)

  // The line's load, rounded up, once `meter_ticks` have passed. It's 65,535 if it's off the scale.
  read_meter() -> Load
}
