// How long a change in current has to last to mean something.

// A tick is one millisecond.
pub type Ticks = u16 where it > 0

pub data Timing {
  // Current that has stayed on or off for this long is steady. Anything briefer is contact bounce.
  settle: Ticks = 20,
  // A shorter break is noise, or a pulse from a rotary dial.
  shortest_flash: Ticks = 250,
  // A break this long is a hang-up.
  hang_up: Ticks = 1100,
  // This much overcurrent in all is a short. Anything less is a surge, as when a line charges up.
  // A line is also shorted once it's been rung into overcurrent this many times in a row.
  short: Ticks = 50,
  // This long without overcurrent clears a line of its surges, or repairs a shorted one.
  calm: Ticks = 3000,
  // How long a shorted line is left without power before it's tried again.
  retry: Ticks = 5000,
} where shortest_flash < hang_up
