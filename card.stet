// The invented line card, as the driver sees it. Provide this port with code that reads and writes
// the card's registers, or with the simulator.

pub module

import ./driver/lines { Lines }

pub port Card {
  // The lines that draw loop current, as a lifted phone does. The card filters out the ringing
  // voltage, so a lift shows at once even in the middle of a ring.
  current() readonly -> Lines

  // The lines that draw more current than any phone could.
  overcurrent() readonly -> Lines

  // Powers these lines and no others. They all have power at first.
  set_power(lines: Lines)
}
