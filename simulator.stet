// A line card with phones on it, for tests and demos.

pub module

import masks { bitmask_x32 }
import ./card { Card }
import ./driver/lines { Lines, all_lines, line_count }

// What's at the far end of one line.
pub data Phone { is_lifted: Bool = false, is_shorted: Bool = false }

pub type SimulatedCard {
  pub phones: [Phone; line_count] = [Phone {}; line_count],
  pub readonly powered: Lines = all_lines,
}

pub fn SimulatedCard.new() -> SimulatedCard { SimulatedCard {} }

pub SimulatedCard is Card {
  fn current(self) -> Lines {
    @powered & bitmask_x32(line => @phones[line].is_lifted or @phones[line].is_shorted)
  }

  fn overcurrent(self) -> Lines { @powered & bitmask_x32(line => @phones[line].is_shorted) }

  fn set_power(edit self, lines: Lines) { @powered = lines }
}
