// Counts each line's hits, which are the times in a row that it has been rung into overcurrent.

import masks { bitmask_x32 }
import ./bit_sets { has }
import ./lines { Lines, line_count }
import ./timing { Ticks }

pub type Hits {
  pub readonly counts: [u16; line_count] = [0; line_count],
  // The lines that have any.
  pub readonly lines: Lines = 0,
}
  claim every line in 0..line_count { has(@lines, line) == (@counts[line] > 0) }

pub fn Hits.new() -> Hits { Hits {} }

// Of the lines that are hit on this tick, those whose count that brings to the limit.
pub inline fn Hits.last_among(self, hit: Lines, limit: Ticks) -> Lines {
  claim result & ~hit == 0
  claim every line in 0..line_count {
    has(result, line) == (has(hit, line) and @counts[line] + 1 >= limit)
  }

  if hit == 0 { return 0 }  // This is only for speed.
  hit & one_left(@counts, limit)
}

// Adds a hit for some lines, and clears those of others. A line that's in both sets is cleared.
pub inline fn Hits.count(edit self, hit: Lines, cleared: Lines) {
  proved require every line in 0..line_count {
    if has(hit & ~cleared, line) { @counts[line] < u16.max_value() }
  }

  claim every line in 0..line_count {
    @counts[line] == if has(cleared, line) { 0 } else { (old @counts)[line] + Int(has(hit, line)) }
  }

  if (hit | (cleared & @lines)) == 0 { return }  // This is only for speed.
  @lines = count_each(edit @counts, hit, cleared)
}

simd fn one_left(counts: [u16; line_count], limit: Ticks) -> Lines {
  claim every line in 0..line_count { has(result, line) == (counts[line] + 1 >= limit) }

  bitmask_x32(line => counts[line] >= limit - 1)
}

// Returns the lines that now have any hits.
simd fn count_each(edit counts: [u16; line_count], hit: Lines, cleared: Lines) -> Lines {
  proved require every line in 0..line_count {
    if has(hit & ~cleared, line) { counts[line] < u16.max_value() }
  }

  claim every line in 0..line_count {
    counts[line] == if has(cleared, line) { 0 } else { (old counts)[line] + Int(has(hit, line)) }
  }

  claim every line in 0..line_count { has(result, line) == (counts[line] > 0) }

  for line in 0..line_count {
    counts[line] = if has(cleared, line) { 0 } else { counts[line] + u16(has(hit, line)) }
  }

  bitmask_x32(line => counts[line] > 0)
}
