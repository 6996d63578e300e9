// The card's lines, and sets of them. A set is one word, as in the card's registers, so that one
// instruction serves every line.

pub const line_count = 32

pub type Line = Int where 0 <= it < line_count

// Bit n stands for line n.
pub type Lines = u32

pub const all_lines: Lines = 0xffff_ffff

pub inline fn only(line: Line) -> Lines { u32(1) << line }

pub inline fn has(lines: Lines, line: Line) -> Bool { (lines >> line) & 1 == 1 }

pub inline fn lowest(lines: Lines) -> Line {
  require lines != 0
  claim has(lines, result)

  lines.trailing_zeros()
}

pub inline fn without_lowest(lines: Lines) -> Lines {
  require lines != 0
  claim result < lines
  claim result == lines & ~only(lowest(lines))

  lines & (lines - 1)
}

expect has(only(31), 31) and not has(only(31), 0)
expect lowest(only(31) | only(4)) == 4
expect without_lowest(only(31) | only(4)) == only(31)
