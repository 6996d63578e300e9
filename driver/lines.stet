// The card's lines, and sets of them. A set is one word, as in the card's registers, so that one
// instruction serves every line.

pub const line_count = 32

pub type Line = Int where 0 <= it < line_count

// Bit n stands for line n.
pub type Lines = u32

pub const all_lines: Lines = 0xffff_ffff
