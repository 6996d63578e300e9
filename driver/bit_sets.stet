// Sets of small numbers, each kept in one word. The driver has three kinds: sets of lines, sets of
// offer numbers, and the slots in which a ring has its bursts.

// Bit n is set if n is in the set.
pub type BitSet = u32

pub type Bit = Int where 0 <= it < 32

pub inline fn only(bit: Bit) -> BitSet { u32(1) << bit }

pub inline fn has(set: BitSet, bit: Bit) -> Bool { (set >> bit) & 1 == 1 }

pub inline fn lowest(set: BitSet) -> Bit {
  require set != 0
  claim has(set, result)

  set.trailing_zeros()
}

pub inline fn without_lowest(set: BitSet) -> BitSet {
  require set != 0
  claim result < set
  claim result == set & ~only(lowest(set))

  set & (set - 1)
}

expect has(only(31), 31) and not has(only(31), 0)
expect lowest(only(31) | only(4)) == 4
expect without_lowest(only(31) | only(4)) == only(31)
