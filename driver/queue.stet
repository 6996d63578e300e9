// The lines that are waiting to ring, first come, first served. It's kept as a hardware arbiter
// would keep it, so any set of lines can join or leave in constant time.

import masks { bitmask_x32 }
import ./lines { Line, Lines, has, line_count, lowest, only }

pub type Queue {
  pub readonly members: Lines = 0,
  // For each member, the lines that were there before it. Some of those may have left since.
  ahead: [Lines; line_count] = [0; line_count],
}

pub fn Queue.new() -> Queue { Queue {} }

// Adds those of the lines that aren't waiting already, the lowest first.
pub simd fn Queue.join(edit self, lines: Lines) {
  members = @members
  joining = lines & ~members
  for line in 0..line_count {
    as_newcomer = members | (joining & (only(line) - 1))
    @ahead[line] = if has(joining, line) { as_newcomer } else { @ahead[line] & ~joining }
  }

  @members |= joining
}

pub fn Queue.leave(edit self, lines: Lines) { @members &= ~lines }

pub simd fn Queue.first(self) -> Line? {
  claim if result is some(line) { has(@members, line) }

  front = @members & bitmask_x32(line => (@ahead[line] & @members) == 0)
  if front == 0 { none } else { lowest(front) }
}
