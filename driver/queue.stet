// The lines that are waiting to ring, first come, first served. It's kept as a hardware arbiter
// would keep it, so any set of lines can join or leave in constant time.

import masks { bitmask_x32 }
import ./bit_sets { has, lowest, only }
import ./lines { Line, Lines, all_lines, line_count }

pub type Queue {
  pub readonly members: Lines = 0,
  // For each member, the lines that were there before it. Some of those may have left since.
  ahead: [Lines; line_count] = [0; line_count],
}
  // The members are in one order, with no ties and no circles.
  claim every a in 0..line_count {
    every b in 0..line_count { are_in_order(@members, a, @ahead[a], b, @ahead[b]) }
  }

spec fn are_in_order(members: Lines, a: Line, before_a: Lines, b: Line, before_b: Lines) -> Bool {
  if not has(members, a) or not has(members, b) { return true }
  if a == b { return not has(before_a, b) }
  has(before_a, b) != has(before_b, a)
    and (not has(before_a, b) or (before_b & members & ~before_a) == 0)
}

// The members that joined before a line.
pub fn Queue.before(self, line: Line) -> Lines { @ahead[line] & @members }

pub spec fn Queue.position(self, line: Line) -> Int { @before(line).count_ones() }

// The members that are before a line, or would be if it joined.
pub spec fn Queue.already_waiting(self, line: Line) -> Lines {
  if has(@members, line) { @before(line) } else { @members }
}

pub fn Queue.new() -> Queue { Queue {} }

// Adds those of the lines that aren't waiting already, the lowest first.
pub simd fn Queue.join(edit self, lines: Lines) {
  claim @members == old @members | lines

  // Nobody pushes in.
  claim every line in 0..line_count {
    if has(old @members, line) { @before(line) == (old self).before(line) }
  }

  claim every line in 0..line_count {
    if has(@members, line) { (old self).already_waiting(line) & ~@before(line) == 0 }
  }

  members = @members
  joining = lines & ~members
  for line in 0..line_count {
    as_newcomer = members | (joining & (only(line) - 1))
    @ahead[line] = if has(joining, line) { as_newcomer } else { @ahead[line] & ~joining }
  }

  @members |= joining
}

pub fn Queue.leave(edit self, lines: Lines) {
  claim @members == old @members & ~lines
  claim every line in 0..line_count { @before(line) == (old self).before(line) & ~lines }

  @members &= ~lines
}

// Of some lines, the one that has been waiting longest.
pub simd fn Queue.first(self, among: Lines = all_lines) -> Line? {
  claim (result is none) == (@members & among == 0)
  claim if result is some(line) { has(@members & among, line) and @before(line) & among == 0 }
  claim if result is some(first) {
    every line in 0..line_count {
      if has(@members & among, line) and line != first { has(@before(line), first) }
    }
  }

  waiting = @members & among
  front = waiting & bitmask_x32(line => (@ahead[line] & waiting) == 0)
  proof if waiting != 0 { has_a_front(self, among, lowest(waiting)) }
  if front == 0 { none } else { lowest(front) }
}

// Going forward among some members ends at one that has none of them before it.
proof fn has_a_front(queue: Queue, among: Lines, line: Line) {
  require has(queue.members & among, line)
  decreases queue.before(line)
  claim any first in 0..line_count {
    has(queue.members & among, first) and queue.before(first) & among == 0
  }

  earlier = queue.before(line) & among
  if earlier != 0 { has_a_front(queue, among, lowest(earlier)) }
}

// Whoever is before a member is also before those behind it.
pub proof fn is_in_one_order(queue: Queue, earlier: Line, later: Line) {
  require has(queue.members, later) and has(queue.before(later), earlier)
  claim queue.before(earlier) & ~queue.before(later) == 0
}

// A member has at most the other 31 before it, and fewer unless every line is waiting.
pub proof fn position_is_bounded(queue: Queue, line: Line) {
  require has(queue.members, line)
  claim 0 <= queue.position(line) <= if queue.members == all_lines { 31 } else { 30 }
}
