// Decides which of the called phones ring when.
//
// Each ring is booked by itself. A line is measured, waits until its next ring is due, joins a
// queue, and starts once it's at the front and the generator has room for all of that ring. A line
// that had to wait counts its period from its late start, so rhythms that collide slide apart until
// they fit, and then stay that way. Nobody passes the front line, so a heavy one isn't starved. A
// line's load may be measured again at any time before its ring starts.
//
// The queue is in the order that lines joined it. `front` picks urgent lines out of it first, for
// as long as the lines that they pass could still all start in time without any help.

part ringer_lemmas, ringer_terms

import masks { bitmask_x32 }
import ./bit_sets { has, lowest, only, without_lowest }
import ./generator { Generator, Load, Rating }
import ./lines { Line, Lines, all_lines, line_count }
import ./queue { Queue }
import ./rhythm { Rhythm, horizon, slot_ticks, standard }

pub type TickInSlot = Int where 0 <= it < slot_ticks

type Patience = u16 where it <= longest_wait_slots

pub type Ringer {
  pub readonly generator: Generator,
  // The lines that have a call waiting to be answered.
  pub readonly called: Lines = 0,
  // The lines whose latest call was marked as urgent.
  pub readonly urgent: Lines = 0,
  // The called lines whose load has been measured since their last ring began.
  pub readonly measured: Lines = 0,
  pub readonly rhythms: [Rhythm; line_count] = [standard; line_count],
  // The slots until each line's next ring is due.
  pub readonly waits: [u16; line_count] = [0; line_count],
  queue: Queue,
  // The slots that each queued line's ring has to start within.
  patience: [Patience; line_count] = [0; line_count],
  pub readonly tick: TickInSlot = 0,
}
  claim (@generator.booked | @measured | @queue.members) & ~@called == 0
  // A line only queues once it's been measured, and each ring uses up its measurement.
  claim @queue.members & ~@measured == 0
  claim @generator.booked & @measured == 0
  // The front line only waits while another rings, so they can't all be waiting.
  claim @queue.members != all_lines
  claim every line in 0..line_count {
    is_on_schedule(@generator, @measured, @queue.members, line, @rhythms[line], @waits[line])
  }
  // If no more lines passed it, each queued line would start before its patience ran out.
  claim every line in 0..line_count {
    is_in_time(@queue, @rhythms, max(@generator.busy_slots, 1), line, @patience[line])
  }

pub fn Ringer.new(rating: Rating) -> Ringer {
  Ringer { generator: Generator.new(rating), queue: Queue.new() }
}

pub fn Ringer.call(edit self, lines: Lines, rhythm: Rhythm, is_urgent: Bool = false) {
  proved require lines & @called == 0
  claim @called == old @called | lines
  claim @urgent == if is_urgent { old @urgent | lines } else { old @urgent & ~lines }
  claim every line in 0..line_count {
    if has(lines, line) {
      @rhythms[line] == rhythm and @waits[line] == 0 and not has(@trusted(), line)
    } else {
      keeps_turn(old self, self, line)
    }
  }

  var left = lines
  while left != 0 {
    decreases left
    invariant left & ~lines == 0
    invariant every n in 0..line_count {
      if has(lines & ~left, n) {
        @rhythms[n] == rhythm and @waits[n] == 0
      } else {
        @rhythms[n] == (old @rhythms)[n] and @waits[n] == (old @waits)[n]
      }
    }

    line = lowest(left)
    left = without_lowest(left)
    @rhythms[line] = rhythm
    @waits[line] = 0
  }

  @called |= lines
  @urgent = if is_urgent { @urgent | lines } else { @urgent & ~lines }
  proof no_more_ahead(@queue, @queue, old @rhythms, @rhythms)
}

pub fn Ringer.stop(edit self, lines: Lines) {
  claim @called == old @called & ~lines
  claim @measured == old @measured & ~lines
  claim @generator.booked == old @generator.booked & ~lines
  claim @generator.loads == old @generator.loads
  claim @generator.in_burst == old @generator.in_burst & ~lines
  claim every line in 0..line_count { has(lines, line) or keeps_turn(old self, self, line) }

  var left = lines & @called
  while left != 0 {
    decreases left
    invariant left & ~lines == 0
    invariant every n in 0..line_count {
      @generator.plans[n] == if has(lines & ~left, n) { 0 } else { (old @generator.plans)[n] }
    }

    invariant @generator.in_burst == old @generator.in_burst & (left | ~lines)
    invariant @generator.booked == old @generator.booked & (left | ~lines)

    line = lowest(left)
    left = without_lowest(left)
    @generator.release(line)
  }

  @queue.leave(lines)
  proof no_more_ahead(old @queue, @queue, @rhythms, @rhythms)
  @called &= ~lines
  @measured &= ~lines
}

// The called lines that are waiting for a ring, whether or not they've been measured for it yet.
pub fn Ringer.between_rings(self) -> Lines {
  claim result & @generator.in_burst == 0

  @called & ~@generator.booked
}

// The lines whose last ring's period will be up by the next step, which could start another.
pub fn Ringer.falling_due(self) -> Lines {
  claim every line in 0..line_count { has(result, line) == @is_falling_due(line) }

  if @tick < slot_ticks - 1 { 0 } else { bitmask_x32(line => @waits[line] <= 1) }
}

// Takes the load of a line that's between rings. Returns false, and ends the call, if the generator
// couldn't ring that line even by itself.
pub fn Ringer.set_load(edit self, line: Line, load: Load) -> Bool {
  claim result == (load <= @generator.rating)
  claim @called == if result { old @called } else { old @called & ~only(line) }
  claim @generator.loads == (old @generator.loads).with_item_at(line, load)
  claim @measured == (old @measured | only(line)) & @called
  claim @generator.booked == old @generator.booked & ~only(line)
  claim @generator.in_burst == old @generator.in_burst & ~only(line)
  claim every other in 0..line_count {
    if other != line and has(@trusted(), other) { has((old self).trusted(), other) }
  }

  claim every other in 0..line_count { other == line or keeps_turn(old self, self, other) }
  claim has(old @generator.booked, line) or keeps_ring(old self, self, line)

  // A line that's measured again keeps its place.
  claim if result and has(old @measured, line) { keeps_turn(old self, self, line) }

  fits = load <= @generator.rating
  if not fits { @stop(only(line)) }
  @generator.set_load(line, load)
  @measured |= only(line) & @called
  fits
}

pub fn Ringer.step(edit self) {
  claim @trusted() & ~(old self).trusted() == 0
  claim @measured & ~(old @measured) == 0
  claim @generator.loads == old @generator.loads
  claim every line in 0..line_count { moves_on(old self, self, line) }

  if @tick < slot_ticks - 1 { @tick += 1 } else { @begin_slot() }
}

fn Ringer.begin_slot(edit self) {
  proved require @tick == slot_ticks - 1
  claim every line in 0..line_count { moves_on(old self, self, line) }
  claim @trusted() & ~(old self).trusted() == 0
  claim @measured & ~(old @measured) == 0
  claim @generator.loads == old @generator.loads

  // Only an urgent ring starts ahead of a line that was waiting before it, and only of a routine
  // one.
  claim every line in 0..line_count {
    if has(old @measured & ~@measured, line) {
      passes_fairly(@urgent, line, (old @queue).already_waiting(line) & @queue.members)
    }
  }

  @tick = 0
  @generator.advance()
  wear_down(edit @patience, @queue.members)
  @queue.join(@measured & count_down(edit @waits))
  spec start = self

  while front(@queue, @urgent, @rhythms, @patience) is some(line) {
    decreases @queue.members
    invariant @queue.members & ~start.queue.members == 0

    // A line that has just joined is sure to be in time once any ring is booked.
    invariant every n in 0..line_count {
      @patience[n] == longest_wait_slots
        or is_in_time(@queue, @rhythms, @generator.busy_slots, n, @patience[n])
    }

    invariant every n in 0..line_count {
      if has(start.queue.members & ~@queue.members, n) {
        not has(@measured, n)
          and @waits[n] == @rhythms[n].period
          and @generator.plans[n] == @rhythms[n].bursts
      } else {
        has(@measured, n) == has(old @measured, n)
          and @waits[n] == start.waits[n]
          and @generator.plans[n] == start.generator.plans[n]
      }
    }

    invariant every n in 0..line_count {
      if has(start.queue.members & ~@queue.members, n) {
        passes_fairly(@urgent, n, @queue.before(n))
      }
    }

    invariant @queue.members & ~@measured == 0
    invariant @generator.booked & @measured == 0
    invariant @measured & ~(old @measured) == 0
    invariant (@measured | @generator.booked) & ~(old self).trusted() == 0

    spec waiting = @queue
    if not @generator.book(line, @rhythms[line].bursts) { break }
    @queue.leave(only(line))
    prove @queue.members < waiting.members
    proof passes_stay_fair(waiting, @queue, @urgent, line)
    proof one_ring_fewer(waiting, @queue, @rhythms, line)
    @measured &= ~only(line)
    @waits[line] = @rhythms[line].period
  }

  // Lines are only left waiting if another rings.
  prove @queue.members == 0 or @generator.booked != 0
  proof someone_rings(@generator, @measured, @queue.members)
  proof longest_wait_is_enough(@queue, @rhythms)
  proof passes_were_fair(old @queue, start.queue, @queue, @urgent)
}

// The line whose ring has to start before any other can. That's the first urgent one, unless a line
// that it would pass might then run out of patience.
fn front(
  waiting: Queue,
  urgent: Lines,
  rhythms: [Rhythm; line_count],
  patience: [Patience; line_count],
) -> Line? {
  claim (result is none) == (waiting.members == 0)
  claim if result is some(line) {
    has(waiting.members, line) and passes_fairly(urgent, line, waiting.before(line))
  }

  claim if waiting.members & urgent == 0 { result == waiting.first() }
  claim if waiting.first(urgent) is some(line) {
    result == if may_pass(waiting, rhythms, patience, line) { line } else { waiting.first() }
  }

  // Whichever line it is, nobody is made late by it.
  claim if result is some(line) {
    every other in 0..line_count {
      if has(waiting.members, other) and other != line {
        has(waiting.before(other), line)
          or is_in_time(waiting, rhythms, rhythms[line].length(), other, patience[other])
      }
    }
  }

  if waiting.members & urgent == 0 { return waiting.first() }
  line = try waiting.first(urgent)

  // A load can grow while its line waits, so no two rings are sure to fit together.
  var left = waiting.before(line), slots = rhythms[line].length()
  while waiting.first(left) is some(passed) {
    decreases left
    invariant left & ~waiting.before(line) == 0
    invariant 0
      <= slots
      == rhythms[line].length() + total_length(waiting.before(line) & ~left, rhythms)
    invariant every n in 0..line_count {
      if has(left, n) { waiting.before(line) & ~left & ~waiting.before(n) == 0 }
    }

    invariant every n in 0..line_count {
      if has(waiting.before(line) & ~left, n) {
        is_in_time(waiting, rhythms, rhythms[line].length(), n, patience[n])
      }
    }

    proof queue.is_in_one_order(waiting, passed, line)
    prove waiting.before(passed) == waiting.before(line) & ~left
    proof one_more(
      waiting.before(line) & ~left,
      waiting.before(line) & ~(left & ~only(passed)),
      rhythms,
      passed,
    )
    if slots > patience[passed] { return waiting.first() }
    slots += rhythms[passed].length()
    left &= ~only(passed)
  }

  line
}

// Takes a slot off the patience of the lines that are queued. The rest have all of theirs.
simd fn wear_down(edit patience: [Patience; line_count], queued: Lines) {
  proved require every line in 0..line_count { not has(queued, line) or patience[line] > 0 }
  claim every line in 0..line_count {
    patience[line] == if has(queued, line) { (old patience)[line] - 1 } else { longest_wait_slots }
  }

  for line in 0..line_count {
    patience[line] = if has(queued, line) { patience[line] - 1 } else { longest_wait_slots }
  }
}

// Takes a slot off each wait that isn't over. Returns the lines whose waits are now over.
simd fn count_down(edit waits: [u16; line_count]) -> Lines {
  claim every line in 0..line_count { waits[line] == max((old waits)[line] - 1, 0) }
  claim every line in 0..line_count { has(result, line) == (waits[line] == 0) }

  for line in 0..line_count { waits[line] -= u16(waits[line] > 0) }
  bitmask_x32(line => waits[line] == 0)
}
