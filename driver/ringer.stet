// Decides which of the called phones ring when.
//
// Each ring is booked by itself. A line is measured, waits until its next ring is due, joins a
// queue, and starts once it's at the front and the generator has room for all of that ring. A line
// that had to wait counts its period from its late start, so rhythms that collide slide apart until
// they fit, and then stay that way. Nobody passes the front line, so a heavy one isn't starved.

import masks { bitmask_x32 }
import ./generator { Generator, Load, Rating }
import ./lines { Line, Lines, has, line_count, lowest, only, without_lowest }
import ./queue { Queue }
import ./rhythm { Rhythm, slot_ticks, standard }

type TickInSlot = Int where 0 <= it < slot_ticks

pub type Ringer {
  pub readonly generator: Generator,
  // The lines that have a call waiting to be answered.
  pub readonly called: Lines = 0,
  // The called lines whose load has been measured since their last ring began.
  pub readonly measured: Lines = 0,
  rhythms: [Rhythm; line_count] = [standard; line_count],
  // The slots until each line's next ring is due.
  waits: [u16; line_count] = [0; line_count],
  queue: Queue,
  tick: TickInSlot = 0,
}
  claim (@generator.booked | @measured | @queue.members) & ~@called == 0
  // A line only queues once it's been measured, and each ring uses up its measurement.
  claim @queue.members & ~@measured == 0
  claim @generator.booked & @measured == 0

// The lines whose loads the ringer is counting on.
pub spec fn Ringer.trusted(self) -> Lines { @measured | @generator.booked }

pub fn Ringer.new(rating: Rating) -> Ringer {
  Ringer { generator: Generator.new(rating), queue: Queue.new() }
}

pub fn Ringer.call(edit self, line: Line, rhythm: Rhythm) {
  @called |= only(line)
  @rhythms[line] = rhythm
  @waits[line] = 0
}

pub fn Ringer.stop(edit self, lines: Lines) {
  claim @called == old @called & ~lines
  claim @measured == old @measured & ~lines
  claim @generator.booked == old @generator.booked & ~lines
  claim @generator.loads == old @generator.loads
  claim @generator.ringing == old @generator.ringing & ~lines

  var left = lines & @called
  while left != 0 {
    decreases left
    invariant left & ~lines == 0
    invariant @generator.ringing == old @generator.ringing & (left | ~lines)
    invariant @generator.booked == old @generator.booked & (left | ~lines)

    line = lowest(left)
    left = without_lowest(left)
    @generator.release(line)
  }

  @queue.leave(lines)
  @called &= ~lines
  @measured &= ~lines
}

// The lines that are between rings, and can't have another until they've been measured.
pub fn Ringer.unmeasured(self) -> Lines {
  claim result & @generator.ringing == 0

  @called & ~@measured & ~@generator.booked
}

// Takes the load of an unmeasured line. Returns false, and ends the call, if the generator couldn't
// ring that line even by itself.
pub fn Ringer.set_load(edit self, line: Line, load: Load) -> Bool {
  claim result == (load <= @generator.rating)
  claim @called == if result { old @called } else { old @called & ~only(line) }
  claim @generator.loads == (old @generator.loads).with_item_at(line, load)
  claim @measured == (old @measured | only(line)) & @called
  claim @generator.booked == old @generator.booked & ~only(line)
  claim @generator.ringing == old @generator.ringing & ~only(line)
  claim every other in 0..line_count {
    if other != line and has(@trusted(), other) { has((old self).trusted(), other) }
  }

  @generator.set_load(line, load)
  if load > @generator.rating {
    @stop(only(line))
    return false
  }

  @measured |= only(line) & @called
  true
}

pub fn Ringer.step(edit self) {
  claim @trusted() & ~(old self).trusted() == 0
  claim @measured & ~(old @measured) == 0
  claim @generator.loads == old @generator.loads

  if @tick < slot_ticks - 1 {
    @tick += 1
  } else {
    @tick = 0
    @begin_slot()
  }
}

fn Ringer.begin_slot(edit self) {
  claim @trusted() & ~(old self).trusted() == 0
  claim @measured & ~(old @measured) == 0
  claim @generator.loads == old @generator.loads

  @generator.advance()
  @queue.join(@measured & count_down(edit @waits))
  for _ in 0..line_count {
    invariant @queue.members & ~@measured == 0
    invariant @generator.booked & @measured == 0
    invariant @measured & ~(old @measured) == 0
    invariant (@measured | @generator.booked) & ~(old self).trusted() == 0

    line = @queue.first() else break
    if not @generator.book(line, @rhythms[line].bursts) { break }
    @queue.leave(only(line))
    @measured &= ~only(line)
    @waits[line] = @rhythms[line].period
  }
}

// Takes a slot off each wait that isn't over. Returns the lines whose waits are now over.
simd fn count_down(edit waits: [u16; line_count]) -> Lines {
  for line in 0..line_count { waits[line] -= u16(waits[line] > 0) }
  bitmask_x32(line => waits[line] == 0)
}
