// Books the ringing generator's capacity, a ring at a time. Nothing rings unless it's booked here.

import masks { bitmask_x32 }
import ./bit_sets { has, only }
import ./lines { Line, Lines, line_count }
import ./rhythm { Bursts, Slot, horizon }

// A ringer's load, in hundredths of a ringer equivalence number (REN). An old bell phone is 100.
pub type Load = u16

// The meter gives this reading for any load that's too heavy for it, so no rating can cover it.
pub const off_scale: Load = 65_535

pub type Rating = u16 where it < off_scale

pub type Generator {
  pub readonly rating: Rating,
  pub readonly loads: [Load; line_count] = [0; line_count],
  // What's left of each line's ring. Bit 0 is the present slot.
  pub readonly plans: [Bursts; line_count] = [0; line_count],
  // The lines that are booked for a burst in the present slot. The driver may still silence them.
  pub readonly in_burst: Lines = 0,
  // The lines that are partway through a ring, even if they're between two of its bursts.
  pub readonly booked: Lines = 0,
  // The capacity that isn't booked, from the present slot on.
  room: [Load; horizon],
  // Every ring that's booked is over within this many slots.
  pub readonly busy_slots: ProofOnly<Int> = proof_only(0),
}
  // No slot is ever overbooked.
  claim every slot in 0..horizon { @room[slot] + planned_load(@plans, @loads, slot) == @rating }
  claim every line in 0..line_count { has(@in_burst, line) == has(@plans[line], 0) }
  claim every line in 0..line_count { has(@booked, line) == (@plans[line] != 0) }
  claim @in_burst & ~@booked == 0
  claim 0 <= @busy_slots <= horizon
  claim every line in 0..line_count { @plans[line].bit_width() <= @busy_slots }

spec fn planned_load(plans: [Bursts], loads: [Load], slot: Slot) -> Int {
  require plans.size == line_count, loads.size == line_count
  claim result >= 0

  range_list(0, line_count).sum(line => if has(plans[line], slot) { Int(loads[line]) } else { 0 })
}

// The combined load of some lines.
pub spec fn load_of(lines: Lines, loads: [Load; line_count]) -> Int {
  range_list(0, line_count).sum(line => if has(lines, line) { Int(loads[line]) } else { 0 })
}

// Any of the lines that are booked to ring now can ring together.
pub proof fn is_within_rating(generator: Generator, lines: Lines) {
  require lines & ~generator.in_burst == 0
  claim load_of(lines, generator.loads) <= generator.rating

  prove planned_load(generator.plans, generator.loads, 0) <= generator.rating
}

pub fn Generator.new(rating: Rating) -> Generator { Generator { rating, room: [rating; horizon] } }

// Starts a ring in the present slot, if the line has none and there's room for all of its bursts.
pub simd fn Generator.book(edit self, line: Line, bursts: Bursts) -> Bool {
  // A ring is only refused if it wouldn't fit.
  claim result
    == (old @plans[line] == 0 and every slot in 0..horizon {
      if has(bursts, slot) {
        planned_load(old @plans, @loads, slot) + @loads[line] <= @rating
      }
    })

  claim @plans == if result { (old @plans).with_item_at(line, bursts) } else { old @plans }
  claim @booked & ~only(line) == old @booked & ~only(line)
  claim result or @booked == old @booked
  claim @busy_slots
    == if result { max(old @busy_slots, bursts.bit_width()) } else { old @busy_slots }

  // A phone that isn't too heavy can always have an idle generator.
  claim if old @booked == 0 and @loads[line] <= @rating { result }

  load = @loads[line]
  full = bitmask_x32(slot => @room[slot] < load)
  if @plans[line] != 0 or (bursts & full) != 0 { return false }

  take_room(edit @room, bursts, load)
  @plans[line] = bursts
  @busy_slots = proof_only(max(@busy_slots, bursts.bit_width()))
  if has(bursts, 0) { @in_burst |= only(line) }
  if bursts != 0 { @booked |= only(line) }
  proof one_plan_changed(old @plans, @plans, @loads, line)
  true
}

// Gives up the rest of a line's ring.
pub simd fn Generator.release(edit self, line: Line) {
  claim @plans == (old @plans).with_item_at(line, 0)
  claim @booked == old @booked & ~only(line)
  claim @in_burst == old @in_burst & ~only(line)

  spec released = @plans.with_item_at(line, 0)
  proof one_plan_changed(@plans, released, @loads, line)
  return_room(edit @room, @plans[line], @loads[line])
  @plans[line] = 0
  @in_burst &= ~only(line)
  @booked &= ~only(line)
}

inline fn take_room(edit room: [Load; horizon], bursts: Bursts, load: Load) {
  proved require every slot in 0..horizon { share(bursts, load, slot) <= room[slot] }
  claim every slot in 0..horizon { room[slot] == (old room)[slot] - share(bursts, load, slot) }

  for slot in 0..horizon { room[slot] -= share(bursts, load, slot) }
}

inline fn return_room(edit room: [Load; horizon], bursts: Bursts, load: Load) {
  proved require every slot in 0..horizon { room[slot] + share(bursts, load, slot) <= off_scale }
  claim every slot in 0..horizon { room[slot] == (old room)[slot] + share(bursts, load, slot) }

  for slot in 0..horizon { room[slot] += share(bursts, load, slot) }
}

inline fn share(bursts: Bursts, load: Load, slot: Slot) -> Load {
  if has(bursts, slot) { load } else { 0 }
}

proof fn one_plan_changed(before: [Bursts], after: [Bursts], loads: [Load], line: Line) {
  require before.size == line_count, loads.size == line_count
  require after.size == line_count,
    every other in 0..line_count { other == line or after[other] == before[other] }
  claim every slot in 0..horizon {
    planned_load(after, loads, slot) - share(after[line], loads[line], slot)
      == planned_load(before, loads, slot) - share(before[line], loads[line], slot)
  } by {
    sum_differs_at(
      range_list(0, line_count),
      line,
      n => if has(after[n], slot) { Int(loads[n]) } else { 0 },
      n => if has(before[n], slot) { Int(loads[n]) } else { 0 },
    )
  }
}

// A ring that was booked for the old load might not fit the new one, so it's given up.
pub fn Generator.set_load(edit self, line: Line, load: Load) {
  claim @plans == (old @plans).with_item_at(line, 0)
  claim @loads == (old @loads).with_item_at(line, load)
  claim @booked == old @booked & ~only(line)
  claim @in_burst == old @in_burst & ~only(line)

  @release(line)
  @loads[line] = load
}

// Moves on to the next slot.
pub simd fn Generator.advance(edit self) {
  claim @booked & ~(old @booked) == 0
  claim every line in 0..line_count { @plans[line] == (old @plans)[line] >> 1 }
  claim @busy_slots == max(old @busy_slots - 1, 0)

  for line in 0..line_count { @plans[line] >>= 1 }
  for slot in 0..horizon - 1 { @room[slot] = @room[slot + 1] }
  @room[horizon - 1] = @rating
  @busy_slots = proof_only(max(@busy_slots - 1, 0))
  @in_burst = bitmask_x32(line => has(@plans[line], 0))
  @booked = bitmask_x32(line => @plans[line] != 0)
}
