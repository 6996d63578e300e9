// Books the ringing generator's capacity, a ring at a time. Nothing rings unless it's booked here.

import masks { bitmask_x32 }
import ./lines { Line, Lines, has, line_count, only }
import ./rhythm { Bursts, horizon }

// A ringer's load, in hundredths of a ringer equivalence number (REN). An old bell phone is 100.
pub type Load = u16

// The meter gives this reading for any load that's too heavy for it, so no rating can cover it.
pub const off_scale: Load = 65_535

pub type Rating = u16 where it < off_scale

pub type Generator {
  pub readonly rating: Rating,
  pub readonly loads: [Load; line_count] = [0; line_count],
  // What's left of each line's ring. Bit 0 is the present slot.
  pub readonly plans: [Bursts; line_count] = [0; line_count],
  // The lines that ring in the present slot.
  pub readonly ringing: Lines = 0,
  // The lines that are partway through a ring, even if they're between two of its bursts.
  pub readonly booked: Lines = 0,
  // The capacity that isn't booked, from the present slot on.
  room: [Load; horizon],
}

pub fn Generator.new(rating: Rating) -> Generator { Generator { rating, room: [rating; horizon] } }

// Starts a ring in the present slot, if the line has none and there's room for all of its bursts.
pub simd fn Generator.book(edit self, line: Line, bursts: Bursts) -> Bool {
  load = @loads[line]
  full = bitmask_x32(slot => @room[slot] < load)
  if @plans[line] != 0 or (bursts & full) != 0 { return false }

  for slot in 0..horizon {
    @room[slot] -= if has(bursts, slot) { load } else { 0 }
  }

  @plans[line] = bursts
  if has(bursts, 0) { @ringing |= only(line) }
  if bursts != 0 { @booked |= only(line) }
  true
}

// Gives up the rest of a line's ring.
pub simd fn Generator.release(edit self, line: Line) {
  plan = @plans[line]
  load = @loads[line]
  for slot in 0..horizon {
    @room[slot] += if has(plan, slot) { load } else { 0 }
  }

  @plans[line] = 0
  @ringing &= ~only(line)
  @booked &= ~only(line)
}

// A ring that was booked for the old load might not fit the new one, so it's given up.
pub fn Generator.set_load(edit self, line: Line, load: Load) {
  @release(line)
  @loads[line] = load
}

// Moves on to the next slot.
pub simd fn Generator.advance(edit self) {
  for line in 0..line_count { @plans[line] >>= 1 }
  for slot in 0..horizon - 1 { @room[slot] = @room[slot + 1] }
  @room[horizon - 1] = @rating
  @ringing = bitmask_x32(line => has(@plans[line], 0))
  @booked = bitmask_x32(line => @plans[line] != 0)
}
