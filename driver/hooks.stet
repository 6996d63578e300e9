// Tells lifts, flashes and hang-ups apart, on all the lines at once.
//
// A break lasts from one stretch of steady current to the next, so a bouncing contact can't split
// it in two. Its length goes up for each tick without current and down for each tick with it, so
// crackle doesn't add up.

import masks { bitmask_x32 }
import ./bit_sets { has }
import ./lines { Line, Lines, all_lines, line_count }
import ./timing { Timing }

pub data Changes { lifted: Lines = 0, flashed: Lines = 0, hung_up: Lines = 0 }

pub type Hooks {
  pub readonly timing: Timing,
  // The phones that have been lifted, and haven't hung up since.
  pub readonly off_hook: Lines = 0,
  // The lines that had current at the last tick, and those that had none.
  closed: Lines = 0,
  open: Lines = 0,
  // How long each line has been that way, up to `timing.settle`, and the lines that have got there.
  held: [u16; line_count] = [0; line_count],
  steady: Lines = 0,
  // The length so far of each lifted phone's break.
  broken: [u16; line_count] = [0; line_count],
  // The lines whose break has reached `timing.shortest_flash`, even if it has fallen back since.
  long_enough: Lines = 0,
}
  claim @closed & @open == 0
  claim @steady & @closed & ~@off_hook == 0
  claim @long_enough & (~@off_hook | (@steady & @closed)) == 0
  claim every line in 0..line_count {
    has(@steady, line) == (has(@closed | @open, line) and @held[line] == @timing.settle)
  }
  claim every line in 0..line_count { @held[line] <= @timing.settle }
  claim every line in 0..line_count { @broken[line] < @timing.hang_up }
  claim every line in 0..line_count {
    if @broken[line] > 0 { has(@off_hook & ~(@steady & @closed), line) }
  }

// For how many ticks in a row a line has had current, up to `timing.settle`.
pub spec fn Hooks.current_ticks(self, line: Line) -> Int {
  if has(@closed, line) { @held[line] } else { 0 }
}

// The same, of ticks with no current.
pub spec fn Hooks.quiet_ticks(self, line: Line) -> Int {
  claim 0 <= result <= @timing.settle
  claim has(@idle(), line) == (result == @timing.settle and not has(@off_hook, line))

  if has(@open, line) { @held[line] } else { 0 }
}

pub spec fn Hooks.break_length(self, line: Line) -> Int { @broken[line] }

pub spec fn Hooks.is_long_enough(self, line: Line) -> Bool { has(@long_enough, line) }

// What a tick does to one line.
pub spec fn follows_rules(
  was: Hooks,
  now: Hooks,
  changes: Changes,
  line: Line,
  is_closed: Bool,
  is_open: Bool,
  is_shorted: Bool,
) -> Bool {
  current_ticks = if is_closed {
    min(was.current_ticks(line) + 1, Int(was.timing.settle))
  } else {
    0
  }

  is_made = current_ticks == was.timing.settle
  was_off_hook = has(was.off_hook, line)
  length = max(was.break_length(line) + Int(is_open and was_off_hook) - Int(is_closed), 0)
  is_hang_up = length == was.timing.hang_up
  is_over = is_made or is_hang_up or is_shorted

  has(changes.lifted, line) == (is_made and not was_off_hook)
    and has(changes.flashed, line) == (is_made and was.is_long_enough(line))
    and has(changes.hung_up, line) == is_hang_up
    and has(now.off_hook, line) == ((was_off_hook or is_made) and not is_hang_up and not is_shorted)
    and now.current_ticks(line) == current_ticks
    and now.quiet_ticks(line)
      == (if is_open { min(was.quiet_ticks(line) + 1, Int(was.timing.settle)) } else { 0 })
    and now.break_length(line) == (if is_over { 0 } else { length })
    and now.is_long_enough(line)
      == (not is_over and (was.is_long_enough(line) or length >= was.timing.shortest_flash))
}

pub fn Hooks.new(timing: Timing, off_hook: Lines = 0) -> Hooks { Hooks { timing, off_hook } }

// The lines that are on hook, and have steadily had no current. One tick of current takes a line
// out of these, and a bouncing contact keeps it out.
pub fn Hooks.idle(self) -> Lines { @steady & @open & ~@off_hook }

// Takes one tick's reading. A line with overcurrent says nothing about its hook, so that tick
// counts neither as current nor as a break. A shorted line is put back on hook, with no event.
pub fn Hooks.step(edit self, current: Lines, overcurrent: Lines, shorted: Lines) -> Changes {
  claim @idle() & (current | overcurrent | shorted) == 0
  claim @off_hook == (old @off_hook | result.lifted) & ~(result.hung_up | shorted)
  claim (result.flashed | result.hung_up) & ~(old @off_hook) == 0
  claim (result.lifted & old @off_hook) | (result.flashed & result.hung_up) == 0
  claim (result.lifted | result.flashed | result.hung_up) & (overcurrent | shorted) == 0
  claim every line in 0..line_count {
    follows_rules(
      old self,
      self,
      result,
      line,
      has(current & ~(overcurrent | shorted), line),
      has(~(current | overcurrent | shorted), line),
      has(shorted, line),
    )
  }

  readable = ~(overcurrent | shorted)
  closed = readable & current
  open = readable & ~current
  unchanged = (closed & @closed) | (open & @open)

  // On most ticks no line has anything to time.
  if (unchanged & @steady) == all_lines and (open & @off_hook) == 0 { return Changes {} }

  steady = count_held(edit @held, unchanged, @timing.settle) & readable
  made = steady & closed
  ended = made | shorted
  (long_enough, hung_up) = count_breaks(edit @broken, open & @off_hook, closed, ended, @timing)
  changes = Changes { lifted: made & ~@off_hook, flashed: made & @long_enough, hung_up }
  (@closed, @open, @steady) = (closed, open, steady)
  @long_enough = (@long_enough | long_enough) & ~(ended | hung_up)
  @off_hook = (@off_hook | made) & ~(hung_up | shorted)
  changes
}

// Adds a tick for the unchanged lines, and starts the others again. Returns the steady lines.
simd fn count_held(edit held: [u16; line_count], unchanged: Lines, settle: u16) -> Lines {
  require settle > 0
  claim every line in 0..line_count {
    held[line] == if has(unchanged, line) { min((old held)[line] + 1, settle) } else { 1 }
  }

  claim every line in 0..line_count { has(result, line) == (held[line] == settle) }

  for line in 0..line_count {
    held[line] = if has(unchanged, line) { min(held[line], settle - 1) + 1 } else { 1 }
  }

  bitmask_x32(line => held[line] == settle)
}

// Counts a tick for or against each break, and forgets those that have ended or are now hang-ups.
// Returns the lines whose breaks are now long enough for a flash, and those that hung up.
simd fn count_breaks(
  edit broken: [u16; line_count],
  growing: Lines,
  shrinking: Lines,
  ended: Lines,
  timing: Timing,
) -> (Lines, Lines) {
  proved require growing & shrinking == 0
  claim every line in 0..line_count {
    length = max((old broken)[line] + Int(has(growing, line)) - Int(has(shrinking, line)), 0)
    has(result.0, line) == (broken[line] >= timing.shortest_flash)
      and has(result.1, line) == (has(growing, line) and length >= timing.hang_up)
      and broken[line] == if has(ended | result.1, line) { 0 } else { length }
  }

  hung_up = growing & bitmask_x32(line => broken[line] >= timing.hang_up - 1)
  for line in 0..line_count {
    broken[line] = if has(ended | hung_up, line) {
      0
    } else {
      (broken[line] + u16(has(growing, line))).saturating_sub(u16(has(shrinking, line)))
    }
  }

  (bitmask_x32(line => broken[line] >= timing.shortest_flash), hung_up)
}
