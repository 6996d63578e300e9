// Finds shorted lines, cuts their power, and tries them again now and then.
//
// A short that only shows under ringing silences its own ring, and the line can then be calm until
// the next. So those ticks are also counted by themselves, as hits, which calm doesn't clear.

import masks { bitmask_x32 }
import ./lines { Line, Lines, has, line_count, lowest, only, without_lowest }
import ./timing { Ticks, Timing }

pub data Changes { shorted: Lines = 0, repaired: Lines = 0 }

pub type Wiring =
  | sound
  // The line has power, and hasn't yet been free of overcurrent for long enough to be trusted.
  | on_trial(Trial)
  // The power is off for this many more ticks.
  | cut(Ticks)

// Overloaded ticks add up until the line is calm, so a short that flickers is still found.
pub data Trial { overloaded: u16 = 0, calm: u16 = 0 }

pub type Shorts {
  pub readonly timing: Timing,
  // The lines that were reported as shorted, and haven't been repaired since.
  pub readonly shorted: Lines = 0,
  // The lines whose wiring is `cut`, and those whose wiring isn't `sound`.
  pub readonly cut: Lines = 0,
  watched: Lines = 0,
  pub readonly wiring: [Wiring; line_count] = [:sound; line_count],
  // How many times in a row each line has been rung into overcurrent, and the lines with any.
  pub readonly hits: [u16; line_count] = [0; line_count],
  with_hits: Lines = 0,
}
  claim @cut & ~@shorted == 0
  claim @shorted & ~@watched == 0
  claim every line in 0..line_count { has(@cut, line) == (@wiring[line] is :cut(_)) }
  claim every line in 0..line_count { has(@watched, line) == (@wiring[line] is not :sound) }
  claim every line in 0..line_count { has(@with_hits, line) == (@hits[line] > 0) }

// What a tick does to one line.
pub spec fn follows_rules(
  was: Shorts,
  now: Shorts,
  line: Line,
  is_overloaded: Bool,
  was_ringing: Bool,
) -> Bool {
  timing = was.timing
  is_hit = was_ringing and is_overloaded
  hits = if was_ringing and not is_overloaded { 0 } else { was.hits[line] + Int(is_hit) }
  wiring: Wiring = if is_hit and hits >= timing.short {
    :cut(timing.retry)
  } else {
    was.wiring[line].next(is_overloaded, timing)
  }

  now.wiring[line] == wiring and now.hits[line] == if wiring is :cut(_) { 0 } else { hits }
}

pub fn Shorts.new(timing: Timing) -> Shorts { Shorts { timing } }

// Takes one tick's reading of which lines draw too much current, and the lines that the tick before
// left ringing.
pub fn Shorts.step(edit self, overcurrent: Lines, ringing: Lines) -> Changes {
  claim result.shorted == @shorted & ~(old @shorted)
  claim result.repaired == old @shorted & ~@shorted
  claim every line in 0..line_count {
    follows_rules(old self, self, line, has(overcurrent, line), has(ringing, line))
  }

  // A line counts as shorted from its first cut until it's sound again.
  claim every line in 0..line_count {
    has(@shorted, line)
      == (@wiring[line] is :cut(_) or (has(old @shorted, line) and @wiring[line] is not :sound))
  }

  // Shorts are rare, so this only visits the lines that need it.
  if (overcurrent | @watched | (ringing & @with_hits)) == 0 { return Changes {} }
  var left = overcurrent | @watched, cut: Lines = 0, watched: Lines = 0
  while left != 0 {
    decreases left
    invariant cut & ~watched == 0
    invariant every n in 0..line_count {
      @wiring[n]
        == if has(left, n) {
          (old @wiring)[n]
        } else {
          (old @wiring)[n].next(has(overcurrent, n), @timing)
        }
    }

    invariant every n in 0..line_count {
      has(cut, n) == (not has(left, n) and @wiring[n] is :cut(_))
    }

    invariant every n in 0..line_count {
      has(watched, n) == (not has(left, n) and @wiring[n] is not :sound)
    }

    line = lowest(left)
    left = without_lowest(left)
    wiring = @wiring[line].next(has(overcurrent, line), @timing)
    @wiring[line] = wiring
    if wiring is not :sound { watched |= only(line) }
    if wiring is :cut(_) { cut |= only(line) }
  }

  // A line's last hit cuts it off, whatever its trial has come to.
  hit = ringing & overcurrent
  if hit != 0 {
    last_hit = hit & one_hit_left(@hits, @timing.short)
    cut_off(edit @wiring, last_hit, @timing.retry)
    (cut, watched) = (cut | last_hit, watched | last_hit)
  }

  cleared = (ringing & ~overcurrent) | cut
  if (hit | (cleared & @with_hits)) != 0 { @with_hits = count_hits(edit @hits, hit, cleared) }
  changes = Changes { shorted: cut & ~@shorted, repaired: @shorted & ~watched }
  (@shorted, @cut, @watched) = ((@shorted | cut) & watched, cut, watched)
  changes
}

simd fn one_hit_left(hits: [u16; line_count], short: Ticks) -> Lines {
  claim every line in 0..line_count { has(result, line) == (hits[line] + 1 >= short) }

  bitmask_x32(line => hits[line] >= short - 1)
}

fn cut_off(edit wiring: [Wiring; line_count], lines: Lines, retry: Ticks) {
  claim every line in 0..line_count {
    wiring[line] == if has(lines, line) { :cut(retry) } else { (old wiring)[line] }
  }

  for line in 0..line_count {
    if has(lines, line) { wiring[line] = :cut(retry) }
  }
}

// Adds a hit for some lines, and clears those of others. Returns the lines that now have any.
simd fn count_hits(edit hits: [u16; line_count], hit: Lines, cleared: Lines) -> Lines {
  proved require every line in 0..line_count {
    if has(hit & ~cleared, line) { hits[line] < u16.max_value() }
  }

  claim every line in 0..line_count {
    hits[line] == if has(cleared, line) { 0 } else { (old hits)[line] + Int(has(hit, line)) }
  }

  claim every line in 0..line_count { has(result, line) == (hits[line] > 0) }

  for line in 0..line_count {
    hits[line] = if has(cleared, line) { 0 } else { hits[line] + u16(has(hit, line)) }
  }

  bitmask_x32(line => hits[line] > 0)
}

pub inline fn Wiring.next(self, is_overloaded: Bool, timing: Timing) -> Wiring {
  match self {
    :sound => if is_overloaded { Trial {}.next(true, timing) } else { :sound }
    :on_trial(trial) => trial.next(is_overloaded, timing)
    :cut(ticks) => if ticks == 1 { :on_trial(Trial {}) } else { :cut(ticks - 1) }
  }
}

inline fn Trial.next(self, is_overloaded: Bool, timing: Timing) -> Wiring {
  if is_overloaded {
    if @overloaded >= timing.short - 1 { return :cut(timing.retry) }
    :on_trial(Trial { overloaded: @overloaded + 1, calm: 0 })
  } else {
    if @calm >= timing.calm - 1 { return :sound }
    :on_trial(Trial { overloaded: @overloaded, calm: @calm + 1 })
  }
}
