// Finds shorted lines, cuts their power, and tries them again now and then.
//
// A short that only shows under ringing silences its own ring, and the line can then be calm until
// the next. So those ticks are also counted by themselves, as hits, which calm doesn't clear.

import ./bit_sets { has, lowest, only, without_lowest }
import ./hits { Hits }
import ./lines { Line, Lines, line_count }
import ./timing { Ticks, Timing }

pub data Changes { shorted: Lines = 0, repaired: Lines = 0 }

pub type Wiring =
  | sound
  // The line has power, and hasn't yet been free of overcurrent for long enough to be trusted.
  | on_trial(Trial)
  // The power is off for this many more ticks.
  | cut(Ticks)

// Overloaded ticks add up until the line is calm, so a short that flickers is still found.
pub data Trial { overloaded: u16 = 0, calm: u16 = 0 }

pub type Shorts {
  pub readonly timing: Timing,
  // The lines that were reported as shorted, and haven't been repaired since.
  pub readonly shorted: Lines = 0,
  // The lines whose wiring is `cut`, and those whose wiring isn't `sound`.
  pub readonly cut: Lines = 0,
  watched: Lines = 0,
  pub readonly wiring: [Wiring; line_count] = [:sound; line_count],
  pub readonly hits: Hits = Hits.new(),
}
  claim @cut & ~@shorted == 0
  claim @shorted & ~@watched == 0
  claim every line in 0..line_count { has(@cut, line) == (@wiring[line] is :cut(_)) }
  claim every line in 0..line_count { has(@watched, line) == (@wiring[line] is not :sound) }

// What a tick does to one line.
pub spec fn follows_rules(
  was: Shorts,
  now: Shorts,
  line: Line,
  is_overloaded: Bool,
  was_ringing: Bool,
) -> Bool {
  timing = was.timing
  is_hit = was_ringing and is_overloaded
  hits = if was_ringing and not is_overloaded { 0 } else { was.hits.counts[line] + Int(is_hit) }
  wiring: Wiring = if is_hit and hits >= timing.short {
    :cut(timing.retry)
  } else {
    was.wiring[line].next(is_overloaded, is_last_hit: false, timing: timing)
  }

  now.wiring[line] == wiring and now.hits.counts[line] == if wiring is :cut(_) { 0 } else { hits }
}

pub fn Shorts.new(timing: Timing) -> Shorts { Shorts { timing } }

// Takes one tick's reading of which lines draw too much current, and the lines that the tick before
// left ringing.
pub fn Shorts.step(edit self, overcurrent: Lines, ringing: Lines) -> Changes {
  proved require ringing & @cut == 0
  claim result.shorted == @shorted & ~(old @shorted)
  claim result.repaired == old @shorted & ~@shorted
  claim every line in 0..line_count {
    follows_rules(old self, self, line, has(overcurrent, line), has(ringing, line))
  }

  // A line counts as shorted from its first cut until it's sound again.
  claim every line in 0..line_count {
    has(@shorted, line)
      == (@wiring[line] is :cut(_) or (has(old @shorted, line) and @wiring[line] is not :sound))
  }

  // This is only for speed. Shorts are rare, so on most ticks the rest would change nothing.
  if (overcurrent | @watched) == 0 and (ringing & @hits.lines) == 0 { return Changes {} }

  hit = ringing & overcurrent
  last_hit = @hits.last_among(hit, @timing.short)
  (cut, watched) = step_wiring(edit @wiring, @watched, overcurrent, last_hit, @timing)
  @hits.count(hit, cleared: (ringing & ~overcurrent) | cut)
  changes = Changes { shorted: cut & ~@shorted, repaired: @shorted & ~watched }
  (@shorted, @cut, @watched) = ((@shorted | cut) & watched, cut, watched)
  changes
}

// Moves each line's wiring on by a tick. Returns the lines whose wiring is now `cut`, and those
// whose wiring isn't `sound`.
inline fn step_wiring(
  edit wiring: [Wiring; line_count],
  watched: Lines,
  overcurrent: Lines,
  last_hit: Lines,
  timing: Timing,
) -> (Lines, Lines) {
  proved require every line in 0..line_count { has(watched, line) or wiring[line] is :sound }
  claim result.0 & ~result.1 == 0
  claim every line in 0..line_count {
    wiring[line] == (old wiring)[line].next(has(overcurrent, line), has(last_hit, line), timing)
      and has(result.0, line) == (wiring[line] is :cut(_))
      and has(result.1, line) == (wiring[line] is not :sound)
  }

  // Any other line is sound and stays so, and is only left out for speed.
  visited = overcurrent | watched
  var left = visited, cut: Lines = 0, sound: Lines = 0
  while left != 0 {
    decreases left
    invariant (left | cut | sound) & ~visited == 0
      and cut & sound == 0
      and left & (cut | sound) == 0
    invariant every n in 0..line_count {
      wiring[n]
        == if has(left, n) {
          (old wiring)[n]
        } else {
          (old wiring)[n].next(has(overcurrent, n), has(last_hit, n), timing)
        }
    }

    invariant every n in 0..line_count {
      has(cut, n) == (not has(left, n) and wiring[n] is :cut(_))
    }

    invariant every n in 0..line_count {
      has(sound, n) == (has(visited & ~left, n) and wiring[n] is :sound)
    }

    line = lowest(left)
    left = without_lowest(left)
    next = wiring[line].next(has(overcurrent, line), has(last_hit, line), timing)
    wiring[line] = next
    if next is :sound { sound |= only(line) }
    if next is :cut(_) { cut |= only(line) }
  }

  (cut, visited & ~sound)
}

inline fn Wiring.next(self, is_overloaded: Bool, is_last_hit: Bool, timing: Timing) -> Wiring {
  match self {
    :sound => if is_overloaded { Trial {}.next(true, is_last_hit, timing) } else { :sound }
    :on_trial(trial) => trial.next(is_overloaded, is_last_hit, timing)
    :cut(ticks) => if ticks == 1 { :on_trial(Trial {}) } else { :cut(ticks - 1) }
  }
}

// This is the only place where a line is cut off.
inline fn Trial.next(self, is_overloaded: Bool, is_last_hit: Bool, timing: Timing) -> Wiring {
  if is_overloaded {
    if is_last_hit or @overloaded >= timing.short - 1 { return :cut(timing.retry) }
    :on_trial(Trial { overloaded: @overloaded + 1, calm: 0 })
  } else {
    if @calm >= timing.calm - 1 { return :sound }
    :on_trial(Trial { overloaded: @overloaded, calm: @calm + 1 })
  }
}
