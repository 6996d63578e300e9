// Finds shorted lines, cuts their power, and tries them again now and then.

import ./lines { Lines, has, line_count, lowest, only, without_lowest }
import ./timing { Ticks, Timing }

pub data Changes { shorted: Lines = 0, repaired: Lines = 0 }

pub type Wiring =
  | sound
  // The line has power, and hasn't yet been free of overcurrent for long enough to be trusted.
  | on_trial(Trial)
  // The power is off for this many more ticks.
  | cut(Ticks)

// Overloaded ticks add up until the line is calm, so a short that flickers is still found.
pub data Trial { overloaded: u16 = 0, calm: u16 = 0 }

pub type Shorts {
  // The lines that were reported as shorted, and haven't been repaired since.
  pub readonly shorted: Lines = 0,
  // The lines whose wiring is `cut`, and those whose wiring isn't `sound`.
  pub readonly cut: Lines = 0,
  watched: Lines = 0,
  pub readonly wiring: [Wiring; line_count] = [:sound; line_count],
}
  claim @cut & ~@shorted == 0
  claim @shorted & ~@watched == 0
  claim every line in 0..line_count { has(@cut, line) == (@wiring[line] is :cut(_)) }
  claim every line in 0..line_count { has(@watched, line) == (@wiring[line] is not :sound) }

pub fn Shorts.new() -> Shorts { Shorts {} }

// Takes one tick's reading of which lines draw too much current.
pub fn Shorts.step(edit self, overcurrent: Lines, timing: Timing) -> Changes {
  claim result.shorted == @shorted & ~(old @shorted)
  claim result.repaired == old @shorted & ~@shorted
  claim every line in 0..line_count {
    @wiring[line] == (old @wiring)[line].next(has(overcurrent, line), timing)
  }

  // A line counts as shorted from its first cut until it's sound again.
  claim every line in 0..line_count {
    has(@shorted, line)
      == (@wiring[line] is :cut(_) or (has(old @shorted, line) and @wiring[line] is not :sound))
  }

  // Shorts are rare, so this only visits the lines that need it.
  if (overcurrent | @watched) == 0 { return Changes {} }
  var left = overcurrent | @watched, cut: Lines = 0, watched: Lines = 0
  while left != 0 {
    decreases left
    invariant every n in 0..line_count {
      @wiring[n]
        == if has(left, n) {
          (old @wiring)[n]
        } else {
          (old @wiring)[n].next(has(overcurrent, n), timing)
        }
    }

    invariant every n in 0..line_count {
      has(cut, n) == (not has(left, n) and @wiring[n] is :cut(_))
    }

    invariant every n in 0..line_count {
      has(watched, n) == (not has(left, n) and @wiring[n] is not :sound)
    }

    line = lowest(left)
    left = without_lowest(left)
    wiring = @wiring[line].next(has(overcurrent, line), timing)
    @wiring[line] = wiring
    if wiring is not :sound { watched |= only(line) }
    if wiring is :cut(_) { cut |= only(line) }
  }

  changes = Changes { shorted: cut & ~@shorted, repaired: @shorted & ~watched }
  (@shorted, @cut, @watched) = ((@shorted | cut) & watched, cut, watched)
  changes
}

pub inline fn Wiring.next(self, is_overloaded: Bool, timing: Timing) -> Wiring {
  match self {
    :sound => if is_overloaded { Trial {}.next(true, timing) } else { :sound }
    :on_trial(trial) => trial.next(is_overloaded, timing)
    :cut(ticks) => if ticks == 1 { :on_trial(Trial {}) } else { :cut(ticks - 1) }
  }
}

inline fn Trial.next(self, is_overloaded: Bool, timing: Timing) -> Wiring {
  if is_overloaded {
    if @overloaded >= timing.short - 1 { return :cut(timing.retry) }
    :on_trial(Trial { overloaded: @overloaded + 1, calm: 0 })
  } else {
    if @calm >= timing.calm - 1 { return :sound }
    :on_trial(Trial { overloaded: @overloaded, calm: @calm + 1 })
  }
}
