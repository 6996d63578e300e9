// The words that the ringer's claims use to say how a line gets closer to its turn.

part of ringer

// A ring ends before the next is due, only a due line queues, and no measured line is too heavy.
spec fn is_on_schedule(
  generator: Generator,
  measured: Lines,
  queued: Lines,
  line: Line,
  rhythm: Rhythm,
  wait: u16,
) -> Bool {
  generator.plans[line].bit_width() <= wait <= rhythm.period
    and (not has(queued, line) or wait == 0)
    and (not has(measured, line) or generator.loads[line] <= generator.rating)
}

// The most slots that a line waits for room: one whole ring of each other line.
pub const longest_wait_slots = (line_count - 1) * horizon

// The slots that some lines' rings take, one after another.
spec fn total_length(lines: Lines, rhythms: [Rhythm; line_count]) -> Int {
  claim 0 <= result <= line_count * horizon

  range_list(0, line_count).sum(line => if has(lines, line) { rhythms[line].length() } else { 0 })
}

// If a line is queued, it can wait for some slots and then for a whole ring of each line before it.
spec fn is_in_time(
  waiting: Queue,
  rhythms: [Rhythm; line_count],
  slots: Int,
  line: Line,
  patience: Patience,
) -> Bool {
  not has(waiting.members, line) or slots + total_length(waiting.before(line), rhythms) <= patience
}

// All the lines before this one can wait for its ring too.
spec fn may_pass(
  waiting: Queue,
  rhythms: [Rhythm; line_count],
  patience: [Patience; line_count],
  line: Line,
) -> Bool {
  every other in 0..line_count {
    if has(waiting.before(line), other) {
      is_in_time(waiting, rhythms, rhythms[line].length(), other, patience[other])
    }
  }
}

// A line passes nobody, or else it's urgent and none of those that it passes is.
spec fn passes_fairly(urgent: Lines, line: Line, passed: Lines) -> Bool {
  passed == 0 or (has(urgent, line) and passed & urgent == 0)
}

// The most ticks until a measured line's ring starts.
pub spec fn Ringer.ticks_until_turn(self, line: Line) -> Int {
  slots = if has(@queue.members, line) {
    Int(@patience[line])
  } else {
    max(Int(@waits[line]), 1) + longest_wait_slots
  }

  slots * slot_ticks - @tick
}

pub proof fn turn_is_bounded(ringer: Ringer, line: Line) {
  claim 1
    <= ringer.ticks_until_turn(line)
    <= ringer.ticks_until_due(line) + (1 + longest_wait_slots) * slot_ticks
}

pub spec fn Ringer.ticks_until_due(self, line: Line) -> Int {
  max(Int(@waits[line]) * slot_ticks - @tick, 0)
}

pub spec fn Ringer.is_falling_due(self, line: Line) -> Bool {
  @tick == slot_ticks - 1 and @waits[line] <= 1
}

// A line's rhythm and ring are as they were.
pub spec fn keeps_ring(was: Ringer, now: Ringer, line: Line) -> Bool {
  now.tick == was.tick
    and now.rhythms[line] == was.rhythms[line]
    and now.waits[line] == was.waits[line]
    and now.generator.plans[line] == was.generator.plans[line]
}

// What was done for other lines has cost this one nothing.
pub spec fn keeps_turn(was: Ringer, now: Ringer, line: Line) -> Bool {
  keeps_ring(was, now, line)
    and has(now.measured, line) == has(was.measured, line)
    and now.ticks_until_turn(line) <= was.ticks_until_turn(line)
}

// What a tick does to one line. If it's been measured, its next ring starts or gets closer.
pub spec fn moves_on(was: Ringer, now: Ringer, line: Line) -> Bool {
  if not has(was.measured, line) {
    return carries_on(was, now, line) and not has(now.measured, line)
  }

  if not has(now.measured, line) { return starts_ring(was, now, line) }
  carries_on(was, now, line) and now.ticks_until_turn(line) < was.ticks_until_turn(line)
}

pub spec fn starts_ring(was: Ringer, now: Ringer, line: Line) -> Bool {
  was.tick == slot_ticks - 1
    and now.tick == 0
    and now.rhythms[line] == was.rhythms[line]
    and was.waits[line] <= 1
    and now.waits[line] == was.rhythms[line].period
    and now.generator.plans[line] == was.rhythms[line].bursts
}

// A tick has passed for a line's present ring, and for the pause after it.
pub spec fn carries_on(was: Ringer, now: Ringer, line: Line) -> Bool {
  (plan, wait) = (was.generator.plans[line], Int(was.waits[line]))
  now.rhythms[line] == was.rhythms[line]
    and if was.tick < slot_ticks - 1 {
      now.tick == was.tick + 1 and now.generator.plans[line] == plan and now.waits[line] == wait
    } else {
      now.tick == 0
        and now.generator.plans[line] == plan >> 1
        and now.waits[line] == max(wait - 1, 0)
    }
}

// The lines whose loads the ringer is counting on.
pub spec fn Ringer.trusted(self) -> Lines { @measured | @generator.booked }
