// How a line's wait, and who has passed whom, change as the queue does.

part of ringer

proof fn one_more(fewer: Lines, more: Lines, rhythms: [Rhythm; line_count], line: Line) {
  require not has(fewer, line) and more == fewer | only(line)
  claim total_length(more, rhythms) == total_length(fewer, rhythms) + rhythms[line].length()

  sum_differs_at(
    range_list(0, line_count),
    line,
    n => if has(more, n) { rhythms[n].length() } else { 0 },
    n => if has(fewer, n) { rhythms[n].length() } else { 0 },
  )
}

proof fn at_most_a_horizon_each(lines: Lines, rhythms: [Rhythm; line_count]) {
  decreases lines
  claim total_length(lines, rhythms) <= lines.count_ones() * horizon

  if lines != 0 {
    at_most_a_horizon_each(without_lowest(lines), rhythms)
    one_more(without_lowest(lines), lines, rhythms, lowest(lines))
  }
}

// Lines have only left the queue, and those that are still in it have the same rhythms.
proof fn no_more_ahead(
  was: Queue,
  now: Queue,
  old_rhythms: [Rhythm; line_count],
  rhythms: [Rhythm; line_count],
) {
  require every n in 0..line_count { now.before(n) & ~was.before(n) == 0 }
  require every n in 0..line_count { not has(now.members, n) or rhythms[n] == old_rhythms[n] }
  claim every n in 0..line_count {
    total_length(now.before(n), rhythms) <= total_length(was.before(n), old_rhythms)
  }
}

proof fn one_ring_fewer(was: Queue, now: Queue, rhythms: [Rhythm; line_count], line: Line) {
  require every n in 0..line_count { now.before(n) == was.before(n) & ~only(line) }
  claim every n in 0..line_count {
    total_length(now.before(n), rhythms)
      == total_length(was.before(n), rhythms)
        - if has(was.before(n), line) { rhythms[line].length() } else { 0 }
  } by {
    if has(was.before(n), line) { one_more(now.before(n), was.before(n), rhythms, line) }
  }
}

proof fn someone_rings(generator: Generator, measured: Lines, queued: Lines) {
  require queued == 0 or generator.booked != 0
  require queued & ~measured == 0 and generator.booked & measured == 0
  claim queued != all_lines
  claim queued == 0 or generator.busy_slots >= 1
}

// While one line rings, a queued line has at most 30 others before it.
proof fn longest_wait_is_enough(waiting: Queue, rhythms: [Rhythm; line_count]) {
  require waiting.members != all_lines
  claim every n in 0..line_count {
    is_in_time(waiting, rhythms, horizon, n, longest_wait_slots)
  } by {
    if has(waiting.members, n) {
      queue.position_is_bounded(waiting, n)
      at_most_a_horizon_each(waiting.before(n), rhythms)
    }
  }
}

proof fn passes_stay_fair(was: Queue, now: Queue, urgent: Lines, line: Line) {
  require every n in 0..line_count { now.before(n) == was.before(n) & ~only(line) }
  claim every n in 0..line_count {
    if passes_fairly(urgent, n, was.before(n)) { passes_fairly(urgent, n, now.before(n)) }
  }
}

// Lines have joined the queue, and then some have left it.
proof fn passes_were_fair(was: Queue, joined: Queue, now: Queue, urgent: Lines) {
  require every n in 0..line_count { now.before(n) == joined.before(n) & now.members }
  require every n in 0..line_count {
    if has(joined.members, n) { was.already_waiting(n) & ~joined.before(n) == 0 }
  }

  claim every n in 0..line_count {
    if has(joined.members, n) and passes_fairly(urgent, n, now.before(n)) {
      passes_fairly(urgent, n, was.already_waiting(n) & now.members)
    }
  }
}
