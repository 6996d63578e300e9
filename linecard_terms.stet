// The words that the driver's claims use to say what happens to a line, a call or an offer.

part of linecard

// A member that has no rings left is still in the period of its last, so it can't start another.
spec fn is_within_rings(offered: Offers, state: Ringer, line: Line) -> Bool {
  not has(offered.members, line)
    or offered.rings_left[line] > 0
    or (state.waits[line] > 0
      and (has(offered.counted, line) or not has(state.generator.booked, line)))
}

// A line has a new call, which has yet to be measured or rung.
internal spec fn starts_call(now: Driver, line: Line, rhythm: Rhythm) -> Bool {
  now.is_called(line)
    and now.ringer.rhythms[line] == rhythm
    and now.ringer.waits[line] == 0
    and not has(now.ringer.trusted() | now.rung, line)
}

// Some new calls are urgent just if they were marked, and no other call's urgency has changed.
spec fn marks_urgency(was: Driver, now: Driver, phones: Lines, is_urgent: Bool) -> Bool {
  now.ringer.urgent & phones == (if is_urgent { phones } else { 0 })
    and now.ringer.urgent & ~phones == was.ringer.urgent & ~phones
}

// What was done for other lines has left this one's call as it was.
internal spec fn keeps_call(was: Driver, now: Driver, line: Line) -> Bool {
  now.is_called(line) == was.is_called(line)
    and ringer.keeps_turn(was.ringer, now.ringer, line)
    and has(now.rung, line) == has(was.rung, line)
    and offers.keeps_member(was.offers, now.offers, line)
}

internal spec fn makes_offer(was: Driver, now: Driver, number: OfferNumber, limit: Int) -> Bool {
  now.offers.open == was.offers.open | only(number) and every other in 0..offer_count {
    now.offers.ticks_left[other]
      == if other == number { limit } else { Int(was.offers.ticks_left[other]) }
  }
}

// What a tick promises of hooks and wiring, given what it read from the card.
internal spec fn keeps_line_rules(
  was: Driver,
  now: Driver,
  events: Events,
  current: Lines,
  overcurrent: Lines,
) -> Bool {
  events.shorted == now.shorts.shorted & ~was.shorts.shorted
    and events.repaired == was.shorts.shorted & ~now.shorts.shorted
    and every line in 0..line_count { passes_on_wiring(was, now, line, overcurrent) }
    and every line in 0..line_count { is_shorted_until_sound(was, now, line) }
    and every line in 0..line_count { passes_on_hook(was, now, events, line, current, overcurrent) }
}

// A tick has done to a line's wiring just what the short detector's rules give.
internal spec fn passes_on_wiring(
  was: Driver,
  now: Driver,
  line: Line,
  overcurrent: Lines,
) -> Bool {
  (is_overloaded, was_ringing) = (has(overcurrent, line), has(was.sounding, line))
  shorts.follows_rules(was.shorts, now.shorts, line, is_overloaded, was_ringing)
}

// A line counts as shorted from its first cut until it's sound again.
spec fn is_shorted_until_sound(was: Driver, now: Driver, line: Line) -> Bool {
  wiring = now.shorts.wiring[line]
  now.is_shorted(line) == (wiring is :cut(_) or (was.is_shorted(line) and wiring is not :sound))
}

// A tick's events for a line are just what the hook detector's rules give.
spec fn passes_on_hook(
  was: Driver,
  now: Driver,
  events: Events,
  line: Line,
  current: Lines,
  overcurrent: Lines,
) -> Bool {
  is_out = was.is_shorted(line) or now.is_shorted(line)
  is_readable = not is_out and not has(overcurrent, line)
  changes = hooks.Changes {
    lifted: events.answered | events.lifted,
    flashed: events.flashed,
    hung_up: events.hung_up,
  }

  hooks.follows_rules(
    was.hooks,
    now.hooks,
    changes,
    line,
    is_readable and has(current, line),
    is_readable and not has(current, line),
    is_out,
  )
}

// What a tick promises of calls. No line has two events, only a called phone is answered, a member
// leaves its offer just when its call ends, and only a member that has answered takes one.
internal spec fn keeps_call_rules(was: Driver, now: Driver, events: Events) -> Bool {
  every line in 0..line_count { events.count_on(line) <= 1 }
    and events.answered & ~was.ringer.called == 0
    and now.offers.members == was.offers.members & now.ringer.called
    and every number in 0..offer_count {
      offers.has_true_taker(was.offers, events.reports, events.answered, number)
    }
    and every line in 0..line_count { ends_call_on_news(was, now, events, line) }
    and every line in 0..line_count { answers_in_turn(was, events, line) }
    and every line in 0..line_count { counts_rings(was, now, events, line) }
}

// A tick ends a call only at its line's event, or its offer's report.
internal spec fn ends_call_on_news(was: Driver, now: Driver, events: Events, line: Line) -> Bool {
  now.is_called(line)
    == (was.is_called(line)
      and not has(events.lines(), line)
      and not was.offers.is_in(events.reports.offers(), line))
}

// A called phone that has rung is answered when it's picked up, unless a lower member of its offer
// takes that on the same tick.
spec fn answers_in_turn(was: Driver, events: Events, line: Line) -> Bool {
  is_answering = has((events.answered | events.lifted) & was.ringer.called & was.rung, line)
  if not is_answering or not has(was.offers.members, line) {
    return has(events.answered, line) == is_answering
  }

  number = was.offers.numbers[line]
  has(events.reports.taken, number)
    and events.reports.takers[number] <= line
    and has(events.answered, line) == (events.reports.takers[number] == line)
}

// A tick counts a member's rings, and it's missed once the last is over, unless it has left anyway.
spec fn counts_rings(was: Driver, now: Driver, events: Events, line: Line) -> Bool {
  is_missed = has(was.offers.members & ~(events.answered | events.lifted | events.shorted), line)
    and not was.offers.is_in(events.reports.taken, line)
    and was.offers.rings_left[line] == 0
    and was.ringer.is_falling_due(line)

  is_sounding = has(now.sounding, line)
  is_in_ring = has(now.ringer.generator.booked, line)
  has(events.missed, line) == is_missed
    and (not has(now.offers.members, line)
      or offers.counts_ring(was.offers, now.offers, line, is_sounding, is_in_ring))
}

// What a tick promises of offers. Each is reported as soon as it's over, and no sooner.
internal spec fn reports_offers_in_time(was: Driver, now: Driver, events: Events) -> Bool {
  every number in 0..offer_count { reports_in_time(was, now, events, number) }
    and every line in 0..line_count { gives_up_late(was, events, line) }
}

// An offer closes just when it's reported, and only stays open while it has a member and time left.
spec fn reports_in_time(was: Driver, now: Driver, events: Events, number: OfferNumber) -> Bool {
  Int(has(events.reports.taken, number))
        + Int(has(events.reports.unanswered, number))
        + Int(now.is_open(number))
      == Int(was.is_open(number))
    and (not now.is_open(number)
      or (now.offers.has_members(number)
        and 0 < now.offers.ticks_left[number] == was.offers.ticks_left[number] - 1))
}

// An offer that still has a member is only unanswered if its limit is up.
spec fn gives_up_late(was: Driver, events: Events, line: Line) -> Bool {
  has(events.lines(), line)
    or not was.offers.is_in(events.reports.unanswered, line)
    or was.offers.ticks_left[was.offers.numbers[line]] <= 1
}

// What a tick promises of ringing. A call has rung once any tick has left its line sounding.
internal spec fn notes_what_sounds(was: Driver, now: Driver) -> Bool {
  sounds_idle_bursts(now) and now.rung == was.rung | now.sounding
}

// As a tick ends, a line sounds just if it's in a burst and shows no sign of being in use.
internal spec fn sounds_idle_bursts(now: Driver) -> Bool {
  now.sounding == now.ringer.generator.in_burst & now.hooks.idle()
}

// What a tick promises of turns. laws/turns.stet adds this up to a limit on the wait.
internal spec fn serves_every_call(was: Driver, now: Driver) -> Bool {
  every line in 0..line_count {
    if now.is_called(line) { serves_call(was, now, line) }
  }
}

// A tick has moved a called line on. If the line is fit for the meter, that has served it too.
internal spec fn serves_call(was: Driver, now: Driver, line: Line) -> Bool {
  if has(was.ringer.measured, line) { return ringer.moves_on(was.ringer, now.ringer, line) }
  is_fit = has(now.hooks.idle() & ~now.ringer.generator.booked, line)
  ringer.carries_on(was.ringer, now.ringer, line)
    and if has(now.ringer.measured, line) {
      is_fit
    } else {
      not is_fit or meter.moves_on(was.meter, now.meter, line)
    }
}

// A tick hasn't changed a line's load. If the line is fit for the meter, that has served it.
internal spec fn waits_for_meter(was: Driver, now: Driver, line: Line) -> Bool {
  is_fit = has(now.ringer.called & now.hooks.idle() & ~now.ringer.generator.booked, line)
  now.load(line) == was.load(line) and (not is_fit or meter.moves_on(was.meter, now.meter, line))
}

// When the card was last asked, it showed current or overcurrent on a line.
spec fn is_seen_in_use(line: Line) -> Bool {
  (last Card.current returned lifted and has(lifted, line))
    or (last Card.overcurrent returned overloaded and has(overloaded, line))
}
