// What holds partway through a tick, before the relays are set and the meter is read. These are
// steps of a proof, and the promises that they lead to are in linecard_terms.stet. Some facts are
// said twice, of words and of lines, since the proofs need both forms.

part of linecard

// The offers' step has found just the members that are missed, and just those that leave.
spec fn says_who_left(
  was: Driver,
  offered: offers.Changes,
  reported: Reports,
  gone: Lines,
) -> Bool {
  offered.missed & ~offered.left == 0
    and every line in 0..line_count {
      has(gone | offered.left, line)
        == (has(gone | offered.missed, line) or was.offers.is_in(reported.offers(), line))
    }
    and every line in 0..line_count {
      has(offered.missed, line)
        == (has(was.offers.members & ~gone, line)
          and not was.offers.is_in(reported.taken, line)
          and was.offers.rings_left[line] == 0
          and was.ringer.is_falling_due(line))
    }
}

// Only an idle line is rung or measured, and no line that's in use or without power is idle.
spec fn idles_only_quiet_lines(
  was: Driver,
  now: Driver,
  current: Lines,
  overcurrent: Lines,
) -> Bool {
  now.hooks.idle() & (current | overcurrent | now.shorts.cut | was.shorts.cut) == 0
    and now.sounding & was.shorts.cut == 0
    and every line in 0..line_count {
      if has(now.hooks.idle(), line) {
        not has(current, line) and not has(now.shorts.cut, line) and not has(was.shorts.cut, line)
      }
    }
}

// No call has begun, none has outlasted an event, and the ringer has served those that are left.
spec fn moves_calls_on(was: Driver, now: Driver, events: Events) -> Bool {
  now.ringer.called & (events.lines() | ~was.ringer.called) == 0 and every line in 0..line_count {
    if now.is_called(line) { ringer.moves_on(was.ringer, now.ringer, line) }
  }
}

// Just the offers that are reported have closed, and the others have a tick less to wait.
spec fn closes_reported_offers(was: Offers, now: Offers, reported: Reports) -> Bool {
  now.open == was.open & ~reported.offers()
    and reported.offers() & ~was.open == 0
    and reported.taken & reported.unanswered == 0
    and every number in 0..offer_count { offers.counts_down(was, now, reported, number) }
}

// The meter hasn't been touched, so no load has changed, and none is newly counted on.
spec fn measures_nothing(was: Driver, now: Driver, events: Events) -> Bool {
  now.meter == was.meter
    and events.too_heavy == 0
    and now.ringer.generator.loads == was.ringer.generator.loads
    and now.ringer.measured & ~was.ringer.measured == 0
    and now.ringer.trusted() & ~was.ringer.trusted() == 0
    and every line in 0..line_count {
      if has(now.ringer.trusted(), line) { has(was.ringer.trusted(), line) }
    }
}
