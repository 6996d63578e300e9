// The words that the claims on offers use to say what a step does to one line or one offer.

part of offers

// A line is a member of one of these offers.
pub spec fn Offers.is_in(self, offers: OfferNumbers, line: Line) -> Bool {
  has(@members, line) and has(offers, @numbers[line])
}

pub spec fn Offers.has_members(self, number: OfferNumber) -> Bool {
  any line in 0..line_count { has(@members, line) and @numbers[line] == number }
}

pub spec fn Offers.has_joined(self, line: Line, number: OfferNumber, rings: Rings) -> Bool {
  has(@members & ~@counted, line) and @numbers[line] == number and @rings_left[line] == rings
}

pub spec fn keeps_member(was: Offers, now: Offers, line: Line) -> Bool {
  has(now.members, line) == has(was.members, line)
    and now.numbers[line] == was.numbers[line]
    and now.rings_left[line] == was.rings_left[line]
    and has(now.counted, line) == has(was.counted, line)
}

// A member that's answering takes its offer, unless a lower one does.
spec fn is_awarded(
  offers: Offers,
  reports: Reports,
  answering: Lines,
  too_late: Lines,
  line: Line,
) -> Bool {
  number = offers.numbers[line]
  if not has(answering & offers.members, line) { return not has(too_late, line) }
  has(reports.taken, number)
    and reports.takers[number] <= line
    and has(too_late, line) == (reports.takers[number] != line)
}

// An offer is only taken by one of its own members, which has answered.
pub spec fn has_true_taker(
  offers: Offers,
  reports: Reports,
  answered: Lines,
  number: OfferNumber,
) -> Bool {
  taker = reports.takers[number]
  not has(reports.taken, number)
    or (has(answered & offers.members, taker) and offers.numbers[taker] == number)
}

// An offer that stays open has a tick less to wait, and one that has none left is unanswered.
pub spec fn counts_down(was: Offers, now: Offers, reports: Reports, number: OfferNumber) -> Bool {
  if has(now.open, number) {
    return 0 < now.ticks_left[number] == was.ticks_left[number] - 1
  }

  not has(reports.unanswered, number) or was.ticks_left[number] <= 1
}

// A tick has counted a member's ring if, and only if, that's the first of it to sound.
pub spec fn counts_ring(
  was: Offers,
  now: Offers,
  line: Line,
  is_sounding: Bool,
  is_in_ring: Bool,
) -> Bool {
  now.rings_left[line] == was.rings_left[line] - Int(is_sounding and not has(was.counted, line))
    and has(now.counted, line) == (is_in_ring and (is_sounding or has(was.counted, line)))
}
