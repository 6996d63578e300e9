// Keeps track of the calls that are offered to groups of phones. Ringing them is the ringer's job.
//
// Each line holds the number of its offer, so no line can be a member of two.

part offers_terms

import masks { bitmask_x32 }
import ./bit_sets { has, lowest, only, without_lowest }
import ./lines { Line, Lines, line_count }
import ./reports { OfferNumber, OfferNumbers, Reports, offer_count }

pub type Rings = u8 where it > 0

// The ticks that a customer may be kept waiting, which is up to 10 minutes.
pub type WaitLimit = u32 where 1 <= it <= 600_000

// An `OfferNumber` as it's stored for each line. While offers are open, every tick shifts a word by
// all 32 of these, and a vector holds twice as many u32s as Ints.
type StoredOfferNumber = u32 where it < offer_count

pub data Changes {
  // The members that were answering, but were beaten by a lower line.
  too_late: Lines = 0,
  missed: Lines = 0,
  // All the members that have left.
  left: Lines = 0,
}

pub type Offers {
  // The offers that have been made, and haven't been reported or withdrawn.
  pub readonly open: OfferNumbers = 0,
  // The ticks until each open offer's limit is up.
  pub readonly ticks_left: [u32; offer_count] = [0; offer_count],
  // The lines that are members of an offer, and which one that is.
  pub readonly members: Lines = 0,
  pub readonly numbers: [StoredOfferNumber; line_count] = [0; line_count],
  // The rings that each member has yet to sound.
  pub readonly rings_left: [u8; line_count] = [0; line_count],
  // The members that are partway through a ring which has sounded, and so has been counted.
  pub readonly counted: Lines = 0,
}
  claim every line in 0..line_count {
    if has(@members, line) { has(@open, @numbers[line]) }
  }

pub fn Offers.new() -> Offers { Offers {} }

pub simd fn Offers.members_of(self, offers: OfferNumbers) -> Lines {
  claim every line in 0..line_count { has(result, line) == @is_in(offers, line) }
  claim result & ~@members == 0

  @members & bitmask_x32(line => has(offers, @numbers[line]))
}

pub fn Offers.make(edit self, number: OfferNumber, lines: Lines, rings: Rings, limit: WaitLimit) {
  proved require not has(@open, number) and lines & @members == 0
  claim every line in 0..line_count {
    if has(lines, line) {
      @has_joined(line, number, rings)
    } else {
      keeps_member(old self, self, line)
    }
  }

  for line in 0..line_count {
    if has(lines, line) { (@numbers[line], @rings_left[line]) = (u32(number), rings) }
  }

  @open |= only(number)
  @ticks_left[number] = limit
  @members |= lines
  @counted &= ~lines
}

// An offer stays open after its last member has left, until `close_empty` reports it.
pub fn Offers.leave(edit self, lines: Lines) { @members &= ~lines }

// Closes an offer with no report. Returns the members that it had.
pub fn Offers.withdraw(edit self, number: OfferNumber) -> Lines {
  members = @members_of(only(number))
  @close(only(number))
  members
}

fn Offers.close(edit self, offers: OfferNumbers) {
  claim @open == old @open & ~offers and @members & ~(old @members) == 0
  claim every line in 0..line_count {
    has(@members, line) == (has(old @members, line) and not has(offers, @numbers[line]))
  }

  if offers == 0 { return }
  @leave(@members_of(offers))
  @open &= ~offers
}

// Takes the lines that would give `answered` on this tick, all those that are lifted or shorted on
// it, and those whose next ring is due. Closes and reports the offers that are taken, and then
// those whose limits are up.
pub fn Offers.step(
  edit self,
  answering: Lines,
  gone: Lines,
  falling_due: Lines,
  edit reports: Reports,
) -> Changes {
  proved require reports.offers() == 0
  claim @open == old @open & ~reports.offers() and reports.offers() & ~(old @open) == 0
  claim reports.taken & reports.unanswered == 0
  claim @members == old @members & ~result.left and result.left & ~(old @members) == 0
  claim result.missed & (gone | ~result.left) == 0 and @members & gone == 0
  claim every line in 0..line_count {
    is_awarded(old self, reports, answering, result.too_late, line)
  }

  claim every number in 0..offer_count {
    has_true_taker(old self, reports, answering & ~result.too_late, number)
  }

  claim every number in 0..offer_count { counts_down(old self, self, reports, number) }

  claim every line in 0..line_count {
    stays = has(old @members & ~gone, line) and not has(reports.taken, @numbers[line])
    has(result.missed, line) == (stays and has(falling_due, line) and @rings_left[line] == 0)
      and has(@members, line)
        == (stays and not has(result.missed, line) and not has(reports.unanswered, @numbers[line]))
  }

  members = @members
  too_late = @award(answering, edit reports)
  @leave(gone)
  @close(reports.taken)
  missed = @out_of_rings(falling_due)
  @leave(missed)
  reports.unanswered = @count_down()
  @close(reports.unanswered)
  Changes { too_late, missed, left: members & ~@members }
}

// Gives each offer to the lowest of its members that are answering, and reports it as taken.
// Returns the others of them, who are too late.
fn Offers.award(self, answering: Lines, edit reports: Reports) -> Lines {
  proved require reports.taken == 0
  claim reports.taken & ~@open == 0
  claim every line in 0..line_count { is_awarded(self, reports, answering, result, line) }
  claim every number in 0..offer_count {
    has_true_taker(self, reports, answering & ~result, number)
  }

  var left = answering & @members, too_late: Lines = 0
  while left != 0 {
    decreases left
    invariant left & ~(answering & @members) == 0
    invariant every n in 0..line_count { is_awarded(self, reports, answering & ~left, too_late, n) }
    invariant every n in 0..offer_count {
      has_true_taker(self, reports, answering & ~left & ~too_late, n)
    }

    invariant every n in 0..offer_count {
      if has(reports.taken, n) and left != 0 { reports.takers[n] < lowest(left) }
    }

    line = lowest(left)
    left = without_lowest(left)
    number = @numbers[line]
    if has(reports.taken, number) {
      too_late |= only(line)
    } else {
      reports.taken |= only(number)
      reports.takers[number] = u8(line)
    }
  }

  too_late
}

// Takes a tick off each offer's limit. Returns the open offers whose limits are now up.
simd fn Offers.count_down(edit self) -> OfferNumbers {
  claim result & ~@open == 0
  claim every number in 0..offer_count {
    @ticks_left[number] == max((old @ticks_left)[number] - 1, 0)
      and has(result, number) == (has(@open, number) and @ticks_left[number] == 0)
  }

  for number in 0..offer_count { @ticks_left[number] -= u32(@ticks_left[number] > 0) }
  @open & bitmask_x32(number => @ticks_left[number] == 0)
}

// Those of some lines that are members, and have sounded all of their rings.
fn Offers.out_of_rings(self, lines: Lines) -> Lines {
  claim every line in 0..line_count {
    has(result, line) == (has(lines & @members, line) and @rings_left[line] == 0)
  }

  if (lines & @members) == 0 { return 0 }
  lines & @members & bitmask_x32(line => @rings_left[line] == 0)
}

// Takes the lines that sound on this tick, and those that are partway through a ring. A ring is
// counted when it first sounds, so one that knocks silence altogether never is.
pub fn Offers.count_rings(edit self, sounding: Lines, in_ring: Lines) {
  proved require every line in 0..line_count {
    if has(sounding & @members & ~@counted, line) { @rings_left[line] > 0 }
  }

  claim every line in 0..line_count {
    if has(@members, line) {
      counts_ring(old self, self, line, has(sounding, line), has(in_ring, line))
    }
  }

  if @members == 0 { return }
  fresh = sounding & @members & ~@counted
  if fresh != 0 { use_ring(edit @rings_left, fresh) }
  @counted = (@counted | fresh) & in_ring
}

simd fn use_ring(edit rings_left: [u8; line_count], lines: Lines) {
  proved require every line in 0..line_count { rings_left[line] >= Int(has(lines, line)) }
  claim every line in 0..line_count {
    rings_left[line] == (old rings_left)[line] - Int(has(lines, line))
  }

  for line in 0..line_count { rings_left[line] -= u8(has(lines, line)) }
}

// Closes the offers that have no members left, and returns them.
pub fn Offers.close_empty(edit self) -> OfferNumbers {
  claim @open == old @open & ~result and result & ~(old @open) == 0
  claim every number in 0..offer_count {
    if has(@open, number) { @has_members(number) }
  }

  if @open == 0 { return 0 }
  empty = @open & ~@with_members()
  @open &= ~empty
  empty
}

simd fn Offers.with_members(self) -> OfferNumbers {
  claim every line in 0..line_count {
    if has(@members, line) { has(result, @numbers[line]) }
  }

  claim every number in 0..offer_count {
    if has(result, number) { @has_members(number) }
  }

  var found: OfferNumbers = 0
  for line in 0..line_count { found |= u32(has(@members, line)) << @numbers[line] }
  found
}
