// Keeps track of the calls that are offered to groups of phones. Ringing them is the ringer's job.
//
// Each line holds the number of its offer, so no line can be a member of two.

import masks { bitmask_x32 }
import ./lines { Line, Lines, has, line_count, only }
import ./reports { OfferNumber, OfferNumbers, offer_count }

type SmallNumber = u32 where it < offer_count

pub type Offers {
  // The offers that have been made, and haven't been reported or withdrawn.
  pub readonly open: OfferNumbers = 0,
  // The lines that are members of an offer, and which one that is.
  pub readonly members: Lines = 0,
  pub readonly numbers: [SmallNumber; line_count] = [0; line_count],
}
  claim every line in 0..line_count {
    if has(@members, line) { has(@open, @numbers[line]) }
  }

pub fn Offers.new() -> Offers { Offers {} }

pub simd fn Offers.members_of(self, offers: OfferNumbers) -> Lines {
  @members & bitmask_x32(line => has(offers, @numbers[line]))
}

pub fn Offers.make(edit self, number: OfferNumber, lines: Lines) {
  proved require not has(@open, number) and lines & @members == 0

  for line in 0..line_count {
    if has(lines, line) { @numbers[line] = u32(number) }
  }

  @open |= only(number)
  @members |= lines
}

// An offer stays open after its last member has left, until `close_empty` reports it.
pub fn Offers.leave(edit self, lines: Lines) { @members &= ~lines }

// Closes an offer with no report. Returns the members that it had.
pub fn Offers.withdraw(edit self, number: OfferNumber) -> Lines {
  members = @members_of(only(number))
  @leave(members)
  @open &= ~only(number)
  members
}

// Closes the offers that have no members left, and returns them.
pub fn Offers.close_empty(edit self) -> OfferNumbers {
  if @open == 0 { return 0 }
  empty = @open & ~@with_members()
  @open &= ~empty
  empty
}

simd fn Offers.with_members(self) -> OfferNumbers {
  var found: OfferNumbers = 0
  for line in 0..line_count { found |= u32(has(@members, line)) << @numbers[line] }
  found
}
