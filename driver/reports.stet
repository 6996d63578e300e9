// How the offers that ended on one tick turned out. It has room for them all to end together.

import ./bit_sets { has, lowest, without_lowest }
import ./lines { Line, line_count }

pub const offer_count = 32

pub type OfferNumber = Int where 0 <= it < offer_count

// Bit n stands for offer n.
pub type OfferNumbers = u32

pub type Report =
  | taken(Line)  // This member answered first.
  | unanswered   // Its last member left, or its limit was up.

// Every tick returns 32 of these, so each is a byte.
pub type Taker = u8 where it < line_count

// An offer is in at most one of these sets.
pub data Reports {
  taken: OfferNumbers = 0,
  unanswered: OfferNumbers = 0,
  // The line that took each of the offers in `taken`.
  takers: [Taker; offer_count] = [0; offer_count],
}

// The offers that have a report.
pub fn Reports.offers(self) -> OfferNumbers { @taken | @unanswered }

pub fn Reports.on(self, number: OfferNumber) -> Report? {
  if has(@taken, number) { return :taken(@takers[number]) }
  if has(@unanswered, number) { return :unanswered }
  none
}

// Visits the reports in order of number.
pub fn Reports.each<E>(self, visit: fn(OfferNumber, Report) fails E) fails E {
  var left = @offers()
  while left != 0 {
    decreases left

    number = lowest(left)
    left = without_lowest(left)
    visit(number, @on(number) else panic("each of these offers has a report"))
  }
}
