// How the offers that ended on one tick turned out. It has room for them all to end together.

import ./lines { has, lowest, without_lowest }

pub const offer_count = 32

pub type OfferNumber = Int where 0 <= it < offer_count

// Bit n stands for offer n, so the functions on sets of lines serve for these too.
pub type OfferNumbers = u32

pub type Report = | unanswered  // Its last member left.

pub data Reports { unanswered: OfferNumbers = 0 }

// The offers that have a report.
pub fn Reports.offers(self) -> OfferNumbers { @unanswered }

pub fn Reports.on(self, number: OfferNumber) -> Report? {
  if has(@unanswered, number) { return :unanswered }
  none
}

// Visits the reports in order of number.
pub fn Reports.each<E>(self, visit: fn(OfferNumber, Report) fails E) fails E {
  var left = @offers()
  while left != 0 {
    decreases left

    number = lowest(left)
    left = without_lowest(left)
    visit(number, @on(number) else panic("each of these offers has a report"))
  }
}
