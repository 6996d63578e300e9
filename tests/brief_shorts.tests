// A short shows as current too. These tests begin and end one on line 0 between two of the card's
// operations, and check that it's never taken for a phone.

import linecard { Timing }
import ./restless { restless_office }

test "a short that begins or ends during a tick doesn't take an offer" {
  var office = restless_office(Timing { settle: 1 })
  office.card.plan((501, each(0..10)), 0, :shorted)
  office.card.plan((506, each(0..10)), 0, :on_hook)
  _ = office.driver.offer(0, 0b111)
  expect office.ringing_at(600) == 0b111
  expect office.news_until(2500) == ""
}

test "a short that ends during a tick doesn't turn a hang-up into a flash" {
  settle: u16 = each(1, 2, 20)
  var office = restless_office(Timing { settle })
  office.card.plan((501, 0), 0, :shorted)
  office.card.plan((506, each(0..10)), 0, :on_hook)
  office.knock(0, 1, 100)
  expect office.news() == "0 lifted at {settle}"

  // The tick in which the short ends may count as overcurrent, or as part of the break.
  expect office.news_until(3000) is "0 hung_up at 1205" | "0 hung_up at 1206"
}

test "a short of just one tick isn't a lift, even on a driver's first tick" {
  (tick, operations) = (each(0, 1, 50), each(0..10))
  var office = restless_office(Timing { settle: 1 })
  office.card.plan((tick, operations), 0, :shorted)
  office.card.plan((tick + 1, operations), 0, :on_hook)
  expect office.news_until(2000) == ""
}
