// A new driver is started on a card that an old one has been using. `Office.run` numbers its ticks
// from 1 each time.

import linecard { Driver, Timing }
import ./office { Office }

// An office whose line 0 has lost its power to a short.
fn with_a_dead_line(timing: Timing) -> Office {
  var office = Office.new(timing: timing)
  office.card.phones[0].is_shorted = true
  expect office.run(1000) == "0 shorted at 50" and not office.card.is_powered(0)
  office
}

test "a new driver doesn't put the meter on a short that had lost its power" {
  timing = Timing { settle: each(1, 2, 20) }
  var office = with_a_dead_line(timing)
  office.driver = Driver.new(500, timing)
  office.driver.ring(0)
  expect office.run(1000) == "0 shorted at 51"
}

test "nor on a phone that was lifted while its line had no power" {
  timing = Timing { settle: 1 }
  var office = with_a_dead_line(timing)
  office.card.phones[0].is_shorted = false
  office.card.phones[0].is_lifted = true
  office.driver = Driver.new(500, timing)
  office.driver.ring(0)
  expect office.run(1000) == "0 lifted at 2"
}
