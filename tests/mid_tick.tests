// These tests lift or short a line between two of the card's operations, and check what becomes of
// the meter's reading. A tick begins by reading the overcurrent, the current and the overcurrent
// again.

import linecard { Load }
import ./office { Office }
import ./restless { LineState, RestlessCard, restless_office }

// An office in which the first few lines are called.
fn calling(calls: Int, load: Load, false_load: Load) -> Office<RestlessCard> {
  var office = restless_office(load: load, false_load: false_load)
  for line in 0..calls {
    office.driver.ring(line) catch refusal { panic("{refusal}") }
  }

  office
}

test "a phone that's lifted in a pause, just after the current is read, is answered" {
  tick = each(2101..=2140)
  var office = calling(1, 100, 65_535)
  office.card.plan((tick, 2), 0, :lifted)
  expect office.news_until(3000) == "0 answered at {tick + 20}" and office.driver.load(0) == 100
}

test "a line that shorts just before its meter is read is reported as shorted" {
  var office = calling(1, 100, 65_535)
  office.card.plan((2116, 3), 0, :shorted)
  expect office.news_until(3000) == "0 shorted at 2166, 0 power off at 2166"
  expect office.driver.load(0) == 100
}

test "a false reading that's low doesn't let a heavy phone ring" {
  var office = calling(0, 600, 40)
  office.card.plan((67, 3), 0, each(LineState.lifted, :shorted))
  office.card.plan((71, 0), 0, :on_hook)
  office.until(50)
  office.driver.ring(0)
  expect office.news_until(3000) == "0 too_heavy at 106" and office.starts.is_empty()
}

type Calls = Int where 1 <= it <= 32
type FittingLoad = u16 where it <= 500

test "whenever a lift or a short comes, and whatever the meter makes of it, it's the only event" (
  calls: Calls,
  load: FittingLoad,
  false_load: Load,
  is_short: Bool,
  delay: u8,
) {
  // Every line has been measured by now, and some are between rings.
  var before = calling(calls, load, false_load)
  before.until(2100 + delay)

  // The meter is read once in every 17 ticks at least, and no tick has more than 9 operations.
  for _ in 0..17 {
    (line, tick) = (before.card.metered, before.now + 1)
    for operations in 1..=9 {
      var office = copy before
      office.card.plan((tick, operations), line, if is_short { :shorted } else { :lifted })
      office.until(tick + 50)
      expect office.driver.load(line) == load

      // The tick itself sees a lift before its second operation, and a short before its third.
      (lifted_at, shorted_at) = (tick + 19 + Int(operations > 1), tick + 49 + Int(operations > 2))
      expect office.news()
        == if is_short {
          "{line} shorted at {shorted_at}, {line} power off at {shorted_at}"
        } else if office.starts_of(line).is_empty() {
          "{line} lifted at {lifted_at}"
        } else {
          "{line} answered at {lifted_at}"
        }
    }

    before.until(tick)
  }
}
