// A short shows as current too. These tests begin and end one on line 0 between two of the card's
// operations, and check that it's never taken for a phone.

import linecard { Driver, Line, Lines, Load, Timing }
import linecard/card { Card }

// A tick's number, and how many of its operations have been done. No tick has as many as 10.
type Instant = (Int, Int)

type ShortedCard {
  begins: Instant,
  ends: Instant,
  // The phone is lifted from the first tick to this one.
  lifted_until: Int = 0,
  now: Instant = (0, 0),
  ringing: Lines = 0,
}

// Each operation calls this once. Returns whether the line is shorted during it.
fn ShortedCard.operate(edit self) -> Bool {
  is_shorted = @begins <= @now and @now < @ends
  @now = (@now.0, @now.1 + 1)
  is_shorted
}

ShortedCard is Card {
  fn current(edit self) -> Lines { u32(@operate() or @now.0 <= @lifted_until) }
  fn overcurrent(edit self) -> Lines { u32(@operate()) }
  fn set_power(edit self, _lines: Lines) { _ = @operate() }
  fn start_meter(edit self, _line: Line) { _ = @operate() }

  fn set_ringing(edit self, lines: Lines) {
    _ = @operate()
    @ringing = lines
  }

  fn read_meter(edit self) -> Load {
    _ = @operate()
    100
  }
}

// Runs to the end of a tick, and lists the events and reports on the way.
fn ShortedCard.run(edit self, edit driver: Driver, last_tick: Int) -> Text {
  var seen = List<Text>()
  for tick in @now.0 + 1..=last_tick {
    @now = (tick, 0)
    events = with Card = edit self { driver.tick() }
    events.each((line, event) => seen.push("{line} {event.name} at {tick}"))
    events.reports.each((number, _) => seen.push("offer {number} at {tick}"))
  }

  seen.join(", ")
}

test "a short that begins or ends during a tick doesn't take an offer" {
  var card = ShortedCard { begins: (501, each(0..10)), ends: (506, each(0..10)) }
  var driver = Driver.new(500, Timing { settle: 1 })
  _ = driver.offer(0, 0b111)
  expect card.run(edit driver, 600) == "" and card.ringing == 0b111
  expect card.run(edit driver, 2500) == ""
}

test "a short that ends during a tick doesn't turn a hang-up into a flash" {
  var card = ShortedCard { begins: (501, 0), ends: (506, each(0..10)), lifted_until: 100 }
  settle: u16 = each(1, 2, 20)
  var driver = Driver.new(500, Timing { settle })
  expect card.run(edit driver, 100) == "0 lifted at {settle}"

  // The tick in which the short ends may count as overcurrent, or as part of the break.
  expect card.run(edit driver, 3000) is "0 hung_up at 1205" | "0 hung_up at 1206"
}

test "a short of just one tick isn't a lift, even on a driver's first tick" {
  (tick, operations) = (each(0, 1, 50), each(0..10))
  var card = ShortedCard { begins: (tick, operations), ends: (tick + 1, operations) }
  var driver = Driver.new(500, Timing { settle: 1 })
  expect card.run(edit driver, 2000) == ""
}
