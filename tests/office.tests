// A driver and a simulated card, for the other tests to use.

import linecard { Driver, Events, Rating, Timing }
import linecard/card { Card }
import linecard/simulator { SimulatedCard }

pub type Office { pub driver: Driver, pub card: SimulatedCard }

pub fn Office.new(rating: Rating = 500, timing: Timing = Timing {}) -> Office {
  Office { driver: Driver.new(rating, timing), card: SimulatedCard.new(rating) }
}

pub fn Office.tick(edit self) -> Events {
  with Card = edit @card { @driver.tick() }
}

// Runs some ticks, and lists their events. The first of them is tick number `first`.
pub fn Office.run(edit self, ticks: Int, first: Int = 1) -> Text {
  var seen = List<Text>()
  for tick in first..first + ticks {
    @tick().each((line, event) => seen.push("{line} {event.name} at {tick}"))
  }

  seen.join(", ")
}

// Runs some ticks that should have no events, and lists for each line the ticks on which its bursts
// began.
pub fn Office.burst_starts(edit self, ticks: Int) -> List<List<Int>> {
  var starts = List.filled(32, List<Int>())
  for tick in 1..=ticks {
    before = @card.ringing
    expect @run(1) == ""
    began = @card.ringing & ~before
    if began == 0 { continue }
    for line in 0..32 {
      if (began >> line) & 1 == 1 { starts[line].push(tick) }
    }
  }

  starts
}
