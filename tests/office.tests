// A driver and a simulated card, for the other tests to use.

import linecard { Driver }
import linecard/card { Card }
import linecard/simulator { SimulatedCard }

pub type Office { pub driver: Driver, pub card: SimulatedCard }

pub fn Office.new() -> Office { Office { driver: Driver.new(), card: SimulatedCard.new() } }

// Runs some ticks, and lists their events. The first of them is tick 1.
pub fn Office.run(edit self, ticks: Int) -> Text {
  var seen = List<Text>()
  for tick in 1..=ticks {
    events = with Card = edit @card { @driver.tick() }
    events.each((line, event) => seen.push("{line} {event.name} at {tick}"))
  }

  seen.join(", ")
}
