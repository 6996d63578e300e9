// Runs the driver on a card that's behind a serial bus. This is a program and not a test, because
// the compiler lets a test's cards change things where it wouldn't let a real one.

import linecard { Driver }
import linecard/card { Card, Line, Lines, Load }
import linecard/simulator { SimulatedCard }

type Command = current | overcurrent | set_power | set_ringing | start_meter | read_meter

port Bus {
  send(command: Command)
}

data CountingBus { counts: [Int; 6] = [0; 6] }

CountingBus is Bus {
  fn send(edit self, command: Command) { @counts[Int(command)] += 1 }
}

// Each operation changes both the bus and this provider.
data BusCard { far_end: SimulatedCard, commands: Int = 0 }

fn BusCard.send(edit self, command: Command) {
  @commands += 1
  Bus.send(command)
}

BusCard is Card {
  fn current(edit self) -> Lines {
    @send(:current)
    with Card = edit @far_end { Card.current() }
  }

  fn overcurrent(edit self) -> Lines {
    @send(:overcurrent)
    with Card = edit @far_end { Card.overcurrent() }
  }

  fn set_power(edit self, lines: Lines) {
    @send(:set_power)
    with Card = edit @far_end { Card.set_power(lines) }
  }

  fn set_ringing(edit self, lines: Lines) {
    @send(:set_ringing)
    with Card = edit @far_end { Card.set_ringing(lines) }
  }

  fn start_meter(edit self, line: Line) {
    @send(:start_meter)
    with Card = edit @far_end { Card.start_meter(line) }
  }

  fn read_meter(edit self) -> Load {
    @send(:read_meter)
    with Card = edit @far_end { Card.read_meter() }
  }
}

fn main() {
  var driver = Driver.new(500), bus = CountingBus {}, seen = List<Text>()
  var card = BusCard { far_end: SimulatedCard.new(500) }
  driver.ring(7)
  for now in 1..=2000 {
    if now == 1001 { card.far_end.phones[7].is_lifted = true }
    was_ringing = card.far_end.is_ringing(7)
    events = with Bus = edit bus {
      with Card = edit card { driver.tick() }
    }

    if card.far_end.is_ringing(7) and not was_ringing { seen.push("7 rings at {now}") }
    events.each((line, event) => seen.push("{line} {event.name} at {now}"))
  }

  if seen != ["7 rings at 100", "7 answered at 1020"] { panic("the call went wrong: {seen}") }
  if bus.counts.has(0) { panic("an operation was never used") }
  if bus.counts.sum() != card.commands { panic("the bus lost a command") }
}
