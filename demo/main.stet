// Calls seven agents at once on a generator that can ring three bell phones, and charts what the
// card does.

import linecard { Driver, british_ring, double_ring, standard_ring, triple_ring }
import linecard/card { Card }
import linecard/simulator { SimulatedCard }

const rating = 300
const loads: [u16; 7] = [100, 100, 100, 200, 50, 100, 400]

const rhythms = [
  standard_ring,
  double_ring,
  triple_ring,
  standard_ring,
  british_ring,
  standard_ring,
  standard_ring,
]

const ticks_per_column = 200

// What the agents, and one careless electrician, do at each millisecond.
fn act(edit card: SimulatedCard, now: Int) {
  match now {
    7000 => card.phones[1].is_lifted = true
    9000 => card.phones[1].is_lifted = false  // A tap, to transfer the caller.
    9600 => card.phones[1].is_lifted = true
    10_000 => card.phones[5].is_shorted = true
    12_000 => card.phones[1].is_lifted = false
    12_500 => card.phones[5].is_shorted = false
    else => {}
  }
}

fn symbol(card: SimulatedCard, line: Int) -> Str {
  if card.is_ringing(line) { return "#" }
  if not card.is_powered(line) { return "x" }
  if card.phones[line].is_lifted { "=" } else { "." }
}

fn main() {
  var driver = Driver.new(rating), card = SimulatedCard.new(rating), rows = List<Text>()
  for line, load in loads {
    card.phones[line].load = load
    driver.ring(line, rhythms[line])
    rows.push("line {line}, load {"{load}".pad_start(3)}  ")
  }

  var peak = 0
  for now in 1..=19_000 {
    act(edit card, now)
    events = with Card = edit card { driver.tick() }
    events.each(
      (line, event) => Console.print("{"{now}".pad_start(5)} ms  line {line} {event.name}")
    )

    peak = max(peak, card.load())
    if now % ticks_per_column == 0 {
      for line in 0..rows.size { rows[line].add(symbol(card, line)) }
    }
  }

  Console.print("\n# ringing   = lifted   x power cut   Each column is {ticks_per_column} ms.")
  for row in rows { Console.print(row) }
  Console.print("\nThe load peaked at {peak}, and the generator is rated for {rating}.")
}
