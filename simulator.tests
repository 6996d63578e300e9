// The other tests, and the package's users, count on the simulated card to panic at harm. These
// drive it by hand, up to each limit and one step past it.

import runtime
import sim
import tasks
import ./driver/bit_sets { only }

// Does something to a copy of the card. Returns the message that it panics with, or "ok".
fn outcome(card: SimulatedCard, act: concurrent fn(edit SimulatedCard)) -> Text {
  sim.allow_panics(1)
  tasks.isolated(() => {
    var scratch = copy card
    act(edit scratch)
  }) catch _ {
    stop = runtime.last_stop() else panic("a stop has details")
    return stop.message
  }

  "ok"
}

fn ringing(card: SimulatedCard, lines: Lines) -> Text {
  outcome(card, (edit scratch) => scratch.set_ringing(lines))
}

fn reading(card: SimulatedCard) -> Text {
  outcome(card, (edit scratch) => _ = scratch.read_meter())
}

type Trouble = lifted | shorted | unpowered

fn SimulatedCard.cause(edit self, trouble: Trouble, line: Line) {
  match trouble {
    :lifted => @phones[line].is_lifted = true
    :shorted => @phones[line].is_shorted = true
    :unpowered => @set_power(~only(line))
  }
}

// A card whose meter has been on line 4 for some ticks.
fn measuring(ticks: Int) -> SimulatedCard {
  var card = SimulatedCard.new(500)
  card.phones[4].load = 123
  card.start_meter(4)
  for _ in 0..ticks { card.set_ringing(0) }
  card
}

test "the generator can carry its rating, and the least bit more is an overload" {
  line = each(0..32)
  other = (line + 1) % 32
  var card = SimulatedCard.new(500)
  card.phones[line].load = 400
  expect ringing(card, only(line) | only(other)) == "ok"
  card.phones[line].load = 401
  expect ringing(card, only(line) | only(other)) == "the ringing generator is overloaded"
}

test "loads that add up to more than 16 bits are still an overload" {
  var card = SimulatedCard.new(65_534)
  for edit phone in card.phones { phone.load = 32_768 }
  expect ringing(card, each(0b11, all_lines)) == "the ringing generator is overloaded"
}

test "a line that's lifted, shorted or unpowered can't be rung, though the others can" {
  line = each(0..32)
  trouble = each(Trouble.all)
  var card = SimulatedCard.new(3200)
  card.cause(trouble, line)
  expect ringing(card, ~only(line)) == "ok"
  expect ringing(card, only(line)) == match trouble {
    :lifted | :shorted => "a lifted phone or a short is being rung"
    :unpowered => "a line without power is being rung"
  }
}

test "a ringing line's power can't be cut" {
  var card = SimulatedCard.new(500)
  card.set_ringing(only(4))
  expect outcome(card, (edit scratch) => scratch.set_power(only(4))) == "ok"
  expect outcome(card, (edit scratch) => scratch.set_power(~only(4)))
    == "a line without power is being rung"
}

test "a phone that's lifted as it rings has to be silent on the next tick" {
  var card = SimulatedCard.new(500)
  card.set_ringing(only(4))
  card.phones[4].is_lifted = true
  expect ringing(card, 0) == "ok"
  expect ringing(card, only(4)) == "a lifted phone or a short is being rung"
}

test "a line shows current and overcurrent only while it has power" {
  var card = SimulatedCard.new(500)
  card.phones[0] = Phone { is_lifted: true }
  card.phones[31] = Phone { is_shorted: true }
  expect card.current() == (only(0) | only(31)) and card.overcurrent() == only(31)
  card.set_power(~(only(0) | only(31)))
  expect card.current() == 0 and card.overcurrent() == 0
}

test "the meter can be read once it has settled, and no sooner" {
  expect reading(SimulatedCard.new(500)) == "a spoiled measurement was read"
  expect reading(measuring(each(0..meter_ticks))) == "the meter was read too soon"
  expect measuring(meter_ticks).read_meter() == 123
}

test "the meter can't be put on a line that's in use" {
  var card = SimulatedCard.new(500)
  if each(true, false) { card.cause(each(Trouble.all), 4) } else { card.set_ringing(only(4)) }
  expect outcome(card, (edit scratch) => scratch.start_meter(5)) == "ok"
  expect outcome(card, (edit scratch) => scratch.start_meter(4))
    == "the meter was put on a line that's in use"
}

test "one tick of use spoils a measurement, however long it then waits" {
  var card = measuring(each(0, 15, 16))
  if each(true, false) {
    card.cause(each(Trouble.all), 4)
    card.set_ringing(0)
  } else {
    card.set_ringing(only(4))
  }

  card.phones[4] = Phone {}
  card.set_power(all_lines)
  for _ in 0..meter_ticks { card.set_ringing(0) }
  expect reading(card) == "a spoiled measurement was read"
}

test "a cut in power spoils a measurement, even if it's over before the next tick" {
  var card = measuring(meter_ticks)
  card.set_power(only(4))
  expect reading(card) == "ok"
  card.set_power(~only(4))
  card.set_power(all_lines)
  expect reading(card) == "a spoiled measurement was read"
}

test "a measurement is spoiled even if the trouble comes just before it's read" {
  var card = measuring(meter_ticks)
  card.cause(each(Trouble.all), 4)
  expect reading(card) == "a spoiled measurement was read"
}
