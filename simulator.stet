// A line card with phones on it, for tests and demos. It panics if the driver does something that
// would harm a real card or whoever is holding a phone.

pub module

import masks { bitmask_x32 }
import ./card { Card, Line, Lines, Load, meter_ticks }
import ./driver/bit_sets { has }
import ./driver/generator
import ./driver/lines { all_lines, line_count }

pub type Rating = generator.Rating

// What's at the far end of one line.
pub data Phone { load: Load = 100, is_lifted: Bool = false, is_shorted: Bool = false }

internal data Measurement { line: Line, ticks_left: Size }

pub type SimulatedCard {
  pub readonly rating: Rating,
  pub phones: [Phone; line_count] = [Phone {}; line_count],
  pub readonly powered: Lines = all_lines,
  pub readonly ringing: Lines = 0,
  internal readonly measurement: Measurement? = none,
}
  // Whatever order the driver writes its registers in, no line rings without power, and no
  // measurement outlasts a cut or a ring.
  claim @ringing & ~@powered == 0
  claim if @measurement is some(measurement) { has(@powered & ~@ringing, measurement.line) }

pub fn SimulatedCard.new(rating: Rating) -> SimulatedCard { SimulatedCard { rating } }

pub fn SimulatedCard.is_ringing(self, line: Line) -> Bool { has(@ringing, line) }

pub fn SimulatedCard.is_powered(self, line: Line) -> Bool { has(@powered, line) }

// The true load on the generator.
pub fn SimulatedCard.load(self) -> Int {
  claim result == load_of_phones(@phones, @ringing)

  var total = 0
  for line in 0..line_count {
    if @is_ringing(line) { total += @phones[line].load }
  }

  total
}

internal spec fn load_of_phones(phones: [Phone; line_count], lines: Lines) -> Int {
  range_list(0, line_count).sum(line => if has(lines, line) { Int(phones[line].load) } else { 0 })
}

fn SimulatedCard.closed_loops(self) -> Lines {
  claim every line in 0..line_count {
    has(result, line) == (@phones[line].is_lifted or @phones[line].is_shorted)
  }

  bitmask_x32(line => @phones[line].is_lifted or @phones[line].is_shorted)
}

fn SimulatedCard.can_measure(self, line: Line) -> Bool {
  claim result
    == (@is_powered(line)
      and not @is_ringing(line)
      and not @phones[line].is_lifted
      and not @phones[line].is_shorted)

  has(@powered & ~@closed_loops() & ~@ringing, line)
}

pub SimulatedCard is Card {
  fn current(self) -> Lines { @powered & @closed_loops() }

  fn overcurrent(self) -> Lines { @powered & bitmask_x32(line => @phones[line].is_shorted) }

  fn set_power(edit self, lines: Lines) {
    if (@ringing & ~lines) != 0 { panic("a line without power is being rung") }
    if @measurement is some(measurement) and not has(lines, measurement.line) {
      @measurement = none
    }

    @powered = lines
  }

  // The driver calls this once a tick, so it's also the simulation's clock.
  fn set_ringing(edit self, lines: Lines) {
    // This only returns if the ringing is harmless.
    claim load_of_phones(@phones, lines) <= @rating
    claim every line in 0..line_count {
      if has(lines, line) {
        @is_powered(line) and not @phones[line].is_lifted and not @phones[line].is_shorted
      }
    }

    if (lines & ~@powered) != 0 { panic("a line without power is being rung") }
    measurement = @measurement.take()
    @ringing = lines
    if @load() > @rating { panic("the ringing generator is overloaded") }
    if (lines & @closed_loops()) != 0 { panic("a lifted phone or a short is being rung") }

    // A measurement only carries on if nothing has spoiled it.
    Measurement { line, ticks_left } = measurement else return
    if @can_measure(line) {
      @measurement = Measurement { line, ticks_left: max(ticks_left - 1, 0) }
    }
  }

  fn start_meter(edit self, line: Line) {
    if not @can_measure(line) { panic("the meter was put on a line that's in use") }
    @measurement = Measurement { line, ticks_left: meter_ticks }
  }

  fn read_meter(self) -> Load {
    measurement = @measurement else panic("a spoiled measurement was read")
    if not @can_measure(measurement.line) { panic("a spoiled measurement was read") }
    if measurement.ticks_left > 0 { panic("the meter was read too soon") }
    @phones[measurement.line].load
  }
}
