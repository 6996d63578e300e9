// What the laws in laws/ share: a card that can show anything, and the steps of a run. This file
// and those are only here for their proofs, and the package's users can't import them.

part laws/events, laws/interrupts, laws/loads, laws/offers, laws/rhythms, laws/rings, laws/shorts
part laws/takeovers, laws/turns

import ./card { Card }
import ./driver/bit_sets { has, only }
import ./driver/lines { all_lines, line_count }
import ./driver/meter
import ./driver/ringer
import ./driver/shorts { Wiring }
import ./linecard { Driver, Event, Events, Line, Lines, Load, OfferNumber, Rating, Rhythm, Timing }
import ./simulator { SimulatedCard, load_of_phones }

// Whatever the card might show on one tick. The lines don't hold still, so they may show something
// else after the current has been read, and again later, once the relays have been set.
pub data Signals {
  overloaded_before: Lines = 0,
  closed: Lines = 0,
  overloaded_after: Lines = 0,
  closed_later: Lines = 0,
  overloaded_later: Lines = 0,
  loads: [Load; line_count] = [0; line_count],
}

// A tick finds overcurrent on a line that shows it on either side of the current.
fn Signals.overloaded(self) -> Lines { @overloaded_before | @overloaded_after }

fn Signals.is_in_use_later(self, line: Line) -> Bool {
  has(@closed_later | @overloaded_later, line)
}

fn Signals.is_left_alone(self, line: Line) -> Bool {
  not has(@closed | @overloaded(), line) and not @is_in_use_later(line)
}

// How far a tick has got, which decides which of its signals the card shows.
pub type Phase = begun | current_read | relays_set

// A card that shows whatever it's given, and remembers what the driver has set.
pub data Registers {
  signals: Signals = Signals {},
  phase: Phase = :begun,
  powered: Lines = all_lines,
  ringing: Lines = 0,
  metered: Line = 0,
}

// Gets ready for a tick.
fn Registers.show(edit self, signals: Signals) { (@signals, @phase) = (signals, :begun) }

Registers is Card {
  fn current(edit self) -> Lines {
    if @phase is :relays_set { return @signals.closed_later }
    @phase = :current_read
    @signals.closed
  }

  fn overcurrent(self) -> Lines {
    match @phase {
      :begun => @signals.overloaded_before
      :current_read => @signals.overloaded_after
      :relays_set => @signals.overloaded_later
    }
  }

  fn set_power(edit self, lines: Lines) { @powered = lines }
  fn set_ringing(edit self, lines: Lines) { (@ringing, @phase) = (lines, :relays_set) }
  fn start_meter(edit self, line: Line) { @metered = line }
  fn read_meter(self) -> Load { @signals.loads[@metered] }
}

// If the driver is waiting on a measurement, the meter is on the line that it thinks.
spec fn Registers.has_meter_of(self, driver: Driver) -> Bool {
  driver.meter.ticks_left == 0 or driver.meter.line == @metered
}

// The driver knows which relays it left on, and none of them is a shorted line's.
spec fn Registers.has_relays_of(self, driver: Driver) -> Bool {
  @ringing == driver.sounding and @ringing & driver.shorts.shorted == 0
}

// One tick of the real driver, with the facts about it that the laws share.
fn Registers.tick(edit self, edit driver: Driver, signals: Signals) -> Events {
  // The driver keeps its promises. Saying them here spares each law from looking inside the tick.
  claim linecard.keeps_line_rules(old driver, driver, result, signals.closed, signals.overloaded())
  claim linecard.keeps_call_rules(old driver, driver, result)
  claim linecard.reports_offers_in_time(old driver, driver, result)
  claim linecard.notes_what_sounds(old driver, driver)
  claim linecard.serves_every_call(old driver, driver)

  // It leaves these alone.
  claim driver.hooks.timing == old driver.hooks.timing
  claim driver.shorts.timing == old driver.shorts.timing
  claim driver.offers.numbers == old driver.offers.numbers

  // The card's relays and power are as the driver thinks.
  claim @has_relays_of(driver)
  claim @powered == ~driver.shorts.cut

  // So is its meter, whose reading is only thrown away if the line is in use.
  claim if driver.meter.spoiled is some(line) { signals.is_in_use_later(line) }
  claim result.too_heavy & ~(old driver.ringer.called) == 0
  claim if (old self).has_meter_of(old driver) { @has_meter_of(driver) }
  claim every line in 0..line_count {
    if (old self).has_meter_of(old driver) and driver.load(line) != signals.loads[line] {
      linecard.waits_for_meter(old driver, driver, line)
    }
  }

  // The claims on the meter need this code, and a search that also opens the rest gets lost.
  proof {
    unfold Driver.tick
    unfold Driver.measure
    unfold meter.Meter.step
  }

  @show(signals)
  with Card = edit self { driver.tick() }
}

// What the program gives to call one phone.
pub data Call { line: Line, rhythm: Rhythm, is_urgent: Bool }

// What the program gives to make an offer.
pub data Offer {
  number: OfferNumber,
  phones: Lines,
  rhythm: Rhythm,
  rings: linecard.Rings,
  limit: linecard.WaitLimit,
  is_urgent: Bool,
}

// Returns its members, or no lines if it's refused.
fn Offer.make(self, edit driver: Driver) -> Lines {
  claim every line in 0..line_count {
    if has(result, line) {
      linecard.starts_call(driver, line, @rhythm)
        and driver.offers.has_joined(line, @number, @rings)
    } else {
      linecard.keeps_call(old driver, driver, line)
    }
  }

  claim if result == 0 {
    identical(driver, old driver)
  } else {
    not (old driver).is_open(@number) and linecard.makes_offer(old driver, driver, @number, @limit)
  }

  driver.offer(@number, @phones, @rhythm, @rings, @limit, @is_urgent) catch _ { 0 }
}

// Anything that the program might ask of the driver between two ticks.
pub type Request = ring(Call) | stop_ringing(Line) | offer(Offer) | withdraw(OfferNumber)

// Returns the lines that it has called, which are none if it's refused.
fn Request.make(self, edit driver: Driver) -> Lines {
  claim every line in 0..line_count {
    if has(result, line) {
      not (old driver).is_called(line) and @has_started(driver, line)
    } else if @stops(old driver, line) {
      not driver.is_called(line)
    } else {
      linecard.keeps_call(old driver, driver, line)
    }
  }

  match self {
    :ring(call) => {
      driver.ring(call.line, call.rhythm, call.is_urgent) catch _ { return 0 }
      return only(call.line)
    }
    :offer(offer) => return offer.make(edit driver)
    :stop_ringing(line) => driver.stop_ringing(line)
    :withdraw(number) => driver.withdraw(number)
  }

  0
}

// A line has the new call that this request asks for.
spec fn Request.has_started(self, driver: Driver, line: Line) -> Bool {
  match self {
    :ring(call) =>
      linecard.starts_call(driver, line, call.rhythm) and not has(driver.offers.members, line)
    :offer(offer) => linecard.starts_call(driver, line, offer.rhythm)
      and driver.offers.has_joined(line, offer.number, offer.rings)
    :stop_ringing(_) | :withdraw(_) => false
  }
}

spec fn Request.stops(self, driver: Driver, line: Line) -> Bool {
  match self {
    :stop_ringing(other) => other == line
    :withdraw(number) => driver.offers.is_in(only(number), line)
    :ring(_) | :offer(_) => false
  }
}

// The rhythm of the calls that it asks for, if it asks for any.
fn Request.rhythm(self) -> Rhythm? {
  match self {
    :ring(call) => call.rhythm
    :offer(offer) => offer.rhythm
    :stop_ringing(_) | :withdraw(_) => none
  }
}

// A law about whole runs holds for any list of these.
pub type Step = request(Request) | tick(Signals)
