// Ties the driver's table of loads to the phones themselves, by running it on the simulated card.

part of proved

// What the program, or someone at a phone, might do.
pub type Act =
  | request(Request)
  | tick
  | lift(Line)
  | put_down(Line)
  | short(Line)
  | mend(Line)
  | set_load(Line, Load)
  // A new driver gets the card, just as the old one left it.
  | restart(Timing)
  | take_over(Timing)

// The phones' true loads never add up to more than the rating, and only a phone that's truly too
// heavy is reported as such. Nor does the card panic at anything else, such as a hasty measurement.
// - A line's load may change at any time, except while it's being called.
pub fn true_load_is_within_rating(rating: Rating, timing: Timing, acts: [Act]) -> Bool {
  claim result
  claim never panics

  var driver = Driver.new(rating, timing), card = SimulatedCard.new(rating)
  for act in acts {
    invariant driver.rating() == rating and card.rating == rating

    // Between acts, the driver's picture of the card is true in all that a tick relies on.
    invariant meters_agree(driver, card)
    invariant loads_agree(driver, card)

    // So is its picture of the power, once it has set that.
    invariant powers_agree(driver, card)

    match act {
      :request(request) => _ = request.make(edit driver)
      :lift(line) => card.phones[line].is_lifted = true
      :put_down(line) => card.phones[line].is_lifted = false
      :short(line) => card.phones[line].is_shorted = true
      :mend(line) => card.phones[line].is_shorted = false
      :set_load(line, load) => if not driver.is_called(line) { card.phones[line].load = load }
      :restart(new_timing) => driver = Driver.new(rating, new_timing)
      :take_over(new_timing) => driver = Driver.new(rating, new_timing, is_taking_over: true)
      :tick => {
        events = tick_on_phones(edit driver, edit card)
        if card.load() > rating { return false }
        for line in 0..line_count {
          if has(events.too_heavy, line) and card.phones[line].load <= rating { return false }
        }
      }
    }
  }

  true
}

fn tick_on_phones(edit driver: Driver, edit card: SimulatedCard) -> Events {
  proved require driver.rating() == card.rating and powers_agree(driver, card)
  proved require meters_agree(driver, card) and loads_agree(driver, card)
  claim never panics
  claim card.phones == old card.phones and card.rating == old card.rating
  claim driver.rating() == card.rating and card.powered == ~driver.shorts.cut
  claim meters_agree(driver, card)
  claim loads_agree(driver, card)
  claim load_of_phones(card.phones, card.ringing) <= card.rating
  claim every line in 0..line_count {
    if has(result.too_heavy, line) { card.phones[line].load > card.rating }
  }

  with Card = edit card { driver.tick() }
}

// A new driver doesn't know which lines have power until it has set that itself.
spec fn powers_agree(driver: Driver, card: SimulatedCard) -> Bool {
  not driver.meter.is_ready or card.powered == ~driver.shorts.cut
}

// If the driver is waiting on a measurement, the card is making it, and it isn't spoiled.
spec fn meters_agree(driver: Driver, card: SimulatedCard) -> Bool {
  if driver.meter.ticks_left == 0 { return true }
  measurement = card.measurement else return false
  measurement.line == driver.meter.line and measurement.ticks_left == driver.meter.ticks_left
}

spec fn loads_agree(driver: Driver, card: SimulatedCard) -> Bool {
  every line in 0..line_count {
    if has(driver.ringer.trusted(), line) {
      driver.ringer.generator.loads[line] == card.phones[line].load
    }
  }
}

// What the meter reads on a line that's lifted or shorted counts for nothing, even if the line was
// idle as the tick began. It ends no call, changes no load and allows no ring.
pub fn a_spoiled_reading_counts_for_nothing(
  edit driver: Driver,
  edit card: Registers,
  signals: Signals,
) -> Events {
  claim every line in 0..line_count {
    if not signals.is_left_alone(line) {
      not has(result.too_heavy, line)
        and driver.load(line) == (old driver).load(line)
        and not has(driver.ringer.measured & ~(old driver.ringer.measured), line)
    }
  }

  card.show(signals)
  with Card = edit card { driver.tick() }
}

// The delay that NOTES.md promises, in ticks. It covers a turn on the meter for every line.
const promised_delay = 520

// A load that changes during a call is counted within `settle` and 520 ms, and from then on. So no
// ring that starts after that can overload the generator with it. The other lines can do anything.
// - The time starts again at a ring, or at current or overcurrent on the line itself.
pub fn a_changed_load_is_soon_counted(
  rating: Rating,
  timing: Timing,
  is_taking_over: Bool,
  steps: [Step],
  line: Line,
) -> Bool {
  claim result

  var driver = Driver.new(rating, timing, is_taking_over), card = Registers {}
  var load: Load = 0, ticks_waited = 0, must_be_counted = false
  for step in steps {
    invariant driver.hooks.timing == timing and card.has_meter_of(driver)
    invariant driver.load(line) == load
      or (not must_be_counted
        and ticks_waited + ticks_until_counted(driver, line) <= promised_delay + timing.settle)

    match step {
      :request(request) => _ = request.make(edit driver)
      :tick(signals) => {
        if signals.loads[line] != load {
          (load, ticks_waited, must_be_counted) = (signals.loads[line], 0, false)
        }

        spec was = driver
        _ = card.tick(edit driver, signals)
        prove if driver.load(line) != load { linecard.waits_for_meter(was, driver, line) }
        prove if signals.is_left_alone(line) and driver.is_called(line) {
          driver.meter.spoiled != line
            and not driver.is_off_hook(line)
            and driver.hooks.quiet_ticks(line)
              == min(was.hooks.quiet_ticks(line) + 1, Int(timing.settle))
        }

        prove if driver.load(line) != load
            and signals.is_left_alone(line)
            and is_between_rings(driver, line) {
          ticks_until_counted(driver, line) < ticks_until_counted(was, line)
        }

        ticks_waited = if signals.is_left_alone(line) and is_between_rings(driver, line) {
          ticks_waited + 1
        } else {
          0
        }

        if ticks_waited >= promised_delay + timing.settle { must_be_counted = true }
        if must_be_counted and driver.load(line) != load { return false }
      }
    }
  }

  true
}

fn is_between_rings(driver: Driver, line: Line) -> Bool {
  driver.is_called(line) and not has(driver.ringer.generator.booked, line)
}

// The most ticks until the meter is read on a line that's left alone between rings.
spec fn ticks_until_counted(driver: Driver, line: Line) -> Int {
  claim 1 <= result <= driver.hooks.timing.settle + meter.longest_wait_ticks

  settling = driver.hooks.timing.settle - driver.hooks.quiet_ticks(line)
  if settling == 0 {
    driver.meter.ticks_until_read(line)
  } else {
    settling + meter.longest_wait_ticks
  }
}
