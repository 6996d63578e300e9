// Says, from outside the driver, what happens to a line that draws too much current.

part of proved

// Whatever else happens, the wiring isn't left to burn, and a sound line isn't left dead:
// - No line keeps its power after `short` ticks of overcurrent with no `calm` between them.
// - No line is called repaired until it has had power and no overcurrent for `calm` ticks in a row.
// - A line is only without power after it's been reported as shorted, and until it's repaired. All
//   that time it isn't rung, and has no other event.
// - A line that has never shown overcurrent is never reported as shorted.
pub fn shorts_do_no_harm(
  rating: Rating,
  timing: Timing,
  is_taking_over: Bool,
  steps: [Step],
  line: Line,
) -> Bool {
  claim result

  var driver = Driver.new(rating, timing, is_taking_over), card = Registers {}
  var hot_ticks = 0, calm_ticks = 0, was_ever_hot = false, is_reported = false
  for step in steps {
    invariant driver.shorts.timing == timing and card.powered == ~driver.shorts.cut
    invariant card.has_relays_of(driver)
    invariant is_reported == driver.is_shorted(line)
    invariant was_ever_hot or driver.shorts.wiring[line] is :sound
    invariant match driver.shorts.wiring[line] {
      :sound => hot_ticks == 0
      :on_trial(trial) => hot_ticks <= trial.overloaded < timing.short and calm_ticks >= trial.calm
      :cut(_) => true
    }

    match step {
      :request(request) => _ = request.make(edit driver)
      :tick(signals) => {
        has_power = has(card.powered, line)
        is_hot = has_power and has(signals.overloaded(), line)
        calm_ticks = if has_power and not is_hot { calm_ticks + 1 } else { 0 }
        hot_ticks = if has_power and calm_ticks < timing.calm { hot_ticks + Int(is_hot) } else { 0 }
        was_ever_hot = was_ever_hot or is_hot
        spec was = driver
        prove has_power or not has(card.ringing, line)
        event = card.tick(edit driver, signals).on(line)
        prove linecard.passes_on_wiring(was, driver, line, signals.overloaded())
        prove has(card.powered, line) == (driver.shorts.wiring[line] is not :cut(_))
        prove (event == :repaired) == (was.is_shorted(line) and not driver.is_shorted(line))
        prove if is_reported {
          not was.is_called(line) and (event is none or event == :repaired)
        }

        if is_reported and event is not none and event != :repaired { return false }
        if event == :shorted { is_reported = true }
        if event == :repaired { is_reported = false }

        if hot_ticks >= timing.short and has(card.powered, line) { return false }
        if event == :repaired and calm_ticks < timing.calm { return false }
        if not has(card.powered, line) and not is_reported { return false }
        if is_reported and (has(card.ringing, line) or not was_ever_hot) { return false }
      }
    }
  }

  true
}

// The generator isn't put on a short again and again. A line that has been rung into one `short`
// times in a row is reported on that tick, and loses its power. The times can be any distance
// apart, and in different calls.
pub fn ringing_into_a_short_is_found(
  rating: Rating,
  timing: Timing,
  is_taking_over: Bool,
  steps: [Step],
  line: Line,
) -> Bool {
  claim result

  var driver = Driver.new(rating, timing, is_taking_over), card = Registers {}, times_in_a_row = 0
  for step in steps {
    invariant driver.shorts.timing == timing and card.has_relays_of(driver)
    invariant times_in_a_row == driver.shorts.hits.counts[line] < timing.short

    match step {
      :request(request) => _ = request.make(edit driver)
      :tick(signals) => {
        if has(card.ringing, line) {
          times_in_a_row = if has(signals.overloaded(), line) { times_in_a_row + 1 } else { 0 }
        }

        events = card.tick(edit driver, signals)
        if times_in_a_row >= timing.short and not has(events.shorted & ~card.powered, line) {
          return false
        }

        if not has(card.powered, line) { times_in_a_row = 0 }
      }
    }
  }

  true
}

// What someone can tell of one line's wiring by watching its overcurrent and its relay.
data WiringWatcher {
  timing: Timing,
  is_shorted: Bool = false,
  overloaded_ticks: Int = 0,
  calm_ticks: Int = 0,
  hits: Int = 0,
  ticks_until_power: Int = 0,
}

// The event that's due on this tick.
fn WiringWatcher.see(edit self, is_overloaded: Bool, was_ringing: Bool) -> Event? {
  if @ticks_until_power > 0 {
    @ticks_until_power -= 1
    return none
  }

  if was_ringing {
    @hits = if is_overloaded { @hits + 1 } else { 0 }
  }

  if is_overloaded {
    (@overloaded_ticks, @calm_ticks) = (@overloaded_ticks + 1, 0)
    if @overloaded_ticks < @timing.short and @hits < @timing.short { return none }
    (@overloaded_ticks, @hits, @ticks_until_power) = (0, 0, Int(@timing.retry))
    if replace(edit @is_shorted, true) { none } else { :shorted }
  } else {
    @calm_ticks += 1
    if @calm_ticks < @timing.calm { return none }
    @overloaded_ticks = 0
    if replace(edit @is_shorted, false) { :repaired } else { none }
  }
}

// Shorts and repairs are reported, and the power is cut and restored, on the very ticks that the
// timings give. That includes a short that flickers, or that only shows under ringing.
pub fn short_events_are_exact(
  rating: Rating,
  timing: Timing,
  is_taking_over: Bool,
  steps: [Step],
  line: Line,
) -> Bool {
  claim result

  var driver = Driver.new(rating, timing, is_taking_over), card = Registers {}
  var watcher = WiringWatcher { timing }
  for step in steps {
    // The watcher's counts are the driver's own.
    invariant card.has_relays_of(driver) and watcher.describes(driver, line)

    match step {
      :request(request) => _ = request.make(edit driver)
      :tick(signals) => if not watcher.check_tick(edit driver, edit card, signals, line) {
        return false
      }
    }
  }

  true
}

fn WiringWatcher.check_tick(
  edit self,
  edit driver: Driver,
  edit card: Registers,
  signals: Signals,
  line: Line,
) -> Bool {
  proved require card.has_relays_of(driver) and @describes(driver, line)
  claim result
  claim card.has_relays_of(driver) and @describes(driver, line)

  spec was = driver
  prove @ticks_until_power == 0 or not has(card.ringing, line)
  expected = @see(has(signals.overloaded(), line), has(card.ringing, line))
  events = card.tick(edit driver, signals)
  prove linecard.passes_on_wiring(was, driver, line, signals.overloaded())
  prove @describes_wiring(driver.shorts.wiring[line])
  prove @is_shorted == driver.is_shorted(line)
  has(events.shorted, line) == (expected == :shorted)
    and has(events.repaired, line) == (expected == :repaired)
    and has(card.powered, line) == (@ticks_until_power == 0)
    and driver.is_shorted(line) == @is_shorted
}

spec fn WiringWatcher.describes(self, driver: Driver, line: Line) -> Bool {
  @timing == driver.shorts.timing
    and @is_shorted == driver.is_shorted(line)
    and @hits == driver.shorts.hits.counts[line] < @timing.short
    and @describes_wiring(driver.shorts.wiring[line])
}

spec fn WiringWatcher.describes_wiring(self, wiring: Wiring) -> Bool {
  match wiring {
    :sound => @ticks_until_power == 0 and @overloaded_ticks == 0
    :on_trial(trial) => @ticks_until_power == 0
      and @overloaded_ticks == trial.overloaded
      and @calm_ticks == trial.calm
    :cut(ticks) =>
      @ticks_until_power == ticks and @overloaded_ticks == 0 and @calm_ticks == 0 and @hits == 0
  }
}

// A card on which one line's phone is on its hook, and its wiring changes between any two
// operations. A short lasts a tick or more, so within a tick one can end and another can begin, but
// none can come and go.
data ShortedRegisters {
  // What the other lines show.
  others: Signals,
  line: Line,
  // The line is shorted until this many operations have been done, and again from this many on.
  ends: Int,
  begins: Int,
  operations: Int = 0,
}

fn ShortedRegisters.read(edit self, others: Lines) -> Lines {
  is_shorted = @operations < @ends or @operations >= @begins
  @operations += 1
  if is_shorted { others | only(@line) } else { others & ~only(@line) }
}

ShortedRegisters is Card {
  fn current(edit self) -> Lines { @read(@others.closed) }
  fn overcurrent(edit self) -> Lines { @read(@others.overloaded()) }
  fn set_power(edit self, _lines: Lines) { @operations += 1 }
  fn set_ringing(edit self, _lines: Lines) { @operations += 1 }
  fn start_meter(edit self, _line: Line) { @operations += 1 }

  fn read_meter(edit self) -> Load {
    @operations += 1
    @others.loads[@line]
  }
}

// Wherever in a tick a short begins or ends, and whatever came before, it isn't taken for a phone.
// It gives no lift, answer or flash, brings none closer, and takes nothing off a break.
pub fn a_short_is_never_current(
  edit driver: Driver,
  others: Signals,
  line: Line,
  ends: Int,
  begins: Int,
) -> Events {
  claim not has(result.lifted | result.answered | result.flashed, line)
  claim driver.hooks.current_ticks(line) == 0
  claim has(result.hung_up, line)
    or driver.is_shorted(line)
    or (old driver).is_shorted(line)
    or driver.hooks.break_length(line) >= (old driver).hooks.break_length(line)

  var card = ShortedRegisters { others, line, ends, begins }
  with Card = edit card { driver.tick() }
}
