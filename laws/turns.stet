// Says, from outside the driver, how long a called phone can go without ringing.

part of proved

// The wait that NOTES.md promises, in ticks. It covers the meter and the wait for room.
const promised_wait = 100_000

// A called phone rings within `settle` and 100 s, unless its call ends first. After that, it's
// never silent for longer than that and its rhythm's period. The other lines can do anything.
// - Current or overcurrent on the line itself starts the longer wait again.
pub fn every_called_phone_gets_its_turn(
  rating: Rating,
  timing: Timing,
  is_taking_over: Bool,
  steps: [Step],
  line: Line,
) -> Bool {
  claim result

  var driver = Driver.new(rating, timing, is_taking_over), card = Registers {}
  var period: u16 = 0, ticks_allowed = 0
  for step in steps {
    invariant if driver.is_called(line) {
      driver.ringer.rhythms[line].period == period
        and ticks_until_ring(driver, line) <= ticks_allowed
    }

    match step {
      :request(request) => {
        if has(request.make(edit driver), line) and request.rhythm() is some(rhythm) {
          (period, ticks_allowed) = (rhythm.period, promised_wait + timing.settle)
        }
      }
      :tick(signals) => {
        spec was = driver
        _ = card.tick(edit driver, signals)
        if not driver.is_called(line) { continue }
        proof wait_is_bounded(driver, line)
        if has(card.ringing, line) or not signals.is_left_alone(line) {
          ticks_allowed = promised_wait + timing.settle + 100 * Int(period)
        } else {
          proof quiet_tick_shortens_wait(was, driver, line)
          ticks_allowed -= 1
          if ticks_allowed <= 0 { return false }
        }
      }
    }
  }

  true
}

// The most ticks until a called line that's left alone is heard to start a ring. It has to settle,
// be measured, fall due and reach the front of the queue.
spec fn ticks_until_ring(driver: Driver, line: Line) -> Int {
  settling = driver.hooks.timing.settle - driver.hooks.quiet_ticks(line)
  queuing = (1 + ringer.longest_wait_slots) * 100
  if has(driver.ringer.measured, line) {
    if settling == 0 { return driver.ringer.ticks_until_turn(line) }

    // This ring may come and go before the line has settled, so count on the next.
    return settling
      + meter.longest_wait_ticks
      + 100 * Int(driver.ringer.rhythms[line].period)
      + queuing
  }

  is_wanted = settling == 0 and not has(driver.ringer.generator.booked, line)
  measuring = if is_wanted { driver.meter.ticks_until_read(line) } else { meter.longest_wait_ticks }
  settling + measuring + driver.ringer.ticks_until_due(line) + queuing
}

proof fn wait_is_bounded(driver: Driver, line: Line) {
  claim 1
    <= ticks_until_ring(driver, line)
    <= promised_wait + driver.hooks.timing.settle + 100 * Int(driver.ringer.rhythms[line].period)

  ringer.turn_is_bounded(driver.ringer, line)
}

proof fn quiet_tick_shortens_wait(was: Driver, now: Driver, line: Line) {
  require now.is_called(line) and was.is_called(line) and now.hooks.timing == was.hooks.timing
  require now.hooks.quiet_ticks(line)
    == min(was.hooks.quiet_ticks(line) + 1, Int(was.hooks.timing.settle))
  require linecard.serves_call(was, now, line) and now.meter.spoiled != line
  require linecard.sounds_idle_bursts(now)
  claim has(now.sounding, line) or ticks_until_ring(now, line) < ticks_until_ring(was, line)

  ringer.turn_is_bounded(now.ringer, line)
  ringer.turn_is_bounded(was.ringer, line)
}
