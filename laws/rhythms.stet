// Says, from outside the driver, what a ring sounds like.

part of proved

// Follows one call by the line's ringing relay.
data Listener {
  rhythm: Rhythm,
  // How far the latest ring has got, in slots of 100 ticks. Until there is one, it counts as over.
  slot: Size,
  tick: Size = 0,
}

fn Listener.new(rhythm: Rhythm) -> Listener { Listener { rhythm, slot: rhythm.period } }

// Takes one tick. Returns false if the relay breaks the rhythm.
fn Listener.hear(edit self, is_ringing: Bool) -> Bool {
  (@slot, @tick) = if @tick == 99 { (@slot + 1, 0) } else { (@slot, @tick + 1) }
  if @slot < @rhythm.period {
    return is_ringing == (@slot < 32 and has(@rhythm.bursts, @slot))
  }

  if is_ringing { (@slot, @tick) = (0, 0) }
  true
}

// Once a ring has started, each of its bursts and pauses lasts exactly as long as the rhythm says,
// and the next ring doesn't start before the period is up. The other lines can do anything.
// - It stops listening to a call at the first current or overcurrent on its line.
pub fn every_ring_keeps_its_shape(
  rating: Rating,
  timing: Timing,
  is_taking_over: Bool,
  steps: [Step],
  line: Line,
) -> Bool {
  claim result

  var driver = Driver.new(rating, timing, is_taking_over), card = Registers {}
  var listener = Listener.new(linecard.standard_ring), is_listening = false
  for step in steps {
    invariant if is_listening and driver.is_called(line) { listener.describes(driver, line) }

    match step {
      :request(request) => {
        if has(request.make(edit driver), line) and request.rhythm() is some(rhythm) {
          proof shifts_on(rhythm.bursts, rhythm.period)
          (listener, is_listening) = (Listener.new(rhythm), true)
        }

        prove if is_listening and driver.is_called(line) { listener.describes(driver, line) }
      }
      :tick(signals) => {
        spec was = driver
        _ = card.tick(edit driver, signals)
        if has(signals.closed | signals.overloaded(), line) { is_listening = false }
        if not is_listening or not driver.is_called(line) { continue }
        prove not was.is_shorted(line)
          and not driver.is_shorted(line)
          and not driver.is_off_hook(line)
        prove driver.hooks.quiet_ticks(line) >= was.hooks.quiet_ticks(line)
        if not listener.follow(has(card.ringing, line), proof_only(was), driver, line) {
          return false
        }
      }
    }
  }

  true
}

// `hear`, with the proof that a listener which kept time with the ringer before a tick still does.
fn Listener.follow(
  edit self,
  is_in_burst: Bool,
  was: ProofOnly<Driver>,
  now: Driver,
  line: Line,
) -> Bool {
  proved require @keeps_time(was.ringer, line) and linecard.serves_call(was, now, line)
  proved require is_in_burst == has(now.ringer.generator.in_burst, line)
  claim result
  claim @keeps_time(now.ringer, line)

  proof shifts_on(@rhythm.bursts, @slot)
  proof shifts_on(@rhythm.bursts, @slot + 1)
  @hear(is_in_burst)
}

spec fn Listener.describes(self, driver: Driver, line: Line) -> Bool {
  @keeps_time(driver.ringer, line)
    and (not has(driver.ringer.trusted(), line) or has(driver.hooks.idle(), line))
}

spec fn Listener.keeps_time(self, state: ringer.Ringer, line: Line) -> Bool {
  state.rhythms[line] == @rhythm
    and state.waits[line] == max(Int(@rhythm.period) - @slot, 0)
    and state.generator.plans[line] == bursts_left(@rhythm.bursts, @slot)
    and (@slot >= @rhythm.period or state.tick == @tick)
}

spec fn bursts_left(bursts: u32, slot: Int) -> u32 {
  if 0 <= slot < 32 { bursts >> slot } else { 0 }
}

proof fn shifts_on(bursts: u32, slot: Int) {
  require slot >= 0
  claim bursts_left(bursts, slot + 1) == bursts_left(bursts, slot) >> 1
  claim has(bursts_left(bursts, slot), 0) == (slot < 32 and has(bursts, slot))
  claim if bursts.bit_width() <= slot { bursts_left(bursts, slot) == 0 }
}
