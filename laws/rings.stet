// Says, from outside the driver, how many rings a member of an offer gets.

part of proved

// Counts the rings of one call. A knock can silence the start of a ring, so the listener follows
// the bursts that the generator has booked, and the relay says which rings have sounded.
data RingCounter { listener: Listener, rings_left: Int, has_sounded: Bool = false }

// A member never sounds more than its rings, or outside their bursts. It gives `missed` on just the
// tick that the period is up of the last that it's due, unless it's picked up or shorted on that
// tick, or its offer is taken. Its own line and all the others can do anything.
pub fn a_member_gets_just_its_rings(
  rating: Rating,
  timing: Timing,
  is_taking_over: Bool,
  steps: [Step],
  line: Line,
) -> Bool {
  claim result

  var driver = Driver.new(rating, timing, is_taking_over), card = Registers {}
  var counter = RingCounter.new(linecard.standard_ring, 0), is_member = false
  for step in steps {
    invariant is_member == has(driver.offers.members, line)
    invariant if is_member { counter.describes(driver, line) }

    match step {
      :request(request) => if has(request.make(edit driver), line) and request is :offer(offer) {
        proof shifts_on(offer.rhythm.bursts, offer.rhythm.period)
        (counter, is_member) = (RingCounter.new(offer.rhythm, offer.rings), true)
      }
      :tick(signals) => if is_member {
        if not counter.check_tick(edit driver, edit card, signals, line) { return false }
      } else {
        if has(card.tick(edit driver, signals).missed, line) { return false }
      }
    }

    if not driver.is_called(line) { is_member = false }
  }

  true
}

fn RingCounter.new(rhythm: Rhythm, rings: Int) -> RingCounter {
  RingCounter { listener: Listener.new(rhythm), rings_left: rings }
}

fn RingCounter.check_tick(
  edit self,
  edit driver: Driver,
  edit card: Registers,
  signals: Signals,
  line: Line,
) -> Bool {
  proved require has(driver.offers.members, line) and @describes(driver, line)
  claim result
  claim has(driver.offers.members, line) == driver.is_called(line)
  claim if driver.is_called(line) { @describes(driver, line) }

  number = driver.offers.numbers[line]
  is_period_up = @listener.slot == @listener.rhythm.period - 1 and @listener.tick == 99
  spec was = driver
  events = card.tick(edit driver, signals)
  is_overtaken =
    has(events.answered | events.lifted | events.shorted, line) or has(events.reports.taken, number)
  if has(events.missed, line) != (@rings_left == 0 and is_period_up and not is_overtaken) {
    return false
  }

  if not driver.is_called(line) { return not has(card.ringing, line) }
  is_in_burst = has(driver.ringer.generator.in_burst, line)
  if not @listener.follow(is_in_burst, proof_only(was), driver, line) { return false }
  if is_period_up { @has_sounded = false }
  if not has(card.ringing, line) { return true }
  if not replace(edit @has_sounded, true) { @rings_left -= 1 }
  is_in_burst and @rings_left >= 0
}

spec fn RingCounter.describes(self, driver: Driver, line: Line) -> Bool {
  is_counted = has(driver.offers.counted, line)
  @listener.keeps_time(driver.ringer, line)
    and @rings_left == driver.offers.rings_left[line]
    and is_counted == (@has_sounded and has(driver.ringer.generator.booked, line))
    and (not @has_sounded or @listener.slot < @listener.rhythm.period)
}
