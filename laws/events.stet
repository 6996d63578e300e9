// Says, from outside the driver, exactly which events a line's hook gives.

part of proved

// What someone can tell of one line by watching the card, the program's calls and the events.
data HookWatcher {
  timing: Timing,
  is_shorted: Bool = false,
  is_in_use: Bool = false,
  ticks_of_current: Int = 0,
  break_length: Int = 0,
  // The most that the length has been in this break.
  longest: Int = 0,
  is_called: Bool = false,
  has_rung: Bool = false,
  // The offer that the line's latest call was for, if any.
  offer: OfferNumber? = none,
}

fn HookWatcher.see_request(edit self, request: Request, called: Lines, line: Line) {
  match request {
    :ring(_) => if has(called, line) { @see_call(none) }
    :offer(offer) => if has(called, line) { @see_call(offer.number) }
    :stop_ringing(other) => if other == line { @is_called = false }
    :withdraw(number) => if @offer == number { @is_called = false }
  }
}

fn HookWatcher.see_call(edit self, offer: OfferNumber?) {
  (@is_called, @has_rung, @offer) = (true, false, offer)
}

// The event that's due on a tick when the line has current.
fn HookWatcher.see_current(edit self) -> Event? {
  @ticks_of_current += 1
  @break_length = max(@break_length - 1, 0)
  if @ticks_of_current != @timing.settle { return none }
  @break_length = 0
  longest = replace(edit @longest, 0)
  if replace(edit @is_in_use, true) {
    if longest >= @timing.shortest_flash { :flashed } else { none }
  } else {
    if @is_called and @has_rung { :answered } else { :lifted }
  }
}

// The event that's due on a tick when it has none.
fn HookWatcher.see_no_current(edit self) -> Event? {
  @ticks_of_current = 0
  if not @is_in_use { return none }
  @break_length += 1
  @longest = max(@longest, @break_length)
  if @break_length < @timing.hang_up { return none }
  (@is_in_use, @break_length, @longest) = (false, 0, 0)
  :hung_up
}

// Every answer, lift, flash and hang-up is reported on the very tick that the timings give, and no
// others are. A call lasts until its line has an event, the program stops it, or its own offer
// ends. An ordinary call never gives `missed`.
// - It takes the driver's word for shorts, `too_heavy`, a member's `missed` and the reports, which
//   have laws of their own.
pub fn hook_events_are_exact(
  rating: Rating,
  timing: Timing,
  is_taking_over: Bool,
  steps: [Step],
  line: Line,
) -> Bool {
  claim result

  var driver = Driver.new(rating, timing, is_taking_over), card = Registers {}
  var watcher = HookWatcher { timing, is_in_use: is_taking_over }
  for step in steps {
    invariant watcher.describes(driver, line)

    match step {
      :request(request) => watcher.see_request(request, request.make(edit driver), line)
      :tick(signals) => if not watcher.check_tick(edit driver, edit card, signals, line) {
        return false
      }
    }

    if driver.is_called(line) != watcher.is_called { return false }
    if driver.is_off_hook(line) != watcher.is_in_use { return false }
  }

  true
}

fn HookWatcher.check_tick(
  edit self,
  edit driver: Driver,
  edit card: Registers,
  signals: Signals,
  line: Line,
) -> Bool {
  proved require @describes(driver, line)
  claim result
  claim @describes(driver, line)

  events = card.tick(edit driver, signals)
  event = events.on(line)
  report = if @offer is some(number) { events.reports.on(number) } else { none }
  var expected: Event? = none
  if @is_shorted or event == :shorted {
    (@is_in_use, @ticks_of_current, @break_length, @longest) = (false, 0, 0, 0)
    @is_shorted = event != :repaired
  } else if has(signals.overloaded(), line) {
    @ticks_of_current = 0
  } else {
    expected = if has(signals.closed, line) { @see_current() } else { @see_no_current() }
  }

  if expected == :answered and report is some(:taken(taker)) and taker < line { expected = :lifted }
  if event == :missed and (not @is_called or @offer is none) { return false }
  if event is not none or report is not none { @is_called = false }
  if has(card.ringing, line) { @has_rung = true }
  event == expected
    or (expected is none and event is some(:shorted | :repaired | :too_heavy | :missed))
}

spec fn HookWatcher.describes(self, driver: Driver, line: Line) -> Bool {
  @timing == driver.hooks.timing
    and @is_shorted == driver.is_shorted(line)
    and @is_in_use == driver.is_off_hook(line)
    and min(@ticks_of_current, Int(@timing.settle)) == driver.hooks.current_ticks(line)
    and @break_length == driver.hooks.break_length(line)
    and @break_length <= @longest
    and (@longest >= @timing.shortest_flash) == driver.hooks.is_long_enough(line)
    and @is_called == driver.is_called(line)
    and (not @is_called or @has_rung == has(driver.rung, line))
    and has(driver.offers.members, line) == (@is_called and @offer is not none)
    and (not has(driver.offers.members, line) or @offer == Int(driver.offers.numbers[line]))
}

// Watches one line from outside, and counts the flashes and hang-ups that are reported for each of
// its breaks. A new break begins only when current that has been steady stops.
pub fn no_break_has_two_events(
  rating: Rating,
  timing: Timing,
  is_taking_over: Bool,
  steps: [Step],
  line: Line,
) -> Bool {
  claim result

  var driver = Driver.new(rating, timing, is_taking_over), card = Registers {}
  var ticks_of_current = 0, events_in_break = 0
  for step in steps {
    invariant driver.hooks.timing == timing
    invariant driver.hooks.current_ticks(line) <= ticks_of_current
    invariant 0 <= events_in_break <= 1
    invariant if events_in_break == 1 and driver.is_off_hook(line) {
      driver.hooks.break_length(line) == 0
        and not driver.hooks.is_long_enough(line)
        and ticks_of_current >= timing.settle
    }

    match step {
      :request(request) => _ = request.make(edit driver)
      :tick(signals) => {
        if has(signals.closed & ~signals.overloaded(), line) {
          ticks_of_current += 1
        } else {
          if ticks_of_current >= timing.settle { events_in_break = 0 }
          ticks_of_current = 0
        }

        events = card.tick(edit driver, signals)
        events_in_break += Int(has(events.flashed, line)) + Int(has(events.hung_up, line))
        if events_in_break > 1 { return false }
      }
    }
  }

  true
}

// A bad line doesn't transfer or drop a call. If each gap since the current was last steady has
// been too short for a flash, and followed by at least as much current, there's no flash or
// hang-up.
// - Overcurrent isn't part of a gap, or of the current that follows one.
pub fn crackle_gives_no_event(
  rating: Rating,
  timing: Timing,
  is_taking_over: Bool,
  steps: [Step],
  line: Line,
) -> Bool {
  claim result

  var driver = Driver.new(rating, timing, is_taking_over), card = Registers {}
  var is_crackle = true, gap = 0, current_since_gap = 0, ticks_of_current = 0
  for step in steps {
    invariant driver.hooks.timing == timing
    invariant gap >= 0 and current_since_gap >= 0 and ticks_of_current >= 0
    invariant not driver.is_off_hook(line)
      or driver.hooks.current_ticks(line) >= min(ticks_of_current, Int(timing.settle))
    invariant if is_crackle {
      gap < timing.shortest_flash
        and not driver.hooks.is_long_enough(line)
        and driver.hooks.break_length(line) <= max(gap - current_since_gap, 0)
    }

    match step {
      :request(request) => _ = request.make(edit driver)
      :tick(signals) => {
        if has(signals.overloaded(), line) {
          ticks_of_current = 0
        } else if has(signals.closed, line) {
          ticks_of_current += 1
          current_since_gap += 1
        } else {
          if 0 < current_since_gap < gap { is_crackle = false }
          gap = if current_since_gap > 0 { 1 } else { gap + 1 }
          (ticks_of_current, current_since_gap) = (0, 0)
          if gap >= timing.shortest_flash { is_crackle = false }
        }

        events = card.tick(edit driver, signals)
        if is_crackle and has(events.flashed | events.hung_up, line) { return false }
        if ticks_of_current >= timing.settle { (is_crackle, gap) = (true, 0) }
      }
    }
  }

  true
}
