// Says, from outside the driver, how an offer ends.

part of proved

// What the program can tell of one offer's number, and of one line's part in it.
data OfferWatcher {
  number: OfferNumber,
  line: Line,
  is_open: Bool = false,
  ticks_left: Int = 0,
  is_member: Bool = false,
  // The line's latest call was for this offer, and is over.
  has_left: Bool = false,
}

// An offer that isn't withdrawn is reported exactly once, by its limit, and no other report comes.
// - It's taken on just the tick that a member gives `answered`, and by that member. So no two do.
// - It's only unanswered if its limit is up or no member is left, and isn't open after either.
// - A line is a member until it has an event or is stopped, or the offer ends. It then doesn't ring
//   or give `answered` until it's called again.
pub fn an_offer_is_reported_once(
  rating: Rating,
  timing: Timing,
  is_taking_over: Bool,
  steps: [Step],
  number: OfferNumber,
  line: Line,
) -> Bool {
  claim result

  var driver = Driver.new(rating, timing, is_taking_over), card = Registers {}
  var watcher = OfferWatcher { number, line }
  for step in steps {
    invariant watcher.number == number and watcher.line == line and watcher.describes(driver)

    match step {
      :request(request) => {
        watcher.see_request(request, request.make(edit driver))
        prove watcher.describes(driver)
      }
      :tick(signals) => if not watcher.check_tick(edit driver, edit card, signals) { return false }
    }

    if driver.is_open(number) != watcher.is_open { return false }
    if has(driver.members(number), line) != watcher.is_member { return false }
  }

  true
}

fn OfferWatcher.see_request(edit self, request: Request, called: Lines) {
  match request {
    :ring(_) => if has(called, @line) { @has_left = false }
    :offer(offer) => @see_offer(offer, called)
    :stop_ringing(line) => if line == @line { @leave() }
    :withdraw(number) => if number == @number { @close() }
  }
}

fn OfferWatcher.see_offer(edit self, offer: Offer, members: Lines) {
  if members != 0 and offer.number == @number { (@is_open, @ticks_left) = (true, Int(offer.limit)) }
  if has(members, @line) { (@is_member, @has_left) = (offer.number == @number, false) }
}

fn OfferWatcher.leave(edit self) {
  if @is_member { (@is_member, @has_left) = (false, true) }
}

fn OfferWatcher.close(edit self) {
  @is_open = false
  @leave()
}

fn OfferWatcher.check_tick(
  edit self,
  edit driver: Driver,
  edit card: Registers,
  signals: Signals,
) -> Bool {
  proved require @describes(driver)
  claim result
  claim @describes(driver)

  spec was = driver
  events = card.tick(edit driver, signals)
  prove linecard.ends_call_on_news(was, driver, events, @line)
  report = events.reports.on(@number)
  is_answered = has(events.answered, @line)
  if has(events.reports.taken & events.reports.unanswered, @number) { return false }
  if (report == :taken(@line)) != (@is_member and is_answered) { return false }
  if @has_left and is_answered { return false }
  if has(events.lines(), @line) { @leave() }

  if @is_open {
    @ticks_left -= 1
    if report is none and @ticks_left == 0 { return false }
    if report is none and driver.members(@number) == 0 { return false }
    if report == :unanswered and @ticks_left > 0 and @is_member { return false }
    if report is not none { @close() }
  } else if report is not none {
    return false
  }

  not (@has_left and has(card.ringing, @line))
}

spec fn OfferWatcher.describes(self, driver: Driver) -> Bool {
  @is_open == driver.is_open(@number)
    and (not @is_open or 0 < @ticks_left == driver.offers.ticks_left[@number])
    and @is_member
      == (has(driver.offers.members, @line) and driver.offers.numbers[@line] == @number)
    and not (@has_left and driver.is_called(@line))
}
