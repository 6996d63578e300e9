// Says, from outside the driver, whom it may ring when it has taken over a card in use.

part of proved

// Any agent may be busy, even one whose line has no current. So no phone is called, rung or
// answered until its line has given `hung_up` or `repaired`.
pub fn a_takeover_rings_no_busy_phone(
  rating: Rating,
  timing: Timing,
  steps: [Step],
  line: Line,
) -> Bool {
  claim result

  var driver = Driver.new(rating, timing, is_taking_over: true), card = Registers {}
  var may_be_busy = true
  for step in steps {
    invariant not may_be_busy or driver.is_off_hook(line) or driver.is_shorted(line)

    match step {
      :request(request) => _ = request.make(edit driver)
      :tick(signals) => {
        events = card.tick(edit driver, signals)
        if may_be_busy and has(card.ringing | events.answered, line) { return false }
        if has(events.hung_up | events.repaired, line) { may_be_busy = false }
      }
    }

    if may_be_busy and driver.is_called(line) { return false }
  }

  true
}
