// A new driver is started on a card that an old one has been using.

import linecard { Driver, Timing }
import ./office { Office, new_office }

// An office whose line 0 has lost its power to a short.
fn with_a_dead_line(timing: Timing) -> Office {
  var office = new_office(timing: timing)
  office.card.phones[0].is_shorted = true
  expect office.news_until(1000) == "0 shorted at 50, 0 power off at 50"
    and not office.card.is_powered(0)
  office
}

test "a new driver doesn't put the meter on a short that had lost its power" {
  timing = Timing { settle: each(1, 2, 20) }
  var office = with_a_dead_line(timing)
  office.driver = Driver.new(500, timing)
  office.driver.ring(0)
  expect office.news_until(2000) == "0 power on at 1001, 0 shorted at 1051, 0 power off at 1051"
}

test "nor on a phone that was lifted while its line had no power" {
  timing = Timing { settle: 1 }
  var office = with_a_dead_line(timing)
  office.card.phones[0].is_shorted = false
  office.card.phones[0].is_lifted = true
  office.driver = Driver.new(500, timing)
  office.driver.ring(0)
  expect office.news_until(2000) == "0 power on at 1001, 0 lifted at 1002"
}

fn take_over(edit office: Office, timing: Timing = Timing {}) {
  office.driver = Driver.new(500, timing, is_taking_over: true)
}

// Lists a hang-up on every line but some.
fn hang_ups(tick: Int, busy: [Int]) -> Text {
  idle = List.filled_by(32, line => line).filter(line => not busy.has(line))
  idle.map(line => "{line} hung_up at {tick}").join(", ")
}

test "an agent who is tapping the hook during a takeover keeps the transfer, and isn't called" {
  var office = new_office()
  office.card.phones[3].is_lifted = true
  expect office.news_until(900) == "3 lifted at 20"
  office.card.phones[3].is_lifted = false
  expect office.news_until(1000) == ""
  take_over(edit office)
  expect office.driver.offer(0, 0b1111) fails :nobody_free
  expect office.news_until(1500) == ""
  office.card.phones[3].is_lifted = true
  expect office.news_until(2100) == "3 flashed at 1520, {hang_ups(2100, [3])}"
  expect office.driver.offer(0, 0b1111) == 0b111
  expect office.news_until(2199) == "" and office.card.ringing == 0
  expect office.news_until(2200) == "" and office.card.ringing == 0b111
}

test "only the part of a tap after a takeover counts, and a phone in steady use gives no event" {
  var office = new_office()
  office.card.phones[3].is_lifted = true
  office.card.phones[4].is_lifted = true
  expect office.news_until(900) == "3 lifted at 20, 4 lifted at 20"
  office.card.phones[3].is_lifted = false
  expect office.news_until(1400) == ""
  take_over(edit office)
  for tick in 1401..=6000 {
    expect office.driver.is_off_hook(4)
    expect office.driver.ring(4) fails :off_hook
    office.card.phones[3].is_lifted = 1501 <= tick <= 3000
    office.until(tick)
  }

  expect office.news() == "{hang_ups(2500, [3, 4])}, 3 hung_up at 4100"
}

test "a short that had lost its power is found again after a takeover, and can be repaired" {
  timing = Timing { settle: 1 }
  var office = with_a_dead_line(timing)
  take_over(edit office, timing)
  expect office.driver.ring(0) fails :off_hook
  expect office.news_until(2000) == "0 power on at 1001, 0 shorted at 1051, 0 power off at 1051"
  office.card.phones[0].is_shorted = false
  expect office.news_until(10_000)
    == "{hang_ups(2100, [0])}, 0 power on at 6051, 0 repaired at 9051"
  office.driver.ring(0)
  expect office.news_until(10_100) == "" and office.card.is_ringing(0)
}

test "a new driver silences the old one's offer, and never reports it" {
  var office = new_office()
  _ = office.driver.offer(0, 0b11)
  office.until(1050)
  office.driver = Driver.new(500)
  expect not office.driver.is_open(0)
  office.driver.ring(0)
  expect office.news_until(32_000) == ""
  expect office.ends[..2] == [(0, 1051), (1, 1051)] and office.starts_of(1) == [100]
  expect office.starts_of(0) == [100, 1150, 7150, 13_150, 19_150, 25_150, 31_150]
}

test "a phone that's lifted soon after a takeover looks like the end of a tap" {
  var office = new_office()
  take_over(edit office)
  for line, tick in [250, 251, 1100, 1101] { office.lift(line, tick) }
  expect office.news_until(5000)
    == "1 flashed at 270, {hang_ups(1100, [0, 1, 2])}, 2 flashed at 1119, 3 lifted at 1120"
}
