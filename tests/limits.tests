// README.md warns of these, under Limits. The warnings that aren't here are tested with their
// rules.

import linecard { Rhythm }
import ./office { new_office }

test "a handset that's jolted after it's put down gives a flash, and then hangs up" {
  var office = new_office()
  office.knock(0, 1, 1000)
  office.knock(0, 1301, 20)
  expect office.news_until(3000) == "0 lifted at 20, 0 flashed at 1320, 0 hung_up at 2420"
}

test "a phone that keeps losing current for 15 ms in every 25 hangs up" {
  var office = new_office()
  office.knock(0, 1, 1000)
  for tick in 1016..6500 by 25 { office.knock(0, tick, 10) }
  expect office.news() == "0 lifted at 20, 0 hung_up at 6440"
}

test "a called line with 1 ms of current in every 16 neither rings nor gives an event" {
  var office = new_office()
  office.driver.ring(0)
  for tick in 1..120_000 by 16 { office.knock(0, tick, 1) }
  expect office.news() == "" and office.starts.is_empty() and office.driver.is_called(0)
}

test "a surge of 1 ms every 2.9 s ends a conversation" {
  var office = new_office()
  office.lift(0, 1)
  for tick in 1..=145_000 {
    office.card.phones[0].is_shorted = tick % 2900 == 0
    office.until(tick)
  }

  expect office.news() == "0 lifted at 20, 0 shorted at 145000, 0 power off at 145000"
}

test "even the only urgent call may ring no more often than a routine one" {
  var office = new_office(100)
  rhythm = Rhythm.new([3200ms, 2800ms])
  for line in 0..=30 { office.driver.ring(line, rhythm) }
  office.until(1000)
  office.driver.ring(31, rhythm, is_urgent: true)
  office.until(210_000)
  expect office.starts_of(31) == [3300, 105_700, 208_100]
}
