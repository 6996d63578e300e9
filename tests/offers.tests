import linecard { Line, Lines, Rhythm, triple_ring }
import ./office { Office, new_office, only }

fn Office.called(self) -> Lines {
  var called: Lines = 0
  for line in 0..32 {
    if @driver.is_called(line) { called |= only(line) }
  }

  called
}

fn span(first: Line, last: Line) -> Lines { (only(last) - only(first)) | only(last) }

// What's seen by tick 31,000 of a line that lost its power at 50, and is shorted for good.
fn failed_tries(line: Line) -> Text {
  tries = List.filled_by(6, n => 5050 * (n + 1))
  tries.map(tick => "{line} power on at {tick}, {line} power off at {tick + 50}").join(", ")
}

test "an offer leaves out the lines that aren't free, and a refusal changes nothing" {
  var office = new_office()
  office.driver.ring(2)
  office.card.phones[1].is_shorted = true
  office.lift(0, 1)
  office.until(100)
  expect office.driver.offer(0, span(0, 2)) fails :nobody_free
  expect not office.driver.is_open(0)
  expect office.driver.offer(0, span(0, 3)) == only(3)
  expect office.driver.offer(0, each(only(4), 0)) fails :already_open
  expect office.driver.offer(1, each(only(3), 0)) fails :nobody_free
  expect office.driver.ring(3) fails :already_called
  expect office.driver.members(0) == only(3) and office.driver.members(1) == 0
  expect office.called() == span(2, 3)

  // The ordinary call isn't disturbed when the offer is taken.
  office.lift(3, 1001)
  expect office.ringing_at(2099) == only(2) and office.ringing_at(2100) == 0
  expect office.news_until(5000)
    == "0 lifted at 20, 1 shorted at 50, 1 power off at 50, "
      + "3 answered at 1020, offer 0 taken by 3 at 1020"
  expect office.news_until(31_000) == failed_tries(1)
}

test "an offer is unanswered on the tick that its last member is lifted, shorted or too heavy" {
  var office = new_office()
  office.card.phones[0].load = 600
  office.card.phones[2].is_shorted = true
  expect office.driver.offer(0, span(0, 2)) == span(0, 2)
  office.lift(1, 1)
  office.until(36)
  expect office.driver.members(0) == only(2)
  expect office.news_until(5000)
    == "1 lifted at 20, 0 too_heavy at 36, 2 shorted at 50, "
      + "offer 0 unanswered at 50, 2 power off at 50"
  expect office.news_until(31_000) == failed_tries(2)
}

test "a last member that's too heavy ends its offer on that very tick" {
  var office = new_office()
  office.card.phones[9].load = 600
  _ = office.driver.offer(31, only(9))
  office.until(100)
  expect office.seen == ["9 too_heavy at 36", "offer 31 unanswered at 36"]
}

test "an offer is unanswered on the tick after the program stops its last member" {
  var office = new_office()
  _ = office.driver.offer(0, span(0, 1))
  office.until(500)
  office.driver.stop_ringing(0)
  expect office.ringing_at(501) == only(1) and office.driver.members(0) == only(1)
  office.until(1000)
  office.driver.stop_ringing(1)
  expect office.driver.offer(0, only(5)) fails :already_open
  office.until(31_000)
  expect office.seen == ["offer 0 unanswered at 1001"] and not office.driver.is_open(0)
}

test "a withdrawn offer isn't reported, even if its members were all stopped" {
  var office = new_office()
  _ = office.driver.offer(0, span(0, 1))
  expect office.ringing_at(500) == span(0, 1)
  for line in 0..each(0..=2) { office.driver.stop_ringing(line) }
  office.driver.withdraw(0)
  expect office.called() == 0 and office.ringing_at(501) == 0
  office.until(31_000)
  expect office.seen.is_empty()
}

test "withdrawing an offer doesn't touch the lines that have left it, or any other call" {
  var office = new_office()
  _ = office.driver.offer(0, span(0, 2))
  for line in 0..2 { office.driver.stop_ringing(line) }
  office.driver.ring(0)
  _ = office.driver.offer(1, only(1))
  for number in [0, 0, 7] { office.driver.withdraw(number) }
  expect office.ringing_at(500) == span(0, 1) and office.driver.members(1) == only(1)
  expect office.seen.is_empty()
}

test "the first member to answer takes the offer, and the others fall silent on that tick" {
  var office = new_office()
  expect office.driver.offer(0, span(0, 4)) == span(0, 4)
  expect office.ringing_at(99) == 0 and office.ringing_at(100) == span(0, 3)
  expect office.ringing_at(199) == span(0, 3) and office.ringing_at(200) == span(0, 4)
  office.lift(3, 1001)
  office.lift(1, 1011)
  expect office.ringing_at(1019) == 0b10101
  for tick in 1020..=31_000 { expect office.ringing_at(tick) == 0 and office.called() == 0 }
  expect office.seen == ["3 answered at 1020", "offer 0 taken by 3 at 1020", "1 lifted at 1030"]
}

test "of two members that would answer on one tick, the lower does" {
  var office = new_office()
  _ = office.driver.offer(0, span(0, 4))
  for line in [1, 3] { office.lift(line, 1001) }
  office.until(31_000)
  expect office.seen == ["1 answered at 1020", "3 lifted at 1020", "offer 0 taken by 1 at 1020"]
}

test "a lower member that hasn't rung doesn't take the offer, and a short is still reported" {
  var office = new_office()
  _ = office.driver.offer(0, span(0, 2))
  office.card.phones[2].load = 500

  // Knocks keep line 0 from the meter until it's behind line 2, for which there's no room.
  for tick in 10..100 by 20 { office.knock(0, tick, 1) }
  expect office.ringing_at(970) == only(1)
  office.card.phones[2].is_shorted = true
  for line in 0..2 { office.lift(line, 1001) }
  expect office.news_until(2000)
    == "0 lifted at 1020, 1 answered at 1020, 2 shorted at 1020, "
      + "offer 0 taken by 1 at 1020, 2 power off at 1020"
}

test "32 offers can be taken on one tick" {
  var office = new_office(3200)
  for line in 0..32 { _ = office.driver.offer(31 - line, only(line)) }
  for line in 0..32 { office.lift(line, 1001) }
  office.until(2000)
  expect office.seen[..32] == List.filled_by(32, line => "{line} answered at 1020")
  expect office.seen[32..] == List.filled_by(32, n => "offer {n} taken by {31 - n} at 1020")
}

const four_missed = List.filled_by(4, line => "{line} missed at 12100")

test "each member is missed when its last ring's period is up" {
  var office = new_office()
  _ = office.driver.offer(0, span(0, 4), rings: 2)
  expect office.ringing_at(12_100) == 0 and office.driver.members(0) == only(4)
  office.until(31_000)
  expect office.seen == four_missed + ["4 missed at 12200", "offer 0 unanswered at 12200"]
}

test "an answer on the last tick of the last pause takes the offer, and nobody is missed" {
  var office = new_office()
  _ = office.driver.offer(0, span(0, 4), rings: 2)
  office.lift(2, 12_081)
  office.until(31_000)
  expect office.seen == ["2 answered at 12100", "offer 0 taken by 2 at 12100"]
}

test "a lift that's a tick later is too late" {
  var office = new_office()
  _ = office.driver.offer(0, span(0, 4), rings: 2)
  office.lift(2, 12_082)
  office.until(31_000)
  expect office.seen
    == four_missed + ["2 lifted at 12101", "4 missed at 12200", "offer 0 unanswered at 12200"]
}

test "a short on the last tick of the last pause is the member's only event" {
  var office = new_office()
  _ = office.driver.offer(0, only(0), rings: 1)
  office.until(6050)
  office.card.phones[0].is_shorted = true
  office.until(7000)
  expect office.seen == ["0 shorted at 6100", "offer 0 unanswered at 6100", "0 power off at 6100"]
}

const blip = Rhythm.new([100ms, 900ms]) catch e { panic("{e}") }

test "a member sounds just its rings" {
  var office = new_office()
  _ = office.driver.offer(0, only(0), blip, 2)
  for tick in 1..=4000 { expect office.ringing_at(tick) == u32(tick / 100 is 1 | 11) }
  expect office.seen == ["0 missed at 2100", "offer 0 unanswered at 2100"]
}

test "a ring that knocks silence altogether doesn't count" {
  var office = new_office()
  _ = office.driver.offer(0, only(0), blip, 2)
  for tick in 1091..=1191 by 20 { office.knock(0, tick, 10) }
  for tick in 1201..=4000 { expect office.ringing_at(tick) == u32(tick / 100 == 21) }
  expect office.seen == ["0 missed at 3100", "offer 0 unanswered at 3100"]
}

test "a ring that sounds for only its first or last tick counts" {
  var office = new_office()
  _ = office.driver.offer(0, only(0), blip, 2)
  first = each(1101, 1099)

  // Each knock silences the phone for 20 ticks.
  for tick in first..=first + 80 by 20 { office.knock(0, tick, 1) }
  expect office.ringing_at(1198) == 0 and office.ringing_at(1199) == u32(first == 1099)
  office.until(4000)
  expect office.seen == ["0 missed at 2100", "offer 0 unanswered at 2100"]
}

test "a ring counts once, however many bursts and knocks it has" {
  var office = new_office()
  _ = office.driver.offer(0, only(0), triple_ring)
  for tick in [200, 800, 6300] { office.knock(0, tick, 5) }
  office.until(31_000)
  expect office.seen == ["0 missed at 24100", "offer 0 unanswered at 24100"]
}

test "a line that's called again in mid-ring starts afresh" {
  var office = new_office()
  _ = office.driver.offer(0, span(0, 1), rings: 1)
  expect office.ringing_at(500) == span(0, 1)
  office.driver.withdraw(0)
  _ = office.driver.offer(0, only(0), blip, 2)
  office.driver.ring(1)
  office.until(31_000)
  expect office.seen == ["0 missed at 2600", "offer 0 unanswered at 2600"]
  expect office.called() == only(1)
}

test "at its limit an offer is unanswered, and its members fall silent in mid-burst" {
  var office = new_office(), rung: Lines = 0
  _ = office.driver.offer(0, span(0, 31), rings: 1, limit: 9000)
  for tick in 1..9000 { rung |= office.ringing_at(tick) }
  expect office.ringing_at(8999) == span(20, 24) and rung == span(0, 24)
  for tick in 9000..=31_000 { expect office.ringing_at(tick) == 0 and office.called() == 0 }
  expect office.seen
    == List.filled_by(4, line => "{line} missed at 6100")
      + ["4 missed at 6200"]
      + List.filled_by(4, n => "{5 + n} missed at 8100")
      + ["9 missed at 8200", "offer 0 unanswered at 9000"]
}

test "an offer to a phone that's knocked too often to ring is unanswered after 30 s" {
  var office = new_office()
  _ = office.driver.offer(0, only(0))
  for tick in 1..=31_000 {
    office.card.phones[0].is_lifted = tick % 30 == 1
    expect office.ringing_at(tick) == 0
  }

  expect office.seen == ["offer 0 unanswered at 30000"]
}

test "an answer on the limit's tick takes the offer, and one that's a tick later is a lift" {
  var office = new_office()
  limit = each(u32(1020), 1019)
  _ = office.driver.offer(0, only(0), limit: limit)
  office.lift(0, 1001)
  office.until(2000)
  expect office.seen
    == if limit == 1020 {
      ["0 answered at 1020", "offer 0 taken by 0 at 1020"]
    } else {
      ["offer 0 unanswered at 1019", "0 lifted at 1020"]
    }
}

test "a member is still missed on the limit's tick" {
  var office = new_office()
  _ = office.driver.offer(0, span(0, 4), rings: 2, limit: 12_100)
  office.until(13_000)
  expect office.seen == four_missed + ["offer 0 unanswered at 12100"]
}

test "32 offers can reach their limits together" {
  var office = new_office()
  for line in 0..32 { _ = office.driver.offer(line, only(line), limit: 5000) }
  office.until(31_000)
  expect office.seen == List.filled_by(32, number => "offer {number} unanswered at 5000")
}

test "a number that's withdrawn can be used again at once, and has its own limit" {
  var office = new_office()
  _ = office.driver.offer(0, span(0, 1))
  expect office.ringing_at(500) == span(0, 1)
  office.driver.withdraw(0)
  expect office.driver.offer(0, only(5), limit: 1000) == only(5)
  for tick in 501..=31_000 {
    expect office.ringing_at(tick) == if 600 <= tick < 1500 { only(5) } else { 0 }
  }

  expect office.seen == ["offer 0 unanswered at 1500"]
}

test "the meter isn't read for a member on the tick that its offer ends" {
  var office = new_office()
  office.card.phones[0].load = 600
  limit = each(u32(1), 36)
  _ = office.driver.offer(0, only(0), limit: limit)
  office.until(100)
  expect office.seen == ["offer 0 unanswered at {limit}"]
}

test "the room that an offer gives up is free on that tick" {
  var office = new_office(100)
  _ = office.driver.offer(0, only(0), limit: 1000)
  office.driver.ring(1)
  expect office.ringing_at(999) == only(0) and office.ringing_at(1000) == only(1)
}

test "an offer can have 255 rings and last 10 minutes" {
  var office = new_office()
  _ = office.driver.offer(0, only(0), blip, 255, 600_000)
  _ = office.driver.offer(1, span(1, 4), rings: 255, limit: 600_000)
  office.until(600_100)
  expect office.seen
    == ["0 missed at 255100", "offer 0 unanswered at 255100", "offer 1 unanswered at 600000"]
}

test "a member that becomes too heavy in its last pause isn't missed" {
  var office = new_office()
  _ = office.driver.offer(0, only(0), rings: 1)
  office.until(3000)
  office.card.phones[0].load = 501
  expect office.news_until(31_000) == "0 too_heavy at 3017, offer 0 unanswered at 3017"
}

test "a load of 0 is rung even on a rating of 0, so an unplugged phone is missed" {
  var office = new_office(0)
  office.card.phones[0].load = 0
  office.card.phones[1].load = 1
  _ = office.driver.offer(0, span(0, 1))
  expect office.news_until(31_000)
    == "1 too_heavy at 52, 0 missed at 24100, offer 0 unanswered at 24100"
  expect office.starts == [(0, 100), (0, 6100), (0, 12_100), (0, 18_100)]
}

test "a knock of 20 ms takes an offer" {
  var office = new_office()
  _ = office.driver.offer(0, span(0, 2))
  office.knock(0, 1001, 20)
  expect office.news_until(31_000)
    == "0 answered at 1020, offer 0 taken by 0 at 1020, 0 hung_up at 2120"
}

test "a knock that's a tick shorter only interrupts its own ring" {
  var office = new_office()
  _ = office.driver.offer(0, span(0, 2))
  office.knock(0, 1001, 19)
  expect office.news_until(2000) == ""
  expect office.starts == [(0, 100), (1, 100), (2, 100), (0, 1039)] and office.ends == [(0, 1001)]
}
