import linecard { Line, Lines, Rhythm, triple_ring }
import ./office { Office }

// An office with a clock, which writes down every event and report. The first tick is tick 1.
type Shift { office: Office = Office.new(), now: Int = 0, seen: List<Text> = [] }

fn Shift.until(edit self, last_tick: Int) {
  while @now < last_tick {
    @now += 1
    events = @office.tick()
    events.each((line, event) => @seen.push("{line} {event.name} at {@now}"))
    events.reports.each((number, report) => @seen.push(match report {
      :taken(line) => "offer {number} taken by {line} at {@now}"
      :unanswered => "offer {number} unanswered at {@now}"
    }))
  }
}

// The line has current from this tick on.
fn Shift.lift(edit self, line: Line, tick: Int) {
  @until(tick - 1)
  @office.card.phones[line].is_lifted = true
}

// The line has current for a few ticks, starting with this one.
fn Shift.knock(edit self, line: Line, tick: Int, ticks: Int) {
  @lift(line, tick)
  @until(tick + ticks - 1)
  @office.card.phones[line].is_lifted = false
}

// The lines that ring on this tick.
fn Shift.ringing_at(edit self, tick: Int) -> Lines {
  expect tick >= @now
  @until(tick)
  @office.card.ringing
}

fn Shift.called(self) -> Lines {
  var called: Lines = 0
  for line in 0..32 {
    if @office.driver.is_called(line) { called |= only(line) }
  }

  called
}

fn only(line: Line) -> Lines { u32(1) << line }

fn span(first: Line, last: Line) -> Lines { (only(last) - only(first)) | only(last) }

test "an offer leaves out the lines that aren't free, and a refusal changes nothing" {
  var shift = Shift {}
  shift.office.driver.ring(2)
  shift.office.card.phones[1].is_shorted = true
  shift.lift(0, 1)
  shift.until(100)
  expect shift.office.driver.offer(0, span(0, 2)) fails :nobody_free
  expect not shift.office.driver.is_open(0)
  expect shift.office.driver.offer(0, span(0, 3)) == only(3)
  expect shift.office.driver.offer(0, each(only(4), 0)) fails :already_open
  expect shift.office.driver.offer(1, each(only(3), 0)) fails :nobody_free
  expect shift.office.driver.ring(3) fails :already_called
  expect shift.office.driver.members(0) == only(3) and shift.office.driver.members(1) == 0
  expect shift.called() == span(2, 3)

  // The ordinary call isn't disturbed when the offer is taken.
  shift.lift(3, 1001)
  expect shift.ringing_at(2099) == only(2) and shift.ringing_at(2100) == 0
  shift.until(31_000)
  expect shift.seen
    == ["0 lifted at 20", "1 shorted at 50", "3 answered at 1020", "offer 0 taken by 3 at 1020"]
}

test "an offer is unanswered on the tick that its last member is lifted, shorted or too heavy" {
  var shift = Shift {}
  shift.office.card.phones[0].load = 600
  shift.office.card.phones[2].is_shorted = true
  expect shift.office.driver.offer(0, span(0, 2)) == span(0, 2)
  shift.lift(1, 1)
  shift.until(36)
  expect shift.office.driver.members(0) == only(2)
  shift.until(31_000)
  expect shift.seen
    == ["1 lifted at 20", "0 too_heavy at 36", "2 shorted at 50", "offer 0 unanswered at 50"]
}

test "a last member that's too heavy ends its offer on that very tick" {
  var shift = Shift {}
  shift.office.card.phones[9].load = 600
  _ = shift.office.driver.offer(31, only(9))
  shift.until(100)
  expect shift.seen == ["9 too_heavy at 36", "offer 31 unanswered at 36"]
}

test "an offer is unanswered on the tick after the program stops its last member" {
  var shift = Shift {}
  _ = shift.office.driver.offer(0, span(0, 1))
  shift.until(500)
  shift.office.driver.stop_ringing(0)
  expect shift.ringing_at(501) == only(1) and shift.office.driver.members(0) == only(1)
  shift.until(1000)
  shift.office.driver.stop_ringing(1)
  expect shift.office.driver.offer(0, only(5)) fails :already_open
  shift.until(31_000)
  expect shift.seen == ["offer 0 unanswered at 1001"] and not shift.office.driver.is_open(0)
}

test "a withdrawn offer isn't reported, even if its members were all stopped" {
  var shift = Shift {}
  _ = shift.office.driver.offer(0, span(0, 1))
  expect shift.ringing_at(500) == span(0, 1)
  for line in 0..each(0..=2) { shift.office.driver.stop_ringing(line) }
  shift.office.driver.withdraw(0)
  expect shift.called() == 0 and shift.ringing_at(501) == 0
  shift.until(31_000)
  expect shift.seen.is_empty()
}

test "withdrawing an offer doesn't touch the lines that have left it, or any other call" {
  var shift = Shift {}
  _ = shift.office.driver.offer(0, span(0, 2))
  for line in 0..2 { shift.office.driver.stop_ringing(line) }
  shift.office.driver.ring(0)
  _ = shift.office.driver.offer(1, only(1))
  for number in [0, 0, 7] { shift.office.driver.withdraw(number) }
  expect shift.ringing_at(500) == span(0, 1) and shift.office.driver.members(1) == only(1)
  expect shift.seen.is_empty()
}

test "the first member to answer takes the offer, and the others fall silent on that tick" {
  var shift = Shift {}
  expect shift.office.driver.offer(0, span(0, 4)) == span(0, 4)
  expect shift.ringing_at(99) == 0 and shift.ringing_at(100) == span(0, 3)
  expect shift.ringing_at(199) == span(0, 3) and shift.ringing_at(200) == span(0, 4)
  shift.lift(3, 1001)
  shift.lift(1, 1011)
  expect shift.ringing_at(1019) == 0b10101
  for tick in 1020..=31_000 { expect shift.ringing_at(tick) == 0 and shift.called() == 0 }
  expect shift.seen == ["3 answered at 1020", "offer 0 taken by 3 at 1020", "1 lifted at 1030"]
}

test "of two members that would answer on one tick, the lower does" {
  var shift = Shift {}
  _ = shift.office.driver.offer(0, span(0, 4))
  for line in [1, 3] { shift.lift(line, 1001) }
  shift.until(31_000)
  expect shift.seen == ["1 answered at 1020", "3 lifted at 1020", "offer 0 taken by 1 at 1020"]
}

test "a lower member that hasn't rung doesn't take the offer, and a short is still reported" {
  var shift = Shift {}
  _ = shift.office.driver.offer(0, span(0, 2))
  shift.office.card.phones[2].load = 500

  // Knocks keep line 0 from the meter until it's behind line 2, for which there's no room.
  for tick in 10..100 by 20 { shift.knock(0, tick, 1) }
  expect shift.ringing_at(970) == only(1)
  shift.office.card.phones[2].is_shorted = true
  for line in 0..2 { shift.lift(line, 1001) }
  shift.until(2000)
  expect shift.seen
    == ["0 lifted at 1020", "1 answered at 1020", "2 shorted at 1020", "offer 0 taken by 1 at 1020"]
}

test "32 offers can be taken on one tick" {
  var shift = Shift { office: Office.new(3200) }
  for line in 0..32 { _ = shift.office.driver.offer(31 - line, only(line)) }
  for line in 0..32 { shift.lift(line, 1001) }
  shift.until(2000)
  expect shift.seen[..32] == List.filled_by(32, line => "{line} answered at 1020")
  expect shift.seen[32..] == List.filled_by(32, n => "offer {n} taken by {31 - n} at 1020")
}

const four_missed = List.filled_by(4, line => "{line} missed at 12100")

test "each member is missed when its last ring's period is up" {
  var shift = Shift {}
  _ = shift.office.driver.offer(0, span(0, 4), rings: 2)
  expect shift.ringing_at(12_100) == 0 and shift.office.driver.members(0) == only(4)
  shift.until(31_000)
  expect shift.seen == four_missed + ["4 missed at 12200", "offer 0 unanswered at 12200"]
}

test "an answer on the last tick of the last pause takes the offer, and nobody is missed" {
  var shift = Shift {}
  _ = shift.office.driver.offer(0, span(0, 4), rings: 2)
  shift.lift(2, 12_081)
  shift.until(31_000)
  expect shift.seen == ["2 answered at 12100", "offer 0 taken by 2 at 12100"]
}

test "a lift that's a tick later is too late" {
  var shift = Shift {}
  _ = shift.office.driver.offer(0, span(0, 4), rings: 2)
  shift.lift(2, 12_082)
  shift.until(31_000)
  expect shift.seen
    == four_missed + ["2 lifted at 12101", "4 missed at 12200", "offer 0 unanswered at 12200"]
}

test "a short on the last tick of the last pause is the member's only event" {
  var shift = Shift {}
  _ = shift.office.driver.offer(0, only(0), rings: 1)
  shift.until(6050)
  shift.office.card.phones[0].is_shorted = true
  shift.until(7000)
  expect shift.seen == ["0 shorted at 6100", "offer 0 unanswered at 6100"]
}

const blip = Rhythm.new([100ms, 900ms]) catch e { panic("{e}") }

test "a member sounds just its rings" {
  var shift = Shift {}
  _ = shift.office.driver.offer(0, only(0), blip, 2)
  for tick in 1..=4000 { expect shift.ringing_at(tick) == u32(tick / 100 is 1 | 11) }
  expect shift.seen == ["0 missed at 2100", "offer 0 unanswered at 2100"]
}

test "a ring that knocks silence altogether doesn't count" {
  var shift = Shift {}
  _ = shift.office.driver.offer(0, only(0), blip, 2)
  for tick in 1091..=1191 by 20 { shift.knock(0, tick, 10) }
  for tick in 1201..=4000 { expect shift.ringing_at(tick) == u32(tick / 100 == 21) }
  expect shift.seen == ["0 missed at 3100", "offer 0 unanswered at 3100"]
}

test "a ring that sounds for only its first or last tick counts" {
  var shift = Shift {}
  _ = shift.office.driver.offer(0, only(0), blip, 2)
  first = each(1101, 1099)

  // Each knock silences the phone for 20 ticks.
  for tick in first..=first + 80 by 20 { shift.knock(0, tick, 1) }
  expect shift.ringing_at(1198) == 0 and shift.ringing_at(1199) == u32(first == 1099)
  shift.until(4000)
  expect shift.seen == ["0 missed at 2100", "offer 0 unanswered at 2100"]
}

test "a ring counts once, however many bursts and knocks it has" {
  var shift = Shift {}
  _ = shift.office.driver.offer(0, only(0), triple_ring)
  for tick in [200, 800, 6300] { shift.knock(0, tick, 5) }
  shift.until(31_000)
  expect shift.seen == ["0 missed at 24100", "offer 0 unanswered at 24100"]
}

test "a line that's called again in mid-ring starts afresh" {
  var shift = Shift {}
  _ = shift.office.driver.offer(0, span(0, 1), rings: 1)
  expect shift.ringing_at(500) == span(0, 1)
  shift.office.driver.withdraw(0)
  _ = shift.office.driver.offer(0, only(0), blip, 2)
  shift.office.driver.ring(1)
  shift.until(31_000)
  expect shift.seen == ["0 missed at 2600", "offer 0 unanswered at 2600"]
  expect shift.called() == only(1)
}

test "at its limit an offer is unanswered, and its members fall silent in mid-burst" {
  var shift = Shift {}, rung: Lines = 0
  _ = shift.office.driver.offer(0, span(0, 31), rings: 1, limit: 9000)
  for tick in 1..9000 { rung |= shift.ringing_at(tick) }
  expect shift.ringing_at(8999) == span(20, 24) and rung == span(0, 24)
  for tick in 9000..=31_000 { expect shift.ringing_at(tick) == 0 and shift.called() == 0 }
  expect shift.seen
    == List.filled_by(4, line => "{line} missed at 6100")
      + ["4 missed at 6200"]
      + List.filled_by(4, n => "{5 + n} missed at 8100")
      + ["9 missed at 8200", "offer 0 unanswered at 9000"]
}

test "an offer to a phone that's knocked too often to ring is unanswered after 30 s" {
  var shift = Shift {}
  _ = shift.office.driver.offer(0, only(0))
  for tick in 1..=31_000 {
    shift.office.card.phones[0].is_lifted = tick % 30 == 1
    expect shift.ringing_at(tick) == 0
  }

  expect shift.seen == ["offer 0 unanswered at 30000"]
}

test "an answer on the limit's tick takes the offer, and one that's a tick later is a lift" {
  var shift = Shift {}
  limit = each(u32(1020), 1019)
  _ = shift.office.driver.offer(0, only(0), limit: limit)
  shift.lift(0, 1001)
  shift.until(2000)
  expect shift.seen
    == if limit == 1020 {
      ["0 answered at 1020", "offer 0 taken by 0 at 1020"]
    } else {
      ["offer 0 unanswered at 1019", "0 lifted at 1020"]
    }
}

test "a member is still missed on the limit's tick" {
  var shift = Shift {}
  _ = shift.office.driver.offer(0, span(0, 4), rings: 2, limit: 12_100)
  shift.until(13_000)
  expect shift.seen == four_missed + ["offer 0 unanswered at 12100"]
}

test "32 offers can reach their limits together" {
  var shift = Shift {}
  for line in 0..32 { _ = shift.office.driver.offer(line, only(line), limit: 5000) }
  shift.until(31_000)
  expect shift.seen == List.filled_by(32, number => "offer {number} unanswered at 5000")
}

test "a number that's withdrawn can be used again at once, and has its own limit" {
  var shift = Shift {}
  _ = shift.office.driver.offer(0, span(0, 1))
  expect shift.ringing_at(500) == span(0, 1)
  shift.office.driver.withdraw(0)
  expect shift.office.driver.offer(0, only(5), limit: 1000) == only(5)
  for tick in 501..=31_000 {
    expect shift.ringing_at(tick) == if 600 <= tick < 1500 { only(5) } else { 0 }
  }

  expect shift.seen == ["offer 0 unanswered at 1500"]
}

test "the meter isn't read for a member on the tick that its offer ends" {
  var shift = Shift {}
  shift.office.card.phones[0].load = 600
  limit = each(u32(1), 36)
  _ = shift.office.driver.offer(0, only(0), limit: limit)
  shift.until(100)
  expect shift.seen == ["offer 0 unanswered at {limit}"]
}

test "the room that an offer gives up is free on that tick" {
  var shift = Shift { office: Office.new(100) }
  _ = shift.office.driver.offer(0, only(0), limit: 1000)
  shift.office.driver.ring(1)
  expect shift.ringing_at(999) == only(0) and shift.ringing_at(1000) == only(1)
}

test "an offer can have 255 rings and last 10 minutes" {
  var shift = Shift {}
  _ = shift.office.driver.offer(0, only(0), blip, 255, 600_000)
  _ = shift.office.driver.offer(1, span(1, 4), rings: 255, limit: 600_000)
  shift.until(600_100)
  expect shift.seen
    == ["0 missed at 255100", "offer 0 unanswered at 255100", "offer 1 unanswered at 600000"]
}
