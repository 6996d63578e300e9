import linecard { Line, Rhythm }
import random
import ./office { Office, new_office }

// Calls each of the lines from `first` to `last`.
fn Office.call(edit self, first: Line, last: Line, is_urgent: Bool = false) {
  for line in first..=last { @driver.ring(line, is_urgent: is_urgent) }
}

test "an urgent call takes the next room, and the rings that have started carry on" {
  var office = new_office(500)
  office.call(0, 19)
  office.until(1000)
  office.call(31, 31, is_urgent: true)
  office.until(2200)
  expect office.starts[..5] == [(0, 100), (1, 100), (2, 100), (3, 100), (4, 200)]
  expect office.ends == [(0, 2100), (1, 2100), (2, 2100), (3, 2100), (4, 2200)]
  expect office.starts[5..] == [(5, 2100), (6, 2100), (7, 2100), (31, 2100), (8, 2200)]
}

test "the same call waits its turn if it's routine" {
  var office = new_office(500)
  office.call(0, 19)
  office.until(1000)
  office.driver.ring(31)
  office.until(8100)
  expect office.starts_of(31) == [8100]
}

test "an urgent call goes ahead of a lower line that takes its place on the same tick" {
  var office = new_office(100)
  office.call(0, 0)
  office.call(3, 3, is_urgent: true)
  office.until(2100)
  expect office.starts == [(3, 100), (0, 2100)]
}

test "each ring of an urgent call goes first" {
  var office = new_office(100)
  office.call(3, 3, is_urgent: true)
  office.until(500)
  office.call(0, 2)
  office.until(14_100)
  expect office.starts[..4] == [(3, 100), (0, 2100), (1, 4100), (3, 6100)]
  expect office.starts[4..] == [(2, 8100), (0, 10_100), (3, 12_100), (1, 14_100)]
}

test "urgent calls are first come, first served, with ties going to the lowest line" {
  (called_at, first, second) = each((1000, 9, 5), (500, 5, 9))
  var office = new_office(100)
  office.call(0, 1)
  office.until(500)
  office.call(9, 9, is_urgent: true)
  office.until(called_at)
  office.call(5, 5, is_urgent: true)
  office.until(6100)
  expect office.starts == [(0, 100), (first, 2100), (second, 4100), (1, 6100)]
}

test "a light call waits behind a heavy urgent one, and passes a heavy one if it's urgent itself" {
  (urgent_line, light_start) = each((7, 2100), (3, 1100))
  var office = new_office(500)
  office.card.phones[7].load = 300
  office.call(0, 2)
  office.until(500)
  office.call(7, 7, is_urgent: urgent_line == 7)
  office.until(1000)
  office.call(3, 3, is_urgent: urgent_line == 3)
  office.until(2100)
  expect office.starts == [(0, 100), (1, 100), (2, 100), (3, light_start), (7, 2100)]
}

test "an urgent call that's refused or too heavy changes nobody's turn" {
  var office = new_office(100)
  office.card.phones[7].load = 200
  office.call(0, 2)
  office.until(500)
  if each(true, false) {
    expect office.driver.ring(2, is_urgent: true) fails :already_called
  } else {
    office.call(7, 7, is_urgent: true)
    office.until(548)
    expect office.seen == ["7 too_heavy at 548"]
  }

  office.until(4100)
  expect office.starts == [(0, 100), (1, 2100), (2, 4100)]
}

test "a refused routine call leaves an urgent one urgent" {
  var office = new_office(100)
  office.call(0, 0)
  office.call(3, 3, is_urgent: true)
  expect office.driver.ring(3) fails :already_called
  office.until(2100)
  expect office.starts == [(3, 100), (0, 2100)]
}

test "urgency ends with the call" {
  var office = new_office(100)
  office.call(0, 1)
  office.until(500)
  office.call(2, 2, is_urgent: true)
  office.until(1000)
  office.driver.stop_ringing(2)
  office.call(2, 2)
  office.until(4100)
  expect office.starts == [(0, 100), (1, 2100), (2, 4100)]
}

test "while 31 other phones are called, an urgent call only waits for the meter and one ring" {
  var office = new_office(each(100, 500))
  office.call(0, 30)
  office.until(7000 + 331 * each(0..7))
  office.call(31, 31, is_urgent: true)
  office.until(office.now + 620 + 2000)
  expect office.starts_of(31).size == 1
}

test "an urgent offer's members go first, and a line that it leaves out stays routine" {
  var office = new_office(200)
  office.call(0, 3)
  office.until(500)
  expect office.driver.offer(0, 0b11_0000_0001, is_urgent: true) == 0b11_0000_0000
  office.until(2500)
  office.card.phones[9].is_lifted = true
  office.until(2600)
  expect office.seen == ["9 answered at 2520", "offer 0 taken by 9 at 2520"]
  expect office.starts == [(0, 100), (1, 100), (8, 2100), (9, 2100), (2, 2600), (3, 2600)]
}

test "a line that's waiting gains nothing from an urgent offer that leaves it out or is refused" {
  var office = new_office(100)
  office.call(0, 2)
  office.until(500)
  expect office.driver.offer(0, 0b100, is_urgent: true) fails :nobody_free
  expect office.driver.offer(0, 0b1100, is_urgent: true) == 0b1000
  office.until(6100)
  expect office.starts == [(0, 100), (3, 2100), (1, 4100), (2, 6100)]
}

test "an urgent offer has its rings and limit like any other, and its urgency ends with it" {
  var office = new_office(100)
  office.call(5, 8)
  _ = office.driver.offer(0, 0b1000, rings: 2, is_urgent: true)
  _ = office.driver.offer(1, 0b1_0000, limit: 3000, is_urgent: true)
  office.until(12_100)
  expect office.starts_of(3) == [100, 7000] and office.starts_of(4) == [2100]
  office.until(13_000)
  expect office.seen
    == ["offer 1 unanswered at 3000", "3 missed at 13000", "offer 0 unanswered at 13000"]

  // Line 5 has just started, and line 6 is waiting. An urgent call would pass it, at 15,000.
  _ = office.driver.offer(0, 0b1000)
  office.until(17_000)
  expect office.starts_of(3) == [100, 7000, 17_000]
}

test "urgent calls that fill the generator give way just before a routine call has waited 99.2 s" {
  var office = new_office(100)
  office.call(0, 1)
  office.call(2, 4, is_urgent: true)
  office.until(200_200)
  expect office.starts_of(0) == [96_100, 200_100] and office.starts_of(1) == [98_100]

  // Every other turn goes to an urgent call, and they keep their own order.
  urgent_lines = office.starts.map(start => start.0).filter(line => line >= 2)
  expect urgent_lines == List.filled_by(98, turn => 2 + turn % 3)
}

test "an urgent ring still goes first if it leaves the routine call exactly enough time" {
  // Urgent rings start at 100, 2,100 and so on. The call takes its place on the next boundary.
  (called_at, first_ring) = each((700, 98_100), (800, 100_100))
  var office = new_office(100)
  office.call(2, 4, is_urgent: true)
  office.until(called_at)
  office.call(0, 0)
  office.until(100_100)
  expect office.starts_of(0) == [first_ring]
}

test "an urgent offer can run out unrung behind a long backlog" {
  var office = new_office(100)
  office.call(0, 2, is_urgent: true)
  office.call(3, 30)
  office.until(45_000)
  for line in 0..=2 { office.driver.stop_ringing(line) }
  _ = office.driver.offer(0, u32(1) << 31, is_urgent: true)
  office.until(75_000)
  expect office.seen == ["offer 0 unanswered at 75000"] and office.starts_of(31) == []
}

test "one urgent call goes first every time, even with 31 routine calls in a long queue" {
  var office = new_office(100)
  office.call(0, 30)
  office.call(31, 31, is_urgent: true)
  office.until(200_000)

  // It's measured last, so line 0 has started before it takes its place.
  expect office.starts_of(31) == List.filled_by(33, ring => 2100 + 6000 * ring)
}

// Each line's first ring comes within 100 s and `settle`, and each later one within that and its
// period.
fn Office.expect_turns(self, line: Line, period: Int) {
  var due = 0
  for start in @starts_of(line) {
    expect due <= start <= due + 100_020
    due = start + period
  }

  expect @now <= due + 100_020
}

test "routine calls ring in time even if their loads grow as they wait behind urgent ones" {
  var office = new_office(500)
  office.call(0, 15)
  office.call(16, 31, is_urgent: true)
  office.until(each(30_000, 60_000))
  for line in 0..16 { office.card.phones[line].load = 500 }
  office.until(210_000)
  for line in 0..32 { office.expect_turns(line, 6000) }
}

test "with any loads, rhythms and urgent calls, every phone gets its turn" {
  var rng = random.new(each(0..8)), office = new_office(500), periods = List<Int>()
  urgent_share = 1 + rng.below(7)
  for line in 0..32 {
    ring = if rng.below(2) == 0 { 3200 } else { 100 * (1 + rng.below(32)) }
    pause = 100 * (1 + rng.below(20))
    periods.push(ring + pause)
    office.card.phones[line].load = [u16(0), 100, 251, 499, 500][rng.below(5)]
    is_urgent = rng.below(8) < urgent_share
    office.driver.ring(line, Rhythm.new([1ms * ring, 1ms * pause]), is_urgent)
  }

  office.until(220_000)
  for line in 0..32 { office.expect_turns(line, periods[line]) }
}
