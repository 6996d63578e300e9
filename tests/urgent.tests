import linecard { Line, Rating, Rhythm }
import random
import ./office { Office }

// An office with a clock, which writes down each burst that starts or ends, and every event and
// report. The first tick is tick 1.
type Diary {
  office: Office,
  now: Int = 0,
  starts: List<(Int, Int)> = [],
  ends: List<(Int, Int)> = [],
  seen: List<Text> = [],
}

fn Diary.new(rating: Rating) -> Diary { Diary { office: Office.new(rating) } }

fn Diary.until(edit self, last_tick: Int) {
  while @now < last_tick {
    @now += 1
    before = @office.card.ringing
    events = @office.tick()
    events.each((line, event) => @seen.push("{line} {event.name} at {@now}"))
    events.reports.each((number, report) => @seen.push(match report {
      :taken(line) => "offer {number} taken by {line} at {@now}"
      :unanswered => "offer {number} unanswered at {@now}"
    }))

    changed = before ^ @office.card.ringing
    if changed == 0 { continue }
    for line in 0..32 {
      if (changed >> line) & 1 == 0 { continue }
      if @office.card.is_ringing(line) {
        @starts.push((line, @now))
      } else {
        @ends.push((line, @now))
      }
    }
  }
}

// Calls each of the lines from `first` to `last`.
fn Diary.call(edit self, first: Line, last: Line, is_urgent: Bool = false) {
  for line in first..=last { @office.driver.ring(line, is_urgent: is_urgent) }
}

// The ticks on which a line's bursts started.
fn Diary.starts_of(self, line: Line) -> List<Int> {
  @starts.filter(start => start.0 == line).map(start => start.1)
}

test "an urgent call takes the next room, and the rings that have started carry on" {
  var diary = Diary.new(500)
  diary.call(0, 19)
  diary.until(1000)
  diary.call(31, 31, is_urgent: true)
  diary.until(2200)
  expect diary.starts[..5] == [(0, 100), (1, 100), (2, 100), (3, 100), (4, 200)]
  expect diary.ends == [(0, 2100), (1, 2100), (2, 2100), (3, 2100), (4, 2200)]
  expect diary.starts[5..] == [(5, 2100), (6, 2100), (7, 2100), (31, 2100), (8, 2200)]
}

test "the same call waits its turn if it's routine" {
  var diary = Diary.new(500)
  diary.call(0, 19)
  diary.until(1000)
  diary.office.driver.ring(31)
  diary.until(8100)
  expect diary.starts_of(31) == [8100]
}

test "an urgent call goes ahead of a lower line that takes its place on the same tick" {
  var diary = Diary.new(100)
  diary.call(0, 0)
  diary.call(3, 3, is_urgent: true)
  diary.until(2100)
  expect diary.starts == [(3, 100), (0, 2100)]
}

test "each ring of an urgent call goes first" {
  var diary = Diary.new(100)
  diary.call(3, 3, is_urgent: true)
  diary.until(500)
  diary.call(0, 2)
  diary.until(14_100)
  expect diary.starts[..4] == [(3, 100), (0, 2100), (1, 4100), (3, 6100)]
  expect diary.starts[4..] == [(2, 8100), (0, 10_100), (3, 12_100), (1, 14_100)]
}

test "urgent calls are first come, first served, with ties going to the lowest line" {
  (called_at, first, second) = each((1000, 9, 5), (500, 5, 9))
  var diary = Diary.new(100)
  diary.call(0, 1)
  diary.until(500)
  diary.call(9, 9, is_urgent: true)
  diary.until(called_at)
  diary.call(5, 5, is_urgent: true)
  diary.until(6100)
  expect diary.starts == [(0, 100), (first, 2100), (second, 4100), (1, 6100)]
}

test "a light call waits behind a heavy urgent one, and passes a heavy one if it's urgent itself" {
  (urgent_line, light_start) = each((7, 2100), (3, 1100))
  var diary = Diary.new(500)
  diary.office.card.phones[7].load = 300
  diary.call(0, 2)
  diary.until(500)
  diary.call(7, 7, is_urgent: urgent_line == 7)
  diary.until(1000)
  diary.call(3, 3, is_urgent: urgent_line == 3)
  diary.until(2100)
  expect diary.starts == [(0, 100), (1, 100), (2, 100), (3, light_start), (7, 2100)]
}

test "an urgent call that's refused or too heavy changes nobody's turn" {
  var diary = Diary.new(100)
  diary.office.card.phones[7].load = 200
  diary.call(0, 2)
  diary.until(500)
  if each(true, false) {
    expect diary.office.driver.ring(2, is_urgent: true) fails :already_called
  } else {
    diary.call(7, 7, is_urgent: true)
    diary.until(548)
    expect diary.seen == ["7 too_heavy at 548"]
  }

  diary.until(4100)
  expect diary.starts == [(0, 100), (1, 2100), (2, 4100)]
}

test "a refused routine call leaves an urgent one urgent" {
  var diary = Diary.new(100)
  diary.call(0, 0)
  diary.call(3, 3, is_urgent: true)
  expect diary.office.driver.ring(3) fails :already_called
  diary.until(2100)
  expect diary.starts == [(3, 100), (0, 2100)]
}

test "urgency ends with the call" {
  var diary = Diary.new(100)
  diary.call(0, 1)
  diary.until(500)
  diary.call(2, 2, is_urgent: true)
  diary.until(1000)
  diary.office.driver.stop_ringing(2)
  diary.call(2, 2)
  diary.until(4100)
  expect diary.starts == [(0, 100), (1, 2100), (2, 4100)]
}

test "while 31 other phones are called, an urgent call only waits for the meter and one ring" {
  var diary = Diary.new(each(100, 500))
  diary.call(0, 30)
  diary.until(7000 + 331 * each(0..7))
  diary.call(31, 31, is_urgent: true)
  diary.until(diary.now + 620 + 2000)
  expect diary.starts_of(31).size == 1
}

test "an urgent offer's members go first, and a line that it leaves out stays routine" {
  var diary = Diary.new(200)
  diary.call(0, 3)
  diary.until(500)
  expect diary.office.driver.offer(0, 0b11_0000_0001, is_urgent: true) == 0b11_0000_0000
  diary.until(2500)
  diary.office.card.phones[9].is_lifted = true
  diary.until(2600)
  expect diary.seen == ["9 answered at 2520", "offer 0 taken by 9 at 2520"]
  expect diary.starts == [(0, 100), (1, 100), (8, 2100), (9, 2100), (2, 2600), (3, 2600)]
}

test "a line that's waiting gains nothing from an urgent offer that leaves it out or is refused" {
  var diary = Diary.new(100)
  diary.call(0, 2)
  diary.until(500)
  expect diary.office.driver.offer(0, 0b100, is_urgent: true) fails :nobody_free
  expect diary.office.driver.offer(0, 0b1100, is_urgent: true) == 0b1000
  diary.until(6100)
  expect diary.starts == [(0, 100), (3, 2100), (1, 4100), (2, 6100)]
}

test "an urgent offer has its rings and limit like any other, and its urgency ends with it" {
  var diary = Diary.new(100)
  diary.call(5, 8)
  _ = diary.office.driver.offer(0, 0b1000, rings: 2, is_urgent: true)
  _ = diary.office.driver.offer(1, 0b1_0000, limit: 3000, is_urgent: true)
  diary.until(12_100)
  expect diary.starts_of(3) == [100, 7000] and diary.starts_of(4) == [2100]
  diary.until(13_000)
  expect diary.seen
    == ["offer 1 unanswered at 3000", "3 missed at 13000", "offer 0 unanswered at 13000"]

  // Line 5 has just started, and line 6 is waiting. An urgent call would pass it, at 15,000.
  _ = diary.office.driver.offer(0, 0b1000)
  diary.until(17_000)
  expect diary.starts_of(3) == [100, 7000, 17_000]
}

test "urgent calls that fill the generator give way just before a routine call has waited 99.2 s" {
  var diary = Diary.new(100)
  diary.call(0, 1)
  diary.call(2, 4, is_urgent: true)
  diary.until(200_200)
  expect diary.starts_of(0) == [96_100, 200_100] and diary.starts_of(1) == [98_100]

  // Every other turn goes to an urgent call, and they keep their own order.
  urgent_lines = diary.starts.map(start => start.0).filter(line => line >= 2)
  expect urgent_lines == List.filled_by(98, turn => 2 + turn % 3)
}

test "an urgent ring still goes first if it leaves the routine call exactly enough time" {
  // Urgent rings start at 100, 2,100 and so on. The call takes its place on the next boundary.
  (called_at, first_ring) = each((700, 98_100), (800, 100_100))
  var diary = Diary.new(100)
  diary.call(2, 4, is_urgent: true)
  diary.until(called_at)
  diary.call(0, 0)
  diary.until(100_100)
  expect diary.starts_of(0) == [first_ring]
}

test "an urgent offer can run out unrung behind a long backlog" {
  var diary = Diary.new(100)
  diary.call(0, 2, is_urgent: true)
  diary.call(3, 30)
  diary.until(45_000)
  for line in 0..=2 { diary.office.driver.stop_ringing(line) }
  _ = diary.office.driver.offer(0, u32(1) << 31, is_urgent: true)
  diary.until(75_000)
  expect diary.seen == ["offer 0 unanswered at 75000"] and diary.starts_of(31) == []
}

test "one urgent call goes first every time, even with 31 routine calls in a long queue" {
  var diary = Diary.new(100)
  diary.call(0, 30)
  diary.call(31, 31, is_urgent: true)
  diary.until(200_000)

  // It's measured last, so line 0 has started before it takes its place.
  expect diary.starts_of(31) == List.filled_by(33, ring => 2100 + 6000 * ring)
}

// Each line's first ring comes within 100 s and `settle`, and each later one within that and its
// period.
fn Diary.expect_turns(self, line: Line, period: Int) {
  var due = 0
  for start in @starts_of(line) {
    expect due <= start <= due + 100_020
    due = start + period
  }

  expect @now <= due + 100_020
}

test "routine calls ring in time even if their loads grow as they wait behind urgent ones" {
  var diary = Diary.new(500)
  diary.call(0, 15)
  diary.call(16, 31, is_urgent: true)
  diary.until(each(30_000, 60_000))
  for line in 0..16 { diary.office.card.phones[line].load = 500 }
  diary.until(210_000)
  for line in 0..32 { diary.expect_turns(line, 6000) }
}

test "with any loads, rhythms and urgent calls, every phone gets its turn" {
  var rng = random.new(each(0..8)), diary = Diary.new(500), periods = List<Int>()
  urgent_share = 1 + rng.below(7)
  for line in 0..32 {
    ring = if rng.below(2) == 0 { 3200 } else { 100 * (1 + rng.below(32)) }
    pause = 100 * (1 + rng.below(20))
    periods.push(ring + pause)
    diary.office.card.phones[line].load = [u16(0), 100, 251, 499, 500][rng.below(5)]
    is_urgent = rng.below(8) < urgent_share
    diary.office.driver.ring(line, Rhythm.new([1ms * ring, 1ms * pause]), is_urgent)
  }

  diary.until(220_000)
  for line in 0..32 { diary.expect_turns(line, periods[line]) }
}
