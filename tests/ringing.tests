import linecard { Line, Rhythm, british_ring }
import random
import ./office { Office, new_office }

// Runs to the end of a tick, with no news on the way. Lists for each line the ticks on which it
// started a burst in that time.
fn Office.burst_starts_until(edit self, last_tick: Int) -> List<List<Int>> {
  before = @now
  expect @news_until(last_tick) == ""
  List.filled_by(32, line => @starts_of(line).filter(tick => tick > before))
}

// It has run to the end of tick 500.
fn office_with_a_ringing_phone(line: Line) -> Office {
  var office = new_office()
  office.driver.ring(line) catch refusal { panic("{refusal}") }
  expect office.news_until(500) == "" and office.card.is_ringing(line)
  office
}

test "a phone falls silent on the first tick after it's lifted, and is then answered" {
  line = each(0..32)
  var office = office_with_a_ringing_phone(line)
  office.card.phones[line].is_lifted = true
  expect office.news_until(501) == "" and office.card.ringing == 0
  expect office.news_until(601) == "{line} answered at 520"
  expect not office.driver.is_called(line)
}

test "a bouncing hook stays silent, and a knock only interrupts the ring" {
  var office = office_with_a_ringing_phone(4)
  for _ in 0..5 {
    office.card.phones[4].is_lifted = true
    expect office.news_until(office.now + 3) == ""
    office.card.phones[4].is_lifted = false
    expect office.burst_starts_until(office.now + 19)[4].is_empty()
  }

  expect office.news_until(611) == "" and office.card.is_ringing(4)
}

test "a phone can be answered in a pause" {
  var office = office_with_a_ringing_phone(4)
  expect office.news_until(3500) == "" and not office.card.is_ringing(4)
  office.card.phones[4].is_lifted = true
  expect office.news_until(10_500) == "4 answered at 3520"
}

test "a phone that hasn't rung, or is no longer called, isn't answered" {
  var office = office_with_a_ringing_phone(4)
  office.driver.stop_ringing(4)
  expect office.news_until(501) == "" and office.card.ringing == 0
  if each(true, false) { office.driver.ring(4) }
  office.card.phones[4].is_lifted = true
  expect office.news_until(1001) == "4 lifted at 521" and not office.driver.is_called(4)
}

test "a short silences a ringing line at once, and isn't an answer" {
  var office = office_with_a_ringing_phone(4)
  office.card.phones[4].is_shorted = true
  expect office.news_until(501) == "" and office.card.ringing == 0
  expect office.news_until(601) == "4 shorted at 550, 4 power off at 550"
    and not office.driver.is_called(4)
  expect office.driver.ring(4) fails :shorted
}

test "a phone that's in use or already called is refused" {
  var office = office_with_a_ringing_phone(4)
  expect office.driver.ring(4) fails :already_called
  office.card.phones[4].is_lifted = true
  expect office.news_until(600) == "4 answered at 520"
  office.card.phones[4].is_lifted = false
  expect office.news_until(1699) == ""
  expect office.driver.ring(4) fails :off_hook
  expect office.news_until(1700) == "4 hung_up at 1700"
  expect office.driver.ring(4) succeeds
}

test "a line is measured before every ring, and dropped if it's too heavy" {
  var office = office_with_a_ringing_phone(4)
  office.card.phones[4].load = 500
  expect office.burst_starts_until(6500)[4] == [6100] and office.driver.load(4) == 500
  expect office.news_until(8100) == "" and not office.card.is_ringing(4)
  office.card.phones[4].load = each(501, 65_535)
  expect office.news_until(14_100) == "4 too_heavy at 8116" and not office.driver.is_called(4)
}

test "a second bell that's plugged in during a pause is counted before the next ring" {
  var office = new_office()
  expect office.news_until(100) == ""
  for line in 0..5 { office.driver.ring(line) }
  expect office.news_until(2600) == "" and office.card.ringing == 0
  office.card.phones[0].load = 200

  // They no longer all fit, so the last line waits for the others.
  expect office.burst_starts_until(8600)[..5] == [[6200], [6200], [6200], [6200], [8200]]
}

test "a line that becomes too heavy as it waits for room is never rung" {
  var office = new_office()
  for line in 0..32 {
    office.card.phones[line].load = 500
    office.driver.ring(line)
  }

  expect office.news_until(1000) == ""
  office.card.phones[31].load = 2000
  expect office.news_until(71_000).starts_with("31 too_heavy at ")
    and not office.driver.is_called(31)
}

test "fifteen bell phones keep an exact rhythm on a generator for five" {
  var office = new_office()
  for line in 0..15 { office.driver.ring(line) }
  starts = office.burst_starts_until(24_000)
  for line in 0..15 {
    expect starts[line].map(tick => tick - starts[line][0]) == [0, 6000, 12_000, 18_000]
  }
}

test "all 32 phones take turns when they're called at once" {
  var office = new_office()
  for line in 0..32 { office.driver.ring(line) }
  expect office.burst_starts_until(27_000).all(starts => starts.size >= 2)
}

test "32 light phones all keep their rhythm" {
  var office = new_office()
  for line in 0..32 {
    office.card.phones[line].load = if line == 0 { 0 } else { 10 }
    office.driver.ring(line, british_ring)
  }

  for starts in office.burst_starts_until(6000) {
    expect starts.map(tick => tick - starts[0]) == [0, 600, 3000, 3600]
  }
}

test "with every other line on the meter, a phone that fits rings promptly and keeps its period" {
  var office = new_office(3200)
  for line in 0..31 { office.driver.ring(line, Rhythm.new([100ms, 60s])) }
  called_at = 1000 + 37 * each(0..14)
  expect office.news_until(called_at) == ""
  office.driver.ring(31, Rhythm.new([100ms, 600ms]))
  starts = office.burst_starts_until(called_at + 4000)[31]
  expect starts[0] <= called_at + 620
  expect starts[..5].map(tick => tick - starts[0]) == [0, 700, 1400, 2100, 2800]
}

test "hurried rhythms don't keep the meter from the last line" {
  var office = new_office(3200)
  for line in 0..32 { office.driver.ring(line, Rhythm.new([100ms, 100ms])) }
  expect office.burst_starts_until(1500).all(starts => starts.size >= 2)
}

test "the longest wait is for 31 other phones that each need the whole generator for 3.2 s" {
  var office = new_office(65_534)
  for line in 0..32 {
    office.card.phones[line].load = 65_534
    office.driver.ring(line, Rhythm.new([3200ms, 100ms]))
  }

  for line, starts in office.burst_starts_until(204_800) {
    expect starts == [100 + 3200 * line, 100 + 3200 * (line + 32)]
  }
}

// The proved limit allows every other line the longest ring. This one goes by their real lengths.
test "with any loads and rhythms, a phone waits for at most one ring of each of the others" {
  var rng = random.new(each(0..8)), office = new_office()
  rings = List.filled_by(32, _ => 100 * (1 + rng.below(32)))
  pauses = List.filled_by(32, _ => 100 * (1 + rng.below(40)))
  for line in 0..32 {
    office.card.phones[line].load = [u16(0), 100, 250, 251, 499, 500][rng.below(6)]
    office.driver.ring(line, Rhythm.new([1ms * rings[line], 1ms * pauses[line]]))
  }

  // Measuring every line takes 512 ticks, and a ring then waits for the start of a slot.
  ticks = 3 * rings.sum()
  for line, starts in office.burst_starts_until(ticks) {
    longest_wait = 612 + rings.sum() - rings[line]
    var due = 0
    for start in starts {
      expect due <= start <= due + longest_wait
      due = start + rings[line] + pauses[line]
    }

    expect ticks <= due + longest_wait
  }
}

test "fifteen bell phones that are called at odd times settle into an exact rhythm" (
  gaps: [u8; 15],
) {
  var office = new_office()
  for line, gap in gaps {
    office.driver.ring(line)
    expect office.news_until(office.now + 13 * Int(gap)) == ""
  }

  expect office.news_until(office.now + 18_000) == ""
  for starts in office.burst_starts_until(office.now + 18_000)[..15] {
    expect starts.map(tick => tick - starts[0]) == [0, 6000, 12_000]
  }
}
