import linecard { Driver, Rhythm, Timing, british_ring, standard_ring }
import ./office { Office, new_office }

// Like `news_until`, but line 0 is shorted on the ticks for which `is_shorted` says so.
fn short_until(edit office: Office, last_tick: Int, is_shorted: fn(Office, Int) -> Bool) -> Text {
  for tick in office.now + 1..=last_tick {
    office.card.phones[0].is_shorted = is_shorted(office, tick)
    office.until(tick)
  }

  office.news()
}

// A weak line is shorted on just the ticks after one that left it ringing.
fn weak_until(edit office: Office, last_tick: Int) -> Text {
  short_until(edit office, last_tick, (now, _) => now.card.is_ringing(0))
}

fn short_under_ringing(rhythm: Rhythm, timing: Timing = Timing {}) -> Text {
  var office = new_office(timing: timing)
  office.driver.ring(0, rhythm) catch refusal { panic("{refusal}") }
  weak_until(edit office, 60_000)
}

const brief_ring = Rhythm.new([1s, 4s]) catch e { panic("{e}") }

fn two_surges(gap: Int) -> Text {
  var office = new_office()
  short_until(edit office, 20_000, (_, tick) => tick <= 30 or 30 + gap < tick <= 60 + gap)
}

test "a short is reported once, loses its power, and is tried again until it's repaired" {
  var office = new_office()
  office.card.phones[9].is_shorted = true
  expect office.news_until(50) == "9 shorted at 50, 9 power off at 50"
  expect office.card.powered == ~(u32(1) << 9) and office.driver.is_shorted(9)

  // Each try takes 5,000 ticks without power and 50 with it.
  for end in [5100, 10_150, 15_200] {
    expect office.news_until(end) == "9 power on at {end - 50}, 9 power off at {end}"
  }

  office.card.phones[9].is_shorted = false
  expect office.news_until(24_200) == "9 power on at 20200, 9 repaired at 23200"
  expect office.card.powered == 0xffff_ffff and not office.driver.is_shorted(9)
}

// Line 0 is shorted on ticks 1 to 50, and again during its first try. Lists what follows that.
fn relapse(last_tick: Int) -> Text {
  var office = new_office()
  expect short_until(edit office, 6000, (_, tick) => tick <= 50)
    == "0 shorted at 50, 0 power off at 50, 0 power on at 5050"
  short_until(edit office, 20_000, (_, tick) => tick <= last_tick)
}

test "each try of a shorted line counts its overcurrent and its calm from 0" {
  expect relapse(6049) == "0 repaired at 9049"
  expect relapse(6050) == "0 power off at 6050, 0 power on at 11050, 0 repaired at 14050"
}

test "a brief surge is neither a short nor a lift" {
  var office = new_office()
  for _ in 0..3 {
    office.card.phones[0].is_shorted = true
    expect office.news_until(office.now + 49) == ""
    office.card.phones[0].is_shorted = false
    expect office.news_until(office.now + 3000) == ""
  }
}

test "a short that flickers is still found" {
  var office = new_office()
  for _ in 0..4 {
    office.card.phones[0].is_shorted = true
    expect office.news_until(office.now + 10) == ""
    office.card.phones[0].is_shorted = false
    expect office.news_until(office.now + 19) == ""
  }

  office.card.phones[0].is_shorted = true
  expect office.news_until(126) == "0 shorted at 126, 0 power off at 126"
}

test "cutting a lifted phone's power isn't a hang-up or a flash" {
  var office = new_office()
  office.card.phones[31].is_lifted = true
  expect office.news_until(100) == "31 lifted at 20"
  office.card.phones[31].is_lifted = false
  expect office.news_until(500) == ""
  office.card.phones[31].is_shorted = true
  expect office.news_until(550) == "31 shorted at 550, 31 power off at 550"
  expect not office.driver.is_off_hook(31)
  office.card.phones[31].is_shorted = false
  office.card.phones[31].is_lifted = true
  expect office.news_until(9550) == "31 power on at 5550, 31 repaired at 8550, 31 lifted at 8570"
}

test "a short that only shows under ringing is reported, and passes its retry" {
  expect short_under_ringing(standard_ring)
    == "0 shorted at 1130, 0 power off at 1130, 0 power on at 6130, 0 repaired at 9130"
  expect short_under_ringing(british_ring)
    == "0 shorted at 3290, 0 power off at 3290, 0 power on at 8290, 0 repaired at 11290"
}

test "hits add up from one ring to the next, however long the pause" {
  expect short_under_ringing(brief_ring)
    == "0 shorted at 5122, 0 power off at 5122, 0 power on at 10122, 0 repaired at 13122"
  expect short_under_ringing(standard_ring, Timing { settle: 40 })
    == "0 shorted at 6101, 0 power off at 6101, 0 power on at 11101, 0 repaired at 14101"

  // These pauses are stretched by the wait for room.
  var office = new_office(100)
  for line in 0..=5 { office.driver.ring(line, british_ring) }
  expect weak_until(edit office, 10_000) == "0 shorted at 6290, 0 power off at 6290"
}

// What's seen from the tick on which an offer's only member has its last hit.
fn offer_finds_short(tick: Int) -> Text {
  "0 shorted at {tick}, offer 0 unanswered at {tick}, 0 power off at {tick}, "
    + "0 power on at {tick + 5000}, 0 repaired at {tick + 8000}"
}

test "an offer to a weak line finds the short, and doesn't blame the agent" {
  var office = new_office()
  _ = office.driver.offer(0, 1, brief_ring)
  expect weak_until(edit office, 60_000) == offer_finds_short(5122)
}

test "hits add up from one call to the next, until the power is cut" {
  var office = new_office()
  for start in [0, 120_000] {
    _ = office.driver.offer(0, 1, brief_ring, rings: 1)
    expect weak_until(edit office, start + 60_000)
      == "0 missed at {start + 5100}, offer 0 unanswered at {start + 5100}"

    // That ring had 48 hits.
    _ = office.driver.offer(0, 1, brief_ring, rings: 1)
    expect weak_until(edit office, start + 120_000) == offer_finds_short(start + 60_122)
  }
}

test "a new driver knows nothing of the old one's hits" {
  var office = new_office()
  _ = office.driver.offer(0, 1, brief_ring, rings: 1)
  expect weak_until(edit office, 6000) == "0 missed at 5100, offer 0 unanswered at 5100"
  office.driver = Driver.new(500)
  _ = office.driver.offer(0, 1, brief_ring, rings: 1)
  expect weak_until(edit office, 20_000) == "0 missed at 11100, offer 0 unanswered at 11100"
}

test "a hit counts even if the program has just stopped the call" {
  var office = new_office()
  for call in 1..=50 {
    office.driver.ring(0)
    stopped_at = office.now + 100
    expect weak_until(edit office, stopped_at) == "" and office.card.is_ringing(0)
    office.driver.stop_ringing(0)
    expect weak_until(edit office, stopped_at + 4000)
      == if call < 50 {
        ""
      } else {
        "0 shorted at {stopped_at + 1}, 0 power off at {stopped_at + 1}"
      }
  }
}

test "a ring that finds no short clears a line's hits" {
  var office = new_office()
  office.driver.ring(0, brief_ring)
  seen = short_until(edit office, 20_000, (now, tick) => {
    now.card.is_ringing(0) and tick is not 3001..=8000
  })

  expect seen == "0 shorted at 15122, 0 power off at 15122"
}

test "a short that keeps letting go is reported once, and is never rung" {
  var office = new_office()
  office.driver.ring(0)
  seen = short_until(edit office, 60_000, (now, tick) => {
    expect not now.card.is_ringing(0)
    (tick - 1) % 69 < 49
  })

  expect seen.split_text(", ").filter(item => not item.contains("power")) == ["0 shorted at 70"]
  expect office.driver.is_shorted(0) and not office.driver.is_called(0)
}

test "surges add up unless the line is calm for 3 s between them" {
  expect two_surges(3000) == ""
  expect two_surges(2999)
    == "0 shorted at 3049, 0 power off at 3049, 0 power on at 8049, 0 repaired at 11049"
}

// Line 0 has a harmless surge of 5 ms as each burst of the British ring begins.
fn british_surges(timing: Timing, ticks: Int) -> Text {
  var office = new_office(timing: timing)
  office.driver.ring(0, british_ring) catch refusal { panic("{refusal}") }
  short_until(edit office, ticks, (_, tick) => tick % 3000 is 101..=105 | 701..=705)
}

test "harmless surges add up if a rhythm's pause is under `calm`, and a shorter one cures that" {
  expect british_surges(Timing {}, 15_000) == "0 shorted at 12705, 0 power off at 12705"
  expect british_surges(Timing { calm: 2000 }, 200_000) == ""
}

test "a line that has had a surge is rung and answered as usual" {
  var office = new_office()
  office.driver.ring(0)
  expect short_until(edit office, 100, (_, tick) => tick <= 49) == "" and office.card.is_ringing(0)
  office.card.phones[0].is_lifted = true
  expect office.news_until(5100) == "0 answered at 120"
}

test "the largest `short` is reached by hits alone, on every line" {
  var office = new_office(3200, Timing { settle: 1, short: 65_535, calm: 1 })
  var hits = [0; 32], found: u32 = 0
  for line in 0..32 { office.driver.ring(line, Rhythm.new([3200ms, 100ms])) }
  for _ in 0..160_000 {
    for line in 0..32 {
      office.card.phones[line].is_shorted = office.card.is_ringing(line)
      hits[line] += Int(office.card.is_ringing(line))
    }

    found |= office.tick().shorted
  }

  expect found == 0xffff_ffff and hits == [65_535; 32]
}
