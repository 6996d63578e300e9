import linecard { Rhythm, Timing, british_ring, standard_ring }
import ./office { Office }

// Runs some ticks on which line 0 is shorted whenever `is_shorted` says, given the office and the
// tick's number. Lists the events and reports, and each tick on which the line's power goes or
// returns.
fn play(edit office: Office, ticks: Int, is_shorted: fn(Office, Int) -> Bool) -> Text {
  var seen = List<Text>()
  for tick in 1..=ticks {
    had_power = office.card.is_powered(0)
    office.card.phones[0].is_shorted = is_shorted(office, tick)
    events = office.tick()
    events.each((line, event) => seen.push("{line} {event.name} at {tick}"))
    if events.reports.on(0) is some(report) { seen.push("offer {report} at {tick}") }
    if office.card.is_powered(0) != had_power {
      seen.push("{if had_power { "off" } else { "on" }} at {tick}")
    }
  }

  seen.join(", ")
}

// A weak line is shorted on just the ticks after one that left it ringing.
fn play_weak_line(edit office: Office, ticks: Int) -> Text {
  play(edit office, ticks, (now, _) => now.card.is_ringing(0))
}

fn short_under_ringing(rhythm: Rhythm, timing: Timing = Timing {}) -> Text {
  var office = Office.new(timing: timing)
  office.driver.ring(0, rhythm) catch refusal { panic("{refusal}") }
  play_weak_line(edit office, 60_000)
}

const brief_ring = Rhythm.new([1s, 4s]) catch e { panic("{e}") }

fn two_surges(gap: Int) -> Text {
  var office = Office.new()
  play(edit office, 20_000, (_, tick) => tick <= 30 or 30 + gap < tick <= 60 + gap)
}

test "a short is reported once, loses its power, and is tried again until it's repaired" {
  var office = Office.new()
  office.card.phones[9].is_shorted = true
  expect office.run(50) == "9 shorted at 50"
  expect office.card.powered == ~(u32(1) << 9) and office.driver.is_shorted(9)

  // Each try takes 5,000 ticks without power and 50 with it.
  expect office.run(3 * 5050) == ""
  office.card.phones[9].is_shorted = false
  expect office.run(9000) == "9 repaired at 8000"
  expect office.card.powered == 0xffff_ffff and not office.driver.is_shorted(9)
}

test "a brief surge is neither a short nor a lift" {
  var office = Office.new()
  for _ in 0..3 {
    office.card.phones[0].is_shorted = true
    expect office.run(49) == ""
    office.card.phones[0].is_shorted = false
    expect office.run(3000) == ""
  }
}

test "a short that flickers is still found" {
  var office = Office.new()
  for _ in 0..4 {
    office.card.phones[0].is_shorted = true
    expect office.run(10) == ""
    office.card.phones[0].is_shorted = false
    expect office.run(19) == ""
  }

  office.card.phones[0].is_shorted = true
  expect office.run(10) == "0 shorted at 10"
}

test "cutting a lifted phone's power isn't a hang-up or a flash" {
  var office = Office.new()
  office.card.phones[31].is_lifted = true
  expect office.run(100) == "31 lifted at 20"
  office.card.phones[31].is_lifted = false
  expect office.run(400) == ""
  office.card.phones[31].is_shorted = true
  expect office.run(50) == "31 shorted at 50"
  expect not office.driver.is_off_hook(31)
  office.card.phones[31].is_shorted = false
  office.card.phones[31].is_lifted = true
  expect office.run(9000) == "31 repaired at 8000, 31 lifted at 8020"
}

test "a short that only shows under ringing is reported, and passes its retry" {
  expect short_under_ringing(standard_ring)
    == "0 shorted at 1130, off at 1130, on at 6130, 0 repaired at 9130"
  expect short_under_ringing(british_ring)
    == "0 shorted at 3290, off at 3290, on at 8290, 0 repaired at 11290"
}

test "hits add up from one ring to the next, however long the pause" {
  expect short_under_ringing(brief_ring)
    == "0 shorted at 5122, off at 5122, on at 10122, 0 repaired at 13122"
  expect short_under_ringing(standard_ring, Timing { settle: 40 })
    == "0 shorted at 6101, off at 6101, on at 11101, 0 repaired at 14101"

  // These pauses are stretched by the wait for room.
  var office = Office.new(100)
  for line in 0..=5 { office.driver.ring(line, british_ring) }
  expect play_weak_line(edit office, 10_000) == "0 shorted at 6290, off at 6290"
}

test "an offer to a weak line finds the short, and doesn't blame the agent" {
  var office = Office.new()
  _ = office.driver.offer(0, 1, brief_ring)
  expect play_weak_line(edit office, 60_000)
    == "0 shorted at 5122, offer unanswered at 5122, off at 5122, on at 10122, 0 repaired at 13122"
}

test "hits add up from one call to the next, until the power is cut" {
  var office = Office.new()
  for _ in 0..2 {
    _ = office.driver.offer(0, 1, brief_ring, rings: 1)
    expect play_weak_line(edit office, 60_000) == "0 missed at 5100, offer unanswered at 5100"

    // That ring had 48 hits.
    _ = office.driver.offer(0, 1, brief_ring, rings: 1)
    expect play_weak_line(edit office, 60_000)
      == "0 shorted at 122, offer unanswered at 122, off at 122, on at 5122, 0 repaired at 8122"
  }
}

test "a hit counts even if the program has just stopped the call" {
  var office = Office.new()
  for call in 1..=50 {
    office.driver.ring(0)
    expect play_weak_line(edit office, 100) == "" and office.card.is_ringing(0)
    office.driver.stop_ringing(0)
    expect play_weak_line(edit office, 4000)
      == if call < 50 { "" } else { "0 shorted at 1, off at 1" }
  }
}

test "a ring that finds no short clears a line's hits" {
  var office = Office.new()
  office.driver.ring(0, brief_ring)
  seen =
    play(edit office, 20_000, (now, tick) => { now.card.is_ringing(0) and tick is not 3001..=8000 })

  expect seen == "0 shorted at 15122, off at 15122"
}

test "a short that keeps letting go is reported once, and is never rung" {
  var office = Office.new()
  office.driver.ring(0)
  seen = play(edit office, 60_000, (now, tick) => {
    expect not now.card.is_ringing(0)
    (tick - 1) % 69 < 49
  })

  expect seen.split_text(", ").filter(item => item.starts_with("0 ")) == ["0 shorted at 70"]
  expect office.driver.is_shorted(0) and not office.driver.is_called(0)
}

test "surges add up unless the line is calm for 3 s between them" {
  expect two_surges(3000) == ""
  expect two_surges(2999) == "0 shorted at 3049, off at 3049, on at 8049, 0 repaired at 11049"
}

// Line 0 has a harmless surge of 5 ms as each burst of the British ring begins.
fn british_surges(timing: Timing, ticks: Int) -> Text {
  var office = Office.new(timing: timing)
  office.driver.ring(0, british_ring) catch refusal { panic("{refusal}") }
  play(edit office, ticks, (_, tick) => tick % 3000 is 101..=105 | 701..=705)
}

test "harmless surges add up if a rhythm's pause is under `calm`, and a shorter one cures that" {
  expect british_surges(Timing {}, 15_000) == "0 shorted at 12705, off at 12705"
  expect british_surges(Timing { calm: 2000 }, 200_000) == ""
}

test "a line that has had a surge is rung and answered as usual" {
  var office = Office.new()
  office.driver.ring(0)
  expect play(edit office, 100, (_, tick) => tick <= 49) == "" and office.card.is_ringing(0)
  office.card.phones[0].is_lifted = true
  expect office.run(5000) == "0 answered at 20"
}

test "the largest `short` is reached by hits alone, on every line" {
  var office = Office.new(3200, Timing { settle: 1, short: 65_535, calm: 1 })
  var hits = [0; 32], found: u32 = 0
  for line in 0..32 { office.driver.ring(line, Rhythm.new([3200ms, 100ms])) }
  for _ in 0..160_000 {
    for line in 0..32 {
      office.card.phones[line].is_shorted = office.card.is_ringing(line)
      hits[line] += Int(office.card.is_ringing(line))
    }

    found |= office.tick().shorted
  }

  expect found == 0xffff_ffff and hits == [65_535; 32]
}
