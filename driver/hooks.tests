import ./bit_sets { only }
import ./lines { Line }

// Plays stretches of current and of none in turn on one line, starting with current. Returns what
// happened, and on which tick.
fn play(stretches: [Int], line: Line = 7, timing: Timing = Timing {}) -> Text {
  var hooks = Hooks.new(timing), seen = List<Text>(), tick = 0
  for index, ticks in stretches {
    for _ in 0..ticks {
      tick += 1
      changes = hooks.step(if index % 2 == 0 { only(line) } else { 0 }, 0, 0)
      expect ((changes.lifted | changes.flashed | changes.hung_up) & ~only(line)) == 0
      if changes.lifted != 0 { seen.push("lifted {tick}") }
      if changes.flashed != 0 { seen.push("flashed {tick}") }
      if changes.hung_up != 0 { seen.push("hung up {tick}") }
    }
  }

  seen.join(", ")
}

test "a lift counts once its current is steady, on any line" {
  line = each(0..32)
  expect play([19, 2000], line) == ""
  expect play([2000], line) == "lifted 20"
  expect play([5, 2, 5, 2, 100], line) == "lifted 34"
}

test "a break's length decides what it means" {
  expect play([100, 249, 100]) == "lifted 20"
  expect play([100, 250, 100]) == "lifted 20, flashed 370"
  expect play([100, 1099, 100]) == "lifted 20, flashed 1219"
  expect play([100, 1100, 100]) == "lifted 20, hung up 1200, lifted 1220"
  expect play([100, 70_000]) == "lifted 20, hung up 1200"
}

test "a bounce doesn't split a break" {
  expect play([100, 300, 19, 300, 100]) == "lifted 20, flashed 739"
  expect play([100, 600, 19, 2000]) == "lifted 20, hung up 1238"
}

test "two taps with steady current between them are two flashes" {
  expect play([100, 600, 20, 600, 20]) == "lifted 20, flashed 720, flashed 1340"
}

test "a rotary dial's pulses don't add up to a flash" {
  expect play([100, 60, 40, 60, 40, 60, 40, 60, 40, 60, 40, 60, 40]) == "lifted 20"
}

// A phone that's in use loses its current some number of times, and then has steady current.
fn pulses(count: Int, without: Int, between: Int) -> Text {
  play(List.filled_by(2 * count + 1, index => {
    if index == 0 or index == 2 * count { 100 } else if index % 2 == 1 { without } else { between }
  }))
}

test "crackle is neither a flash nor a hang-up, for 5 s or for 60 s" {
  expect pulses(each(250, 3000), 1, 19) == "lifted 20"
}

test "a 0 on a fast rotary dial isn't a flash" { expect pulses(10, 33, 17) == "lifted 20" }

test "current in a break counts against it" {
  expect play([100, 130, 10, 130, 2000]) == "lifted 20, flashed 390"
  expect play([100, 130, 11, 130, 2000]) == "lifted 20"
  expect play([100, 600, 10, 2000]) == "lifted 20, hung up 1220"
}

test "a break that was ever long enough is a flash, and the next starts afresh" {
  expect play([100, 250, 10, 1, 2000]) == "lifted 20, flashed 381"
  expect play([100, 250, 10, 1, 20, 249, 2000]) == "lifted 20, flashed 381"
}

test "a line that lacks current more than half of the time still adds up" {
  expect pulses(2000, 10, 10) == "lifted 20"
  expect pulses(240, 11, 10) == "lifted 20, flashed 5150"
}

test "the shortest and the longest timings work" {
  quick = Timing { settle: 1, shortest_flash: 1, hang_up: 2 }
  expect play([1, 1, 1, 2], timing: quick) == "lifted 1, flashed 3, hung up 5"
  slow = Timing { settle: 65_535, shortest_flash: 65_534, hang_up: 65_535 }
  expect play([70_000, 70_000], timing: slow) == "lifted 65535, hung up 135535"
}
