import ./rhythm { british, double }

// Calls a line for each load, all at once, and draws each one's ringing with a character per slot.
fn chart(rating: Rating, calls: [(Load, Rhythm)], slots: Int) -> List<Text> {
  var ringer = Ringer.new(rating), rows: List<Text> = List.filled(calls.size, "")
  for line, (_, rhythm) in calls { ringer.call(only(line), rhythm) }
  for _ in 0..slots {
    for line, (load, _) in calls {
      if has(ringer.between_rings(), line) { _ = ringer.set_load(line, load) }
    }

    for _ in 0..slot_ticks { ringer.step() }
    for line in 0..calls.size {
      rows[line].add(if has(ringer.generator.in_burst, line) { "#" } else { "." })
    }
  }

  rows
}

const quick = Rhythm.new([200ms, 400ms]) catch _ { panic("not a rhythm") }

test "phones that fit together ring together, and the rest ring in their pauses" {
  expect chart(200, List.filled(5, (u16(100), quick)), 12) == [
    "##....##....",
    "##....##....",
    "..##....##..",
    "..##....##..",
    "....##....##",
  ]
}

test "when too many are called, the pauses grow and everyone has a turn" {
  expect chart(100, List.filled(4, (u16(100), quick)), 16) == [
    "##......##......",
    "..##......##....",
    "....##......##..",
    "......##......##",
  ]
}

test "light phones don't starve a heavy one" {
  busy = Rhythm.new([300ms, 100ms])
  expect chart(200, [(100, busy), (200, quick), (100, busy)], 16) == [
    "###..###.###..##",
    "...##.......##..",
    ".....###......##",
  ]
}

test "a short ring fits between another's bursts" {
  expect chart(100, [(100, double), (100, quick)], 24) == [
    "########....########....",
    "........##..........##..",
  ]
}

test "a phone that has the generator to itself keeps its exact period" {
  expect chart(100, [(100, british)], 90) == [("####..####" + ".".repeat(20)).repeat(3)]
}

test "a phone that's too heavy doesn't hold up the others" {
  expect chart(100, [(101, quick), (100, quick)], 8) == ["........", "##....##"]
}
