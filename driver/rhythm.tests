test "a rhythm's bursts are laid out from the lowest bit" {
  expect standard == Rhythm { bursts: 0xf_ffff, period: 60 }
  expect double == Rhythm { bursts: 0xf_f0ff, period: 60 }
  expect triple == Rhythm { bursts: 0xf_f3cf, period: 60 }
  expect british == Rhythm { bursts: 0b11_1100_1111, period: 30 }
}

test "the shortest and the longest rhythms are accepted" {
  expect Rhythm.new([100ms, 100ms]) == Rhythm { bursts: 1, period: 2 }
  expect Rhythm.new([3200ms, 6_550_300ms]) == Rhythm { bursts: 0xffff_ffff, period: 65_535 }
}

test "a rhythm that can't be played exactly is refused" {
  expect Rhythm.new(List<Duration>()) fails :not_in_pairs
  expect Rhythm.new([1s, 1s, 1s]) fails :not_in_pairs
  expect Rhythm.new([each(0s, 0s - 1s, 250ms, 100_001us), 1s]) fails :not_whole_slots
  expect Rhythm.new([1s, 0s]) fails :not_whole_slots
  expect Rhythm.new([3300ms, 1s]) fails :ring_too_long
  expect Rhythm.new([1s, 2200ms, 100ms, 1s]) fails :ring_too_long
  expect Rhythm.new([3200ms, 6_550_400ms]) fails :period_too_long
}

test "an accepted rhythm starts with a burst, and ends with a pause" (tenths: List<u8>) {
  rhythm = Rhythm.new(tenths.map(n => 100ms * (n % 12 + 1))) catch _ { return }
  expect rhythm.bursts & 1 == 1 and rhythm.bursts.bit_width() < rhythm.period
}
