fn with_loads(rating: Rating, loads: [Load]) -> Generator {
  var generator = Generator.new(rating)
  for line, load in loads { generator.set_load(line, load) }
  generator
}

test "the generator can be filled exactly, and no further" {
  var generator = with_loads(500, [300, 200, 1])
  expect generator.book(0, 0b11) and generator.book(1, 0b01)
  expect not generator.book(2, 0b01)
  generator.advance()
  expect generator.book(2, 0b01) and generator.in_burst == 0b101
}

test "one ring fits in another's gaps" {
  var generator = with_loads(100, [100, 100])
  expect generator.book(0, 0b1001)
  generator.advance()
  expect not generator.book(1, 0b111)
  expect generator.book(1, 0b011)
  expect generator.in_burst == 0b10 and generator.booked == 0b11
}

type Few = Int where 0 <= it < 5
type Step = book(Few, Bursts) | release(Few) | set_load(Few, u8) | advance

fn Generator.load_in(self, slot: Int) -> Int {
  List
    .filled_by(32, line => if (@plans[line] >> slot) % 2 == 1 { Int(@loads[line]) } else { 0 })
    .sum()
}

test "the room that's left always agrees with the plans" (steps: List<Step>) {
  var generator = with_loads(300, [100, 100, 150, 200, 300])
  for step in steps {
    match step {
      :book(line, bursts) => _ = generator.book(line, bursts)
      :release(line) => generator.release(line)
      :set_load(line, load) => generator.set_load(line, load)
      :advance => generator.advance()
    }

    for slot in 0..32 { expect generator.room[slot] + generator.load_in(slot) == 300 }
  }
}
