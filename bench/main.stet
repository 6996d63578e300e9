// Times the tick on all 32 lines: its average over a day, and the single ticks with the most work.

import linecard { Driver, Line, Lines, Load, Rating, Rhythm }
import extra/timing
import linecard/card { Card }

const ticks_per_day = 86_400_000
const all_lines: Lines = 0xffff_ffff

// A card that costs next to nothing, unlike the simulator.
data Registers { closed: Lines = 0, overloaded: Lines = 0, ringing: Lines = 0 }

Registers is Card {
  fn current(self) -> Lines { @closed }
  fn overcurrent(self) -> Lines { @overloaded }
  fn set_power(self, _lines: Lines) {}
  fn set_ringing(edit self, lines: Lines) { @ringing = lines }
  fn start_meter(self, _line: Line) {}
  fn read_meter(self) -> Load { 100 }
}

data Rig { driver: Driver, card: Registers = Registers {} }

// Returns a number that depends on the tick's work, so that the compiler has to do it.
fn Rig.tick(edit self) -> Int {
  events = with Card = edit @card { @driver.tick() }
  events.lines().count_ones() + @card.ringing.count_ones()
}

fn quiet(rating: Rating) -> Rig { Rig { driver: Driver.new(rating) } }

// Calls every line, and then runs some ticks.
fn called(rating: Rating, ticks: Int) -> Rig {
  var rig = quiet(rating)
  for line in 0..32 {
    rig.driver.ring(line) catch refusal { panic("{refusal}") }
  }

  for _ in 0..ticks { _ = rig.tick() }
  rig
}

fn time_day(name: Str, first: Rig, act: fn(edit Registers, Size)) {
  start = Clock.monotonic()
  var rig = copy first, work = 0
  for now in 0..ticks_per_day {
    act(edit rig.card, now)
    work += rig.tick()
  }

  ns = (Clock.monotonic() - start).float_seconds() * 1e9 / F64(ticks_per_day)
  Console.print("{name.pad_end(24)}{ns.to_fixed(1).pad_start(6)} ns a tick  (checksum {work})")
}

fn noise(now: Size) -> Lines { u32.wrap((u64(now) *% 0x9e37_79b9_7f4a_7c15) >> 32) }

// The next tick starts 32 rings. The lines are called a slot apart, each with a period that's a
// slot shorter, so that their second rings all fall due together. The rings are long, so that each
// new call has the meter to itself.
fn about_to_start() -> Rig {
  var rig = quiet(3200)
  for line in 0..32 {
    rhythm = Rhythm.new([3200ms, 4s - 100ms * line]) catch problem { panic("{problem}") }
    rig.driver.ring(line, rhythm) catch refusal { panic("{refusal}") }
    for _ in 0..100 { _ = rig.tick() }
  }

  for _ in 3200..7299 { _ = rig.tick() }
  rig
}

// The next tick begins a slot, and answers 32 ringing phones.
fn about_to_answer() -> Rig {
  var rig = called(3200, 980)
  rig.card.closed = all_lines
  for _ in 0..19 { _ = rig.tick() }
  rig
}

fn main() {
  time_day("quiet", quiet(500), (edit _card, _) => {})
  time_day("32 called", called(500, 0), (edit _card, _) => {})
  time_day("32 hooks chattering", called(500, 0), (edit card, now) => card.closed = noise(now))
  time_day("32 shorts flickering", quiet(500), (edit card, now) => card.overloaded = noise(now))

  report = timing.run((edit bench) => {
    for (name, rig) in [("32 rings start", about_to_start()), ("32 answers", about_to_answer())] {
      bench.time_with_setup(
        name,
        timing.inputs([rig]),
        saved => copy saved,
        (take fresh) => fresh.tick(),
      )
    }
  })

  Console.print("\n{report.text()}")
}

test "the single ticks have as much work as their names say" {
  var starting = about_to_start(), answering = about_to_answer()
  expect starting.card.ringing == 0 and starting.tick() == 32
  expect answering.card.ringing == 0 and answering.tick() == 32
}
