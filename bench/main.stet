// Times the tick on all 32 lines: its average over a day, and the single ticks with the most work.

import linecard { Driver, Line, Lines, Load, Rating, Rhythm, WaitLimit }
import extra/timing
import linecard/card { Card }

const ticks_per_day = 86_400_000
const all_lines: Lines = 0xffff_ffff

// A card that costs next to nothing, unlike the simulator.
data Registers { closed: Lines = 0, overloaded: Lines = 0, ringing: Lines = 0 }

Registers is Card {
  fn current(self) -> Lines { @closed }
  fn overcurrent(self) -> Lines { @overloaded }
  fn set_power(self, _lines: Lines) {}
  fn set_ringing(edit self, lines: Lines) { @ringing = lines }
  fn start_meter(self, _line: Line) {}
  fn read_meter(self) -> Load { 100 }
}

data Rig { driver: Driver, card: Registers = Registers {} }

// Returns a number that depends on the tick's work, so that the compiler has to do it.
fn Rig.tick(edit self) -> Int {
  events = with Card = edit @card { @driver.tick() }
  events.lines().count_ones() + events.reports.offers().count_ones() + @card.ringing.count_ones()
}

fn quiet(rating: Rating) -> Rig { Rig { driver: Driver.new(rating) } }

// Calls every line, and then runs some ticks.
fn called(rating: Rating, ticks: Int) -> Rig {
  var rig = quiet(rating)
  for line in 0..32 {
    rig.driver.ring(line) catch refusal { panic("{refusal}") }
  }

  for _ in 0..ticks { _ = rig.tick() }
  rig
}

const longest_limit = 600_000

// Gives each line an offer of its own.
fn Rig.offer_each(edit self, limit: WaitLimit) {
  for line in 0..32 {
    _ = @driver.offer(line, u32(1) << line, rings: 255, limit: limit) catch e { panic("{e}") }
  }
}

// Makes 32 offers with one limit, and then runs some ticks.
fn offered(limit: WaitLimit, ticks: Int) -> Rig {
  var rig = quiet(3200)
  rig.offer_each(limit)
  for _ in 0..ticks { _ = rig.tick() }
  rig
}

fn time_day(name: Str, first: Rig, act: fn(edit Rig, Size)) {
  start = Clock.monotonic()
  var rig = copy first, work = 0
  for now in 0..ticks_per_day {
    act(edit rig, now)
    work += rig.tick()
  }

  ns = (Clock.monotonic() - start).float_seconds() * 1e9 / F64(ticks_per_day)
  Console.print("{name.pad_end(24)}{ns.to_fixed(1).pad_start(6)} ns a tick  (checksum {work})")
}

fn noise(now: Size) -> Lines { u32.wrap((u64(now) *% 0x9e37_79b9_7f4a_7c15) >> 32) }

// The next tick starts 32 rings. The lines are called a slot apart, each with a period that's a
// slot shorter, so that their second rings all fall due together. The rings are long, so that each
// new call has the meter to itself. The highest lines are urgent, so they pass all of the others.
fn about_to_start(urgent_count: Int = 0) -> Rig {
  var rig = quiet(3200)
  for line in 0..32 {
    rhythm = Rhythm.new([3200ms, 4s - 100ms * line]) catch problem { panic("{problem}") }
    rig.driver.ring(line, rhythm, line >= 32 - urgent_count) catch refusal { panic("{refusal}") }
    for _ in 0..100 { _ = rig.tick() }
  }

  for _ in 3200..7299 { _ = rig.tick() }
  rig
}

// The next tick begins a slot, and answers 32 ringing phones.
fn about_to_answer() -> Rig {
  var rig = called(3200, 980)
  rig.card.closed = all_lines
  for _ in 0..19 { _ = rig.tick() }
  rig
}

// The same, but each answer takes an offer.
fn about_to_take() -> Rig {
  var rig = offered(longest_limit, 980)
  rig.card.closed = all_lines
  for _ in 0..19 { _ = rig.tick() }
  rig
}

// The next tick finds the last hit on each of 32 lines, and cuts them all off.
fn about_to_short() -> Rig {
  var rig = called(3200, 1000)
  for _ in 0..49 * 21 {
    rig.card.overloaded = rig.card.ringing
    _ = rig.tick()
  }

  rig.card.overloaded = rig.card.ringing
  rig
}

// The next tick begins a slot, and gives up on 32 offers whose phones are ringing.
fn about_to_give_up() -> Rig { offered(1000, 999) }

fn main() {
  time_day("quiet", quiet(500), (edit _rig, _) => {})
  time_day("32 called", called(500, 0), (edit _rig, _) => {})
  time_day("32 hooks chattering", called(500, 0), (edit rig, now) => rig.card.closed = noise(now))
  time_day("32 shorts flickering", quiet(500), (edit rig, now) => rig.card.overloaded = noise(now))
  time_day("32 offers open", quiet(500), (edit rig, now) => {
    if now % longest_limit == 0 { rig.offer_each(longest_limit) }
  })

  report = timing.run((edit bench) => {
    for (name, rig) in [
      ("32 rings start", about_to_start()),
      ("16 rings pass 16", about_to_start(urgent_count: 16)),
      ("32 answers", about_to_answer()),
      ("32 last hits", about_to_short()),
      ("32 offers taken", about_to_take()),
      ("32 offers given up", about_to_give_up()),
    ] {
      bench.time_with_setup(
        name,
        timing.inputs([rig]),
        saved => copy saved,
        (take fresh) => fresh.tick(),
      )
    }
  })

  Console.print("\n{report.text()}")
}

test "the single ticks have as much work as their names say" {
  var starting = about_to_start(), answering = about_to_answer()
  expect starting.card.ringing == 0 and starting.tick() == 32
  expect answering.card.ringing == 0 and answering.tick() == 32

  var passing = about_to_start(urgent_count: 16)
  expect passing.card.ringing == 0 and passing.tick() == 32

  var shorting = about_to_short()
  expect shorting.card.ringing == all_lines and shorting.tick() == 32 and shorting.card.ringing == 0

  var taking = about_to_take(), giving_up = about_to_give_up()
  expect taking.tick() == 64
  expect giving_up.card.ringing == all_lines and giving_up.tick() == 32
  expect giving_up.card.ringing == 0
}
