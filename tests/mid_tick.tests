// Real phones don't hold still during a tick, as the simulated card's do. These tests lift or short
// a line between two of the card's operations.

import linecard { Driver, Line, Lines, Load }
import linecard/card { Card }

type Trouble = lifted | shorted

// Trouble comes to a line once the card has done this many more operations.
data Plan { trouble: Trouble, line: Line, operations: Int }

type RestlessCard {
  load: Load,
  // What the meter reads on a line that's lifted or shorted.
  false_load: Load,
  closed: Lines = 0,
  overloaded: Lines = 0,
  powered: Lines = 0xffff_ffff,
  // The lines that have ever been rung.
  rung: Lines = 0,
  metered: Line = 0,
  plan: Plan? = none,
}

// Each operation begins with this.
fn RestlessCard.pass_time(edit self) {
  plan = @plan.take() else return
  if plan.operations > 0 {
    @plan = Plan { ..plan, operations: plan.operations - 1 }
  } else {
    @cause(plan)
  }
}

fn RestlessCard.cause(edit self, plan: Plan) {
  @closed |= u32(1) << plan.line
  if plan.trouble == :shorted { @overloaded |= u32(1) << plan.line }
}

RestlessCard is Card {
  fn current(edit self) -> Lines {
    @pass_time()
    @closed & @powered
  }

  fn overcurrent(edit self) -> Lines {
    @pass_time()
    @overloaded & @powered
  }

  fn set_power(edit self, lines: Lines) {
    @pass_time()
    @powered = lines
  }

  fn set_ringing(edit self, lines: Lines) {
    @pass_time()
    @rung |= lines
  }

  fn start_meter(edit self, line: Line) {
    @pass_time()
    @metered = line
  }

  fn read_meter(edit self) -> Load {
    @pass_time()
    if (@closed >> @metered) & 1 == 1 { @false_load } else { @load }
  }
}

type Run { driver: Driver, card: RestlessCard, now: Int = 0, events: List<Text> = [] }

// Calls the first few lines, whose phones all have the same load, on a generator rated for 500.
fn Run.new(calls: Int, load: Load, false_load: Load) -> Run {
  var driver = Driver.new(500)
  for line in 0..calls {
    driver.ring(line) catch refusal { panic("{refusal}") }
  }

  Run { driver, card: RestlessCard { load, false_load } }
}

fn Run.until(edit self, last_tick: Int) {
  while @now < last_tick {
    @now += 1
    events = with Card = edit @card { @driver.tick() }
    events.each((line, event) => @events.push("{line} {event.name} at {@now}"))
  }
}

// Runs to the end of a tick during which the trouble comes. A tick begins by reading the
// overcurrent, the current and the overcurrent again. If it has too few operations, the trouble
// follows the last.
fn Run.disturb(edit self, tick: Int, plan: Plan) {
  @until(tick - 1)
  @card.plan = plan
  @until(tick)
  if @card.plan.take() is some(late) { @card.cause(late) }
}

test "a phone that's lifted in a pause, just after the current is read, is answered" {
  tick = each(2101..=2140)
  var run = Run.new(1, 100, 65_535)
  run.disturb(tick, Plan { trouble: :lifted, line: 0, operations: 2 })
  run.until(3000)
  expect run.events == ["0 answered at {tick + 20}"] and run.driver.load(0) == 100
}

test "a line that shorts just before its meter is read is reported as shorted" {
  var run = Run.new(1, 100, 65_535)
  run.disturb(2116, Plan { trouble: :shorted, line: 0, operations: 3 })
  run.until(3000)
  expect run.events == ["0 shorted at 2166"] and run.driver.load(0) == 100
}

test "a false reading that's low doesn't let a heavy phone ring" {
  var run = Run.new(0, 600, 40)
  run.until(50)
  run.driver.ring(0)
  run.disturb(67, Plan { trouble: each(Trouble.all), line: 0, operations: 3 })
  run.until(70)
  (run.card.closed, run.card.overloaded) = (0, 0)
  run.until(3000)
  expect run.card.rung == 0 and run.events == ["0 too_heavy at 106"]
}

type Calls = Int where 1 <= it <= 32
type FittingLoad = u16 where it <= 500

test "whenever a lift or a short comes, and whatever the meter makes of it, it's the only event" (
  calls: Calls,
  load: FittingLoad,
  false_load: Load,
  trouble: Trouble,
  delay: u8,
) {
  // Every line has been measured by now, and some are between rings.
  var before = Run.new(calls, load, false_load)
  before.until(2100 + delay)

  // The meter is read once in every 17 ticks at least, and no tick has more than 9 operations.
  for _ in 0..17 {
    (line, tick) = (before.card.metered, before.now + 1)
    for operations in 1..=9 {
      var run = copy before
      run.disturb(tick, Plan { trouble, line, operations })
      run.until(tick + 50)
      expect run.driver.load(line) == load

      // The tick itself sees a lift before its second operation, and a short before its third.
      (lifted_at, shorted_at) = (tick + 19 + Int(operations > 1), tick + 49 + Int(operations > 2))
      expect run.events == [
        match trouble {
          :lifted if (run.card.rung >> line) & 1 == 1 => "{line} answered at {lifted_at}"
          :lifted => "{line} lifted at {lifted_at}"
          :shorted => "{line} shorted at {shorted_at}"
        },
      ]
    }

    before.until(tick)
  }
}
