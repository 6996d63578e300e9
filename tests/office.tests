// A driver, a card and the one clock that the other tests use. The first tick is tick 1, and ticks
// are numbered straight on, even through a restart.

import linecard { Driver, Events, Line, Lines, Rating, Report, Timing }
import linecard/card { Card }
import linecard/simulator { SimulatedCard }

// What an office needs of its card, which is the simulated one or the one in restless.tests.
pub trait TestCard: Owned {
  ringing_lines(self) -> Lines
  powered_lines(self) -> Lines
  set_lifted(edit self, line: Line, is_lifted: Bool)
  run_tick(edit self, edit driver: Driver, tick: Int) -> Events
}

pub SimulatedCard is TestCard {
  fn ringing_lines(self) -> Lines { @ringing }
  fn powered_lines(self) -> Lines { @powered }
  fn set_lifted(edit self, line: Line, is_lifted: Bool) { @phones[line].is_lifted = is_lifted }

  fn run_tick(edit self, edit driver: Driver, _tick: Int) -> Events {
    with Card = edit self { driver.tick() }
  }
}

pub type Office<C: TestCard = SimulatedCard> {
  pub driver: Driver,
  pub card: C,
  // The number of the last tick that has run.
  pub readonly now: Int = 0,
  // Every event, report and change of power so far, and how many of them `news` has told.
  pub readonly seen: List<Text> = [],
  told: Size = 0,
  // The line and the tick of every burst that has started, and of every one that has ended.
  pub readonly starts: List<(Int, Int)> = [],
  pub readonly ends: List<(Int, Int)> = [],
}

pub fn Office.new(take driver: Driver, take card: C) -> Office<C> { Office { driver, card } }

pub fn new_office(rating: Rating = 500, timing: Timing = Timing {}) -> Office {
  Office.new(Driver.new(rating, timing), SimulatedCard.new(rating))
}

// Runs the next tick, and writes down all that it does.
pub fn Office.tick(edit self) -> Events {
  @now += 1
  (was_ringing, had_power) = (@card.ringing_lines(), @card.powered_lines())
  events = @card.run_tick(edit @driver, @now)
  (ringing, powered) = (@card.ringing_lines(), @card.powered_lines())
  events.each((line, event) => @seen.push("{line} {event.name} at {@now}"))
  events.reports.each((number, report) => @seen.push("offer {number} {spell(report)} at {@now}"))
  each_line(had_power & ~powered, line => @seen.push("{line} power off at {@now}"))
  each_line(powered & ~had_power, line => @seen.push("{line} power on at {@now}"))
  each_line(ringing & ~was_ringing, line => @starts.push((line, @now)))
  each_line(was_ringing & ~ringing, line => @ends.push((line, @now)))
  events
}

// Runs to the end of a tick.
pub fn Office.until(edit self, last_tick: Int) {
  expect last_tick >= @now
  while @now < last_tick { _ = @tick() }
}

// Lists what has been seen since this was last asked.
pub fn Office.news(edit self) -> Text {
  first = replace(edit @told, @seen.size)
  @seen[first..].join(", ")
}

pub fn Office.news_until(edit self, last_tick: Int) -> Text {
  @until(last_tick)
  @news()
}

// The lines that ring on this tick.
pub fn Office.ringing_at(edit self, tick: Int) -> Lines {
  @until(tick)
  @card.ringing_lines()
}

// The ticks on which a line's bursts started.
pub fn Office.starts_of(self, line: Line) -> List<Int> {
  @starts.filter(start => start.0 == line).map(start => start.1)
}

// The line has current from this tick on.
pub fn Office.lift(edit self, line: Line, tick: Int) {
  @until(tick - 1)
  @card.set_lifted(line, true)
}

// The line has current for a few ticks, starting with this one.
pub fn Office.knock(edit self, line: Line, tick: Int, ticks: Int) {
  @lift(line, tick)
  @until(tick + ticks - 1)
  @card.set_lifted(line, false)
}

pub fn spell(report: Report) -> Text {
  match report {
    :taken(line) => "taken by {line}"
    :unanswered => "unanswered"
  }
}

pub fn only(line: Line) -> Lines { u32(1) << line }

fn each_line(lines: Lines, visit: fn(Line)) {
  if lines == 0 { return }
  for line in 0..32 {
    if lines & only(line) != 0 { visit(line) }
  }
}
