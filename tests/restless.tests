// A card whose lines can change between any two of its operations, as real ones do. The simulated
// card holds its lines still during a tick.

import linecard { Driver, Events, Line, Lines, Load, Timing }
import masks { bitmask_x32 }
import linecard/card { Card }
import linecard/simulator { Phone }
import ./office { Office, TestCard }

// A tick's number, and how many of its operations have been done. No tick has as many as 10, and an
// instant that comes after its last is the same as the start of the next.
pub type Instant = (Int, Int)

pub type LineState = on_hook | lifted | shorted

data Change { at: Instant, line: Line, state: LineState }

pub type RestlessCard {
  phones: [Phone; 32],
  // What the meter reads on a line that's lifted or shorted.
  false_load: Load,
  powered: Lines = 0xffff_ffff,
  ringing: Lines = 0,
  pub readonly metered: Line = 0,
  now: Instant = (0, 0),
  // The changes that are still to come, in the order that they will.
  changes: List<Change> = [],
}

// The phones all have the same load, and the generator is rated for 500.
pub fn restless_office(
  timing: Timing = Timing {},
  load: Load = 100,
  false_load: Load = 100,
) -> Office<RestlessCard> {
  Office.new(Driver.new(500, timing), RestlessCard { phones: [Phone { load }; 32], false_load })
}

// A line will be in this state from that instant on.
pub fn RestlessCard.plan(edit self, at: Instant, line: Line, state: LineState) {
  expect @changes.all(change => change.at <= at)
  @changes.push(Change { at, line, state })
}

// Each operation begins with this.
fn RestlessCard.pass_time(edit self) {
  while @changes.first() is some(change) and change.at <= @now {
    edit phone = @phones[change.line]
    (phone.is_lifted, phone.is_shorted) = (change.state == :lifted, change.state == :shorted)
    _ = @changes.remove(0)
  }

  @now = (@now.0, @now.1 + 1)
}

fn RestlessCard.is_in_use(self, line: Line) -> Bool {
  @phones[line].is_lifted or @phones[line].is_shorted
}

RestlessCard is Card {
  fn current(edit self) -> Lines {
    @pass_time()
    @powered & bitmask_x32(line => @is_in_use(line))
  }

  fn overcurrent(edit self) -> Lines {
    @pass_time()
    @powered & bitmask_x32(line => @phones[line].is_shorted)
  }

  fn set_power(edit self, lines: Lines) {
    @pass_time()
    @powered = lines
  }

  fn set_ringing(edit self, lines: Lines) {
    @pass_time()
    @ringing = lines
  }

  fn start_meter(edit self, line: Line) {
    @pass_time()
    @metered = line
  }

  fn read_meter(edit self) -> Load {
    @pass_time()
    if @is_in_use(@metered) { @false_load } else { @phones[@metered].load }
  }
}

pub RestlessCard is TestCard {
  fn ringing_lines(self) -> Lines { @ringing }
  fn powered_lines(self) -> Lines { @powered }
  fn set_lifted(edit self, line: Line, is_lifted: Bool) { @phones[line].is_lifted = is_lifted }

  fn run_tick(edit self, edit driver: Driver, tick: Int) -> Events {
    @now = (tick, 0)
    with Card = edit self { driver.tick() }
  }
}
