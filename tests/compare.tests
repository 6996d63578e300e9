// Runs the driver beside the plain one, and compares all that they do on every tick. The simulated
// card also panics at an overload, or if a lifted phone or a short is rung.

import linecard { Driver, Event, Line, Lines, OfferNumber, Rating, Rhythm, Timing }
import random
import linecard/card { Card }
import linecard/simulator { SimulatedCard }
import ./office { spell }
import ./plain { PlainDriver, Sense }

type Pair {
  driver: Driver,
  card: SimulatedCard,
  plain: PlainDriver,
  seen: Set<Text> = Set(),
  // Whether the calls and offers that are made from now on are urgent.
  is_urgent: Bool = false,
}

fn Pair.new(rating: Rating, timing: Timing) -> Pair {
  Pair {
    driver: Driver.new(rating, timing),
    card: SimulatedCard.new(rating),
    plain: PlainDriver.new(rating, timing),
  }
}

fn Pair.sense(self, line: Line) -> Sense {
  if not @card.is_powered(line) { return :no_current }
  phone = @card.phones[line]
  if phone.is_shorted { :overcurrent } else if phone.is_lifted { :current } else { :no_current }
}

fn Pair.tick(edit self) {
  senses = List.filled_by(32, line => @sense(line))
  expected = @plain.tick(senses, @card.phones.map(phone => Int(phone.load)))
  events = with Card = edit @card { @driver.tick() }
  var actual = List<(Int, Text)>()
  events.each((line, event) => actual.push((line, event.name)))
  expect actual == expected
  for (_, name) in actual { @seen.add(name) }

  sets = [events.answered, events.lifted, events.flashed, events.hung_up, events.shorted]
  expect (sets[..] + [events.repaired, events.too_heavy, events.missed]).sum(
    set => set.count_ones()
  ) == actual.size

  var reports = List<(Int, Text)>()
  events.reports.each((number, report) => reports.push((number, spell(report))))
  expect reports == @plain.reports and events.reports.taken & events.reports.unanswered == 0
  for (_, report) in reports { @seen.add(report.cut(' ').0) }
  for number in 0..32 {
    expect @driver.is_open(number) == @plain.is_open(number)
    expect @driver.members(number) == set_of(@plain.members(number))
  }

  for line in 0..32 {
    expect @card.is_ringing(line) == @plain.is_ringing(line)
    expect @card.is_powered(line) == @plain.is_powered(line)
    expect @driver.is_called(line) == @plain.is_called(line)
    expect @driver.is_off_hook(line) == @plain.lines[line].is_off_hook
    expect @driver.is_shorted(line) == @plain.lines[line].is_shorted
    expect @driver.load(line) == @plain.lines[line].load
  }
}

fn set_of(lines: [Int]) -> Lines { u32(lines.sum(line => 1 << line)) }

fn rhythm_of(stretches: [Int]) -> Rhythm {
  Rhythm.new(stretches.map(slots => 100ms * slots)) catch e { panic("{e}") }
}

fn Pair.ring(edit self, line: Line, stretches: [Int]) {
  var answer = "ok"
  @driver.ring(line, rhythm_of(stretches), @is_urgent) catch refusal { answer = refusal.name }
  expect answer == @plain.ring(line, stretches, @is_urgent)
}

fn Pair.offer(
  edit self,
  number: OfferNumber,
  lines: [Int],
  stretches: [Int],
  rings: u8,
  limit: u32,
) {
  expected = @plain.offer(number, lines, stretches, rings, limit, @is_urgent)
  rhythm = rhythm_of(stretches)
  members = @driver.offer(number, set_of(lines), rhythm, rings, limit, @is_urgent) catch refusal {
    expect refusal.name == expected
    return
  }

  expect "{lines.filter(line => (members >> line) & 1 == 1)}" == expected
  expect members == @driver.members(number)
}

// Does something at random to one line.
fn Pair.disturb(edit self, edit rng: random.Rng, line: Line) {
  match rng.below(12) {
    0..=3 => @ring(line, List.filled_by(2 + 2 * rng.below(3), _ => 1 + rng.below(6)))
    4 => {
      @driver.stop_ringing(line)
      @plain.stop(line)
    }
    5..=6 => @card.phones[line].is_lifted = true
    7..=9 => @card.phones[line].is_lifted = false
    else => @card.phones[line].is_shorted = rng.below(4) == 0
  }
}

fn any_load(edit rng: random.Rng) -> u16 { [u16(0), 40, 100, 150, 300, 301][rng.below(6)] }

// Runs an office in which something happens about every `gap` ticks. Returns the kinds of event
// that came up.
fn compare(seed: u32, timing: Timing, gap: Int, ticks: Int) -> Set<Text> {
  var rng = random.new(seed), pair = Pair.new(300, timing), line: Line = 0
  for edit phone in pair.card.phones { phone.load = any_load(edit rng) }
  for _ in 0..ticks {
    if rng.below(gap) == 0 {
      // Staying on the same line makes bounces and flashes.
      if rng.below(2) == 0 { line = rng.below(32) }
      pair.disturb(edit rng, line)
    }

    pair.tick()
  }

  pair.seen
}

type Brief = u16 where 1 <= it <= 30

test "they agree in a frantic office" (
  seed: u32,
  a: Brief,
  b: Brief,
  c: Brief,
  d: Brief,
  e: Brief,
) {
  timing = Timing { settle: a, shortest_flash: b, hang_up: b + c, short: d, calm: e, retry: 3 * c }
  _ = compare(seed, timing, 2, 600)
}

test "they agree in an office where phones have time to ring" (seed: u32) {
  _ = compare(seed, Timing { shortest_flash: 30, hang_up: 120, calm: 100, retry: 200 }, 15, 2500)
}

test "they agree on lines that short whenever they're rung" (
  seed: u32,
  settle: Brief,
  short: Brief,
  calm: Brief,
) {
  timing = Timing { settle, shortest_flash: 10, hang_up: 40, short, calm, retry: 50 }
  var rng = random.new(seed), pair = Pair.new(600, timing), weak = Set<Line>()
  for _ in 0..2000 {
    if rng.below(8) == 0 { pair.disturb(edit rng, rng.below(12)) }
    if rng.below(40) == 0 {
      line = rng.below(12)
      if weak.has(line) { _ = weak.swap_remove(line) } else { weak.add(line) }
      pair.card.phones[line].is_shorted = false
    }

    for line in weak {
      pair.card.phones[line].is_shorted = pair.card.is_ringing(line)
    }

    pair.tick()
  }
}

test "they agree when both are restarted, whether or not they take over" (seed: u32) {
  var rng = random.new(seed), pair = Pair.new(300, Timing {})
  for now in 0..2000 {
    if now == 0 or rng.below(300) == 0 {
      settle = [u16(1), 1, 2, 20][rng.below(4)]
      timing = Timing { settle, shortest_flash: 10, hang_up: 40, short: 5, calm: 50, retry: 200 }
      is_taking_over = rng.below(2) == 0
      pair.driver = Driver.new(300, timing, is_taking_over)
      pair.plain = PlainDriver.new(300, timing, is_taking_over)
      for _ in 0..8 { pair.ring(rng.below(12), [1, 1]) }
    }

    if rng.below(5) == 0 { pair.disturb(edit rng, rng.below(12)) }
    pair.tick()
  }
}

test "they agree when loads change during calls" (seed: u32) {
  var rng = random.new(seed), pair = Pair.new(300, Timing {})

  // No driver could see a change in mid-ring, so this card's own generator has room to spare.
  pair.card = SimulatedCard.new(65_534)
  for _ in 0..2500 {
    if rng.below(15) == 0 { pair.disturb(edit rng, rng.below(32)) }
    if rng.below(15) == 0 { pair.card.phones[rng.below(32)].load = any_load(edit rng) }
    pair.tick()
  }
}

const every_event: List<Text> = Event.all.map(event => event.name)

// This office makes no offers, and only a member of one can be missed.
test "they agree for two minutes with the default timings, and every event but `missed` comes up" {
  expect compare(1, Timing {}, 40, 120_000) == Set.of(every_event.filter(name => name != "missed"))
}

// Does something at random about an offer, or to the phones of its members.
fn Pair.disturb_offer(edit self, edit rng: random.Rng, number: OfferNumber, now: Int) {
  match rng.below(10) {
    0..=4 => {
      first = rng.below(32)
      lines = List.filled_by(rng.below(7), n => (first + n) % 32).sorted()
      stretches = List.filled_by(2 + 2 * rng.below(2), _ => 1 + rng.below(2))

      // Half of the limits are up as a slot begins, when rings start and members are missed.
      limit = 100 * (1 + rng.below(20)) - if rng.below(2) == 0 { now % 100 } else { rng.below(100) }
      @offer(number, lines, stretches, u8(1 + rng.below(3)), u32(limit))
    }
    5 => {
      @driver.withdraw(number)
      @plain.withdraw(number)
    }
    6..=7 => for line in @plain.members(number) {
      if rng.below(2) == 0 { @card.phones[line].is_lifted = true }
    }
    else => for edit phone in @card.phones { phone.is_lifted = false }
  }
}

// Like `compare`, with offers among the ordinary calls. Things happen only on every `beat` ticks,
// so that many of them fall together.
fn compare_offers(seed: u32, settle: u16, beat: Int, ticks: Int) -> Set<Text> {
  timing = Timing { settle, shortest_flash: 10, hang_up: 40, short: settle, calm: 50, retry: 50 }
  var rng = random.new(seed), pair = Pair.new(600, timing)
  for edit phone in pair.card.phones { phone.load = [u16(0), 40, 100, 100, 601][rng.below(5)] }
  for now in 0..ticks {
    if now % beat == 0 {
      for _ in 0..beat {
        if rng.below(10) == 0 { pair.disturb_offer(edit rng, 31 - 6 * rng.below(6), now) }
        if rng.below(20) == 0 { pair.disturb(edit rng, rng.below(32)) }
      }
    }

    pair.tick()
  }

  pair.seen
}

test "they agree on offers" (seed: u32, settle: Brief) { _ = compare_offers(seed, settle, 1, 2000) }

test "they agree on offers when answers, shorts, last pauses and limits fall together" (seed: u32) {
  _ = compare_offers(seed, 20, 20, 2000)
}

test "they agree on offers for a minute, and every kind of event and report comes up" {
  expect compare_offers(1, 20, 10, 60_000) == Set.of(every_event + ["taken", "unanswered"])
}

test "they agree when some calls and offers are urgent" (seed: u32) {
  timing = Timing { shortest_flash: 10, hang_up: 40, calm: 50, retry: 50 }
  var rng = random.new(seed), pair = Pair.new(300, timing)
  for edit phone in pair.card.phones { phone.load = any_load(edit rng) }
  for now in 0..2500 {
    pair.is_urgent = rng.below(3) == 0
    if rng.below(15) == 0 { pair.disturb(edit rng, rng.below(32)) }
    if rng.below(100) == 0 { pair.disturb_offer(edit rng, rng.below(4), now) }
    pair.tick()
  }
}

// This takes a long run, in which most calls are left alone.
test "they agree on when urgent calls give way" {
  set_time_limit(120s)
  var rng = random.new(each(0..4)), pair = Pair.new(300, Timing {})
  pair.card = SimulatedCard.new(65_534)
  for now in 0..130_000 {
    if now < 32 or rng.below(1500) == 0 {
      line = if now < 32 { now } else { rng.below(32) }
      pair.driver.stop_ringing(line)
      pair.plain.stop(line)
      pair.is_urgent = rng.below(3) == 0
      pair.ring(line, List.filled_by(4, _ => 1 + rng.below(10)))
    }

    if rng.below(100) == 0 {
      pair.card.phones[rng.below(32)].load = u16(50 * rng.below(7))
    }

    pair.tick()
  }

  expect pair.plain.rings_let_through > 0
}
