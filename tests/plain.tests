// A slow and obvious driver, which handles one line at a time. It shares no code with the real one.

import linecard { Timing }

// What the card shows of one line on one tick.
pub type Sense = no_current | current | overcurrent

pub type PlainLine {
  // The tick on which the line's reading last changed, and what it has been since.
  since: Int = 0,
  sense: Sense? = none,
  pub is_off_hook: Bool = false,
  break_length: Int = 0,
  longest_length: Int = 0,

  pub is_shorted: Bool = false,
  overloaded_ticks: Int = 0,
  calm_ticks: Int = 0,
  power_returns: Int = 0,
  was_left_ringing: Bool = false,
  hits: Int = 0,

  // One item for each slot of the rhythm, which is empty if the line isn't called.
  rhythm: List<Bool> = [],
  is_urgent: Bool = false,
  has_rung: Bool = false,
  pub load: Int = 0,
  is_measured: Bool = false,
  due_slot: Int = 0,
  queued_slot: Int = 0,
  // The slots in which the line's present ring sounds.
  slots: List<Int> = [],
  // The slot in which that ring began, and the same for each ring of this call that has sounded.
  ring_slot: Int = 0,
  sounded: List<Int> = [],
}

type PlainOffer { members: List<Int>, rings: Int, last_tick: Int }

pub type PlainDriver {
  rating: Int,
  timing: Timing,
  pub lines: List<PlainLine>,
  now: Int = 0,
  // The urgent calls, and then the routine ones.
  queue: List<Int> = [],
  // The rings that have started while an urgent call gave way.
  pub rings_let_through: Int = 0,
  meter_line: Int = 31,
  meter_ready: Int? = none,
  offers: List<PlainOffer?> = List.filled(32, none),
  // The last tick's reports, each with its offer's number.
  pub reports: List<(Int, Text)> = [],
}

pub fn PlainDriver.new(rating: Int, timing: Timing, is_taking_over: Bool = false) -> PlainDriver {
  PlainDriver { rating, timing, lines: List.filled(32, PlainLine { is_off_hook: is_taking_over }) }
}

pub fn PlainDriver.is_called(self, n: Int) -> Bool { not @lines[n].rhythm.is_empty() }

pub fn PlainDriver.is_powered(self, n: Int) -> Bool { @now >= @lines[n].power_returns }

pub fn PlainDriver.is_ringing(self, n: Int) -> Bool {
  @lines[n].slots.has(@now / 100) and @is_idle(n)
}

fn PlainDriver.is_idle(self, n: Int) -> Bool {
  line = @lines[n]
  not line.is_off_hook and line.sense == :no_current and @now - line.since + 1 >= @timing.settle
}

// Takes the slots of each burst and pause in turn. Returns "ok", or the reason for a refusal.
pub fn PlainDriver.ring(edit self, n: Int, stretches: [Int], is_urgent: Bool) -> Text {
  if @lines[n].is_shorted { return "shorted" }
  if @lines[n].is_off_hook { return "off_hook" }
  if @is_called(n) { return "already_called" }
  edit line = @lines[n]
  for index, slots in stretches { line.rhythm.grow_by(slots, index % 2 == 0) }
  (line.is_urgent, line.has_rung, line.due_slot) = (is_urgent, false, 0)
  line.sounded.clear()
  "ok"
}

// Returns the members, or the reason for a refusal.
pub fn PlainDriver.offer(
  edit self,
  number: Int,
  lines: [Int],
  stretches: [Int],
  rings: Int,
  limit: Int,
  is_urgent: Bool,
) -> Text {
  if @is_open(number) { return "already_open" }
  var members = List<Int>()
  for n in lines {
    if @ring(n, stretches, is_urgent) == "ok" { members.push(n) }
  }

  if members.is_empty() { return "nobody_free" }
  @offers[number] = PlainOffer { members, rings, last_tick: @now + limit }
  "{members}"
}

pub fn PlainDriver.is_open(self, number: Int) -> Bool { @offers[number] is not none }

pub fn PlainDriver.members(self, number: Int) -> List<Int> {
  offer = @offers[number] else return []
  offer.members
}

pub fn PlainDriver.withdraw(edit self, number: Int) {
  offer = @offers[number].take() else return
  for n in offer.members { @stop(n) }
}

fn PlainDriver.end_offer(edit self, number: Int, report: Str) {
  @withdraw(number)
  @reports.push((number, report))
}

pub fn PlainDriver.stop(edit self, n: Int) {
  @queue.retain(other => other != n)
  for edit place in @offers {
    if edit place is some(offer) { offer.members.retain(other => other != n) }
  }

  edit line = @lines[n]
  line.rhythm.clear()
  line.slots.clear()
  line.is_measured = false
}

// Takes each line's reading and true load, and returns each event's line and name.
pub fn PlainDriver.tick(edit self, senses: [Sense], loads: [Int]) -> List<(Int, Text)> {
  @now += 1
  @reports.clear()
  var events = List<(Int, Text)>()
  for n in 0..32 {
    wiring_event = @watch_wiring(n, senses[n])
    is_readable = wiring_event is none and not @lines[n].is_shorted and senses[n] != :overcurrent
    hook_event = @watch_hook(n, if is_readable { senses[n] } else { none })
    for event in [wiring_event, hook_event] {
      name = event else continue
      events.push((n, name))

      // The higher members are no longer called when their turn comes, so they give `lifted`.
      if name == "answered" { @take_offer(n) }
      @stop(n)
    }
  }

  for number in 0..32 {
    for n in @watch_offer(number) { events.push((n, "missed")) }
  }

  if @now % 100 == 0 { @start_rings(@now / 100) }
  for n in 0..32 {
    is_ringing = @is_ringing(n)
    edit line = @lines[n]
    line.was_left_ringing = is_ringing
    if not is_ringing { continue }
    line.has_rung = true
    line.sounded.push_unique(line.ring_slot)
  }

  if @measure(loads) is some(n) { events.push((n, "too_heavy")) }
  for number in 0..32 {
    if @offers[number] is some(offer) and offer.members.is_empty() {
      @end_offer(number, "unanswered")
    }
  }

  @reports.sort()
  events.sorted()
}

fn PlainDriver.take_offer(edit self, n: Int) {
  for number in 0..32 {
    if @members(number).has(n) { @end_offer(number, "taken by {n}") }
  }
}

// Applies an offer's count of rings, and then its limit. Returns the members that were missed.
fn PlainDriver.watch_offer(edit self, number: Int) -> List<Int> {
  offer = @offers[number] else return []
  missed = offer.members.filter(n => {
    line = @lines[n]
    line.sounded.size == offer.rings
      and @now == 100 * (line.sounded[offer.rings - 1] + line.rhythm.size)
  })

  is_late = @now == offer.last_tick
  for n in missed { @stop(n) }
  if is_late { @end_offer(number, "unanswered") }
  missed
}

fn PlainDriver.watch_wiring(edit self, n: Int, sense: Sense) -> Text? {
  edit line = @lines[n]
  if @now <= line.power_returns { return none }
  if line.was_left_ringing {
    line.hits = if sense == :overcurrent { line.hits + 1 } else { 0 }
  }

  if sense == :overcurrent {
    (line.overloaded_ticks, line.calm_ticks) = (line.overloaded_ticks + 1, 0)
    if line.overloaded_ticks < @timing.short and line.hits < @timing.short { return none }
    (line.overloaded_ticks, line.hits, line.power_returns) = (0, 0, @now + @timing.retry)
    (line.is_off_hook, line.break_length, line.longest_length) = (false, 0, 0)
    return if replace(edit line.is_shorted, true) { none } else { "shorted" }
  }

  line.calm_ticks += 1
  if line.calm_ticks < @timing.calm { return none }
  line.overloaded_ticks = 0
  if replace(edit line.is_shorted, false) { "repaired" } else { none }
}

fn PlainDriver.watch_hook(edit self, n: Int, sense: Sense?) -> Text? {
  edit line = @lines[n]
  if sense != line.sense { (line.sense, line.since) = (sense, @now) }

  if sense == :current and line.break_length > 0 { line.break_length -= 1 }
  if sense == :current and @now - line.since + 1 == @timing.settle {
    length = line.longest_length
    (line.break_length, line.longest_length) = (0, 0)
    if replace(edit line.is_off_hook, true) {
      return if length >= @timing.shortest_flash { "flashed" } else { none }
    }

    return if line.has_rung and not line.rhythm.is_empty() { "answered" } else { "lifted" }
  }

  if sense != :no_current or not line.is_off_hook { return none }
  line.break_length += 1
  line.longest_length = max(line.longest_length, line.break_length)
  if line.break_length < @timing.hang_up { return none }
  line.is_off_hook = false
  "hung_up"
}

fn PlainDriver.start_rings(edit self, slot: Int) {
  for n in 0..32 {
    @lines[n].slots.retain(other => other >= slot)
    if not @lines[n].is_measured or @lines[n].due_slot > slot or @queue.has(n) { continue }
    @lines[n].queued_slot = slot
    place = if @lines[n].is_urgent {
      @queue.count(other => @lines[other].is_urgent)
    } else {
      @queue.size
    }

    @queue.insert(place, n)
  }

  while @queue.first() is some(first) {
    n = @line_let_through(first, slot) else first
    var slots = List<Int>()
    for offset, is_on in @lines[n].rhythm {
      if is_on { slots.push(slot + offset) }
    }

    if slots.any(wanted => @load_in(wanted) + @lines[n].load > @rating) { return }
    @queue.retain(other => other != n)
    if n != first { @rings_let_through += 1 }
    edit line = @lines[n]
    (line.slots, line.is_measured, line.due_slot) = (slots, false, slot + line.rhythm.size)
    line.ring_slot = slot
  }
}

// Plays out the worst that could follow an urgent ring, which is that the routine calls ring one at
// a time. If one that has waited longer would then wait over 99.2 s, returns the first of them.
fn PlainDriver.line_let_through(self, first: Int, slot: Int) -> Int? {
  if not @lines[first].is_urgent { return none }
  routine = @queue.filter(n => not @lines[n].is_urgent)
  var start = slot + @ring_slots(first)
  for n in routine {
    queued_slot = @lines[n].queued_slot
    if queued_slot < @lines[first].queued_slot and start - queued_slot > 992 { return routine[0] }
    start += @ring_slots(n)
  }

  none
}

fn PlainDriver.ring_slots(self, n: Int) -> Int {
  1 + (@lines[n].rhythm.find_last_where(is_on => is_on) else panic("the line isn't called"))
}

fn PlainDriver.load_in(self, slot: Int) -> Int {
  @lines.sum(line => if line.slots.has(slot) { line.load } else { 0 })
}

fn PlainDriver.needs_meter(self, n: Int) -> Bool {
  @is_called(n) and @lines[n].slots.is_empty() and @is_idle(n)
}

// Returns a line that has turned out to be too heavy.
fn PlainDriver.measure(edit self, loads: [Int]) -> Int? {
  if @now == 1 { return none }
  n = @meter_line
  var too_heavy: Int? = none, choices = 32
  if @meter_ready is some(ready) and @needs_meter(n) {
    if @now < ready { return none }
    choices = 31  // The meter doesn't go straight back to the line that it has just read.
    (@lines[n].load, @lines[n].is_measured) = (loads[n], true)
    if loads[n] > @rating {
      @stop(n)
      too_heavy = n
    }
  }

  @meter_ready = none
  for offset in 1..=choices {
    if not @needs_meter((n + offset) % 32) { continue }
    (@meter_line, @meter_ready) = ((n + offset) % 32, @now + 16)
    break
  }

  too_heavy
}
