// A driver for a card of 32 analog phone lines that share one weak ringing generator. Provide the
// port in linecard/card, and call `Driver.tick` once a millisecond.

pub module

must only panic explicitly

part linecard_steps, linecard_terms

import ./card { Card }
import ./driver/bit_sets { has, only }
import ./driver/events
import ./driver/generator { load_of }
import ./driver/hooks { Hooks }
import ./driver/lines
import ./driver/meter { Meter }
import ./driver/offers { Offers }
import ./driver/reports
import ./driver/rhythm as rhythms
import ./driver/ringer { Ringer }
import ./driver/shorts { Shorts }
import ./driver/timing as timings

pub type Taker = reports.Taker

pub const line_count = lines.line_count
pub const offer_count = reports.offer_count

pub type Line = lines.Line
pub type Lines = lines.Lines
pub type Load = generator.Load
pub type Rating = generator.Rating
pub type Event = events.Event
pub type Events = events.Events
pub type OfferNumber = reports.OfferNumber
pub type OfferNumbers = reports.OfferNumbers
pub type Report = reports.Report
pub type Reports = reports.Reports
pub type Rings = offers.Rings
pub type Rhythm = rhythms.Rhythm
pub type RhythmError = rhythms.RhythmError
pub type Ticks = timings.Ticks
pub type WaitLimit = offers.WaitLimit
pub type Timing = timings.Timing

pub const standard_ring: Rhythm = rhythms.standard
pub const double_ring: Rhythm = rhythms.double
pub const triple_ring: Rhythm = rhythms.triple
pub const british_ring: Rhythm = rhythms.british

// Why a line can't be called.
pub type Refusal = off_hook | shorted | already_called

Refusal is Shown {
  fn text(self) -> Text {
    match self {
      :off_hook => "the phone is in use"
      :shorted => "the line is shorted"
      :already_called => "the phone is being called already"
    }
  }
}

// Why an offer can't be made.
pub type OfferRefusal = already_open | nobody_free

OfferRefusal is Shown {
  fn text(self) -> Text {
    match self {
      :already_open => "an offer with that number is still open"
      :nobody_free => "none of those phones is free"
    }
  }
}

// The fields are visible inside the package so that the proofs in laws/ can describe them.
pub type Driver {
  internal readonly hooks: Hooks,
  internal readonly shorts: Shorts,
  internal readonly ringer: Ringer,
  internal readonly meter: Meter,
  internal readonly offers: Offers,
  // The lines that have rung since they were last called.
  internal readonly rung: Lines = 0,
  // The lines whose relays the last tick left on, even if their calls have been stopped since.
  internal readonly sounding: Lines = 0,
}
  // Nobody is called while they're on the phone, or while their line is shorted.
  claim @ringer.called & (@hooks.off_hook | @shorts.shorted) == 0
  claim @sounding & @shorts.cut == 0
  claim @offers.members & ~@ringer.called == 0
  claim @meter.is_ready or @ringer.trusted() == 0
  claim every line in 0..line_count { is_within_rings(@offers, @ringer, line) }
  claim every pub method except [ring, offer] { @ringer.urgent == old @ringer.urgent }
  claim every pub method { @rating() == (old self).rating() }

// `rating` is the most load that the generator can drive, so 500 is five old bell phones.
// A driver that's taking over a card in use can't tell an idle phone from one whose hook is being
// tapped. So it starts with every phone off hook, and can't call one until it has hung up.
pub fn Driver.new(
  rating: Rating,
  timing: Timing = Timing {},
  is_taking_over: Bool = false,
) -> Driver {
  claim result.rating() == rating
  claim not result.meter.is_ready

  Driver {
    hooks: Hooks.new(timing, if is_taking_over { lines.all_lines } else { 0 }),
    shorts: Shorts.new(timing),
    ringer: Ringer.new(rating),
    meter: Meter.new(),
    offers: Offers.new(),
  }
}

pub fn Driver.rating(self) -> Rating { @ringer.generator.rating }

pub fn Driver.is_off_hook(self, line: Line) -> Bool { has(@hooks.off_hook, line) }

pub fn Driver.is_shorted(self, line: Line) -> Bool { has(@shorts.shorted, line) }

// This stays true while the phone waits for its turn, and in the pauses between its rings.
pub fn Driver.is_called(self, line: Line) -> Bool { has(@ringer.called, line) }

// The line's load when it was last measured, or 0 if it never has been.
pub fn Driver.load(self, line: Line) -> Load { @ringer.generator.loads[line] }

// An offer is open until it's reported or withdrawn.
pub fn Driver.is_open(self, number: OfferNumber) -> Bool { has(@offers.open, number) }

// The members that an offer still has. One that isn't open has none.
pub fn Driver.members(self, number: OfferNumber) -> Lines {
  claim every line in 0..line_count {
    has(result, line) == (has(@offers.members, line) and @offers.numbers[line] == number)
  }

  claim if @offers.has_members(number) { result != 0 }

  @offers.members_of(only(number))
}

// Rings a phone until the line has an event, or `stop_ringing` is called. Each ring of an urgent
// call goes ahead of the routine calls that are waiting for room.
pub fn Driver.ring(edit self, line: Line, rhythm: Rhythm = standard_ring, is_urgent: Bool = false)
    fails Refusal {
  // A call is only refused for one of these reasons, and is otherwise taken.
  claim fails
    == ((old self).is_shorted(line) or (old self).is_off_hook(line) or (old self).is_called(line))
  claim @ringer.called == if fails { old @ringer.called } else { old @ringer.called | only(line) }
  claim marks_urgency(old self, self, if fails { 0 } else { only(line) }, is_urgent)
  claim every other in 0..line_count {
    if succeeds and other == line {
      starts_call(self, line, rhythm) and not has(@offers.members, line)
    } else {
      keeps_call(old self, self, other)
    }
  }

  if @is_shorted(line) { fail :shorted }
  if @is_off_hook(line) { fail :off_hook }
  if @is_called(line) { fail :already_called }
  @call(only(line), rhythm, is_urgent)
}

// The phone falls silent on the next tick. This does nothing to a line that isn't being called.
pub fn Driver.stop_ringing(edit self, line: Line) {
  claim every other in 0..line_count {
    if other == line { not @is_called(line) } else { keeps_call(old self, self, other) }
  }

  @stop(only(line))
}

// Offers one call to those of the phones that are free, and returns them. They're its members,
// and the first of them to answer takes it. One that's had `rings` rings leaves with `missed`. The
// offer is `unanswered` once it has no members, or on tick number `limit` from now. Each member of
// an urgent offer is an urgent call.
pub fn Driver.offer(
  edit self,
  number: OfferNumber,
  phones: Lines,
  rhythm: Rhythm = standard_ring,
  rings: Rings = 4,
  limit: WaitLimit = 30_000,
  is_urgent: Bool = false,
) -> Lines fails OfferRefusal {
  spec free = phones & ~(old @hooks.off_hook | old @shorts.shorted | old @ringer.called)

  claim fails == ((old self).is_open(number) or free == 0)
  claim if fails { identical(self, old self) } else { result == free }
  claim if succeeds { makes_offer(old self, self, number, limit) }
  claim if succeeds { marks_urgency(old self, self, result, is_urgent) }
  claim every line in 0..line_count {
    if succeeds and has(result, line) {
      starts_call(self, line, rhythm) and @offers.has_joined(line, number, rings)
    } else {
      keeps_call(old self, self, line)
    }
  }

  if @is_open(number) { fail :already_open }
  members = phones & ~(@hooks.off_hook | @shorts.shorted | @ringer.called)
  if members == 0 { fail :nobody_free }
  @call(members, rhythm, is_urgent)
  @offers.make(number, members, rings, limit)
  members
}

// Ends an offer with no report. Its members fall silent on the next tick. This does nothing to a
// number that isn't open.
pub fn Driver.withdraw(edit self, number: OfferNumber) {
  claim @offers.open == old @offers.open & ~only(number)
  claim every line in 0..line_count {
    if (old @offers).is_in(only(number), line) {
      not @is_called(line)
    } else {
      keeps_call(old self, self, line)
    }
  }

  @stop(@offers.withdraw(number))
}

fn Driver.call(edit self, phones: Lines, rhythm: Rhythm, is_urgent: Bool) {
  proved require phones & (@hooks.off_hook | @shorts.shorted | @ringer.called) == 0
  claim @ringer.called == old @ringer.called | phones
  claim every line in 0..line_count {
    if has(phones, line) {
      starts_call(self, line, rhythm)
    } else {
      keeps_call(old self, self, line)
    }
  }

  @ringer.call(phones, rhythm, is_urgent)
  @rung &= ~phones
}

fn Driver.stop(edit self, phones: Lines) {
  claim every line in 0..line_count {
    if has(phones, line) { not @is_called(line) } else { keeps_call(old self, self, line) }
  }

  @ringer.stop(phones)
  @offers.leave(phones)
}

// The timer routine, and the only code that touches the card.
pub fn Driver.tick(edit self) -> Events uses Card {
  // The measured loads of the phones that ring together never exceed the generator's rating.
  claim before Card.set_ringing(ringing) {
    load_of(ringing, old @ringer.generator.loads) <= (old self).rating()
  }

  // Each ring uses up a measurement, and the only way to get another is to read the meter.
  claim @ringer.generator.booked & ~(old @ringer).trusted() == 0
  claim every line in 0..line_count {
    if has(@ringer.measured & ~(old @ringer.measured), line) {
      last Card.read_meter returned load and load == @load(line)
    }
  }

  claim every line in 0..line_count {
    if @load(line) != (old self).load(line) {
      last Card.read_meter returned load and load == @load(line)
    }
  }

  // A reading only counts if the card shows afterward that the line is still idle, and it's only
  // thrown away if the card shows that it isn't.
  claim after Card.read_meter returned _ { Card.current called and Card.overcurrent called }
  claim if @meter.spoiled is some(line) { is_seen_in_use(line) }
  claim every line in 0..line_count {
    if is_seen_in_use(line) {
      not has(result.too_heavy | (@ringer.measured & ~(old @ringer.measured)), line)
        and @load(line) == (old self).load(line)
    }
  }

  // Every tick sets the relays, and rings no line on which it has just read current or overcurrent.
  claim Card.set_ringing.calls.size == 1
  claim before Card.set_ringing(ringing) {
    last Card.current returned lifted and ringing & lifted == 0
  }

  claim before Card.set_ringing(ringing) {
    Card.overcurrent called
      and every Card.overcurrent returned overloaded { ringing & overloaded == 0 }
  }

  // The power is set just once, so the laws on what it's left at also rule out a blink.
  claim Card.set_power.calls.size == 1

  // Only a phone that's being called is rung.
  claim before Card.set_ringing(ringing) { ringing & ~(old @ringer.called) == 0 }

  // Calls and offers end just as they should, and no call is left standing still.
  claim keeps_call_rules(old self, self, result)
  claim reports_offers_in_time(old self, self, result)
  claim serves_every_call(old self, self)

  // Those rules go by which lines sound, and this says which they are.
  claim notes_what_sounds(old self, self)

  // A short shows as current too, and can begin or end between any two reads. One that's there as
  // the current is read, and lasts a tick, has to be there just before or just after.
  overcurrent_before = Card.overcurrent()
  current = Card.current()
  overcurrent = overcurrent_before | Card.overcurrent()

  events = @advance(current, overcurrent)
  proof generator.is_within_rating(@ringer.generator, @sounding)
  Card.set_ringing(@sounding)
  Card.set_power(~@shorts.cut)
  too_heavy = @measure()
  prove too_heavy & events.lines() == 0
  unanswered = events.reports.unanswered | @offers.close_empty()
  prove every line in 0..line_count {
    not @is_called(line) or not (old @offers).is_in(unanswered, line)
  }

  Events { ..events, too_heavy, reports: Reports { ..events.reports, unanswered } }
}

// The part of a tick that doesn't touch the card.
inline fn Driver.advance(edit self, current: Lines, overcurrent: Lines) -> Events {
  // These are promises, which still hold when the tick ends.
  claim keeps_line_rules(old self, self, result, current, overcurrent)
  claim keeps_call_rules(old self, self, result)
  claim notes_what_sounds(old self, self)

  // These are only steps, from which the rest of the tick is proved.
  claim idles_only_quiet_lines(old self, self, current, overcurrent)
  claim moves_calls_on(old self, self, result)
  claim closes_reported_offers(old @offers, @offers, result.reports)
  claim measures_nothing(old self, self, result)

  wiring = @shorts.step(overcurrent, @sounding)

  // A line stays out of service for the tick of its repair, so that it has only that one event.
  hook = @hooks.step(current, overcurrent, @shorts.shorted | wiring.repaired)
  answering = hook.lifted & @ringer.called & @rung
  gone = hook.lifted | wiring.shorted
  var reported = Reports {}
  offered = if @offers.open == 0 {
    offers.Changes {}
  } else {
    @offers.step(answering, gone, @ringer.falling_due(), edit reported)
  }

  answered = answering & ~offered.too_late
  prove old @offers.open != 0 or old @offers.members == 0
  prove (hook.flashed | hook.hung_up | wiring.repaired) & @ringer.called == 0
  prove says_who_left(old self, offered, reported, gone)

  // Calls have to end before the ringer's step, or it could start them another ring.
  @ringer.stop(gone | offered.left)
  @ringer.step()

  // The first sign of current silences a phone, well before it counts as an answer.
  @sounding = @ringer.generator.in_burst & @hooks.idle()
  @rung |= @sounding
  @offers.count_rings(@sounding, @ringer.generator.booked)

  Events {
    answered,
    lifted: hook.lifted & ~answered,
    flashed: hook.flashed,
    hung_up: hook.hung_up,
    shorted: wiring.shorted,
    repaired: wiring.repaired,
    missed: offered.missed,
    reports: reported,
  }
}

// Gives the meter its tick. Returns the line that it found too heavy to ring, if there is one.
// A load can change at any time, so a line is measured again and again until its ring starts.
internal fn Driver.measure(edit self) -> Lines {
  // These are only steps toward the claims on `tick` and the laws.
  claim result & ~(old @ringer.called) == 0
  claim @ringer.called == old @ringer.called & ~result
  claim @offers.members == old @offers.members & ~result
  claim @ringer.generator.in_burst == old @ringer.generator.in_burst
  claim @ringer.generator.booked == old @ringer.generator.booked
  claim every line in 0..line_count {
    if @is_called(line) {
      if has(old @ringer.measured, line)
          or not has((old @ringer).between_rings() & @hooks.idle(), line) {
        ringer.keeps_turn(old @ringer, @ringer, line)
      } else {
        ringer.keeps_ring(old @ringer, @ringer, line)
          and (has(@ringer.measured, line) or meter.moves_on(old @meter, @meter, line))
      }
    }
  }

  claim every line in 0..line_count {
    if has(@ringer.measured, line) and not has(old @ringer.measured, line) {
      last Card.read_meter returned load and load == @load(line)
    }
  }

  claim every line in 0..line_count {
    waits_for_meter(old self, self, line)
      or (old @meter.line == line
        and old @meter.ticks_left > 0
        and last Card.read_meter returned load
        and load == @load(line))
  }

  reading = @meter.step(@ringer.between_rings() & @hooks.idle()) else return 0
  if @ringer.set_load(reading.line, reading.load) { return 0 }
  @offers.leave(only(reading.line))
  only(reading.line)
}
