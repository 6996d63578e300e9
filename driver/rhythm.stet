// The pattern that a phone rings in.

// Ringing is planned in slots of 100 ticks.
pub const slot_ticks = 100

// The bursts of one ring have to end within this many slots, so that they fit in a word.
pub const horizon = 32

// A slot within the horizon, counted from the start of a ring or from the present.
pub type Slot = Int where 0 <= it < horizon

// Bit n is set if the phone rings in slot n.
pub type Bursts = u32

pub type Rhythm {
  pub readonly bursts: Bursts,
  // The slots from the start of one ring to the start of the next.
  pub readonly period: u16,
}
  // It starts with a burst, and ends with a pause.
  claim @bursts & 1 == 1
  claim @bursts.bit_width() < @period

pub type RhythmError = not_in_pairs | not_whole_slots | ring_too_long | period_too_long

RhythmError is Shown {
  fn text(self) -> Text {
    match self {
      :not_in_pairs => "a rhythm needs at least one burst, and a pause after each"
      :not_whole_slots => "each burst and pause has to be a positive multiple of 100 ms"
      :ring_too_long => "a rhythm's last burst has to end within 3.2 s"
      :period_too_long => "a rhythm has to repeat within 6553.5 s"
    }
  }
}

// Takes the lengths of a burst, a pause, a burst and so on, ending with the pause between rings.
pub fn Rhythm.new(stretches: [Duration]) -> Rhythm fails RhythmError {
  if stretches.is_empty() or stretches.size % 2 != 0 { fail :not_in_pairs }

  var bursts: Bursts = 0, period: u16 = 0
  for index, stretch in stretches {
    invariant index == 0 or bursts & 1 == 1

    slots = stretch.ms() / slot_ticks
    if slots <= 0 or stretch != Duration.from_ms(slots * slot_ticks) { fail :not_whole_slots }

    end = period + slots
    if index % 2 == 0 {
      if end > horizon { fail :ring_too_long }
      for slot in Int(period)..end {
        invariant slot == 0 or bursts & 1 == 1
        invariant bursts.bit_width() <= slot

        bursts |= u32(1) << slot
      }
    }

    period = u16.of(end) else fail :period_too_long
  }

  Rhythm { bursts, period }
}

// The slots from the start of a ring to the end of its last burst.
pub fn Rhythm.length(self) -> Int { @bursts.bit_width() }

pub const standard = Rhythm.new([2s, 4s]) catch e { panic("{e}") }
pub const double = Rhythm.new([800ms, 400ms, 800ms, 4s]) catch e { panic("{e}") }
pub const triple = Rhythm.new([400ms, 200ms, 400ms, 200ms, 800ms, 4s]) catch e { panic("{e}") }
pub const british = Rhythm.new([400ms, 200ms, 400ms, 2s]) catch e { panic("{e}") }
