# Notes

## Open questions
None.

## Rules that must always hold
1. The phones that ring together never load the generator beyond its rating. A load that changes
   between rings is counted within 520 ms plus `settle`, if its line is left alone. A margin in the
   rating is the defense against a phone that's plugged in later than that, or during a ring.
2. A phone stops ringing on the first tick after it's lifted.
3. A break in current gives at most one event, so a tap to transfer is never also a hang-up. Gaps
   that are each too short for a flash, and followed by at least as much current, give none.
4. For as long as a phone is called, it gets its turn to ring, and no other call cuts short or shifts
   a ring that has started. Each ring keeps its rhythm's shape. If its line is left alone, its first
   ring comes within 100 s plus `settle`. All of this holds however many calls are urgent.
5. Shorted wiring is never rung. A short that lasts a tick or more is never taken for a lift, an
   answer or a transfer, wherever in a tick it begins or ends. A line is reported and loses its
   power once it has had `short` ticks of overcurrent with no `calm` between them, or has been rung
   into a short `short` times in a row, whatever the rhythm or the timings.
6. The timer routine is short, and never crashes, allocates or drops an event or a report.
7. The simulated card panics at an overload, at ringing a line that's lifted, shorted or unpowered,
   and at misuse of the meter.
8. A phone that fits the rating never gives `too_heavy` because it's being answered. A reading that's
   taken as its line is lifted or shorted ends no call, changes no load and allows no ring. But a
   contact that closes and opens again within one tick may spoil a reading.
9. An offer that isn't withdrawn is reported exactly once, by its limit, as taken by one phone or as
   `unanswered`. Two agents never get one customer, and no phone rings for an offer that has ended.
10. A phone gives `missed` only after it has sounded all of its rings, and never sounds more.
11. A driver that takes over a card rings no phone until that line has given `hung_up` or `repaired`.

## Other rules
- The card's registers, the 1 ms tick and the default timings are invented, after North American
  practice.
- The called lines that are between rings take turns on the one meter, for 16 ms each, until their
  rings start. That includes a member in its last pause, which can still leave with `too_heavy`. A
  good reading counts on the tick that it's taken, and a spoiled one waits for the line's next turn.
- The meter isn't used on a driver's first tick, which only delays a call if `settle` is 1.
- Rings start on 100 ms boundaries, first come, first served. A call takes its place once it's been
  measured, so calls within 0.62 s of each other can swap. A routine ring never passes a phone that's
  waiting for room, so a new call can delay another phone's next ring.
- A ring that starts late counts its period from then. The longest wait for room is 99.2 s, which
  is one ring of each other line. The rest of rule 4's 100 s is kept for the meter.
- A knock on the hook, or a surge, silences a ringing phone until the line has had neither for
  `settle`. The ring then carries on from where it would have been, so a short one can be missed
  altogether.
- A tick of overcurrent counts neither as current nor as a break. Until such ticks add up to a short,
  the line is rung and has events like any other.
- A short ends a conversation with no `hung_up`, and is reported once however many tries it fails.
  Each try counts its overcurrent, and its calm, from 0.
- A lift after a hang-up is a new call, and gives `lifted`. So does a phone that's off hook when its
  line is repaired, or at start-up unless the driver is taking over.
- A line that has left an offer is free at once, and so is the room that it had on the generator. If
  it's called again, the old offer doesn't touch it.
- An offer whose last member the program has stopped is open until the next tick, so it can still be
  withdrawn, and its number can't be used yet.
