# Notes

## Open questions
None.

## Rules that must always hold
1. The phones that ring together never load the generator beyond its rating. A load that changes
   between rings is counted within 520 ms plus `settle`, if its line is left alone. A margin in the
   rating is the defense against a phone that's plugged in later than that, or during a ring.
2. A phone stops ringing on the first tick after it's lifted.
3. A break in current gives at most one event, so a tap to transfer is never also a hang-up. Gaps
   that are each too short for a flash, and followed by at least as much current, give none.
4. For as long as a phone is called, it gets its turn to ring, and each ring keeps its rhythm's
   shape. If its line is left alone, its first ring comes within 100 s plus `settle`, however many
   calls are urgent. Urgent calls give way to keep this.
5. Shorted wiring is never rung. A short that lasts a tick or more is never taken for a lift, an
   answer or a transfer, wherever in a tick it begins or ends. A line is reported and loses its
   power once it has had `short` ticks of overcurrent with no `calm` between them, or has been rung
   into a short `short` times in a row, whatever the rhythm or the timings.
6. The timer routine is short, and never crashes, allocates or drops an event or a report.
7. The simulated card panics at an overload, at ringing a line that's lifted, shorted or unpowered,
   and at misuse of the meter.
8. A phone that fits the rating never gives `too_heavy` because it's being answered. A reading that's
   taken as its line is lifted or shorted ends no call, changes no load and allows no ring. But a
   contact that closes and opens again within one tick may spoil a reading.
9. An offer that isn't withdrawn is reported exactly once, by its limit, as taken by one phone or as
   `unanswered`. Two agents never get one customer.
10. No phone rings for an offer that has ended.
11. A phone gives `missed` only after it has sounded all of its rings, and never sounds more.
12. An urgent call never cuts short or shifts a ring that has started.
13. A program that marks nothing as urgent gets just the rings, events and reports that it would get
    if there were no urgent calls.
14. A driver that takes over a card rings no phone until that line has given `hung_up` or `repaired`.

## Other rules
- The card's registers, the 1 ms tick and the default timings are invented, after North American
  practice.
- When more phones are called than the generator can keep in rhythm, they take turns. No call is
  refused for want of room.
- The called lines that are between rings take turns on the one meter, for 16 ms each, until their
  rings start. So with many calls, a first ring can take 0.62 s even if there's room, and a pause
  between rings that's under 0.6 s can be stretched.
- The meter isn't used on a driver's first tick, which only delays a call if `settle` is 1.
- A reading is checked against the line's current straight after it's taken, so a good one counts on
  that same tick. A line whose reading is thrown away waits for its next turn on the meter.
- A load of 0 is rung like any other, since electronic phones can measure 0. So an unplugged phone
  isn't reported.
- Rings start on 100 ms boundaries, first come, first served, with ties going to the lowest line. A
  call takes its place once it's been measured, so calls within 0.62 s of each other can swap.
  Only an urgent call passes a phone that's waiting for room, so a new call can delay another phone's
  next ring.
- Each ring of an urgent call, or of an urgent offer's member, goes ahead of the routine calls that
  are waiting, even those that take their places on the same tick. Urgent calls don't pass each
  other, and the calls behind one wait even if they'd fit. Urgency ends with the call.
- A ring that starts late counts its period from then. The longest wait for room is 99.2 s, which
  is one ring of each other line. The rest of rule 4's 100 s is kept for the meter.
- An urgent ring gives way only if it could make a routine call that it would pass wait longer than
  those 99.2 s. That call's wait so far is added to the lengths of the urgent ring and of each routine
  ring before it, as if no two could ring together, since loads can change while they wait. The
  first routine call is then at the front, and the sum is done again for each ring and boundary.
- A phone that's lifted before its first ring gives `lifted`, and is no longer called, since the
  agent didn't mean to take that call. The program has to offer it to someone else.
- A knock on the hook silences a ringing phone until the line has had no current for `settle`. The
  ring then carries on from where it would have been, so a short one can be missed altogether.
- A lift after a hang-up is a new call, and not a second event of the same break.
- A tick of overcurrent counts neither as current nor as a break. Until such ticks add up to a short,
  the line is rung and has events like any other, so a surge silences a ring just as a knock does.
- The tick in which a short begins or ends is one of overcurrent if the short is there just before
  or just after that tick reads the current.
- Each try of a shorted line counts its overcurrent, and its calm, from 0.
- A member whose rings all end before its line has had `short` hits still gives `missed`.
- A short ends a conversation with no `hung_up`, and is reported once however many tries it fails.
- A phone that's off hook when its line is repaired gives `lifted`. So does one that's off hook at
  start-up, unless the driver is taking over.
- An ordinary call has no time limit. The program decides when to give up.
- A member of an offer is still measured in its last pause, so it can leave with `too_heavy` then.
- The meter is read last in a tick. So a member that gives `missed`, or whose offer is taken or
  reaches its limit, doesn't give `too_heavy` on that tick.
- A member that's lifted before its first ring, or shorted, gives its own event even on the tick
  that its offer ends.
- A line that has left an offer is free at once. If it's called again, the old offer doesn't touch it.
- An offer whose last member the program has stopped is open until the next tick, so it can still be
  withdrawn, and its number can't be used yet.
- The room on the generator that an offer gives up as it ends is free for other calls on that tick.
