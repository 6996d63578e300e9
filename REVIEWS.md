# Reviews

## 2027-01-07, at 5192059
**No bug found.** Some gaps could hurt a user, and are listed below for the owner.

### What was tried
- README.md's three programs and the demo, which print what it says. The programs were run from
  another project, which added the package and released one of them.
- The optimized build against a separate model that handles a line at a time, for 28 million ticks
  of random calls, offers, withdrawals, lifts, bounces, shorts and changes of load. These had ratings
  from 0 to 65,534, timings down to 1 tick, seven rhythms, and from no urgent calls to all. Every
  relay, event, report and refusal agreed. The lines held still during each tick.
- One urgent call among 31 routine ones, with standard rings and mixed loads, 3,000 times. The
  longest wait was 2.492 s, or 0.6 s with room for all, against README.md's 2.62 s and 0.62 s.
- The benchmark. Its slowest tick took 2.2 µs.
- The gaps below, on the built package.

### For the owner to decide
Each follows from a rule that README.md or NOTES.md gives, so none is counted as a bug. The worst
come first. Timings are the defaults, rings are standard and loads are 100, unless it says otherwise.

1. **An urgent call can go unrung for a minute or more, even if it's the only one.** This is the
   other side of the open question in NOTES.md. The ticket has it take the next room.
   - The rating is 100. Lines 0 to 2 get urgent calls, and lines 3 to 30 routine ones. After tick
     45,000, lines 0 to 2 are stopped and line 31 gets an urgent offer. It's `unanswered` at 75,000
     and has never rung, while routine phones ring throughout. An urgent `ring` in its place first
     rings at 100,100. README.md only warns that a routine offer can run out like this.
   - The rating is 100, and every rhythm is 3.2 s on and 2.8 s off. Lines 0 to 30 are called, and
     line 31 gets an urgent call after tick 1,000. It rings at 3,300, 105,700 and 208,100, which is
     no more often than a routine call.
2. **A short that shows only under ringing may never be reported.** Each tick of overcurrent silences
   the line for `settle`, so a ring may not add up to `short`, and a pause of `calm` then clears the
   count. The standard ring finds such a short at 1,130. These gave no event and no cut in power in
   10 minutes, and put the generator on the short for one tick at a time, 4,000 times or more:
   - README.md's own `Rhythm.new([1s, 4s])`;
   - `british_ring`, with six phones called on a rating of 100, which stretches its pause;
   - the standard ring, with `settle: 40`.

   An offer to that line with the first of these gives `missed` at 20,100, as if the agent had ignored
   it, though each ring was only 48 blips of 1 ms. A plain short of 49 ms, with 3 s between its
   returns, is never reported either.
3. **Urgent calls can make a routine offer run out unrung.** The rating is 500, and lines 0 to 14 have
   an urgent offer with 255 rings and the longest limit. A routine offer to lines 20 to 22, made after
   tick 1,000, is `unanswered` at 31,000.
4. **A phone that's plugged in during a call can overload the generator, with no event.** The rating
   is 200, and lines 0 and 1 are called. Line 0's load becomes 200 after tick 500, and the generator
   carries 300 until 2,100. A change shortly before a ring can do it too: with 32 lines called, two
   loads that doubled 200 ms before their rings were due put 700 on a rating of 500.
5. **A bad line can drop a conversation, or stay silent with no event.** A lifted phone that keeps
   losing current for 15 ms in every 25 gives `hung_up` after 5.4 s. A called line with 1 ms of
   current in every 16 had neither rung nor given an event after 320 s.
6. **An unplugged phone looks like an agent who ignored the call.** An offer to a line whose load is 0
   gives `missed` at 24,100.

### What's called proved
- That an urgent call goes first is only tested. The claims describe the function that picks the next
  line, but not that the ringer tells it which lines are urgent. In a copy where `begin_slot` passed
  `front` no urgent lines, `stet prove` still passed, and 14 of the 18 urgent tests failed.
- No claim covers the default timings, or which refusal a call gets.
- The pause between two rings is proved to be at least its length, and not exactly that.

## 2027-01-07, at a99e083
**Two bugs found, both with `settle: 1`.** None was found with the default timings. This review
looked where the last one didn't, above all at lines that change during a tick, and at restarts.
Below, the rating is 500, loads are 100, rings are standard and timings are the defaults, unless it
says otherwise.

### Bugs
1. **A brief short can be taken for an answer, and take a customer's call.**
   - Input: `Driver.new(500, Timing { settle: 1 })` and `offer(0, 0b111)` before tick 1. The card reads
     its lines afresh each time, and a short shows as both current and overcurrent, as on the simulated
     card. Line 0 is shorted from tick 501. The short ends during tick 506, after that tick's first
     `Card.current` and before its first `Card.overcurrent`. Nobody lifts a phone.
   - Right answer: no event, and the offer rings on, as it does if the short ends one operation sooner
     or later. The line never had current without overcurrent, and rule 5 in NOTES.md says that shorted
     wiring is never taken for an answer.
   - What it did: line 0 gave `answered` at 506, the offer was `taken(0)`, and the other two phones
     fell silent. Line 0 then gave `hung_up` at 1,606.
   - The same short gives a false `flashed` at 506 on a phone that was put down after tick 100, and
     then `hung_up` at 1,606. That's two events for one break, against rule 3. Random runs gave a false
     `lifted` too, and no false event with a `settle` of 2, 3, 20 or 40.
2. **A restarted driver can put the meter on a short, and so make the simulated card panic.**
   - Input: `settle` is 1, and line 0 of a `SimulatedCard` is shorted throughout, so it loses its power
     at 50. After tick 1,000, a new `Driver` with the same timing takes over that card, and calls
     `ring(0)`.
   - Right answer: `shorted` at 1,051, as with a `settle` of 2 or 20. README.md says that the driver
     never makes that card panic, with any timings, and doesn't say that the card has to be new.
   - What it did: `tick` panicked with "the meter was put on a line that's in use".

### What was tried
- The package inside a freestanding C library, with a card written in C whose lines are lifted, put
  down, shorted and cleared between any two operations, and whose meter gives nonsense if it's
  disturbed. In 60 million ticks of random calls and offers there was no overload, false load, false
  `too_heavy` or stray report, and no line was rung that had been in use for the whole tick. This found
  bug 1. Each state of a line lasted at least a tick.
- The same run without AVX-512, and in a development build. All three gave the same checksum of events,
  relays and power. With 16 urgent rings passing 15 others, the slowest tick took 1.9 µs, or 2.9 µs
  without AVX-512.
- One call for 4.4 billion ticks, which is 51 days. Its rhythm was exact throughout.
- The largest timings, rating, limit and period, 255 rings, and huge and negative lengths in
  `Rhythm.new`. All were right.
- 32 calls with room for all, 5,000 times. The longest first wait was 613 ms, against README.md's
  0.62 s, and no pause of 0.6 s was stretched.
- 15 calls at random times, with each built-in rhythm and with mixtures, 1,200 times. All settled into
  an exact rhythm, by 21 s or, with all four rhythms mixed, by 58 s.

### For the owner to decide
These are in addition to the last review's six, and none is counted as a bug. The worst come first.

1. **After a restart, an agent who is tapping the hook can get a second customer.** Line 3 is in use,
   and has no current from 901 to 1,500. After tick 1,000, a new `Driver` offers a call to lines 0 to 3.
   Line 3 rings at 1,100, and at 1,520 it gives `answered` and takes the offer. The transfer is lost.
   README.md says nothing about restarting on a card that's in use.
2. **Harmless surges can add up to a short, and cut off a working phone.** With `british_ring`, whose
   pause is under `calm`, a 5 ms surge as each burst begins gives `shorted` at 12,705, and a 1 ms one
   at 72,701. The other three rhythms gave nothing in 200 s. A 1 ms surge every 2.9 s ends a
   conversation at 145,000.
3. **A knock of 20 ms counts as a lift.** Current from 1,001 to 1,020 on a ringing member takes its
   offer and silences the others, though the phone is back on its hook. A handset that's put down after
   tick 1,000, and jolted from 1,301 to 1,320, gives `flashed` at 1,320 and then `hung_up` at 2,420.
4. **An agent who has just lifted can give `missed`.** An offer's only member has current from 24,082.
   It gives `missed` at 24,100, the offer is `unanswered`, and `lifted` follows at 24,101.
5. **A card that's read by sending it a command may be hard to provide.** `Card`'s three reads are
   `readonly`, so a provider that calls a port such as `Spi.transfer` from them doesn't compile if that
   operation changes anything. README.md's advice on real hardware doesn't mention this.
