# Reviews

## 2027-01-07, at 5192059
**No bug found.** Some gaps could hurt a user, and are listed below for the owner.

### What was tried
- README.md's three programs and the demo, which print what it says. The programs were run from
  another project, which added the package and released one of them.
- The optimized build against a separate model that handles a line at a time, for 28 million ticks
  of random calls, offers, withdrawals, lifts, bounces, shorts and changes of load. These had ratings
  from 0 to 65,534, timings down to 1 tick, seven rhythms, and from no urgent calls to all. Every
  relay, event, report and refusal agreed. The lines held still during each tick.
- One urgent call among 31 routine ones, with standard rings and mixed loads, 3,000 times. The
  longest wait was 2.492 s, or 0.6 s with room for all, against README.md's 2.62 s and 0.62 s.
- The benchmark. Its slowest tick took 2.2 µs.
- The gaps below, on the built package.

### For the owner to decide
Each follows from a rule that README.md or NOTES.md gives, so none is counted as a bug. The worst
come first. Timings are the defaults, rings are standard and loads are 100, unless it says otherwise.

1. **An urgent call can go unrung for a minute or more, even if it's the only one.** This is the
   other side of the open question in NOTES.md. The ticket has it take the next room.
   - The rating is 100. Lines 0 to 2 get urgent calls, and lines 3 to 30 routine ones. After tick
     45,000, lines 0 to 2 are stopped and line 31 gets an urgent offer. It's `unanswered` at 75,000
     and has never rung, while routine phones ring throughout. An urgent `ring` in its place first
     rings at 100,100. README.md only warns that a routine offer can run out like this.
   - The rating is 100, and every rhythm is 3.2 s on and 2.8 s off. Lines 0 to 30 are called, and
     line 31 gets an urgent call after tick 1,000. It rings at 3,300, 105,700 and 208,100, which is
     no more often than a routine call.
2. **A short that shows only under ringing may never be reported.** Each tick of overcurrent silences
   the line for `settle`, so a ring may not add up to `short`, and a pause of `calm` then clears the
   count. The standard ring finds such a short at 1,130. These gave no event and no cut in power in
   10 minutes, and put the generator on the short for one tick at a time, 4,000 times or more:
   - README.md's own `Rhythm.new([1s, 4s])`;
   - `british_ring`, with six phones called on a rating of 100, which stretches its pause;
   - the standard ring, with `settle: 40`.

   An offer to that line with the first of these gives `missed` at 20,100, as if the agent had ignored
   it, though each ring was only 48 blips of 1 ms. A plain short of 49 ms, with 3 s between its
   returns, is never reported either.
3. **Urgent calls can make a routine offer run out unrung.** The rating is 500, and lines 0 to 14 have
   an urgent offer with 255 rings and the longest limit. A routine offer to lines 20 to 22, made after
   tick 1,000, is `unanswered` at 31,000.
4. **A phone that's plugged in during a call can overload the generator, with no event.** The rating
   is 200, and lines 0 and 1 are called. Line 0's load becomes 200 after tick 500, and the generator
   carries 300 until 2,100. A change shortly before a ring can do it too: with 32 lines called, two
   loads that doubled 200 ms before their rings were due put 700 on a rating of 500.
5. **A bad line can drop a conversation, or stay silent with no event.** A lifted phone that keeps
   losing current for 15 ms in every 25 gives `hung_up` after 5.4 s. A called line with 1 ms of
   current in every 16 had neither rung nor given an event after 320 s.
6. **An unplugged phone looks like an agent who ignored the call.** An offer to a line whose load is 0
   gives `missed` at 24,100.

### What's called proved
- That an urgent call goes first is only tested. The claims describe the function that picks the next
  line, but not that the ringer tells it which lines are urgent. In a copy where `begin_slot` passed
  `front` no urgent lines, `stet prove` still passed, and 14 of the 18 urgent tests failed.
- No claim covers the default timings, or which refusal a call gets.
- The pause between two rings is proved to be at least its length, and not exactly that.
