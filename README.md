# linecard
This package drives an invented card of 32 analog phone lines, whose one ringing generator can power only a few phones at once. You tell it which phones to ring. It staggers their rings so that the generator is never overloaded, and tells you when an agent answers, taps the hook to transfer a call or hangs up, and when a line is shorted.

## Ringing a phone
Add the package to your project with `stet add DIR bank/linecard`, where DIR is this folder. Then make a driver, ask it to ring a line, and call `tick` once a millisecond. This program does that on the simulated card, where every phone starts as one old bell. Save it as src/main.stet, and run it with `stet run src/main.stet`.

```stet
import bank/linecard { Driver, double_ring }
import bank/linecard/card { Card }
import bank/linecard/simulator { SimulatedCard }

fn main() {
  // Loads are in hundredths of a ringer equivalence number (REN), so a rating of 500 is five bells.
  var driver = Driver.new(500), card = SimulatedCard.new(500)
  driver.ring(7, double_ring)
  for now in 1..=4000 {
    card.phones[7].is_lifted = 1000 < now <= 2000
    events = with Card = edit card { driver.tick() }
    events.each((line, event) => Console.print("{now}: line {line} {event.name}"))
  }
}
```

    1020: line 7 answered
    3100: line 7 hung_up

The rhythm is `standard_ring` (2 s on and 4 s off) unless you pass `double_ring`, `triple_ring`, `british_ring` or your own, such as `Rhythm.new([1s, 4s])`. Bursts and pauses are multiples of 100 ms, and one ring's bursts have to end within 3.2 s. A ring that doesn't fit waits its turn, so a generator for five bells keeps 15 in exact rhythm, and rings all 32 with longer pauses.

## Calls and events
| Call | What it does |
|-|-|
| `Driver.new(rating, timing, is_taking_over)` | Makes a driver. Only `rating` is needed. See Restarting, below. |
| `ring(line, rhythm, is_urgent)` | Rings until the line has an event, with no time limit. It fails if the line is off hook, shorted or already called. |
| `stop_ringing(line)` | Silences the line on the next tick. |
| `offer(number, phones, rhythm, rings, limit, is_urgent)` | Offers one call to a group of phones, and returns its members. See below. |
| `withdraw(number)` | Ends an offer with no report. Its members are silent on the next tick. |
| `tick()` | Serves all the lines, and returns that tick's events and reports. |
| `is_called`, `is_off_hook`, `is_shorted`, `load` | Say what the driver knows of a line. |
| `is_open`, `members` | Say what it knows of an offer. |

Each event belongs to one line. To change the timings below, pass a `Timing` to `Driver.new`.

| Event | When | Its field in `Timing` |
|-|-|-|
| `answered` | A called phone that has rung draws steady current for 20 ms. | `settle` |
| `lifted` | Any other phone does. | `settle` |
| `flashed` | Steady current returns after a break that reached 250 ms at any time, but never 1,100. | `shortest_flash` |
| `hung_up` | A break in current reaches 1,100 ms. | `hang_up` |
| `shorted` | A line has drawn too much current for 50 ms in all, without 3 s of calm in between, or has been rung into a short 50 times in a row. Its power is cut. | `short`, `calm` |
| `repaired` | A shorted line, which is tried every 5 s, has had power for 3 s without doing so. | `retry`, `calm` |
| `too_heavy` | A called line's load is over the rating by itself. | |
| `missed` | A member of an offer has had all of its rings, and the last one's period is up. | |

For real hardware, provide the six operations of the `Card` port in card.stet. Only `tick` uses them, five to nine times a tick. Any of them may change your provider or call a port of your own, so the card can be on a serial bus, as in test/bus.stet. One tick asks for `current` up to twice and `overcurrent` up to three times, so read the registers afresh each time. The driver has no lock, so if `tick` runs in an interrupt, mask it around your other calls.

## Offering a call to a group
This rings five phones for one customer. Two agents lift 10 ms apart, and only the first gets the call.

```stet
import bank/linecard { Driver }
import bank/linecard/card { Card }
import bank/linecard/simulator { SimulatedCard }

fn main() {
  var driver = Driver.new(500), card = SimulatedCard.new(500)

  // Bit n stands for line n. Each phone gets 2 rings, and the customer waits for at most 20 s.
  members = driver.offer(0, 0b11111, rings: 2, limit: 20_000)
  Console.print("calling {members.count_ones()} phones")
  for now in 1..=2000 {
    if now == 1001 { card.phones[3].is_lifted = true }
    if now == 1011 { card.phones[1].is_lifted = true }
    events = with Card = edit card { driver.tick() }
    events.each((line, event) => Console.print("{now}: line {line} {event.name}"))
    events.reports.each((number, report) => match report {
      :taken(line) => Console.print("{now}: offer {number} taken by line {line}")
      :unanswered => Console.print("{now}: offer {number} unanswered")
    })
  }
}
```

    calling 5 phones
    1020: line 3 answered
    1020: offer 0 taken by line 3
    1030: line 1 lifted

You choose the offer's number, from 0 to 31. `rings` is from 1 to 255, and 4 by default. `limit` is in ticks, from 1 to 600,000 (10 minutes), and 30,000 by default. Lines that are off hook, shorted or already called are left out, and the rest are its members, which ring as in an ordinary call. It fails with `already_open` if the number hasn't been reported or withdrawn, or else with `nobody_free` if it would have no member.

| Report | When |
|-|-|
| `taken(line)` | That member gives `answered`. If several would on one tick, the lowest does, and the others give `lifted`. |
| `unanswered` | Its last member leaves, or its limit is up. If you stopped that member, the report comes on the next tick. |

Reports are in `events.reports`, and `events.each` doesn't visit them.

A member leaves when it has an event or you stop it. Those that are left when the offer ends fall silent on that tick, with no event. So an agent who ignored the call gives `missed`, and one whose phone was still waiting for the generator gives nothing.

## Urgent calls
Pass `is_urgent: true` to `ring` or `offer`, and the call rings ahead of the routine ones, which are all the others. Each member of an urgent offer is an urgent call. Here line 31 takes the next room on the generator, ahead of 15 phones that are waiting. A routine call would ring at 8100.

```stet
import bank/linecard { Driver }
import bank/linecard/card { Card }
import bank/linecard/simulator { SimulatedCard }

fn main() {
  var driver = Driver.new(500), card = SimulatedCard.new(500), now = 0
  for line in 0..20 { driver.ring(line) }
  while not card.is_ringing(31) {
    if now == 1000 { driver.ring(31, is_urgent: true) }
    now += 1
    _ = with Card = edit card { driver.tick() }
  }

  Console.print("line 31 rings at {now}")
}
```

    line 31 rings at 2100

## Restarting
If phones may be in use as a driver starts, pass `is_taking_over: true`. Otherwise it takes an agent who is tapping the hook for idle, and may ring them. Here the restart comes in the middle of line 3's tap.

```stet
import bank/linecard { Driver }
import bank/linecard/card { Card }
import bank/linecard/simulator { SimulatedCard }

fn main() {
  var driver = Driver.new(500), card = SimulatedCard.new(500)
  for now in 1..=2100 {
    if now == 1001 { driver = Driver.new(500, is_taking_over: true) }
    card.phones[3].is_lifted = now <= 900 or now > 1500
    events = with Card = edit card { driver.tick() }
    events.each((line, event) => if line == 2 or line == 3 {
      Console.print("{now}: line {line} {event.name}")
    })
  }
}
```

    20: line 3 lifted
    1520: line 3 flashed
    2100: line 2 hung_up

The new driver starts with every phone off hook and no break counted, and then follows the usual rules. So each idle phone gives `hung_up` after 1.1 s, and can't be called until then. A phone in steady use gives no event.

No new driver knows the old one's calls, offers, hits or shorts. Its first tick silences every line and gives each one power, so a short that's still there gives `shorted` again. The old offers are never reported, so make them again once their phones are free.

## The demo
`stet build demo/main.stet -o tmp/demo && tmp/demo` calls seven phones on a generator rated for 300, and charts them. Here `#` is ringing, `=` is lifted and `x` is a cut in power.

    line 0, load 100  ##########....................##########....................##########....................#####
    line 1, load 100  ####..####....................####==========...============....................................
    line 2, load 100  ##.##.####....................##.##.####....................##.##.####....................##.##
    line 3, load 200  ..........##########....................##########....................##########...............
    line 4, load  50  ..........##.##..........##.##..........##.##..........##.##..........##.##..........##.##.....
    line 5, load 100  ...............##########....................####.xxxxxxxxxxxxxxxxxxxxxxxxx....................
    line 6, load 400  ...............................................................................................

## Fine points
**Breaks.** A break lasts until current is steady again. Its length starts from 0, goes up one for each tick without current, and goes down one for each tick with current, never below 0. So crackle doesn't add up.

**Hits.** A hit is a tick that finds overcurrent on a line which the tick before left ringing, and `short` of them give `shorted`. A line's hits add up however far apart they are, even across calls. They go back to 0 only when a tick finds no overcurrent on it after one that left it ringing, or when its power is cut.

**Offers.** A ring counts if any of it sounded. On one tick, answers, lifts and shorts come first, then `missed`, then the limit, and then `too_heavy`.

**Urgent calls**
- Once an urgent call has been measured, each of its rings goes ahead of the routine calls that are waiting for room, or start to wait on the same tick. They wait behind it even if they would fit. Urgent calls are first come, first served among themselves.
- It still waits for the meter, and for rings that have started. With standard rings and no other urgent call, it rings within 2.62 s, unless it has to give way.
- It gives way because every phone is promised a ring within 100 s. The first routine ring goes ahead whenever the urgent one could make some routine call wait over 99.2 s for room, which is worked out again for each ring and each 100 ms. That allows for the waiting phones having to ring one at a time, since their loads can change. With standard rings, it takes a routine call that has waited 97 s, less 2 s for each routine call before it.
- In all else it's like any other call. You can't make a call urgent once it's been made, and the line's next call is routine unless you mark it too.

## Limits
**Lifts and breaks**
- A knock that gives 20 ms of current counts as a lift. It can take an offer and silence the other members, though the phone is back on its hook. A handset that's jolted like that just after it's put down can give `flashed` and then `hung_up`.
- An agent who lifts in the last 19 ms of their last pause in an offer gives `missed`, and then `lifted`.
- A line that lacks current more than half of the time can give `flashed` or `hung_up`. One that loses it for 15 ms in every 25 drops its conversation after 5.4 s.
- A called line that keeps crackling may never ring, and gives no event to say so.
- After a takeover, only the rest of a tap counts. One with less than 250 ms left gives no `flashed`, so the agent has to tap again. Nor can the driver tell a tap from an idle phone that's lifted in that first 1.1 s, which gives `flashed` or nothing, and not `lifted`.

**Loads**
- A phone that's plugged in during a ring, or less than 520 ms plus `settle` before one, can overload the generator, with no event. So leave a margin in the rating if phones may be plugged in during calls.
- An unplugged phone isn't reported. A load of 0 is rung like any other, since electronic phones can measure 0, so it gives `missed` as if its agent had ignored the offer.
- The driver can't see a contact that closes and opens again between two of its looks at the current, so one that spans just the reading of the meter would spoil that reading.

**Shorts**
- Apart from hits, shorts that are further apart than `calm` are forgotten, so one that's briefer than `short` each time is never reported.
- A shorted line isn't rung while it's tried, so a short that needs ringing to show passes its retry, and is only found again by another call. A member whose rings all end before its last hit still gives `missed`.
- Harmless surges add up if they're closer together than `calm`. The British ring's pause is 2 s, so a surge of 5 ms at each of its bursts gives `shorted` within 13 s, and cuts off a working phone. A shorter `calm` cures this, such as `Timing { calm: 2000 }`, and hits still find a short that shows under ringing. Even 1 ms every 2.9 s ends a conversation after 145 s.

**Urgent calls**
- Mark few calls. While urgent ones fill the generator, a routine offer can reach its limit without having rung.
- Behind a long backlog, even the only urgent call can go unrung for a minute or more, and ring no more often than a routine one. So an urgent offer can run out unrung too.

## Speed
bench/main.stet runs a day of ticks on all 32 lines, and times the busiest single ones. These figures are from an x86-64 server with AVX-512, and leave out the card's registers. They can double while that machine is busy.

| A tick | Takes about |
|-|-|
| on average, with the lines quiet or all called | 9 ns |
| with 32 offers open, or every hook chattering | 15 ns |
| with every line flickering into a short | 50 ns |
| that ends 32 offers | 0.2 µs |
| that starts 32 rings | 0.3 µs |
| in which 16 urgent rings pass 16 routine ones, the busiest that it times | 2.2 µs, seven times as long as starting 32 |

A line that has had a surge takes its share of the 50 ns until it has been calm.

## What's proved
`stet prove` proves the rules below for any rating, timings and rhythms, in any order of calls, urgent or routine, and whether or not the driver took over its card. The laws about whole runs are in laws/. The proofs assume that:
- `tick` is called once a millisecond, since they count time in ticks, and no two calls on a driver overlap.
- Your provider returns, doesn't call back into the same `Card`, and sets the relays and the power as it's told.
- The card shows a lift as current even during a ring, and its meter is true. Only the first rule is about the phones' true loads, and it uses the simulated card. The rest are about one driver and what the card reports to it, whatever that is.

A tick begins by reading the overcurrent, the current and the overcurrent again. Its events go by those, and a line has overcurrent if either read shows it.

**The generator**
- On the simulated card, the true loads of the phones that ring together never exceed the rating, only a phone that's truly too heavy gives `too_heavy`, and the driver never makes that card panic. This holds through restarts with the same rating, but assumes that phones only change between ticks, and that no line's load changes while it's being called.
- A load that does change during a call is counted once its line has been between rings for 520 ms plus `settle`, with no current or overcurrent.
- On any card, each ring needs a new reading of the meter, and the readings of the phones that ring together never exceed the rating.
- A reading counts for nothing if the card shows current or overcurrent on its line straight afterward, and every reading is checked. It gives no `too_heavy`, changes no load and allows no ring. So a lift or a short that comes as the meter is read, and lasts, is never taken for a load.

**Ringing**
- Only a called phone rings. A call is refused only if the line is off hook, shorted or already called, and lasts until the line has an event, you stop it or its own offer ends. An ordinary call never gives `missed`.
- A driver that takes over a card doesn't call or ring a phone until that line has given `hung_up` or `repaired`.
- Every tick sets the ringing relays, and leaves out each line on which it has just read current or overcurrent. So ringing stops on the first tick after a phone is lifted.
- Whatever the other lines do, a called phone rings within 100 s plus `settle`, unless its call ends first. A later ring can take its rhythm's period longer. Any current or overcurrent on its own line starts that longer wait afresh.
- A ring's bursts, and the gaps between them, are exactly as long as its `Rhythm` says. The pause before the next ring may be longer than it says, but never shorter. This covers a call until the first current or overcurrent on its line.

**Events**
- `answered`, `lifted`, `flashed`, `hung_up`, `shorted` and `repaired` are each reported on exactly the ticks that the timings give. A line has at most one event on a tick.
- A break in current gives at most one flash or hang-up, and never both, even if the contact bounces.
- Gaps that are each too short for a flash, and followed by at least as much current, give neither.
- A short that lasts a tick or more never counts as current, wherever in a tick it begins or ends, so long as the card shows its overcurrent whenever it shows its current. So it's never taken for a lift, an answer or a flash.
- No line keeps its power after `short` ticks of overcurrent with no `calm` between them, or is `repaired` before it has been calm for that long. The power goes and returns on exactly the ticks that the timings give, even if the short flickers.
- A line that has been rung into a short `short` times in a row gives `shorted` and loses its power on that tick, however far apart those times are.
- A line is only without power between `shorted` and `repaired`, and in that time it isn't rung and has no other event. One that has never shown overcurrent never gives `shorted`.

**Offers**
- An offer is refused only if its number is open or none of its phones is free, and then nothing changes. Otherwise its members are just the free ones, and `members` always says which are left.
- An offer that isn't withdrawn is reported exactly once, by its limit, and there are no other reports. It's taken on just the tick that a member gives `answered`, and by that member, so two agents never get one customer. Of members that would answer together, the lowest does.
- It's `unanswered` on the first tick that ends with its limit up or no member left, unless that tick takes it.
- A phone that has left an offer, or whose offer has ended, isn't rung by any tick until it's called again, and doesn't give `answered`.
- A member never sounds more than its rings, or outside their bursts. It gives `missed` only after it has sounded them all, on the tick that the last one's period is up. It always does then, unless it has left already, or that tick lifts it, shorts it or takes its offer. This holds even if the hook is knocked, though a ring that's silenced is timed from when the driver meant to start it.

**Urgent calls**
- An urgent call never cuts short or shifts a ring that has started, or keeps a phone silent beyond the 100 s above.
- A call is urgent just if it was marked when it was made. A refusal, or an offer that leaves its line out, doesn't change that.
- Only an urgent ring starts ahead of a call that took its place on an earlier 100 ms boundary than it did, and only ahead of a routine one.

**The tick and the simulator**
- The driver's own part of a tick always finishes, and never panics or touches the heap.
- The simulated card never lets a tick go by with an overload, or with a lifted, shorted or unpowered line ringing. It panics instead. Its clock is `set_ringing`, which a driver has to call on every tick.

## What's only tested
- That a phone rings within 0.62 s when there's room, and that phones which fit keep their exact period if they pause for at least 0.6 s between rings. The proved limit is only the worst case.
- That an urgent call goes first, rings within 2.62 s and gives way no sooner than it should. The function that picks the next line is proved, and the driver's use of it isn't, so the only wait that's proved for an urgent call is the same 100 s as for any other.
- That a program which marks nothing gets the same rings, to the tick, as if there were no urgent calls.
- Which refusal a call or an offer gets, and the default timings, rhythm, rings and limit.
- That ties for the generator go to the lowest line, and how a ring carries on after a knock on the hook.
- That `Rhythm.new` lays out the bursts and pauses that it's given, and that `Events.each` and `Reports.each` visit every event and report.
- That the simulated card panics if the meter is read too soon or on a line that's in use. The proof that the driver does neither rests on this.

That the tick is short is only measured. The tests also compare the driver, tick by tick, with a plain one that handles a line at a time. The simulated card holds its lines still during a tick, so other tests use one that doesn't. Nothing here checks a real card, your provider for it, or that `tick` is called once a millisecond.
