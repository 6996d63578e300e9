# linecard
A driver for an invented card of 32 analog phone lines, whose one ringing generator can power only a few phones at once. It measures each called line, staggers the rings so that they fit, and reports answers, transfer flashes, hang-ups and shorts.

## Using it
Add it with `stet add DIR bank/linecard`, where DIR is this folder. Then call `tick` once a millisecond. This program uses the simulated card, on which every phone starts as one old bell.

```stet
import bank/linecard { Driver }
import bank/linecard/card { Card }
import bank/linecard/simulator { SimulatedCard }

fn main() {
  // Loads are in hundredths of a ringer equivalence number (REN), so 500 is five bells.
  var driver = Driver.new(500), card = SimulatedCard.new(500)
  driver.ring(7)
  for now in 0..2000 {
    if now == 1000 { card.phones[7].is_lifted = true }
    events = with Card = edit card { driver.tick() }
    events.each((line, event) => Console.print("line {line} {event.name}"))  // line 7 answered
  }
}
```

For real hardware, provide the six operations of the `Card` port in card.stet. Only `tick` uses them. The driver has no lock, so if `tick` runs in an interrupt, mask it around your other calls.

| Call | What it does |
|-|-|
| `Driver.new(rating, timing)` | Makes a driver. `timing` is optional. |
| `ring(line, rhythm)` | Rings until the line has an event. It fails if the line is off hook, shorted or already called. |
| `stop_ringing(line)` | Silences the line on the next tick. |
| `tick()` | Serves all the lines, and returns that tick's events. |
| `is_called`, `is_off_hook`, `is_shorted`, `load` | Say what the driver knows of a line. |

| Event | When | Its field in `Timing` |
|-|-|-|
| `answered` | A called phone that has rung draws steady current for 20 ms. | `settle` |
| `lifted` | Any other phone does. | `settle` |
| `flashed` | Steady current returns after a break of 250 to 1,099 ms. Shorter breaks are ignored. | `shortest_flash` |
| `hung_up` | A break reaches 1,100 ms. | `hang_up` |
| `shorted` | A line has drawn too much current for 50 ms. Its power is cut. | `short` |
| `repaired` | A shorted line, which is tried every 5 s, has stopped doing so. | `retry` |
| `too_heavy` | A called line's load is over the rating by itself. | |

The rhythm is `standard_ring` (2 s on and 4 s off) unless you pass `double_ring`, `triple_ring`, `british_ring` or your own, such as `Rhythm.new([1s, 4s])`. Bursts and pauses are multiples of 100 ms, and one ring's bursts have to end within 3.2 s. A ring that doesn't fit waits its turn, so a generator for five bells keeps 15 in exact rhythm, and rings all 32 with longer pauses.

## The demo
`stet build demo/main.stet -o tmp/demo && tmp/demo` calls seven phones on a generator rated for 300, and charts them. Here `#` is ringing, `=` is lifted and `x` is a cut in power.

    line 0, load 100  ##########....................##########....................##########..........
    line 1, load 100  ####..####....................####==========...============.....................
    line 2, load 100  ##.##.####....................##.##.####....................##.##.####..........
    line 3, load 200  ..........##########....................##########....................##########
    line 4, load  50  ..........##.##..........##.##..........##.##..........##.##..........##.##.....
    line 5, load 100  ...............##########....................####.xxxxxxxxxxxxxxxxxxxxxxxxx.....
    line 6, load 400  ................................................................................

## What's proved
These hold whatever the card reports, and in any order of calls.
- The measured loads of the phones that ring together never exceed the rating. That the measurements are the right ones is only tested.
- Every tick sets the ringing relays, and leaves out each line on which it has just read current or overcurrent. So ringing stops on the first tick after a phone is lifted.
- A break in current gives at most one flash or hang-up, and never both, even if the contact bounces.
- The hook detector finds a lift, a flash or a hang-up exactly when the timings say so. That `tick` passes each one on is only tested.
- Only a called phone is rung or answered. A line has at most one event on a tick, and is no longer called after it.
- The driver's own part of a tick always finishes, and never panics or touches the heap.

## What's only tested
- That called phones do ring, in turn and in their rhythms, and are measured before each ring.
- Finding shorts, cutting their power and noticing repairs.
- Telling `answered` from `lifted`, and building a `Rhythm`.

The tests compare the driver, tick by tick, with a plain one that handles a line at a time. The simulated card panics at a true overload, at ringing a lifted phone or a short, and at misuse of the meter.

## Speed
bench/main.stet runs a day of ticks on all 32 lines. On an x86-64 server with AVX-512, and leaving out the card's registers, a tick takes about 10 ns, or 20 ns with every hook chattering and 65 ns with every line flickering into a short. The busiest tick that it times starts 32 rings, in about 0.4 µs.
