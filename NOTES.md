# Notes

## Open questions
- SPEC.md gives no figures. The card's registers, the 1 ms tick and the default timings are all
  invented here, after North American practice. Does the bank's equipment need others?
- What should happen when more phones are called than the generator can keep in rhythm? Here they
  take turns, so every phone rings and the pauses grow. No call is refused for want of room.
- Is lifting a phone after a hang-up a second event of the same break? Here it isn't: it belongs to
  the current that follows, and starts a new call.

## Rules that must always hold
1. The phones that ring together never load the generator beyond its rating.
2. A phone stops ringing on the first tick after it's lifted.
3. A break in current gives at most one event, so a tap to transfer is never also a hang-up.
4. Every phone that's called gets its turn to ring, and each ring keeps its rhythm's shape.
5. Shorted wiring is never rung or taken for an answer. It's reported, and its power is cut.
6. The timer routine is short, and never crashes, allocates or drops an event.
