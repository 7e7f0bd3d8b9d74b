# Notes

## What must always hold
1. The device never paces faster than its upper rate, in either chamber, whatever its defences do.
2. A signal during a blanking period has no effect on any timer, or on the defences.
3. A pulse counts as captured only if its own wave actually spreads.
4. The device's timers count whole ticks, and it never leaves the ventricle waiting for longer than its lower rate allows, even for a loop test or `ncap`.
5. A cell that has fired can't pass on another wave until it has had time to recover.
6. The device is only blamed for a runaway that the echoes of its own pulses set off. A loop that's the heart's own, by the rule in README.md, is never blamed on it, and every other runaway is.
7. A sweep says the same about a setting as that setting's strip does.
8. Pvarp is only ever longer than its setting for the one beat that's early or a break.
9. Every break directly follows a test whose two waits agreed.
10. No atrial pulse comes less than `ncap` after an AR.
11. No ventricular pulse comes less than 30 ms after an atrial pulse that `ncap` put off.
12. A run in which `ncap` left out a pulse is never called clean.

## Other rules
### What counts as a finding
- The 5 cells in a row that show a capture don't run on through a join.
- A pulse that fires its cell just ahead of the heart's own wave (a fusion beat) is captured if its own wave still spreads, even if it's too weak to capture alone.
- A wave has come round when it reaches a cell that it fired on its way up from the ventricle, or that it spread to from there without crossing a one-way join. That includes a wave that turns back from a tired cell, but not a branch that came up by a separate way.
- For the ladder's `^`, a one-way join counts as joining a pathway to an atrium whichever way it points.
- If one pulse's echoes set off several pulses, its loop goes on with the one that lasts longest.
- The 4 seconds that decide whether a loop is the heart's own are the pulse's tick and the 3,999 after it. The heart's rhythms and extra beats go on in them.

### Notes, headings and legends
- A marker's notes all show its symbol, such as `VP!`. They come in this order: what the marker was, its defence, `ncap`, and the heart's own loop.
- A followed echo has no note while a runaway is going on, unless it's in a lap of the heart's own loop. An early beat only has one if `pvc-pvarp` lengthened its pvarp.
- Headings list `pvc-pvarp`, `loop-beats`, `loop-window` and `ncap` last, each only when it isn't at its default. A strip's summary counts tests and breaks whenever `loop-beats` is above 0.
- A sweep's legend only explains `B` or `L` if a cell has one.

### The defences
- A VS with no AP, AS or AR since switch-on is early too.
- Any event but a quick return, or the VP straight after one, sets the count of quick returns to 0. So does reaching `loop-beats`, even if there's no room for a test. A quick return straight after a test isn't counted.
- A test's 50 ms count from when its pulse would have come, upper rate included. Its pvarp is never below 0.
- Only tests and breaks that were given are noted and counted, and a test alone doesn't spoil a clean run.
- Each ventricular event's pvarp replaces the one before, even if that had longer to run.

### Non-competitive atrial pacing
- Every AR starts `ncap`, even the response to the lead's own pulse, which a strip doesn't show.
- A pulse's wait for `ncap` counts from when it was otherwise due, upper rate included. If the upper rate holds it back for at least as long, it has no note, its AV delay may be less than 30 ms, and it isn't counted as left out if there's no room for it.
- With an `av-delay` of 30 or less, every pulse that would have to wait is left out.
- A pulse that's left out isn't a missed capture, or one of the summary's pulses. The next beat's is timed afresh.

### The timers
- A rate becomes whole ticks by rounding its interval up, so 130 a minute is 462 ms. A period of N ms covers the tick of the event that starts it and the N - 1 after it.
- A pulse that would break the upper rate is put off, and not dropped. If it's an atrial pulse, the AV delay is cut short so that the ventricle's isn't late.
- A signal in a refractory period resets no timer but `ncap`.
- The device is switched on at 0 s with no blanking or refractory period running, and its first ventricular pulse is due one lower-rate interval later.
- A pulse lasts one tick. Within a tick, a pulse comes first, then a ventricular signal, and then an atrial one.

### The tissue
- A `rhythm` first fires after one wait.
- A join can raise a cell's voltage but never drains it, so branches don't weaken a wave.
- A cell only drives its neighbors toward firing for 75 ms after its own firing, however long it stays excited.
- A wave that's very slow to fire a tired cell can come back from it, if the cell before has recovered by then.
- A cell that's still tired when its recovery time is up is drawn as recovering, and a miss there is put down to its not having recovered.

### The command
- A sweep refuses a `--vary` of a setting that's already set or varied. Its default table leaves out a timer that's been `--set`.
- No size is limited. A heart or a sweep that's too large for memory ends with exit code 102.
