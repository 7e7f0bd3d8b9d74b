# Notes

## Open questions
1. **If a wave forks on its way up, and its slower branch fires cells that the quicker one already has, is that second beat an echo?** The ticket ends an echo when it "comes round" to a cell that it has fired. This beat hasn't gone round anything, and did come up from the ventricle, so for now it's an echo, and a runaway that it keeps going is reported. Is that what's wanted?

## What must always hold
1. The device never paces faster than its upper rate, in either chamber, whatever its defences do.
2. A signal during a blanking period has no effect on any timer, or on the defences.
3. A pulse counts as captured only if its own wave actually spreads.
4. The device's timers count whole ticks, and it never leaves the ventricle waiting for longer than its lower rate allows, even for a loop test or `ncap`.
5. A cell that has fired can't pass on another wave until it has had time to recover.
6. The device is only blamed for a runaway that the echoes of its own pulses set off. A loop that's the heart's own, by the rule in README.md, is never blamed on it, and every other runaway is.
7. A sweep says the same about a setting as that setting's strip does.
8. Pvarp is only ever longer than its setting for the one beat that's early or a break.
9. Every break directly follows a test whose two waits agreed.
10. No atrial pulse comes less than `ncap` after an AR.
11. No ventricular pulse comes less than 30 ms after an atrial pulse that `ncap` put off.
12. A run in which `ncap` left out a pulse is never called clean.

## Other rules
### What counts as a finding
- A beat of the heart that the device ignores is an *ignored beat*. A pulse that the heart ignores is a *missed capture*.
- A wave has *spread* once it has fired 5 cells in a row of the lead's strand, apart from the lead's own. Cells of other strands don't count, and a row doesn't run on through a join.
- A pulse that fires its cell just ahead of the heart's own wave (a fusion beat) is captured if its own wave still spreads, and is otherwise a missed capture. That goes for a pulse that's too weak to capture alone, too.
- A wave has come round, and stops being an echo, when it reaches a cell that it fired on its way up from the ventricle, or that it spread to from there without crossing a one-way join. That includes a wave that turns back from a tired cell. If branches come up by separate ways, each is an echo, even at a cell that another has fired.
- For the ladder's `^`, a one-way join counts as joining a pathway to an atrium whichever way it points.
- Neither a blocked echo nor the response to the lead's own pulse counts as an ignored beat.
- A *runaway* is 4 or more laps, in each of which a ventricular pulse's echo sets off the pulse that starts the next. Other beats may come in between. A pulse that the lower rate would have given at the same tick doesn't count.
- A runaway's rate is in laps a minute, even if other pulses come within a lap.
- If one pulse's echoes set off several, its runaway goes on with the one that lasts longest.
- The 4 seconds that decide whether a loop is the heart's own are the pulse's tick and the 3,999 after it. The heart's rhythms and extra beats go on in them.
- A followed echo has no note while a runaway is going on, unless it's in a lap of the heart's own loop.

### The defences
- The device decides from its own markers alone. An *event* is a pulse or a sensed beat.
- A VS is *early* if no AP, AS or AR has come since the last ventricular event, or since switch-on. Its pvarp is `pvc-pvarp`, if that's longer than `pvarp`, and only then does it get a note.
- A *quick return* is an AS that's the next event after a VP, less than `loop-window` later. That time is its *wait*. The device counts quick returns. Any other event sets the count to 0, except a VP that's the next event after a quick return.
- When the count reaches `loop-beats` (0 is off), it goes back to 0, and the coming VP is a *test*. It's put off by 50 ms from when it would have come, upper rate included, and its pvarp is 50 ms shorter, but never below 0. If the lower rate leaves less than 50 ms, there's no test, and the count still starts again.
- A quick return straight after a test pulse isn't counted. If its wait differs by less than 25 ms from the wait that prompted the test, the coming VP is a *break*. It comes at its usual time, and its pvarp is `loop-window`.
- A VS that comes before a test or break pulse cancels it. Only pulses that were given are noted and counted.
- Each ventricular event's pvarp replaces the one before, even if that had longer to run. No defence changes a blanking period.
- A defence's note comes after any other note on its marker, and shows the same symbol, such as `VP!`.
- Headings list `pvc-pvarp`, `loop-beats`, `loop-window` and `ncap` last, and only when they aren't at their defaults. A strip's summary counts tests and breaks when `loop-beats` is above 0.
- A run with a break isn't clean, but a test alone doesn't spoil one. A sweep's legend only explains `B` if a cell has one.

### Non-competitive atrial pacing
- An atrial pulse that falls due less than `ncap` (0 is off) after the latest AR waits until then, even if a ventricular event has come in between. Every AR counts, even the response to the lead's own pulse, which a strip doesn't show. A blanked signal doesn't.
- An AS or a VS that comes while the pulse waits is handled as usual, and cancels it.
- The ventricular pulse keeps its time, so the AV delay is shortened. If less than 30 ms would be left, the atrial pulse is left out, and the next beat's is timed afresh. With an `av-delay` of 30 or less, that goes for every pulse that would have to wait.
- A pulse that `ncap` put off gets a note, which counts from when it was otherwise due, upper rate included. One that the upper rate holds back for at least as long isn't put off by `ncap`, so it has no note, and its AV delay may be less than 30 ms.
- A pulse is only counted as left out once its VP has come, and not if the upper rate alone leaves it no room. It isn't a missed capture, or one of the summary's pulses.
- A sweep's legend only explains `L` if a cell has one. The notes of a pulse that's left out and of the heart's own loop come last on their marker, and show its symbol.

### The timers, the tissue and the command
- A rate becomes whole ticks by rounding its interval up, so 130 a minute is 462 ms.
- The upper rate is counted from the chamber's last pulse or sensed beat. A pulse that would break it is put off, and not dropped. If an atrial pulse is put off, the AV delay is cut short so that the ventricle's isn't late.
- A period of N ms covers the tick of the event that starts it and the N - 1 after it.
- The atrium is also refractory from its own event until the ventricle's. A signal in a refractory period resets no timer, though an AR starts `ncap`, and keeps the next VS from being early.
- The device is switched on at 0 s with no blanking or refractory period running, and its first ventricular pulse is due one lower-rate interval later. A `rhythm` first fires after one wait.
- Within a tick, a pulse comes first, then a ventricular signal, and then an atrial one.
- A cell has had time to recover when its strand's whole `recovery` has passed since it fired. Until then nothing can fire it, not even a pulse.
- A join can raise a cell's voltage but never drains it, so branches don't weaken a wave.
- A cell only drives its neighbors toward firing for 75 ms after its own firing, however long it stays excited.
- A wave that's very slow to fire a tired cell can come back from it, if the cell before has recovered by then.
- A cell that's still tired when its recovery time is up is drawn as recovering, and a miss there is put down to its not having recovered.
- A pulse lasts one tick. A lead senses only the firing of the cell under it.
- The heart runs on unseen for 500 ms after the end, so that a last pulse isn't called missed for lack of time.
- A sweep refuses a `--vary` of a setting that's already set or varied. Its default table leaves out a timer that's been `--set`.
- No size is limited. A heart or a sweep that's too large for memory ends with exit code 102.
