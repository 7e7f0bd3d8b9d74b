# Notes

## Open questions
- **What is an "ignored beat"?** It could be a beat of the heart that the device ignores, or a pulse that the heart ignores. Both are reported: the first as *ignored beats*, and the second as *missed captures*.
- **How far does a wave have to go to have "spread"?** Here it has to fire 5 cells in a row of the lead's strand, apart from the lead's own. A strong pulse can force a tired cell and the next one to fire without starting a wave. Cells of other strands don't count, and a row doesn't run on through a join.
- **Should a pulse that's too weak to capture alone ever count as captured?** Here it can, if it lands just ahead of the heart's own wave and the two charge the lead's cell together. With `delay=3`, a pulse needs about 720 mV alone, but one of 360 mV can get the credit. It brings the beat forward by less than 10 ms, and with `delay=2` sometimes not by a whole tick. The alternative is to call such a pulse missed, or to mark it as a fusion beat.
- **When has a cell "had time to recover"?** Here it's when its strand's whole `recovery` has passed since it fired, though the equations alone would let some waves through sooner. Until then nothing can fire it, not even a pulse.
- **When is pacing a "runaway"?** Here it's 4 or more laps, in each of which a ventricular pulse's echo sets off the pulse that starts the next. Other beats may come in between. A pulse that the lower rate would have given at the same tick doesn't count.
- **Which rate should a runaway show?** Here it's laps a minute. If two loops take turns, each shows 58/min while the ventricle is paced at 116/min. The alternative is the rate of all the pulses in that time.

## What must always hold
1. The device never paces faster than its upper rate, in either chamber.
2. A signal during a blanking period never resets a timer.
3. A pulse counts as captured only if its own wave actually spreads.
4. The device's timers count whole ticks, and it never leaves the ventricle waiting for longer than its lower rate allows.
5. A cell that has fired can't pass on another wave until it has had time to recover.
6. The device is only blamed for a runaway that the echoes of its own pulses keep going.
7. A sweep says the same about a setting as that setting's strip does.

## Other rules
- A rate becomes whole ticks by rounding its interval up, so 130 a minute is 462 ms.
- The upper rate is counted from the chamber's last pulse or sensed beat. A pulse that would break it is put off, and not dropped. If an atrial pulse is put off, the AV delay is cut short so that the ventricle's isn't late.
- A period of N ms covers the tick of the event that starts it and the N - 1 after it.
- The atrium is also refractory from its own event until the ventricle's. A signal in a refractory period resets no timer either.
- The device is switched on at 0 s with no blanking or refractory period running, and its first ventricular pulse is due one lower-rate interval later. A `rhythm` first fires after one wait.
- Within a tick, a pulse comes first, then a ventricular signal, and then an atrial one.
- A join can raise a cell's voltage but never drains it, so branches don't weaken a wave.
- A cell only drives its neighbors toward firing for 75 ms after its own firing, however long it stays excited.
- A wave that's very slow to fire a tired cell can come back from it, if the cell before has recovered by then.
- A cell that's still tired when its recovery time is up is drawn as recovering, and a miss there is put down to its not having recovered.
- A pulse lasts one tick. A lead senses only the firing of the cell under it.
- A pulse that fires its cell just ahead of the heart's own wave (a fusion beat) is captured if its own wave still covers 5 cells, and is otherwise a missed capture.
- Neither a blocked echo nor the response to the lead's own pulse counts as an ignored beat.
- If one pulse's echoes set off several, its runaway goes on with the one that lasts longest.
- The heart runs on unseen for 500 ms after the end, so that a last pulse isn't called missed for lack of time.
- A sweep refuses a `--vary` of a setting that's already set or varied. Its default table leaves out a timer that's been `--set`.
- No size is limited. A heart or a sweep that's too large for memory ends with exit code 102.
