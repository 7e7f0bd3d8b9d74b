# Notes

## Open questions
- **What is an "ignored beat"?** It could be a beat of the heart that the device ignores, or a pulse that the heart ignores. Both are reported: the first as *ignored beats*, and the second as *missed captures*.
- **How far does a wave have to go to have "spread"?** Here it has to fire a cell of the lead's strand that's at least 5 cells from the lead. A strong pulse can force its own cell and the next one to fire without starting a wave.
- **When is pacing a "runaway"?** Here it's 4 or more ventricular pulses in a row, each set off by the echo of an earlier one.

## What must always hold
1. The device never paces faster than its upper rate, in either chamber.
2. A signal during a blanking period never resets a timer.
3. A pulse counts as captured only if its own wave actually spreads.
4. The device's timers count whole ticks, and it never leaves the ventricle waiting for longer than its lower rate allows.
5. A cell that has fired can't pass on another wave until it has had time to recover.
6. The device is only blamed for a runaway that the echoes of its own pulses keep going.
7. A sweep says the same about a setting as that setting's strip does.
