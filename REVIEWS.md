# Reviews

## 2027-01-08, at 731ed18

### What was tried
- The 16 given cases, which all match, and the limits that README.md and NOTES.md name.
- 12,000 random hearts of 2 to 6 strands, under random settings, defences and `ncap`. None panicked, each strip's notes agreed with its counts of misses and ignored beats, and the 3,000 that were also swept agreed with their strips.
- 1,440 pulses just after a strand's recovery time. Each was called captured exactly if its wave got to the far end.
- Rings, strands that fall quiet, and runs of up to 16 hours.
- CRLF, a byte order mark, text that isn't UTF-8, an empty file, a folder, a pipe, a full disk, and the largest settings.

### Bugs
**1. One echo that starts a flutter makes every later flutter beat an "echo", and hides the ignored beats.** Run `strip` on this heart, with the default settings. Its node conducts just once in the 9 seconds, as the ladder shows.

    atrium    ring      cells=40 delay=10 recovery=220
    pathway   node      cells=20 delay=11 recovery=20000
    ventricle ventricle cells=20 delay=3  recovery=280
    join ring:last ring:first one-way
    join ventricle:first node:last one-way
    join node:first ring:first one-way
    extra ventricle:last at=100
    lead ring:6
    lead ventricle:16

- *Right answer:* `Echoes followed  1 of 1` and `Ignored beats    11`. Only the beat at 0.419 s came up from the ventricle. The other 21 are the atrium's own wave going around the ring, and the device ignores 11 of them. NOTES.md says that a beat of the heart that the device ignores is an ignored beat. With `extra ring:first at=410` in place of the `extra` above, the same flutter gives 11 ignored beats and no echoes.
- *What it did:* `Echoes followed  11 of 22` and `Ignored beats    0`. All 22 beats are noted as an "echo from the ventricle", and a sweep says `E11`. A trainee is sent after an echo problem that isn't there, and isn't told that half of the atrium's beats are lost.

**2. A run takes 20 to 40 times as long if a strand fires and then stays quiet.**

    pacer strip hearts/echo.heart --seconds 3600 --set ventricular-output=0

- *Right answer:* about 9 seconds, which is what it takes with `ventricular-output=1`, where no ventricular pulse captures either. 0 is in the setting's range, and is the way to see a heart without its pulses.
- *What it did:* it took 3 minutes, in each of two tries, on an Intel Xeon.

This heart, with `--seconds 600 --set atrial-output=0`, took 250 seconds. Without its one `extra`, it took 7, and with the atrium paced throughout, 6.

    atrium a cells=200 delay=4 recovery=220
    ventricle v cells=20 delay=3 recovery=280
    extra a:first at=100
    lead a:6
    lead v:16

### For the owner to decide
These follow README.md or NOTES.md, but could mislead a trainee.
1. **A long `ncap` can stop atrial pacing for good, and the sweep calls that `ok`.** Take echo.heart with `lower-rate=80`, `av-delay=220`, `pvarp=400` and `ncap=450`, for 60 seconds. After the early beat, no `AP` ever comes again. Each lone `VP` echoes, and that `AR` costs the next atrial pulse, 75 times in a row. No note says that a pulse was left out, and the cell reads `ok`, just like the real cure at `ncap=300`. The ticket only says that a pulse waits. Should one that's left out get a note, and spoil a clean run? This bears on the open question in NOTES.md.
2. **A pulse that's left out can bring back the runaway,** and nothing on the strip says why. The README's example is `ok` at `ncap=385`, and `R7 E8` at 386.
3. **An `AR` that the strip doesn't show can cost pulses.** In a heart with no beats of its own, `blanking=0` and `ncap=1200` lose every other `AP`. There's no marker or note to explain it, and the sweep says `ok`.
4. **The upper rate can cut the AV delay to almost nothing,** with no note, though the ticket says that the atrium needs 30 ms. With `lower-rate=120`, an `AS` at 0.100 s and a `VS` at 0.105 s, the next `AP` and `VP` are 5 ms apart, and the run is `ok`.
5. **The defences' limits are as README.md says.** An atrium that beats every 505 ms loses 8 beats in 30 seconds with `loop-beats=4`. A second early beat at 4.600 s in echo.heart gets past `pvc-pvarp=400`. At `lower-rate=110`, a loop is never tested, and no note says that there was no room.
