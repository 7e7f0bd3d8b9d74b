# Reviews

## 2027-01-08, at 731ed18

### What was tried
- The 16 given cases, which all match, and the limits that README.md and NOTES.md name.
- 12,000 random hearts of 2 to 6 strands, under random settings, defences and `ncap`. None panicked, each strip's notes agreed with its counts of misses and ignored beats, and the 3,000 that were also swept agreed with their strips.
- 1,440 pulses just after a strand's recovery time. Each was called captured exactly if its wave got to the far end.
- Rings, strands that fall quiet, and runs of up to 16 hours.
- CRLF, a byte order mark, text that isn't UTF-8, an empty file, a folder, a pipe, a full disk, and the largest settings.

### Bugs
**1. One echo that starts a flutter makes every later flutter beat an "echo", and hides the ignored beats.** Run `strip` on this heart, with the default settings. Its node conducts just once in the 9 seconds, as the ladder shows.

    atrium    ring      cells=40 delay=10 recovery=220
    pathway   node      cells=20 delay=11 recovery=20000
    ventricle ventricle cells=20 delay=3  recovery=280
    join ring:last ring:first one-way
    join ventricle:first node:last one-way
    join node:first ring:first one-way
    extra ventricle:last at=100
    lead ring:6
    lead ventricle:16

- *Right answer:* `Echoes followed  1 of 1` and `Ignored beats    11`. Only the beat at 0.419 s came up from the ventricle. The other 21 are the atrium's own wave going around the ring, and the device ignores 11 of them. NOTES.md says that a beat of the heart that the device ignores is an ignored beat. With `extra ring:first at=410` in place of the `extra` above, the same flutter gives 11 ignored beats and no echoes.
- *What it did:* `Echoes followed  11 of 22` and `Ignored beats    0`. All 22 beats are noted as an "echo from the ventricle", and a sweep says `E11`. A trainee is sent after an echo problem that isn't there, and isn't told that half of the atrium's beats are lost.

**2. A run takes 20 to 40 times as long if a strand fires and then stays quiet.**

    pacer strip hearts/echo.heart --seconds 3600 --set ventricular-output=0

- *Right answer:* about 9 seconds, which is what it takes with `ventricular-output=1`, where no ventricular pulse captures either. 0 is in the setting's range, and is the way to see a heart without its pulses.
- *What it did:* it took 3 minutes, in each of two tries, on an Intel Xeon.

This heart, with `--seconds 600 --set atrial-output=0`, took 250 seconds. Without its one `extra`, it took 7, and with the atrium paced throughout, 6.

    atrium a cells=200 delay=4 recovery=220
    ventricle v cells=20 delay=3 recovery=280
    extra a:first at=100
    lead a:6
    lead v:16

### For the owner to decide
These follow README.md or NOTES.md, but could mislead a trainee.
1. **A long `ncap` can stop atrial pacing for good, and the sweep calls that `ok`.** Take echo.heart with `lower-rate=80`, `av-delay=220`, `pvarp=400` and `ncap=450`, for 60 seconds. After the early beat, no `AP` ever comes again. Each lone `VP` echoes, and that `AR` costs the next atrial pulse, 75 times in a row. No note says that a pulse was left out, and the cell reads `ok`, just like the real cure at `ncap=300`. The ticket only says that a pulse waits. Should one that's left out get a note, and spoil a clean run? This bears on the open question in NOTES.md.
2. **A pulse that's left out can bring back the runaway,** and nothing on the strip says why. The README's example is `ok` at `ncap=385`, and `R7 E8` at 386.
3. **An `AR` that the strip doesn't show can cost pulses.** In a heart with no beats of its own, `blanking=0` and `ncap=1200` lose every other `AP`. There's no marker or note to explain it, and the sweep says `ok`.
4. **The upper rate can cut the AV delay to almost nothing,** with no note, though the ticket says that the atrium needs 30 ms. With `lower-rate=120`, an `AS` at 0.100 s and a `VS` at 0.105 s, the next `AP` and `VP` are 5 ms apart, and the run is `ok`.
5. **The defences' limits are as README.md says.** An atrium that beats every 505 ms loses 8 beats in 30 seconds with `loop-beats=4`. A second early beat at 4.600 s in echo.heart gets past `pvc-pvarp=400`. At `lower-rate=110`, a loop is never tested, and no note says that there was no room.

## 2027-01-08, a second look, at 602046d
The code is the same as in the review above, so its bugs and points still stand.

### What was tried
- 20,000 random hearts with no loop and one beat. Each cell in reach fired once, and was marked as having come through a ventricle exactly if it had. Nor was a normal beat taken for an echo at a two-way join, in 4,592 pairings of speeds and recoveries.
- 8,000 random paced hearts, each also with its strands, joins and beats in reverse order. The summaries were the same.
- 3,000 hearts with a way down and a way back. Each one with a runaway was run again with pulses of 0 mV, and about 300 of them still looped (bug 1).
- The same run at two lengths, and the same ventricle as one strand and as two.
- Pathways of 1 to 20 cells, which keep to `delay`. Fast trains of beats, and branches with a `recovery` of up to 20,000, which blocked no wave later than 130% of `recovery`.
- `loop-beats=4` on 924 variants of echo.heart. No runaway went past 8 laps in a run that had a test.
- Repeated and malformed options, a closed output, a heart given twice, a strip piped back in, strands of 2,000 cells, and 12 hours with 2,807 loop breaks.

### Bugs
**1. The device is blamed for a loop that the heart keeps going by itself.** Run `strip` on this heart, with the default settings.

    atrium    a    cells=20 delay=4  recovery=220
    pathway   node cells=12 delay=10 recovery=300
    ventricle v    cells=20 delay=3  recovery=280
    pathway   back cells=28 delay=11 recovery=300
    join a:last node:first one-way
    join node:last v:first one-way
    join v:last back:first one-way
    join back:last a:first one-way
    extra a:first at=100
    lead a:6
    lead v:6

- *Right answer:* `Runaway pacing   none`, or words that say that the loop is the heart's own. Rule 6 in NOTES.md only blames the device for a runaway that its own pulses' echoes keep going, and SPEC.md speaks of loops that the device sustains. This one doesn't need the device. With `ventricular-output=0`, the ventricle beats the same 16 times, at 108 a minute. Each `VP` merely lands about 9 ms ahead of the heart's own wave.
- *What it did:* `15 laps at 110/min`. It's 15 laps even with `ventricular-output=500` and `av-delay=186`, though such a pulse can't capture this ventricle alone. A sweep with `--vary pvarp=300,400` says `R15 E16` and `ok`, so a trainee sees a cure, while the heart races on at 108 a minute.
- These laps do fit the definition of a *runaway* in NOTES.md, so here that definition and rule 6 disagree.

**2. A last pulse is called missed for lack of time.** In the heart above, change the last line to `lead v:16`, and run `strip` with `--set av-delay=210`, for `--seconds 8` and for `--seconds 9`.
- *Right answer:* the `VP` at 7.986 s is judged the same in both. NOTES.md says that a last pulse isn't called missed for lack of time. By README.md's rule it's captured, since its wave goes around the loop and fires the ventricle's first 5 cells by 8.508 s.
- *What it did:* in 9 seconds it's captured, with `Missed captures  0 of 16`. In 8 seconds it's `VP!  missed capture: its wave died out or met another before it could spread`, and a sweep gains `M1`. With `cells=36` in `back` and `av-delay=190`, the default 9 seconds does the same to the pulse at 8.905 s.

**3. The ladder draws every normal beat as an echo in a pathway between two ventricles.** Run `strip --seconds 3` on this healthy heart, in which no wave can get back to the atrium.

    atrium    a      cells=20 delay=4  recovery=220
    pathway   node   cells=6  delay=10 recovery=350
    ventricle right  cells=20 delay=3  recovery=300
    pathway   septum cells=6  delay=5  recovery=300
    ventricle left   cells=20 delay=3  recovery=300
    join a:last node:first one-way
    join node:last right:first one-way
    join right:last septum:first
    join septum:last left:first
    rhythm a:first every=800
    lead a:6
    lead right:16

- *Right answer:* `o`, the heart's own wave, in the septum's rows, as in the rows above and below them.
- *What it did:* `^`, which the legend calls an echo, on every beat, while the summary says `Echoes followed  0 of 0`. Only the drawing is wrong.

### For the owner to decide
1. **Describing one ventricle as two strands turns captures into misses.** In healthy.heart, add `ventricle w cells=40 delay=3 recovery=300` and `join ventricle:last w:first`. With `av-delay` from 130 to 155, a sweep says `M11`, and each pulse's wave is said to have died out or met another, though it goes on into `w`. As one strand of 60 cells, it's `ok`. NOTES.md does say that other strands don't count. Should one of the same chamber?
2. **Two more ways to get no loop test, with no note,** which README.md's list of limits leaves out. With `cells=28` in echo.heart's node, the echo is slower than `loop-window`, and `loop-beats=4` lets 43 laps go by in 30 seconds. With `blanking=0` and `vrp=0`, the device senses each `VP`'s own response, which clears the count.
3. **A sweep says `ok` when the device takes its own pulses for beats.** On healthy.heart with `lower-rate=90`, `av-delay=100`, `blanking=0` and `vrp=0`, the strip notes it 13 times, but the summary and the sweep don't count it.
4. **A long list of `extra` lines is slow,** and it's the plain way to replay an uneven atrium. Three hours with 14,400 of them took 114 seconds, against 27 for as many beats from one line with `every=`. One hour took 23 seconds, against 8.
