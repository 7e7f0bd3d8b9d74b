# pacer

Paces a simulated heart. You describe the heart as strands of excitable cells, and `pacer` steps the FitzHugh-Nagumo equations in each of them while a two-chamber (DDD) pacemaker senses, waits and stimulates. It shows missed captures, beats that the device ignores, and echoes that it turns into runaway pacing, and you can program its defences against those. It's for training, and says nothing about a real patient or device.

Build it with `stet release -o out/pacer`.

    out/pacer strip hearts/echo.heart                    # 9 seconds, which end in a runaway
    out/pacer strip hearts/echo.heart --set pvarp=400    # a blunt cure
    out/pacer strip hearts/echo.heart --set loop-beats=4 # the device breaks the loop itself
    out/pacer strip hearts/own.heart                     # a loop that isn't the device's fault
    out/pacer strip hearts/early-beat.heart --seconds 6  # an ignored beat, and a missed capture
    out/pacer sweep hearts/echo.heart                    # av-delay against pvarp
    out/pacer sweep hearts/early-beat.heart --vary ventricular-output=500,2500 --vary pavb=10..40:10
    out/pacer settings                                   # every setting, with its default and range

It exits with 0 whatever it finds, with 2 for bad input, with 3 if its output was lost, and with 141 if its reader went away.

## Reading a strip
Each column is 40 ms. Here an early ventricular beat (`VS`) echoes up the node. The device takes the echo for an atrial beat (`AS^`) and paces the ventricle (`VP`), which echoes again.

              |3 s --------------------|4 s --------------------|5 s --------------------
                             ⡞⠓⢦                  ⢰⠛⠲⡄         ⡞⠓⢦         ⢠⠟⠲⡄         ⡼
    A lead    ⠤⠤⠤⠤⠤⠤⠤⠤⠤⠤⠤⠤⠤⠤⠤⠇ ⢸⣀⣀⣀⡤⠤⠤⠤⠤⠤⠤⠤⠤⠤⠤⠤⠤⠤⠤⠼  ⣇⣀⣀⣠⠤⠤⠤⠤⠤⠤⠇ ⢸⣀⣀⣀⡤⠤⠤⠤⠤⠤⠼  ⣇⣀⣀⣠⠤⠤⠤⠤⠤⠤⠇
    A marker                 AS                   AS^          AS^         AS^          AS^
    atrium                  o===...                ^==...      ^===...      ^==...      ^
                             o===...              ^==...      ^===...      ^==...      ^=
                              o===...            ^===...      ^==...      ^===...      ^=
    node      ..               o===....          ^===....    ^===.....    ^===....    ^==
              .....              o===.....    ^===.....    ^==.....    ^===.....    ^===.
              ==....               ^===....^===.....    ^====....    ^===....    ^====...
    ventricle =....               *===.... o==.....     *===....    *===....     *===....
              =....               *===....o==.....     *===....     *===....    *===....
              =....               *===...o===....      *===....     *===....    *===....
    V marker                     VP      VS            VP          VP           VP
              ⡄                  ⢸⠟⠒⠦⡄   ⢰⠓⠲⡄          ⡿⠓⠲⢤        ⢸⠟⠒⢦⡀        ⡿⠓⠲⢤
    V lead    ⣇⣀⣀⣀⣠⠤⠤⠤⠤⠤⠤⠤⠤⠤⠤⠤⠤⠤⠤⠼   ⣇⣀⣀⣀⡼  ⢹⣀⣀⣀⣠⠤⠤⠤⠤⠤⠤⠇  ⢸⣀⣀⣀⣀⡤⠤⠤⠤⠼   ⣇⣀⣀⣀⣠⠤⠤⠤⠤⠇  ⢸⣀⣀⣀⣀⡤
    RUNAWAY                                            >>>>>>>>>>>>>>>>>>>>>>>>>>>>>>>>>>
      4.476 s  AS^  echo from the ventricle, taken for an atrial beat

    A atrium, V ventricle: P paced, S sensed, R in a refractory period, b in a blanking period
    ! missed capture   ? ignored beat   ^ echo from the ventricle
    A cell fires: o the heart's own wave, * a paced wave, ^ an echo.  = excited  . recovering

The outer rows are the voltage under each lead. The ladder between the markers has rows for the first, middle and last cells of each strand. It only shows `^` in an atrium, or in a pathway that's joined to one, directly or through other pathways.

An *echo* is a wave that has come up from a ventricle. Once it comes round to a cell that it has already fired, with no ventricle on the way, it's no longer an echo, until it next passes through a ventricle. So if an echo starts a flutter, only the first beat is an echo, and the rest are the atrium's own. A wave that comes up by two separate ways is an echo both times.

A runaway's rate is in laps a minute. Over a long pathway, other pulses can come within a lap, and the ventricle is then paced faster than that.

A sweep runs the heart afresh for each combination of values. `R8 E10` means 8 laps of runaway pacing and 10 echoes followed. `I` counts ignored beats, and `M` missed captures.

              pvarp
    av-delay  200     250     300     350  400  450
    120       R8 E10  R8 E10  R8 E10  E1   ok   ok
    160       R8 E10  R8 E10  R8 E10  E1   ok   ok
    200       R8 E9   R8 E9   R8 E9   E1   ok   ok
    240       R7 E9   R7 E9   R7 E9   ok   ok   ok

## A loop that's the heart's own
In own.heart, a beat goes down one pathway and back up another, round and round. The device follows each echo, so it looks like a runaway, but the heart would race on without it.

To tell them apart, `pacer` takes the pulse that completes a runaway's fourth lap, and supposes that the device gave no pulse after it. If that pulse's wave would still reach the atrial lead as an echo 4 times in the next 4 seconds, even past the run's end, the loop is the heart's own. It then gets no `RUNAWAY` row, no place among the summary's runaways, and no `R`. Its echoes are noted and counted like any others, and that pulse gets a note:

      2.486 s  VP  the heart would keep this loop going by itself

The rule has limits:
- **A slow loop is still blamed on the device,** if its laps take more than about a second. So is one that another beat happens to stop before the fourth echo, or one that the heart keeps going with some other wave than that pulse's.
- **A loop is only judged once.** One that would stop after 4 echoes is the heart's own however long the device keeps it going, and one that the heart only takes over later is the device's.
- **`ok` doesn't mean that the heart is calm.** A loop is only looked at if the device follows it for 4 laps. With `pvarp=400`, own.heart races on with every echo blocked, and a sweep says `ok`.

## Defending against loops
A long `pvarp` blocks echoes, but it loses a fast atrium's beats too. Two defences lengthen it for one beat at a time. Both are off by default, and headings only list their settings when they've been changed.

**Preventing a loop.** A `VS` is *early* if no `AP`, `AS` or `AR` has come since the last ventricular event. Its pvarp is `pvc-pvarp`, if that's longer. With `--set pvc-pvarp=400`, the runaway above never starts:

              |3 s --------------------|4 s --------------------|5 s --------------------
    A marker                 AS                   AR^         AP                      AS
    V marker                     VP      VS                       VP
      4.110 s  VS  early beat: pvarp is 400 ms
      4.476 s  AR^  echo from the ventricle, blocked by a refractory period

**Breaking a loop.** A *quick return* is an `AS` that's the next event after a `VP`, less than `loop-window` (400 ms) later. After `loop-beats` of them in a row, the device *tests* for a loop: it puts the next pulse off by 50 ms, and shortens that pulse's pvarp by as much. An echo moves with the pulse, and a sinus beat doesn't. So if another quick return follows, and its wait differs from the last by less than 25 ms, the pulse after it is a *break*, whose pvarp is `loop-window`. With `--set loop-beats=4`, the runaway ends after 5 laps:

              |6 s --------------------|7 s --------------------|8 s --------------------
    A marker             AS^           AS^          AR^         AP                      AS
    V marker     VP            VP           VP                       VP
    RUNAWAY   >>>>>>>>>>>>>>>>>>>>>>>>>>>>>>>
      6.709 s  VP  loop test: put off by 50 ms
      7.209 s  VP  loop break: pvarp is 400 ms
      7.530 s  AR^  echo from the ventricle, blocked by a refractory period

The strip's summary then counts the tests and the breaks. In a sweep, `B` counts the breaks, and a run with one isn't clean. This is `sweep hearts/echo.heart --vary pvc-pvarp=0,400 --vary loop-beats=0,2,4`:

               loop-beats
    pvc-pvarp  0           2      4
    0          R8 E10      E4 B1  R5 E6 B1
    400        ok          ok     ok

The device goes by its own markers, and can't see which wave is an echo, so the defences have limits:
- **An uneven atrium can be taken for a loop.** If it happens to slow down just at a test, the device gives a break, which can lose a real beat.
- **A test near the upper rate can cost a beat.** The upper rate holds the next pulses back too, until an atrial beat falls in pvarp. An atrium that beats every 505 ms is followed perfectly by default, and loses beats with `loop-beats=4`.
- A blocked echo is an `AR`, so a second ventricular beat straight after it isn't early, and can still start a loop.
- There's no test if the lower rate leaves less than 50 ms for it, and a `VS` cancels a test or a break that hasn't come yet.

## Not pacing an atrium that has just beaten
A blocked echo has still fired the atrium, so a pulse soon after it misses, and that can undo either defence. Try

    out/pacer strip hearts/echo.heart --set lower-rate=80 --set av-delay=220 --set pvc-pvarp=400

The echo at 4.440 s is blocked, but the atrial pulse 195 ms later misses, and the runaway starts after all.

With *non-competitive atrial pacing*, the device gives no atrial pulse less than `ncap` after the latest `AR`, even if a ventricular event has come in between. A pulse that falls due sooner waits, and an `AS` or a `VS` in the meantime cancels it. The AV delay is shortened to make up the time. `ncap` is 0 by default, which is off. Add `--set ncap=300`, and the `AP` captures, the `VP` comes at 4.855 s as before, and there's no runaway:

              |3 s --------------------|4 s --------------------|5 s --------------------
    A marker               AP                     AR^    AP              AP
    V marker  VP                VP       VS                 VP                 VP
      4.105 s  VS  early beat: pvarp is 400 ms
      4.440 s  AR^  echo from the ventricle, blocked by a refractory period
      4.740 s  AP  ncap: put off by 105 ms

A pulse that's put off doesn't spoil a clean run.

**Too long an `ncap` loses the pulse.** The atrium needs 30 ms to empty after a pulse that was put off, and the ventricle is never paced later than the lower rate allows. If there isn't room for both, the atrial pulse is left out. The `VP` then comes alone, and its echo can start a loop, or cost the next atrial pulse too. Each such `VP` gets a note, but if an `AS` or a `VS` comes first, nothing was left out.

      4.855 s  VP  ncap: atrial pulse left out

The strip's summary then ends with a line such as `Pulses left out  1`. In a sweep, `L` counts them, and a run with one isn't clean. This is the same example, with `--vary ncap=0,300,385,386`:

    ncap
    0         300  385  386
    R7 E8 M1  ok   ok   R7 E8 L1

## Describing a heart
    atrium    atrium    cells=20 delay=4  recovery=220
    pathway   node      cells=20 delay=11 recovery=300
    ventricle ventricle cells=20 delay=3  recovery=280
    join atrium:last node:first
    join ventricle:first node:last one-way
    rhythm atrium:first every=920
    extra ventricle:last at=4090
    lead atrium:6
    lead ventricle:16

| Line | Meaning |
|-|-|
| `atrium`, `ventricle` or `pathway`, then `NAME cells=N delay=MS recovery=MS` | A strand. A wave takes about `delay` (2 to 15) to pass each cell, and a cell can't fire again until `recovery` (150 or more) after it fired. For a little longer, it may be too tired to carry a wave. |
| `join CELL CELL`, and optionally `one-way` | Connects two cells, in both directions or only from the first to the second. |
| `rhythm CELL every=MS` | Fires the cell whenever it has been quiet that long, as a sinus node or an escape rhythm does. If the cell hasn't recovered, it skips that beat. |
| `extra CELL at=MS`, and optionally `every=MS` | Fires the cell at set times, if it has recovered. |
| `lead CELL` | There's one in an atrium and one in a ventricle. Each needs 5 cells of its strand on one side. |

A cell is `NAME:first`, `NAME:last` or `NAME:3`, counting from 1, in a strand that's described above it. `#` starts a comment. Crosstalk, far-field sensing and mode switching aren't modeled.

## What's proved
These hold for any heart and any settings that are accepted, with the defences and `ncap` on or off. They're about the log of a run, from which both the strip and the sweep are made.
- **The device never paces faster than its upper rate.** Every pulse comes at least a minute divided by that rate after each earlier pulse, `AS` or `VS` in the same chamber. A beat that the device ignores doesn't count, so a pulse can come soon after one.
- **A signal during a blanking period changes no timer and no defence.** A signal is marked as blanked exactly when it falls in one, and the device goes on as if it had never come.
- **The ventricle is never left waiting.** From the start of the run to its end, it's paced or sensed within the lower rate's interval, rounded up to a whole tick. The pulse may not capture.
- **Pvarp is only longer than its setting for the one beat that's early or a break.** Each ventricular event's pvarp lasts just as long as the setting or that event's defence says, unless another event comes first. A `VS` gets `pvc-pvarp` exactly if it's early and that's longer.
- **A `VP` is a test exactly if the count of quick returns has just reached `loop-beats` and the lower rate leaves room.** It comes 50 ms after its usual time.
- **A `VP` is a break exactly if it directly follows a test whose two waits agreed.** It comes at its usual time. That a break ends a runaway is only tested.
- **No atrial pulse comes less than `ncap` after an `AR`.** One that's given has waited no longer than it had to, and the log says how long.
- **No ventricular pulse comes less than 30 ms after an atrial pulse that `ncap` put off.** Nor does a late `AP` make its `VP` late. An `AP` is left out only if `ncap` or the upper rate leaves no room for it, but that can happen on every beat, so nothing guarantees that the atrium is paced.
- **The log shows each atrial pulse that `ncap` left out.** A `VP` is marked exactly if it came with no atrial event before it, though one was due with `ncap` off. That the strip notes it and a sweep counts it is only tested.
- **No cell fires twice within its strand's `recovery`,** whatever stimulates it or is joined to it. That a cell passes on just one wave for each firing, and none in between, is only tested.
- **A pulse is called captured if its wave fired 5 cells in a row of the lead's strand, apart from the lead's own, and is otherwise called missed.**
- **Every runaway that's found is 4 or more laps, end to end.** In each lap, the device sensed a `VP`'s echo in the atrium, and answered with the next `VP`, sooner than the lower rate called for. That every runaway is found is only tested.
- **Each loop that's found is either blamed on the device or called the heart's own, and never both.** That it's given to the right one is only tested.

The last three rest on which wave fired each cell, and whether it was an echo, and working that out is only tested. So are the usual AV delay after an `AS`, the ventricular refractory period, which beats are called echoes or ignored, the totals and the printed text. The proofs don't rule out a panic: indexes and sums are checked as the program runs.

## What's only tested
- The tissue: that it stays stable, that a wave's speed is within 15% of `delay`, and that a second wave passes at 130% of `recovery`, in a uniform strand with a `recovery` of up to 600.
- That a strand that stays quiet doesn't slow a run down, and that a run with many loops takes time in proportion to its length.
- That one beat in a rested heart fires every cell that it has a way to, on generated hearts.
- That a cell that hasn't recovered passes nothing across a join, even while it's still excited.
- That an `extra` fires its cell if it has recovered, and otherwise changes nothing, on generated hearts.
- Which wave fired a cell, with pulses of every strength. On generated hearts, each firing is traced back to its stimulus, and runs with and without a pulse are compared. In one strand, a pulse is raced against a beat. Where both charge a cell together, the credit is only checked at 2500 mV and for very weak pulses.
- The AV delay and the ventricular refractory period, against a separate model of the timers and the defences.
- That the defences prevent and break a runaway, on sample hearts, and their notes and counts.
- That `ncap` lets a pulse capture and keeps a runaway from starting, on sample hearts, and its notes.
- That each `VP` that `ncap` left alone has a note and is counted in a sweep, on generated hearts.
- That the tissue gets just the pulses in the log, and that the device hears every firing under a lead.
- That each cell of a sweep agrees with the strip for its settings, in tables of up to three axes.
- That a wave that could only come through a ventricle is marked as having done so, on generated hearts, and that it's an echo until it comes round and not after, on generated rings.
- That each loop of 4 or more laps is found at its full length, however its pulses branch, on generated logs.
- That a loop is called the heart's own exactly when the rule says so, against a model that runs the heart again from its start, on generated variants of own.heart.
- Ignored beats, the reason for a miss, reading descriptions, and the drawing.
