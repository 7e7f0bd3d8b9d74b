# pacer

`pacer` shows how a pacemaker's settings interact with a living rhythm. It's for engineers in training, and says nothing about a real patient or device.

You describe an invented heart as strands of excitable cells. `pacer` steps the FitzHugh-Nagumo equations in each cell, while a two-chamber (DDD) pacemaker senses, waits and stimulates. It then prints an annotated strip of the beats, or a table that compares many settings. Both show the pulses that the heart ignored, the beats that the device ignored, and the echoes that the device turned into runaway pacing.

## Running it
Build it with `stet release -o out/pacer`, and then run one of the sample hearts for 3 seconds:

    out/pacer strip hearts/early-beat.heart --seconds 3

This is all that it prints:

    lower-rate=60 upper-rate=120 av-delay=180 pvarp=300 vrp=250
    blanking=60 pvab=100 pavb=30 atrial-output=2500 ventricular-output=2500

              |0 s --------------------|1 s --------------------|2 s --------------------
                                  ⢸⠓⠲⡄                     ⢸⠓⠲⡄                     ⢸⠓⠲⡄
    A lead    ⠤⠤⠤⠤⠤⠤⠤⠤⠤⠤⠤⠤⠤⠤⠤⠤⠤⠤⠤⠤⠼  ⣇⣀⣀⣠⠤⠤⠤⠤⠤⠤⠤⠤⠤⠤⠤⠤⠤⠤⠤⠤⠤⠤⠼  ⣇⣀⣀⣠⠤⠤⠤⠤⠤⠤⠤⠤⠤⠤⠤⠤⠤⠤⠤⠤⠤⠤⠼  ⣇⣀
    A marker                      AP                       AP                       AP
    atrium                        *===...                  *===...                  *===.
                                  *===...                  *===...                  *===.
                                   *===...                  *===...                  *===
    ventricle                           *===....             o===....
                                       *===....             o===....
                                       *===....            o====....
    V marker                           VP                   Vb? VP!
                                       ⡏⠓⠲⡄                 ⡏⠓⠲⡄⡇
    V lead    ⠤⠤⠤⠤⠤⠤⠤⠤⠤⠤⠤⠤⠤⠤⠤⠤⠤⠤⠤⠤⠤⠤⠤⠤⠤⠇  ⢳⣀⣀⣀⣀⡤⠤⠤⠤⠤⠤⠤⠤⠤⠤⠤⠤⠼⠁  ⣇⣇⣀⣀⣀⡤⠤⠤⠤⠤⠤⠤⠤⠤⠤⠤⠤⠤⠤⠤⠤⠤⠤⠤⠤⠤
      1.841 s  Vb?  ignored beat: the ventricle beat during a blanking period
      2.000 s  VP!  missed capture: the cell under the lead hadn't recovered

    A atrium, V ventricle: P paced, S sensed, R in a refractory period, b in a blanking period
    ! missed capture   ? ignored beat   ^ echo from the ventricle
    A cell fires: o the heart's own wave, * a paced wave, ^ an echo.  = excited  . recovering

    Missed captures  1 of 5
    Ignored beats    1
    Echoes followed  0 of 0
    Runaway pacing   none

The first two lines are the device's settings. The device paces the atrium (`AP`) and then the ventricle (`VP`) once a second. At 1.841 s the ventricle beats by itself while the device isn't listening (`Vb?`), so the next pulse finds a ventricle that hasn't recovered, and does nothing (`VP!`).

A run lasts 9 seconds unless you give `--seconds`. `--set NAME=VALUE` changes a setting, and `out/pacer settings` lists them all, with their defaults and ranges.

The program exits with 0 whatever it finds, with 2 for bad input, with 3 if its output was lost, and with 141 if its reader went away.

## The markers and the timers
The device has one lead in the atrium, the heart's upper chamber, and one in the ventricle, the lower. Each lead can give a pulse, and picks up a signal when the cell under it fires. The device logs each pulse and signal as a *marker*.

| Atrium | Ventricle | What happened |
|-|-|-|
| `AP` | `VP` | The device paced the chamber. |
| `AS` | `VS` | It sensed a beat, and acted on it. |
| `AR` | `VR` | A signal came in a *refractory period*, when the device listens, but doesn't take a signal for a beat. |
| `Ab` | `Vb` | A signal came in a *blanking period*, when the device isn't listening at all. |

A pulse or a sensed beat is an *event*, and events start the timers below. The timers count whole *ticks* of one millisecond.

| Setting | Default | What it does |
|-|-|-|
| `lower-rate` | 60 a minute | The device paces the ventricle if it would otherwise beat slower than this. It paces the atrium one `av-delay` before that, unless the atrium has beaten. |
| `upper-rate` | 120 a minute | The device never paces either chamber faster than this. |
| `av-delay` | 180 ms | After an atrial event, the device waits this long for the ventricle to beat, and then paces it. The atrium is refractory until the ventricle's event. |
| `pvarp` | 300 ms | The atrium is refractory for this long after a ventricular event. The name is short for post-ventricular atrial refractory period. |
| `vrp` | 250 ms | The ventricle is refractory for this long after its own event. |
| `blanking` | 60 ms | A chamber is blanked for this long after its own event. |
| `pvab` | 100 ms | The atrium is blanked for this long after a ventricular event. |
| `pavb` | 30 ms | The ventricle is blanked for this long after an atrial pulse. |

`atrial-output` and `ventricular-output` set the strength of the pulses, which is 2500 mV by default.

## Reading a strip
Each column is 40 ms. The outer rows are the voltage under each lead. The *ladder* between the markers has rows for the first, middle and last cells of each strand. A sign after a marker says what the device can't know:
- `!` is a *missed capture*, which is a pulse whose wave didn't spread. A wave has spread once it has fired 5 cells in a row of the lead's strand, apart from the lead's own.
- `?` is an *ignored beat*, which is a beat that fell in a blanking or refractory period. An echo doesn't count, and nor does the heart's response to the lead's own pulse.
- `^` is an *echo*, which is a wave that has come up to the atrium from a ventricle. The device has *followed* an echo if it took it for an atrial beat.

This is an excerpt from `out/pacer strip hearts/echo.heart`. An early ventricular beat (`VS`) echoes up the node, which is the pathway between the chambers. The echo arrives after pvarp has ended, so the device follows it (`AS^`) and paces the ventricle (`VP`), which echoes again.

              |3 s --------------------|4 s --------------------|5 s --------------------
                             ⡞⠓⢦                  ⢰⠛⠲⡄         ⡞⠓⢦         ⢠⠟⠲⡄         ⡼
    A lead    ⠤⠤⠤⠤⠤⠤⠤⠤⠤⠤⠤⠤⠤⠤⠤⠇ ⢸⣀⣀⣀⡤⠤⠤⠤⠤⠤⠤⠤⠤⠤⠤⠤⠤⠤⠤⠼  ⣇⣀⣀⣠⠤⠤⠤⠤⠤⠤⠇ ⢸⣀⣀⣀⡤⠤⠤⠤⠤⠤⠼  ⣇⣀⣀⣠⠤⠤⠤⠤⠤⠤⠇
    A marker                 AS                   AS^          AS^         AS^          AS^
    atrium                  o===...                ^==...      ^===...      ^==...      ^
                             o===...              ^==...      ^===...      ^==...      ^=
                              o===...            ^===...      ^==...      ^===...      ^=
    node      ..               o===....          ^===....    ^===.....    ^===....    ^==
              .....              o===.....    ^===.....    ^==.....    ^===.....    ^===.
              ==....               ^===....^===.....    ^====....    ^===....    ^====...
    ventricle =....               *===.... o==.....     *===....    *===....     *===....
              =....               *===....o==.....     *===....     *===....    *===....
              =....               *===...o===....      *===....     *===....    *===....
    V marker                     VP      VS            VP          VP           VP
              ⡄                  ⢸⠟⠒⠦⡄   ⢰⠓⠲⡄          ⡿⠓⠲⢤        ⢸⠟⠒⢦⡀        ⡿⠓⠲⢤
    V lead    ⣇⣀⣀⣀⣠⠤⠤⠤⠤⠤⠤⠤⠤⠤⠤⠤⠤⠤⠤⠼   ⣇⣀⣀⣀⡼  ⢹⣀⣀⣀⣠⠤⠤⠤⠤⠤⠤⠇  ⢸⣀⣀⣀⣀⡤⠤⠤⠤⠼   ⣇⣀⣀⣀⣠⠤⠤⠤⠤⠇  ⢸⣀⣀⣀⣀⡤
    RUNAWAY                                            >>>>>>>>>>>>>>>>>>>>>>>>>>>>>>>>>>
      4.476 s  AS^  echo from the ventricle, taken for an atrial beat

In one *lap*, the device follows a `VP`'s echo and answers with the next `VP`, sooner than the lower rate called for. Four or more laps, end to end, make a *loop*, and a loop that's the device's fault is a *runaway*. Its rate is in laps a minute. Over a long pathway, other pulses can come within a lap, and the ventricle is then paced faster than that.

Once a wave comes round to a cell that it has already fired, with no ventricle on the way, it's no longer an echo, until it next passes through a ventricle. So if an echo starts a flutter, which is a wave that circles the atrium, only the first beat is an echo, and the rest are the atrium's own. A wave that comes up by two separate ways is an echo both times. The ladder only shows `^` in an atrium, or in a pathway that's joined to one, directly or through other pathways.

## Sweeping the settings
A sweep runs the heart afresh for each combination of values. By default it tries `av-delay` against `pvarp`:

    out/pacer sweep hearts/echo.heart

This is all that it prints:

    lower-rate=60 upper-rate=120 vrp=250 blanking=60 pvab=100
    pavb=30 atrial-output=2500 ventricular-output=2500

              pvarp
    av-delay  200     250     300     350  400  450
    120       R8 E10  R8 E10  R8 E10  E1   ok   ok
    160       R8 E10  R8 E10  R8 E10  E1   ok   ok
    200       R8 E9   R8 E9   R8 E9   E1   ok   ok
    240       R7 E9   R7 E9   R7 E9   ok   ok   ok

    R laps of runaway pacing   E echoes followed   I ignored beats   M missed captures
    ok none of those   - not run, because the settings contradict each other

    Clean runs  9 of 24, each 9.000 s long

`R8 E10` means 8 laps of runaway pacing and 10 echoes followed. A run that gets no letter is *clean*. Here a pvarp of 400 ms outlasts the echo, and cures the runaway. To sweep other settings, name each one with `--vary`, and give it a list or a stepped range:

    out/pacer sweep hearts/early-beat.heart --vary ventricular-output=500,2500 --vary pavb=10..40:10

## Limits of the findings
- **A sweep can say `ok` while the device takes its own pulses for beats.** A strip notes each time, but neither its summary nor a sweep counts them. You can see this in healthy.heart with `lower-rate=90`, `av-delay=100`, `blanking=0` and `vrp=0`.
- **A pulse that the heart's own wave meets before it spreads is a missed capture,** even though the chamber beats. So healthy.heart shows `M11` with `av-delay=140`.
- **A last pulse can be called missed for lack of time.** The heart runs on unseen for 500 ms after the end, and a wave that needs longer to spread doesn't count. With `lead v:16` in own.heart and `av-delay=210`, the `VP` at 7.986 s is missed in a run of 8 seconds, and captured in one of 9.

## A loop that's the heart's own
In hearts/own.heart, a beat goes down one pathway and back up another, round and round. The device follows each echo, so it looks like a runaway, but the heart would race on without it.

To tell them apart, `pacer` takes the pulse that completes a loop's fourth lap, and supposes that the device gave no pulse after it. If that pulse's wave would still reach the atrial lead as an echo 4 times in the next 4 seconds, even past the run's end, the loop is the heart's own. It then gets no `RUNAWAY` row, no place among the summary's runaways, and no `R`. Its echoes are noted and counted like any others, and that pulse gets a note:

      2.486 s  VP  the heart would keep this loop going by itself

This rule has limits too:
- **A slow loop is still blamed on the device,** if its laps take more than about a second. So is one that another beat happens to stop before the fourth echo, or one that the heart keeps going with some other wave than that pulse's.
- **A loop is only judged once.** One that would stop after 4 echoes is the heart's own however long the device keeps it going, and one that the heart only takes over later is the device's.
- **`ok` doesn't mean that the heart is calm.** A loop is only looked at if the device follows it for 4 laps. With `pvarp=400`, own.heart races on with every echo blocked, and a sweep says `ok`.

## Defending against loops
A long `pvarp` blocks echoes, but it loses a fast atrium's beats too. Two defences lengthen it for one beat at a time. Both are off by default.

**Preventing a loop.** A `VS` is *early* if no `AP`, `AS` or `AR` has come since the last ventricular event. Its pvarp is `pvc-pvarp`, if that's longer. With `--set pvc-pvarp=400`, the runaway in echo.heart never starts, as this excerpt from its strip shows:

              |3 s --------------------|4 s --------------------|5 s --------------------
    A marker                 AS                   AR^         AP                      AS
    V marker                     VP      VS                       VP
      4.110 s  VS  early beat: pvarp is 400 ms
      4.476 s  AR^  echo from the ventricle, blocked by a refractory period

**Breaking a loop.** A *quick return* is an `AS` that's the next event after a `VP`, less than `loop-window` (400 ms) later. After `loop-beats` of them in a row, the device *tests* for a loop: it puts the next pulse off by 50 ms, and shortens that pulse's pvarp by as much. An echo moves with the pulse, and a sinus beat doesn't. So if another quick return follows, and its wait differs from the last by less than 25 ms, the pulse after it is a *break*, whose pvarp is `loop-window`. With `--set loop-beats=4`, the runaway ends after 5 laps, as this excerpt shows:

              |6 s --------------------|7 s --------------------|8 s --------------------
    A marker             AS^           AS^          AR^         AP                      AS
    V marker     VP            VP           VP                       VP
    RUNAWAY   >>>>>>>>>>>>>>>>>>>>>>>>>>>>>>>
      6.709 s  VP  loop test: put off by 50 ms
      7.209 s  VP  loop break: pvarp is 400 ms
      7.530 s  AR^  echo from the ventricle, blocked by a refractory period

The strip's summary then counts the tests and the breaks. In a sweep, `B` counts the breaks, and a run with one isn't clean. This is just the table from `out/pacer sweep hearts/echo.heart --vary pvc-pvarp=0,400 --vary loop-beats=0,2,4`:

               loop-beats
    pvc-pvarp  0           2      4
    0          R8 E10      E4 B1  R5 E6 B1
    400        ok          ok     ok

The device goes by its own markers, and can't see which wave is an echo, so the defences have limits:
- **An uneven atrium can be taken for a loop.** If it happens to slow down just at a test, the device gives a break, which can lose a real beat.
- **A test near the upper rate can cost a beat.** The upper rate holds the next pulses back too, until an atrial beat falls in pvarp. An atrium that beats every 505 ms is followed perfectly by default, and loses beats with `loop-beats=4`.
- **A second ventricular beat can still start a loop.** A blocked echo is an `AR`, so a beat straight after it isn't early.
- **Some loops are never tested.** There's no test if the echo is slower than `loop-window`, if the device senses its own pulses (as with `blanking=0` and `vrp=0`), or if the lower rate leaves less than 50 ms for one.
- **A `VS` cancels a test or a break** that hasn't come yet.

## Not pacing an atrium that has just beaten
A blocked echo has still fired the atrium, so a pulse soon after it misses, and that can undo either defence. Try this:

    out/pacer strip hearts/echo.heart --set lower-rate=80 --set av-delay=220 --set pvc-pvarp=400

The echo at 4.440 s is blocked, but the atrial pulse 195 ms later misses, and the runaway starts after all.

With *non-competitive atrial pacing*, the device gives no atrial pulse less than `ncap` after the latest `AR`, even if a ventricular event has come in between. A pulse that falls due sooner waits, and an `AS` or a `VS` in the meantime cancels it. The AV delay is shortened to make up the time. `ncap` is 0 by default, which is off. Add `--set ncap=300`, and the `AP` captures, the `VP` comes at 4.855 s as before, and there's no runaway, as this excerpt shows:

              |3 s --------------------|4 s --------------------|5 s --------------------
    A marker               AP                     AR^    AP              AP
    V marker  VP                VP       VS                 VP                 VP
      4.105 s  VS  early beat: pvarp is 400 ms
      4.440 s  AR^  echo from the ventricle, blocked by a refractory period
      4.740 s  AP  ncap: put off by 105 ms

A pulse that's put off doesn't spoil a clean run.

**Too long an `ncap` loses the pulse.** The atrium needs 30 ms to empty after a pulse that was put off, and the ventricle is never paced later than the lower rate allows. If there isn't room for both, the atrial pulse is left out. The `VP` then comes alone, and its echo can start a loop, or cost the next atrial pulse too. Each such `VP` gets a note, but if an `AS` or a `VS` comes first, nothing was left out.

      4.855 s  VP  ncap: atrial pulse left out

The strip's summary then ends with a line such as `Pulses left out  1`. In a sweep, `L` counts them, and a run with one isn't clean. This is just the table from a sweep of the same example, with `--vary ncap=0,300,385,386`:

    ncap
    0         300  385  386
    R7 E8 M1  ok   ok   R7 E8 L1

## Describing a heart
A heart is a text file. These are the lines of hearts/echo.heart:

    atrium    atrium    cells=20 delay=4  recovery=220
    pathway   node      cells=20 delay=11 recovery=300
    ventricle ventricle cells=20 delay=3  recovery=280
    join atrium:last node:first
    join ventricle:first node:last one-way
    rhythm atrium:first every=920
    extra ventricle:last at=4090
    lead atrium:6
    lead ventricle:16

| Line | Meaning |
|-|-|
| `atrium`, `ventricle` or `pathway`, then `NAME cells=N delay=MS recovery=MS` | This is a strand of cells. A wave takes about `delay` (2 to 15) to pass each cell, and a cell can't fire again until `recovery` (150 or more) after it fired. For a little longer, it may be too tired to carry a wave. |
| `join CELL CELL`, and optionally `one-way` | This connects two cells, in both directions or only from the first to the second. |
| `rhythm CELL every=MS` | This fires the cell whenever it has been quiet that long, as a sinus node or an escape rhythm does. If the cell hasn't recovered, it skips that beat. |
| `extra CELL at=MS`, and optionally `every=MS` | This fires the cell at set times, if it has recovered. |
| `lead CELL` | There's one in an atrium and one in a ventricle. Each needs 5 cells of its strand on one side. |

A cell is `NAME:first`, `NAME:last` or `NAME:3`, counting from 1, in a strand that's described above it. `#` starts a comment. Crosstalk, far-field sensing and mode switching aren't modeled.

## What's proved
These hold for any heart and any settings that are accepted, with the defences and `ncap` on or off. They're about the log of a run, from which both the strip and the sweep are made.
- **The device never paces faster than its upper rate.** Every pulse comes at least a minute divided by that rate after each earlier pulse, `AS` or `VS` in the same chamber. A beat that the device ignores doesn't count, so a pulse can come soon after one.
- **A signal during a blanking period changes no timer and no defence.** A signal is marked as blanked exactly when it falls in one, and the device goes on as if it had never come.
- **The ventricle is never left waiting.** From the start of the run to its end, it's paced or sensed within the lower rate's interval, rounded up to a whole tick. The pulse may not capture.
- **Pvarp is only longer than its setting for the one beat that's early or a break.** Each ventricular event's pvarp lasts just as long as the setting or that event's defence says, unless another event comes first. A `VS` gets `pvc-pvarp` exactly if it's early and that's longer.
- **A `VP` is a test exactly if the count of quick returns has just reached `loop-beats` and the lower rate leaves room.** It comes 50 ms after its usual time.
- **A `VP` is a break exactly if it directly follows a test whose two waits agreed.** It comes at its usual time.
- **No atrial pulse comes less than `ncap` after an `AR`.** One that's given has waited no longer than it had to, and the log says how long.
- **No ventricular pulse comes less than 30 ms after an atrial pulse that `ncap` put off.** Nor does a late `AP` make its `VP` late. An `AP` is left out only if `ncap` or the upper rate leaves no room for it, but that can happen on every beat, so nothing guarantees that the atrium is paced.
- **The log shows each atrial pulse that `ncap` left out.** A `VP` is marked exactly if it came with no atrial event before it, though one was due with `ncap` off.
- **No cell fires twice within its strand's `recovery`,** whatever stimulates it or is joined to it.
- **A pulse is called captured if its wave fired 5 cells in a row of the lead's strand, apart from the lead's own, and is otherwise called missed.**
- **Every loop that's found is 4 or more laps, end to end.** In each lap, the device sensed a `VP`'s echo in the atrium, and answered with the next `VP`, sooner than the lower rate called for.
- **Each loop that's found is either blamed on the device or called the heart's own, and never both.**

The proofs about captures and loops take on trust which wave fired each cell, and whether it was an echo. No proof rules out a panic, since indexes and sums are checked as the program runs.

## What's only tested
**The tissue**
- The equations stay stable. In a uniform strand, a wave's speed is within 15% of `delay`, and with a `recovery` of up to 600, a second wave passes at 130% of `recovery`.
- A cell passes on just one wave for each firing. Until it has recovered it passes nothing more, even across a join while it's still excited.
- On generated hearts, one beat in a rested heart fires every cell that it has a way to. An `extra` fires its cell if it has recovered, and otherwise changes nothing.

**Which wave fired a cell**
- On generated hearts, with pulses of every strength, each firing is traced back to its stimulus, and runs with and without a pulse are compared.
- In one strand, a pulse is raced against a beat. Where both charge a cell together, the credit is only checked at 2500 mV and for very weak pulses.
- On generated hearts, a wave that could only come through a ventricle is marked as having done so. On generated rings, it's an echo until it comes round, and not after.

**The device**
- The usual AV delay and the ventricular refractory period agree with a separate model of the timers and the defences.
- The tissue gets just the pulses in the log, and the device hears every firing under a lead.
- On sample hearts, `pvc-pvarp` prevents a runaway, a break ends one, and `ncap` lets a pulse capture and keeps a runaway from starting.

**The findings**
- On generated logs, each loop of 4 or more laps is found at its full length, however its pulses branch.
- On generated variants of own.heart, a loop is called the heart's own exactly when the rule says so. That's checked against a model that runs the heart again from its start.
- Examples check which beats are called echoes or ignored, the reason for a miss, and the totals.

**The command**
- Each cell of a sweep agrees with the strip for its settings, in tables of up to three axes.
- On generated hearts, each `VP` whose atrial pulse `ncap` left out has a note, and is counted in a sweep.
- Examples check the other notes, the drawing, the rest of the printed text, and the reading of descriptions.
- A strand that stays quiet doesn't slow a run down, and a run with many loops takes time in proportion to its length.
