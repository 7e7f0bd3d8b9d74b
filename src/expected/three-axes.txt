lower-rate=60 upper-rate=120 pvarp=300 vrp=250 blanking=60
pvab=100 atrial-output=2500

                              pavb
ventricular-output  av-delay  10    20  30
0                   180       M2    M2  I1 M2
0                   1000      -     -   -
2500                180       ok    ok  I1 M1
2500                1000      -     -   -

R laps of runaway pacing   E echoes followed   I ignored beats   M missed captures
ok none of those   - not run, because the settings contradict each other

Clean runs  2 of 6, each 3.000 s long
