lower-rate=60 upper-rate=120 vrp=250 blanking=60 pvab=100
pavb=30 atrial-output=2500 ventricular-output=2500

          pvarp
av-delay  200     250     300     350  400  450
120       R8 E10  R8 E10  R8 E10  E1   ok   ok
160       R8 E10  R8 E10  R8 E10  E1   ok   ok
200       R8 E9   R8 E9   R8 E9   E1   ok   ok
240       R7 E9   R7 E9   R7 E9   ok   ok   ok

R laps of runaway pacing   E echoes followed   I ignored beats   M missed captures
ok none of those   - not run, because the settings contradict each other

Clean runs  9 of 24, each 9.000 s long
