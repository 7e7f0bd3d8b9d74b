lower-rate=60 upper-rate=120 av-delay=180 pvarp=300 vrp=0
blanking=0 pvab=100 pavb=30 atrial-output=100 ventricular-output=2500

          |0 s --------------------|1 s --------------------
                                             ⣸⠓⢦
A lead    ⠤⠤⠤⠤⠤⠤⠤⠤⠤⠤⠤⠤⠤⠤⠤⠤⠤⠤⠤⠤⠤⠤⠤⠤⠤⠤⠤⠤⠤⠤⠤⠤⠤⠤⠤⠇ ⢸⣀⣀⣀⡤⠤⠤⠤⠤⠤⠤⠤⠤
A marker                      AP!            AS
atrium                                       o==...
                                             o===...
                                              o==....
ventricle                           *===....       *===....
                                   *===....       *===....
                                   *===....       *===....
V marker                           VP            VP
                                   VS            VS
                                   ⡏⠓⠲⡄          ⢸⠏⠓⠲⡄
V lead    ⠤⠤⠤⠤⠤⠤⠤⠤⠤⠤⠤⠤⠤⠤⠤⠤⠤⠤⠤⠤⠤⠤⠤⠤⠤⠇  ⢳⣀⣀⣀⣀⡤⠤⠤⠤⠤⠤⠼   ⢧⣀⣀⣀⣀⡤⠤
  0.820 s  AP!  missed capture: it didn't fire the cell under the lead
  1.000 s  VS  the device took the response to its own pulse for a beat
  1.599 s  VS  the device took the response to its own pulse for a beat

A atrium, V ventricle: P paced, S sensed, R in a refractory period, b in a blanking period
! missed capture   ? ignored beat   ^ echo from the ventricle
A cell fires: o the heart's own wave, * a paced wave, ^ an echo.  = excited  . recovering

Missed captures  1 of 3
Ignored beats    0
Echoes followed  0 of 0
Runaway pacing   none
