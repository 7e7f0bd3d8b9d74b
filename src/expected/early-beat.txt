lower-rate=60 upper-rate=120 av-delay=180 pvarp=300 vrp=250
blanking=60 pvab=100 pavb=30 atrial-output=2500 ventricular-output=2500

          |0 s --------------------|1 s --------------------|2 s --------------------
                              ⢸⠓⠲⡄                     ⢸⠓⠲⡄                     ⢸⠓⠲⡄
A lead    ⠤⠤⠤⠤⠤⠤⠤⠤⠤⠤⠤⠤⠤⠤⠤⠤⠤⠤⠤⠤⠼  ⣇⣀⣀⣠⠤⠤⠤⠤⠤⠤⠤⠤⠤⠤⠤⠤⠤⠤⠤⠤⠤⠤⠼  ⣇⣀⣀⣠⠤⠤⠤⠤⠤⠤⠤⠤⠤⠤⠤⠤⠤⠤⠤⠤⠤⠤⠼  ⣇⣀
A marker                      AP                       AP                       AP
atrium                        *===...                  *===...                  *===.
                              *===...                  *===...                  *===.
                               *===...                  *===...                  *===
ventricle                           *===....             o===....
                                   *===....             o===....
                                   *===....            o====....
V marker                           VP                   Vb? VP!
                                   ⡏⠓⠲⡄                 ⡏⠓⠲⡄⡇
V lead    ⠤⠤⠤⠤⠤⠤⠤⠤⠤⠤⠤⠤⠤⠤⠤⠤⠤⠤⠤⠤⠤⠤⠤⠤⠤⠇  ⢳⣀⣀⣀⣀⡤⠤⠤⠤⠤⠤⠤⠤⠤⠤⠤⠤⠼⠁  ⣇⣇⣀⣀⣀⡤⠤⠤⠤⠤⠤⠤⠤⠤⠤⠤⠤⠤⠤⠤⠤⠤⠤⠤⠤⠤
  1.841 s  Vb?  ignored beat: the ventricle beat during a blanking period
  2.000 s  VP!  missed capture: the cell under the lead hadn't recovered

          |3 s --------------------|4 s --------------------|5 s --------------------
                              ⢸⠓⠲⡄      ⢰⠛⠲⡄           ⢸⠓⠲⡄                     ⢸⠓⠲⡄
A lead    ⣀⣠⠤⠤⠤⠤⠤⠤⠤⠤⠤⠤⠤⠤⠤⠤⠤⠤⠤⠤⠼  ⣇⣀⣀⣠⠤⠤⠤⠼  ⣇⣀⣀⣠⠤⠤⠤⠤⠤⠤⠤⠤⠼  ⣇⣀⣀⣠⠤⠤⠤⠤⠤⠤⠤⠤⠤⠤⠤⠤⠤⠤⠤⠤⠤⠤⠼  ⣇⣀
A marker                      AP        AR?            AP                       AP
atrium    ..                  *===...    o==...        *===...                  *===.
          ..                  *===...   o==...         *===...                  *===.
          ...                  *===... o===...          *===...                  *===
ventricle  *===....                 *===....                 *===....
          *===....                 *===....                 *===....
          *===....                 *===....                 *===....
V marker  VP                       VP                       VP
          ⡏⠓⠲⡄                     ⡏⠓⠲⡄                     ⡏⠓⠲⡄
V lead    ⠇  ⢳⣀⣀⣀⣀⡤⠤⠤⠤⠤⠤⠤⠤⠤⠤⠤⠤⠤⠤⠤⠤⠤⠇  ⢳⣀⣀⣀⣀⡤⠤⠤⠤⠤⠤⠤⠤⠤⠤⠤⠤⠤⠤⠤⠤⠤⠇  ⢳⣀⣀⣀⣀⡤⠤⠤⠤⠤⠤⠤⠤⠤⠤⠤⠤⠤⠤⠤⠤⠤
  4.236 s  AR?  ignored beat: the atrium beat during a refractory period

A atrium, V ventricle: P paced, S sensed, R in a refractory period, b in a blanking period
! missed capture   ? ignored beat   ^ echo from the ventricle
A cell fires: o the heart's own wave, * a paced wave, ^ an echo.  = excited  . recovering

Missed captures  1 of 11
Ignored beats    2
Echoes followed  0 of 0
Runaway pacing   none
