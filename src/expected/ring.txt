lower-rate=60 upper-rate=120 av-delay=180 pvarp=300 vrp=250
blanking=60 pvab=100 pavb=30 atrial-output=2500 ventricular-output=2500

          |0 s --------------------|1 s --------------------
                ⢀⡟⠲⡄      ⡼⠓⡆       ⣸⠓⡆       ⢸⠓⣆       ⢸⠓⢦
A lead    ⠤⠤⠤⠤⠤⠤⠼  ⣇⣀⣀⡤⠤⠤⠤⠇ ⣇⣀⣀⡤⠤⠤⠤⠤⠇ ⢳⣀⣀⣠⠤⠤⠤⠤⠞ ⢸⣀⣀⣠⠤⠤⠤⠤⠞ ⢸⣀
A marker         AR^      AS        AR?       AS        AR?
ring              ^==...o==...    o===..    o===..    o===..
                   ^==...    o==...    o==...    o==...    o
                        ^=...     o==...    o==...    o==...
node            ^===========================================
              ^=============================================
             ^==============================================
v            o===....          *===....            *===....
            o===....          *====...             *===....
            o===....           *===....            *===....
V marker    VS                VP                   VP
            ⢠⠟⠒⢦              ⢸⠟⠒⠦⡄                ⡏⠓⠲⡄
V lead    ⠤⠤⠼  ⠸⣄⣀⣀⣀⡤⠤⠤⠤⠤⠤⠤⠤⠤⠤⠼   ⣇⣀⣀⣀⣠⠤⠤⠤⠤⠤⠤⠤⠤⠤⠤⠤⠤⠇  ⣇⣀⣀⣀⣠⠤
  0.280 s  AR^  echo from the ventricle, blocked by a refractory period
  1.060 s  AR?  ignored beat: the atrium beat during a refractory period
  1.866 s  AR?  ignored beat: the atrium beat during a refractory period

A atrium, V ventricle: P paced, S sensed, R in a refractory period, b in a blanking period
! missed capture   ? ignored beat   ^ echo from the ventricle
A cell fires: o the heart's own wave, * a paced wave, ^ an echo.  = excited  . recovering

Missed captures  0 of 2
Ignored beats    2
Echoes followed  0 of 1
Runaway pacing   none
