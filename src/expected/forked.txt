lower-rate=60 upper-rate=120 av-delay=180 pvarp=300 vrp=250
blanking=60 pvab=100 pavb=30 atrial-output=2500 ventricular-output=2500

          |0 s --------------------|1 s --------------------
                ⢰⠓⣆    ⢸⠓⡆      ⡟⢲     ⡟⢦      ⢸⠳⡄    ⣸⠳⡄
A lead    ⠤⠤⠤⠤⠤⠤⠼ ⢸⣀⣀⡤⠤⠼ ⢹⣀⣠⠤⠤⠤⠤⠇⠸⣄⣀⡤⠤⠴⠃⢸⣀⣀⡤⠤⠤⠤⠏ ⣇⣀⣠⠤⠤⠇ ⣇⣀⣠⠤
A marker        AR^    AS^      AR^    AS^     AR^    AS^
a                ^=...  ^=..    ^==..  ^==..    ^=..  ^==..
                ^==..  ^==..    ^=..   ^=..    ^==..  ^==..
                ^==... ^==...  ^==... ^==...  ^===.. ^===..
quick        ^===....       ^====....       ^===....       ^
              ^===.....       ^===....       ^===.....
                ^==.....       ^===....       ^===.....
slow         ^===....       ^====....       ^===....       ^
                  ^===....       ^===.....       ^==.....
                       ^==.....       ^===....       ^===...
v            o===....       *===....       *===....        *
            o===....        *===....       *===....        *
            o===....        *===....        *===...        *
V marker    VS              VP             VP             VP
            ⢠⠟⠒⢦            ⡟⠓⠲⣄           ⢸⠙⠒⢦           ⢸⠏
V lead    ⠤⠤⠼  ⠸⣄⣀⣀⣀⡤⠤⠤⠤⠤⠤⠤⠤⠇  ⢸⣀⣀⣀⣀⡤⠤⠤⠤⠤⠤⠤⠼  ⢸⣀⣀⣀⣀⡤⠤⠤⠤⠤⠤⠤⠼
  0.274 s  AR^  echo from the ventricle, blocked by a refractory period
  0.551 s  AS^  echo from the ventricle, taken for an atrial beat
  0.888 s  AR^  echo from the ventricle, blocked by a refractory period
  1.165 s  AS^  echo from the ventricle, taken for an atrial beat
  1.502 s  AR^  echo from the ventricle, blocked by a refractory period
  1.779 s  AS^  echo from the ventricle, taken for an atrial beat

A atrium, V ventricle: P paced, S sensed, R in a refractory period, b in a blanking period
! missed capture   ? ignored beat   ^ echo from the ventricle
A cell fires: o the heart's own wave, * a paced wave, ^ an echo.  = excited  . recovering

Missed captures  0 of 3
Ignored beats    0
Echoes followed  3 of 6
Runaway pacing   none
