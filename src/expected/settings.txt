setting             default   range            meaning
lower-rate          60 /min   from 1 to 60000  the slowest that the ventricle is allowed to beat
upper-rate          120 /min  from 1 to 60000  the fastest that either chamber is paced
av-delay            180 ms    1 or more        wait from an atrial event to the ventricular pulse
pvarp               300 ms    0 or more        atrial refractory period after a ventricular event
vrp                 250 ms    0 or more        ventricular refractory period after a ventricular event
blanking            60 ms     0 or more        blanking of a chamber after its own event
pvab                100 ms    0 or more        atrial blanking after a ventricular event
pavb                30 ms     0 or more        ventricular blanking after an atrial pulse
atrial-output       2500 mV   from 0 to 7500   strength of an atrial pulse
ventricular-output  2500 mV   from 0 to 7500   strength of a ventricular pulse
pvc-pvarp           0 ms      0 or more        pvarp after an early ventricular beat, if that's longer
loop-beats          0 beats   0 or more        quick returns in a row that prompt a loop test, or 0 for off
loop-window         400 ms    0 or more        an AS sooner than this after a VP is a quick return
ncap                0 ms      0 or more        no atrial pulse comes sooner than this after an AR, or 0 for off
