// Examples of the device on its own. pacemaker_trials.tests tries it on generated signals.
import ./runs { Signal, markers_after }

fn channel(signals: [Signal], ticks: Tick, settings: Settings = Settings {}) -> Text {
  words = markers_after(settings, signals, ticks).map(marker => {
    defence = marker.defence.map(used => "({used.name})") else ""
    "{marker.label()}{marker.tick}{defence}"
  })

  words.join(" ")
}

test "a silent heart is paced in both chambers at the lower rate" {
  expect channel([], 2000) == "AP820 VP1000 AP1820 VP2000"
}

test "an atrial beat is followed by a ventricular pulse, unless the ventricle beats first" {
  expect channel([(600, :atrium)], 1000) == "AS600 VP780"
  expect channel([(600, :atrium), (779, :ventricle)], 1600) == "AS600 VS779 AP1599"
}

test "an early atrial beat's pulse waits for the upper rate" {
  expect channel([(1300, :atrium)], 1600) == "AP820 VP1000 AS1300 VP1500"
  expect channel([(1300, :atrium)], 1600, Settings { upper_rate: 110 })
    == "AP820 VP1000 AS1300 VP1546"
}

test "an atrial pulse waits for the upper rate too, and the ventricle's isn't late for it" {
  expect channel([(460, :ventricle)], 1100, Settings { lower_rate: 100 })
    == "AP420 VS460 AP920 VP1060"
}

test "each period ends on its exact tick" {
  (at, chamber, kind) = each(
    (849, Chamber.ventricle, Kind.blanked),
    (850, Chamber.ventricle, Kind.sensed),
    (879, Chamber.atrium, Kind.blanked),
    (880, Chamber.atrium, Kind.refractory),
    (1059, Chamber.ventricle, Kind.blanked),
    (1060, Chamber.ventricle, Kind.refractory),
    (1099, Chamber.atrium, Kind.blanked),
    (1100, Chamber.atrium, Kind.refractory),
    (1249, Chamber.ventricle, Kind.refractory),
    (1250, Chamber.ventricle, Kind.sensed),
    (1299, Chamber.atrium, Kind.refractory),
    (1300, Chamber.atrium, Kind.sensed),
  )
  expect markers_after(Settings {}, [(at, chamber)], at).last()
    == Marker { tick: at, chamber, kind }
}

test "a device that has just been switched on is listening" {
  expect channel([(1, :atrium), (2, :ventricle)], 2) == "AS1 VS2"
}

test "a VS is early unless an AP, an AS or an AR has come since the last ventricular event" {
  (signal, expected) = each(
    ((1099, Chamber.atrium), "Ab1099 VS1400(early_beat)"),
    ((1100, Chamber.atrium), "AR1100 VS1400"),
    ((1300, Chamber.atrium), "AS1300 VS1400"),
    ((1100, Chamber.ventricle), "VR1100 VS1400(early_beat)"),
    ((1850, Chamber.ventricle), "VS1400(early_beat) VS1850(early_beat)"),
    ((2250, Chamber.ventricle), "VS1400(early_beat) AP2220 VS2250"),
  )
  expect channel([signal, (1400, :ventricle)], max(signal.0, 1400), Settings { pvc_pvarp: 400 })
    == "AP820 VP1000 {expected}"
}

test "an early beat's pvarp is the longer of the two, and ends on its exact tick" {
  (pvc_pvarp, at, expected) = each(
    (400, 409, "VS10(early_beat) AR409"),
    (400, 410, "VS10(early_beat) AS410"),
    (300, 310, "VS10 AS310"),
    (200, 309, "VS10 AR309"),
  )
  expect channel([(10, :ventricle), (at, :atrium)], at, Settings { pvc_pvarp }) == expected
}

test "the beat after an early one has the usual pvarp, even if the longer one hadn't ended" {
  signals: [Signal] = [(10, :ventricle), (200, :atrium), (300, :ventricle), (600, :atrium)]
  expect channel(signals, 600, Settings { pvc_pvarp: 900 }) == "VS10(early_beat) AR200 VS300 AS600"
}

fn atrial(ticks: [Tick]) -> List<Signal> { ticks.map(tick => (tick, Chamber.atrium)) }

// The marker channel after the device's first two pulses, which are AP820 and VP1000.
fn after_first_beat(signals: [Signal], ticks: Tick, settings: Settings) -> Text {
  channel(signals, ticks, settings).trim_prefix("AP820 VP1000 ")
}

test "a test pulse comes 50 ms after the AV delay or the upper rate would have let it" {
  (at, expected) = each(
    (1300, "AS1300 VP1550(loop_test)"),
    (1399, "AS1399 VP1629(loop_test)"),
    (1400, "AS1400 VP1580"),
  )
  expect after_first_beat(atrial([at]), 1700, Settings { loop_beats: 1 }) == expected
}

test "there's no test if the lower rate leaves less than 50 ms, and the count starts again" {
  (second, expected) =
    each((2270, "AS2270 VP2500(loop_test) AS2900 VP3080"), (2271, "AS2271 VP2451 AS2900 VP3080"))
  settings = Settings { loop_beats: 2, loop_window: 900 }
  expect after_first_beat(atrial([1320, second, 2900]), 3200, settings)
    == "AS1320 VP1500 {expected}"
}

test "a test pulse's pvarp is 50 ms shorter, but not below 0, and its blanking is the same" {
  (pvarp, pvab, at, expected) = each(
    (300, 100, 1799, "AR1799"),
    (300, 100, 1800, "AS1800"),
    (30, 0, 1550, "AS1550"),
    (30, 100, 1649, "Ab1649"),
  )
  expect after_first_beat(atrial([1300, at]), at, Settings { loop_beats: 1, pvarp, pvab })
    == "AS1300 VP1550(loop_test) {expected}"
}

test "a VS cancels a test, even in the time that the pulse was put off by" {
  expect after_first_beat([(1300, :atrium), (1549, :ventricle)], 2549, Settings { loop_beats: 1 })
    == "AS1300 VS1549 AP2369 VP2549"
}

test "a quick return straight after a test isn't counted" {
  expect after_first_beat(atrial([1320, 1820, 2370]), 2600, Settings { loop_beats: 1 })
    == "AS1320 VP1550(loop_test) AS1820 VP2050 AS2370 VP2600(loop_test)"
}

test "a break needs a quick return whose wait is within 25 ms of the one before the test" {
  (at, expected) = each(
    (1925, "AS1925 VP2105"),
    (1926, "AS1926 VP2106(loop_break)"),
    (1974, "AS1974 VP2154(loop_break)"),
    (1975, "AS1975 VP2155"),
  )
  expect after_first_beat(atrial([1360, at]), 2200, Settings { loop_beats: 1 })
    == "AS1360 VP1590(loop_test) {expected}"
}

test "a return that agrees with the test's wait, but isn't quick, brings no break" {
  expect after_first_beat(atrial([1390, 2020]), 2200, Settings { loop_beats: 1 })
    == "AS1390 VP1620(loop_test) AS2020 VP2200"
}

test "a break's pvarp is loop-window, for that beat alone" {
  (third, fourth, expected) = each(
    (2449, 3349, "AR2449 AP2870 VP3050 AR3349"),
    (2450, 2930, "AS2450 VP2630 AS2930 VP3180(loop_test)"),
  )
  expect after_first_beat(atrial([1320, 1870, third, fourth]), 3349, Settings { loop_beats: 1 })
    == "AS1320 VP1550(loop_test) AS1870 VP2050(loop_break) {expected}"
}

test "a VS cancels a break, and has the usual pvarp" {
  signals = atrial([1320, 1870, 2349]) + [(2049, Chamber.ventricle)]
  expect after_first_beat(signals, 2600, Settings { loop_beats: 1 })
    == "AS1320 VP1550(loop_test) AS1870 VS2049 AS2349 VP2549"
}

test "signals that aren't events don't disturb a test or a break" {
  signals = atrial([1200, 1320, 1400, 1600, 1700, 1870])
    + [(1560, Chamber.ventricle), (1710, Chamber.ventricle)]
  expect after_first_beat(signals, 2050, Settings { loop_beats: 1 })
    == "AR1200 AS1320 AR1400 VP1550(loop_test) Vb1560 Ab1600 AR1700 VR1710 AS1870 VP2050(loop_break)"
}

test "an atrial pulse waits for ncap after the latest AR, and the ventricle's keeps its time" {
  (signals, expected) = each(
    (atrial([1220]), "AR1220 AP1820 VP2000"),
    (atrial([1221]), "AR1221 AP1821 VP2000"),
    (atrial([1230, 1290]), "AR1230 AR1290 AP1890 VP2000"),
  )
  expect after_first_beat(signals, 2000, Settings { ncap: 600 }) == expected
}

test "ncap runs on through a ventricular event" {
  expect channel([(900, :atrium)], 2000, Settings { ncap: 1000 })
    == "AP820 AR900 VP1000 AP1900 VP2000"
  expect channel([(900, :atrium), (950, :ventricle)], 2000, Settings { ncap: 1000 })
    == "AP820 AR900 VS950 AP1900 VP1950"
}

test "a blanked signal or a VR doesn't start ncap" {
  expect after_first_beat([(1099, :atrium), (1200, :ventricle)], 2000, Settings { ncap: 750 })
    == "Ab1099 VR1200 AP1820 VP2000"
}

test "while a pulse waits for ncap, an AS or a VS cancels it, and an AR makes it wait longer" {
  (signal, pvarp, expected) = each(
    ((1830, Chamber.atrium), 830, "AS1830 VP2000"),
    ((1830, Chamber.ventricle), 830, "VS1830"),
    ((1830, Chamber.atrium), 831, "AR1830 AP1930 VP2000"),
  )
  expect after_first_beat([(1750, :atrium), signal], 2000, Settings { ncap: 100, pvarp })
    == "AR1750 {expected}"
}

test "a pulse that ncap would leave less than 30 ms before the ventricle's is left out" {
  (ncap, expected) = each(
    (770, "AP1970 VP2000 AP2820 VP3000"),
    (771, "VP2000 AP2820 VP3000"),
    (800, "VP2000 AP2820 VP3000"),
    (801, "VP2000 AP2820 VP3000"),
    (1700, "VP2000 AP2900 VP3000"),
    (1 << 56, "VP2000 VP3000"),
  )
  expect after_first_beat(atrial([1200]), 3000, Settings { ncap }) == "AR1200 {expected}"
}

test "an av-delay below 30 ms is kept, unless ncap would put the pulse off" {
  (ncap, expected) = each((780, "AP1980 VP2000"), (781, "VP2000"))
  expect channel(atrial([1200]), 2000, Settings { av_delay: 20, ncap })
    == "AP980 VP1000 AR1200 {expected}"
}

test "the upper rate can still leave less than 30 ms, if ncap adds nothing to its wait" {
  (ncap, expected) = each((300, "AP600 VP620"), (301, "VP620"))
  signals: [Signal] = [(100, :atrium), (120, :ventricle), (300, :atrium)]
  expect channel(signals, 620, Settings { lower_rate: 120, ncap }) == "AS100 VS120 AR300 {expected}"
}

test "ncap isn't blamed for a pulse that the upper rate leaves no room for" {
  settings = Settings { lower_rate: 120, pavb: 0, ncap: 600 }
  signals: [Signal] = [(320, :ventricle), (500, :atrium)]
  expect channel(signals, 820, settings) == "AP320 VS320 AR500 VP820"
  expect markers_after(settings, signals, 820).all(marker => not marker.lacks_atrial_pulse)
}
