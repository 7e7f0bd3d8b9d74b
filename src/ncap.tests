// These tests put whole hearts under ncap. pacemaker.tests tries the device on its own.
import ./heart { Heart, Tick }
import ./printouts { heading, sweep_legend }
import ./runs { recorded }
import ./samples { Sample, beats_at, unjoined }
import ./settings { Settings }
import ./strip
import ./sweep { Axis }
import ./trials { Trial, trial_ticks }

// With these, the atrium is due to be paced 195 ms after the echo in echo.heart.
const competing = Settings { lower_rate: 80, av_delay: 220 }

// The pulses and sensed beats from tick `from` on.
fn events(heart: Heart, settings: Settings, from: Tick, ticks: Tick) -> Text {
  markers = recorded(heart, settings, ticks).entries.map(entry => entry.marker)
  shown = markers.filter(marker => marker.is_event() and marker.tick >= from)
  shown.map(marker => "{marker.label()}{marker.tick}").join(" ")
}

test "a pulse that waits after a blocked echo captures, and there's no runaway" {
  settings = Settings { ..competing, pvc_pvarp: 400, ncap: 300 }
  expect printouts.prose(strip.draw(Sample.echo.heart(), settings, 6000)) == """
    {heading("lower-rate=80 av-delay=220")}
    pvc-pvarp=400 ncap=300
      4.105 s  VS  early beat: pvarp is 400 ms
      4.440 s  AR^  echo from the ventricle, blocked by a refractory period
      4.740 s  AP  ncap: put off by 105 ms
    Missed captures  0 of 14
    Ignored beats    0
    Echoes followed  0 of 1
    Runaway pacing   none
    """
  expect events(Sample.echo.heart(), settings, 4000, 5000) == "VS4105 AP4740 VP4855"
  expect events(Sample.echo.heart(), Settings { ..settings, ncap: 0 }, 4000, 5000)
    == "VS4105 AP4635 VP4855"
}

test "a pulse that doesn't wait long enough misses, and ncap's note comes last" {
  settings = Settings { ..competing, pvarp: 400, loop_window: 450, ncap: 200 }
  expect printouts.prose(strip.draw(Sample.echo.heart(), settings, 5000)) == """
    {heading("lower-rate=80 av-delay=220 pvarp=400")}
    loop-window=450 ncap=200
      4.440 s  AR^  echo from the ventricle, blocked by a refractory period
      4.640 s  AP!  missed capture: the cell under the lead hadn't recovered
      4.640 s  AP!  ncap: put off by 5 ms
    Missed captures  1 of 12
    Ignored beats    0
    Echoes followed  0 of 1
    Runaway pacing   none
    """
}

test "ncap keeps both defences from being undone, and doesn't spoil a clean run" {
  axes = [
    Axis { setting: :pvc_pvarp, values: [0, 400] },
    Axis { setting: :ncap, values: [0, 200, 300] },
  ]
  expect sweep.draw(Sample.echo.heart(), Settings { ..competing, loop_beats: 4 }, axes, 12_000)
    == """
      {heading("lower-rate=80 av-delay=220")}
      loop-beats=4

                 ncap
      pvc-pvarp  0              200            300
      0          R10 E12 M2 B2  R10 E12 M2 B2  R5 E6 B1
      400        R10 E10 M3 B2  R10 E10 M3 B2  ok

      {sweep_legend}
      B loop breaks

      Clean runs  1 of 6, each 12.000 s long

      """
}

test "too long an ncap leaves the pulse out, and the runaway starts after all" {
  axes = [Axis { setting: :ncap, values: [0, 300, 385, 386] }]
  page = sweep.draw(Sample.echo.heart(), Settings { ..competing, pvc_pvarp: 400 }, axes, 9000)
  expect printouts.table_cells(page).map(cell => cell.text) == ["R7 E8 M1", "ok", "ok", "R7 E8 L1"]
}

// The atrium recovers quickly, so that it can beat soon after a pulse, and be paced soon after
// that.
fn beating(atrial: [Tick], ventricular: [Tick]) -> Heart {
  unjoined(beats_at(atrial, ventricular), atrial_recovery: 150)
}

const brisk = Settings { lower_rate: 100, ncap: 300 }

const ignored = "AR?  ignored beat: the atrium beat during a refractory period"

test "a pulse that's due just as ncap ends has no note, and one that's due a tick sooner has" {
  expect printouts.prose(strip.draw(beating([720, 1321, 2040], []), brisk, 3000)) == """
    {heading("lower-rate=100")}
    ncap=300
      0.720 s  {ignored}
      1.321 s  {ignored}
      1.621 s  AP  ncap: put off by 1 ms
      2.040 s  {ignored}
      2.340 s  AP  ncap: put off by 120 ms
    Missed captures  0 of 9
    Ignored beats    3
    Echoes followed  0 of 0
    Runaway pacing   none
    """
}

test "a waiting pulse that an AS or a VS cancels has no note" {
  heart = beating([800, 1050, 2050], [2300])
  expect printouts.prose(strip.draw(heart, brisk, 3000)) == """
    {heading("lower-rate=100")}
    ncap=300
      0.800 s  {ignored}
      2.050 s  {ignored}
    Missed captures  0 of 7
    Ignored beats    2
    Echoes followed  0 of 0
    Runaway pacing   none
    """
  expect events(heart, brisk, 0, 3000)
    == "AP420 VP600 AS1050 VP1200 AP1620 VP1800 VS2300 AP2720 VP2900"
}

test "a note counts from when the upper rate would have let the pulse come" {
  expect printouts.prose(strip.draw(beating([100, 360, 1425, 1585], [120]), brisk, 3000)) == """
    {heading("lower-rate=100")}
    ncap=300
      0.360 s  {ignored}
      0.660 s  AP  ncap: put off by 60 ms
      1.425 s  {ignored}
      1.585 s  {ignored}
      1.885 s  AP  ncap: put off by 145 ms
    Missed captures  0 of 9
    Ignored beats    3
    Echoes followed  0 of 0
    Runaway pacing   none
    """
}

test "an AR before a ventricular pulse puts off the atrial pulse after it" {
  expect printouts.prose(strip.draw(beating([590], []), Settings { ..brisk, ncap: 500 }, 2000))
    == """
      {heading("lower-rate=100")}
      ncap=500
        0.590 s  {ignored}
        1.090 s  AP  ncap: put off by 70 ms
      Missed captures  0 of 6
      Ignored beats    1
      Echoes followed  0 of 0
      Runaway pacing   none
      """
}

test "the response to the lead's own pulse starts ncap, if it isn't blanked" {
  (blanking, expected) = each((60, "AP1020 VP1200"), (0, "AP1120 VP1200"))
  expect events(beating([], []), Settings { ..brisk, blanking, ncap: 700 }, 1000, 1300) == expected
}

test "a pulse that's left out is noted on its VP, and isn't a missed capture" {
  heart = beating([871], [])
  expect printouts.prose(strip.draw(heart, brisk, 2000)) == """
    {heading("lower-rate=100")}
    ncap=300
      0.871 s  {ignored}
      1.200 s  VP  ncap: atrial pulse left out
    Missed captures  0 of 5
    Ignored beats    1
    Echoes followed  0 of 0
    Runaway pacing   none
    Pulses left out  1
    """
  expect events(heart, brisk, 0, 2000) == "AP420 VP600 VP1200 AP1620 VP1800"
}

test "nothing was left out if an AS or a VS comes before the VP" {
  heart = each(beating([871, 1199], []), beating([871], [1199]))
  expect not strip.draw(heart, brisk, 2000).contains("left out")
}

test "the note of a pulse that's left out comes last, and the count follows the defences'" {
  page =
    strip.draw(beating([871], []), Settings { ..brisk, ventricular_output: 0, loop_beats: 4 }, 1300)
  expect page.contains("""
      1.200 s  VP!  missed capture: it didn't fire the cell under the lead
      1.200 s  VP!  ncap: atrial pulse left out
    """)
  expect page.ends_with("Loop breaks      0\nPulses left out  1\n")
}

test "each VP that comes alone for want of room has a note, and the summary counts them" {
  settings = Settings { ..competing, pvarp: 400, ncap: 450 }
  blocked = "AR^  echo from the ventricle, blocked by a refractory period"
  expect printouts.prose(strip.draw(Sample.echo.heart(), settings, 6000)) == """
    {heading("lower-rate=80 av-delay=220 pvarp=400")}
    ncap=450
      4.440 s  {blocked}
      4.855 s  VP  ncap: atrial pulse left out
      5.172 s  {blocked}
      5.605 s  VP  ncap: atrial pulse left out
      5.922 s  {blocked}
    Missed captures  0 of 12
    Ignored beats    0
    Echoes followed  0 of 3
    Runaway pacing   none
    Pulses left out  2
    """
}

test "a sweep tells a setting that stops atrial pacing from a real cure" {
  axes = [Axis { setting: :pvarp, values: [300, 400] }, Axis { setting: :ncap, values: [300, 450] }]
  expect sweep.draw(Sample.echo.heart(), Settings { ..competing, loop_beats: 2 }, axes, 9000) == """
    lower-rate=80 upper-rate=120 av-delay=220 vrp=250 blanking=60
    pvab=100 pavb=30 atrial-output=2500 ventricular-output=2500 loop-beats=2

           ncap
    pvarp  300    450
    300    E4 B1  E7 B2 L1
    400    ok     L6

    {sweep_legend}
    B loop breaks
    L atrial pulses left out

    Clean runs  1 of 4, each 9.000 s long

    """
}

type Hundreds = Int where 0 <= it <= 6

test "in any heart, each VP with no atrial event before it is noted, and counted in a sweep" (
  trial: Trial,
  ncap: Hundreds,
) {
  // The upper rate is above the lower, so only ncap can keep an atrial pulse from coming.
  settings = Settings { ..trial.settings(), ncap: 700 - 100 * ncap }
  labels = events(trial.heart(), settings, 0, trial_ticks).words().list()
  var alone = List<Text>()
  for index, label in labels {
    if label.starts_with("VP") and (index == 0 or labels[index - 1].starts_with("V")) {
      alone.push(label)
    }
  }

  notes = strip.draw(trial.heart(), settings, trial_ticks)
    .lines()
    .filter(line => line.ends_with("ncap: atrial pulse left out"))
    .map(line => "VP{line.trim().cut(' ').0.replace(".", "").to_int() else panic("no time")}")
  expect notes == alone

  axis = Axis { setting: :ncap, values: [settings.ncap] }
  cell = printouts.table_cells(sweep.draw(trial.heart(), settings, [axis], trial_ticks))[0].text
  expect if alone.is_empty() { not cell.contains("L") } else { cell.ends_with("L{alone.size}") }
}
