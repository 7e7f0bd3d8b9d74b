// These tests put whole hearts under the defences. pacemaker.tests tries the device on its own.
import ./printouts { heading, sweep_legend }
import ./samples { Sample, beats_at, unjoined }
import ./strip
import ./sweep { Axis }

test "a longer pvarp after an early beat blocks the echo that would start a runaway" {
  page = strip.draw(Sample.echo.heart(), Settings { pvc_pvarp: 400 }, 6000)
  expect printouts.prose(page) == """
    {heading()}
    pvc-pvarp=400
      4.110 s  VS  early beat: pvarp is 400 ms
      4.476 s  AR^  echo from the ventricle, blocked by a refractory period
    Missed captures  0 of 7
    Ignored beats    0
    Echoes followed  0 of 1
    Runaway pacing   none
    """
}

test "a defence's note comes after another on the same marker" {
  listening = Settings { blanking: 0, vrp: 0, pvc_pvarp: 301 }
  expect strip.draw(Sample.early_beat.heart(), listening, 1100).contains("""
      1.000 s  VS  the device took the response to its own pulse for a beat
      1.000 s  VS  early beat: pvarp is 301 ms
    """)
}

test "a fast atrium is tested, and loses no beat" {
  heart = unjoined("rhythm atrium:first every=522")
  expect printouts.prose(strip.draw(heart, Settings { loop_beats: 4 }, 6000)) == """
    {heading()}
    loop-beats=4
      2.859 s  VP  loop test: put off by 50 ms
      5.469 s  VP  loop test: put off by 50 ms
    Missed captures  0 of 11
    Ignored beats    0
    Echoes followed  0 of 0
    Runaway pacing   none
    Loop tests       2
    Loop breaks      0
    """
}

test "a runaway is tested, and then broken" {
  expect printouts.prose(strip.draw(Sample.echo.heart(), Settings { loop_beats: 4 }, 9000)) == """
    {heading()}
    loop-beats=4
      4.476 s  AS^  echo from the ventricle, taken for an atrial beat
      6.709 s  VP  loop test: put off by 50 ms
      7.209 s  VP  loop break: pvarp is 400 ms
      7.530 s  AR^  echo from the ventricle, blocked by a refractory period
    Missed captures  0 of 13
    Ignored beats    0
    Echoes followed  6 of 7
    Runaway pacing   5 laps at 118/min, from 4.656 s to 7.209 s
    Loop tests       1
    Loop breaks      1
    """
}

test "an uneven atrium is taken for a loop if its waits differ by 24 ms, and not by 25" {
  beats = beats_at([300, 850, 1400, 2025, 2575, 3125, 3749, 4299, 4849])
  heart = unjoined(beats)
  page = strip.draw(heart, Settings { loop_beats: 2, loop_window: 450 }, 6000)
  expect printouts.prose(page) == """
    {heading()}
    loop-beats=2 loop-window=450
      1.630 s  VP  loop test: put off by 50 ms
      3.355 s  VP  loop test: put off by 50 ms
      3.929 s  VP  loop break: pvarp is 450 ms
      4.299 s  AR?  ignored beat: the atrium beat during a refractory period
    Missed captures  0 of 11
    Ignored beats    1
    Echoes followed  0 of 0
    Runaway pacing   none
    Loop tests       2
    Loop breaks      1
    """
}

test "a test near the upper rate can cost a beat" {
  heart = unjoined("rhythm atrium:first every=505")
  expect strip.draw(heart, Settings {}, 4000).contains("Ignored beats    0\n")
  expect strip.draw(heart, Settings { loop_beats: 4 }, 4000)
    .contains("  3.554 s  AR?  ignored beat")
}

test "a blocked echo keeps a second beat from being early, so that one can start a runaway" {
  heart = Sample.echo.heart("extra ventricle:last at=4700")
  page = strip.draw(heart, Settings { pvc_pvarp: 400 }, 7500)
  expect page.count("early beat") == 1 and page.contains("4 laps at 120/min, from 5.211 s")
}

test "a sweep shows what each defence does for a runaway" {
  axes = [
    Axis { setting: :pvc_pvarp, values: [0, 366, 367] },
    Axis { setting: :loop_beats, values: [0, 2, 8] },
  ]
  expect sweep.draw(Sample.echo.heart(), Settings {}, axes, 12_000) == """
    {heading()}

               loop-beats
    pvc-pvarp  0           2      8
    0          R14 E16     E4 B1  R9 E10 B1
    366        R14 E16     E4 B1  R9 E10 B1
    367        ok          ok     ok

    {sweep_legend}
    B loop breaks

    Clean runs  3 of 9, each 12.000 s long

    """
}

test "a blanked atrial beat doesn't keep a VS from being early" {
  heart = unjoined(beats_at([1130, 1850], [1500]))
  axes = [
    Axis { setting: :pvab, values: [130, 131] },
    Axis { setting: :pvc_pvarp, values: [0, 400] },
  ]
  expect sweep.draw(heart, Settings {}, axes, 3000) == """
    lower-rate=60 upper-rate=120 av-delay=180 pvarp=300 vrp=250
    blanking=60 pavb=30 atrial-output=2500 ventricular-output=2500

          pvc-pvarp
    pvab  0          400
    130   I1         I1
    131   I1         I2

    {sweep_legend}

    Clean runs  0 of 4, each 3.000 s long

    """
}

test "a loop is only broken if its returns are quick and the lower rate leaves room for a test" {
  var heart = Sample.echo.heart()
  heart.rhythms.clear()
  heart.extra_beats[0].at = 100
  axes = [
    Axis { setting: :lower_rate, values: [60, 109, 110] },
    Axis { setting: :loop_window, values: [315, 400] },
  ]
  expect sweep.draw(heart, Settings { loop_beats: 3 }, axes, 5000) == """
    upper-rate=120 av-delay=180 pvarp=300 vrp=250 blanking=60
    pvab=100 pavb=30 atrial-output=2500 ventricular-output=2500 loop-beats=3

                loop-window
    lower-rate  315          400
    60          R8 E10       R4 E5 B1
    109         R8 E10       E8 M1 B1
    110         R8 E10       R8 E10

    {sweep_legend}
    B loop breaks

    Clean runs  0 of 6, each 5.000 s long

    """
}

test "a break alone keeps a run from being clean, and a test alone doesn't" {
  heart = unjoined(beats_at([300, 850, 1450]))
  base = Settings { loop_window: 450 }
  page = sweep.draw(heart, base, [Axis { setting: :loop_beats, values: [1, 2] }], 2000)
  expect printouts.table_cells(page).map(cell => cell.text) == ["B1", "ok"]
  expect page.contains("Clean runs  1 of 2,")
  expect strip.draw(heart, Settings { ..base, loop_beats: 2 }, 2000).contains("Loop tests       1")
}
