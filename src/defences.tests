// These tests put whole hearts under the defences. pacemaker.tests tries the device on its own.
import ./description
import ./printouts
import ./samples { Sample }
import ./strip

test "a longer pvarp after an early beat blocks the echo that would start a runaway" {
  page = strip.draw(Sample.echo.heart(), Settings { pvc_pvarp: 400 }, 6000)
  expect printouts.prose(page) == """
    lower-rate=60 upper-rate=120 av-delay=180 pvarp=300 vrp=250
    blanking=60 pvab=100 pavb=30 atrial-output=2500 ventricular-output=2500
    pvc-pvarp=400
      4.110 s  VS  early beat: pvarp is 400 ms
      4.476 s  AR^  echo from the ventricle, blocked by a refractory period
    Missed captures  0 of 7
    Ignored beats    0
    Echoes followed  0 of 1
    Runaway pacing   none
    """
}

test "a defence's note comes after another on the same marker" {
  listening = Settings { blanking: 0, vrp: 0, pvc_pvarp: 301 }
  expect strip.draw(Sample.early_beat.heart(), listening, 1100).contains("""
      1.000 s  VS  the device took the response to its own pulse for a beat
      1.000 s  VS  early beat: pvarp is 301 ms
    """)
}

// Two chambers with nothing between them, and these lines to make them beat.
fn unjoined(beats: Str) -> Text {
  """
    atrium atrium cells=20 delay=4 recovery=220
    ventricle ventricle cells=20 delay=3 recovery=280
    {beats}
    lead atrium:6
    lead ventricle:16
    """
}

test "a fast atrium is tested, and loses no beat" {
  heart = description.parse(unjoined("rhythm atrium:first every=522"))
  expect printouts.prose(strip.draw(heart, Settings { loop_beats: 4 }, 6000)) == """
    lower-rate=60 upper-rate=120 av-delay=180 pvarp=300 vrp=250
    blanking=60 pvab=100 pavb=30 atrial-output=2500 ventricular-output=2500
    loop-beats=4
      2.859 s  VP  loop test: put off by 50 ms
      5.469 s  VP  loop test: put off by 50 ms
    Missed captures  0 of 11
    Ignored beats    0
    Echoes followed  0 of 0
    Runaway pacing   none
    Loop tests       2
    Loop breaks      0
    """
}

test "a runaway is tested, and then broken" {
  expect printouts.prose(strip.draw(Sample.echo.heart(), Settings { loop_beats: 4 }, 9000)) == """
    lower-rate=60 upper-rate=120 av-delay=180 pvarp=300 vrp=250
    blanking=60 pvab=100 pavb=30 atrial-output=2500 ventricular-output=2500
    loop-beats=4
      4.476 s  AS^  echo from the ventricle, taken for an atrial beat
      6.709 s  VP  loop test: put off by 50 ms
      7.209 s  VP  loop break: pvarp is 400 ms
      7.530 s  AR^  echo from the ventricle, blocked by a refractory period
    Missed captures  0 of 13
    Ignored beats    0
    Echoes followed  6 of 7
    Runaway pacing   5 laps at 118/min, from 4.656 s to 7.209 s
    Loop tests       1
    Loop breaks      1
    """
}

test "an uneven atrium is taken for a loop if its waits differ by 24 ms, and not by 25" {
  beats = [300, 850, 1400, 2025, 2575, 3125, 3749, 4299, 4849].map(at => "extra atrium:6 at={at}")
  heart = description.parse(unjoined(beats.join("\n")))
  page = strip.draw(heart, Settings { loop_beats: 2, loop_window: 450 }, 6000)
  expect printouts.prose(page) == """
    lower-rate=60 upper-rate=120 av-delay=180 pvarp=300 vrp=250
    blanking=60 pvab=100 pavb=30 atrial-output=2500 ventricular-output=2500
    loop-beats=2 loop-window=450
      1.630 s  VP  loop test: put off by 50 ms
      3.355 s  VP  loop test: put off by 50 ms
      3.929 s  VP  loop break: pvarp is 450 ms
      4.299 s  AR?  ignored beat: the atrium beat during a refractory period
    Missed captures  0 of 11
    Ignored beats    1
    Echoes followed  0 of 0
    Runaway pacing   none
    Loop tests       2
    Loop breaks      1
    """
}
