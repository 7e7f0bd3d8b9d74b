// These tests tell the loops that the heart would keep going by itself from the device's runaways.
import ./heart { Heart, Tick }
import ./printouts
import ./samples { Sample }
import ./settings { Settings }
import ./strip
import ./sweep { Axis }

const followed = "AS^  echo from the ventricle, taken for an atrial beat"
const own_loop = "VP  the heart would keep this loop going by itself"

fn cells(heart: Heart, axis: Axis, ticks: Tick) -> List<Text> {
  printouts.table_cells(sweep.draw(heart, Settings {}, [axis], ticks)).map(cell => cell.text)
}

test "the heart's own loop gets a note, and its echoes are like any others" {
  page = strip.draw(Sample.own.heart(), Settings {}, 3000)
  expect printouts.prose(page) == """
    lower-rate=60 upper-rate=120 av-delay=180 pvarp=300 vrp=250
    blanking=60 pvab=100 pavb=30 atrial-output=2500 ventricular-output=2500
      0.665 s  {followed}
      1.212 s  {followed}
      1.759 s  {followed}
      2.306 s  {followed}
      2.486 s  {own_loop}
      2.853 s  {followed}
    Missed captures  0 of 5
    Ignored beats    0
    Echoes followed  5 of 5
    Runaway pacing   none
    """
  expect not page.contains("RUNAWAY")
}

test "a sweep counts no laps of the heart's own loop" {
  expect cells(Sample.own.heart(), Axis { setting: :pvarp, values: [300, 400] }, 9000)
    == ["E16", "ok"]
}

test "the same loop is the device's if the node is too tired to carry it" {
  var tired = Sample.own.heart()
  tired.strands[1].recovery = 700
  expect cells(tired, Axis { setting: :av_delay, values: [120, 180] }, 9000)
    == ["R17 E17", "R15 E16"]
}
