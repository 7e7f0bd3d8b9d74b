// These tests show some of the limits that README.md gives, so that it stays true.
import ./heart { Heart }
import ./printouts
import ./samples { Sample }
import ./settings { Settings }
import ./strip
import ./sweep { Axis }

fn sweep_cell(heart: Heart, settings: Settings) -> Text {
  axis = Axis { setting: :av_delay, values: [settings.av_delay] }
  printouts.table_cells(sweep.draw(heart, settings, [axis], 9000))[0].text
}

test "there's no loop test if the echo is slow, or if the device senses its own pulses" {
  settings = each(
    Settings { loop_beats: 4, loop_window: 300 },
    Settings { loop_beats: 4, blanking: 0, vrp: 0 },
  )
  page = strip.draw(Sample.echo.heart(), settings, 9000)
  expect page.contains("Runaway pacing   8 laps") and page.contains("Loop tests       0\n")
}

test "a run can be clean while the device takes its own pulses for beats" {
  settings = Settings { lower_rate: 90, av_delay: 100, blanking: 0, vrp: 0 }
  expect strip.draw(Sample.healthy.heart(), settings, 9000).count("its own pulse for a beat") == 13
  expect sweep_cell(Sample.healthy.heart(), settings) == "ok"
}

test "a pulse that a healthy heart's own wave meets before it spreads is a missed capture" {
  expect sweep_cell(Sample.healthy.heart(), Settings { av_delay: 140 }) == "M11"
}

test "a last pulse is called missed if its wave needs more than 500 ms past the end to spread" {
  var heart = Sample.own.heart()
  heart.ventricular_lead.cell = 15
  settings = Settings { av_delay: 210 }
  expect strip.draw(heart, settings, 8000).contains("  7.986 s  VP!  missed capture")
  expect strip.draw(heart, settings, 9000).contains("Missed captures  0 of 16\n")
}
