import ./samples { Sample }
import ./settings { Settings }
import ./simulation

fn findings_of(heart: Heart, settings: Settings, ticks: Tick) -> Findings {
  find(simulation.record(heart, settings, ticks, (_, _) => {}), heart)
}

fn Findings.between(self, from: Tick, to: Tick) -> Text {
  inside = @annotations.filter(annotation => from <= annotation.marker.tick < to)
  inside.map(annotation => "{annotation.marker.label()} {annotation.meaning}").join(", ")
}

test "a healthy heart has nothing to report" {
  findings = findings_of(Sample.healthy.heart(), Settings {}, 2000)
  expect findings.between(0, 1500) == "AS heard, VS heard"
  expect findings.totals()
    == Totals { pulses: 0, missed: 0, ignored: 0, echoes: 0, followed_echoes: 0 }
}

test "a beat that's lost in blanking leads to a missed capture" {
  findings = findings_of(Sample.early_beat.heart(), Settings {}, 5000)

  // The missed pulse still forces the one cell under its lead to fire.
  expect findings.between(1800, 2100)
    == "AP captured, Ab evoked, Vb ignored, VP missed(not_recovered), Vb evoked"
  expect findings.between(4100, 4500) == "AR ignored"
  expect findings.totals()
    == Totals { pulses: 9, missed: 1, ignored: 2, echoes: 0, followed_echoes: 0 }
}

test "an echo is followed if it outlasts pvarp, and isn't an ignored beat if it doesn't" {
  heart = Sample.echo.heart()
  expect findings_of(heart, Settings {}, 4600).between(4000, 4600) == "VS heard, AS followed_echo"

  blocked = findings_of(heart, Settings { pvarp: 400 }, 4600)
  expect blocked.between(4000, 4600) == "VS heard, AR blocked_echo"
  expect blocked.totals()
    == Totals { pulses: 5, missed: 0, ignored: 0, echoes: 1, followed_echoes: 0 }
}

test "a pulse's wave that circles back to its lead is a new beat" {
  ring = """
    pathway ring cells=40 delay=10 recovery=200
    join ventricle:last ring:first one-way
    join ring:last ventricle:first one-way
    """
  findings = findings_of(Sample.early_beat.heart(ring), Settings {}, 1700)
  expect findings.between(1000, 1700) == "VP captured, Vb evoked, VS heard"
}
