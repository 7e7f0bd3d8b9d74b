import ./heart { Chamber }
import ./runs { recorded }
import ./samples { Sample }
import ./settings { Settings }
import ./trials { Trial, trial_ticks }

fn findings_of(heart: Heart, settings: Settings, ticks: Tick) -> Findings {
  find(recorded(heart, settings, ticks), heart)
}

fn Findings.between(self, from: Tick, to: Tick) -> Text {
  inside = @annotations.filter(annotation => from <= annotation.marker.tick < to)
  inside.map(annotation => "{annotation.marker.label()} {annotation.meaning}").join(", ")
}

test "a healthy heart has nothing to report" {
  findings = findings_of(Sample.healthy.heart(), Settings {}, 2000)
  expect findings.between(0, 1500) == "AS heard, VS heard"
  expect findings.totals()
    == Totals { pulses: 0, missed: 0, ignored: 0, echoes: 0, followed_echoes: 0 }
}

test "a beat that's lost in blanking leads to a missed capture" {
  findings = findings_of(Sample.early_beat.heart(), Settings {}, 5000)
  expect findings.between(1800, 2100)
    == "AP captured, Ab evoked, Vb ignored, VP missed(not_recovered)"
  expect findings.between(4100, 4500) == "AR ignored"
  expect findings.totals()
    == Totals { pulses: 9, missed: 1, ignored: 2, echoes: 0, followed_echoes: 0 }
}

test "an echo is followed if it outlasts pvarp, and isn't an ignored beat if it doesn't" {
  heart = Sample.echo.heart()
  expect findings_of(heart, Settings {}, 4600).between(4000, 4600) == "VS heard, AS followed_echo"

  blocked = findings_of(heart, Settings { pvarp: 400 }, 4600)
  expect blocked.between(4000, 4600) == "VS heard, AR blocked_echo"
  expect blocked.totals()
    == Totals { pulses: 5, missed: 0, ignored: 0, echoes: 1, followed_echoes: 0 }
}

test "a pulse's wave that circles back to its lead is a new beat" {
  ring = """
    pathway ring cells=40 delay=10 recovery=200
    join ventricle:last ring:first one-way
    join ring:last ventricle:first one-way
    """
  findings = findings_of(Sample.early_beat.heart(ring), Settings {}, 1700)
  expect findings.between(1000, 1700) == "VP captured, Vb evoked, VS heard"
}

test "in any heart, the device's log matches what happened in the tissue" (trial: Trial) {
  heart = trial.heart()
  recording = recorded(heart, trial.settings(), trial_ticks)
  markers = recording.entries.map(entry => entry.marker)
  for chamber in Chamber.all {
    own = markers.filter(marker => marker.chamber == chamber)
    under_lead = recording.firings.filter(
      firing => firing.site == heart.lead(chamber) and firing.tick < trial_ticks
    )
    expect own.filter(marker => marker.kind != :paced).map(marker => marker.tick)
      == under_lead.map(firing => firing.tick)

    // The tissue never gets a pulse that the log leaves out.
    pulses = own.filter(marker => marker.kind == :paced).map(marker => marker.tick)
    expect recording.firings.all(
      firing => firing.wave.source != :pulse(chamber) or pulses.has(firing.wave.started)
    )
  }
}

test "in any heart, a pulse that's far too weak is never called captured" (trial: Trial) {
  weak = Settings { ..trial.settings(), atrial_output: 0, ventricular_output: 5 }
  totals = findings_of(trial.heart(), weak, trial_ticks).totals()
  expect totals.missed == totals.pulses
}

test "a heart with no way back from its ventricle has no echoes" (trial: Trial) {
  var heart = trial.heart()
  heart.joins.retain(join => join.from.strand <= join.to.strand)
  for edit join in heart.joins { join.is_one_way = true }
  findings = findings_of(heart, trial.settings(), trial_ticks)
  expect findings.totals().echoes == 0 and findings.runaways.is_empty()
}

test "a pulse's echo is counted when the ventricle's lead is right at a quick pathway" {
  bypass = """
    pathway bypass cells=160 delay=2 recovery=300
    join ventricle:16 bypass:first one-way
    join bypass:last atrium:last one-way
    """
  findings = findings_of(Sample.early_beat.heart(bypass), Settings {}, 1500)
  expect findings.between(1000, 1500) == "VP captured, Vb evoked, AS followed_echo"
}
