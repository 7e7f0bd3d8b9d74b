// Puts settings and findings into words.
import unicode
import ./defences { Defence }
import ./findings { Annotation, Findings }
import ./heart { Tick, ticks_per_second }
import ./loops { Loop }
import ./pacemaker { Marker }
import ./settings { Setting, Settings }

pub fn seconds(tick: Tick) -> Text {
  "{tick / ticks_per_second}.{(tick % ticks_per_second).zero_pad(3)} s"
}

pub fn settings_table() -> Text {
  var rows: List<List<Text>> = [["setting", "default", "range", "meaning"]]
  for setting in Setting.all {
    value = "{Settings {}.get(setting)} {setting.unit}"
    rows.push([setting.label(), value, setting.range(), setting.meaning])
  }

  unicode.format_table(rows, [])
}

// The values of these settings, in the form that `--set` takes. A defence's setting is left out if
// it's at its default.
pub fn settings_lines(settings: Settings, fixed: [Setting]) -> Text {
  shown = fixed.filter(
    setting => not setting.is_defence() or settings.get(setting) != Settings {}.get(setting)
  )
  words = shown.map(setting => "{setting.label()}={settings.get(setting)}")
  shown_lines = words.chunks(5).map(line => line.join(" ") + "\n")
  shown_lines.join("")
}

// What's worth saying about a marker, if anything.
pub fn note(annotation: Annotation) -> Text? {
  marker = annotation.marker
  match annotation.meaning {
    :missed(miss) => "missed capture: {miss.reason}"
    :ignored => "ignored beat: the {marker.chamber.name} beat during {period(marker)}"
    :followed_echo => "echo from the ventricle, taken for an atrial beat"
    :blocked_echo => "echo from the ventricle, blocked by {period(marker)}"
    :evoked if marker.kind == :sensed => "the device took the response to its own pulse for a beat"
    :captured | :heard | :evoked => none
  }
}

pub fn defence_note(defence: Defence, settings: Settings) -> Text {
  pvarp = defences.pvarp(defence, settings)
  match defence {
    :early_beat => "early beat: pvarp is {pvarp} ms"
    :loop_test => "loop test: put off by {defences.test_delay} ms"
    :loop_break => "loop break: pvarp is {pvarp} ms"
  }
}

pub fn ncap_note(delay: Tick) -> Text { "ncap: put off by {delay} ms" }

pub const left_out_note = "ncap: atrial pulse left out"
pub const own_loop_note = "the heart would keep this loop going by itself"

fn period(marker: Marker) -> Str {
  if marker.kind == :blanked { "a blanking period" } else { "a refractory period" }
}

pub fn summary(findings: Findings, settings: Settings) -> Text {
  totals = findings.totals()
  runaways = findings.runaways.map(runaway => describe(runaway))
  var lines: List<Text> = [
    "Missed captures  {totals.missed} of {totals.pulses}",
    "Ignored beats    {totals.ignored}",
    "Echoes followed  {totals.followed_echoes} of {totals.echoes}",
    "Runaway pacing   {if runaways.is_empty() { "none" } else { runaways.join("\n                 ") }}",
  ]
  if settings.loop_beats > 0 {
    lines.push("Loop tests       {totals.loop_tests}")
    lines.push("Loop breaks      {totals.loop_breaks}")
  }

  if totals.left_out > 0 { lines.push("Pulses left out  {totals.left_out}") }

  lines.join("\n") + "\n"
}

fn describe(runaway: Loop) -> Text {
  span = "from {seconds(runaway.start())} to {seconds(runaway.end())}"
  "{runaway.laps.size} laps at {runaway.rate().to_fixed(0)}/min, {span}"
}

expect seconds(4007) == "4.007 s"
