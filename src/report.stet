// Puts times, settings and a run's summary into words.
import unicode
import ./findings { Findings }
import ./heart { Tick, ticks_per_second }
import ./loops { Loop }
import ./settings { Setting, Settings }

pub fn seconds(tick: Tick) -> Text {
  "{tick / ticks_per_second}.{(tick % ticks_per_second).zero_pad(3)} s"
}

pub fn settings_table() -> Text {
  var rows: List<List<Text>> = [["setting", "default", "range", "meaning"]]
  for setting in Setting.all {
    value = "{Settings {}.get(setting)} {setting.unit}"
    rows.push([setting.label(), value, setting.range(), setting.meaning])
  }

  unicode.format_table(rows, [])
}

// The values of these settings, in the form that `--set` takes. A defence's setting is left out if
// it's at its default.
pub fn settings_lines(settings: Settings, fixed: [Setting]) -> Text {
  shown = fixed.filter(
    setting => not setting.is_defence() or settings.get(setting) != Settings {}.get(setting)
  )
  words = shown.map(setting => "{setting.label()}={settings.get(setting)}")
  shown_lines = words.chunks(5).map(line => line.join(" ") + "\n")
  shown_lines.join("")
}

pub fn summary(findings: Findings, settings: Settings) -> Text {
  totals = findings.totals()
  runaways = findings.runaways.map(runaway => describe(runaway))
  var lines: List<Text> = [
    "Missed captures  {totals.missed} of {totals.pulses}",
    "Ignored beats    {totals.ignored}",
    "Echoes followed  {totals.followed_echoes} of {totals.echoes}",
    "Runaway pacing   {if runaways.is_empty() { "none" } else { runaways.join("\n                 ") }}",
  ]
  if settings.loop_beats > 0 {
    lines.push("Loop tests       {totals.loop_tests}")
    lines.push("Loop breaks      {totals.loop_breaks}")
  }

  if totals.left_out > 0 { lines.push("Pulses left out  {totals.left_out}") }

  lines.join("\n") + "\n"
}

fn describe(runaway: Loop) -> Text {
  span = "from {seconds(runaway.start())} to {seconds(runaway.end())}"
  "{runaway.laps.size} laps at {runaway.rate().to_fixed(0)}/min, {span}"
}

expect seconds(4007) == "4.007 s"
