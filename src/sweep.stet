// Runs one heart under every combination of some settings' values, and tabulates what went wrong.
import parallel
import unicode
import ./findings { Findings, Totals }
import ./heart { Heart, Tick }
import ./report
import ./settings { Setting, Settings }
import ./simulation

// A setting and the values to try, each of which is in its range.
pub data Axis { setting: Setting, values: List<Int> }

// These are the two timers that decide whether an echo is followed, and when.
pub const default_axes: List<Axis> = [
  Axis { setting: :av_delay, values: [120, 160, 200, 240] },
  Axis { setting: :pvarp, values: [200, 250, 300, 350, 400, 450] },
]

const legend = """
  R laps of runaway pacing   E echoes followed   I ignored beats   M missed captures
  ok none of those   - not run, because the settings contradict each other
  """

// Reads values such as `250`, `200,250,400` or `200..400:50`, which may be mixed.
pub fn parse_values(text: Str) -> List<Int>? {
  var values = List<Int>()
  for part in text.split(',') { values.append(try parse_range(part)) }
  values
}

fn parse_range(text: Str) -> List<Int>? {
  (start, rest) = text.cut_text("..")
  first = try Size.of(try start.to_int())
  tail = rest else return [first]
  (end, some(stride)) = tail.cut(':') else return none
  last = try Size.of(try end.to_int())
  step = try stride.to_int()
  if last < first or step < 1 { return none }
  List.filled_by((last - first) / step + 1, index => first + index * step)
}

// The last axis changes fastest.
fn combinations(base: Settings, axes: [Axis]) -> List<Settings> {
  var all: List<Settings> = [base]
  for axis in axes {
    all = all.flat_map(partial => axis.values.map(value => {
      partial.changed(axis.setting, value) else panic("an axis has a value that's out of range")
    }))
  }

  all
}

type Outcome = not_run | clean | faulty(faults: Text, totals: Totals)

fn try_settings(heart: Heart, settings: Settings, ticks: Tick) -> Outcome {
  if settings.conflict() is not none { return :not_run }
  outcome(findings.find(simulation.record(heart, settings, ticks, (_, _) => {}), heart))
}

fn outcome(found: Findings) -> Outcome {
  totals = found.totals()
  counts = [
    ("R", found.runaways.sum(runaway => runaway.laps.size)),
    ("E", totals.followed_echoes),
    ("I", totals.ignored),
    ("M", totals.missed),
    ("B", totals.loop_breaks),
    ("L", totals.left_out),
  ]
  faults = counts.filter(((_, count)) => count > 0).map(((letter, count)) => "{letter}{count}")
  if faults.is_empty() { :clean } else { :faulty(faults.join(" "), totals) }
}

fn Outcome.cell(self) -> Text {
  match self {
    :not_run => "-"
    :clean => "ok"
    :faulty(faults, _) => faults
  }
}

// The rarer letters are only explained if a cell has them.
fn legend_for(outcomes: [Outcome]) -> Text {
  var key: Text = legend
  if outcomes.any(result => result is :faulty(_, totals) and totals.loop_breaks > 0) {
    key.add("\nB loop breaks")
  }

  if outcomes.any(result => result is :faulty(_, totals) and totals.left_out > 0) {
    key.add("\nL atrial pulses left out")
  }

  key
}

// The last axis runs across the table, and the others run down it.
pub fn draw(heart: Heart, base: Settings, axes: [Axis], ticks: Tick) -> Text {
  require not axes.is_empty(), axes.all(axis => not axis.values.is_empty())

  trials = combinations(base, axes)
  outcomes = parallel.map(trials, settings => try_settings(heart, settings, ticks))

  down = axes[..axes.size - 1]
  across = axes[axes.size - 1]
  width = across.values.size
  var rows: List<List<Text>> = [
    down.map(_ => "") + [across.setting.label()],
    down.map(axis => axis.setting.label()) + across.values.map(value => "{value}"),
  ]
  for start in 0..trials.size by width {
    labels = down.map(axis => "{trials[start].get(axis.setting)}")
    rows.push(labels + outcomes[start..start + width].map(result => result.cell()))
  }

  fixed = Setting.all.filter(setting => not axes.any(axis => axis.setting == setting))
  runs = outcomes.count(result => result != :not_run)
  clean = outcomes.count(result => result == :clean)
  verdict = "Clean runs  {clean} of {runs}, each {report.seconds(ticks)} long"
  key = legend_for(outcomes)
  "{report.settings_lines(base, fixed)}\n{unicode.format_table(rows, [])}\n{key}\n\n{verdict}\n"
}
