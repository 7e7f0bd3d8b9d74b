// Runs one heart under every combination of some settings' values, and tabulates what went wrong.
import parallel
import unicode
import ./findings { Totals }
import ./heart { Heart, Tick }
import ./report
import ./settings { Setting, Settings }
import ./simulation

// A setting and the values to try, each of which is in its range.
pub data Axis { setting: Setting, values: List<Int> }

// These are the two timers that decide whether an echo is followed, and when.
pub const default_axes: List<Axis> = [
  Axis { setting: :av_delay, values: [120, 160, 200, 240] },
  Axis { setting: :pvarp, values: [200, 250, 300, 350, 400, 450] },
]

// Reads values such as `250`, `200,250,400` or `200..400:50`, which may be mixed.
pub fn parse_values(text: Str) -> List<Int>? {
  var values = List<Int>()
  for part in text.split(',') { values.append(try parse_range(part)) }
  values
}

fn parse_range(text: Str) -> List<Int>? {
  (start, rest) = text.cut_text("..")
  first = try Size.of(try start.to_int())
  tail = rest else return [first]
  (end, some(stride)) = tail.cut(':') else return none
  last = try Size.of(try end.to_int())
  step = try stride.to_int()
  if last < first or step < 1 { return none }
  List.filled_by((last - first) / step + 1, index => first + index * step)
}

// The last axis changes fastest.
fn combinations(base: Settings, axes: [Axis]) -> List<Settings> {
  var all: List<Settings> = [base]
  for axis in axes {
    all = all.flat_map(partial => axis.values.map(value => {
      partial.changed(axis.setting, value) else panic("an axis has a value that's out of range")
    }))
  }

  all
}

// What spoils a run, in the order that a cell lists it. The legend only explains a rare fault if a
// cell has it.
table Fault      | letter: Str | meaning: Str             | is_rare: Bool {
  runaway_lap    | "R"         | "laps of runaway pacing" | false
  followed_echo  | "E"         | "echoes followed"        | false
  ignored_beat   | "I"         | "ignored beats"          | false
  missed_capture | "M"         | "missed captures"        | false
  loop_break     | "B"         | "loop breaks"            | true
  pulse_left_out | "L"         | "atrial pulses left out" | true
}

fn Fault.count(self, totals: Totals) -> Int {
  match self {
    :runaway_lap => totals.runaway_laps
    :followed_echo => totals.followed_echoes
    :ignored_beat => totals.ignored
    :missed_capture => totals.missed
    :loop_break => totals.loop_breaks
    :pulse_left_out => totals.left_out
  }
}

fn Fault.key(self) -> Text { "{@letter} {@meaning}" }

type Outcome = not_run | ran(Totals)

fn try_settings(heart: Heart, settings: Settings, ticks: Tick) -> Outcome {
  if settings.conflict() is not none { return :not_run }
  :ran(findings.find(simulation.record(heart, settings, ticks, (_, _) => {}), heart).totals())
}

fn Outcome.has(self, fault: Fault) -> Bool { self is :ran(totals) and fault.count(totals) > 0 }

fn Outcome.is_clean(self) -> Bool { self != :not_run and not Fault.all.any(fault => @has(fault)) }

fn Outcome.cell(self) -> Text {
  :ran(totals) = self else return "-"
  if @is_clean() { return "ok" }
  faults = Fault.all.filter(fault => @has(fault))
  faults.map(fault => "{fault.letter}{fault.count(totals)}").join(" ")
}

fn legend(outcomes: [Outcome]) -> Text {
  usual = Fault.all.filter(fault => not fault.is_rare)
  rare = Fault.all.filter(fault => fault.is_rare and outcomes.any(outcome => outcome.has(fault)))
  lines: List<Text> = [
    usual.map(fault => fault.key()).join("   "),
    "ok none of those   - not run, because the settings contradict each other",
  ]
  (lines + rare.map(fault => fault.key())).join("\n")
}

// The last axis runs across the table, and the others run down it.
pub fn draw(heart: Heart, base: Settings, axes: [Axis], ticks: Tick) -> Text {
  require not axes.is_empty(), axes.all(axis => not axis.values.is_empty())

  trials = combinations(base, axes)
  outcomes = parallel.map(trials, settings => try_settings(heart, settings, ticks))

  down = axes[..axes.size - 1]
  across = axes[axes.size - 1]
  width = across.values.size
  var rows: List<List<Text>> = [
    down.map(_ => "") + [across.setting.label()],
    down.map(axis => axis.setting.label()) + across.values.map(value => "{value}"),
  ]
  for start in 0..trials.size by width {
    labels = down.map(axis => "{trials[start].get(axis.setting)}")
    rows.push(labels + outcomes[start..start + width].map(outcome => outcome.cell()))
  }

  fixed = Setting.all.filter(setting => not axes.any(axis => axis.setting == setting))
  runs = outcomes.count(outcome => outcome != :not_run)
  clean = outcomes.count(outcome => outcome.is_clean())
  verdict = "Clean runs  {clean} of {runs}, each {report.seconds(ticks)} long"
  key = legend(outcomes)
  "{report.settings_lines(base, fixed)}\n{unicode.format_table(rows, [])}\n{key}\n\n{verdict}\n"
}
