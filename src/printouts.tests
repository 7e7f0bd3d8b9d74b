// Reads a sweep's table and a strip's summary as a person would, so that tests can compare them.
// It also has the parts that many pages share, written out apart from the code that prints them.

const default_heading = """
  lower-rate=60 upper-rate=120 av-delay=180 pvarp=300 vrp=250
  blanking=60 pvab=100 pavb=30 atrial-output=2500 ventricular-output=2500
  """

// The first two lines of a page, with any changes to them, such as "pvarp=400 vrp=0".
pub fn heading(changes: Str = "") -> Text {
  var lines: Text = default_heading
  for change in changes.words() {
    (name, _) = change.cut('=')
    usual = default_heading.words().first_where(word => word.starts_with("{name}="))
      else panic("{name} isn't in those lines")
    lines = lines.replace(usual, change)
  }

  lines
}

pub const sweep_legend = """
  R laps of runaway pacing   E echoes followed   I ignored beats   M missed captures
  ok none of those   - not run, because the settings contradict each other
  """

// One cell of a table, with every setting that the page gives for it, as `--set` would take them.
pub data Cell { settings: List<(Text, Int)>, text: Text }

fn number(word: Str) -> Int { word.to_int() else panic("{word} isn't a number") }

fn columns(line: Str) -> List<Text> {
  line.split_text("  ").map(part => "{part.trim()}").filter(part => not part.is_empty())
}

pub fn table_cells(page: Str) -> List<Cell> {
  [top, grid, ..] = page.split_text("\n\n").list() else panic("a sweep has a table")
  fixed: List<(Text, Int)> = top.words().map(word => {
    (name, some(value)) = word.cut('=') else panic("{word} isn't a setting")
    ("{name}", number(value))
  })

  lines = grid.lines()
  across = lines[0].trim()
  titles = columns(lines[1])
  down = titles.filter(title => title.to_int() is none)
  var cells = List<Cell>()
  for line in lines[2..] {
    row = columns(line)
    expect row.size == titles.size
    labels = List.filled_by(down.size, column => (down[column], number(row[column])))
    for column in down.size..row.size {
      settings = fixed + labels + [("{across}", number(titles[column]))]
      cells.push(Cell { settings, text: row[column] })
    }
  }

  cells
}

fn count_after(strip: Str, words: Str) -> Int {
  (_, some(rest)) = strip.cut_text(words) else panic("the summary lacks {words}")
  number(rest.words().first() else "")
}

// What a table's cell should say about the run that printed this summary.
pub fn cell_for(strip: Str) -> Text {
  laps = strip.lines().filter(line => line.contains(" laps at "))
  var faults = List<Text>()
  for (letter, count) in [
    ("R", laps.sum(line => number(line.trim_prefix("Runaway pacing").words().first() else ""))),
    ("E", count_after(strip, "Echoes followed")),
    ("I", count_after(strip, "Ignored beats")),
    ("M", count_after(strip, "Missed captures")),
    ("B", if strip.contains("Loop breaks") { count_after(strip, "Loop breaks") } else { 0 }),
    (
      "L",
      if strip.contains("Pulses left out") { count_after(strip, "Pulses left out") } else { 0 },
    ),
  ] {
    if count > 0 { faults.push("{letter}{count}") }
  }

  if faults.is_empty() { "ok" } else { faults.join(" ") }
}

// A strip's heading, notes and summary, without its pictures or legend.
pub fn prose(strip: Str) -> Text {
  parts = strip.trim_end().split_text("\n\n").list()
  notes = strip.lines().filter(line => line.starts_with("  ") and line.contains(" s  "))
  ([parts[0]] + notes + [parts[parts.size - 1]]).join("\n")
}
