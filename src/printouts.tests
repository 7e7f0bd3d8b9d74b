// Reads a sweep's table and a strip's summary as a person would, so that tests can compare them.

// One cell of a table, with every setting that the page gives for it, as `--set` would take them.
pub data Cell { settings: List<(Text, Int)>, text: Text }

fn number(word: Str) -> Int { word.to_int() else panic("{word} isn't a number") }

fn columns(line: Str) -> List<Text> {
  line.split_text("  ").map(part => "{part.trim()}").filter(part => not part.is_empty())
}

pub fn table_cells(page: Str) -> List<Cell> {
  [heading, grid, ..] = page.split_text("\n\n").list() else panic("a sweep has a table")
  fixed: List<(Text, Int)> = heading.words().map(word => {
    (name, some(value)) = word.cut('=') else panic("{word} isn't a setting")
    ("{name}", number(value))
  })

  lines = grid.lines()
  across = lines[0].trim()
  titles = columns(lines[1])
  down = titles.filter(title => title.to_int() is none)
  var cells = List<Cell>()
  for line in lines[2..] {
    row = columns(line)
    expect row.size == titles.size
    labels = List.filled_by(down.size, column => (down[column], number(row[column])))
    for column in down.size..row.size {
      settings = fixed + labels + [("{across}", number(titles[column]))]
      cells.push(Cell { settings, text: row[column] })
    }
  }

  cells
}

fn count_after(strip: Str, words: Str) -> Int {
  (_, some(rest)) = strip.cut_text(words) else panic("the summary lacks {words}")
  number(rest.words().first() else "")
}

// What a table's cell should say about the run that printed this summary.
pub fn cell_for(strip: Str) -> Text {
  laps = strip.lines().filter(line => line.contains(" laps at "))
  var faults = List<Text>()
  for (letter, count) in [
    ("R", laps.sum(line => number(line.trim_prefix("Runaway pacing").words().first() else ""))),
    ("E", count_after(strip, "Echoes followed")),
    ("I", count_after(strip, "Ignored beats")),
    ("M", count_after(strip, "Missed captures")),
    ("B", if strip.contains("Loop breaks") { count_after(strip, "Loop breaks") } else { 0 }),
    (
      "L",
      if strip.contains("Pulses left out") { count_after(strip, "Pulses left out") } else { 0 },
    ),
  ] {
    if count > 0 { faults.push("{letter}{count}") }
  }

  if faults.is_empty() { "ok" } else { faults.join(" ") }
}

// A strip's heading, notes and summary, without its pictures or legend.
pub fn prose(strip: Str) -> Text {
  parts = strip.trim_end().split_text("\n\n").list()
  notes = strip.lines().filter(line => line.starts_with("  ") and line.contains(" s  "))
  ([parts[0]] + notes + [parts[parts.size - 1]]).join("\n")
}
