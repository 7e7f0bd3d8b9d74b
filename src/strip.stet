// Draws a run as a beat strip, in panels of a few seconds each.
import ./findings { Annotation, Findings }
import ./heart { Chamber, Heart, Tick, ticks_per_second }
import ./notes
import ./report
import ./settings { Setting, Settings }
import ./simulation
import ./traces { Traces, ticks_per_column }

const ticks_per_panel = 3 * ticks_per_second
const min_margin = 10

const legend = """
  A atrium, V ventricle: P paced, S sensed, R in a refractory period, b in a blanking period
  ! missed capture   ? ignored beat   ^ echo from the ventricle
  """

// The ticks from `start` up to `end`.
type Panel { start: Tick, end: Tick }

fn Panel.column(self, tick: Tick) -> Size { (tick - @start) / ticks_per_column }

type Row { label: Text, picture: Text }

pub fn draw(heart: Heart, settings: Settings, ticks: Tick) -> Text {
  require settings.conflict() is none

  var drawn = Traces(heart)
  recording = simulation.record(heart, settings, ticks, (now, tissue) => drawn.sample(now, tissue))
  drawn.mark_firings(recording.firings, heart, ticks)
  found = findings.find(recording, heart)

  var strip = report.settings_lines(settings, Setting.all)
  for start in 0..ticks by ticks_per_panel {
    panel = Panel { start, end: min(start + ticks_per_panel, ticks) }
    strip.add("\n" + draw_panel(panel, drawn, found, settings))
  }

  "{strip}\n{legend}\n{traces.legend}\n\n{report.summary(found, settings)}"
}

fn draw_panel(panel: Panel, drawn: Traces, found: Findings, settings: Settings) -> Text {
  first = found.annotations.partition_point(annotation => annotation.marker.tick < panel.start)
  end = found.annotations.partition_point(annotation => annotation.marker.tick < panel.end)
  shown = found.annotations[first..end].filter(annotation => is_shown(annotation))
  var rows: List<Row> = [ruler(panel)]
  rows.append(voltage_rows(panel, drawn, :atrium))
  rows.append(marker_rows(panel, shown, :atrium))
  for rung in drawn.rungs {
    rows.push(Row { label: rung.label, picture: rung.picture(panel.start, panel.end) })
  }

  rows.append(marker_rows(panel, shown, :ventricle))
  rows.append(voltage_rows(panel, drawn, :ventricle))
  rows.append(runaway_rows(panel, found))

  var text = "", margin = min_margin
  for row in rows { margin = max(margin, row.label.size + 1) }
  for row in rows {
    text.add("{row.label.pad_end(margin)}{row.picture}".trim_end() + "\n")
  }

  for annotation in shown {
    for note in notes.for_marker(annotation, found, settings) {
      text.add("  {report.seconds(annotation.marker.tick)}  {symbol(annotation)}  {note}\n")
    }
  }

  text
}

// Every pulse has a response, which would only clutter the strip unless the device acted on it.
fn is_shown(annotation: Annotation) -> Bool {
  annotation.meaning != :evoked or annotation.marker.kind == :sensed
}

fn ruler(panel: Panel) -> Row {
  var picture = ""
  for second in panel.start..panel.end by ticks_per_second {
    picture.add("|{second / ticks_per_second} s ".pad_end(ticks_per_second / ticks_per_column, '-'))
  }

  Row { label: "", picture }
}

fn voltage_rows(panel: Panel, drawn: Traces, chamber: Chamber) -> List<Row> {
  lines = drawn.voltage_lines(chamber, panel.start, panel.end)
  var rows = lines.map(picture => Row { label: "", picture })
  rows[rows.size - 1].label = if chamber == :atrium { "A lead" } else { "V lead" }
  rows
}

fn symbol(annotation: Annotation) -> Text {
  annotation.marker.label() + match annotation.meaning {
    :missed(_) => "!"
    :ignored => "?"
    :followed_echo | :blocked_echo => "^"
    :captured | :heard | :evoked => ""
  }
}

// A marker that would touch an earlier one goes on another row, so that none is hidden or moved.
fn marker_rows(panel: Panel, annotations: [Annotation], chamber: Chamber) -> List<Row> {
  var rows: List<Row> = [
    Row { label: if chamber == :atrium { "A marker" } else { "V marker" }, picture: "" },
  ]
  for annotation in annotations {
    if annotation.marker.chamber != chamber { continue }
    column = panel.column(annotation.marker.tick)
    index = rows.find_where(row => row.picture.size <= column) else rows.size
    if index == rows.size { rows.push(Row { label: "", picture: "" }) }
    rows[index].picture = "{rows[index].picture.pad_end(column)}{symbol(annotation)} "
  }

  rows
}

fn runaway_rows(panel: Panel, found: Findings) -> List<Row> {
  found.runaways.filter_map(runaway => {
    if runaway.end() < panel.start or runaway.start() >= panel.end { return none }
    first = panel.column(max(runaway.start(), panel.start))
    last = panel.column(min(runaway.end(), panel.end - 1))
    Row { label: "RUNAWAY", picture: " ".repeat(first) + ">".repeat(last - first + 1) }
  })
}
