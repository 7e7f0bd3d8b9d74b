import ./description
import ./pacemaker
import ./samples { Sample }

fn Row.text(self) -> Text { "{@label}:{@picture.trim_end()}" }

test "markers stand at their times, with notes below them" {
  lines = draw(Sample.early_beat.heart(), Settings {}, 2100).lines().map(line => "{line}")
  for line in [
    "          |0 s --------------------|1 s --------------------|2 s --------------------",
    "A marker                      AP                       AP",
    "V marker                           VP                   Vb? VP!",
    "  1.841 s  Vb?  ignored beat: the ventricle beat during a blanking period",
    "  2.000 s  VP!  missed capture: the cell under the lead hadn't recovered",
    "Missed captures  1 of 4",
    "Ignored beats    1",
    "Runaway pacing   none",
  ] {
    expect lines.has(line)
  }
}

test "a runaway is underlined across panels, and the echo that began it has a note" {
  strip = draw(Sample.echo.heart(), Settings {}, 6700)
  expect strip.contains("RUNAWAY   {" ".repeat(41)}{">".repeat(34)}\n")
  expect strip.contains("RUNAWAY   {">".repeat(17)}\n")
  expect strip.count("taken for an atrial beat") == 1 and strip.contains("  4.476 s  AS^  echo")
  expect strip.contains("Echoes followed  5 of 5\n")
}

test "a response to a pulse is only shown if the device took it for a beat" {
  deaf = draw(Sample.early_beat.heart(), Settings {}, 1100)
  expect not deaf.contains("Vb") and not deaf.contains("its own pulse")

  listening = draw(Sample.early_beat.heart(), Settings { blanking: 0, vrp: 0 }, 1100)
  expect listening.contains("  1.000 s  VS  the device took the response to its own pulse")
}

test "markers that would touch are stacked" {
  annotations = [0, 39, 119, 120].map(tick => Annotation {
    marker: pacemaker.Marker { tick, chamber: :atrium, kind: :sensed },
    meaning: :heard,
  })

  expect marker_rows(Panel { start: 0, end: 3000 }, annotations, :atrium).map(row => row.text())
    == ["A marker:AS AS", ":AS", ":  AS"]
}

const ladder = """
  atrium                        *===...                  *===..
                                *===...                  *===..
                                 *===...                  *===.
  ventricle                           *===....             o===
                                     *===....             o===.
                                     *===....            o====.
  """

test "the ladder shows where each wave began, and no wave for a missed capture" {
  expect draw(Sample.early_beat.heart(), Settings {}, 2040).contains(ladder)
}

test "a lead's trace is flat at rest, and rises under the marker" {
  lines = draw(Sample.healthy.heart(), Settings {}, 1000).lines().map(line => "{line}")
  expect lines[4].starts_with("{" ".repeat(30)}⣸⠓⢦")
  expect lines[5].starts_with("A lead    {"⠤".repeat(20)}⠇")
  expect lines[6] == "A marker{" ".repeat(22)}AS"
}

test "a pulse leaves a spike on the trace of a cell that can't respond" {
  strip = draw(Sample.early_beat.heart(), Settings {}, 2040)
  expect strip.contains("⡏⠓⠲⡄⡇\nV lead")
}

test "a long name widens the margin, and a strand of one cell has one rung" {
  heart = Sample.early_beat.heart("pathway bundle-of-his cells=1 delay=5 recovery=200")
  strip = draw(heart, Settings {}, each(1, 40, 41, 3001))
  expect strip.contains("\n{" ".repeat(14)}|0 s ") and strip.contains("\nbundle-of-his\nV marker")
}

test "a normal beat isn't drawn as an echo in a pathway between two ventricles" {
  heart = description.parse("""
    atrium    a      cells=20 delay=4  recovery=220
    pathway   node   cells=6  delay=10 recovery=350
    ventricle right  cells=20 delay=3  recovery=300
    pathway   septum cells=6  delay=5  recovery=300
    ventricle left   cells=20 delay=3  recovery=300
    join a:last node:first one-way
    join node:last right:first one-way
    join right:last septum:first
    join septum:last left:first
    rhythm a:first every=800
    lead a:6
    lead right:16
    """)
  expect draw(heart, Settings {}, 2000).contains("""
    septum                            o====....           o====.
                                       o===....            o===.
                                       o===....            o===.
    """)
}
