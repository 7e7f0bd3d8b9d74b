import ./loops { Lap, Loop }

// Four laps of 10 ticks, each with its echo halfway.
fn loop_from(start: Tick) -> Loop {
  starts = List.filled_by(4, lap => start + 10 * lap)
  Loop { laps: starts.map(from => Lap { from, echo: from + 5, to: from + 10 }) }
}

test "an echo of the heart's own loop keeps its note, even while a runaway is going on" {
  found = Findings { annotations: [], runaways: [loop_from(0)], own_loops: [loop_from(2)] }
  (tick, count) = each((15, 0), (17, 1))
  marker = Marker { tick, chamber: :atrium, kind: :sensed }
  expect for_marker(Annotation { marker, meaning: :followed_echo }, found, Settings {}).size
    == count
}

test "the note of the heart's own loop comes after a defence's" {
  found = Findings { annotations: [], runaways: [], own_loops: [loop_from(0)] }
  marker = Marker { tick: 40, chamber: :ventricle, kind: :paced, defence: :loop_test }
  expect for_marker(Annotation { marker, meaning: :missed(:too_weak) }, found, Settings {}) == [
    "missed capture: it didn't fire the cell under the lead",
    "loop test: put off by 50 ms",
    "the heart would keep this loop going by itself",
  ]
}
