import ./heart { Heart }
import ./pacemaker { Marker }
import ./runs { recorded }
import ./samples { Sample }
import ./settings { Settings }
import ./simulation { Recording }
import ./tissue { Wave }

fn Recording.loops(self) -> List<Loop> { find_loops(@entries, @settings.lower_rate) }

test "an early beat's echo starts a runaway, which ends when the device stops" {
  recording = recorded(Sample.echo.heart(), Settings {}, 6700)
  [runaway] = recording.loops() else panic("expected one runaway")
  expect runaway.start() == 4656 and runaway.laps.size == 4
  expect 119.0 < runaway.rate() <= 120.0
  expect recording.firings.all(firing => firing.wave.started <= runaway.end())
}

test "three laps aren't yet a runaway" {
  expect recorded(Sample.echo.heart(), Settings {}, 6600).loops().is_empty()
}

test "a pvarp that outlasts the echo prevents the runaway" {
  expect recorded(Sample.echo.heart(), Settings { pvarp: 400 }, 8000).loops().is_empty()
}

test "following a fast atrium isn't a runaway" {
  recording = recorded(Sample.early_beat.heart("rhythm atrium:1 every=510"), Settings {}, 4000)
  expect recording.entries.count(entry => entry.marker.label() == "VP") >= 6
  expect recording.loops().is_empty()
}

test "the device isn't blamed for a wave that circles by itself, even one that it started" {
  ring = """
    pathway ring cells=60 delay=10 recovery=200
    join ventricle:last ring:first one-way
    join ring:last ring:first one-way
    join ring:45 atrium:last one-way
    """

  // The pulses after the first can't get into the ring, because the circling wave is in their way.
  recording = recorded(Sample.early_beat.heart(ring), Settings {}, 6000)
  followed = recording.entries.filter(entry => entry.marker.label() == "AS")
  expect followed.count(entry => entry.wave.source == :pulse(:ventricle)) >= min_laps

  // Only its first turn is an echo, so the later ones make no laps.
  expect find_laps(recording.entries, 60).size == 1
  expect recording.loops().is_empty()
}

test "nor is it blamed for pulses that its lower rate would have given at the same ticks" {
  (lower_rate, count) = each((120, 0), (119, 1))
  settings = Settings { lower_rate, av_delay: 100, atrial_output: 0 }
  recording = recorded(Sample.echo.heart(), settings, 3500)
  echoes = recording.entries.count(entry => entry.is_echo() and entry.marker.kind == :sensed)
  expect echoes > min_laps and recording.loops().size == count
}

// The entries of a log in which the echo of each lap's first pulse sets off its second.
fn log_of(laps: [(Tick, Tick)]) -> List<Entry> {
  laps.flat_map(((from, to)) => {
    echo = Wave { source: :pulse(:ventricle), started: from, has_reached_ventricle: true }
    pulse = Wave { source: :pulse(:ventricle), started: to }
    [
      Entry {
        marker: Marker { tick: to - 1, chamber: :atrium, kind: :sensed },
        wave: echo,
        phase: :excited,
      },
      Entry {
        marker: Marker { tick: to, chamber: :ventricle, kind: :paced },
        wave: pulse,
        phase: :rested,
      },
    ]
  })
}

test "loops that take turns, or follow one another, are found separately" {
  turns = log_of(List.filled_by(9, lap => (10 * lap, 10 * lap + 20)))
  later = log_of(List.filled_by(4, lap => (500 + 10 * lap, 510 + 10 * lap)))
  expect find_loops(turns + later, 60).map(each_loop => (each_loop.start(), each_loop.end()))
    == [(0, 100), (10, 90), (500, 540)]
}

test "a runaway's rate is in laps, even if other pulses come within them" {
  turns = log_of(List.filled_by(8, lap => (500 * lap, 500 * lap + 1000)))
  expect find_loops(turns, 50).map(each_loop => each_loop.rate()) == [60.0, 60.0]
}

test "a runaway is found though each of its pulses first sets off one that leads nowhere" {
  // Both pathways are too slow to recover for the pulse that the quick one's echo sets off.
  two_ways = """
    pathway quick cells=25 delay=10 recovery=700
    pathway slow cells=78 delay=10 recovery=700
    join ventricle:first quick:first one-way
    join ventricle:first slow:first one-way
    join quick:last atrium:last one-way
    join slow:last atrium:last one-way
    """
  var heart = Sample.early_beat.heart(two_ways)
  heart.extra_beats.clear()
  recording = recorded(heart, Settings {}, 5500)
  expect recording.entries.count(entry => entry.marker.label() == "VP") == 9
  expect recording.loops().map(each_loop => (each_loop.start(), each_loop.laps.size)) == [(1000, 4)]
}

// How many pulses back the one is whose echo sets off a pulse, or 0 if no echo does.
type Back = Int where 0 <= it <= 3

test "however the laps branch, each loop of four or more is found at its full length" (
  causes: [Back; 16],
) {
  // For each pulse, the one that began its loop, and the number of laps since.
  var history = List<(Tick, Int)>(), laps = List<(Tick, Tick)>()
  for index, back in causes {
    if 0 < back <= index {
      (start, count) = history[index - back]
      history.push((start, count + 1))
      laps.push((10 * (index - back), 10 * index))
    } else {
      history.push((10 * index, 0))
    }
  }

  found = find_loops(log_of(laps), 60)
  for (start, count) in history {
    if count >= 4 {
      expect found.any(each_loop => each_loop.start() == start and each_loop.laps.size >= count)
    }
  }

  counted = found.flat_map(each_loop => each_loop.laps)
  expect Set.of(counted).size == counted.size
}
