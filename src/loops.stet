// Finds the loops in a run: a ventricular pulse echoes up to the atrium, the device takes the echo
// for a beat, and so it paces the ventricle again. A loop may be the device's fault, which makes it
// a *runaway*, or it may be the heart's own. own_loops.stet tells them apart.
import ./heart { Tick }
import ./log_queries { is_event_in, is_pulse }
import ./settings { Rate, interval_at }
import ./simulation { Entry }

// It takes this many laps to make a loop.
pub const min_laps = 4

// The ventricular pulse at `from` came back at `echo`, which set off the one at `to`.
pub data Lap { from: Tick, echo: Tick, to: Tick }

// Each lap starts with the pulse that the one before it ended with.
pub data Loop { laps: List<Lap> }

// The device sensed the echo of the first pulse, and the next thing that it did was the second,
// which came sooner than the lower rate alone would have brought it.
pub spec fn is_lap(lap: Lap, entries: [Entry], lower_rate: Int) -> Bool {
  any pulse in 0..entries.size {
    is_ahead_of_lower_rate(entries, pulse, lower_rate)
      and any echo in 0..pulse { is_lap_at(lap, entries, echo, pulse) }
  }
}

// The lower rate alone wouldn't yet have called for the pulse at this index.
spec fn is_ahead_of_lower_rate(entries: [Entry], pulse: Int, lower_rate: Int) -> Bool {
  0 <= pulse < entries.size
    and (entries[pulse].marker.tick * lower_rate < 60_000 or any beat in 0..pulse {
      is_event_in(entries[beat].marker, :ventricle)
        and (entries[pulse].marker.tick - entries[beat].marker.tick) * lower_rate < 60_000
    })
}

spec fn is_lap_at(lap: Lap, entries: [Entry], echo: Int, pulse: Int) -> Bool {
  0 <= echo < pulse < entries.size
    and entries[echo].marker.chamber == :atrium
    and entries[echo].marker.kind == :sensed
    and entries[echo].marker.tick == lap.echo
    and entries[echo].is_echo()
    and entries[echo].wave.source == :pulse(:ventricle)
    and entries[echo].wave.started == lap.from
    and is_pulse(entries[pulse].marker, :ventricle)
    and entries[pulse].marker.tick == lap.to
    and every between in echo + 1..pulse { entries[between].marker.kind is :blanked | :refractory }
}

pub spec fn is_chain(laps: [Lap]) -> Bool {
  every index in 1..laps.size { laps[index].from == laps[index - 1].to }
}

pub spec fn is_loop(found: Loop, entries: [Entry], lower_rate: Int) -> Bool {
  found.laps.size >= 4
    and is_chain(found.laps)
    and every lap in found.laps { is_lap(lap, entries, lower_rate) }
}

pub fn find_loops(entries: [Entry], lower_rate: Rate) -> List<Loop> {
  claim every found in result { is_loop(found, entries, lower_rate) }

  laps = find_laps(entries, lower_rate)
  ahead = laps_ahead(laps)

  // Over a long pathway, an echo can arrive after later beats, so several chains may be open at
  // once.
  var chains = List<Loop>()
  for lap in laps {
    invariant every open in chains { is_chain(open.laps) }
    invariant every open in chains {
      every each_lap in open.laps { is_lap(each_lap, entries, lower_rate) }
    }

    // If a pulse sets off several, its chain goes on with the one that lasts longest.
    lasts_longest = ahead[lap.from] == 1 + (ahead.get(lap.to) else 0)
    if lasts_longest
        and chains.find_last_where(open => open.laps.last()?.to == lap.from) is some(index) {
      chains[index].laps.push(lap)
    } else {
      chains.push(Loop { laps: [lap] })
    }
  }

  chains.filter(open => open.laps.size >= min_laps)
}

// For each pulse that sets off another, the most laps that follow from it, end to end.
fn laps_ahead(laps: [Lap]) -> Map<Tick, Int> {
  var ahead = Map<Tick, Int>()
  for lap in reverse laps {
    ahead[lap.from] = max(ahead.get(lap.from) else 0, 1 + (ahead.get(lap.to) else 0))
  }

  ahead
}

fn find_laps(entries: [Entry], lower_rate: Rate) -> List<Lap> {
  claim every lap in result { is_lap(lap, entries, lower_rate) }

  var laps = List<Lap>()
  for index, entry in entries {
    if entry.marker.chamber != :ventricle or entry.marker.kind != :paced { continue }
    at = entries[..index].find_last_where(earlier => earlier.marker.is_event()) else continue
    trigger = entries[at]
    if trigger.marker.chamber != :atrium or trigger.marker.kind != :sensed { continue }
    if not trigger.is_echo() or trigger.wave.source != :pulse(:ventricle) { continue }
    if not beats_lower_rate(entries, index, lower_rate) { continue }
    laps.push(Lap { from: trigger.wave.started, echo: trigger.marker.tick, to: entry.marker.tick })
  }

  laps
}

// A pulse that the lower rate called for would have come at that tick without any echo.
fn beats_lower_rate(entries: [Entry], pulse: Size, lower_rate: Rate) -> Bool {
  claim if result { is_ahead_of_lower_rate(entries, pulse, lower_rate) }

  previous = entries[..pulse].last_where(
    entry => entry.marker.chamber == :ventricle and entry.marker.is_event()
  )
  entries[pulse].marker.tick - (previous?.marker.tick else 0) < interval_at(lower_rate)
}

pub fn Loop.has_echo_at(self, tick: Tick) -> Bool {
  @laps.get(@laps.partition_point(lap => lap.echo < tick))?.echo == tick
}

pub fn Loop.start(self) -> Tick { @laps[0].from }

pub fn Loop.end(self) -> Tick { @laps[@laps.size - 1].to }

// Laps a minute, on average.
pub fn Loop.rate(self) -> F64 { 60_000.0 * F64(@laps.size) / F64(@end() - @start()) }
