// Decides which pulses captured the heart, from the cells that their waves went on to fire.
import ./heart { Chamber, Heart, Tick, spread_cells }
import ./simulation { Entry }
import ./tissue { Firing }

pub table Miss  | reason: Str {
  not_recovered | "the cell under the lead hadn't recovered"
  too_weak      | "it didn't fire the cell under the lead"
  no_spread     | "its wave died out or met another before it could spread"
}

// The wave of the pulse at `tick` fired 5 cells in a row of the lead's strand, apart from the
// lead's.
pub spec fn has_spread(firings: [Firing], heart: Heart, chamber: Chamber, tick: Tick) -> Bool {
  any first in firings {
    first.wave.source == :pulse(chamber)
      and first.wave.started == tick
      and has_fired_row(firings, heart, chamber, tick, first.site.cell)
  }
}

spec fn has_fired_row(
  firings: [Firing],
  heart: Heart,
  chamber: Chamber,
  tick: Tick,
  first: Int,
) -> Bool {
  lead = if chamber == :atrium { heart.atrial_lead } else { heart.ventricular_lead }
  every cell in first..first + 5 {
    cell != lead.cell and has_fired(firings, chamber, tick, lead.strand, cell)
  }
}

spec fn has_fired(
  firings: [Firing],
  chamber: Chamber,
  tick: Tick,
  strand: Size,
  cell: Int,
) -> Bool {
  any firing in firings {
    firing.wave.source == :pulse(chamber)
      and firing.wave.started == tick
      and firing.site.strand == strand
      and firing.site.cell == cell
  }
}

// The pulses whose waves fired the cell under their lead, and those whose waves spread.
pub data Responses { fired: Set<(Chamber, Tick)>, spread: Set<(Chamber, Tick)> }

pub fn responses(firings: [Firing], heart: Heart) -> Responses {
  claim every chamber: Chamber {
    every tick: Tick {
      result.spread.has((chamber, tick)) == has_spread(firings, heart, chamber, tick)
    }
  }

  reached = cells_reached(firings, heart)
  var fired = Set<(Chamber, Tick)>(), spread = Set<(Chamber, Tick)>()
  for index, firing in firings {
    invariant every paced: Chamber {
      every started: Tick {
        spread.has((paced, started)) == any at in 0..index {
          firings[at].wave.source == :pulse(paced)
            and firings[at].wave.started == started
            and has_fired_row(firings, heart, paced, started, firings[at].site.cell)
        }
      }
    }

    :pulse(chamber) = firing.wave.source else continue
    tick = firing.wave.started
    lead = heart.lead(chamber)
    if firing.site == lead { fired.add((chamber, tick)) }
    if is_row_reached(reached, chamber, tick, firing.site.cell, lead.cell) {
      spread.add((chamber, tick))
    }
  }

  Responses { fired, spread }
}

// A join can put a far cell next to the lead, so it isn't enough that one of those fired.
fn is_row_reached(
  reached: Set<(Chamber, Tick, Int)>,
  chamber: Chamber,
  tick: Tick,
  first: Size,
  lead: Size,
) -> Bool {
  claim result
    == every cell in first..first + 5 { cell != lead and reached.has((chamber, tick, cell)) }

  for cell in first..first + spread_cells {
    if cell == lead or not reached.has((chamber, tick, cell)) { return false }
  }

  true
}

// Each pulse, with each cell of its lead's strand that its wave fired.
fn cells_reached(firings: [Firing], heart: Heart) -> Set<(Chamber, Tick, Int)> {
  claim every chamber: Chamber {
    every tick: Tick {
      every cell: Int {
        result.has((chamber, tick, cell))
          == has_fired(firings, chamber, tick, heart.lead(chamber).strand, cell)
      }
    }
  }

  var reached = Set<(Chamber, Tick, Int)>()
  for firing in firings {
    :pulse(chamber) = firing.wave.source else continue
    if firing.site.strand != heart.lead(chamber).strand { continue }
    reached.add((chamber, firing.wave.started, firing.site.cell))
  }

  reached
}

// Returns why a pulse missed, or none if it captured.
pub fn Responses.miss(self, pulse: Entry) -> Miss? {
  key = (pulse.marker.chamber, pulse.marker.tick)
  if @spread.has(key) { return none }
  if pulse.phase != :rested { return :not_recovered }
  if @fired.has(key) { :no_spread } else { :too_weak }
}
