// Decides which pulses captured the heart, from the cells that their waves went on to fire.
import ./heart { Chamber, Heart, Tick, spread_cells }
import ./simulation { Entry }
import ./tissue { Firing }

pub table Miss  | reason: Str {
  not_recovered | "the cell under the lead hadn't recovered"
  too_weak      | "it didn't fire the cell under the lead"
  no_spread     | "its wave died out or met another before it could spread"
}

// The wave of the pulse at `tick` fired 5 cells in a row of the lead's strand, apart from the
// lead's.
pub spec fn has_spread(firings: [Firing], heart: Heart, chamber: Chamber, tick: Tick) -> Bool {
  lead = if chamber == :atrium { heart.atrial_lead } else { heart.ventricular_lead }
  any first in firings {
    every cell in first.site.cell..first.site.cell + 5 {
      cell != lead.cell and has_fired(firings, chamber, tick, lead.strand, cell)
    }
  }
}

spec fn has_fired(
  firings: [Firing],
  chamber: Chamber,
  tick: Tick,
  strand: Size,
  cell: Int,
) -> Bool {
  any firing in firings {
    firing.wave.source == :pulse(chamber)
      and firing.wave.started == tick
      and firing.site.strand == strand
      and firing.site.cell == cell
  }
}

// The pulses whose waves fired the cell under their lead, and those whose waves spread.
pub data Responses { fired: Set<(Chamber, Tick)>, spread: Set<(Chamber, Tick)> }

pub fn responses(firings: [Firing], heart: Heart) -> Responses {
  claim every chamber: Chamber {
    every tick: Tick {
      result.spread.has((chamber, tick)) == has_spread(firings, heart, chamber, tick)
    }
  }

  var fired = Set<(Chamber, Tick)>(), spread = Set<(Chamber, Tick)>()
  for firing in firings {
    :pulse(chamber) = firing.wave.source else continue
    lead = heart.lead(chamber)
    if firing.site.strand != lead.strand { continue }
    distance = (firing.site.cell - lead.cell).abs()
    if distance == 0 { fired.add((chamber, firing.wave.started)) }
    if distance >= spread_cells { spread.add((chamber, firing.wave.started)) }
  }

  Responses { fired, spread }
}

// Returns why a pulse missed, or none if it captured.
pub fn Responses.miss(self, pulse: Entry) -> Miss? {
  key = (pulse.marker.chamber, pulse.marker.tick)
  if @spread.has(key) { return none }
  if pulse.phase != :rested { return :not_recovered }
  if @fired.has(key) { :no_spread } else { :too_weak }
}
