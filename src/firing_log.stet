// Every firing of a run. A firing can only be added once its cell has had time to recover, so no
// slip in the equations can make a cell fire too soon.
import ./heart { Site, Strand, Tick }
import ./tissue { Firing }

pub type FiringLog {
  pub readonly strands: List<Strand>,
  pub readonly firings: List<Firing> = [],
  latest: List<List<Tick?>>,  // when each cell of each strand last fired
}
  claim obeys_recovery(@firings, @strands)
  claim every firing in @firings { is_covered(firing, @latest) }

// Each firing comes at least its strand's recovery time after every earlier one of the same cell.
pub spec fn obeys_recovery(firings: [Firing], strands: [Strand]) -> Bool {
  every later in 0..firings.size {
    firings[later].site.strand < strands.size and every earlier in 0..later {
      if firings[earlier].site == firings[later].site {
        firings[later].tick - firings[earlier].tick >= strands[firings[later].site.strand].recovery
      }
    }
  }
}

spec fn is_covered(firing: Firing, latest: [List<Tick?>]) -> Bool {
  site = firing.site
  site.strand < latest.size
    and site.cell < latest[site.strand].size
    and latest[site.strand][site.cell] is some(tick)
    and firing.tick <= tick
}

pub fn FiringLog.new(strands: [Strand]) -> FiringLog {
  claim result.strands == strands

  FiringLog { strands, latest: strands.map(strand => List<Tick?>.filled(strand.cells, none)) }
}

pub spec fn FiringLog.allows(self, site: Site, now: Tick) -> Bool {
  site.strand < @strands.size
    and site.strand < @latest.size
    and site.cell < @latest[site.strand].size
    and if @latest[site.strand][site.cell] is some(fired) {
      now - fired >= @strands[site.strand].recovery
    }
}

pub fn FiringLog.has_recovered(self, site: Site, now: Tick) -> Bool {
  claim result == @allows(site, now)

  recovery = @strands[site.strand].recovery
  fired = @latest[site.strand][site.cell] else return true
  now - fired >= recovery
}

pub fn FiringLog.add(edit self, firing: Firing) {
  proved require @allows(firing.site, firing.tick)
  claim @strands == old @strands and @firings == old @firings + [firing]

  @latest[firing.site.strand][firing.site.cell] = firing.tick
  @firings.push(firing)
}

// Empties the list of firings. Each cell's recovery time still runs from its latest one.
pub fn FiringLog.forget(edit self) {
  claim @strands == old @strands and @latest == old @latest

  @firings.clear()
}
