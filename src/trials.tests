// Generated hearts and settings, for tests to share.
import ./heart { Chamber, Delay, ExtraBeat, Heart, Join, Rhythm, Site, Strand }
import ./settings { Settings }
import ./tissue { Millivolts }

type Cell = Int where 0 <= it < 10
type Period = Int where 0 <= it <= 400
type StrandIndex = Int where 0 <= it < 3
pub type Place { strand: StrandIndex, cell: Cell }

pub fn Place.site(self) -> Site { Site { strand: @strand, cell: @cell } }

// An atrium, a pathway and a ventricle, tangled together in any way, under a fast pacemaker.
pub type Trial {
  tissues: [(Delay, Period); 3],
  joins: [(Place, Place, Bool)?; 4],
  beats: [(Place, Period)?; 2],
  sinus: Period,
  leads: (Cell, Cell),
  outputs: (Millivolts, Millivolts),
  periods: [Period; 5],
}

pub const trial_ticks = 1500

pub fn Trial.heart(self) -> Heart {
  chambers: [Chamber?; 3] = [some(:atrium), none, some(:ventricle)]
  Heart {
    strands: List.filled_by(3, index => {
      (delay, extra_recovery) = @tissues[index]
      Strand {
        name: "s",
        chamber: chambers[index],
        cells: 10,
        delay,
        recovery: 150 + extra_recovery,
      }
    }),
    joins: @joins.filter_map(join => {
      (from, to, is_one_way) = try join
      Join { from: from.site(), to: to.site(), is_one_way }
    }),
    rhythms: [Rhythm { site: Site { strand: 0, cell: 0 }, interval: 1 + 3 * @sinus }],
    extra_beats: @beats.filter_map(beat => {
      (place, at) = try beat
      ExtraBeat { site: place.site(), at: 3 * at }
    }),
    atrial_lead: Site { strand: 0, cell: @leads.0 },
    ventricular_lead: Site { strand: 2, cell: @leads.1 },
  }
}

pub fn Trial.settings(self) -> Settings {
  [pvarp, vrp, blanking, pvab, pavb] = @periods
  Settings {
    lower_rate: 150,
    upper_rate: 220,
    av_delay: 100,
    pvarp,
    vrp,
    blanking,
    pvab,
    pavb,
    atrial_output: @outputs.0,
    ventricular_output: @outputs.1,
  }
}

// The cells whose current reaches this one directly.
pub fn feeders(site: Site, heart: Heart) -> List<Site> {
  var found = List<Site>()
  for cell in [site.cell - 1, site.cell + 1] {
    if 0 <= cell < heart.strands[site.strand].cells { found.push(Site { ..site, cell }) }
  }

  for join in heart.joins {
    if join.to == site { found.push(join.from) }
    if join.from == site and not join.is_one_way { found.push(join.to) }
  }

  found
}

// The cells that a wave could get to from `start`, if it can only enter the `open` ones.
pub fn downstream(start: Site, heart: Heart, open: [Site]) -> List<Site> {
  var found = open.filter(site => site == start), next = 0
  while next < found.size {
    near = found[next]
    next += 1
    for site in open {
      if feeders(site, heart).has(near) { found.push_unique(site) }
    }
  }

  found
}

pub fn all_sites(heart: Heart) -> List<Site> {
  var sites = List<Site>()
  for index, strand in heart.strands {
    sites.append(List.filled_by(strand.cells, cell => Site { strand: index, cell }))
  }

  sites
}
