// An invented heart, as its author describes it: strands of cells, how they're joined, what makes
// them beat, and where the pacemaker's leads touch them.

// A time since the start of a run, or a length of time. One tick is one millisecond.
pub type Tick = Size

pub const ticks_per_second = 1000

// A wave has spread once it has fired this many cells in a row, apart from the one where it began.
pub const spread_cells = 5

pub type Chamber = atrium | ventricle

// The ticks that a wave takes to pass from one cell to the next. The equations only keep to the
// time that's asked for within this range.
pub type Delay = Int where 2 <= it <= 15

// The ticks from a cell's firing until it can carry another wave. A cell that recovered any faster
// would stop firing before it had excited a slow neighbor.
pub type Recovery = Tick where it >= 150

// A row of like cells. One that's in neither chamber is a pathway, such as the AV node.
pub data Strand { name: Text, chamber: Chamber?, cells: Size, delay: Delay, recovery: Recovery }

// One cell. Both numbers count from 0.
pub data Site { strand: Size, cell: Size }

pub data Join { from: Site, to: Site, is_one_way: Bool = false }

// A cell that fires by itself once it has been quiet for `interval`, as the sinus node does.
pub data Rhythm { site: Site, interval: Tick }

// A cell that fires at a set time, whatever the rest of the heart is doing, and may repeat.
pub data ExtraBeat { site: Site, at: Tick, interval: Tick? = none }

pub data Heart {
  strands: List<Strand>,
  joins: List<Join> = [],
  rhythms: List<Rhythm> = [],
  extra_beats: List<ExtraBeat> = [],
  atrial_lead: Site,
  ventricular_lead: Site,
}

pub fn Heart.lead(self, chamber: Chamber) -> Site {
  match chamber {
    :atrium => @atrial_lead
    :ventricle => @ventricular_lead
  }
}
