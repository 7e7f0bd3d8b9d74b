// Steps the FitzHugh-Nagumo equations in every cell. fronts.stet says which wave fired each.
//
//   dv/dt = v (v - threshold) (1 - v) - w + coupling * sum(neighbor's v - v) + stimulus
//   dw/dt = recovery_rate * (v - fatigue_decay * w)
//
// v is a cell's `voltage`, w is its `fatigue`, and t is in ticks.
//
// The equations only make a tired cell harder to fire, and a strong stimulus or a neighbor across a
// join can still force it. So each cell is also refractory until its recovery time is up.
import ./firing_log { FiringLog }
import ./fronts { Tracer }
import ./heart { Chamber, Delay, Join, Recovery, Site, Strand, Tick }

const threshold = 0.1
const fatigue_decay = 3.0

// A cell fires as it rises through the first voltage, and can't again until it's below the second.
const firing_voltage = 0.5
const reset_voltage = 0.1

// A cell passes its wave on for this long after it fires. That's five times the longest delay, and
// half of the shortest recovery, so no neighbor can take the same wave twice.
const passing_ticks = 75

// Above this fatigue, a cell can't be relied on to pass a wave along.
const rested_fatigue = 0.025

// A voltage or a fatigue that's smaller than this is taken for 0. Otherwise a resting cell's would
// sink into the subnormal floats, which are very slow. It's far too small to move any firing.
const negligible = 1e-200

// The step is sized to keep the equations stable under a stimulus of up to this strength.
pub const max_millivolts = 7500

// The strength of the heart's own beats, which is enough to start a wave in any rested strand.
const beat_millivolts = 2500

pub type Millivolts = Int where 0 <= it <= max_millivolts

pub type Source = pulse(Chamber) | rhythm | extra_beat

pub data Wave {
  source: Source,
  started: Tick,
  has_reached_ventricle: Bool = false,
  has_come_round: Bool = false,  // since its last ventricle, to a cell that it had already fired
}

// Whether the wave would be an echo in an atrium.
pub fn Wave.is_echo(self) -> Bool { @has_reached_ventricle and not @has_come_round }

pub data Firing { tick: Tick, site: Site, wave: Wave }

pub type Phase = rested | excited | recovering

pub type Stage =
  | ready       // its recovery time is up, though it may still be tired
  | passing     // it has just fired, and can fire its neighbors
  | spent       // its voltage hasn't yet fallen, but it can no longer fire a neighbor
  | refractory  // its voltage has fallen, and can't rise again until its recovery time is up

pub type Cell {
  site: Site,
  pub readonly is_ventricular: Bool,
  coupling: F64,
  recovery_rate: F64,
  pub readonly inlets: List<Inlet> = [],
  pub readonly voltage: F64 = 0.0,
  fatigue: F64 = 0.0,
  stimulus: F64 = 0.0,
  is_beating: Bool = false,  // it fires in the next tick, even if its neighbors drain the stimulus
  spike: F64 = 0.0,          // a stimulus of the last tick that the cell wasn't ready for
  pub readonly stage: Stage = :ready,
  passes_until: Tick = 0,
}

// A neighbor that a cell feels. Through a join, it can raise the cell but not drain it, since a
// slow neighbor would hold a quick cell below its firing voltage.
pub data Inlet { from: Size, is_join: Bool = false, is_one_way: Bool = false }

pub type Tissue {
  pub readonly log: FiringLog,
  cells: List<Cell>,
  tracer: Tracer,
  strand_starts: List<Size>,
  steps_per_tick: Int,
  voltages: List<F64>,      // each cell's voltage at the start of the step that's being taken
  drive_limits: List<F64>,  // each cell's `drive_limit` in this tick, kept here for speed
}

// The voltage that a ready neighbor feels. A cell with a long recovery stays excited for long
// enough to fire a quicker neighbor several times, so once it has passed its wave it seems at rest.
pub fn Cell.drive(self) -> F64 { drive(@voltage, @drive_limit()) }

fn Cell.drive_limit(self) -> F64 {
  if @stage is :ready | :passing { F64.infinity() } else { 0.0 }
}

fn drive(voltage: F64, limit: F64) -> F64 {
  if voltage < limit { voltage } else { limit }
}

// In a smooth cable, a wave's speed is sqrt(coupling / 2) * (1 - 2 * threshold), which gives the
// first term. The second was fitted to how much separate cells slow it down.
fn coupling_for(delay: Delay) -> F64 { (3.125 + 0.16 * F64(delay)) / F64(delay * delay) }

// The constants were fitted to the shortest gap at which a second wave gets through. The slowest
// strands barely conduct, so their cells have more fatigue to shed in the same time.
fn recovery_rate_for(recovery: Recovery, delay: Delay) -> F64 {
  (0.54 + 0.01 * F64(max(delay - 9, 0))) / F64(recovery)
}

// Euler's method is stable if a step is short beside both the cubic's steepest slope, which is
// below 12, and the pull of the neighbors on the most connected cell.
fn stable_steps_per_tick(cells: [Cell]) -> Int {
  var pull = 0.0
  for cell in cells { pull = max(pull, cell.coupling * F64(cell.inlets.size)) }
  6 + (pull.ceil().to_int() else panic("a coupling is below 1"))
}

pub fn Tissue.new(strands: [Strand], joins: [Join]) -> Tissue {
  claim result.log.strands == strands

  var cells = List<Cell>(), strand_starts = List<Size>()
  for index, strand in strands {
    strand_starts.push(cells.size)

    // An impossible size fails here at once, and not after it has filled the machine's memory.
    cells.reserve(strand.cells)
    for position in 0..strand.cells {
      var cell = Cell {
        site: Site { strand: index, cell: position },
        is_ventricular: strand.chamber == :ventricle,
        coupling: coupling_for(strand.delay),
        recovery_rate: recovery_rate_for(strand.recovery, strand.delay),
      }

      if position > 0 { cell.inlets.push(Inlet { from: cells.size - 1 }) }
      if position < strand.cells - 1 { cell.inlets.push(Inlet { from: cells.size + 1 }) }
      cells.push(cell)
    }
  }

  for join in joins {
    from = strand_starts[join.from.strand] + join.from.cell
    to = strand_starts[join.to.strand] + join.to.cell
    cells[to].inlets.push(Inlet { from, is_join: true, is_one_way: join.is_one_way })
    if not join.is_one_way { cells[from].inlets.push(Inlet { from: to, is_join: true }) }
  }

  steps_per_tick = stable_steps_per_tick(cells)
  voltages = List.filled(cells.size, 0.0)
  Tissue {
    log: FiringLog(strands),
    tracer: Tracer(cells.size),
    cells,
    strand_starts,
    steps_per_tick,
    voltages,
    drive_limits: voltages,
  }
}

fn Tissue.index(self, site: Site) -> Int { @strand_starts[site.strand] + site.cell }

// What a lead on this cell would read. A pulse shows there even if the cell can't respond.
pub fn Tissue.voltage(self, site: Site) -> F64 {
  cell = @cells[@index(site)]
  cell.voltage + cell.spike
}

pub fn Tissue.phase(self, site: Site) -> Phase {
  cell = @cells[@index(site)]
  match cell.stage {
    :ready => if cell.fatigue > rested_fatigue { :recovering } else { :rested }
    :passing | :spent => :excited
    :refractory => :recovering
  }
}

// Drives a cell for the next tick. Of two stimuli at once, only the stronger counts.
pub fn Tissue.stimulate(edit self, site: Site, strength: Millivolts, wave: Wave) {
  index = @index(site)
  edit cell = @cells[index]
  stimulus = F64(strength) / 1000.0
  if stimulus <= cell.stimulus { return }
  cell.stimulus = stimulus

  // A cell that's already on its way up stays with the wave that gave it more of its charge.
  if cell.stage == :ready and stimulus > cell.voltage { @tracer.start_wave(index, wave) }
}

// Starts one of the heart's own beats in the next tick, unless the cell hasn't recovered.
pub fn Tissue.beat(edit self, site: Site, wave: Wave) {
  index = @index(site)
  if @cells[index].stage != :ready { return }
  @stimulate(site, beat_millivolts, wave)
  @cells[index].is_beating = true
}

pub fn Tissue.forget_firings(edit self) { @log.forget() }

// Advances by one tick, which is `now`, and returns the cells that fired in it.
pub fn Tissue.advance(edit self, now: Tick) -> List<Firing> {
  claim @log.strands == old @log.strands

  for index, cell in @cells { @drive_limits[index] = cell.drive_limit() }
  for _ in 0..@steps_per_tick { @integrate(1.0 / F64(@steps_per_tick)) }
  @tracer.follow_waves(@cells, now)

  earlier = @log.firings.size
  for index, edit cell in @cells {
    if cell.voltage.abs() < negligible { cell.voltage = 0.0 }
    if cell.fatigue.abs() < negligible { cell.fatigue = 0.0 }
    cell.spike = if cell.stage == :ready { 0.0 } else { cell.stimulus }
    is_due = cell.is_beating or cell.voltage > firing_voltage
    cell.stimulus = 0.0
    cell.is_beating = false
    if cell.stage != :ready {
      cell.rest(now + 1, has_recovered: @log.has_recovered(cell.site, now + 1))
    } else if is_due and @log.has_recovered(cell.site, now) {
      cell.fire(now)
      @log.add(Firing { tick: now, site: cell.site, wave: @tracer.fire(index, now) })
    }
  }

  @log.firings[earlier..]
}

fn Tissue.integrate(edit self, step: F64) {
  for index, cell in @cells { @voltages[index] = cell.voltage }
  for edit cell in @cells {
    v = cell.voltage
    var change = v * (v - threshold) * (1.0 - v) - cell.fatigue
    if cell.stage == :ready {
      change += cell.coupling * cell.inflow(from => drive(@voltages[from], @drive_limits[from]))
      cell.voltage += step * (change + cell.stimulus)
    } else {
      change += cell.coupling * cell.inflow(from => @voltages[from])
      cell.voltage += step * change
      if cell.stage == :refractory and cell.voltage > reset_voltage { cell.voltage = reset_voltage }
    }

    cell.fatigue += step * cell.recovery_rate * (v - fatigue_decay * cell.fatigue)
  }
}

fn Cell.inflow(self, voltage_of: fn(Size) -> F64) -> F64 {
  var inflow = 0.0
  for inlet in @inlets {
    difference = voltage_of(inlet.from) - @voltage
    if not inlet.is_join or difference > 0.0 { inflow += difference }
  }

  inflow
}

fn Cell.fire(edit self, now: Tick) {
  @stage = :passing
  @passes_until = now + passing_ticks
}

// Moves a cell that has fired on to its stage for the next tick.
fn Cell.rest(edit self, next: Tick, has_recovered: Bool) {
  if has_recovered {
    // A slower neighbor may still be holding it up, which mustn't count as a new firing.
    @voltage = min(@voltage, reset_voltage)
    @stage = :ready
  } else if @voltage <= reset_voltage {
    @stage = :refractory
  } else if next > @passes_until {
    @stage = :spent
  }
}
