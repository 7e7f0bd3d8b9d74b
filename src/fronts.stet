// Follows each wave from cell to cell, to say which one fired a cell, and to tell an echo from a
// wave that's going round without a ventricle. It reads the tissue's cells, and never changes them.
//
// An echo's way up is divided into *legs*. One begins where it leaves a ventricle, and another at
// each one-way join. It has come round when it reaches a cell that one of its own legs has fired.
// So two branches that come up by separate ways are both echoes, even if they fire the same cells.
import ./heart { Tick, ticks_per_second }
import ./tissue { Cell, Inlet, Wave }

// Above this voltage, a cell that hasn't fired is being charged by some wave.
const charging_voltage = 0.02

// A leg is known by when its wave started, the cell where it began, and when that cell last fired
// before. That cell's own firing won't do, since the quicker cells that it charges can fire first.
type Leg { started: Tick, entry: Size, after: Tick? }

// A wave as it reaches one cell. While it's an echo, it has the legs by which it came.
type Front { wave: Wave, legs: List<Leg> = [] }

fn Front.enter_ventricle(edit self) {
  @wave.has_reached_ventricle = true
  @wave.has_come_round = false
  @legs.clear()
}

// Enters a cell outside the ventricles, which these legs have fired.
fn Front.enter(edit self, fired_by: [Leg]) {
  if not @legs.any(leg => fired_by.has(leg)) { return }
  @wave.has_come_round = true
  @legs.clear()
}

fn Front.begin_leg(edit self, entry: Size, after: Tick?) {
  if @wave.is_echo() { @legs.push(Leg { started: @wave.started, entry, after }) }
}

// What the waves have left in one cell.
type Trail {
  front: Front? = none,      // the wave that this cell is passing, or that last charged it
  fired_by: List<Leg> = [],  // the legs of echoes that have fired it, and may yet come round
  last_fired: Tick? = none,
}

// It has a trail for each of the tissue's cells, at the same index.
pub type Tracer { trails: List<Trail> }

pub fn Tracer.new(cell_count: Size) -> Tracer {
  Tracer { trails: List.filled(cell_count, Trail {}) }
}

pub fn Tracer.start_wave(edit self, index: Size, wave: Wave) {
  @trails[index].front = Front { wave }
}

// Gives each cell that's being charged the wave that's charging it. That includes one that hasn't
// recovered, since by the end of its first ready tick it may have risen above its charger.
pub fn Tracer.follow_waves(edit self, cells: [Cell], now: Tick) {
  for index, cell in cells {
    if cell.stage == :passing or cell.voltage <= charging_voltage { continue }

    // Most of these cells are just falling back from their own firing, and nothing is charging
    // them.
    if cell.stage != :ready and charger(cell, cells) is none { continue }
    @trails[index].front = @charging_front(index, cells)
  }

  // Forgetting visits every cell, which would be slow at every tick. In a second, a cell can only
  // gain a few legs.
  if now % ticks_per_second == 0 { @forget_ended_legs() }
}

// Takes account of a cell's firing, and returns the wave that fired it.
pub fn Tracer.fire(edit self, index: Size, now: Tick) -> Wave {
  edit trail = @trails[index]
  front = trail.front else panic("only a wave or a stimulus can charge a cell")
  if front.legs.last() is some(leg) { trail.fired_by.push(leg) }
  trail.last_fired = now
  front.wave
}

// Current runs downhill, so this climbs from a cell until it reaches one that has fired, or a peak.
// A quick cell can fire before the one that charges it, so every cell on the way counts as passed.
fn Tracer.charging_front(self, index: Size, cells: [Cell]) -> Front? {
  cell = cells[index]
  trail = @trails[index]
  if cell.stage == :passing { return trail.front }

  way_in = charger(cell, cells)
  var front = try if way_in is some(inlet) {
    @charging_front(inlet.from, cells)
  } else {
    trail.front
  }

  if cell.is_ventricular {
    front.enter_ventricle()
    return front
  }

  front.enter(trail.fired_by)
  if way_in is some(inlet) and (inlet.is_one_way or cells[inlet.from].is_ventricular) {
    front.begin_leg(index, after: trail.last_fired)
  }

  front
}

// The inlet that a cell's charge is coming by, or none if the cell is a peak.
fn charger(cell: Cell, cells: [Cell]) -> Inlet? {
  highest = try cell.inlets.max_by(inlet => cells[inlet.from].drive())
  if cells[highest.from].drive() > max(cell.drive(), charging_voltage) { highest } else { none }
}

// A leg that no front has any more can't come round. If it were kept, a cell's list would grow with
// every echo, and since each echo searches that list, a long run would get slower and slower.
fn Tracer.forget_ended_legs(edit self) {
  var going = Set<Leg>()
  for trail in @trails {
    if trail.front is some(front) { going.extend(front.legs) }
  }

  for edit trail in @trails { trail.fired_by.retain(leg => going.has(leg)) }
}
