// Follows a wave from cell to cell, to tell an echo from a wave that's going round without a
// ventricle.
//
// An echo's way up is divided into *legs*. One begins where it leaves a ventricle, and another at
// each one-way join. It has come round when it reaches a cell that one of its own legs has fired.
// So two branches that come up by separate ways are both echoes, even if they fire the same cells.
import ./heart { Tick }
import ./tissue { Wave }

// A leg is known by when its wave started, the cell where it began, and when that cell last fired
// before. That cell's own firing won't do, since the quicker cells that it charges can fire first.
pub data Leg { started: Tick, entry: Size, after: Tick }

// A wave as it reaches one cell. While it's an echo, it has the legs by which it came.
pub type Front { pub readonly wave: Wave, pub readonly legs: List<Leg> = [] }

pub fn Front.new(wave: Wave) -> Front { Front { wave } }

pub fn Front.enter_ventricle(edit self) {
  @wave.has_reached_ventricle = true
  @wave.has_come_round = false
  @legs.clear()
}

// Enters a cell outside the ventricles, which these legs have fired.
pub fn Front.enter(edit self, fired_by: [Leg]) {
  if not @legs.any(leg => fired_by.has(leg)) { return }
  @wave.has_come_round = true
  @legs.clear()
}

pub fn Front.begin_leg(edit self, entry: Size, after: Tick) {
  if @wave.is_echo() { @legs.push(Leg { started: @wave.started, entry, after }) }
}
