// How the device defends itself against echo loops. It goes by its own markers alone, so it can be
// fooled.
import ./heart { Tick }
import ./pacemaker { Marker }
import ./settings { Settings }

// A test pulse is put off by this long.
pub const test_delay = 50

// Two waits agree if they differ by less than this.
const tolerance = 25

// What the device did differently at a ventricular event.
pub type Defence =
  | early_beat  // a VS with no atrial signal before it, which gets a longer pvarp
  | loop_test   // a VP that's put off, to see whether the next atrial beat moves with it
  | loop_break  // a VP whose pvarp is long enough to block its echo

// The pvarp of a ventricular event that had this defence, or none.
pub fn pvarp(defence: Defence?, settings: Settings) -> Tick {
  match defence {
    none => settings.pvarp
    some(:early_beat) => settings.pvc_pvarp
    some(:loop_test) => max(settings.pvarp - test_delay, 0)
    some(:loop_break) => settings.loop_window
  }
}

// What the latest events say about a loop. A *quick return* is an AS that's the next event after a
// VP, less than loop-window later, and that time is its *wait*.
pub type LoopWatch =
  | idle                             // the last event leads to nothing
  | paced(pulse: Tick, count: Size)  // it was a VP, after this many quick returns in a row
  | returned(count: Size)            // it was a quick return
  | test_due(wait: Tick)             // it was the one that filled the count
  | tested(pulse: Tick, wait: Tick)  // it was the test pulse that this wait prompted
  | break_due                        // it was a quick return that moved with the test pulse

// The defence that the coming VP will be, unless a VS comes first.
pub fn LoopWatch.planned(self) -> Defence? {
  match self {
    :test_due(_) => :loop_test
    :break_due => :loop_break
    :idle | :paced(_, _) | :returned(_) | :tested(_, _) => none
  }
}

pub fn LoopWatch.after(self, event: Marker, settings: Settings) -> LoopWatch {
  match (event.chamber, event.kind) {
    (:ventricle, :paced) => @after_pulse(event.tick)
    (:atrium, :sensed) => @after_return(event.tick, settings)
    else => :idle
  }
}

fn LoopWatch.after_pulse(self, now: Tick) -> LoopWatch {
  match self {
    :returned(count) => :paced(now, count)
    :test_due(wait) => :tested(now, wait)
    :idle | :paced(_, _) | :tested(_, _) | :break_due => :paced(now, 0)
  }
}

fn LoopWatch.after_return(self, now: Tick, settings: Settings) -> LoopWatch {
  match self {
    :paced(pulse, count) if settings.loop_beats > 0 => {
      wait = quick_wait(pulse, now, settings) else return :idle
      if count + 1 < settings.loop_beats { return :returned(count + 1) }
      if has_room_for_test(wait, settings) { :test_due(wait) } else { :idle }
    }
    :tested(pulse, first_wait) => {
      // An echo moves with the pulse, so its wait stays the same. A sinus beat's gets shorter.
      wait = quick_wait(pulse, now, settings) else return :idle
      if (wait - first_wait).abs() < tolerance { :break_due } else { :idle }
    }
    else => :idle
  }
}

// The wait of an AS that's the next event after this pulse, if it's a quick return.
fn quick_wait(pulse: Tick, now: Tick, settings: Settings) -> Tick? {
  if pulse <= now < pulse + settings.loop_window { now - pulse } else { none }
}

// Whether the pulse that follows a return with this wait can be put off, and not be late.
fn has_room_for_test(wait: Tick, settings: Settings) -> Bool {
  usual_interval = max(wait + settings.av_delay, settings.upper_interval())
  usual_interval + test_delay <= settings.lower_interval()
}
