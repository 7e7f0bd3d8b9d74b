// How the device defends itself against echo loops. It goes by its own markers alone, so it can be
// fooled.
import ./heart { Tick }
import ./settings { Settings }

// What the device did differently at a ventricular event.
pub type Defence = | early_beat  // a VS with no atrial signal before it, which gets a longer pvarp

// The pvarp of a ventricular event that had this defence, or none.
pub fn pvarp(defence: Defence?, settings: Settings) -> Tick {
  match defence {
    none => settings.pvarp
    some(:early_beat) => settings.pvc_pvarp
  }
}
