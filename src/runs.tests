// Runs a heart with nobody watching, for tests to share.
import ./heart { Heart, Tick }
import ./settings { Settings }
import ./simulation { Recording }

pub fn recorded(heart: Heart, settings: Settings, ticks: Tick) -> Recording {
  simulation.record(heart, settings, ticks, (_, _) => {})
}
