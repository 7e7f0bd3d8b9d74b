// Runs the device, with a heart or on its own, for tests to share.
import ./heart { Chamber, Heart, Tick }
import ./pacemaker { Marker, Pacemaker }
import ./settings { Settings }
import ./simulation { Recording }

pub fn recorded(heart: Heart, settings: Settings, ticks: Tick) -> Recording {
  simulation.record(heart, settings, ticks, (_, _) => {})
}

pub type Signal = (Tick, Chamber)

// The log of a device that has no heart, and hears just these signals.
pub fn markers_after(settings: Settings, signals: [Signal], ticks: Tick) -> List<Marker> {
  var device = Pacemaker(settings)
  for now in 1..=ticks {
    _ = device.tick()
    for (at, chamber) in signals {
      if at == now { _ = device.hear(chamber) }
    }
  }

  device.markers
}
