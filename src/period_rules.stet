// What's claimed of the rates and the blanking periods. These rules only read the device's log, and
// share no code with its timers.
import ./heart { Chamber, Tick }
import ./log_queries { is_event_in }
import ./pacemaker { Marker }
import ./settings { Settings }

// Each pulse comes at least a minute divided by the rate after every earlier event in its chamber.
pub spec fn obeys_upper_rate(markers: [Marker], rate: Int) -> Bool {
  every later in 0..markers.size {
    every earlier in 0..later {
      if markers[later].kind == :paced and is_event_in(markers[earlier], markers[later].chamber) {
        (markers[later].tick - markers[earlier].tick) * rate >= 60_000
      }
    }
  }
}

// At each of the first `ticks`, less than a minute divided by the rate has passed since the device
// was switched on, or since some event in the ventricle.
pub spec fn obeys_lower_rate(markers: [Marker], rate: Int, ticks: Int) -> Bool {
  every tick in 0..ticks { tick * rate < 60_000 or has_recent_beat(markers, rate, tick) }
}

spec fn has_recent_beat(markers: [Marker], rate: Int, tick: Int) -> Bool {
  any marker in markers {
    is_event_in(marker, :ventricle) and marker.tick <= tick and (tick - marker.tick) * rate < 60_000
  }
}

// A signal is marked as blanked exactly if it falls in a blanking period of an earlier entry.
pub spec fn obeys_blanking(markers: [Marker], settings: Settings) -> Bool {
  every index, marker in markers {
    if marker.kind != :paced {
      (marker.kind == :blanked)
        == is_blanked(markers[..index], marker.chamber, settings, marker.tick)
    }
  }
}

// For how many ticks an entry in the log stops the device from listening to a chamber.
spec fn blanking_after(marker: Marker, chamber: Chamber, settings: Settings) -> Int {
  match (marker.chamber, marker.kind, chamber) {
    (:atrium, :paced | :sensed, :atrium) => settings.blanking
    (:ventricle, :paced | :sensed, :ventricle) => settings.blanking
    (:ventricle, :paced | :sensed, :atrium) => settings.pvab
    (:atrium, :paced, :ventricle) => settings.pavb
    else => 0
  }
}

pub spec fn is_blanked(markers: [Marker], chamber: Chamber, settings: Settings, now: Tick) -> Bool {
  any marker in markers {
    marker.tick <= now < marker.tick + blanking_after(marker, chamber, settings)
  }
}
