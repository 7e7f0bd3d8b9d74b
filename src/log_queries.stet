// What the claims ask of the device's log. None of this is built, or shares code with the device.
import ./heart { Chamber, Tick }
import ./pacemaker { Marker }

pub spec fn is_pulse(marker: Marker, chamber: Chamber) -> Bool {
  marker.chamber == chamber and marker.kind == :paced
}

pub spec fn is_event_in(marker: Marker, chamber: Chamber) -> Bool {
  marker.chamber == chamber and marker.kind is :paced | :sensed
}

pub spec fn is_refractory_atrial(marker: Marker) -> Bool {
  marker.chamber == :atrium and marker.kind == :refractory
}

// No entry is from before an earlier one, or from after `now`.
pub spec fn is_in_order(markers: [Marker], now: Tick) -> Bool {
  every later in 0..markers.size {
    markers[later].tick <= now
      and every earlier in 0..later { markers[earlier].tick <= markers[later].tick }
  }
}

pub spec fn latest_event_in(markers: [Marker], chamber: Chamber) -> Tick? {
  markers.last_where(marker => is_event_in(marker, chamber))?.tick
}

pub spec fn latest_atrial_pulse(markers: [Marker]) -> Tick? {
  markers.last_where(marker => is_pulse(marker, :atrium))?.tick
}

pub spec fn latest_refractory_atrial(markers: [Marker]) -> Tick? {
  markers.last_where(marker => is_refractory_atrial(marker))?.tick
}

// The latest event, or the one that's `back` before it.
pub spec fn latest_event(markers: [Marker], back: Int) -> Marker? {
  last = markers.last() else return none
  earlier = markers[..markers.size - 1]
  if last.kind is :blanked | :refractory { return latest_event(earlier, back) }
  if back == 0 { last } else { latest_event(earlier, back - 1) }
}

// An AP, AS or AR has come since the last ventricular event, or since switch-on.
pub spec fn has_atrial_signal(markers: [Marker]) -> Bool {
  last = markers.last() else return false
  if last.chamber == :atrium and last.kind != :blanked { return true }
  if is_event_in(last, :ventricle) { return false }
  has_atrial_signal(markers[..markers.size - 1])
}
