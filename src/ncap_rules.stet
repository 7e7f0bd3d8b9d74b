// What's claimed of non-competitive atrial pacing. These rules only read the device's log, and
// share no code with its timers.
import ./log_queries {
  is_pulse, is_refractory_atrial, latest_event, latest_event_in, latest_refractory_atrial,
}
import ./pacemaker { Marker }
import ./settings { Settings }

// No atrial pulse comes less than ncap after an AR.
pub spec fn spares_atrium(markers: [Marker], ncap: Int) -> Bool {
  every later in 0..markers.size {
    every earlier in 0..later {
      if is_refractory_atrial(markers[earlier]) and is_pulse(markers[later], :atrium) {
        markers[later].tick - markers[earlier].tick >= ncap
      }
    }
  }
}

// No ventricular pulse comes less than 30 ms after an atrial pulse that ncap put off.
pub spec fn lets_atrium_empty(markers: [Marker]) -> Bool {
  every later in 0..markers.size {
    every earlier in 0..later {
      if markers[earlier].ncap_delay > 0 and is_pulse(markers[later], :ventricle) {
        markers[later].tick - markers[earlier].tick >= 30
      }
    }
  }
}

// Every entry in the log follows each rule below, given the entries before it.
pub spec fn obeys_ncap(markers: [Marker], settings: Settings) -> Bool {
  last = markers.last() else return true
  earlier = markers[..markers.size - 1]
  obeys_ncap(earlier, settings)
    and waits_just_long_enough(last, earlier, settings)
    and keeps_ventricle_on_time(last, earlier, settings)
    and is_left_out_only_for_room(last, earlier, settings)
    and shows_what_was_left_out(last, earlier, settings)
}

// An atrial pulse comes as soon as it's due and ncap has passed, and its marker says how much later
// that is. No other marker says that it was put off.
spec fn waits_just_long_enough(marker: Marker, earlier: [Marker], settings: Settings) -> Bool {
  if not is_pulse(marker, :atrium) { return marker.ncap_delay == 0 }
  marker.tick == first_chance(earlier, settings)
    and marker.ncap_delay == marker.tick - otherwise_due(earlier, settings)
}

// The VP after an atrial pulse comes when the lower rate calls for it, however late that pulse was.
spec fn keeps_ventricle_on_time(marker: Marker, earlier: [Marker], settings: Settings) -> Bool {
  if is_pulse(marker, :ventricle)
      and latest_event(earlier, 0) is some(event)
      and is_pulse(event, :atrium) {
    marker.tick == deadline(earlier, settings)
  }
}

// A VP only comes with no atrial event before it if there was no room for an atrial pulse.
spec fn is_left_out_only_for_room(marker: Marker, earlier: [Marker], settings: Settings) -> Bool {
  if is_pulse(marker, :ventricle) and latest_event(earlier, 0)?.chamber != :atrium {
    not has_room(earlier, settings)
  }
}

// A marker says that an atrial pulse was left out exactly if it's a VP that came alone, though with
// ncap off an AP would have come before it.
spec fn shows_what_was_left_out(marker: Marker, earlier: [Marker], settings: Settings) -> Bool {
  is_alone = is_pulse(marker, :ventricle) and latest_event(earlier, 0)?.chamber != :atrium
  marker.lacks_atrial_pulse == (is_alone and otherwise_due(earlier, settings) < marker.tick)
}

// The next atrial pulse could come before the ventricle's, and 30 ms before it if it's put off.
pub spec fn has_room(markers: [Marker], settings: Settings) -> Bool {
  left = deadline(markers, settings) - first_chance(markers, settings)
  left >= if first_chance(markers, settings) > otherwise_due(markers, settings) { 30 } else { 1 }
}

// When the lower rate calls for the next ventricular pulse.
pub spec fn deadline(markers: [Marker], settings: Settings) -> Int {
  (latest_event_in(markers, :ventricle) else 0) + settings.lower_interval()
}

// When the next atrial pulse would come with ncap off.
pub spec fn otherwise_due(markers: [Marker], settings: Settings) -> Int {
  usual = deadline(markers, settings) - settings.av_delay
  previous = latest_event_in(markers, :atrium) else return usual
  max(usual, previous + settings.upper_interval())
}

// The first tick at which the next atrial pulse is due, and ncap has passed.
pub spec fn first_chance(markers: [Marker], settings: Settings) -> Int {
  signal = latest_refractory_atrial(markers) else return otherwise_due(markers, settings)
  max(otherwise_due(markers, settings), signal + settings.ncap)
}
