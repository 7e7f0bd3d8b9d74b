// What's claimed of the defences. These rules only read the device's log, and share no code with
// the defences themselves.
import ./defences { LoopWatch }
import ./log_queries { has_atrial_signal, is_pulse, latest_event }
import ./pacemaker { Marker }
import ./settings { Settings }

// Every entry in the log follows each rule below, given the entries before it.
pub spec fn obeys_defences(markers: [Marker], settings: Settings) -> Bool {
  last = markers.last() else return true
  earlier = markers[..markers.size - 1]
  obeys_defences(earlier, settings)
    and is_marked_rightly(last, earlier, settings)
    and is_on_time(last, earlier, settings)
    and obeys_pvarp(last, earlier, settings)
}

// Each defence is used exactly when it's called for.
spec fn is_marked_rightly(marker: Marker, earlier: [Marker], settings: Settings) -> Bool {
  is_beat = marker.chamber == :ventricle and marker.kind == :sensed
  is_paced = is_pulse(marker, :ventricle)
  is_early = is_beat and not has_atrial_signal(earlier)
  (marker.defence == :early_beat) == (is_early and settings.pvc_pvarp > settings.pvarp)
    and (marker.defence == :loop_test) == (is_paced and calls_for_test(earlier, settings))
    and (marker.defence == :loop_break) == (is_paced and calls_for_break(earlier, settings))
}

// A test comes 50 ms after its usual time, and a break comes at it.
spec fn is_on_time(marker: Marker, earlier: [Marker], settings: Settings) -> Bool {
  match marker.defence {
    some(:loop_test) => marker.tick == usual_time(earlier, settings) + 50
    some(:loop_break) => marker.tick == usual_time(earlier, settings)
    some(:early_beat) | none => true
  }
}

// After a ventricular event, the atrium is refractory for that event's own pvarp, and no longer.
spec fn obeys_pvarp(marker: Marker, earlier: [Marker], settings: Settings) -> Bool {
  if marker.chamber != :atrium or marker.kind is :paced | :blanked { return true }
  event = latest_event(earlier, 0) else return marker.kind == :sensed
  pvarp = match event.defence {
    none => settings.pvarp
    some(:early_beat) => settings.pvc_pvarp
    some(:loop_test) => max(settings.pvarp - 50, 0)
    some(:loop_break) => settings.loop_window
  }

  (marker.kind == :refractory) == (event.chamber == :atrium or marker.tick - event.tick < pvarp)
}

// The wait of the event that's `back` before the latest, if it was a quick return.
spec fn wait(markers: [Marker], back: Int, settings: Settings) -> Int? {
  beat = latest_event(markers, back) else return none
  pulse = latest_event(markers, back + 1) else return none
  if beat.chamber != :atrium or beat.kind != :sensed { return none }
  if not is_pulse(pulse, :ventricle) { return none }
  if beat.tick - pulse.tick < settings.loop_window { beat.tick - pulse.tick } else { none }
}

// The count of quick returns. It shows loop-beats at the return that fills it, and then starts
// again.
spec fn count(markers: [Marker], settings: Settings) -> Int {
  last = markers.last() else return 0
  earlier = markers[..markers.size - 1]
  before = count(earlier, settings)
  if last.kind is :blanked | :refractory { return before }
  if settings.loop_beats == 0 { return 0 }
  if wait(markers, 0, settings) is not none {
    return if latest_event(earlier, 0)?.defence == :loop_test { 0 } else { before + 1 }
  }

  is_paced = is_pulse(last, :ventricle)
  if is_paced and wait(earlier, 0, settings) is not none and before < settings.loop_beats {
    before
  } else {
    0
  }
}

// When the VP after a quick return would come if there were no defences.
spec fn usual_time(markers: [Marker], settings: Settings) -> Int {
  beat = latest_event(markers, 0)?.tick else 0
  tracking = max(
    beat + settings.av_delay,
    (latest_event(markers, 1)?.tick else 0) + settings.upper_interval(),
  )
  min(tracking, last_chance(markers, settings))
}

spec fn last_chance(markers: [Marker], settings: Settings) -> Int {
  (latest_event(markers, 1)?.tick else 0) + settings.lower_interval()
}

spec fn calls_for_test(markers: [Marker], settings: Settings) -> Bool {
  wait(markers, 0, settings) is not none
    and 0 < settings.loop_beats == count(markers, settings)
    and usual_time(markers, settings) + 50 <= last_chance(markers, settings)
}

// The last three events are a quick return, a test pulse, and a quick return whose wait agrees.
spec fn calls_for_break(markers: [Marker], settings: Settings) -> Bool {
  latest_event(markers, 1)?.defence == :loop_test
    and wait(markers, 0, settings) is some(second)
    and wait(markers, 2, settings) is some(first)
    and -25 < second - first < 25
}

// What each state of the watch says about the log, at tick `now`.
pub spec fn agrees_with_log(
  watch: LoopWatch,
  markers: [Marker],
  settings: Settings,
  now: Int,
) -> Bool {
  latest = latest_event(markers, 0)
  is_paced = latest is some(event) and is_pulse(event, :ventricle)
  is_return = wait(markers, 0, settings) is not none
  counted = count(markers, settings)
  (watch is :test_due(_)) == calls_for_test(markers, settings)
    and (watch is :break_due) == calls_for_break(markers, settings)
    and match watch {
      :idle => not is_paced and (counted == 0 or counted == settings.loop_beats)
      :paced(pulse, so_far) => is_paced
        and latest?.tick == pulse
        and latest?.defence != :loop_test
        and so_far == counted
        and (counted == 0 or counted < settings.loop_beats)
      :returned(so_far) => is_return and so_far == counted and counted < settings.loop_beats
      :test_due(first) =>
        wait(markers, 0, settings) == first and now < usual_time(markers, settings) + 50
      :tested(pulse, first) => is_paced
        and latest?.tick == pulse
        and latest?.defence == :loop_test
        and wait(markers, 1, settings) == first
      :break_due => counted == 0 and now < usual_time(markers, settings)
    }
}
