// What's claimed of the device's timers. Unlike the other rules, these look inside it.
part of pacemaker

import ./log_queries {
  has_atrial_signal, is_in_order, is_pulse, latest_atrial_pulse, latest_event, latest_event_in,
  latest_refractory_atrial,
}

// All that the device did up to `now` is what its timers say, when they're started by events alone,
// and ncap by an AR: each pulse was due, none that was due is missing, and each signal and defence
// was judged by those timers. So a blanked signal has no effect on anything after it, and a
// refractory one can only start ncap and keep a VS from being early.
pub spec fn is_timed_by_events(markers: [Marker], settings: Settings, now: Tick) -> Bool {
  last = markers.last() else return has_no_pulse_due(Timers {}, settings, 0, now)
  earlier = markers[..markers.size - 1]
  timers = timers_after(earlier, settings)
  has_no_pulse_due(timers_after(markers, settings), settings, last.tick, now)
    and last.defence == timers.defence_at(last.chamber, last.kind, settings)
    and if last.kind == :paced {
      last.tick > 0
        and timers.due_pulse(settings, last.tick) == last.chamber
        and is_timed_by_events(earlier, settings, last.tick - 1)
    } else {
      timers.judge(last.chamber, settings, last.tick) == last.kind
        and is_timed_by_events(earlier, settings, last.tick)
    }
}

spec fn has_no_pulse_due(timers: Timers, settings: Settings, after: Tick, until: Tick) -> Bool {
  after <= until and every tick in after + 1..=until { timers.due_pulse(settings, tick) is none }
}

spec fn timers_after(markers: [Marker], settings: Settings) -> Timers {
  last = markers.last() else return Timers {}
  timers = timers_after(markers[..markers.size - 1], settings)
  match (last.kind, last.chamber) {
    (:blanked, _) | (:refractory, :ventricle) => timers
    (:refractory, :atrium) => Timers {
      ..timers,
      refractory_atrial_signal: last.tick,
      has_atrial_signal: true,
    }
    (_, :ventricle) => Timers {
      ..timers,
      ventricular_event: last.tick,
      is_awaiting_ventricle: false,
      has_atrial_signal: false,
      defence: last.defence,
      loop_watch: timers.loop_watch.after(last, settings),
    }
    (_, :atrium) => Timers {
      ..timers,
      atrial_event: last.tick,
      atrial_pulse: if last.kind == :paced { last.tick } else { timers.atrial_pulse },
      is_awaiting_ventricle: true,
      has_atrial_signal: true,
      loop_watch: timers.loop_watch.after(last, settings),
    }
  }
}

// Each timer says what the log does, at tick `now`.
spec fn Timers.agree_with_log(self, markers: [Marker], settings: Settings, now: Tick) -> Bool {
  is_in_order(markers, now)
    and self == timers_after(markers, settings)
    and @atrial_event == latest_event_in(markers, :atrium)
    and @atrial_pulse == latest_atrial_pulse(markers)
    and @refractory_atrial_signal == latest_refractory_atrial(markers)
    and @ventricular_event == latest_event_in(markers, :ventricle)
    and @has_atrial_signal == has_atrial_signal(markers)
    and @agree_with_events(latest_event(markers, 0), latest_event(markers, 1))
    and defence_rules.agrees_with_log(@loop_watch, markers, settings, now)
}

// The timers that the last two events started are still theirs.
spec fn Timers.agree_with_events(self, latest: Marker?, before: Marker?) -> Bool {
  event = latest else return not @is_awaiting_ventricle and @ventricular_event is none
  match event.chamber {
    :atrium => @is_awaiting_ventricle
      and @atrial_event == event.tick
      and if before?.chamber == :ventricle { @ventricular_event == before?.tick }
    :ventricle =>
      not @is_awaiting_ventricle and @ventricular_event == event.tick and @defence == event.defence
  }
}

// The pulses that are still to come can all be given when the rules call for them.
spec fn Timers.can_keep_to_time(self, markers: [Marker], settings: Settings, now: Tick) -> Bool {
  deadline = ncap_rules.deadline(markers, settings)

  // The ventricle has had an event, or the device was switched on, within the lower rate's
  // interval.
  is_ventricle_in_time = (now - (@ventricular_event else 0)) * settings.lower_rate < 60_000

  // An atrial pulse that there's room for is still to come.
  is_atrium_in_time = if not @is_awaiting_ventricle and ncap_rules.has_room(markers, settings) {
    now < ncap_rules.first_chance(markers, settings)
  }

  // After an atrial pulse, the AV delay doesn't end before the lower rate's interval does.
  waits_for_deadline = if latest_event(markers, 0) is some(event) and is_pulse(event, :atrium) {
    event.tick + settings.av_delay >= deadline
  }

  // Neither of those can end within 30 ms of a pulse that was put off.
  leaves_time_to_empty = every marker in markers {
    if marker.ncap_delay > 0 {
      is_pulse(marker, :atrium) and settings.av_delay > 30 and marker.tick + 30 <= deadline
    }
  }

  is_ventricle_in_time and is_atrium_in_time and waits_for_deadline and leaves_time_to_empty
}
