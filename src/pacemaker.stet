// A two-chamber (DDD) pacemaker. It knows nothing of the tissue: it's told when a tick has passed
// and when a lead has picked up a signal, and it says when to pace.
import ./defence_rules { agrees_with_log, obeys_defences }
import ./defences { Defence, LoopWatch }
import ./heart { Chamber, Tick }
import ./log_queries {
  has_atrial_signal, is_event_in, is_in_order, is_pulse, latest_atrial_pulse, latest_event,
  latest_event_in, latest_refractory_atrial,
}
import ./ncap_rules { lets_atrium_empty, obeys_ncap, spares_atrium }
import ./settings { Settings }

// The atrium needs this long to empty after a pulse that ncap has put off.
const min_av_delay = 30

// An *event* is a pulse or a sensed signal. Only events start timers, but an AR starts ncap.
pub type Kind = paced | sensed | refractory | blanked

// One entry in the device's log, which is what a strip's marker channel shows.
pub data Marker {
  tick: Tick,
  chamber: Chamber,
  kind: Kind,
  defence: Defence? = none,
  ncap_delay: Tick = 0,  // How much later than it was otherwise due an atrial pulse came.
  lacks_atrial_pulse: Bool = false,  // It's a VP that came alone, since ncap left its AP out.
}

pub fn Marker.is_event(self) -> Bool { @kind is :paced | :sensed }

// Each timer is kept as the tick at which it last started.
type Timers {
  atrial_event: Tick? = none,
  atrial_pulse: Tick? = none,
  refractory_atrial_signal: Tick? = none,
  ventricular_event: Tick? = none,
  is_awaiting_ventricle: Bool = false,
  has_atrial_signal: Bool = false,  // An AP, AS or AR has come since the ventricular event.
  defence: Defence? = none,         // The ventricular event's, which decides its pvarp.
  loop_watch: LoopWatch = :idle,
}

pub type Pacemaker {
  pub readonly settings: Settings,
  pub readonly now: Tick = 0,
  pub readonly markers: List<Marker> = [],
  timers: Timers = Timers {},
}
  claim @settings.conflict() is none
  claim obeys_upper_rate(@markers, @settings.upper_rate)
  claim obeys_lower_rate(@markers, @settings.lower_rate, @now + 1)
  claim obeys_blanking(@markers, @settings)
  claim is_timed_by_events(@markers, @settings, @now)
  claim obeys_defences(@markers, @settings)
  claim spares_atrium(@markers, @settings.ncap)
  claim lets_atrium_empty(@markers)
  claim obeys_ncap(@markers, @settings)

  // The ventricle has had an event, or the device was switched on, within the lower rate's
  // interval.
  claim (@now - (@timers.ventricular_event else 0)) * @settings.lower_rate < 60_000

  // The timers agree with the log.
  claim is_in_order(@markers, @now)
  claim @timers == timers_after(@markers, @settings)
  claim @timers.has_atrial_signal == has_atrial_signal(@markers)
  claim agrees_with_log(@timers.loop_watch, @markers, @settings, @now)
  claim @timers.agree_with(latest_event(@markers, 0), latest_event(@markers, 1))
  claim @timers.atrial_event == latest_event_in(@markers, :atrium)
  claim @timers.atrial_pulse == latest_atrial_pulse(@markers)
  claim @timers.ventricular_event == latest_event_in(@markers, :ventricle)
  claim @timers.refractory_atrial_signal == latest_refractory_atrial(@markers)

  // An atrial pulse that there's room for is still to come.
  claim if not @timers.is_awaiting_ventricle and ncap_rules.has_room(@markers, @settings) {
    @now < ncap_rules.first_chance(@markers, @settings)
  }

  // After an atrial pulse, the AV delay doesn't end before the lower rate's interval does.
  claim if latest_event(@markers, 0) is some(event) and is_pulse(event, :atrium) {
    event.tick + @settings.av_delay >= ncap_rules.deadline(@markers, @settings)
  }

  // Neither of those can end within 30 ms of a pulse that was put off.
  claim every marker in @markers {
    if marker.ncap_delay > 0 {
      is_pulse(marker, :atrium)
        and @settings.av_delay > 30
        and marker.tick + 30 <= ncap_rules.deadline(@markers, @settings)
    }
  }

// Each pulse comes at least a minute divided by the rate after every earlier event in its chamber.
pub spec fn obeys_upper_rate(markers: [Marker], rate: Int) -> Bool {
  every later in 0..markers.size {
    every earlier in 0..later {
      if markers[later].kind == :paced and is_event_in(markers[earlier], markers[later].chamber) {
        (markers[later].tick - markers[earlier].tick) * rate >= 60_000
      }
    }
  }
}

// At each of the first `ticks`, less than a minute divided by the rate has passed since the device
// was switched on, or since some event in the ventricle.
pub spec fn obeys_lower_rate(markers: [Marker], rate: Int, ticks: Int) -> Bool {
  every tick in 0..ticks { tick * rate < 60_000 or has_recent_beat(markers, rate, tick) }
}

spec fn has_recent_beat(markers: [Marker], rate: Int, tick: Int) -> Bool {
  any marker in markers {
    is_event_in(marker, :ventricle) and marker.tick <= tick and (tick - marker.tick) * rate < 60_000
  }
}

// A signal is marked as blanked exactly if it falls in a blanking period of an earlier entry.
pub spec fn obeys_blanking(markers: [Marker], settings: Settings) -> Bool {
  every index, marker in markers {
    if marker.kind != :paced {
      (marker.kind == :blanked)
        == is_blanked(markers[..index], marker.chamber, settings, marker.tick)
    }
  }
}

// All that the device did up to `now` is what its timers say, when they're started by events alone,
// and ncap by an AR: each pulse was due, none that was due is missing, and each signal and defence
// was judged by those timers. So a blanked signal has no effect on anything after it, and a
// refractory one can only start ncap and keep a VS from being early.
pub spec fn is_timed_by_events(markers: [Marker], settings: Settings, now: Tick) -> Bool {
  last = markers.last() else return has_no_pulse_due(Timers {}, settings, 0, now)
  earlier = markers[..markers.size - 1]
  timers = timers_after(earlier, settings)
  has_no_pulse_due(timers_after(markers, settings), settings, last.tick, now)
    and last.defence == timers.defence_at(last.chamber, last.kind, settings)
    and if last.kind == :paced {
      last.tick > 0
        and timers.due_pulse(settings, last.tick) == last.chamber
        and is_timed_by_events(earlier, settings, last.tick - 1)
    } else {
      timers.judge(last.chamber, settings, last.tick) == last.kind
        and is_timed_by_events(earlier, settings, last.tick)
    }
}

spec fn has_no_pulse_due(timers: Timers, settings: Settings, after: Tick, until: Tick) -> Bool {
  after <= until and every tick in after + 1..=until { timers.due_pulse(settings, tick) is none }
}

spec fn timers_after(markers: [Marker], settings: Settings) -> Timers {
  last = markers.last() else return Timers {}
  timers = timers_after(markers[..markers.size - 1], settings)
  match (last.kind, last.chamber) {
    (:blanked, _) | (:refractory, :ventricle) => timers
    (:refractory, :atrium) => Timers {
      ..timers,
      refractory_atrial_signal: last.tick,
      has_atrial_signal: true,
    }
    (_, :ventricle) => Timers {
      ..timers,
      ventricular_event: last.tick,
      is_awaiting_ventricle: false,
      has_atrial_signal: false,
      defence: last.defence,
      loop_watch: timers.loop_watch.after(last, settings),
    }
    (_, :atrium) => Timers {
      ..timers,
      atrial_event: last.tick,
      atrial_pulse: if last.kind == :paced { last.tick } else { timers.atrial_pulse },
      is_awaiting_ventricle: true,
      has_atrial_signal: true,
      loop_watch: timers.loop_watch.after(last, settings),
    }
  }
}

// The timers that the last two events started are still theirs.
spec fn Timers.agree_with(self, latest: Marker?, before: Marker?) -> Bool {
  event = latest else return not @is_awaiting_ventricle and @ventricular_event is none
  match event.chamber {
    :atrium => @is_awaiting_ventricle
      and @atrial_event == event.tick
      and if before?.chamber == :ventricle { @ventricular_event == before?.tick }
    :ventricle =>
      not @is_awaiting_ventricle and @ventricular_event == event.tick and @defence == event.defence
  }
}

// For how many ticks an entry in the log stops the device from listening to a chamber.
spec fn blanking_after(marker: Marker, chamber: Chamber, settings: Settings) -> Int {
  match (marker.chamber, marker.kind, chamber) {
    (:atrium, :paced | :sensed, :atrium) => settings.blanking
    (:ventricle, :paced | :sensed, :ventricle) => settings.blanking
    (:ventricle, :paced | :sensed, :atrium) => settings.pvab
    (:atrium, :paced, :ventricle) => settings.pavb
    else => 0
  }
}

spec fn is_blanked(markers: [Marker], chamber: Chamber, settings: Settings, now: Tick) -> Bool {
  any marker in markers {
    marker.tick <= now < marker.tick + blanking_after(marker, chamber, settings)
  }
}

spec fn Pacemaker.is_in_blanking_period(self, chamber: Chamber) -> Bool {
  is_blanked(@markers, chamber, @settings, @now)
}

pub fn Pacemaker.new(settings: Settings) -> Pacemaker {
  require settings.conflict() is none

  Pacemaker { settings }
}

// Lets one tick pass, and returns the marker of the pulse that it gives, if any.
pub fn Pacemaker.tick(edit self) -> Marker? {
  claim @now == old @now + 1 and @settings == old @settings
  claim match result {
    some(pulse) =>
      pulse.tick == @now and pulse.kind == :paced and @markers == old @markers + [pulse]
    none => @markers == old @markers and @timers == old @timers
  }

  @now += 1
  chamber = try @timers.due_pulse(@settings, @now)
  marker = @timers.mark(chamber, :paced, @settings, @now)
  @markers.push(marker)
  marker
}

// Takes a signal from a chamber's lead, and returns what the device made of it.
pub fn Pacemaker.hear(edit self, chamber: Chamber) -> Marker {
  claim if (old self).is_in_blanking_period(chamber) { @timers == old @timers }
  claim (result.kind == :blanked) == (old self).is_in_blanking_period(chamber)
  claim result.tick == @now and result.chamber == chamber and result.kind != :paced
  claim @markers == old @markers + [result]
  claim @now == old @now and @settings == old @settings

  kind = @timers.judge(chamber, @settings, @now)
  marker = @timers.mark(chamber, kind, @settings, @now)
  @markers.push(marker)
  marker
}

fn is_running(started: Tick?, length: Int, now: Tick) -> Bool {
  started is some(tick) and now - tick < length
}

fn Timers.due_pulse(self, settings: Settings, now: Tick) -> Chamber? {
  waited = now - (@ventricular_event else 0)
  if waited >= settings.lower_interval() { return :ventricle }

  // A pulse that would break the upper rate is put off until it wouldn't.
  if @is_awaiting_ventricle {
    delay = if @loop_watch.planned() == :loop_test { defences.test_delay } else { 0 }
    if is_running(@atrial_event, settings.av_delay + delay, now) { return none }
    if is_running(@ventricular_event, settings.upper_interval() + delay, now) { return none }
    return :ventricle
  }

  due = @atrial_due(settings)
  if now < due or is_running(@refractory_atrial_signal, settings.ncap, now) { return none }

  // The ventricle's pulse can't be late, so one that ncap has put off too close to it is left out.
  if now > due and settings.lower_interval() - waited < min_av_delay { return none }
  :atrium
}

// When the next atrial pulse is due, if ncap doesn't put it off.
fn Timers.atrial_due(self, settings: Settings) -> Int {
  escape = (@ventricular_event else 0) + settings.lower_interval() - settings.av_delay
  previous = @atrial_event else return escape
  max(escape, previous + settings.upper_interval())
}

// An atrial pulse fell due before this tick and hasn't come, which only ncap can cause.
fn Timers.is_atrium_overdue(self, settings: Settings, now: Tick) -> Bool {
  not @is_awaiting_ventricle and @atrial_due(settings) < now
}

fn Timers.judge(self, chamber: Chamber, settings: Settings, now: Tick) -> Kind {
  match chamber {
    :atrium => {
      if is_running(@atrial_event, settings.blanking, now) { return :blanked }
      if is_running(@ventricular_event, settings.pvab, now) { return :blanked }
      if is_running(@ventricular_event, defences.pvarp(@defence, settings), now) {
        return :refractory
      }

      if @is_awaiting_ventricle { return :refractory }
    }
    :ventricle => {
      if is_running(@ventricular_event, settings.blanking, now) { return :blanked }
      if is_running(@atrial_pulse, settings.pavb, now) { return :blanked }
      if is_running(@ventricular_event, settings.vrp, now) { return :refractory }
    }
  }

  :sensed
}

fn Timers.defence_at(self, chamber: Chamber, kind: Kind, settings: Settings) -> Defence? {
  match (chamber, kind) {
    (:ventricle, :sensed) if not @has_atrial_signal and settings.pvc_pvarp > settings.pvarp =>
      :early_beat
    (:ventricle, :paced) => @loop_watch.planned()
    else => none
  }
}

// Takes account of a pulse or a signal, and returns its marker.
fn Timers.mark(edit self, chamber: Chamber, kind: Kind, settings: Settings, now: Tick) -> Marker {
  defence = @defence_at(chamber, kind, settings)
  ncap_delay = if chamber == :atrium and kind == :paced { now - @atrial_due(settings) } else { 0 }
  lacks_atrial_pulse =
    chamber == :ventricle and kind == :paced and @is_atrium_overdue(settings, now)
  marker = Marker { tick: now, chamber, kind, defence, ncap_delay, lacks_atrial_pulse }
  if chamber == :atrium and kind != :blanked { @has_atrial_signal = true }
  if chamber == :atrium and kind == :refractory { @refractory_atrial_signal = now }
  if marker.is_event() { @restart(marker, settings) }
  marker
}

fn Timers.restart(edit self, event: Marker, settings: Settings) {
  match event.chamber {
    :atrium => {
      @atrial_event = event.tick
      if event.kind == :paced { @atrial_pulse = event.tick }
    }
    :ventricle => {
      @ventricular_event = event.tick
      @has_atrial_signal = false
      @defence = event.defence
    }
  }

  @is_awaiting_ventricle = event.chamber == :atrium
  @loop_watch = @loop_watch.after(event, settings)
}

// The label that engineers know from a marker channel, such as AS or VP.
pub fn Marker.label(self) -> Text {
  letter = match @chamber {
    :atrium => "A"
    :ventricle => "V"
  }

  letter + match @kind {
    :paced => "P"
    :sensed => "S"
    :refractory => "R"
    :blanked => "b"
  }
}
