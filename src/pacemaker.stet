// A two-chamber (DDD) pacemaker. It knows nothing of the tissue: it's told when a tick has passed
// and when a lead has picked up a signal, and it says when to pace.
part timer_rules

import ./defence_rules { obeys_defences }
import ./defences { Defence, LoopWatch }
import ./heart { Chamber, Tick }
import ./ncap_rules { lets_atrium_empty, obeys_ncap, spares_atrium }
import ./period_rules { is_blanked, obeys_blanking, obeys_lower_rate, obeys_upper_rate }
import ./settings { Settings }

// The atrium needs this long to empty after a pulse that ncap has put off.
const min_av_delay = 30

// An *event* is a pulse or a sensed signal. Only events start timers, but an AR starts ncap.
pub type Kind = paced | sensed | refractory | blanked

// One entry in the device's log, which is what a strip's marker channel shows.
pub data Marker {
  tick: Tick,
  chamber: Chamber,
  kind: Kind,
  defence: Defence? = none,
  ncap_delay: Tick = 0,  // How much later than it was otherwise due an atrial pulse came.
  lacks_atrial_pulse: Bool = false,  // It's a VP that came alone, since ncap left its AP out.
}

pub fn Marker.is_event(self) -> Bool { @kind is :paced | :sensed }

// The label that engineers know from a marker channel, such as AS or VP.
pub fn Marker.label(self) -> Text {
  letter = match @chamber {
    :atrium => "A"
    :ventricle => "V"
  }

  letter + match @kind {
    :paced => "P"
    :sensed => "S"
    :refractory => "R"
    :blanked => "b"
  }
}

pub type Pacemaker {
  pub readonly settings: Settings,
  pub readonly now: Tick = 0,
  pub readonly markers: List<Marker> = [],
  timers: Timers = Timers {},
}
  claim @settings.conflict() is none
  claim obeys_upper_rate(@markers, @settings.upper_rate)
  claim obeys_lower_rate(@markers, @settings.lower_rate, @now + 1)
  claim obeys_blanking(@markers, @settings)
  claim is_timed_by_events(@markers, @settings, @now)
  claim obeys_defences(@markers, @settings)
  claim spares_atrium(@markers, @settings.ncap)
  claim lets_atrium_empty(@markers)
  claim obeys_ncap(@markers, @settings)

  // The claims above rest on these.
  claim @timers.agree_with_log(@markers, @settings, @now)
  claim @timers.can_keep_to_time(@markers, @settings, @now)

pub fn Pacemaker.new(settings: Settings) -> Pacemaker {
  require settings.conflict() is none

  Pacemaker { settings }
}

// Lets one tick pass, and returns the marker of the pulse that it gives, if any.
pub fn Pacemaker.tick(edit self) -> Marker? {
  claim @now == old @now + 1 and @settings == old @settings
  claim match result {
    some(pulse) =>
      pulse.tick == @now and pulse.kind == :paced and @markers == old @markers + [pulse]
    none => @markers == old @markers and @timers == old @timers
  }

  @now += 1
  chamber = try @timers.due_pulse(@settings, @now)
  marker = @timers.mark(chamber, :paced, @settings, @now)
  @markers.push(marker)
  marker
}

// Takes a signal from a chamber's lead, and returns what the device made of it.
pub fn Pacemaker.hear(edit self, chamber: Chamber) -> Marker {
  claim if is_blanked(old @markers, chamber, @settings, @now) { @timers == old @timers }
  claim (result.kind == :blanked) == is_blanked(old @markers, chamber, @settings, @now)
  claim result.tick == @now and result.chamber == chamber and result.kind != :paced
  claim @markers == old @markers + [result]
  claim @now == old @now and @settings == old @settings

  kind = @timers.judge(chamber, @settings, @now)
  marker = @timers.mark(chamber, kind, @settings, @now)
  @markers.push(marker)
  marker
}

// Each timer is kept as the tick at which it last started.
type Timers {
  atrial_event: Tick? = none,
  atrial_pulse: Tick? = none,
  refractory_atrial_signal: Tick? = none,
  ventricular_event: Tick? = none,
  is_awaiting_ventricle: Bool = false,
  has_atrial_signal: Bool = false,  // An AP, AS or AR has come since the ventricular event.
  defence: Defence? = none,         // The ventricular event's, which decides its pvarp.
  loop_watch: LoopWatch = :idle,
}

fn is_running(started: Tick?, length: Int, now: Tick) -> Bool {
  started is some(tick) and now - tick < length
}

fn Timers.due_pulse(self, settings: Settings, now: Tick) -> Chamber? {
  waited = now - (@ventricular_event else 0)
  if waited >= settings.lower_interval() { return :ventricle }

  // A pulse that would break the upper rate is put off until it wouldn't.
  if @is_awaiting_ventricle {
    delay = if @loop_watch.planned() == :loop_test { defences.test_delay } else { 0 }
    if is_running(@atrial_event, settings.av_delay + delay, now) { return none }
    if is_running(@ventricular_event, settings.upper_interval() + delay, now) { return none }
    return :ventricle
  }

  due = @atrial_due(settings)
  if now < due or is_running(@refractory_atrial_signal, settings.ncap, now) { return none }

  // The ventricle's pulse can't be late, so one that ncap has put off too close to it is left out.
  if now > due and settings.lower_interval() - waited < min_av_delay { return none }
  :atrium
}

// When the next atrial pulse is due, if ncap doesn't put it off.
fn Timers.atrial_due(self, settings: Settings) -> Int {
  escape = (@ventricular_event else 0) + settings.lower_interval() - settings.av_delay
  previous = @atrial_event else return escape
  max(escape, previous + settings.upper_interval())
}

// An atrial pulse fell due before this tick and hasn't come, which only ncap can cause.
fn Timers.is_atrium_overdue(self, settings: Settings, now: Tick) -> Bool {
  not @is_awaiting_ventricle and @atrial_due(settings) < now
}

fn Timers.judge(self, chamber: Chamber, settings: Settings, now: Tick) -> Kind {
  match chamber {
    :atrium => {
      if is_running(@atrial_event, settings.blanking, now) { return :blanked }
      if is_running(@ventricular_event, settings.pvab, now) { return :blanked }
      if is_running(@ventricular_event, defences.pvarp(@defence, settings), now) {
        return :refractory
      }

      if @is_awaiting_ventricle { return :refractory }
    }
    :ventricle => {
      if is_running(@ventricular_event, settings.blanking, now) { return :blanked }
      if is_running(@atrial_pulse, settings.pavb, now) { return :blanked }
      if is_running(@ventricular_event, settings.vrp, now) { return :refractory }
    }
  }

  :sensed
}

fn Timers.defence_at(self, chamber: Chamber, kind: Kind, settings: Settings) -> Defence? {
  match (chamber, kind) {
    (:ventricle, :sensed) if not @has_atrial_signal and settings.pvc_pvarp > settings.pvarp =>
      :early_beat
    (:ventricle, :paced) => @loop_watch.planned()
    else => none
  }
}

// Takes account of a pulse or a signal, and returns its marker.
fn Timers.mark(edit self, chamber: Chamber, kind: Kind, settings: Settings, now: Tick) -> Marker {
  defence = @defence_at(chamber, kind, settings)
  ncap_delay = if chamber == :atrium and kind == :paced { now - @atrial_due(settings) } else { 0 }
  lacks_atrial_pulse =
    chamber == :ventricle and kind == :paced and @is_atrium_overdue(settings, now)
  marker = Marker { tick: now, chamber, kind, defence, ncap_delay, lacks_atrial_pulse }
  if chamber == :atrium and kind != :blanked { @has_atrial_signal = true }
  if chamber == :atrium and kind == :refractory { @refractory_atrial_signal = now }
  if marker.is_event() { @restart(marker, settings) }
  marker
}

fn Timers.restart(edit self, event: Marker, settings: Settings) {
  match event.chamber {
    :atrium => {
      @atrial_event = event.tick
      if event.kind == :paced { @atrial_pulse = event.tick }
    }
    :ventricle => {
      @ventricular_event = event.tick
      @has_atrial_signal = false
      @defence = event.defence
    }
  }

  @is_awaiting_ventricle = event.chamber == :atrium
  @loop_watch = @loop_watch.after(event, settings)
}
