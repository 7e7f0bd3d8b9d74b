// A second pacemaker, for tests to compare the real one with. It shares no logic with that one, and
// has its own numbers, so that one slip can't change both.
import ./defences { Defence }
import ./heart { Chamber, Tick }
import ./pacemaker { Kind, Marker }
import ./runs { Signal }
import ./settings { Settings }

// Counts each timer down, as a device's firmware would.
type Countdowns {
  escape: Int,
  av: Int? = none,
  atrial_limit: Int = 0,
  ventricular_limit: Int = 0,
  atrial_deaf: Int = 0,
  ventricular_deaf: Int = 0,
  atrial_refractory: Int = 0,
  ventricular_refractory: Int = 0,
  ncap: Int = 0,
  held: Int = 0,  // For how many ticks ncap has held back a pulse that's due.
}

fn ticks_for(rate: Int) -> Int { (60_000 + rate - 1) / rate }

fn Countdowns.tick(edit self, settings: Settings) -> Chamber? {
  @escape -= 1
  @av = @av.map(left => left - 1)
  @atrial_limit -= 1
  @ventricular_limit -= 1
  @atrial_deaf -= 1
  @ventricular_deaf -= 1
  @atrial_refractory -= 1
  @ventricular_refractory -= 1
  @ncap -= 1
  if @escape == 0 or (@av is some(left) and left <= 0 and @ventricular_limit <= 0) {
    return :ventricle
  }

  is_due = @av is none and @escape <= settings.av_delay and @atrial_limit <= 0
  if not is_due { return none }
  if @ncap > 0 {
    @held += 1
    return none
  }

  if @held == 0 or @escape >= 30 { :atrium } else { none }
}

fn Countdowns.judge(self, chamber: Chamber) -> Kind {
  (deaf, is_refractory) = match chamber {
    :atrium => (@atrial_deaf, @atrial_refractory > 0 or @av is not none)
    :ventricle => (@ventricular_deaf, @ventricular_refractory > 0)
  }

  if deaf > 0 { :blanked } else if is_refractory { :refractory } else { :sensed }
}

fn Countdowns.load(edit self, marker: Marker, settings: Settings) {
  if marker.label() == "AR" { @ncap = settings.ncap }
  if marker.kind is :blanked | :refractory { return }
  @held = 0
  if marker.chamber == :atrium {
    @av = settings.av_delay
    @atrial_limit = ticks_for(settings.upper_rate)
    @atrial_deaf = max(@atrial_deaf, settings.blanking)
    if marker.kind == :paced { @ventricular_deaf = max(@ventricular_deaf, settings.pavb) }
  } else {
    @av = none
    @escape = ticks_for(settings.lower_rate)
    @ventricular_limit = ticks_for(settings.upper_rate)
    @atrial_deaf = max(@atrial_deaf, settings.pvab)
    @ventricular_deaf = max(@ventricular_deaf, settings.blanking)
    @atrial_refractory = match marker.defence {
      none => settings.pvarp
      some(:early_beat) => settings.pvc_pvarp
      some(:loop_test) => settings.pvarp - 50
      some(:loop_break) => settings.loop_window
    }

    @ventricular_refractory = settings.vrp
  }
}

// Adds the defences as README.md and NOTES.md word them, with a count and the log to look back at.
pub type Model {
  settings: Settings,
  timers: Countdowns,
  pub readonly log: List<Marker> = [],
  pub readonly events: List<Marker> = [],
  count: Int = 0,
  coming: Defence? = none,
}

pub fn Model.new(settings: Settings) -> Model {
  Model { settings, timers: Countdowns { escape: ticks_for(settings.lower_rate) } }
}

// The wait of the event that's this many before the latest, if it was a quick return.
fn Model.wait(self, back: Int) -> Int? {
  beat = try @events.get(@events.size - 1 - back)
  pulse = try @events.get(@events.size - 2 - back)
  if pulse.label() != "VP" or beat.label() != "AS" { return none }
  if beat.tick - pulse.tick < @settings.loop_window { beat.tick - pulse.tick } else { none }
}

fn Model.watch(edit self, event: Marker) {
  follows_test = @events.last()?.defence == :loop_test
  @events.push(event)
  @coming = none
  wait = @wait(0) else {
    if event.label() != "VP" or @wait(1) is none { @count = 0 }
    return
  }

  if follows_test {
    prompting = @wait(2) else panic("a test follows a quick return")
    if (wait - prompting).abs() < 25 { @coming = :loop_break }
    return
  }

  @count += 1
  if @count != @settings.loop_beats { return }
  @count = 0
  usual = max(@timers.av else 0, @timers.ventricular_limit)
  if @timers.escape - usual < 50 { return }
  @timers.av = usual + 50
  @coming = :loop_test
}

fn Model.is_early(self) -> Bool {
  for marker in reverse @log {
    match marker.label() {
      "AP" | "AS" | "AR" => return false
      "VP" | "VS" => break
      else => {}
    }
  }

  true
}

fn Model.mark(edit self, take marker: Marker) {
  if marker.label() == "VS" and @is_early() and @settings.pvc_pvarp > @settings.pvarp {
    marker.defence = :early_beat
  }

  if marker.label() == "VP" { marker.defence = @coming }
  if marker.label() == "AP" { marker.ncap_delay = @timers.held }
  if marker.label() == "VP" { marker.lacks_atrial_pulse = @timers.held > 0 }
  @timers.load(marker, @settings)
  if marker.is_event() { @watch(marker) }
  @log.push(marker)
}

pub fn Model.step(edit self, tick: Tick, signals: [Signal]) {
  if @timers.tick(@settings) is some(chamber) { @mark(Marker { tick, chamber, kind: :paced }) }
  for (at, chamber) in signals {
    if at == tick {
      @mark(Marker { tick, chamber, kind: @timers.judge(chamber) })
    }
  }
}

// The log that the device should have after hearing these signals.
pub fn modeled_markers(settings: Settings, signals: [Signal], ticks: Tick) -> List<Marker> {
  var model = Model(settings)
  for tick in 1..=ticks { model.step(tick, signals) }
  model.log
}
