// What an engineer can program into the pacemaker.
import ./heart { Chamber, Tick }
import ./tissue { Millivolts, max_millivolts }

const ticks_per_minute = 60_000

// Beats a minute. The fastest that whole ticks can count is one beat in each.
pub type Rate = Int where 1 <= it <= ticks_per_minute

pub type AvDelay = Tick where it >= 1

pub data Settings {
  lower_rate: Rate = 60,
  upper_rate: Rate = 120,
  av_delay: AvDelay = 180,
  pvarp: Tick = 300,
  vrp: Tick = 250,
  blanking: Tick = 60,
  pvab: Tick = 100,
  pavb: Tick = 30,
  atrial_output: Millivolts = 2500,
  ventricular_output: Millivolts = 2500,
  pvc_pvarp: Tick = 0,
  loop_beats: Size = 0,
  loop_window: Tick = 400,
  ncap: Tick = 0,
}

pub table Setting    | unit: Str | meaning: Str {
  lower_rate         | "/min"    | "the slowest that the ventricle is allowed to beat"
  upper_rate         | "/min"    | "the fastest that either chamber is paced"
  av_delay           | "ms"      | "wait from an atrial event to the ventricular pulse"
  pvarp              | "ms"      | "atrial refractory period after a ventricular event"
  vrp                | "ms"      | "ventricular refractory period after a ventricular event"
  blanking           | "ms"      | "blanking of a chamber after its own event"
  pvab               | "ms"      | "atrial blanking after a ventricular event"
  pavb               | "ms"      | "ventricular blanking after an atrial pulse"
  atrial_output      | "mV"      | "strength of an atrial pulse"
  ventricular_output | "mV"      | "strength of a ventricular pulse"
  pvc_pvarp          | "ms"      | "pvarp after an early ventricular beat, if that's longer"
  loop_beats         | "beats"   | "quick returns in a row that prompt a loop test, or 0 for off"
  loop_window        | "ms"      | "an AS sooner than this after a VP is a quick return"
  ncap               | "ms"      | "no atrial pulse comes sooner than this after an AR, or 0 for off"
}

pub fn Setting.is_defence(self) -> Bool { self is :pvc_pvarp | :loop_beats | :loop_window | :ncap }

// The name as it's typed on the command line.
pub fn Setting.label(self) -> Text { @name.replace("_", "-") }

pub fn Setting.from_label(label: Str) -> Setting? {
  Setting.all.first_where(setting => setting.label() == label)
}

pub fn Setting.range(self) -> Text {
  match self {
    :lower_rate | :upper_rate => "from 1 to {ticks_per_minute}"
    :av_delay => "1 or more"
    :pvarp | :vrp | :blanking | :pvab | :pavb => "0 or more"
    :pvc_pvarp | :loop_beats | :loop_window | :ncap => "0 or more"
    :atrial_output | :ventricular_output => "from 0 to {max_millivolts}"
  }
}

pub fn Settings.get(self, setting: Setting) -> Int {
  match setting {
    :lower_rate => @lower_rate
    :upper_rate => @upper_rate
    :av_delay => @av_delay
    :pvarp => @pvarp
    :vrp => @vrp
    :blanking => @blanking
    :pvab => @pvab
    :pavb => @pavb
    :atrial_output => @atrial_output
    :ventricular_output => @ventricular_output
    :pvc_pvarp => @pvc_pvarp
    :loop_beats => @loop_beats
    :loop_window => @loop_window
    :ncap => @ncap
  }
}

// Returns none if the value is outside the setting's range.
pub fn Settings.changed(self, setting: Setting, value: Int) -> Settings? {
  claim if result is some(changed) {
    every other: Setting {
      changed.get(other) == if other == setting { value } else { @get(other) }
    }
  }

  match setting {
    :lower_rate => Settings { ..self, lower_rate: try Rate.of(value) }
    :upper_rate => Settings { ..self, upper_rate: try Rate.of(value) }
    :av_delay => Settings { ..self, av_delay: try AvDelay.of(value) }
    :pvarp => Settings { ..self, pvarp: try Tick.of(value) }
    :vrp => Settings { ..self, vrp: try Tick.of(value) }
    :blanking => Settings { ..self, blanking: try Tick.of(value) }
    :pvab => Settings { ..self, pvab: try Tick.of(value) }
    :pavb => Settings { ..self, pavb: try Tick.of(value) }
    :atrial_output => Settings { ..self, atrial_output: try Millivolts.of(value) }
    :ventricular_output => Settings { ..self, ventricular_output: try Millivolts.of(value) }
    :pvc_pvarp => Settings { ..self, pvc_pvarp: try Tick.of(value) }
    :loop_beats => Settings { ..self, loop_beats: try Size.of(value) }
    :loop_window => Settings { ..self, loop_window: try Tick.of(value) }
    :ncap => Settings { ..self, ncap: try Tick.of(value) }
  }
}

pub fn Settings.output(self, chamber: Chamber) -> Millivolts {
  match chamber {
    :atrium => @atrial_output
    :ventricle => @ventricular_output
  }
}

// The fewest whole ticks between beats that aren't faster than this rate.
pub fn interval_at(rate: Rate) -> Tick {
  claim (result - 1) * rate < 60_000 <= result * rate

  ticks_per_minute.ceil_div(rate)
}

pub fn Settings.lower_interval(self) -> Tick { interval_at(@lower_rate) }

pub fn Settings.upper_interval(self) -> Tick { interval_at(@upper_rate) }

// Settings that are each in range, but that no device could obey together.
pub table Conflict  | message: Str {
  rates_crossed     | "lower-rate is above upper-rate"
  av_delay_too_long | "av-delay has to be shorter than a beat at lower-rate"
}

pub fn Settings.conflict(self) -> Conflict? {
  claim if result is none { @upper_interval() <= @lower_interval() }

  if @lower_rate > @upper_rate { return :rates_crossed }
  if @av_delay >= @lower_interval() { return :av_delay_too_long }
  none
}

expect interval_at(120) == 500
expect interval_at(130) == 462
expect Settings {}.conflict() is none
expect Settings { lower_rate: 120, av_delay: 499 }.conflict() is none
expect Settings { lower_rate: 121 }.conflict() == :rates_crossed
expect Settings { av_delay: 1000 }.conflict() == :av_delay_too_long

test "a setting takes the values at the ends of its range, and none beyond" {
  (setting, last, beyond) = each(
    (Setting.lower_rate, 1, 0),
    (Setting.upper_rate, 60_000, 60_001),
    (Setting.av_delay, 1, 0),
    (Setting.pvarp, 0, -1),
    (Setting.atrial_output, 0, -1),
    (Setting.ventricular_output, 7500, 7501),
    (Setting.pvc_pvarp, 0, -1),
    (Setting.loop_beats, 0, -1),
    (Setting.loop_window, 0, -1),
    (Setting.ncap, 0, -1),
  )
  expect Settings {}.changed(setting, last)?.get(setting) == last
  expect Settings {}.changed(setting, beyond) is none
}
