// The command line. Everything that touches a file or a stream is here.
import cli
import io
import system
import ./description
import ./heart { Heart, Tick, ticks_per_second }
import ./report
import ./settings { Setting, Settings }
import ./strip
import ./sweep { Axis }

// Paces a simulated heart, and shows what the pacemaker's timers make of it.
type Command =
  | strip(heart: cli.File, StripOptions)  // print an annotated beat strip
  | sweep(heart: cli.File, SweepOptions)  // try many settings, and tabulate what goes wrong
  | settings                              // list the pacemaker's settings

data StripOptions {
  seconds: Seconds = 9,    // how long to run
  set: List<(Text, Int)>,  // change a setting, as in pvarp=350
}

data SweepOptions {
  seconds: Seconds = 9,      // how long each run is
  set: List<(Text, Int)>,    // change a setting, as in upper-rate=130
  vary: List<(Text, Text)>,  // values to try, as in pvarp=200..400:50 or pvarp=250,300
}

// The upper limit is only there so that the ticks can be counted.
type Seconds = Int where 1 <= it <= 1_000_000_000_000

Command is cli.Cli
StripOptions is cli.Cli { set as "--set NAME=VALUE" }
SweepOptions is cli.Cli { set as "--set NAME=VALUE", vary as "--vary NAME=VALUES" }

// A mistake in the command line or in the heart's file.
type BadInput { message: Text }

fn read_heart(file: cli.File) -> Heart {
  text = io.read_text(file.path()) catch e { fail BadInput { message: "{e}" } }
  description.parse(text) catch mistake {
    place = if mistake.line is some(line) { "{file.text()}:{line}" } else { "{file.text()}" }
    fail BadInput { message: "{place}: {mistake.message}" }
  }
}

fn read_setting(label: Str) -> Setting {
  Setting.from_label(label)
    else fail BadInput { message: "there's no setting {label} (`pacer settings` lists them)" }
}

fn out_of_range(setting: Setting) -> BadInput {
  BadInput { message: "{setting.label()} has to be {setting.range()}" }
}

fn read_settings(changes: [(Text, Int)]) -> Settings {
  var chosen = Settings {}
  for (label, value) in changes {
    setting = read_setting(label)
    if value > 0 and Tick.of(value) is none {
      fail BadInput { message: "{label} is too large to count" }
    }

    chosen = chosen.changed(setting, value) else fail out_of_range(setting)
  }

  chosen
}

fn read_axes(options: SweepOptions) -> List<Axis> {
  var taken = options.set.map(((label, _)) => read_setting(label))
  if options.vary.is_empty() {
    defaults = sweep.default_axes.filter(axis => not taken.has(axis.setting))
    if defaults.is_empty() {
      fail BadInput { message: "name a setting to sweep with --vary" }
    }

    return defaults
  }

  var axes = List<Axis>()
  for (label, text) in options.vary {
    setting = read_setting(label)
    if taken.has(setting) {
      fail BadInput { message: "{label} is already set or varied" }
    }

    values = sweep.parse_values(text)
      else fail BadInput { message: "{label} needs values such as 200..400:50 or 250,300" }
    if values.any(value => Settings {}.changed(setting, value) is none) {
      fail out_of_range(setting)
    }

    taken.push(setting)
    axes.push(Axis { setting, values })
  }

  axes
}

fn run(command: Command) -> Text {
  match command {
    :strip(file, options) => {
      chosen = read_settings(options.set)
      if chosen.conflict() is some(conflict) { fail BadInput { message: conflict.message } }
      strip.draw(read_heart(file), chosen, options.seconds * ticks_per_second)
    }
    :sweep(file, options) => {
      base = read_settings(options.set)
      axes = read_axes(options)
      sweep.draw(read_heart(file), base, axes, options.seconds * ticks_per_second)
    }
    :settings => report.settings_table()
  }
}

fn main() -> u8 {
  command = cli.read<Command>("pacer") catch e { return cli.report(e) }
  output = run(command) catch e {
    return io.report(2, "pacer: {system.unquoted_line(e.message)}")
  }

  io.with_stdout(print => print(output)) catch e {
    return io.report(3, "pacer: the output is incomplete: {e}")
  }

  0
}
