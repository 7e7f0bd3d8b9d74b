// The command line. Everything that touches a file or a stream is here.
import cli
import io
import system
import ./description
import ./heart { Heart, Tick, ticks_per_second }
import ./report
import ./settings { Setting, Settings }
import ./strip

// Paces a simulated heart, and shows what the pacemaker's timers make of it.
type Command =
  | strip(heart: cli.File, StripOptions)  // print an annotated beat strip
  | settings                              // list the pacemaker's settings

data StripOptions {
  seconds: Seconds = 9,    // how long to run
  set: List<(Text, Int)>,  // change a setting, as in pvarp=350
}

// The upper limit is only there so that the ticks can be counted.
type Seconds = Int where 1 <= it <= 1_000_000_000_000

Command is cli.Cli
StripOptions is cli.Cli { set as "--set NAME=VALUE" }

// A mistake in the command line or in the heart's file.
type BadInput { message: Text }

fn read_heart(file: cli.File) -> Heart {
  text = io.read_text(file.path()) catch e { fail BadInput { message: "{e}" } }
  description.parse(text) catch mistake {
    place = if mistake.line is some(line) { "{file.text()}:{line}" } else { "{file.text()}" }
    fail BadInput { message: "{place}: {mistake.message}" }
  }
}

fn read_settings(changes: [(Text, Int)]) -> Settings {
  var chosen = Settings {}
  for (label, value) in changes {
    setting = Setting.from_label(label)
      else fail BadInput { message: "there's no setting {label} (`pacer settings` lists them)" }
    chosen = chosen.changed(setting, value)
      else fail BadInput { message: "{label} has to be {setting.range()}" }
  }

  chosen
}

fn run(command: Command) -> Text {
  match command {
    :strip(file, options) => {
      chosen = read_settings(options.set)
      if chosen.conflict() is some(conflict) { fail BadInput { message: conflict.message } }
      strip.draw(read_heart(file), chosen, options.seconds * ticks_per_second)
    }
    :settings => report.settings_table()
  }
}

fn main() -> u8 {
  command = cli.read<Command>("pacer") catch e { return cli.report(e) }
  output = run(command) catch e {
    return io.report(2, "pacer: {system.unquoted_line(e.message)}")
  }

  io.with_stdout(print => print(output)) catch e {
    return io.report(3, "pacer: the output is incomplete: {e}")
  }

  0
}
