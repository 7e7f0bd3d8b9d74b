// Works out what each of the device's markers really was, and what went wrong in a run.
import ./capture { Miss, has_spread }
import ./heart { Heart, Tick }
import ./loops { Loop, find_loops, is_loop }
import ./own_loops
import ./pacemaker { Marker }
import ./simulation { Entry, Recording }

pub type Meaning =
  | captured       // a pulse whose wave spread
  | missed(Miss)   // a pulse whose wave didn't
  | evoked         // a lead picking up the response to its own pulse
  | heard          // a beat that the device acted on
  | ignored        // a beat that fell in a blanking or refractory period
  | followed_echo  // a wave from the ventricle that the device took for an atrial beat
  | blocked_echo   // such a wave that fell in a blanking or refractory period

pub data Annotation { marker: Marker, meaning: Meaning }

pub data Findings {
  annotations: List<Annotation>,
  runaways: List<Loop>,        // the loops that the device is blamed for
  own_loops: List<Loop> = [],  // those that the heart would keep going by itself
}

pub fn find(recording: Recording, heart: Heart) -> Findings {
  claim result.annotations.map(annotation => annotation.marker)
    == recording.entries.map(entry => entry.marker)
  claim every annotation in result.annotations { is_truthful(annotation, recording, heart) }
  claim every found in result.runaways {
    is_loop(found, recording.entries, recording.settings.lower_rate)
  }

  claim every found in result.own_loops {
    is_loop(found, recording.entries, recording.settings.lower_rate)
  }

  // A loop that's called the heart's own isn't blamed on the device, and every other one is.
  claim every runaway in result.runaways {
    every own in result.own_loops { runaway.laps[3].to != own.laps[3].to }
  }

  claim every found in find_loops(recording.entries, recording.settings.lower_rate) {
    result.runaways.has(found) or result.own_loops.has(found)
  }

  responses = capture.responses(recording.firings, heart)
  var annotations = List<Annotation>()
  for index, entry in recording.entries {
    meaning: Meaning = if entry.marker.kind != :paced {
      signal_meaning(entry, recording.entries[..index])
    } else if responses.miss(entry) is some(miss) {
      :missed(miss)
    } else {
      :captured
    }

    annotations.push(Annotation { marker: entry.marker, meaning })
  }

  all_loops = find_loops(recording.entries, recording.settings.lower_rate)
  (runaways, own) = own_loops.split(all_loops, recording, heart)
  Findings { annotations, runaways, own_loops: own }
}

// A pulse is called captured if its wave spread, and missed if it didn't. Nothing else is either.
spec fn is_truthful(annotation: Annotation, recording: Recording, heart: Heart) -> Bool {
  marker = annotation.marker
  spread = has_spread(recording.firings, heart, marker.chamber, marker.tick)
  (annotation.meaning is :captured) == (marker.kind == :paced and spread)
    and (annotation.meaning is :missed(_)) == (marker.kind == :paced and not spread)
}

fn signal_meaning(signal: Entry, earlier: [Entry]) -> Meaning {
  is_sensed = signal.marker.kind == :sensed
  if signal.is_echo() {
    return if is_sensed { :followed_echo } else { :blocked_echo }
  }

  if is_evoked(signal, earlier) { return :evoked }
  if is_sensed { :heard } else { :ignored }
}

// A pulse's wave that comes around to its lead a second time is a new beat, and not its response.
fn is_evoked(signal: Entry, earlier: [Entry]) -> Bool {
  chamber = signal.marker.chamber
  if signal.wave.source != :pulse(chamber) { return false }
  previous = earlier.last_where(entry => entry.marker.chamber == chamber) else return false
  previous.marker.kind == :paced and previous.marker.tick == signal.wave.started
}

pub data Totals {
  pulses: Int,
  missed: Int,
  ignored: Int,
  echoes: Int,
  followed_echoes: Int,
  runaway_laps: Int = 0,
  loop_tests: Int = 0,
  loop_breaks: Int = 0,
  left_out: Int = 0,
}

pub fn Findings.totals(self) -> Totals {
  meanings = @annotations.map(annotation => annotation.meaning)
  Totals {
    pulses: meanings.count(meaning => meaning is :captured | :missed(_)),
    missed: meanings.count(meaning => meaning is :missed(_)),
    ignored: meanings.count(meaning => meaning is :ignored),
    echoes: meanings.count(meaning => meaning is :followed_echo | :blocked_echo),
    followed_echoes: meanings.count(meaning => meaning is :followed_echo),
    runaway_laps: @runaways.sum(runaway => runaway.laps.size),
    loop_tests: @annotations.count(annotation => annotation.marker.defence == :loop_test),
    loop_breaks: @annotations.count(annotation => annotation.marker.defence == :loop_break),
    left_out: @annotations.count(annotation => annotation.marker.lacks_atrial_pulse),
  }
}
