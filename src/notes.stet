// Decides which notes a marker gets under a strip's panel, and words them.
import ./defences { Defence }
import ./findings { Annotation, Findings }
import ./heart { Tick }
import ./own_loops { is_deciding_pulse }
import ./pacemaker { Marker }
import ./settings { Settings }

// The marker's notes, in the order in which they're printed.
pub fn for_marker(annotation: Annotation, found: Findings, settings: Settings) -> List<Text> {
  marker = annotation.marker
  var notes = List<Text>()
  if meaning_note(annotation, found) is some(note) { notes.push(note) }
  if marker.defence is some(defence) { notes.push(defence_note(defence, settings)) }
  if marker.ncap_delay > 0 { notes.push("ncap: put off by {marker.ncap_delay} ms") }
  if marker.lacks_atrial_pulse { notes.push("ncap: atrial pulse left out") }
  if marker.kind == :paced and is_deciding_pulse(found.own_loops, marker.tick) {
    notes.push("the heart would keep this loop going by itself")
  }

  notes
}

// What the marker really was, if that's worth saying.
fn meaning_note(annotation: Annotation, found: Findings) -> Text? {
  marker = annotation.marker
  match annotation.meaning {
    :missed(miss) => "missed capture: {miss.reason}"
    :ignored => "ignored beat: the {marker.chamber.name} beat during {period(marker)}"
    :followed_echo if is_part_of_runaway(marker.tick, found) => none
    :followed_echo => "echo from the ventricle, taken for an atrial beat"
    :blocked_echo => "echo from the ventricle, blocked by {period(marker)}"
    :evoked if marker.kind == :sensed => "the device took the response to its own pulse for a beat"
    :captured | :heard | :evoked => none
  }
}

// A runaway has its own row, so its echoes don't each need a note.
fn is_part_of_runaway(echo: Tick, found: Findings) -> Bool {
  found.runaways.any(runaway => runaway.start() < echo < runaway.end())
    and not found.own_loops.any(own => own.has_echo_at(echo))
}

fn period(marker: Marker) -> Str {
  if marker.kind == :blanked { "a blanking period" } else { "a refractory period" }
}

fn defence_note(defence: Defence, settings: Settings) -> Text {
  pvarp = defences.pvarp(defence, settings)
  match defence {
    :early_beat => "early beat: pvarp is {pvarp} ms"
    :loop_test => "loop test: put off by {defences.test_delay} ms"
    :loop_break => "loop break: pvarp is {pvarp} ms"
  }
}
