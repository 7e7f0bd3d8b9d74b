// These tests give generated signals to the device on its own. Each kind of trial is shaped to
// reach different rules: the edges of the periods, the loop defences, or ncap.
import ./heart { Chamber, Tick }
import ./pacemaker { Marker }
import ./pacemaker_model { Model, modeled_markers }
import ./runs { Signal, markers_after }
import ./settings { Settings }

fn signals_in(markers: [Marker]) -> List<Signal> {
  markers.filter(marker => marker.kind != :paced).map(marker => (marker.tick, marker.chamber))
}

// Short periods and gaps, so that generated signals often land on the edges of each.
type Short = Int where 0 <= it <= 12
type Quick = Int where 2000 <= it <= 20_000
type EdgeTrial { rates: (Quick, Quick), periods: [Short; 8], gaps: List<(Short, Chamber)> }

fn EdgeTrial.settings(self) -> Settings {
  [av_delay, pvarp, vrp, blanking, pvab, pavb, pvc_pvarp, ncap] = @periods
  lower_rate = min(@rates.0, @rates.1)
  Settings {
    lower_rate,
    upper_rate: max(@rates.0, @rates.1),
    av_delay: 1 + av_delay % (60_000 / lower_rate - 1),
    pvarp,
    vrp,
    blanking,
    pvab,
    pavb,
    pvc_pvarp,
    ncap,
  }
}

fn EdgeTrial.signals(self) -> List<Signal> {
  var signals = List<Signal>(), at = 1
  for (gap, chamber) in @gaps {
    at += gap
    signals.push((at, chamber))
  }

  signals
}

test "leaving out the blanked and refractory signals changes nothing that the device does" (
  trial: EdgeTrial,
) {
  // With pvc-pvarp on, an AR decides whether a VS is early, and with ncap on, when an AP comes.
  settings = Settings { ..trial.settings(), pvc_pvarp: 0, ncap: 0 }
  events = markers_after(settings, trial.signals(), 400).filter(marker => marker.is_event())
  sensed: List<Signal> =
    events.filter(event => event.kind == :sensed).map(event => (event.tick, event.chamber))
  expect markers_after(settings, sensed, 400) == events
}

test "leaving out the blanked signals and each VR changes no defence either" (trial: EdgeTrial) {
  kept = markers_after(trial.settings(), trial.signals(), 400)
    .filter(marker => marker.is_event() or marker.label() == "AR")
  expect markers_after(trial.settings(), signals_in(kept), 400) == kept
}

test "agrees with a model whose timers count down" (trial: EdgeTrial) {
  settings = trial.settings()
  signals = trial.signals()
  expect markers_after(settings, signals, 400) == modeled_markers(settings, signals, 400)
}

// Random signals seldom make a loop, so here each ventricular event is answered by an atrial signal
// and sometimes a stray one. Times are near multiples of 25, so they often land on a rule's edge.
type Fifth = Int where 0 <= it <= 4
type Nudge = Int where -1 <= it <= 1
type Span { steps: Fifth, nudge: Nudge }

fn Span.ticks(self) -> Tick { max(25 * @steps + @nudge, 0) }

type Choice = Int where 0 <= it < 10
type LoopTrial { spans: [Span; 8], loop_beats: Fifth, answers: [(Choice, Span); 30] }

// The time that an atrial signal usually takes to follow a ventricular event.
const usual_wait = 100

fn LoopTrial.settings(self) -> Settings {
  [upper, room, av_delay, pvarp, pvc_pvarp, window, vrp, pvab] =
    @spans.map(span => span.ticks()) else panic("there are eight spans")
  Settings {
    lower_rate: 60_000 / (175 + upper + room),
    upper_rate: 60_000 / (100 + upper),
    av_delay: 1 + av_delay / 2,
    pvarp,
    vrp,
    blanking: 10,
    pvab: pvab / 2,
    pvc_pvarp: 2 * pvc_pvarp,
    loop_beats: (@loop_beats + 1) % 5,  // Small values are drawn most, and 0 would be off.
    loop_window: usual_wait + 25 + window,
  }
}

const loop_ticks = 4000

fn LoopTrial.modeled(self) -> List<Marker> {
  var model = Model(@settings()), pending = List<Signal>(), beats = 0
  for tick in 1..=loop_ticks {
    model.step(tick, pending)
    last = model.events.last() else continue
    if last.tick != tick or last.chamber != :ventricle { continue }
    (choice, span) = @answers[beats % @answers.size]
    beats += 1
    wait = if choice is 4..=6 { usual_wait - 50 + span.ticks() } else { usual_wait }
    pending = [(tick + wait, :atrium)]
    if choice == 7 { pending.push((tick + 1 + span.ticks(), :atrium)) }
    if choice == 8 { pending.push((tick + 1 + 2 * span.ticks(), :ventricle)) }
  }

  model.log
}

test "agrees with the model when its beats are answered, as in a loop" (trial: LoopTrial) {
  expected = trial.modeled()
  expect markers_after(trial.settings(), signals_in(expected), loop_ticks) == expected
}

test "leaving out the blanked signals changes no test or break" (trial: LoopTrial) {
  markers = markers_after(trial.settings(), signals_in(trial.modeled()), loop_ticks)
  kept = markers.filter(marker => marker.kind != :blanked)
  expect markers_after(trial.settings(), signals_in(kept), loop_ticks) == kept
}

// The trials above never leave room for a pulse that's put off. Here the AV delay is often long
// enough, and most signals fall in pvarp.
type NcapTrial { spans: [Span; 5], gaps: [(Span, Choice); 40] }

fn NcapTrial.settings(self) -> Settings {
  [room, av_delay, pvarp, ncap, pvab] =
    @spans.map(span => span.ticks()) else panic("there are five spans")
  Settings {
    lower_rate: 300,
    upper_rate: 60_000 / (200 - room),
    av_delay: 130 - av_delay,
    pvarp: 50 + pvarp,
    vrp: 50,
    blanking: 10,
    pvab: pvab / 2,
    ncap: 55 + ncap,
  }
}

fn NcapTrial.signals(self) -> List<Signal> {
  var signals = List<Signal>(), at = 0
  for (gap, choice) in @gaps {
    at += 25 + 2 * gap.ticks()
    signals.push((at, if choice < 8 { :atrium } else { :ventricle }))
  }

  signals
}

test "agrees with the model when ncap puts pulses off and leaves them out" (trial: NcapTrial) {
  settings = trial.settings()
  signals = trial.signals()
  expect markers_after(settings, signals, loop_ticks)
    == modeled_markers(settings, signals, loop_ticks)
}
