type Signal = (Tick, Chamber)

fn markers_after(settings: Settings, signals: [Signal], ticks: Tick) -> List<Marker> {
  var device = Pacemaker(settings)
  for now in 1..=ticks {
    _ = device.tick()
    for (at, chamber) in signals {
      if at == now { _ = device.hear(chamber) }
    }
  }

  device.markers
}

fn channel(signals: [Signal], ticks: Tick, settings: Settings = Settings {}) -> Text {
  words = markers_after(settings, signals, ticks).map(marker => {
    defence = marker.defence.map(used => "({used.name})") else ""
    "{marker.label()}{marker.tick}{defence}"
  })

  words.join(" ")
}

test "a silent heart is paced in both chambers at the lower rate" {
  expect channel([], 2000) == "AP820 VP1000 AP1820 VP2000"
}

test "an atrial beat is followed by a ventricular pulse, unless the ventricle beats first" {
  expect channel([(600, :atrium)], 1000) == "AS600 VP780"
  expect channel([(600, :atrium), (779, :ventricle)], 1600) == "AS600 VS779 AP1599"
}

test "an early atrial beat's pulse waits for the upper rate" {
  expect channel([(1300, :atrium)], 1600) == "AP820 VP1000 AS1300 VP1500"
  expect channel([(1300, :atrium)], 1600, Settings { upper_rate: 110 })
    == "AP820 VP1000 AS1300 VP1546"
}

test "an atrial pulse waits for the upper rate too, and the ventricle's isn't late for it" {
  expect channel([(460, :ventricle)], 1100, Settings { lower_rate: 100 })
    == "AP420 VS460 AP920 VP1060"
}

test "each period ends on its exact tick" {
  (at, chamber, kind) = each(
    (849, Chamber.ventricle, Kind.blanked),
    (850, Chamber.ventricle, Kind.sensed),
    (879, Chamber.atrium, Kind.blanked),
    (880, Chamber.atrium, Kind.refractory),
    (1059, Chamber.ventricle, Kind.blanked),
    (1060, Chamber.ventricle, Kind.refractory),
    (1099, Chamber.atrium, Kind.blanked),
    (1100, Chamber.atrium, Kind.refractory),
    (1249, Chamber.ventricle, Kind.refractory),
    (1250, Chamber.ventricle, Kind.sensed),
    (1299, Chamber.atrium, Kind.refractory),
    (1300, Chamber.atrium, Kind.sensed),
  )
  expect markers_after(Settings {}, [(at, chamber)], at).last()
    == Marker { tick: at, chamber, kind }
}

test "a device that has just been switched on is listening" {
  expect channel([(1, :atrium), (2, :ventricle)], 2) == "AS1 VS2"
}

test "a VS is early unless an AP, an AS or an AR has come since the last ventricular event" {
  (signal, expected) = each(
    ((1099, Chamber.atrium), "Ab1099 VS1400(early_beat)"),
    ((1100, Chamber.atrium), "AR1100 VS1400"),
    ((1300, Chamber.atrium), "AS1300 VS1400"),
    ((1100, Chamber.ventricle), "VR1100 VS1400(early_beat)"),
    ((1850, Chamber.ventricle), "VS1400(early_beat) VS1850(early_beat)"),
    ((2250, Chamber.ventricle), "VS1400(early_beat) AP2220 VS2250"),
  )
  expect channel([signal, (1400, :ventricle)], max(signal.0, 1400), Settings { pvc_pvarp: 400 })
    == "AP820 VP1000 {expected}"
}

test "an early beat's pvarp is the longer of the two, and ends on its exact tick" {
  (pvc_pvarp, at, expected) = each(
    (400, 409, "VS10(early_beat) AR409"),
    (400, 410, "VS10(early_beat) AS410"),
    (300, 310, "VS10 AS310"),
    (200, 309, "VS10 AR309"),
  )
  expect channel([(10, :ventricle), (at, :atrium)], at, Settings { pvc_pvarp }) == expected
}

test "the beat after an early one has the usual pvarp, even if the longer one hadn't ended" {
  signals: [Signal] = [(10, :ventricle), (200, :atrium), (300, :ventricle), (600, :atrium)]
  expect channel(signals, 600, Settings { pvc_pvarp: 900 }) == "VS10(early_beat) AR200 VS300 AS600"
}

// Short periods and gaps, so that generated signals often land on the edges of each.
type Short = Int where 0 <= it <= 12
type Quick = Int where 2000 <= it <= 20_000
type Trial { rates: (Quick, Quick), periods: [Short; 7], gaps: List<(Short, Chamber)> }

fn Trial.settings(self) -> Settings {
  [av_delay, pvarp, vrp, blanking, pvab, pavb, pvc_pvarp] = @periods
  lower_rate = min(@rates.0, @rates.1)
  Settings {
    lower_rate,
    upper_rate: max(@rates.0, @rates.1),
    av_delay: 1 + av_delay % (60_000 / lower_rate - 1),
    pvarp,
    vrp,
    blanking,
    pvab,
    pavb,
    pvc_pvarp,
  }
}

fn Trial.signals(self) -> List<Signal> {
  var signals = List<Signal>(), at = 1
  for (gap, chamber) in @gaps {
    at += gap
    signals.push((at, chamber))
  }

  signals
}

test "leaving out the blanked and refractory signals changes nothing that the device does" (
  trial: Trial,
) {
  // With pvc-pvarp on, an AR decides whether a VS is early.
  settings = Settings { ..trial.settings(), pvc_pvarp: 0 }
  events = markers_after(settings, trial.signals(), 400).filter(marker => marker.is_event())
  sensed: List<Signal> =
    events.filter(event => event.kind == :sensed).map(event => (event.tick, event.chamber))
  expect markers_after(settings, sensed, 400) == events
}

test "leaving out the blanked signals and each VR changes no defence either" (trial: Trial) {
  kept = markers_after(trial.settings(), trial.signals(), 400)
    .filter(marker => marker.is_event() or marker.label() == "AR")
  heard: List<Signal> =
    kept.filter(marker => marker.kind != :paced).map(marker => (marker.tick, marker.chamber))
  expect markers_after(trial.settings(), heard, 400) == kept
}

// Counts each timer down, as a device's firmware would.
type Countdowns {
  escape: Int,
  av: Int? = none,
  atrial_limit: Int = 0,
  ventricular_limit: Int = 0,
  atrial_deaf: Int = 0,
  ventricular_deaf: Int = 0,
  atrial_refractory: Int = 0,
  ventricular_refractory: Int = 0,
}

fn ticks_for(rate: Int) -> Int { (60_000 + rate - 1) / rate }

fn Countdowns.tick(edit self, settings: Settings) -> Chamber? {
  @escape -= 1
  @av = @av.map(left => left - 1)
  @atrial_limit -= 1
  @ventricular_limit -= 1
  @atrial_deaf -= 1
  @ventricular_deaf -= 1
  @atrial_refractory -= 1
  @ventricular_refractory -= 1
  if @escape == 0 or (@av is some(left) and left <= 0 and @ventricular_limit <= 0) {
    return :ventricle
  }

  if @av is none and @escape <= settings.av_delay and @atrial_limit <= 0 { :atrium } else { none }
}

fn Countdowns.judge(self, chamber: Chamber) -> Kind {
  (deaf, is_refractory) = match chamber {
    :atrium => (@atrial_deaf, @atrial_refractory > 0 or @av is not none)
    :ventricle => (@ventricular_deaf, @ventricular_refractory > 0)
  }

  if deaf > 0 { :blanked } else if is_refractory { :refractory } else { :sensed }
}

fn Countdowns.load(edit self, marker: Marker, settings: Settings) {
  if marker.kind is :blanked | :refractory { return }
  if marker.chamber == :atrium {
    @av = settings.av_delay
    @atrial_limit = ticks_for(settings.upper_rate)
    @atrial_deaf = max(@atrial_deaf, settings.blanking)
    if marker.kind == :paced { @ventricular_deaf = max(@ventricular_deaf, settings.pavb) }
  } else {
    @av = none
    @escape = ticks_for(settings.lower_rate)
    @ventricular_limit = ticks_for(settings.upper_rate)
    @atrial_deaf = max(@atrial_deaf, settings.pvab)
    @ventricular_deaf = max(@ventricular_deaf, settings.blanking)
    @atrial_refractory = match marker.defence {
      none => settings.pvarp
      some(:early_beat) => settings.pvc_pvarp
    }

    @ventricular_refractory = settings.vrp
  }
}

// The model's defences keep no state, and read the log afresh each time.
type Model { settings: Settings, timers: Countdowns, log: List<Marker> = [] }

fn Model.is_early(self) -> Bool {
  for marker in reverse @log {
    match marker.label() {
      "AP" | "AS" | "AR" => return false
      "VP" | "VS" => break
      else => {}
    }
  }

  true
}

fn Model.mark(edit self, take marker: Marker) {
  if marker.label() == "VS" and @is_early() and @settings.pvc_pvarp > @settings.pvarp {
    marker.defence = :early_beat
  }

  @timers.load(marker, @settings)
  @log.push(marker)
}

fn modeled(settings: Settings, signals: [Signal], ticks: Tick) -> List<Marker> {
  var model = Model { settings, timers: Countdowns { escape: ticks_for(settings.lower_rate) } }
  for tick in 1..=ticks {
    if model.timers.tick(settings) is some(chamber) {
      model.mark(Marker { tick, chamber, kind: :paced })
    }

    for (at, chamber) in signals {
      if at == tick {
        model.mark(Marker { tick, chamber, kind: model.timers.judge(chamber) })
      }
    }
  }

  model.log
}

test "agrees with a model whose timers count down" (trial: Trial) {
  expect markers_after(trial.settings(), trial.signals(), 400)
    == modeled(trial.settings(), trial.signals(), 400)
}
