type Signal = (Tick, Chamber)

fn markers_after(settings: Settings, signals: [Signal], ticks: Tick) -> List<Marker> {
  var device = Pacemaker(settings)
  for now in 1..=ticks {
    _ = device.tick()
    for (at, chamber) in signals {
      if at == now { _ = device.hear(chamber) }
    }
  }

  device.markers
}

fn channel(signals: [Signal], ticks: Tick, settings: Settings = Settings {}) -> Text {
  words = markers_after(settings, signals, ticks).map(marker => {
    defence = marker.defence.map(used => "({used.name})") else ""
    "{marker.label()}{marker.tick}{defence}"
  })

  words.join(" ")
}

test "a silent heart is paced in both chambers at the lower rate" {
  expect channel([], 2000) == "AP820 VP1000 AP1820 VP2000"
}

test "an atrial beat is followed by a ventricular pulse, unless the ventricle beats first" {
  expect channel([(600, :atrium)], 1000) == "AS600 VP780"
  expect channel([(600, :atrium), (779, :ventricle)], 1600) == "AS600 VS779 AP1599"
}

test "an early atrial beat's pulse waits for the upper rate" {
  expect channel([(1300, :atrium)], 1600) == "AP820 VP1000 AS1300 VP1500"
  expect channel([(1300, :atrium)], 1600, Settings { upper_rate: 110 })
    == "AP820 VP1000 AS1300 VP1546"
}

test "an atrial pulse waits for the upper rate too, and the ventricle's isn't late for it" {
  expect channel([(460, :ventricle)], 1100, Settings { lower_rate: 100 })
    == "AP420 VS460 AP920 VP1060"
}

test "each period ends on its exact tick" {
  (at, chamber, kind) = each(
    (849, Chamber.ventricle, Kind.blanked),
    (850, Chamber.ventricle, Kind.sensed),
    (879, Chamber.atrium, Kind.blanked),
    (880, Chamber.atrium, Kind.refractory),
    (1059, Chamber.ventricle, Kind.blanked),
    (1060, Chamber.ventricle, Kind.refractory),
    (1099, Chamber.atrium, Kind.blanked),
    (1100, Chamber.atrium, Kind.refractory),
    (1249, Chamber.ventricle, Kind.refractory),
    (1250, Chamber.ventricle, Kind.sensed),
    (1299, Chamber.atrium, Kind.refractory),
    (1300, Chamber.atrium, Kind.sensed),
  )
  expect markers_after(Settings {}, [(at, chamber)], at).last()
    == Marker { tick: at, chamber, kind }
}

test "a device that has just been switched on is listening" {
  expect channel([(1, :atrium), (2, :ventricle)], 2) == "AS1 VS2"
}

test "a VS is early unless an AP, an AS or an AR has come since the last ventricular event" {
  (signal, expected) = each(
    ((1099, Chamber.atrium), "Ab1099 VS1400(early_beat)"),
    ((1100, Chamber.atrium), "AR1100 VS1400"),
    ((1300, Chamber.atrium), "AS1300 VS1400"),
    ((1100, Chamber.ventricle), "VR1100 VS1400(early_beat)"),
    ((1850, Chamber.ventricle), "VS1400(early_beat) VS1850(early_beat)"),
    ((2250, Chamber.ventricle), "VS1400(early_beat) AP2220 VS2250"),
  )
  expect channel([signal, (1400, :ventricle)], max(signal.0, 1400), Settings { pvc_pvarp: 400 })
    == "AP820 VP1000 {expected}"
}

test "an early beat's pvarp is the longer of the two, and ends on its exact tick" {
  (pvc_pvarp, at, expected) = each(
    (400, 409, "VS10(early_beat) AR409"),
    (400, 410, "VS10(early_beat) AS410"),
    (300, 310, "VS10 AS310"),
    (200, 309, "VS10 AR309"),
  )
  expect channel([(10, :ventricle), (at, :atrium)], at, Settings { pvc_pvarp }) == expected
}

test "the beat after an early one has the usual pvarp, even if the longer one hadn't ended" {
  signals: [Signal] = [(10, :ventricle), (200, :atrium), (300, :ventricle), (600, :atrium)]
  expect channel(signals, 600, Settings { pvc_pvarp: 900 }) == "VS10(early_beat) AR200 VS300 AS600"
}

fn atrial(ticks: [Tick]) -> List<Signal> { ticks.map(tick => (tick, Chamber.atrium)) }

// The marker channel after the device's first two pulses, which are AP820 and VP1000.
fn after_first_beat(signals: [Signal], ticks: Tick, settings: Settings) -> Text {
  channel(signals, ticks, settings).trim_prefix("AP820 VP1000 ")
}

test "a test pulse comes 50 ms after the AV delay or the upper rate would have let it" {
  (at, expected) = each(
    (1300, "AS1300 VP1550(loop_test)"),
    (1399, "AS1399 VP1629(loop_test)"),
    (1400, "AS1400 VP1580"),
  )
  expect after_first_beat(atrial([at]), 1700, Settings { loop_beats: 1 }) == expected
}

test "there's no test if the lower rate leaves less than 50 ms, and the count starts again" {
  (second, expected) =
    each((2270, "AS2270 VP2500(loop_test) AS2900 VP3080"), (2271, "AS2271 VP2451 AS2900 VP3080"))
  settings = Settings { loop_beats: 2, loop_window: 900 }
  expect after_first_beat(atrial([1320, second, 2900]), 3200, settings)
    == "AS1320 VP1500 {expected}"
}

test "a test pulse's pvarp is 50 ms shorter, but not below 0, and its blanking is the same" {
  (pvarp, pvab, at, expected) = each(
    (300, 100, 1799, "AR1799"),
    (300, 100, 1800, "AS1800"),
    (30, 0, 1550, "AS1550"),
    (30, 100, 1649, "Ab1649"),
  )
  expect after_first_beat(atrial([1300, at]), at, Settings { loop_beats: 1, pvarp, pvab })
    == "AS1300 VP1550(loop_test) {expected}"
}

test "a VS cancels a test, even in the time that the pulse was put off by" {
  expect after_first_beat([(1300, :atrium), (1549, :ventricle)], 2549, Settings { loop_beats: 1 })
    == "AS1300 VS1549 AP2369 VP2549"
}

test "a quick return straight after a test isn't counted" {
  expect after_first_beat(atrial([1320, 1820, 2370]), 2600, Settings { loop_beats: 1 })
    == "AS1320 VP1550(loop_test) AS1820 VP2050 AS2370 VP2600(loop_test)"
}

test "a break needs a quick return whose wait is within 25 ms of the one before the test" {
  (at, expected) = each(
    (1925, "AS1925 VP2105"),
    (1926, "AS1926 VP2106(loop_break)"),
    (1974, "AS1974 VP2154(loop_break)"),
    (1975, "AS1975 VP2155"),
  )
  expect after_first_beat(atrial([1360, at]), 2200, Settings { loop_beats: 1 })
    == "AS1360 VP1590(loop_test) {expected}"
}

test "a return that agrees with the test's wait, but isn't quick, brings no break" {
  expect after_first_beat(atrial([1390, 2020]), 2200, Settings { loop_beats: 1 })
    == "AS1390 VP1620(loop_test) AS2020 VP2200"
}

test "a break's pvarp is loop-window, for that beat alone" {
  (third, fourth, expected) = each(
    (2449, 3349, "AR2449 AP2870 VP3050 AR3349"),
    (2450, 2930, "AS2450 VP2630 AS2930 VP3180(loop_test)"),
  )
  expect after_first_beat(atrial([1320, 1870, third, fourth]), 3349, Settings { loop_beats: 1 })
    == "AS1320 VP1550(loop_test) AS1870 VP2050(loop_break) {expected}"
}

test "a VS cancels a break, and has the usual pvarp" {
  signals = atrial([1320, 1870, 2349]) + [(2049, Chamber.ventricle)]
  expect after_first_beat(signals, 2600, Settings { loop_beats: 1 })
    == "AS1320 VP1550(loop_test) AS1870 VS2049 AS2349 VP2549"
}

test "signals that aren't events don't disturb a test or a break" {
  signals = atrial([1200, 1320, 1400, 1600, 1700, 1870])
    + [(1560, Chamber.ventricle), (1710, Chamber.ventricle)]
  expect after_first_beat(signals, 2050, Settings { loop_beats: 1 })
    == "AR1200 AS1320 AR1400 VP1550(loop_test) Vb1560 Ab1600 AR1700 VR1710 AS1870 VP2050(loop_break)"
}

test "an atrial pulse waits for ncap after the latest AR, and the ventricle's keeps its time" {
  (signals, expected) = each(
    (atrial([1220]), "AR1220 AP1820 VP2000"),
    (atrial([1221]), "AR1221 AP1821 VP2000"),
    (atrial([1230, 1290]), "AR1230 AR1290 AP1890 VP2000"),
  )
  expect after_first_beat(signals, 2000, Settings { ncap: 600 }) == expected
}

test "ncap runs on through a ventricular event" {
  expect channel([(900, :atrium)], 2000, Settings { ncap: 1000 })
    == "AP820 AR900 VP1000 AP1900 VP2000"
  expect channel([(900, :atrium), (950, :ventricle)], 2000, Settings { ncap: 1000 })
    == "AP820 AR900 VS950 AP1900 VP1950"
}

test "a blanked signal or a VR doesn't start ncap" {
  expect after_first_beat([(1099, :atrium), (1200, :ventricle)], 2000, Settings { ncap: 750 })
    == "Ab1099 VR1200 AP1820 VP2000"
}

test "while a pulse waits for ncap, an AS or a VS cancels it, and an AR makes it wait longer" {
  (signal, pvarp, expected) = each(
    ((1830, Chamber.atrium), 830, "AS1830 VP2000"),
    ((1830, Chamber.ventricle), 830, "VS1830"),
    ((1830, Chamber.atrium), 831, "AR1830 AP1930 VP2000"),
  )
  expect after_first_beat([(1750, :atrium), signal], 2000, Settings { ncap: 100, pvarp })
    == "AR1750 {expected}"
}

test "a pulse that ncap would leave less than 30 ms before the ventricle's is left out" {
  (ncap, expected) = each(
    (770, "AP1970 VP2000 AP2820 VP3000"),
    (771, "VP2000 AP2820 VP3000"),
    (800, "VP2000 AP2820 VP3000"),
    (801, "VP2000 AP2820 VP3000"),
    (1700, "VP2000 AP2900 VP3000"),
    (1 << 56, "VP2000 VP3000"),
  )
  expect after_first_beat(atrial([1200]), 3000, Settings { ncap }) == "AR1200 {expected}"
}

test "an av-delay below 30 ms is kept, unless ncap would put the pulse off" {
  (ncap, expected) = each((780, "AP1980 VP2000"), (781, "VP2000"))
  expect channel(atrial([1200]), 2000, Settings { av_delay: 20, ncap })
    == "AP980 VP1000 AR1200 {expected}"
}

test "the upper rate can still leave less than 30 ms, if ncap adds nothing to its wait" {
  (ncap, expected) = each((300, "AP600 VP620"), (301, "VP620"))
  signals: [Signal] = [(100, :atrium), (120, :ventricle), (300, :atrium)]
  expect channel(signals, 620, Settings { lower_rate: 120, ncap }) == "AS100 VS120 AR300 {expected}"
}

test "ncap isn't blamed for a pulse that the upper rate leaves no room for" {
  settings = Settings { lower_rate: 120, pavb: 0, ncap: 600 }
  signals: [Signal] = [(320, :ventricle), (500, :atrium)]
  expect channel(signals, 820, settings) == "AP320 VS320 AR500 VP820"
  expect markers_after(settings, signals, 820).all(marker => not marker.lacks_atrial_pulse)
}

// Short periods and gaps, so that generated signals often land on the edges of each.
type Short = Int where 0 <= it <= 12
type Quick = Int where 2000 <= it <= 20_000
type Trial { rates: (Quick, Quick), periods: [Short; 8], gaps: List<(Short, Chamber)> }

fn Trial.settings(self) -> Settings {
  [av_delay, pvarp, vrp, blanking, pvab, pavb, pvc_pvarp, ncap] = @periods
  lower_rate = min(@rates.0, @rates.1)
  Settings {
    lower_rate,
    upper_rate: max(@rates.0, @rates.1),
    av_delay: 1 + av_delay % (60_000 / lower_rate - 1),
    pvarp,
    vrp,
    blanking,
    pvab,
    pavb,
    pvc_pvarp,
    ncap,
  }
}

fn Trial.signals(self) -> List<Signal> {
  var signals = List<Signal>(), at = 1
  for (gap, chamber) in @gaps {
    at += gap
    signals.push((at, chamber))
  }

  signals
}

test "leaving out the blanked and refractory signals changes nothing that the device does" (
  trial: Trial,
) {
  // With pvc-pvarp on, an AR decides whether a VS is early, and with ncap on, when an AP comes.
  settings = Settings { ..trial.settings(), pvc_pvarp: 0, ncap: 0 }
  events = markers_after(settings, trial.signals(), 400).filter(marker => marker.is_event())
  sensed: List<Signal> =
    events.filter(event => event.kind == :sensed).map(event => (event.tick, event.chamber))
  expect markers_after(settings, sensed, 400) == events
}

test "leaving out the blanked signals and each VR changes no defence either" (trial: Trial) {
  kept = markers_after(trial.settings(), trial.signals(), 400)
    .filter(marker => marker.is_event() or marker.label() == "AR")
  expect markers_after(trial.settings(), signals_in(kept), 400) == kept
}

// Counts each timer down, as a device's firmware would.
type Countdowns {
  escape: Int,
  av: Int? = none,
  atrial_limit: Int = 0,
  ventricular_limit: Int = 0,
  atrial_deaf: Int = 0,
  ventricular_deaf: Int = 0,
  atrial_refractory: Int = 0,
  ventricular_refractory: Int = 0,
  ncap: Int = 0,
  held: Int = 0,  // For how many ticks ncap has held back a pulse that's due.
}

fn ticks_for(rate: Int) -> Int { (60_000 + rate - 1) / rate }

fn Countdowns.tick(edit self, settings: Settings) -> Chamber? {
  @escape -= 1
  @av = @av.map(left => left - 1)
  @atrial_limit -= 1
  @ventricular_limit -= 1
  @atrial_deaf -= 1
  @ventricular_deaf -= 1
  @atrial_refractory -= 1
  @ventricular_refractory -= 1
  @ncap -= 1
  if @escape == 0 or (@av is some(left) and left <= 0 and @ventricular_limit <= 0) {
    return :ventricle
  }

  is_due = @av is none and @escape <= settings.av_delay and @atrial_limit <= 0
  if not is_due { return none }
  if @ncap > 0 {
    @held += 1
    return none
  }

  if @held == 0 or @escape >= 30 { :atrium } else { none }
}

fn Countdowns.judge(self, chamber: Chamber) -> Kind {
  (deaf, is_refractory) = match chamber {
    :atrium => (@atrial_deaf, @atrial_refractory > 0 or @av is not none)
    :ventricle => (@ventricular_deaf, @ventricular_refractory > 0)
  }

  if deaf > 0 { :blanked } else if is_refractory { :refractory } else { :sensed }
}

fn Countdowns.load(edit self, marker: Marker, settings: Settings) {
  if marker.label() == "AR" { @ncap = settings.ncap }
  if marker.kind is :blanked | :refractory { return }
  @held = 0
  if marker.chamber == :atrium {
    @av = settings.av_delay
    @atrial_limit = ticks_for(settings.upper_rate)
    @atrial_deaf = max(@atrial_deaf, settings.blanking)
    if marker.kind == :paced { @ventricular_deaf = max(@ventricular_deaf, settings.pavb) }
  } else {
    @av = none
    @escape = ticks_for(settings.lower_rate)
    @ventricular_limit = ticks_for(settings.upper_rate)
    @atrial_deaf = max(@atrial_deaf, settings.pvab)
    @ventricular_deaf = max(@ventricular_deaf, settings.blanking)
    @atrial_refractory = match marker.defence {
      none => settings.pvarp
      some(:early_beat) => settings.pvc_pvarp
      some(:loop_test) => settings.pvarp - 50
      some(:loop_break) => settings.loop_window
    }

    @ventricular_refractory = settings.vrp
  }
}

// Adds the defences as README.md and NOTES.md word them, with a count and the log to look back at.
type Model {
  settings: Settings,
  timers: Countdowns,
  log: List<Marker> = [],
  events: List<Marker> = [],
  count: Int = 0,
  coming: Defence? = none,
}

fn Model.new(settings: Settings) -> Model {
  Model { settings, timers: Countdowns { escape: ticks_for(settings.lower_rate) } }
}

// The wait of the event that's this many before the latest, if it was a quick return.
fn Model.wait(self, back: Int) -> Int? {
  beat = try @events.get(@events.size - 1 - back)
  pulse = try @events.get(@events.size - 2 - back)
  if pulse.label() != "VP" or beat.label() != "AS" { return none }
  if beat.tick - pulse.tick < @settings.loop_window { beat.tick - pulse.tick } else { none }
}

fn Model.watch(edit self, event: Marker) {
  follows_test = @events.last()?.defence == :loop_test
  @events.push(event)
  @coming = none
  wait = @wait(0) else {
    if event.label() != "VP" or @wait(1) is none { @count = 0 }
    return
  }

  if follows_test {
    prompting = @wait(2) else panic("a test follows a quick return")
    if (wait - prompting).abs() < 25 { @coming = :loop_break }
    return
  }

  @count += 1
  if @count != @settings.loop_beats { return }
  @count = 0
  usual = max(@timers.av else 0, @timers.ventricular_limit)
  if @timers.escape - usual < 50 { return }
  @timers.av = usual + 50
  @coming = :loop_test
}

fn Model.is_early(self) -> Bool {
  for marker in reverse @log {
    match marker.label() {
      "AP" | "AS" | "AR" => return false
      "VP" | "VS" => break
      else => {}
    }
  }

  true
}

fn Model.mark(edit self, take marker: Marker) {
  if marker.label() == "VS" and @is_early() and @settings.pvc_pvarp > @settings.pvarp {
    marker.defence = :early_beat
  }

  if marker.label() == "VP" { marker.defence = @coming }
  if marker.label() == "AP" { marker.ncap_delay = @timers.held }
  if marker.label() == "VP" { marker.lacks_atrial_pulse = @timers.held > 0 }
  @timers.load(marker, @settings)
  if marker.is_event() { @watch(marker) }
  @log.push(marker)
}

fn Model.step(edit self, tick: Tick, signals: [Signal]) {
  if @timers.tick(@settings) is some(chamber) { @mark(Marker { tick, chamber, kind: :paced }) }
  for (at, chamber) in signals {
    if at == tick {
      @mark(Marker { tick, chamber, kind: @timers.judge(chamber) })
    }
  }
}

test "agrees with a model whose timers count down" (trial: Trial) {
  signals = trial.signals()
  var model = Model(trial.settings())
  for tick in 1..=400 { model.step(tick, signals) }
  expect markers_after(trial.settings(), signals, 400) == model.log
}

// Random signals seldom make a loop, so here each ventricular event is answered by an atrial signal
// and sometimes a stray one. Times are near multiples of 25, so they often land on a rule's edge.
type Fifth = Int where 0 <= it <= 4
type Nudge = Int where -1 <= it <= 1
type Span { steps: Fifth, nudge: Nudge }

fn Span.ticks(self) -> Tick { max(25 * @steps + @nudge, 0) }

type Choice = Int where 0 <= it < 10
type LoopTrial { spans: [Span; 8], loop_beats: Fifth, answers: [(Choice, Span); 30] }

// The time that an atrial signal usually takes to follow a ventricular event.
const usual_wait = 100

fn LoopTrial.settings(self) -> Settings {
  [upper, room, av_delay, pvarp, pvc_pvarp, window, vrp, pvab] =
    @spans.map(span => span.ticks()) else panic("there are eight spans")
  Settings {
    lower_rate: 60_000 / (175 + upper + room),
    upper_rate: 60_000 / (100 + upper),
    av_delay: 1 + av_delay / 2,
    pvarp,
    vrp,
    blanking: 10,
    pvab: pvab / 2,
    pvc_pvarp: 2 * pvc_pvarp,
    loop_beats: (@loop_beats + 1) % 5,  // Small values are drawn most, and 0 would be off.
    loop_window: usual_wait + 25 + window,
  }
}

const loop_ticks = 4000

fn LoopTrial.modeled(self) -> List<Marker> {
  var model = Model(@settings()), pending = List<Signal>(), beats = 0
  for tick in 1..=loop_ticks {
    model.step(tick, pending)
    last = model.events.last() else continue
    if last.tick != tick or last.chamber != :ventricle { continue }
    (choice, span) = @answers[beats % @answers.size]
    beats += 1
    wait = if choice is 4..=6 { usual_wait - 50 + span.ticks() } else { usual_wait }
    pending = [(tick + wait, :atrium)]
    if choice == 7 { pending.push((tick + 1 + span.ticks(), :atrium)) }
    if choice == 8 { pending.push((tick + 1 + 2 * span.ticks(), :ventricle)) }
  }

  model.log
}

fn signals_in(markers: [Marker]) -> List<Signal> {
  markers.filter(marker => marker.kind != :paced).map(marker => (marker.tick, marker.chamber))
}

test "agrees with the model when its beats are answered, as in a loop" (trial: LoopTrial) {
  expected = trial.modeled()
  expect markers_after(trial.settings(), signals_in(expected), loop_ticks) == expected
}

test "leaving out the blanked signals changes no test or break" (trial: LoopTrial) {
  markers = markers_after(trial.settings(), signals_in(trial.modeled()), loop_ticks)
  kept = markers.filter(marker => marker.kind != :blanked)
  expect markers_after(trial.settings(), signals_in(kept), loop_ticks) == kept
}

// The trials above never leave room for a pulse that's put off. Here the AV delay is often long
// enough, and most signals fall in pvarp.
type NcapTrial { spans: [Span; 5], gaps: [(Span, Choice); 40] }

fn NcapTrial.settings(self) -> Settings {
  [room, av_delay, pvarp, ncap, pvab] =
    @spans.map(span => span.ticks()) else panic("there are five spans")
  Settings {
    lower_rate: 300,
    upper_rate: 60_000 / (200 - room),
    av_delay: 130 - av_delay,
    pvarp: 50 + pvarp,
    vrp: 50,
    blanking: 10,
    pvab: pvab / 2,
    ncap: 55 + ncap,
  }
}

fn NcapTrial.signals(self) -> List<Signal> {
  var signals = List<Signal>(), at = 0
  for (gap, choice) in @gaps {
    at += 25 + 2 * gap.ticks()
    signals.push((at, if choice < 8 { :atrium } else { :ventricle }))
  }

  signals
}

test "agrees with the model when ncap puts pulses off and leaves them out" (trial: NcapTrial) {
  signals = trial.signals()
  var model = Model(trial.settings())
  for tick in 1..=loop_ticks { model.step(tick, signals) }
  expect markers_after(trial.settings(), signals, loop_ticks) == model.log
}
