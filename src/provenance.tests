// The proof about capture takes on trust which wave fired each cell. These tests check that against
// what the tissue did, with pulses of every strength.
import ./description
import ./findings
import ./heart { Chamber, Delay, ExtraBeat, Heart, Join, Site, Strand, Tick }
import ./runs { recorded }
import ./settings { Settings }
import ./simulation { Recording }
import ./tissue { Firing, Millivolts, Wave }
import ./trials { Place, Trial, all_sites, downstream, feeders, trial_ticks }

// The cells that could have charged this one. A fast strand charges several cells at once, and one
// that a join drains may fire late or never, so the search goes on through cells that haven't
// fired.
fn within_reach(site: Site, heart: Heart, recent: [Firing]) -> List<Site> {
  var found: List<Site> = [site], next = 0
  while next < found.size {
    near = found[next]
    next += 1
    if recent.any(firing => firing.site == near) { continue }
    for feeder in feeders(near, heart) { found.push_unique(feeder) }
  }

  found
}

// The cells that were really stimulated to start this wave.
fn origins(wave: Wave, heart: Heart, recording: Recording) -> List<Site> {
  match wave.source {
    :pulse(chamber) => recording.entries
      .map(entry => entry.marker)
      .filter(
        marker => (marker.kind, marker.chamber, marker.tick) == (:paced, chamber, wave.started)
      )
      .map(_ => heart.lead(chamber))
    :rhythm => heart.rhythms.map(rhythm => rhythm.site)
    :extra_beat => heart.extra_beats.filter(beat => beat.at == wave.started).map(beat => beat.site)
  }
}

// No cell recovers sooner than this, so none can fire twice in it.
const one_beat = 150

fn is_same(a: Wave, b: Wave) -> Bool { a.source == b.source and a.started == b.started }

test "in any heart, each firing can be traced back to its wave's stimulus" (trial: Trial) {
  heart = trial.heart()
  recording = recorded(heart, trial.settings(), trial_ticks)
  for firing in recording.firings {
    recent = recording.firings.filter(earlier => 0 < firing.tick - earlier.tick < one_beat)
    var carriers =
      recent.filter(earlier => is_same(earlier.wave, firing.wave)).map(earlier => earlier.site)
    if 0 <= firing.tick - firing.wave.started < one_beat {
      carriers.append(origins(firing.wave, heart, recording))
    }

    expect within_reach(firing.site, heart, recent).any(site => carriers.has(site))
  }
}

test "in any heart, a wave that could only come through a ventricle is marked as having done so" (
  trial: Trial,
  exit: Place,
) {
  // A wave that leaves from the very cell that's paced has the least time to be marked.
  var heart = trial.heart()
  heart.joins.push(Join { from: heart.ventricular_lead, to: exit.site(), is_one_way: true })
  recording = recorded(heart, trial.settings(), trial_ticks)
  outside = all_sites(heart).filter(site => heart.strands[site.strand].chamber != :ventricle)
  unmarked = recording.firings.filter(firing => not firing.wave.has_reached_ventricle)
  for wave, firings in unmarked.group_by(firing => firing.wave) {
    direct = origins(wave, heart, recording).flat_map(start => downstream(start, heart, outside))
    expect firings.all(firing => direct.has(firing.site))
  }
}

// A run that stops after a chamber's first pulse, and the same run with that pulse at 0 mV.
type Experiment { tick: Tick, paced: List<Firing>, control: List<Firing> }

fn experiment(trial: Trial, chamber: Chamber) -> Experiment? {
  heart = trial.heart()
  settings = trial.settings()
  markers = recorded(heart, settings, 500).entries.map(entry => entry.marker)
  pulse = try markers.first_where(marker => marker.kind == :paced and marker.chamber == chamber)
  off = match chamber {
    :atrium => Settings { ..settings, atrial_output: 0 }
    :ventricle => Settings { ..settings, ventricular_output: 0 }
  }

  Experiment {
    tick: pulse.tick,
    paced: recorded(heart, settings, pulse.tick + 1).firings,
    control: recorded(heart, off, pulse.tick + 1).firings,
  }
}

test "in any heart, a pulse gets credit for cells that were quiet without it" (trial: Trial) {
  chamber = each(Chamber.all)
  run = experiment(trial, chamber) else return
  heart = trial.heart()
  strand = heart.lead(chamber).strand
  cells = List.filled_by(heart.strands[strand].cells, cell => Site { strand, cell })
  ways_in = cells.flat_map(site => feeders(site, heart))
  nearby = run.control.filter(firing => (firing.tick - run.tick).abs() < one_beat)
  if nearby.any(firing => ways_in.has(firing.site)) { return }

  for firing in run.paced {
    if firing.site.strand != strand or not 0 <= firing.tick - run.tick < one_beat { continue }
    expect is_same(firing.wave, Wave { source: :pulse(chamber), started: run.tick })
  }
}

test "in any heart, a credited pulse fired a cell at once, or sooner than it would have" (
  trial: Trial,
) {
  chamber = each(Chamber.all)
  run = experiment(trial, chamber) else return
  first = run.paced.first_where(firing => firing.wave.source == :pulse(chamber)) else return
  anyway = run.control.filter(firing => firing.site == first.site and firing.tick >= run.tick)
  expect first.tick == run.tick or anyway.all(firing => firing.tick > first.tick)
}

type Cell = Int where 0 <= it < 12
type Offset = Int where -60 <= it <= 60

// A pulse and an extra beat in one strand, within 60 ms of each other.
type Race { delay: Delay, lead: Cell, beat: Cell, offset: Offset, output: Millivolts }

const pulse_tick = 100

fn Race.heart(self) -> Heart {
  Heart {
    strands: [Chamber.atrium, Chamber.ventricle].map(chamber => Strand {
      name: "s",
      chamber,
      cells: 12,
      delay: @delay,
      recovery: 400,
    }),
    extra_beats: [ExtraBeat { site: Site { strand: 1, cell: @beat }, at: pulse_tick + @offset }],
    atrial_lead: Site { strand: 0, cell: 0 },
    ventricular_lead: Site { strand: 1, cell: @lead },
  }
}

// The device is deaf to the ventricle from its first tick, so the beat can't inhibit the pulse.
fn Race.settings(self) -> Settings {
  Settings {
    lower_rate: 600,
    upper_rate: 600,
    av_delay: 99,
    pavb: 100,
    atrial_output: 0,
    ventricular_output: @output,
  }
}

fn Race.run(self) -> Recording { recorded(@heart(), @settings(), pulse_tick + 1) }

fn arrival(cell: Int, recording: Recording) -> Tick? {
  recording.firings.first_where(firing => firing.site.cell == cell)?.tick
}

test "each cell goes to whichever of a pulse and a beat would reach it first alone" (race: Race) {
  both = race.run()
  beat_alone = Race { ..race, output: 0 }.run()
  pulse_alone = recorded(Heart { ..race.heart(), extra_beats: [] }, race.settings(), pulse_tick + 1)
  if arrival(race.beat, pulse_alone) is some(tick) and tick < pulse_tick + race.offset {
    expect both.firings == pulse_alone.firings
    return
  }

  // Two waves that charge a cell together both have a claim to it. A pulse that's close to the
  // threshold can linger around its lead for long enough to be helped on by a much later wave.
  margin = 2 * race.delay + 5
  if 0 < pulse_alone.firings.size < 12 { return }
  around_lead = pulse_alone.firings.filter(firing => (firing.site.cell - race.lead).abs() <= 2)
  leaves_lead = around_lead.last()?.tick else pulse_tick
  reaches_lead = arrival(race.lead, beat_alone) else panic("a beat fills a rested strand")
  if pulse_tick - margin <= reaches_lead <= leaves_lead + margin { return }

  expect both.firings.size == 12
  for firing in both.firings {
    is_paced = firing.wave.source == :pulse(:ventricle)
    by_beat = arrival(firing.site.cell, beat_alone) else panic("a beat fills a rested strand")
    if arrival(firing.site.cell, pulse_alone) is some(by_pulse) {
      expect is_paced == (by_pulse < by_beat) or (by_pulse - by_beat).abs() <= margin
    } else {
      expect not is_paced
    }
  }
}

test "an ordinary pulse captures exactly if it lands before a passing wave fires its cell" {
  delay = each(3, 8)
  passing = Race { delay, lead: 4, beat: 0, offset: each(-45..0), output: 0 }
  reaches_lead = arrival(passing.lead, passing.run()) else panic("a beat fills a rested strand")
  race = Race { ..passing, output: 2500 }
  pulse = findings.find(race.run(), race.heart()).annotations
    .first_where(annotation => annotation.marker.label() == "VP")
  expect (pulse?.meaning == :captured) == (reaches_lead >= pulse_tick)
}

test "a pulse keeps its wave through a cell that recovers just after it" {
  heart = description.parse("""
    atrium a cells=6 delay=4 recovery=150
    pathway p cells=1 delay=2 recovery=300
    ventricle v cells=12 delay=2 recovery=299
    join v:6 p:1 one-way
    join p:1 a:1 one-way
    extra v:6 at=201
    lead a:1
    lead v:6
    """)
  deaf = Settings { lower_rate: 120, av_delay: 499, pavb: 500, atrial_output: 0 }
  echoes = recorded(heart, deaf, 501).firings.filter(firing => firing.site == heart.atrial_lead)
  expect echoes.map(firing => firing.wave.source) == [:extra_beat, :pulse(:ventricle)]
}
