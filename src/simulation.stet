// Runs a heart and a pacemaker together, a tick at a time.
import ./defence_rules { obeys_defences }
import ./firing_log { obeys_recovery }
import ./heart { Chamber, ExtraBeat, Heart, Tick }
import ./ncap_rules { lets_atrium_empty, obeys_ncap, spares_atrium }
import ./pacemaker {
  Marker, Pacemaker, is_timed_by_events, obeys_blanking, obeys_lower_rate, obeys_upper_rate,
}
import ./settings { Settings }
import ./tissue { Firing, Phase, Tissue, Wave }

// The heart runs on for this long after the device has stopped, so that the last pulse's wave has
// time to spread. The slowest strand needs about a fifth of it.
const settling_ticks = 500

// One of the device's markers, with what the device can't know: the wave that the pulse tried to
// start or that the signal came from, and the state of the cell under the lead.
pub data Entry { marker: Marker, wave: Wave, phase: Phase }

// An echo is a wave that comes back to the atrium from a ventricle, and hasn't come round since.
pub fn Entry.is_echo(self) -> Bool { @marker.chamber == :atrium and @wave.is_echo() }

pub data Recording { settings: Settings, entries: List<Entry>, firings: List<Firing> }

pub spec fn Recording.markers(self) -> [Marker] { @entries.map(entry => entry.marker) }

// Tissue together with the things that make it beat by itself.
type LivingHeart { tissue: Tissue, rhythm_starts: List<Tick> }

fn LivingHeart.new(heart: Heart) -> LivingHeart {
  LivingHeart {
    tissue: Tissue(heart.strands, heart.joins),
    rhythm_starts: heart.rhythms.map(_ => 0),
  }
}

fn LivingHeart.advance(edit self, heart: Heart, now: Tick) -> List<Firing> {
  for index, rhythm in heart.rhythms {
    if now - @rhythm_starts[index] < rhythm.interval { continue }
    @tissue.beat(rhythm.site, Wave { source: :rhythm, started: now })
    @rhythm_starts[index] = now
  }

  for beat in heart.extra_beats {
    if not is_due(beat, now) { continue }
    @tissue.beat(beat.site, Wave { source: :extra_beat, started: now })
  }

  firings = @tissue.advance(now)

  // Any wave that passes through a rhythm's cell starts its wait again.
  for index, rhythm in heart.rhythms {
    if firings.any(firing => firing.site == rhythm.site) { @rhythm_starts[index] = now }
  }

  firings
}

fn is_due(beat: ExtraBeat, now: Tick) -> Bool {
  interval = beat.interval else return now == beat.at
  now >= beat.at and (now - beat.at) % interval == 0
}

fn LivingHeart.pace(edit self, heart: Heart, settings: Settings, chamber: Chamber, wave: Wave) {
  @tissue.stimulate(heart.lead(chamber), settings.output(chamber), wave)
}

// Runs for `ticks`, and shows the tissue to `watch` after each of them.
pub fn record(heart: Heart, settings: Settings, ticks: Tick, watch: fn(Tick, Tissue)) -> Recording {
  require settings.conflict() is none
  claim result.settings == settings
  claim obeys_upper_rate(result.markers(), settings.upper_rate)
  claim obeys_lower_rate(result.markers(), settings.lower_rate, ticks)
  claim obeys_blanking(result.markers(), settings)
  claim is_timed_by_events(result.markers(), settings, max(ticks - 1, 0))
  claim obeys_defences(result.markers(), settings)
  claim spares_atrium(result.markers(), settings.ncap)
  claim lets_atrium_empty(result.markers())
  claim obeys_ncap(result.markers(), settings)
  claim obeys_recovery(result.firings, heart.strands)

  var living = LivingHeart(heart), device = Pacemaker(settings)
  var entries = List<Entry>()
  for now in 0..ticks {
    invariant entries.map(entry => entry.marker) == device.markers and device.settings == settings
    invariant device.now == max(now - 1, 0)

    if now > 0 and device.tick() is some(marker) {
      lead = heart.lead(marker.chamber)
      wave = Wave { source: :pulse(marker.chamber), started: now }
      entries.push(Entry { marker, wave, phase: living.tissue.phase(lead) })
      living.pace(heart, settings, marker.chamber, wave)
    }

    fired = living.advance(heart, now)

    // If both leads pick up a signal in one tick, the ventricle's comes first and blanks the other.
    for chamber in [Chamber.ventricle, Chamber.atrium] {
      signal = fired.first_where(firing => firing.site == heart.lead(chamber)) else continue
      marker = device.hear(chamber)
      entries.push(Entry { marker, wave: signal.wave, phase: :excited })
    }

    watch(now, living.tissue)
  }

  for now in ticks..ticks + settling_ticks { _ = living.advance(heart, now) }

  Recording { settings, entries, firings: living.tissue.log.firings }
}

// Takes the ticks of some pulses, and supposes of each that the device gave no pulse after it.
// Returns how often its wave would reach the atrial lead as an echo within `window`. The heart is
// replayed just once, and a copy of it goes on alone from each of those pulses.
pub fn Recording.unaided_echoes(
  self,
  heart: Heart,
  pulses: Set<Tick>,
  window: Tick,
) -> Map<Tick, Int> {
  var living = LivingHeart(heart), next = 0, echoes = Map<Tick, Int>()
  for entry in @entries {
    if echoes.size == pulses.size { break }
    if entry.marker.kind != :paced { continue }
    for now in next..entry.marker.tick { _ = living.advance(heart, now) }
    next = entry.marker.tick
    living.pace(heart, @settings, entry.marker.chamber, entry.wave)

    // A copy that held the whole past would cost more, the longer the run.
    living.tissue.forget_firings()
    if pulses.has(next) {
      echoes[next] = (copy living).count_echoes(heart, entry.wave, window)
    }
  }

  echoes
}

// Goes on with no pulses from the tick at which `wave` starts.
fn LivingHeart.count_echoes(take self, heart: Heart, wave: Wave, window: Tick) -> Int {
  for now in wave.started..wave.started + window { _ = @advance(heart, now) }
  @tissue.log.firings.count(firing => {
    firing.site == heart.atrial_lead
      and firing.wave.is_echo()
      and firing.wave.source == wave.source
      and firing.wave.started == wave.started
  })
}
