// Runs a heart and a pacemaker together, a tick at a time.
import ./defence_rules { obeys_defences }
import ./firing_log { obeys_recovery }
import ./heart { Chamber, Heart, Tick }
import ./living_heart { LivingHeart }
import ./ncap_rules { lets_atrium_empty, obeys_ncap, spares_atrium }
import ./pacemaker { Marker, Pacemaker, is_timed_by_events }
import ./period_rules { obeys_blanking, obeys_lower_rate, obeys_upper_rate }
import ./settings { Settings }
import ./tissue { Firing, Phase, Tissue, Wave }

// The heart runs on for this long after the device has stopped, so that the last pulse's wave has
// time to spread. The slowest strand needs about a fifth of it, but a wave that has to go round a
// long loop first can need more, and its pulse is then called missed.
const settling_ticks = 500

// One of the device's markers, with what the device can't know: the wave that the pulse tried to
// start or that the signal came from, and the state of the cell under the lead.
pub data Entry { marker: Marker, wave: Wave, phase: Phase }

// An echo is a wave that comes back to the atrium from a ventricle, and hasn't come round since.
pub fn Entry.is_echo(self) -> Bool { @marker.chamber == :atrium and @wave.is_echo() }

pub data Recording { settings: Settings, entries: List<Entry>, firings: List<Firing> }

pub spec fn Recording.markers(self) -> [Marker] { @entries.map(entry => entry.marker) }

// Runs for `ticks`, and shows the tissue to `watch` after each of them.
pub fn record(heart: Heart, settings: Settings, ticks: Tick, watch: fn(Tick, Tissue)) -> Recording {
  require settings.conflict() is none
  claim result.settings == settings
  claim obeys_upper_rate(result.markers(), settings.upper_rate)
  claim obeys_lower_rate(result.markers(), settings.lower_rate, ticks)
  claim obeys_blanking(result.markers(), settings)
  claim is_timed_by_events(result.markers(), settings, max(ticks - 1, 0))
  claim obeys_defences(result.markers(), settings)
  claim spares_atrium(result.markers(), settings.ncap)
  claim lets_atrium_empty(result.markers())
  claim obeys_ncap(result.markers(), settings)
  claim obeys_recovery(result.firings, heart.strands)

  var living = LivingHeart(heart), device = Pacemaker(settings)
  var entries = List<Entry>()
  for now in 0..ticks {
    invariant entries.map(entry => entry.marker) == device.markers and device.settings == settings
    invariant device.now == max(now - 1, 0)

    if now > 0 and device.tick() is some(marker) {
      lead = heart.lead(marker.chamber)
      wave = Wave { source: :pulse(marker.chamber), started: now }
      entries.push(Entry { marker, wave, phase: living.tissue.phase(lead) })
      living.pace(heart, settings, marker.chamber, wave)
    }

    fired = living.advance(heart, now)

    // If both leads pick up a signal in one tick, the ventricle's comes first and blanks the other.
    for chamber in [Chamber.ventricle, Chamber.atrium] {
      signal = fired.first_where(firing => firing.site == heart.lead(chamber)) else continue
      marker = device.hear(chamber)
      entries.push(Entry { marker, wave: signal.wave, phase: :excited })
    }

    watch(now, living.tissue)
  }

  for now in ticks..ticks + settling_ticks { _ = living.advance(heart, now) }

  Recording { settings, entries, firings: living.tissue.log.firings }
}
