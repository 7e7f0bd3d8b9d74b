// Tells the loops that the heart would keep going by itself from the device's runaways.
//
// A loop's *deciding pulse* is the one that completes its fourth lap. Suppose that the device gave
// no pulse after that one. If its wave would still reach the atrial lead as an echo 4 times in 4
// seconds, the loop is the heart's own.
import ./heart { Heart, Tick, ticks_per_second }
import ./living_heart { LivingHeart }
import ./loops { Loop, min_laps }
import ./simulation { Recording }
import ./tissue { Wave }

const min_echoes = 4
const window = 4 * ticks_per_second

fn deciding_pulse(found: Loop) -> Tick { found.laps[min_laps - 1].to }

// Returns the runaways in the order given, and the heart's own loops in that of their deciding
// pulses.
pub fn split(all_loops: [Loop], recording: Recording, heart: Heart) -> (List<Loop>, List<Loop>) {
  pulses = Set.of(all_loops.map(found => deciding_pulse(found)))
  sustained = sustained_pulses(pulses, recording, heart)
  runaways = all_loops.filter(found => not sustained.has(deciding_pulse(found)))
  own = all_loops.filter(found => sustained.has(deciding_pulse(found)))
  (runaways, own.sorted_by(found => deciding_pulse(found)))
}

// Takes the heart's own loops as `split` returns them, and the tick of a pulse.
pub fn is_deciding_pulse(own: [Loop], tick: Tick) -> Bool {
  next = own.partition_point(found => deciding_pulse(found) < tick)
  next < own.size and deciding_pulse(own[next]) == tick
}

// Those of the pulses whose waves the heart would keep going. The run is replayed just once, and a
// copy of the heart goes on alone from each of them.
fn sustained_pulses(pulses: Set<Tick>, recording: Recording, heart: Heart) -> Set<Tick> {
  var living = LivingHeart(heart), next = 0, left = pulses.size, sustained = Set<Tick>()
  for entry in recording.entries {
    if left == 0 { break }
    if entry.marker.kind != :paced { continue }
    for now in next..entry.marker.tick { _ = living.advance(heart, now) }
    next = entry.marker.tick
    living.pace(heart, recording.settings, entry.marker.chamber, entry.wave)

    // A copy that held the whole past would cost more, the longer the run.
    living.forget_firings()
    if not pulses.has(next) { continue }
    left -= 1
    if keeps_going(copy living, heart, entry.wave) { sustained.add(next) }
  }

  sustained
}

// Whether a wave that's just starting echoes often enough with no more pulses.
fn keeps_going(take living: LivingHeart, heart: Heart, wave: Wave) -> Bool {
  for now in wave.started..wave.started + window { _ = living.advance(heart, now) }
  echoes = living.tissue.log.firings.count(firing => {
    firing.site == heart.atrial_lead
      and firing.wave.is_echo()
      and firing.wave.source == wave.source
      and firing.wave.started == wave.started
  })

  echoes >= min_echoes
}
