// Tissue together with the things that make it beat by itself.
import ./heart { Chamber, ExtraBeat, Heart, Tick }
import ./settings { Settings }
import ./tissue { Firing, Tissue, Wave }

pub type LivingHeart { pub readonly tissue: Tissue, rhythm_starts: List<Tick> }

pub fn LivingHeart.new(heart: Heart) -> LivingHeart {
  LivingHeart {
    tissue: Tissue(heart.strands, heart.joins),
    rhythm_starts: heart.rhythms.map(_ => 0),
  }
}

pub fn LivingHeart.advance(edit self, heart: Heart, now: Tick) -> List<Firing> {
  for index, rhythm in heart.rhythms {
    if now - @rhythm_starts[index] < rhythm.interval { continue }
    @tissue.beat(rhythm.site, Wave { source: :rhythm, started: now })
    @rhythm_starts[index] = now
  }

  for beat in heart.extra_beats {
    if not is_due(beat, now) { continue }
    @tissue.beat(beat.site, Wave { source: :extra_beat, started: now })
  }

  firings = @tissue.advance(now)

  // Any wave that passes through a rhythm's cell starts its wait again.
  for index, rhythm in heart.rhythms {
    if firings.any(firing => firing.site == rhythm.site) { @rhythm_starts[index] = now }
  }

  firings
}

fn is_due(beat: ExtraBeat, now: Tick) -> Bool {
  interval = beat.interval else return now == beat.at
  now >= beat.at and (now - beat.at) % interval == 0
}

pub fn LivingHeart.pace(edit self, heart: Heart, settings: Settings, chamber: Chamber, wave: Wave) {
  @tissue.stimulate(heart.lead(chamber), settings.output(chamber), wave)
}

pub fn LivingHeart.forget_firings(edit self) { @tissue.forget_firings() }
