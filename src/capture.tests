import ./description
import ./runs { recorded }
import ./samples { Sample }
import ./settings { Settings }

// What became of each ventricular pulse.
fn misses(heart: Heart, settings: Settings, ticks: Tick) -> List<Miss?> {
  recording = recorded(heart, settings, ticks)
  found = responses(recording.firings, heart)
  recording.entries.filter(entry => entry.marker.label() == "VP").map(pulse => found.miss(pulse))
}

test "a pulse captures above the tissue's threshold, and not below it" {
  heart = Sample.early_beat.heart()
  expect misses(heart, Settings { ventricular_output: each(900, 7500) }, 1100) == [none]
  expect misses(heart, Settings { ventricular_output: each(0, 500) }, 1100) == [some(:too_weak)]
}

test "a pulse in the last tick of a run is given time to spread" {
  expect misses(Sample.early_beat.heart(), Settings {}, 1001) == [none]
}

test "the strongest pulse can't fire a cell that hasn't recovered" {
  heart = Sample.early_beat.heart()
  recording = recorded(heart, Settings { ventricular_output: 7500 }, 2100)
  expect not responses(recording.firings, heart).fired.has((:ventricle, 2000))
  expect misses(heart, Settings { ventricular_output: 7500 }, 2100) == [none, some(:not_recovered)]
}

test "a pulse can fire a cell that's still tired when its time is up, and isn't captured" {
  heart = Sample.early_beat.heart()
  every_300 = Settings { lower_rate: 200, upper_rate: 200 }
  recording = recorded(heart, every_300, 700)
  expect responses(recording.firings, heart).fired.has((:ventricle, 600))
  expect misses(heart, every_300, 700) == [none, some(:not_recovered)]
}

test "a pulse gets no credit for a wave that was already on its way" {
  heart = Sample.early_beat.heart("extra ventricle:first at={940 + 3 * each(0..20)}")
  expect misses(heart, Settings { ventricular_output: 100, pavb: 200 }, 1100)[0] is not none
}

test "a pulse that's met by waves on both sides hasn't spread" {
  heart = Sample.early_beat.heart("extra ventricle:10 at=995\nextra ventricle:last at=999")
  expect misses(heart, Settings { pavb: 200 }, 1100) == [some(:no_spread)]
}

test "a pulse that only just beats the heart's own wave to the lead hasn't spread" {
  expect misses(Sample.healthy.heart(), Settings { av_delay: 154 }, 1100) == [some(:no_spread)]
}

test "a pulse that's met on both sides in a ring hasn't spread, wherever the ring is joined" {
  (lead, left, right) = each((15, 12, 18), (1, 28, 4))
  heart = description.parse("""
    atrium a cells=6 delay=4 recovery=200
    ventricle v cells=30 delay=4 recovery=300
    join v:first v:last
    extra v:{left} at=501
    extra v:{right} at=501
    lead a:first
    lead v:{lead}
    """)
  settings = Settings { lower_rate: 120 }
  firings = recorded(heart, settings, 501).firings
  expect firings.count(firing => firing.wave.source == :pulse(:ventricle)) == 3
  expect misses(heart, settings, 501) == [some(:no_spread)]
}

test "a pulse that's too weak alone is captured if it's helped on and its own wave spreads" {
  (beat, expected) = each(("", some(Miss.too_weak)), ("extra ventricle:first at=966", none))
  var heart = Sample.early_beat.heart(beat)
  heart.ventricular_lead.cell = 13
  expect misses(heart, Settings { ventricular_output: 360, pavb: 200 }, 1100) == [expected]
}
