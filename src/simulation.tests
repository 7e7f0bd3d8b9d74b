import ./description
import ./heart { ExtraBeat }
import ./runs { recorded }
import ./samples { Sample }
import ./trials { Place, Trial, all_sites, downstream, trial_ticks }

fn Recording.labels(self) -> Text { @entries.map(entry => entry.marker.label()).join(" ") }

fn Recording.ticks_of(self, label: Str) -> List<Tick> {
  @entries.filter(entry => entry.marker.label() == label).map(entry => entry.marker.tick)
}

test "the device only watches a healthy heart" {
  recording = recorded(Sample.healthy.heart(), Settings {}, 2700)
  expect recording.labels() == "AS VS AS VS AS VS"

  beats = recording.ticks_of("AS")
  expect beats[1] - beats[0] == 800 and beats[2] - beats[1] == 800
}

test "faster pacing takes over from the sinus node, and each pulse's own beat is blanked" {
  recording = recorded(Sample.healthy.heart(), Settings { lower_rate: 90 }, 2100)
  expect recording.labels() == "AP Ab VS AP Ab VS AP Ab VS"
  expect recording.firings.all(
    firing => firing.tick >= 2100 or firing.wave.source == :pulse(:atrium)
  )
}

test "in heart block, each atrial beat is followed by a ventricular pulse" {
  recording = recorded(Sample.echo.heart(), Settings { lower_rate: 50 }, 2100)
  expect recording.labels() == "AS VP Vb AS VP Vb"
  expect recording.ticks_of("VP") == recording.ticks_of("AS").map(tick => tick + 180)
}

test "a pulse with no strength leaves the heart as if there were no device" {
  off = Settings { lower_rate: 110, atrial_output: 0, ventricular_output: 0 }
  heart = Sample.healthy.heart()
  recording = recorded(heart, off, 2000)
  expect not recording.ticks_of("AP").is_empty() and not recording.ticks_of("VP").is_empty()
  expect recording.firings == recorded(heart, Settings { lower_rate: 1 }, 2000).firings
}

test "an extra beat comes once, or repeats" {
  (line, expected) = each(("at=0", [0][..]), ("at=100 every=600", [100, 700, 1300][..]))
  heart = Sample.echo.heart("extra ventricle:16 {line}")
  expect recorded(heart, Settings { ventricular_output: 0, vrp: 0, blanking: 0 }, 1500)
      .ticks_of("VS")
    == expected
}

test "an extra beat that comes before its cell has recovered changes nothing" {
  early = Sample.echo.heart("extra ventricle:16 at={each(1001, 1150, 1279)}")
  expect recorded(early, Settings {}, 1800) == recorded(Sample.echo.heart(), Settings {}, 1800)
}

test "nor does one at a join, where it could send up an echo of a beat that never was" {
  joined = """
    atrium a cells=20 delay=4 recovery=200
    pathway n cells=10 delay=10 recovery=200
    ventricle v cells=20 delay=3 recovery=400
    join a:last n:first
    join v:first n:last one-way
    rhythm a:first every=800
    lead a:6
    lead v:16
    """
  early = description.parse("{joined}\nextra v:first at={each(1320, 1440)}")
  expect recorded(early, Settings {}, 1600)
    == recorded(description.parse(joined), Settings {}, 1600)
}

test "an extra beat fires a cell that has many joins" {
  joins = List.filled_by(each(3, 6, 12), cell => "join ventricle:16 slow:{cell + 1}\n").join("")
  heart = Sample.early_beat.heart(
    "pathway slow cells=12 delay=15 recovery=200\n{joins}extra ventricle:16 at=100"
  )
  expect recorded(heart, Settings {}, 200).ticks_of("VS") == [100]
}

test "in any heart, an extra beat fires its cell if it has recovered, and else changes nothing" (
  trial: Trial,
  choice: u16,
  percent: u8,
) {
  var heart = trial.heart()
  without = recorded(heart, trial.settings(), trial_ticks)

  // The beat follows one of the run's firings, by up to 127% of that cell's recovery time.
  chosen = without.firings[Int(choice) % without.firings.size]
  recovery = heart.strands[chosen.site.strand].recovery
  beat = ExtraBeat { site: chosen.site, at: chosen.tick + 1 + recovery * Int(percent) / 200 }
  if beat.at >= trial_ticks + settling_ticks { return }
  heart.extra_beats.push(beat)
  with_beat = recorded(heart, trial.settings(), trial_ticks)

  own = without.firings.filter(firing => firing.site == beat.site)
  if own.any(firing => firing.tick < beat.at < firing.tick + recovery) {
    expect with_beat == without
  } else {
    expect with_beat.firings.any(firing => firing.site == beat.site and firing.tick == beat.at)
  }
}

test "a rhythm that's faster than its cell's recovery skips beats" {
  recording = recorded(Sample.early_beat.heart("rhythm atrium:6 every=150"), Settings {}, 800)
  beats = recording.firings.filter(firing => firing.site == Sample.early_beat.heart().atrial_lead)
  expect beats.map(firing => firing.tick) == [150, 450, 750, 1050]
}

test "of two signals in one tick, the ventricle's is heard first" {
  heart = Sample.early_beat.heart("extra atrium:6 at=50\nextra ventricle:16 at=50")
  expect recorded(heart, Settings {}, 100).labels() == "VS Ab"
}

test "the watcher sees each tick once" {
  var seen = List<Tick>()
  _ = record(Sample.healthy.heart(), Settings {}, 3, (now, _) => seen.push(now))
  expect seen == [0, 1, 2]
}

const forked = """
  atrium a cells=12 delay=2 recovery=220
  pathway left cells=6 delay=12 recovery=300
  pathway right cells=6 delay=13 recovery=300
  ventricle v cells=12 delay=3 recovery=300
  join a:last left:first
  join a:last right:first
  join left:last v:first
  join right:last v:first
  extra a:first at=0
  lead v:6
  """

test "a quick atrium drives the slow pathways that are joined to it" {
  heart = description.parse("{forked}\nlead a:first")
  expect recorded(heart, Settings {}, 400).labels() == "AS VS"
}

test "a lead hears a beat at a cell that slow pathways are joined to" {
  heart = description.parse("{forked}\nlead a:last")
  expect recorded(heart, Settings {}, 100).labels() == "AS"
}

test "in any rested heart, a beat fires every cell that it has a way to, and no other" (
  trial: Trial,
  start: Place,
) {
  beat = ExtraBeat { site: start.site(), at: 0 }
  heart = Heart { ..trial.heart(), rhythms: [], extra_beats: [beat] }
  off = Settings { atrial_output: 0, ventricular_output: 0 }
  fired = recorded(heart, off, 200).firings.map(firing => firing.site)
  expect Set.of(fired) == Set.of(downstream(beat.site, heart, all_sites(heart)))
}
