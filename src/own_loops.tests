// These tests tell the loops that the heart would keep going by itself from the device's runaways.
import ./description
import ./heart { ExtraBeat, Heart, Rhythm, Site, Tick }
import ./loops
import ./printouts { heading }
import ./report
import ./runs { recorded }
import ./samples { Sample }
import ./settings { Settings }
import ./simulation { Recording }
import ./strip
import ./sweep { Axis }
import ./tissue { Tissue, Wave }

const followed = "AS^  echo from the ventricle, taken for an atrial beat"
const own_loop = "VP  the heart would keep this loop going by itself"

fn cells(heart: Heart, axis: Axis, ticks: Tick) -> List<Text> {
  printouts.table_cells(sweep.draw(heart, Settings {}, [axis], ticks)).map(cell => cell.text)
}

fn with_way_back(length: Size) -> Heart {
  var heart = Sample.own.heart()
  heart.strands[3].cells = length
  heart.joins[3].from.cell = length - 1
  heart
}

test "the heart's own loop gets a note, and its echoes are like any others" {
  page = strip.draw(Sample.own.heart(), Settings {}, 3000)
  expect printouts.prose(page) == """
    {heading()}
      0.665 s  {followed}
      1.212 s  {followed}
      1.759 s  {followed}
      2.306 s  {followed}
      2.486 s  {own_loop}
      2.853 s  {followed}
    Missed captures  0 of 5
    Ignored beats    0
    Echoes followed  5 of 5
    Runaway pacing   none
    """
  expect not page.contains("RUNAWAY")
}

test "a sweep counts no laps of the heart's own loop" {
  expect cells(Sample.own.heart(), Axis { setting: :pvarp, values: [300, 400] }, 9000)
    == ["E16", "ok"]
}

test "the same loop is the device's if the node is too tired to carry it" {
  var tired = Sample.own.heart()
  tired.strands[1].recovery = 700
  expect cells(tired, Axis { setting: :av_delay, values: [120, 180] }, 9000)
    == ["R17 E17", "R15 E16"]
}

// Whose the loop is, by the strip of a run that has just one.
fn verdict(heart: Heart, settings: Settings, ticks: Tick) -> Str {
  page = strip.draw(heart, settings, ticks)
  expect page.contains(own_loop) != page.contains(" laps at ")
  if page.contains(own_loop) { "heart" } else { "device" }
}

test "it takes 4 echoes, which a beat after the run's end can still prevent" {
  (at, expected) = each((4100, "device"), (4200, "heart"))
  expect verdict(Sample.own.heart("extra v:10 at={at}"), Settings {}, 2487) == expected
}

test "an echo 3999 ms after the pulse is in time, and one a tick later isn't" {
  (atrial, ventricular, expected) = each((7, 5, "heart"), (8, 6, "device"))
  var slow = with_way_back(73)
  slow.atrial_lead.cell = atrial
  slow.ventricular_lead.cell = ventricular
  expect verdict(slow, Settings { lower_rate: 40, av_delay: 170 }, 5000) == expected
}

test "a flutter that a pulse's echo starts doesn't make the loop the heart's own" {
  heart = description.parse("""
    atrium    ring cells=60 delay=4  recovery=150
    pathway   node cells=12 delay=14 recovery=150
    ventricle v    cells=20 delay=3  recovery=400
    join v:first node:first one-way
    join node:last ring:last one-way
    join ring:last ring:first one-way
    lead ring:6
    lead v:16
    """)
  settings = Settings { lower_rate: 40, upper_rate: 150, pvarp: 150 }
  expect verdict(heart, settings, 4000) == "device"
  expect strip.draw(heart, settings, 4000).contains("1.563 s  Ab?  ignored beat")
}

test "each deciding pulse is known as one, in whichever order the loops began" {
  heart = Sample.own.heart("extra v:10 at=4600\nextra a:first at=6100")
  recording = recorded(heart, Settings {}, 9000)
  found = loops.find_loops(recording.entries, 60)
  (runaways, own) = split(each(found, found.reversed()), recording, heart)
  expect runaways.is_empty() and own.size == 2
  deciding = List.filled_by(9000, tick => tick).filter(tick => is_deciding_pulse(own, tick))
  expect deciding == found.map(each_loop => each_loop.laps[3].to)
}

// Runs the heart from its start with the recorded pulses up to `last` and no others, and counts the
// times that the last one's wave reaches the atrial lead as an echo in 4 seconds.
fn unaided_echoes(heart: Heart, recording: Recording, last: Tick) -> Int {
  pulses = recording.entries
    .map(entry => entry.marker)
    .filter(marker => marker.kind == :paced and marker.tick <= last)
  var tissue = Tissue(heart.strands, heart.joins), quiet_since = heart.rhythms.map(_ => 0)
  for now in 0..last + 4000 {
    for pulse in pulses {
      if pulse.tick != now { continue }
      wave = Wave { source: :pulse(pulse.chamber), started: now }
      tissue.stimulate(heart.lead(pulse.chamber), recording.settings.output(pulse.chamber), wave)
    }

    for index, rhythm in heart.rhythms {
      if now != quiet_since[index] + rhythm.interval { continue }
      tissue.beat(rhythm.site, Wave { source: :rhythm, started: now })
      quiet_since[index] = now
    }

    for beat in heart.extra_beats {
      if beat.at == now {
        tissue.beat(beat.site, Wave { source: :extra_beat, started: now })
      }
    }

    for firing in tissue.advance(now) {
      for index, rhythm in heart.rhythms {
        if firing.site == rhythm.site { quiet_since[index] = now }
      }
    }
  }

  echo = Wave { source: :pulse(:ventricle), started: last, has_reached_ventricle: true }
  tissue.log.firings.count(firing => firing.site == heart.atrial_lead and firing.wave == echo)
}

type Step = Int where 0 <= it <= 9
type Tenths = Int where 0 <= it <= 80

// A variant of own.heart. Its loop may be slow, its node tired, and other beats may get in the way.
type Circuit {
  back: Step,
  tiredness: Step,
  earliness: Step,
  sinus: Step?,
  beats: [(Bool, Tenths)?; 2],
  length: Step,
}

fn Circuit.heart(self) -> Heart {
  var heart = with_way_back(28 + 6 * @back)
  heart.strands[1].recovery = 300 + 50 * @tiredness
  if @sinus is some(step) {
    heart.rhythms.push(Rhythm { site: Site { strand: 0, cell: 0 }, interval: 1500 - 100 * step })
  }

  for beat in @beats {
    (is_atrial, tenths) = beat else continue
    site = Site { strand: if is_atrial { 0 } else { 2 }, cell: 10 }
    heart.extra_beats.push(ExtraBeat { site, at: 2000 + 100 * tenths })
  }

  heart
}

test "a loop is the device's exactly if it wouldn't echo 4 times without it" (circuit: Circuit) {
  set_time_limit(120s)
  heart = circuit.heart()
  settings = Settings { lower_rate: 40, av_delay: 180 - 8 * circuit.earliness }
  ticks = 5000 + 400 * circuit.length
  recording = recorded(heart, settings, ticks)
  var notes = List<Text>(), spans = List<Text>()
  for found in loops.find_loops(recording.entries, settings.lower_rate) {
    fourth = found.laps[3].to
    if unaided_echoes(heart, recording, fourth) >= 4 {
      notes.push("{report.seconds(fourth)}  {own_loop}")
    } else {
      spans.push("{report.seconds(found.start())} to {report.seconds(found.end())}")
    }
  }

  page = strip.draw(heart, settings, ticks)
  expect page.count("going by itself") == notes.size and notes.all(note => page.contains(note))
  expect page.count(" laps at ") == spans.size and spans.all(span => page.contains(span))
  expect page.contains("RUNAWAY") == not spans.is_empty()
}
