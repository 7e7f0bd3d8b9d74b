// These tests tell a wave that has come up from a ventricle from one that's going round without it.
import ./description
import ./heart { Delay, Heart, Tick }
import ./printouts { heading }
import ./runs { recorded }
import ./settings { Settings }
import ./simulation { Entry, Recording }
import ./strip

// The node conducts just once, and its echo starts a wave that circles the atrium.
const flutter = """
  atrium    ring      cells=40 delay=10 recovery=220
  pathway   node      cells=20 delay=11 recovery=20000
  ventricle ventricle cells=20 delay=3  recovery=280
  join ring:last ring:first one-way
  join ventricle:first node:last one-way
  join node:first ring:first one-way
  extra ventricle:last at=100
  lead ring:6
  lead ventricle:16
  """

test "only the first beat of a flutter is an echo, and the device ignores half of the rest" {
  heart = description.parse(flutter)
  ignored = "AR?  ignored beat: the atrium beat during a refractory period"
  page = strip.draw(heart, Settings {}, 3000)
  expect printouts.prose(page) == """
    {heading()}
      0.419 s  AS^  echo from the ventricle, taken for an atrial beat
      0.820 s  {ignored}
      1.625 s  {ignored}
      2.429 s  {ignored}
    Missed captures  0 of 3
    Ignored beats    3
    Echoes followed  1 of 1
    Runaway pacing   none
    """
  expect page.contains("""
    A marker            AS^       AR?       AS        AR?       AS        AR?       AS
    ring               ^===...   o===...   o===...   o===...   o===...   o===...   o===..
                            ^==...    o==...    o==...    o==...    o==...    o==...    o
                                ^===...    o==...    o==...    o==...    o==...    o==...
    """)
  expect strip.draw(heart, Settings {}, 9000)
    .contains("Ignored beats    11\nEchoes followed  1 of 1\n")
}

// What the atrial lead picked up of the waves that have been through a ventricle.
fn Recording.returns(self) -> List<Entry> {
  @entries.filter(entry => entry.marker.chamber == :atrium and entry.wave.has_reached_ventricle)
}

type Fifth = Int where 0 <= it <= 4

// A ring of two strands, which the ventricle's waves can enter anywhere by a single way up. The
// lead is in the ring, or in a branch of it. A long ring has room for several waves at once.
type Ring {
  delays: [Delay; 3],
  length: Fifth,
  entry: (Bool, Fifth),
  exit: (Bool, Fifth),
  is_lead_in_ring: Bool,
  is_branch_one_way: Bool,
  sinus: Fifth?,
}

fn Ring.heart(self) -> Heart {
  cells = max((200 + 100 * @length) / (@delays[0] + @delays[1]) * 2, 12)
  entry = "{if @entry.0 { "far" } else { "near" }}:{1 + (cells - 1) * @entry.1 / 4}"
  exit = "{if @exit.0 { "far" } else { "near" }}:{1 + (cells - 1) * @exit.1 / 4}"
  description.parse("""
    atrium    near   cells={cells} delay={@delays[0]} recovery=150
    pathway   far    cells={cells} delay={@delays[1]} recovery=150
    atrium    branch cells=6 delay={@delays[2]} recovery=150
    pathway   node   cells=6 delay=10 recovery=300
    ventricle v      cells=6 delay=3 recovery=280
    join near:last far:first
    join far:last near:first one-way
    join {exit} branch:first {if @is_branch_one_way { "one-way" } else { "" }}
    join v:first node:first one-way
    join node:last {entry} one-way
    {@sinus.map(step => "rhythm near:last every={100 + 100 * step}") else ""}
    extra v:last at=100
    lead {if @is_lead_in_ring { "near:3" } else { "branch:last" }}
    lead v:last
    """) catch mistake {
    panic("{mistake.message}")
  }
}

test "in any ring, a wave is an echo until it comes round, and not after" (ring: Ring) {
  set_time_limit(120s)
  settings = Settings { upper_rate: 180, pvarp: 150, atrial_output: 0 }
  recording = recorded(ring.heart(), settings, 3000)
  returns = recording.returns()
  for index, entry in returns {
    so_far = recording.firings.filter(firing => {
      firing.tick <= entry.marker.tick
        and firing.wave.started == entry.wave.started
        and firing.wave.source == entry.wave.source
    })

    if Set.of(so_far.map(firing => firing.site)).size == so_far.size { expect entry.is_echo() }
    if returns[..index].any(earlier => earlier.wave.started == entry.wave.started) {
      expect not entry.is_echo()
    }
  }
}

test "each of two waves in a long ring comes round, though the other fires its cells in between" {
  long = flutter.replace("cells=40", "cells=150").replace("recovery=20000", "recovery=300")
  heart = description.parse("{long}\nextra ventricle:last at=800")
  returns = recorded(heart, Settings { lower_rate: 1, ventricular_output: 0 }, 4500).returns()
  expect returns.map(entry => (entry.wave.started, entry.is_echo()))
    == [(100, true), (800, true), (100, false), (800, false), (100, false), (800, false)]
}

test "a wave that comes up by a quick way and a slow one is an echo both times" {
  fork = each("v:first", "trunk:last")
  way = each("", "one-way")
  heart = description.parse("""
    atrium    a     cells=12 delay=4  recovery=150
    pathway   quick cells=6  delay=10 recovery=300
    pathway   slow  cells=40 delay=10 recovery=300
    pathway   trunk cells=6  delay=5  recovery=300
    ventricle v     cells=6  delay=3  recovery=280
    join v:first trunk:first
    join {fork} quick:first {way}
    join {fork} slow:first {way}
    join quick:last a:last one-way
    join slow:last a:{each("first", "last")} one-way
    extra v:last at=0
    lead a:6
    lead v:last
    """)
  expect recorded(heart, Settings { lower_rate: 1 }, 600).returns().map(entry => entry.is_echo())
    == [true, true]
}

test "a flutter's wave is an echo again once it has passed through a ventricle" {
  down_and_up = """
    pathway down cells=6 delay=10 recovery=600
    pathway up cells=6 delay=10 recovery=600
    atrium top cells=6 delay=4 recovery=150
    join ring:20 down:first one-way
    join down:last ventricle:last one-way
    join ventricle:first up:first one-way
    join up:last top:first one-way
    lead top:last
    """
  heart = description.parse(flutter.replace("lead ring:6", down_and_up))
  silent = Settings { atrial_output: 0, ventricular_output: 0 }
  returns = recorded(heart, silent, 2500).returns()

  // The first wave went straight up, and all the later ones have been through the flutter.
  expect returns.size == 3 and returns.all(entry => entry.wave.started == 100 and entry.is_echo())
}
