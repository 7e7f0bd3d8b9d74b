fn strand(cells: Size, delay: Delay, recovery: Recovery = 250, chamber: Chamber? = none) -> Strand {
  Strand { name: "strand", chamber, cells, delay, recovery }
}

fn site(strand_index: Size, cell: Size) -> Site { Site { strand: strand_index, cell } }

type Kick { at: Tick, site: Site, strength: Millivolts = 2500 }

fn firings_after(strands: [Strand], joins: [Join], kicks: [Kick], ticks: Tick) -> List<Firing> {
  var tissue = Tissue(strands, joins), firings = List<Firing>()
  for now in 0..ticks {
    for kick in kicks {
      if kick.at != now { continue }
      tissue.stimulate(kick.site, kick.strength, Wave { source: :extra_beat, started: now })
    }

    firings.append(tissue.advance(now))
    expect tissue.cells.all(cell => -1.0 < cell.voltage < 2.5)
  }

  firings
}

fn times_at(firings: [Firing], place: Site) -> List<Tick> {
  firings.filter(firing => firing.site == place).map(firing => firing.tick)
}

test "a wave fires each cell once, in order, within 15% of the delay" {
  delay = each(2..=15)
  recovery = each(150, 300, 1000)
  firings =
    firings_after([strand(20, delay, recovery)], [], [Kick { at: 0, site: site(0, 0) }], 900)
  expect firings.map(firing => firing.site.cell) == List.filled_by(20, cell => cell)

  ten_cells = firings[15].tick - firings[5].tick
  expect 85 * delay <= 10 * ten_cells <= 115 * delay
}

test "a second wave is blocked within the recovery time, and passes at 130% of it" {
  delay = each(2, 4, 10, 15)
  recovery = each(150, 300, 600)
  (percent, waves) = each((10, 1), (50, 1), (80, 1), (99, 1), (130, 2))
  gap = recovery * percent / 100
  kicks = [Kick { at: 0, site: site(0, 3) }, Kick { at: gap, site: site(0, 3) }]
  firings = firings_after([strand(12, delay, recovery)], [], kicks, gap + 300)
  expect times_at(firings, site(0, 11)).size == waves
}

test "the strongest stimulus fires nothing in a strand that hasn't recovered" {
  delay = each(2, 3, 8, 15)
  gap = each(130, 160, 190, 220, 299)
  cell = each(0, 6)
  again = Kick { at: gap, site: site(0, cell), strength: max_millivolts }
  firings =
    firings_after([strand(13, delay, 300)], [], [Kick { at: 0, site: again.site }, again], 600)
  expect firings.size == 13 and firings.all(firing => firing.wave.started == 0)
}

test "a cell can fire again on the very tick that its recovery time is up" {
  (gap, times) = each((299, [0][..]), (300, [0, 300][..]))
  kicks = [Kick { at: 0, site: site(0, 0) }, Kick { at: gap, site: site(0, 0) }]
  expect times_at(firings_after([strand(1, 4, 300)], [], kicks, 400), site(0, 0)) == times
}

test "a cell that hasn't recovered passes no stimulus across a join" {
  strands = [strand(6, each(2, 10), 400), strand(6, each(2, 10), 150)]
  joins = [Join { from: site(0, 0), to: site(1, 0), is_one_way: each(false, true) }]
  again = Kick { at: each(200, 279, 399), site: site(0, 0), strength: max_millivolts }
  firings = firings_after(strands, joins, [Kick { at: 0, site: site(0, 0) }, again], 500)
  expect firings.size == 12
}

test "one cell that's slow to recover passes on every other wave" {
  strands = [strand(6, 4, 150), strand(1, each(2, 10), 400), strand(6, 4, 150)]
  joins = [
    Join { from: site(0, 5), to: site(1, 0), is_one_way: true },
    Join { from: site(1, 0), to: site(2, 0), is_one_way: true },
  ]
  kicks = List.filled_by(4, beat => Kick { at: 280 * beat, site: site(0, 0) })
  arrivals = firings_after(strands, joins, kicks, 1100).filter(firing => firing.site == site(2, 5))
  expect arrivals.map(firing => firing.wave.started) == [0, 560]
}

test "a weak stimulus fires nothing" {
  kick = Kick { at: 0, site: site(0, 5), strength: 100 }
  expect firings_after([strand(10, each(2, 15))], [], [kick], 300).is_empty()
}

test "a wave crosses a join between any two speeds, and doesn't bounce back" {
  strands = [strand(8, each(2, 4, 10, 15)), strand(8, each(2, 4, 10, 15), 350)]
  joins = [Join { from: site(0, 7), to: site(1, 0), is_one_way: each(false, true) }]
  expect firings_after(strands, joins, [Kick { at: 0, site: site(0, 0) }], 900).size == 16
}

test "a one-way join blocks a wave from the other side" {
  joins = [Join { from: site(0, 7), to: site(1, 0), is_one_way: true }]
  kick = Kick { at: 0, site: site(1, 7) }
  firings = firings_after([strand(8, 4), strand(8, 4)], joins, [kick], 500)
  expect firings.map(firing => firing.site.strand) == List.filled(8, 1)
}

test "two waves that meet put each other out, and each keeps its own cells" {
  kicks = [Kick { at: 0, site: site(0, 0) }, Kick { at: 1, site: site(0, 19) }]
  firings = firings_after([strand(20, 5)], [], kicks, 900)
  expect firings.size == 20
  expect firings.all(firing => firing.wave.started == if firing.site.cell < 10 { 0 } else { 1 })
}

test "a stimulus that's too weak to fire a cell never takes over a passing wave" {
  late = Kick { at: each(1..60), site: site(0, 10), strength: 100 }
  firings = firings_after([strand(20, 4)], [], [Kick { at: 0, site: site(0, 0) }, late], 120)
  expect firings.size == 20 and firings.all(firing => firing.wave.started == 0)
}

test "nor does it take over a cell that's slowly firing from an earlier stimulus" {
  kicks = [
    Kick { at: 0, site: site(0, 5), strength: 300 },
    Kick { at: 2, site: site(0, 5), strength: 5 },
  ]
  firings = firings_after([strand(10, 10)], [], kicks, 200)
  expect firings.size == 10 and firings.all(firing => firing.wave.started == 0)
}

test "a wave remembers that it has been through a ventricle" {
  strands = [strand(4, 4), strand(4, 4, chamber: :ventricle), strand(4, 4)]
  joins = [Join { from: site(0, 3), to: site(1, 0) }, Join { from: site(1, 3), to: site(2, 0) }]
  firings = firings_after(strands, joins, [Kick { at: 0, site: site(0, 0) }], 100)
  expect firings.size == 12
  expect firings.all(firing => firing.wave.has_reached_ventricle == (firing.site.strand > 0))
}

test "a wave circles a ring for as long as the ring outlasts the recovery" {
  (recovery, is_circling) = each((200, true), (600, false))
  joins = [Join { from: site(0, 39), to: site(0, 0), is_one_way: true }]
  firings =
    firings_after([strand(40, 10, recovery)], joins, [Kick { at: 0, site: site(0, 0) }], 2000)
  expect (times_at(firings, site(0, 20)).size > 3) == is_circling
}

type SmallNumber = Int where 0 <= it < 6

// `firings_after` checks the voltages at every tick.
test "the equations stay stable however the cells are joined and driven" (
  delays: (Delay, Delay),
  links: List<(SmallNumber, SmallNumber, Bool)>,
  stimuli: List<(u8, SmallNumber, Millivolts)>,
) {
  joins =
    links.map(((from, to, is_one_way)) => Join { from: site(0, from), to: site(1, to), is_one_way })
  kicks = stimuli.map(((at, cell, strength)) => Kick { at, site: site(0, cell), strength })
  _ = firings_after([strand(6, delays.0, 150), strand(6, delays.1)], joins, kicks, 300)
}

test "a cell that stays excited for a long time passes on just one wave" {
  strands = [strand(4, each(3, 8, 15), each(1000, 2000)), strand(4, each(3, 8, 15), 150)]
  joins = [Join { from: site(0, 3), to: site(1, 0), is_one_way: each(false, true) }]
  expect firings_after(strands, joins, [Kick { at: 0, site: site(0, 0) }], 900).size == 8
}

test "nor does it send a wave back to the strand that fired it" {
  strands = [strand(4, each(3, 8, 15), 150), strand(4, each(3, 8, 15), 2000)]
  joins = [Join { from: site(0, 3), to: site(1, 0) }]
  expect firings_after(strands, joins, [Kick { at: 0, site: site(0, 0) }], 900).size == 8
}

test "however two recoveries line up with a second stimulus, each firing has the latest wave" {
  strands = [strand(5, each(2, 3), 152), strand(each(1, 3), each(2, 3), each(150..=155))]
  kicked = site(0, each(0, 2))
  joins = [Join { from: kicked, to: site(1, 0), is_one_way: each(false, true) }]
  again = Kick { at: each(151..=155), site: kicked, strength: each(2500, max_millivolts) }
  for firing in firings_after(strands, joins, [Kick { at: 0, site: kicked }, again], 200) {
    expect firing.wave.started == if firing.tick < again.at { 0 } else { again.at }
  }
}

// Many processors take tens of times as long over a number that's too small to be held normally.
fn is_normal(number: F64) -> Bool { number == 0.0 or number.abs() >= F64.smallest_normal() }

// A voltage shrinks with time in a strand that's left alone, and with distance ahead of a wave.
test "however a strand is stirred and then left, none of its numbers becomes slow to work with" (
  delays: (Delay, Delay),
  recovery: u8,
  strength: Millivolts,
  is_one_way: Bool,
) {
  set_time_limit(120s)
  (length, ticks) = each((2, 40_000), (300, 100))
  strands = [strand(2, delays.0, 150 + Int(recovery)), strand(length, delays.1, 150)]
  var tissue = Tissue(strands, [Join { from: site(0, 1), to: site(1, 0), is_one_way }])
  tissue.stimulate(site(0, 0), max_millivolts - strength, Wave { source: :extra_beat, started: 0 })
  for now in 0..ticks {
    _ = tissue.advance(now)
    expect tissue.cells.all(cell => is_normal(cell.voltage) and is_normal(cell.fatigue))
  }
}
