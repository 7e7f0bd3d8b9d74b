// Samples the tissue during a run, and draws what it did: the voltage under each lead, and a ladder
// that shows each wave passing along the strands.
import ./heart { Chamber, Heart, Site, Tick }
import ./tissue { Firing, Phase, Tissue, Wave }

pub const ticks_per_column = 40  // one small square of ECG paper

// A Braille character is two dots wide and four high.
const ticks_per_dot = ticks_per_column / 2
const lines_per_trace = 2
const dots_per_trace = 4 * lines_per_trace
const resting_dot = 6
const braille_bits = [[0x01, 0x02, 0x04, 0x40], [0x08, 0x10, 0x20, 0x80]]

pub const legend = """
  A cell fires: o the heart's own wave, * a paced wave, ^ an echo.  = excited  . recovering
  """

// A cell that has a row in the ladder, with a character for each column.
pub data Rung { site: Site, label: Text, marks: List<Char> = [] }

// The highest and the lowest dot that a trace passes through in one column of dots. 0 is the top.
type Stroke { top: Int, bottom: Int }

type Trace { site: Site, strokes: List<Stroke> = [], pen: Int = resting_dot }

pub type Traces { pub readonly rungs: List<Rung>, atrial: Trace, ventricular: Trace }

// The ladder has a rung for the first, middle and last cells of each strand.
pub fn Traces.new(heart: Heart) -> Traces {
  var rungs = List<Rung>()
  for index, strand in heart.strands {
    var cells: List<Size> = [0, strand.cells / 2, strand.cells - 1]
    cells.dedup()
    for cell in cells {
      label = if cell == 0 { strand.name } else { "" }
      rungs.push(Rung { site: Site { strand: index, cell }, label })
    }
  }

  Traces {
    rungs,
    atrial: Trace { site: heart.atrial_lead },
    ventricular: Trace { site: heart.ventricular_lead },
  }
}

// Call this for each tick in turn, starting at 0.
pub fn Traces.sample(edit self, now: Tick, tissue: Tissue) {
  @atrial.sample(now, tissue)
  @ventricular.sample(now, tissue)
  if now % ticks_per_column != 0 { return }
  for edit rung in @rungs { rung.marks.push(phase_mark(tissue.phase(rung.site))) }
}

fn Trace.sample(edit self, now: Tick, tissue: Tissue) {
  // A pulse drives the voltage off the top of the paper.
  height = F64(resting_dot) * (1.0 - tissue.voltage(@site))
  dot = height.round().to_int_clamped(0, dots_per_trace - 1)

  // A stroke starts where the last one ended, so that a jump leaves no gap in the line.
  if now % ticks_per_dot == 0 { @strokes.push(Stroke { top: @pen, bottom: @pen }) }
  edit stroke = @strokes[now / ticks_per_dot]
  stroke.top = min(stroke.top, dot)
  stroke.bottom = max(stroke.bottom, dot)
  @pen = dot
}

table phase_mark(phase: Phase) -> Char {
  :rested     => ' '
  :excited    => '='
  :recovering => '.'
}

// Call this once the run is over, with its length.
pub fn Traces.mark_firings(edit self, firings: [Firing], heart: Heart, ticks: Tick) {
  is_atrial_side = atrial_side(heart)
  for edit rung in @rungs {
    shows_echoes = is_atrial_side[rung.site.strand]
    for firing in firings {
      if firing.site != rung.site or firing.tick >= ticks { continue }
      rung.marks[firing.tick / ticks_per_column] = firing_mark(firing.wave, shows_echoes)
    }
  }
}

// For each strand, whether it's an atrium, or a pathway that's joined to one in either direction,
// directly or through other pathways.
fn atrial_side(heart: Heart) -> List<Bool> {
  var found = heart.strands.map(strand => strand.chamber == :atrium)
  links = heart.joins.flat_map(join => [
    (join.from.strand, join.to.strand),
    (join.to.strand, join.from.strand),
  ])
  loop {
    (_, next) = links.first_where(((near, far)) => {
      found[near] and not found[far] and heart.strands[far].chamber is none
    }) else return found

    found[next] = true
  }
}

fn firing_mark(wave: Wave, shows_echoes: Bool) -> Char {
  if wave.is_echo() and shows_echoes { return '^' }
  if wave.source is :pulse(_) { '*' } else { 'o' }
}

// The rung from tick `start`, which begins a column, up to tick `end`.
pub fn Rung.picture(self, start: Tick, end: Tick) -> Text {
  var picture = ""
  for mark in @marks[start / ticks_per_column..end.ceil_div(ticks_per_column)] {
    picture.push_char(mark)
  }

  picture
}

// The lines that show the voltage under a lead, over the same kind of span.
pub fn Traces.voltage_lines(self, chamber: Chamber, start: Tick, end: Tick) -> List<Text> {
  trace = if chamber == :atrium { @atrial } else { @ventricular }
  strokes = trace.strokes[start / ticks_per_dot..end.ceil_div(ticks_per_dot)]
  List.filled_by(lines_per_trace, line => {
    var picture = ""
    for pair in strokes.chunks(2) { picture.push_char(braille(pair, 4 * line)) }
    picture
  })
}

// Draws the four rows of dots from `top` down, for up to two strokes side by side.
fn braille(strokes: [Stroke], top: Int) -> Char {
  var bits = 0
  for side, stroke in strokes {
    for row in 0..4 {
      if stroke.top <= top + row <= stroke.bottom { bits += braille_bits[side][row] }
    }
  }

  if bits == 0 { return ' ' }
  Char.of(u32(0x2800 + bits)) else panic("every pattern of dots has a character")
}
