import ./heart { Join, Strand }
import ./tissue { Source }

type Index = Int where 0 <= it < 6

// Any six strands of one cell each, joined in any way. The first is an atrium.
type Tangle { chambers: [Chamber?; 5], joins: List<(Index, Index, Bool)> }

fn Tangle.heart(self) -> Heart {
  chambers = [some(Chamber.atrium)] + @chambers[..]
  Heart {
    strands: chambers.map(chamber => Strand {
      name: "s",
      chamber,
      cells: 1,
      delay: 4,
      recovery: 200,
    }),
    joins: @joins.map(((from, to, is_one_way)) => Join {
      from: site(from),
      to: site(to),
      is_one_way,
    }),
    atrial_lead: site(0),
    ventricular_lead: site(0),
  }
}

fn site(strand: Size) -> Site { Site { strand, cell: 0 } }

// It's an atrium, or a pathway that's joined to one through fewer than `steps` other pathways.
fn is_on_atrial_side(strand: Size, heart: Heart, steps: Int) -> Bool {
  if heart.strands[strand].chamber is some(chamber) { return chamber == :atrium }
  ends = heart.joins.flat_map(join => [(join.from, join.to), (join.to, join.from)])
  others = Set.of(ends.filter(((near, _)) => near.strand == strand).map(((_, far)) => far.strand))
  steps > 0 and others.any(other => is_on_atrial_side(other, heart, steps - 1))
}

test "in any heart, ^ is only an echo in an atrium, or a pathway that's joined to one" (
  tangle: Tangle,
) {
  wave = Wave {
    source: each(Source.rhythm, Source.pulse(:ventricle)),
    started: 0,
    has_reached_ventricle: each(true, false),
    has_come_round: each(false, true),
  }

  heart = tangle.heart()
  var drawn = Traces(heart)
  drawn.sample(0, Tissue(heart.strands, []))
  drawn.mark_firings(
    List.filled_by(6, strand => Firing { tick: 0, site: site(strand), wave }),
    heart,
    1,
  )

  is_echo = wave.has_reached_ventricle and not wave.has_come_round
  otherwise = if wave.source is :pulse(_) { "*" } else { "o" }
  for strand, rung in drawn.rungs {
    expect rung.picture(0, 1)
      == if is_echo and is_on_atrial_side(strand, heart, 5) { "^" } else { otherwise }
  }
}
