const strands = """
  atrium top cells=10 delay=4 recovery=220  # a comment
  pathway node recovery=320 delay=10 cells=6
  ventricle bottom cells=8 delay=3 recovery=300
  """

const whole = """
  {strands}

  join top:last node:first
  join bottom:1 node:6 one-way
  rhythm top:1 every=800
  extra bottom:last at=0
  extra top:2 at=900 every=2000
  lead top:5
  lead bottom:6
  """

fn site(strand: Size, cell: Size) -> Site { Site { strand, cell } }

test "reads every kind of line" {
  expect parse(whole.replace("\n", each("\n", "\r\n"))) == Heart {
    strands: [
      Strand { name: "top", chamber: :atrium, cells: 10, delay: 4, recovery: 220 },
      Strand { name: "node", chamber: none, cells: 6, delay: 10, recovery: 320 },
      Strand { name: "bottom", chamber: :ventricle, cells: 8, delay: 3, recovery: 300 },
    ],
    joins: [
      Join { from: site(0, 9), to: site(1, 0) },
      Join { from: site(2, 0), to: site(1, 5), is_one_way: true },
    ],
    rhythms: [Rhythm { site: site(0, 0), interval: 800 }],
    extra_beats: [
      ExtraBeat { site: site(2, 7), at: 0 },
      ExtraBeat { site: site(0, 1), at: 900, interval: 2000 },
    ],
    atrial_lead: site(0, 4),
    ventricular_lead: site(2, 5),
  }
}

fn mistake_in(text: Str) -> Mistake? {
  _ = parse(text) catch found { return found }
  none
}

test "a mistake is named, with its line" {
  (line, message) = each(
    ("valve x", "a line begins with atrium, ventricle, pathway, join, rhythm, extra or lead"),
    ("pathway", "expected pathway NAME cells=N delay=MS recovery=MS"),
    ("pathway cells=3", "a strand needs a name made of ASCII letters, digits, - and _"),
    ("pathway node", "there's already a strand node"),
    ("pathway x cells=0", "cells has to be at least 1"),
    ("pathway x cells=-1", "cells is out of range"),
    ("pathway x cells=2.5", "cells needs a whole number, as in cells=10"),
    ("pathway x cells=1 cells=1", "cells is given twice"),
    ("pathway x size=1", "expected one of cells=, delay=, recovery= but found size=1"),
    ("pathway x cells=1 delay=1", "delay has to be from 2 to 15"),
    ("pathway x cells=1 delay=16", "delay has to be from 2 to 15"),
    ("pathway x cells=1 delay=2", "recovery= is missing"),
    ("pathway x cells=1 delay=2 recovery=149", "recovery has to be at least 150"),
    ("join top:1 node:1 both", "expected join CELL CELL, or join CELL CELL one-way"),
    ("join top:10 top:last", "a cell can't be joined to itself"),
    ("join top node", "expected a cell such as node:3, but found top"),
    ("join top:1 his:1", "no strand his is described above"),
    ("rhythm top:0 every=5", "a cell of top is first, last, or a number from 1 to 10"),
    ("rhythm top:11 every=5", "a cell of top is first, last, or a number from 1 to 10"),
    ("rhythm top:1 every=0", "every has to be at least 1"),
    ("extra top:1 every=5", "at= is missing"),
    ("extra top:1 at=5 every=0", "every has to be at least 1"),
    ("lead node:1", "a lead has to be in an atrium or a ventricle"),
    ("lead bottom:4", "a lead needs 5 cells on one side of it, to show that a wave spreads"),
    ("lead bottom:5", "a lead needs 5 cells on one side of it, to show that a wave spreads"),
  )
  expect mistake_in("{strands}\n{line}") == Mistake { line: 4, message }
}

test "each chamber needs exactly one lead" {
  expect mistake_in("") == mistake("there's no lead in an atrium")
  expect mistake_in("{strands}\nlead top:1") == mistake("there's no lead in a ventricle")
  expect mistake_in("{whole}\nlead top:1")?.message == "the atrium already has a lead"
}

test "a damaged description is refused, or else names only cells that exist" (
  position: u16,
  byte: u8?,
) {
  var bytes = copy whole.bytes
  index = Int(position) % bytes.size
  if byte is some(replacement) { bytes[index] = replacement } else { bytes.truncate(index) }
  heart = parse(bytes.utf8_lossy()) catch _ { return }

  var sites: List<Site> = [heart.atrial_lead, heart.ventricular_lead]
  for join in heart.joins { sites.extend([join.from, join.to]) }
  sites.append(heart.rhythms.map(rhythm => rhythm.site) + heart.extra_beats.map(beat => beat.site))
  expect sites.all(place => place.cell < heart.strands[place.strand].cells)
}
