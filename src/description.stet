// Reads the text that describes a heart. README.md gives the format.
import ./heart {
  Chamber, Delay, ExtraBeat, Heart, Join, Recovery, Rhythm, Site, Strand, Tick, spread_cells,
}

// A mistake in a description. One that's about the whole text has no line.
pub data Mistake { line: Int? = none, message: Text }

type Draft {
  strands: List<Strand> = [],
  joins: List<Join> = [],
  rhythms: List<Rhythm> = [],
  extra_beats: List<ExtraBeat> = [],
  leads: Map<Chamber, Site> = Map(),
}

pub fn parse(text: Str) -> Heart {
  var draft = Draft {}
  for index, line in text.lines() {
    (statement, _) = line.cut('#')
    draft.add(statement.words().list()) catch mistake {
      fail Mistake { ..mistake, line: index + 1 }
    }
  }

  Heart {
    strands: draft.strands,
    joins: draft.joins,
    rhythms: draft.rhythms,
    extra_beats: draft.extra_beats,
    atrial_lead: draft.leads.get(:atrium) else fail mistake("there's no lead in an atrium"),
    ventricular_lead: draft.leads.get(:ventricle)
      else fail mistake("there's no lead in a ventricle"),
  }
}

fn mistake(message: Str) -> Mistake { Mistake { message } }

fn Draft.add(edit self, words: [Str]) {
  match words {
    [] => {}
    ["atrium", name, ..] => @add_strand(name, :atrium, words[2..])
    ["ventricle", name, ..] => @add_strand(name, :ventricle, words[2..])
    ["pathway", name, ..] => @add_strand(name, none, words[2..])
    ["join", from, to] => @add_join(from, to, is_one_way: false)
    ["join", from, to, "one-way"] => @add_join(from, to, is_one_way: true)
    ["rhythm", cell, ..] => @add_rhythm(cell, words[2..])
    ["extra", cell, ..] => @add_extra_beat(cell, words[2..])
    ["lead", cell] => @add_lead(cell)
    [keyword, ..] => fail mistake(expected_form(keyword))
  }
}

fn expected_form(keyword: Str) -> Text {
  match keyword {
    "atrium" | "ventricle" | "pathway" => "expected {keyword} NAME cells=N delay=MS recovery=MS"
    "join" => "expected join CELL CELL, or join CELL CELL one-way"
    "rhythm" => "expected rhythm CELL every=MS"
    "extra" => "expected extra CELL at=MS"
    "lead" => "expected lead CELL"
    else => "a line begins with atrium, ventricle, pathway, join, rhythm, extra or lead"
  }
}

fn Draft.add_strand(edit self, name: Str, chamber: Chamber?, words: [Str]) {
  if not name.bytes.all(byte => byte.is_letter() or byte.is_digit() or byte is '-' | '_') {
    fail mistake("a strand needs a name made of ASCII letters, digits, - and _")
  }

  if @strands.any(strand => strand.name == name) { fail mistake("there's already a strand {name}") }

  numbers = read_numbers(words, ["cells", "delay", "recovery"])
  cells = positive(numbers, "cells")
  delay = Delay.of(required(numbers, "delay")) else fail mistake("delay has to be from 2 to 15")
  recovery =
    Recovery.of(required(numbers, "recovery")) else fail mistake("recovery has to be at least 150")
  @strands.push(Strand { name, chamber, cells, delay, recovery })
}

fn Draft.add_join(edit self, from: Str, to: Str, is_one_way: Bool) {
  join = Join { from: @site(from), to: @site(to), is_one_way }
  if join.from == join.to { fail mistake("a cell can't be joined to itself") }
  @joins.push(join)
}

fn Draft.add_rhythm(edit self, cell: Str, words: [Str]) {
  site = @site(cell)
  @rhythms.push(Rhythm { site, interval: positive(read_numbers(words, ["every"]), "every") })
}

fn Draft.add_extra_beat(edit self, cell: Str, words: [Str]) {
  site = @site(cell)
  numbers = read_numbers(words, ["at", "every"])
  interval: Tick? = if numbers.has("every") { positive(numbers, "every") } else { none }
  @extra_beats.push(ExtraBeat { site, at: required(numbers, "at"), interval })
}

fn Draft.add_lead(edit self, cell: Str) {
  site = @site(cell)
  strand = @strands[site.strand]
  chamber = strand.chamber else fail mistake("a lead has to be in an atrium or a ventricle")
  if @leads.has(chamber) { fail mistake("the {chamber.name} already has a lead") }
  if site.cell < spread_cells and site.cell + spread_cells >= strand.cells {
    fail mistake("a lead needs {spread_cells} cells on one side of it, to show that a wave spreads")
  }

  @leads[chamber] = site
}

// Reads a cell such as `node:3`, `node:first` or `node:last`.
fn Draft.site(self, word: Str) -> Site {
  (name, some(position)) =
    word.cut(':') else fail mistake("expected a cell such as node:3, but found {word}")
  index = @strands.find_where(strand => strand.name == name)
    else fail mistake("no strand {name} is described above")
  cells = @strands[index].cells
  number: Int? = match position {
    "first" => 1
    "last" => cells
    else => position.to_int()
  }

  if number is some(n) and 1 <= n <= cells { return Site { strand: index, cell: n - 1 } }
  fail mistake("a cell of {name} is first, last, or a number from 1 to {cells}")
}

// Reads words such as `cells=20`, each of which has to have one of the known names.
fn read_numbers(words: [Str], known: [Str]) -> Map<Text, Size> {
  var numbers = Map<Text, Size>()
  for word in words {
    (name, value) = word.cut('=')
    if not known.has(name) {
      fail mistake("expected one of {known.map(key => "{key}=").join(", ")} but found {word}")
    }

    if numbers.has(name) { fail mistake("{name} is given twice") }
    number = value?.to_int() else fail mistake("{name} needs a whole number, as in {name}=10")
    numbers[name] = Size.of(number) else fail mistake("{name} is out of range")
  }

  numbers
}

fn required(numbers: Map<Text, Size>, name: Str) -> Size {
  numbers.get(name) else fail mistake("{name}= is missing")
}

fn positive(numbers: Map<Text, Size>, name: Str) -> Size {
  number = required(numbers, name)
  if number == 0 { fail mistake("{name} has to be at least 1") }
  number
}
