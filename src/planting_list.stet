// The sheet that the gardeners take to the bed.
import unicode
import ./geometry { Point }
import ./lines { meters }
import ./pegs { Pegs, Reading }
import ./planting { Entry, Planting, count_among }

fn instructions(a: Char, b: Char) -> Text {
  """
    Hook a tape on each peg, and plant where the two distances meet. They meet in two
    places, so stand at {a}, face {b}, and take the side that's given. A clump's first
    plant is its middle. Work down the list, which goes from the back to the front.

    Where a line has "along" and "out", the tapes cross too flatly to trust. Measure
    along the line from {a} toward {b} (or back behind {a}, for a minus), and then out at a
    right angle. Use the two distances only as a check.
    """
}

pub fn text(planting: Planting, stamp: Str) -> Text {
  survey = planting.bed.survey
  var out = """
    PLANTING LIST: {planting.bed.name}
    {stamp}

    {summary(planting)}
    All lengths are in meters.
    """

  if not survey.has_sections() {
    pegs = survey.pairs[0].pegs
    out.add(" Peg A is at ({place(pegs.a)}) and peg B at ({place(pegs.b)}), {apart(pegs)} apart.\n")
    return out + readings(planting, 0)
  }

  out.add("\n")
  for section in planting.planted_sections() {
    out.add(section_heading(planting, section) + readings(planting, section))
  }

  out
}

fn section_heading(planting: Planting, section: Size) -> Text {
  pegs = planting.bed.survey.pairs[section].pegs
  (a, b) = planting.bed.survey.letters(section)
  var out = """

    Section {section + 1}: pegs {a} ({place(pegs.a)}) and {b} ({place(pegs.b)}), {apart(pegs)} apart
    Carry here:

    """

  clumps = planting.clumps_in(section)
  for i, species in planting.layout.species {
    count = count_among(clumps, i)
    if count > 0 { out.add("  {count} x {species.name}\n") }
  }

  out
}

fn readings(planting: Planting, section: Size) -> Text {
  (a, b) = planting.bed.survey.letters(section)
  var out = "\n{instructions(a, b)}\n"
  for clump in planting.clumps_in(section) {
    name = planting.layout.species[clump[0].plant.species].name
    out.add("\nClump {clump[0].clump_number}: {clump.size} x {name}\n")
    out.add("{columns("Plant", "From {a}", "From {b}")}  Side\n")
    for entry in clump {
      out.add("{row(entry, planting.layout.reading(entry.plant))}\n")
    }
  }

  out
}

fn summary(planting: Planting) -> Text {
  var rows: List<List<Text>> = [["Plant", "Spread", "Height", "To plant", "Share", "Asked for"]]
  for i, ingredient in planting.bed.mix {
    rows.push([
      ingredient.species.name,
      meters(ingredient.species.spread),
      meters(ingredient.species.height),
      "{planting.layout.count_of(i)}",
      "{planting.share(i)}%",
      "{ingredient.share}%",
    ])
  }

  rows.push(["Total", "", "", "{planting.entries.size}"])
  unicode.format_table(rows, [:left, :right, :right, :right, :right, :right])
}

fn row(entry: Entry, reading: Reading) -> Text {
  start = columns(entry.label(), on_tape(reading.from_a), on_tape(reading.from_b))
  offset = reading.offset else return "{start}  {reading.side.word}"
  "{start}  {reading.side.word.pad_end(7)}  along {on_tape(offset.along)}, out {on_tape(offset.out)}"
}

fn columns(label: Str, from_a: Str, from_b: Str) -> Text {
  "  {label.pad_end(7)} {from_a.pad_start(7)} {from_b.pad_start(7)}"
}

type TwoPlaces = Decimal(2)

fn on_tape(centimeters: Int) -> Text { TwoPlaces.units(centimeters).text() }

fn place(point: Point) -> Text { "{meters(point.x)},{meters(point.y)}" }

fn apart(pegs: Pegs) -> Text { (pegs.line().length() / 1000.0).to_fixed(2) }
