import ../geometry { Bounds, Point }
import ../layout { Plant }
import ../pegs { Pegs }
import ../planting { Entry, Planting }
import ./frame { Frame, Mark }

// What one drawing is of. The `neighbors` are plants of other sections.
pub data Subject {
  title: Text,
  frame: Frame,
  pairs: List<Pegs>,
  clumps: List<[Entry]>,
  neighbors: List<Plant> = [],
}

pub fn Subject.of_bed(planting: Planting) -> Subject {
  bed = planting.bed
  Subject {
    title: bed.name,
    frame: Frame.around(Bounds.around(bed.site.outline.corners() + bed.survey.pegs)),
    pairs: bed.survey.pairs.map(pair => pair.pegs),
    clumps: planting.clumps(),
  }
}

pub fn Subject.of_section(planting: Planting, section: Size) -> Subject {
  pair = planting.bed.survey.pairs[section].pegs
  (a, b) = planting.bed.survey.letters(section)
  clumps = planting.clumps_in(section)
  var shown: List<Point> = [pair.a, pair.b]
  for entry in clumps.flat_map(entries => entries) {
    radius = planting.species_of(entry.plant).spread.ceil_div(2)
    shown.extend(Bounds.near(entry.plant.stem, radius).corners())
  }

  frame = Frame.around(Bounds.around(shown))
  neighbors = planting.layout.plants.filter(plant => {
    leaves = Mark(plant.stem, F64(planting.species_of(plant).spread) / 2.0)
    plant.section != section and frame.inset(leaves) > -leaves.reach
  })

  title = "{planting.bed.name}, section {section + 1}: pegs {a} and {b}"
  Subject { title, frame, pairs: [pair], clumps, neighbors }
}
