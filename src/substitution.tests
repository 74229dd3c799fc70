import ./geometry { Length }
import ./helpers { at, close_pegs, plain_bed, plant_of, rectangle, planting_of }
import ./plan { Bed }
import ./site { SightLine, Site, Sprinkler, Walkway }
import ./species { Spread }

const sage = plant_of("Sage", 400, 300)
const aloe = plant_of("Aloe", 400, 600)
const fern = plant_of("Fern", 400, 300)

fn bed_of_three() -> Bed {
  mix = [
    Ingredient { species: sage, share: 20 },
    Ingredient { species: aloe, share: 30 },
    Ingredient { species: fern, share: 50 },
  ]
  Bed { ..plain_bed(9000, 4000, mix), survey: close_pegs() }
}

// There's 10 cm between the sage and the aloe, and the fern stands alone.
fn row_in(bed: Bed) -> Planting {
  planting_of(bed, [
    Plant { stem: at(2000, 2000), species: 0, clump: 0 },
    Plant { stem: at(2500, 2000), species: 1, clump: 1 },
    Plant { stem: at(7000, 2000), species: 2, clump: 2 },
  ])
}

fn swap_for(original: Species, spread: Spread, height: Length, line_number: Int) -> Substitution {
  Substitution { original, substitute: plant_of("New {line_number}", spread, height), line_number }
}

fn outcome(bed: Bed, substitutions: [Substitution]) -> Text {
  _ = substituted(row_in(bed), substitutions) catch e { return "{e.line else 0}: {e.message}" }
  "made"
}

test "plants that become one species share a row, and keep their clumps and labels" {
  lines = [
    Substitution { original: sage, substitute: fern, line_number: 1 },
    swap_for(aloe, 300, 900, 2),
  ]
  planting = substituted(row_in(bed_of_three()), lines)
  expect planting.bed.mix.map(row => "{row.share}% {row.species.name}") == ["70% Fern", "30% New 2"]
  expect planting.entries.map(entry => "{entry.label()} {planting.species_of(entry.plant).name}")
    == ["1.1 Fern", "2.1 New 2", "3.1 Fern"]
}

test "a substitute may touch what's in the bed, and a millimeter more is a mistake" {
  open = bed_of_three().site
  head = Sprinkler { at: at(7000, 3000), clearance: 500, line_number: 1, place: 1 }
  sight_line = SightLine {
    area: rectangle(at(7500, 0), at(9000, 4000)),
    height_limit: 600,
    line_number: 1,
  }

  (site, problem) = each(
    (Site { outline: rectangle(at(0, 0), at(7500, 4000)) }, "leave the bed"),
    (Site { ..open, paths: [Walkway(1000, [at(8000, 0), at(8000, 4000)], 1)] }, "cross a path"),
    (Site { ..open, sprinklers: [head] }, "cover a sprinkler"),
    (Site { ..open, sight_lines: [sight_line] }, "block a sight line"),
  )
  bed = Bed { ..bed_of_three(), site }
  expect outcome(bed, [swap_for(fern, 1000, 900, 7)]) == "made"
  expect outcome(bed, [swap_for(fern, 1001, 900, 7)])
    == "7: 'New 7' can't replace 'Fern' in Test: plant 3.1 would {problem}"
}

test "a taller substitute is a mistake only if it's over the limit of a sight line that it's in" {
  var bed = bed_of_three()
  bed.site.sight_lines = [
    SightLine { area: rectangle(at(6000, 0), at(9000, 4000)), height_limit: 600, line_number: 1 },
  ]
  expect outcome(bed, [swap_for(sage, 400, 9000, 1), swap_for(fern, 400, 600, 2)]) == "made"
  expect outcome(bed, [swap_for(sage, 400, 9000, 1), swap_for(fern, 100, 601, 2)])
    == "2: 'New 2' can't replace 'Fern' in Test: plant 3.1 would block a sight line"
}

fn with_spreads(for_sage: Spread, for_aloe: Spread) -> Text {
  outcome(bed_of_three(), [swap_for(sage, for_sage, 300, 1), swap_for(aloe, for_aloe, 300, 2)])
}

test "substitutes are judged together, and the one that takes too much room is blamed" {
  first = "1: 'New 1' can't replace 'Sage' in Test: plant 1.1 would crowd plant 2.1 (New 2)"
  second = "2: 'New 2' can't replace 'Aloe' in Test: plant 2.1 would crowd plant 1.1 (New 1)"
  expect with_spreads(900, 100) == "made" and with_spreads(100, 900) == "made"
  expect with_spreads(901, each(100, 400, 450)) == first
  expect with_spreads(each(100, 400, 450), 901) == second

  // Either of these would fit without the other.
  expect with_spreads(550, 550) == first
}

test "a plant that's crowded by a substitute needn't be one itself" {
  expect outcome(bed_of_three(), [swap_for(sage, 601, 300, 4)])
    == "4: 'New 4' can't replace 'Sage' in Test: plant 1.1 would crowd plant 2.1 (Aloe)"
  expect outcome(bed_of_three(), [swap_for(aloe, 601, 300, 4)])
    == "4: 'New 4' can't replace 'Aloe' in Test: plant 2.1 would crowd plant 1.1 (Sage)"
}
