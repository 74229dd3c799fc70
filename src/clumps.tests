import ./geometry { Coordinate }
import ./helpers { at, plain_bed, plant_of }
import ./plan { Ingredient }
import ./site { Walkway }

fn sage() -> Species { plant_of("Sage", 400, 500) }

fn empty(width: Coordinate, depth: Coordinate) -> (Bed, Layout) {
  bed = plain_bed(width, depth, [Ingredient { species: sage(), share: 100 }])
  (bed, Layout(bed.site, bed.survey, [sage()], 0))
}

test "starting spots run from the back to the front, even in a bed that's barely wide enough" {
  (bed, _) = empty(each(420, 5000), 3000)
  var rng = random.new(1)
  spots = starting_spots(bed, sage(), edit rng)
  expect spots[0].at.y > 2700 and spots[spots.size - 1].at.y < 300
  expect spots.map(spot => -spot.at.y).is_sorted()
}

test "a clump is compact, and each plant stands beside an earlier one" {
  (bed, start) = empty(8000, 8000)
  var layout = start, rng = random.new(each(1..6))
  first = Plant { stem: at(4000, 4000), species: 0, clump: 7 }
  expect grow(edit layout, first, 3, 9, edit rng) == 9
  expect layout.plants.size == 9
  for i, plant in layout.plants {
    expect plant.clump == 7 and plant.stem.distance(first.stem) < 1000.0
    expect i == 0 or layout.plants[..i].any(other => other.stem.distance(plant.stem) < 460.0)
  }
}

test "a clump that has no room for its least size plants nothing" {
  (bed, start) = empty(900, 500)
  var layout = start, rng = random.new(1)
  first = Plant { stem: at(230, 250), species: 0, clump: 0 }
  expect grow(edit layout, first, 3, 9, edit rng) == 0
  expect layout.plants.is_empty()
  expect grow(edit layout, first, 2, 9, edit rng) == 2
}

test "a gap is filled from the clump beside it" {
  (bed, start) = empty(900, 500)
  var layout = start, rng = random.new(1)
  first = Plant { stem: spot_near(bed, 230), species: 0, clump: 3 }
  expect layout.add(first)
  expect fill_gaps_beside(edit layout, first, edit rng) == 1
  expect layout.plants.map(plant => plant.clump) == [3, 3]
}

test "a plant that has no room for a clump joins its own kind, and doesn't stand by another" {
  (bed, _) = empty(1000, 500)
  var layout = Layout(bed.site, bed.survey, [sage(), plant_of("Aloe", 400, 500)], 0)
  var rng = random.new(1)
  (left, right) = (spot_near(bed, 230), spot_near(bed, 700))
  expect layout.add(Plant { stem: left, species: 0, clump: 3 })
  expect plant_avoiding_strays(edit layout, right, 1, 9, edit rng) == 0
  expect plant_avoiding_strays(edit layout, right, 0, 9, edit rng) == 1
  expect layout.plants.map(plant => plant.clump) == [3, 3]
}

test "it stands alone if a path cuts it off from the other" {
  var bed = empty(1000, 500).0
  bed.site.paths = [Walkway(20, [at(470, 0), at(470, 500)], line_number: 1)]
  var layout = Layout(bed.site, bed.survey, [sage(), plant_of("Aloe", 400, 500)], 0)
  var rng = random.new(1)
  expect layout.add(Plant { stem: spot_near(bed, 230), species: 0, clump: 0 })
  expect plant_avoiding_strays(edit layout, spot_near(bed, 700), 1, 9, edit rng) == 1
}

fn spot_near(bed: Bed, x: Coordinate) -> Point {
  bed.survey.start_near(at(x, 250)) else panic("the pegs are well placed")
}
