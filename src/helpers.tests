import math { tau }
import ./geometry { Coordinate, Length, Point, Polygon, Segment }
import ./layout { Layout, Plant }
import ./pegs { Pegs }
import ./plan { Bed, Ingredient, ViewingEdge }
import ./planting { Planting }
import ./site { Site }
import ./species { Species, Spread, usual_clump_size }
import ./survey { Pair, Survey, Tape }

pub fn at(x: Coordinate, y: Coordinate) -> Point { Point { x, y } }

pub fn rectangle(low: Point, high: Point) -> Polygon {
  Polygon.through([low, at(high.x, low.y), high, at(low.x, high.y)]) else panic("it has no area")
}

pub fn turned(degrees: Int, x: Int, y: Int) -> Point {
  angle = tau * F64(degrees) / 360.0
  (cos, sin) = (angle.cos(), angle.sin())
  Point.nearest(F64(x) * cos - F64(y) * sin, F64(x) * sin + F64(y) * cos) else panic("it's nearby")
}

pub fn turned_polygon(degrees: Int, corners: [(Int, Int)]) -> Polygon {
  Polygon.through(corners.map(((x, y)) => turned(degrees, x, y))) else panic("it's a simple shape")
}

// These are so close together that every reading has an offset, so any point whose x and y are
// whole centimeters is markable.
pub fn close_pegs() -> Survey { one_pair(at(-9000, -9000), at(-8990, -9000)) }

// These are in meters.
pub fn pair(a_x: Int, a_y: Int, b_x: Int, b_y: Int) -> Pegs {
  Pegs { a: at(1000 * a_x, 1000 * a_y), b: at(1000 * b_x, 1000 * b_y) }
}

// The pairs are on lines 1, 2 and so on.
pub fn survey_of(tape: Tape?, pairs: [Pegs]) -> Survey {
  var survey = Survey(tape, Pair { pegs: pairs[0], line_number: 1 })
  for i in 1..pairs.size {
    expect survey.add(Pair { pegs: pairs[i], line_number: i + 1 })
  }

  survey
}

pub fn one_pair(a: Point, b: Point) -> Survey { survey_of(none, [Pegs { a, b }]) }

pub fn plant_of(name: Str, spread: Spread, height: Length) -> Species {
  Species { name, spread, height, tray_size: 6, clump_size: usual_clump_size(spread) }
}

pub fn part(share: Int, spread: Spread, height: Length) -> Ingredient {
  Ingredient { species: plant_of("{spread} by {height}", spread, height), share }
}

// A rectangle that's viewed from its side along y = 0.
pub fn plain_bed(width: Coordinate, depth: Coordinate, mix: [Ingredient]) -> Bed {
  Bed {
    name: "Test",
    site: Site { outline: rectangle(at(0, 0), at(width, depth)) },
    viewing_edges: [
      ViewingEdge { segment: Segment { from: at(0, 0), to: at(width, 0) }, line_number: 1 },
    ],
    survey: one_pair(at(0, -2000), at(width, -2000)),
    mix,
    seed: 1,
  }
}

// A planting whose plants were placed by hand.
pub fn planting_of(bed: Bed, plants: [Plant]) -> Planting {
  var layout = Layout(bed.site, bed.survey, bed.mix.map(ingredient => ingredient.species), 0)
  for plant in plants { expect layout.add(plant) }
  Planting(bed, layout)
}

// One sage at the front, and three aloes in a row at the back.
pub fn small_planting() -> Planting {
  mix = [
    Ingredient { species: plant_of("Sage & <thyme>", 400, 300), share: 20 },
    Ingredient { species: plant_of("Aloe", 500, 800), share: 80 },
  ]
  bed = Bed { ..plain_bed(8000, 4000, mix), survey: one_pair(at(0, 0), at(8000, 0)) }
  planting_of(bed, [
    Plant { stem: at(4000, 200), species: 0, clump: 0 },
    Plant { stem: at(3499, 3002), species: 1, clump: 1 },
    Plant { stem: at(4000, 3000), species: 1, clump: 1 },
    Plant { stem: at(4601, 2995), species: 1, clump: 1 },
  ])
}

// Three sections, of which the second is empty. The third has the clump that's farthest back.
pub fn long_planting() -> Planting {
  survey = survey_of(10_000, [pair(0, 0, 8, 0), pair(8, 0, 8, -9), pair(16, 0, 8, 0)])
  planting_of(Bed { ..plain_bed(16_000, 7000, small_planting().bed.mix), survey }, [
    Plant { stem: at(4000, 200), species: 0, clump: 0, section: 0 },
    Plant { stem: at(12_000, 3000), species: 1, clump: 1, section: 2 },
    Plant { stem: at(12_501, 3002), species: 1, clump: 1, section: 2 },
    Plant { stem: at(4000, 1995), species: 1, clump: 3, section: 0 },
  ])
}
