import ./geometry { Coordinate, Length, Point, Polygon, Segment }
import ./pegs { Pegs }
import ./plan { Bed, Ingredient }
import ./site { Site }
import ./species { Species, Spread, usual_clump_size }

pub fn at(x: Coordinate, y: Coordinate) -> Point { Point { x, y } }

pub fn rectangle(low: Point, high: Point) -> Polygon {
  Polygon.through([low, at(high.x, low.y), high, at(low.x, high.y)]) else panic("it has no area")
}

pub fn plant_of(name: Str, spread: Spread, height: Length) -> Species {
  Species { name, spread, height, tray_size: 6, clump_size: usual_clump_size(spread) }
}

// A rectangle that's viewed from its side along y = 0.
pub fn plain_bed(width: Coordinate, depth: Coordinate, mix: [Ingredient]) -> Bed {
  Bed {
    name: "Test",
    site: Site { outline: rectangle(at(0, 0), at(width, depth)) },
    viewing_edges: [Segment { from: at(0, 0), to: at(width, 0) }],
    pegs: Pegs { a: at(0, -2000), b: at(width, -2000) },
    mix,
    seed: 1,
  }
}
