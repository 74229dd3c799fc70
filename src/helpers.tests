import ./geometry { Coordinate, Length, Point, Polygon }
import ./species { Species, Spread, usual_clump_size }

pub fn at(x: Coordinate, y: Coordinate) -> Point { Point { x, y } }

pub fn rectangle(low: Point, high: Point) -> Polygon {
  Polygon.through([low, at(high.x, low.y), high, at(low.x, high.y)]) else panic("it has no area")
}

pub fn plant_of(name: Str, spread: Spread, height: Length) -> Species {
  Species { name, spread, height, tray_size: 6, clump_size: usual_clump_size(spread) }
}
