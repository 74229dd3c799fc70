import ./geometry { Coordinate, Point, Polygon }

pub fn at(x: Coordinate, y: Coordinate) -> Point { Point { x, y } }

pub fn rectangle(low: Point, high: Point) -> Polygon {
  Polygon.through([low, at(high.x, low.y), high, at(low.x, high.y)]) else panic("it has no area")
}
