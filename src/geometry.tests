import math { pi }

type Small = Int where -6 <= it <= 6

fn points(pairs: [(Coordinate, Coordinate)]) -> List<Point> {
  pairs.map(((x, y)) => Point { x, y })
}

fn is_polygon(pairs: [(Coordinate, Coordinate)]) -> Bool {
  Polygon.through(points(pairs)) is not none
}

test "a circle may touch a segment, at its side or at either end" {
  segment = Segment { from: Point { x: 0, y: 0 }, to: Point { x: 1000, y: 0 } }
  center = each(Point { x: 400, y: -50 }, Point { x: -30, y: 40 }, Point { x: 1030, y: 40 })
  expect segment.misses_circle(center, 100)
  expect not segment.misses_circle(center, 101)
  expect segment.distance(center) == 50.0
}

test "the largest lengths don't overflow" {
  low = Point { x: -max_length, y: -max_length }
  diagonal = Segment { from: low, to: Point { x: max_length, y: max_length } }
  corner = Point { x: -max_length, y: max_length }
  expect diagonal.misses_circle(corner, 2 * max_length)
  expect not diagonal.misses_circle(corner, 3 * max_length)
}

test "an outline may be concave, and may repeat its first corner" {
  expect is_polygon([(0, 0), (4, 0), (4, 4), (2, 1), (0, 4)])
  expect is_polygon([(0, 0), (2, 0), (4, 0), (4, 0), (4, 4), (0, 0)])
}

test "an outline can't be flat, cross itself, touch itself or double back" {
  expect not is_polygon([])
  expect not is_polygon([(0, 0), (4, 0)])
  expect not is_polygon([(0, 0), (2, 0), (4, 0)])
  expect not is_polygon([(0, 0), (4, 4), (4, 0), (0, 4)])
  expect not is_polygon([(0, 0), (4, 0), (4, 4), (2, 0), (0, 4)])
  expect not is_polygon([(0, 0), (6, 0), (4, 0), (4, 4)])
}

// The points of the segment whose x and y are whole.
fn whole_points(from: Point, to: Point) -> List<Point> {
  (x, y) = (to.x - from.x, to.y - from.y)
  steps = x.gcd(y)
  List.filled_by(steps + 1, i => Point { x: from.x + i * x / steps, y: from.y + i * y / steps })
}

// Solves a + s (b - a) = c + t (d - c), and asks whether s and t are both between 0 and 1.
fn cross_midway(a: Point, b: Point, c: Point, d: Point) -> Bool {
  divisor = (b.x - a.x) * (d.y - c.y) - (b.y - a.y) * (d.x - c.x)
  s = (c.x - a.x) * (d.y - c.y) - (c.y - a.y) * (d.x - c.x)
  t = (c.x - a.x) * (b.y - a.y) - (c.y - a.y) * (b.x - a.x)
  [s, t].all(part => 0 < part * divisor < divisor * divisor)
}

// A walk around the ring, whose last point is its first, never comes to the same place twice.
fn is_simple(ring: [Point]) -> Bool {
  var visited = Set<Point>()
  for i in 1..ring.size {
    for point in whole_points(ring[i - 1], ring[i])[1..] {
      if not visited.add(point) { return false }
    }

    for j in 1..i {
      if cross_midway(ring[i - 1], ring[i], ring[j - 1], ring[j]) { return false }
    }
  }

  ring.size > 3
}

// Where a sight line crossed itself, part of it could count as outside.
test "on a small grid, an outline is accepted just if it's simple, and keeps its corners" {
  (columns, rows) = each((3, 3), (4, 2))
  cells = columns * rows
  for code in 0..cells.pow(4) {
    // Every choice of five corners whose first is one of the first two cells.
    for first in 0..2 {
      chosen = [
        first,
        code % cells,
        code / cells % cells,
        code / cells.pow(2) % cells,
        code / cells.pow(3),
      ]
      corners = chosen.map(cell => Point { x: cell % columns, y: cell / columns })
      var ring = corners + [corners[0]]
      ring.dedup()
      polygon = Polygon.through(corners)
      expect polygon?.corners() == if is_simple(ring) { copy ring[..ring.size - 1] } else { none }
    }
  }
}

// Someone who stands inside an outline turns once around to follow it.
fn turns_around(corners: [Point], point: Point) -> Bool {
  var turned = 0.0
  for i, corner in corners {
    next = corners[(i + 1) % corners.size]
    (ax, ay) = (F64(corner.x - point.x), F64(corner.y - point.y))
    (bx, by) = (F64(next.x - point.x), F64(next.y - point.y))
    turned += (ax * by - ay * bx).atan2(ax * bx + ay * by)
  }

  turned.abs() > pi
}

test "what's inside an outline agrees with the turning test" (pairs: List<(Small, Small)>) {
  // Keep each corner that leaves the outline valid, so that most runs have an odd shape to try.
  var corners = points([(-5, -5), (5, -5), (0, 5)])
  for (x, y) in pairs {
    longer = corners + [Point { x, y }]
    if Polygon.through(longer) is not none { corners = longer }
  }

  polygon = Polygon.through(corners) else panic("only valid corners were kept")
  for x in -7..=7 {
    for y in -7..=7 {
      point = Point { x, y }
      if polygon.edges.any(edge => edge.has(point)) { continue }
      expect polygon.encloses(point) == turns_around(corners, point)
    }
  }
}
