import math { pi }

type Small = Int where -6 <= it <= 6

fn points(pairs: [(Coordinate, Coordinate)]) -> List<Point> {
  pairs.map(((x, y)) => Point { x, y })
}

fn is_polygon(pairs: [(Coordinate, Coordinate)]) -> Bool {
  Polygon.through(points(pairs)) is not none
}

test "a circle may touch a segment, at its side or at either end" {
  segment = Segment { from: Point { x: 0, y: 0 }, to: Point { x: 1000, y: 0 } }
  center = each(Point { x: 400, y: -50 }, Point { x: -30, y: 40 }, Point { x: 1030, y: 40 })
  expect segment.misses_circle(center, 100)
  expect not segment.misses_circle(center, 101)
  expect segment.distance(center) == 50.0
}

test "the largest lengths don't overflow" {
  low = Point { x: -max_length, y: -max_length }
  diagonal = Segment { from: low, to: Point { x: max_length, y: max_length } }
  corner = Point { x: -max_length, y: max_length }
  expect diagonal.misses_circle(corner, 2 * max_length)
  expect not diagonal.misses_circle(corner, 3 * max_length)
}

test "an outline may be concave, and may repeat its first corner" {
  expect is_polygon([(0, 0), (4, 0), (4, 4), (2, 1), (0, 4)])
  expect is_polygon([(0, 0), (2, 0), (4, 0), (4, 0), (4, 4), (0, 0)])
}

test "an outline can't be flat, cross itself, touch itself or double back" {
  expect not is_polygon([])
  expect not is_polygon([(0, 0), (4, 0)])
  expect not is_polygon([(0, 0), (2, 0), (4, 0)])
  expect not is_polygon([(0, 0), (4, 4), (4, 0), (0, 4)])
  expect not is_polygon([(0, 0), (4, 0), (4, 4), (2, 0), (0, 4)])
  expect not is_polygon([(0, 0), (6, 0), (4, 0), (4, 4)])
}

// Someone who stands inside an outline turns once around to follow it.
fn turns_around(corners: [Point], point: Point) -> Bool {
  var turned = 0.0
  for i, corner in corners {
    next = corners[(i + 1) % corners.size]
    (ax, ay) = (F64(corner.x - point.x), F64(corner.y - point.y))
    (bx, by) = (F64(next.x - point.x), F64(next.y - point.y))
    turned += (ax * by - ay * bx).atan2(ax * bx + ay * by)
  }

  turned.abs() > pi
}

test "what's inside an outline agrees with the turning test" (pairs: List<(Small, Small)>) {
  // Keep each corner that leaves the outline valid, so that most runs have an odd shape to try.
  var corners = points([(-5, -5), (5, -5), (0, 5)])
  for (x, y) in pairs {
    longer = corners + [Point { x, y }]
    if Polygon.through(longer) is not none { corners = longer }
  }

  polygon = Polygon.through(corners) else panic("only valid corners were kept")
  for x in -7..=7 {
    for y in -7..=7 {
      point = Point { x, y }
      if polygon.edges.any(edge => edge.has(point)) { continue }
      expect polygon.encloses(point) == turns_around(corners, point)
    }
  }
}
