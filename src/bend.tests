import math { pi }
import ./geometry { Coordinate }
import ./helpers { at }

test "a path has a bend wherever it turns, and nowhere else" {
  (a, b, c, d) = (at(0, 0), at(4000, 0), at(4000, 4000), at(8000, 0))
  (line, count): (List<Point>, Int) = each(
    ([a, a], 0),
    ([a, b], 0),
    ([a, b, b, d], 0),
    ([a, b, c], 1),
    ([a, a, b, b, c, c], 1),
    ([a, d, b], 1),
    ([a, b, a], 2),
    ([a, b, c, a], 3),
    ([a, a, b, c, a, a], 3),
    ([b, d, c, a, b], 3),
  )
  expect bends_along(line, 1000).size == count
}

// Follows the two outer edges by their angles, as the rule is worded.
fn true_corner(before: Point, bend: Point, after: Point, width: Length) -> List<Vector> {
  incoming = Segment { from: before, to: bend }
  heading = F64(bend.y - before.y).atan2(F64(bend.x - before.x))
  turn = F64(incoming.cross(after)).atan2(F64(incoming.dot(after) - incoming.dot(bend)))
  outward = if turn > 0.0 { -pi / 2.0 } else { pi / 2.0 }
  half = F64(width) / 2.0
  run_on = min(half, half * (turn.abs() / 2.0).tan())
  first = walk(position(bend), heading + outward, half)
  second = walk(position(bend), heading + turn + outward, half)
  [
    position(bend),
    first,
    walk(first, heading, run_on),
    walk(second, heading + turn, -run_on),
    second,
  ]
}

fn walk(from: Vector, angle: F64, distance: F64) -> Vector {
  Vector(from.x + distance * angle.cos(), from.y + distance * angle.sin())
}

fn between(a: Vector, b: Vector) -> Vector { b.plus(a.times(-1.0)) }

fn distance_to_rim(ring: [Vector], point: Vector) -> F64 {
  var nearest = F64.infinity()
  for i, from in ring {
    (edge, offset) = (between(from, ring[(i + 1) % ring.size]), between(from, point))
    part = if edge.dot(edge) == 0.0 { 0.0 } else { edge.dot(offset) / edge.dot(edge) }
    gap = between(edge.times(part.clamp(0.0, 1.0)), offset)
    nearest = min(nearest, gap.dot(gap).sqrt())
  }

  nearest
}

fn is_in_range(point: Vector) -> Bool { max(point.x.abs(), point.y.abs()) < F64(max_length) }

fn check_corner(before: Point, bend: Point, after: Point, width: Length) {
  if before == bend or bend == after { return }
  found = bends_along([before, bend, after], width).first() else return
  corner = true_corner(before, bend, after, width)

  // Both shapes are convex, so their tips settle it, unless those are out of range.
  for tip in corner {
    for step in 0..=20 {
      point = tip.plus(between(tip, corner[0]).times(F64(step) / 20.0))
      expect not is_in_range(point) or found.kept_clear.edges.all(edge => {
        between(position(edge.from), point).dot(direction(edge).to_right()) < 0.0
      })
    }
  }

  // The four farthest Points may be deep inside a corner that goes out of range.
  for point in found.kept_clear.corners() {
    is_farthest = min(point.x.abs(), point.y.abs()) == max_length
    expect is_farthest or distance_to_rim(corner, position(point)) < 5.0
  }
}

test "all of a corner is kept clear, and under 5 mm more" (
  before: Point,
  bend: Point,
  after: Point,
  width: Length,
) {
  check_corner(before, bend, after, width)
}

test "so is the corner of every small bend, however narrow the path" {
  width: Length = each(0, 1, 2, 3, 7, 901)
  origin: Coordinate = each(0, max_length - 3)
  steps = List.filled_by(49, i => at(origin + i % 7 - 3, origin + i / 7 - 3))
  for before in steps {
    for after in steps { check_corner(before, at(origin, origin), after, width) }
  }
}

test "so is the corner of the slightest bend, and of the sharpest" {
  (before, bend) = (at(-max_length, 1 - max_length), at(0, 0))
  after = each(at(max_length - 1, max_length - 2), at(1 - max_length, 2 - max_length))
  width: Length = each(0, 2000, max_length)
  expect bends_along([before, bend, after], width).size == 1
  check_corner(before, bend, after, width)
}
