// Where a path turns, it includes the outer corner. The two outer edges run on until they meet, but
// each by at most half the path's width, and then a straight line joins their ends.
import ./geometry { Length, Point, Polygon, Segment, max_length, segments_through }

// A corner's sides are moved out by this many millimeters before its points are rounded. Rounding
// moves them by less, so none of the paving is lost.
const padding = 1.0

// A corner that's this many millimeters from a line touches it. That's several times the error of a
// float at 100 km.
const touching = 0.000_001

pub type Bend {
  incoming: Segment,
  outgoing: Segment,
  width: Length,

  // It holds all of the corner that a bed could be on, and under 5 mm more.
  pub readonly kept_clear: Polygon,
}

// A point that's given twice running counts once, and a line that ends on its first point may turn
// there too.
pub fn bends_along(center_line: [Point], width: Length) -> List<Bend> {
  var points = copy center_line
  points.dedup()
  if points.size > 1 and points.first() == points.last() { points.push(points[1]) }

  stretches = segments_through(points)
  var bends = List<Bend>()
  for i in 1..stretches.size {
    (incoming, outgoing) = (stretches[i - 1], stretches[i])
    is_straight_on = incoming.cross(outgoing.to) == 0 and outgoing.dot(incoming.from) < 0
    if not is_straight_on { bends.push(Bend(incoming, outgoing, width)) }
  }

  bends
}

fn Bend.new(incoming: Segment, outgoing: Segment, width: Length) -> Bend {
  // A corner may reach farther than a Point can, so it's cut out of the ground that Points cover.
  far = F64(max_length)
  var shape: List<Vector> = [
    Vector(-far, -far),
    Vector(far, -far),
    Vector(far, far),
    Vector(-far, far),
  ]
  for side in corner_sides(incoming, outgoing, width) { shape = side.cut(shape, padding) }

  points = shape.map(at => Point.nearest(at.x, at.y) else panic("it was cut from what's in range"))
  kept_clear = Polygon.around(points) else panic("the padding gives it some ground")
  Bend { incoming, outgoing, width, kept_clear }
}

// Whether the corner itself, without the padding, has a point in common with any of the segments.
pub fn Bend.meets_any(self, segments: [Segment]) -> Bool {
  sides = corner_sides(@incoming, @outgoing, @width)
  segments.any(segment => {
    var shared_part: List<Vector> = [position(segment.from), position(segment.to)]
    for side in sides { shared_part = side.cut(shared_part, touching) }
    not shared_part.is_empty()
  })
}

// The corner is the ground that's behind all of these.
fn corner_sides(incoming: Segment, outgoing: Segment, width: Length) -> List<Side> {
  (ahead, onward) = (direction(incoming), direction(outgoing))
  turn = if incoming.cross(outgoing.to) > 0 { 1.0 } else { -1.0 }
  (outside_before, outside_after) = (ahead.to_right().times(turn), onward.to_right().times(turn))

  // Where each outer edge would end if it ran on by half the width, in half widths from the bend.
  (first_end, second_end) = (outside_before.plus(ahead), outside_after.plus(onward.times(-1.0)))
  tip = first_end.plus(second_end).unit()

  (bend, half) = (position(incoming.to), F64(width) / 2.0)
  [
    // The two outer edges, and the line between their ends, which cuts nothing off if they've met.
    Side(bend, outside_before, half),
    Side(bend, outside_after, half),
    Side(bend, tip, half * first_end.dot(tip)),

    // Where one stretch stops, and where the next starts.
    Side(bend, ahead.times(-1.0), 0.0),
    Side(bend, onward, 0.0),

    // At a slight bend those two are nearly parallel, so once padded they'd meet far inside it.
    Side(bend, tip.times(-1.0), 0.0),
  ]
}

// A straight boundary. `outward` is square to it, and has a length of 1.
data Side { outward: Vector, offset: F64 }

fn Side.new(start: Vector, outward: Vector, distance: F64) -> Side {
  Side { outward, offset: start.dot(outward) + distance }
}

// Returns the part of a convex shape that's no more than `margin` beyond this side.
fn Side.cut(self, shape: [Vector], margin: F64) -> List<Vector> {
  beyond = shape.map(at => at.dot(@outward) - @offset - margin)
  var kept = List<Vector>()
  for i, at in shape {
    next = (i + 1) % shape.size
    if beyond[i] <= 0.0 { kept.push(at) }
    if (beyond[i] <= 0.0) != (beyond[next] <= 0.0) {
      part = beyond[i] / (beyond[i] - beyond[next])
      kept.push(at.times(1.0 - part).plus(shape[next].times(part)))
    }
  }

  kept
}

// Unlike a Point, this needn't be in whole millimeters.
data Vector { x: F64, y: F64 }

fn Vector.new(x: F64, y: F64) -> Vector { Vector { x, y } }
fn Vector.plus(self, other: Vector) -> Vector { Vector(@x + other.x, @y + other.y) }
fn Vector.times(self, factor: F64) -> Vector { Vector(@x * factor, @y * factor) }
fn Vector.dot(self, other: Vector) -> F64 { @x * other.x + @y * other.y }
fn Vector.unit(self) -> Vector { @times(1.0 / @dot(self).sqrt()) }
fn Vector.to_right(self) -> Vector { Vector(@y, -@x) }

fn position(point: Point) -> Vector { Vector(F64(point.x), F64(point.y)) }

fn direction(segment: Segment) -> Vector {
  Vector(F64(segment.to.x - segment.from.x), F64(segment.to.y - segment.from.y)).unit()
}
