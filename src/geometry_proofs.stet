// Why `Segment.misses_circle` needs to look at only one point of the segment.
part of geometry

proof fn cancel(factor: Int, a: Int, b: Int) {
  require factor > 0
  claim (factor * a >= factor * b) == (a >= b)
}

// Splits the square of the vector (x, y) into its parts along and across the vector (dx, dy).
proof fn pythagoras(x: Int, y: Int, dx: Int, dy: Int, along: Int, across: Int) {
  require along == dx * x + dy * y, across == dx * y - dy * x
  claim (dx * dx + dy * dy) * (x * x + y * y) == along * along + across * across
}

// The square of the distance from the center to the point at `step / steps`, times `steps` squared.
spec fn gap_squared(segment: Segment, step: Int, steps: Int, center: Point) -> Int {
  x = steps * (center.x - segment.from.x) - step * (segment.to.x - segment.from.x)
  y = steps * (center.y - segment.from.y) - step * (segment.to.y - segment.from.y)
  x * x + y * y
}

proof fn gap_in_parts(segment: Segment, step: Int, steps: Int, center: Point) {
  claim segment.from.distance_squared(segment.to) * gap_squared(segment, step, steps, center)
    == square(steps * segment.dot(center) - step * segment.from.distance_squared(segment.to))
      + square(steps * segment.cross(center))

  dx = segment.to.x - segment.from.x
  dy = segment.to.y - segment.from.y
  x = steps * (center.x - segment.from.x) - step * dx
  y = steps * (center.y - segment.from.y) - step * dy
  along = steps * segment.dot(center) - step * segment.from.distance_squared(segment.to)
  pythagoras(x, y, dx, dy, along, steps * segment.cross(center))
}

spec fn square(n: Int) -> Int { n * n }

proof fn start_is_nearest(segment: Segment, step: Int, steps: Int, center: Point) {
  require 0 <= step <= steps, segment.dot(center) <= 0
  claim gap_squared(segment, step, steps, center)
    >= steps * steps * segment.from.distance_squared(center)

  dx = segment.to.x - segment.from.x
  dy = segment.to.y - segment.from.y
  moving_away(center.x - segment.from.x, center.y - segment.from.y, dx, dy, step, steps)
}

proof fn moving_away(x: Int, y: Int, dx: Int, dy: Int, step: Int, steps: Int) {
  require 0 <= step, 0 <= steps, dx * x + dy * y <= 0
  claim square(steps * x - step * dx) + square(steps * y - step * dy)
    >= steps * steps * (x * x + y * y)

  prove step * steps * (dx * x + dy * y) <= 0
}

proof fn end_is_nearest(segment: Segment, step: Int, steps: Int, center: Point) {
  require 0 <= step <= steps, segment.dot(center) >= segment.from.distance_squared(segment.to)
  claim gap_squared(segment, step, steps, center)
    >= steps * steps * segment.to.distance_squared(center)

  start_is_nearest(Segment { from: segment.to, to: segment.from }, steps - step, steps, center)
}

proof fn beside(gap: Int, length_squared: Int, along: Int, across: Int, steps: Int, diameter: Int) {
  require length_squared > 0, steps > 0
  require length_squared * gap == square(along) + square(steps * across)
  claim if 4 * across * across >= diameter * diameter * length_squared {
    4 * gap >= steps * steps * diameter * diameter
  }

  claim if along == 0 and 4 * across * across < diameter * diameter * length_squared {
    4 * gap < steps * steps * diameter * diameter
  }

  cancel(length_squared, 4 * gap, steps * steps * diameter * diameter)
}

// The segment's nearest point to the center is one of its ends, or the foot of the perpendicular.
proof fn nearest_point_decides(segment: Segment, center: Point, diameter: Int) {
  claim stays_outside(segment, center, diameter) == nearest_is_outside(segment, center, diameter)

  along = segment.dot(center)
  length_squared = segment.from.distance_squared(segment.to)
  if nearest_is_outside(segment, center, diameter) {
    prove every step: Int, steps: Int {
      if steps > 0 and 0 <= step <= steps { is_outside_at(segment, step, steps, center, diameter) }
    } by {
      no_point_is_nearer(segment, step, steps, center, diameter)
    }
  } else if along <= 0 {
    prove not is_outside_at(segment, 0, 1, center, diameter)
  } else if along >= length_squared {
    prove not is_outside_at(segment, 1, 1, center, diameter)
  } else {
    gap_in_parts(segment, along, length_squared, center)
    gap = gap_squared(segment, along, length_squared, center)
    beside(gap, length_squared, 0, segment.cross(center), length_squared, diameter)
    prove not is_outside_at(segment, along, length_squared, center, diameter)
  }
}

spec fn nearest_is_outside(segment: Segment, center: Point, diameter: Int) -> Bool {
  length_squared = segment.from.distance_squared(segment.to)
  if segment.dot(center) <= 0 {
    4 * segment.from.distance_squared(center) >= diameter * diameter
  } else if segment.dot(center) >= length_squared {
    4 * segment.to.distance_squared(center) >= diameter * diameter
  } else {
    4 * segment.cross(center) * segment.cross(center) >= diameter * diameter * length_squared
  }
}

proof fn no_point_is_nearer(segment: Segment, step: Int, steps: Int, center: Point, diameter: Int) {
  require nearest_is_outside(segment, center, diameter), steps > 0, 0 <= step <= steps
  claim is_outside_at(segment, step, steps, center, diameter)

  along = segment.dot(center)
  length_squared = segment.from.distance_squared(segment.to)
  gap = gap_squared(segment, step, steps, center)
  if along <= 0 {
    start_is_nearest(segment, step, steps, center)
  } else if along >= length_squared {
    end_is_nearest(segment, step, steps, center)
  } else {
    gap_in_parts(segment, step, steps, center)
    beside(
      gap,
      length_squared,
      steps * along - step * length_squared,
      segment.cross(center),
      steps,
      diameter,
    )
  }
}

// Two vectors that are shorter than a / 2 and b / 2 add up to one that's shorter than (a + b) / 2.
proof fn triangle(x: Int, y: Int, a: Int, u: Int, v: Int, b: Int) {
  require a >= 0, b >= 0, 4 * (x * x + y * y) < a * a, 4 * (u * u + v * v) < b * b
  claim 4 * (square(x + u) + square(y + v)) < square(a + b)

  along = x * u + y * v

  // So the dot product is at most the product of the two lengths.
  pythagoras(u, v, x, y, along, x * v - y * u)
  product_is_less(4 * (x * x + y * y), a * a, 4 * (u * u + v * v), b * b)
  prove square(4 * along) < square(a * b)
  root_is_less(4 * along, a * b)
}

proof fn product_is_less(a: Int, more_a: Int, b: Int, more_b: Int) {
  require 0 <= a < more_a, 0 <= b < more_b
  claim a * b < more_a * more_b
}

proof fn root_is_less(a: Int, b: Int) {
  require square(a) < square(b), b >= 0
  claim a < b
}

// Circles that share a point are nearer than their two radii.
pub proof fn circles_are_near(a: Point, a_diameter: Int, b: Point, b_diameter: Int, point: Point) {
  require a_diameter >= 0, b_diameter >= 0
  claim if is_in_circle(point, a, a_diameter) and is_in_circle(point, b, b_diameter) {
    is_in_circle(a, b, a_diameter + b_diameter)
  }

  if is_in_circle(point, a, a_diameter) and is_in_circle(point, b, b_diameter) {
    triangle(a.x - point.x, a.y - point.y, a_diameter, point.x - b.x, point.y - b.y, b_diameter)
  }
}

// A segment that keeps a margin from a circle keeps it from each point of the circle.
pub proof fn margin_is_kept(
  segment: Segment,
  center: Point,
  diameter: Int,
  point: Point,
  margin: Int,
) {
  require diameter >= 0, margin >= 0, is_in_circle(point, center, diameter)
  claim if stays_outside(segment, center, diameter + margin) {
    stays_outside(segment, point, margin)
  }

  prove every step: Int, steps: Int {
    if steps > 0 and is_outside_at(segment, step, steps, center, diameter + margin) {
      is_outside_at(segment, step, steps, point, margin)
    }
  } by {
    margin_is_kept_at(segment, step, steps, center, diameter, point, margin)
  }
}

proof fn margin_is_kept_at(
  segment: Segment,
  step: Int,
  steps: Int,
  center: Point,
  diameter: Int,
  point: Point,
  margin: Int,
) {
  require steps > 0, diameter >= 0, margin >= 0, is_in_circle(point, center, diameter)
  require is_outside_at(segment, step, steps, center, diameter + margin)
  claim is_outside_at(segment, step, steps, point, margin)

  if not is_outside_at(segment, step, steps, point, margin) {
    (x, y) = (center.x - point.x, center.y - point.y)
    (u, v) = gap_at(segment, step, steps, point)
    between_is_inside(x, y, y, steps * y, steps, diameter)
    triangle(steps * x, steps * y, steps * diameter, u, v, steps * margin)
    gap_is_wide(segment, step, steps, center, diameter + margin, steps * x + u, steps * y + v)
  }
}
