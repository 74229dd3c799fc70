// Why counting the edges along one ray tells inside from outside.
part of geometry

proof fn dedup_keeps_ends(points: [Point]) {
  require points.size > 0
  claim points.deduped().first() == points.first() and points.deduped().last() == points.last()
}

// The ray up from the point and the ray to its right fence off this quarter of the plane.
spec fn is_between_rays(corner: Point, point: Point) -> Bool {
  corner.x > point.x and corner.y > point.y
}

// An edge that goes into that quarter, or out of it, crosses just one of the rays. Any other edge
// crosses both or neither.
proof fn edge_crosses_rays(edge: Segment, point: Point) {
  require not lies_on(edge, point)
  claim (passes_above(edge, point) != edge.passes_right_of(point))
    == (is_between_rays(edge.from, point) != is_between_rays(edge.to, point))
}

proof fn chain_crosses_rays(edges: [Segment], point: Point) {
  require edges.size > 0, is_unbroken(edges), every edge in edges { not lies_on(edge, point) }
  claim (edges.count(edge => passes_above(edge, point)) % 2
      != edges.count(edge => edge.passes_right_of(point)) % 2)
    == (is_between_rays(edges[0].from, point) != is_between_rays(edges[edges.size - 1].to, point))

  edge_crosses_rays(edges[edges.size - 1], point)
  if edges.size > 1 { chain_crosses_rays(edges[..edges.size - 1], point) }
}

// An outline ends where it began, so it leaves the quarter as often as it goes in.
proof fn both_rays_agree(polygon: Polygon, point: Point) {
  claim if is_off_edges(polygon, point) {
    is_inside(polygon, point) == (polygon.edges.count(edge => edge.passes_right_of(point)) % 2 == 1)
  }

  if is_off_edges(polygon, point) { chain_crosses_rays(polygon.edges, point) }
}

// The vector to the center from the point at `step / steps` of the edge, times `steps`.
spec fn gap_at(edge: Segment, step: Int, steps: Int, center: Point) -> (Int, Int) {
  (
    steps * (center.x - edge.from.x) - step * (edge.to.x - edge.from.x),
    steps * (center.y - edge.from.y) - step * (edge.to.y - edge.from.y),
  )
}

proof fn gap_is_wide(
  edge: Segment,
  step: Int,
  steps: Int,
  center: Point,
  diameter: Int,
  x: Int,
  y: Int,
) {
  require is_outside_at(edge, step, steps, center, diameter),
    gap_at(edge, step, steps, center) == (x, y)
  claim 4 * (square(x) + square(y)) >= steps * steps * diameter * diameter
}

proof fn circle_is_off_segment(edge: Segment, center: Point, diameter: Int, point: Point) {
  require is_in_circle(point, center, diameter)
  claim not (stays_outside(edge, center, diameter) and lies_on(edge, point))

  if stays_outside(edge, center, diameter) and lies_on(edge, point) {
    if edge.from == edge.to {
      prove is_outside_at(edge, 0, 1, center, diameter)
    } else {
      (step, steps) = (edge.dot(point), edge.from.distance_squared(edge.to))
      (x, y) = (center.x - point.x, center.y - point.y)
      gap_is_wide(edge, step, steps, center, diameter, steps * x, steps * y)
      between_is_inside(x, y, y, steps * y, steps, diameter)
    }
  }
}

proof fn circle_is_off_edges(polygon: Polygon, center: Point, diameter: Int, point: Point) {
  require is_in_circle(point, center, diameter)
  claim if edges_stay_outside(polygon, center, diameter) { is_off_edges(polygon, point) }

  prove every edge in polygon.edges {
    not (stays_outside(edge, center, diameter) and lies_on(edge, point))
  } by {
    circle_is_off_segment(edge, center, diameter, point)
  }
}

// A segment that passes between two points of a circle, one above the other, goes into the circle.
proof fn step_up_crosses_nothing(
  edge: Segment,
  center: Point,
  diameter: Int,
  from: Point,
  to: Point,
) {
  require stays_outside(edge, center, diameter), from.x == to.x
  require is_in_circle(from, center, diameter), is_in_circle(to, center, diameter)
  claim passes_above(edge, from) == passes_above(edge, to)

  if passes_above(edge, from) != passes_above(edge, to) {
    (step, steps) = ((from.x - edge.from.x).abs(), (edge.to.x - edge.from.x).abs())
    (x, y) = (center.x - from.x, gap_at(edge, step, steps, center).1)
    gap_is_wide(edge, step, steps, center, diameter, steps * x, y)
    between_is_inside(x, center.y - from.y, center.y - to.y, y, steps, diameter)
  }
}

// The same goes for two points that are side by side.
proof fn step_right_crosses_nothing(
  edge: Segment,
  center: Point,
  diameter: Int,
  from: Point,
  to: Point,
) {
  require stays_outside(edge, center, diameter), from.y == to.y
  require is_in_circle(from, center, diameter), is_in_circle(to, center, diameter)
  claim edge.passes_right_of(from) == edge.passes_right_of(to)

  if edge.passes_right_of(from) != edge.passes_right_of(to) {
    (step, steps) = ((from.y - edge.from.y).abs(), (edge.to.y - edge.from.y).abs())
    (x, y) = (gap_at(edge, step, steps, center).0, center.y - from.y)
    gap_is_wide(edge, step, steps, center, diameter, x, steps * y)
    between_is_inside(y, center.x - from.x, center.x - to.x, x, steps, diameter)
  }
}

// If (x, a) and (x, b) are in a circle around the origin, so is (x, y / steps) between them.
proof fn between_is_inside(x: Int, a: Int, b: Int, y: Int, steps: Int, diameter: Int) {
  require steps > 0, steps * a <= y <= steps * b or steps * b <= y <= steps * a
  require 4 * (x * x + a * a) < diameter * diameter, 4 * (x * x + b * b) < diameter * diameter
  claim 4 * (square(steps * x) + square(y)) < steps * steps * diameter * diameter
}

// If no edge goes into a circle, it's all inside the outline or all outside it.
pub proof fn circle_is_on_one_side(polygon: Polygon, center: Point, diameter: Int, point: Point) {
  require diameter > 0, is_in_circle(point, center, diameter)
  claim if edges_stay_outside(polygon, center, diameter) {
    is_inside(polygon, point) == is_inside(polygon, center)
  }

  // Walk sideways from the center, and then up or down. Neither step changes the count along its
  // ray.
  if edges_stay_outside(polygon, center, diameter) {
    turn = Point { x: point.x, y: center.y }
    prove every edge in polygon.edges {
      edge.passes_right_of(center) == edge.passes_right_of(turn)
    } by {
      step_right_crosses_nothing(edge, center, diameter, center, turn)
    }

    prove every edge in polygon.edges { passes_above(edge, turn) == passes_above(edge, point) } by {
      step_up_crosses_nothing(edge, center, diameter, turn, point)
    }

    count_same(
      polygon.edges,
      edge => edge.passes_right_of(center),
      edge => edge.passes_right_of(turn),
    )
    count_same(polygon.edges, edge => passes_above(edge, turn), edge => passes_above(edge, point))
    circle_is_off_edges(polygon, center, diameter, center)
    circle_is_off_edges(polygon, center, diameter, turn)
    both_rays_agree(polygon, center)
    both_rays_agree(polygon, turn)
  }
}

// A circle that's beyond the rectangle around an outline is outside the outline.
proof fn far_circle_is_outside(polygon: Polygon, center: Point, diameter: Diameter) {
  require diameter > 0
  claim if polygon.bounds.is_far_from(center, diameter) {
    not is_inside(polygon, center) and edges_stay_outside(polygon, center, diameter)
  }

  if polygon.bounds.is_far_from(center, diameter) {
    prove every edge in polygon.edges { stays_outside(edge, center, diameter) } by {
      far_circle_misses_edge(edge, polygon.bounds, center, diameter)
    }

    // One of the two rays passes the rectangle by.
    if center.y < polygon.bounds.low.y or center.y > polygon.bounds.high.y {
      prove every edge in polygon.edges { not edge.passes_right_of(center) }
      circle_is_off_edges(polygon, center, diameter, center)
      both_rays_agree(polygon, center)
    } else {
      prove every edge in polygon.edges { not passes_above(edge, center) }
    }
  }
}

proof fn far_circle_misses_edge(edge: Segment, bounds: Bounds, center: Point, diameter: Diameter) {
  require is_within(edge.from, bounds), is_within(edge.to, bounds)
  require bounds.is_far_from(center, diameter)
  claim stays_outside(edge, center, diameter)

  prove every step: Int, steps: Int {
    if steps > 0 and 0 <= step <= steps { is_outside_at(edge, step, steps, center, diameter) }
  } by {
    far_on_one_axis(center.x - edge.from.x, center.x - edge.to.x, step, steps, diameter)
    far_on_one_axis(center.y - edge.from.y, center.y - edge.to.y, step, steps, diameter)
  }
}

// If both ends are over half the diameter to one side, so is each point between them.
proof fn far_on_one_axis(from: Int, to: Int, step: Int, steps: Int, diameter: Int) {
  require 0 <= step <= steps, diameter >= 0
  claim if 2 * min(from, to) > diameter or 2 * max(from, to) < -diameter {
    4 * square(steps * from - step * (from - to)) >= steps * steps * diameter * diameter
  }

  gap = steps * from - step * (from - to)
  if 2 * min(from, to) > diameter {
    square_is_no_less(2 * gap, steps * diameter)
  } else if 2 * max(from, to) < -diameter {
    square_is_no_less(-2 * gap, steps * diameter)
  }
}

proof fn square_is_no_less(a: Int, b: Int) {
  require a >= b >= 0
  claim square(a) >= square(b)
}
