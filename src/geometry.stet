// Plane geometry in whole millimeters. Every yes-or-no answer here is exact.
part geometry_proofs, outline_proofs

// 100 km, which is about as far as the products below can go without overflowing.
pub const max_length = 100_000_000

pub type Length = Int where 0 <= it <= max_length
pub type Coordinate = Int where -max_length <= it <= max_length

// The width of a circle, which may be a plant's spread with a clearance on each side.
pub type Diameter = Int where 0 <= it <= 3 * max_length

pub data Point { x: Coordinate, y: Coordinate }
pub data Segment { from: Point, to: Point }

// Returns the nearest whole millimeter, or none if that's out of range.
pub fn Point.nearest(x: F64, y: F64) -> Point? {
  Point {
    x: try x.round().to_int(-max_length, max_length),
    y: try y.round().to_int(-max_length, max_length),
  }
}

pub fn Point.distance_squared(self, other: Point) -> Int {
  (@x - other.x) * (@x - other.x) + (@y - other.y) * (@y - other.y)
}

pub fn Point.distance(self, other: Point) -> F64 { F64(@distance_squared(other)).sqrt() }

// Joins each point to the next.
pub fn segments_through(points: [Point]) -> List<Segment> {
  claim result.size == max(points.size - 1, 0)
  claim every i, segment in result { segment.from == points[i] and segment.to == points[i + 1] }

  var segments = List<Segment>()
  for i in 1..points.size {
    segments.push(Segment { from: points[i - 1], to: points[i] })
  }

  segments
}

// How far along the segment's line the point is, times the segment's length.
pub fn Segment.dot(self, point: Point) -> Int {
  (@to.x - @from.x) * (point.x - @from.x) + (@to.y - @from.y) * (point.y - @from.y)
}

// How far to the left of the segment's line the point is, times the segment's length.
pub fn Segment.cross(self, point: Point) -> Int {
  (@to.x - @from.x) * (point.y - @from.y) - (@to.y - @from.y) * (point.x - @from.x)
}

pub fn Segment.length(self) -> F64 { @from.distance(@to) }

pub fn Segment.distance(self, point: Point) -> F64 {
  along = @dot(point)
  if along <= 0 { return @from.distance(point) }
  if along >= @from.distance_squared(@to) { return @to.distance(point) }
  F64(@cross(point)).abs() / @length()
}

// Returns the point that's this far from `start`, in the direction of the segment's nearest point,
// or none if that would reach the segment.
pub fn Segment.approach(self, start: Point, distance: F64) -> Point? {
  gap = @distance(start)
  if distance >= gap { return none }
  part = if @from == @to {
    0.0
  } else {
    (F64(@dot(start)) / F64(@from.distance_squared(@to))).clamp(0.0, 1.0)
  }

  x = F64(@from.x - start.x) + part * F64(@to.x - @from.x)
  y = F64(@from.y - start.y) + part * F64(@to.y - @from.y)
  Point.nearest(F64(start.x) + x * distance / gap, F64(start.y) + y * distance / gap)
}

// Whether the point that's `step / steps` of the way along the segment is outside the circle, or on
// its rim. Both sides are multiplied by `steps`, to stay in whole numbers.
pub spec fn is_outside_at(
  segment: Segment,
  step: Int,
  steps: Int,
  center: Point,
  diameter: Int,
) -> Bool {
  x = steps * (center.x - segment.from.x) - step * (segment.to.x - segment.from.x)
  y = steps * (center.y - segment.from.y) - step * (segment.to.y - segment.from.y)
  4 * (x * x + y * y) >= steps * steps * diameter * diameter
}

// No point of the segment is inside the circle.
pub spec fn stays_outside(segment: Segment, center: Point, diameter: Int) -> Bool {
  every step: Int, steps: Int {
    if steps > 0 and 0 <= step <= steps { is_outside_at(segment, step, steps, center, diameter) }
  }
}

// Whether the segment stays out of the circle. Touching its rim is allowed.
pub fn Segment.misses_circle(self, center: Point, diameter: Diameter) -> Bool {
  claim result == stays_outside(self, center, diameter)

  bounds = Bounds {
    low: Point { x: min(@from.x, @to.x), y: min(@from.y, @to.y) },
    high: Point { x: max(@from.x, @to.x), y: max(@from.y, @to.y) },
  }

  if bounds.is_far_from(center, diameter) {
    proof far_circle_misses_edge(self, bounds, center, diameter)
    return true
  }

  proof nearest_point_decides(self, center, diameter)

  along = @dot(center)
  length_squared = @from.distance_squared(@to)
  if along <= 0 {
    return 4 * @from.distance_squared(center) >= diameter * diameter
  }

  if along >= length_squared {
    return 4 * @to.distance_squared(center) >= diameter * diameter
  }

  across = i128(@cross(center))
  4 * across * across >= i128(diameter * diameter) * length_squared
}

// Whether the segment goes into the circle, or touches its rim.
fn Segment.reaches_circle(self, center: Point, diameter: Diameter) -> Bool {
  length_squared = @from.distance_squared(@to)
  if 0 < @dot(center) < length_squared {
    across = i128(@cross(center))
    return 4 * across * across <= i128(diameter * diameter) * length_squared
  }

  4 * min(@from.distance_squared(center), @to.distance_squared(center)) <= diameter * diameter
}

fn Segment.has(self, point: Point) -> Bool {
  @cross(point) == 0
    and min(@from.x, @to.x) <= point.x <= max(@from.x, @to.x)
    and min(@from.y, @to.y) <= point.y <= max(@from.y, @to.y)
}

fn Segment.separates(self, other: Segment) -> Bool {
  @cross(other.from).sign() * @cross(other.to).sign() < 0
}

fn Segment.meets(self, other: Segment) -> Bool {
  (@separates(other) and other.separates(self))
    or @has(other.from)
    or @has(other.to)
    or other.has(@from)
    or other.has(@to)
}

// Whether the segments are no more than half the width apart. Unless they meet, they're nearest at
// one of the four ends.
fn Segment.is_near(self, other: Segment, width: Diameter) -> Bool {
  @meets(other)
    or [other.from, other.to].any(end => @reaches_circle(end, width))
    or [@from, @to].any(end => other.reaches_circle(end, width))
}

// Each segment starts where the one before it ends.
spec fn is_unbroken(segments: [Segment]) -> Bool {
  every i in 1..segments.size { segments[i - 1].to == segments[i].from }
}

// A closed outline that doesn't cross or touch itself.
pub type Polygon { pub readonly edges: List<Segment>, bounds: Bounds }
  // There's no gap for a plant to slip out through.
  claim @edges.size >= 3 and is_unbroken(@edges) and @edges[@edges.size - 1].to == @edges[0].from
  claim every edge in @edges {
    is_within(edge.from, @bounds) and is_within(edge.to, @bounds)
  }

// Joins the corners in order, and the last to the first. A corner that's given twice running counts
// once. Returns none if the outline encloses nothing, or crosses or touches itself.
pub fn Polygon.through(corners: [Point]) -> Polygon? {
  var ring = corners + [try corners.first()]
  proof dedup_keeps_ends(ring)
  ring.dedup()
  edges = segments_through(ring)
  if edges.size < 3 { return none }

  for i, edge in edges {
    next = edges[(i + 1) % edges.size]
    if edge.has(next.to) or next.has(edge.from) { return none }  // It doubles back.
    for j in i + 2..edges.size {
      is_previous = i == 0 and j == edges.size - 1
      if not is_previous and edge.meets(edges[j]) { return none }
    }
  }

  Polygon { edges, bounds: Bounds.around(ring) }
}

// The smallest convex outline that holds the points, counterclockwise. Returns none if they're all
// in line.
pub fn Polygon.around(points: [Point]) -> Polygon? {
  eastward = points.sorted_by(point => (point.x, point.y))
  Polygon.through(left_turns(eastward) + left_turns(eastward.reversed()))
}

// Drops points until a walk through the rest turns left at each.
fn left_turns(points: [Point]) -> List<Point> {
  var kept = List<Point>()
  for point in points {
    while kept.last_items(2) is [from, to] and Segment { from, to }.cross(point) <= 0 {
      _ = kept.pop()
    }

    kept.push(point)
  }

  kept
}

pub fn Polygon.corners(self) -> List<Point> { @edges.map(edge => edge.from) }

pub fn Polygon.area(self) -> F64 {
  origin = Point { x: 0, y: 0 }
  @edges.sum(edge => F64(edge.cross(origin))).abs() / 2.0
}

// The segment has an end on each side of the point, and is higher where it passes it. An end that's
// right above the point counts as on its left, so a corner there isn't crossed twice.
pub spec fn passes_above(segment: Segment, point: Point) -> Bool {
  left = if segment.from.x <= segment.to.x { segment.from } else { segment.to }
  right = if segment.from.x <= segment.to.x { segment.to } else { segment.from }
  left.x <= point.x < right.x
    and left.y * (right.x - point.x) + right.y * (point.x - left.x) > point.y * (right.x - left.x)
}

// Someone who walks straight up the page from the point crosses the outline an odd number of times.
// Keep this apart from `Polygon.encloses`, which looks another way, so that they can't share a
// slip.
pub spec fn is_inside(polygon: Polygon, point: Point) -> Bool {
  polygon.edges.count(edge => passes_above(edge, point)) % 2 == 1
}

// The point is in line with the segment's ends, and between them.
pub spec fn lies_on(segment: Segment, point: Point) -> Bool {
  (ax, ay) = (segment.from.x - point.x, segment.from.y - point.y)
  (bx, by) = (segment.to.x - point.x, segment.to.y - point.y)
  ax * by == ay * bx and ax * bx + ay * by <= 0
}

pub spec fn is_off_edges(polygon: Polygon, point: Point) -> Bool {
  every edge in polygon.edges { not lies_on(edge, point) }
}

fn Segment.passes_right_of(self, point: Point) -> Bool {
  (@from.y <= point.y < @to.y and @cross(point) > 0)
    or (@to.y <= point.y < @from.y and @cross(point) < 0)
}

// Counts the edges that a ray to the right crosses. A point on an edge may get either answer.
pub fn Polygon.encloses(self, point: Point) -> Bool {
  claim if is_off_edges(self, point) { result == is_inside(self, point) }

  proof both_rays_agree(self, point)

  @edges.count(edge => edge.passes_right_of(point)) % 2 == 1
}

pub spec fn edges_stay_outside(polygon: Polygon, center: Point, diameter: Int) -> Bool {
  every edge in polygon.edges { stays_outside(edge, center, diameter) }
}

// The point is in the circle, and not on its rim.
pub spec fn is_in_circle(point: Point, center: Point, diameter: Int) -> Bool {
  (x, y) = (point.x - center.x, point.y - center.y)
  4 * (x * x + y * y) < diameter * diameter
}

fn Polygon.edges_miss_circle(self, center: Point, diameter: Diameter) -> Bool {
  claim result == edges_stay_outside(self, center, diameter)

  @edges.all(edge => edge.misses_circle(center, diameter))
}

// Whether the whole circle is inside the outline. Touching it is allowed.
pub fn Polygon.surrounds_circle(self, center: Point, diameter: Diameter) -> Bool {
  require diameter > 0
  claim result == (is_inside(self, center) and edges_stay_outside(self, center, diameter))

  proof circle_is_off_edges(self, center, diameter, center)

  @encloses(center) and @edges_miss_circle(center, diameter)
}

// Whether the whole circle is outside the outline. Touching it is allowed.
pub fn Polygon.misses_circle(self, center: Point, diameter: Diameter) -> Bool {
  require diameter > 0
  claim result == (not is_inside(self, center) and edges_stay_outside(self, center, diameter))

  proof circle_is_off_edges(self, center, diameter, center)
  proof far_circle_is_outside(self, center, diameter)

  // A curved path has a corner at each of its many points, and nearly all are far from a plant.
  @bounds.is_far_from(center, diameter)
    or (not @encloses(center) and @edges_miss_circle(center, diameter))
}

// Whether any point that's on or inside the outline is within half the width of the center line.
pub fn Polygon.meets_strip(self, center_line: Segment, width: Diameter) -> Bool {
  @encloses(center_line.from) or @edges.any(edge => edge.is_near(center_line, width))
}

// Whether the two have a point in common, on their outlines or inside them.
pub fn Polygon.meets(self, other: Polygon) -> Bool {
  other.encloses(@edges[0].from) or other.edges.any(edge => @meets_strip(edge, 0))
}

// The smallest upright rectangle around some points.
pub data Bounds { low: Point, high: Point }

spec fn is_within(point: Point, bounds: Bounds) -> Bool {
  bounds.low.x <= point.x <= bounds.high.x and bounds.low.y <= point.y <= bounds.high.y
}

pub fn Bounds.around(points: [Point]) -> Bounds {
  require points.size > 0
  claim every point in points { is_within(point, result) }

  var low = points[0], high = points[0]
  for point in points {
    low = Point { x: min(low.x, point.x), y: min(low.y, point.y) }
    high = Point { x: max(high.x, point.x), y: max(high.y, point.y) }
  }

  Bounds { low, high }
}

// The points that are within this reach on each side.
pub fn Bounds.near(center: Point, reach: Diameter) -> Bounds {
  Bounds {
    low: Point { x: max(center.x - reach, -max_length), y: max(center.y - reach, -max_length) },
    high: Point { x: min(center.x + reach, max_length), y: min(center.y + reach, max_length) },
  }
}

// Whether the whole circle is beyond one of the four sides.
fn Bounds.is_far_from(self, center: Point, diameter: Diameter) -> Bool {
  2 * max(@low.x - center.x, center.x - @high.x) > diameter
    or 2 * max(@low.y - center.y, center.y - @high.y) > diameter
}

pub fn Bounds.longer_side(self) -> Int { max(@high.x - @low.x, @high.y - @low.y) }

pub fn Bounds.corners(self) -> [Point; 4] {
  [@low, Point { x: @high.x, y: @low.y }, @high, Point { x: @low.x, y: @high.y }]
}

// Returns the middle, and the width of a circle there that holds the rectangle, whichever way the
// middle was rounded.
pub fn Bounds.circle_around(self) -> (Point, Diameter) {
  middle = Point { x: (@low.x + @high.x) / 2, y: (@low.y + @high.y) / 2 }
  (middle, @low.distance_squared(@high).isqrt() + 3)
}

// Cuts across the longer side, at a whole number of steps from its start.
pub fn Bounds.halves(self, step: Int) -> (Bounds, Bounds) {
  require 0 < step < @longer_side()

  offset = @longer_side().ceil_div(step) / 2 * step
  var first = self, second = self
  if @high.x - @low.x == @longer_side() {
    first.high.x = @low.x + offset
    second.low.x = first.high.x
  } else {
    first.high.y = @low.y + offset
    second.low.y = first.high.y
  }

  (first, second)
}
