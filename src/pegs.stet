// Tape measurements from the two fixed pegs, A and B.
import ./geometry { Point, Segment }

// Where the tapes cross at less than this angle, a slip of 1 cm can move the spot by 6 cm or more.
const shallow_degrees = 20.0

// A planting hole that's nearer to a peg than this many millimeters would loosen it.
const peg_clearance = 100

pub data Pegs { a: Point, b: Point } where a != b

// Two distances meet at two spots, so each reading says which side it's on, for someone who stands
// at A and faces B.
pub table Side | word: Str | sign: F64 {
  left         | "left"    | 1.0
  right        | "right"   | -1.0
  on_line      | "on line" | 0.0
}

// Centimeters along the line from A toward B, and then out from it at a right angle.
pub data Offset { along: Int, out: Int }

// The distances are in centimeters. Where they cross too shallowly to trust, there's an offset too,
// and it's the one to use.
pub data Reading { from_a: Int, from_b: Int, side: Side, offset: Offset? }

// The true distance is within 5 mm of this many centimeters.
spec fn is_nearest_centimeter(centimeters: Int, peg: Point, point: Point) -> Bool {
  squared = (peg.x - point.x) * (peg.x - point.x) + (peg.y - point.y) * (peg.y - point.y)
  low = max(10 * centimeters - 5, 0)
  high = 10 * centimeters + 5
  centimeters >= 0 and low * low <= squared < high * high
}

fn tape(peg: Point, point: Point) -> Int {
  claim is_nearest_centimeter(result, peg, point)

  (peg.distance_squared(point).isqrt() + 5) / 10
}

fn centimeters(millimeters: F64) -> Int {
  (millimeters / 10.0).round().to_int() else panic("a distance between points fits in an Int")
}

pub fn Pegs.line(self) -> Segment { Segment { from: @a, to: @b } }

pub fn Pegs.measure(self, point: Point) -> Reading {
  claim is_nearest_centimeter(result.from_a, @a, point)
  claim is_nearest_centimeter(result.from_b, @b, point)

  line = @line()
  across = line.cross(point)
  out = centimeters(F64(across).abs() / line.length())
  side: Side = if out == 0 { :on_line } else if across > 0 { :left } else { :right }

  // The cross product is the two distances times the sine of the angle between the tapes.
  limit = @a.distance(point) * @b.distance(point) * shallow_degrees.to_radians().sin()
  offset: Offset? = if out == 0 or F64(across).abs() < limit {
    Offset { along: centimeters(F64(line.dot(point)) / line.length()), out }
  } else {
    none
  }

  Reading { from_a: tape(@a, point), from_b: tape(@b, point), side, offset }
}

// Where a gardener who follows the reading ends up.
fn Pegs.locate(self, reading: Reading) -> Point? {
  length = @line().length()
  (along, out) = if reading.offset is some(offset) {
    (F64(10 * offset.along), F64(10 * offset.out))
  } else {
    (a, b) = (F64(10 * reading.from_a), F64(10 * reading.from_b))
    foot = (a * a - b * b + length * length) / (2.0 * length)
    if foot.abs() > a { return none }  // The tapes don't meet.
    (foot, (a * a - foot * foot).sqrt())
  }

  (x, y) = (F64(@b.x - @a.x) / length, F64(@b.y - @a.y) / length)
  left = out * reading.side.sign
  Point.nearest(F64(@a.x) + along * x - left * y, F64(@a.y) + along * y + left * x)
}

// Returns a spot close by that whole centimeters on the tape lead to exactly. Plants go only on
// such spots, so that rounding a reading can't push one over a path or into a neighbor.
pub fn Pegs.markable_near(self, point: Point) -> Point? {
  spot = try @locate(@measure(point))
  nearest_peg = min(@a.distance_squared(spot), @b.distance_squared(spot))
  if nearest_peg < peg_clearance * peg_clearance { return none }
  if @locate(@measure(spot)) == spot { spot } else { none }
}
