// Tape measurements from one pair of fixed pegs, which are called A and B here.
import ./geometry { Point, Segment, max_length }

// Where the tapes cross at less than 20 degrees, a slip of 1 cm can move the spot by 6 cm or more.
// This fraction is the square of that angle's sine, to eight places.
const shallow_numerator = 658
const shallow_denominator = 5625

// A planting hole that's nearer to a peg than this many millimeters would loosen it.
pub const peg_clearance = 100

pub data Pegs { a: Point, b: Point } where a != b

// Two distances meet at two spots, so each reading says which side it's on, for someone who stands
// at A and faces B.
pub table Side | word: Str | sign: F64 {
  left         | "left"    | 1.0
  right        | "right"   | -1.0
  on_line      | "on line" | 0.0
}

// Centimeters along the line from A toward B, and then out from it at a right angle.
pub data Offset { along: Int, out: Int }

// The distances are in centimeters. Where they cross too shallowly to trust, there's an offset too,
// and it's the one to use.
pub data Reading { from_a: Int, from_b: Int, side: Side, offset: Offset? }

// The claims work these out for themselves, so that they share no slip with the geometry module.
pub spec fn apart_squared(a: Point, b: Point) -> Int {
  (a.x - b.x) * (a.x - b.x) + (a.y - b.y) * (a.y - b.y)
}

// For someone at A who faces B, how far ahead the point is and how far to the left. Each is
// multiplied by the distance between the pegs.
spec fn ahead(pegs: Pegs, point: Point) -> Int {
  (point.x - pegs.a.x) * (pegs.b.x - pegs.a.x) + (point.y - pegs.a.y) * (pegs.b.y - pegs.a.y)
}

spec fn leftward(pegs: Pegs, point: Point) -> Int {
  (point.y - pegs.a.y) * (pegs.b.x - pegs.a.x) - (point.x - pegs.a.x) * (pegs.b.y - pegs.a.y)
}

// The length whose square is `squared / scale` is within `slack` millimeters of this many
// centimeters.
spec fn is_within(slack: Int, centimeters: Int, squared: Int, scale: Int) -> Bool {
  low = max(10 * centimeters - slack, 0)
  high = 10 * centimeters + slack
  centimeters >= 0 and low * low * scale <= squared < high * high * scale
}

spec fn tapes_are_within(slack: Int, pegs: Pegs, reading: Reading, point: Point) -> Bool {
  is_within(slack, reading.from_a, apart_squared(pegs.a, point), 1)
    and is_within(slack, reading.from_b, apart_squared(pegs.b, point), 1)
}

spec fn offset_is_within(slack: Int, pegs: Pegs, offset: Offset, point: Point) -> Bool {
  (along, out, scale) = (ahead(pegs, point), leftward(pegs, point), apart_squared(pegs.a, pegs.b))
  is_within(slack, if along < 0 { -offset.along } else { offset.along }, along * along, scale)
    and is_within(slack, offset.out, out * out, scale)
}

spec fn has_true_side(pegs: Pegs, reading: Reading, point: Point) -> Bool {
  match reading.side {
    :left => leftward(pegs, point) > 0
    :right => leftward(pegs, point) < 0
    :on_line => reading.offset is some(offset) and offset.out == 0
  }
}

// The square of the sine of the angle between the tapes is at least this many ten-thousandths. For
// 20 degrees it's between 1,169 and 1,170.
spec fn tapes_cross_at(least: Int, pegs: Pegs, point: Point) -> Bool {
  10_000 * leftward(pegs, point) * leftward(pegs, point)
    >= least * apart_squared(pegs.a, point) * apart_squared(pegs.b, point)
}

// The square of the greatest distance between two points.
const max_squared = 8 * max_length * max_length

// The length whose square is `squared / scale`, to the nearest centimeter.
fn centimeters(squared: i128, scale: Int) -> Int {
  require 0 < scale <= max_squared, 0 <= squared <= max_squared * i128(scale)
  claim is_within(5, result, squared, scale)

  (Int(squared / scale).isqrt() + 5) / 10
}

proof fn parts_are_shorter(along: Int, across: Int, whole: Int, scale: Int) {
  require along * along + across * across == whole * scale, whole <= max_squared, scale > 0
  claim 0 <= along * along <= max_squared * scale and 0 <= across * across <= max_squared * scale
}

pub fn Pegs.line(self) -> Segment { Segment { from: @a, to: @b } }

pub fn Pegs.measure(self, point: Point) -> Reading {
  claim never panics

  // Every length is right to the nearest centimeter, and the side is right.
  claim tapes_are_within(5, self, result, point)
  claim if result.offset is some(offset) { offset_is_within(5, self, offset, point) }
  claim has_true_side(self, result, point)

  // The two distances are given alone only where they can be trusted, and an offset only where
  // they can't.
  claim if result.offset is none { tapes_cross_at(1169, self, point) }
  claim if result.offset is some(offset) {
    offset.out == 0 or not tapes_cross_at(1170, self, point)
  }

  (to_a, to_b) = (@a.distance_squared(point), @b.distance_squared(point))
  (along, across) = (i128(@line().dot(point)), i128(@line().cross(point)))
  scale = @a.distance_squared(@b)
  proof parts_are_shorter(along, across, to_a, scale)

  out = centimeters(across * across, scale)
  side: Side = if out == 0 { :on_line } else if across > 0 { :left } else { :right }

  // The cross product is the two distances times the sine of the angle between the tapes.
  is_shallow = shallow_denominator * across * across < shallow_numerator * i128(to_a) * to_b
  offset: Offset? = if out == 0 or is_shallow {
    length = centimeters(along * along, scale)
    Offset { along: if along < 0 { -length } else { length }, out }
  } else {
    none
  }

  Reading { from_a: centimeters(to_a, 1), from_b: centimeters(to_b, 1), side, offset }
}

// Every length in the reading is at most this many millimeters.
pub spec fn fits_on(tape: Int, reading: Reading) -> Bool {
  10 * max(reading.from_a, reading.from_b) <= tape
    and if reading.offset is some(offset) {
      10 * max(offset.along.abs(), offset.out) <= tape
    } else {
      true
    }
}

// Rounding can't take a length past the end of a tape that's whole centimeters.
pub proof fn reading_fits(pegs: Pegs, point: Point, tape: Int) {
  require tape > 0, tape % 10 == 0
  require apart_squared(pegs.a, point) <= tape * tape, apart_squared(pegs.b, point) <= tape * tape
  claim fits_on(tape, pegs.measure(point))

  reading = pegs.measure(point)
  rounds_within(reading.from_a, apart_squared(pegs.a, point), 1, tape)
  rounds_within(reading.from_b, apart_squared(pegs.b, point), 1, tape)
  if reading.offset is some(offset) {
    (along, out, scale) = (ahead(pegs, point), leftward(pegs, point), apart_squared(pegs.a, pegs.b))
    prove along * along + out * out == apart_squared(pegs.a, point) * scale
    rounds_within(offset.along.abs(), along * along, scale, tape)
    rounds_within(offset.out, out * out, scale, tape)
  }
}

proof fn rounds_within(centimeters: Int, squared: Int, scale: Int, tape: Int) {
  require tape > 0, tape % 10 == 0, scale > 0
  require is_within(5, centimeters, squared, scale), squared <= tape * tape * scale
  claim 10 * centimeters <= tape
}

pub fn Pegs.needs_offset(self, point: Point) -> Bool { @measure(point).offset is not none }

// Where a gardener who follows the reading ends up.
fn Pegs.locate(self, reading: Reading) -> Point? {
  length = @line().length()
  (along, out) = if reading.offset is some(offset) {
    (10.0 * F64(offset.along), 10.0 * F64(offset.out))
  } else {
    (a, b) = (10.0 * F64(reading.from_a), 10.0 * F64(reading.from_b))
    foot = (a * a - b * b + length * length) / (2.0 * length)
    if foot.abs() > a { return none }  // The tapes don't meet.
    (foot, (a * a - foot * foot).sqrt())
  }

  (x, y) = (F64(@b.x - @a.x) / length, F64(@b.y - @a.y) / length)
  left = out * reading.side.sign
  Point.nearest(F64(@a.x) + along * x - left * y, F64(@a.y) + along * y + left * x)
}

// The lengths that the gardener is told to use are right to within a millimeter.
spec fn leads_to(pegs: Pegs, reading: Reading, point: Point) -> Bool {
  has_true_side(pegs, reading, point)
    and if reading.offset is some(offset) {
      offset_is_within(1, pegs, offset, point)
    } else {
      tapes_are_within(1, pegs, reading, point) and tapes_cross_at(1169, pegs, point)
    }
}

// The point is at least 10 cm from each peg.
spec fn keeps_off_pegs(pegs: Pegs, point: Point) -> Bool {
  apart_squared(pegs.a, point) >= 100 * 100 and apart_squared(pegs.b, point) >= 100 * 100
}

// A stem may go here. The last part says that no other such point has the same reading.
pub spec fn suits_tape(pegs: Pegs, point: Point) -> Bool {
  opaque
  keeps_off_pegs(pegs, point)
    and leads_to(pegs, pegs.measure(point), point)
    and pegs.locate(pegs.measure(point)) == point
}

// Whether the length whose square is `squared / scale` is within a millimeter of this many
// centimeters.
fn is_on_mark(centimeters: Int, squared: i128, scale: Int) -> Bool {
  require 0 < scale <= max_squared, 0 <= centimeters <= 3 * max_length / 10
  claim result == is_within(1, centimeters, squared, scale)

  (low, high) = (i128(max(10 * centimeters - 1, 0)), i128(10 * centimeters + 1))
  low * low * scale <= squared < high * high * scale
}

// Whether whole centimeters on the tape lead to this very spot. Plants go only on such spots, so
// that rounding a reading can't push one over a path or into a neighbor.
pub fn Pegs.is_markable(self, spot: Point) -> Bool {
  claim result == suits_tape(self, spot)

  (to_a, to_b) = (@a.distance_squared(spot), @b.distance_squared(spot))
  if min(to_a, to_b) < peg_clearance * peg_clearance { return false }
  reading = @measure(spot)
  if @locate(reading) != spot { return false }

  // `locate` works in floats, so its answer is confirmed in whole numbers.
  offset = reading.offset
    else return is_on_mark(reading.from_a, to_a, 1) and is_on_mark(reading.from_b, to_b, 1)
  (along, across) = (i128(@line().dot(spot)), i128(@line().cross(spot)))
  scale = @a.distance_squared(@b)
  is_on_mark(offset.along.abs(), along * along, scale)
    and is_on_mark(offset.out, across * across, scale)
}

// Returns a markable spot close by.
pub fn Pegs.markable_near(self, point: Point) -> Point? {
  claim if result is some(spot) { suits_tape(self, spot) }

  spot = try @locate(@measure(point))
  if @is_markable(spot) { spot } else { none }
}
