import ./helpers { at }

type Nearby = Int where -20_000 <= it <= 20_000

fn eight_meters() -> Pegs { Pegs { a: at(0, 0), b: at(8000, 0) } }

test "mirror images differ only in their side" {
  (y, side) = each((3000, Side.left), (-3000, Side.right))
  expect eight_meters().measure(at(4000, y))
    == Reading { from_a: 500, from_b: 500, side, offset: none }
}

test "left is the left of someone at A who faces B" {
  expect Pegs { a: at(8000, 0), b: at(0, 0) }.measure(at(4000, 3000)).side == :right
}

test "a spot near the pegs' line also gets an offset" {
  expect eight_meters().measure(at(4000, 200))
    == Reading { from_a: 400, from_b: 400, side: :left, offset: Offset { along: 400, out: 20 } }
  expect eight_meters().measure(at(-1500, 0))
    == Reading { from_a: 150, from_b: 950, side: :on_line, offset: Offset { along: -150, out: 0 } }
}

test "the offset starts where the tapes cross within 20 degrees of a straight line" {
  // Between the pegs, that's 4000 * tan 10 = 705.3 mm out. Far away, it's 4000 / tan 10 = 22,685.1.
  sign = each(1, -1)
  expect eight_meters().measure(at(4000, sign * each(705, 22_686))).offset is not none
  expect eight_meters().measure(at(4000, sign * each(706, 22_685))).offset is none
}

test "the largest lengths can be measured" {
  pegs = Pegs { a: at(-max_length, -max_length), b: at(max_length, max_length) }
  expect pegs.measure(at(max_length, -max_length))
    == Reading { from_a: 20_000_000, from_b: 20_000_000, side: :right, offset: none }
  expect pegs.measure(pegs.b).offset == Offset { along: 28_284_271, out: 0 }
}

test "nothing is planted on a peg" {
  expect eight_meters().markable_near(each(at(0, 0), at(8000, 0), at(8050, 50))) is none
}

test "nearly every point has a markable spot within 3 cm" {
  pegs = Pegs { a: at(-1234, 567), b: at(6543, 2101) }
  var missing = 0
  for i in 0..10_000 {
    point = at(i % 100 * 173 - 5000, i / 100 * 131 - 5000)
    if pegs.markable_near(point) is some(spot) {
      expect spot.distance(point) <= 30.0
    } else {
      missing += 1
    }
  }

  expect missing < 50
}

test "a markable spot is within a millimeter of its reading" (
  b_x: Nearby,
  b_y: Nearby,
  x: Nearby,
  y: Nearby,
) {
  if b_x == 0 and b_y == 0 { return }
  pegs = Pegs { a: at(0, 0), b: at(b_x, b_y) }
  spot = pegs.markable_near(at(x, y)) else return
  reading = pegs.measure(spot)

  // This is the spot as seen from A, with B straight ahead.
  angle = F64(spot.y).atan2(F64(spot.x)) - F64(b_y).atan2(F64(b_x))
  radius = pegs.a.distance(spot)
  (ahead, left) = (radius * angle.cos(), radius * angle.sin())
  if reading.offset is some(offset) {
    expect (ahead - F64(10 * offset.along)).abs() < 1.0
    expect (left - F64(10 * offset.out) * reading.side.sign).abs() < 1.0
  } else {
    expect (radius - F64(10 * reading.from_a)).abs() < 1.0
    expect (pegs.b.distance(spot) - F64(10 * reading.from_b)).abs() < 1.0
    expect reading.side == if left > 0.0 { :left } else { :right }
  }
}
