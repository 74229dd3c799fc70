import math { tau }
import ./helpers { at, pair, rectangle, survey_of }

test "pegs are lettered as they first appear, and a point that comes again keeps its letter" {
  survey = survey_of(none, [pair(16, -3, 24, -3), pair(16, -3, 4, -3), pair(-4, -3, 4, -3)])
  expect [0, 1, 2].map(section => survey.letters(section)) == [('A', 'B'), ('A', 'C'), ('D', 'C')]
}

test "a 27th peg is refused, but more pairs of the first 26 aren't" {
  var survey = survey_of(none, List.filled_by(13, i => pair(2 * i, 0, 2 * i + 1, 0)))
  expect not survey.add(Pair { pegs: each(pair(25, 0, 26, 0), pair(26, 0, 0, 0)), line_number: 1 })
  expect survey.add(Pair { pegs: pair(25, 0, 0, 0), line_number: 1 })
  expect survey.pairs.size == 14 and survey.letters(13) == ('Z', 'A')
}

test "a pair reaches as far as the tape is long from its farther peg" {
  survey = survey_of(5000, [pair(0, 0, 4, 0)])
  expect survey.reaches(0, each(at(4000, 3000), at(0, -3000), at(-1000, 0)))
  expect survey.best_at(each(at(4000, 3001), at(0, -3001), at(-1001, 0))) is none
}

test "without a tape, a pair reaches everywhere" {
  expect survey_of(none, [pair(0, 0, 4, 0)]).best_at(at(max_length, -max_length)) == 0
}

test "the best pair needs no offset, then has the nearest farther peg, then comes first" {
  (flat, far, near) = (pair(-2, 0, 2, 0), pair(-3, -4, 3, -4), pair(-1, -1, 1, -1))
  spot = at(130, 130)
  expect survey_of(none, [flat, far]).best_at(spot) == 1
  expect survey_of(4000, [flat, far]).best_at(spot) == 0
  expect survey_of(none, [far, near, pair(0, -1, 3, -1)]).best_at(spot) == 1
  expect survey_of(none, [pair(-3, 0, 3, 0), flat]).best_at(spot) == 1
  expect survey_of(none, [near, pair(1, -1, -1, -1), near]).best_at(spot) == 0
}

fn has_unreached(survey: Survey, outline: Polygon) -> Bool {
  survey.find_unreached(outline, Bounds.around(outline.corners())) is not none
}

test "a bed that's only just reached, by one pair or between two, has no unreached ground" {
  one = survey_of(5000, [pair(0, 0, 4, 0)])
  expect not has_unreached(one, rectangle(at(0, -3000), at(4000, 3000)))
  expect has_unreached(one, rectangle(at(0, -3000), at(4000, 3200)))

  two = survey_of(5000, [pair(0, 0, 4, 0), pair(4, 0, 8, 0)])
  expect not has_unreached(two, rectangle(at(0, -3000), at(8000, 3000)))
}

test "unreached ground in the rectangle around a bed isn't the bed's" {
  diamond = Polygon.through([at(-1000, 0), at(2000, -4500), at(5000, 0), at(2000, 4500)])
    else panic("it doesn't cross itself")
  expect not has_unreached(survey_of(5000, [pair(0, 0, 4, 0)]), diamond)
}

type Shift = Int where -1000 <= it <= 1000

// Three pairs stand around the hole, and between them they reach all the rest of the bed.
test "a hole of 10 cm in the middle of the reached ground is found, wherever it is" (
  x: Shift,
  y: Shift,
  turn: u8,
) {
  (gap, is_hole) = each((52.0, true), (-2.0, false))
  pairs = [0.0, 1.0, 2.0].map(i => {
    angle = tau * (i / 3.0 + F64(turn) / 256.0)
    [a, b] = [gap + 30_000.0, 15_000.0].map(far => {
      Point.nearest(F64(x) + far * angle.cos(), F64(y) + far * angle.sin()) else panic("it's near")
    }) else panic("there are two")

    Pegs { a, b }
  })

  bed = rectangle(at(-4000, -3000), at(5000, 3000))
  expect has_unreached(survey_of(30_000, pairs), bed) == is_hole
}
