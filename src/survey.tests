import ./helpers { at, pair, survey_of }

test "pegs are lettered as they first appear, and a point that comes again keeps its letter" {
  survey = survey_of(none, [pair(16, -3, 24, -3), pair(16, -3, 4, -3), pair(-4, -3, 4, -3)])
  expect [0, 1, 2].map(section => survey.letters(section)) == [('A', 'B'), ('A', 'C'), ('D', 'C')]
}

test "a 27th peg is refused, but more pairs of the first 26 aren't" {
  var survey = survey_of(none, List.filled_by(13, i => pair(2 * i, 0, 2 * i + 1, 0)))
  expect not survey.add(Pair { pegs: each(pair(25, 0, 26, 0), pair(26, 0, 0, 0)), line_number: 1 })
  expect survey.add(Pair { pegs: pair(25, 0, 0, 0), line_number: 1 })
  expect survey.pairs.size == 14 and survey.letters(13) == ('Z', 'A')
}

test "a pair reaches as far as the tape is long from its farther peg" {
  survey = survey_of(5000, [pair(0, 0, 4, 0)])
  expect survey.reaches(0, each(at(4000, 3000), at(0, -3000), at(-1000, 0)))
  expect survey.best_at(each(at(4000, 3001), at(0, -3001), at(-1001, 0))) is none
}

test "without a tape, a pair reaches everywhere" {
  expect survey_of(none, [pair(0, 0, 4, 0)]).best_at(at(max_length, -max_length)) == 0
}

test "the best pair needs no offset, then has the nearest farther peg, then comes first" {
  (flat, far, near) = (pair(-2, 0, 2, 0), pair(-3, -4, 3, -4), pair(-1, -1, 1, -1))
  spot = at(130, 130)
  expect survey_of(none, [flat, far]).best_at(spot) == 1
  expect survey_of(4000, [flat, far]).best_at(spot) == 0
  expect survey_of(none, [far, near, pair(0, -1, 3, -1)]).best_at(spot) == 1
  expect survey_of(none, [pair(-3, 0, 3, 0), flat]).best_at(spot) == 1
  expect survey_of(none, [near, pair(1, -1, -1, -1), near]).best_at(spot) == 0
}
