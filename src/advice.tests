import ./helpers { at, sheet_of, small_sheet }
import ./layout { Plant }

test "a layout that follows its plan has no warnings" { expect warnings(small_sheet()).is_empty() }

test "a missing species and a missed share are reported" {
  sheet = sheet_of(small_sheet().bed, [Plant { stem: at(4000, 3000), species: 1, clump: 0 }])
  expect warnings(sheet)
    == ["no room was found for Sage & <thyme>", "Aloe got 100% of the planted ground, not 80%"]
}

test "a tall species in front of a short one is reported" {
  sheet = sheet_of(small_sheet().bed, [
    Plant { stem: at(4000, 3000), species: 0, clump: 0 },
    Plant { stem: at(4000, 1995), species: 1, clump: 1 },
  ])
  expect about_heights(sheet)
    == ["Aloe is, on average, nearer to the viewing edge than the shorter Sage & <thyme>"]
}

test "badly placed pegs are reported" {
  sheet = sheet_of(small_sheet().bed, [Plant { stem: at(4000, 300), species: 0, clump: 0 }])
  expect about_pegs(sheet).size == 1
}
