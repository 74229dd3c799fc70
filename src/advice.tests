import ./geometry { Polygon }
import ./helpers { at, sheet_of, small_sheet }
import ./layout { Plant }

const bare = "the plants cover less than a third of the bed"

test "a layout that follows its plan has no warnings, unless it leaves the bed bare" {
  expect warnings(small_sheet()) == [bare]

  var snug = small_sheet().bed
  snug.site.outline = Polygon.through([
    at(3750, 0),
    at(4250, 0),
    at(4250, 500),
    at(4005, 500),
    at(4005, 2700),
    at(4900, 2700),
    at(4900, 3300),
    at(3200, 3300),
    at(3200, 2700),
    at(3995, 2700),
    at(3995, 500),
    at(3750, 500),
  ]) else panic("it doesn't cross itself")
  expect warnings(sheet_of(snug, small_sheet().layout.plants)).is_empty()
}

test "a missing species and a missed share are reported" {
  sheet = sheet_of(small_sheet().bed, [Plant { stem: at(4000, 3000), species: 1, clump: 0 }])
  expect warnings(sheet) == [
    bare,
    "no room was found for Sage & <thyme>",
    "Aloe got 100% of the planted ground, not 80%",
  ]
}

test "a tall species in front of a short one is reported" {
  sheet = sheet_of(small_sheet().bed, [
    Plant { stem: at(4000, 3000), species: 0, clump: 0 },
    Plant { stem: at(4000, 1995), species: 1, clump: 1 },
  ])
  expect about_heights(sheet)
    == ["Aloe is, on average, nearer to the viewing edge than the shorter Sage & <thyme>"]
}

test "badly placed pegs are reported" {
  sheet = sheet_of(small_sheet().bed, [Plant { stem: at(4000, 300), species: 0, clump: 0 }])
  expect about_pegs(sheet).size == 1
}
