import ./helpers { sheet_of, small_sheet }

test "the code changes with the plan's text, and with the layout" {
  sheet = small_sheet()
  fewer = sheet_of(sheet.bed, sheet.layout.plants[1..])
  expect stamp_of("a", [sheet]) != stamp_of("b", [sheet])
  expect stamp_of("a", [sheet]) != stamp_of("a", [fewer])
}
