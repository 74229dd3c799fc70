import ./helpers { planting_of, small_planting }

test "the code changes with the plan's text, and with the layout" {
  planting = small_planting()
  fewer = planting_of(planting.bed, planting.layout.plants[1..])
  expect stamp_of("a", [planting]) != stamp_of("b", [planting])
  expect stamp_of("a", [planting]) != stamp_of("a", [fewer])
}

test "only a section's drawing is named like one" {
  expect is_sheet_name("bed-12-section-340-drawing.svg")
  expect not is_sheet_name(
    each(
      "bed-1-section-2-planting.txt",
      "bed-1-section-02-drawing.svg",
      "bed-0-section-2-drawing.svg",
      "bed-1-section--drawing.svg",
      "bed-1-section-drawing.svg",
      "bed-1-section-2-section-3-drawing.svg",
    )
  )
}
