import ./helpers {
  at, long_planting, pair, plain_bed, planting_of, rectangle, small_planting, survey_of,
}
import ./layout { Plant }
import ./site { SightLine }

test "each plant is drawn once, at its spot and its full spread, under its label" {
  drawn = svg(small_planting(), "Plan 1")
  expect drawn.count("id='plant-") == 4
  expect drawn.contains(
    "<circle id='plant-1.2' cx='3499' cy='-3002' r='250'><title>1.2 Aloe</title>"
  )
  expect drawn.contains("<circle id='plant-2.1' cx='4000' cy='-200' r='200'>")
  expect drawn.contains("3 x Aloe, 0.8 m tall")
}

test "a name can't break the markup" {
  drawn = svg(small_planting(), "Plan 1")
  expect drawn.contains("1 x Sage &amp; &lt;thyme&gt;") and not drawn.contains("<thyme>")
}

test "an empty bed can be drawn, whatever its shape" {
  (width, depth) = each((1, 1), (100_000_000, 1), (1, 100_000_000))
  drawn = svg(planting_of(plain_bed(width, depth, small_planting().bed.mix), []), "Plan 1")
  expect drawn.count("id='plant-") == 0 and drawn.contains("0 x Aloe")
}

// The drawing's shapes, without the order in the file, which can't be seen on paper.
fn shapes_with(sight_lines: [SightLine]) -> List<Text> {
  var bed = small_planting().bed
  bed.site.sight_lines = copy sight_lines
  var shapes = List<Text>()
  for shape in svg(planting_of(bed, []), "Plan 1").split('<') { shapes.push(shape.trim()) }
  shapes.sorted()
}

test "the drawing shows which sight line has which limit" {
  (west, east) = (rectangle(at(0, 0), at(2000, 2000)), rectangle(at(6000, 0), at(8000, 2000)))
  low_in_west = shapes_with([
    SightLine { area: west, height_limit: 600, line_number: 1 },
    SightLine { area: east, height_limit: 900, line_number: 1 },
  ])
  low_in_east = shapes_with([
    SightLine { area: east, height_limit: 600, line_number: 1 },
    SightLine { area: west, height_limit: 900, line_number: 1 },
  ])
  expect low_in_west != low_in_east
}

test "a bed's drawing has every section's plants and line, and each peg once" {
  drawn = svg(long_planting(), "Plan 1")
  expect drawn.count("id='plant-") == 4
  expect ["A", "B", "C", "D"].all(letter => drawn.count(">{letter}</text>") == 1)
  expect drawn.contains(
    "<line x1='0' y1='0' x2='8000' y2='0'/><line x1='8000' y1='0' x2='8000' y2='9000'/><line x1='16000' y1='0' x2='8000' y2='0'/>"
  )
}

test "a section's drawing labels and counts only its own plants, and has only its own pegs" {
  drawn = section_svg(long_planting(), 2, "Plan 1")
  expect drawn.contains(">Test, section 3: pegs D and B<") and drawn.contains(">Plan 1<")
  expect drawn.count("id='plant-") == 2
  expect drawn.contains("<circle id='plant-3.2' cx='12501' cy='-3002' r='250'>")
  expect drawn.contains(">0 x Sage") and drawn.contains(">2 x Aloe")
  expect ["A", "B", "C", "D"].map(letter => drawn.count(">{letter}</text>")) == [0, 1, 0, 1]

  // The first section's plants are out of the frame.
  expect not drawn.contains("Pale")
}

test "a plant of another section that's in the frame is pale, and has no number" {
  other = Plant { stem: at(8300, 400), species: 0, clump: 4, section: 2 }
  planting = planting_of(long_planting().bed, long_planting().layout.plants + [other])
  drawn = section_svg(planting, 0, "Plan 1")
  expect drawn.contains(`<circle cx="8300" cy="-400" r="200" fill="hsl(205, 60%, 94%)"`)
  expect drawn.count("id='plant-") == 2 and drawn.contains(">1 x Sage") and drawn.contains("Pale")
}
