import ./helpers { plain_bed, sheet_of, small_sheet }

test "each plant is drawn once, at its spot and its full spread, under its label" {
  drawn = svg(small_sheet(), "Plan 1")
  expect drawn.count("id='plant-") == 4
  expect drawn.contains(
    "<circle id='plant-1.2' cx='3499' cy='-3002' r='250'><title>1.2 Aloe</title>"
  )
  expect drawn.contains("<circle id='plant-2.1' cx='4000' cy='-200' r='200'>")
  expect drawn.contains("3 x Aloe, 0.8 m tall")
}

test "a name can't break the markup" {
  drawn = svg(small_sheet(), "Plan 1")
  expect drawn.contains("1 x Sage &amp; &lt;thyme&gt;") and not drawn.contains("<thyme>")
}

test "an empty bed can be drawn, whatever its shape" {
  (width, depth) = each((1, 1), (100_000_000, 1), (1, 100_000_000))
  drawn = svg(sheet_of(plain_bed(width, depth, small_sheet().bed.mix), []), "Plan 1")
  expect drawn.count("id='plant-") == 0 and drawn.contains("0 x Aloe")
}
