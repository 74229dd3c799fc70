import ./helpers { at, plant_of, rectangle }

const small = 0
const large = 1

fn empty_layout(allowed: Overlap) -> Layout {
  site = Site { outline: rectangle(at(-5000, -5000), at(5000, 5000)) }
  Layout(site, [plant_of("Thyme", 200, 100), plant_of("Hibiscus", 2000, 2500)], allowed)
}

test "the allowed overlap is a part of the smaller spread, whichever came first" {
  (first, second) = each((small, large), (large, small))
  (allowed, least) = each((0, 1100), (10, 1080), (50, 1000))
  var layout = empty_layout(allowed)
  expect layout.add(Plant { stem: at(0, 0), species: first, clump: 0 })
  expect not layout.add(Plant { stem: at(0, least - 1), species: second, clump: 1 })
  expect layout.add(Plant { stem: at(0, least), species: second, clump: 1 })
  expect layout.plants.size == 2
}

test "a plant that the site doesn't allow is refused" {
  var layout = empty_layout(0)
  expect not layout.add(Plant { stem: at(4500, 0), species: large, clump: 0 })
  expect layout.plants.is_empty()
}
