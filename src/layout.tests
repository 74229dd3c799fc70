import ./helpers { at, close_pegs, one_pair, pair, plant_of, rectangle, survey_of }

const small = 0
const large = 1

fn empty_layout(allowed: Overlap) -> Layout {
  site = Site { outline: rectangle(at(-5000, -5000), at(5000, 5000)) }
  Layout(
    site,
    close_pegs(),
    [plant_of("Thyme", 200, 100), plant_of("Hibiscus", 2000, 2500)],
    allowed,
  )
}

test "the allowed overlap is a part of the smaller spread, whichever came first" {
  (first, second) = each((small, large), (large, small))
  (allowed, least) = each((0, 1100), (10, 1080), (50, 1000))
  var layout = empty_layout(allowed)
  expect layout.add(Plant { stem: at(0, 0), species: first, clump: 0 })
  expect not layout.has_room(at(0, least - 1), second)
  expect not layout.add(Plant { stem: at(0, least - 10), species: second, clump: 1 })
  expect layout.add(Plant { stem: at(0, least), species: second, clump: 1 })
  expect layout.plants.size == 2
}

test "a plant that the site doesn't allow is refused" {
  var layout = empty_layout(0)
  expect not layout.add(Plant { stem: at(4500, 0), species: large, clump: 0 })
  expect layout.plants.is_empty()
}

test "a stem that's between the tape's marks, or too near a peg, is refused" {
  var layout =
    Layout(empty_layout(0).site, one_pair(at(0, 0), at(3000, 0)), [plant_of("Moss", 1, 1)], 0)
  stem = each(at(0, 4001), at(2, 4000), at(1503, 0), at(0, 0), at(90, 0), at(3000, 0), at(3090, 0))
  expect layout.has_room(stem, 0)
  expect not layout.add(Plant { stem, species: 0, clump: 0 })
  for markable in [at(0, 4000), at(1500, 0), at(100, 0), at(3100, 0)] {
    expect layout.add(Plant { stem: markable, species: 0, clump: 0 })
  }
}

test "a stem that its pair doesn't reach, or that's too near another pair's peg, is refused" {
  survey = survey_of(5000, [pair(0, 0, 3, 0), pair(1, 0, 1, -9)])
  var layout = Layout(empty_layout(0).site, survey, [plant_of("Moss", 1, 1)], 0)
  expect not layout.add(Plant { stem: each(at(-2010, 0), at(1090, 0)), species: 0, clump: 0 })
  for stem in [at(-2000, 0), at(1100, 0)] {
    expect layout.add(Plant { stem, species: 0, clump: 0 })
  }
}

test "a clump starts in the section that's best for it, and stays there" {
  survey = survey_of(none, [pair(0, 0, -4, 0), pair(0, 0, 4, 0)])
  var layout = Layout(empty_layout(0).site, survey, [plant_of("Moss", 1, 1)], 0)

  // Both pairs lead to these spots, and they're nearer to the second.
  first = Plant { stem: at(1000, 0), species: 0, clump: 0 }
  expect not layout.add(first)
  expect layout.add(Plant { ..first, section: 1 })

  second = Plant { ..first, stem: at(-1000, 0) }
  expect not layout.add(second)
  expect layout.add(Plant { ..second, section: 1 })
}

// The two have 10 cm between their leaves.
fn thyme_and_hibiscus() -> Layout {
  var layout = empty_layout(0)
  expect layout.add(Plant { stem: at(0, 0), species: small, clump: 0 })
  expect layout.add(Plant { stem: at(0, 1200), species: large, clump: 1 })
  layout
}

test "other species take the same holes, if they fit at their new sizes" {
  (first, second) = each((400, 2000), (200, 2200), (2200, 200), (1, 2000))
  species = [plant_of("Second", second, 100), plant_of("First", first, 100)]
  expect thyme_and_hibiscus().replanted(species, [1, 0]).plants == [
    Plant { stem: at(0, 0), species: 1, clump: 0 },
    Plant { stem: at(0, 1200), species: 0, clump: 1 },
  ]
}

test "a layout isn't replanted with what's too wide for a neighbor or for the site" {
  layout = thyme_and_hibiscus()
  (thyme, hibiscus) = (layout.plants[0], layout.plants[1])
  expect layout.replanted([plant_of("Sage", 1201, 100)], [0, 0]) fails Misfit.crowded(
    hibiscus, thyme,
  )
  expect layout.replanted([plant_of("Fig", 10_001, 100)], [0, 0]) fails Misfit.harms(
    thyme, :leaves_bed,
  )
}
