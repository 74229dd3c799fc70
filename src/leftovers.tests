import ./helpers { at, close_pegs, part, plain_bed, survey_of }
import ./pegs { Pegs }

type AnySpread = Int where 50 <= it <= 3000

// The pegs are anywhere from right beside the tub to where the tapes cross flatly, and the two
// pairs may have a seam in it.
test "a gap with 5 cm to spare is found without any starting spot, whatever the pegs" (
  spread: AnySpread,
  seed: u32,
) {
  var rng = random.new(seed)
  side = spread + 100
  pairs = [-1, 1].map(east => {
    a = at(side / 2 + east * rng.between(0, 3000), -rng.between(100, 9000))
    Pegs { a, b: at(a.x + east * rng.between(100, 6000), a.y) }
  })

  bed = Bed { ..plain_bed(side, side, [part(100, spread, 300)]), survey: survey_of(none, pairs) }
  var layout = Layout(bed.site, bed.survey, [bed.mix[0].species], 0)
  plant_leftovers(edit layout, bed, [List<Spot>()], edit rng)
  expect layout.plants.size > 0
}

test "a small hole behind a shrub is left bare, and one in front of it isn't" {
  bed = Bed {
    ..plain_bed(1240, 2100, [part(50, 1200, 1800), part(50, 300, 200)]),
    survey: close_pegs(),
  }

  var layout = Layout(bed.site, bed.survey, bed.mix.map(row => row.species), 0)
  var rng = random.new(each(1..=3))
  expect layout.add(Plant { stem: at(620, 1050), species: 0, clump: 0 })
  plant_leftovers(edit layout, bed, [List<Spot>(), List<Spot>()], edit rng)
  expect layout.count_of(1) > 1 and layout.plants.all(plant => plant.stem.y <= 1050)
}
