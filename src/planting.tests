import ./helpers { at, close_pegs, planting_of, small_planting }

type Clump = Int where 0 <= it <= 3
type Clumps = List<Clump> where it.size <= 12

// The plants stand in a row, and each pick gives one its species and its clump.
fn row_of(picks: [(Size, Size)]) -> Planting {
  plants = List.filled_by(picks.size, i => Plant {
    stem: at(500 + 600 * i, 1000),
    species: picks[i].0,
    clump: picks[i].1,
  })

  planting_of(Bed { ..small_planting().bed, survey: close_pegs() }, plants)
}

test "two species that were given one clump are listed as two clumps" {
  clumps = row_of([(0, 0), (1, 0)]).clumps()
  expect clumps.map(clump => clump.map(entry => entry.label()).join(" ")) == ["1.1", "2.1"]
}

test "a clump is never split or joined to another, in whatever order it was planted" (
  order: Clumps,
) {
  planting = row_of(order.map(clump => (clump % 2, clump)))
  planted = planting.layout.plants.group_by(plant => plant.clump)
  expect planting.clumps().size == planted.size
  for clump in planting.clumps() {
    expect clump.map(entry => entry.plant).sorted_by(plant => plant.stem.x)
      == planted[clump[0].plant.clump]
  }
}
