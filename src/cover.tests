// What a filled bed may leave bare, and which plants get its spare ground. These tests look only at
// the finished layout.
import ./fill { fill }
import ./helpers { at, one_pair, part, plain_bed, rectangle, survey_of, turned, turned_polygon }
import ./plan { Bed, Ingredient }

// A rectangle with its pegs this far in front of it.
fn border(width: Int, depth: Int, setback: Int, mix: [Ingredient], seed: Int) -> Bed {
  survey = one_pair(at(0, -setback), at(width, -setback))
  Bed { ..plain_bed(width, depth, mix), survey, seed }
}

test "verbenas stay off the front of a border that has junipers and lavender" {
  mix = [part(40, 300, 1500), part(30, 450, 500), part(30, 900, 300)]
  layout = fill(border(20_000, 8000, 6000, mix, each(1..=10)), 0)
  expect layout.plants.all(plant => plant.species != 0 or plant.stem.y - 150 > 3000)
}
