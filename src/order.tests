import ./helpers { at, close_pegs, plain_bed, plant_of, planting_of }
import ./layout { Plant }
import ./plan { Bed, Ingredient }

// A planting with this many plants of each species.
fn planting_with(counts: [(Str, Int)]) -> Planting {
  mix = counts.map(((name, _)) => Ingredient { species: plant_of(name, 400, 400), share: 50 })
  var plants = List<Plant>()
  for species, (_, count) in counts {
    for i in 1..=count {
      plants.push(Plant { stem: at(500 * i, 500 + 500 * species), species, clump: species })
    }
  }

  planting_of(Bed { ..plain_bed(100_000, 100_000, mix), survey: close_pegs() }, plants)
}

test "spares are rounded up to whole plants, and then to whole trays" {
  (planted, percent, trays, spares) =
    each((12, 0, 2, 0), (13, 0, 3, 5), (12, 1, 3, 6), (20, 20, 4, 4), (1, 100, 1, 5))
  item = Item(plant_of("Sage", 400, 400), planted, percent)
  expect (item.trays, item.spares) == (trays, spares)
}

test "beds share their trays, and what isn't planted isn't ordered" {
  plantings = [planting_with([("Sage", 2), ("Aloe", 7)]), planting_with([("Fig", 0), ("Sage", 3)])]
  expect text(items_for(plantings, 10), 10, "Plan 1") == """
    NURSERY ORDER
    Plan 1

    Plant  Trays  Per tray  Ordered  To plant  Spares
    Aloe       2         6       12         7       5
    Sage       1         6        6         5       1
    Total      3                 18        12       6

    Spares are 10% extra, plus the rest of the last tray. They aren't on the drawings.

    """
}
