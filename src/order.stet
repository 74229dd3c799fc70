// The nursery order. The beds are added up first, so that they share their part-used trays.
import unicode
import ./plan { Percent }
import ./planting { Planting }
import ./species { Species }

// `spares` is all that's ordered and not planted: those asked for, and the rest of the last tray.
pub type Item {
  pub readonly species: Species,
  pub readonly planted: Int,
  pub readonly spares: Int,
  pub readonly trays: Int,
}
  claim @trays * @species.tray_size == @planted + @spares
  claim @planted > 0 and @spares >= 0

spec fn is_enough(plants: Int, planted: Int, spares: Int) -> Bool {
  100 * plants >= (100 + spares) * planted
}

// The trays cover the planting and its spares, and one tray fewer wouldn't.
spec fn has_fewest_trays(item: Item, spares: Int) -> Bool {
  is_enough(item.trays * item.species.tray_size, item.planted, spares)
    and not is_enough((item.trays - 1) * item.species.tray_size, item.planted, spares)
}

fn Item.new(species: Species, planted: Int, spares: Percent) -> Item {
  require planted > 0
  claim result.species == species and result.planted == planted
  claim has_fewest_trays(result, spares)

  needed = planted + (planted * spares).ceil_div(100)
  trays = needed.ceil_div(species.tray_size)
  Item { species, planted, spares: trays * species.tray_size - planted, trays }
}

// How many of this species are on the drawings and the lists.
pub spec fn plants_in(plantings: [Planting], species: Species) -> Int {
  plantings.sum(
    planting => planting.entries.count(
      entry => planting.layout.species.get(entry.plant.species) == species
    )
  )
}

pub fn count_in(plantings: [Planting], species: Species) -> Int {
  claim result == plants_in(plantings, species)

  plantings.sum(
    planting => planting.entries.count(
      entry => planting.layout.species.get(entry.plant.species) == species
    )
  )
}

pub fn items_for(plantings: [Planting], spares: Percent) -> List<Item> {
  claim every item in result {
    item.planted == plants_in(plantings, item.species) and has_fewest_trays(item, spares)
  }

  // Nothing that's planted is left off the order, and nothing is ordered twice.
  claim every planting in plantings {
    every species in planting.layout.species {
      if plants_in(plantings, species) > 0 {
        any item in result { item.species == species }
      }
    }
  }

  claim every i, a in result {
    every j, b in result { i == j or a.species != b.species }
  }

  var items = List<Item>()
  candidates = plantings.flat_map(planting => planting.layout.species)
  for done, species in candidates {
    invariant every earlier in candidates[..done] {
      if plants_in(plantings, earlier) > 0 {
        any item in items { item.species == earlier }
      }
    }

    if items.any(item => item.species == species) { continue }
    planted = count_in(plantings, species)
    if planted > 0 { items.push(Item(species, planted, spares)) }
  }

  items
}

pub fn text(items: [Item], spares: Percent, stamp: Str) -> Text {
  var rows: List<List<Text>> = [["Plant", "Trays", "Per tray", "Ordered", "To plant", "Spares"]]
  for item in items.sorted_by(item => unicode.name_key(item.species.name)) {
    per_tray = item.species.tray_size
    numbers = [item.trays, per_tray, item.trays * per_tray, item.planted, item.spares]
    rows.push([item.species.name] + numbers.map(number => "{number}"))
  }

  (planted, spare) = (items.sum(item => item.planted), items.sum(item => item.spares))
  trays = items.sum(item => item.trays)
  rows.push(["Total", "{trays}", "", "{planted + spare}", "{planted}", "{spare}"])

  """
    NURSERY ORDER
    {stamp}

    {unicode.format_table(rows, [:left, :right, :right, :right, :right, :right])}
    Spares are {spares}% extra, plus the rest of the last tray. They aren't on the drawings.

    """
}
