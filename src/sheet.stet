// A filled bed with a label on each plant. The drawing and the planting list are both made from it.
import ./geometry { Point }
import ./layout { Layout, Plant }
import ./plan { Bed }

// Plant 4.1 is the one in the middle of clump 4, and 4.2 is the next nearest to the middle.
pub data Entry { plant: Plant, clump_number: Int, number: Int }

pub fn Entry.label(self) -> Text { "{@clump_number}.{@number}" }

spec fn comes_before(a: Entry, b: Entry) -> Bool {
  a.clump_number < b.clump_number or (a.clump_number == b.clump_number and a.number < b.number)
}

pub type Sheet {
  pub readonly bed: Bed,
  pub readonly layout: Layout,
  pub readonly entries: List<Entry>,
}
  // Every plant has just one entry, and every entry has its own label.
  claim is_permutation(@entries.map(entry => entry.plant), @layout.plants)
  claim every j, later in @entries {
    every i in 0..j { comes_before(@entries[i], later) }
  }

// Clumps are numbered from the back, so that nobody has to step over what's already planted.
pub fn Sheet.new(take bed: Bed, take layout: Layout) -> Sheet {
  claim identical(result.layout, old layout) and identical(result.bed, old bed)

  middles = middles_of_clumps(layout.plants)
  in_order = layout.plants.sorted_by(plant => {
    middle = middles[plant.clump]
    (-bed.depth(middle), plant.clump, middle.distance_squared(plant.stem))
  })

  Sheet { bed, layout, entries: labeled(in_order) }
}

fn middles_of_clumps(plants: [Plant]) -> Map<Size, Point> {
  var middles = Map<Size, Point>()
  for clump, members in plants.group_by(plant => plant.clump) {
    x = members.sum(plant => plant.stem.x) / members.size
    y = members.sum(plant => plant.stem.y) / members.size
    middles[clump] = Point { x, y }
  }

  middles
}

fn labeled(plants: [Plant]) -> List<Entry> {
  claim result.map(entry => entry.plant) == plants
  claim every j, later in result {
    every i in 0..j { comes_before(result[i], later) }
  }

  var entries = List<Entry>(), clump_number = 0, number = 0
  for index, plant in plants {
    if index == 0 or plants[index - 1].clump != plant.clump {
      clump_number += 1
      number = 0
    }

    number += 1
    entries.push(Entry { plant, clump_number, number })
  }

  entries
}

pub fn Sheet.clumps(self) -> List<[Entry]> { @entries.chunks_by(entry => entry.clump_number) }

// The percentage of the planted ground that's under this species.
pub fn Sheet.share(self, species: Size) -> Int {
  if @layout.plants.is_empty() { return 0 }
  areas = @layout.areas()
  (100.0 * areas[species] / areas.sum()).round().to_int() else panic("a part of a whole is finite")
}
