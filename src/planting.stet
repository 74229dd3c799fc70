// A filled bed with a label on each plant. The drawing and the planting list are both made from it.
import ./geometry { Point }
import ./layout { Layout, Plant }
import ./plan { Bed, Ingredient }
import ./species { Species }

// Plant 4.1 is the one in the middle of clump 4, and 4.2 is the next nearest to the middle.
pub data Entry { plant: Plant, clump_number: Int, number: Int }

pub fn Entry.label(self) -> Text { "{@clump_number}.{@number}" }

// Entries that are numbered differently never print the same label.
pub proof fn labels_differ(a: Entry, b: Entry) {
  require a.label() == b.label()
  claim a.clump_number == b.clump_number and a.number == b.number
}

spec fn comes_before(a: Entry, b: Entry) -> Bool {
  a.clump_number < b.clump_number or (a.clump_number == b.clump_number and a.number < b.number)
}

// The entry is the next plant of the same clump, species and section, or the first plant of the
// next clump.
spec fn follows(entry: Entry, previous: Entry) -> Bool {
  if entry.clump_number == previous.clump_number {
    entry.number == previous.number + 1
      and entry.plant.species == previous.plant.species
      and entry.plant.section == previous.plant.section
  } else {
    entry.clump_number == previous.clump_number + 1 and entry.number == 1
  }
}

spec fn is_numbered(entries: [Entry]) -> Bool {
  (entries.is_empty() or (entries[0].clump_number == 1 and entries[0].number == 1))
    and every i in 1..entries.size { follows(entries[i], entries[i - 1]) }
}

// The sheets show the bed's features, pegs and mix, so the plants have to be held to the same ones.
pub spec fn is_layout_of(layout: Layout, bed: Bed) -> Bool {
  layout.site == bed.site
    and layout.survey == bed.survey
    and layout.species == bed.mix.map(ingredient => ingredient.species)
}

pub type Planting {
  pub readonly bed: Bed,
  pub readonly layout: Layout,
  pub readonly entries: List<Entry>,
}
  claim is_layout_of(@layout, @bed)

  // Every plant has just one entry, and every entry has its own label.
  claim is_permutation(@entries.map(entry => entry.plant), @layout.plants)
  claim every j, later in @entries {
    every i in 0..j { comes_before(@entries[i], later) }
  }

  claim is_numbered(@entries)

  // The totals in the list's summary are those of the entries.
  claim every species in 0..@layout.species.size {
    @layout.count_of(species) == @entries.count(entry => entry.plant.species == species)
  }

pub fn Planting.new(take bed: Bed, take layout: Layout) -> Planting {
  proved require is_layout_of(layout, bed)
  claim identical(result.layout, old layout) and identical(result.bed, old bed)

  entries = labeled(in_planting_order(bed, layout.plants))
  prove every species in 0..layout.species.size {
    layout.count_of(species) == entries.count(entry => entry.plant.species == species)
  } by {
    counts_agree(entries, layout.plants, species)
  }

  Planting { bed, layout, entries }
}

// The same bed with another mix in its holes. `new_indexes` has an index into that mix for each of
// the old one's plants. It fails with a Misfit if a plant would break a rule.
pub fn Planting.replanted(self, mix: [Ingredient], new_indexes: [Size]) -> Planting {
  require new_indexes.size == @bed.mix.size, new_indexes.all(index => index < mix.size)
  claim if succeeds {
    result.bed == Bed { ..@bed, mix: copy mix }
      and result.layout.overlap == @layout.overlap
      and result.entries
        == @entries.map(entry => Entry { ..entry, plant: entry.plant.replanted(new_indexes) })
  }

  layout = @layout.replanted(mix.map(ingredient => ingredient.species), new_indexes)
  entries = @entries.map(entry => Entry { ..entry, plant: entry.plant.replanted(new_indexes) })
  prove is_permutation(entries.map(entry => entry.plant), layout.plants) by {
    stays_permutation(@entries.map(entry => entry.plant), @layout.plants, new_indexes)
    prove layout.plants == replanted_all(@layout.plants, new_indexes)
    prove entries.map(entry => entry.plant)
      == replanted_all(@entries.map(entry => entry.plant), new_indexes)
  }

  prove every species in 0..layout.species.size {
    layout.count_of(species) == entries.count(entry => entry.plant.species == species)
  } by {
    counts_agree(entries, layout.plants, species)
  }

  Planting { bed: Bed { ..@bed, mix: copy mix }, layout, entries }
}

spec fn replanted_all(plants: [Plant], new_indexes: [Size]) -> [Plant] {
  plants.map(plant => Plant { ..plant, species: new_indexes.get(plant.species) else 0 })
}

proof fn stays_permutation(a: [Plant], b: [Plant], new_indexes: [Size]) {
  require is_permutation(a, b)
  claim is_permutation(replanted_all(a, new_indexes), replanted_all(b, new_indexes))
}

pub fn Planting.species_of(self, plant: Plant) -> read Species { @layout.species[plant.species] }

pub fn Planting.label_of(self, plant: Plant) -> Text {
  (@entries.first_where(entry => entry.plant == plant) else panic("it's in this planting")).label()
}

proof fn counts_agree(entries: [Entry], plants: [Plant], species: Int) {
  require is_permutation(entries.map(entry => entry.plant), plants)
  claim plants.count(plant => plant.species == species)
    == entries.count(entry => entry.plant.species == species)

  prove entries.map(entry => entry.plant).count(plant => plant.species == species)
    == entries.count(entry => entry.plant.species == species)
}

// Clumps are numbered section by section, and in each from the back, so that nobody has to step
// over what's already planted.
fn in_planting_order(bed: Bed, plants: [Plant]) -> List<Plant> {
  claim is_permutation(result, plants)

  middles = middles_of_clumps(plants)
  plants.sorted_by(plant => {
    middle = middles[plant.clump]
    (plant.section, -bed.depth(middle), plant.clump, middle.distance_squared(plant.stem))
  })
}

fn middles_of_clumps(plants: [Plant]) -> Map<Size, Point> {
  var middles = Map<Size, Point>()
  for clump, members in plants.group_by(plant => plant.clump) {
    x = members.sum(plant => plant.stem.x) / members.size
    y = members.sum(plant => plant.stem.y) / members.size
    middles[clump] = Point { x, y }
  }

  middles
}

// A clump is named after its first plant, so it can't hold two species or two sections.
fn is_same_clump(a: Plant, b: Plant) -> Bool {
  a.clump == b.clump and a.species == b.species and a.section == b.section
}

fn labeled(plants: [Plant]) -> List<Entry> {
  claim result.map(entry => entry.plant) == plants
  claim every j, later in result {
    every i in 0..j { comes_before(result[i], later) }
  }

  claim is_numbered(result)

  var entries = List<Entry>(), clump_number = 0, number = 0
  for index, plant in plants {
    invariant if index == 0 {
      clump_number == 0
    } else {
      entries[index - 1] == Entry { plant: plants[index - 1], clump_number, number }
    }

    if index == 0 or not is_same_clump(plants[index - 1], plant) {
      clump_number += 1
      number = 0
    }

    number += 1
    entries.push(Entry { plant, clump_number, number })
  }

  entries
}

// The entries are the plants of this clump, numbered from 1, and they're all of one species and
// section.
spec fn is_clump(entries: [Entry], clump_number: Int) -> Bool {
  entries.size > 0 and every i, entry in entries {
    entry.clump_number == clump_number
      and entry.number == i + 1
      and entry.plant.species == entries[0].plant.species
      and entry.plant.section == entries[0].plant.section
  }
}

pub fn Planting.clumps(self) -> List<[Entry]> {
  // No entry is lost, repeated or moved.
  claim result.flat_map(clump => clump) == @entries
  claim every i, clump in result { is_clump(clump, i + 1) }

  proof runs_are_clumps(@entries, 1)

  @entries.chunks_by(entry => entry.clump_number)
}

// A section's list, its drawing and its line in the report are all made from these.
pub fn Planting.clumps_in(self, section: Size) -> List<[Entry]> {
  // They hold just the section's entries, each once and in order.
  claim result.flat_map(clump => clump) == @entries.filter(entry => entry.plant.section == section)

  var chosen = List<[Entry]>()
  clumps = @clumps()
  for done, next in clumps {
    invariant chosen.flat_map(clump => clump)
      == clumps[..done].flat_map(clump => clump).filter(entry => entry.plant.section == section)

    prove every entry in next { entry.plant.section == next[0].plant.section }
    if next[0].plant.section == section { chosen.push(next) }
  }

  chosen
}

pub fn Planting.planted_sections(self) -> List<Size> {
  claim every section in 0..@bed.survey.pairs.size {
    result.has(section) == @entries.any(entry => entry.plant.section == section)
  }

  List
    .filled_by(@bed.survey.pairs.size, section => Size(section))
    .filter(section => @entries.any(entry => entry.plant.section == section))
}

// How many plants of this species the clumps have.
pub fn count_among(clumps: [[Entry]], species: Size) -> Int {
  clumps.flat_map(clump => clump).count(entry => entry.plant.species == species)
}

proof fn runs_are_clumps(entries: [Entry], first: Int) {
  require entries.is_empty() or (entries[0].clump_number == first and entries[0].number == 1)
  require every i in 1..entries.size { follows(entries[i], entries[i - 1]) }
  claim every i, run in entries.chunks_by(entry => entry.clump_number) { is_clump(run, first + i) }
  decreases entries.size

  if entries.size > 0 {
    run = entries.chunks_by(entry => entry.clump_number)[0]
    prove every i in 0..run.size {
      entries[i].number == i + 1
        and entries[i].plant.species == entries[0].plant.species
        and entries[i].plant.section == entries[0].plant.section
    }

    runs_are_clumps(entries[run.size..], first + 1)
  }
}

// The percentage of the planted ground that's under this species.
pub fn Planting.share(self, species: Size) -> Int {
  if @layout.plants.is_empty() { return 0 }
  areas = @layout.areas()
  (100.0 * areas[species] / areas.sum()).round().to_int() else panic("a part of a whole is finite")
}
