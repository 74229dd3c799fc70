// The plants of one bed. A plant can only be added through `Layout.add`, so whatever chooses the
// spots can't break the rules.
import ./geometry { Length, Point }
import ./grid { CellSize, Grid, Square, squares_meet }
import ./pegs { Reading, fits_on, reading_fits }
import ./site { Harm, Site, suits_site }
import ./species { Species, Spread }
import ./survey { Survey, is_best, suits_section }

// A percentage of the smaller plant's spread. Beyond half, its stem would be under its neighbor.
pub type Overlap = Int where 0 <= it <= 50

// `species` is an index into the layout's species, and `section` into its survey's pairs. Plants of
// one clump have the same `clump`.
pub data Plant { stem: Point, species: Size, clump: Size, section: Size = 0 }

// Two spreads overlap by (a + b) / 2 less the distance between the stems. This is that rule, times
// 200 and squared.
pub spec fn have_room(a: Point, a_spread: Int, b: Point, b_spread: Int, allowed: Int) -> Bool {
  least = 100 * (a_spread + b_spread) - 2 * allowed * min(a_spread, b_spread)
  x = 200 * (a.x - b.x)
  y = 200 * (a.y - b.y)
  x * x + y * y >= least * least
}

pub fn crowds(a: Point, a_spread: Spread, b: Point, b_spread: Spread, allowed: Overlap) -> Bool {
  claim result == not have_room(a, a_spread, b, b_spread, allowed)

  smaller = min(a_spread, b_spread)
  least = i128(100 * max(a_spread, b_spread) + (100 - 2 * allowed) * smaller)
  40_000 * i128(a.distance_squared(b)) < least * least
}

fn square_around(stem: Point, spread: Spread) -> Square {
  Square { center: stem, reach: spread.ceil_div(2) }
}

proof fn apart_have_room(a: Point, a_spread: Spread, b: Point, b_spread: Spread, allowed: Overlap) {
  claim squares_meet(square_around(a, a_spread), square_around(b, b_spread))
    or have_room(a, a_spread, b, b_spread, allowed)

  least = 100 * (a_spread + b_spread) - 2 * allowed * min(a_spread, b_spread)
  one_side_is_enough(200 * (a.x - b.x), 200 * (a.y - b.y), least)
}

proof fn one_side_is_enough(x: Int, y: Int, least: Int) {
  claim if 0 <= least <= max(x.abs(), y.abs()) { x * x + y * y >= least * least }
}

pub type Layout {
  pub readonly site: Site,
  pub readonly survey: Survey,
  pub readonly species: List<Species>,
  pub readonly overlap: Overlap,
  pub readonly plants: List<Plant>,
  pub readonly grid: Grid,  // It has a square around each plant, under the same index.
  firsts: Map<Size, Size>,  // The index of each clump's first plant.
}
  claim every plant in @plants { plant.species < @species.size }

  // No plant leaves the bed, crosses a path, covers a sprinkler or blocks a sight line.
  claim every plant in @plants {
    suits_site(@site, plant.stem, @species[plant.species].spread, @species[plant.species].height)
  }

  // No plant crowds another beyond the allowed overlap.
  claim every i, a in @plants {
    every j, b in @plants {
      i == j
        or have_room(
          a.stem,
          @species[a.species].spread,
          b.stem,
          @species[b.species].spread,
          @overlap,
        )
    }
  }

  // Whatever the overlap, no two plants are given the same hole.
  claim every i, a in @plants {
    every j, b in @plants { i == j or a.stem != b.stem }
  }

  // Every stem is clear of the pegs, on a spot that its own pair reaches and leads to.
  claim every plant in @plants { suits_section(@survey, plant.section, plant.stem) }

  // Each clump is in one section, whose pair is the best for at least one of its plants.
  claim every a in @plants {
    every b in @plants { a.clump != b.clump or a.section == b.section }
  }

  claim every plant in @plants {
    any first in @plants {
      first.clump == plant.clump and is_best(@survey, plant.section, first.stem)
    }
  }

  claim every plant in @plants { @firsts.has(plant.clump) }
  claim every clump, i in @firsts { i < @plants.size and @plants[i].clump == clump }

  claim @grid.squares.size == @plants.size
  claim every i, plant in @plants {
    @grid.squares[i] == square_around(plant.stem, @species[plant.species].spread)
  }

fn cell_size_for(species: [Species]) -> CellSize {
  2 * (species.map(kind => kind.spread).min() else 1)
}

pub fn Layout.new(
  take site: Site,
  take survey: Survey,
  take species: List<Species>,
  allowed: Overlap,
) -> Layout {
  claim result.site == old site and result.species == old species and result.overlap == allowed
  claim result.survey == old survey and result.plants.is_empty()

  cell_size = cell_size_for(species)
  Layout {
    site,
    survey,
    species,
    overlap: allowed,
    plants: [],
    grid: Grid(cell_size),
    firsts: Map(),
  }
}

spec fn is_uncrowded(layout: Layout, stem: Point, spread: Int) -> Bool {
  every other in layout.plants {
    have_room(stem, spread, other.stem, layout.species[other.species].spread, layout.overlap)
  }
}

// Whether the site and the other plants leave room for one of this species here.
pub fn Layout.has_room(self, stem: Point, species: Size) -> Bool {
  require species < @species.size
  claim result
    == (suits_site(@site, stem, @species[species].spread, @species[species].height)
      and is_uncrowded(self, stem, @species[species].spread))

  kind = @species[species]
  @site.allows(stem, kind.spread, kind.height) and not @is_crowded(stem, kind.spread)
}

fn Layout.is_crowded(self, stem: Point, spread: Spread) -> Bool {
  claim result == not is_uncrowded(self, stem, spread)

  near = @grid.near(square_around(stem, spread))
  prove every i, other in @plants {
    near.has(i) or have_room(stem, spread, other.stem, @species[other.species].spread, @overlap)
  } by {
    apart_have_room(stem, spread, other.stem, @species[other.species].spread, @overlap)
  }

  near.any(index => {
    other = @plants[index]
    crowds(stem, spread, other.stem, @species[other.species].spread, @overlap)
  })
}

// A plant goes in its clump's section. The first of a clump goes in the one that's best for it.
fn Layout.section_for(self, plant: Plant) -> Size? {
  first = @firsts.get(plant.clump) else return @survey.best_at(plant.stem)
  @plants[first].section
}

// Adds the plant if the rules allow it, and returns whether they did.
pub fn Layout.add(edit self, plant: Plant) -> Bool {
  require plant.species < @species.size, plant.section < @survey.pairs.size
  claim result
    == ((old self).has_room(plant.stem, plant.species)
      and suits_section(@survey, plant.section, plant.stem)
      and (old self).section_for(plant) == plant.section)
  claim @plants == if result { old @plants + [plant] } else { old @plants }
  claim @site == old @site and @species == old @species and @overlap == old @overlap
  claim @survey == old @survey

  if not @has_room(plant.stem, plant.species) { return false }
  if not @survey.is_markable(plant.section, plant.stem) { return false }
  if @section_for(plant) != plant.section { return false }
  if not @firsts.has(plant.clump) { @firsts[plant.clump] = @plants.size }
  @grid.add(square_around(plant.stem, @species[plant.species].spread))
  @plants.push(plant)
  true
}

// Why a layout can't be replanted. The plants are those of the old layout.
pub type Misfit = harms(Plant, Harm) | crowded(Plant, Plant)

// `new_indexes` has an index into the new species for each of the old.
pub fn Plant.replanted(self, new_indexes: [Size]) -> Plant {
  require @species < new_indexes.size

  Plant { ..self, species: new_indexes[@species] }
}

// Puts other species in the same holes. Each plant is checked afresh, at its new size.
pub fn Layout.replanted(self, species: [Species], new_indexes: [Size]) -> Layout {
  require new_indexes.size == @species.size, new_indexes.all(index => index < species.size)
  claim if succeeds {
    result.plants == @plants.map(plant => plant.replanted(new_indexes))
      and result.species == species
      and result.site == @site
      and result.survey == @survey
      and result.overlap == @overlap
  }

  // It's refused only if a plant would break a rule.
  claim if fails {
    any i, a in @plants {
      new = species[new_indexes[a.species]]
      not suits_site(@site, a.stem, new.spread, new.height) or any b in @plants[..i] {
        not have_room(a.stem, new.spread, b.stem, species[new_indexes[b.species]].spread, @overlap)
      }
    }
  }

  // The stems are no closer than they were, so a tiny newcomer needs no finer grid.
  grid = Grid(max(cell_size_for(@species), cell_size_for(species)))
  var layout = Layout { ..self, species: copy species, plants: [], grid, firsts: Map() }
  for plant in @plants {
    if layout.add(plant.replanted(new_indexes)) { continue }
    kind = species[new_indexes[plant.species]]
    if @site.harm_from(plant.stem, kind.spread, kind.height) is some(harm) {
      fail Misfit.harms(plant, harm)
    }

    neighbor = layout.plants.find_where(other => {
      crowds(plant.stem, kind.spread, other.stem, species[other.species].spread, @overlap)
    }) else panic("nothing but its size has changed")

    fail Misfit.crowded(plant, @plants[neighbor])
  }

  layout
}

// How to find the plant from its own section's pegs.
pub fn Layout.reading(self, plant: Plant) -> Reading {
  @survey.pairs[plant.section].pegs.measure(plant.stem)
}

// The planting list never sends a gardener to the same place twice.
pub proof fn readings_differ(layout: Layout, i: Size, j: Size) {
  require i < j < layout.plants.size, layout.plants[i].section == layout.plants[j].section
  claim layout.reading(layout.plants[i]) != layout.reading(layout.plants[j])
}

// No gardener runs out of tape, for a distance or for an offset.
pub proof fn readings_fit_the_tape(layout: Layout, i: Size) {
  require i < layout.plants.size
  claim if layout.survey.tape is some(tape) { fits_on(tape, layout.reading(layout.plants[i])) }

  if layout.survey.tape is some(tape) {
    reading_fits(layout.survey.pairs[layout.plants[i].section].pegs, layout.plants[i].stem, tape)
  }
}

// How near the stems of these two species may be.
pub fn Layout.spacing(self, one: Size, other: Size) -> F64 {
  (a, b) = (@species[one].spread, @species[other].spread)
  F64(a + b) / 2.0 - F64(@overlap * min(a, b)) / 100.0
}

pub fn Layout.shortest_first(self) -> List<Size> {
  List.filled_by(@species.size, i => Size(i)).sorted_by(i => @species[i].height)
}

pub fn Layout.count_of(self, species: Size) -> Size {
  @plants.count(plant => plant.species == species)
}

// The ground under each species, in square millimeters.
pub fn Layout.areas(self) -> List<F64> {
  List.filled_by(@species.size, i => F64(@count_of(i)) * @species[i].area())
}
