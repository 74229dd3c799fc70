// Plants the ground that's left once each species has had its share. It goes to the shortest plant
// that fits, since that hides nothing. All that stays bare is a small hole behind much taller
// plants, and a gap among shorter ones where a tall one would stick up.
import random { Rng }
import ./clumps { Spot, clump_size, plant_allowing_strays, plant_avoiding_strays }
import ./geometry { Bounds, Point, max_length }
import ./grid { Grid, Square }
import ./layout { Layout, Plant }
import ./nearby { is_hidden, shares_bay }
import ./plan { Bed }
import ./scatter { Search, one_spot_side }

// A plant that fits with 5 cm to spare has to be found. Looking for less leaves a choice of spots
// that the tape leads to.
const margin = 30

// A stem in a small hole is within 50 cm of a spread. This allows for the move to a markable spot,
// which is under 3 cm.
const small_hole = 470

// Ground that's within this many millimeters of a shorter plant's spread is among its kind, however
// narrow it is.
const beside_shorter = 470

// One species' turn at the leftovers, which comes after those of all that are shorter.
data Turn {
  bed: read Bed,
  species: Size,
  shortest_first: [Size],

  // If the species may stick up, this has the ground around each plant that was there before the
  // turn. If the turn's own plants counted, each would let in the next, and they could creep
  // through the gaps to the front.
  settled: read Grid,
}

// `spots` has each species' starting spots.
pub fn plant_leftovers(edit layout: Layout, bed: Bed, spots: [List<Spot>], edit rng: Rng) {
  shortest_first = layout.shortest_first()
  narrowest = layout.species.map(kind => kind.spread).min() else panic("a bed has a mix")
  var settled = Grid(2 * (narrowest + beside_shorter))
  for species in shortest_first {
    if may_stick_up(layout, species) {
      for plant in layout.plants[settled.squares.size..] {
        settled.add(ground_around(layout, plant))
      }
    }

    turn = Turn { bed, species, shortest_first, settled }
    for spot in spots[species] {
      if not layout.has_room(spot.at, species) { continue }
      taker = turn.taker_at(layout, spot.at) else continue
      if turn.is_small_hole(layout, spot.at, 0, taker) { continue }
      turn.plant_at_least_one(edit layout, spot.at, taker, edit rng)
    }

    turn.search(edit layout, Bounds.around(bed.site.outline.corners()), edit rng)
  }
}

// The species that gets the ground at a spot where this one has room, or none if it's a gap among
// shorter plants.
fn Turn.taker_at(self, layout: Layout, spot: Point) -> Size? {
  if may_stick_up(layout, @species) and @is_among_shorter(layout, spot) { return none }
  try @shortest_first.first_where(species => layout.has_room(spot, species))
}

fn Turn.wants(self, layout: Layout, plant: Plant) -> Bool {
  @taker_at(layout, plant.stem) == plant.species
}

// Whether the spot is hidden, and all within the radius is close to another kind of plant in its
// own bay. A clump may run on into such a hole, but none starts there.
fn Turn.is_small_hole(self, layout: Layout, spot: Point, radius: Int, taker: Size) -> Bool {
  if radius >= small_hole or not is_hidden(layout, @bed, spot, taker) { return false }
  reach = small_hole - radius
  nearby.in_same_bay(layout, spot, @species, reach, other => other.species != taker) is not none
}

// Starting spots are too far apart to find every gap. This halves the area, drops each part that
// has no room, and plants what remains, even with a clump of one.
fn Turn.search(self, edit layout: Layout, area: Bounds, edit rng: Rng) {
  if not @may_have_room(layout, area) { return }

  // One spot speaks for a part that's too small to have stems in two bays.
  (middle, across) = area.circle_around()
  if 2 * across <= layout.species[@species].spread + 2 * margin
      and layout.survey.start_near(middle) is some(spot)
      and layout.has_room(spot, @species) {
    taker = @taker_at(layout, spot) else return
    if @is_small_hole(layout, spot, across.ceil_div(2), taker) { return }
    @plant_at_least_one(edit layout, spot, taker, edit rng)
    @search(edit layout, area, edit rng)
  } else if area.longer_side() > one_spot_side {
    (first, second) = area.halves(1)
    @search(edit layout, first, edit rng)
    @search(edit layout, second, edit rng)
  }
}

// Strays are better than bare ground here, and `search` relies on the spot being taken.
fn Turn.plant_at_least_one(self, edit layout: Layout, spot: Point, taker: Size, edit rng: Rng) {
  most = clump_size(layout.species[taker], edit rng)
  clumped = plant_avoiding_strays(edit layout, spot, taker, most, edit rng, (now, plant) => {
    @wants(now, plant)
  })

  if clumped > 0 { return }
  strays = plant_allowing_strays(edit layout, spot, taker, most, edit rng, (now, plant) => {
    @wants(now, plant)
  })

  if strays == 0 { panic("the spot is free, and wanted") }
}

// This is false only if no stem in the area would have the margin all round.
fn Turn.may_have_room(self, layout: Layout, area: Bounds) -> Bool {
  kind = layout.species[@species]
  empty_bed = Search { site: layout.site, survey: layout.survey, species: kind }
  if not empty_bed.may_have_room(area, margin) { return false }

  (middle, across) = area.circle_around()
  nearby.in_any_bay(layout, middle, max(kind.spread - across, 0) / 2, other => {
    other.stem.distance(middle) + F64(across) / 2.0
      < layout.spacing(@species, other.species) + F64(margin)
  }) is none
}

// Only a wider plant leaves gaps that this one fits and it doesn't.
fn may_stick_up(layout: Layout, species: Size) -> Bool {
  own = layout.species[species]
  layout.species.any(other => own.is_clearly_taller(other) and other.spread > own.spread)
}

// Even in a square corner, a gap that's too small for another of its kind ends within this.
fn ground_around(layout: Layout, plant: Plant) -> Square {
  spread = layout.species[plant.species].spread
  Square { center: plant.stem, reach: min(7 * spread / 4 + beside_shorter, max_length) }
}

fn distance_to_leaves(layout: Layout, plant: Plant, spot: Point) -> F64 {
  plant.stem.distance(spot) - F64(layout.species[plant.species].spread) / 2.0
}

// Whether the nearest plant in this spot's bay is clearly shorter, and this is one of the gaps that
// its kind leaves.
fn Turn.is_among_shorter(self, layout: Layout, spot: Point) -> Bool {
  around = @settled.near(Square { center: spot, reach: 0 })
    .filter(i => layout.plants[i].stem.distance(spot) <= F64(@settled.squares[i].reach))
    .map(i => layout.plants[i])
    .sorted_by(plant => distance_to_leaves(layout, plant, spot))
  nearest = around.first_where(plant => shares_bay(layout, spot, @species, plant)) else return false
  shorter = layout.species[nearest.species]
  if not layout.species[@species].is_clearly_taller(shorter) { return false }
  if distance_to_leaves(layout, nearest, spot) <= F64(beside_shorter) { return true }

  // Ground that would be too narrow for them even in the empty bed is no gap of theirs.
  empty_bed = Search { site: layout.site, survey: layout.survey, species: shorter }
  empty_bed.has_spot_in(Bounds.near(spot, 3 * shorter.spread / 4))
}
