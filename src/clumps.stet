// Where a clump may start, and how it grows from there.
import math { tau }
import random { Rng }
import ./geometry { Bounds, Point, max_length }
import ./layout { Layout, Plant, crowds }
import ./nearby
import ./plan { Bed }
import ./scatter { Search }
import ./species { Species }

// How many directions are tried around each plant. More of them pack tighter, and take longer.
const directions = 36

// The ground is narrow where the site and the tape leave fewer of those directions than this.
const open_directions = 4

// How much longer than wide a clump would be on open ground.
const elongation = 1.5

// Fewer plants than this look like strays, and not like a clump.
const smallest_clump = 3

pub data Spot { at: Point, depth: F64 }

// Returns a scatter of the spots where this species could stand in the empty bed, back to front.
pub fn starting_spots(bed: Bed, species: Species, edit rng: Rng) -> List<Spot> {
  search = Search { site: bed.site, survey: bed.survey, species }
  area = Bounds.around(bed.site.outline.corners())
  coarse = search.scatter(area, species.spread.ceil_div(3), edit rng)

  // A plant that only just fits the bed needs a closer choice of spots, to fit among the others.
  points = if coarse.size >= 50 {
    coarse
  } else {
    search.scatter(area, species.spread.ceil_div(24), edit rng)
  }

  points.map(at => Spot { at, depth: bed.depth(at) }).sorted_by(spot => -spot.depth)
}

// Returns points all around a plant, where another of its kind would be about as close as allowed.
fn ring_around(layout: Layout, plant: Plant, edit rng: Rng) -> List<Point> {
  (stem, species) = (plant.stem, layout.species[plant.species])
  spacing = layout.spacing(plant.species, plant.species)
  first_angle = tau * rng.float()
  var ring = List<Point>()
  for i in 0..directions {
    angle = first_angle + tau * F64(i) / F64(directions)

    // The 5 mm leave room for the move to a markable spot, and the rest keeps rows from forming.
    radius = spacing * (1.0 + 0.04 * rng.float()) + 5.0
    point = Point.nearest(F64(stem.x) + radius * angle.cos(), F64(stem.y) + radius * angle.sin())
      else continue
    ring.push(point)
  }

  search = Search { site: layout.site, survey: layout.survey, species, section: plant.section }
  if is_narrow(search, ring) { spots_along(search, stem, spacing, edit rng) } else { ring }
}

fn is_narrow(search: Search, ring: [Point]) -> Bool {
  var open = 0
  for point in ring {
    if search.allows(point) { open += 1 }
    if open == open_directions { return false }
  }

  true
}

// On narrow ground, a ring may miss the way on. This finds the spots that are up to half as far
// again from the plant, nearest first.
fn spots_along(search: Search, stem: Point, spacing: F64, edit rng: Rng) -> List<Point> {
  reach = (1.5 * spacing).to_int_clamped(0, 2 * max_length)
  search.scatter(Bounds.near(stem, reach), search.species.spread.ceil_div(12), edit rng)
    .filter(spot => spacing <= spot.distance(stem) <= F64(reach))
    .sorted_by(spot => spot.distance_squared(stem))
}

// A clump is known by its first plant's index, and is in the section that's best for that plant.
fn first_of_clump(layout: Layout, stem: Point, species: Size) -> Plant {
  section = layout.survey.best_at(stem) else panic("a starting spot is within reach")
  Plant { stem, species, clump: layout.plants.size, section }
}

// Returns one more plant of the neighbor's kind, close to the point. It's in the neighbor's clump
// as far as their pair reaches. Beyond that it joins a clump that it touches, or else it starts
// `new_clump`, so that the planting runs on across a seam as if there were none.
fn plant_beside(layout: Layout, neighbor: Plant, point: Point, new_clump: Size) -> Plant? {
  // Most points are taken, and this saves the work of finding a markable spot.
  if not layout.has_room(point, neighbor.species) { return none }

  plant = if clump_to_join(layout, neighbor, point) is some(member) {
    Plant { ..member, stem: try layout.survey.markable_near(member.section, point) }
  } else {
    stem = try layout.survey.start_near(point)
    Plant { ..first_of_clump(layout, stem, neighbor.species), clump: new_clump }
  }

  if layout.has_room(plant.stem, plant.species) { plant } else { none }
}

// Returns a plant of the clump.
fn clump_to_join(layout: Layout, neighbor: Plant, point: Point) -> Plant? {
  if layout.survey.reaches(neighbor.section, point) { return neighbor }

  // A little over half a spread allows for the gaps that there are within a clump.
  reach = layout.species[neighbor.species].spread * 3 / 5
  nearby.in_any_bay(layout, point, reach, other => {
    other.species == neighbor.species and layout.survey.reaches(other.section, point)
  })
}

fn add_checked(edit layout: Layout, plant: Plant) {
  if not layout.add(plant) {
    panic("the spot is markable, and was checked against every plant")
  }
}

data Candidate { at: Point, neighbor: Plant, cost: F64 }

fn is_cheaper(a: Candidate, b: Candidate) -> Bool { a.cost < b.cost }

// The square of the distance from the start, where a step along `angle` counts for less.
fn oval_cost(start: Point, angle: F64, point: Point) -> F64 {
  (x, y) = (F64(point.x - start.x), F64(point.y - start.y))
  along = (x * angle.cos() + y * angle.sin()) / elongation
  across = y * angle.cos() - x * angle.sin()
  along * along + across * across
}

// A caller that holds some ground back passes its own `is_wanted`, which is asked about each plant
// before it's added.
pub fn always_wanted(_layout: Layout, _plant: Plant) -> Bool { true }

// Grows a new clump of up to `most` plants outward from `first`, and returns how many it planted.
// If there's no room for `least`, it plants none.
fn grow(
  edit layout: Layout,
  first: Plant,
  least: Int,
  most: Int,
  edit rng: Rng,
  is_wanted: fn(Layout, Plant) -> Bool = always_wanted,
) -> Int {
  spread = layout.species[first.species].spread
  angle = tau * rng.float()
  var candidates = Heap<Candidate>(), held_back = List<Plant>(), size = 0
  candidates.push(Candidate { at: first.stem, neighbor: first, cost: 0.0 }, is_cheaper)

  while size < most {
    candidate = candidates.pop(is_cheaper) else break
    index = layout.plants.size + held_back.size
    plant = plant_beside(layout, candidate.neighbor, candidate.at, index) else continue
    if held_back.any(other => crowds(plant.stem, spread, other.stem, spread, layout.overlap)) {
      continue
    }

    if not is_wanted(layout, plant) { continue }
    held_back.push(plant)
    size += 1
    if size >= least {
      for ready in held_back { add_checked(edit layout, ready) }
      held_back.clear()
    }

    for at in ring_around(layout, plant, edit rng) {
      candidates.push(
        Candidate { at, neighbor: plant, cost: oval_cost(first.stem, angle, at) },
        is_cheaper,
      )
    }
  }

  if size >= least { size } else { 0 }
}

// Adds more of this plant's kind, in any gaps that are right beside it. Returns how many.
fn fill_gaps_beside(
  edit layout: Layout,
  plant: Plant,
  edit rng: Rng,
  is_wanted: fn(Layout, Plant) -> Bool = always_wanted,
) -> Int {
  var count = 0
  for point in ring_around(layout, plant, edit rng) {
    added = plant_beside(layout, plant, point, layout.plants.size) else continue
    if not is_wanted(layout, added) { continue }
    add_checked(edit layout, added)
    count += 1
  }

  count
}

// Clumps vary by up to a third from their usual size.
pub fn clump_size(species: Species, edit rng: Rng) -> Int {
  usual = species.clump_size
  rng.between(usual - usual / 3, usual + usual / 3)
}

// Plants a clump of up to `most` plants at a free spot, even if there's room for only one, and
// returns how many it planted.
pub fn plant_allowing_strays(
  edit layout: Layout,
  spot: Point,
  species: Size,
  most: Int,
  edit rng: Rng,
  is_wanted: fn(Layout, Plant) -> Bool = always_wanted,
) -> Int {
  grow(edit layout, first_of_clump(layout, spot, species), 1, most, edit rng, is_wanted)
}

// The same, but where there's room for only one or two, it plants them only if they can join a
// clump of their kind, or have that part of the bay to themselves.
pub fn plant_avoiding_strays(
  edit layout: Layout,
  spot: Point,
  species: Size,
  most: Int,
  edit rng: Rng,
  is_wanted: fn(Layout, Plant) -> Bool = always_wanted,
) -> Int {
  first = first_of_clump(layout, spot, species)
  size = grow(edit layout, first, min(smallest_clump, most), most, edit rng, is_wanted)
  if size > 0 { return size }

  reach = layout.species[species].spread
  if nearby.in_any_bay(layout, spot, 3 * reach / 4, other => other.species == species)
      is some(member) {
    joined = fill_gaps_beside(edit layout, member, edit rng, (now, plant) => {
      plant.stem.distance(spot) < F64(reach) and is_wanted(now, plant)
    })

    if joined > 0 { return joined }
  }

  if nearby.in_same_bay(layout, spot, species, reach, _ => true) is not none { return 0 }
  plant_allowing_strays(edit layout, spot, species, most, edit rng, is_wanted)
}
