// What the search asks about the plants around a spot. No rule depends on the answers.
import ./geometry { Length, Point }
import ./grid { Square }
import ./layout { Layout, Plant }
import ./plan { Bed }

// Returns a plant that matches, and whose leaves come within `reach` of the point. It may be across
// a path.
pub fn in_any_bay(
  layout: Layout,
  point: Point,
  reach: Length,
  matches: fn(Plant) -> Bool,
) -> Plant? {
  for index in layout.grid.near(Square { center: point, reach }) {
    plant = layout.plants[index]
    diameter = 2 * reach + layout.species[plant.species].spread
    if 4 * plant.stem.distance_squared(point) <= diameter * diameter and matches(plant) {
      return plant
    }
  }

  none
}

// The same, but only among the plants that would share a bay with one of this species at the spot.
pub fn in_same_bay(
  layout: Layout,
  spot: Point,
  species: Size,
  reach: Length,
  matches: fn(Plant) -> Bool,
) -> Plant? {
  in_any_bay(
    layout,
    spot,
    reach,
    plant => matches(plant) and shares_bay(layout, spot, species, plant),
  )
}

// Whether nothing cuts a plant of this species at the spot off from the other one.
pub fn shares_bay(layout: Layout, spot: Point, species: Size, other: Plant) -> Bool {
  width = min(layout.species[species].spread, layout.species[other.species].spread)
  layout.site.has_passage(spot, other.stem, width)
}

// Whether a plant of over twice the height stands close in front of this spot. A hole behind the
// shrubs is better left to mulch, but a sight line is seen from the driveway.
pub fn is_hidden(layout: Layout, bed: Bed, spot: Point, species: Size) -> Bool {
  if bed.site.sight_lines.any(sight_line => sight_line.area.encloses(spot)) { return false }

  own = layout.species[species]
  widest = layout.species.filter(other => other.towers_over(own)).map(other => other.spread).max()
    else return false
  edge = bed.viewing_edges.min_by(edge => edge.segment.distance(spot))
    else panic("a bed has a viewing edge")

  // This looks toward the viewing edge, in quarters of the widest such plant's spread. It starts
  // half a spread ahead, to pass over one that's only beside the spot. It stops a spread later,
  // which is about where the next one would stand if there were a gap straight in front.
  for quarters in 2..=6 {
    ahead = edge.segment.approach(spot, F64(own.spread + quarters * widest / 4)) else break
    tall =
      in_any_bay(layout, ahead, own.spread, other => layout.species[other.species].towers_over(own))
    if tall is not none { return true }
  }

  false
}
