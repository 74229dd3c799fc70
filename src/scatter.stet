// Finds spots where a species could stand in the empty bed.
import random { Rng }
import ./geometry { Bounds, Length, Point, max_length }
import ./site { Site }
import ./species { Species }
import ./survey { Survey }

// Any point of a square this small is moved to the markable spot that's in it, if there is one.
pub const one_spot_side = 3

// A search for more of a clump has its `section`, whose pair is used wherever it reaches.
pub data Search {
  site: read Site,
  survey: read Survey,
  species: read Species,
  section: Size? = none,
}

// Returns a markable spot for each square of a lattice that has one. It halves the area until it's
// down to such squares, and drops each part that has no room, so a long verge costs no more than a
// compact bed.
pub fn Search.scatter(self, area: Bounds, step: Int, edit rng: Rng) -> List<Point> {
  require step > 0

  if area.longer_side() <= step {
    return if @spot_in(area, edit rng) is some(spot) { [spot] } else { [] }
  }

  if not @may_have_room(area) { return [] }
  (first, second) = area.halves(step)
  @scatter(first, step, edit rng) + @scatter(second, step, edit rng)
}

pub fn Search.allows(self, stem: Point) -> Bool {
  @site.allows(stem, @species.spread, @species.height) and @survey.may_reach_near(stem, 0)
}

// A random point will usually do, but in a narrow place only a thin line of them has room.
fn Search.spot_in(self, area: Bounds, edit rng: Rng) -> Point? {
  point = Point { x: rng.between(area.low.x, area.high.x), y: rng.between(area.low.y, area.high.y) }

  if @markable_near(point) is some(spot) and @allows(spot) { return spot }
  if area.longer_side() <= one_spot_side or not @may_have_room(area) { return none }
  (first, second) = area.halves(1)
  @spot_in(first, edit rng) else @spot_in(second, edit rng)
}

// The seed is fixed, though any would do, so that asking twice gives the same answer and uses up
// none of the bed's random numbers.
pub fn Search.has_spot_in(self, area: Bounds) -> Bool {
  var rng = random.new(0)
  @spot_in(area, edit rng) is not none
}

fn Search.markable_near(self, point: Point) -> Point? {
  if @section is some(section) and @survey.reaches(section, point) {
    return @survey.markable_near(section, point)
  }

  @survey.start_near(point)
}

// This is false only if no stem can stand in the area, with this margin around its spread.
pub fn Search.may_have_room(self, area: Bounds, margin: Length = 0) -> Bool {
  (middle, across) = area.circle_around()
  if not @survey.may_reach_near(middle, across.ceil_div(2)) { return false }
  width = min(@species.spread + 2 * margin, max_length)
  if across >= width { return not @site.outline.misses_circle(middle, across) }

  // Wherever in the area it stood, the plant and its margin would cover this smaller circle.
  @site.allows(middle, width - across, @species.height)
}
