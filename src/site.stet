// The fixed features of a bed, and the rules about where they let a plant go.
import ./bend { Bend, bends_along }
import ./geometry {
  Length, Point, Polygon, Segment, circle_is_on_one_side, circles_are_near, edges_stay_outside,
  is_in_circle, is_inside, margin_is_kept, segments_through, stays_outside,
}
import ./species { Spread }

// A path: the ground within half its width of a stretch of its center line, and the outer corner of
// each bend.
pub type Walkway {
  pub readonly width: Length,
  pub readonly stretches: List<Segment>,
  pub readonly bends: List<Bend>,
  pub readonly line_number: Int,
}

pub fn Walkway.new(width: Length, center_line: [Point], line_number: Int) -> Walkway {
  Walkway {
    width,
    stretches: segments_through(center_line),
    bends: bends_along(center_line, width),
    line_number,
  }
}

// `place` counts the heads on its line of the plan, from 1.
pub data Sprinkler { at: Point, clearance: Length, line_number: Int, place: Int }

pub data SightLine { area: Polygon, height_limit: Length, line_number: Int }

pub data Site {
  outline: Polygon,
  paths: List<Walkway> = [],
  sprinklers: List<Sprinkler> = [],
  sight_lines: List<SightLine> = [],
}

pub spec fn stays_in_bed(site: Site, stem: Point, spread: Int) -> Bool {
  is_inside(site.outline, stem) and edges_stay_outside(site.outline, stem, spread)
}

// Every point of the center line is at least half the spread and half the width from the stem, and
// the spread is outside every corner.
pub spec fn keeps_off_path(path: Walkway, stem: Point, spread: Int) -> Bool {
  (every stretch in path.stretches { stays_outside(stretch, stem, spread + path.width) })
    and every bend in path.bends {
      not is_inside(bend.kept_clear, stem) and edges_stay_outside(bend.kept_clear, stem, spread)
    }
}

pub spec fn keeps_off_paths(site: Site, stem: Point, spread: Int) -> Bool {
  every path in site.paths { keeps_off_path(path, stem, spread) }
}

pub spec fn keeps_off_sprinklers(site: Site, stem: Point, spread: Int) -> Bool {
  every sprinkler in site.sprinklers {
    x = 2 * (stem.x - sprinkler.at.x)
    y = 2 * (stem.y - sprinkler.at.y)
    x * x + y * y >= (spread + 2 * sprinkler.clearance) * (spread + 2 * sprinkler.clearance)
  }
}

pub spec fn keeps_sight_lines_open(site: Site, stem: Point, spread: Int, height: Int) -> Bool {
  every sight_line in site.sight_lines {
    if height > sight_line.height_limit {
      not is_inside(sight_line.area, stem) and edges_stay_outside(sight_line.area, stem, spread)
    }
  }
}

pub spec fn suits_site(site: Site, stem: Point, spread: Int, height: Int) -> Bool {
  stays_in_bed(site, stem, spread)
    and keeps_off_paths(site, stem, spread)
    and keeps_off_sprinklers(site, stem, spread)
    and keeps_sight_lines_open(site, stem, spread, height)
}

// The rules above look at a stem and at edges. This is what they mean for any bit of ground that's
// under the plant's leaves.
pub proof fn leaves_do_no_harm(
  site: Site,
  stem: Point,
  spread: Spread,
  height: Length,
  leaf: Point,
) {
  require suits_site(site, stem, spread, height), is_in_circle(leaf, stem, spread)

  // It's in the bed.
  claim is_inside(site.outline, leaf) by {
    // No edge comes between the stem and the leaf.
    circle_is_on_one_side(site.outline, stem, spread, leaf)
  }

  // It's on no path, corners included, and in no sprinkler's clearance.
  claim every path in site.paths {
    every stretch in path.stretches { stays_outside(stretch, leaf, path.width) }
  } by {
    margin_is_kept(stretch, stem, spread, leaf, path.width)
  }

  claim every path in site.paths {
    every bend in path.bends { not is_inside(bend.kept_clear, leaf) }
  } by {
    circle_is_on_one_side(bend.kept_clear, stem, spread, leaf)
  }

  claim every sprinkler in site.sprinklers {
    not is_in_circle(leaf, sprinkler.at, 2 * sprinkler.clearance)
  } by {
    circles_are_near(stem, spread, sprinkler.at, 2 * sprinkler.clearance, leaf)
  }

  // It's in no sight line that the plant is too tall for.
  claim every sight_line in site.sight_lines {
    height <= sight_line.height_limit or not is_inside(sight_line.area, leaf)
  } by {
    // None of its edges comes between the stem and the leaf.
    circle_is_on_one_side(sight_line.area, stem, spread, leaf)
  }
}

pub table Harm      | phrase: Str {
  leaves_bed        | "leave the bed"
  crosses_path      | "cross a path"
  covers_sprinkler  | "cover a sprinkler"
  blocks_sight_line | "block a sight line"
}

// The first rule that a plant of this full-grown size would break here, leaving other plants aside.
pub fn Site.harm_from(self, stem: Point, spread: Spread, height: Length) -> Harm? {
  claim (result is none) == suits_site(self, stem, spread, height)

  if not @outline.surrounds_circle(stem, spread) { return :leaves_bed }
  if not @paths.all(path => path.is_clear_of(stem, spread)) { return :crosses_path }
  if not @sprinklers.all(head => head.is_clear_of(stem, spread)) { return :covers_sprinkler }
  if @sight_lines.any(area => area.is_blocked_by(stem, spread, height)) {
    return :blocks_sight_line
  }

  none
}

// Whether a plant of this full-grown size may stand here, leaving other plants aside.
pub fn Site.allows(self, stem: Point, spread: Spread, height: Length) -> Bool {
  claim result == suits_site(self, stem, spread, height)

  @harm_from(stem, spread, height) is none
}

// Whether no path, sprinkler or edge of the bed pinches the straight way between two stems to less
// than about this width.
pub fn Site.has_passage(self, from: Point, to: Point, width: Spread) -> Bool {
  length = from.distance_squared(to).isqrt()
  if length <= max(width / 4, 1) { return true }

  // In open ground, one wide circle holds the whole way.
  middle = Point { x: (from.x + to.x) / 2, y: (from.y + to.y) / 2 }
  if Spread.of(width + length) is some(whole) and @allows(middle, whole, height: 0) { return true }
  @allows(middle, width, height: 0)
    and @has_passage(from, middle, width)
    and @has_passage(middle, to, width)
}

fn Walkway.is_clear_of(self, stem: Point, spread: Spread) -> Bool {
  claim result == keeps_off_path(self, stem, spread)

  @stretches.all(stretch => stretch.misses_circle(stem, spread + @width))
    and @bends.all(bend => bend.kept_clear.misses_circle(stem, spread))
}

fn Sprinkler.is_clear_of(self, stem: Point, spread: Spread) -> Bool {
  diameter = spread + 2 * @clearance
  4 * @at.distance_squared(stem) >= diameter * diameter
}

fn SightLine.is_blocked_by(self, stem: Point, spread: Spread, height: Length) -> Bool {
  height > @height_limit and not @area.misses_circle(stem, spread)
}

// A feature reaches a bed if they have any point in common, even one on the outline.
pub fn Walkway.reaches(self, outline: Polygon) -> Bool {
  // A corner can't be wholly inside the bed unless its stretches reach it too.
  @stretches.any(stretch => outline.meets_strip(stretch, @width))
    or @bends.any(bend => bend.meets_any(outline.edges))
}

pub fn Sprinkler.reaches(self, outline: Polygon) -> Bool {
  outline.meets_strip(Segment { from: @at, to: @at }, 2 * @clearance)
}

pub fn SightLine.reaches(self, outline: Polygon) -> Bool { outline.meets(@area) }
