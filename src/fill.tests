import ./geometry { Length, Polygon, Segment }
import ./helpers {
  at, one_pair, pair, part, plain_bed, rectangle, survey_of, turned, turned_polygon,
}
import ./pegs { Pegs }
import ./plan { ViewingEdge }
import ./site { SightLine, Site, Walkway }
import ./survey { Tape }

// The mix is in no order of height.
fn border(seed: Int) -> Bed {
  mix = [part(35, 500, 700), part(30, 900, 1600), part(35, 350, 200)]
  Bed { ..plain_bed(9000, 4500, mix), seed }
}

fn mean_y(layout: Layout, species: Size) -> Int {
  own = layout.plants.filter(plant => plant.species == species)
  own.sum(plant => plant.stem.y) / own.size
}

test "a border is well covered, in the shares asked for, with taller plants farther back" {
  bed = border(each(1..=4))
  layout = fill(bed, 10)
  got = layout.areas()
  expect got.sum() > 0.7 * 9000.0 * 4500.0
  for i, ingredient in bed.mix {
    expect (100.0 * got[i] / got.sum() - F64(ingredient.share)).abs() < 3.0
  }

  expect mean_y(layout, 1) > mean_y(layout, 0) + 800
  expect mean_y(layout, 0) > mean_y(layout, 2) + 800
}

// A square that's viewed from this many of its sides, with some tall plants among the short ones.
fn viewed_square(sides: Size, seed: Int) -> Bed {
  plain = plain_bed(6000, 6000, [part(80, 400, 200), part(20, 600, 1500)])
  edges = plain.site.outline.edges[..sides].map(segment => ViewingEdge { segment, line_number: 1 })
  Bed { ..plain, viewing_edges: edges, seed }
}

test "an island that's viewed from all around has its tall plants in the middle" {
  var good = 0
  for seed in 1..=12 {
    tall = fill(viewed_square(4, seed), 0).plants.filter(plant => plant.species == 1)
    expect tall.size > 10

    // A tall plant against the edge would be 2.7 m or more from the center.
    expect tall.all(plant => plant.stem.distance(at(3000, 3000)) <= 2500.0)
    if tall.all(plant => plant.stem.distance(at(3000, 3000)) < 2200.0) { good += 1 }
  }

  expect good >= 9
}

// Clumps interlock, so a few pairs are out of order. One seed says little, so this adds up several.
test "a tall plant is seldom nearer than a short one, from however many sides the bed is viewed" {
  sides = each(1..=4)
  var pairs = 0, out_of_order = 0
  for seed in 1..=6 {
    bed = viewed_square(sides, seed)
    plants = fill(bed, 0).plants
    short = plants.filter(plant => plant.species == 0).map(plant => bed.depth(plant.stem))
    for tall in plants.filter(plant => plant.species == 1).map(plant => bed.depth(plant.stem)) {
      pairs += short.size
      out_of_order += short.count(depth => depth > tall)
    }
  }

  expect 100 * out_of_order < 7 * pairs
}

test "plants stand in clumps of one species, each touching another of its clump" {
  layout = fill(border(1), 10)
  clumps = layout.plants.group_by(plant => plant.clump)
  expect layout.plants.size > 4 * clumps.size
  for _, clump in clumps {
    reach = 1.05 * F64(layout.species[clump[0].species].spread)
    for i, plant in clump {
      expect plant.species == clump[0].species
      expect i == 0 or clump[..i].any(other => other.stem.distance(plant.stem) < reach)
    }
  }
}

test "the same seed gives the same layout, and another gives a new one" {
  expect fill(border(1), 10).plants == fill(border(1), 10).plants
  expect fill(border(1), 10).plants != fill(border(2), 10).plants
}

test "a sight line at the back is planted with what's low enough" {
  var bed = border(1)
  bed.site.sight_lines.push(SightLine {
    area: rectangle(at(0, 2500), at(2500, 4500)),
    height_limit: 600,
    line_number: 1,
  })

  inside = fill(bed, 10).plants.filter(plant => plant.stem.x < 2500 and plant.stem.y > 2500)
  expect inside.size > 25 and inside.all(plant => plant.species == 2)
}

test "a species that fits nowhere leaves its ground to the others" {
  layout = fill(plain_bed(4000, 1500, [part(70, 2000, 3000), part(30, 400, 300)]), 0)
  expect layout.count_of(0) == 0 and layout.count_of(1) >= 24
}

test "a tiny bed gets the one plant that fits, or none" {
  expect fill(plain_bed(450, 450, [part(100, 400, 300)]), 0).plants.size == 1
  expect fill(plain_bed(390, 390, [part(100, 400, 300)]), 0).plants.is_empty()
}

test "a narrow strip is planted from end to end" {
  expect fill(plain_bed(10_000, 450, [part(100, 400, 300)]), 0).plants.size >= 20
}

test "a strip that's just as wide as its plant is planted from end to end" {
  strip = plain_bed(10_000, each(500, 502, 505), [part(100, 500, 300)])
  expect fill(strip, 0).plants.size >= 14
}

type Usual = Int where 300 <= it <= 1200
type Slack = Int where 8 <= it <= 100
type Degrees = Int where 0 <= it < 360
type Limit = outline | path | sight_line

// The bed has an open end that's 4 plants square, and an arm that's 20 plants long.
test "narrow ground is planted, whatever its direction and whatever makes it narrow" (
  spread: Usual,
  slack: Slack,
  degrees: Degrees,
  limit: Limit,
  seed: u8,
) {
  (width, open, length) = (spread + slack, 4 * spread, 20 * spread)
  var site = Site {
    outline: turned_polygon(degrees, [(-open, 0), (length, 0), (length, open), (-open, open)]),
  }

  match limit {
    :outline => site.outline = turned_polygon(degrees, [
      (-open, 0),
      (length, 0),
      (length, width),
      (0, width),
      (0, open),
      (-open, open),
    ])
    :path => {
      (from, to) = (turned(degrees, 0, width + open), turned(degrees, length, width + open))
      site.paths.push(Walkway(2 * open, [from, to], line_number: 1))
    }
    :sight_line => {
      area = turned_polygon(degrees, [(0, width), (length, width), (length, open), (0, open)])
      site.sight_lines.push(SightLine { area, height_limit: 0, line_number: 1 })
    }
  }

  survey = one_pair(turned(degrees, 0, -length / 2), turned(degrees, length, -length / 2))
  bed = Bed { ..plain_bed(1, 1, [part(100, spread, 300)]), site, survey, seed }
  arm = Segment { from: at(0, 0), to: turned(degrees, length, 0) }
  expect fill(bed, 0).plants.count(plant => arm.dot(plant.stem) > 0) >= 14
}

test "a tall, thin plant isn't used to fill gaps along the front" {
  layout = fill(plain_bed(8000, 3000, [part(30, 200, 1500), part(70, 450, 200)]), 10)
  expect layout.plants.all(plant => plant.species == 1 or plant.stem.y > 1000)
}

test "a wide plant isn't crowded out by the taller ones that go in before it" {
  layout = fill(plain_bed(6000, 3000, [part(70, 400, 1500), part(30, 2500, 500)]), 0)
  expect layout.count_of(1) == 1
}

test "a low plant that's far wider than the bed doesn't slow the others down" {
  mix = [part(40, 100_000_000, 10), part(30, 500, 100), part(30, 200, 900)]
  layout = fill(plain_bed(3000, 2000, mix), 0)
  expect layout.count_of(0) == 0 and layout.count_of(1) > 0 and layout.count_of(2) > 0
}

type Far = Int where 1_000_000 <= it <= 2_000_000

// The work that a bed takes has to follow its ground, and not the rectangle around it, which here
// is thousands of times as large. This fails by running out of time.
test "a small bed with a long, thin spike is quick to fill" (
  x: Far,
  y: Far,
  is_westward: Bool,
  spread: Usual,
  other_fits: Bool,
) {
  side = if is_westward { -1 } else { 1 }
  corners: List<(Int, Int)> = [(0, 0), (2000, 0), (2000, 1990), (x, y), (1990, 2000), (0, 2000)]
  outline = Polygon.through(corners.map(((east, north)) => at(side * east, north)))
    else panic("it doesn't cross itself")
  mix = [part(50, spread, 500), part(50, if other_fits { 400 } else { 2100 }, 500)]
  layout = fill(Bed { ..plain_bed(2000, 2000, mix), site: Site { outline } }, 0)
  expect layout.count_of(0) > 0
}

// The bed is a kilometer square, so this also fails by running out of time.
test "only the ground within the tape's reach is searched and planted, in the shares asked for" {
  survey = survey_of(8000, [pair(500, -1, 504, -1)])
  bed = Bed { ..plain_bed(1_000_000, 1_000_000, border(1).mix), survey }
  layout = fill(bed, 10)
  expect layout.plants.all(plant => survey.pegs.all(peg => peg.distance(plant.stem) <= 8000.0))

  // The pair reaches 57 square meters of it.
  got = layout.areas()
  expect got.sum() > 0.7 * 57_000_000.0
  for i, ingredient in bed.mix {
    expect (100.0 * got[i] / got.sum() - F64(ingredient.share)).abs() < 5.0
  }
}

test "a tape that reaches everywhere doesn't change the layout" {
  taped = Bed { ..border(1), survey: survey_of(30_000, [pair(0, -2, 9, -2)]) }
  expect fill(taped, 10).plants == fill(border(1), 10).plants
}

// Pairs that are `step` millimeters wide stand end to end, a little in front of a 24 m bed.
fn pegged(bed: Bed, step: Int, tape: Tape?) -> Bed {
  pairs =
    List.filled_by(24_000 / step, i => Pegs { a: at(step * i, -500), b: at(step * (i + 1), -500) })
  Bed { ..bed, survey: survey_of(tape, pairs) }
}

// The first tape only just reaches the back corners of each section.
test "a bed in sections is as full as one that isn't, along the seams too, and in whole clumps" {
  whole = plain_bed(24_000, 2000, border(1).mix)
  tape: Tape? = each(3910, 5000, none)
  layout = fill(pegged(Bed { ..whole, seed: each(1..=3) }, 3000, tape), 10)
  expect layout.plants.group_by(plant => plant.section).size == 8
  got = layout.areas()
  expect got.sum() > 0.97 * fill(whole, 10).areas().sum()
  for i, ingredient in whole.mix {
    expect (100.0 * got[i] / got.sum() - F64(ingredient.share)).abs() < 3.0
  }

  // The bed is too shallow for the widest plant's stem to go far back, so this goes by the far
  // sides.
  far_sides = [2, 0, 1].map(i => mean_y(layout, i) + layout.species[i].spread / 2)
  expect far_sides.is_sorted()

  // Half of the ground is within 75 cm of a seam.
  near_seams = layout.plants.filter(plant => (plant.stem.x + 750) % 3000 < 1500)
  expect near_seams.sum(plant => layout.species[plant.species].area()) > 0.42 * got.sum()
  expect layout.plants.size > 4 * layout.plants.group_by(plant => plant.clump).size
}

test "a strip is planted from end to end, even if no section has room for a clump" {
  strip = plain_bed(24_000, each(505, 560), [part(100, 500, 300)])
  plants = fill(pegged(strip, 1000, 1300), 0).plants
  expect 10 * plants.size >= 9 * fill(strip, 0).plants.size
}
