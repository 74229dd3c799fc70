// What a filled bed may leave bare, and which plants get its spare ground. These tests look only at
// the finished layout.
import random { Rng }
import ./fill { fill }
import ./geometry { Bounds, Point, Polygon }
import ./helpers { at, one_pair, part, plain_bed, rectangle, survey_of, turned, turned_polygon }
import ./layout { Layout, Plant }
import ./pegs { Pegs }
import ./plan { Bed, Ingredient }
import ./site { SightLine, Site, Sprinkler, Walkway }

// A rectangle with its pegs this far in front of it.
fn rectangular_bed(width: Int, depth: Int, setback: Int, mix: [Ingredient], seed: Int) -> Bed {
  survey = one_pair(at(0, -setback), at(width, -setback))
  Bed { ..plain_bed(width, depth, mix), survey, seed }
}

fn distance_to_spread(layout: Layout, plant: Plant, point: Point) -> F64 {
  plant.stem.distance(point) - F64(layout.species[plant.species].spread) / 2.0
}

// The stems where one more of this species would fit, with 5 cm to spare all round.
fn openings(layout: Layout, species: Size) -> List<Point> {
  own = layout.species[species]
  area = Bounds.around(layout.site.outline.corners())
  var found = List<Point>()
  for x in area.low.x..area.high.x by 40 {
    column = layout.plants.filter(plant => {
      (plant.stem.x - x).abs() < (own.spread + layout.species[plant.species].spread) / 2 + 51
    })

    for y in area.low.y..area.high.y by 40 {
      stem = at(x, y)
      is_crowded = column.any(plant => {
        allowed = layout.overlap * min(own.spread, layout.species[plant.species].spread)
        distance_to_spread(layout, plant, stem)
          < F64(own.spread) / 2.0 + 50.0 - F64(allowed) / 100.0
      })

      if not is_crowded
          and layout.site.allows(stem, own.spread + 100, own.height)
          and layout.survey.best_at(stem) is not none
          and layout.survey.pegs.all(peg => peg.distance(stem) >= 100.0) {
        found.push(stem)
      }
    }
  }

  found
}

// One to four plants, in no order of spread or height.
fn any_mix(edit rng: Rng) -> List<Ingredient> {
  var mix = List<Ingredient>(), left = 100
  for others in reverse 0..rng.between(1, 4) {
    share = if others == 0 { left } else { rng.between(1, left - others) }
    left -= share
    spread = rng.between(200, if rng.chance(0.3) { 3000 } else { 900 })
    mix.push(part(share, spread, rng.between(100, if rng.chance(0.5) { 4000 } else { 600 })))
  }

  mix
}

fn anywhere(width: Int, depth: Int, edit rng: Rng) -> Point {
  at(rng.between(0, width), rng.between(0, depth))
}

// It may have a notch in its back, paths, sprinklers, a sight line, poor pegs and a short tape.
fn any_layout(seed: Int) -> Layout {
  var rng = random.new(seed)
  (width, depth) = (rng.between(2000, 10_000), rng.between(1000, 7000))
  var bed = rectangular_bed(width, depth, rng.between(-500, 6000), any_mix(edit rng), seed)
  notch = at(rng.between(1, width - 1), rng.between(depth / 4, depth))
  bed.site.outline = Polygon.through([
    at(0, 0),
    at(width, 0),
    at(width, depth),
    notch,
    at(0, depth),
  ]) else panic("it doesn't cross itself")
  for _ in 0..rng.below(3) {
    line: List<Point> = [
      at(0, rng.between(0, depth)),
      anywhere(width, depth, edit rng),
      at(width, rng.between(0, depth)),
    ]
    bed.site.paths.push(Walkway(rng.between(0, 1000), line, line_number: 1))
  }

  for place in 0..rng.below(4) {
    head = anywhere(width, depth, edit rng)
    bed.site.sprinklers.push(Sprinkler {
      at: head,
      clearance: rng.between(0, 400),
      line_number: 1,
      place,
    })
  }

  if rng.chance(0.3) {
    area = rectangle(at(-1, -1), anywhere(width, depth, edit rng))
    bed.site.sight_lines.push(SightLine { area, height_limit: 600, line_number: 1 })
  }

  if rng.chance(0.3) {
    middle = at(width / 2, rng.between(-2000, depth))
    pairs: List<Pegs> = [
      Pegs { a: at(0, -1000), b: middle },
      Pegs { a: middle, b: at(width, -1000) },
    ]
    bed.survey = survey_of(10 * rng.between(400, 900), pairs)
  }

  fill(bed, [0, 0, 10, 50][rng.below(4)])
}

test "verbenas stay off the front of a border that has junipers and lavender" {
  mix = [part(40, 300, 1500), part(30, 450, 500), part(30, 900, 300)]
  layout = fill(rectangular_bed(20_000, 8000, 6000, mix, each(1..=10)), 0)
  expect layout.plants.all(plant => plant.species != 0 or plant.stem.y - 150 > 3000)
}

// The tall plant's share fits in the back half of the bed, so any in the front quarter took a gap.
test "a tall plant never gets the gaps that wider, shorter ones leave at the front" (seed: u32) {
  var rng = random.new(seed)
  (low, share) = (rng.between(500, 2500), rng.between(10, 40))
  tall = part(share, rng.between(low / 6, low), 1500)
  mix: List<Ingredient> = if rng.chance(0.5) {
    [tall, part(100 - share, low, 300)]
  } else {
    [tall, part(30, rng.between(low / 4, low), 500), part(70 - share, low, 300)]
  }

  (width, depth) = (rng.between(4 * low, 12 * low), rng.between(4 * low, 7 * low))
  layout = fill(rectangular_bed(width, depth, 6000, mix, seed), rng.between(0, 10))
  expect layout.count_of(0) > 0
  expect layout.plants.filter(plant => plant.species == 0 and plant.stem.y < depth / 4).is_empty()
}

// Returns a stem where the shortest plant would fit, and no far taller plant is in front.
fn gap_in_view(layout: Layout) -> Point? {
  shortest = layout.species.find_min_by(kind => kind.height) else panic("a bed has a mix")
  fronts = layout.plants
    .filter(plant => layout.species[plant.species].height > 2 * layout.species[shortest].height)
    .map(plant => plant.stem.y - layout.species[plant.species].spread / 2)
  front = fronts.min() else Int.max_value()
  try openings(layout, shortest).first_where(stem => stem.y + 60 < front)
}

test "the shortest plant takes every gap that it fits, unless a far taller plant is in front" (
  seed: u32,
) {
  expect gap_in_view(any_layout(seed)) is none
}

test "it takes one that lies between the starting spots" {
  expect gap_in_view(any_layout(370)) is none
}

test "a hedge is planted in the bays that two paths cut off" {
  var hedge = rectangular_bed(24_000, 1500, 8000, [part(100, 1200, 1800)], each(1..=10))
  hedge.site.paths = [3000, 6500].map(x => Walkway(1000, [at(x, 0), at(x, 1500)], line_number: 1))
  stems = fill(hedge, 0).plants.map(plant => plant.stem.x)
  expect stems.any(x => x < 3000) and stems.any(x => 3000 < x < 6500)
}

type Cut = paths | sprinklers | outline
type Degrees = Int where 0 <= it < 360

// Returns where each of some bays starts and ends. Some have only 5 cm to spare for this spread.
fn bays_along(count: Int, spread: Int, gap: Int, edit rng: Rng) -> List<(Int, Int)> {
  var bays = List<(Int, Int)>(), start = 0
  for _ in 0..count {
    end = start + spread + 104 + if rng.chance(0.4) { 0 } else { rng.below(2000) }
    bays.push((start, end))
    start = end + gap
  }

  bays
}

// The bays are in columns and rows. With sprinklers or the outline between them, there's one row.
test "every bay that a plant fits is planted, whatever cuts it off" (
  cut: Cut,
  degrees: Degrees,
  seed: u32,
) {
  var rng = random.new(seed)
  mix = any_mix(edit rng)
  spread = mix.map(row => row.species.spread).min() else panic("a bed has a mix")
  gap = 2 * rng.between(10, 400)
  columns = bays_along(4, spread, gap, edit rng)
  rows = bays_along(if cut is :paths { 3 } else { 1 }, spread, gap, edit rng)
  (width, depth) = (columns[3].1, rows[rows.size - 1].1)

  var corners: List<(Int, Int)> = [(width, depth), (width, 0), (0, 0), (0, depth)]
  var paths = List<Walkway>(), sprinklers = List<Sprinkler>()
  for (_, end) in columns[..3] {
    x = end + gap / 2
    match cut {
      :paths => paths.push(Walkway(gap, [turned(degrees, x, 0), turned(degrees, x, depth)], 1))
      :sprinklers => for y in 0..depth by 150 {
        sprinklers.push(Sprinkler {
          at: turned(degrees, x, y),
          clearance: gap / 2,
          line_number: 1,
          place: 1,
        })
      }
      :outline => corners.extend([(end, depth), (end, 20), (end + gap, 20), (end + gap, depth)])
    }
  }

  for (_, end) in rows[..rows.size - 1] {
    y = end + gap / 2
    paths.push(Walkway(gap, [turned(degrees, 0, y), turned(degrees, width, y)], 1))
  }

  bed = Bed {
    ..rectangular_bed(width, depth, 3000, mix, seed),
    site: Site { outline: turned_polygon(degrees, corners), paths, sprinklers },
  }

  stems = fill(bed, 0).plants.map(plant => turned(-degrees, plant.stem.x, plant.stem.y))
  for (left, right) in columns {
    for (front, back) in rows {
      expect stems.any(stem => left < stem.x < right and front < stem.y < back)
    }
  }
}

test "a wide strip behind trees gets the ground cover, even if the shares give way" {
  mix = [part(60, 4000, 5000), part(40, 300, 200)]
  var bed = rectangular_bed(21_000, 11_000, 5000, mix, each(1..=3))
  bed.site.paths = [Walkway(1000, [at(0, 7500), at(21_000, 7500)], line_number: 1)]
  behind = fill(bed, 0).plants.filter(plant => plant.stem.y > 8000)
  for meter in 0..21 {
    expect behind.count(plant => plant.stem.x / 1000 == meter) > 20
  }
}

// The gaps that a plant's kind leaves are within a spread and a quarter of it, even in a corner.
fn is_in_gap_among_shorter(layout: Layout, stem: Point, species: Size) -> Bool {
  own = layout.species[species]
  layout.plants.any(plant => {
    other = layout.species[plant.species]
    own.is_clearly_taller(other)
      and other.spread > own.spread
      and distance_to_spread(layout, plant, stem) <= 1.25 * F64(other.spread)
  })
}

test "wherever a plant still fits, it's within 50 cm of another, or in a gap among shorter ones" (
  seed: u32,
) {
  layout = any_layout(seed)
  for species in 0..layout.species.size {
    bare = openings(layout, species).first_where(stem => {
      layout.plants.all(plant => distance_to_spread(layout, plant, stem) > 500.0)
        and not is_in_gap_among_shorter(layout, stem, species)
    })

    expect bare is none
  }
}

// The tall plant's share is used up at the back, and the arm is at the front.
test "an arm that only a tall plant fits is no gap among the shorter ones beside it" {
  var bed = rectangular_bed(
    9000,
    6000,
    6000,
    [part(10, 300, 1500), part(90, each(900, 2000), 300)],
    each(1..=3),
  )
  corners = [at(0, 0), at(9000, 0), at(9000, 500), at(6000, 500), at(6000, 6000), at(0, 6000)]
  bed.site.outline = Polygon.through(corners) else panic("it doesn't cross itself")
  stems = fill(bed, 0).plants.map(plant => plant.stem)
  for x in 7000..=8800 by 100 { expect stems.any(stem => stem.distance(at(x, 250)) <= 650.0) }
}

test "a border's gaps are filled without dotting it with strays" (seed: u32) {
  var rng = random.new(seed)
  mix = [30, 30, 40].map(share => part(share, rng.between(250, 740), rng.between(100, 2000)))
  plants = fill(rectangular_bed(12_000, 5000, 4000, mix, seed), rng.between(0, 10)).plants
  var strays = 0
  for _, clump in plants.group_by(plant => plant.clump) {
    if clump.size < 3 { strays += clump.size }
  }

  expect 100 * strays < 15 * plants.size
}
