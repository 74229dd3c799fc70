// The drawing of a bed or a section, as SVG. The map inside it is in millimeters, with y turned
// over, since SVG's runs down the page.
import markup
import ./geometry { Bounds, Length, Point, Polygon, Segment }
import ./layout { Plant }
import ./lines { meters }
import ./pegs { Pegs }
import ./planting { Entry, Planting, count_among }
import ./site { Site }
import ./species { Spread }

// These are in pixels.
const page_width = 1120
const margin = 40
const tallest_map = 900
const heading_height = 70
const row_height = 26
const head_radius = 4.0
const peg_radius = 6.0
const tag_reach = 10.0  // Half the side of the box around a peg's letter.
const tag_step = 24     // Boxes that are this far apart have a small gap between them.

const ink = "#2b2b2b"
const soil = "#f3ecdf"
const paving = "#c9c9c9"
const water = "#1273c4"
const warning = "#c62828"
const lawn = "#2e7d32"
const paint = "#6a1b9a"
const pale_rim = "#d6d6d6"

// The lightness of another section's plants.
const pale = 94

// Steps by the golden angle, so that any number of species get hues that are well apart.
fn color(species: Size, lightness: Int) -> Text {
  "hsl({(205 + 137 * species) % 360}, 60%, {lightness}%)"
}

// The ground that the map shows. `pixel` is in millimeters, and `height` is in pixels.
data Frame { left: F64, top: F64, pixel: F64, height: Int }

fn Frame.around(bounds: Bounds) -> Frame {
  (width, depth) = (F64(bounds.high.x - bounds.low.x), F64(bounds.high.y - bounds.low.y))
  pixel = max(width / F64(page_width - 2 * margin), depth / F64(tallest_map))
  Frame {
    left: F64(bounds.low.x) - (F64(page_width) * pixel - width) / 2.0,
    top: F64(-bounds.high.y) - F64(margin) * pixel,
    pixel,
    height: (depth / pixel).to_int_clamped(0, tallest_map) + 2 * margin,
  }
}

fn Frame.view_box(self) -> Text {
  [@left, @top, F64(page_width) * @pixel, F64(@height) * @pixel].map(number).join(" ")
}

// How far in from the nearest edge the mark's middle is. It's negative outside the frame.
fn Frame.inset(self, mark: Mark) -> F64 {
  (x, y) = (mark.x - @left, mark.y - @top)
  min(min(x, F64(page_width) * @pixel - x), min(y, F64(@height) * @pixel - y))
}

// What one drawing is of. The `neighbors` are plants of other sections.
data Subject {
  title: Text,
  frame: Frame,
  pairs: List<Pegs>,
  clumps: List<[Entry]>,
  neighbors: List<Plant> = [],
}

pub fn svg(planting: Planting, stamp: Str) -> Text {
  bed = planting.bed
  subject = Subject {
    title: bed.name,
    frame: Frame.around(Bounds.around(bed.site.outline.corners() + bed.survey.pegs)),
    pairs: bed.survey.pairs.map(pair => pair.pegs),
    clumps: planting.clumps(),
  }

  draw(planting, subject, stamp)
}

pub fn section_svg(planting: Planting, section: Size, stamp: Str) -> Text {
  pair = planting.bed.survey.pairs[section].pegs
  (a, b) = planting.bed.survey.letters(section)
  clumps = planting.clumps_in(section)
  var shown: List<Point> = [pair.a, pair.b]
  for entry in clumps.flat_map(entries => entries) {
    shown.extend(
      Bounds.near(entry.plant.stem, spread_of(planting, entry.plant).ceil_div(2)).corners()
    )
  }

  frame = Frame.around(Bounds.around(shown))
  neighbors = planting.layout.plants.filter(plant => {
    leaves = Mark(plant.stem, F64(spread_of(planting, plant)) / 2.0)
    plant.section != section and frame.inset(leaves) > -leaves.reach
  })

  title = "{planting.bed.name}, section {section + 1}: pegs {a} and {b}"
  draw(planting, Subject { title, frame, pairs: [pair], clumps, neighbors }, stamp)
}

fn spread_of(planting: Planting, plant: Plant) -> Spread {
  planting.layout.species[plant.species].spread
}

fn draw(planting: Planting, subject: Subject, stamp: Str) -> Text {
  (bed, frame, pixel) = (planting.bed, subject.frame, subject.frame.pixel)
  plant_rows = bed.mix.size + min(subject.neighbors.size, 1)
  key_top = heading_height + frame.height + row_height
  height = key_top + row_height * (max(plant_rows, 5 + max(height_limits(bed.site).size, 1)) + 2)
  page: Html = """
    <svg xmlns="http://www.w3.org/2000/svg" width="{page_width}" height="{height}" viewBox="0 0 {page_width} {height}" font-family="sans-serif" font-size="14" fill="{ink}">
    <rect width="100%" height="100%" fill="white"/>
    <text x="{margin}" y="42" font-size="24" font-weight="bold">{subject.title}</text>
    <text x="{margin}" y="62">{stamp}</text>
    <svg y="{heading_height}" width="{page_width}" height="{frame.height}" viewBox="{frame.view_box()}" text-anchor="middle">
    {ground(planting, pixel)}
    {subject.neighbors.map(plant => neighbor(planting, plant, pixel))}{subject.clumps.map(entries => clump(planting, entries, pixel))}
    {markers(planting, pixel)}
    {pegs(planting, subject)}
    {subject.clumps.flat_map(entries => entries).map(entry => plant_number(planting, entry, pixel))}
    </svg>
    <g transform="translate({margin} {key_top})">{key(planting, subject)}{scale_bar(pixel)}</g>
    </svg>

    """
  page.xml()
}

fn number(value: F64) -> Text { value.to_fixed(2).without_trailing_zeros() }

fn corners(polygon: Polygon) -> Text { polygon.corners().map(at => "{at.x},{-at.y}").join(" ") }

fn line(segment: Segment) -> Html {
  (from, to) = (segment.from, segment.to)
  "<line x1='{from.x}' y1='{-from.y}' x2='{to.x}' y2='{-to.y}'/>"
}

// The upright square that something takes up on the map. It may be in the margin, where no Point
// can be.
data Mark { x: F64, y: F64, reach: F64 }

fn Mark.new(at: Point, reach: F64) -> Mark { Mark { x: F64(at.x), y: F64(-at.y), reach } }

fn Mark.collides_with(self, other: Mark) -> Bool {
  max((@x - other.x).abs(), (@y - other.y).abs()) < @reach + other.reach
}

// A size of 0.35 of the font's puts the middle of a digit on the mark's.
fn label(mark: Mark, size: F64, text: Str) -> Html {
  "<text x='{number(mark.x)}' y='{number(mark.y + 0.35 * size)}' font-size='{number(size)}'>{text}</text>"
}

// What lies under the plants.
fn ground(planting: Planting, pixel: F64) -> Html {
  site = planting.bed.site
  var clearances = List<Html>(), paths = List<Html>()
  for sprinkler in site.sprinklers {
    at = sprinkler.at
    clearances.push("<circle cx='{at.x}' cy='{-at.y}' r='{sprinkler.clearance}'/>")
  }

  for path in site.paths {
    paths.push(
      "<g stroke-width='{number(max(F64(path.width), pixel))}'>{path.stretches.map(line)}</g>"
    )
    for bend in path.bends {
      paths.push("<polygon points='{corners(bend.kept_clear)}' fill='{paving}' stroke='none'/>")
    }
  }

  """
    <polygon points="{corners(site.outline)}" fill="{soil}"/>
    <g fill="white" stroke="{water}" stroke-width="{number(1.5 * pixel)}">{clearances}</g>
    <g stroke="{paving}" stroke-linecap="round">{paths}</g>
    <g stroke="{lawn}" stroke-width="{number(7.0 * pixel)}" stroke-linecap="round">{planting.bed.viewing_edges.map(edge => line(edge.segment))}</g>
    <polygon points="{corners(site.outline)}" fill="none" stroke="{ink}" stroke-width="{number(1.5 * pixel)}"/>
    """
}

fn neighbor(planting: Planting, plant: Plant, pixel: F64) -> Html {
  (at, spread) = (plant.stem, F64(spread_of(planting, plant)))
  """
    <circle cx="{at.x}" cy="{-at.y}" r="{number(spread / 2.0)}" fill="{color(plant.species, pale)}" stroke="{pale_rim}" stroke-width="{number(min(pixel, spread / 24.0))}"/>

    """
}

// The plants are drawn over dark rims, so that only the outside of the whole clump is outlined.
fn clump(planting: Planting, entries: [Entry], pixel: F64) -> Html {
  species = entries[0].plant.species
  kind = planting.layout.species[species]
  spread = F64(kind.spread)
  radius = number(spread / 2.0)
  line_width = min(pixel, spread / 24.0)

  // This helps to tell neighbors of one kind apart.
  lightness = 70 + entries[0].clump_number % 3 * 6

  var rims = List<Html>(), plants = List<Html>()
  for entry in entries {
    at = entry.plant.stem
    rims.push("<circle cx='{at.x}' cy='{-at.y}' r='{radius}'/>")
    plants.push(
      "<circle id='plant-{entry.label()}' cx='{at.x}' cy='{-at.y}' r='{radius}'><title>{entry.label()} {kind.name}</title></circle>\n"
    )
  }

  """
    <g stroke="{ink}" stroke-width="{number(3.4 * line_width)}">{rims}</g>
    <g fill="{color(species, lightness)}" stroke="{color(species, lightness - 12)}" stroke-width="{number(0.6 * line_width)}">
    {plants}</g>

    """
}

// A number keeps to a circle that its neighbors' numbers can't reach, however the leaves overlap.
fn number_mark(planting: Planting, entry: Entry, pixel: F64) -> Mark {
  spread = F64(spread_of(planting, entry.plant))
  spacing = spread * F64(100 - planting.layout.overlap) / 100.0
  Mark(entry.plant.stem, min(min(0.42 * spread, spacing / 2.0), 14.0 * pixel))
}

// These go on last, so that nothing hides one. The first plant shows its clump's number.
fn plant_number(planting: Planting, entry: Entry, pixel: F64) -> Html {
  mark = number_mark(planting, entry, pixel)
  text = "{if entry.number == 1 { entry.clump_number } else { entry.number }}"
  size = mark.reach * 2.5 / F64(max(text.size, 2))
  if entry.number > 1 {
    // The white edge sets it off from any line that runs under it.
    small = min(size, min(0.95 * mark.reach, 11.0 * pixel))
    return "<g stroke='white' stroke-width='{number(0.15 * small)}' paint-order='stroke'>{label(mark, small, text)}</g>\n"
  }

  """
    <circle cx="{number(mark.x)}" cy="{number(mark.y)}" r="{number(mark.reach)}"/><g fill="white" font-weight="bold">{label(mark, size, text)}</g>

    """
}

// The sight lines' limits, each once, from the lowest.
fn height_limits(site: Site) -> List<Length> {
  Set.of(site.sight_lines.map(sight_line => sight_line.height_limit)).keys().sorted()
}

// Each limit's line has one more dot between its dashes than the last, which shows without color.
fn dashes(rank: Size, pixel: F64) -> Text {
  gap = number(3.0 * pixel)
  "{number(9.0 * pixel)} {gap}" + " {number(2.0 * pixel)} {gap}".repeat(rank)
}

// What has to show above the leaves.
fn markers(planting: Planting, pixel: F64) -> List<Html> {
  site = planting.bed.site
  limits = height_limits(site)
  var parts = List<Html>()
  for sight_line in site.sight_lines {
    rank = limits.count(limit => limit < sight_line.height_limit)
    parts.push("""
      <polygon points="{corners(sight_line.area)}" fill="{warning}" fill-opacity="0.07" stroke="{warning}" stroke-width="{number(2.5 * pixel)}" stroke-dasharray="{dashes(rank, pixel)}"/>
      """)
  }

  for sprinkler in site.sprinklers {
    at = sprinkler.at
    parts.push(
      "<circle cx='{at.x}' cy='{-at.y}' r='{number(head_radius * pixel)}' fill='{water}'/>"
    )
  }

  parts
}

// Each pair's line, and each peg once with its letter.
fn pegs(planting: Planting, subject: Subject) -> Html {
  (survey, frame, pixel) = (planting.bed.survey, subject.frame, subject.frame.pixel)
  var partners = Map<Point, Point>()
  for pair in subject.pairs {
    for (own, other) in [(pair.a, pair.b), (pair.b, pair.a)] {
      if not partners.has(own) { partners[own] = other }
    }
  }

  var taken = subject.clumps
      .flat_map(entries => entries)
      .map(entry => number_mark(planting, entry, pixel))
    + planting.bed.site.sprinklers.map(sprinkler => Mark(sprinkler.at, head_radius * pixel))
  var parts = List<Html>()
  for own, other in partners {
    var obstacles = partners.keys().filter(at => at != own).map(at => Mark(at, peg_radius * pixel))
    obstacles.extend(taken)
    var tag = place_tag(own, other, obstacles, pixel)
    if survey.has_sections() and frame.inset(tag) < tag.reach {
      tag = nearest_clear(frame, Mark(own, tag.reach), obstacles) else tag
    }

    taken.push(tag)
    parts.push("\n{peg(own, tag, "{survey.letter(own)}", pixel)}")
  }

  """
    <g stroke="{ink}" stroke-width="{number(pixel)}" stroke-dasharray="{number(6.0 * pixel)}">{subject.pairs.map(pair => line(pair.line()))}</g>{parts}
    """
}

// A peg's letter goes on the peg, unless it would hide something. Then it moves square to the pegs'
// line until it's clear, which it will be in the margin, if not before.
fn place_tag(own: Point, other: Point, taken: [Mark], pixel: F64) -> Mark {
  start = Mark(own, tag_reach * pixel)
  apart = own.distance(other)
  var tag = start, moved = 0.0
  while taken.any(mark => mark.collides_with(tag)) {
    // It tries both sides at each distance.
    moved = if moved > 0.0 { -moved } else { max(5.0 * pixel - moved, 25.0 * pixel) }
    tag.x = start.x + moved * F64(own.y - other.y) / apart
    tag.y = start.y + moved * F64(own.x - other.x) / apart
  }

  tag
}

// Many pegs' letters may crowd each other out of the margin. This finds room anywhere in the frame.
fn nearest_clear(frame: Frame, start: Mark, taken: [Mark]) -> Mark? {
  var places = List<Mark>()
  for x in tag_step / 2..=page_width - tag_step / 2 by tag_step {
    for y in tag_step / 2..=frame.height - tag_step / 2 by tag_step {
      places.push(Mark {
        ..start,
        x: frame.left + F64(x) * frame.pixel,
        y: frame.top + F64(y) * frame.pixel,
      })
    }
  }

  places.sort_by(place => (place.x - start.x).powi(2) + (place.y - start.y).powi(2))
  places.first_where(place => not taken.any(mark => mark.collides_with(place)))
}

// The ring and the line to it only show if the letter had to move.
fn peg(at: Point, tag: Mark, letter: Str, pixel: F64) -> Html {
  side = number(2.0 * tag.reach)
  """
    <g stroke="{paint}" stroke-width="{number(2.5 * pixel)}">
    <circle cx="{at.x}" cy="{-at.y}" r="{number(peg_radius * pixel)}" fill="none"/>
    <line x1="{at.x}" y1="{-at.y}" x2="{number(tag.x)}" y2="{number(tag.y)}"/>
    <rect x="{number(tag.x - tag.reach)}" y="{number(tag.y - tag.reach)}" width="{side}" height="{side}" fill="white"/>
    </g>
    <g font-weight="bold">{label(tag, 15.0 * pixel, letter)}</g>
    """
}

fn key(planting: Planting, subject: Subject) -> List<Html> {
  var rows = List<Html>()
  for i, species in planting.layout.species {
    y = row_height * i
    rows.push("""
      <circle cx="10" cy="{y - 5}" r="10" fill="{color(i, 76)}" stroke="{ink}"/>
      <text x="28" y="{y}">{count_among(subject.clumps, i)} x {species.name}, {meters(species.height)} m tall</text>

      """)
  }

  if not subject.neighbors.is_empty() {
    y = row_height * planting.layout.species.size
    rows.push("""
      <circle cx="10" cy="{y - 5}" r="10" fill="{color(subject.neighbors[0].species, pale)}" stroke="{pale_rim}"/>
      <text x="28" y="{y}">Pale plants are in other sections</text>

      """)
  }

  rows.push("""
    <g transform="translate(640 0)">
    <circle cx="12" cy="-5" r="10"/><text x="12" y="0" text-anchor="middle" fill="white" font-weight="bold">4</text>
    <text x="34">Plant 4.1. The rest of clump 4 are 2, 3 and so on</text>
    <path d="M0 21h24" stroke="{lawn}" stroke-width="7"/><text x="34" y="26">Viewing edge</text>
    <path d="M0 47h24" stroke="{paving}" stroke-width="14"/><text x="34" y="52">Path</text>
    <circle cx="12" cy="73" r="9" fill="white" stroke="{water}"/><circle cx="12" cy="73" r="4" fill="{water}"/>
    <text x="34" y="78">Sprinkler</text>
    <circle cx="12" cy="99" r="{peg_radius}" fill="none" stroke="{paint}" stroke-width="2.5"/>
    <text x="34" y="104">Peg, where its letter has had to move aside</text>
    {sight_line_key(height_limits(planting.bed.site))}
    </g>
    """)
  rows
}

fn sight_line_key(limits: [Length]) -> List<Html> {
  if limits.is_empty() { return ["<text x='34' y='156'>No sight line</text>"] }
  var rows = List<Html>()
  for rank, limit in limits {
    y = 156 + row_height * rank
    rows.push("""
      <path d="M0 {y - 5}h90" stroke="{warning}" stroke-width="2.5" stroke-dasharray="{dashes(rank, 1.0)}"/>
      <text x="100" y="{y}">Sight line: nothing over {meters(limit)} m</text>
      """)
  }

  rows
}

fn scale_bar(pixel: F64) -> Html {
  var length = 1
  while F64(10 * length) / pixel <= 300.0 { length *= 10 }
  width = F64(length) / pixel
  """
    <path d="M640 127v8h{number(width)}v-8" fill="none" stroke="{ink}" stroke-width="1.5"/>
    <text x="{number(650.0 + width)}" y="136">{meters(length)} m</text>
    """
}
