// The part of a drawing that's to scale: the ground, the plants, their numbers and the pegs.
import markup
import ../geometry { Point, Polygon, Segment }
import ../layout { Plant }
import ../planting { Entry, Planting }
import ./frame { Mark }
import ./letters { place_tags }
import ./style {
  color, dashes, head_radius, height_limits, ink, lawn, number, paint, pale, pale_rim, paving,
  peg_radius, soil, warning, water,
}
import ./subject { Subject }

// Each layer is drawn over those before it.
pub fn layers(planting: Planting, subject: Subject) -> Html {
  pixel = subject.frame.pixel
  """
    {ground(planting, pixel)}
    {subject.neighbors.map(plant => neighbor(planting, plant, pixel))}{subject.clumps.map(entries => clump(planting, entries, pixel))}
    {markers(planting, pixel)}
    {pegs(planting, subject)}
    {subject.clumps.flat_map(entries => entries).map(entry => plant_number(planting, entry, pixel))}
    """
}

fn corners(polygon: Polygon) -> Text { polygon.corners().map(at => "{at.x},{-at.y}").join(" ") }

fn line(segment: Segment) -> Html {
  (from, to) = (segment.from, segment.to)
  "<line x1='{from.x}' y1='{-from.y}' x2='{to.x}' y2='{-to.y}'/>"
}

// A size of 0.35 of the font's puts the middle of a digit on the mark's.
fn label(mark: Mark, size: F64, text: Str) -> Html {
  "<text x='{number(mark.x)}' y='{number(mark.y + 0.35 * size)}' font-size='{number(size)}'>{text}</text>"
}

// What lies under the plants.
fn ground(planting: Planting, pixel: F64) -> Html {
  site = planting.bed.site
  var clearances = List<Html>(), paths = List<Html>()
  for sprinkler in site.sprinklers {
    at = sprinkler.at
    clearances.push("<circle cx='{at.x}' cy='{-at.y}' r='{sprinkler.clearance}'/>")
  }

  for path in site.paths {
    paths.push(
      "<g stroke-width='{number(max(F64(path.width), pixel))}'>{path.stretches.map(line)}</g>"
    )
    for bend in path.bends {
      paths.push("<polygon points='{corners(bend.kept_clear)}' fill='{paving}' stroke='none'/>")
    }
  }

  """
    <polygon points="{corners(site.outline)}" fill="{soil}"/>
    <g fill="white" stroke="{water}" stroke-width="{number(1.5 * pixel)}">{clearances}</g>
    <g stroke="{paving}" stroke-linecap="round">{paths}</g>
    <g stroke="{lawn}" stroke-width="{number(7.0 * pixel)}" stroke-linecap="round">{planting.bed.viewing_edges.map(edge => line(edge.segment))}</g>
    <polygon points="{corners(site.outline)}" fill="none" stroke="{ink}" stroke-width="{number(1.5 * pixel)}"/>
    """
}

fn neighbor(planting: Planting, plant: Plant, pixel: F64) -> Html {
  (at, spread) = (plant.stem, F64(planting.species_of(plant).spread))
  """
    <circle cx="{at.x}" cy="{-at.y}" r="{number(spread / 2.0)}" fill="{color(plant.species, pale)}" stroke="{pale_rim}" stroke-width="{number(min(pixel, spread / 24.0))}"/>

    """
}

// The plants are drawn over dark rims, so that only the outside of the whole clump is outlined.
fn clump(planting: Planting, entries: [Entry], pixel: F64) -> Html {
  species = entries[0].plant.species
  kind = planting.species_of(entries[0].plant)
  spread = F64(kind.spread)
  radius = number(spread / 2.0)
  line_width = min(pixel, spread / 24.0)

  // This helps to tell neighbors of one kind apart.
  lightness = 70 + entries[0].clump_number % 3 * 6

  var rims = List<Html>(), plants = List<Html>()
  for entry in entries {
    at = entry.plant.stem
    rims.push("<circle cx='{at.x}' cy='{-at.y}' r='{radius}'/>")
    plants.push(
      "<circle id='plant-{entry.label()}' cx='{at.x}' cy='{-at.y}' r='{radius}'><title>{entry.label()} {kind.name}</title></circle>\n"
    )
  }

  """
    <g stroke="{ink}" stroke-width="{number(3.4 * line_width)}">{rims}</g>
    <g fill="{color(species, lightness)}" stroke="{color(species, lightness - 12)}" stroke-width="{number(0.6 * line_width)}">
    {plants}</g>

    """
}

// A number keeps to a circle that its neighbors' numbers can't reach, however the leaves overlap.
fn number_mark(planting: Planting, entry: Entry, pixel: F64) -> Mark {
  spread = F64(planting.species_of(entry.plant).spread)
  spacing = spread * F64(100 - planting.layout.overlap) / 100.0
  Mark(entry.plant.stem, min(min(0.42 * spread, spacing / 2.0), 14.0 * pixel))
}

// These go on last, so that nothing hides one. The first plant shows its clump's number.
fn plant_number(planting: Planting, entry: Entry, pixel: F64) -> Html {
  mark = number_mark(planting, entry, pixel)
  text = "{if entry.number == 1 { entry.clump_number } else { entry.number }}"
  size = mark.reach * 2.5 / F64(max(text.size, 2))
  if entry.number > 1 {
    // The white edge sets it off from any line that runs under it.
    small = min(size, min(0.95 * mark.reach, 11.0 * pixel))
    return "<g stroke='white' stroke-width='{number(0.15 * small)}' paint-order='stroke'>{label(mark, small, text)}</g>\n"
  }

  """
    <circle cx="{number(mark.x)}" cy="{number(mark.y)}" r="{number(mark.reach)}"/><g fill="white" font-weight="bold">{label(mark, size, text)}</g>

    """
}

// What has to show above the leaves.
fn markers(planting: Planting, pixel: F64) -> List<Html> {
  site = planting.bed.site
  limits = height_limits(site)
  var parts = List<Html>()
  for sight_line in site.sight_lines {
    rank = limits.count(limit => limit < sight_line.height_limit)
    parts.push("""
      <polygon points="{corners(sight_line.area)}" fill="{warning}" fill-opacity="0.07" stroke="{warning}" stroke-width="{number(2.5 * pixel)}" stroke-dasharray="{dashes(rank, pixel)}"/>
      """)
  }

  for sprinkler in site.sprinklers {
    at = sprinkler.at
    parts.push(
      "<circle cx='{at.x}' cy='{-at.y}' r='{number(head_radius * pixel)}' fill='{water}'/>"
    )
  }

  parts
}

// Each pair's line, and each peg once with its letter, which hides no number and no sprinkler.
fn pegs(planting: Planting, subject: Subject) -> Html {
  (survey, pixel) = (planting.bed.survey, subject.frame.pixel)
  numbers =
    subject.clumps.flat_map(entries => entries).map(entry => number_mark(planting, entry, pixel))
  heads = planting.bed.site.sprinklers.map(sprinkler => Mark(sprinkler.at, head_radius * pixel))
  var parts = List<Html>()
  for at, tag in place_tags(subject, numbers + heads, survey.has_sections()) {
    parts.push("\n{peg(at, tag, "{survey.letter(at)}", pixel)}")
  }

  """
    <g stroke="{ink}" stroke-width="{number(pixel)}" stroke-dasharray="{number(6.0 * pixel)}">{subject.pairs.map(pair => line(pair.line()))}</g>{parts}
    """
}

// The ring and the line to it only show if the letter had to move.
fn peg(at: Point, tag: Mark, letter: Str, pixel: F64) -> Html {
  side = number(2.0 * tag.reach)
  """
    <g stroke="{paint}" stroke-width="{number(2.5 * pixel)}">
    <circle cx="{at.x}" cy="{-at.y}" r="{number(peg_radius * pixel)}" fill="none"/>
    <line x1="{at.x}" y1="{-at.y}" x2="{number(tag.x)}" y2="{number(tag.y)}"/>
    <rect x="{number(tag.x - tag.reach)}" y="{number(tag.y - tag.reach)}" width="{side}" height="{side}" fill="white"/>
    </g>
    <g font-weight="bold">{label(tag, 15.0 * pixel, letter)}</g>
    """
}
