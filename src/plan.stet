// The head gardener's description of the plants and the beds. README.md gives the format.
import unicode
import ./geometry { Point, Polygon, Segment, segments_through }
import ./layout { Overlap }
import ./lines { Block, Line, Mistake, blocks, millimeters }
import ./pegs { Pegs }
import ./site { SightLine, Site, Sprinkler, Walkway }
import ./species { Count, Species, Spread, max_count, usual_clump_size }
import ./survey { Pair, Survey, Tape, max_pegs }

pub type Percent = Int where 0 <= it <= 100

// `share` is the percentage of the planted ground that's wanted under this species.
pub data Ingredient { species: Species, share: Percent }

pub fn Ingredient.part_of(self, whole: F64) -> F64 { whole * F64(@share) / 100.0 }

// One stretch of a `view` line.
pub data ViewingEdge { segment: Segment, line_number: Int }

pub data Bed {
  name: Text,
  site: Site,
  viewing_edges: List<ViewingEdge>,
  survey: Survey,
  mix: List<Ingredient>,
  seed: Int,
} where viewing_edges.size > 0, mix.size > 0

// How far the point is from the nearest viewing edge, in millimeters.
pub fn Bed.depth(self, point: Point) -> F64 {
  var nearest = F64.infinity()
  for edge in @viewing_edges { nearest = min(nearest, edge.segment.distance(point)) }
  nearest
}

pub data Substitution { original: Species, substitute: Species, line_number: Int }

pub data Plan {
  overlap: Overlap,
  spares: Percent,
  beds: List<Bed>,
  substitutions: List<Substitution> = [],
}

pub fn parse(text: Str) -> Plan {
  found = blocks(text)
  top = found[0]
  top.allow_only(["overlap", "spares", "tape"])
  overlap = if top.at_most_one("overlap") is some(line) { line.percent(0, 50) } else { 0 }
  spares = if top.at_most_one("spares") is some(line) { line.percent(0, 100) } else { 0 }
  tape: Tape? = if top.at_most_one("tape") is some(line) { parse_tape(line) } else { none }

  var catalog = Map<Text, Species>()
  var substitute_lines = Map<Text, Line>()
  for (heading, block) in headed(found, "plant") {
    key = unicode.name_key(heading.value)
    catalog[key] = parse_species(heading, block)
    if block.at_most_one("substitute") is some(line) { substitute_lines[key] = line }
  }

  substitutions = parse_substitutions(substitute_lines, catalog)
  beds = headed(found, "bed").map(((heading, block)) => parse_bed(heading, block, catalog, tape))
  if beds.is_empty() { fail Mistake { line: none, message: "the plan has no bed" } }
  Plan { overlap, spares, beds, substitutions }
}

// Returns the blocks of one kind, which must have different names.
fn headed(found: [Block], keyword: Str) -> List<(Line, Block)> {
  var chosen = List<(Line, Block)>(), names = Set<Text>()
  for block in found {
    heading = block.heading else continue
    if heading.keyword != keyword { continue }
    if not names.add(unicode.name_key(heading.name())) {
      fail heading.mistake("there's already a {keyword} called '{heading.value}'")
    }

    chosen.push((heading, block))
  }

  chosen
}

fn parse_tape(line: Line) -> Tape {
  if millimeters(line.value) is some(number) and Tape.of(number) is some(tape) { return tape }
  fail line.expected("a length such as 30m, in whole centimeters from 1 cm to 100 km")
}

fn parse_species(heading: Line, block: Block) -> Species {
  block.allow_only(["spread", "height", "tray", "clump", "substitute"])
  spread_line = block.one("spread")
  spread = Spread.of(spread_line.length()) else fail spread_line.mistake("a spread can't be 0")
  clump_size: Count = if block.at_most_one("clump") is some(line) {
    line.whole_number(1, max_count)
  } else {
    usual_clump_size(spread)
  }

  Species {
    name: heading.value,
    spread,
    height: block.one("height").length(),
    tray_size: block.one("tray").whole_number(1, max_count),
    clump_size,
  }
}

fn species_named(line: Line, catalog: Map<Text, Species>) -> Species {
  catalog.get(unicode.name_key(line.name()))
    else fail line.mistake("there's no plant called '{line.value}'")
}

// Each line is under its own plant's key in the catalog.
fn parse_substitutions(lines: Map<Text, Line>, catalog: Map<Text, Species>) -> List<Substitution> {
  var substitutions = List<Substitution>()
  for key, line in lines {
    substitute = species_named(line, catalog)
    if lines.has(unicode.name_key(substitute.name)) {
      fail line.mistake(
        "'{substitute.name}' can't be a substitute, since it has a 'substitute' line"
      )
    }

    substitutions.push(Substitution {
      original: catalog[key],
      substitute,
      line_number: line.number,
    })
  }

  substitutions
}

fn parse_bed(heading: Line, block: Block, catalog: Map<Text, Species>, tape: Tape?) -> Bed {
  block.allow_only(["outline", "view", "pegs", "path", "sprinkler", "sightline", "mix", "seed"])
  site = parse_site(block)
  viewing_edges = block.at_least_one("view").flat_map(parse_view)
  survey = parse_survey(block.at_least_one("pegs"), tape)
  mix = parse_mix(block, catalog)
  seed = if block.at_most_one("seed") is some(line) {
    line.whole_number(0, Int.max_value())
  } else {
    1
  }

  Bed { name: heading.value, site, viewing_edges, survey, mix, seed }
}

fn parse_view(line: Line) -> List<ViewingEdge> {
  segments_through(line.points(2)).map(segment => ViewingEdge { segment, line_number: line.number })
}

fn parse_site(block: Block) -> Site {
  outline_lines = block.at_least_one("outline")
  corners = outline_lines.flat_map(line => line.points(1))
  outline = Polygon.through(corners) else fail bad_shape(outline_lines[0])
  Site {
    outline,
    paths: block.all("path").map(parse_path),
    sprinklers: block.all("sprinkler").flat_map(parse_sprinklers),
    sight_lines: block.all("sightline").map(parse_sight_line),
  }
}

fn bad_shape(line: Line) -> Mistake {
  line.mistake("the {line.keyword} has to enclose some ground without crossing or touching itself")
}

fn parse_path(line: Line) -> Walkway {
  (first, rest) = line.split()
  Walkway(first.length(), rest.points(2), line.number)
}

fn parse_sprinklers(line: Line) -> List<Sprinkler> {
  (first, rest) = line.split()
  clearance = first.length()
  heads = rest.points(1)
  List.filled_by(heads.size, i => Sprinkler {
    at: heads[i],
    clearance,
    line_number: line.number,
    place: i + 1,
  })
}

fn parse_sight_line(line: Line) -> SightLine {
  (first, rest) = line.split()
  height_limit = first.length()
  area = Polygon.through(rest.points(3)) else fail bad_shape(line)
  SightLine { area, height_limit, line_number: line.number }
}

fn parse_survey(pegs_lines: [Line], tape: Tape?) -> Survey {
  var survey = Survey(tape, parse_pegs(pegs_lines[0]))
  for line in pegs_lines[1..] {
    if not survey.add(parse_pegs(line)) {
      fail line.mistake("a bed can have at most {max_pegs} pegs, one for each letter")
    }
  }

  survey
}

fn parse_pegs(line: Line) -> Pair {
  [a, b] = line.points(0) else fail line.mistake("'pegs' needs exactly 2 points")
  if a == b { fail line.mistake("the two pegs are in the same place") }
  Pair { pegs: Pegs { a, b }, line_number: line.number }
}

fn parse_mix(block: Block, catalog: Map<Text, Species>) -> List<Ingredient> {
  var mix = List<Ingredient>()
  for line in block.at_least_one("mix") {
    (first, rest) = line.split()
    share = first.percent(1, 100)
    species = species_named(rest, catalog)
    if mix.any(other => other.species.name == species.name) {
      fail line.mistake("'{species.name}' is already in this mix")
    }

    mix.push(Ingredient { species, share })
  }

  total = mix.sum(ingredient => ingredient.share)
  if total != 100 {
    fail block.mistake("this bed's shares add up to {total}%, not 100%")
  }

  mix
}
