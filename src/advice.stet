// What the head gardener should know about a likely slip in the plan, or a layout that keeps the
// rules but falls short of it.
import ./geometry { Bounds }
import ./plan { Bed, Substitution }
import ./planting { Planting }
import ./species { Species }
import ./substitution { planted_for }

// A share is reported if it's off by more than this many percentage points.
const share_tolerance = 5

// A view line is reported if it's over this many millimeters from its bed.
const view_tolerance = 1000

// `laid_out` is the same planting as it was before the substitutions.
pub fn warnings(
  planting: Planting,
  laid_out: Planting,
  substitutions: [Substitution],
) -> List<Text> {
  about_features(planting.bed)
    + about_cover(planting)
    + about_shares(planting)
    + about_heights(laid_out, substitutions)
    + about_pegs(planting)
    + about_reach(planting)
    + about_sections(planting)
}

// A feature that misses its bed may have been measured from another bed's origin.
fn about_features(bed: Bed) -> List<Text> {
  site = bed.site
  var strays = List<(Int, Text)>()
  for path in site.paths {
    if not path.reaches(site.outline) { strays.push(missing("the path", path.line_number)) }
  }

  for head in site.sprinklers {
    if not head.reaches(site.outline) {
      strays.push(missing("sprinkler {head.place}", head.line_number))
    }
  }

  for sight_line in site.sight_lines {
    if not sight_line.reaches(site.outline) {
      strays.push(missing("the sightline", sight_line.line_number))
    }
  }

  for line_number, edges in bed.viewing_edges.group_by(edge => edge.line_number) {
    if not edges.any(edge => site.outline.meets_strip(edge.segment, 2 * view_tolerance)) {
      strays.push((line_number, "the view on line {line_number} is over 1 m from the bed"))
    }
  }

  strays.sort_by(((line_number, _)) => line_number)
  strays.map(((_, warning)) => warning)
}

fn missing(name: Str, line_number: Int) -> (Int, Text) {
  (line_number, "{name} on line {line_number} doesn't reach the bed")
}

// Round plants cover half to three quarters of an ordinary bed. An empty bed is left to the
// warnings about shares, which name each plant.
fn about_cover(planting: Planting) -> List<Text> {
  covered = planting.layout.areas().sum()
  if covered == 0.0 or 3.0 * covered >= planting.bed.site.outline.area() { return [] }
  ["the plants cover less than a third of the bed"]
}

fn about_shares(planting: Planting) -> List<Text> {
  var found = List<Text>()
  for i, ingredient in planting.bed.mix {
    name = ingredient.species.name
    if planting.layout.count_of(i) == 0 {
      found.push("no room was found for {name}")
    } else if (planting.share(i) - ingredient.share).abs() > share_tolerance {
      found.push("{name} got {planting.share(i)}% of the planted ground, not {ingredient.share}%")
    }
  }

  found
}

fn mean_depth(planting: Planting, species: Size) -> F64? {
  own = planting.layout.plants.filter(plant => plant.species == species)
  if own.is_empty() { return none }
  own.sum(plant => planting.bed.depth(plant.stem)) / F64(own.size)
}

fn name_in_mix(planted: Species, original: Species) -> Text {
  if planted == original { planted.name } else { "{planted.name} (for {original.name})" }
}

// Each line of the mix is judged by its own spots, so that a substitute at the front isn't averaged
// with its kind at the back. A wide plant's stem can't go as far back as a narrow one's, so the far
// sides of their spreads have to be out of order too.
fn about_heights(laid_out: Planting, substitutions: [Substitution]) -> List<Text> {
  originals = laid_out.layout.species
  species = originals.map(original => planted_for(original, substitutions))
  names = List.filled_by(species.size, i => name_in_mix(species[i], originals[i]))
  depths = List.filled_by(species.size, i => mean_depth(laid_out, i))
  var found = List<Text>()
  for i, tall in species {
    for j, short in species {
      if tall.is_clearly_taller(short)
          and depths[i] is some(tall_depth)
          and depths[j] is some(short_depth)
          and tall_depth < short_depth
          and tall_depth + F64(tall.spread) / 2.0 < short_depth + F64(short.spread) / 2.0 {
        found.push(
          "{names[i]} is, on average, nearer to the viewing edge than the shorter {names[j]}"
        )
      }
    }
  }

  found
}

fn about_pegs(planting: Planting) -> List<Text> {
  plants = planting.layout.plants
  by_offset = plants.count(plant => planting.layout.reading(plant).offset is not none)
  if 2 * by_offset <= plants.size { return [] }
  ["the tapes cross too flatly for most plants; set the pegs wide apart, and back from the bed"]
}

fn about_reach(planting: Planting) -> List<Text> {
  outline = planting.bed.site.outline
  if planting.bed.survey.find_unreached(outline, Bounds.around(outline.corners())) is none {
    return []
  }

  ["part of the bed is beyond the tape"]
}

fn about_sections(planting: Planting) -> List<Text> {
  if not planting.bed.survey.has_sections() { return [] }
  var found = List<Text>()
  for section, pair in planting.bed.survey.pairs {
    if planting.clumps_in(section).is_empty() {
      found.push("the pegs on line {pair.line_number} measure no plant")
    }
  }

  found
}
