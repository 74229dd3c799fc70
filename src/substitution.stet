// Puts substitutes in their originals' holes, once the beds have been laid out for the originals.
import ./layout { Layout, Misfit, Plant, crowds, have_room }
import ./lines { Mistake }
import ./plan { Bed, Ingredient, Substitution }
import ./planting { Planting }
import ./site { suits_site }
import ./species { Species }

// What goes in the holes that were dug for this species.
pub fn planted_for(species: Species, substitutions: [Substitution]) -> Species {
  claim if substitutions.any(line => line.original == species) {
    any line in substitutions { line.original == species and line.substitute == result }
  } else {
    result == species
  }

  substitutions.first_where(line => line.original == species)?.substitute else species
}

// Only the mix and the plants' species differ. Every plant keeps its label, spot, clump and
// section.
spec fn has_same_holes(before: Planting, after: Planting, substitutions: [Substitution]) -> Bool {
  after.bed == Bed { ..before.bed, mix: after.bed.mix }
    and after.layout.overlap == before.layout.overlap
    and after.entries.size == before.entries.size
    and every i, was in before.entries {
      now = after.entries[i]
      now.clump_number == was.clump_number
        and now.number == was.number
        and now.plant == Plant { ..was.plant, species: now.plant.species }
        and after.layout.species.get(now.plant.species) is some(planted)
        and before.layout.species.get(was.plant.species) is some(original)
        and planted == planted_for(original, substitutions)
    }
}

// With every substitute in place, some plant would break a rule of the site or crowd another.
spec fn has_misfit(layout: Layout, substitutions: [Substitution]) -> Bool {
  any i, a in layout.plants {
    new = planted_for(layout.species[a.species], substitutions)
    not suits_site(layout.site, a.stem, new.spread, new.height) or any b in layout.plants[..i] {
      other = planted_for(layout.species[b.species], substitutions)
      not have_room(a.stem, new.spread, b.stem, other.spread, layout.overlap)
    }
  }
}

// Fails with a Mistake if a substitute doesn't fit one of its holes.
pub fn with_substitutes(plantings: [Planting], substitutions: [Substitution]) -> List<Planting> {
  claim if substitutions.is_empty() { succeeds and identical(result, plantings) }
  claim if fails {
    any planting in plantings { has_misfit(planting.layout, substitutions) }
  }

  claim if succeeds {
    result.size == plantings.size
      and every i, planting in result { has_same_holes(plantings[i], planting, substitutions) }
  }

  plantings.map(planting => substituted(planting, substitutions))
}

// Whoever has dug the holes from the old list will find the same readings on the new one.
pub proof fn readings_stay(
  before: Planting,
  after: Planting,
  substitutions: [Substitution],
  i: Size,
) {
  require has_same_holes(before, after, substitutions), i < before.entries.size
  claim after.layout.reading(after.entries[i].plant)
    == before.layout.reading(before.entries[i].plant)
}

fn substituted(planting: Planting, substitutions: [Substitution]) -> Planting {
  claim if substitutions.is_empty() { succeeds and identical(result, planting) }
  claim if fails { has_misfit(planting.layout, substitutions) }
  claim if succeeds { has_same_holes(planting, result, substitutions) }

  planted = planting.layout.species.map(species => planted_for(species, substitutions))
  if planted == planting.layout.species { return planting }

  mix = merged(planting.bed.mix, substitutions)
  new_indexes = planted.map(species => index_in(mix, species))
  planting.replanted(mix, new_indexes) catch misfit { fail blame(planting, substitutions, misfit) }
}

spec fn asked_for(species: Species, mix: [Ingredient], substitutions: [Substitution]) -> Int {
  mix.sum(row => if planted_for(row.species, substitutions) == species { row.share } else { 0 })
}

// The mix as it will be planted, with each species once.
fn merged(mix: [Ingredient], substitutions: [Substitution]) -> List<Ingredient> {
  claim every i, a in result {
    every j, b in result { i == j or a.species != b.species }
  }

  claim every row in result { row.share == asked_for(row.species, mix, substitutions) }

  var rows = List<Ingredient>()
  for done, ingredient in mix {
    invariant every species: Species {
      rows.any(row => row.species == species) or asked_for(species, mix[..done], substitutions) == 0
    }

    species = planted_for(ingredient.species, substitutions)
    if rows.find_where(row => row.species == species) is some(i) {
      rows[i].share += ingredient.share
    } else {
      rows.push(Ingredient { species, share: ingredient.share })
    }
  }

  rows
}

fn index_in(mix: [Ingredient], species: Species) -> Size {
  mix.find_where(row => row.species == species) else panic("all that's planted is in the mix")
}

fn blame(planting: Planting, substitutions: [Substitution], misfit: Misfit) -> Mistake {
  (plant, problem) = match misfit {
    :harms(misplaced, harm) => (misplaced, "{harm.phrase}")
    :crowded(a, b) => {
      (intruder, other) = if intrudes(planting, substitutions, a, b) { (a, b) } else { (b, a) }
      name = planted_for(planting.species_of(other), substitutions).name
      (intruder, "crowd plant {planting.label_of(other)} ({name})")
    }
  }

  line = substitutions.first_where(line => line.original == planting.species_of(plant))
    else panic("the original fitted, so this is a substitute")
  Mistake {
    line: line.line_number,
    message: "'{line.substitute.name}' can't replace '{line.original.name}' in {planting.bed.name}: "
      + "plant {planting.label_of(plant)} would {problem}",
  }
}

// Whether the plant would crowd its neighbor even if that one grew no wider.
fn intrudes(
  planting: Planting,
  substitutions: [Substitution],
  plant: Plant,
  neighbor: Plant,
) -> Bool {
  spread = planted_for(planting.species_of(plant), substitutions).spread
  other = planting.species_of(neighbor)
  other_spread = min(other.spread, planted_for(other, substitutions).spread)
  crowds(plant.stem, spread, neighbor.stem, other_spread, planting.layout.overlap)
}
