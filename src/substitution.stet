// Puts substitutes in their originals' holes, once the beds have been laid out for the originals.
import ./layout { Misfit, Plant, crowds }
import ./lines { Mistake }
import ./plan { Ingredient, Substitution }
import ./sheet { Sheet }
import ./species { Species }

// What goes in the holes that were dug for this species.
pub fn planted_for(species: Species, substitutions: [Substitution]) -> Species {
  substitutions.first_where(line => line.original == species)?.substitute else species
}

// Fails with a Mistake if a substitute doesn't fit one of its holes.
pub fn with_substitutes(sheets: [Sheet], substitutions: [Substitution]) -> List<Sheet> {
  sheets.map(sheet => substituted(sheet, substitutions))
}

fn substituted(sheet: Sheet, substitutions: [Substitution]) -> Sheet {
  planted = sheet.layout.species.map(species => planted_for(species, substitutions))
  if planted == sheet.layout.species { return sheet }

  mix = merged(sheet.bed.mix, substitutions)
  new_indexes = planted.map(species => index_in(mix, species))
  sheet.replanted(mix, new_indexes) catch misfit { fail blame(sheet, substitutions, misfit) }
}

// The mix as it will be planted, with each species once.
fn merged(mix: [Ingredient], substitutions: [Substitution]) -> List<Ingredient> {
  var rows = List<Ingredient>()
  for ingredient in mix {
    species = planted_for(ingredient.species, substitutions)
    if rows.find_where(row => row.species == species) is some(i) {
      rows[i].share += ingredient.share
    } else {
      rows.push(Ingredient { species, share: ingredient.share })
    }
  }

  rows
}

fn index_in(mix: [Ingredient], species: Species) -> Size {
  mix.find_where(row => row.species == species) else panic("all that's planted is in the mix")
}

fn blame(sheet: Sheet, substitutions: [Substitution], misfit: Misfit) -> Mistake {
  (plant, problem) = match misfit {
    :harms(misplaced, harm) => (misplaced, "{harm.phrase}")
    :crowded(a, b) => {
      (intruder, other) = if intrudes(sheet, substitutions, a, b) { (a, b) } else { (b, a) }
      name = planted_for(sheet.species_of(other), substitutions).name
      (intruder, "crowd plant {sheet.label_of(other)} ({name})")
    }
  }

  line = substitutions.first_where(line => line.original == sheet.species_of(plant))
    else panic("the original fitted, so this is a substitute")
  Mistake {
    line: line.line_number,
    message: "'{line.substitute.name}' can't replace '{line.original.name}' in {sheet.bed.name}: "
      + "plant {sheet.label_of(plant)} would {problem}",
  }
}

// Whether the plant would crowd its neighbor even if that one grew no wider.
fn intrudes(sheet: Sheet, substitutions: [Substitution], plant: Plant, neighbor: Plant) -> Bool {
  spread = planted_for(sheet.species_of(plant), substitutions).spread
  other = sheet.species_of(neighbor)
  other_spread = min(other.spread, planted_for(other, substitutions).spread)
  crowds(plant.stem, spread, neighbor.stem, other_spread, sheet.layout.overlap)
}
