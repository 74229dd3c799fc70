// Fills a bed with clumps. This is a search for a good-looking layout, which can't put a plant
// where it would break a rule, since the Layout would refuse it. Each attempt has two passes:
// shares.stet gives each species its share, from the back to the front, and leftovers.stet plants
// the rest.
import random { Rng }
import ./clumps { Spot, starting_spots }
import ./layout { Layout, Overlap }
import ./leftovers { plant_leftovers }
import ./plan { Bed, Ingredient }
import ./shares { Quota, plant_shares }

// How densely an odd shape packs is only known afterward, so each attempt corrects the last one's
// numbers.
const attempts = 8

// The first attempt's guess at how much of a bed its plants will cover. Round plants that don't
// overlap cover half to three quarters of an ordinary one.
const usual_cover = 0.6

// The next attempt makes up only this part of a species' error. Ground that one species gains is
// another's loss, so making up all of it would overshoot.
const correction = 0.8

// The search ends early once no more than this fraction of the planted ground is misplaced.
const close_enough = 0.01

// The result's species are those of the bed's mix, in the same order.
pub fn fill(bed: Bed, overlap: Overlap) -> Layout {
  claim result.site == bed.site and result.survey == bed.survey and result.overlap == overlap
  claim result.species == bed.mix.map(ingredient => ingredient.species)

  var rng = random.new(bed.seed)
  spots = bed.mix.map(ingredient => starting_spots(bed, ingredient.species, edit rng))
  var quotas = first_quotas(bed, overlap)
  var best = attempt(bed, overlap, spots, quotas, edit rng), latest = best
  for _ in 1..attempts {
    if is_good_enough(bed.mix, best) { break }
    quotas = corrected(quotas, bed.mix, latest)
    latest = attempt(bed, overlap, spots, quotas, edit rng)
    if score(bed.mix, latest) > score(bed.mix, best) { best = latest }
  }

  best
}

fn first_quotas(bed: Bed, overlap: Overlap) -> List<Quota> {
  spacing = F64(100 - overlap) / 100.0
  covered = usual_cover * bed.site.outline.area() / (spacing * spacing)
  bed.mix.map(ingredient => Quota { area: ingredient.part_of(covered) })
}

fn corrected(quotas: [Quota], mix: [Ingredient], layout: Layout) -> List<Quota> {
  got = layout.areas()
  List.filled_by(mix.size, i => Quota {
    area: min(quotas[i].area, got[i]) + correction * (mix[i].part_of(got.sum()) - got[i]),
    goes_first: quotas[i].goes_first or layout.count_of(i) == 0,
  })
}

// The ground that went to species beyond their shares.
fn misplaced(mix: [Ingredient], layout: Layout) -> F64 {
  got = layout.areas()
  var excess = 0.0
  for i, ingredient in mix { excess += max(got[i] - ingredient.part_of(got.sum()), 0.0) }
  excess
}

fn species_planted(layout: Layout) -> Int { layout.areas().count(area => area > 0.0) }

fn is_good_enough(mix: [Ingredient], layout: Layout) -> Bool {
  species_planted(layout) == mix.size
    and misplaced(mix, layout) <= close_enough * layout.areas().sum()
}

// Favors a bed that has every species, and then a full one with the right shares.
fn score(mix: [Ingredient], layout: Layout) -> (Int, F64) {
  (species_planted(layout), layout.areas().sum() - 2.0 * misplaced(mix, layout))
}

fn attempt(
  bed: Bed,
  overlap: Overlap,
  spots: [List<Spot>],
  quotas: [Quota],
  edit rng: Rng,
) -> Layout {
  claim result.site == bed.site and result.survey == bed.survey and result.overlap == overlap
  claim result.species == bed.mix.map(ingredient => ingredient.species)

  var layout = Layout(bed.site, bed.survey, bed.mix.map(ingredient => ingredient.species), overlap)
  plant_shares(edit layout, bed, spots, quotas, edit rng)
  plant_leftovers(edit layout, bed, spots, edit rng)
  layout
}
