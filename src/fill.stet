// Fills a bed with clumps, from the back to the front. This is a search for a good-looking layout,
// which can't put a plant where it would break a rule, since the Layout would refuse it.
import random { Rng }
import ./clumps { Spot, clump_size, first_of_clump, grow, plant_at, starting_spots }
import ./geometry { Point, max_length }
import ./layout { Layout, Overlap }
import ./leftovers { plant_leftovers }
import ./nearby { is_hidden }
import ./plan { Bed, Ingredient }
import ./species { usual_clump_size }

// How densely an odd shape packs is only known afterward, so each attempt corrects the last one's
// numbers.
const attempts = 8

// The search ends early once no more than this fraction of the planted ground is misplaced.
const close_enough = 0.01

// The result's species are those of the bed's mix, in the same order.
pub fn fill(bed: Bed, overlap: Overlap) -> Layout {
  claim result.site == bed.site and result.survey == bed.survey and result.overlap == overlap
  claim result.species == bed.mix.map(ingredient => ingredient.species)

  var rng = random.new(bed.seed)
  spots = bed.mix.map(ingredient => starting_spots(bed, ingredient.species, edit rng))
  var quotas = first_quotas(bed, overlap)
  var best = attempt(bed, overlap, spots, quotas, edit rng), latest = best
  for _ in 1..attempts {
    if is_good_enough(bed.mix, best) { break }
    quotas = corrected(quotas, bed.mix, latest)
    latest = attempt(bed, overlap, spots, quotas, edit rng)
    if score(bed.mix, latest) > score(bed.mix, best) { best = latest }
  }

  best
}

// How much ground a species is to cover with its own clumps. One that was crowded out of an attempt
// altogether goes first from then on.
data Quota { area: F64, goes_first: Bool = false }

fn first_quotas(bed: Bed, overlap: Overlap) -> List<Quota> {
  spacing = F64(100 - overlap) / 100.0
  covered = 0.6 * bed.site.outline.area() / (spacing * spacing)
  bed.mix.map(ingredient => Quota { area: ingredient.part_of(covered) })
}

fn corrected(quotas: [Quota], mix: [Ingredient], layout: Layout) -> List<Quota> {
  got = layout.areas()
  List.filled_by(mix.size, i => Quota {
    area: min(quotas[i].area, got[i]) + 0.8 * (mix[i].part_of(got.sum()) - got[i]),
    goes_first: quotas[i].goes_first or layout.count_of(i) == 0,
  })
}

// The ground that went to species beyond their shares.
fn misplaced(mix: [Ingredient], layout: Layout) -> F64 {
  got = layout.areas()
  var excess = 0.0
  for i, ingredient in mix { excess += max(got[i] - ingredient.part_of(got.sum()), 0.0) }
  excess
}

fn species_planted(layout: Layout) -> Int { layout.areas().count(area => area > 0.0) }

fn is_good_enough(mix: [Ingredient], layout: Layout) -> Bool {
  species_planted(layout) == mix.size
    and misplaced(mix, layout) <= close_enough * layout.areas().sum()
}

// Favors a bed that has every species, and then a full one with the right shares.
fn score(mix: [Ingredient], layout: Layout) -> (Int, F64) {
  (species_planted(layout), layout.areas().sum() - 2.0 * misplaced(mix, layout))
}

// One species' progress through the bed.
data Sweep {
  // Where it belongs, as percentages of the way from the back of the bed to the front.
  band_start: Int,
  band_end: Int,

  wanted: Int,
  planted: Int = 0,

  // Indexes into its starting spots. Those before `next` are of no more use, and nor are those
  // before `next_apart` to a clump that's to stand apart from others of its kind.
  next: Size = 0,
  next_apart: Size = 0,
}

fn Sweep.new(mix: [Ingredient], own: Ingredient, quota: Quota, spots: [Spot]) -> Sweep {
  taller = mix.filter(other => other.species.is_clearly_taller(own.species))
  shorter = mix.filter(other => own.species.is_clearly_taller(other.species))
  count =
    (quota.area / own.species.area()).round().to_int() else panic("a quota is near the bed's area")
  wanted = max(count, 1)
  band_start = taller.sum(other => other.share)
  band_end = 100 - shorter.sum(other => other.share)
  if quota.goes_first {
    // It skips the ground that belongs to taller plants, which they haven't yet taken.
    return Sweep { band_start: -1, band_end: -1, wanted, next: spots.size * band_start / 100 }
  }

  Sweep { band_start, band_end, wanted }
}

// How far from the back the planting should have come when this species gets its next clump.
fn Sweep.due(self) -> F64 {
  F64(@band_start) + F64(@band_end - @band_start) * F64(@planted) / F64(@wanted)
}

fn attempt(
  bed: Bed,
  overlap: Overlap,
  spots: [List<Spot>],
  quotas: [Quota],
  edit rng: Rng,
) -> Layout {
  claim result.site == bed.site and result.survey == bed.survey and result.overlap == overlap
  claim result.species == bed.mix.map(ingredient => ingredient.species)

  var layout = Layout(bed.site, bed.survey, bed.mix.map(ingredient => ingredient.species), overlap)
  var sweeps = List.filled_by(bed.mix.size, i => Sweep(bed.mix, bed.mix[i], quotas[i], spots[i]))

  // Each species takes its turns until it has its quota, or there's no room for it.
  var waiting = layout.shortest_first().reversed()
  while waiting.find_min_by(i => sweeps[i].due()) is some(turn) {
    i = waiting[turn]
    most = min(clump_size(layout.species[i], edit rng), sweeps[i].wanted - sweeps[i].planted)
    has_room = plant_clump(edit layout, bed, i, spots[i], edit sweeps[i], most, edit rng)

    // The last few of a quota would be strays.
    is_done =
      3 * (sweeps[i].wanted - sweeps[i].planted) < usual_clump_size(bed.mix[i].species.spread)
    if is_done or not has_room { _ = waiting.remove(turn) }
  }

  plant_leftovers(edit layout, bed, spots, edit rng)
  layout
}

// Plants a clump of up to `most` plants as far back as there's room. Returns false if there's none.
fn plant_clump(
  edit layout: Layout,
  bed: Bed,
  species: Size,
  spots: [Spot],
  edit sweep: Sweep,
  most: Int,
  edit rng: Rng,
) -> Bool {
  while next_spot(layout, species, spots, edit sweep) is some(index) {
    if is_hidden(layout, bed, spots[index].at, species) { continue }
    size = plant_at(edit layout, spots[index].at, species, most, edit rng, (_, _) => true)
    sweep.planted += size
    if size > 0 { return true }
  }

  // A species that has no place yet takes any that it can get.
  if sweep.planted > 0 { return false }
  spot = spots.first_where(spot => layout.has_room(spot.at, species)) else return false
  first = first_of_clump(layout, spot.at, species)
  sweep.planted += grow(edit layout, first, 1, most, edit rng, (_, _) => true)
  sweep.planted > 0
}

// Takes the deepest free spot, or one a little nearer that's away from clumps of the same species.
// That leaves bays for the next species to run into, where there would otherwise be stripes.
fn next_spot(layout: Layout, species: Size, spots: [Spot], edit sweep: Sweep) -> Size? {
  kind = layout.species[species]
  widths = 0.5 + 0.6 * F64(usual_clump_size(kind.spread)).sqrt()
  reach = (widths * F64(kind.spread)).to_int_clamped(0, max_length)

  while sweep.next < spots.size and not layout.has_room(spots[sweep.next].at, species) {
    sweep.next += 1
  }

  deepest = try spots.get(sweep.next)

  // On an island, a deep bay would take a clump out of the middle and up to the edge.
  nearest = deepest.depth - min(0.6 * F64(reach), 0.2 * deepest.depth)

  sweep.next_apart = max(sweep.next_apart, sweep.next)
  while spots.get(sweep.next_apart) is some(spot) and spot.depth >= nearest {
    sweep.next_apart += 1
    if layout.has_room(spot.at, species)
        and nearby.in_any_bay(layout, spot.at, reach, other => other.species == species) is none {
      return sweep.next_apart - 1
    }
  }

  sweep.next += 1
  sweep.next - 1
}
