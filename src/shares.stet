// Gives each species its share of a bed, in clumps, from the back to the front.
import random { Rng }
import ./clumps { Spot, clump_size, plant_allowing_strays, plant_avoiding_strays }
import ./geometry { max_length }
import ./layout { Layout }
import ./nearby { is_hidden }
import ./plan { Bed }
import ./species { usual_clump_size }

// How much ground a species is to cover with its own clumps. One that was crowded out of an attempt
// altogether goes first from then on.
pub data Quota { area: F64, goes_first: Bool = false }

// One species' progress through the bed.
data Sweep {
  bed: read Bed,
  species: Size,
  spots: [Spot],
  goes_first: Bool,

  // Where it belongs, as percentages of the way from the back of the bed to the front.
  band_start: Int,
  band_end: Int,

  wanted: Int,
  planted: Int = 0,

  // Indexes into its starting spots. Those before `next` are of no more use, and nor are those
  // before `next_apart` to a clump that's to stand apart from others of its kind.
  next: Size,
  next_apart: Size = 0,
}

// Each species takes its turns until it has its quota, or there's no room for it. `spots` has each
// one's starting spots.
pub fn plant_shares(
  edit layout: Layout,
  bed: Bed,
  spots: [List<Spot>],
  quotas: [Quota],
  edit rng: Rng,
) {
  var waiting = layout.shortest_first().reversed().map(i => Sweep(bed, i, spots[i], quotas[i]))
  while waiting.find_min_by(sweep => sweep.due()) is some(turn) {
    edit sweep = waiting[turn]
    most = min(clump_size(layout.species[sweep.species], edit rng), sweep.wanted - sweep.planted)
    var size = sweep.plant_farthest_back(edit layout, most, edit rng)

    // A species that has no place yet takes any that it can get.
    if size == 0 and sweep.planted == 0 { size = sweep.plant_anywhere(edit layout, most, edit rng) }
    sweep.planted += size
    if size == 0 or sweep.is_done() { _ = waiting.remove(turn) }
  }
}

fn Sweep.new(bed: Bed, species: Size, spots: [Spot], quota: Quota) -> Sweep {
  own = bed.mix[species].species
  taller = bed.mix.filter(other => other.species.is_clearly_taller(own))
  shorter = bed.mix.filter(other => own.is_clearly_taller(other.species))
  count = (quota.area / own.area()).round().to_int() else panic("a quota is near the bed's area")
  band_start = taller.sum(other => other.share)
  Sweep {
    bed,
    species,
    spots,
    goes_first: quota.goes_first,
    band_start,
    band_end: 100 - shorter.sum(other => other.share),
    wanted: max(count, 1),

    // One that goes first skips the ground that belongs to taller plants, which they haven't yet
    // taken.
    next: if quota.goes_first { spots.size * band_start / 100 } else { 0 },
  }
}

// How far from the back the planting should have come when this species gets its next clump. One
// that goes first has all its turns before the others have any.
fn Sweep.due(self) -> F64 {
  if @goes_first { return -F64.infinity() }
  F64(@band_start) + F64(@band_end - @band_start) * F64(@planted) / F64(@wanted)
}

// How many plants of this spread the eye takes as a group. It isn't the species' own `clump_size`,
// which a plan may set as high as a billion. By that measure, a share would end after its first
// clump, and the search for its kind nearby would cover kilometers.
fn Sweep.group_size(self) -> Int { usual_clump_size(@bed.mix[@species].species.spread) }

// The last few of a quota would be strays.
fn Sweep.is_done(self) -> Bool { 3 * (@wanted - @planted) < @group_size() }

// Plants a clump of up to `most` plants as far back as there's room for one that can be seen.
// Returns how many it planted.
fn Sweep.plant_farthest_back(edit self, edit layout: Layout, most: Int, edit rng: Rng) -> Int {
  while @next_spot(layout) is some(spot) {
    if is_hidden(layout, @bed, spot.at, @species) { continue }
    size = plant_avoiding_strays(edit layout, spot.at, @species, most, edit rng)
    if size > 0 { return size }
  }

  0
}

// Plants at the deepest free spot, even if it's hidden or has room for only a stray.
fn Sweep.plant_anywhere(self, edit layout: Layout, most: Int, edit rng: Rng) -> Int {
  spot = @spots.first_where(spot => layout.has_room(spot.at, @species)) else return 0
  plant_allowing_strays(edit layout, spot.at, @species, most, edit rng)
}

// Takes the deepest free spot, or one a little nearer that's away from clumps of the same species.
// That leaves bays for the next species to run into, where there would otherwise be stripes.
fn Sweep.next_spot(edit self, layout: Layout) -> Spot? {
  // This is a group's radius, and half a plant more.
  widths = 0.5 + 0.6 * F64(@group_size()).sqrt()
  reach = (widths * F64(layout.species[@species].spread)).to_int_clamped(0, max_length)

  while @next < @spots.size and not layout.has_room(@spots[@next].at, @species) { @next += 1 }

  deepest = try @spots.get(@next)

  // On an island, a deep bay would take a clump out of the middle and up to the edge.
  nearest = deepest.depth - min(0.6 * F64(reach), 0.2 * deepest.depth)

  @next_apart = max(@next_apart, @next)
  while @spots.get(@next_apart) is some(spot) and spot.depth >= nearest {
    @next_apart += 1
    if layout.has_room(spot.at, @species)
        and nearby.in_any_bay(layout, spot.at, reach, other => other.species == @species) is none {
      return spot
    }
  }

  @next += 1
  deepest
}
