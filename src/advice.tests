import ./geometry { Polygon }
import ./helpers { at, close_pegs, plain_bed, plant_of, planting_of, small_planting }
import ./layout { Plant }
import ./plan { Bed, Ingredient }

const bare = "the plants cover less than a third of the bed"

fn plain_warnings(planting: Planting) -> List<Text> { warnings(planting, planting, []) }

test "a layout that follows its plan has no warnings, unless it leaves the bed bare" {
  expect plain_warnings(small_planting()) == [bare]

  var snug = small_planting().bed
  snug.site.outline = Polygon.through([
    at(3750, 0),
    at(4250, 0),
    at(4250, 500),
    at(4005, 500),
    at(4005, 2700),
    at(4900, 2700),
    at(4900, 3300),
    at(3200, 3300),
    at(3200, 2700),
    at(3995, 2700),
    at(3995, 500),
    at(3750, 500),
  ]) else panic("it doesn't cross itself")
  expect plain_warnings(planting_of(snug, small_planting().layout.plants)).is_empty()
}

test "a missing species and a missed share are reported" {
  planting =
    planting_of(small_planting().bed, [Plant { stem: at(4000, 3000), species: 1, clump: 0 }])
  expect plain_warnings(planting) == [
    bare,
    "no room was found for Sage & <thyme>",
    "Aloe got 100% of the planted ground, not 80%",
  ]
}

test "a tall species in front of a short one is reported" {
  planting = planting_of(small_planting().bed, [
    Plant { stem: at(4000, 3000), species: 0, clump: 0 },
    Plant { stem: at(4000, 1995), species: 1, clump: 1 },
  ])
  expect about_heights(planting, [])
    == ["Aloe is, on average, nearer to the viewing edge than the shorter Sage & <thyme>"]
}

test "a substitute goes by its own height, and is named with its original on either side" {
  planting = small_planting()
  [sage, aloe] = planting.layout.species[..] else panic("it has two")
  reed = Substitution { original: sage, substitute: plant_of("Reed", 400, 700), line_number: 1 }
  moss = Substitution { original: aloe, substitute: plant_of("Moss", 500, 50), line_number: 2 }
  nearer = "is, on average, nearer to the viewing edge than the shorter"
  expect about_heights(planting, [reed]).is_empty()
  expect about_heights(planting, [moss]) == ["Sage & <thyme> {nearer} Moss (for Aloe)"]
  expect about_heights(planting, [reed, moss])
    == ["Reed (for Sage & <thyme>) {nearer} Moss (for Aloe)"]
}

// These are in centimeters, so that the tape leads to every stem.
type Radius = Int where 5 <= it <= 150
type Setback = Int where 0 <= it <= 300

// The two stand side by side in a bed that's 6 m deep, with their leaves this far from its front.
fn is_warned_of(tall: Radius, tall_front: Int, short: Radius, short_front: Int) -> Bool {
  mix = [
    Ingredient { species: plant_of("Tall", 20 * tall, 4000), share: 50 },
    Ingredient { species: plant_of("Short", 20 * short, 500), share: 50 },
  ]
  planting = planting_of(Bed { ..plain_bed(6000, 6000, mix), survey: close_pegs() }, [
    Plant { stem: at(1500, 10 * (tall_front + tall)), species: 0, clump: 0 },
    Plant { stem: at(4500, 10 * (short_front + short)), species: 1, clump: 1 },
  ])
  not about_heights(planting, []).is_empty()
}

test "a tall plant that can go no farther back is never reported, whatever the spreads" (
  tall: Radius,
  short: Radius,
  setback: Setback,
) {
  expect not is_warned_of(tall, 600 - 2 * tall, short, 600 - 2 * short - setback)
}

test "one that's wholly in front of a shorter one always is" (tall: Radius, short: Radius) {
  expect is_warned_of(tall, 0, short, 2 * tall)
}

test "badly placed pegs are reported" {
  planting =
    planting_of(small_planting().bed, [Plant { stem: at(4000, 300), species: 0, clump: 0 }])
  expect about_pegs(planting).size == 1
}
