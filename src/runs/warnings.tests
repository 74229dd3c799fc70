// The warnings, in the order that a run gives them. Those about a substitute are with its other
// tests.
import server/scenarios { CommandResult }
import ../plan
import ../sheets { plantings_for }
import ./plans { alyssum, island, plant, tub, verge, verge_is_bare, verge_is_beyond }
import ./tool { has, run_plan, with_tool }

const gate_is_planted = "Bed 1, Gate: 1 plant in 1 clump\nWrote 3 files to o\n"

test "a sight line or a sprinkler that misses its bed is warned of" with scenarios {
  (feature, name) = each(
    ("sightline 5cm 20,0 24,0 20,3", "the sightline"),
    ("sprinkler 20cm -0.2,0.1 0.47,0.1", "sprinkler 2"),
  )
  with_tool(() => {
    expect run_plan(alyssum() + tub("Gate", features: feature)) == CommandResult {
      stdout: gate_is_planted,
      stderr: "warning: Gate: {name} on line 9 doesn't reach the bed\n",
    }
  })
}

test "what touches the bed, or surrounds it, isn't warned of" with scenarios {
  features = """
    path 1m -2,-0.5 2,-0.5
    sprinkler 20cm 0.46,0.1
    sightline 60cm -5,-5 5,-5 0,5
    sightline 5cm 0,0 0,1 -1,0
    """
  with_tool(() => {
    expect run_plan(alyssum() + tub("Gate", features: features))
      == CommandResult { stdout: gate_is_planted }
  })
}

test "what misses the bed is listed in the plan's order, before other warnings" with scenarios {
  features = """
    sprinkler 20cm 9,9 0.1,0.1 5,5
    sightline 60cm 20,0 24,0 20,3
    # The next line is for another bed.
    path 1m 5,5 6,6 7,5
    sprinkler 0m 3,3
    """
  with_tool(() => {
    expect run_plan(alyssum() + tub("Gate", features: features)) == CommandResult {
      stdout: "Bed 1, Gate: 0 plants in 0 clumps\nWrote 3 files to o\n",
      stderr: """
        warning: Gate: sprinkler 1 on line 9 doesn't reach the bed
        warning: Gate: sprinkler 3 on line 9 doesn't reach the bed
        warning: Gate: the sightline on line 10 doesn't reach the bed
        warning: Gate: the path on line 12 doesn't reach the bed
        warning: Gate: sprinkler 1 on line 13 doesn't reach the bed
        warning: Gate: no room was found for Alyssum

        """,
    }
  })
}

test "a view line is warned of if it's over 1 m from the bed" with scenarios {
  (views, stderr) = each(
    (
      ["0,0 0.26,0", "-5,1.261 5,1.261"],
      "warning: Gate: the view on line 8 is over 1 m from the bed\n",
    ),
    (["-5,-1 5,-1", "0.1,0.13 0.2,0.13"], ""),
  )
  with_tool(() => {
    expect run_plan(alyssum() + tub("Gate", views: views))
      == CommandResult { stdout: gate_is_planted, stderr }
  })
}

test "a stray view is listed once, in the plan's order, among what misses the bed" with scenarios {
  features = """
    sprinkler 20cm 9,9
    view -5,-5 5,-5 5,5 -5,5 -5,-5
    view 9,9 5,5 0,1 0,9
    path 1m 5,5 6,6
    """
  with_tool(() => {
    expect run_plan(alyssum() + tub("Gate", features: features)) == CommandResult {
      stdout: gate_is_planted,
      stderr: """
        warning: Gate: sprinkler 1 on line 9 doesn't reach the bed
        warning: Gate: the view on line 10 is over 1 m from the bed
        warning: Gate: the path on line 12 doesn't reach the bed

        """,
    }
  })
}

test "a stray view line still counts" with scenarios {
  bed = """
    bed Gate
    outline 0,0 8,0 8,3 0,3
    view 20,30 28,30
    pegs 0,-4 8,-4
    mix 50% Hibiscus
    mix 50% Gazania
    """
  text =
    plant("Hibiscus", "1.2m", "1.8m", clump: 1) + plant("Gazania", "30cm", "20cm", clump: 1) + bed
  with_tool(() => {
    ran = run_plan(text)
    expect ran.exit_code == 0
    expect ran.stderr == "warning: Gate: the view on line 13 is over 1 m from the bed\n"
    expect has("o/bed-1-drawing.svg", "<line x1='20000' y1='-30000' x2='28000' y2='-30000'/>")
  })

  plants = plantings_for(plan.parse(text))[0].layout.plants
  shrubs = plants.filter(placed => placed.species == 0)
  expect shrubs.sum(shrub => shrub.stem.y) < 1500 * shrubs.size
}

test "a bed that's left nearly bare gets a warning" with scenarios {
  // The strip is on a slant and exactly as wide as the plant, so the tape leads to few spots.
  bed = """
    bed Strip
    outline 0,0 8,6 7.7,6.4 -0.3,0.4
    view 0,0 0.6,0
    pegs 3,-3 10,2
    mix 100% Aloe
    """
  with_tool(() => {
    ran = run_plan(plant("Aloe", "50cm", "60cm") + bed)
    expect ran.exit_code == 0
    expect ran.stderr == "warning: Strip: the plants cover less than a third of the bed\n"
  })
}

test "a bed with no room is written, with a warning" with scenarios {
  with_tool(() => {
    expect run_plan(plant("Aloe", "1m", "60cm") + tub("Tub", mix: "100% Aloe")) == CommandResult {
      stdout: "Bed 1, Tub: 0 plants in 0 clumps\nWrote 3 files to o\n",
      stderr: "warning: Tub: no room was found for Aloe\n",
    }
  })
}

test "a tree that's hard against the back edge isn't said to be too far forward" with scenarios {
  text = """
    plant Salvia
    spread 50cm
    height 70cm
    tray 6
    plant Jacaranda
    spread 2m
    height 4m
    tray 1
    bed Border
    outline 0,0 2.04,0 2.04,1.48 2.5,1.48 2.5,2.04 0,2.04
    view 0,0 2.04,0
    pegs -1,-3 4,-3
    mix 6% Salvia
    mix 94% Jacaranda
    """
  with_tool(() => {
    expect run_plan(text)
      == CommandResult { stdout: "Bed 1, Border: 2 plants in 2 clumps\nWrote 3 files to o\n" }
  })
}

test "an island with its tall plants in the middle gets no warning" with scenarios {
  with_tool(() => {
    expect run_plan(island())
      == CommandResult { stdout: "Bed 1, Island: 161 plants in 20 clumps\nWrote 3 files to o\n" }
  })
}

const too_flat =
  "the tapes cross too flatly for most plants; set the pegs wide apart, and back from the bed"

test "a pair that needs an offset is used where no other reaches" with scenarios {
  text = "tape 4m\n" + alyssum(clump: 1) + tub("Flat", pairs: ["-2,0 2,0", "-3,-4 3,-4"])
  with_tool(() => {
    expect run_plan(text) == CommandResult {
      stdout: """
        Bed 1, Flat: 1 plant in 1 clump
          Section 1, pegs A and B: 1 plant in 1 clump
          Section 2, pegs C and D: 0 plants in 0 clumps
        Wrote 4 files to o

        """,
      stderr: "warning: Flat: {too_flat}\nwarning: Flat: the pegs on line 11 measure no plant\n",
    }
  })
}

test "ground that's beyond the tape is left bare, with a warning" with scenarios {
  text = "tape 5m\n" + alyssum(clump: 1) + verge(["-1,-1 1,-1"])
  with_tool(() => {
    expect run_plan(text) == CommandResult {
      stdout: "Bed 1, Verge: 1 plant in 1 clump\nWrote 3 files to o\n",
      stderr: verge_is_bare + verge_is_beyond,
    }
  })
}

test "the warnings about the tape and about empty sections come last" with scenarios {
  text = "tape 3m\n" + alyssum(clump: 1) + verge(["9,9 9,8", "-2,0 2,0", "9,8 9,9"])
  with_tool(() => {
    ran = run_plan(text)
    expect ran.stderr == """
      {verge_is_bare}warning: Verge: {too_flat}
      {verge_is_beyond}warning: Verge: the pegs on line 10 measure no plant
      warning: Verge: the pegs on line 12 measure no plant

      """
  })
}
