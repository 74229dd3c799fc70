// Which ground is planted, and with what.
import server/scenarios { CommandResult }
import ./plans { alyssum, plant, tub }
import ./tool { run_plan, with_tool }

test "nothing is planted on the outer corner of a bend" with scenarios {
  beds = tub("Corner", x: 4740, y: 3000, features: "path 2m 0,4 4,4 4,8")
    + tub("Loop", x: 4740, y: 3000, features: "path 2m 4,4 4,8 0,8 0,4 4,4")
    + tub("Repeat", x: 4740, y: 3000, features: "path 2m 0,4 4,4 4,4 4,8")
  with_tool(() => {
    expect run_plan(alyssum() + beds) == CommandResult {
      stdout: """
        Bed 1, Corner: 0 plants in 0 clumps
        Bed 2, Loop: 0 plants in 0 clumps
        Bed 3, Repeat: 0 plants in 0 clumps
        Wrote 7 files to o

        """,
      stderr: """
        warning: Corner: no room was found for Alyssum
        warning: Loop: no room was found for Alyssum
        warning: Repeat: no room was found for Alyssum

        """,
    }
  })
}

test "a corner runs on by at most half the width, and separate paths have none" with scenarios {
  beds = tub("Gentle", x: 10_800, y: -1060, features: "path 2m 0,0 10,0 18,6")
    + tub("Sharp", x: 10_800, y: -1060, features: "path 2m 0,0 10,0 2,6")
    + tub("Beyond", x: 11_500, y: -900, features: "path 2m 0,0 10,0 2,6")
    + tub("Back", x: 10_800, y: -1060, features: "path 2m 0,0 10,0 5,0")
    + tub("Apart", x: 4740, y: 3000, features: "path 2m 0,4 4,4\npath 2m 4,4 4,8")
  with_tool(() => {
    ran = run_plan(alyssum() + beds)
    expect ran.exit_code == 0
    expect ran.stdout == """
      Bed 1, Gentle: 1 plant in 1 clump
      Bed 2, Sharp: 0 plants in 0 clumps
      Bed 3, Beyond: 1 plant in 1 clump
      Bed 4, Back: 0 plants in 0 clumps
      Bed 5, Apart: 1 plant in 1 clump
      Wrote 11 files to o

      """
    expect ran.stderr == """
      warning: Gentle: the path on line 9 doesn't reach the bed
      warning: Sharp: no room was found for Alyssum
      warning: Beyond: the path on line 21 doesn't reach the bed
      warning: Back: no room was found for Alyssum
      warning: Apart: the path on line 33 doesn't reach the bed
      warning: Apart: the path on line 34 doesn't reach the bed

      """
  })
}

test "a plant may be level with a sight line's limit, but not a millimeter over" with scenarios {
  beds = tub("Level", features: "sightline 10cm -1,-1 2,-1 2,2 -1,2")
    + tub("Over", features: "sightline 9.9cm -1,-1 2,-1 2,2 -1,2")
  with_tool(() => {
    expect run_plan(alyssum() + beds) == CommandResult {
      stdout: "Bed 1, Level: 1 plant in 1 clump\nBed 2, Over: 0 plants in 0 clumps\nWrote 5 files to o\n",
      stderr: "warning: Over: no room was found for Alyssum\n",
    }
  })
}

test "tubs at the front get the low plant, though the tall one would fit them too" with scenarios {
  text = """
    plant Verbena
    spread 35cm
    height 1.5m
    tray 6
    plant Juniper
    spread 90cm
    height 30cm
    tray 6
    bed Border
    outline 0,0 11.02,0 11.02,1.02 10,1.02 10,0.02 6.02,0.02 6.02,1.02 5,1.02 5,0.02 3.02,0.02
    outline 3.02,3 3.47,3 3.47,3.47 3,3.47 3,0.02 1.02,0.02 1.02,1.02 0,1.02
    view 0,0 11.02,0
    pegs 0,-5 11,-5
    mix 5% Verbena
    mix 95% Juniper
    """
  with_tool(() => {
    expect run_plan(text)
      == CommandResult { stdout: "Bed 1, Border: 4 plants in 4 clumps\nWrote 3 files to o\n" }
  })
}

test "each quarter of a court gets its shrub" with scenarios {
  text = """
    plant Hibiscus
    spread 1.2m
    height 1.8m
    tray 1
    bed Court
    outline 0,0 5,0 5,5 0,5
    view 0,0 5,0
    pegs 0,-3 5,-3
    path 1m 2.5,0 2.5,5
    path 1m 0,2.5 5,2.5
    mix 100% Hibiscus
    """
  with_tool(() => {
    expect run_plan(text) == CommandResult {
      stdout: "Bed 1, Court: 4 plants in 4 clumps\nWrote 3 files to o\n",
      stderr: "warning: Court: the plants cover less than a third of the bed\n",
    }
  })
}

test "both tubs behind a tree are planted" with scenarios {
  tree = plant("Frangipani", "2m", "4m", tray: 1)
  bed = """
    bed Border
    outline 0,0 2.12,0 2.12,3.44 1.4,3.44 1.4,2.72 0.72,2.72 0.72,3.44 0,3.44
    view 0,0 2.12,0
    pegs -1,-3 4,-3
    path 60cm 0,2.42 2.12,2.42
    mix 85% Frangipani
    mix 15% Lavender
    """
  with_tool(() => {
    expect run_plan(tree + plant("Lavender", "60cm", "50cm", clump: 1) + bed) == CommandResult {
      stdout: "Bed 1, Border: 3 plants in 3 clumps\nWrote 3 files to o\n",
      stderr: "warning: Border: Frangipani is, on average, nearer to the viewing edge than the shorter Lavender\n",
    }
  })
}
