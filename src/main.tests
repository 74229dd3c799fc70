// These tests run the real main on a simulated machine.
import server/scenarios { CommandResult, check_concurrent, read_file, run_command, write_file }
import ./runs/plans {
  alyssum, island, one_tub, plant, tub, two_tubs, verge, verge_is_bare, verge_is_beyond,
}

fn with_tool(scene: fn()) {
  scenarios.run(main, autostart: false, files: [("one", one_tub), ("two", two_tubs)], scene)
}

fn has(path: Str, wanted: Str) -> Bool { read_file(path) is some(text) and text.contains(wanted) }

test "each bed gets a drawing and a list, and they share one order" with scenarios {
  with_tool(() => {
    expect run_command("two --out o") == CommandResult {
      stdout: "Bed 1, Tub: 1 plant in 1 clump\nBed 2, Urn: 1 plant in 1 clump\nWrote 5 files to o\n",
    }

    expect has("o/bed-1-drawing.svg", ">Tub<") and has("o/bed-2-drawing.svg", ">Urn<")
    expect has("o/bed-1-planting.txt", "LIST: Tub") and has("o/bed-2-planting.txt", "LIST: Urn")
    expect has("o/nursery-order.txt", "Alyssum      1        24       24         2      22\n")
  })
}

test "the order has the plan's spares" with scenarios {
  potted = plant("Alyssum", "20cm", "10cm", tray: 1)
  with_tool(() => {
    expect run_plan("spares 60%\n" + potted + tub("Tub") + tub("Urn")).exit_code == 0
    expect has("o/nursery-order.txt", "Alyssum      4         1        4         2       2\n")
    expect has("o/nursery-order.txt", "Spares are 60% extra")
  })
}

test "a bed with no room is written, with a warning" with scenarios {
  with_tool(() => {
    expect run_plan(plant("Aloe", "1m", "60cm") + tub("Tub", mix: "100% Aloe")) == CommandResult {
      stdout: "Bed 1, Tub: 0 plants in 0 clumps\nWrote 3 files to o\n",
      stderr: "warning: Tub: no room was found for Aloe\n",
    }
  })
}

test "a bed that's left nearly bare gets a warning" with scenarios {
  // The strip is on a slant and exactly as wide as the plant, so the tape leads to few spots.
  bed = """
    bed Strip
    outline 0,0 8,6 7.7,6.4 -0.3,0.4
    view 0,0 0.6,0
    pegs 3,-3 10,2
    mix 100% Aloe
    """
  with_tool(() => {
    ran = run_plan(plant("Aloe", "50cm", "60cm") + bed)
    expect ran.exit_code == 0
    expect ran.stderr == "warning: Strip: the plants cover less than a third of the bed\n"
  })
}

test "each kind of failure has its exit code" with scenarios {
  with_tool(() => {
    write_file("bad", alyssum() + tub("Tub", mix: "90% Alyssum"))
    expect run_command("bad -o o") == CommandResult {
      exit_code: 1,
      stderr: "bedsheets: bad:5: this bed's shares add up to 90%, not 100%\n",
    }

    expect read_file("o/nursery-order.txt") is none
    expect run_command("absent -o o")
      == CommandResult { exit_code: 2, stderr: "bedsheets: absent: no such file or folder\n" }
    expect run_command("one").exit_code == 2
    expect run_command("one -o two").exit_code == 3
    expect run_command("--help").stdout.contains("usage")
  })
}

const sheet_names = [
  "bed-1-drawing.svg",
  "bed-1-planting.txt",
  "bed-2-drawing.svg",
  "bed-2-planting.txt",
  "nursery-order.txt",
]

test "the sheets of a dropped bed are removed, and other files are left alone" with scenarios {
  with_tool(() => {
    expect run_command("two -o o").exit_code == 0
    others = [
      "o/notes.txt", "o/bed-x-drawing.svg", "o/bed-01-drawing.svg", "o/bed-2-drawing.svg.old",
    ]
    for path in others { write_file(path, "mine") }
    expect run_command("one -o o").exit_code == 0
    expect read_file("o/bed-2-drawing.svg") is none and read_file("o/bed-2-planting.txt") is none
    expect others.all(path => has(path, "mine"))
  })
}

test "the plan is never replaced by a sheet" with scenarios {
  with_tool(() => {
    write_file("bed-1-planting.txt", one_tub)
    expect run_command("bed-1-planting.txt -o .").exit_code == 2
    expect read_file("bed-1-planting.txt") == one_tub
  })
}

test "two runs at once leave the sheets of just one of them" with scenarios {
  with_tool(() => check_concurrent("two -o o", "one -o o"))
}

fn stamp_for(text: Str) -> Text { stamp_of(text, plantings_for(plan.parse(text))) }

test "whatever fails, the sheets are of one plan, and complete if there's an order" with scenarios {
  with_tool(() => {
    expect run_command("two -o o").exit_code == 0
    simulate(() => { _ = run_command("one -o o") })

    found = sheet_names.filter_map(name => read_file("o/{name}"))
    (new_stamp, old_stamp) = (stamp_for(one_tub), stamp_for(two_tubs))
    is_new = found.any(text => text.contains(new_stamp))
    expect found.all(text => text.contains(if is_new { new_stamp } else { old_stamp }))
    if read_file("o/nursery-order.txt") is not none {
      expect found.size == if is_new { 3 } else { 5 }
    }
  })
}

fn run_plan(text: Str) -> CommandResult {
  write_file("plan.txt", text)
  run_command("plan.txt --out o")
}

test "nothing is planted on the outer corner of a bend" with scenarios {
  beds = tub("Corner", x: 4740, y: 3000, features: "path 2m 0,4 4,4 4,8")
    + tub("Loop", x: 4740, y: 3000, features: "path 2m 4,4 4,8 0,8 0,4 4,4")
    + tub("Repeat", x: 4740, y: 3000, features: "path 2m 0,4 4,4 4,4 4,8")
  with_tool(() => {
    expect run_plan(alyssum() + beds) == CommandResult {
      stdout: """
        Bed 1, Corner: 0 plants in 0 clumps
        Bed 2, Loop: 0 plants in 0 clumps
        Bed 3, Repeat: 0 plants in 0 clumps
        Wrote 7 files to o

        """,
      stderr: """
        warning: Corner: no room was found for Alyssum
        warning: Loop: no room was found for Alyssum
        warning: Repeat: no room was found for Alyssum

        """,
    }
  })
}

test "a corner runs on by at most half the width, and separate paths have none" with scenarios {
  beds = tub("Gentle", x: 10_800, y: -1060, features: "path 2m 0,0 10,0 18,6")
    + tub("Sharp", x: 10_800, y: -1060, features: "path 2m 0,0 10,0 2,6")
    + tub("Beyond", x: 11_500, y: -900, features: "path 2m 0,0 10,0 2,6")
    + tub("Back", x: 10_800, y: -1060, features: "path 2m 0,0 10,0 5,0")
    + tub("Apart", x: 4740, y: 3000, features: "path 2m 0,4 4,4\npath 2m 4,4 4,8")
  with_tool(() => {
    ran = run_plan(alyssum() + beds)
    expect ran.exit_code == 0
    expect ran.stdout == """
      Bed 1, Gentle: 1 plant in 1 clump
      Bed 2, Sharp: 0 plants in 0 clumps
      Bed 3, Beyond: 1 plant in 1 clump
      Bed 4, Back: 0 plants in 0 clumps
      Bed 5, Apart: 1 plant in 1 clump
      Wrote 11 files to o

      """
    expect ran.stderr == """
      warning: Gentle: the path on line 9 doesn't reach the bed
      warning: Sharp: no room was found for Alyssum
      warning: Beyond: the path on line 21 doesn't reach the bed
      warning: Back: no room was found for Alyssum
      warning: Apart: the path on line 33 doesn't reach the bed
      warning: Apart: the path on line 34 doesn't reach the bed

      """
  })
}

const gate_is_planted = "Bed 1, Gate: 1 plant in 1 clump\nWrote 3 files to o\n"

test "a sight line or a sprinkler that misses its bed is warned of" with scenarios {
  (feature, name) = each(
    ("sightline 5cm 20,0 24,0 20,3", "the sightline"),
    ("sprinkler 20cm -0.2,0.1 0.47,0.1", "sprinkler 2"),
  )
  with_tool(() => {
    expect run_plan(alyssum() + tub("Gate", features: feature)) == CommandResult {
      stdout: gate_is_planted,
      stderr: "warning: Gate: {name} on line 9 doesn't reach the bed\n",
    }
  })
}

test "what touches the bed, or surrounds it, isn't warned of" with scenarios {
  features = """
    path 1m -2,-0.5 2,-0.5
    sprinkler 20cm 0.46,0.1
    sightline 60cm -5,-5 5,-5 0,5
    sightline 5cm 0,0 0,1 -1,0
    """
  with_tool(() => {
    expect run_plan(alyssum() + tub("Gate", features: features))
      == CommandResult { stdout: gate_is_planted }
  })
}

test "what misses the bed is listed in the plan's order, before other warnings" with scenarios {
  features = """
    sprinkler 20cm 9,9 0.1,0.1 5,5
    sightline 60cm 20,0 24,0 20,3
    # The next line is for another bed.
    path 1m 5,5 6,6 7,5
    sprinkler 0m 3,3
    """
  with_tool(() => {
    expect run_plan(alyssum() + tub("Gate", features: features)) == CommandResult {
      stdout: "Bed 1, Gate: 0 plants in 0 clumps\nWrote 3 files to o\n",
      stderr: """
        warning: Gate: sprinkler 1 on line 9 doesn't reach the bed
        warning: Gate: sprinkler 3 on line 9 doesn't reach the bed
        warning: Gate: the sightline on line 10 doesn't reach the bed
        warning: Gate: the path on line 12 doesn't reach the bed
        warning: Gate: sprinkler 1 on line 13 doesn't reach the bed
        warning: Gate: no room was found for Alyssum

        """,
    }
  })
}

test "a tree that's hard against the back edge isn't said to be too far forward" with scenarios {
  text = """
    plant Salvia
    spread 50cm
    height 70cm
    tray 6
    plant Jacaranda
    spread 2m
    height 4m
    tray 1
    bed Border
    outline 0,0 2.04,0 2.04,1.48 2.5,1.48 2.5,2.04 0,2.04
    view 0,0 2.04,0
    pegs -1,-3 4,-3
    mix 6% Salvia
    mix 94% Jacaranda
    """
  with_tool(() => {
    expect run_plan(text)
      == CommandResult { stdout: "Bed 1, Border: 2 plants in 2 clumps\nWrote 3 files to o\n" }
  })
}

test "an island with its tall plants in the middle gets no warning" with scenarios {
  with_tool(() => {
    expect run_plan(island())
      == CommandResult { stdout: "Bed 1, Island: 161 plants in 20 clumps\nWrote 3 files to o\n" }
  })
}

test "ground that's beyond the tape is left bare, with a warning" with scenarios {
  text = "tape 5m\n" + alyssum(clump: 1) + verge(["-1,-1 1,-1"])
  with_tool(() => {
    expect run_plan(text) == CommandResult {
      stdout: "Bed 1, Verge: 1 plant in 1 clump\nWrote 3 files to o\n",
      stderr: verge_is_bare + verge_is_beyond,
    }
  })
}

test "each pair plants what it reaches, and has a line in the report" with scenarios {
  text = "tape 5m\n" + alyssum(clump: 1) + verge(["-1,-1 1,-1", "19,-1 21,-1"])
  with_tool(() => {
    expect run_plan(text) == CommandResult {
      stdout: """
        Bed 1, Verge: 2 plants in 2 clumps
          Section 1, pegs A and B: 1 plant in 1 clump
          Section 2, pegs C and D: 1 plant in 1 clump
        Wrote 5 files to o

        """,
      stderr: verge_is_bare + verge_is_beyond,
    }
  })
}

test "a peg keeps its letter, and an empty section is reported and warned of" with scenarios {
  text = "tape 30m\n" + alyssum(clump: 1) + verge(["16,-3 24,-3", "16,-3 4,-3", "-4,-3 4,-3"])
  with_tool(() => {
    expect run_plan(text) == CommandResult {
      stdout: """
        Bed 1, Verge: 2 plants in 2 clumps
          Section 1, pegs A and B: 1 plant in 1 clump
          Section 2, pegs A and C: 0 plants in 0 clumps
          Section 3, pegs D and C: 1 plant in 1 clump
        Wrote 5 files to o

        """,
      stderr: verge_is_bare + "warning: Verge: the pegs on line 11 measure no plant\n",
    }
  })
}

test "a plant goes to the pair with no offset, or else the nearer, or else the first"
    with scenarios {
  beds = tub("Flat", pairs: ["-2,0 2,0", "-3,-4 3,-4"])
    + tub("Near", pairs: ["-3,-4 3,-4", "-1,-1 1,-1"])
    + tub("Tie", pairs: ["-1,-1 1,-1", "1,-1 -1,-1"])
  with_tool(() => {
    expect run_plan(alyssum(clump: 1) + beds) == CommandResult {
      stdout: """
        Bed 1, Flat: 1 plant in 1 clump
          Section 1, pegs A and B: 0 plants in 0 clumps
          Section 2, pegs C and D: 1 plant in 1 clump
        Bed 2, Near: 1 plant in 1 clump
          Section 1, pegs A and B: 0 plants in 0 clumps
          Section 2, pegs C and D: 1 plant in 1 clump
        Bed 3, Tie: 1 plant in 1 clump
          Section 1, pegs A and B: 1 plant in 1 clump
          Section 2, pegs B and A: 0 plants in 0 clumps
        Wrote 10 files to o

        """,
      stderr: """
        warning: Flat: the pegs on line 9 measure no plant
        warning: Near: the pegs on line 15 measure no plant
        warning: Tie: the pegs on line 22 measure no plant

        """,
    }
  })
}

const too_flat =
  "the tapes cross too flatly for most plants; set the pegs wide apart, and back from the bed"

test "a pair that needs an offset is used where no other reaches" with scenarios {
  text = "tape 4m\n" + alyssum(clump: 1) + tub("Flat", pairs: ["-2,0 2,0", "-3,-4 3,-4"])
  with_tool(() => {
    expect run_plan(text) == CommandResult {
      stdout: """
        Bed 1, Flat: 1 plant in 1 clump
          Section 1, pegs A and B: 1 plant in 1 clump
          Section 2, pegs C and D: 0 plants in 0 clumps
        Wrote 4 files to o

        """,
      stderr: "warning: Flat: {too_flat}\nwarning: Flat: the pegs on line 11 measure no plant\n",
    }
  })
}

test "the warnings about the tape and about empty sections come last" with scenarios {
  text = "tape 3m\n" + alyssum(clump: 1) + verge(["9,9 9,8", "-2,0 2,0", "9,8 9,9"])
  with_tool(() => {
    ran = run_plan(text)
    expect ran.stderr == """
      {verge_is_bare}warning: Verge: {too_flat}
      {verge_is_beyond}warning: Verge: the pegs on line 10 measure no plant
      warning: Verge: the pegs on line 12 measure no plant

      """
  })
}

test "a stem keeps away from another pair's peg" with scenarios {
  with_tool(() => {
    expect run_plan(alyssum(clump: 1) + tub("Tub", pairs: ["-1,-1 1,-1", "0.13,0.13 9,0"]))
      == CommandResult {
        stdout: """
          Bed 1, Tub: 0 plants in 0 clumps
            Section 1, pegs A and B: 0 plants in 0 clumps
            Section 2, pegs C and D: 0 plants in 0 clumps
          Wrote 3 files to o

          """,
        stderr: """
          warning: Tub: no room was found for Alyssum
          warning: Tub: the pegs on line 9 measure no plant
          warning: Tub: the pegs on line 10 measure no plant

          """,
      }
  })
}

test "a 27th peg is a mistake" with scenarios {
  pairs = List.filled_by(13, i => "{2 * i},-1 {2 * i + 1},-1") + ["25,-1 27,-1"]
  with_tool(() => {
    expect run_plan(alyssum(clump: 1) + tub("Tub", pairs: pairs)) == CommandResult {
      exit_code: 1,
      stderr: "bedsheets: plan.txt:22: a bed can have at most 26 pegs, one for each letter\n",
    }
  })
}

test "a section with plants has a drawing with the plan's code, until the next run" with scenarios {
  text = alyssum(clump: 1) + tub("Near", pairs: ["-3,-4 3,-4", "-1,-1 1,-1"])
  with_tool(() => {
    expect run_plan(text).exit_code == 0
    expect read_file("o/bed-1-section-1-drawing.svg") is none
    expect has("o/bed-1-section-2-drawing.svg", stamp_for(text))
    expect run_command("one -o o").exit_code == 0
    expect read_file("o/bed-1-section-2-drawing.svg") is none
  })
}

test "the plan is never removed as a section's drawing" with scenarios {
  (path, text) = ("o/bed-1-section-2-drawing.svg", alyssum(clump: 1) + tub("Tub"))
  with_tool(() => {
    write_file(path, text)
    expect run_command("{path} --out o") == CommandResult {
      exit_code: 2,
      stderr: "bedsheets: the plan would be replaced, since bed-1-section-2-drawing.svg is a sheet's name\n",
    }

    expect read_file(path) == text
  })
}

const lobelia = plant("Lobelia", "20cm", "10cm", tray: 2)
const dahlia = plant("Dahlia", "40cm", "1.2m", tray: 5)

test "a substitute is on every sheet, and its original is on none" with scenarios {
  with_tool(() => {
    expect run_plan(alyssum(substitute: "Lobelia") + lobelia + tub("Tub")) == CommandResult {
      stdout: """
        Bed 1, Tub: 1 plant in 1 clump
        Substituted 1 x Lobelia for Alyssum
        Wrote 3 files to o

        """,
    }

    path = "o/" + each("bed-1-drawing.svg", "bed-1-planting.txt", "nursery-order.txt")
    expect has(path, "Lobelia") and not has(path, "Alyssum")
  })
}

test "plants may share a substitute, and each line is counted over all the beds" with scenarios {
  plants = lobelia
    + plant("Viola", "20cm", "15cm", tray: 12, substitute: "LOBELIA")
    + alyssum(substitute: "lobelia")
    + plant("Pansy", "20cm", "15cm", tray: 12, substitute: "Lobelia")
  beds = tub("North") + tub("South", mix: "100% Lobelia") + tub("East")
  with_tool(() => {
    expect run_plan(plants + beds) == CommandResult {
      stdout: """
        Bed 1, North: 1 plant in 1 clump
        Bed 2, South: 1 plant in 1 clump
        Bed 3, East: 1 plant in 1 clump
        Substituted 0 x Lobelia for Viola
        Substituted 2 x Lobelia for Alyssum
        Substituted 0 x Lobelia for Pansy
        Wrote 7 files to o

        """,
    }

    expect has(
      "o/nursery-order.txt",
      "Spares\nLobelia      2         2        4         3       1\nTotal",
    )
  })
}

test "a substitute keeps its original's sections" with scenarios {
  text = "tape 5m\n"
    + alyssum(clump: 1, substitute: "Dwarf mondo grass")
    + plant("Dwarf mondo grass", "15cm", "8cm", tray: 40)
    + verge(["-1,-1 1,-1", "19,-1 21,-1"])
  with_tool(() => {
    expect run_plan(text) == CommandResult {
      stdout: """
        Bed 1, Verge: 2 plants in 2 clumps
          Section 1, pegs A and B: 1 plant in 1 clump
          Section 2, pegs C and D: 1 plant in 1 clump
        Substituted 2 x Dwarf mondo grass for Alyssum
        Wrote 5 files to o

        """,
      stderr: verge_is_bare + verge_is_beyond,
    }
  })
}

test "the shares and the warnings go by a narrower substitute's own spread" with scenarios {
  with_tool(() => {
    expect run_plan(dahlia + island(substitute: "Dahlia")) == CommandResult {
      stdout: """
        Bed 1, Island: 161 plants in 20 clumps
        Substituted 16 x Dahlia for Canna
        Wrote 3 files to o

        """,
      stderr: """
        warning: Island: Gazania got 90% of the planted ground, not 80%
        warning: Island: Dahlia got 10% of the planted ground, not 20%

        """,
    }

    expect has("o/bed-1-planting.txt", "Dahlia      0.4     1.2        16    10%        20%\n")
    expect has("o/nursery-order.txt", "Dahlia       4         5       20        16       4\n")
  })
}

test "a substitute that's already in the mix has one row, with both shares" with scenarios {
  with_tool(() => {
    expect run_plan(island(substitute: "Gazania")) == CommandResult {
      stdout: """
        Bed 1, Island: 161 plants in 20 clumps
        Substituted 16 x Gazania for Canna
        Wrote 3 files to o

        """,
    }

    expect has(
      "o/bed-1-planting.txt",
      "Asked for\nGazania     0.4     0.2       161   100%       100%\nTotal",
    )
    expect has(
      "o/nursery-order.txt",
      "Spares\nGazania     27         6      162       161       1\nTotal",
    )
  })
}

test "a substitute gets no spot where its original found no room" with scenarios {
  wide = plant("Alyssum", "1m", "10cm", tray: 24, substitute: "Lobelia")
  with_tool(() => {
    expect run_plan(wide + lobelia + tub("Tub")) == CommandResult {
      stdout: """
        Bed 1, Tub: 0 plants in 0 clumps
        Substituted 0 x Lobelia for Alyssum
        Wrote 3 files to o

        """,
      stderr: "warning: Tub: no room was found for Lobelia\n",
    }
  })
}

test "a substitution that can't be made leaves the old sheets as they were" with scenarios {
  has_its_own = "can't be a substitute, since it has a 'substitute' line"
  (substitute, others, message) = each(
    ("Nemesia", lobelia, "there's no plant called 'Nemesia'"),
    (
      "Lobelia",
      plant("Lobelia", "20cm", "10cm", tray: 2, substitute: "Viola")
        + plant("Viola", "20cm", "10cm", tray: 12),
      "'Lobelia' {has_its_own}",
    ),
    ("Alyssum", "", "'Alyssum' {has_its_own}"),
    (
      "Lobelia",
      plant("Lobelia", "27cm", "10cm", tray: 2),
      "'Lobelia' can't replace 'Alyssum' in Tub: plant 1.1 would leave the bed",
    ),
  )
  with_tool(() => {
    expect run_command("two -o o").exit_code == 0
    before = sheet_names.map(name => read_file("o/{name}"))
    expect run_plan(alyssum(substitute: substitute) + others + tub("Tub"))
      == CommandResult { exit_code: 1, stderr: "bedsheets: plan.txt:5: {message}\n" }
    expect sheet_names.map(name => read_file("o/{name}")) == before
  })
}

test "three tubs that are seen from both ends have the tall plant in the middle" with scenarios {
  tubs = """
    bed Island
    outline 0,0 6,0 6,0.52 5.48,0.52 5.48,0.02 3.36,0.02 3.36,0.72 2.64,0.72 2.64,0.02 0.52,0.02
    outline 0.52,0.52 0,0.52
    view 0,0 0,0.52
    view 6,0 6,0.52
    pegs 0,-2 6,-2
    mix 47% Gazania
    mix 53% Canna
    """
  bare = "warning: Island: the plants cover less than a third of the bed\n"
  shares = "warning: Island: Gazania got 67% of the planted ground, not 47%\n"
    + "warning: Island: Dahlia got 33% of the planted ground, not 53%\n"
  (substitute, report, stderr): (Str?, Str, Text) = each(
    (none, "", ""),
    ("Dahlia", "Substituted 1 x Dahlia for Canna\n", bare + shares),
    ("Gazania", "Substituted 1 x Gazania for Canna\n", bare),
  )
  plants = plant("Gazania", "40cm", "20cm", clump: 1)
    + plant("Canna", "60cm", "1.5m", clump: 1, substitute: substitute)
    + dahlia
  with_tool(() => {
    expect run_plan(plants + tubs) == CommandResult {
      stdout: "Bed 1, Island: 3 plants in 3 clumps\n{report}Wrote 3 files to o\n",
      stderr,
    }
  })
}

test "tubs at the front get the low plant, though the tall one would fit them too" with scenarios {
  text = """
    plant Verbena
    spread 35cm
    height 1.5m
    tray 6
    plant Juniper
    spread 90cm
    height 30cm
    tray 6
    bed Border
    outline 0,0 11.02,0 11.02,1.02 10,1.02 10,0.02 6.02,0.02 6.02,1.02 5,1.02 5,0.02 3.02,0.02
    outline 3.02,3 3.47,3 3.47,3.47 3,3.47 3,0.02 1.02,0.02 1.02,1.02 0,1.02
    view 0,0 11.02,0
    pegs 0,-5 11,-5
    mix 5% Verbena
    mix 95% Juniper
    """
  with_tool(() => {
    expect run_plan(text)
      == CommandResult { stdout: "Bed 1, Border: 4 plants in 4 clumps\nWrote 3 files to o\n" }
  })
}

test "each quarter of a court gets its shrub" with scenarios {
  text = """
    plant Hibiscus
    spread 1.2m
    height 1.8m
    tray 1
    bed Court
    outline 0,0 5,0 5,5 0,5
    view 0,0 5,0
    pegs 0,-3 5,-3
    path 1m 2.5,0 2.5,5
    path 1m 0,2.5 5,2.5
    mix 100% Hibiscus
    """
  with_tool(() => {
    expect run_plan(text) == CommandResult {
      stdout: "Bed 1, Court: 4 plants in 4 clumps\nWrote 3 files to o\n",
      stderr: "warning: Court: the plants cover less than a third of the bed\n",
    }
  })
}

test "each tub is planted, in whichever section it is" with scenarios {
  tubs = """
    bed Verge
    outline 0,0 20.32,0 20.32,0.32 20,0.32 20,0.02 2.32,0.02 2.32,0.32 2,0.32 2,0.02 0.32,0.02
    outline 0.32,0.32 0,0.32
    view 0,0 20.32,0
    pegs -1,-2 3,-2
    pegs 19,-1 21,-1
    mix 100% Alyssum
    """
  with_tool(() => {
    expect run_plan("tape 5m\n" + alyssum() + tubs) == CommandResult {
      stdout: """
        Bed 1, Verge: 3 plants in 3 clumps
          Section 1, pegs A and B: 2 plants in 2 clumps
          Section 2, pegs C and D: 1 plant in 1 clump
        Wrote 5 files to o

        """,
      stderr: verge_is_bare,
    }
  })
}

test "both tubs behind a tree are planted" with scenarios {
  tree = plant("Frangipani", "2m", "4m", tray: 1)
  bed = """
    bed Border
    outline 0,0 2.12,0 2.12,3.44 1.4,3.44 1.4,2.72 0.72,2.72 0.72,3.44 0,3.44
    view 0,0 2.12,0
    pegs -1,-3 4,-3
    path 60cm 0,2.42 2.12,2.42
    mix 85% Frangipani
    mix 15% Lavender
    """
  with_tool(() => {
    expect run_plan(tree + plant("Lavender", "60cm", "50cm", clump: 1) + bed) == CommandResult {
      stdout: "Bed 1, Border: 3 plants in 3 clumps\nWrote 3 files to o\n",
      stderr: "warning: Border: Frangipani is, on average, nearer to the viewing edge than the shorter Lavender\n",
    }
  })
}

// The salvia is to take the gazania's spots as well as its own.
fn border_plants(clump: Int? = none) -> Text {
  plant("Salvia", "40cm", "1.5m", clump: clump)
    + plant("Lavender", "40cm", "50cm", clump: clump)
    + plant("Gazania", "40cm", "20cm", clump: clump, substitute: "Salvia")
}

const hidden_lavender = "warning: Border: Salvia (for Gazania) is, on average, nearer to the viewing edge than the shorter Lavender\n"

test "a tall substitute at the front is warned of, though its kind is at the back too"
    with scenarios {
  tubs = """
    bed Border
    outline 0,0 0.52,0 0.52,0.52 0.02,0.52 0.02,2 0.52,2 0.52,2.52 0.02,2.52 0.02,6 0.52,6
    outline 0.52,6.52 0,6.52
    view 0,0 0.52,0
    pegs -3,0 -3,6
    mix 34% Salvia
    mix 33% Lavender
    mix 33% Gazania
    """
  whole_bed = """
    bed Border
    outline 0,0 10,0 10,5 0,5
    view 0,0 10,0
    pegs 0,-4 10,-4
    mix 50% Salvia
    mix 30% Lavender
    mix 20% Gazania
    """
  with_tool(() => {
    expect run_plan(border_plants(clump: 1) + tubs) == CommandResult {
      stdout: "Bed 1, Border: 3 plants in 3 clumps\nSubstituted 1 x Salvia for Gazania\nWrote 3 files to o\n",
      stderr: hidden_lavender,
    }

    ran = run_plan(border_plants() + whole_bed)
    expect ran.exit_code == 0 and ran.stderr == hidden_lavender
  })
}

test "a view line is warned of if it's over 1 m from the bed" with scenarios {
  (views, stderr) = each(
    (
      ["0,0 0.26,0", "-5,1.261 5,1.261"],
      "warning: Gate: the view on line 8 is over 1 m from the bed\n",
    ),
    (["-5,-1 5,-1", "0.1,0.13 0.2,0.13"], ""),
  )
  with_tool(() => {
    expect run_plan(alyssum() + tub("Gate", views: views))
      == CommandResult { stdout: gate_is_planted, stderr }
  })
}

test "a stray view is listed once, in the plan's order, among what misses the bed" with scenarios {
  features = """
    sprinkler 20cm 9,9
    view -5,-5 5,-5 5,5 -5,5 -5,-5
    view 9,9 5,5 0,1 0,9
    path 1m 5,5 6,6
    """
  with_tool(() => {
    expect run_plan(alyssum() + tub("Gate", features: features)) == CommandResult {
      stdout: gate_is_planted,
      stderr: """
        warning: Gate: sprinkler 1 on line 9 doesn't reach the bed
        warning: Gate: the view on line 10 is over 1 m from the bed
        warning: Gate: the path on line 12 doesn't reach the bed

        """,
    }
  })
}

test "a stray view line still counts" with scenarios {
  bed = """
    bed Gate
    outline 0,0 8,0 8,3 0,3
    view 20,30 28,30
    pegs 0,-4 8,-4
    mix 50% Hibiscus
    mix 50% Gazania
    """
  text =
    plant("Hibiscus", "1.2m", "1.8m", clump: 1) + plant("Gazania", "30cm", "20cm", clump: 1) + bed
  with_tool(() => {
    ran = run_plan(text)
    expect ran.exit_code == 0
    expect ran.stderr == "warning: Gate: the view on line 13 is over 1 m from the bed\n"
    expect has("o/bed-1-drawing.svg", "<line x1='20000' y1='-30000' x2='28000' y2='-30000'/>")
  })

  plants = plantings_for(plan.parse(text))[0].layout.plants
  shrubs = plants.filter(placed => placed.species == 0)
  expect shrubs.sum(shrub => shrub.stem.y) < 1500 * shrubs.size
}
