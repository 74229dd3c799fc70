// Plans with `substitute` lines.
import server/scenarios { CommandResult, read_file, run_command }
import ./plans { alyssum, island, plant, tub, verge, verge_is_bare, verge_is_beyond }
import ./tool { has, has_no_sheets, run_plan, sheet_names, with_tool }

const lobelia = plant("Lobelia", "20cm", "10cm", tray: 2)
const dahlia = plant("Dahlia", "40cm", "1.2m", tray: 5)

test "a substitute is on every sheet, and its original is on none" with scenarios {
  with_tool(() => {
    expect run_plan(alyssum(substitute: "Lobelia") + lobelia + tub("Tub")) == CommandResult {
      stdout: """
        Bed 1, Tub: 1 plant in 1 clump
        Substituted 1 x Lobelia for Alyssum
        Wrote 3 files to o

        """,
    }

    path = "o/" + each("bed-1-drawing.svg", "bed-1-planting.txt", "nursery-order.txt")
    expect has(path, "Lobelia") and not has(path, "Alyssum")
  })
}

test "plants may share a substitute, and each line is counted over all the beds" with scenarios {
  plants = lobelia
    + plant("Viola", "20cm", "15cm", tray: 12, substitute: "LOBELIA")
    + alyssum(substitute: "lobelia")
    + plant("Pansy", "20cm", "15cm", tray: 12, substitute: "Lobelia")
  beds = tub("North") + tub("South", mix: "100% Lobelia") + tub("East")
  with_tool(() => {
    expect run_plan(plants + beds) == CommandResult {
      stdout: """
        Bed 1, North: 1 plant in 1 clump
        Bed 2, South: 1 plant in 1 clump
        Bed 3, East: 1 plant in 1 clump
        Substituted 0 x Lobelia for Viola
        Substituted 2 x Lobelia for Alyssum
        Substituted 0 x Lobelia for Pansy
        Wrote 7 files to o

        """,
    }

    expect has(
      "o/nursery-order.txt",
      "Spares\nLobelia      2         2        4         3       1\nTotal",
    )
  })
}

test "a substitute keeps its original's sections" with scenarios {
  text = "tape 5m\n"
    + alyssum(clump: 1, substitute: "Dwarf mondo grass")
    + plant("Dwarf mondo grass", "15cm", "8cm", tray: 40)
    + verge(["-1,-1 1,-1", "19,-1 21,-1"])
  with_tool(() => {
    expect run_plan(text) == CommandResult {
      stdout: """
        Bed 1, Verge: 2 plants in 2 clumps
          Section 1, pegs A and B: 1 plant in 1 clump
          Section 2, pegs C and D: 1 plant in 1 clump
        Substituted 2 x Dwarf mondo grass for Alyssum
        Wrote 5 files to o

        """,
      stderr: verge_is_bare + verge_is_beyond,
    }
  })
}

test "a substitute that's already in the mix has one row, with both shares" with scenarios {
  with_tool(() => {
    expect run_plan(island(substitute: "Gazania")) == CommandResult {
      stdout: """
        Bed 1, Island: 161 plants in 20 clumps
        Substituted 16 x Gazania for Canna
        Wrote 3 files to o

        """,
    }

    expect has(
      "o/bed-1-planting.txt",
      "Asked for\nGazania     0.4     0.2       161   100%       100%\nTotal",
    )
    expect has(
      "o/nursery-order.txt",
      "Spares\nGazania     27         6      162       161       1\nTotal",
    )
  })
}

test "the shares and the warnings go by a narrower substitute's own spread" with scenarios {
  with_tool(() => {
    expect run_plan(dahlia + island(substitute: "Dahlia")) == CommandResult {
      stdout: """
        Bed 1, Island: 161 plants in 20 clumps
        Substituted 16 x Dahlia for Canna
        Wrote 3 files to o

        """,
      stderr: """
        warning: Island: Gazania got 90% of the planted ground, not 80%
        warning: Island: Dahlia got 10% of the planted ground, not 20%

        """,
    }

    expect has("o/bed-1-planting.txt", "Dahlia      0.4     1.2        16    10%        20%\n")
    expect has("o/nursery-order.txt", "Dahlia       4         5       20        16       4\n")
  })
}

test "a substitute gets no spot where its original found no room" with scenarios {
  wide = plant("Alyssum", "1m", "10cm", tray: 24, substitute: "Lobelia")
  with_tool(() => {
    expect run_plan(wide + lobelia + tub("Tub")) == CommandResult {
      stdout: """
        Bed 1, Tub: 0 plants in 0 clumps
        Substituted 0 x Lobelia for Alyssum
        Wrote 3 files to o

        """,
      stderr: "warning: Tub: no room was found for Lobelia\n",
    }
  })
}

test "three tubs that are seen from both ends have the tall plant in the middle" with scenarios {
  tubs = """
    bed Island
    outline 0,0 6,0 6,0.52 5.48,0.52 5.48,0.02 3.36,0.02 3.36,0.72 2.64,0.72 2.64,0.02 0.52,0.02
    outline 0.52,0.52 0,0.52
    view 0,0 0,0.52
    view 6,0 6,0.52
    pegs 0,-2 6,-2
    mix 47% Gazania
    mix 53% Canna
    """
  bare = "warning: Island: the plants cover less than a third of the bed\n"
  shares = "warning: Island: Gazania got 67% of the planted ground, not 47%\n"
    + "warning: Island: Dahlia got 33% of the planted ground, not 53%\n"
  (substitute, report, stderr): (Str?, Str, Text) = each(
    (none, "", ""),
    ("Dahlia", "Substituted 1 x Dahlia for Canna\n", bare + shares),
    ("Gazania", "Substituted 1 x Gazania for Canna\n", bare),
  )
  plants = plant("Gazania", "40cm", "20cm", clump: 1)
    + plant("Canna", "60cm", "1.5m", clump: 1, substitute: substitute)
    + dahlia
  with_tool(() => {
    expect run_plan(plants + tubs) == CommandResult {
      stdout: "Bed 1, Island: 3 plants in 3 clumps\n{report}Wrote 3 files to o\n",
      stderr,
    }
  })
}

// The salvia is to take the gazania's spots as well as its own.
fn border_plants(clump: Int? = none) -> Text {
  plant("Salvia", "40cm", "1.5m", clump: clump)
    + plant("Lavender", "40cm", "50cm", clump: clump)
    + plant("Gazania", "40cm", "20cm", clump: clump, substitute: "Salvia")
}

const hidden_lavender = "warning: Border: Salvia (for Gazania) is, on average, nearer to the viewing edge than the shorter Lavender\n"

test "a tall substitute at the front is warned of, though its kind is at the back too"
    with scenarios {
  tubs = """
    bed Border
    outline 0,0 0.52,0 0.52,0.52 0.02,0.52 0.02,2 0.52,2 0.52,2.52 0.02,2.52 0.02,6 0.52,6
    outline 0.52,6.52 0,6.52
    view 0,0 0.52,0
    pegs -3,0 -3,6
    mix 34% Salvia
    mix 33% Lavender
    mix 33% Gazania
    """
  whole_bed = """
    bed Border
    outline 0,0 10,0 10,5 0,5
    view 0,0 10,0
    pegs 0,-4 10,-4
    mix 50% Salvia
    mix 30% Lavender
    mix 20% Gazania
    """
  with_tool(() => {
    expect run_plan(border_plants(clump: 1) + tubs) == CommandResult {
      stdout: "Bed 1, Border: 3 plants in 3 clumps\nSubstituted 1 x Salvia for Gazania\nWrote 3 files to o\n",
      stderr: hidden_lavender,
    }

    ran = run_plan(border_plants() + whole_bed)
    expect ran.exit_code == 0 and ran.stderr == hidden_lavender
  })
}

test "a substitute that's too tall or too wide is refused, and no sheet is written" with scenarios {
  (spread, height, features, harm) = each(
    ("20cm", "10.1cm", "sightline 10cm -1,-1 2,-1 2,2 -1,2", "block a sight line"),
    ("27cm", "10cm", "", "leave the bed"),
  )
  plants = alyssum(substitute: "Lobelia") + plant("Lobelia", spread, height, tray: 2)
  with_tool(() => {
    expect run_plan(plants + tub("Tub", features: features)) == CommandResult {
      exit_code: 1,
      stderr: "bedsheets: plan.txt:5: 'Lobelia' can't replace 'Alyssum' in Tub: plant 1.1 would {harm}\n",
    }

    expect has_no_sheets()
  })
}

test "a substitution that can't be made leaves the old sheets as they were" with scenarios {
  has_its_own = "can't be a substitute, since it has a 'substitute' line"
  (substitute, others, message) = each(
    ("Nemesia", lobelia, "there's no plant called 'Nemesia'"),
    (
      "Lobelia",
      plant("Lobelia", "20cm", "10cm", tray: 2, substitute: "Viola")
        + plant("Viola", "20cm", "10cm", tray: 12),
      "'Lobelia' {has_its_own}",
    ),
    ("Alyssum", "", "'Alyssum' {has_its_own}"),
    (
      "Lobelia",
      plant("Lobelia", "27cm", "10cm", tray: 2),
      "'Lobelia' can't replace 'Alyssum' in Tub: plant 1.1 would leave the bed",
    ),
  )
  with_tool(() => {
    expect run_command("two -o o").exit_code == 0
    before = sheet_names.map(name => read_file("o/{name}"))
    expect run_plan(alyssum(substitute: substitute) + others + tub("Tub"))
      == CommandResult { exit_code: 1, stderr: "bedsheets: plan.txt:5: {message}\n" }
    expect sheet_names.map(name => read_file("o/{name}")) == before
  })
}
