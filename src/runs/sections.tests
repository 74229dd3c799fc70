// Beds with several pairs of pegs.
import server/scenarios { CommandResult }
import ./plans { alyssum, tub, verge, verge_is_bare, verge_is_beyond }
import ./tool { run_plan, with_tool }

test "each pair plants what it reaches, and has a line in the report" with scenarios {
  text = "tape 5m\n" + alyssum(clump: 1) + verge(["-1,-1 1,-1", "19,-1 21,-1"])
  with_tool(() => {
    expect run_plan(text) == CommandResult {
      stdout: """
        Bed 1, Verge: 2 plants in 2 clumps
          Section 1, pegs A and B: 1 plant in 1 clump
          Section 2, pegs C and D: 1 plant in 1 clump
        Wrote 5 files to o

        """,
      stderr: verge_is_bare + verge_is_beyond,
    }
  })
}

test "a peg keeps its letter, and an empty section is reported and warned of" with scenarios {
  text = "tape 30m\n" + alyssum(clump: 1) + verge(["16,-3 24,-3", "16,-3 4,-3", "-4,-3 4,-3"])
  with_tool(() => {
    expect run_plan(text) == CommandResult {
      stdout: """
        Bed 1, Verge: 2 plants in 2 clumps
          Section 1, pegs A and B: 1 plant in 1 clump
          Section 2, pegs A and C: 0 plants in 0 clumps
          Section 3, pegs D and C: 1 plant in 1 clump
        Wrote 5 files to o

        """,
      stderr: verge_is_bare + "warning: Verge: the pegs on line 11 measure no plant\n",
    }
  })
}

test "a plant goes to the pair with no offset, or else the nearer, or else the first"
    with scenarios {
  beds = tub("Flat", pairs: ["-2,0 2,0", "-3,-4 3,-4"])
    + tub("Near", pairs: ["-3,-4 3,-4", "-1,-1 1,-1"])
    + tub("Tie", pairs: ["-1,-1 1,-1", "1,-1 -1,-1"])
  with_tool(() => {
    expect run_plan(alyssum(clump: 1) + beds) == CommandResult {
      stdout: """
        Bed 1, Flat: 1 plant in 1 clump
          Section 1, pegs A and B: 0 plants in 0 clumps
          Section 2, pegs C and D: 1 plant in 1 clump
        Bed 2, Near: 1 plant in 1 clump
          Section 1, pegs A and B: 0 plants in 0 clumps
          Section 2, pegs C and D: 1 plant in 1 clump
        Bed 3, Tie: 1 plant in 1 clump
          Section 1, pegs A and B: 1 plant in 1 clump
          Section 2, pegs B and A: 0 plants in 0 clumps
        Wrote 10 files to o

        """,
      stderr: """
        warning: Flat: the pegs on line 9 measure no plant
        warning: Near: the pegs on line 15 measure no plant
        warning: Tie: the pegs on line 22 measure no plant

        """,
    }
  })
}

test "each tub is planted, in whichever section it is" with scenarios {
  tubs = """
    bed Verge
    outline 0,0 20.32,0 20.32,0.32 20,0.32 20,0.02 2.32,0.02 2.32,0.32 2,0.32 2,0.02 0.32,0.02
    outline 0.32,0.32 0,0.32
    view 0,0 20.32,0
    pegs -1,-2 3,-2
    pegs 19,-1 21,-1
    mix 100% Alyssum
    """
  with_tool(() => {
    expect run_plan("tape 5m\n" + alyssum() + tubs) == CommandResult {
      stdout: """
        Bed 1, Verge: 3 plants in 3 clumps
          Section 1, pegs A and B: 2 plants in 2 clumps
          Section 2, pegs C and D: 1 plant in 1 clump
        Wrote 5 files to o

        """,
      stderr: verge_is_bare,
    }
  })
}

test "a stem keeps away from another pair's peg" with scenarios {
  with_tool(() => {
    expect run_plan(alyssum(clump: 1) + tub("Tub", pairs: ["-1,-1 1,-1", "0.13,0.13 9,0"]))
      == CommandResult {
        stdout: """
          Bed 1, Tub: 0 plants in 0 clumps
            Section 1, pegs A and B: 0 plants in 0 clumps
            Section 2, pegs C and D: 0 plants in 0 clumps
          Wrote 3 files to o

          """,
        stderr: """
          warning: Tub: no room was found for Alyssum
          warning: Tub: the pegs on line 9 measure no plant
          warning: Tub: the pegs on line 10 measure no plant

          """,
      }
  })
}

test "a 27th peg is a mistake" with scenarios {
  pairs = List.filled_by(13, i => "{2 * i},-1 {2 * i + 1},-1") + ["25,-1 27,-1"]
  with_tool(() => {
    expect run_plan(alyssum(clump: 1) + tub("Tub", pairs: pairs)) == CommandResult {
      exit_code: 1,
      stderr: "bedsheets: plan.txt:22: a bed can have at most 26 pegs, one for each letter\n",
    }
  })
}
