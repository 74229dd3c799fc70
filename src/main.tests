// The command as a whole. The tests in runs/ try it by subject.
import server/scenarios { CommandResult, run_command, write_file }
import ./runs/plans { alyssum, plant, tub }
import ./runs/tool { has, has_no_sheets, run_plan, with_tool }

test "each bed gets a drawing and a list, and they share one order" with scenarios {
  with_tool(() => {
    expect run_command("two --out o") == CommandResult {
      stdout: "Bed 1, Tub: 1 plant in 1 clump\nBed 2, Urn: 1 plant in 1 clump\nWrote 5 files to o\n",
    }

    expect has("o/bed-1-drawing.svg", ">Tub<") and has("o/bed-2-drawing.svg", ">Urn<")
    expect has("o/bed-1-planting.txt", "LIST: Tub") and has("o/bed-2-planting.txt", "LIST: Urn")
    expect has("o/nursery-order.txt", "Alyssum      1        24       24         2      22\n")
  })
}

test "the order has the plan's spares" with scenarios {
  potted = plant("Alyssum", "20cm", "10cm", tray: 1)
  with_tool(() => {
    expect run_plan("spares 60%\n" + potted + tub("Tub") + tub("Urn")).exit_code == 0
    expect has("o/nursery-order.txt", "Alyssum      4         1        4         2       2\n")
    expect has("o/nursery-order.txt", "Spares are 60% extra")
  })
}

test "a plan may be untidy, and the folder's parent needn't exist" with scenarios {
  lines = [
    "\u{feff}# The plant comes after its bed.",
    "Spares 5% # a few",
    "",
    "BED  Gate #2",
    "\toutline 0,0 0.26,0",
    "\toutline 0.26,0.26 0,0.26",
    "\tview 0,0 0.26,0",
    "\tpegs -1,-1 1,-1",
    "\tmix 100% sweet ALYSSUM",
    "\tseed 7",
    "plant Sweet alyssum",
    "\tspread 0.2m",
    "\theight 10cm",
    "\ttray 24",
  ]
  with_tool(() => {
    write_file("plan.txt", lines.join("\r\n") + "\r\n")
    expect run_command("plan.txt -o sheets/new") == CommandResult {
      stdout: "Bed 1, Gate #2: 1 plant in 1 clump\nWrote 3 files to sheets/new\n",
    }
  })
}

test "each kind of failure has its exit code" with scenarios {
  with_tool(() => {
    write_file("bad", alyssum() + tub("Tub", mix: "90% Alyssum"))
    expect run_command("bad -o o") == CommandResult {
      exit_code: 1,
      stderr: "bedsheets: bad:5: this bed's shares add up to 90%, not 100%\n",
    }

    expect has_no_sheets()
    expect run_command("absent -o o")
      == CommandResult { exit_code: 2, stderr: "bedsheets: absent: no such file or folder\n" }
    expect has_no_sheets()
    expect run_command("one").exit_code == 2
    expect run_command("one -o two").exit_code == 3
    expect run_command("--help").stdout.contains("usage")
  })
}

test "an outline that crosses itself is refused, and no sheet is written" with scenarios {
  bed = """
    bed Tub
    outline 0,0 0.26,0.26 0.26,0 0,0.26
    view 0,0 0.26,0
    pegs -1,-1 1,-1
    mix 100% Alyssum
    """
  with_tool(() => {
    expect run_plan(alyssum() + bed) == CommandResult {
      exit_code: 1,
      stderr: "bedsheets: plan.txt:6: the outline has to enclose some ground without crossing or touching itself\n",
    }

    expect has_no_sheets()
  })
}
