// What a run leaves in the folder.
import server/scenarios { CommandResult, check_concurrent, read_file, run_command, write_file }
import ../plan
import ../sheets { plantings_for, stamp_of }
import ./plans { alyssum, one_tub, tub, two_tubs }
import ./tool { has, run_plan, sheet_names, with_tool }

test "the sheets of a dropped bed are removed, and other files are left alone" with scenarios {
  with_tool(() => {
    expect run_command("two -o o").exit_code == 0
    others = [
      "o/notes.txt", "o/bed-x-drawing.svg", "o/bed-01-drawing.svg", "o/bed-2-drawing.svg.old",
    ]
    for path in others { write_file(path, "mine") }
    expect run_command("one -o o").exit_code == 0
    expect read_file("o/bed-2-drawing.svg") is none and read_file("o/bed-2-planting.txt") is none
    expect others.all(path => has(path, "mine"))
  })
}

fn stamp_for(text: Str) -> Text { stamp_of(text, plantings_for(plan.parse(text))) }

test "a section with plants has a drawing with the plan's code, until the next run" with scenarios {
  text = alyssum(clump: 1) + tub("Near", pairs: ["-3,-4 3,-4", "-1,-1 1,-1"])
  with_tool(() => {
    expect run_plan(text).exit_code == 0
    expect read_file("o/bed-1-section-1-drawing.svg") is none
    expect has("o/bed-1-section-2-drawing.svg", stamp_for(text))
    expect run_command("one -o o").exit_code == 0
    expect read_file("o/bed-1-section-2-drawing.svg") is none
  })
}

test "the plan is never replaced by a sheet" with scenarios {
  with_tool(() => {
    write_file("bed-1-planting.txt", one_tub)
    expect run_command("bed-1-planting.txt -o .").exit_code == 2
    expect read_file("bed-1-planting.txt") == one_tub
  })
}

test "the plan is never removed as a section's drawing" with scenarios {
  (path, text) = ("o/bed-1-section-2-drawing.svg", alyssum(clump: 1) + tub("Tub"))
  with_tool(() => {
    write_file(path, text)
    expect run_command("{path} --out o") == CommandResult {
      exit_code: 2,
      stderr: "bedsheets: the plan would be replaced, since bed-1-section-2-drawing.svg is a sheet's name\n",
    }

    expect read_file(path) == text
  })
}

test "a file that's named as the folder is left alone" with scenarios {
  with_tool(() => {
    write_file("o", "This is a file, and not a folder.\n")
    expect run_plan(one_tub) == CommandResult {
      exit_code: 3,
      stderr: "bedsheets: the sheets weren't all saved: o: it isn't a folder\n",
    }

    expect read_file("o") == "This is a file, and not a folder.\n"
  })
}

test "two runs at once leave the sheets of just one of them" with scenarios {
  with_tool(() => check_concurrent("two -o o", "one -o o"))
}

test "whatever fails, the sheets are of one plan, and complete if there's an order" with scenarios {
  with_tool(() => {
    expect run_command("two -o o").exit_code == 0
    simulate(() => { _ = run_command("one -o o") })

    found = sheet_names.filter_map(name => read_file("o/{name}"))
    (new_stamp, old_stamp) = (stamp_for(one_tub), stamp_for(two_tubs))
    is_new = found.any(text => text.contains(new_stamp))
    expect found.all(text => text.contains(if is_new { new_stamp } else { old_stamp }))
    if read_file("o/nursery-order.txt") is not none {
      expect found.size == if is_new { 3 } else { 5 }
    }
  })
}
