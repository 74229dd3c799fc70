// The tests in this folder, and those in main.tests, run the real main on a simulated machine.
import server/scenarios { CommandResult, read_file, run_command, write_file }
import ../main
import ./plans { one_tub, two_tubs }

// The machine starts with two plans, in the files "one" and "two".
pub fn with_tool(scene: fn()) {
  scenarios.run(main.main, autostart: false, files: [("one", one_tub), ("two", two_tubs)], scene)
}

// The sheets go in the folder "o".
pub fn run_plan(text: Str) -> CommandResult {
  write_file("plan.txt", text)
  run_command("plan.txt --out o")
}

pub fn has(path: Str, wanted: Str) -> Bool {
  read_file(path) is some(text) and text.contains(wanted)
}

// These are the sheets of the plan "two".
pub const sheet_names = [
  "bed-1-drawing.svg",
  "bed-1-planting.txt",
  "bed-2-drawing.svg",
  "bed-2-planting.txt",
  "nursery-order.txt",
]

pub fn has_no_sheets() -> Bool { sheet_names.all(name => read_file("o/{name}") is none) }
