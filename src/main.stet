// bedsheets PLAN --out DIR
//
// Exits with 1 for a mistake in the plan, 2 for a wrong option or a plan that can't be read, and 3
// if the sheets couldn't be saved.
import cli
import io
import ./advice
import ./folder { PlanInTheWay, replace_sheets }
import ./lines { Mistake }
import ./order
import ./plan
import ./planting { Entry, Planting }
import ./sheets { plantings_for, sheets_for, stamp_of }
import ./substitution { with_substitutes }

// Fills planting beds with clumps, and writes drawings, tape measurements and a nursery order.
data Options {
  plan: cli.File,  // the plants and the beds
  out: cli.File,   // the folder for the sheets
}

Options is cli.Cli { plan as "PLAN", out as "-o --out DIR" }

// What's saved is every sheet of the plan that was named, with its substitutes, in the folder that
// was named.
claim before replace_sheets(folder, sheets, _) {
  any cli.read<Options>(_, _, _, _, _) returned options {
    folder == options.out.path() and any io.read_text(path, _) returned text {
      path == options.plan.path()
        and plan.parse(text) returns parsed
        and with_substitutes(plantings_for(parsed), parsed.substitutions) returns plantings
        and sheets == sheets_for(parsed, plantings, stamp_of(text, plantings))
    }
  }
}

claim never uses files except [io.read_text, replace_sheets]

fn report(exit_code: u8, message: Str) -> u8 {
  io.print_error("bedsheets: {message}")
  exit_code
}

fn report_mistake(plan_name: Str, mistake: Mistake) -> u8 {
  line = if mistake.line is some(number) { ":{number}" } else { "" }
  report(1, "{plan_name}{line}: {mistake.message}")
}

fn counts(clumps: [[Entry]]) -> Text {
  plants = clumps.sum(clump => clump.size)
  "{plants.with_noun("plant", "plants")} in {clumps.size.with_noun("clump", "clumps")}"
}

fn print_counts(bed_number: Int, planting: Planting) {
  Console.print("Bed {bed_number}, {planting.bed.name}: {counts(planting.clumps())}")
  survey = planting.bed.survey
  if not survey.has_sections() { return }
  for section in 0..survey.pairs.size {
    (a, b) = survey.letters(section)
    Console.print(
      "  Section {section + 1}, pegs {a} and {b}: {counts(planting.clumps_in(section))}"
    )
  }
}

fn main() -> u8 {
  claim if result == 0 { replace_sheets returned _ or cli.report called }

  options = cli.read<Options>("bedsheets") catch e { return cli.report(e) }
  text = io.read_text(options.plan.path()) catch e { return report(2, "{e.unquoted()}") }
  parsed = plan.parse(text) catch e { return report_mistake(options.plan.text(), e) }
  laid_out = plantings_for(parsed)
  plantings = with_substitutes(laid_out, parsed.substitutions) catch e {
    return report_mistake(options.plan.text(), e)
  }

  sheets = sheets_for(parsed, plantings, stamp_of(text, plantings))
  replace_sheets(options.out.path(), sheets, options.plan.path()) catch e {
    return match e {
      PlanInTheWay(file) =>
        report(2, "the plan would be replaced, since {file.name} is a sheet's name")
      io.Error(cause) => report(3, "the sheets weren't all saved: {cause.unquoted()}")
    }
  }

  for i, planting in plantings {
    print_counts(i + 1, planting)
    for warning in advice.warnings(planting, laid_out[i], parsed.substitutions) {
      io.print_error("warning: {planting.bed.name}: {warning}")
    }
  }

  for line in parsed.substitutions {
    count = order.count_in(laid_out, line.original)
    Console.print("Substituted {count} x {line.substitute.name} for {line.original.name}")
  }

  Console.print("Wrote {sheets.size} files to {options.out.text()}")
  0
}
