// loadcheck FILE
//
// Prints a safe order for switching on a truck's appliances, or says why there is none.
import cli
import io
import system
import ./planner
import ./report
import ./truck_file

// Finds an order for switching on a food truck's appliances without overloading its generator.
// FILE has a line for the generator and one for each appliance, in whole watts:
//
//   Generator: continuous 5000, surge 6500
//   Fridge: running 700, starting 2200, compressor
//   Griddle: running 1500, starting 1500, no compressor
data Options { file: cli.File }

Options is cli.Cli { file as "FILE" }

const exit_safe: u8 = 0
const exit_not_safe: u8 = 1
const exit_bad_input: u8 = 2
const exit_lost_output: u8 = 3

fn report_error(exit_code: u8, message: Str) -> u8 {
  io.report(exit_code, "loadcheck: {system.unquoted_line(message)}")
}

fn warn_of_comment(file: cli.File, line: Int) {
  message = "{file.text()}, line {line}: this is a comment, so the watts in it aren't counted"
  Log.line("loadcheck: {system.unquoted_line(message)}")
}

fn main() -> u8 {
  options = cli.read<Options>("loadcheck") catch e { return cli.report(e) }
  contents = io.read(options.file.path()) catch e {
    return report_error(exit_bad_input, "{e.unquoted()}")
  }

  reading = truck_file.parse(contents) catch mistake {
    place = if mistake.line is some(line) { ", line {line}" } else { "" }
    return report_error(exit_bad_input, "{options.file.text()}{place}: {mistake.problem.message}")
  }

  for line in reading.comments_with_watts { warn_of_comment(options.file, line) }

  truck = reading.truck
  plan = planner.best_plan(truck.appliances, truck.generator)
  text = if plan.is_safe() {
    report.safe_order(plan)
  } else {
    report.refusal(plan, truck.generator)
  }

  io.write_stdout(text) catch e {
    return report_error(exit_lost_output, "the output is incomplete: {e.unquoted()}")
  }

  if plan.is_safe() { exit_safe } else { exit_not_safe }
}
