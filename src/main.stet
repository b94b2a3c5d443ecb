// loadcheck FILE
//
// Prints a safe order for switching on a truck's appliances, or says why there is none.
import cli
import io
import system
import ./planner
import ./report
import ./safety { is_impossible, is_safe }
import ./truck_file

// Finds an order for switching on a food truck's appliances without overloading its generator.
// FILE has a line for the generator and one for each appliance, in whole watts:
//
//   Generator: continuous 5000, surge 6500
//   Fridge: running 700, starting 2200, compressor
//   Freezer: running 500, starting 1500, compressor, must stay on
//   Griddle: running 1500, starting 1500, no compressor
//   Blender: running 700, starting 1400, no compressor, restarted by hand
data Options { file: cli.File }

Options is cli.Cli { file as "FILE" }

const exit_help: u8 = 0
const exit_safe: u8 = 0
const exit_not_safe: u8 = 1
const exit_bad_input: u8 = 2
const exit_lost_output: u8 = 3

fn report_error(exit_code: u8, message: Str) -> u8 {
  io.report(exit_code, "loadcheck: {system.unquoted_line(message)}")
}

// Returns `exit_code`, unless the text couldn't all be written.
fn write_output(text: Str, exit_code: u8) -> u8 {
  io.write_stdout(text) catch e {
    return report_error(exit_lost_output, "the output is incomplete: {e.unquoted()}")
  }

  exit_code
}

fn help_text(request: cli.Error) -> Text { request.help.map(line => "{line}\n").join("") }

fn warn_of_comment(file: cli.File, line: Int) {
  message = "{file.text()}, line {line}: this is a comment, so the watts in it aren't counted"
  Log.line("loadcheck: {system.unquoted_line(message)}")
}

fn main() -> u8 {
  claim never panics

  // All that's read is parsed, and the report or the help is written just as it was worded.
  claim before truck_file.parse(contents) { last io.read returned bytes and contents == bytes }
  claim after io.read(_) returned _ { truck_file.parse called }
  claim before io.write_stdout(output) {
    (last report.safe_order returned text and output == text.bytes)
      or (last report.refusal returned text and output == text.bytes)
      or (not io.read called and last help_text returned text and output == text.bytes)
  }

  // Each verdict is about the whole truck that was read from the file.
  claim before report.safe_order(shown, limits) {
    last truck_file.parse returned file
      and is_permutation(shown.order, file.truck.appliances)
      and limits == file.truck.generator
      and is_safe(shown.order, file.truck.generator)
      and planner.has_true_figures(shown, file.truck.generator)
  }

  claim before report.refusal(refused, listed, limits) {
    last truck_file.parse returned file
      and is_permutation(refused.order, file.truck.appliances)
      and listed == file.truck.appliances
      and limits == file.truck.generator
      and is_impossible(file.truck.appliances, limits)
  }

  // Once a truck has been read, the exit code gives the verdict, unless the output is lost.
  claim every truck_file.parse(_) returned file {
    result
      == if not io.write_stdout returned _ {
        exit_lost_output
      } else if is_impossible(file.truck.appliances, file.truck.generator) {
        exit_not_safe
      } else {
        exit_safe
      }
  }

  // Nothing but main chooses the exit code, and it's 3 exactly when output was lost.
  claim Exit.quit never called
  claim (result == exit_lost_output) == (io.write_stdout failed _)
  claim result == exit_bad_input or io.write_stdout called

  // A file with a mistake gets no verdict.
  claim not truck_file.parse failed truck_file.Mistake
    or (result == exit_bad_input and io.write_stdout never called)

  options = cli.read<Options>("loadcheck", prints_help: false) catch e {
    return if e.reason == :help { write_output(help_text(e), exit_help) } else { cli.report(e) }
  }

  contents = io.read(options.file.path()) catch e {
    return report_error(exit_bad_input, "{e.unquoted()}")
  }

  reading = truck_file.parse(contents) catch mistake {
    place = if mistake.line is some(line) { ", line {line}" } else { "" }
    return report_error(exit_bad_input, "{options.file.text()}{place}: {mistake.problem.message}")
  }

  for line in reading.comments_with_watts { warn_of_comment(options.file, line) }

  truck = reading.truck
  plan = planner.best_plan(truck.appliances, truck.generator)
  text = if plan.is_safe() {
    report.safe_order(plan, truck.generator)
  } else {
    report.refusal(plan, truck.appliances, truck.generator)
  }

  write_output(text, if plan.is_safe() { exit_safe } else { exit_not_safe })
}
