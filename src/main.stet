// palletcheck [--detail] [PLAN]
//
// Reads a plan from the named file or from standard input, and prints a report on its stack.
import cli
import io
import system
import ./findings
import ./plans
import ./report

const stack_fails: u8 = 1
const bad_input: u8 = 2
const lost_output: u8 = 3

// Checks the support, interlocking and air channels of a pallet's stack.
data Options {
  plan: cli.File?,  // the drawings and the stacking list (default: standard input)
  detail: Bool,     // also draw each layer as it's stacked, and list what each carton rests on
}

Options is cli.Cli { plan as "PLAN", detail as "-d --detail" }

fn report_error(exit_code: u8, message: Str) -> u8 {
  io.report(exit_code, "palletcheck: {system.unquoted_line(message)}")
}

fn main() -> u8 {
  // Once a plan has been read and its report printed, the exit code gives the verdict on it.
  claim every plans.parse(_) returned plan {
    result == 3 or result == if findings.is_sound(plan) { 0 } else { 1 }
  }

  // Once the options have been read, anything but a plan gives 2, and never a verdict.
  claim cli.read failed _ or (result == 2) == not (plans.parse returned _)
  claim if plans.parse failed _ { result == 2 }
  claim if plans.parse returned _ { (result == 3) == (io.with_stdout failed _) }

  // What's printed is the whole report, and its last line agrees with the exit code.
  claim if result < 2 {
    cli.read failed _ or any report.write(_, _) returned text {
      io.printed() == text.bytes and text.ends_with("Result: PASS\n") == (result == 0)
    }
  }

  options = cli.read<Options>("palletcheck") catch e { return cli.report(e) }
  input = io.reader_or_stdin(options.plan?.path()).read_all() catch e {
    return report_error(bad_input, "{e}")
  }

  text = input.utf8() else return report_error(bad_input, "the plan isn't UTF-8 text")
  plan = plans.parse(text) catch e { return report_error(bad_input, e.describe()) }
  found = findings.examine(plan)
  io.with_stdout(add => add(report.write(found, options.detail))) catch e {
    return report_error(lost_output, "the report is incomplete: {e}")
  }

  if found.passes() { 0 } else { stack_fails }
}
