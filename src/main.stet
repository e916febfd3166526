// The command line. It exits with 0 when it's done, 1 if `check` rejects the output, and 2 if it
// couldn't do its job.

import cli
import io
import system
import ./document { Document }
import ./explain
import ./judge
import ./tolerance { Limit, Tolerance }

// Judges contest outputs with exact decimals.
type Command =
  | check(answer: cli.File, output: cli.FileOrDash, RuleOptions)  // judge one output

data RuleOptions {
  absolute: Limit?,  // how far a decimal may be from the answer, such as 1e-6
  relative: Limit?,  // the same, as a share of the answer. Meeting either is enough
}

Command is cli.Cli

RuleOptions is cli.Cli {
  absolute as "-a --absolute NUMBER", relative as "-r --relative NUMBER"
}

fn RuleOptions.tolerance(self) -> Tolerance {
  Tolerance { absolute: @absolute else Limit.zero(), relative: @relative else Limit.zero() }
}

fn check(answer_file: Path, output_file: Path?, tolerance: Tolerance) -> u8 {
  answer = Document(io.read(answer_file))
  output = Document(io.reader_or_stdin(output_file).read_all())
  if judge.in_order(answer, output, tolerance) is some(difference) {
    Console.print("rejected: {explain.difference(answer, output, difference)}")
    return 1
  }

  Console.print("accepted")
  0
}

fn run(command: Command) -> u8 {
  match command {
    :check(answer, output, options) => check(answer.path(), output.path(), options.tolerance())
  }
}

fn main() -> u8 {
  command = cli.read<Command>("checker") catch e { return cli.report(e) }
  run(command) catch e { io.report(2, "checker: {e}") }
}
