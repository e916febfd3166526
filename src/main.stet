// The command line. It exits with 0 when it's done, 1 if `check` rejects the output, and 2 if it
// couldn't do its job.

import cli
import io
import system
import ./contest
import ./document { Document }
import ./explain
import ./report
import ./rules { Rules }
import ./tolerance { Limit, Tolerance }

// Judges contest outputs with exact decimals.
type Command =
  | check(answer: cli.File, output: cli.FileOrDash, RuleOptions)  // judge one output
  | rejudge(contest: cli.File)  // show which past verdicts and solved counts would change

data RuleOptions {
  absolute: Limit?,  // how far a decimal may be from the answer, such as 1e-6
  relative: Limit?,  // the same, as a share of the answer. Meeting either is enough
  any_order: Bool,   // let the lines come in any order
}

Command is cli.Cli

RuleOptions is cli.Cli {
  absolute as "-a --absolute NUMBER", relative as "-r --relative NUMBER"
}

fn RuleOptions.rules(self) -> Rules {
  absolute = @absolute else Limit.zero()
  relative = @relative else Limit.zero()
  Rules { tolerance: Tolerance { absolute, relative }, allows_any_order: @any_order }
}

fn check(answer_file: Path, output_file: Path?, rules: Rules) -> u8 {
  answer = Document(io.read(answer_file))
  output = Document(io.reader_or_stdin(output_file).read_all())
  if rules.new_verdict(answer, output) is some(difference) {
    Console.print("rejected: {explain.difference(answer, output, difference)}")
    return 1
  }

  Console.print("accepted")
  0
}

fn rejudge(folder: Path) -> u8 {
  io.write_stdout(report.text(contest.rejudge(folder)))
  0
}

fn run(command: Command) -> u8 {
  match command {
    :check(answer, output, options) => check(answer.path(), output.path(), options.rules())
    :rejudge(folder) => rejudge(folder.path())
  }
}

fn main() -> u8 {
  command = cli.read<Command>("checker") catch e { return cli.report(e) }
  run(command) catch e { io.report(2, "checker: {e}") }
}
