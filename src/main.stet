// The command line. It exits with 0 when it's done, 1 if `check` rejects the output, and 2 if it
// couldn't do its job.

import cli
import io
import system
import ./borderline
import ./contest
import ./explain
import ./inputs
import ./layout { Columns, Layout }
import ./report
import ./rules { Rules }
import ./tolerance { Limit, Tolerance }
import ./verdict

// No file is ever replaced or removed: the program only reads, makes folders and adds new files.
claim never uses files except [files.read, io.make_folders, io.lock, io.save_new]

// Nothing is judged against, or made from, an answer that starts with a byte-order mark.
claim before verdict.by_new_checker(answer, _) { not answer.document.has_byte_order_mark() }
claim before verdict.accepts(answer, _) { not answer.document.has_byte_order_mark() }
claim before borderline.samples(answer) { not answer.document.has_byte_order_mark() }

// The same goes for an answer with a token that doesn't fit its column.
claim before verdict.by_new_checker(answer, _) { answer.fits_its_columns() }
claim before verdict.accepts(answer, _) { answer.fits_its_columns() }
claim before borderline.samples(answer) { answer.fits_its_columns() }

// Judges contest outputs with exact decimals.
type Command =
  | check(answer: cli.File, output: cli.FileOrDash, RuleOptions)  // judge one output
  | rejudge(contest: cli.File)  // show which past verdicts and solved counts would change
  // write outputs at and just past the limits
  | borderline(answer: cli.File, folder: cli.File, RuleOptions)

data RuleOptions {
  absolute: Limit?,     // how far a decimal may be from the answer, such as 1e-6
  relative: Limit?,     // the same, as a share of the answer. Meeting either is enough
  any_order: Bool,      // let the lines come in any order
  ignore_case: Bool,    // let a word's letters A to Z be in either case, unless its kind is text
  head: List<Columns>,  // what one line at the top holds, in place of --columns
  // one list for all other lines, such as text,real. A kind is real, integer, text or auto
  columns: GivenOnce,
}

// An option that isn't a list would quietly take its last value.
type GivenOnce = List<Columns> where it.size <= 1, "this rule was already given"

Command is cli.Cli

RuleOptions is cli.Cli {
  absolute as "-a --absolute NUMBER",
  relative as "-r --relative NUMBER",
  head as "--head KINDS",
  columns as "--columns KINDS"
}

fn RuleOptions.rules(self) -> Rules {
  absolute = @absolute else Limit.zero()
  relative = @relative else Limit.zero()
  Rules {
    tolerance: Tolerance { absolute, relative },
    allows_any_order: @any_order,
    ignores_case: @ignore_case,
    layout: Layout { heads: @head, columns: @columns.first() },
  }
}

fn check(answer_file: Path, output_file: Path?, rules: Rules) -> u8 {
  // The exit code says whether what the two files hold meets the rules.
  claim before inputs.read_output(path, _) { identical(path, output_file) }
  claim if succeeds {
    any io.read(path, _) returned expected {
      any inputs.read_output(_, against) returned got {
        any verdict.by_new_checker(answer, output) returned _ {
          path == answer_file
            and answer.document.bytes == expected
            and answer.rules == rules
            and against == answer
            and output == got
            and result == if verdict.meets_rules(answer, output) { 0 } else { 1 }
        }
      }
    }
  }

  answer = inputs.read_answer(answer_file, rules)
  output = inputs.read_output(output_file, answer)
  if verdict.by_new_checker(answer, output) is some(difference) {
    cause = explain.difference(answer, output, difference)
    io.write_stdout("rejected: {cause}\n")
    return 1
  }

  io.write_stdout("accepted\n")
  0
}

fn rejudge(folder: Path) -> u8 {
  io.write_stdout(report.rejudging(contest.rejudge(folder)))
  0
}

// The folder has to be new or empty, so that no answer is replaced and no stale sample is left.
fn write_borderline(answer_file: Path, folder: Path, rules: Rules) -> u8 {
  answer = inputs.read_answer(answer_file, rules)
  samples = borderline.samples(answer)
  io.make_folders(folder)
  _lock = io.lock("{folder}/")
  if not io.list_names(folder).is_empty() { fail io.error(folder, :not_empty) }
  for sample in samples {
    io.save_new("{folder}/{sample.file_name()}", sample.output(answer))
  }

  io.write_stdout(report.sample_table(answer, samples))
  0
}

fn run(command: Command) -> u8 {
  match command {
    :check(answer, output, options) => check(answer.path(), output.path(), options.rules())
    :rejudge(folder) => rejudge(folder.path())
    :borderline(answer, folder, options) =>
      write_borderline(answer.path(), folder.path(), options.rules())
  }
}

// std/cli says that every list can be repeated, but `--columns` is a list only to refuse a second.
fn print_help(lines: [LogLine]) {
  for line in lines {
    text = line.unquoted()
    is_columns = text.trim_start().starts_with("--columns ")
    Console.print(if is_columns { text.trim_suffix(" (can be repeated)") } else { text })
  }
}

fn main() -> u8 {
  command = cli.read<Command>("checker", prints_help: false) catch e {
    if e.reason is not :help { return cli.report(e) }
    print_help(e.help)
    return 0
  }

  run(command) catch e {
    // A quoted path has each backslash as \x5c, and they're shown doubled everywhere else.
    message = "{e}".replace(`\x5c`, `\\`)
    io.report(2, "checker: {system.unquoted_line(message)}")
  }
}
