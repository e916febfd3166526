// Tests that run the real main on a simulated machine. Each command's own are in commands/, and use
// the helpers below. The tests here are of what several commands have in common.

import server/scenarios { CommandResult, run_command, write_file }

pub fn with_tool(scene: fn()) { scenarios.run(main, autostart: false, scene) }

pub const accepted = CommandResult { stdout: "accepted\n" }

pub fn rejected(reason: Str) -> CommandResult {
  CommandResult { exit_code: 1, stdout: "rejected: {reason}\n" }
}

pub fn refused(message: Str) -> CommandResult {
  CommandResult { exit_code: 2, stderr: "checker: {message}\n" }
}

// Writes files into the contest's folder, which is c/.
pub fn write_files(files: [(Str, Str)]) {
  for (path, text) in files { write_file("c/{path}", text) }
}

fn refused_for_mark(path: Str) -> CommandResult {
  refused("\"{path}\": this answer starts with a byte-order mark, so save it without one")
}

fn refused_for_misfit(path: Str, place: Str, token: Str) -> CommandResult {
  refused("\"{path}\": {place}: \"{token}\" does not fit its column")
}

const marks: List<List<u8>> = [[0xef, 0xbb, 0xbf], [0xff, 0xfe], [0xfe, 0xff]]

test "the help says that --head can be repeated, and not that --columns can" with scenarios {
  (command, operand, purpose) = each(
    ("check", "OUTPUT", "judge one output"),
    ("borderline", "FOLDER", "write outputs at and just past the limits"),
  )
  with_tool(() => {
    expect run_command("{command} --help") == CommandResult {
      stdout: """
        usage: checker {command} [options] ANSWER {operand}
        {purpose}
          -a, --absolute NUMBER  how far a decimal may be from the answer, such as 1e-6
          -r, --relative NUMBER  the same, as a share of the answer. Meeting either is enough
          --any-order            let the lines come in any order
          --ignore-case          let a word's letters A to Z be in either case, unless its kind is text
          --head KINDS           what one line at the top holds, in place of --columns (can be repeated)
          --columns KINDS        one list for all other lines, such as text,real. A kind is real, integer, text or auto
          -h, --help

        """,
    }
  })
}

test "an unknown or missing kind, or a second --columns, is refused" with scenarios {
  command = each("check ans ans", "borderline ans made")
  option = each("--columns", "--head")
  with_tool(() => {
    write_file("ans", "1\n")
    for kinds in ["float", "Real", "", ",", "text,", "text,,real"] {
      expect run_command("{command} {option}={kinds}") == refused(
        "{option} must be real, integer, text or auto, or several of them with commas between (see --help)"
      )
    }

    expect run_command("{command} --columns real --columns real")
      == refused("--columns: this rule was already given (see --help)")
  })
}

test "an answer with a byte-order mark gives no verdict and no report" with scenarios {
  with_tool(() => {
    write_file("answer", "\u{feff}0.5\n")
    expect run_command("check answer - --absolute 1e-6", input: "0.5\n")
      == refused_for_mark("answer")
    write_files([
      ("problems/A/rules.txt", ""),
      ("problems/A/1.ans", "7\n"),
      ("problems/A/2.ans", "\u{feff}8\n"),
      ("submissions/ann/A/1/1.out", "7\n"),
      ("submissions/ann/A/1/2.out", "8\n"),
    ])

    expect run_command("rejudge c") == refused_for_mark("c/problems/A/2.ans")
  })
}

test "every command refuses every mark, even if nobody has tried the problem" with scenarios {
  mark = marks[each(0..marks.size)]
  rest = each("", "0.5 1.5\n")
  with_tool(() => {
    path = "c/problems/A/1.ans"
    write_file(path, concat([mark, rest]))
    write_files([("problems/A/rules.txt", ""), ("submissions/README", "")])
    for command in ["check {path} {path}", "rejudge c", "borderline {path} made"] {
      expect run_command(command) == refused_for_mark(path)
    }

    expect run_command("check made made") == refused(`"made": no such file or folder`)
  })
}

test "a mark is ordinary bytes in an output, later in an answer, or cut short" with scenarios {
  mark = marks[each(0..marks.size)]
  with_tool(() => {
    for answer in [concat([" ", mark]), concat([mark[..mark.size - 1], "1"])] {
      write_file("answer", answer)
      expect run_command("check answer answer") == accepted
    }

    write_file("answer", "0.5")
    write_file("output", concat([mark, "0.5"]))
    shown = mark.map(byte => "\\x{Int(byte).hex(2)}").join("")
    expect run_command("check answer output")
      == rejected("line 1, token 1: got \"{shown}0.5\", expected \"0.5\": not a finite number")
  })
}

test "an answer that doesn't fit its columns gives no verdict and no report" with scenarios {
  with_tool(() => {
    write_file("ans", "0.5\n-nan\n")
    expect run_command("check ans - --columns real", input: "0.5\n-nan\n")
      == refused_for_misfit("ans", "line 2, token 1", "-nan")
    write_files([
      ("problems/A/rules.txt", "columns integer\n"),
      ("problems/A/1.ans", "7\n"),
      ("problems/B/rules.txt", "columns integer\n"),
      ("problems/B/1.ans", "4 2.5\n"),
      ("submissions/ann/A/1/1.out", "7\n"),
    ])

    expect run_command("rejudge c")
      == refused_for_misfit("c/problems/B/1.ans", "line 1, token 2", "2.5")
  })
}

test "every command refuses a misfit under either rule, and writes nothing" with scenarios {
  rule = each("head", "columns")
  (kind, token) = each(("real", "+Infinity"), ("integer", "NAN"), ("integer", "1e-1"))
  with_tool(() => {
    path = "c/problems/A/1.ans"
    write_file(path, "\nnan {token} {token}\n")
    write_files([("problems/A/rules.txt", "{rule} text {kind}"), ("submissions/README", "")])
    option = "--{rule} text,{kind}"
    for command in [
      "check {path} {path} {option}",
      "rejudge c",
      "borderline {path} made {option}",
    ] {
      expect run_command(command) == refused_for_misfit(path, "line 2, token 2", token)
    }

    expect run_command("check made made") == refused(`"made": no such file or folder`)
  })
}
