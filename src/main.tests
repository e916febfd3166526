// These tests run the real main on a simulated machine.
import server/scenarios { CommandResult, run_command, write_file }

fn with_tool(scene: fn()) { scenarios.run(main, autostart: false, scene) }

fn rejected(reason: Str) -> CommandResult {
  CommandResult { exit_code: 1, stdout: "rejected: {reason}\n" }
}

fn refused(message: Str) -> CommandResult {
  CommandResult { exit_code: 2, stderr: "checker: {message}\n" }
}

const accepted = CommandResult { stdout: "accepted\n" }

test "check gives a verdict, and the token behind a rejection" with scenarios {
  with_tool(() => {
    write_file("answer", "예\n9007199254740992 1.0\n")
    write_file("output", "예\r\n9007199254740992 1.1\r\n")
    expect run_command("check answer output --absolute 0.1") == accepted
    expect run_command("check answer output --relative 1e-1") == accepted
    expect run_command("check answer output")
      == rejected(`line 2, token 2: got "1.1", expected "1.0": beyond the tolerance`)
    expect run_command("check answer - -a 1", input: "예\n9007199254740992 nan")
      == rejected(`line 2, token 2: got "nan", expected "1.0": not a finite number`)
    expect run_command("check answer - -r 1", input: "예\n9007199254740993 1.0") == rejected(
      `line 2, token 1: got "9007199254740993", expected "9007199254740992": a different integer`
    )
  })
}

test "check gives no verdict if it can't read a file or an option" with scenarios {
  with_tool(() => {
    write_file("answer", "1\n")
    expect run_command("check answer gone") == refused(`"gone": no such file or folder`)
    expect run_command("check gone answer") == refused(`"gone": no such file or folder`)
    expect run_command("check answer answer --absolute {each("-1", "nan")}") == refused(
      "--absolute must be a number that isn't negative, such as 0.001 or 1e-6 (see --help)"
    )
  })
}

test "check takes lines in any order only when it's asked to" with scenarios {
  with_tool(() => {
    write_file("answer", "서울 1.0\n부산 2.0\n")
    expect run_command("check answer - --any-order", input: "부산 2\n서울 1") == accepted
    expect run_command("check answer -", input: "부산 2\n서울 1")
      == rejected(`line 1, token 1: got "부산", expected "서울": a different word`)
    expect run_command("check answer - --any-order", input: "부산 2\n서울 3") == rejected(
      `line 2, token 2: got "3", expected "1.0" (the answer's line 1, token 2): beyond the tolerance`
    )
  })
}
