// These tests run the real main on a simulated machine.
import server/scenarios { CommandResult, check_concurrent, read_file, run_command, write_file }

fn with_tool(scene: fn()) { scenarios.run(main, autostart: false, scene) }

fn rejected(reason: Str) -> CommandResult {
  CommandResult { exit_code: 1, stdout: "rejected: {reason}\n" }
}

fn refused(message: Str) -> CommandResult {
  CommandResult { exit_code: 2, stderr: "checker: {message}\n" }
}

const accepted = CommandResult { stdout: "accepted\n" }

test "check gives a verdict, and the token behind a rejection" with scenarios {
  with_tool(() => {
    write_file("answer", "예\n9007199254740992 1.0\n")
    write_file("output", "예\r\n9007199254740992 1.1\r\n")
    expect run_command("check answer output --absolute 0.1") == accepted
    expect run_command("check answer output --relative 1e-1") == accepted
    expect run_command("check answer output")
      == rejected(`line 2, token 2: got "1.1", expected "1.0": beyond the tolerance`)
    expect run_command("check answer - -a 1", input: "예\n9007199254740992 nan")
      == rejected(`line 2, token 2: got "nan", expected "1.0": not a finite number`)
    expect run_command("check answer - -r 1", input: "예\n9007199254740993 1.0") == rejected(
      `line 2, token 1: got "9007199254740993", expected "9007199254740992": a different integer`
    )
  })
}

test "a long number is judged by its value, and not by its length" with scenarios {
  zeros = "0".repeat(300)
  with_tool(() => {
    write_file("ans", "1\n0.5\n")
    expect run_command("check ans - --any-order", input: "5{zeros}e-301\n{zeros}1\n") == accepted

    write_file("ans", "0.0 0.0\n")
    (limit, past) = ("1{zeros[..40]}", "1{zeros[..39]}1")
    expect run_command("check ans - --absolute 1e40", input: "{limit} {past}\n")
      == rejected("line 1, token 2: got \"{past}\", expected \"0.0\": beyond the tolerance")
  })
}

test "each option sets its own tolerance" with scenarios {
  with_tool(() => {
    write_file("answer", "100.0 0.0")
    expect run_command("check answer - --absolute 0.5", input: "100.5 0.5") == accepted
    expect run_command("check answer - --relative 0.5", input: "150 0") == accepted
    expect run_command("check answer - --absolute 0.5", input: "150 0").exit_code == 1
    expect run_command("check answer - --relative 0.5", input: "100.5 0.5").exit_code == 1
  })
}

test "check gives no verdict if it can't read a file or an option" with scenarios {
  with_tool(() => {
    write_file("answer", "1\n")
    expect run_command("check answer gone") == refused(`"gone": no such file or folder`)
    expect run_command("check gone answer") == refused(`"gone": no such file or folder`)
    expect run_command("check answer answer --absolute {each("-1", "nan")}") == refused(
      "--absolute must be a number that isn't negative, such as 0.001 or 1e-6 (see --help)"
    )
  })
}

test "check takes lines in any order only when it's asked to" with scenarios {
  with_tool(() => {
    write_file("answer", "서울 1.0\n부산 2.0\n")
    expect run_command("check answer - --any-order", input: "부산 2\n서울 1") == accepted
    expect run_command("check answer -", input: "부산 2\n서울 1")
      == rejected(`line 1, token 1: got "부산", expected "서울": a different word`)
    expect run_command("check answer - --any-order", input: "부산 2\n서울 3") == rejected(
      `line 2, token 2: got "3", expected "1.0" (the answer's line 1, token 2): beyond the tolerance`
    )
  })
}

test "in any order, check names what's missing from a short output" with scenarios {
  with_tool(() => {
    write_file("ans", "1.0 2.0\n3.0 4.0\n")
    expect run_command("check ans - --any-order --absolute 1e-6", input: "3 4\n")
      == rejected(`missing "1.0", from the answer's line 1, token 1`)
  })
}

test "any order accepts what passes in order, wherever its lines break" with scenarios {
  with_tool(() => {
    write_file("answer", "2\n3\n5\n")
    expect run_command("check answer - --any-order", input: "2 3 5\n") == accepted
    expect run_command("check answer - --any-order", input: "3 2 5\n")
      == rejected(`line 1, token 1: got "3", expected "2": a different integer`)
  })
}

test "a token is judged by its place in the answer, wherever the output's lines break"
    with scenarios {
  with_tool(() => {
    write_file("ans", "007 29 1e3\n012 0.5 IMPOSSIBLE\n")
    expect run_command(
      "check ans - --absolute 1e-6 --columns text,real,integer",
      input: "007 29.000001\n1000 012 0.499999 IMPOSSIBLE\n",
    ) == accepted

    write_file("ans", "1 29 30\n")
    expect run_command(
      "check ans - --absolute 1e-6 --columns integer,real",
      input: "1 29.000001 30.0000010000000000000001\n",
    )
      == rejected(
        `line 1, token 3: got "30.0000010000000000000001", expected "30": beyond the tolerance`
      )
  })
}

test "in any order, an output has to begin with the heads" with scenarios {
  with_tool(() => {
    write_file("ans", "3\n1 2\n2 3\n")
    expect run_command("check ans - --any-order --head integer", input: "1 2\n3\n2 3\n")
      == rejected(`line 1, token 1: got "1", expected "3": a different integer`)

    write_file("ans", "2\n\n10\n01 5\n1 7\n")
    command =
      "check ans - --absolute 0.5 --any-order --head integer --head real --columns text,real"
    expect run_command(command, input: "2\n10.5\n1 6.5\n01 5.5\n") == accepted
    expect run_command(command, input: "2\n10.5\n1 6.4\n01 5.5\n") == rejected(
      `line 3, token 2: got "6.4", expected "7" (the answer's line 5, token 2): beyond the tolerance`
    )
  })
}

test "an unknown or missing kind, or a second --columns, is refused" with scenarios {
  command = each("check ans ans", "borderline ans made")
  option = each("--columns", "--head")
  with_tool(() => {
    write_file("ans", "1\n")
    for kinds in ["float", "Real", "", ",", "text,", "text,,real"] {
      expect run_command("{command} {option}={kinds}") == refused(
        "{option} must be real, integer, text or auto, or several of them with commas between (see --help)"
      )
    }

    expect run_command("{command} --columns real --columns real")
      == refused("--columns: this rule was already given (see --help)")
  })
}

test "check ignores the case of A to Z only when it's asked to" with scenarios {
  with_tool(() => {
    write_file("ans", "YES\n3\nNO\n")
    expect run_command("check ans - --ignore-case", input: "yes\n3.0\nNo\n") == accepted
    expect run_command("check ans -", input: "YES\n3\nNo\n")
      == rejected(`line 3, token 1: got "No", expected "NO": a different word`)

    write_file("ans", "Case #1: 서울A CAFÉ\n")
    expect run_command("check ans - --ignore-case", input: "CASE #1: 서울a Café\n")
      == rejected(`line 1, token 4: got "Café", expected "CAFÉ": a different word`)

    write_file("ans", "YES 0.5\n")
    expect run_command("check ans - --ignore-case --absolute 1e-6", input: "yes 0.5000011\n")
      == rejected(`line 1, token 2: got "0.5000011", expected "0.5": beyond the tolerance`)
  })
}

test "case is ignored on the heads, and on lines in any order" with scenarios {
  with_tool(() => {
    write_file("ans", "Possible\nSeoul 29\nbusan 7.5\nSEOUL 3\nDaegu Impossible\n")
    expect run_command(
      "check ans - --ignore-case --any-order --absolute 1e-6 --head auto --columns auto,real",
      input: "POSSIBLE\ndaegu impossible\nSeoul 3\nBusan 7.5\nSEOUL 29.000001\n",
    ) == accepted
  })
}

test "a token that spells an escape isn't shown like the byte" with scenarios {
  with_tool(() => {
    write_file("answer", `\xb9`)
    write_file("output", [0xb9])
    expect run_command("check answer output")
      == rejected(`line 1, token 1: got "\xb9", expected "\\xb9": a different word`)
    expect run_command("check answer -", input: "b9\n")
      == rejected(`line 1, token 1: got "b9", expected "\\xb9": a different word`)
  })
}

fn write_files(files: [(Str, Str)]) {
  for (path, text) in files { write_file("c/{path}", text) }
}

test "rejudge shows each changed verdict, its token, and the solved counts" with scenarios {
  with_tool(() => {
    write_files([
      ("problems/A/rules.txt", "absolute 0.1"),
      ("problems/A/1.ans", "1.0"),
      ("problems/A/2.ans", "예\n2.0"),
      ("problems/B/rules.txt", "any-order"),
      ("problems/B/1.ans", "1\n2"),
      ("submissions/민수/A/1/1.out", "nan"),
      ("submissions/민수/A/1/2.out", "예\nnan"),
      ("submissions/지우/A/1/1.out", "1.1"),
      ("submissions/지우/B/1/1.out", "2\n1"),
      ("submissions/지우/B/2/1.out", "2\n2"),
    ])

    expect run_command("rejudge c") == CommandResult {
      stdout: """
        Verdicts that would change: 2 of 4
        민수/A/1: accepted -> rejected
          test 1: line 1, token 1: got "nan", expected "1.0": not a finite number
          test 2: line 2, token 1: got "nan", expected "2.0": not a finite number
        지우/B/1: rejected -> accepted
          test 1: line 1, token 1: got "2", expected "1": the lines are in another order

        Rejected only for outputs that weren't saved:
        지우/A/1: no output for test 2

        Member  Solved  Would be  Change
        지우         0         1      +1
        민수         1         0      -1

        Problem  Solvers  Would be  Change  Rules
        A              1         0      -1  absolute 0.1
        B              0         1      +1  exact, any order

        """,
    }
  })
}

test "rejudge shows no change where only a test's verdict changes" with scenarios {
  with_tool(() => {
    write_files([
      ("problems/A/rules.txt", ""),
      ("problems/A/1.ans", "1"),
      ("problems/A/2.ans", "2"),
      ("submissions/x/A/1/1.out", "nan"),
      ("submissions/x/A/1/2.out", "3"),
      ("submissions/x/A/2/1.out", "1"),
      ("submissions/x/A/2/2.out", "2"),
    ])

    expect run_command("rejudge c") == CommandResult {
      stdout: """
        Verdicts that would change: 0 of 2

        Member  Solved  Would be  Change
        x            1         1

        Problem  Solvers  Would be  Change  Rules
        A              1         1          exact

        """,
    }
  })
}

test "any order takes no solve from an output that only breaks its lines elsewhere" with scenarios {
  with_tool(() => {
    write_files([
      ("problems/A/rules.txt", "any-order\nabsolute 1e-6\n"),
      ("problems/A/1.ans", "0.500000\n1.5\n"),
      ("submissions/ann/A/1/1.out", "0.5 1.5\n"),
      ("submissions/bob/A/1/1.out", "0.5 nan\n"),
      ("submissions/cho/A/1/1.out", "0.500001 1.5\n"),
    ])

    expect run_command("rejudge c") == CommandResult {
      stdout: """
        Verdicts that would change: 2 of 3
        bob/A/1: accepted -> rejected
          test 1: line 1, token 2: got "nan", expected "1.5" (the answer's line 2, token 1): not a finite number
        cho/A/1: rejected -> accepted
          test 1: line 1, token 1: got "0.500001", expected "0.500000": within the tolerance, but not as floats

        Member  Solved  Would be  Change
        ann          1         1
        cho          0         1      +1
        bob          1         0      -1

        Problem  Solvers  Would be  Change  Rules
        A              2         2          absolute 0.000001, any order

        """,
    }
  })
}

test "rejudge goes by kinds and heads, which the old checker knows nothing of" with scenarios {
  with_tool(() => {
    write_files([
      ("problems/bits/rules.txt", "any-order\ncolumns text\nhead integer\n"),
      ("problems/bits/1.ans", "2\n0101\n0110\n"),
      ("problems/dist/rules.txt", "absolute 1e-6\ncolumns real integer\n"),
      ("problems/dist/1.ans", "29 4.0\n"),
      ("submissions/ann/bits/1/1.out", "2\n0110\n0101\n"),
      ("submissions/ann/dist/1/1.out", "29.0000004 4\n"),
      ("submissions/bob/bits/1/1.out", "2\n101\n110\n"),
      ("submissions/bob/dist/1/1.out", "29 4.0000001\n"),
      ("submissions/cho/bits/1/1.out", "0101\n0110\n2\n"),
      ("submissions/cho/dist/1/1.out", "28.9999996 4\n"),
    ])

    expect run_command("rejudge c") == CommandResult {
      stdout: """
        Verdicts that would change: 3 of 6
        ann/bits/1: rejected -> accepted
          test 1: line 2, token 1: got "0110", expected "0101": the lines are in another order
        bob/bits/1: accepted -> rejected
          test 1: line 2, token 1: got "101", expected "0101": a different word
        bob/dist/1: accepted -> rejected
          test 1: line 1, token 2: got "4.0000001", expected "4.0": a different integer

        Member  Solved  Would be  Change
        ann          1         2      +1
        cho          1         1
        bob          2         0      -2

        Problem  Solvers  Would be  Change  Rules
        bits           1         1          exact, any order, head integer, columns text
        dist           3         2      -1  absolute 0.000001, columns real integer

        """,
    }
  })
}

test "rejudge prints no report if part of the contest can't be judged" with scenarios {
  with_tool(() => {
    expect run_command("rejudge c") == refused(`"c/problems": no such file or folder`)
    write_files([
      ("problems/A/rules.txt", ""),
      ("problems/A/1.ans", ""),
      ("submissions/x/B/1/1.out", ""),
    ])
    expect run_command("rejudge c")
      == refused(`"c/submissions/x/B": there's no problem of this name`)
  })
}

test "rejudge ignores case where the rules say so, and the old checker never does" with scenarios {
  with_tool(() => {
    write_files([
      ("problems/path/rules.txt", "ignore-case\nabsolute 1e-6\n"),
      ("problems/path/1.ans", "YES\n0.500000\n"),
      ("problems/towns/rules.txt", "head integer\nignore-case\nany-order\n"),
      ("problems/towns/1.ans", "2\nSeoul\nBusan\n"),
      ("problems/word/rules.txt", "# exact\n"),
      ("problems/word/1.ans", "NO\n"),
      ("submissions/ann/path/1/1.out", "Yes\n0.5\n"),
      ("submissions/ann/towns/1/1.out", "2\nbusan\nseoul\n"),
      ("submissions/ann/word/1/1.out", "no\n"),
      ("submissions/bob/path/1/1.out", "yes\n0.6\n"),
      ("submissions/bob/word/1/1.out", "NO\n"),
    ])

    expect run_command("rejudge c") == CommandResult {
      stdout: """
        Verdicts that would change: 2 of 5
        ann/path/1: rejected -> accepted
          test 1: line 1, token 1: got "Yes", expected "YES": the same word in another case
        ann/towns/1: rejected -> accepted
          test 1: line 2, token 1: got "busan", expected "Seoul": the lines are in another order

        Member  Solved  Would be  Change
        ann          0         2      +2
        bob          1         1

        Problem  Solvers  Would be  Change  Rules
        path           0         1      +1  absolute 0.000001, ignore case
        towns          0         1      +1  exact, any order, ignore case, head integer
        word           1         1          exact

        """,
    }
  })
}

test "a wrong ignore-case gives no report, and an unknown rule's error names it" with scenarios {
  with_tool(() => {
    write_files([
      ("problems/A/rules.txt", "ignore-case\nignore-case\n"),
      ("problems/A/1.ans", "YES\n"),
      ("submissions/ann/A/1/1.out", "yes\n"),
    ])
    expect run_command("rejudge c")
      == refused(`"c/problems/A/rules.txt": line 2: this rule was already given`)
    write_files([("problems/A/rules.txt", "ignorecase\n")])
    expect run_command("rejudge c") == refused(
      "\"c/problems/A/rules.txt\": line 1: expected `absolute NUMBER`, `relative NUMBER`, `any-order` or `ignore-case`, or kinds after `head` or `columns`"
    )
  })
}

fn refused_for_mark(path: Str) -> CommandResult {
  refused("\"{path}\": this answer starts with a byte-order mark, so save it without one")
}

test "an answer with a byte-order mark gives no verdict and no report" with scenarios {
  with_tool(() => {
    write_file("answer", "\u{feff}0.5\n")
    expect run_command("check answer - --absolute 1e-6", input: "0.5\n")
      == refused_for_mark("answer")
    write_files([
      ("problems/A/rules.txt", ""),
      ("problems/A/1.ans", "7\n"),
      ("problems/A/2.ans", "\u{feff}8\n"),
      ("submissions/ann/A/1/1.out", "7\n"),
      ("submissions/ann/A/1/2.out", "8\n"),
    ])

    expect run_command("rejudge c") == refused_for_mark("c/problems/A/2.ans")
  })
}

const marks: List<List<u8>> = [[0xef, 0xbb, 0xbf], [0xff, 0xfe], [0xfe, 0xff]]

test "every command refuses every mark, even if nobody has tried the problem" with scenarios {
  mark = marks[each(0..marks.size)]
  rest = each("", "0.5 1.5\n")
  with_tool(() => {
    path = "c/problems/A/1.ans"
    write_file(path, concat([mark, rest]))
    write_files([("problems/A/rules.txt", ""), ("submissions/README", "")])
    for command in ["check {path} {path}", "rejudge c", "borderline {path} made"] {
      expect run_command(command) == refused_for_mark(path)
    }

    expect run_command("check made made") == refused(`"made": no such file or folder`)
  })
}

test "a mark is ordinary bytes in an output, later in an answer, or cut short" with scenarios {
  mark = marks[each(0..marks.size)]
  with_tool(() => {
    for answer in [concat([" ", mark]), concat([mark[..mark.size - 1], "1"])] {
      write_file("answer", answer)
      expect run_command("check answer answer") == accepted
    }

    write_file("answer", "0.5")
    write_file("output", concat([mark, "0.5"]))
    shown = mark.map(byte => "\\x{Int(byte).hex(2)}").join("")
    expect run_command("check answer output")
      == rejected("line 1, token 1: got \"{shown}0.5\", expected \"0.5\": not a finite number")
  })
}

fn refused_for_misfit(path: Str, place: Str, token: Str) -> CommandResult {
  refused("\"{path}\": {place}: \"{token}\" does not fit its column")
}

test "an answer that doesn't fit its columns gives no verdict and no report" with scenarios {
  with_tool(() => {
    write_file("ans", "0.5\n-nan\n")
    expect run_command("check ans - --columns real", input: "0.5\n-nan\n")
      == refused_for_misfit("ans", "line 2, token 1", "-nan")
    write_files([
      ("problems/A/rules.txt", "columns integer\n"),
      ("problems/A/1.ans", "7\n"),
      ("problems/B/rules.txt", "columns integer\n"),
      ("problems/B/1.ans", "4 2.5\n"),
      ("submissions/ann/A/1/1.out", "7\n"),
    ])

    expect run_command("rejudge c")
      == refused_for_misfit("c/problems/B/1.ans", "line 1, token 2", "2.5")
  })
}

test "every command refuses a misfit under either rule, and writes nothing" with scenarios {
  rule = each("head", "columns")
  (kind, token) = each(("real", "+Infinity"), ("integer", "NAN"), ("integer", "1e-1"))
  with_tool(() => {
    path = "c/problems/A/1.ans"
    write_file(path, "\nnan {token} {token}\n")
    write_files([("problems/A/rules.txt", "{rule} text {kind}"), ("submissions/README", "")])
    option = "--{rule} text,{kind}"
    for command in [
      "check {path} {path} {option}",
      "rejudge c",
      "borderline {path} made {option}",
    ] {
      expect run_command(command) == refused_for_misfit(path, "line 2, token 2", token)
    }

    expect run_command("check made made") == refused(`"made": no such file or folder`)
  })
}

test "a member whose name is spelled in two ways gives no report" with scenarios {
  with_tool(() => {
    write_files([
      ("problems/A/rules.txt", ""),
      ("problems/A/1.ans", "7\n"),
      ("submissions/민수/A/1/1.out", "7\n"),
      ("submissions/\u{1106}\u{1175}\u{11ab}\u{1109}\u{116e}/A/2/1.out", "7\n"),
    ])

    expect run_command("rejudge c")
      == refused(`"c/submissions/민수": this member's name is spelled in two ways`)
  })
}

const area_from_mac = "\u{1102}\u{1165}\u{11b2}\u{110b}\u{1175}"

test "a test whose name is spelled in two ways gives no report" with scenarios {
  with_tool(() => {
    write_files([
      ("problems/A/rules.txt", ""),
      ("problems/A/넓이.ans", "1\n"),
      ("problems/A/{area_from_mac}.ans", "1\n"),
      ("submissions/ann/A/1/넓이.out", "1\n"),
    ])

    expect run_command("rejudge c")
      == refused(`"c/problems/A/넓이.ans": this test's name is spelled in two ways`)
  })
}

test "two problems may each spell a test's name in their own way" with scenarios {
  with_tool(() => {
    write_files([
      ("problems/A/rules.txt", ""),
      ("problems/B/rules.txt", ""),
      ("problems/A/넓이.ans", "1\n"),
      ("problems/B/{area_from_mac}.ans", "2\n"),
      ("submissions/ann/A/1/넓이.out", "1\n"),
      ("submissions/ann/B/1/{area_from_mac}.out", "2\n"),
    ])

    expect run_command("rejudge c") == CommandResult {
      stdout: """
        Verdicts that would change: 0 of 2

        Member  Solved  Would be  Change
        ann          2         2

        Problem  Solvers  Would be  Change  Rules
        A              1         1          exact
        B              1         1          exact

        """,
    }
  })
}

test "a compiled program doesn't stop a rejudging" with scenarios {
  with_tool(() => {
    write_files([
      ("problems/A/rules.txt", ""),
      ("problems/A/1.ans", "7\n"),
      ("submissions/ann/A/1/1.out", "7\n"),
      ("submissions/ann/A/1/a.out", "program\n"),
      ("submissions/ann/A/1/build/a.out", "program\n"),
    ])

    expect run_command("rejudge c") == CommandResult {
      stdout: """
        Verdicts that would change: 0 of 1

        Member  Solved  Would be  Change
        ann          1         1

        Problem  Solvers  Would be  Change  Rules
        A              1         1          exact

        """,
    }
  })
}

test "a member's name can't forge a line of the report" with scenarios {
  with_tool(() => {
    write_files([
      ("problems/A/rules.txt", ""),
      ("problems/A/1.ans", "1"),
      ("submissions/x\ny/A/1/1.out", "nan"),
    ])
    printed = run_command("rejudge c").stdout
    expect printed.count(`x\x0ay`) == 2 and not printed.contains("x\ny")
  })
}

test "a backslash in any name is doubled in the report" with scenarios {
  with_tool(() => {
    write_files([
      (`problems/p\1/rules.txt`, ""),
      (`problems/p\1/t\2.ans`, "1"),
      (`submissions/m\3/p\1/a\4/t\2.out`, "nan"),
      (`submissions/m\3/p\1/a\5/notes`, ""),
    ])

    expect run_command("rejudge c") == CommandResult {
      stdout: [
        `Verdicts that would change: 1 of 2`,
        `m\\3/p\\1/a\\4: accepted -> rejected`,
        `  test t\\2: line 1, token 1: got "nan", expected "1": not a finite number`,
        "",
        `Rejected only for outputs that weren't saved:`,
        `m\\3/p\\1/a\\5: no output for test t\\2`,
        "",
        `Member  Solved  Would be  Change`,
        `m\\3         1         0      -1`,
        "",
        `Problem  Solvers  Would be  Change  Rules`,
        `p\\1           1         0      -1  exact`,
        "",
      ].join("\n"),
    }
  })
}

test "a backslash in a name is doubled in an error" with scenarios {
  (name, shown) = each((`\x0a`, `\\x0a`), ("\n", `\x0a`), (`\x5c\`, `\\x5c\\`))
  with_tool(() => {
    write_files([("problems/{name}/1.ans", ""), ("submissions/x/B/1/1.out", "")])
    expect run_command("rejudge c")
      == refused("\"c/problems/{shown}/rules.txt\": no such file or folder")
    write_files([("problems/{name}/rules.txt", "typo")])
    expect run_command("rejudge c").stderr
      .starts_with("checker: \"c/problems/{shown}/rules.txt\": line 1")
  })
}

test "borderline writes its samples, and shows both verdicts on each" with scenarios {
  with_tool(() => {
    write_file("answer", "9007199254740992\n1.0\n")
    expect run_command("borderline answer made --absolute 0.1") == CommandResult {
      stdout: """
        File                     Old       New       What's changed
        at-upper-limit.out       rejected  accepted  every decimal at its upper limit
        past-upper-limit.out     rejected  rejected  line 2, token 1
        at-lower-limit.out       accepted  accepted  every decimal at its lower limit
        past-lower-limit.out     accepted  rejected  line 2, token 1
        integers-with-point.out  accepted  accepted  every integer with .0 after it
        integer-plus-one.out     accepted  rejected  line 1, token 1
        integer-minus-one.out    rejected  rejected  line 1, token 1
        nan.out                  accepted  rejected  line 2, token 1
        inf.out                  rejected  rejected  line 2, token 1

        """,
    }

    expect read_file("made/at-upper-limit.out") == "9007199254740992\n1.1\n"
    expect run_command("check answer made/at-upper-limit.out -a 0.1") == accepted
  })
}

test "borderline goes by the kinds" with scenarios {
  with_tool(() => {
    write_file("ans", "007 29 1e3 123456\n")
    command = "borderline ans samples --absolute 1e-6 --columns text,real,integer,text"
    expect run_command(command) == CommandResult {
      stdout: """
        File                     Old       New       What's changed
        at-upper-limit.out       rejected  accepted  every decimal at its upper limit
        past-upper-limit.out     rejected  rejected  line 1, token 2
        at-lower-limit.out       rejected  accepted  every decimal at its lower limit
        past-lower-limit.out     rejected  rejected  line 1, token 2
        integers-with-point.out  accepted  accepted  every integer with .0 after it
        integer-plus-one.out     rejected  rejected  line 1, token 3
        integer-minus-one.out    rejected  rejected  line 1, token 3
        nan.out                  accepted  rejected  line 1, token 3
        inf.out                  rejected  rejected  line 1, token 3

        """,
    }

    expect read_file("samples/integer-minus-one.out") == "007 29 999 123456\n"
  })
}

test "borderline writes the same samples whether or not case is ignored" with scenarios {
  with_tool(() => {
    write_file("ans", "Yes 7\n")
    expect run_command("borderline ans samples --ignore-case") == CommandResult {
      stdout: """
        File                     Old       New       What's changed
        integers-with-point.out  accepted  accepted  every integer with .0 after it
        integer-plus-one.out     rejected  rejected  line 1, token 2
        integer-minus-one.out    rejected  rejected  line 1, token 2
        nan.out                  accepted  rejected  line 1, token 2
        inf.out                  rejected  rejected  line 1, token 2

        """,
    }

    expect read_file("samples/nan.out") == "Yes nan\n"
  })
}

test "borderline leaves a folder alone if it has files" with scenarios {
  with_tool(() => {
    write_file("kept/nan.out", "1.0")
    expect run_command("borderline kept/nan.out kept") == refused(`"kept": the folder isn't empty`)
    expect read_file("kept/nan.out") == "1.0"
  })
}

test "borderline needs a number" with scenarios {
  with_tool(() => {
    write_file("answer", "YES")
    expect run_command("borderline answer made")
      == refused("the answer has no numbers, so nothing is borderline")
  })
}

test "two runs into one folder never mix their samples" with scenarios {
  with_tool(() => {
    write_file("one", "1.0")
    write_file("two", "2")
    check_concurrent("borderline one made", "borderline two made", busy: [])
  })
}
