import server/scenarios { CommandResult, run_command }
import /src/main { refused, with_tool, write_files }

// 넓이, as a Mac spells it.
const area_from_mac = "\u{1102}\u{1165}\u{11b2}\u{110b}\u{1175}"

test "rejudge shows each changed verdict, its token, and the solved counts" with scenarios {
  with_tool(() => {
    write_files([
      ("problems/A/rules.txt", "absolute 0.1"),
      ("problems/A/1.ans", "1.0"),
      ("problems/A/2.ans", "예\n2.0"),
      ("problems/B/rules.txt", "any-order"),
      ("problems/B/1.ans", "1\n2"),
      ("submissions/민수/A/1/1.out", "nan"),
      ("submissions/민수/A/1/2.out", "예\nnan"),
      ("submissions/지우/A/1/1.out", "1.1"),
      ("submissions/지우/B/1/1.out", "2\n1"),
      ("submissions/지우/B/2/1.out", "2\n2"),
    ])

    expect run_command("rejudge c") == CommandResult {
      stdout: """
        Verdicts that would change: 2 of 4
        민수/A/1: accepted -> rejected
          test 1: line 1, token 1: got "nan", expected "1.0": not a finite number
          test 2: line 2, token 1: got "nan", expected "2.0": not a finite number
        지우/B/1: rejected -> accepted
          test 1: line 1, token 1: got "2", expected "1": the lines are in another order

        Rejected only for outputs that weren't saved:
        지우/A/1: no output for test 2

        Member  Solved  Would be  Change
        지우         0         1      +1
        민수         1         0      -1

        Problem  Solvers  Would be  Change  Rules
        A              1         0      -1  absolute 0.1
        B              0         1      +1  exact, any order

        """,
    }
  })
}

test "rejudge shows no change where only a test's verdict changes" with scenarios {
  with_tool(() => {
    write_files([
      ("problems/A/rules.txt", ""),
      ("problems/A/1.ans", "1"),
      ("problems/A/2.ans", "2"),
      ("submissions/x/A/1/1.out", "nan"),
      ("submissions/x/A/1/2.out", "3"),
      ("submissions/x/A/2/1.out", "1"),
      ("submissions/x/A/2/2.out", "2"),
    ])

    expect run_command("rejudge c") == CommandResult {
      stdout: """
        Verdicts that would change: 0 of 2

        Member  Solved  Would be  Change
        x            1         1

        Problem  Solvers  Would be  Change  Rules
        A              1         1          exact

        """,
    }
  })
}

test "any order takes no solve from an output that only breaks its lines elsewhere" with scenarios {
  with_tool(() => {
    write_files([
      ("problems/A/rules.txt", "any-order\nabsolute 1e-6\n"),
      ("problems/A/1.ans", "0.500000\n1.5\n"),
      ("submissions/ann/A/1/1.out", "0.5 1.5\n"),
      ("submissions/bob/A/1/1.out", "0.5 nan\n"),
      ("submissions/cho/A/1/1.out", "0.500001 1.5\n"),
    ])

    expect run_command("rejudge c") == CommandResult {
      stdout: """
        Verdicts that would change: 2 of 3
        bob/A/1: accepted -> rejected
          test 1: line 1, token 2: got "nan", expected "1.5" (the answer's line 2, token 1): not a finite number
        cho/A/1: rejected -> accepted
          test 1: line 1, token 1: got "0.500001", expected "0.500000": within the tolerance, but not as floats

        Member  Solved  Would be  Change
        ann          1         1
        cho          0         1      +1
        bob          1         0      -1

        Problem  Solvers  Would be  Change  Rules
        A              2         2          absolute 0.000001, any order

        """,
    }
  })
}

test "rejudge goes by kinds and heads, which the old checker knows nothing of" with scenarios {
  with_tool(() => {
    write_files([
      ("problems/bits/rules.txt", "any-order\ncolumns text\nhead integer\n"),
      ("problems/bits/1.ans", "2\n0101\n0110\n"),
      ("problems/dist/rules.txt", "absolute 1e-6\ncolumns real integer\n"),
      ("problems/dist/1.ans", "29 4.0\n"),
      ("submissions/ann/bits/1/1.out", "2\n0110\n0101\n"),
      ("submissions/ann/dist/1/1.out", "29.0000004 4\n"),
      ("submissions/bob/bits/1/1.out", "2\n101\n110\n"),
      ("submissions/bob/dist/1/1.out", "29 4.0000001\n"),
      ("submissions/cho/bits/1/1.out", "0101\n0110\n2\n"),
      ("submissions/cho/dist/1/1.out", "28.9999996 4\n"),
    ])

    expect run_command("rejudge c") == CommandResult {
      stdout: """
        Verdicts that would change: 3 of 6
        ann/bits/1: rejected -> accepted
          test 1: line 2, token 1: got "0110", expected "0101": the lines are in another order
        bob/bits/1: accepted -> rejected
          test 1: line 2, token 1: got "101", expected "0101": a different word
        bob/dist/1: accepted -> rejected
          test 1: line 1, token 2: got "4.0000001", expected "4.0": a different integer

        Member  Solved  Would be  Change
        ann          1         2      +1
        cho          1         1
        bob          2         0      -2

        Problem  Solvers  Would be  Change  Rules
        bits           1         1          exact, any order, head integer, columns text
        dist           3         2      -1  absolute 0.000001, columns real integer

        """,
    }
  })
}

test "rejudge prints no report if part of the contest can't be judged" with scenarios {
  with_tool(() => {
    expect run_command("rejudge c") == refused(`"c/problems": no such file or folder`)
    write_files([
      ("problems/A/rules.txt", ""),
      ("problems/A/1.ans", ""),
      ("submissions/x/B/1/1.out", ""),
    ])
    expect run_command("rejudge c")
      == refused(`"c/submissions/x/B": there's no problem of this name`)
  })
}

test "rejudge ignores case where the rules say so, and the old checker never does" with scenarios {
  with_tool(() => {
    write_files([
      ("problems/path/rules.txt", "ignore-case\nabsolute 1e-6\n"),
      ("problems/path/1.ans", "YES\n0.500000\n"),
      ("problems/towns/rules.txt", "head integer\nignore-case\nany-order\n"),
      ("problems/towns/1.ans", "2\nSeoul\nBusan\n"),
      ("problems/word/rules.txt", "# exact\n"),
      ("problems/word/1.ans", "NO\n"),
      ("submissions/ann/path/1/1.out", "Yes\n0.5\n"),
      ("submissions/ann/towns/1/1.out", "2\nbusan\nseoul\n"),
      ("submissions/ann/word/1/1.out", "no\n"),
      ("submissions/bob/path/1/1.out", "yes\n0.6\n"),
      ("submissions/bob/word/1/1.out", "NO\n"),
    ])

    expect run_command("rejudge c") == CommandResult {
      stdout: """
        Verdicts that would change: 2 of 5
        ann/path/1: rejected -> accepted
          test 1: line 1, token 1: got "Yes", expected "YES": the same word in another case
        ann/towns/1: rejected -> accepted
          test 1: line 2, token 1: got "busan", expected "Seoul": the lines are in another order

        Member  Solved  Would be  Change
        ann          0         2      +2
        bob          1         1

        Problem  Solvers  Would be  Change  Rules
        path           0         1      +1  absolute 0.000001, ignore case
        towns          0         1      +1  exact, any order, ignore case, head integer
        word           1         1          exact

        """,
    }
  })
}

test "a wrong ignore-case gives no report, and an unknown rule's error names it" with scenarios {
  with_tool(() => {
    write_files([
      ("problems/A/rules.txt", "ignore-case\nignore-case\n"),
      ("problems/A/1.ans", "YES\n"),
      ("submissions/ann/A/1/1.out", "yes\n"),
    ])
    expect run_command("rejudge c")
      == refused(`"c/problems/A/rules.txt": line 2: this rule was already given`)
    write_files([("problems/A/rules.txt", "ignorecase\n")])
    expect run_command("rejudge c") == refused(
      "\"c/problems/A/rules.txt\": line 1: expected `absolute NUMBER`, `relative NUMBER`, `any-order` or `ignore-case`, or kinds after `head` or `columns`"
    )
  })
}

test "a member whose name is spelled in two ways gives no report" with scenarios {
  with_tool(() => {
    write_files([
      ("problems/A/rules.txt", ""),
      ("problems/A/1.ans", "7\n"),
      ("submissions/민수/A/1/1.out", "7\n"),
      ("submissions/\u{1106}\u{1175}\u{11ab}\u{1109}\u{116e}/A/2/1.out", "7\n"),
    ])

    expect run_command("rejudge c")
      == refused(`"c/submissions/민수": this member's name is spelled in two ways`)
  })
}

test "a test whose name is spelled in two ways gives no report" with scenarios {
  with_tool(() => {
    write_files([
      ("problems/A/rules.txt", ""),
      ("problems/A/넓이.ans", "1\n"),
      ("problems/A/{area_from_mac}.ans", "1\n"),
      ("submissions/ann/A/1/넓이.out", "1\n"),
    ])

    expect run_command("rejudge c")
      == refused(`"c/problems/A/넓이.ans": this test's name is spelled in two ways`)
  })
}

test "two problems may each spell a test's name in their own way" with scenarios {
  with_tool(() => {
    write_files([
      ("problems/A/rules.txt", ""),
      ("problems/B/rules.txt", ""),
      ("problems/A/넓이.ans", "1\n"),
      ("problems/B/{area_from_mac}.ans", "2\n"),
      ("submissions/ann/A/1/넓이.out", "1\n"),
      ("submissions/ann/B/1/{area_from_mac}.out", "2\n"),
    ])

    expect run_command("rejudge c") == CommandResult {
      stdout: """
        Verdicts that would change: 0 of 2

        Member  Solved  Would be  Change
        ann          2         2

        Problem  Solvers  Would be  Change  Rules
        A              1         1          exact
        B              1         1          exact

        """,
    }
  })
}

test "a compiled program doesn't stop a rejudging" with scenarios {
  with_tool(() => {
    write_files([
      ("problems/A/rules.txt", ""),
      ("problems/A/1.ans", "7\n"),
      ("submissions/ann/A/1/1.out", "7\n"),
      ("submissions/ann/A/1/a.out", "program\n"),
      ("submissions/ann/A/1/build/a.out", "program\n"),
    ])

    expect run_command("rejudge c") == CommandResult {
      stdout: """
        Verdicts that would change: 0 of 1

        Member  Solved  Would be  Change
        ann          1         1

        Problem  Solvers  Would be  Change  Rules
        A              1         1          exact

        """,
    }
  })
}

test "hidden names and other endings are passed over, and a name's case counts" with scenarios {
  with_tool(() => {
    write_files([
      ("problems/A/rules.txt", "relative 0.1\n"),
      ("problems/A/2.ans", "1.0\n"),
      ("problems/A/10.ans", "20.0\n"),
      ("problems/A/3.ANS", "9\n"),
      ("problems/A/.old/4.ans", "9\n"),
      ("submissions/Ann/A/1/2.out", "nan\n"),
      ("submissions/Ann/A/1/10.out", "-nan\n"),
      ("submissions/Ann/A/2/2.out", "1\n"),
      ("submissions/ann/A/1/2.out", "1.1\n"),
      ("submissions/ann/A/1/10.out", "20\n"),
      ("submissions/ann/A/2/2.out", "1.1\n"),
      ("submissions/ann/A/2/10.out", "23\n"),
      ("submissions/ann/A/3/2.out", "1.1\n"),
      ("submissions/ann/A/3/10.out", "21\n"),
      ("submissions/.bob/A/1/2.out", "1\n"),
    ])

    expect run_command("rejudge c") == CommandResult {
      stdout: """
        Verdicts that would change: 3 of 5
        Ann/A/1: accepted -> rejected
          test 2: line 1, token 1: got "nan", expected "1.0": not a finite number
          test 10: line 1, token 1: got "-nan", expected "20.0": not a finite number
        ann/A/1: rejected -> accepted
          test 2: line 1, token 1: got "1.1", expected "1.0": within the tolerance, but not as floats
        ann/A/3: rejected -> accepted
          test 2: line 1, token 1: got "1.1", expected "1.0": within the tolerance, but not as floats

        Rejected only for outputs that weren't saved:
        Ann/A/2: no output for test 10

        Member  Solved  Would be  Change
        ann          0         1      +1
        Ann          1         0      -1

        Problem  Solvers  Would be  Change  Rules
        A              1         1          relative 0.1

        """,
    }
  })
}

test "an output for an unknown test gives no report" with scenarios {
  with_tool(() => {
    write_files([
      ("problems/A/rules.txt", ""),
      ("problems/A/1.ans", "7\n"),
      ("submissions/ann/A/1/1.out", "7\n"),
      ("submissions/ann/A/1/01.out", "7\n"),
    ])

    expect run_command("rejudge c")
      == refused(`"c/submissions/ann/A/1/01.out": the problem has no test of this name`)
  })
}

test "a member's name can't forge a line of the report" with scenarios {
  with_tool(() => {
    write_files([
      ("problems/A/rules.txt", ""),
      ("problems/A/1.ans", "1"),
      ("submissions/x\ny/A/1/1.out", "nan"),
    ])
    printed = run_command("rejudge c").stdout
    expect printed.count(`x\x0ay`) == 2 and not printed.contains("x\ny")
  })
}

test "a backslash in any name is doubled in the report" with scenarios {
  with_tool(() => {
    write_files([
      (`problems/p\1/rules.txt`, ""),
      (`problems/p\1/t\2.ans`, "1"),
      (`submissions/m\3/p\1/a\4/t\2.out`, "nan"),
      (`submissions/m\3/p\1/a\5/notes`, ""),
    ])

    expect run_command("rejudge c") == CommandResult {
      stdout: [
        `Verdicts that would change: 1 of 2`,
        `m\\3/p\\1/a\\4: accepted -> rejected`,
        `  test t\\2: line 1, token 1: got "nan", expected "1": not a finite number`,
        "",
        `Rejected only for outputs that weren't saved:`,
        `m\\3/p\\1/a\\5: no output for test t\\2`,
        "",
        `Member  Solved  Would be  Change`,
        `m\\3         1         0      -1`,
        "",
        `Problem  Solvers  Would be  Change  Rules`,
        `p\\1           1         0      -1  exact`,
        "",
      ].join("\n"),
    }
  })
}

test "a backslash in a name is doubled in an error" with scenarios {
  (name, shown) = each((`\x0a`, `\\x0a`), ("\n", `\x0a`), (`\x5c\`, `\\x5c\\`))
  with_tool(() => {
    write_files([("problems/{name}/1.ans", ""), ("submissions/x/B/1/1.out", "")])
    expect run_command("rejudge c")
      == refused("\"c/problems/{shown}/rules.txt\": no such file or folder")
    write_files([("problems/{name}/rules.txt", "typo")])
    expect run_command("rejudge c").stderr
      .starts_with("checker: \"c/problems/{shown}/rules.txt\": line 1")
  })
}
