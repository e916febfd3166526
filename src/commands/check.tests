import server/scenarios { run_command, write_file }
import /src/main { accepted, refused, rejected, with_tool }

test "check gives a verdict, and the token behind a rejection" with scenarios {
  with_tool(() => {
    write_file("answer", "예\n9007199254740992 1.0\n")
    write_file("output", "예\r\n9007199254740992 1.1\r\n")
    expect run_command("check answer output --absolute 0.1") == accepted
    expect run_command("check answer output --relative 1e-1") == accepted
    expect run_command("check answer output")
      == rejected(`line 2, token 2: got "1.1", expected "1.0": beyond the tolerance`)
    expect run_command("check answer - -a 1", input: "예\n9007199254740992 nan")
      == rejected(`line 2, token 2: got "nan", expected "1.0": not a finite number`)
    expect run_command("check answer - -r 1", input: "예\n9007199254740993 1.0") == rejected(
      `line 2, token 1: got "9007199254740993", expected "9007199254740992": a different integer`
    )
  })
}

test "a long number is judged by its value, and not by its length" with scenarios {
  zeros = "0".repeat(300)
  with_tool(() => {
    write_file("ans", "1\n0.5\n")
    expect run_command("check ans - --any-order", input: "5{zeros}e-301\n{zeros}1\n") == accepted

    write_file("ans", "0.0 0.0\n")
    (limit, past) = ("1{zeros[..40]}", "1{zeros[..39]}1")
    expect run_command("check ans - --absolute 1e40", input: "{limit} {past}\n")
      == rejected("line 1, token 2: got \"{past}\", expected \"0.0\": beyond the tolerance")
  })
}

test "in any order, a long number that's just past the tolerance is blamed" with scenarios {
  zeros = "0".repeat(120)
  with_tool(() => {
    write_file("ans", "0.5\n1\n")
    output = "1.{zeros}\n0.500001{zeros}1\n"
    expect run_command("check ans - --any-order --absolute 1e-6", input: output) == rejected(
      "line 2, token 1: got \"0.500001{zeros[..40]}…\" (129 bytes), expected \"0.5\" (the answer's line 1, token 1): beyond the tolerance"
    )
  })
}

test "each option sets its own tolerance" with scenarios {
  with_tool(() => {
    write_file("answer", "100.0 0.0")
    expect run_command("check answer - --absolute 0.5", input: "100.5 0.5") == accepted
    expect run_command("check answer - --relative 0.5", input: "150 0") == accepted
    expect run_command("check answer - --absolute 0.5", input: "150 0").exit_code == 1
    expect run_command("check answer - --relative 0.5", input: "100.5 0.5").exit_code == 1
  })
}

test "each token may meet a different tolerance" with scenarios {
  with_tool(() => {
    write_file("ans", "-200.0 0.0 10.0\n")
    expect run_command("check ans - --absolute 0.5 --relative 0.01", input: "-198 -0.5 10.51\n")
      == rejected(`line 1, token 3: got "10.51", expected "10.0": beyond the tolerance`)
  })
}

test "a second tolerance replaces the first, but a second --columns is refused" with scenarios {
  with_tool(() => {
    write_file("ans", "1.0\n")
    expect run_command("check ans - -a 1e-6 -a 1", input: "1.5\n") == accepted

    write_file("ans", "1\n")
    expect run_command("check ans - --columns real --columns text", input: "1\n")
      == refused("--columns: this rule was already given (see --help)")
  })
}

test "check gives no verdict if it can't read a file or an option" with scenarios {
  with_tool(() => {
    write_file("answer", "1\n")
    expect run_command("check answer gone") == refused(`"gone": no such file or folder`)
    expect run_command("check gone answer") == refused(`"gone": no such file or folder`)
    expect run_command("check answer answer --absolute {each("-1", "nan")}") == refused(
      "--absolute must be a number that isn't negative, such as 0.001 or 1e-6 (see --help)"
    )
  })
}

test "check takes lines in any order only when it's asked to" with scenarios {
  with_tool(() => {
    write_file("answer", "서울 1.0\n부산 2.0\n")
    expect run_command("check answer - --any-order", input: "부산 2\n서울 1") == accepted
    expect run_command("check answer -", input: "부산 2\n서울 1")
      == rejected(`line 1, token 1: got "부산", expected "서울": a different word`)
    expect run_command("check answer - --any-order", input: "부산 2\n서울 3") == rejected(
      `line 2, token 2: got "3", expected "1.0" (the answer's line 1, token 2): beyond the tolerance`
    )
  })
}

test "in any order, check names what's missing from a short output" with scenarios {
  with_tool(() => {
    write_file("ans", "1.0 2.0\n3.0 4.0\n")
    expect run_command("check ans - --any-order --absolute 1e-6", input: "3 4\n")
      == rejected(`missing "1.0", from the answer's line 1, token 1`)
  })
}

test "any order accepts what passes in order, wherever its lines break" with scenarios {
  with_tool(() => {
    write_file("answer", "2\n3\n5\n")
    expect run_command("check answer - --any-order", input: "2 3 5\n") == accepted
    expect run_command("check answer - --any-order", input: "3 2 5\n")
      == rejected(`line 1, token 1: got "3", expected "2": a different integer`)
  })
}

test "a token is judged by its place in the answer, wherever the output's lines break"
    with scenarios {
  with_tool(() => {
    write_file("ans", "007 29 1e3\n012 0.5 IMPOSSIBLE\n")
    expect run_command(
      "check ans - --absolute 1e-6 --columns text,real,integer",
      input: "007 29.000001\n1000 012 0.499999 IMPOSSIBLE\n",
    ) == accepted

    write_file("ans", "1 29 30\n")
    expect run_command(
      "check ans - --absolute 1e-6 --columns integer,real",
      input: "1 29.000001 30.0000010000000000000001\n",
    )
      == rejected(
        `line 1, token 3: got "30.0000010000000000000001", expected "30": beyond the tolerance`
      )
  })
}

test "in any order, an output has to begin with the heads" with scenarios {
  with_tool(() => {
    write_file("ans", "3\n1 2\n2 3\n")
    expect run_command("check ans - --any-order --head integer", input: "1 2\n3\n2 3\n")
      == rejected(`line 1, token 1: got "1", expected "3": a different integer`)

    write_file("ans", "2\n\n10\n01 5\n1 7\n")
    command =
      "check ans - --absolute 0.5 --any-order --head integer --head real --columns text,real"
    expect run_command(command, input: "2\n10.5\n1 6.5\n01 5.5\n") == accepted
    expect run_command(command, input: "2\n10.5\n1 6.4\n01 5.5\n") == rejected(
      `line 3, token 2: got "6.4", expected "7" (the answer's line 5, token 2): beyond the tolerance`
    )
  })
}

test "check ignores the case of A to Z only when it's asked to" with scenarios {
  with_tool(() => {
    write_file("ans", "YES\n3\nNO\n")
    expect run_command("check ans - --ignore-case", input: "yes\n3.0\nNo\n") == accepted
    expect run_command("check ans -", input: "YES\n3\nNo\n")
      == rejected(`line 3, token 1: got "No", expected "NO": a different word`)

    write_file("ans", "Case #1: 서울A CAFÉ\n")
    expect run_command("check ans - --ignore-case", input: "CASE #1: 서울a Café\n")
      == rejected(`line 1, token 4: got "Café", expected "CAFÉ": a different word`)

    write_file("ans", "YES 0.5\n")
    expect run_command("check ans - --ignore-case --absolute 1e-6", input: "yes 0.5000011\n")
      == rejected(`line 1, token 2: got "0.5000011", expected "0.5": beyond the tolerance`)
  })
}

test "case is ignored on the heads, and on lines in any order" with scenarios {
  with_tool(() => {
    write_file("ans", "Possible\nSeoul 29\nbusan 7.5\nSEOUL 3\nDaegu Impossible\n")
    expect run_command(
      "check ans - --ignore-case --any-order --absolute 1e-6 --head auto --columns auto,real",
      input: "POSSIBLE\ndaegu impossible\nSeoul 3\nBusan 7.5\nSEOUL 29.000001\n",
    ) == accepted
  })
}

test "in any order, a word under text is blamed for its case" with scenarios {
  with_tool(() => {
    write_file("ans", "YES aB\nNO cd\n")
    command = "check ans - --ignore-case --any-order --columns auto,text"
    expect run_command(command, input: "no cd\nyes ab\n") == rejected(
      `line 2, token 2: got "ab", expected "aB" (the answer's line 1, token 2): a different word`
    )
  })
}

test "a token that spells an escape isn't shown like the byte" with scenarios {
  with_tool(() => {
    write_file("answer", `\xb9`)
    write_file("output", [0xb9])
    expect run_command("check answer output")
      == rejected(`line 1, token 1: got "\xb9", expected "\\xb9": a different word`)
    expect run_command("check answer -", input: "b9\n")
      == rejected(`line 1, token 1: got "b9", expected "\\xb9": a different word`)
  })
}
