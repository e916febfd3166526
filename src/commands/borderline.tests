import server/scenarios { CommandResult, check_concurrent, read_file, run_command, write_file }
import /src/main { accepted, refused, with_tool }

test "borderline writes its samples, and shows both verdicts on each" with scenarios {
  with_tool(() => {
    write_file("answer", "9007199254740992\n1.0\n")
    expect run_command("borderline answer made --absolute 0.1") == CommandResult {
      stdout: """
        File                     Old       New       What's changed
        at-upper-limit.out       rejected  accepted  every decimal at its upper limit
        past-upper-limit.out     rejected  rejected  line 2, token 1
        at-lower-limit.out       accepted  accepted  every decimal at its lower limit
        past-lower-limit.out     accepted  rejected  line 2, token 1
        integers-with-point.out  accepted  accepted  every integer with .0 after it
        integer-plus-one.out     accepted  rejected  line 1, token 1
        integer-minus-one.out    rejected  rejected  line 1, token 1
        nan.out                  accepted  rejected  line 2, token 1
        inf.out                  rejected  rejected  line 2, token 1

        """,
    }

    expect read_file("made/at-upper-limit.out") == "9007199254740992\n1.1\n"
    expect run_command("check answer made/at-upper-limit.out -a 0.1") == accepted
  })
}

test "borderline goes by the kinds" with scenarios {
  with_tool(() => {
    write_file("ans", "007 29 1e3 123456\n")
    command = "borderline ans samples --absolute 1e-6 --columns text,real,integer,text"
    expect run_command(command) == CommandResult {
      stdout: """
        File                     Old       New       What's changed
        at-upper-limit.out       rejected  accepted  every decimal at its upper limit
        past-upper-limit.out     rejected  rejected  line 1, token 2
        at-lower-limit.out       rejected  accepted  every decimal at its lower limit
        past-lower-limit.out     rejected  rejected  line 1, token 2
        integers-with-point.out  accepted  accepted  every integer with .0 after it
        integer-plus-one.out     rejected  rejected  line 1, token 3
        integer-minus-one.out    rejected  rejected  line 1, token 3
        nan.out                  accepted  rejected  line 1, token 3
        inf.out                  rejected  rejected  line 1, token 3

        """,
    }

    expect read_file("samples/integer-minus-one.out") == "007 29 999 123456\n"
  })
}

test "borderline writes the same samples whether or not case is ignored" with scenarios {
  with_tool(() => {
    write_file("ans", "Yes 7\n")
    expect run_command("borderline ans samples --ignore-case") == CommandResult {
      stdout: """
        File                     Old       New       What's changed
        integers-with-point.out  accepted  accepted  every integer with .0 after it
        integer-plus-one.out     rejected  rejected  line 1, token 2
        integer-minus-one.out    rejected  rejected  line 1, token 2
        nan.out                  accepted  rejected  line 1, token 2
        inf.out                  rejected  rejected  line 1, token 2

        """,
    }

    expect read_file("samples/nan.out") == "Yes nan\n"
  })
}

test "in any order, a sample past a limit may pass, and the table says so" with scenarios {
  with_tool(() => {
    write_file("ans", "1.1\n1.0\n")
    expect run_command("borderline ans samples --absolute 0.1 --any-order") == CommandResult {
      stdout: """
        File                  Old       New       What's changed
        at-upper-limit.out    rejected  accepted  every decimal at its upper limit
        past-upper-limit.out  rejected  accepted  line 2, token 1
        at-lower-limit.out    rejected  accepted  every decimal at its lower limit
        past-lower-limit.out  accepted  rejected  line 2, token 1
        nan.out               accepted  rejected  line 2, token 1
        inf.out               rejected  rejected  line 2, token 1

        """,
    }

    for (name, contents) in [
      ("at-upper-limit", "1.2\n1.1\n"),
      ("past-upper-limit", "1.1\n1.100000000000000000001\n"),
      ("at-lower-limit", "1.0\n0.9\n"),
      ("past-lower-limit", "1.1\n0.899999999999999999999\n"),
      ("nan", "1.1\nnan\n"),
      ("inf", "1.1\ninf\n"),
    ] {
      expect read_file("samples/{name}.out") == contents
    }
  })
}

test "borderline leaves a folder alone if it has files" with scenarios {
  with_tool(() => {
    write_file("kept/nan.out", "1.0")
    expect run_command("borderline kept/nan.out kept") == refused(`"kept": the folder isn't empty`)
    expect read_file("kept/nan.out") == "1.0"
  })
}

test "borderline needs a number" with scenarios {
  with_tool(() => {
    write_file("answer", "YES")
    expect run_command("borderline answer made")
      == refused("the answer has no numbers, so nothing is borderline")
  })
}

test "two runs into one folder never mix their samples" with scenarios {
  with_tool(() => {
    write_file("one", "1.0")
    write_file("two", "2")
    check_concurrent("borderline one made", "borderline two made", busy: [])
  })
}
