test "a file of rules is read" {
  expect "{parse("")}" == "exact"
  expect "{parse("any-order")}" == "exact, any order"
  expect "{parse("relative 0.5\n\n  absolute\t1e-3  # 오차\nany-order\n")}"
    == "absolute 0.001, relative 0.5, any order"
}

test "a file from Notepad is read, in UTF-8 or with comments in CP949" {
  expect "{parse("\u{feff}absolute 1\r\n")}" == "absolute 1"
  expect "{parse(concat(["# ", [0xbf, 0xc0, 0xc2, 0xf7], "\r\nabsolute 1\r\n"]))}" == "absolute 1"
}

test "a mistake in the rules is refused, with its line" {
  expect parse("\n{each("absolut 1", "absolute", "absolute 1 2", "any-order no")}") fails BadRule {
    line_number: 2,
    mistake: :unknown,
  }

  expect parse("relative {each("-1", "nan")}") fails BadRule { line_number: 1, mistake: :bad_limit }
  expect parse("absolute 1\nabsolute 2") fails BadRule { line_number: 2, mistake: :repeated }
}

test "columns are read, and shown last" {
  expect "{parse("columns\ttext  real integer auto # 설명\nany-order")}"
    == "exact, any order, columns text real integer auto"
}

test "heads are shown in their order, before the columns" {
  expect "{parse("head integer\ncolumns text real\nhead real auto\nhead integer")}"
    == "exact, head integer, head real auto, head integer, columns text real"
}

test "an unknown or missing kind, or a second columns, is refused" {
  expect parse(
    "{each("columns", "head")} {each("", "# real", "float", "Real", "text,real", "text word")}"
  ) fails BadRule { line_number: 1, mistake: :bad_kinds }

  expect parse("columns real\ncolumns real") fails BadRule { line_number: 2, mistake: :repeated }
}

test "ignore-case is shown after the order, and before the heads" {
  expect "{parse("head integer\nignore-case # Yes\nany-order")}"
    == "exact, any order, ignore case, head integer"
  expect "{parse("ignore-case\nabsolute 1\nrelative 2")}" == "absolute 1, relative 2, ignore case"
}

test "a second ignore-case, or one with a word after it, is refused" {
  expect parse("ignore-case\nignore-case") fails BadRule { line_number: 2, mistake: :repeated }
  expect parse("ignore-case yes") fails BadRule { line_number: 1, mistake: :unknown }
}

test "a comment ends at a carriage return" {
  expect "{parse("# 오차\rabsolute 0.1\r")}" == "absolute 0.1"
}

table Ending | text: Str {
  unix       | "\n"
  windows    | "\r\n"
  old_mac    | "\r"
}

test "every rule is read, and every line counted, however the lines end" (
  endings: [Ending; 4],
  is_commented: [Bool; 4],
) {
  var file = ""
  for at, line in [" ", "absolute 1", "relative 2", "any-order"] {
    file.add("{line}{if is_commented[at] { "# 설명" } else { "" }}{endings[at].text}")
  }

  expect "{parse(file)}" == "absolute 1, relative 2, any order"
  expect parse("{file}typo") fails BadRule { line_number: 5, mistake: :unknown }
}
