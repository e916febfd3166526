import ./helpers { document_of }

test "a file of rules is read" {
  expect "{parse("")}" == "exact"
  expect "{parse("any-order")}" == "exact, any order"
  expect "{parse("relative 0.5\n\n  absolute\t1e-3  # 오차\nany-order\n")}"
    == "absolute 0.001, relative 0.5, any order"
}

test "a file from Notepad is read, in UTF-8 or with comments in CP949" {
  expect "{parse("\u{feff}absolute 1\r\n")}" == "absolute 1"
  expect "{parse(concat(["# ", [0xbf, 0xc0, 0xc2, 0xf7], "\r\nabsolute 1\r\n"]))}" == "absolute 1"
}

test "a mistake in the rules is refused, with its line" {
  expect parse("\n{each("absolut 1", "absolute", "absolute 1 2", "any-order no")}") fails BadRule {
    line_number: 2,
    mistake: :unknown,
  }

  expect parse("relative {each("-1", "nan")}") fails BadRule { line_number: 1, mistake: :bad_limit }
  expect parse("absolute 1\nabsolute 2") fails BadRule { line_number: 2, mistake: :repeated }
}

test "columns are read, and shown last" {
  expect "{parse("columns\ttext  real integer auto # 설명\nany-order")}"
    == "exact, any order, columns text real integer auto"
}

test "heads are shown in their order, before the columns" {
  expect "{parse("head integer\ncolumns text real\nhead real auto\nhead integer")}"
    == "exact, head integer, head real auto, head integer, columns text real"
}

test "an unknown or missing kind, or a second columns, is refused" {
  expect parse(
    "{each("columns", "head")} {each("", "# real", "float", "Real", "text,real", "text word")}"
  ) fails BadRule { line_number: 1, mistake: :bad_kinds }

  expect parse("columns real\ncolumns real") fails BadRule { line_number: 2, mistake: :repeated }
}

test "ignore-case is shown after the order, and before the heads" {
  expect "{parse("head integer\nignore-case # Yes\nany-order")}"
    == "exact, any order, ignore case, head integer"
  expect "{parse("ignore-case\nabsolute 1\nrelative 2")}" == "absolute 1, relative 2, ignore case"
}

test "a second ignore-case, or one with a word after it, is refused" {
  expect parse("ignore-case\nignore-case") fails BadRule { line_number: 2, mistake: :repeated }
  expect parse("ignore-case yes") fails BadRule { line_number: 1, mistake: :unknown }
}

fn old_verdict(rules: Str, answer: Str, output: Str) -> Size? {
  parse(rules).old_verdict(document_of(answer), document_of(output))
}

test "the old module gets both tolerances, and knows nothing of line order" {
  expect old_verdict("absolute 1e-2", "100.0 100.0", "100.005 100.5") == 1
  expect old_verdict("relative 1e-2", "100.0 100.0", "100.5 101.5") == 1
  expect old_verdict("absolute 1e-100", "0.0 0.0", "1e-101 1e-99") == 1
  expect old_verdict("any-order", "1\n2", "2\n1") == 0
}

test "a comment ends at a carriage return" {
  expect "{parse("# 오차\rabsolute 0.1\r")}" == "absolute 0.1"
}

table Ending | text: Str {
  unix       | "\n"
  windows    | "\r\n"
  old_mac    | "\r"
}

test "every rule is read, and every line counted, however the lines end" (
  endings: [Ending; 4],
  is_commented: [Bool; 4],
) {
  var file = ""
  for at, line in [" ", "absolute 1", "relative 2", "any-order"] {
    file.add("{line}{if is_commented[at] { "# 설명" } else { "" }}{endings[at].text}")
  }

  expect "{parse(file)}" == "absolute 1, relative 2, any order"
  expect parse("{file}typo") fails BadRule { line_number: 5, mistake: :unknown }
}

fn verdict(rules: Str, answer: Str, output: Str) -> Difference? {
  given = parse(rules)
  expected = document_of(answer)
  given.new_verdict(expected, given.layout.kinds(expected), document_of(output))
}

const one_head = "any-order\nhead integer"

test "in any order, the heads stay on top and the other lines may move" {
  expect verdict(one_head, "2\n1 2\n3", each("\n2.0\n\n3\n1 2", "2 1 2 3")) is none
  expect verdict("{one_head}\nhead auto", "1\n2\n3", "2\n1\n3") == :wrong(0, 0, :different_integer)
}

test "an output that doesn't match the heads line for line is blamed as in order" {
  expect verdict(one_head, "2\n4\n5", "2 5\n4") == :wrong(1, 1, :different_integer)
  expect verdict(one_head, "2 2\n4\n5", "2\n2\n5\n4") == :wrong(2, 2, :different_integer)
  expect verdict(one_head, "2\n4", "") == :missing(0)
}

test "otherwise the blame falls below the heads, whose lines are nobody's partners" {
  expect verdict(one_head, "2\n4\n5", "2\n5\n6") == :wrong(1, 2, :different_integer)
  expect verdict(one_head, "2\n2\n5", "2\n5") == :missing(1)
  expect verdict(one_head, "2\n5", "2\n2\n5") == :extra(1)
}

test "heads beyond the answer's last line are unused" {
  expect verdict("{one_head}\nhead text", "2", "2\n3") == :extra(1)
  expect verdict(one_head, "", "1") == :extra(0)
  expect verdict(one_head, "", "") is none
}

const any_order_or_case = "any-order\nignore-case"

test "in any order, lines that differ only in case stand in for each other, and count once" {
  expect verdict(any_order_or_case, "a\nB\nA\n_", "b\n_\na\na") is none
  expect verdict(any_order_or_case, "a 1\nA 2", "a 2\nA 1") is none
  expect verdict(any_order_or_case, "a\nb", "a\nA") == :wrong(1, 1, :different_word)
}

test "case that's ignored doesn't count in choosing the line to blame" {
  expect verdict(any_order_or_case, "a b 1\nc d 2", "C D 1\nA B 3")
    == :wrong(2, 5, :different_integer)
}

test "a text column keeps its case beside one that doesn't" {
  given = "ignore-case\n{each("head", "columns")} auto text\n{each("", "any-order")}"
  expect verdict(given, "YES aB", "yes aB") is none
  expect verdict(given, "YES aB", "yes ab") == :wrong(1, 1, :different_word)
}
