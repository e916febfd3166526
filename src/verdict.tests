import ./helpers { answer_of, document_of }

fn old_verdict(rules: Str, answer: Str, output: Str) -> Size? {
  by_old_checker(answer_of(answer, rules), document_of(output))
}

test "the old module gets both tolerances, and knows nothing of line order" {
  expect old_verdict("absolute 1e-2", "100.0 100.0", "100.005 100.5") == 1
  expect old_verdict("relative 1e-2", "100.0 100.0", "100.5 101.5") == 1
  expect old_verdict("absolute 1e-100", "0.0 0.0", "1e-101 1e-99") == 1
  expect old_verdict("any-order", "1\n2", "2\n1") == 0
}

fn verdict(rules: Str, answer: Str, output: Str) -> Difference? {
  by_new_checker(answer_of(answer, rules), document_of(output))
}

const one_head = "any-order\nhead integer"

test "in any order, the heads stay on top and the other lines may move" {
  expect verdict(one_head, "2\n1 2\n3", each("\n2.0\n\n3\n1 2", "2 1 2 3")) is none
  expect verdict("{one_head}\nhead auto", "1\n2\n3", "2\n1\n3") == :wrong(0, 0, :different_integer)
}

test "an output that doesn't match the heads line for line is blamed as in order" {
  expect verdict(one_head, "2\n4\n5", "2 5\n4") == :wrong(1, 1, :different_integer)
  expect verdict(one_head, "2 2\n4\n5", "2\n2\n5\n4") == :wrong(2, 2, :different_integer)
  expect verdict(one_head, "2\n4", "") == :missing(0)
}

test "otherwise the blame falls below the heads, whose lines are nobody's partners" {
  expect verdict(one_head, "2\n4\n5", "2\n5\n6") == :wrong(1, 2, :different_integer)
  expect verdict(one_head, "2\n2\n5", "2\n5") == :missing(1)
  expect verdict(one_head, "2\n5", "2\n2\n5") == :extra(1)
}

test "heads beyond the answer's last line are unused" {
  expect verdict("{one_head}\nhead text", "2", "2\n3") == :extra(1)
  expect verdict(one_head, "", "1") == :extra(0)
  expect verdict(one_head, "", "") is none
}

const any_order_or_case = "any-order\nignore-case"

test "in any order, lines that differ only in case stand in for each other, and count once" {
  expect verdict(any_order_or_case, "a\nB\nA\n_", "b\n_\na\na") is none
  expect verdict(any_order_or_case, "a 1\nA 2", "a 2\nA 1") is none
  expect verdict(any_order_or_case, "a\nb", "a\nA") == :wrong(1, 1, :different_word)
}

test "case that's ignored doesn't count in choosing the line to blame" {
  expect verdict(any_order_or_case, "a b 1\nc d 2", "C D 1\nA B 3")
    == :wrong(2, 5, :different_integer)
}

test "a text column keeps its case beside one that doesn't" {
  given = "ignore-case\n{each("head", "columns")} auto text\n{each("", "any-order")}"
  expect verdict(given, "YES aB", "yes aB") is none
  expect verdict(given, "YES aB", "yes ab") == :wrong(1, 1, :different_word)
}
