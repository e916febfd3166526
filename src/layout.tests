import ./helpers { answer_of }

fn kinds_of(answer: Str, rule_lines: Str) -> Text {
  answer_of(answer, rule_lines).kinds.map(kind => kind.name).join(" ")
}

test "the last kind covers the rest of its line, and spare kinds are unused" {
  expect kinds_of("a\n\nb c d e\n", "columns text real integer") == "text text real integer integer"
}

test "with no rule, every token is auto" { expect kinds_of("a 1\n2.0", "") == "auto auto auto" }

test "each head takes the place of columns for one line that isn't blank" {
  expect kinds_of("\na b\n\nc d e\nf\ng", "head integer\ncolumns text\nhead auto real")
    == "integer integer auto real real text text"
  expect kinds_of("a\nb", "head text") == "text auto"
  expect kinds_of("a", "head text\nhead real") == "text"
}
