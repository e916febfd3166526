import ./helpers { answer_of, document_of }

fn explained(answer: Str, output: Str, cause: Difference, rule_lines: Str = "") -> Text {
  difference(answer_of(answer, rule_lines), document_of(output), cause)
}

test "a difference says where it is" {
  expect explained("1\n2 3", "1\n2 4", :wrong(2, 2, :different_integer))
    == `line 2, token 2: got "4", expected "3": a different integer`
  expect explained("1\n예", "1 아니오", :wrong(1, 1, :different_word))
    == `line 1, token 2: got "아니오", expected "예" (the answer's line 2, token 1): a different word`
  expect explained("1\n\n2", "1", :missing(1)) == `missing "2", from the answer's line 3, token 1`
  expect explained("1", "1 2", :extra(1)) == `line 1, token 2: got "2", expected nothing more`
}

test "long tokens are shown where they differ" {
  side = "1".repeat(1000)
  text = explained("{side}2{side}", "{side}3{side}", :wrong(0, 0, :different_integer))
  expect text.contains("got \"…{side[..24]}3{side[..23]}…\" (2,001 bytes)")
  expect text.contains("expected \"…{side[..24]}2{side[..23]}…\" (2,001 bytes)")
}

test "a long word is shown as it was written, around the first difference that counts" {
  (upper, lower) = ("A".repeat(100), "a".repeat(100))
  (answer, output) = ("{upper}X{upper}", "{lower}y{lower}")
  cause = Difference.wrong(0, 0, :different_word)
  text = explained(answer, output, cause, "ignore-case")
  expect text.contains("got \"…{lower[..24]}y{lower[..23]}…\"")
  expect text.contains("expected \"…{upper[..24]}X{upper[..23]}…\"")
  expect explained(answer, lower, cause, "ignore-case").contains("got \"…{lower[..48]}\"")
  expect explained(answer, output, cause, each("", "ignore-case\ncolumns text"))
    .contains("got \"{lower[..48]}…\"")
}

test "a long number is shown in the same way whether or not case is ignored" {
  zeros = "0".repeat(100)
  cause = Difference.wrong(0, 0, :too_far)
  expect explained("1e{zeros}1", "1E{zeros}2", cause, "ignore-case")
    == explained("1e{zeros}1", "1E{zeros}2", cause)
}
