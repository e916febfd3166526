import ./helpers { answer_of, document_of }

fn ordered(answer: Str, output: Str) -> Difference? {
  in_order(answer_of(answer, "absolute 0.1"), document_of(output))
}

test "white space doesn't matter" {
  expect ordered("예 2\n1.0\n", each("예 2\n1.1", " 예\r\n\r\n2\t0.9 \r\n")) is none
  expect ordered("", each("", "\n")) is none
}

test "the first token that's wrong, missing or extra is named" {
  expect ordered("1 2.0 3", "1 2.2 4") == :wrong(1, 1, :too_far)
  expect ordered("1 2.0 3", "1 nan") == :wrong(1, 1, :not_a_number)
  expect ordered("1 2.0 3", "1 2.0") == :missing(2)
  expect ordered("1 2.0 3", "") == :missing(0)
  expect ordered("1 2.0 3", "1 2.0 3 3") == :extra(3)
}
