import ./rules

fn made(answer: Str, rule_lines: Str) -> List<Text> {
  document = Document(copy answer.bytes)
  samples(document, rules.parse(rule_lines).tolerance)
    .map(sample => "{sample.name()}: {sample.output(document).utf8_lossy()}")
}

test "each kind of number gets its samples, and the rest of the answer is kept" {
  expect made("예 99 1.0\r\n-200.0  7", "absolute 0.1\nrelative 0.01") == [
    "at-upper-limit: 예 99 1.1\r\n-198.000  7",
    "past-upper-limit: 예 99 1.0\r\n-197.99999999999999999999999  7",
    "at-lower-limit: 예 99 0.9\r\n-202.000  7",
    "past-lower-limit: 예 99 1.0\r\n-202.00000000000000000000001  7",
    "integers-with-point: 예 99.0 1.0\r\n-200.0  7.0",
    "integer-plus-one: 예 100 1.0\r\n-200.0  7",
    "integer-minus-one: 예 98 1.0\r\n-200.0  7",
    "nan: 예 99 1.0\r\n-200.0  nan",
    "inf: 예 99 1.0\r\n-200.0  inf",
  ]
}

test "an answer with no border, or one that can't be written, is refused" {
  expect made(each("", "YES nan"), "") fails :no_numbers
  expect made(each("1e999999999999", "1e-99999999999999999999"), "absolute 0.1") fails :too_long
  expect made("1e999999999999", "relative 0.1")[0] == "at-upper-limit: 11e999999999998"
}

test "samples at a limit pass, and all that are past one fail" (
  decimal: (Int, i8),
  integer: Int,
  absolute: (u8, i8),
  relative: (u8, i8),
) {
  answer = Document(copy "{decimal.0}e{decimal.1} {integer}".bytes)
  allowed = rules.parse("absolute {absolute.0}e{absolute.1}\nrelative {relative.0}e{relative.1}")
  passing = samples(answer, allowed.tolerance)
    .filter(sample => allowed.new_verdict(answer, Document(sample.output(answer))) is none)
  expect passing.map(sample => sample.name())
    == ["at-upper-limit", "at-lower-limit", "integers-with-point"]
}

table Piece | text: Str {
  word      | "예 "
  integer   | "-007\t"
  decimal   | "1.50 "
  scaled    | ".5E-3\r\n"
  blank     | "\n"
}

// The claims stop at a sample's replacements, so this follows them into the bytes.
test "an output is the answer with just its sample's tokens replaced" (pieces: List<Piece>) {
  answer = Document(copy "{pieces.map(piece => piece.text).join("")}9".bytes)
  for sample in samples(answer, rules.parse("absolute 0.1").tolerance) {
    var expected = List.filled_by(answer.token_count(), at => copy answer.token(at))
    for (at, text) in sample.replacements { expected[at] = copy text.bytes }

    output = Document(sample.output(answer))
    expect List.filled_by(output.token_count(), at => copy output.token(at)) == expected
    expect output.lines() == answer.lines()
  }
}
