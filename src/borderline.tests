import ./document { Document }
import ./helpers { answer_of }
import ./verdict

fn made(text: Str, rule_lines: Str) -> List<Text> {
  answer = answer_of(text, rule_lines)
  samples(answer).map(sample => "{sample.name()}: {sample.output(answer).utf8_lossy()}")
}

test "each kind of number gets its samples, and the rest of the answer is kept" {
  expect made("예 99 1.0\r\n-200.0  7", "absolute 0.1\nrelative 0.01") == [
    "at-upper-limit: 예 99 1.1\r\n-198.000  7",
    "past-upper-limit: 예 99 1.0\r\n-197.99999999999999999999999  7",
    "at-lower-limit: 예 99 0.9\r\n-202.000  7",
    "past-lower-limit: 예 99 1.0\r\n-202.00000000000000000000001  7",
    "integers-with-point: 예 99.0 1.0\r\n-200.0  7.0",
    "integer-plus-one: 예 100 1.0\r\n-200.0  7",
    "integer-minus-one: 예 98 1.0\r\n-200.0  7",
    "nan: 예 99 1.0\r\n-200.0  nan",
    "inf: 예 99 1.0\r\n-200.0  inf",
  ]
}

test "an answer with no border, or one that can't be written, is refused" {
  expect made(each("", "YES nan"), "") fails :no_numbers
  expect made(each("1e999999999999", "1e-99999999999999999999"), "absolute 0.1") fails :too_long
  expect made("1e999999999999", "relative 0.1")[0] == "at-upper-limit: 11e999999999998"
}

test "each number is changed as its kind says, and text never is" {
  expect made("1e3 999.0\n007 29 123456", "absolute 0.1\nhead integer\ncolumns text real text") == [
    "at-upper-limit: 1e3 999.0\n007 29.1 123456",
    "past-upper-limit: 1e3 999.0\n007 29.100000000000000000001 123456",
    "at-lower-limit: 1e3 999.0\n007 28.9 123456",
    "past-lower-limit: 1e3 999.0\n007 28.899999999999999999999 123456",
    "integers-with-point: 1000.0 999.0\n007 29 123456",
    "integer-plus-one: 1001 999.0\n007 29 123456",
    "integer-minus-one: 999 999.0\n007 29 123456",
    "nan: 1e3 999.0\n007 nan 123456",
    "inf: 1e3 999.0\n007 inf 123456",
  ]
}

test "an integer is written out in full, unless that's too long" {
  expect made("1e50", "columns integer")[0] == "integers-with-point: 1{"0".repeat(50)}.0"
  expect made("-2500e-2", "columns integer")[1] == "integer-plus-one: -24"
  expect made("0e{each("", "-")}99999999999999999999", "columns integer")[2]
    == "integer-minus-one: -1"
  expect made(each("1e10000001", "1e99999999999999999999"), "columns integer") fails :too_large
}

test "an answer whose numbers are all text has no border" {
  expect made("0101 1.5 YES", "columns text text real") fails :no_numbers
}

test "ignoring case changes no sample" {
  answer = "Yes 1.5E3 7\n1E2 NO 0.5 Maybe"
  given = "absolute 0.1\n{each("", "any-order", "columns text real")}"
  expect made(answer, "{given}\nignore-case") == made(answer, given)
}

test "samples at a limit pass, and all that are past one fail" (
  decimal: (Int, i8),
  integer: Int,
  absolute: (u8, i8),
  relative: (u8, i8),
) {
  limits = "absolute {absolute.0}e{absolute.1}\nrelative {relative.0}e{relative.1}"
  answer = answer_of("{decimal.0}e{decimal.1} {integer}", limits)
  passing = samples(answer)
    .filter(sample => verdict.by_new_checker(answer, Document(sample.output(answer))) is none)
  expect passing.map(sample => sample.name())
    == ["at-upper-limit", "at-lower-limit", "integers-with-point"]
}

table Piece | text: Str {
  word      | "예 "
  integer   | "-007\t"
  decimal   | "1.50 "
  scaled    | ".5E-3\r\n"
  blank     | "\n"
}

// The claims stop at a sample's replacements, so this follows them into the bytes.
test "an output is the answer with just its sample's tokens replaced" (pieces: List<Piece>) {
  answer = answer_of("{pieces.map(piece => piece.text).join("")}9", "absolute 0.1")
  for sample in samples(answer) {
    var expected = List.filled_by(answer.token_count(), at => copy answer.token(at))
    for (at, text) in sample.replacements { expected[at] = copy text.bytes }

    output = Document(sample.output(answer))
    expect List.filled_by(output.token_count(), at => copy output.token(at)) == expected
    expect output.lines() == answer.document.lines()
  }
}
