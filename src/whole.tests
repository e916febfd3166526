import ./number as numbers

fn shown(text: Str) -> Text? {
  without_fraction(numbers.parse(text) else panic("a test's number is misspelled"))
    .map(whole => "{whole}")
}

test "a whole number loses the zeros after its point" {
  expect shown(each("-29", "-29.", "-29.000", "-2900e-2", "-.29e2")) == "-29"
  expect shown(each("0.0", "-0e-99999999999999999999", "0e99999999999999999999")) == "0"
  expect shown("1.5e99999999999999999999") == "15e99999999999999999998"
}

test "any fraction is found, however small" {
  expect shown(each("2.5", "-0.1", "10e-2", "1.{"0".repeat(500)}1", "1e-99999999999999999999"))
    is none
}
