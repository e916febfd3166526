test "every spelling of a decimal is read exactly" {
  expect parse("0") == Number(0)
  expect parse("-0") == Number(0)
  expect parse("+007") == Number(7)
  expect parse("-1.50") == Number(-150, -2)
  expect parse(".5") == Number(5, -1)
  expect parse("5.") == Number(5)
  expect parse("6.02E+23") == Number(602, 21)
  expect parse("-.1e-3") == Number(-1, -4)
}

test "what isn't a finite decimal isn't read" {
  expect parse(each("nan", "-NaN", "nan(1)", "inf", "+Infinity", "0x10", "1.#INF", "１")) is none
  expect parse(each("", "-", ".", "-.", "e5", ".e5", "1e", "1e+", "1e1.5", "1e1e1")) is none
  expect parse(each("--1", "+-1", ".-5", "1.2.3", "1,000", "1_0", "1f", "1\0", "1e--1")) is none
  expect parse(['1', 0xff]) is none
}

// The claims use a grammar of our own, so this compares it with someone else's. The digit is 0 so
// that no token is too large for a float.
test "a short token of numeric bytes is a number exactly if std reads it as a float" {
  var tokens: List<Text> = [""]
  for _ in 0..6 {
    tokens = tokens.flat_map(token => ["+", "-", ".", "e", "0"].map(next => "{token}{next}"))
    for token in tokens { expect (parse(token) is none) == (token.to_float() is none) }
  }
}

test "digits and exponents may have any length" {
  digits = "1234567890".repeat(600)
  expect "{try parse(digits)}" == digits
  expect "{try parse("1.5e{digits}1")}" == "15e{digits}0"
}

test "a number is printed plainly, unless that takes many zeros" {
  expect "{Number(-150, -2)} {Number(5, -3)} {Number(0, -1)} {Number(12)}" == "-1.50 0.005 0.0 12"
  expect "{Number(1, -300)} {Number(-12, 3)}" == "1e-300 -12e3"
}

test "what's printed reads back the same" (coefficient: Int, exponent: Int) {
  number = Number(coefficient, exponent)
  expect parse("{number}") == number
}
