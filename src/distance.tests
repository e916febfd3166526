import ./number as numbers

fn read(text: Str) -> Number {
  numbers.parse(text) else panic("a test's number is misspelled")
}

fn within(a: Str, b: Str, limit: Str) -> Bool { is_within(read(a), read(b), read(limit)) }

test "numbers are compared by value" {
  expect compare(read("1.5"), read(each("1.50", "15e-1", "+0.15E1"))) == 0
  expect compare(read("-0.0"), read("0e99999999999999999999")) == 0
  expect compare(read("9007199254740992"), read("9007199254740993")) == -1
  expect compare(read("-1e-99999999999999999999"), read("0")) == -1
  expect compare(read("1e99999999999999999999"), read("9e99999999999999999998")) == 1
}

test "the limit itself is within the limit" {
  expect within("1.1", "1.0", "0.1") and within("0.9", "1.0", "0.1")
  expect not within("1.1{"0".repeat(9000)}1", "1.0", "0.1")
  expect not within("0.8{"9".repeat(9000)}", "1.0", "0.1")
}

test "a term that's far smaller than the others still breaks a tie" {
  tiny = "1e-99999999999999999999"
  expect within(tiny, "0.1", "0.1")
  expect not within("-{tiny}", "0.1", "0.1")
  expect within("1e999999999999", "10e999999999998", tiny)
  expect not within("1e999999999999", "1.0", "1e999999999998")
}

type Exponent = Int where -12 <= it <= 12
data Small { coefficient: i8, exponent: Exponent }

fn Small.number(self) -> Number { Number(@coefficient, @exponent) }

fn Small.trillionths(self) -> i128 {
  var value = i128(@coefficient)
  for _ in -12..@exponent { value *= 10 }
  value
}

test "agrees with arithmetic on numbers that are written out" (a: Small, b: Small, limit: Small) {
  difference = a.trillionths() - b.trillionths()
  sign = if difference < 0 { -1 } else if difference > 0 { 1 } else { 0 }
  expect compare(a.number(), b.number()) == sign
  expect is_within(a.number(), b.number(), limit.number())
    == (-limit.trillionths() <= difference <= limit.trillionths())
}
