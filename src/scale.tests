import random
import ./helpers { draw, tolerance_of }
import ./token { Kind }

fn shortened(answer: Str, output: Str) -> Text {
  criteria = Criteria { kind: :auto, tolerance: tolerance_of("0.1"), ignores_case: false }
  want = Value.of(answer, criteria)
  :decimal(short) = read_against(want, output, criteria) else panic("the output is a number")
  "{short}"
}

test "a long number gets a short stand-in" {
  zeros = "0".repeat(500)
  expect shortened("1.0", "1.1{zeros}") == "1.100"
  expect shortened("1.0", "1.1{zeros}1") == "1.101"
  expect shortened("1.0", "-0.8{"9".repeat(500)}") == "-0.891"
  expect shortened("1.0", "1e-9{zeros}") == "0.001"
  expect shortened("1.0", "0e9{zeros}") == "0"
  expect shortened("1.0", each("1{zeros}", "1e9{zeros}")) == "1e7"
  expect shortened("1.0", "-1{zeros}.5") == "-1e7"
}

// A long spelling of a number that's at, near or far from the answers' limits in the test below.
fn long_number(edit rng: random.Rng) -> Text {
  zeros = "0".repeat(long_token_bytes)
  nines = "9".repeat(long_token_bytes)
  sign = draw(edit rng, ["", "", "+", "-"])
  start = draw(edit rng, ["0", "1", "2", "9", "10", "11", "15", "99", "101", "{zeros}1"])
  digits = start + draw(edit rng, [zeros, "{zeros}1", nines])
  point = if rng.below(2) == 0 { start.size } else { rng.below(digits.size + 1) }
  back = start.size - point - rng.below(3)
  exponent = draw(edit rng, [
    "",
    "e{back}",
    "e{back}",
    "e{back}",
    "E+{zeros}1",
    "e-{zeros}1",
    "e{nines}",
    "e-{nines}",
  ])

  "{sign}{digits[..point]}.{digits[point..]}{exponent}"
}

test "a long number is judged as it would be if it were read in full" (seed: Int, kind: Kind) {
  var rng = random.new(seed)
  limits: List<Text> = ["0", "0.01", "0.1", "0.5", "1", "1e150"]
  allowed = tolerance_of(draw(edit rng, limits), draw(edit rng, limits))
  answer = draw(edit rng, ["0", "0.0", "1", "1.0", "-1.0", "10", "10.0", "1e100", "1e-100", "a"])
  criteria = Criteria { kind, tolerance: allowed, ignores_case: false }
  want = Value.of(answer, criteria)
  for _ in 0..20 {
    output = long_number(edit rng)
    expect want.mismatch(read_against(want, output, criteria), allowed)
      == want.mismatch(Value.of(output, criteria), allowed)
  }
}
