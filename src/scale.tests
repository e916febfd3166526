import ./tolerance { Limit }

fn shortened(answer: Str, output: Str) -> Text {
  tenth = Tolerance { absolute: Limit.read("0.1") else panic("0.1 is a limit") }
  var values: List<Value> = [Value.of(answer, :auto, tenth), Value.of(output, :auto, tenth)]
  shorten(edit values, 1, tenth)
  :decimal(short) = values[1] else panic("the output is a number")
  "{short}"
}

test "a long number gets a short stand-in" {
  zeros = "0".repeat(500)
  expect shortened("1.0", "1.1{zeros}") == "1.100"
  expect shortened("1.0", "1.1{zeros}1") == "1.101"
  expect shortened("1.0", "-0.8{"9".repeat(500)}") == "-0.891"
  expect shortened("1.0", "1e-9{zeros}") == "0.001"
  expect shortened("1.0", "0e9{zeros}") == "0"
  expect shortened("1.0", each("1{zeros}", "1e9{zeros}")) == "1e7"
  expect shortened("1.0", "-1{zeros}.5") == "-1e7"
}
