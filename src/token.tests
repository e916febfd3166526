import ./helpers { tolerance_of }
import ./tolerance { Limit }

fn judge(
  expected: Str,
  output: Str,
  absolute: Str = "0",
  relative: Str = "0",
  kind: Kind = :auto,
) -> Mismatch? {
  allowed = tolerance_of(absolute, relative)
  mismatch(expected, output, Criteria { kind, tolerance: allowed, ignores_case: false })
}

const hair = "000000000000000000000000000000000000001"

test "the absolute tolerance passes, and a hair beyond it fails" {
  expect judge("1.0", each("1.1", "0.9", "1", "11e-1"), absolute: "0.1") is none
  expect judge("1.0", each("1.1{hair}", "0.89999999999999999999"), absolute: "0.1") == :too_far
}

test "a number of any length passes at the tolerance, and fails beyond it" {
  length = each(90, 100, 1_000_000)
  zeros = "0".repeat(length)
  at_limit = each("1.1{zeros}", "{zeros}.9", "11{zeros}e-{length + 1}", "9e-{zeros}1")
  expect judge("1.0", at_limit, absolute: "0.1") is none
  beyond = each("1.1{zeros}1", "0.8{"9".repeat(length)}", "11{zeros}1e-{length + 2}")
  expect judge("1.0", beyond, absolute: "0.1") == :too_far
}

test "the relative tolerance is a share of the answer, and not of the output" {
  expect judge("-200.0", each("-100", "-300"), relative: "0.5") is none
  expect judge("-200.0", each("-300.{hair}", "-400", "200"), relative: "0.5") == :too_far
  expect judge("0.0", "1e-400", relative: "0.5") == :too_far
}

test "either tolerance is enough, and they don't add up" {
  expect judge("10.0", "11", absolute: "1", relative: "0.01") is none
  expect judge("1000.0", "1010", absolute: "1", relative: "0.01") is none
  expect judge("1000.0", "1010.{hair}", absolute: "1", relative: "0.01") == :too_far
}

test "with no tolerance, a decimal has to be equal" {
  expect judge("0.0", each("-0.000", "0")) is none
  expect judge("0.1", "0.1{hair}") == :too_far
}

test "an integer gets no tolerance, and may be spelled in any way" {
  expect judge("5", each("+5", "005", "5.0", "0.5e1"), absolute: "1") is none
  expect judge("5", each("6", "-5", "5.{hair}"), absolute: "1") == :different_integer
  long = "9".repeat(20_000)
  expect judge("{long}8", "0{long}8") is none
  expect judge("{long}8", "{long}9", relative: "1e-6") == :different_integer
}

test "what isn't a finite number never matches a number" {
  output = each("nan", "-NaN", "inf", "Infinity", "0x1", "1f", "일", "1.2.3", "-", "e5", "1e+")
  expect judge(each("1", "1.0", "1e999"), output, absolute: "1e9999") == :not_a_number
}

test "a word matches only itself" {
  expect judge("예", "예") is none and judge("nan", "nan") is none
  expect judge(each("YES", "nan"), each("yes", "NaN", "1")) == :different_word
}

test "under real, a number of any spelling gets the tolerances" {
  answer = each("29", "29.0", "2.9e1")
  expect judge(answer, each("29.1", "28.9", "029"), absolute: "0.1", kind: :real) is none
  expect judge(answer, "58", relative: "1", kind: :real) is none
  expect judge(answer, "29.1{hair}", absolute: "0.1", kind: :real) == :too_far
}

test "under integer, a number of any spelling gets none" {
  answer = each("1000", "1000.0", "1e3")
  expect judge(answer, each("1000", "+1e3", "1000.00"), kind: :integer) is none
  expect judge(answer, each("1001", "1000.{hair}"), "1", "1", :integer) == :different_integer
}

test "under text, only the same bytes match" {
  expect judge("0101", "0101", kind: :text) is none
  expect judge("0101", each("101", "0101.0", "nan"), "1", "1", :text) == :different_word
}

test "under real or integer, words and numbers still never match each other" {
  kind = each(Kind.real, Kind.integer)
  expect judge("IMPOSSIBLE", "IMPOSSIBLE", kind: kind) is none
  expect judge("IMPOSSIBLE", each("impossible", "0"), kind: kind) == :different_word
  expect judge("0", each("IMPOSSIBLE", "nan"), kind: kind) == :not_a_number
}

test "NaN and infinity don't fit real or integer, and other words do" {
  kind = each(Kind.all)
  sign = each("", "+", "-")
  expect kind.admits("{sign}{each("nan", "NaN", "inf", "INF", "Infinity")}")
    == (kind is :text | :auto)
  for word in ["IMPOSSIBLE", "info", "infinit", "nano", "nan(1)", "--inf", "1.2.3", "-"] {
    expect kind.admits("{sign}{word}")
  }
}

test "only a whole number fits integer" {
  kind = each(Kind.all)
  expect kind.admits(each("-7", "29.0", "1e3", "2.5e1", "1e999999999999"))
  expect kind.admits(each("2.5", "1e-1", "1.{hair}")) == (kind is not :integer)
}

test "a tolerance can't be negative, or anything but a number" {
  expect Limit.read(each("-1e-9", "nan", "inf", "", "1%")) is none
}
