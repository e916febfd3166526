import ./token { Kind, Mismatch }
import ./tolerance { Tolerance }

fn in_any_case(expected: [u8], output: [u8], kind: Kind = :auto) -> Mismatch? {
  token.mismatch(expected, output, Criteria { kind, tolerance: Tolerance {}, ignores_case: true })
}

test "if case is ignored, a word may differ in that and nothing else" {
  kind = each(Kind.auto, Kind.real, Kind.integer)
  for (expected, output) in [("YES", "yEs"), ("서울a", "서울A"), ("nan", "NaN"), ("1e+", "1E+")] {
    expect in_any_case(expected, output, kind) is none
  }

  for (expected, output) in [("YES", "ye"), ("É", "é"), ("k", "\u{212a}"), ("YES", "1")] {
    expect in_any_case(expected, output, kind) == :different_word
  }
}

test "the bytes beside A to Z have no case, and nor have those past ASCII" {
  byte = u8(each(0x10, 0x40, 0x5b, 0xc1, 0xda))
  expect in_any_case([byte], [byte + 0x20]) == :different_word
}

test "ignoring case changes nothing for numbers, or for text" {
  expect in_any_case("1e3", each("1E3", "1000")) is none
  expect in_any_case("1e3", each("NAN", "Inf")) == :not_a_number
  expect in_any_case(each("YES", "1E3"), each("yes", "1e3"), :text) == :different_word
}
