// Reads a long number as a short one that no answer could tell from it. An output's number then
// costs a pass over its bytes and what the answers' digits do, however long it was printed.

part proofs/scale

import big { Integer }
import ./distance { in_units, sign_of }
import ./number { Number, Numeral }
import ./token { Criteria, Value }
import ./tolerance { Tolerance }

// A token that's no longer than this is quick to read in full.
pub const long_token_bytes = 100

// Reads an output's token, to be compared with one answer.
pub fn read_against(want: Value, output: [u8], criteria: Criteria) -> Value {
  claim want.accepts(result, criteria.tolerance) == want.accepts_token(output, criteria)
  claim if criteria.kind is :text or not number.is_number(output) { result.is_of(output, criteria) }

  if output.size <= long_token_bytes { return Value.of(output, criteria) }
  scale = Scale([want], criteria.tolerance)
  got = scale.read(output, criteria)
  proof scale.reading_keeps_matches(want, got, output, criteria)
  got
}

// Some numbers are all whole counts of 10^`finest`, and smaller in size than 10^`top`.
pub type Scale { finest: Integer, top: Integer }
  claim @finest.value() <= 0 <= @top.value()

spec fn Scale.holds(self, number: Number) -> Bool {
  @finest.value() <= number.exponent.value()
    and number.exponent.value() + big.bit_size(number.coefficient.magnitude.value()) <= @top.value()
}

pub spec fn Scale.suits(self, expected: Value, tolerance: Tolerance) -> Bool {
  @holds(tolerance.absolute.amount)
    and @holds(tolerance.relative.amount)
    and if expected is :integer(want) | :decimal(want) { @holds(want) }
}

pub fn Scale.new(answers: [Value], tolerance: Tolerance) -> Scale {
  claim every expected in answers { result.suits(expected, tolerance) }

  var scale = Scale { finest: Integer.from_int(0), top: Integer.from_int(0) }
  scale.widen(tolerance.absolute.amount)
  scale.widen(tolerance.relative.amount)
  for expected in answers {
    if expected is :integer(want) | :decimal(want) { scale.widen(want) }
  }

  scale
}

fn Scale.widen(edit self, number: Number) {
  claim @holds(number)
  claim @finest.value() <= (old @finest).value() and @top.value() >= (old @top).value()

  // `top` only has to be high enough. A number has no more digits than bits, and its bits can be
  // counted without writing it out.
  top = number.exponent.add_int(number.coefficient.magnitude.bit_length())
  if top.compare(@top) > 0 { @top = top }
  if number.exponent.compare(@finest) < 0 { @finest = number.exponent }
}

// A count of some power of ten. Unlike `every n: Int`, `every edge: Edge` goes past 64 bits.
spec data Edge { count: Int }

// -1, 0 or 1, as the number is below, at or above `edge.count` × 10^`unit`.
spec fn side(number: Number, edge: Edge, unit: Int) -> Int {
  opaque
  finer = min(number.exponent.value(), unit)
  sign_of(in_units(number, finer) - edge.count * big.power(10, unit - finer))
}

// The edges of what the answers accept are whole counts of 10^`unit()`, smaller than `bound()`. A
// relative tolerance is multiplied by its answer, so they reach twice as far as the scale does.
spec fn Scale.unit(self) -> Int { 2 * @finest.value() }

spec fn Scale.bound(self) -> Int { big.power(10, 2 * @top.value() + 1 - @unit()) }

spec fn Scale.are_alike(self, a: Number, b: Number) -> Bool {
  every edge: Edge {
    if -@bound() < edge.count < @bound() { side(a, edge, @unit()) == side(b, edge, @unit()) }
  }
}

// The value is the token's own, or a number that stands in for it.
pub spec fn Scale.is_reading(self, value: Value, output: [u8], criteria: Criteria) -> Bool {
  value.is_of(output, criteria)
    or (criteria.kind is not :text
      and value is :decimal(short)
      and number.value_of(output) is some(got)
      and @are_alike(short, got))
}

pub fn Scale.read(self, output: [u8], criteria: Criteria) -> Value {
  claim @is_reading(result, output, criteria)

  if output.size > long_token_bytes
      and criteria.kind is not :text
      and Numeral.of(output) is some(numeral) {
    return :decimal(@stand_in(numeral))
  }

  Value.of(output, criteria)
}

fn Scale.stand_in(self, numeral: Numeral) -> Number {
  spec got = numeral.value()
  claim @are_alike(result, got)

  digits = number.without_leading_zeros(numeral.digits)
  if digits.is_empty() { return Number(0) }

  // Every edge is a whole count of 10^`unit`, and smaller in size than 10^`ceiling`.
  unit = @finest.mul_int(2)
  ceiling = @top.mul_int(2).add_int(1)

  // An exponent past `reach` puts all the digits above `ceiling` or below `unit`, as `reach` does.
  reach = ceiling.sub(unit).add_int(numeral.places).add_int(digits.size)
  exponent = numeral.exponent_up_to(reach).sub_int(numeral.places)

  if exponent.add_int(digits.size).compare(ceiling) > 0 {
    too_large = Number { coefficient: number.signed(numeral.is_negative, "1"), exponent: ceiling }
    proof digits_outgrow(got, too_large, numeral.is_negative, digits)
    proof @too_large_is_alike(too_large, got)
    return too_large
  }

  if exponent.compare(unit) >= 0 {
    return Number { coefficient: number.signed(numeral.is_negative, digits), exponent }
  }

  // The digits below 10^`unit` are dropped, and a 1 takes their place unless they're all zeros.
  dropped = if unit.sub(exponent).to_int() is some(gap) and gap < digits.size {
    gap
  } else {
    digits.size
  }

  kept = digits.size - dropped
  mark: u8 = if digits[kept..].all(digit => digit == '0') { '0' } else { '1' }
  short = Number {
    coefficient: number.signed(numeral.is_negative, digits[..kept] + [mark]),
    exponent: unit.sub_int(1),
  }

  proof dropping_keeps_sides(short, got, unit.value(), numeral.is_negative, digits, kept, mark)
  short
}
