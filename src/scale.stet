// Puts a short number in the place of a long one, where no answer could tell them apart. A number
// that's compared many times then costs what the answers' digits do, however long it was printed.

part proofs/scale

import big { Integer }
import ./distance { in_units, sign_of }
import ./number { Number }
import ./token { Value }
import ./tolerance { Tolerance }

// Shortens the values that come after the first `expected_count`, which are the answers.
pub fn shorten(edit values: [Value], expected_count: Size, tolerance: Tolerance) {
  proved require expected_count <= values.size

  // No match is gained or lost.
  claim every i in 0..expected_count {
    every j in 0..values.size {
      values[i].accepts(values[j], tolerance) == (old values)[i].accepts((old values)[j], tolerance)
    }
  }

  scale = Scale(values[..expected_count], tolerance)
  for at in expected_count..values.size {
    // Only the outputs before `at` have changed, and each matches what it did.
    invariant every j in 0..values.size {
      if expected_count <= j < at {
        every expected in (old values)[..expected_count] {
          expected.accepts(values[j], tolerance) == expected.accepts((old values)[j], tolerance)
        }
      } else {
        identical(values[j], (old values)[j])
      }
    }

    (:integer(got) | :decimal(got)) = values[at] else continue
    short = scale.stand_in(got)
    prove every expected in values[..expected_count] {
      expected.accepts(:decimal(short), tolerance) == expected.accepts(values[at], tolerance)
    } by {
      scale.alike_match_alike(expected, short, got, tolerance)
    }

    values[at] = :decimal(short)
  }
}

// Some numbers are all whole counts of 10^`finest`, and smaller in size than 10^`top`.
type Scale { finest: Integer, top: Integer }
  claim @finest.value() <= 0 <= @top.value()

spec fn Scale.holds(self, number: Number) -> Bool {
  @finest.value() <= number.exponent.value()
    and number.exponent.value() + big.bit_size(number.coefficient.magnitude.value()) <= @top.value()
}

spec fn Scale.suits(self, expected: Value, tolerance: Tolerance) -> Bool {
  @holds(tolerance.absolute.amount)
    and @holds(tolerance.relative.amount)
    and if expected is :integer(want) | :decimal(want) { @holds(want) }
}

fn Scale.new(answers: [Value], tolerance: Tolerance) -> Scale {
  claim every expected in answers { result.suits(expected, tolerance) }

  var scale = Scale { finest: Integer.from_int(0), top: Integer.from_int(0) }
  scale.widen(tolerance.absolute.amount)
  scale.widen(tolerance.relative.amount)
  for expected in answers {
    if expected is :integer(want) | :decimal(want) { scale.widen(want) }
  }

  scale
}

fn Scale.widen(edit self, number: Number) {
  claim @holds(number)
  claim @finest.value() <= (old @finest).value() and @top.value() >= (old @top).value()

  top = number.exponent.add_int(number.coefficient.magnitude.bit_length())
  if top.compare(@top) > 0 { @top = top }
  if number.exponent.compare(@finest) < 0 { @finest = number.exponent }
}

// A count of some power of ten. Unlike `every n: Int`, `every edge: Edge` goes past 64 bits.
spec data Edge { count: Int }

// -1, 0 or 1, as the number is below, at or above `edge.count` × 10^`unit`.
spec fn side(number: Number, edge: Edge, unit: Int) -> Int {
  opaque
  finer = min(number.exponent.value(), unit)
  sign_of(in_units(number, finer) - edge.count * big.power(10, unit - finer))
}

// The edges of what the answers accept are whole counts of 10^`unit()`, smaller than `bound()`. A
// relative tolerance is multiplied by its answer, so they reach twice as far as the scale does.
spec fn Scale.unit(self) -> Int { 2 * @finest.value() }

spec fn Scale.bound(self) -> Int { big.power(10, 2 * @top.value() + 1 - @unit()) }

spec fn Scale.are_alike(self, a: Number, b: Number) -> Bool {
  every edge: Edge {
    if -@bound() < edge.count < @bound() { side(a, edge, @unit()) == side(b, edge, @unit()) }
  }
}

fn Scale.stand_in(self, got: Number) -> Number {
  claim @are_alike(result, got)

  if got.coefficient.is_zero() { return Number(0) }

  too_large = Number { coefficient: Integer.from_int(1), exponent: @top.mul_int(2).add_int(1) }
  if distance.compare(got, too_large) >= 0 {
    proof @too_large_is_alike(too_large, got)
    return too_large
  }

  too_low = too_large.negated()
  if distance.compare(got, too_low) <= 0 {
    // As above, on the other side of zero.
    proof @too_large_is_alike(too_low, got)
    return too_low
  }

  unit = @finest.mul_int(2)
  if got.exponent.compare(unit) >= 0 { got } else { cut_off(got, unit) }
}

// Drops the digits below 10^`unit`, and puts a 1 in their place unless they're all zeros.
fn cut_off(number: Number, unit: Integer) -> Number {
  proved require number.exponent.value() < unit.value()
  claim every edge: Edge {
    side(result, edge, unit.value()) == side(number, edge, unit.value())
  }

  reach = number.coefficient.magnitude.bit_length()
  divisor = distance.shifted(Integer.from_int(1), unit.sub(number.exponent), reach)
  division = number.coefficient.div_rem_truncated(divisor) else panic("a power of ten isn't zero")
  short = Number {
    coefficient: division.quotient.mul_int(10).add_int(division.remainder.sign()),
    exponent: unit.sub_int(1),
  }

  spec gap = unit.value() - number.exponent.value()
  spec quotient = division.quotient.value()
  spec remainder = division.remainder.value()
  proof narrowing_keeps_division(number.coefficient.value(), quotient, remainder, gap, reach)
  proof cut_keeps_sides(short, number, unit.value(), quotient, remainder)
  short
}
