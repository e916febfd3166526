// Numbers that are integers in value, however they're spelled.

import big { Integer }
import ./distance
import ./number { Number }

pub spec fn is_whole(number: Number) -> Bool {
  number.exponent.value() >= 0
    or number.coefficient.value() % big.power(10, -number.exponent.value()) == 0
}

// The number's value, if it's whole.
pub spec fn value(number: Number) -> Int {
  if number.exponent.value() >= 0 { return distance.in_units(number, 0) }
  number.coefficient.value() / big.power(10, -number.exponent.value())
}

// The same value with no digits after the point, or none if it isn't whole.
pub fn without_fraction(number: Number) -> Number? {
  claim (result is not none) == is_whole(number)
  claim if result is some(whole) {
    whole.exponent.value() >= 0 and value(whole) == value(number)
  }

  if number.coefficient.is_zero() { return Number(0) }
  if not number.exponent.negative { return number }

  // A divisor that's larger than the coefficient leaves a remainder, however much larger it is.
  reach = number.coefficient.magnitude.bit_length()
  divisor = distance.shifted(Integer.from_int(1), number.exponent.neg(), reach)
  division = number.coefficient.div_rem_truncated(divisor) else panic("a power of ten isn't zero")
  proof narrowing_keeps_remainder(
    number.coefficient.value(),
    division.quotient.value(),
    division.remainder.value(),
    -number.exponent.value(),
    reach,
  )
  if not division.remainder.is_zero() { return none }
  Number { coefficient: division.quotient, exponent: Integer.from_int(0) }
}

proof fn narrowing_keeps_remainder(n: Int, quotient: Int, remainder: Int, places: Int, reach: Int) {
  require places >= 0, reach >= 0, max(n, -n) < big.power(2, reach)

  spec narrowed = big.power(10, min(places, reach))
  spec divisor = big.power(10, places)

  require n == quotient * narrowed + remainder, -narrowed < remainder < narrowed, remainder * n >= 0

  claim divisor > 0 and n % divisor == remainder and n / divisor == quotient

  narrowing_keeps_division(n, quotient, remainder, places, reach)
}

// A divisor that's larger than the number can be narrowed to any other that is.
proof fn narrowing_keeps_division(n: Int, quotient: Int, remainder: Int, gap: Int, reach: Int) {
  require gap >= 0, reach >= 0, max(n, -n) < big.power(2, reach)

  spec divisor = big.power(10, min(gap, reach))

  require n == quotient * divisor + remainder, -divisor < remainder < divisor, remainder * n >= 0

  claim n == quotient * big.power(10, gap) + remainder
  claim -big.power(10, gap) < remainder < big.power(10, gap)

  if gap > reach { distance.ten_outgrows_two(reach) }
}
