// What a run of digits is worth, and why it always fits in an Integer.

part of number

// An Integer has room for `size` digits, give or take a count of places.
spec fn integer_of(n: Int, size: Size) -> Integer {
  opaque

  require size <= 1 << 48, max(n, -n) < big.power(10, size) + (1 << 56)
  claim result.value() == n

  Integer { negative: n < 0, magnitude: Nat { limbs: limbs_of(max(n, -n), size) } }
}

spec fn limbs_of(n: Int, size: Int) -> [u64] {
  require 0 <= n < big.power(10, size) + (1 << 56)
  claim big.limbs_value(result) == n and result.last() != some(0)
  claim result.is_empty() == (n == 0) and result.size <= max(size, 1)
  decreases n

  if n == 0 { [] } else { [u64(n % (1 << 64))] + limbs_of(n / (1 << 64), size - 1) }
}

pub proof fn digits_are_bounded(digits: [u8]) {
  require is_digits(digits)
  claim value_of_digits(digits, 10) < big.power(10, digits.size)
  claim (value_of_digits(digits, 10) == 0) == every digit in digits { digit == '0' }
  claim if digits.size > 0 and digits[0] != '0' {
    value_of_digits(digits, 10) >= big.power(10, digits.size - 1)
  }

  decreases digits.size

  if digits.size > 0 { digits_are_bounded(digits[..digits.size - 1]) }
}

pub proof fn digits_are_split(digits: [u8], at: Int) {
  require 0 <= at <= digits.size
  claim value_of_digits(digits, 10)
    == value_of_digits(digits[..at], 10) * big.power(10, digits.size - at)
      + value_of_digits(digits[at..], 10)
  decreases digits.size

  if at < digits.size { digits_are_split(digits[..digits.size - 1], at) }
}

proof fn digits_outgrow_bits(digits: [u8], n: Int) {
  require is_digits(digits), n >= 0, digits.size > big.bit_size(n), digits[0] != '0'
  claim value_of_digits(digits, 10) > n
}
