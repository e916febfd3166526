// Exact decimal numbers, with no limit on their digits or their exponents.

part proofs/number

import big { Integer, Nat }
import system

// The value is `coefficient` × 10^`exponent`. One value has many forms, as 1.5 and 1.50 do.
pub data Number { coefficient: Integer, exponent: Integer }

pub fn Number.new(coefficient: Int, exponent: Int = 0) -> Number {
  Number { coefficient: Integer.from_int(coefficient), exponent: Integer.from_int(exponent) }
}

pub fn Number.negated(self) -> Number {
  Number { coefficient: @coefficient.neg(), exponent: @exponent }
}

// What a token is worth, if it's a number. A match is stated with this and not with `parse`, since
// a long token is never parsed in full, and a proof can't suppose that such a call would return.
pub spec fn value_of(token: [u8]) -> Number? {
  claim (result is not none) == is_number(token)

  // No word is a number, so nor is any spelling of NaN or infinity, or one in hexadecimal.
  claim if result is not none {
    every byte in token { is_numeric(byte) }
  }

  // An integer of any length is read as its value.
  claim if is_integer(token) {
    result is some(number)
      and number.coefficient.value() == integer_value(token)
      and number.exponent.value() == 0
  }

  numeral = try Numeral.of(token)
  numeral.value()
}

// Reads a finite decimal, such as -12, 1.50, .5, 5. or 6.02E+23, and nothing else.
pub fn parse(token: [u8]) -> Number? {
  claim result == value_of(token) by {
    if result is some(read) and value_of(token) is some(value) {
      read.coefficient.equals_by_value(value.coefficient)
      read.exponent.equals_by_value(value.exponent)
    }
  }

  numeral = try Numeral.of(token)
  numeral.number()
}

// A number's parts as they're written. Finding them is quick, while the time to turn digits into a
// value grows faster than their count.
pub type Numeral {
  pub readonly is_negative: Bool,
  pub readonly digits: List<u8>,  // those on both sides of the point
  pub readonly places: Size,      // how many of them come after it
  pub readonly exponent: [u8]?,   // what follows `e` or `E`
}
  claim is_digits(@digits)
  claim if @exponent is some(exponent) { is_integer(exponent) }

pub fn Numeral.of(token: [u8]) -> Numeral? {
  claim (result is not none) == is_number(token)

  marker = token.find_where(byte => byte is 'e' | 'E') else return plain_numeral(token)
  exponent = token[marker + 1..]
  if not is_written_as_integer(exponent) { return none }
  Numeral { ..try plain_numeral(token[..marker]), exponent }
}

// Reads a number that has no exponent.
fn plain_numeral(token: [u8]) -> Numeral? {
  claim (result is not none) == is_plain(token)

  (is_negative, unsigned) = cut_sign(token)
  (whole, after_point) = unsigned.cut('.')
  fraction = after_point else []
  digits = concat([whole, fraction])
  if not are_digits(digits) { return none }
  Numeral { is_negative, digits, places: fraction.size, exponent: none }
}

pub spec fn Numeral.spells(self, number: Number) -> Bool {
  number.coefficient.value() == signed_value(@is_negative, @digits)
    and number.exponent.value() == @exponent_value() - @places
}

pub spec fn Numeral.exponent_value(self) -> Int {
  if @exponent is some(exponent) { integer_value(exponent) } else { 0 }
}

pub spec fn Numeral.value(self) -> Number {
  opaque

  claim @spells(result)

  proof digits_are_bounded(@digits)
  proof digits_are_bounded(without_sign(@exponent else []))

  Number {
    coefficient: integer_of(signed_value(@is_negative, @digits), @digits.size),
    exponent: integer_of(@exponent_value() - @places, without_sign(@exponent else []).size),
  }
}

pub fn Numeral.number(self) -> Number {
  claim @spells(result)

  coefficient = signed(@is_negative, @digits)
  exponent = @exponent else return Number { coefficient, exponent: Integer.from_int(-@places) }
  (is_negative, digits) = cut_sign(exponent)
  Number { coefficient, exponent: signed(is_negative, digits).sub_int(@places) }
}

// The written exponent. One that's far past `reach`, on either side of zero, is cut back to it
// unread.
pub fn Numeral.exponent_up_to(self, reach: Integer) -> Integer {
  proved require reach.value() >= 0
  claim result.value() == @exponent_value()
    or result.value() == reach.value() and reach.value() < @exponent_value()
    or result.value() == -reach.value() and @exponent_value() < -reach.value()

  (is_negative, written) = cut_sign(@exponent else "0")
  digits = without_leading_zeros(written)
  if digits.size <= reach.magnitude.bit_length() { return signed(is_negative, digits) }
  proof digits_outgrow_bits(digits, reach.value())
  if is_negative { reach.neg() } else { reach }
}

pub fn without_leading_zeros(digits: [u8]) -> [u8] {
  proved require is_digits(digits)
  claim is_digits(result) and result.first() != some('0')
  claim value_of_digits(result, 10) == value_of_digits(digits, 10)

  first = digits.find_where(digit => digit != '0') else digits.size
  proof digits_are_split(digits, first)
  proof digits_are_bounded(digits[..first])
  digits[first..]
}

pub spec fn is_numeric(byte: u8) -> Bool { byte is '0'..='9' | '+' | '-' | '.' | 'e' | 'E' }

spec fn without_sign(token: [u8]) -> [u8] {
  if token.size > 0 and token[0] is '+' | '-' { token[1..] } else { token }
}

pub spec fn is_digits(bytes: [u8]) -> Bool {
  every byte in bytes { '0' <= byte <= '9' }
}

pub spec fn is_integer(token: [u8]) -> Bool {
  digits = without_sign(token)
  digits.size > 0 and is_digits(digits)
}

// An integer, which may have one point anywhere after its sign.
spec fn is_plain(token: [u8]) -> Bool {
  is_integer(token) or any at, byte in token {
    byte == '.' and is_digits(token[at + 1..]) and is_integer(token[..at] + token[at + 1..])
  }
}

// A plain number, which may be followed by `e` or `E` and an integer.
pub spec fn is_number(token: [u8]) -> Bool {
  is_plain(token) or any at, byte in token {
    byte is 'e' | 'E' and is_plain(token[..at]) and is_integer(token[at + 1..])
  }
}

pub spec fn integer_value(token: [u8]) -> Int {
  magnitude = value_of_digits(without_sign(token), 10)
  if token.size > 0 and token[0] == '-' { -magnitude } else { magnitude }
}

// With a point, the digits on both sides are read as one integer, and those after it set the scale.
pub proof fn point_is_read(token: [u8], whole: [u8], fraction: [u8]) {
  require token == whole + ['.'] + fraction
  require is_integer(whole + fraction), is_digits(fraction)
  claim parse(token) is some(number)
    and number.coefficient.value() == integer_value(whole + fraction)
    and number.exponent.value() == -fraction.size
}

// An exponent moves the point of what comes before it.
pub proof fn exponent_is_read(token: [u8], plain: [u8], marker: u8, exponent: [u8]) {
  require token == plain + [marker] + exponent
  require not plain.has('e'), not plain.has('E'), marker is 'e' | 'E', is_integer(exponent)
  claim if parse(plain) is some(before) {
    parse(token) is some(number)
      and number.coefficient.value() == before.coefficient.value()
      and number.exponent.value() == before.exponent.value() + integer_value(exponent)
  }
}

pub spec fn signed_value(is_negative: Bool, digits: [u8]) -> Int {
  if is_negative { -value_of_digits(digits, 10) } else { value_of_digits(digits, 10) }
}

// No digits at all make 0.
pub fn signed(is_negative: Bool, digits: [u8]) -> Integer {
  proved require is_digits(digits)
  claim result.value() == signed_value(is_negative, digits)

  if digits.is_empty() { return Integer.from_int(0) }
  magnitude = parse_digits(digits) else panic("these are digits")
  Integer.from_sign_and_magnitude(is_negative, magnitude)
}

pub fn is_written_as_integer(token: [u8]) -> Bool {
  claim result == is_integer(token)

  are_digits(cut_sign(token).1)
}

fn are_digits(bytes: [u8]) -> Bool { bytes.size > 0 and bytes.all(byte => byte.is_digit()) }

fn parse_digits(digits: [u8]) -> Nat? { Nat.parse_decimal(try digits.utf8(), system.no_limit) }

// Returns whether there's a minus sign, and what follows any sign.
pub fn cut_sign(token: [u8]) -> (Bool, [u8]) {
  match token {
    ['-', ..] => (true, token[1..])
    ['+', ..] => (false, token[1..])
    else => (false, token)
  }
}

// A number is printed with an exponent if it would otherwise need more zeros than this.
const max_padding = 40

pub Number is Shown {
  fn text(self) -> Text {
    claim is_number(result)

    // What's printed is read back with the same digits and exponent.
    claim parse(result) == some(self) by {
      if parse(result) is some(read) {
        read.coefficient.equals_by_value(@coefficient)
        read.exponent.equals_by_value(@exponent)
      }
    }

    if @exponent.is_zero() { return integer_text(@coefficient) }
    digits = @coefficient.magnitude.decimal()
    if @exponent.neg().to_int() is some(places) and 0 < places <= digits.size + max_padding {
      sign = if @coefficient.negative { "-" } else { "" }
      padded = digits.pad_start(places + 1, '0')
      proof zeros_in_front(padded.size - digits.size, digits)
      unscaled = "{sign}{padded}"
      return with_point(unscaled, places)
    }

    with_exponent(integer_text(@coefficient), integer_text(@exponent))
  }
}

pub fn integer_text(n: Integer) -> Text {
  claim is_integer(result) and integer_value(result) == n.value()

  n.decimal()
}

fn with_point(integer: Str, places: Size) -> Text {
  proved require is_integer(integer), places < without_sign(integer).size
  claim is_number(result)
  claim parse(result) is some(read)
    and read.coefficient.value() == integer_value(integer)
    and read.exponent.value() == -places

  point = integer.size - places
  text = "{integer[..point]}.{integer[point..]}"
  proof point_is_read(text, integer[..point], integer[point..])
  text
}

fn with_exponent(integer: Str, exponent: Str) -> Text {
  proved require is_integer(integer), is_integer(exponent)
  claim is_number(result)
  claim parse(result) is some(read)
    and read.coefficient.value() == integer_value(integer)
    and read.exponent.value() == integer_value(exponent)

  text = "{integer}e{exponent}"
  text
}

proof fn zeros_in_front(count: Int, digits: [u8]) {
  claim value_of_digits(repeated_byte('0', count) + digits, 10) == value_of_digits(digits, 10)
}
