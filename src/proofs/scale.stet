// Why no answer can tell a number from the one that stands in for it.

part of scale

pub proof fn Scale.reading_keeps_matches(
  self,
  want: Value,
  got: Value,
  output: [u8],
  criteria: Criteria,
) {
  require @suits(want, criteria.tolerance), @is_reading(got, output, criteria)
  claim want.accepts(got, criteria.tolerance) == want.accepts_token(output, criteria)

  if not got.is_of(output, criteria)
      and got is :decimal(short)
      and number.value_of(output) is some(long) {
    @alike_match_alike(want, short, long, criteria.tolerance)
  }
}

proof fn Scale.alike_match_alike(
  self,
  expected: Value,
  a: Number,
  b: Number,
  tolerance: Tolerance,
) {
  require @suits(expected, tolerance), @are_alike(a, b)
  claim expected.accepts(:decimal(a), tolerance) == expected.accepts(:decimal(b), tolerance)

  if expected is :integer(want) | :decimal(want) {
    @edges_are_in_bound(want, tolerance)
    sides_decide(want, a, tolerance, @unit())
    sides_decide(want, b, tolerance, @unit())
  }
}

// A match depends only on where the output is beside the answer and its two limits.
proof fn sides_decide(want: Number, got: Number, tolerance: Tolerance, unit: Int) {
  require unit <= tolerance.unit(want, want)

  spec middle = in_units(want, unit)
  spec slack = tolerance.slack(want, unit)
  claim (distance.order(want, got) == 0) == (side(got, Edge { count: middle }, unit) == 0)
  claim tolerance.covers(want, got)
    == (side(got, Edge { count: middle - slack }, unit) >= 0
      and side(got, Edge { count: middle + slack }, unit) <= 0)

  spec finer = min(got.exponent.value(), unit)
  distance.order_in(want, got, finer)
  distance.in_finer_units(want, unit, finer)
  tolerance.any_unit_will_do(want, got, finer)
  tolerance.slack_in_finer_units(want, unit, finer)
}

proof fn Scale.edges_are_in_bound(self, want: Number, tolerance: Tolerance) {
  require @holds(want), @holds(tolerance.absolute.amount), @holds(tolerance.relative.amount)

  spec middle = in_units(want, @unit())
  claim max(middle, -middle) + tolerance.slack(want, @unit()) < @bound()

  spec width = @top.value() - @finest.value()
  @is_below_top(want, @unit(), 2 * width)
  @is_below_top(tolerance.absolute.amount, @unit(), 2 * width)
  @product_is_below_top(tolerance.relative.amount, want)
}

proof fn Scale.product_is_below_top(self, a: Number, b: Number) {
  require @holds(a), @holds(b), a.coefficient.value() >= 0

  spec width = @top.value() - @finest.value()
  spec size = max(b.coefficient.value(), -b.coefficient.value())
  spec shift = big.power(10, a.exponent.value() + b.exponent.value() - @unit())
  claim a.coefficient.value() * size * shift < big.power(10, 2 * width)

  spec a_shift = a.exponent.value() - @finest.value()
  spec b_shift = b.exponent.value() - @finest.value()
  @is_below_top(a, @finest.value(), width)
  @is_below_top(b, @finest.value(), width)
  big.exponents_add(10, width, width)
  big.exponents_add(10, a_shift, b_shift)
  spec x = a.coefficient.value() * big.power(10, a_shift)
  spec y = size * big.power(10, b_shift)
  prove 0 <= x < big.power(10, width) and 0 <= y < big.power(10, width)
  prove x * y < big.power(10, width) * big.power(10, width)
}

proof fn Scale.is_below_top(self, number: Number, unit: Int, places: Int) {
  require @holds(number), unit <= @finest.value(), @top.value() - unit <= places
  claim -big.power(10, places) < in_units(number, unit) < big.power(10, places)

  spec digits = places - (number.exponent.value() - unit)
  spec size = number.coefficient.magnitude.value()
  big.bit_size_upper_bound(size)
  big.power_of_two_is_monotonic(big.bit_size(size), digits)
  distance.ten_outgrows_two(digits)
  big.exponents_add(10, digits, number.exponent.value() - unit)
}

// A number whose first digit stands at a power of ten, or above it, is at least as large.
proof fn digits_outgrow(got: Number, power: Number, is_negative: Bool, digits: [u8]) {
  require number.is_digits(digits), digits.size > 0, digits[0] != '0'
  require got.coefficient.value() == number.signed_value(is_negative, digits)
  require power.coefficient.value() == if is_negative { -1 } else { 1 }
  require got.exponent.value() + digits.size > power.exponent.value()
  claim if is_negative { distance.order(got, power) <= 0 } else { distance.order(got, power) >= 0 }

  spec gap = max(power.exponent.value() - got.exponent.value(), 0)
  number.digits_are_bounded(digits)
  big.exponents_add(10, gap, digits.size - 1 - gap)
}

// Once a number is past every edge, one that's farther out is no different.
proof fn Scale.too_large_is_alike(self, too_large: Number, got: Number) {
  require too_large.exponent.value() == 2 * @top.value() + 1
  require too_large.coefficient.value() == 1 and distance.order(got, too_large) >= 0
    or too_large.coefficient.value() == -1 and distance.order(got, too_large) <= 0
  claim @are_alike(too_large, got)

  spec finer = min(got.exponent.value(), @unit())
  distance.order_in(got, too_large, finer)
  distance.in_finer_units(too_large, @unit(), finer)
}

// `short` is `long` cut off below 10^`unit`, with the sign of what's dropped as one more digit.
proof fn cut_keeps_sides(short: Number, long: Number, unit: Int, quotient: Int, remainder: Int) {
  spec divisor = big.power(10, unit - long.exponent.value())

  require long.exponent.value() < unit, short.exponent.value() == unit - 1
  require long.coefficient.value() == quotient * divisor + remainder, -divisor < remainder < divisor
  require short.coefficient.value() == 10 * quotient + sign_of(remainder)

  claim every edge: Edge { side(short, edge, unit) == side(long, edge, unit) } by {
    prove side(short, edge, unit) == sign_of(short.coefficient.value() - 10 * edge.count)
    prove side(long, edge, unit) == sign_of(long.coefficient.value() - edge.count * divisor)
  }
}

// `short` has the first `kept` digits of `long`, which are those from 10^`unit` up, and then
// `mark`.
proof fn dropping_keeps_sides(
  short: Number,
  long: Number,
  unit: Int,
  is_negative: Bool,
  digits: [u8],
  kept: Int,
  mark: u8,
) {
  spec gap = unit - long.exponent.value()

  require number.is_digits(digits), 0 <= kept, gap > 0, kept == max(digits.size - gap, 0)
  require mark == if (every digit in digits[kept..] { digit == '0' }) { '0' } else { '1' }
  require long.coefficient.value() == number.signed_value(is_negative, digits)
  require short.coefficient.value() == number.signed_value(is_negative, digits[..kept] + [mark])
  require short.exponent.value() == unit - 1

  claim every edge: Edge { side(short, edge, unit) == side(long, edge, unit) }

  number.digits_are_split(digits, kept)
  number.digits_are_bounded(digits[kept..])
  big.exponents_add(10, digits.size - kept, gap - (digits.size - kept))
  cut_keeps_sides(
    short,
    long,
    unit,
    number.signed_value(is_negative, digits[..kept]),
    number.signed_value(is_negative, digits[kept..]),
  )
}
